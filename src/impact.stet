// Finds the shots that an edit affects.
//
// A shot is affected if it gains or loses an object that it depends on, or if one of those is moved
// or reaimed.
import json { Json }
import ./changes { Changes }
import ./scene { Scene, is_within_parent, stage }
import ./shots { Shot, Shots }

part depending, tracing

pub type Reason = entered | left | moved | reaimed
pub data Cause { object: Int, reason: Reason }

// `causes` has only the first few, by id, since moving a whole set could list it for every shot.
pub data AffectedShot { id: Int, cause_count: Int, causes: List<Cause> }
pub AffectedShot is Json

const max_causes = 10

// A scene and its shots, on one side of an edit.
pub data Side { scene: read Scene, shots: read Shots }

pub fn affected_shots(before: Side, after: Side, changes: Changes) -> List<AffectedShot> {
  proved require changes.are_between(before.scene, after.scene)

  slots = Slots.numbering((before.scene.objects.keys() + changes.added).sorted())
  ids = slots.ids
  (earlier, later) = (Layout.of(before.scene, slots), Layout.of(after.scene, slots))

  var own_change = List<Reason?>.filled(ids.size, none)
  for id in changes.reaimed { own_change[slots.of[id]] = :reaimed }
  for id in changes.moved { own_change[slots.of[id]] = :moved }

  var affected = List<AffectedShot>()
  for batch in before.shots.keys().chunks(batch_size) {
    did = earlier.dependents(batch.map(id => before.shots[id]))
    does = later.dependents(batch.map(id => after.shots[id]))
    var found = batch.map(id => AffectedShot { id, cause_count: 0, causes: [] })
    for slot, object in ids {
      if (did[slot] | does[slot]) == 0 { continue }
      for at, edit shot in found {
        reason = reason_for(has_shot(did[slot], at), has_shot(does[slot], at), own_change[slot])
          else continue
        shot.cause_count += 1
        if shot.causes.size < max_causes { shot.causes.push(Cause { object, reason }) }
      }
    }

    affected.append(found.filter(shot => shot.cause_count > 0))
  }

  affected
}

fn reason_for(did_depend: Bool, does_depend: Bool, own_change: Reason?) -> Reason? {
  match (did_depend, does_depend) {
    (false, false) => none
    (false, true) => :entered
    (true, false) => :left
    (true, true) => own_change
  }
}

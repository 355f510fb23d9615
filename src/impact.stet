// Finds the shots that an edit affects.
//
// A shot *covers* its camera, its subjects, its camera's target, and all that's inside those. It
// *depends on* what it names, the scenery and lights that it covers, and each light that's aimed at
// a covered object or at something that holds one. It's affected if it gains or loses one of those,
// or if one is moved or reaimed.
import json { Json }
import ./changes { Changes }
import ./scene { Scene }
import ./shots { Shot, Shots }

pub type Reason = entered | left | moved | reaimed
pub data Cause { object: Int, reason: Reason }

// `causes` has only the first few, by id, since moving a whole set could list it for every shot.
pub data AffectedShot { id: Int, cause_count: Int, causes: List<Cause> }
pub AffectedShot is Json

const max_causes = 10

// A scene and its shots, on one side of an edit.
pub data Side { scene: read Scene, shots: read Shots }

pub fn affected_shots(before: Side, after: Side, changes: Changes) -> List<AffectedShot> {
  ids = (before.scene.objects.keys() + changes.added).sorted()
  slots = Map.of_pairs(List.filled_by(ids.size, slot => (ids[slot], slot)))
  (earlier, later) = (Layout.of(before.scene, slots), Layout.of(after.scene, slots))

  var own_change = List<Reason?>.filled(ids.size, none)
  for id in changes.reaimed { own_change[slots[id]] = :reaimed }
  for id in changes.moved { own_change[slots[id]] = :moved }

  var affected = List<AffectedShot>()
  for batch in before.shots.keys().chunks(batch_size) {
    did = earlier.dependents(batch.map(id => before.shots[id]))
    does = later.dependents(batch.map(id => after.shots[id]))
    var found = batch.map(id => AffectedShot { id, cause_count: 0, causes: [] })
    for slot, object in ids {
      if (did[slot] | does[slot]) == 0 { continue }
      for at, edit shot in found {
        reason = reason_for(has_shot(did[slot], at), has_shot(does[slot], at), own_change[slot])
          else continue
        shot.cause_count += 1
        if shot.causes.size < max_causes { shot.causes.push(Cause { object, reason }) }
      }
    }

    affected.append(found.filter(shot => shot.cause_count > 0))
  }

  affected
}

// Shots are traced a batch at a time, so that a full set takes few passes over its objects. A mask
// has a bit for each of a batch's shots.
const batch_size = 64
type Mask = u64

fn only_shot(at: Int) -> Mask { u64(1) << at }
fn has_shot(mask: Mask, at: Int) -> Bool { (mask & only_shot(at)) != 0 }

fn reason_for(did_depend: Bool, does_depend: Bool, own_change: Reason?) -> Reason? {
  match (did_depend, does_depend) {
    (false, false) => none
    (false, true) => :entered
    (true, false) => :left
    (true, true) => own_change
  }
}

// A scene's links, between *slots*, which number the objects on both sides of an edit. Every batch
// visits every object, and this lets it do that without looking each one up.
type Layout {
  scene: read Scene,
  slots: read Map<Int, Int>,
  top_down: List<Link> = [],  // from each object to its parent
  lights: List<Link> = [],    // from each light to its target
  shows: List<Bool>,          // Groups and cameras don't show in a picture.
}

data Link { from: Int, to: Int }

fn Layout.of(scene: Scene, slots: Map<Int, Int>) -> Layout {
  var layout = Layout { scene, slots, shows: List.filled(slots.size, false) }
  for id in scene.top_down() {
    (object, slot) = (scene.objects[id], slots[id])
    layout.top_down.push(Link { from: slot, to: slots[object.parent] })
    layout.shows[slot] = object.kind is :scenery | :light
    if object.kind == :light and object.aim is some(aim) {
      layout.lights.push(Link { from: slot, to: slots[aim.target] })
    }
  }

  layout
}

// Returns, for each slot, which of these shots depend on that object.
fn Layout.dependents(self, batch: [Shot]) -> List<Mask> {
  var named = List<Mask>.filled(@slots.size, 0), covered = List<Mask>.filled(@slots.size, 0)
  for at, shot in batch {
    for id in shot.subjects { named[@slots[id]] |= only_shot(at) }
    camera = shot.camera else continue
    named[@slots[camera]] |= only_shot(at)
    if @scene.objects[camera].aim is some(aim) { covered[@slots[aim.target]] |= only_shot(at) }
  }

  for link in @top_down { covered[link.from] |= named[link.from] | covered[link.to] }

  var holds_covered = copy covered
  for link in reverse @top_down { holds_covered[link.to] |= holds_covered[link.from] }

  var depends =
    List.filled_by(named.size, slot => if @shows[slot] { covered[slot] } else { named[slot] })
  for link in @lights { depends[link.from] |= holds_covered[link.to] }

  depends
}

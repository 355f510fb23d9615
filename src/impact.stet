// Finds the shots that an edit affects.
//
// A shot *covers* its camera, its subjects, its camera's target, and all that's inside those. It
// *depends on* what it names, the scenery and lights that it covers, and each light that's aimed at
// a covered object or at something that holds one. It's affected if it gains or loses one of those,
// or if one is moved or reaimed.
import json { Json }
import ./changes { Changes }
import ./scene { Scene }
import ./shots { Shot, Shots }

pub type Reason = entered | left | moved | reaimed
pub data Cause { object: Int, reason: Reason }

// `causes` has only the first few, by id, since moving a whole set could list it for every shot.
pub data AffectedShot { id: Int, cause_count: Int, causes: List<Cause> }
pub AffectedShot is Json

const max_causes = 10

// A scene and its shots, on one side of an edit.
pub data Side { scene: read Scene, shots: read Shots }

pub fn affected_shots(before: Side, after: Side, changes: Changes) -> List<AffectedShot> {
  ids = (before.scene.objects.keys() + changes.added).sorted()
  slots = Map.of_pairs(List.filled_by(ids.size, slot => (ids[slot], slot)))
  (earlier, later) = (Layout.of(before.scene, slots), Layout.of(after.scene, slots))

  var own_change = List<Reason?>.filled(ids.size, none)
  for id in changes.reaimed { own_change[slots[id]] = :reaimed }
  for id in changes.moved { own_change[slots[id]] = :moved }

  var affected = List<AffectedShot>()
  for shot_id, shot in before.shots {
    (did, does) = (earlier.dependencies(shot), later.dependencies(after.shots[shot_id]))
    var found = AffectedShot { id: shot_id, cause_count: 0, causes: [] }
    for slot, object in ids {
      reason = reason_for(did[slot], does[slot], own_change[slot]) else continue
      found.cause_count += 1
      if found.causes.size < max_causes { found.causes.push(Cause { object, reason }) }
    }

    if found.cause_count > 0 { affected.push(found) }
  }

  affected
}

fn reason_for(did_depend: Bool, does_depend: Bool, own_change: Reason?) -> Reason? {
  match (did_depend, does_depend) {
    (false, false) => none
    (false, true) => :entered
    (true, false) => :left
    (true, true) => own_change
  }
}

// A scene's links, between *slots*, which number the objects on both sides of an edit. Every shot
// visits every object, and this lets it do that without looking each one up.
type Layout {
  scene: read Scene,
  slots: read Map<Int, Int>,
  top_down: List<Link> = [],  // from each object to its parent
  lights: List<Link> = [],    // from each light to its target
  shows: List<Bool>,          // Groups and cameras don't show in a picture.
}

data Link { from: Int, to: Int }

fn Layout.of(scene: Scene, slots: Map<Int, Int>) -> Layout {
  var layout = Layout { scene, slots, shows: List.filled(slots.size, false) }
  for id in scene.top_down() {
    (object, slot) = (scene.objects[id], slots[id])
    layout.top_down.push(Link { from: slot, to: slots[object.parent] })
    layout.shows[slot] = object.kind is :scenery | :light
    if object.kind == :light and object.aim is some(aim) {
      layout.lights.push(Link { from: slot, to: slots[aim.target] })
    }
  }

  layout
}

// Says, for each slot, whether the shot depends on that object.
fn Layout.dependencies(self, shot: Shot) -> List<Bool> {
  var named = shot.subjects.map(id => @slots[id]), covered = List.filled(@slots.size, false)
  if shot.camera is some(camera) {
    named.push(@slots[camera])
    if @scene.objects[camera].aim is some(aim) { covered[@slots[aim.target]] = true }
  }

  for slot in named { covered[slot] = true }
  for link in @top_down {
    if covered[link.to] { covered[link.from] = true }
  }

  var holds_covered = copy covered
  for link in reverse @top_down {
    if holds_covered[link.from] { holds_covered[link.to] = true }
  }

  var depends = List.filled_by(covered.size, slot => covered[slot] and @shows[slot])
  for slot in named { depends[slot] = true }
  for link in @lights {
    if holds_covered[link.to] { depends[link.from] = true }
  }

  depends
}

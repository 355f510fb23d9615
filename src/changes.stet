// What an edit did to a scene, found by comparing it before and after.
import json { Json }
import ./geometry { Point }
import ./scene { Object, Scene }

// Each list has objects' ids, in rising order.
pub data Changes {
  added: List<Int> = [],
  removed: List<Int> = [],
  regrouped: List<Int> = [],  // These have a new parent.
  moved: List<Int> = [],      // These stand or face differently on the stage.
  reaimed: List<Int> = [],    // These have a new target, or point at a new spot.
}

pub Changes is Json

pub fn between(before: Scene, after: Scene) -> Changes {
  var found = Changes {
    added: after.objects.keys().filter(id => not before.objects.has(id)).sorted(),
  }

  for id in before.objects.keys().sorted() {
    was = before.objects[id]
    now = after.objects.get(id) else {
      found.removed.push(id)
      continue
    }

    if now.parent != was.parent { found.regrouped.push(id) }
    if now.pose != was.pose { found.moved.push(id) }
    if now.aim != was.aim or spot(after, now) != spot(before, was) { found.reaimed.push(id) }
  }

  found
}

fn spot(scene: Scene, object: Object) -> Point? { object.aim.map(aim => scene.spot(aim)) }

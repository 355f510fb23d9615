// What an edit did to a scene, found by comparing it before and after.
import json { Json }
import ./geometry { Point }
import ./scene { Object, Scene }

// Each list has objects' ids, in rising order.
pub data Changes {
  added: List<Int> = [],
  removed: List<Int> = [],
  regrouped: List<Int> = [],  // These have a new parent.
  moved: List<Int> = [],      // These stand or face differently on the stage.
  reaimed: List<Int> = [],    // These have a new target, or point at a new spot.
}

pub Changes is Json

pub spec fn is_regrouped(before: Scene, after: Scene, id: Int) -> Bool {
  before.objects.get(id) is some(was)
    and after.objects.get(id) is some(now)
    and now.parent != was.parent
}

pub spec fn is_moved(before: Scene, after: Scene, id: Int) -> Bool {
  before.objects.get(id) is some(was)
    and after.objects.get(id) is some(now)
    and now.pose != was.pose
}

pub spec fn is_reaimed(before: Scene, after: Scene, id: Int) -> Bool {
  before.objects.get(id) is some(was)
    and after.objects.get(id) is some(now)
    and (now.aim != was.aim or (was.aim is some(aim) and not after.is_same_spot(aim, before, aim)))
}

// True if each list has every object that it should, and no other.
pub spec fn Changes.are_between(self, before: Scene, after: Scene) -> Bool {
  every id: Int {
    @added.has(id) == (after.objects.has(id) and not before.objects.has(id))
      and @removed.has(id) == (before.objects.has(id) and not after.objects.has(id))
      and @regrouped.has(id) == is_regrouped(before, after, id)
      and @moved.has(id) == is_moved(before, after, id)
      and @reaimed.has(id) == is_reaimed(before, after, id)
  }
}

pub fn between(before: Scene, after: Scene) -> Changes {
  claim result.are_between(before, after)

  var found = Changes {
    added: after.objects.keys().filter(id => not before.objects.has(id)).sorted(),
  }

  ids = before.objects.keys().sorted()
  for at, id in ids {
    invariant every other: Int {
      found.removed.has(other) == (ids[..at].has(other) and not after.objects.has(other))
    }

    invariant every other: Int {
      found.regrouped.has(other) == (ids[..at].has(other) and is_regrouped(before, after, other))
    }

    invariant every other: Int {
      found.moved.has(other) == (ids[..at].has(other) and is_moved(before, after, other))
    }

    invariant every other: Int {
      found.reaimed.has(other) == (ids[..at].has(other) and is_reaimed(before, after, other))
    }

    was = before.objects[id]
    now = after.objects.get(id) else {
      found.removed.push(id)
      continue
    }

    if now.parent != was.parent { found.regrouped.push(id) }
    if now.pose != was.pose { found.moved.push(id) }
    if now.aim != was.aim or spot(after, now) != spot(before, was) { found.reaimed.push(id) }
  }

  found
}

fn spot(scene: Scene, object: Object) -> Point? { object.aim.map(aim => scene.spot(aim)) }

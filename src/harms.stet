// What no edit may do to a scene. `apply` is proved to keep these, and so is whatever is saved.
part of edits

// A locked object stays where it is, unless the edit names it and says that its prop has moved. And
// a lock only changes by an edit that's for just that, and keeps its prop until it's unlocked.
pub spec fn Edit.keeps_locks(self, before: Scene, after: Scene) -> Bool {
  (every id, was in before.objects {
    if was.prop is not none {
      after.objects.get(id) is some(now) and (now.pose == was.pose or @moves_prop_of(id))
    }
  })
    and every id, was in before.objects {
      if after.objects.get(id) is some(now) and now.prop != was.prop {
        (self is :lock(lock) and lock.object == id and was.prop is none)
          or (self is :unlock(unlock) and unlock.object == id and now.prop is none)
      }
    }
}

// A locked light or camera goes on pointing at the same spot on the stage, unless the edit is of
// that very object, and aims it, clears its aim or says that its prop has moved.
pub spec fn Edit.keeps_locked_spots(self, before: Scene, after: Scene) -> Bool {
  every id, was in before.objects {
    if was.prop is not none and was.aim is some(aimed) {
      @sets_aim_of(id)
        or @moves_prop_of(id)
        or (after.objects.get(id) is some(now)
          and now.aim is some(aim)
          and after.is_same_spot(aim, before, aimed))
    }
  }
}

spec fn Edit.moves_prop_of(self, id: Int) -> Bool {
  self is :move(move) and move.object == id and move.prop_moved
}

// Only a move changes where anything stands or faces.
pub spec fn Edit.keeps_poses(self, before: Scene, after: Scene) -> Bool {
  every id, was in before.objects {
    if after.objects.get(id) is some(now) { now.pose == was.pose or self is :move(_) }
  }
}

// A prune never removes or moves any scenery, light or camera.
pub spec fn Edit.prunes_only_groups(self, before: Scene, after: Scene) -> Bool {
  self is not :prune(_) or every id, was in before.objects {
    was.kind == :group or (after.objects.get(id) is some(now) and now.pose == was.pose)
  }
}

// A prune never changes what a light or a camera aims at.
pub spec fn Edit.prunes_without_reaiming(self, before: Scene, after: Scene) -> Bool {
  self is not :prune(_) or every id, was in before.objects {
    was.kind is not :light | :camera or (after.objects.get(id) is some(now) and now.aim == was.aim)
  }
}

// An aim keeps its target while that exists, and after that the same spot on the stage. An object
// that aims at nothing doesn't start to by itself.
pub spec fn Edit.keeps_aims(self, before: Scene, after: Scene) -> Bool {
  every id, was in before.objects {
    if after.objects.get(id) is some(now) and not @sets_aim_of(id) {
      if was.aim is some(aimed) and not after.objects.has(aimed.target) {
        now.aim is some(aim) and after.is_same_spot(aim, before, aimed)
      } else {
        now.aim == was.aim
      }
    }
  }
}

spec fn Edit.sets_aim_of(self, id: Int) -> Bool {
  (self is :aim(aim) and aim.object == id) or (self is :clear_aim(clear) and clear.object == id)
}

// An object comes to aim at itself only by losing a target that was inside it.
spec fn aims_at_itself_only_by_repair(before: Scene, after: Scene) -> Bool {
  every id, was in before.objects {
    if after.objects.get(id) is some(now) and now.aim is some(aim) and aim.target == id {
      was.aim is some(aimed)
        and (aimed.target == id
          or (not after.objects.has(aimed.target) and before.is_within(aimed.target, [id])))
    }
  }
}

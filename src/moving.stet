// Moves an object, which is the only edit that changes where anything stands.
part of scene

// Puts an object at `local`, relative to its parent. What's inside it is carried along.
// `prop_moved` says that its own real prop has gone there too, which excuses no other object's
// lock.
pub fn Scene.move(edit self, id: Int, local: Pose, prop_moved: Bool = false) {
  claim if fails { identical(self, old self) }
  claim succeeds == (old self).can_move(id, local, prop_moved)
  claim if succeeds { @has_moved(old self, id, local) }

  claim every other, was in old @objects {
    if was.prop is not none and not (other == id and prop_moved) {
      @objects.get(other) is some(now) and now.pose == was.pose
    }
  }

  claim every other, was in old @objects {
    if was.prop is not none and not (other == id and prop_moved) and was.aim is some(aim) {
      @is_same_spot(aim, old self, aim)
    }
  }

  root = @find_editable(id)
  (from, to) = (root.pose, @objects[root.parent].pose.compose(local))
  proof parent_is_outside(self, id)
  prove @is_within(id, [id]) and not @is_within(stage, [id])
  objects = carry(@objects, @within([id]), from, to)
  for other, was in @objects {
    // Each lock that's been looked at holds.
    invariant every done, held in @objects {
      if not _rest.has(done) and held.prop is not none and not (done == id and prop_moved) {
        objects[done].pose == held.pose
      }
    }

    is_held = was.prop is not none and not (other == id and prop_moved)
    if is_held and objects[other].pose != was.pose { fail Refusal.locked(other) }
  }

  @check_locked_spots(objects, excused: if prop_moved { id } else { none })
  @objects = objects
}

// Fails if a locked light or camera would point at another spot, were the objects as in `moved`.
fn Scene.check_locked_spots(self, moved: Map<Int, Object>, excused: Int?) {
  proved require every id, _ in @objects { moved.has(id) }
  claim succeeds == every id, object in @objects {
    if object.prop is not none and id != excused and object.aim is some(aim) {
      is_same_point(moved[aim.target].pose, aim.offset, @objects[aim.target].pose, aim.offset)
    }
  }

  for id, object in @objects {
    if object.prop is not none and id != excused and object.aim is some(aim) {
      if moved[aim.target].pose.point_at(aim.offset) != @spot(aim) { fail Refusal.locked(id) }
    }
  }
}

// It's refused only if something that it carries would be out of reach, or is held by a lock. That
// may be an object, or the spot that a locked one aims at.
pub spec fn Scene.can_move(self, id: Int, local: Pose, prop_moved: Bool) -> Bool {
  if not @can_edit(id) { return false }
  (from, to) = (@objects[id].pose, @objects[@objects[id].parent].pose.compose(local))
  (every other, was in @objects {
    if @is_within(other, [id]) {
      is_in_reach(was.pose.carried(from, to))
        and (was.prop is none
          or (other == id and prop_moved)
          or was.pose.carried(from, to) == was.pose)
    }
  })
    and every other, was in @objects {
      if was.prop is not none and was.aim is some(aim) and @is_within(aim.target, [id]) {
        target = @objects[aim.target].pose
        (other == id and prop_moved)
          or is_same_point(target.carried(from, to), aim.offset, target, aim.offset)
      }
    }
}

// True if the object now stands at `local` and has carried what's inside it, and nothing else has
// changed since `before`.
pub spec fn Scene.has_moved(self, before: Scene, id: Int, local: Pose) -> Bool {
  before.objects.has(id)
    and @stands_at(id, local)
    and (every other, _ in @objects { before.objects.has(other) })
    and every other, was in before.objects {
      @objects.get(other) is some(now)
        and now == Object { ..was, pose: now.pose }
        and if before.is_within(other, [id]) {
          is_carried(was.pose, before.objects[id].pose, @objects[id].pose, now.pose)
        } else {
          now.pose == was.pose
        }
    }
}

// Returns the objects with each of `ids` fixed to a frame that goes from `from` to `to`.
fn carry(objects: Map<Int, Object>, ids: Set<Int>, from: Pose, to: Pose) -> Map<Int, Object> {
  claim succeeds == every id, was in objects {
    if ids.has(id) { is_in_reach(was.pose.carried(from, to)) }
  }

  claim if succeeds {
    every id, was in objects {
      if ids.has(id) { result[id].pose == was.pose.carried(from, to) }
    }
  }

  claim if succeeds {
    every id, _ in result { objects.has(id) }
  }

  claim if succeeds {
    every id, was in objects {
      if ids.has(id) and was.pose == from { result[id].pose == to }
    }
  }

  claim if succeeds {
    every id, was in objects {
      result.get(id) is some(now)
        and now == Object { ..was, pose: now.pose }
        and if ids.has(id) {
          is_carried(was.pose, from, to, now.pose)
        } else {
          now.pose == was.pose
        }
    }
  }

  var carried = copy objects
  for id, edit object in carried {
    if ids.has(id) {
      object.pose = object.pose.carried(from, to)
      if not object.pose.position().is_within(reach) { fail Refusal.out_of_reach }
    }
  }

  carried
}

// Dissolves and deletes objects, and repairs the aims that pointed at them.
part of scene

// Removes a group, and hands its children to its parent.
pub fn Scene.dissolve(edit self, id: Int) {
  claim if fails { identical(self, old self) }
  claim succeeds == (old self).can_dissolve(id)
  claim if succeeds { @has_dissolved(old self, id) }

  if @find_editable(id).kind != :group { fail Refusal.not_a_group }
  @remove(Set.of([id]), heir: @objects[id].parent)
}

// Removes an object and all that's inside it.
pub fn Scene.delete(edit self, id: Int) {
  claim if fails { identical(self, old self) }
  claim succeeds == (old self).can_delete(id)
  claim if succeeds { @has_deleted(old self, id) }

  heir = @find_editable(id).parent
  prove every other: Int {
    if @is_within(other, [id]) { @is_within(other, [heir]) }
  } by {
    is_within_parent(self, other, id)
  }

  proof parent_is_outside(self, id)
  @remove(@within([id]), heir)
}

pub spec fn Scene.can_dissolve(self, id: Int) -> Bool {
  @can_edit(id) and @objects[id].kind == :group and @objects[id].prop is none
}

pub spec fn Scene.can_delete(self, id: Int) -> Bool {
  @can_edit(id) and every other, object in @objects {
    if @is_within(other, [id]) { object.prop is none }
  }
}

pub spec fn Scene.has_dissolved(self, before: Scene, id: Int) -> Bool {
  before.objects.get(id) is some(group)
    and @remains_of(before, heir: group.parent)
    and every other: Int {
      @objects.has(other) == (before.objects.has(other) and other != id)
    }
}

pub spec fn Scene.has_deleted(self, before: Scene, id: Int) -> Bool {
  before.objects.get(id) is some(root)
    and @remains_of(before, heir: root.parent)
    and every other: Int {
      @objects.has(other) == (before.objects.has(other) and not before.is_within(other, [id]))
    }
}

// True if only unlocked objects have gone since `before`, and the rest have changed only in their
// links to those. Each such link now leads to `heir`, which each of them was inside, and an aim
// still points at the same spot. If it's the heir's own aim, the heir becomes its own target.
pub spec fn Scene.remains_of(self, before: Scene, heir: Int) -> Bool {
  every id, was in before.objects {
    if @objects.get(id) is some(now) {
      now == Object { ..was, parent: now.parent, aim: now.aim }
        and now.parent == (if @objects.has(was.parent) { was.parent } else { heir })
        and if was.aim is some(aimed) and not @objects.has(aimed.target) {
          now.aim is some(aim) and aim.target == heir and @is_same_spot(aim, before, aimed)
        } else {
          now.aim == was.aim
        }
    } else {
      was.prop is none and before.is_within(id, [heir])
    }
  }
}

fn Scene.remove(edit self, gone: Set<Int>, heir: Int) {
  proved require @objects.has(heir) and not gone.has(heir) and not gone.has(stage)
  proved require every _, object in @objects {
    if gone.has(object.parent) { @objects[heir].rank < object.rank }
  }

  proved require every id, _ in @objects {
    if gone.has(id) { @is_within(id, [heir]) }
  }

  claim if fails { identical(self, old self) }
  claim succeeds == every id, was in old @objects { not gone.has(id) or was.prop is none }
  claim if succeeds {
    every id: Int {
      @objects.has(id) == ((old @objects).has(id) and not gone.has(id))
    }
  }

  claim if succeeds { @remains_of(old self, heir) }

  for id, object in @objects {
    if gone.has(id) and object.prop is not none { fail Refusal.locked(id) }
  }

  prove every id, object in @objects { not gone.has(id) or object.prop is none }

  var kept = Map<Int, Object>()
  for id, object in @objects {
    invariant every other: Int {
      kept.has(other) == (@objects.has(other) and not _rest.has(other) and not gone.has(other))
    }

    invariant every other, now in kept { @is_relinked(@objects[other], now, gone, heir) }

    if not gone.has(id) { kept[id] = @relinked(object, gone, heir) }
  }

  prove kept.has(heir) and kept[heir].pose == @objects[heir].pose
  prove every id, was in @objects {
    if kept.get(id) is some(now) and was.aim is some(aimed) and not kept.has(aimed.target) {
      now.aim is some(aim)
        and aim.target == heir
        and is_same_point(kept[heir].pose, aim.offset, @objects[aimed.target].pose, aimed.offset)
    }
  }

  @objects = kept
}

spec fn Scene.is_relinked(self, was: Object, now: Object, gone: Set<Int>, heir: Int) -> Bool {
  now == Object {
    ..was,
    parent: if gone.has(was.parent) { heir } else { was.parent },
    aim: now.aim,
  }
    and if was.aim is some(aimed) and gone.has(aimed.target) {
      now.aim is some(aim) and aim.target == heir and @is_same_spot(aim, self, aimed)
    } else {
      now.aim == was.aim
    }
}

fn Scene.relinked(self, take object: Object, gone: Set<Int>, heir: Int) -> Object {
  claim @is_relinked(old object, result, gone, heir)

  if gone.has(object.parent) { object.parent = heir }
  if object.aim is some(aim) and gone.has(aim.target) {
    object.aim = Aim { target: heir, offset: @objects[heir].pose.offset_of(@spot(aim)) }
  }

  object
}

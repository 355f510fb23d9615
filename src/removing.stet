// Dissolves and deletes objects, and repairs the aims that pointed at whatever is removed.
part of scene

// Removes a group, and hands its children to its parent.
pub fn Scene.dissolve(edit self, id: Int) {
  claim if fails { identical(self, old self) }
  claim succeeds == (old self).can_dissolve(id)
  claim if succeeds { @has_dissolved(old self, id) }

  if @find_editable(id).kind != :group { fail Refusal.not_a_group }
  @remove(id, Set.of([id]))
}

// Removes an object and all that's inside it.
pub fn Scene.delete(edit self, id: Int) {
  claim if fails { identical(self, old self) }
  claim succeeds == (old self).can_delete(id)
  claim if succeeds { @has_deleted(old self, id) }

  _ = @find_editable(id)
  prove every inner, object in @objects {
    if @is_within(inner, [id]) { @objects[id].rank <= object.rank }
  } by {
    rank_rises_inward(self, inner, id)
  }

  @remove(id, @within([id]))
}

pub spec fn Scene.can_dissolve(self, id: Int) -> Bool {
  @can_edit(id) and @objects[id].kind == :group and @objects[id].prop is none
}

pub spec fn Scene.can_delete(self, id: Int) -> Bool {
  @can_edit(id) and every other, object in @objects {
    if @is_within(other, [id]) { object.prop is none }
  }
}

pub spec fn Scene.has_dissolved(self, before: Scene, id: Int) -> Bool {
  before.objects.has(id) and @remains_of(before) and every other: Int {
    @objects.has(other) == (before.objects.has(other) and other != id)
  }
}

pub spec fn Scene.has_deleted(self, before: Scene, id: Int) -> Bool {
  before.objects.has(id) and @remains_of(before) and every other: Int {
    @objects.has(other) == (before.objects.has(other) and not before.is_within(other, [id]))
  }
}

pub proof fn dissolve_lifts_children(before: Scene, after: Scene, group: Int) {
  require after.has_dissolved(before, group)
  claim every id, was in before.objects {
    if after.objects.get(id) is some(now) {
      now.parent == if was.parent == group { before.objects[group].parent } else { was.parent }
    }
  }
}

pub proof fn delete_keeps_parents(before: Scene, after: Scene, root: Int) {
  require after.has_deleted(before, root)
  claim every id, was in before.objects {
    if after.objects.get(id) is some(now) { now.parent == was.parent }
  }
}

// True if only unlocked objects have gone since `before`, and the rest have changed only in their
// links to those. Each such link now leads to the nearest survivor, and an aim still points at the
// same spot. If it's that survivor's own aim, it becomes its own target.
pub spec fn Scene.remains_of(self, before: Scene) -> Bool {
  every id, was in before.objects {
    if @objects.get(id) is some(now) {
      now == Object { ..was, parent: now.parent, aim: now.aim }
        and now.parent == @nearest_survivor(before, was.parent)
        and if was.aim is some(aimed) and not @objects.has(aimed.target) {
          now.aim is some(aim)
            and aim.target == @nearest_survivor(before, aimed.target)
            and @is_same_spot(aim, before, aimed)
        } else {
          now.aim == was.aim
        }
    } else {
      was.prop is none
    }
  }
}

// Returns `id` if it's still here, or else the innermost object that held it and is.
spec fn Scene.nearest_survivor(self, before: Scene, id: Int) -> Int {
  decreases before.objects.get(id)?.rank else 0
  claim if before.objects.has(id) { before.is_within(id, [result]) }

  was = before.objects.get(id) else return id
  if id == stage or @objects.has(id) { id } else { @nearest_survivor(before, was.parent) }
}

// True if `gone` is `root`, and perhaps some of what's inside it, with no gap between them.
spec fn Scene.is_branch(self, gone: Set<Int>, root: Int) -> Bool {
  @can_edit(root) and gone.has(root) and every id in gone {
    @can_edit(id)
      and @objects[root].rank <= @objects[id].rank
      and (id == root or gone.has(@objects[id].parent))
  }
}

// Removes a branch. It has one heir, which is its root's parent, and which takes over every link
// that led into it.
fn Scene.remove(edit self, root: Int, gone: Set<Int>) {
  proved require @is_branch(gone, root)
  claim if fails { identical(self, old self) }
  claim succeeds == every id, was in old @objects { not gone.has(id) or was.prop is none }
  claim if succeeds {
    every id: Int {
      @objects.has(id) == ((old @objects).has(id) and not gone.has(id))
    }
  }

  claim if succeeds { @remains_of(old self) }

  for id, object in @objects {
    if gone.has(id) and object.prop is not none { fail Refusal.locked(id) }
  }

  prove every id, object in @objects { not gone.has(id) or object.prop is none }

  heir = @objects[root].parent
  var kept = Map<Int, Object>()
  for id, object in @objects {
    invariant every other: Int {
      kept.has(other) == (@objects.has(other) and not _rest.has(other) and not gone.has(other))
    }

    invariant every other, now in kept { @is_relinked(@objects[other], now, gone, heir) }

    if not gone.has(id) { kept[id] = @relinked(object, gone, heir) }
  }

  prove every id, was in @objects {
    if kept.get(id) is some(now) and was.aim is some(aimed) and gone.has(aimed.target) {
      now.aim is some(aim)
        and aim.target == heir
        and kept.has(heir)
        and is_same_point(kept[heir].pose, aim.offset, @objects[aimed.target].pose, aimed.offset)
    }
  }

  @objects = kept
  prove every id, _ in old @objects {
    @nearest_survivor(old self, id) == if gone.has(id) { heir } else { id }
  } by {
    heir_is_nearest(old self, self, gone, root, id)
  }
}

// The rule speaks of each object's nearest survivor, and the code of one heir. A deleted branch may
// be of any depth, so it takes an induction to show that those are the same.
proof fn heir_is_nearest(before: Scene, after: Scene, gone: Set<Int>, root: Int, id: Int) {
  require before.objects.has(id) and before.is_branch(gone, root)
  require every other, _ in before.objects { after.objects.has(other) != gone.has(other) }
  decreases before.objects[id].rank
  claim after.nearest_survivor(before, id)
    == if gone.has(id) { before.objects[root].parent } else { id }

  if id != stage {
    heir_is_nearest(before, after, gone, root, before.objects[id].parent)
  }
}

spec fn Scene.is_relinked(self, was: Object, now: Object, gone: Set<Int>, heir: Int) -> Bool {
  now == Object {
    ..was,
    parent: if gone.has(was.parent) { heir } else { was.parent },
    aim: now.aim,
  }
    and if was.aim is some(aimed) and gone.has(aimed.target) {
      now.aim is some(aim) and aim.target == heir and @is_same_spot(aim, self, aimed)
    } else {
      now.aim == was.aim
    }
}

fn Scene.relinked(self, take object: Object, gone: Set<Int>, heir: Int) -> Object {
  claim @is_relinked(old object, result, gone, heir)

  if gone.has(object.parent) { object.parent = heir }
  if object.aim is some(aim) and gone.has(aim.target) {
    object.aim = Aim { target: heir, offset: @objects[heir].pose.offset_of(@spot(aim)) }
  }

  object
}

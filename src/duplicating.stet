// Copies an object with all that's inside it.
part of scene

// The id of each original's copy.
pub type Copies = Map<Int, Int>

// Where a copy goes. It's under its original's parent and at the same place on the stage, unless
// these say otherwise.
pub data Destination { parent: Int? = none, local: Pose? = none }

pub fn Scene.duplicate(edit self, id: Int, destination: Destination = Destination {}) -> Copies {
  claim succeeds == (old self).can_duplicate(id, destination.parent, destination.local)
  claim @extends(old self)
  claim if succeeds {
    @has_duplicated(old self, id, destination.parent, destination.local, result)
  }

  claim if fails { identical(self, old self) }
  claim @next_id >= old @next_id
  claim every other, _ in @objects { (old @objects).has(other) or other >= old @next_id }

  root = @find_editable(id)
  parent = destination.parent else root.parent
  frame = @find(parent).pose
  to = if destination.local is some(local) { frame.compose(local) } else { root.pose }

  inside = @within([id])
  copies = number_from(@next_id, inside.keys().sorted())
  prove every other: Int { copies.has(other) == @is_within(other, [id]) }
  prove every other, object in @objects {
    copies.has(other) == (other == id or (other != stage and copies.has(object.parent)))
  }

  proof parent_is_outside(self, id)

  @add_copies(copies, id, parent, to)
  copies
}

// It's refused only if it names something that it can't, or a copy would be out of reach.
pub spec fn Scene.can_duplicate(self, id: Int, parent: Int?, local: Pose?) -> Bool {
  if not @can_edit(id) { return false }
  holder = @objects.get(parent else @objects[id].parent) else return false
  from = @objects[id].pose
  to = if local is some(pose) { holder.pose.compose(pose) } else { from }
  every other, was in @objects {
    if @is_within(other, [id]) { is_in_reach(was.pose.carried(from, to)) }
  }
}

// True if this is `before` with a copy of the object and of all that's inside it, and nothing more.
pub spec fn Scene.has_duplicated(
  self,
  before: Scene,
  id: Int,
  parent: Int?,
  local: Pose?,
  copies: Copies,
) -> Bool {
  @extends(before)
    and @has_copies(before, copies, id)
    and (every other: Int { copies.has(other) == before.is_within(other, [id]) })
    and @has_only_gained(before, copies)
    and @objects[copies[id]].parent == (parent else before.objects[id].parent)
    and if local is some(pose) {
      @stands_at(copies[id], pose)
    } else {
      @objects[copies[id]].pose == before.objects[id].pose
    }
}

spec fn Scene.has_only_gained(self, before: Scene, copies: Copies) -> Bool {
  every id, _ in @objects {
    before.objects.has(id) or any _, its_copy in copies { its_copy == id }
  }
}

// True if each original has a new object of its own, which is like it in all but its lock. The
// copies are nested and arranged as the originals are, around the copy of `root`.
pub spec fn Scene.has_copies(self, before: Scene, copies: Copies, root: Int) -> Bool {
  copies.has(root) and are_distinct(copies) and every original, id in copies {
    not before.objects.has(id)
      and before.objects.get(original) is some(was)
      and @objects.get(id) is some(now)
      and @objects.get(copies[root]) is some(new_root)
      and before.objects.get(root) is some(old_root)
      and now.name == was.name
      and now.kind == was.kind
      and now.prop is none
      and (original == root or copies.get(was.parent) == now.parent)
      and is_carried(was.pose, old_root.pose, new_root.pose, now.pose)
      and is_copied_aim(was.aim, now.aim, copies)
  }
}

// An internal link points to the copy, and an external one keeps its target.
spec fn is_copied_aim(was: Aim?, now: Aim?, copies: Copies) -> Bool {
  aimed = was else return now is none
  now is some(aim)
    and aim.offset == aimed.offset
    and if copies.has(aimed.target) {
      aim.target == copies[aimed.target]
    } else {
      aim.target == aimed.target
    }
}

spec fn are_distinct(copies: Copies) -> Bool {
  every a, copy_of_a in copies {
    every b, copy_of_b in copies { a == b or copy_of_a != copy_of_b }
  }
}

// Gives the originals consecutive ids, in the order that they're listed.
fn number_from(first: Int, originals: [Int]) -> Copies {
  claim every id: Int { result.has(id) == originals.has(id) }
  claim are_distinct(result)
  claim every _, id in result { first <= id < first + result.size }

  var copies = Map<Int, Int>()
  for original in originals {
    invariant every _, id in copies { first <= id < first + copies.size }

    if not copies.has(original) { copies[original] = first + copies.size }
  }

  copies
}

// Adds the copies under `parent`, with the copy of `root` standing at `to`.
fn Scene.add_copies(edit self, copies: Copies, root: Int, parent: Int, to: Pose) {
  proved require copies.has(root) and @objects.has(parent) and are_distinct(copies)
  proved require every original, id in copies {
    @objects.get(original) is some(was)
      and original != stage
      and copies.has(was.parent) == (original != root)
      and @next_id <= id < @next_id + copies.size
  }

  claim @extends(old self)
  claim if fails { identical(self, old self) }
  claim succeeds == every original, _ in copies {
    is_in_reach((old @objects)[original].pose.carried((old @objects)[root].pose, to))
  }

  claim if succeeds {
    @has_only_gained(old self, copies) and @next_id >= old @next_id
  }

  claim if succeeds {
    @has_copies(old self, copies, root)
      and @objects[copies[root]].parent == parent
      and @objects[copies[root]].pose == to
  }

  (from, lift) = (@objects[root].pose, @objects[parent].rank + 1)
  var objects = copy @objects
  for original, id in copies {
    invariant every other, was in @objects { objects.get(other) == was }
    invariant every other, _ in objects {
      @objects.has(other)
        or any done, its_copy in copies { its_copy == other and not _rest.has(done) }
    }

    invariant every done, its_copy in copies {
      _rest.has(done)
        or (objects.get(its_copy) is some(now)
          and is_copy(@objects[done], now, copies, parent, from, to, lift))
    }

    // Each copy so far is in reach.
    invariant every done, _ in copies {
      _rest.has(done) or is_in_reach(@objects[done].pose.carried(from, to))
    }

    object = @objects[original].copied(copies, parent, from, to, lift)
    if not object.pose.position().is_within(reach) { fail Refusal.out_of_reach }
    objects[id] = object
  }

  @objects = objects
  @next_id += copies.size
}

spec fn is_copy(
  was: Object,
  now: Object,
  copies: Copies,
  parent: Int,
  from: Pose,
  to: Pose,
  lift: Size,
) -> Bool {
  now.name == was.name
    and now.kind == was.kind
    and now.prop is none
    and now.parent == (copies.get(was.parent) else parent)
    and now.rank == was.rank + lift
    and is_carried(was.pose, from, to, now.pose)
    and (was.pose != from or now.pose == to)
    and is_copied_aim(was.aim, now.aim, copies)
}

// `lift` raises each copy's rank above `parent`'s.
// A real prop is in one place, so a copy isn't locked to it.
fn Object.copied(self, copies: Copies, parent: Int, from: Pose, to: Pose, lift: Size) -> Object {
  claim is_copy(self, result, copies, parent, from, to, lift)
  claim result.pose == @pose.carried(from, to)

  Object {
    name: @name,
    kind: @kind,
    parent: copies.get(@parent) else parent,
    pose: @pose.carried(from, to),
    rank: @rank + lift,
    prop: none,
    aim: @aim.map(aim => Aim { ..aim, target: copies.get(aim.target) else aim.target }),
  }
}

// Converts a scene to and from the form that's stored, where each pose is relative to a parent.
// This uses no database. src/store.stet is what reads and writes the rows.
part of scene

pub data Stored { name: Text, kind: Kind, parent: Int, local: Pose, prop: Text?, aim: Aim? }

// The rows don't make a scene, so something other than this program has written them.
pub data Damaged {}

// True if `row` says all there is to say about `object`, which is one of `objects`.
spec fn describes(row: Stored, object: Object, objects: Map<Int, Object>) -> Bool {
  row.name == object.name
    and row.kind == object.kind
    and row.parent == object.parent
    and row.prop == object.prop
    and row.aim == object.aim
    and objects.get(row.parent) is some(parent)
    and parent.pose.compose(row.local) == object.pose
}

pub spec fn Scene.is_stored_as(self, rows: Map<Int, Stored>) -> Bool {
  (every id, _ in rows { @objects.has(id) }) and every id, object in @objects {
    rows.get(id) is some(row) and describes(row, object, @objects)
  }
}

// True if the rows have this scene's ids and links, and leave the stage where it is.
spec fn Scene.is_linked_as(self, rows: Map<Int, Stored>) -> Bool {
  (every id, _ in rows { @objects.has(id) }) and every id, object in @objects {
    rows.get(id) is some(row)
      and row.parent == object.parent
      and row.aim == object.aim
      and (id != stage or row.local == Pose {})
  }
}

pub fn Scene.stored(self) -> Map<Int, Stored> {
  claim @is_stored_as(result)
  claim @is_linked_as(result)

  var rows = Map<Int, Stored>()
  for id, object in @objects {
    rows[id] = Stored {
      name: object.name,
      kind: object.kind,
      parent: object.parent,
      local: @local_pose(object),
      prop: object.prop,
      aim: object.aim,
    }
  }

  rows
}

pub fn Scene.restore(rows: Map<Int, Stored>, next_id: Int) -> Scene {
  claim if succeeds { result.is_stored_as(rows) and result.next_id == next_id }

  // What `stored` returns is never refused, whatever order the rows come back in.
  claim every saved: Scene {
    if saved.is_linked_as(rows) and saved.next_id == next_id { succeeds }
  }

  root = rows.get(stage) else fail Damaged {}
  if root.parent != stage or root.local != Pose {} { fail Damaged {} }

  var objects = Map<Int, Object>()
  objects[stage] = root.standing_at(Pose {}, rank: 0)
  order = parents_first(rows)
  prove every saved: Scene {
    if saved.is_linked_as(rows) {
      every id, _ in rows { id == stage or order.has(id) }
    }
  } by {
    prove every id, _ in rows { id == stage or order.has(id) } by {
      is_reached(saved, rows, order, id)
    }
  }

  for at, id in order {
    invariant every other: Int {
      objects.has(other) == (other == stage or order[..at].has(other))
    }

    invariant every other, object in objects {
      rows.get(other) is some(row) and describes(row, object, objects)
    }

    row = rows[id]
    prove not objects.has(id) and objects.has(row.parent)
    parent = objects[row.parent]
    objects[id] = row.standing_at(parent.pose.compose(row.local), rank: parent.rank + 1)
  }

  if not rows.all((id, _) => objects.has(id) and stage <= id < next_id) { fail Damaged {} }
  if objects.any((_, object) => object.aim is some(aim) and not objects.has(aim.target)) {
    fail Damaged {}
  }

  Scene { objects, next_id }
}

fn Stored.standing_at(self, pose: Pose, rank: Size) -> Object {
  Object { name: @name, kind: @kind, parent: @parent, pose, rank, prop: @prop, aim: @aim }
}

// Lists what's on the stage, with each object after its parent. A row that's in a loop of parents,
// or under a missing one, is never reached.
fn parents_first(rows: Map<Int, Stored>) -> List<Int> {
  claim is_top_down(result, rows)
  claim has_all_children(result, rows)

  var children = children_by_parent(rows)
  spec all = children
  var order = children.swap_remove(stage) else [], done = 0
  while done < order.size {
    // `children` keeps just the lists whose parent hasn't been visited, and those are what `order`
    // lacks.
    invariant 0 <= done <= order.size and is_top_down(order, rows)
    invariant every parent: Int {
      children.get(parent)
        == if parent == stage or order[..done].has(parent) { none } else { all.get(parent) }
    }

    invariant every id, row in rows { id == stage or order.has(id) == not children.has(row.parent) }

    if children.swap_remove(order[done]) is some(ids) {
      proof stays_top_down(order, ids, rows, order[done])
      order.append(ids)
    }

    done += 1
  }

  order
}

fn children_by_parent(rows: Map<Int, Stored>) -> Map<Int, List<Int>> {
  claim every parent, ids in result { are_children(ids, rows, parent) }
  claim every id, row in rows {
    id == stage or (result.get(row.parent) is some(ids) and ids.has(id))
  }

  var children = Map<Int, List<Int>>()
  for id, row in rows {
    invariant every parent, ids in children {
      are_children(ids, rows, parent) and every child in ids { not _rest.has(child) }
    }

    invariant every done, its_row in rows {
      done == stage
        or _rest.has(done)
        or (children.get(its_row.parent) is some(ids) and ids.has(done))
    }

    if id != stage { children.get_or_insert(row.parent, []).push(id) }
  }

  children
}

// True if these are different rows, each of which is directly inside `parent`.
spec fn are_children(ids: [Int], rows: Map<Int, Stored>, parent: Int) -> Bool {
  (every id in ids {
    id != stage and rows.get(id) is some(row) and row.parent == parent
  }) and every a in 0..ids.size, b in 0..a { ids[a] != ids[b] }
}

// True if no row is listed twice, or before its parent.
spec fn is_top_down(order: [Int], rows: Map<Int, Stored>) -> Bool {
  (every at, id in order {
    id != stage
      and rows.get(id) is some(row)
      and (row.parent == stage or order[..at].has(row.parent))
  }) and every a in 0..order.size, b in 0..a { order[a] != order[b] }
}

spec fn has_all_children(order: [Int], rows: Map<Int, Stored>) -> Bool {
  every id, row in rows {
    if id != stage and (row.parent == stage or order.has(row.parent)) { order.has(id) }
  }
}

proof fn stays_top_down(order: [Int], ids: [Int], rows: Map<Int, Stored>, parent: Int) {
  require is_top_down(order, rows), are_children(ids, rows, parent), order.has(parent)
  require every id in ids { not order.has(id) }
  claim is_top_down(order + ids, rows)
}

proof fn is_reached(saved: Scene, rows: Map<Int, Stored>, order: [Int], id: Int) {
  require saved.is_linked_as(rows), has_all_children(order, rows), saved.objects.has(id)
  decreases saved.objects[id].rank
  claim id == stage or order.has(id)

  if id != stage { is_reached(saved, rows, order, saved.objects[id].parent) }
}

// Rows leave no doubt about where anything stands. So a scene that's stored and then restored has
// each object at the same pose on the stage, whatever its parents now are.
pub proof fn rows_fix_every_pose(saved: Scene, loaded: Scene, rows: Map<Int, Stored>, id: Int) {
  require saved.is_stored_as(rows), loaded.is_stored_as(rows), saved.objects.has(id)
  decreases saved.objects[id].rank
  claim loaded.objects.has(id) and loaded.objects[id].pose == saved.objects[id].pose

  if id != stage {
    rows_fix_every_pose(saved, loaded, rows, saved.objects[id].parent)
  }
}

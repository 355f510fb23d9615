// Converts a scene to and from the form that's stored, where each pose is relative to a parent.
part of scene

pub data Stored { name: Text, kind: Kind, parent: Int, local: Pose, prop: Text?, aim: Aim? }

// The rows don't make a scene, so something other than this program has written them.
pub data Damaged {}

// True if `row` says all there is to say about `object`, which is one of `objects`.
spec fn describes(row: Stored, object: Object, objects: Map<Int, Object>) -> Bool {
  row.name == object.name
    and row.kind == object.kind
    and row.parent == object.parent
    and row.prop == object.prop
    and row.aim == object.aim
    and objects.get(row.parent) is some(parent)
    and parent.pose.compose(row.local) == object.pose
}

pub spec fn Scene.is_stored_as(self, rows: Map<Int, Stored>) -> Bool {
  (every id, _ in rows { @objects.has(id) }) and every id, object in @objects {
    rows.get(id) is some(row) and describes(row, object, @objects)
  }
}

pub fn Scene.stored(self) -> Map<Int, Stored> {
  claim @is_stored_as(result)

  var rows = Map<Int, Stored>()
  for id, object in @objects {
    rows[id] = Stored {
      name: object.name,
      kind: object.kind,
      parent: object.parent,
      local: @local_pose(object),
      prop: object.prop,
      aim: object.aim,
    }
  }

  rows
}

pub fn Scene.restore(rows: Map<Int, Stored>, next_id: Int) -> Scene {
  claim if succeeds { result.is_stored_as(rows) and result.next_id == next_id }

  root = rows.get(stage) else fail Damaged {}
  if root.parent != stage or root.local != Pose {} { fail Damaged {} }

  var objects = Map<Int, Object>()
  objects[stage] = root.standing_at(Pose {}, rank: 0)
  for id in parents_first(rows) {
    invariant every other, object in objects {
      rows.get(other) is some(row) and describes(row, object, objects)
    }

    if objects.has(id) { fail Damaged {} }
    row = rows[id]
    parent = objects.get(row.parent) else fail Damaged {}
    objects[id] = row.standing_at(parent.pose.compose(row.local), rank: parent.rank + 1)
  }

  if not rows.all((id, _) => objects.has(id) and stage <= id < next_id) { fail Damaged {} }
  if objects.any((_, object) => object.aim is some(aim) and not objects.has(aim.target)) {
    fail Damaged {}
  }

  Scene { objects, next_id }
}

fn Stored.standing_at(self, pose: Pose, rank: Size) -> Object {
  Object { name: @name, kind: @kind, parent: @parent, pose, rank, prop: @prop, aim: @aim }
}

// Lists what's on the stage, with each object after its parent. A row that's in a loop of parents,
// or under a missing one, is never reached.
fn parents_first(rows: Map<Int, Stored>) -> List<Int> {
  var children = Map<Int, List<Int>>()
  for id, row in rows {
    if id != stage { children.get_or_insert(row.parent, []).push(id) }
  }

  var order = children.swap_remove(stage) else [], done = 0
  while done < order.size {
    if children.swap_remove(order[done]) is some(ids) { order.append(ids) }
    done += 1
  }

  order
}

// Rows leave no doubt about where anything stands. So a scene that's stored and then restored has
// each object at the same pose on the stage, whatever its parents now are.
pub proof fn rows_fix_every_pose(saved: Scene, loaded: Scene, rows: Map<Int, Stored>, id: Int) {
  require saved.is_stored_as(rows), loaded.is_stored_as(rows), saved.objects.has(id)
  decreases saved.objects[id].rank
  claim loaded.objects.has(id) and loaded.objects[id].pose == saved.objects[id].pose

  if id != stage {
    rows_fix_every_pose(saved, loaded, rows, saved.objects[id].parent)
  }
}

// Loads a set from the database, and saves what a change does to it.
import error
import sql { Row }
import server/db { Tx }
import server/http { SignedIn }
import server/row
import ./access { LockedSet, VisibleSet }
import ./geometry { Point, Pose }
import ./scene { Aim, Kind, Scene, Stored }

// Every change loads the whole set, so this bounds a request's time and memory.
pub const max_objects = 20_000

data ObjectRow is Row {
  set_id: Int,
  id: Int,
  name: Text,
  kind: Kind,
  parent_id: Int,
  local: Pose,
  prop: Text?,
  target_id: Int?,
  aim_x: Int,
  aim_y: Int,
  aim_z: Int,
}

fn ObjectRow.of(set_id: Int, id: Int, stored: Stored) -> ObjectRow {
  Stored { name, kind, parent, local, prop, aim } = stored
  offset = aim?.offset else Point {}
  ObjectRow {
    set_id,
    id,
    name,
    kind,
    parent_id: parent,
    local,
    prop,
    target_id: aim?.target,
    aim_x: offset.x,
    aim_y: offset.y,
    aim_z: offset.z,
  }
}

fn ObjectRow.stored(self) -> Stored {
  aim = @target_id.map(target => Aim { target, offset: Point { x: @aim_x, y: @aim_y, z: @aim_z } })
  Stored { name: @name, kind: @kind, parent: @parent_id, local: @local, prop: @prop, aim }
}

// Returns the id of a new set, which has nothing but its stage.
pub fn create(edit tx: Tx, member: SignedIn<Text>, name: Str) -> Int {
  empty = Scene.empty()
  id = row.required(tx.execute_one<Int>("""
    insert into {access.sets(member)} (name, next_object_id) values ({name}, {empty.next_id})
    returning id
    """))

  save_objects(edit tx, access.lock_set(edit tx, member, id), Map(), empty.stored())
  id
}

pub fn load_scene(edit tx: Tx, set: VisibleSet) -> Scene {
  rows = tx.all<ObjectRow>("select * from {set.objects()} order by id")
  Scene.restore(Map.of(rows, each => (each.id, each.stored())), set.row.next_object_id) catch _ {
    fail error.new(500, "the objects of set {set.row.id} don't make a scene")
  }
}

pub fn save_scene(edit tx: Tx, set: LockedSet, before: Scene, after: Scene) {
  save_objects(edit tx, set, before.stored(), after.stored())
  tx.must_change("update {set.own_row()} set next_object_id = {after.next_id} where true")
}

// Writes only the rows that differ.
fn save_objects(edit tx: Tx, set: LockedSet, before: Map<Int, Stored>, after: Map<Int, Stored>) {
  gone = before.keys().filter(id => not after.has(id))
  tx.execute("delete from {set.objects()} where id = any({gone})")

  changed = after.filter_map((id, stored) => {
    if before.get(id) == stored { none } else { ObjectRow.of(set.visible.row.id, id, stored) }
  })

  _ = tx.insert_all(set.objects(), changed, on_conflict: """
    (set_id, id) do update
    set name = excluded.name, parent_id = excluded.parent_id, prop = excluded.prop,
      x = excluded.x, y = excluded.y, z = excluded.z, turns = excluded.turns,
      target_id = excluded.target_id,
      aim_x = excluded.aim_x, aim_y = excluded.aim_y, aim_z = excluded.aim_z
    """)
}

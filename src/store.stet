// Loads a set from the database, and saves what a change does to it. No other module may write a
// set's contents (package.stet), so what `save_edit` and `save_plan` require holds for every route.
import error
import json
import sql { Row }
import server/db { Tx }
import server/row
import ./access { LockedSet, Member, VisibleSet, WritableSet }
import ./contents { Contents, Report }
import ./geometry { Point, Pose }
import ./history
import ./requests { Job }
import ./scene { Aim, Kind, Scene, Stored }
import ./shots { Shot, Shots }

data ShotRow is Row { set_id: Int, id: Int, name: Text, camera_id: Int?, subject_ids: Set<Int> }

fn ShotRow.of(set_id: Int, id: Int, shot: Shot) -> ShotRow {
  claim result.id == id and result.shot() == shot

  ShotRow { set_id, id, name: shot.name, camera_id: shot.camera, subject_ids: shot.subjects }
}

fn ShotRow.shot(self) -> Shot {
  Shot { name: @name, camera: @camera_id, subjects: @subject_ids }
}

data ObjectRow is Row {
  set_id: Int,
  id: Int,
  name: Text,
  kind: Kind,
  parent_id: Int,
  local: Pose,
  prop: Text?,
  target_id: Int?,
  aim_x: Int,
  aim_y: Int,
  aim_z: Int,
}

fn ObjectRow.of(set_id: Int, id: Int, stored: Stored) -> ObjectRow {
  claim result.id == id and result.stored() == stored

  Stored { name, kind, parent, local, prop, aim } = stored
  offset = aim?.offset else Point {}
  ObjectRow {
    set_id,
    id,
    name,
    kind,
    parent_id: parent,
    local,
    prop,
    target_id: aim?.target,
    aim_x: offset.x,
    aim_y: offset.y,
    aim_z: offset.z,
  }
}

fn ObjectRow.stored(self) -> Stored {
  aim = @target_id.map(target => Aim { target, offset: Point { x: @aim_x, y: @aim_y, z: @aim_z } })
  Stored { name: @name, kind: @kind, parent: @parent_id, local: @local, prop: @prop, aim }
}

// Returns the id of a new set, which has nothing but its stage.
pub fn create(edit tx: Tx, member: Member, name: Str) -> Int {
  empty = Scene.empty()
  sets = access.writable_sets(edit tx, member)
  id = row.required(
    tx.execute_one<Int>(
      "insert into {sets} (name, next_object_id) values ({name}, {empty.next_id}) returning id"
    )
  )

  set = access.lock_set(edit tx, member, id).writable(edit tx)
  save_objects(edit tx, set, Map(), empty.stored())
  id
}

pub fn load_scene(edit tx: Tx, set: VisibleSet) -> Scene {
  rows = tx.all<ObjectRow>("select * from {set.objects()} order by id")
  Scene.restore(Map.of(rows, each => (each.id, each.stored())), set.row.next_object_id) catch _ {
    fail error.new(500, "the objects of set {set.row.id} don't make a scene")
  }
}

pub fn load_shots(edit tx: Tx, set: VisibleSet) -> Shots {
  rows = tx.all<ShotRow>("select * from {set.shots()} order by id")
  Map.of(rows, each => (each.id, each.shot()))
}

pub fn load(edit tx: Tx, set: VisibleSet) -> Contents {
  Contents {
    scene: load_scene(edit tx, set),
    shots: load_shots(edit tx, set),
    next_shot_id: set.row.next_shot_id,
  }
}

// A locked set, and what was in it. Only `open` makes one, so a route can't misstate what it found.
pub type OpenSet { locked: LockedSet, pub readonly contents: Contents }

pub fn open(edit tx: Tx, take set: LockedSet) -> OpenSet {
  OpenSet { contents: load(edit tx, set.visible), locked: set }
}

// Saves what an edit or a batch did, as one revision and one entry in the history. Only the rows
// that differ are written.
pub fn save_edit(edit tx: Tx, set: OpenSet, job: Job, after: Contents, report: Report) {
  proved require job.leads(set.contents, after, report)
  proved require report.is_true_of(set.contents, after)

  rows = set.locked.writable(edit tx)
  revision = save(edit tx, rows, set.contents, after)
  history.record(edit tx, rows, history.Entry {
    revision,
    shot_ids: report.shots.map(shot => shot.id),
    request: job.json(),
    report: json.encode_raw(report),
  })
}

// Saves a change to the plan, which can't touch an object or give a shot one that's missing.
pub fn save_plan(edit tx: Tx, set: OpenSet, after: Contents) {
  proved require identical(after.scene, set.contents.scene)
  proved require after.next_shot_id >= set.contents.next_shot_id
  proved require every id, shot in after.shots {
    shot.fits(after.scene) or (set.contents.shots.get(id) is some(was) and identical(was, shot))
  }

  rows = set.locked.writable(edit tx)
  _ = save(edit tx, rows, set.contents, after)
}

// Returns the set's new revision.
fn save(edit tx: Tx, set: WritableSet, before: Contents, after: Contents) -> Int {
  after.check_quotas()

  // A second save would be checked against contents that the first has replaced.
  revision = tx.execute_one<Int>("""
    update {set.own_row()}
    set revision = revision + 1,
      next_object_id = {after.scene.next_id}, next_shot_id = {after.next_shot_id}
    where revision = {set.row.revision}
    returning revision
    """)
    else panic("an open set is saved only once")

  save_objects(edit tx, set, before.scene.stored(), after.scene.stored())
  save_shots(edit tx, set, before.shots, after.shots)
  revision
}

fn save_objects(edit tx: Tx, set: WritableSet, before: Map<Int, Stored>, after: Map<Int, Stored>) {
  gone = before.keys().filter(id => not after.has(id))
  tx.execute("delete from {set.objects()} where id = any({gone})")

  ids = after.filter_map((id, stored) => if before.get(id) == stored { none } else { id })
  if ids.is_empty() { return }

  rows = ids.map(id => ObjectRow.of(set.row.id, id, after[id]))
  _ = tx.insert_all(set.objects(), rows, on_conflict: """
    (set_id, id) do update
    set name = excluded.name, kind = excluded.kind, parent_id = excluded.parent_id,
      x = excluded.x, y = excluded.y, z = excluded.z, turns = excluded.turns,
      prop = excluded.prop, target_id = excluded.target_id,
      aim_x = excluded.aim_x, aim_y = excluded.aim_y, aim_z = excluded.aim_z
    """)

  saved = tx.all<ObjectRow>("select * from {set.objects()} where id = any({ids})")
  if saved.size != ids.size or saved.any(each => each.stored() != after[each.id]) {
    fail not_as_written(set)
  }
}

fn save_shots(edit tx: Tx, set: WritableSet, before: Shots, after: Shots) {
  gone = before.keys().filter(id => not after.has(id))
  tx.execute("delete from {set.shots()} where id = any({gone})")

  ids = after.filter_map((id, shot) => if before.get(id) == shot { none } else { id })
  if ids.is_empty() { return }

  rows = ids.map(id => ShotRow.of(set.row.id, id, after[id]))
  _ = tx.insert_all(set.shots(), rows, on_conflict: """
    (set_id, id) do update
    set name = excluded.name, camera_id = excluded.camera_id, subject_ids = excluded.subject_ids
    """)

  saved = tx.all<ShotRow>("select * from {set.shots()} where id = any({ids})")
  if saved.size != ids.size or saved.any(each => each.shot() != after[each.id]) {
    fail not_as_written(set)
  }
}

// No proof can see what a statement does, so each row that's written is read back before the
// commit. A column that an update leaves out then fails the request, and doesn't damage the set.
fn not_as_written(set: WritableSet) -> error.Error {
  error.new(500, "the rows of set {set.row.id} don't read back as they were written")
}

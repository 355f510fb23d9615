// The routes that create sets, and show what's in them.
import json { Json }
import sql { Row }
import server/db { Page, Tx }
import server/http { Created }
import server/owned
import server/row_ids { Id }
import server/verbs { Verbs }
import ./access { Login, Member, Sets }
import ./geometry { Point, Pose }
import ./names { Name }
import ./scene { Kind, Object, Scene, stage }
import ./store

pub fn add_routes(edit router: http.Router<Login>) {
  router.change("POST /sets", add_set)
  router.read("GET /sets", list_sets)
  router.query("GET /sets/:id", show_set)
}

data NewSet is Json { name: Name }
data Summary is Json, Row { id: Id<Sets>, name: Text }

fn add_set(member: Member, edit tx: Tx, new: NewSet) -> Created<Summary> {
  Created(Summary { id: Id<Sets>(store.create(edit tx, member, new.name)), name: new.name })
}

fn list_sets(member: Member, paging: owned.Wanted<100>) -> Page<Summary> {
  db.page<Summary>(access.sets(member), "id", paging.page())
}

data AimView { target: Int, offset: Point, on_stage: Point }

data ObjectView {
  id: Int,
  name: Text,
  kind: Kind,
  parent: Int?,
  local: Pose,
  on_stage: Pose,
  locked_to: Text?,
  aim: AimView?,
}

data SetView is Json { id: Int, name: Text, revision: Int, objects: List<ObjectView> }

fn show_set(member: Member, edit tx: Tx, id: Int) -> SetView {
  set = access.find_set(edit tx, member, id)
  scene = store.load_scene(edit tx, set)
  var objects = scene.objects.map((object_id, object) => view(scene, object_id, object))
  objects.sort_by_int(object => object.id)
  SetView { id, name: set.row.name, revision: set.row.revision, objects }
}

fn view(scene: Scene, id: Int, object: Object) -> ObjectView {
  ObjectView {
    id,
    name: object.name,
    kind: object.kind,
    parent: if id == stage { none } else { object.parent },
    local: scene.local_pose(object),
    on_stage: object.pose,
    locked_to: object.prop,
    aim: object.aim.map(aim => AimView {
      target: aim.target,
      offset: aim.offset,
      on_stage: scene.spot(aim),
    }),
  }
}

// The routes that plan shots. The whole crew can read the plan, and supervisors change it.
import error
import json { Json }
import server/db { Tx }
import server/http { Created }
import server/verbs { Verbs }
import ./access { Login, Member, Supervisor }
import ./conditions { Condition }
import ./names { Name }
import ./refusals
import ./scene { Scene }
import ./shots { Shot }
import ./store { OpenSet }

pub fn add_routes(edit router: http.Router<Login>) {
  router.query("GET /sets/:id/shots", list_shots)
  router.change("POST /sets/:id/shots", add_shot)
  router.change("PUT /sets/:id/shots/:shot_id", replace_shot)
  router.change("DELETE /sets/:id/shots/:shot_id", drop_shot)
}

data ShotView { id: Int, name: Text, camera: Int?, subjects: List<Int> }
data ShotList is Json { revision: Int, shots: List<ShotView> }

fn list_shots(member: Member, edit tx: Tx, id: Int) -> ShotList {
  set = access.find_set(edit tx, member, id)
  ShotList {
    revision: set.row.revision,
    shots: store.load_shots(edit tx, set).map((shot_id, shot) => ShotView {
      id: shot_id,
      name: shot.name,
      camera: shot.camera,
      subjects: shot.subjects.keys().sorted(),
    }),
  }
}

data NewShot is Json { name: Name, camera: Int, subjects: List<Int> = [] }

// Nothing here has a default, which would erase what the shot had.
data WholeShot is Json { name: Name, camera: Int, subjects: List<Int> }

data Added is Json { id: Int }

fn add_shot(
  supervisor: Supervisor,
  edit tx: Tx,
  id: Int,
  condition: Condition,
  new: NewShot,
) -> Created<Added> {
  set = open_plan(edit tx, supervisor, id, condition)
  var after = copy set.contents
  shot_id = after.next_shot_id
  after.next_shot_id += 1
  whole = WholeShot { name: new.name, camera: new.camera, subjects: new.subjects }
  after.shots[shot_id] = whole.checked(after.scene)
  store.save_plan(edit tx, set, after)
  Created(Added { id: shot_id })
}

fn replace_shot(
  supervisor: Supervisor,
  edit tx: Tx,
  id: Int,
  shot_id: Int,
  condition: Condition,
  new: WholeShot,
) {
  set = open_plan(edit tx, supervisor, id, condition)
  if not set.contents.shots.has(shot_id) { fail error.not_found() }

  var after = copy set.contents
  after.shots[shot_id] = new.checked(after.scene)
  store.save_plan(edit tx, set, after)
}

fn drop_shot(supervisor: Supervisor, edit tx: Tx, id: Int, shot_id: Int, condition: Condition) {
  set = open_plan(edit tx, supervisor, id, condition)
  var after = copy set.contents
  _ = error.found(after.shots.swap_remove(shot_id))
  store.save_plan(edit tx, set, after)
}

fn open_plan(edit tx: Tx, supervisor: Supervisor, id: Int, condition: Condition) -> OpenSet {
  set = access.lock_set(edit tx, supervisor.caller, id)
  condition.check(set.visible.row.revision)
  store.open(edit tx, set)
}

fn WholeShot.checked(self, scene: Scene) -> Shot {
  claim if succeeds { result.fits(scene) }

  camera = scene.find(@camera) catch refusal { fail refusals.explain(refusal) }
  if camera.kind != :camera {
    fail error.conflict("object {@camera} isn't a camera", code: "not_a_camera")
  }

  for id in @subjects {
    _ = scene.find(id) catch refusal { fail refusals.explain(refusal) }
  }

  Shot { name: @name, camera: @camera, subjects: Set.of(@subjects) }
}

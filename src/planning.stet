// The routes that plan shots. The whole crew can read the plan, and supervisors change it.
import error
import json { Json }
import server/db { Tx }
import server/http { Created }
import server/verbs { Verbs }
import ./access { Login, Member, Supervisor }
import ./names { Name }
import ./refusals
import ./scene { Scene }
import ./shots { Shot }
import ./store

pub fn add_routes(edit router: http.Router<Login>) {
  router.query("GET /sets/:id/shots", list_shots)
  router.change("POST /sets/:id/shots", add_shot)
  router.change("PUT /sets/:id/shots/:shot_id", replace_shot)
  router.change("DELETE /sets/:id/shots/:shot_id", drop_shot)
}

data ShotView { id: Int, name: Text, camera: Int?, subjects: List<Int> }
data ShotList is Json { shots: List<ShotView> }

fn list_shots(member: Member, edit tx: Tx, id: Int) -> ShotList {
  planned = store.load_shots(edit tx, access.find_set(edit tx, member, id))
  ShotList {
    shots: planned.map((shot_id, shot) => ShotView {
      id: shot_id,
      name: shot.name,
      camera: shot.camera,
      subjects: shot.subjects.keys().sorted(),
    }),
  }
}

data NewShot is Json { name: Name, camera: Int, subjects: List<Int> = [] }
data Added is Json { id: Int }

fn add_shot(supervisor: Supervisor, edit tx: Tx, id: Int, new: NewShot) -> Created<Added> {
  set = store.open(edit tx, access.lock_set(edit tx, supervisor.caller, id))
  var after = copy set.contents
  shot_id = after.next_shot_id
  after.next_shot_id += 1
  after.shots[shot_id] = new.checked(after.scene)
  store.save_plan(edit tx, set, after)
  Created(Added { id: shot_id })
}

fn replace_shot(supervisor: Supervisor, edit tx: Tx, id: Int, shot_id: Int, new: NewShot) {
  set = store.open(edit tx, access.lock_set(edit tx, supervisor.caller, id))
  if not set.contents.shots.has(shot_id) { fail error.not_found() }

  var after = copy set.contents
  after.shots[shot_id] = new.checked(after.scene)
  store.save_plan(edit tx, set, after)
}

fn drop_shot(supervisor: Supervisor, edit tx: Tx, id: Int, shot_id: Int) {
  set = store.open(edit tx, access.lock_set(edit tx, supervisor.caller, id))
  var after = copy set.contents
  _ = error.found(after.shots.swap_remove(shot_id))
  store.save_plan(edit tx, set, after)
}

fn NewShot.checked(self, scene: Scene) -> Shot {
  claim if succeeds { result.fits(scene) }

  camera = scene.find(@camera) catch refusal { fail refusals.explain(refusal) }
  if camera.kind != :camera {
    fail error.conflict("object {@camera} isn't a camera", code: "not_a_camera")
  }

  for id in @subjects {
    _ = scene.find(id) catch refusal { fail refusals.explain(refusal) }
  }

  Shot { name: @name, camera: @camera, subjects: Set.of(@subjects) }
}

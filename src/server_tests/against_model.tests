// Sends generated edits and batches to both the server and the model, and compares them.
import json { Json }
import /src/drafts { Draft }
import /src/edits { Edit }
import /src/generated { DrawnEdits, Dressing }
import /src/geometry { Point }
import /src/main { with_server }
import /src/model { Model }
import /src/scene { Aim, Stored }
import /src/shots { Shot }
import ./helpers/crew { admin }
import ./helpers/sending { preview_and_send }
import ./helpers/shown { ShownAim, ShownObject, ShownSet, revisions_for, shown_set }

with main

data ShownShot { id: Int, name: Text, camera: Int?, subjects: List<Int> }
data ShownPlan is Json { shots: List<ShownShot> }

fn expect_shown_as(model: Model, revision: Int) {
  objects = model.ids().map(id => {
    Stored { name, kind, parent, local, prop, aim } = model.rows[id]
    ShownObject {
      id,
      name,
      kind,
      parent: if id == 0 { none } else { parent },
      local,
      on_stage: model.pose(id),
      locked_to: prop,
      aim: model.spot(id).map(spot => {
        Aim { target, offset } = aim else panic("only an aim has a spot")
        ShownAim { target, offset, on_stage: Point { x: spot.x, y: spot.y, z: spot.z } }
      }),
    }
  })

  expect shown_set() == ShownSet { revision, objects }
  expect json.decode<ShownPlan>(admin().get("/sets/1/shots").body).shots
    == model.shots.map((id, shot) => {
      ShownShot {
        id,
        name: shot.name,
        camera: shot.camera,
        subjects: shot.subjects.keys().sorted(),
      }
    })
}

// Previews an edit and makes it, in both the server and the model, or sees both refuse it. Returns
// the shots that it affected.
fn send_to_both(edit model: Model, edit revision: Int, change: Edit) -> List<Int> {
  reply = preview_and_send(json.encode(change))
  next = model.after(change) else {
    expect reply.status() == 409
    return []
  }

  report = model.report(change, next, based_on: revision)
  expect reply.body == json.encode(report)
  model = next
  revision += 1
  expect admin().get("/sets/1/edits/{revision}").json_at("report") == reply.body
  report.shots.map(shot => shot.id)
}

// Makes the first set, and returns its model and its revision.
fn dress_server_and_model(dressing: Dressing) -> (Model, Int) {
  _ = admin().post("/sets", `{"name":"Generated"}`)
  var model = Model.empty(), revision = 0
  (opening, planned) = dressing.opening()
  for change in opening { _ = send_to_both(edit model, edit revision, change) }
  for shot in planned {
    body = json.object().put("name", "a").put("camera", shot.camera).put("subjects", shot.subjects)
    id = admin().post("/sets/1/shots", body.finish()).int_at("id")
    model.shots[id] = Shot { name: "a", camera: shot.camera, subjects: Set.of(shot.subjects) }
    revision += 1
  }

  (model, revision)
}

test "what's saved agrees with the model" (dressing: Dressing, drawn_edits: DrawnEdits) {
  set_time_limit(5m)
  with_server(() => {
    var (model, revision) = dress_server_and_model(dressing)
    expect_shown_as(model, revision)
    var affecting = List<(Int, Int)>()  // a shot, and a revision that affected it
    for drawn in drawn_edits {
      for shot in send_to_both(edit model, edit revision, drawn.edit_of(model.ids())) {
        affecting.push((shot, revision))
      }

      expect_shown_as(model, revision)
    }

    // A supervisor who asks afterward is told of the same edits as at the time.
    for id, _ in model.shots {
      expect revisions_for(id)
        == affecting.filter(pair => pair.0 == id).map(pair => pair.1).reversed()
    }
  })
}

test "what a batch saves agrees with the model" (dressing: Dressing, drafts: [Draft; 2]) {
  set_time_limit(5m)
  with_server(() => {
    var (model, revision) = dress_server_and_model(dressing)
    for draft in drafts {
      trial = draft.trial(model, based_on: revision)
      reply = preview_and_send(trial.body)
      if trial.refused_at is some(at) {
        expect reply.status() == 409 and reply.text_at("field") == "edits[{at}]"
      } else {
        model = trial.next
        revision += 1
        expect reply.body == json.encode(trial.report)
        entry = admin().get("/sets/1/edits/{revision}")
        expect entry.json_at("report") == reply.body and entry.json_at("request") == trial.body
        for id, _ in model.shots {
          expect revisions_for(id).has(revision) == trial.report.shots.any(shot => shot.id == id)
        }
      }

      expect_shown_as(model, revision)
    }
  })
}

// Runs generated edits on both the program and the model, and compares them after each.
import json
import ./bodies { add_group, batch, reparent }
import ./changes { Changes }
import ./drafts { Draft }
import ./edits { Edit, OneObject }
import ./generated { DrawnEdits, Dressing }
import ./geometry { Point, Pose }
import ./model { Model }
import ./scene { Aim, Kind, Scene }
import ./shots { Shot }

// Nested groups that are turned, with aims into them, out of them and at them.
fn dressed_set() -> Contents {
  var scene = Scene.empty()
  layout: List<(Kind, Int)> = [
    (:group, 0),
    (:group, 1),
    (:scenery, 2),
    (:light, 2),
    (:camera, 1),
    (:group, 0),
    (:scenery, 6),
    (:light, 6),
    (:camera, 0),
    (:light, 0),
  ]

  for at, (kind, parent) in layout {
    _ = scene.add("old", kind, parent, Pose { x: 100 * at, y: 7 - at, z: at, turns: (at + 1) % 4 })
  }

  for (id, target) in [(4, 3), (5, 7), (8, 2), (9, 2), (10, 6)] {
    scene.set_aim(id, Aim { target, offset: Point { x: id } })
  }

  shots = Map.of_pairs([
    (1, Shot { name: "a", camera: 5, subjects: Set() }),
    (2, Shot { name: "b", camera: 9, subjects: Set.of([6]) }),
    (3, Shot { name: "c", camera: 5, subjects: Set.of([1, 10]) }),
  ])

  Contents { scene, shots, next_shot_id: 4 }
}

// Makes one edit in both, or sees both refuse it.
fn edit_both(edit contents: Contents, edit model: Model, change: Edit) {
  next = model.after(change) else {
    expect work_out_body(contents, json.encode(change)) fails error.Error { status: 409, .. }

    return
  }

  (after, report) = work_out_body(contents, json.encode(change))
  expect after.scene.stored() == next.rows and after.shots == next.shots
  expect after.scene.next_id == next.next_id
  expect after.scene.objects.all((id, object) => object.pose == next.pose(id))
  expect report == model.report(change, next, based_on: 0)

  // The server starts each edit from the stored rows.
  contents = Contents { ..after, scene: Scene.restore(next.rows, after.scene.next_id) }
  model = next
}

test "edits agree with the model" (drawn_edits: DrawnEdits) {
  var contents = dressed_set()
  var model = Model {
    rows: contents.scene.stored(),
    shots: contents.shots,
    next_id: contents.scene.next_id,
  }

  for drawn in drawn_edits {
    edit_both(edit contents, edit model, drawn.edit_of(model.ids()))
  }
}

fn dress_both(dressing: Dressing) -> (Contents, Model) {
  var contents = Contents { scene: Scene.empty(), shots: Map(), next_shot_id: 1 }
  var model = Model.empty()
  (opening, planned) = dressing.opening()
  for change in opening {
    expect model.after(change) is not none
    edit_both(edit contents, edit model, change)
  }

  for at, shot in planned {
    model.shots[at + 1] = Shot { name: "a", camera: shot.camera, subjects: Set.of(shot.subjects) }
  }

  contents.shots = model.shots
  (contents, model)
}

test "edits agree with the model in a set of any shape" (
  dressing: Dressing,
  drawn_edits: DrawnEdits,
) {
  var (contents, model) = dress_both(dressing)
  for drawn in drawn_edits {
    edit_both(edit contents, edit model, drawn.edit_of(model.ids()))
  }
}

// Generated kinds alone would seldom nest one empty group in another, or aim at one.
test "each prune of a set that's mostly groups agrees with the model" (dressing: Dressing) {
  var sparse = copy dressing
  for edit piece in sparse.pieces[..5] { piece.kind = :group }
  (before, dressed) = dress_both(sparse)
  for object in dressed.ids() {
    var contents = copy before, model = copy dressed
    change = Edit.prune(OneObject { object })
    edit_both(edit contents, edit model, change)
    for id, was in before.scene.objects {
      expect was.kind == :group
        or (contents.scene.objects.get(id) is some(now)
          and now.pose == was.pose
          and now.aim == was.aim)
    }

    once = model.rows
    edit_both(edit contents, edit model, change)
    expect contents.scene.stored() == once
  }
}

fn work_out_body(before: Contents, body: Str) -> (Contents, Report) {
  work_out(before, 0, Condition {}, json.decode<Request>(body).job(), () => {})
}

// Returns the code of the first refusal that these edits get, when they're sent one at a time.
fn first_refusal(take contents: Contents, changes: [Edit]) -> Text {
  for change in changes {
    (after, _) = work_out_body(contents, json.encode(change)) catch error.Error(e) {
      return e.client_code()
    }

    contents = Contents { ..after, scene: Scene.restore(after.scene.stored(), after.scene.next_id) }
  }

  panic("none of the edits was refused")
}

test "a batch does what its steps do one at a time" (dressing: Dressing, draft: Draft) {
  (before, model) = dress_both(dressing)
  trial = draft.trial(model, based_on: 0)
  (after, report) = work_out_body(before, trial.body) catch error.Error(e) {
    expect trial.refused_at is some(at) and error.field_of(e) == "edits[{at}]"
    expect e.status == 409 and e.client_code() == first_refusal(before, trial.edits)
    return
  }

  expect trial.refused_at is none and report == trial.report
  expect after.scene.stored() == trial.next.rows and after.shots == trial.next.shots
  expect after.scene.next_id == trial.next.next_id
}

// Returns the code and the field of a batch's refusal.
fn refusal_of(before: Contents, steps: [Str]) -> Text {
  _ = work_out_body(before, batch(steps)) catch error.Error(e) {
    return "{e.client_code()} {error.field_of(e)}"
  }

  panic("the batch wasn't refused")
}

// Has just object 1, with 9,999 objects inside it.
fn half_full_set() -> Contents {
  var scene = Scene.empty()
  root = scene.add("all", :group, 0, Pose {})
  for _ in 0..9999 { _ = scene.add("part", :scenery, root, Pose {}) }
  Contents { scene, shots: Map(), next_shot_id: 1 }
}

test "a batch may create 20,000 objects in all, and each step has to fit in the set" {
  before = half_full_set()
  steps: List<Str> = [
    `{"op":"duplicate","object":1,"as":"a"}`,
    `{"op":"delete","object":"a"}`,
    `{"op":"duplicate","object":1,"as":"b"}`,
    `{"op":"delete","object":"b"}`,
  ]

  (after, report) = work_out_body(before, batch(steps))
  expect report.changes == Changes {} and after.scene.next_id == 30_001
  expect refusal_of(before, steps + [add_group]) == "set_full edits[4]"
  expect refusal_of(before, [steps[0], add_group, steps[1]]) == "set_full edits[1]"
}

test "a step can't give the shots too many subjects, even if a later one would drop them" {
  var before = half_full_set()
  for id in 1..=21 {
    before.shots[id] = Shot { name: "a", camera: none, subjects: Set.of([1]) }
  }

  steps = [
    `{"op":"add","name":"outer","kind":"group","as":"outer"}`,
    `{"op":"reparent","objects":[1],"parent":"outer"}`,
    `{"op":"dissolve","object":1}`,
    `{"op":"delete","object":"outer"}`,
  ]

  expect refusal_of(before, steps) == "set_full edits[2]"
}

test "a reparent may fill the shots with subjects, and no more" {
  var scene = Scene.empty()
  group = scene.add("all", :group, 0, Pose {})
  var parts = List<Int>(), shots = Map<Int, Shot>()
  for _ in 0..200 { parts.push(scene.add("part", :scenery, group, Pose {})) }
  for id in 1..=1000 {
    shots[id] = Shot { name: "a", camera: none, subjects: Set.of([group]) }
  }

  before = Contents { scene, shots, next_shot_id: 1001 }

  expect refusal_of(before, [add_group, reparent(parts, 0)]) == "set_full edits[1]"
  (after, _) = work_out_body(before, reparent(parts[..199], 0))
  expect after.shots.all((_, shot) => shot.subjects == Set.of([group] + parts[..199]))
}

// Each of these steps would double a rank, if the next one took the scene just as it was left.
test "a batch can copy an object into itself at every step" {
  var steps: List<Text> = [add_group]
  for id in 1..100 {
    steps.push(json.object().put("op", "duplicate").put("object", id).put("parent", id).finish())
  }

  empty = Contents { scene: Scene.empty(), shots: Map(), next_shot_id: 1 }
  (after, report) = work_out_body(empty, batch(steps.map(step => step[..])))
  expect report.changes.added.size == 100 and after.scene.objects[100].parent == 99
}

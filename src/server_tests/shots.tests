// Planning shots, and their repair when their objects are regrouped or removed.
import json
import server/scenarios { set_peer }
import /src/bodies { batch, prune, reparent }
import /src/changes { Changes }
import /src/impact { Reason }
import /src/main { with_server }
import ./helpers/crew { admin, hire }
import ./helpers/races { Race, race }
import ./helpers/samples {
  set_for_batches, set_for_poses, set_for_prunes, set_for_subjects_and_marks,
}
import ./helpers/sending { causes_of, expect_saved, refusal, save_batch, save_edit, send }
import ./helpers/shown { current_revision, revisions_for, subjects }

with main

test "supervisors plan shots, and artists only read them" {
  with_server(() => {
    (ann, sue) = (set_for_poses(), hire("sue", :supervisor))
    wide = `{"name":"wide","camera":6,"subjects":[5,1,5]}`
    expect ann.post("/sets/1/shots", wide).status() == 403
    expect sue.post("/sets/1/shots", wide).int_at("id") == 1
    expect ann.get("/sets/1/shots").json_at("shots")
      == `[{"id":1,"name":"wide","camera":6,"subjects":[1,5]}]`

    close = `{"name":"close","camera":6,"subjects":[3]}`
    expect ann.put("/sets/1/shots/1", close).status() == 403
    expect sue.put("/sets/1/shots/2", close).status() == 404
    expect sue.put("/sets/1/shots/1", close).status() == 204
    expect ann.get("/sets/1/shots").json_at("shots")
      == `[{"id":1,"name":"close","camera":6,"subjects":[3]}]`

    expect ann.delete("/sets/1/shots/1").status() == 403
    expect sue.delete("/sets/1/shots/1").status() == 204
    expect sue.delete("/sets/1/shots/1").status() == 404
    expect sue.post("/sets/1/shots", wide).int_at("id") == 2
  })
}

test "a shot needs a camera, and subjects that exist" {
  with_server(() => {
    _ = set_for_poses()
    expect refusal(admin().post("/sets/1/shots", `{"name":"a","camera":5}`)) == "not_a_camera"
    expect refusal(admin().post("/sets/1/shots", `{"name":"a","camera":9}`)) == "no_such_object"
    expect refusal(admin().post("/sets/1/shots", `{"name":"a","camera":6,"subjects":[9]}`))
      == "no_such_object"
  })
}

test "replacing a shot needs its subjects, which may be none" {
  with_server(() => {
    set_for_subjects_and_marks()
    reply = admin().put("/sets/1/shots/1", `{"name":"renamed","camera":6}`)
    expect reply.status() == 400 and reply.text_at("field") == "subjects"
    expect subjects(1) == "[1]" and current_revision() == 12

    emptied = admin().put("/sets/1/shots/1", `{"name":"renamed","camera":6,"subjects":[]}`)
    expect emptied.status() == 204 and subjects(1) == "[]"
  })
}

// This finds each field by itself, from what's listed.
test "no part of a shot can be left out of its replacement" {
  with_server(() => {
    set_for_subjects_and_marks()
    listed = admin().get("/sets/1/shots").json_at("shots.0")
    var whole = json.decode<Map<Text, json.Tree>>(listed)
    _ = whole.swap_remove("id")
    for name in whole.keys() {
      var partial = copy whole
      _ = partial.swap_remove(name)
      reply = admin().put("/sets/1/shots/1", json.encode_deep(partial))
      expect reply.status() == 400 and reply.text_at("field") == name
    }

    expect admin().put("/sets/1/shots/1", json.encode_deep(whole)).status() == 204
    expect admin().get("/sets/1/shots").json_at("shots.0") == listed
  })
}

test "a shot keeps a dissolved group's children, and loses what's deleted" {
  with_server(() => {
    ann = set_for_poses()
    _ = admin().post("/sets/1/shots", `{"name":"wide","camera":6,"subjects":[1]}`)
    _ = send(ann, `{"op":"dissolve","object":1}`)
    expect ann.get("/sets/1/shots").json_at("shots.0.subjects") == "[2,4]"

    _ = send(ann, `{"op":"delete","object":2}`)
    _ = send(ann, `{"op":"delete","object":6}`)
    expect ann.get("/sets/1/shots").json_at("shots") == `[{"id":1,"name":"wide","subjects":[4]}]`
  })
}

test "a shot loses a pruned subject, and its supervisor is told" {
  with_server(() => {
    set_for_prunes()
    _ = admin().post("/sets/1/shots", `{"name":"crowd","camera":6,"subjects":[2,4,7]}`)
    reply = save_edit(prune(1), Changes { removed: [4, 5, 8] }, shots: [2])
    expect reply.json_at("shots.0.causes") == `[{"object":4,"reason":"left"}]`
    expect subjects(2) == "[2,7]" and revisions_for(2) == [13]
  })
}

test "an object that's regrouped out of a subject becomes one, and its moves are still reported" {
  with_server(() => {
    set_for_subjects_and_marks()
    _ = save_edit(reparent([2], 5), Changes { regrouped: [2] }, shots: [])
    expect subjects(1) == "[1,2]"
    expect causes_of(`{"op":"move","object":2,"to":{"x":0}}`) == [(1, 2, :moved)]
  })
}

test "a reparent adds to the subjects just the objects that it lists and takes out of them" {
  with_server(() => {
    set_for_subjects_and_marks()
    cases: List<(Text, Str, List<(Int, Int, Reason)>)> = [
      (reparent([4], 1), "[1]", []),
      (reparent([2], 3), "[1]", []),
      (reparent([1], 5), "[1]", []),
      (reparent([9], 0), "[1]", []),
      (reparent([3], 0), "[1,3]", [(1, 3, :entered)]),
      (reparent([3, 4], 0), "[1,3,4]", [(1, 3, :entered)]),
      (reparent([4, 1, 4], 5), "[1,4]", []),
    ]

    (change, kept, causes) = each(cases)
    expect causes_of(change) == causes and subjects(1) == kept
  })
}

test "a shot keeps what's regrouped into only its camera or its target, and not what leaves them" {
  with_server(() => {
    set_for_subjects_and_marks()
    expect_saved(`{"op":"aim","object":6,"target":5}`)
    holder = each(5, 6)
    expect_saved(reparent([2, 7], holder))
    expect subjects(1) == "[1,2]"
    expect_saved(reparent([7], 0))
    expect subjects(1) == "[1,2]"
  })
}

test "a batch repairs the shots after each step" {
  with_server(() => {
    set_for_batches()
    (dissolve, delete) = (`{"op":"dissolve","object":1}`, `{"op":"delete","object":1}`)
    cases: List<(List<Text>, Str)> = [
      ([reparent([6], 0), dissolve], "[2,6]"),
      ([reparent([6], 0), delete], "[6]"),
      ([reparent([5], 1), dissolve], "[2,5,6]"),
      ([reparent([6], 0), reparent([6], 1)], "[1,6]"),
    ]

    (steps, left) = each(cases)
    expect_saved(batch(steps.map(step => step[..])))
    expect subjects(1) == left
  })
}

test "a shot still has its scenery after a batch regroups it and prunes the old groups" {
  with_server(() => {
    set_for_subjects_and_marks()
    reply = save_batch(
      [reparent([2, 4], 5), prune(0)],
      Changes { regrouped: [2, 4], removed: [1, 3, 9] },
      shots: [1],
    )

    expect reply.json_at("shots.0.causes") == `[{"object":1,"reason":"left"}]`
    expect subjects(1) == "[2,4]"
    expect causes_of(`{"op":"delete","object":2}`) == [(1, 2, :left)]
  })
}

test "a shot that's planned as its subject is deleted is refused, or else told of the delete" {
  with_server(() => {
    ann = set_for_poses()
    set_peer("sql", :slow(20ms))
    Race { first: deleted, second: planned, .. } = race(
      () => send(ann, `{"op":"delete","object":2}`),
      () => admin().post("/sets/1/shots", `{"name":"insert","camera":6,"subjects":[3]}`),
    )

    plan = ann.get("/sets/1/shots").json_at("shots")
    if deleted.int_at("based_on") == 6 {
      expect refusal(planned) == "no_such_object" and plan == "[]"
    } else {
      expect planned.status() == 201 and deleted.int_at("shots.0.id") == 1
      expect plan == `[{"id":1,"name":"insert","camera":6,"subjects":[]}]`
    }
  })
}

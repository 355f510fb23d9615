// Insisting on a revision with `based_on`, and looking one up in the history.
import tasks
import server/scenarios { served_routes, wait }
import /src/main { with_server }
import ./helpers/crew { admin, hire }
import ./helpers/races { slow_down_database }
import ./helpers/routes { call_route }
import ./helpers/samples {
  set_for_lights, set_for_limits, set_for_poses, set_for_subjects_and_marks,
}
import ./helpers/sending { expect_saved, preview, refusal, send }
import ./helpers/shown { current_revision, revisions_for, subjects }

with main

test "an edit can insist that nothing has changed since its preview, not even a shot" {
  with_server(() => {
    (ann, change) = (set_for_poses(), `{"op":"delete","object":2}`)
    expect preview(ann, change).int_at("based_on") == 6
    _ = admin().post("/sets/1/shots", `{"name":"insert","camera":6,"subjects":[3]}`)
    expect refusal(ann.post("/sets/1/edits?based_on=6", change)) == "stale"
    expect ann.post("/sets/1/edits?based_on=", change).status() == 400
    expect ann.post("/sets/1/edits?based_on=7", change).status() == 200
    expect ann.get("/sets/1").int_at("revision") == 8
  })
}

test "a preview that's based on an old revision is refused, as its edit is" {
  with_server(() => {
    stale = set_for_poses().post("/sets/1/previews?based_on=5", `{"op":"delete","object":2}`)
    expect refusal(stale) == "stale"
  })
}

test "a change to the plan can insist on the revision that the shots were listed at" {
  with_server(() => {
    set_for_subjects_and_marks()
    expect admin().get("/sets/1/shots").int_at("revision") == 12
    (shot, bare) = (`{"name":"table","camera":6,"subjects":[2]}`, `{"name":"room","camera":6}`)
    expect refusal(admin().put("/sets/1/shots/1?based_on=11", shot)) == "stale"
    expect admin().put("/sets/1/shots/1?based_on=12", shot).status() == 204

    // It's checked before the shot or its objects are looked for.
    missing = `{"name":"table","camera":99,"subjects":[99]}`
    for reply in [
      admin().delete("/sets/1/shots/1?based_on=12"),
      admin().delete("/sets/1/shots/99?based_on=12"),
      admin().put("/sets/1/shots/99?based_on=12", shot),
      admin().put("/sets/1/shots/1?based_on=12", missing),
      admin().post("/sets/1/shots?based_on=12", shot),
      admin().post("/sets/1/shots?based_on=12", missing),
    ] {
      expect refusal(reply) == "stale"
    }

    expect admin().post("/sets/1/shots?based_on=13", bare).status() == 201
    expect subjects(1) == "[2]" and subjects(2) == "[]"
    expect admin().get("/sets/1/shots").int_at("revision") == 14
  })
}

// This finds each route by itself, including any that's added later.
test "of the changes to a set that are based on one revision, just one is saved" {
  with_server(() => {
    set_for_lights()
    routes = served_routes().filter(((method, pattern)) => {
      method is not "GET" | "HEAD"
        and pattern.starts_with("/sets/:id")
        and pattern != "/sets/:id/previews"
    })

    expect routes.size >= 4
    slow_down_database()
    pair = [each(routes), each(routes)]
    replies = tasks.map_index(2, at => {
      wait(10ms * at)
      call_route(admin(), pair[at].0, pair[at].1, "based_on=9")
    })

    expect replies[0].status() is 200 | 201 | 204 and refusal(replies[1]) == "stale"
    expect current_revision() == 10
  })
}

test "a supervisor asks afterward which shots an edit affected" {
  with_server(() => {
    (ann, sue) = (set_for_poses(), hire("sue", :supervisor))
    _ = sue.post("/sets/1/shots", `{"name":"insert","camera":6,"subjects":[3]}`)
    made = send(ann, `{"op":"delete","object":2}`)
    _ = send(ann, `{"op":"dissolve","object":1}`)
    expect send(ann, `{"op":"dissolve","object":1}`).status() == 409

    all = sue.get("/sets/1/edits?limit=5")
    expect all.int_at("items.0.revision") == 9 and all.json_at("items.0.shots") == "[]"
    expect sue.get("/sets/1/edits?after={all.text_at("next")}").int_at("items.size") == 3

    for_shot = sue.get("/sets/1/edits?shot=1")
    expect for_shot.int_at("items.size") == 1 and for_shot.int_at("items.0.revision") == 8

    detail = sue.get("/sets/1/edits/8")
    expect detail.int_at("author") == 2 and detail.json_at("shots") == "[1]"
    expect detail.json_at("request") == `{"op":"delete","object":2}`
    expect detail.json_at("report") == made.body
    expect sue.get("/sets/1/edits/7").status() == 404
  })
}

test "a dropped shot's edits are still listed, and a new shot gets neither its id nor its edits" {
  with_server(() => {
    set_for_limits()
    expect_saved(`{"op":"move","object":2,"to":{"x":300}}`)
    expect admin().delete("/sets/1/shots/1").status() == 204
    expect revisions_for(1) == [8] and admin().get("/sets/1/edits/9").status() == 404
    expect admin().post("/sets/1/shots", `{"name":"room","camera":3}`).int_at("id") == 2
    expect revisions_for(2) == []
  })
}

test "a retry gets its first reply, even though its based_on is now stale" {
  with_server(() => {
    set_for_limits()
    (path, shot) = ("/sets/1/shots?based_on=7", `{"name":"room","camera":3}`)
    for _ in 0..2 {
      reply = admin().with_header("idempotency-key", "k").post(path, shot)
      expect reply.status() == 201 and reply.int_at("id") == 2 and current_revision() == 8
    }

    expect refusal(admin().post(path, shot)) == "stale"
  })
}

// Creating and listing sets, and keeping them apart.
import json
import /src/main { with_server }
import ./helpers/crew { admin, hire }
import ./helpers/samples { set_for_limits, set_for_poses }
import ./helpers/sending { refusal }

with main

test "the whole crew sees a new set" {
  with_server(() => {
    (ann, bo) = (hire("ann", :artist), hire("bo", :artist))
    expect ann.post("/sets", `{"name":"Diner"}`).status() == 201
    expect ann.post("/sets", `{"name":""}`).status() == 400
    expect ann.post("/sets", `{"name":"a\u0000b"}`).status() == 400
    expect bo.get("/sets").json_at("items") == `[{"id":1,"name":"Diner"}]`
  })
}

test "an edit can't name another set's object" {
  with_server(() => {
    ann = set_for_poses()
    change = `{"op":"add","name":"saucer","kind":"scenery","parent":2}`
    expect ann.post("/sets/2/edits", change).status() == 404
    _ = ann.post("/sets", `{"name":"Street"}`)
    expect refusal(ann.post("/sets/2/edits", change)) == "no_such_object"
  })
}

test "edits and shots in one set leave another alone" {
  with_server(() => {
    ann = set_for_poses()
    _ = admin().post("/sets/1/shots", `{"name":"wide","camera":6,"subjects":[1]}`)
    paths = ["/sets/1", "/sets/1/shots", "/sets/1/edits"]
    before = paths.map(path => ann.get(path).body)

    _ = ann.post("/sets", `{"name":"Street"}`)
    _ = ann.post("/sets/2/edits", `{"op":"add","name":"B","kind":"camera"}`)
    expect admin().post("/sets/2/shots", `{"name":"b","camera":1}`).int_at("id") == 1
    expect ann.post("/sets/2/edits", `{"op":"delete","object":1}`).status() == 200
    expect admin().delete("/sets/2/shots/1").status() == 204
    expect paths.map(path => ann.get(path).body) == before
  })
}

test "the sets are listed in pages of 1 to 100" {
  with_server(() => {
    for name in ["a", "b", "c"] {
      _ = admin().post("/sets", json.object().put("name", name).finish())
    }

    first = admin().get("/sets?limit=2")
    expect first.json_at("items") == `[{"id":1,"name":"a"},{"id":2,"name":"b"}]`
    last = admin().get("/sets?limit=2&after={first.text_at("next")}")
    expect last.body == `{"items":[{"id":3,"name":"c"}]}`

    for limit in [0, 101] {
      reply = admin().get("/sets?limit={limit}")
      expect reply.status() == 400 and reply.text_at("field") == "limit"
    }
  })
}

test "a name may have 200 characters, however many bytes they take" {
  with_server(() => {
    set_for_limits()
    for (path, body, name_field, status) in [
      ("/sets", `{"name":"NAME"}`, "name", 201),
      ("/accounts", `{"name":"NAME","role":"artist"}`, "name", 201),
      ("/sets/1/shots", `{"name":"NAME","camera":3}`, "name", 201),
      ("/sets/1/edits", `{"op":"rename","object":2,"name":"NAME"}`, "name", 200),
      ("/sets/1/edits", `{"op":"lock","object":2,"prop":"NAME"}`, "prop", 200),
    ] {
      expect admin().post(path, body.replace("NAME", "é".repeat(200))).status() == status
      too_long = admin().post(path, body.replace("NAME", "é".repeat(201)))
      expect too_long.status() == 400 and too_long.text_at("field") == name_field
    }
  })
}

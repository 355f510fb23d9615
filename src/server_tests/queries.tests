// The names that each route takes in its query.
import server/scenarios { anonymous, served_routes }
import server/test_db
import /src/main { with_server }
import ./helpers/crew { admin }
import ./helpers/routes { call_route, unknown_name }
import ./helpers/samples { set_for_lights, set_for_poses }
import ./helpers/shown { current_revision }

with main

// The query names in README.md, by route. A route that isn't here takes none.
const documented_names: [(Str, Str)] = [
  ("GET /accounts", "limit"),
  ("GET /accounts", "after"),
  ("GET /sets", "limit"),
  ("GET /sets", "after"),
  ("GET /sets/:id/edits", "limit"),
  ("GET /sets/:id/edits", "after"),
  ("GET /sets/:id/edits", "shot"),
  ("POST /sets/:id/edits", "based_on"),
  ("POST /sets/:id/previews", "based_on"),
  ("POST /sets/:id/shots", "based_on"),
  ("PUT /sets/:id/shots/:shot_id", "based_on"),
  ("DELETE /sets/:id/shots/:shot_id", "based_on"),
]

type ShortText = Text where it.size <= 40

test "a misspelled guard or filter is refused, and nothing is saved" {
  with_server(() => {
    set_for_lights()
    (change, shot) = (`{"op":"delete","object":5}`, `{"name":"wide","camera":4,"subjects":[]}`)
    for path in ["/sets/1/previews", "/sets/1/edits"] {
      expect unknown_name(admin().post("{path}?basedOn=0", change)) == "basedOn"
      expect unknown_name(admin().post("{path}?based_on=9&basedOn=0", change)) == "basedOn"
    }

    expect unknown_name(admin().put("/sets/1/shots/1?basedOn=0", shot)) == "basedOn"
    expect unknown_name(admin().get("/sets/1/edits?shots=1")) == "shots"
    expect current_revision() == 9

    expect admin().get("/sets/1/edits?shot=1&limit=2").status() == 200
    expect anonymous().get("/healthz?probe=1").status() == 200
    expect admin().post("/sets/1/edits?based_on=9", change).status() == 200
  })
}

// This finds each route by itself, including any that's added later. The value is one that no name
// takes, so a route has to refuse either the name or the value.
test "no route but the health check ignores a name in its query" (other: ShortText) {
  with_server(() => {
    set_for_lights()
    before = test_db.read_rows()
    routes = served_routes().filter(((_, pattern)) => pattern != "/healthz")
    expect routes.size >= 14
    for (method, pattern) in routes {
      for name in ["limit", "after", "shot", "based_on", "id", other[..]] {
        reply = call_route(admin(), method, pattern, "{name.percent_encode()}=nonsense")
        if documented_names.has(("{method} {pattern}", name)) {
          expect reply.status() == 400 and reply.text_at("error").starts_with(name)
          expect not reply.contains("unknown_name")
        } else {
          expect unknown_name(reply) == name
        }
      }
    }

    expect test_db.read_rows() == before
  })
}

test "a caller or a path is refused before an unknown name is" {
  with_server(() => {
    ann = set_for_poses()
    expect anonymous().get("/sets/1?x=1").status() == 401
    expect ann.delete("/sets/1/shots/1?x=1").status() == 403
    expect ann.post("/accounts/2/token?x=1", "").status() == 403
    expect ann.get("/nowhere?x=1").status() == 404
    expect ann.delete("/sets/1?x=1").status() == 405
  })
}

test "a query's names are decoded and compared exactly, with or without values" {
  with_server(() => {
    ann = set_for_poses()
    for (query, name) in [
      ("Shot=1", "Shot"),
      ("shot+=1", "shot "),
      ("shot%5B%5D=1", "shot[]"),
      ("shot=1&shots", "shots"),
      ("shots=&limt=1", "shots"),
      ("=1", ""),
    ] {
      expect unknown_name(ann.get("/sets/1/edits?{query}")) == name
    }

    expect ann.post("/sets?=1", `{"name":"a"}`).body == ann.post("/sets", `{"name":"a","":1}`).body
    for query in ["", "&", "%73hot=1", "shot=1&"] {
      expect ann.get("/sets/1/edits?{query}").status() == 200
    }

    expect ann.call("HEAD", "/sets/1/edits?shot=1", "").status() == 200
    expect ann.call("HEAD", "/sets/1/edits?shots=1", "").status() == 400
  })
}

test "a blank shot filter is refused, and a blank cursor asks for the first page" {
  with_server(() => {
    set_for_lights()
    reply = admin().get(each("/sets/1/edits?shot=", "/sets/1/edits?shot"))
    expect reply.status() == 400 and reply.text_at("field") == "shot"
    expect admin().get("/sets/1/edits?after=").body == admin().get("/sets/1/edits").body
  })
}

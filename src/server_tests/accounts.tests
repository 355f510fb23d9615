// The list of accounts, and which roles may call each route.
import json { Json }
import server/access_test { Customer }
import server/scenarios { anonymous }
import /src/access { Role }
import /src/main { with_server }
import ./helpers/crew { admin, hire, with_token }
import ./helpers/routes { unknown_name }
import ./helpers/samples { set_for_lights }
import ./helpers/sending { send }

with main

type Hires = List<(Role, Bool)> where it.size <= 6
type PageSize = Int where 1 <= it <= 4
data ShownPage is Json { items: List<json.RawJson>, next: Text? }

fn set_up_crew(name: Str) -> Customer {
  (artist, supervisor) = (hire("{name} artist", :artist), hire("{name} supervisor", :supervisor))
  set = "/sets/{artist.post("/sets", json.object().text("name", name).finish()).int_at("id")}"
  camera = `{"op":"add","name":"A","kind":"camera"}`
  _ = artist.post("{set}/previews", camera)
  _ = artist.post("{set}/edits", camera)
  _ = artist.get("{set}/edits/1")
  _ = supervisor.post("{set}/shots", `{"name":"wide","camera":1}`)
  _ = supervisor.put("{set}/shots/1?based_on=2", `{"name":"close","camera":1,"subjects":[0,1]}`)
  _ = supervisor.post("{set}/shots?based_on=3", `{"name":"spare","camera":1}`)
  _ = supervisor.delete("{set}/shots/2?based_on=4")
  Customer {
    people: [supervisor, artist],
    refused: [(artist, "POST PUT DELETE /sets/:id/shots/*")],
  }
}

test "anyone in the crew can look up an edit's author" {
  with_server(() => {
    set_for_lights()
    ann = hire("Ann", :artist)
    _ = send(ann, `{"op":"rename","object":2,"name":"counter"}`)
    expect ann.get("/sets/1/edits/10").int_at("author") == 2

    first = `{"id":1,"name":"admin","role":"admin"}`
    second = `{"id":2,"name":"Ann","role":"artist"}`
    expect ann.get("/accounts").json_at("items") == "[{first},{second}]"
    page = ann.get("/accounts?limit=1")
    expect page.json_at("items") == "[{first}]"
    expect ann.get("/accounts?after={page.text_at("next")}").json_at("items") == "[{second}]"

    expect anonymous().get("/accounts").status() == 401
    expect unknown_name(ann.get("/accounts?role=admin")) == "role"
  })
}

test "the pages of accounts show each once, in order, with just its id, name and role" (
  hires: Hires,
  limit: PageSize,
) {
  with_server(() => {
    var expected: List<Text> = [`{"id":1,"name":"admin","role":"admin"}`], reader = admin()
    for at, (role, _) in hires {
      account = json.object().put("name", "crew {9 - at}").put("role", role.name).finish()
      id = admin().post("/accounts", account).int_at("id")
      expected.push(account.replace("\{", "\{\"id\":{id},"))
    }

    // Only some accounts get a token, which also moves their rows.
    for at, (_, has_token) in reverse hires {
      if has_token {
        reader = with_token("crew", admin().post("/accounts/{at + 2}/token", "").text_at("token"))
      }
    }

    var listed = List<Text>(), after = ""
    loop {
      reply = reader.get("/accounts?limit={limit}&after={after}")
      expect reply.status() == 200
      page = json.decode<ShownPage>(reply.body)
      expect 1 <= page.items.size <= limit
      for item in page.items { listed.push(item.text()) }
      after = page.next else break
    }

    expect listed == expected
  })
}

// This finds each route by itself, including any that's added later.
test "strangers get nothing, and artists can't change the plan" {
  set_time_limit(5m)
  access_test.run(with_server, set_up_crew, [
    :shared("/sets/*"),
    :shared("GET /accounts"),
    :untested("POST /accounts/*"),  // Only admins can call these, as tokens.tests checks.
  ])
}

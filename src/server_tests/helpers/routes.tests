// For the tests that find each route by themselves, and those of a route's query.
import json { Json }
import server/scenarios { Reply, TestClient }

// An empty name gets no `field`, whether it's in the query or the body.
data ShownProblem is Json { field: Text = "" }

// Sends a route a request that's good apart from its query. It's about account 2, or else the first
// of everything.
pub fn call_route(client: TestClient, method: Str, pattern: Str, query: Str) -> Reply {
  id = if pattern.starts_with("/accounts") { "2" } else { "1" }
  path = pattern.split('/').map(part => if part.starts_with(":") { id } else { part }).join("/")
  body = match "{method} {pattern}"[..] {
    "POST /accounts" => `{"name":"bo","role":"artist"}`
    "POST /sets" => `{"name":"Street"}`
    "POST /sets/:id/edits" | "POST /sets/:id/previews" => `{"op":"delete","object":5}`
    "POST /sets/:id/shots" | "PUT /sets/:id/shots/:shot_id" =>
      `{"name":"wide","camera":4,"subjects":[]}`
    else => ""
  }

  client.call(method, "{path}?{query}", body)
}

// Returns the name that a reply has to be refusing as unknown.
pub fn unknown_name(reply: Reply) -> Text {
  expect reply.status() == 400 and reply.text_at("code") == "unknown_name"
  json.decode<ShownProblem>(reply.body).field
}

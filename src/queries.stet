// Refuses a query name that its route doesn't take. The library would skip it, and a misspelled
// guard would then guard nothing.
import error
import url
import server/http
import ./access { Login }

// The names that each route's handler reads. A route that isn't listed takes none.
table takes(method: Str, pattern: Str, name: Str) -> Bool {
  "GET" or "HEAD"   | "/accounts" or "/sets"                    | "limit" or "after"           => true
  "GET" or "HEAD"   | "/sets/:id/edits"                         | "limit" or "after" or "shot" => true
  "POST"            | "/sets/:id/edits" or "/sets/:id/previews" | "based_on"                   => true
  "POST"            | "/sets/:id/shots"                         | "based_on"                   => true
  "PUT" or "DELETE" | "/sets/:id/shots/:shot_id"                | "based_on"                   => true
  _                 | _                                         | _                            => false
}

// The usual order of a request, with its query's names checked just before its route runs. Every
// request but a health check comes through here.
pub data KnownNamesOnly {}

pub KnownNamesOnly is http.Order<Login> {
  fn answer(
    self,
    edit arrived: http.Arrived<Login>,
    steps: http.OrderSteps<Login>,
  ) -> http.Response {
    arrived.require_path()
    route = arrived.require_route()
    (_, query) = arrived.request().target().cut('?')
    for param in url.parse_query(query else "") {
      if not takes(route.method, arrived.pattern(route), param.name) {
        arrived.require_caller()  // 401 and 403 come first, as they do for a body's unknown field.
        unknown = error.bad_request("isn't a known field", code: "unknown_name")
        fail error.with_field(unknown, param.name)
      }
    }

    arrived.run(steps, route)
  }
}

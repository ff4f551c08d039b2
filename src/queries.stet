// A write is refused if it has a query parameter that its route doesn't take. The library would
// ignore that, and so really do what was sent as `?preview=true`.
import error
import url
import server/http

// A write route that reads an `http.Query` needs a row here for each of its fields.
table takes(method: Str, pattern: Str, parameter: Str) -> Bool {
  "DELETE" | "/graphs/:graph"                   | "forget_opt_outs" => true
  "DELETE" | "/graphs/:graph/releases/:feature" | "forget_things"   => true
  _        | _                                  | _                 => false
}

// Every request goes through this, so no route can forget the check.
pub data StrictWrites {}

pub StrictWrites is http.Order<Text> {
  fn answer(self, edit arrived: http.Arrived<Text>, steps: http.OrderSteps<Text>) -> http.Response {
    arrived.require_path()
    route = arrived.require_route()
    if route.writes and unknown_parameter(arrived.request(), arrived.pattern(route)) is some(name) {
      arrived.require_caller()  // A 401 or a 403 comes first.
      fail error.with_field(
        error.bad_request("isn't a known parameter", code: "unknown_name"),
        name,
      )
    }

    arrived.run(steps, route)
  }
}

fn unknown_parameter(request: http.Request, pattern: Str) -> Text? {
  (_, query) = request.target().cut('?')
  sent = url.parse_query(try query)
  sent.first_where(parameter => not takes(request.method, pattern, parameter.name))?.name
}

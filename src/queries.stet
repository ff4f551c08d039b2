// A write is refused if it has a query parameter that its route doesn't take. The library would
// ignore that, and so really do what was sent as `?preview=true`.
import error
import format
import url
import server/http

// A write route, such as "DELETE /graphs/:graph", and the query parameters that it takes.
pub data Taken { route: Text, parameters: List<Text> }

// The parameters are the fields of the type that the route's handler reads.
pub fn taken_by<Q: http.Query>(route: Str) -> Taken {
  Taken { route, parameters: format.names_of<Q, http.InQuery>().map(name => "{name}") }
}

// Every request goes through this, so no route can forget the check. A write route that isn't in
// `taken` takes no parameter.
pub data StrictWrites { taken: List<Taken> }

pub StrictWrites is http.Order<Text> {
  fn answer(self, edit arrived: http.Arrived<Text>, steps: http.OrderSteps<Text>) -> http.Response {
    arrived.require_path()
    route = arrived.require_route()
    if route.writes
        and @unknown_parameter(arrived.request(), arrived.pattern(route)) is some(name) {
      arrived.require_caller()  // A 401 or a 403 comes first.
      fail error.with_field(
        error.bad_request("isn't a known parameter", code: "unknown_name"),
        name,
      )
    }

    arrived.run(steps, route)
  }
}

fn StrictWrites.unknown_parameter(self, request: http.Request, pattern: Str) -> Text? {
  (_, query) = request.target().cut('?')
  sent = url.parse_query(try query)
  route = "{request.method} {pattern}"
  sent.first_where(parameter => not @takes(route, parameter.name))?.name
}

fn StrictWrites.takes(self, route: Str, parameter: Str) -> Bool {
  @taken.any(each => each.route == route and each.parameters.has(parameter))
}

// The server ignores a query parameter that a route doesn't know. In a delete, one that was meant
// to narrow it would then take too much, so it's refused before any route runs.
import error
import url
import server/http

// A DELETE route takes no parameters until it's listed here. These are the fields of
// `ReadingsToDelete` in records.stet, and of `Period` in dates.stet.
fn takes(route: Str, parameter: Str) -> Bool {
  match route {
    "/fields/:name/readings" => parameter is "from" | "to" | "sensor"
    "/fields/:name/records" | "/pumps/:name/hours" | "/weather" => parameter is "from" | "to"
    else => false
  }
}

// The usual order of refusals, with that one added after the caller's.
pub data StrictDeletes {}

pub StrictDeletes is http.Order<Text> {
  fn answer(self, edit arrived: http.Arrived<Text>, steps: http.OrderSteps<Text>) -> http.Response {
    arrived.require_path()
    route = arrived.require_route()
    if route.method == "DELETE"
        and stray_parameter(arrived.pattern(route), arrived.request().target()) is some(name) {
      arrived.require_caller()
      fail error.with_field(error.bad_request("isn't a parameter of this delete"), name)
    }

    arrived.run(steps, route)
  }
}

fn stray_parameter(route: Str, target: Str) -> Text? {
  query = try target.cut('?').1
  url.parse_query(query).first_where(it => not takes(route, it.name))?.name
}

// A delete with a query parameter that its route doesn't take.
import server/scenarios { TestClient, anonymous }
import /src/main { with_server }
import /src/samples { june, well }
import ./helpers {
  dated_hours, june_farm, june_verdicts, new_grower, one_rainfall, save, save_pump, send,
  send_reading, send_watering, today,
}

const june_first: Str = "from=2026-06-01&to=2026-06-01"

// Gives each DELETE route something to delete. No field uses the pump "pond".
fn send_much_to_lose(grower: TestClient) {
  for sensor in ["probe", "spare"] { send_reading(grower, june(1), "06:00", 28, sensor) }

  send_watering(grower, june(1), "07:00", 25)
  save_pump(grower, "pond", well)
  send(grower, "/pumps/pond/hours", dated_hours([(june(1), 2)]))
}

fn whole_farm(grower: TestClient) -> List<Text> {
  paths = ["/fields", "/fields/north/records", "/weather", "/pumps", "/pumps/pond/hours"]
  paths.map(path => grower.get(path).body)
}

test "a delete with a parameter that it doesn't take is refused, and deletes nothing"
    with scenarios {
  with_server(() => {
    ann = new_grower("ann", june_farm)
    send_much_to_lose(ann)
    saved = whole_farm(ann)
    for (path, more, named) in [
      ("/fields/north/readings", "&sensors=spare", "sensors"),
      ("/fields/north/records", "&sensor=spare", "sensor"),
      ("/weather", "&source=measured", "source"),
      ("/pumps/pond/hours", "&hours=0", "hours"),
      ("/fields/north", "", "from"),
      ("/pumps/pond", "", "from"),
      ("/me", "", "from"),
    ] {
      refusal = ann.delete("{path}?{june_first}{more}")
      expect refusal.status() == 400 and refusal.text_at("field") == named
      expect refusal.text_at("message").contains(named) and whole_farm(ann) == saved
    }

    expect ann.delete("/fields/north/readings?{june_first}&sensor=spare").status() == 204
    left = ann.get("/fields/north/records")
    expect left.int_at("2026-06-01.readings.size") == 1
    expect left.text_at("2026-06-01.readings.0.sensor") == "probe"
    expect left.int_at("2026-06-01.waterings.0.minutes") == 25
  })
}

test "a stray parameter is named even if a needed one is missing, and only a delete minds it"
    with scenarios {
  with_server(() => {
    ann = new_grower("ann", june_farm)
    send_much_to_lose(ann)
    expect ann.delete("/weather?form=2026-06-01&to=2026-06-01").text_at("field") == "form"
    expect anonymous().delete("/fields/north?x=1").status() == 401
    expect ann.delete("/nowhere?x=1").status() == 404 and ann.delete("/soils?x=1").status() == 405

    expect ann.get("/weather?x=1").status() == 200
    save(ann, "/pumps/pond?x=1", well)
    send(ann, "/fields/north/rainfall?x=1", one_rainfall(today, 1.5))

    // An escaped name is the same name, and an empty query has no parameter.
    expect ann.delete("/fields/north/readings?{june_first}&%73ensor=spare&").status() == 204
    expect june_verdicts(ann) == "ok"
    expect ann.delete("/pumps/pond?").status() == 204
  })
}

// What README.md says that a DELETE route takes. One that's added later takes nothing until it's
// here.
fn query_of(route: Str) -> Text {
  match route {
    "/fields/:name/readings" => "{june_first}&sensor=spare"
    "/fields/:name/records" | "/pumps/:name/hours" | "/weather" => june_first
    else => ""
  }
}

// Other routes' parameters, near misses, and names that are hard to read.
const stray_parameters: List<Text> = [
  "from=2026-06-01", "to=2026-06-01", "sensor=spare", "date=2026-06-01", "name=north", "password=x",
  "Sensor=spare", "sensor+=spare", "sensor%5B%5D=spare", "sensor%00=spare", "sensor%3Dspare",
  "?sensor=spare", "amp;sensor=spare", "spare", "=spare", "=", "x=", "%FF=1", "%=1",
]

test "no DELETE route changes anything if it's sent any parameter but its own" with scenarios {
  with_server(() => {
    ann = new_grower("ann", june_farm)
    send_much_to_lose(ann)
    saved = scenarios.stored_rows()
    for (method, route) in scenarios.served_routes() {
      if method != "DELETE" { continue }
      path = route.replace(":name", if route.starts_with("/pumps") { "pond" } else { "north" })
      own = query_of(route)
      for stray in stray_parameters {
        if own.split('&').has(stray) { continue }
        for query in ["{own}&{stray}", "{stray}&{own}"] {
          expect ann.delete("{path}?{query}").status() == 400
        }
      }
    }

    expect scenarios.stored_rows() == saved
  })
}

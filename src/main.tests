// These tests run the real server on a simulated network, disk and clock.
import json
import random
import tasks
import server/access_test { Customer }
import server/request_search
import server/scenarios { Reply, TestClient, anonymous, as_user, day, kill, start, wait }
import server/two_worlds
import ./advice { Advice }
import ./plain_advice { expect_plain_advice }
import ./requests { Grower }
import ./scenes {
  grass, hectare, loam, log_in, maize, new_grower, sign_up, standard_rules, warm_days, well,
}

// A scene begins on 2027-03-01, just after 09:00 UTC.
pub fn with_server(scenario: fn()) {
  scenarios.run(main, settings: ["ADMIN_NAME=admin", "ADMIN_PASSWORD=admin password"], scenario)
}

// These three are batches of one record, from 2027-03-01.
fn reading(time: Str, moisture: Str, sensor: Str = "a") -> Text {
  `{"readings":[{"date":"2027-03-01","time":"TIME","sensor":"SENSOR","moisture_percent":`
      .replace("TIME", time)
      .replace("SENSOR", sensor)
    + "{moisture}}]}"
}

fn watering(time: Str, minutes: Int) -> Text {
  `{"waterings":[{"date":"2027-03-01","time":"TIME","minutes":`.replace("TIME", time)
    + "{minutes}}]}"
}

const rainfall: Str = `{"rainfall":[{"date":"2027-03-01","rain_mm":1.5}]}`

test "a grower is advised, follows the advice, and then isn't told again" with scenarios {
  with_server(() => {
    (ann, path) = (new_grower("ann"), "/advice?date=2027-03-01")
    _ = ann.post("/weather", warm_days("2027-02-25", 4))
    expect ann.get(path).json_at("unadvised")
      == `[{"field":"north","reason":"missing_weather","date":"2027-03-01"}]`

    _ = ann.post("/forecast", warm_days("2027-03-01", 3))
    advice = ann.get(path)
    expect advice.text_at("fields.0.urgency") == "today"
    expect advice.json_at("runs")
      == `[{"date":"2027-03-01","field":"north","pump":"well",`
        + `"minutes":512,"water_mm":40.9,"room_mm":41.0,"is_cut_short":false,"is_early":false}]`

    _ = ann.post("/fields/north/readings", reading("06:00", "99"))
    doubted = ann.get(path)
    expect doubted.json_at("runs") == advice.json_at("runs")
    expect doubted.text_at("fields.0.evidence.recent_days.4.readings_distrusted.0.reason")
      == "out_of_range"

    _ = ann.post("/fields/north/waterings", watering("07:00", 512))
    expect ann.get(path).json_at("runs") == "[]"
  })
}

// Ann's field is planted on 2026-06-01 with 90 mm of a possible 100, and has a week of dry weather.
// It uses 5 mm a day, and 5 mm is one point of moisture.
fn june_grower() -> TestClient {
  ann = new_grower("ann")
  field =
    hectare.replace("maize", "grass").replace("2027-02-25", "2026-06-01").replace("24.5", "28")
  expect log_in("admin").put("/crops/grass", grass).status() == 200
  expect ann.put("/fields/north", field).status() == 200
  expect ann.post("/weather", warm_days("2026-06-01", 7)).status() == 204
  ann
}

fn send_in_june(grower: TestClient, june: Int, kind: Str, batch: Str) {
  dated = batch.replace("2027-03-01", "2026-06-0{june}")
  expect grower.post("/fields/north/{kind}", dated).status() == 204
}

test "watering a field before it's planted takes up its pump" with scenarios {
  with_server(() => {
    ann = new_grower("ann")
    _ = ann.post("/weather", warm_days("2027-02-25", 5))
    _ = ann.put("/fields/bare", hectare.replace("2027-02-25", "2027-03-09"))
    _ = ann.post("/fields/bare/waterings", watering("01:00", 400))
    expect ann.get("/advice?date=2027-03-01").int_at("runs.0.minutes") == 200
  })
}

test "a deleted watering takes up its pump until it's withdrawn, and counts once if it's resent"
    with scenarios {
  deleted = each("/fields/south", "/fields/south/records?from=2027-03-01&to=2027-03-01")
  with_server(() => {
    (ann, path) = (new_grower("ann"), "/advice?date=2027-03-01")
    _ = ann.post("/weather", warm_days("2027-02-25", 5))
    for (minutes, left) in [(500, 100), (500, 100), (0, 512)] {
      _ = ann.put("/fields/south", hectare.replace("24.5", "30.0"))
      expect ann.post("/fields/south/waterings", watering("01:00", minutes)).status() == 204
      expect ann.get(path).int_at("runs.0.minutes") == left
      expect ann.delete(deleted).status() == 204
      expect ann.get(path).int_at("runs.0.minutes") == left
    }
  })
}

test "a watering that's sent again stays on the pump that ran, until it's withdrawn"
    with scenarios {
  with_server(() => {
    (ann, path) = (new_grower("ann"), "/advice?date=2027-03-01")
    _ = ann.post("/weather", warm_days("2027-02-25", 5))
    _ = ann.put("/pumps/river", well.replace("1000", "5"))
    _ = ann.put("/fields/south", hectare)
    _ = ann.post("/fields/south/waterings", watering("01:00", 500))
    _ = ann.put("/fields/south", hectare.replace("well", "river"))
    advice = ann.get(path)

    expect ann.post("/fields/south/waterings", watering("01:00", 500)).status() == 204
    expect ann.get(path).int_at("runs.0.minutes") == 100
    expect ann.get(path).body == advice.body

    for minutes in [0, 500] {
      _ = ann.post("/fields/south/waterings", watering("01:00", minutes))
    }

    expect ann.get("/fields/south/records").text_at("2027-03-01.waterings.0.pump") == "river"
  })
}

test "a watering that runs past midnight takes up its pump on the next day" with scenarios {
  (planted_on, is_deleted) = (each("2027-02-25", "2027-03-09"), each(false, true))
  with_server(() => {
    ann = new_grower("ann")
    _ = ann.post("/weather", warm_days("2027-02-25", 5))
    _ = ann.put("/fields/north", hectare.replace("24.5", "24.9"))  // It's first due on March 1.
    _ = ann.put("/fields/south", hectare.replace("2027-02-25", planted_on))
    overnight = watering("23:00", 560).replace("03-01", "02-28")
    expect ann.post("/fields/south/waterings", overnight).status() == 204
    if is_deleted { expect ann.delete("/fields/south").status() == 204 }

    for asked_on in ["2027-03-01", "2027-02-28"] {
      advice = ann.get("/advice?date={asked_on}")
      expect advice.text_at("runs.0.date") == "2027-03-01"
      expect advice.int_at("runs.0.minutes") == 100
    }
  })
}

test "if a field is deleted while it's being watered, an acknowledged watering takes up its pump"
    with scenarios {
  with_server(() => {
    ann = new_grower("ann")
    _ = ann.post("/weather", warm_days("2027-02-25", 5))
    _ = ann.put("/fields/south", hectare)
    statuses = simulate(only: [], () => tasks.map_index(3, i => {
      if i == 0 { return ann.delete("/fields/south").status() }
      ann.post("/fields/south/waterings", watering("0{i}:00", 200)).status()
    }))

    expect statuses[0] == 204 and statuses.all(status => status == 204 or status == 404)
    left = 600 - 200 * statuses[1..].count(status => status == 204)
    expect ann.get("/advice?date=2027-03-01").int_at("runs.0.minutes") == min(left, 512)
  })
}

// A batch of a pump's hours, each with its day of June 2026.
fn june_hours(days: [(Int, Str)]) -> Text {
  sent = days.map(((june, hours)) => `{"date":"2026-06-0` + "{june}" + `","hours":` + "{hours}}")
  `{"days":[` + sent.join(",") + "]}"
}

test "a grower whose pump will stop is told to water early, and then isn't told again"
    with scenarios {
  with_server(() => {
    (ann, path) = (june_grower(), "/advice?date=2026-06-01")
    _ = ann.put("/fields/north", ann.get("/fields").json_at("north").replace("28.0", "25"))
    _ = ann.put("/pumps/well", well.replace("false", "true"))
    _ = ann.post("/pumps/well/hours", june_hours([(3, "0"), (4, "0"), (5, "0")]))
    advice = ann.get(path)
    expect advice.json_at("runs")
      == `[{"date":"2026-06-01","field":"north","pump":"well",`
        + `"minutes":312,"water_mm":24.9,"room_mm":25.0,"is_cut_short":false,"is_early":true}]`
    expect advice.json_at("pump_days.0")
      == `{"date":"2026-06-01","pump":"well","available_minutes":600,"planned_minutes":312}`

    send_in_june(ann, 1, "waterings", watering("07:00", 312))
    expect ann.get(path).json_at("runs") == "[]"
  })
}

test "after any requests, the advice and records that are served are the plain version's" (
  seed: u64,
) with scenarios {
  with_server(() => {
    var rng = random.new(seed)
    ann = sign_up("ann")
    var grower = Grower(ann, log_in("admin"), edit rng)
    for _ in 0..8 {
      for _ in 0..5 { grower.act(edit rng) }

      served = json.decode<Advice>(ann.get("/advice?date=2027-03-01").body)
      expect_plain_advice(grower.history, served)
      grower.expect_records_of_history()
    }
  })
}

// The next three tests find each route by themselves. If one of them can't make a request work,
// send that route one here.
fn set_up_customer(name: Str) -> Customer {
  (owner, spare) = (new_grower(name), log_in(name))
  _ = owner.put("/pumps/{name}-spare", well)
  _ = owner.put("/fields/{name}-field", hectare)

  // These are sent with two values, so that the tests' copy of a request has something to change.
  for amount in [1, 2] {
    _ = owner.post("/weather", warm_days("2027-02-25", 4, rain_mm: amount))
    _ = owner.post("/forecast", warm_days("2027-03-01", 3, rain_mm: amount))
    _ = owner.post("/fields/{name}-field/waterings", watering("07:00", amount))
    _ = owner.post("/pumps/{name}-spare/hours", june_hours([(1, "{amount}")]))
  }

  for sensor in ["{name}-probe", "{name}-broken"] {
    _ = owner.post("/fields/{name}-field/readings", reading("06:00", "21", sensor))
  }

  _ = owner.delete(
    "/fields/{name}-field/readings?from=2027-03-01&to=2027-03-01&sensor={name}-broken"
  )
  _ = owner.post("/pumps/{name}-spare/hours", june_hours([(2, "0"), (3, "0")]))
  _ = owner.delete("/pumps/{name}-spare/hours?from=2026-06-02&to=2026-06-02")
  _ = owner.post("/fields/{name}-field/rainfall", rainfall)
  _ = owner.get("/fields/{name}-field/account?date=2027-03-01")
  _ = owner.get("/advice?date=2027-03-01")
  Customer {
    people: [owner],
    leavers: [(spare, spare.new_request("POST", "/logout", ""))],
    staff: [log_in("admin")],
    staff_only: [
      "PUT /members/:id/role",
      "PUT /soils/:name",
      "PUT /crops/:name",
      "PUT /sensor-rules/:name",
    ],
  }
}

// This fails if one customer can see or change another's data.
test "each route keeps customers apart" with scenarios {
  set_time_limit(5m)
  access_test.run(with_server, set_up_customer)
}

// This sends thousands of generated requests, and fails if one breaks a rule in state.stet, causes
// a panic or gets a 500.
test "no sequence of requests breaks a rule" (seed: request_search.Seed) with scenarios {
  request_search.run(with_server, seed, set_up_customer)
}

// Adds to each of a grower's tables, both under a new name and under one that others use too.
fn add_secrets(grower: TestClient) -> Reply {
  expect grower.put("/pumps/hidden", well).status() == 200
  expect grower.put("/pumps/well", well.replace("10.0", "3.0")).status() == 200
  for pump in ["hidden", "well"] {
    stopped = `{"days":[{"date":"2027-03-01","hours":0}]}`
    expect grower.post("/pumps/{pump}/hours", stopped).status() == 204
  }

  for (name, pump) in [
    ("hidden", "hidden"),
    ("north", "well"),
    ("gone", "well"),
    ("west", "spare"),
  ] {
    expect grower.put("/fields/{name}", hectare.replace("well", pump)).status() == 200
    for (kind, batch) in [
      ("readings", reading("06:00", "29")),
      ("rainfall", rainfall),
      ("waterings", watering("01:00", 500)),
    ] {
      expect grower.post("/fields/{name}/{kind}", batch).status() == 204
    }
  }

  expect grower.delete("/fields/gone").status() == 204
  expect grower.post("/weather", warm_days("2027-02-20", 10, rain_mm: 9)).status() == 204
  grower.post("/forecast", warm_days("2027-03-02", 9, rain_mm: 9))
}

// This runs in two worlds, and Ann adds to her farm in only one. Then the others try every route,
// and the test fails if they're sent anything different. The admin's rows are stored before hers,
// and Bo's after them.
test "nobody else can tell what pumps, fields, records or weather Ann has" with scenarios {
  set_time_limit(5m)
  two_worlds.run(with_server, worlds => {
    (admin, ann, bo) = (log_in("admin"), new_grower("ann"), set_up_customer("bo").people[0])
    for grower in [admin, ann, bo] {
      for pump in ["well", "spare"] { _ = grower.put("/pumps/{pump}", well) }
      _ = grower.put("/fields/north", hectare)
      _ = grower.post("/forecast", warm_days("2027-02-25", 6))
    }

    outsiders = [admin, bo, anonymous()]
    _ = worlds.secretly(owner: ann, outsiders, () => add_secrets(ann))
    for outsider in outsiders {
      _ = outsider.put("/fields/east", hectare.replace("well", "hidden"))
      _ = outsider.post("/forecast", warm_days("2027-03-01", 1, rain_mm: 3))
      for path in ["/pumps/hidden", "/pumps/spare", "/fields/hidden"] { _ = outsider.delete(path) }
    }

    worlds.also_get([
      "/advice?date=2027-03-01",
      "/fields/north/account?date=2027-03-01",
      "/fields/north/account?date=2027-03-09",
      "/fields/hidden/account?date=2027-03-01",
      "/pumps/well/hours",
      "/pumps/hidden/hours",
    ])
  })
}

// These tests run the real server on a simulated network, disk and clock.
import json
import random
import tasks
import server/access_test { Customer }
import server/request_search
import server/scenarios { Reply, TestClient, anonymous, as_user, day, kill, start, wait }
import server/two_worlds
import ./advice { Advice }
import ./balance { Entry }
import ./crops { Crop, DegreeDays, Stage }
import ./plain_advice { expect_plain_advice }
import ./requests { Grower }
import ./samples { listed }
import ./scenes {
  grass, hectare, loam, log_in, maize, new_grower, sign_up, standard_rules, warm_days, well,
}
import ./season { Day }
import ./units { Points }

// A scene begins on 2027-03-01, just after 09:00 UTC.
pub fn with_server(scenario: fn()) {
  scenarios.run(main, settings: ["ADMIN_NAME=admin", "ADMIN_PASSWORD=admin password"], scenario)
}

// These three are batches of one record, from 2027-03-01.
fn reading(time: Str, moisture: Str, sensor: Str = "a") -> Text {
  `{"readings":[{"date":"2027-03-01","time":"TIME","sensor":"SENSOR","moisture_percent":`
      .replace("TIME", time)
      .replace("SENSOR", sensor)
    + "{moisture}}]}"
}

fn watering(time: Str, minutes: Int) -> Text {
  `{"waterings":[{"date":"2027-03-01","time":"TIME","minutes":`.replace("TIME", time)
    + "{minutes}}]}"
}

const rainfall: Str = `{"rainfall":[{"date":"2027-03-01","rain_mm":1.5}]}`

test "the account takes in late records, and a new pump doesn't rewrite it" with scenarios {
  with_server(() => {
    ann = new_grower("ann")
    path = "/fields/north/account?date=2027-03-01"
    _ = ann.post("/weather", warm_days("2027-02-26", 4))
    refused = ann.get(path)
    expect refused.status() == 409 and refused.text_at("date") == "2027-02-25"

    _ = ann.post("/weather", warm_days("2027-02-25", 1))
    _ = ann.post("/fields/north/waterings", watering("07:00", 100))
    _ = ann.post("/fields/north/rainfall", rainfall)
    _ = ann.post("/fields/north/readings", reading("06:00", "20"))
    _ = ann.put("/pumps/well", well.replace("1000", "5"))
    expect ann.get(path).json_at("days.4.account")
      == `{"opening_mm":59.0,"root_change_mm":0.0,`
        + `"sensor_correction_mm":-1.5,"rain_mm":1.5,"watering_mm":8.0,"crop_use_mm":6.0,`
        + `"drainage_mm":0.0,"closing_mm":61.0,"capacity_mm":100.0}`
  })
}

test "a grower is advised, follows the advice, and then isn't told again" with scenarios {
  with_server(() => {
    (ann, path) = (new_grower("ann"), "/advice?date=2027-03-01")
    _ = ann.post("/weather", warm_days("2027-02-25", 4))
    expect ann.get(path).json_at("unadvised")
      == `[{"field":"north","reason":"missing_weather","date":"2027-03-01"}]`

    _ = ann.post("/forecast", warm_days("2027-03-01", 3))
    advice = ann.get(path)
    expect advice.text_at("fields.0.urgency") == "today"
    expect advice.json_at("runs")
      == `[{"date":"2027-03-01","field":"north","pump":"well",`
        + `"minutes":512,"water_mm":40.9,"room_mm":41.0,"is_cut_short":false,"is_early":false}]`

    _ = ann.post("/fields/north/readings", reading("06:00", "99"))
    doubted = ann.get(path)
    expect doubted.json_at("runs") == advice.json_at("runs")
    expect doubted.text_at("fields.0.evidence.recent_days.4.readings_distrusted.0.reason")
      == "out_of_range"

    _ = ann.post("/fields/north/waterings", watering("07:00", 512))
    expect ann.get(path).json_at("runs") == "[]"
  })
}

test "a distrusted reading doesn't displace a trusted one for the same time" with scenarios {
  with_server(() => {
    (ann, path) = (new_grower("ann"), "/advice?date=2027-03-01")
    _ = ann.put("/fields/north", hectare.replace("24.5", "23.5"))  // It opens with 54 mm of 100.
    _ = ann.post("/weather", warm_days("2027-02-25", 5))
    expect ann.get(path).int_at("runs.0.minutes") == 575

    for moisture in ["29", "-999"] {
      expect ann.post("/fields/north/readings", reading("06:00", moisture)).status() == 204
      expect ann.get(path).json_at("runs") == "[]"
    }
  })
}

// Ann's field is planted on 2026-06-01 with 90 mm of a possible 100, and has a week of dry weather.
// It uses 5 mm a day, and 5 mm is one point of moisture.
fn june_grower() -> TestClient {
  ann = new_grower("ann")
  field =
    hectare.replace("maize", "grass").replace("2027-02-25", "2026-06-01").replace("24.5", "28")
  expect log_in("admin").put("/crops/grass", grass).status() == 200
  expect ann.put("/fields/north", field).status() == 200
  expect ann.post("/weather", warm_days("2026-06-01", 7)).status() == 204
  ann
}

fn send_in_june(grower: TestClient, june: Int, kind: Str, batch: Str) {
  dated = batch.replace("2027-03-01", "2026-06-0{june}")
  expect grower.post("/fields/north/{kind}", dated).status() == 204
}

fn read_in_june(grower: TestClient, june: Int, moisture: Str, sensor: Str = "probe") {
  send_in_june(grower, june, "readings", reading("06:00", moisture, sensor))
}

data AccountReply is json.Json { days: List<Day> }

fn june_account(grower: TestClient) -> List<Day> {
  json.decode<AccountReply>(grower.get("/fields/north/account?date=2026-06-07").body).days
}

// The verdicts on the week's readings, in order of date.
fn june_verdicts(grower: TestClient) -> Text {
  june_account(grower)
    .flat_map(past => {
      past.readings_used.map(_ => "ok") + past.readings_distrusted.map(it => it.reason.name)
    })
    .join(" ")
}

fn june_runs(grower: TestClient) -> Text {
  listed(json.decode<Advice>(grower.get("/advice?date=2026-06-07").body).runs)
}

test "a probe that fails high doesn't cancel a dry field's run" with scenarios {
  with_server(() => {
    ann = june_grower()
    read_in_june(ann, 1, "28")
    for june in 2..=7 { read_in_june(ann, june, "45") }

    expect june_runs(ann) == "7 north 500 40.0"
    expect june_verdicts(ann) == "ok" + " jumped".repeat(6)
    expect june_account(ann).all(past => past.account.sensor_correction_mm == 0)
  })
}

test "after three days a sensor may fall three jumps, or rise one and what rain can explain"
    with scenarios {
  (first, rain_mm, furthest, too_far) = each(
    ("20", "0", "5", "4.9"),
    ("20", "0", "25", "25.1"),
    ("20", "20", "29", "29.1"),
    ("20", "100", "35", "35.1"),  // Field capacity is 30.
    ("33", "100", "38", "38.1"),
  )
  (next, verdict) = each((furthest, "ok"), (too_far, "jumped"))
  with_server(() => {
    ann = june_grower()
    read_in_june(ann, 1, first)
    if rain_mm != "0" {
      send_in_june(ann, 3, "rainfall", rainfall.replace("1.5", rain_mm))
    }

    read_in_june(ann, 4, next)
    expect june_verdicts(ann) == "ok {verdict}"
  })
}

test "watering a field before it's planted takes up its pump" with scenarios {
  with_server(() => {
    ann = new_grower("ann")
    _ = ann.post("/weather", warm_days("2027-02-25", 5))
    _ = ann.put("/fields/bare", hectare.replace("2027-02-25", "2027-03-09"))
    _ = ann.post("/fields/bare/waterings", watering("01:00", 400))
    expect ann.get("/advice?date=2027-03-01").int_at("runs.0.minutes") == 200
  })
}

test "a deleted watering takes up its pump until it's withdrawn, and counts once if it's resent"
    with scenarios {
  deleted = each("/fields/south", "/fields/south/records?from=2027-03-01&to=2027-03-01")
  with_server(() => {
    (ann, path) = (new_grower("ann"), "/advice?date=2027-03-01")
    _ = ann.post("/weather", warm_days("2027-02-25", 5))
    for (minutes, left) in [(500, 100), (500, 100), (0, 512)] {
      _ = ann.put("/fields/south", hectare.replace("24.5", "30.0"))
      expect ann.post("/fields/south/waterings", watering("01:00", minutes)).status() == 204
      expect ann.get(path).int_at("runs.0.minutes") == left
      expect ann.delete(deleted).status() == 204
      expect ann.get(path).int_at("runs.0.minutes") == left
    }
  })
}

test "a watering that's sent again stays on the pump that ran, until it's withdrawn"
    with scenarios {
  with_server(() => {
    (ann, path) = (new_grower("ann"), "/advice?date=2027-03-01")
    _ = ann.post("/weather", warm_days("2027-02-25", 5))
    _ = ann.put("/pumps/river", well.replace("1000", "5"))
    _ = ann.put("/fields/south", hectare)
    _ = ann.post("/fields/south/waterings", watering("01:00", 500))
    _ = ann.put("/fields/south", hectare.replace("well", "river"))
    advice = ann.get(path)

    expect ann.post("/fields/south/waterings", watering("01:00", 500)).status() == 204
    expect ann.get(path).int_at("runs.0.minutes") == 100
    expect ann.get(path).body == advice.body

    for minutes in [0, 500] {
      _ = ann.post("/fields/south/waterings", watering("01:00", minutes))
    }

    expect ann.get("/fields/south/records").text_at("2027-03-01.waterings.0.pump") == "river"
  })
}

test "a watering that runs past midnight takes up its pump on the next day" with scenarios {
  (planted_on, is_deleted) = (each("2027-02-25", "2027-03-09"), each(false, true))
  with_server(() => {
    ann = new_grower("ann")
    _ = ann.post("/weather", warm_days("2027-02-25", 5))
    _ = ann.put("/fields/north", hectare.replace("24.5", "24.9"))  // It's first due on March 1.
    _ = ann.put("/fields/south", hectare.replace("2027-02-25", planted_on))
    overnight = watering("23:00", 560).replace("03-01", "02-28")
    expect ann.post("/fields/south/waterings", overnight).status() == 204
    if is_deleted { expect ann.delete("/fields/south").status() == 204 }

    for asked_on in ["2027-03-01", "2027-02-28"] {
      advice = ann.get("/advice?date={asked_on}")
      expect advice.text_at("runs.0.date") == "2027-03-01"
      expect advice.int_at("runs.0.minutes") == 100
    }
  })
}

test "if a field is deleted while it's being watered, an acknowledged watering takes up its pump"
    with scenarios {
  with_server(() => {
    ann = new_grower("ann")
    _ = ann.post("/weather", warm_days("2027-02-25", 5))
    _ = ann.put("/fields/south", hectare)
    statuses = simulate(only: [], () => tasks.map_index(3, i => {
      if i == 0 { return ann.delete("/fields/south").status() }
      ann.post("/fields/south/waterings", watering("0{i}:00", 200)).status()
    }))

    expect statuses[0] == 204 and statuses.all(status => status == 204 or status == 404)
    left = 600 - 200 * statuses[1..].count(status => status == 204)
    expect ann.get("/advice?date=2027-03-01").int_at("runs.0.minutes") == min(left, 512)
  })
}

// A batch of a pump's hours, each with its day of June 2026.
fn june_hours(days: [(Int, Str)]) -> Text {
  sent = days.map(((june, hours)) => `{"date":"2026-06-0` + "{june}" + `","hours":` + "{hours}}")
  `{"days":[` + sent.join(",") + "]}"
}

test "a grower whose pump will stop is told to water early, and then isn't told again"
    with scenarios {
  with_server(() => {
    (ann, path) = (june_grower(), "/advice?date=2026-06-01")
    _ = ann.put("/fields/north", ann.get("/fields").json_at("north").replace("28.0", "25"))
    _ = ann.put("/pumps/well", well.replace("false", "true"))
    _ = ann.post("/pumps/well/hours", june_hours([(3, "0"), (4, "0"), (5, "0")]))
    advice = ann.get(path)
    expect advice.json_at("runs")
      == `[{"date":"2026-06-01","field":"north","pump":"well",`
        + `"minutes":312,"water_mm":24.9,"room_mm":25.0,"is_cut_short":false,"is_early":true}]`
    expect advice.json_at("pump_days.0")
      == `{"date":"2026-06-01","pump":"well","available_minutes":600,"planned_minutes":312}`

    send_in_june(ann, 1, "waterings", watering("07:00", 312))
    expect ann.get(path).json_at("runs") == "[]"
  })
}

fn first_of_june(grower: TestClient) -> Advice {
  json.decode<Advice>(grower.get("/advice?date=2026-06-01").body)
}

// The field of `june_grower`, planted with this moisture. Its week is only forecast, its pump has
// all day, and its readings have this weight.
fn all_day_grower(moisture: Str, correction_percent: Int = 100) -> TestClient {
  ann = june_grower()
  rules = standard_rules.replace(":50", ":{correction_percent}")
  field = ann.get("/fields").json_at("north").replace("28.0", moisture)
  expect log_in("admin").put("/sensor-rules/standard", rules).status() == 200
  expect ann.put("/fields/north", field).status() == 200
  expect ann.put("/pumps/well", well.replace("10.0", "24")).status() == 200
  expect ann.delete("/weather?from=2026-06-01&to=2026-06-07").status() == 204
  expect ann.post("/forecast", warm_days("2026-06-01", 7)).status() == 204
  ann
}

fn read_at(grower: TestClient, june: Int, time: Str, moisture: Str, sensor: Str = "probe") {
  send_in_june(grower, june, "readings", reading(time, moisture, sensor))
}

fn correction_and_closing(grower: TestClient, june: Int) -> Text {
  entry = june_account(grower)[june - 1].account
  "{entry.sensor_correction_mm} {entry.closing_mm}"
}

test "recording a watering doesn't cancel the reading before it" with scenarios {
  (weight, first_run, amounts, next_run) = each(
    (100, "1 north 500 40.0", "20.0 75.0", "5 north 500 40.0"),
    (50, "1 north 625 50.0", "10.0 65.0", "3 north 500 40.0"),
  )
  with_server(() => {
    ann = all_day_grower("18", weight)
    read_at(ann, 1, "05:00", "22")
    expect june_account(ann)[0].account.sensor_correction_mm.units == 2 * weight
    expect listed(first_of_june(ann).runs) == first_run

    send_in_june(ann, 1, "waterings", watering("07:00", 250))
    expect correction_and_closing(ann, 1) == amounts
    expect listed(first_of_june(ann).runs) == next_run
  })
}

test "a correction allows for the water that its readings had seen" with scenarios {
  (began, has_spare, amounts) = each(("04:00", false, "15.2 70.2"), ("07:00", true, "20.0 75.0"))
  with_server(() => {
    ann = all_day_grower("18")
    read_at(ann, 1, "05:00", "22")
    if has_spare { read_at(ann, 1, "12:00", "26", sensor: "spare") }
    send_in_june(ann, 1, "waterings", watering(began, 250))
    expect correction_and_closing(ann, 1) == amounts
  })
}

test "a watering explains a rise only by the whole minutes that had run" with scenarios {
  (time, furthest, too_far) =
    each(("06:00", "23", "23.1"), ("09:05", "25", "25.1"), ("09:04:59", "24.9", "25"))
  (next, verdicts) = each((furthest, "ok"), (too_far, "ok jumped"))
  with_server(() => {
    ann = all_day_grower("18")
    read_at(ann, 1, "01:00", "18")
    send_in_june(ann, 1, "waterings", watering("07:00", 500))
    read_at(ann, 1, time, next)
    expect june_verdicts(ann) == verdicts
  })
}

test "a probe counts as no more than full and no less than empty, and is listed as sent"
    with scenarios {
  (probe, spare, amounts) = each(
    ("18.0", "30.0", "24.0 15.0 562"),
    ("18.0", "42.0", "24.0 15.0 562"),
    ("4.0", "22.0", "16.0 -2.5 781"),
  )
  with_server(() => {
    ann = all_day_grower("18", correction_percent: 50)
    read_at(ann, 1, "05:00", probe)
    read_at(ann, 1, "05:00", spare, sensor: "spare")
    (first, run) = (june_account(ann)[0], first_of_june(ann).runs[0])
    expect first.readings_used.map(it => "{it.moisture_percent}").join(" ") == "{probe} {spare}"

    sensed = first.sensed_percent else panic("two readings were used")
    expect "{sensed} {first.account.sensor_correction_mm} {run.minutes}" == amounts
    expect run.date == first.date
  })
}

fn grower_who_waters_overnight() -> TestClient {
  ann = all_day_grower("22")
  send_in_june(ann, 1, "waterings", watering("23:30", 500))
  ann
}

test "correct readings don't erase an overnight watering" with scenarios {
  with_server(() => {
    ann = grower_who_waters_overnight()
    for (june, time, moisture) in [
      (1, "12:00", "21.5"),
      (2, "00:00", "21.5"),
      (2, "12:00", "28.5"),
      (3, "00:00", "28"),
      (3, "12:00", "27.5"),
    ] {
      read_at(ann, june, time, moisture)
    }

    expect june_verdicts(ann) == "ok ok ok"  // Each day lists its last, and any that's distrusted.
    expect [1, 2, 3].map(june => correction_and_closing(ann, june)).join(", ")
      == "0.0 95.0, 0.0 90.0, 0.0 85.0"
    expect ann.get("/advice?date=2026-06-03").json_at("runs") == "[]"
  })
}

test "a reading during an overnight watering counts with what was still to come, up to full"
    with scenarios {
  (moisture, amounts) = each(("23", "0.0 90.0"), ("20", "-12.0 78.0"), ("28", "5.0 95.0"))
  with_server(() => {
    ann = grower_who_waters_overnight()
    read_at(ann, 2, "02:00", moisture)
    expect correction_and_closing(ann, 2) == amounts
    expect june_account(ann)[1].sensed_percent == Points.read(moisture)
  })
}

test "a watering that runs into the day of planting counts alike, whichever date is asked about"
    with scenarios {
  asked_on = each("2026-06-01", "2026-06-07")
  with_server(() => {
    ann = all_day_grower("26")
    overnight = watering("23:30", 500).replace("2027-03-01", "2026-05-31")
    expect ann.post("/fields/north/waterings", overnight).status() == 204
    read_at(ann, 1, "02:00", "20")  // That's 50 mm, with 28 to come.
    expect ann.get("/fields/north/account?date={asked_on}")
        .json_at("days.0.account.sensor_correction_mm")
      == "0.0"
  })
}

// Each stage is its degree days, its roots and its allowed depletion. A day adds 10 degree days.
fn grower_with_stages(moisture: Str, stages: [(Int, Int, Int)]) -> TestClient {
  ann = all_day_grower(moisture)
  var crop = json.decode<Crop>(grass)
  crop.stages = stages.map(((warmth, root_depth_mm, allowed_depletion_percent)) => Stage {
    ..crop.stages[0],
    from_degree_days: DegreeDays(warmth),
    root_depth_mm,
    allowed_depletion_percent,
  })

  expect log_in("admin").put("/crops/grass", json.encode(crop)).status() == 200
  ann
}

// The week's entries in the account, and then in June 1's outlook.
fn account_and_outlook(grower: TestClient) -> List<List<Entry>> {
  outlook = first_of_june(grower).fields[0].outlook
  [june_account(grower).map(it => it.account), outlook.map(it => it.account)]
}

test "a field that was planted full isn't flooded when its roots deepen" with scenarios {
  with_server(() => {
    ann = grower_with_stages("30", [(0, 250, 50), (40, 1_000, 40)])
    for week in account_and_outlook(ann) {
      expect week[4].root_change_mm == 150 and week[4].closing_mm == 175
    }

    for june in [1, 5] {
      expect ann.get("/advice?date=2026-06-0{june}").json_at("runs") == "[]"
    }
  })
}

test "deeper roots find what drained, once, and what doesn't fit waits" with scenarios {
  (gauge, amounts) = each(("120", "70.0 50.0 35.0"), ("50", "0.0 5.0 10.0"))
  with_server(() => {
    ann = grower_with_stages("12", [(0, 250, 50), (20, 500, 40), (40, 1_000, 40)])
    send_in_june(ann, 1, "rainfall", rainfall.replace("1.5", gauge))
    for week in account_and_outlook(ann) {
      expect "{week[0].drainage_mm} {week[2].root_change_mm} {week[4].root_change_mm}" == amounts
    }
  })
}

test "after any requests, the advice and records that are served are the plain version's" (
  seed: u64,
) with scenarios {
  with_server(() => {
    var rng = random.new(seed)
    ann = sign_up("ann")
    var grower = Grower(ann, log_in("admin"), edit rng)
    for _ in 0..8 {
      for _ in 0..5 { grower.act(edit rng) }

      served = json.decode<Advice>(ann.get("/advice?date=2027-03-01").body)
      expect_plain_advice(grower.history, served)
      grower.expect_records_of_history()
    }
  })
}

// The next three tests find each route by themselves. If one of them can't make a request work,
// send that route one here.
fn set_up_customer(name: Str) -> Customer {
  (owner, spare) = (new_grower(name), log_in(name))
  _ = owner.put("/pumps/{name}-spare", well)
  _ = owner.put("/fields/{name}-field", hectare)

  // These are sent with two values, so that the tests' copy of a request has something to change.
  for amount in [1, 2] {
    _ = owner.post("/weather", warm_days("2027-02-25", 4, rain_mm: amount))
    _ = owner.post("/forecast", warm_days("2027-03-01", 3, rain_mm: amount))
    _ = owner.post("/fields/{name}-field/waterings", watering("07:00", amount))
    _ = owner.post("/pumps/{name}-spare/hours", june_hours([(1, "{amount}")]))
  }

  for sensor in ["{name}-probe", "{name}-broken"] {
    _ = owner.post("/fields/{name}-field/readings", reading("06:00", "21", sensor))
  }

  _ = owner.delete(
    "/fields/{name}-field/readings?from=2027-03-01&to=2027-03-01&sensor={name}-broken"
  )
  _ = owner.post("/pumps/{name}-spare/hours", june_hours([(2, "0"), (3, "0")]))
  _ = owner.delete("/pumps/{name}-spare/hours?from=2026-06-02&to=2026-06-02")
  _ = owner.post("/fields/{name}-field/rainfall", rainfall)
  _ = owner.get("/fields/{name}-field/account?date=2027-03-01")
  _ = owner.get("/advice?date=2027-03-01")
  Customer {
    people: [owner],
    leavers: [(spare, spare.new_request("POST", "/logout", ""))],
    staff: [log_in("admin")],
    staff_only: [
      "PUT /members/:id/role",
      "PUT /soils/:name",
      "PUT /crops/:name",
      "PUT /sensor-rules/:name",
    ],
  }
}

// This fails if one customer can see or change another's data.
test "each route keeps customers apart" with scenarios {
  set_time_limit(5m)
  access_test.run(with_server, set_up_customer)
}

// This sends thousands of generated requests, and fails if one breaks a rule in state.stet, causes
// a panic or gets a 500.
test "no sequence of requests breaks a rule" (seed: request_search.Seed) with scenarios {
  request_search.run(with_server, seed, set_up_customer)
}

// Adds to each of a grower's tables, both under a new name and under one that others use too.
fn add_secrets(grower: TestClient) -> Reply {
  expect grower.put("/pumps/hidden", well).status() == 200
  expect grower.put("/pumps/well", well.replace("10.0", "3.0")).status() == 200
  for pump in ["hidden", "well"] {
    stopped = `{"days":[{"date":"2027-03-01","hours":0}]}`
    expect grower.post("/pumps/{pump}/hours", stopped).status() == 204
  }

  for (name, pump) in [
    ("hidden", "hidden"),
    ("north", "well"),
    ("gone", "well"),
    ("west", "spare"),
  ] {
    expect grower.put("/fields/{name}", hectare.replace("well", pump)).status() == 200
    for (kind, batch) in [
      ("readings", reading("06:00", "29")),
      ("rainfall", rainfall),
      ("waterings", watering("01:00", 500)),
    ] {
      expect grower.post("/fields/{name}/{kind}", batch).status() == 204
    }
  }

  expect grower.delete("/fields/gone").status() == 204
  expect grower.post("/weather", warm_days("2027-02-20", 10, rain_mm: 9)).status() == 204
  grower.post("/forecast", warm_days("2027-03-02", 9, rain_mm: 9))
}

// This runs in two worlds, and Ann adds to her farm in only one. Then the others try every route,
// and the test fails if they're sent anything different. The admin's rows are stored before hers,
// and Bo's after them.
test "nobody else can tell what pumps, fields, records or weather Ann has" with scenarios {
  set_time_limit(5m)
  two_worlds.run(with_server, worlds => {
    (admin, ann, bo) = (log_in("admin"), new_grower("ann"), set_up_customer("bo").people[0])
    for grower in [admin, ann, bo] {
      for pump in ["well", "spare"] { _ = grower.put("/pumps/{pump}", well) }
      _ = grower.put("/fields/north", hectare)
      _ = grower.post("/forecast", warm_days("2027-02-25", 6))
    }

    outsiders = [admin, bo, anonymous()]
    _ = worlds.secretly(owner: ann, outsiders, () => add_secrets(ann))
    for outsider in outsiders {
      _ = outsider.put("/fields/east", hectare.replace("well", "hidden"))
      _ = outsider.post("/forecast", warm_days("2027-03-01", 1, rain_mm: 3))
      for path in ["/pumps/hidden", "/pumps/spare", "/fields/hidden"] { _ = outsider.delete(path) }
    }

    worlds.also_get([
      "/advice?date=2027-03-01",
      "/fields/north/account?date=2027-03-01",
      "/fields/north/account?date=2027-03-09",
      "/fields/hidden/account?date=2027-03-01",
      "/pumps/well/hours",
      "/pumps/hidden/hours",
    ])
  })
}

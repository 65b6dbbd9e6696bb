// Deleting readings, which leaves a field's other records alone.
import tasks
import server/scenarios { TestClient, anonymous, kill, start }
import /src/main { with_server }
import /src/samples { february, june }
import /src/units { Points }
import ./helpers {
  batch_of, dated, june_farm, june_verdicts, new_grower, one_reading, one_watering, runs_advised,
  send, send_rainfall, send_reading, send_watering, sign_up, today,
}

// The probe's wrong first reading gets its right one distrusted.
fn send_wrong_first_reading(grower: TestClient) {
  send_reading(grower, june(1), "06:00", 3)
  send_reading(grower, june(1), "06:00", 28, sensor: "spare")
  send_rainfall(grower, june(1), 2)
  send_watering(grower, june(1), "07:00", 25)
  send_reading(grower, june(2), "06:00", 27)
}

fn delete_in_june(grower: TestClient, first: Int, last: Int, more: Str = "") -> Int {
  grower.delete("/fields/north/readings?from={june(first)}&to={june(last)}{more}").status()
}

test "deleting a sensor's wrong reading gets its next one trusted" with scenarios {
  with_server(() => {
    ann = new_grower("ann", june_farm)
    send_wrong_first_reading(ann)
    expect june_verdicts(ann) == "ok ok jumped"
    expect runs_advised(ann, june(7)) == "7 north 600 48.0 short"
    expect delete_in_june(ann, 1, 1, "&sensor=probe") == 204
    if each(false, true) {
      kill()
      start([])
    }

    saved = ann.get("/fields/north/records")
    expect saved.int_at("2026-06-01.readings.size") == 1
    expect saved.text_at("2026-06-01.readings.0.sensor") == "spare"
    expect saved.json_at("2026-06-01.rain_mm") == "2.0"
    expect saved.int_at("2026-06-01.waterings.0.minutes") == 25
    expect june_verdicts(ann) == "ok ok" and runs_advised(ann, june(7)) == "7 north 450 36.0"
  })
}

test "deleting every sensor's readings leaves just the rainfall and waterings" with scenarios {
  with_server(() => {
    ann = new_grower("ann", june_farm)
    send_wrong_first_reading(ann)
    waterings = ann.get("/fields/north/records").json_at("2026-06-01.waterings")
    expect delete_in_june(ann, 1, 2) == 204
    expect ann.get("/fields/north/records").body
      == `{"2026-06-01":{"readings":[],"rain_mm":2.0,"waterings":` + waterings + "}}"
  })
}

test "deleted readings leave no trace, whatever else their day has had" with scenarios {
  with_server(() => {
    ann = new_grower("ann", june_farm)
    send_rainfall(ann, june(2), 0)
    for minutes in [30, 0] { send_watering(ann, june(3), "07:00", minutes) }

    send_reading(ann, june(4), "06:00", 15, sensor: "spare")
    send_watering(ann, june(7), "07:00", 100)
    paths = [
      "/fields/north/records", "/fields/north/account?date=2026-06-07", "/advice?date=2026-06-07",
    ]
    never_sent = paths.map(path => ann.get(path).body)

    for day in 1..=7 { send_reading(ann, june(day), "06:00", Points(20 - day)) }
    expect delete_in_june(ann, 1, 7, "&sensor=probe") == 204
    expect paths.map(path => ann.get(path).body) == never_sent
  })
}

test "a delete of readings that's refused or matches none changes nothing" with scenarios {
  with_server(() => {
    ann = new_grower("ann", june_farm)
    send_wrong_first_reading(ann)
    saved = ann.get("/fields/north/records").body
    for period in ["from=2026-06-01", "to=2026-06-02", "from=2026-06-01&to=2026-06-31"] {
      expect ann.delete("/fields/north/readings?{period}").status() == 400
    }

    longest = "x".repeat(64)
    expect delete_in_june(ann, 1, 2, "&sensor=") == 400
    expect delete_in_june(ann, 1, 2, "&sensor") == 400
    expect delete_in_june(ann, 1, 2, "&sensor=%FF") == 400
    expect delete_in_june(ann, 1, 2, "&sensor={longest}x") == 400
    expect delete_in_june(ann, 1, 2, "&sensor={longest}") == 204
    expect delete_in_june(ann, 1, 2, "&sensor=nobody") == 204
    expect delete_in_june(ann, 1, 2, "&sensor=probe%01") == 204
    expect delete_in_june(ann, 1, 2, "&sensor=probe%20") == 204
    expect delete_in_june(ann, 2, 1) == 204
    expect delete_in_june(sign_up("bo"), 1, 2) == 404
    expect delete_in_june(new_grower("cy"), 1, 2) == 204
    expect delete_in_june(anonymous(), 1, 2) == 401
    expect ann.get("/fields/north/records").body == saved
  })
}

test "deleting a broken sensor's readings makes room for a good one" with scenarios {
  with_server(() => {
    (ann, path) = (new_grower("ann", june_farm), "/fields/north/readings")
    flood = List.filled_by(3_000, i => {
      broken = dated(june(3)).text("time", "06:00").text("sensor", "broken")
      broken.put("moisture_percent", -1 - i).finish()
    })

    send(ann, path, batch_of("readings", flood))

    good = one_reading(june(3), "06:00", 26)
    expect ann.post(path, good).status() == 409
    expect delete_in_june(ann, 3, 3, "&sensor=broken") == 204
    expect ann.post(path, good).status() == 204
    expect june_verdicts(ann) == "ok"
  })
}

test "whatever fails, a delete of readings is whole, and spares records sent at the same time"
    with scenarios {
  with_server(() => {
    ann = new_grower("ann")
    for date in [february(28), today] { send_reading(ann, date, "06:00", 3, sensor: "broken") }

    replies = simulate(() => tasks.map_index(3, i => match i {
      0 => ann.delete("/fields/north/readings?from=2027-02-28&to=2027-03-01&sensor=broken")
      1 => ann.post("/fields/north/waterings", one_watering(today, "07:15", 10))
      else => ann.post("/fields/north/readings", one_reading(today, "06:00", 20, sensor: "spare"))
    }))

    saved = ann.get("/fields/north/records").body
    expect saved.count("broken") is 0 | 2
    if replies[0].end is :status(204) { expect not saved.contains("broken") }
    if replies[1].end is :status(204) { expect saved.contains("07:15") }
    if replies[2].end is :status(204) { expect saved.contains("spare") }
  })
}

// Saving a pump, and its hours on particular dates.
import json
import tasks
import server/scenarios { anonymous, kill, start }
import /src/farm { Pump }
import /src/main { with_server }
import /src/samples { june, well }
import ./helpers {
  batch_of, dated, dated_hours, new_grower, save, save_pump, send, sign_up, stopped_june_3_to_5,
}

// Each value is JSON, so that it can be one that no Pump has. The defaults are the sample well's.
fn pump_json(
  liters_per_minute: Str = "1000",
  hours_per_day: Str = "10.0",
  water_early: Str = "false",
  step_minutes: Str = "1",
) -> Text {
  json.object()
    .raw("liters_per_minute", liters_per_minute)
    .raw("hours_per_day", hours_per_day)
    .raw("water_early", water_early)
    .raw("step_minutes", step_minutes)
    .finish()
}

const without_options: Str = `{"liters_per_minute":1000,"hours_per_day":10}`

test "a pump is saved, replaced by its name, and survives a crash" with scenarios {
  with_server(() => {
    ann = sign_up("ann")
    expect ann.put("/pumps/well", pump_json(liters_per_minute: "5")).status() == 200
    expect ann.put("/pumps/well", without_options).status() == 200
    for hours in ["24.1", "-1", "1.25"] {
      refusal = ann.put("/pumps/well", pump_json(hours_per_day: hours))
      expect refusal.text_at("field") == "hours_per_day"
    }

    kill()
    start([])
    expect ann.get("/pumps").json_at("well") == pump_json()
  })
}

test "a pump waters early only if it was last saved saying so" with scenarios {
  with_server(() => {
    ann = sign_up("ann")
    _ = ann.put("/pumps/well", pump_json(water_early: "true"))
    expect ann.get("/pumps").json_at("well.water_early") == "true"
    expect ann.put("/pumps/well", pump_json(water_early: "1")).text_at("field") == "water_early"

    _ = ann.put("/pumps/well", without_options)
    expect ann.get("/pumps").json_at("well.water_early") == "false"
  })
}

test "a pump's step is 1 to 120 whole minutes, and is 1 if it's left out" with scenarios {
  with_server(() => {
    (ann, with_timer) = (sign_up("ann"), pump_json(step_minutes: "15"))
    expect ann.put("/pumps/well", with_timer).int_at("step_minutes") == 15
    for step in ["0", "121", "7.5", "-15", "null", "true", `"15"`] {
      refusal = ann.put("/pumps/well", pump_json(liters_per_minute: "5", step_minutes: step))
      expect refusal.status() == 400 and refusal.text_at("field") == "step_minutes"
    }

    expect ann.get("/pumps").json_at("well") == with_timer
    kill()
    start([])
    expect ann.get("/pumps").json_at("well") == with_timer

    expect ann.put("/pumps/well", pump_json(step_minutes: "120")).status() == 200
    expect ann.get("/pumps").int_at("well.step_minutes") == 120
    expect ann.put("/pumps/well", without_options).status() == 200
    expect ann.get("/pumps").int_at("well.step_minutes") == 1
  })
}

test "a pump has the last hours sent for a date, until they or the pump are deleted"
    with scenarios {
  with_server(() => {
    (ann, path) = (new_grower("ann"), "/pumps/well/hours")
    send(ann, path, stopped_june_3_to_5)
    save_pump(ann, "well2", well)
    send(ann, "/pumps/well2/hours", dated_hours([(june(4), 1.5)]))
    send(ann, path, dated_hours([(june(4), 3), (june(4), 6)]))
    listed = `{"2026-06-03":0.0,"2026-06-04":6.0,"2026-06-05":0.0}`
    expect ann.get(path).body == listed
    expect ann.get("{path}?from=2026-06-04").body == `{"2026-06-04":6.0,"2026-06-05":0.0}`
    expect ann.get("{path}?to=2026-06-04").body == `{"2026-06-03":0.0,"2026-06-04":6.0}`

    save_pump(ann, "well", Pump { ..well, liters_per_minute: 5 })
    expect ann.get(path).body == listed
    kill()
    start([])
    expect ann.get(path).body == listed

    expect ann.delete("{path}?from=2026-06-04&to=2026-06-05").status() == 204
    expect ann.get(path).body == `{"2026-06-03":0.0}`

    expect ann.delete("/fields/north").status() == 204
    expect ann.delete("/pumps/well").status() == 204
    save_pump(ann, "well", well)
    expect ann.get(path).body == `{}`
    expect ann.get("/pumps/well2/hours").body == `{"2026-06-04":1.5}`
  })
}

test "a refused request, or another grower's, leaves a pump's hours as they were" with scenarios {
  with_server(() => {
    (ann, path) = (new_grower("ann"), "/pumps/well/hours")
    send(ann, path, stopped_june_3_to_5)
    good_day = dated(june(3)).put("hours", 8).finish()
    for hours in ["24.1", "-1", "1.25", "null"] {
      bad_day = dated(june(4)).raw("hours", hours).finish()
      expect ann.post(path, batch_of("days", [good_day, bad_day])).status() == 400
    }

    for period in ["from=2026-06-03", "to=2026-06-05", "from=2026-06-03&to=2026-06-31"] {
      expect ann.delete("{path}?{period}").status() == 400
    }

    past_quota = List.filled_by(9_998, i => dated(samples.day(i)).put("hours", 1).finish())
    expect ann.post(path, batch_of("days", past_quota)).status() == 409
    expect ann.delete("/pumps/well").status() == 409
    for (other, status) in [(sign_up("bo"), 404), (anonymous(), 401)] {
      expect other.get(path).status() == status
      expect other.post(path, batch_of("days", [good_day])).status() == status
      expect other.delete("{path}?from=2026-06-03&to=2026-06-05").status() == status
    }

    cy = new_grower("cy")  // Her pump has the same name.
    expect cy.get(path).body == `{}`
    expect cy.delete("{path}?from=2026-06-03&to=2026-06-05").status() == 204
    expect ann.get(path).body == `{"2026-06-03":0.0,"2026-06-04":0.0,"2026-06-05":0.0}`
  })
}

test "hours that are sent while their pump is deleted don't outlast it" with scenarios {
  with_server(() => {
    ann = sign_up("ann")
    save_pump(ann, "well", well)
    statuses = simulate(only: [], () => tasks.map_index(3, i => {
      if i == 0 { return ann.delete("/pumps/well").status() }
      ann.post("/pumps/well/hours", dated_hours([(june(i), 0)])).status()
    }))

    expect statuses[0] == 204 and statuses.all(status => status == 204 or status == 404)
    save_pump(ann, "well", well)
    expect ann.get("/pumps/well/hours").body == `{}`
  })
}

// Saving, listing and deleting a field's records.
import json
import tasks
import time
import server/scenarios
import /src/main { with_server }
import /src/records { DayRecords }
import /src/samples { hectare }
import /src/units { Points }
import ./helpers {
  Setup, all_day_farm, batch_of, dated, new_grower, one_rainfall, one_reading, one_watering, save,
  send, send_rainfall, send_reading, send_watering, today,
}

test "records are kept in order of time, and one that's sent again counts once" with scenarios {
  with_server(() => {
    ann = new_grower("ann")
    for (at, moisture) in [("08:00", 20), ("06:00", -999), ("08:00", 21), ("08:00", 21)] {
      send_reading(ann, today, at, Points(moisture))
    }

    for (at, minutes) in [("07:00", 30), ("05:00", 1_400), ("07:00", 0)] {
      send_watering(ann, today, at, minutes)
    }

    expect ann.post("/fields/north/waterings", one_watering(today, "09:00", 41)).status() == 400
    send_rainfall(ann, today, 1.5)
    mistyped = time.Date { ..today, year: 2072 }
    expect ann.post("/fields/north/rainfall", one_rainfall(mistyped, 1.5)).status() == 400
    expect ann.post("/fields/south/rainfall", one_rainfall(today, 1.5)).status() == 404

    saved = ann.get("/fields/north/records")
    expect saved.int_at("2027-03-01.readings.size") == 3
    expect saved.json_at("2027-03-01.readings.1.moisture_percent") == "21.0"
    expect saved.json_at("2027-03-01.readings.2.moisture_percent") == "20.0"
    expect saved.int_at("2027-03-01.waterings.size") == 1
    expect saved.json_at("2027-03-01.rain_mm") == "1.5"
  })
}

test "a sensor's name may have any character but a control" with scenarios {
  with_server(() => {
    ann = new_grower("ann")
    for (sensor, status) in [(`sonde é/2 "deep"`, 204), ("a\u{0}", 400), ("a\u{1f}", 400)] {
      batch = one_reading(today, "06:00", 20, sensor)
      expect ann.post("/fields/north/readings", batch).status() == status
    }
  })
}

test "a batch may have 10,000 records, and a larger one saves nothing" with scenarios {
  with_server(() => {
    ann = new_grower("ann", all_day_farm.planted_at(22))
    rainfall = List.filled_by(10_001, i => dated(samples.day(-i)).put("rain_mm", 1).finish())
    refusal = ann.post("/fields/north/rainfall", batch_of("rainfall", rainfall))
    expect refusal.status() == 400 and refusal.text_at("field") == "rainfall"
    expect ann.get("/fields/north/records").body == `{}`

    send(ann, "/fields/north/rainfall", batch_of("rainfall", rainfall[..10_000]))
    listed = json.decode<Map<time.Date, DayRecords>>(ann.get("/fields/north/records").body)
    expect listed.size == 10_000
  })
}

test "records are deleted by period, or with their field" with scenarios {
  path = each("/fields/north/records?from=2027-03-01&to=2027-03-01", "/fields/north")
  with_server(() => {
    ann = new_grower("ann", Setup { field_names: ["north", "northwest"] })
    for field in ["north", "northwest"] { send_rainfall(ann, today, 1.5, field) }

    expect ann.delete(path).status() == 204
    save(ann, "/fields/north", hectare)
    expect ann.get("/fields/north/records").body == `{}`
    expect ann.get("/fields/northwest/records").json_at("2027-03-01.rain_mm") == "1.5"
  })
}

// This runs many times, each with a different crash, disk fault or order of the three requests.
test "whatever fails, an acknowledged watering is kept and a retry doesn't count it twice"
    with scenarios {
  with_server(() => {
    ann = new_grower("ann")
    batches = List.filled_by(3, hour => one_watering(today, "0{hour}:15", 10))
    replies =
      simulate(() => tasks.map_index(3, i => ann.post("/fields/north/waterings", batches[i])))

    saved = ann.get("/fields/north/records")
    for hour, reply in replies {
      if reply.end is :status(204) { expect saved.body.contains("0{hour}:15") }
    }

    for batch in batches { send(ann, "/fields/north/waterings", batch) }

    expect ann.get("/fields/north/records").int_at("2027-03-01.waterings.size") == 3
  })
}

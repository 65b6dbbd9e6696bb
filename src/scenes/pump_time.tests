// What recorded waterings take from their pump's hours. The well has 600 minutes a day, and the
// field "north" wants 512 of them today.
import tasks
import server/scenarios { TestClient }
import /src/farm { Field, Pump }
import /src/main { with_server }
import /src/samples { february, hectare, march, well }
import ./helpers {
  Setup, advice_on, new_grower, one_watering, save, save_pump, send, send_watering, today,
  warm_days,
}

const weather_through_today = warm_days(february(25), 5)

fn first_run_minutes(grower: TestClient) -> Int { advice_on(grower, today).runs[0].minutes }

test "watering a field before it's planted takes up its pump" with scenarios {
  with_server(() => {
    ann = new_grower("ann")
    send(ann, "/weather", weather_through_today)
    save(ann, "/fields/bare", Field { ..hectare, planted_on: march(9) })
    send_watering(ann, today, "01:00", 400, field: "bare")
    expect first_run_minutes(ann) == 200
  })
}

test "a deleted watering takes up its pump until it's withdrawn, and counts once if it's resent"
    with scenarios {
  deleted = each("/fields/south", "/fields/south/records?from=2027-03-01&to=2027-03-01")
  with_server(() => {
    ann = new_grower("ann")
    send(ann, "/weather", weather_through_today)
    for (minutes, left) in [(500, 100), (500, 100), (0, 512)] {
      save(ann, "/fields/south", Field { ..hectare, moisture_at_planting_percent: 30 })
      send_watering(ann, today, "01:00", minutes, field: "south")
      expect first_run_minutes(ann) == left
      expect ann.delete(deleted).status() == 204
      expect first_run_minutes(ann) == left
    }
  })
}

test "a watering that's sent again stays on the pump that ran, until it's withdrawn"
    with scenarios {
  with_server(() => {
    ann = new_grower("ann", Setup { field_names: ["north", "south"] })
    send(ann, "/weather", weather_through_today)
    save_pump(ann, "river", Pump { ..well, liters_per_minute: 5 })
    send_watering(ann, today, "01:00", 500, field: "south")
    save(ann, "/fields/south", Field { ..hectare, pump: "river" })
    advice = ann.get("/advice?date={today}")

    send_watering(ann, today, "01:00", 500, field: "south")
    expect first_run_minutes(ann) == 100
    expect ann.get("/advice?date={today}").body == advice.body

    for minutes in [0, 500] { send_watering(ann, today, "01:00", minutes, field: "south") }

    expect ann.get("/fields/south/records").text_at("2027-03-01.waterings.0.pump") == "river"
  })
}

test "a watering that runs past midnight takes up its pump on the next day" with scenarios {
  (planted_on, is_deleted) = (each(february(25), march(9)), each(false, true))
  with_server(() => {
    ann = new_grower("ann", Setup {}.planted_at(24.9))  // It's first due today.
    send(ann, "/weather", weather_through_today)
    save(ann, "/fields/south", Field { ..hectare, planted_on })
    send_watering(ann, february(28), "23:00", 560, field: "south")
    if is_deleted { expect ann.delete("/fields/south").status() == 204 }

    for asked_on in [today, february(28)] {
      first = advice_on(ann, asked_on).runs[0]
      expect first.date == today and first.minutes == 100
    }
  })
}

test "if a field is deleted while it's being watered, an acknowledged watering takes up its pump"
    with scenarios {
  with_server(() => {
    ann = new_grower("ann", Setup { field_names: ["north", "south"] })
    send(ann, "/weather", weather_through_today)
    statuses = simulate(only: [], () => tasks.map_index(3, i => {
      if i == 0 { return ann.delete("/fields/south").status() }
      ann.post("/fields/south/waterings", one_watering(today, "0{i}:00", 200)).status()
    }))

    expect statuses[0] == 204 and statuses.all(status => status == 204 or status == 404)
    left = 600 - 200 * statuses[1..].count(status => status == 204)
    expect first_run_minutes(ann) == min(left, 512)
  })
}

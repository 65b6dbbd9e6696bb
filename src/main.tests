// The tests that cover every route at once. Those of one subject are in src/scenes/.
import json
import random
import server/access_test { Customer }
import server/request_search
import server/scenarios { Reply, TestClient, anonymous }
import server/two_worlds
import ./farm { Field, HoursPerDay, Pump }
import ./plain_advice { expect_plain_advice }
import ./requests { Grower }
import ./samples { february, hectare, june, march, well }
import ./scenes/helpers {
  advice_on, dated_hours, log_in, new_grower, one_reading, save, save_pump, send, send_rainfall,
  send_watering, sign_up, today, warm_days,
}
import ./units { Mm }

pub fn with_server(scenario: fn()) {
  scenarios.run(main, settings: ["ADMIN_NAME=admin", "ADMIN_PASSWORD=admin password"], scenario)
}

test "after any requests, the advice and records that are served are the plain version's" (
  seed: u64,
) with scenarios {
  with_server(() => {
    var rng = random.new(seed)
    ann = sign_up("ann")
    var grower = Grower(ann, log_in("admin"), edit rng)
    for _ in 0..8 {
      for _ in 0..5 { grower.act(edit rng) }

      expect_plain_advice(grower.history, advice_on(ann, today))
      grower.expect_records_of_history()
    }
  })
}

// The next three tests find each route by themselves. If one of them can't make a request work,
// send that route one here.
fn set_up_customer(name: Str) -> Customer {
  (owner, spare) = (new_grower(name), log_in(name))
  (field, hours) = ("{name}-field", "/pumps/{name}-spare/hours")
  save_pump(owner, "{name}-spare", well)
  save(owner, "/fields/{field}", hectare)

  // These are sent with two values, so that the tests' copy of a request has something to change.
  for amount in [1, 2] {
    send(owner, "/weather", warm_days(february(25), 4, rain_mm: Mm(amount)))
    send(owner, "/forecast", warm_days(today, 3, rain_mm: Mm(amount)))
    send_watering(owner, today, "07:00", amount, field)
    send(owner, hours, dated_hours([(june(1), HoursPerDay(amount))]))
  }

  for sensor in ["{name}-probe", "{name}-broken"] {
    send(owner, "/fields/{field}/readings", one_reading(today, "06:00", 21, sensor))
  }

  _ = owner.delete("/fields/{field}/readings?from={today}&to={today}&sensor={name}-broken")
  send(owner, hours, dated_hours([(june(2), 0), (june(3), 0)]))
  _ = owner.delete("{hours}?from=2026-06-02&to=2026-06-02")
  send_rainfall(owner, today, 1.5, field)
  _ = owner.get("/fields/{field}/account?date={today}")
  _ = owner.get("/advice?date={today}")
  Customer {
    people: [owner],
    leavers: [(spare, spare.new_request("POST", "/logout", ""))],
    staff: [log_in("admin")],
    staff_only: [
      "PUT /members/:id/role",
      "PUT /soils/:name",
      "PUT /crops/:name",
      "PUT /sensor-rules/:name",
    ],
  }
}

// This fails if one customer can see or change another's data.
test "each route keeps customers apart" with scenarios {
  set_time_limit(5m)
  access_test.run(with_server, set_up_customer)
}

// This sends thousands of generated requests, and fails if one breaks a rule in state.stet, causes
// a panic or gets a 500.
test "no sequence of requests breaks a rule" (seed: request_search.Seed) with scenarios {
  request_search.run(with_server, seed, set_up_customer)
}

// Adds to each of a grower's tables, both under a new name and under one that others use too.
fn add_secrets(grower: TestClient) -> Reply {
  save_pump(grower, "hidden", well)
  save_pump(grower, "well", Pump { ..well, hours_per_day: 3 })
  for pump in ["hidden", "well"] {
    send(grower, "/pumps/{pump}/hours", dated_hours([(today, 0)]))
  }

  for (name, pump) in [
    ("hidden", "hidden"),
    ("north", "well"),
    ("gone", "well"),
    ("west", "spare"),
  ] {
    save(grower, "/fields/{name}", Field { ..hectare, pump })
    send(grower, "/fields/{name}/readings", one_reading(today, "06:00", 29))
    send_rainfall(grower, today, 1.5, field: name)
    send_watering(grower, today, "01:00", 500, field: name)
  }

  expect grower.delete("/fields/gone").status() == 204
  send(grower, "/weather", warm_days(february(20), 10, rain_mm: 9))
  grower.post("/forecast", warm_days(march(2), 9, rain_mm: 9))
}

// This runs in two worlds, and Ann adds to her farm in only one. Then the others try every route,
// and the test fails if they're sent anything different. The admin's rows are stored before hers,
// and Bo's after them.
test "nobody else can tell what pumps, fields, records or weather Ann has" with scenarios {
  set_time_limit(5m)
  two_worlds.run(with_server, worlds => {
    (admin, ann, bo) = (log_in("admin"), new_grower("ann"), set_up_customer("bo").people[0])
    for grower in [admin, ann, bo] {
      for pump in ["well", "spare"] { save_pump(grower, "{pump}", well) }
      save(grower, "/fields/north", hectare)
      send(grower, "/forecast", warm_days(february(25), 6))
    }

    outsiders = [admin, bo, anonymous()]
    _ = worlds.secretly(owner: ann, outsiders, () => add_secrets(ann))
    for outsider in outsiders {
      _ = outsider.put("/fields/east", json.encode(Field { ..hectare, pump: "hidden" }))
      _ = outsider.post("/forecast", warm_days(today, 1, rain_mm: 3))
      for path in ["/pumps/hidden", "/pumps/spare", "/fields/hidden"] { _ = outsider.delete(path) }
    }

    worlds.also_get([
      "/advice?date=2027-03-01",
      "/fields/north/account?date=2027-03-01",
      "/fields/north/account?date=2027-03-09",
      "/fields/hidden/account?date=2027-03-01",
      "/pumps/well/hours",
      "/pumps/hidden/hours",
    ])
  })
}

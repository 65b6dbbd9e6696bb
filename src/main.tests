// These tests run the real server on a simulated network, disk and clock.
import tasks
import server/access_test { Customer }
import server/request_search
import server/scenarios { Reply, TestClient, anonymous, as_user, day, kill, start, wait }
import server/two_worlds
import ./scenes {
  hectare, loam, log_in, maize, new_grower, sign_up, standard_rules, warm_days, well,
}

const all_year: Str = "from=2027-01-01&to=2027-12-31"

// A scene begins on 2027-03-01, just after 09:00 UTC.
fn with_server(scenario: fn()) {
  scenarios.run(main, settings: ["ADMIN_NAME=admin", "ADMIN_PASSWORD=admin password"], scenario)
}

test "a pump is saved, replaced by its name, and survives a crash" with scenarios {
  with_server(() => {
    ann = sign_up("ann")
    expect ann.put("/pumps/well", well.replace("1000", "5")).status() == 200
    expect ann.put("/pumps/well", well).status() == 200
    for hours in ["24.1", "-1", "1.25"] {
      expect ann.put("/pumps/well", well.replace("10.0", hours)).text_at("field") == "hours_per_day"
    }

    kill()
    start([])
    expect ann.get("/pumps").json_at("well") == well
  })
}

test "a member can change the tables only while they're an agronomist" with scenarios {
  with_server(() => {
    id = anonymous().post("/join", "name=ida&password=ida+password", :form).text_at("id")
    (ida, admin) = (log_in("ida"), log_in("admin"))
    expect ida.put("/soils/loam", loam).status() == 403
    expect ida.put("/members/{id}/role", `{"role":"agronomist"}`).status() == 403

    expect admin.put("/members/{id}/role", `{"role":"agronomist"}`).status() == 204
    expect ida.put("/soils/loam", loam).status() == 200
    expect ida.put("/soils/loam", loam.replace("30.0", "10.9")).status() == 400
    expect ida.put("/crops/maize", maize).status() == 200
    expect ida.get("/crops").text_at("maize.stages.1.name") == "leafy"
    expect ida.put("/sensor-rules/standard", standard_rules).status() == 200
    expect ida.get("/sensor-rules").int_at("standard.stuck_readings") == 3
    expect sign_up("ann").get("/soils").json_at("loam") == loam

    expect admin.put("/members/{id}/role", `{"role":"grower"}`).status() == 204
    expect ida.put("/soils/loam", loam).status() == 403
  })
}

test "a field can name only rows that exist, and keeps its pump from being deleted" with scenarios {
  with_server(() => {
    ann = new_grower("ann")
    expect ann.get("/fields").json_at("north") == hectare
    for (part, name) in [("soil", "loam"), ("crop", "maize"), ("sensor_rules", "standard")] {
      expect ann.put("/fields/south", hectare.replace(name, "other")).text_at("field") == part
    }

    expect sign_up("bo").put("/fields/south", hectare).text_at("field") == "pump"

    expect ann.delete("/pumps/well").status() == 409
    expect ann.delete("/fields/north").status() == 204
    expect ann.delete("/fields/north").status() == 404
    expect ann.delete("/pumps/well").status() == 204
  })
}

test "if a pump is deleted while a field takes it up, only one succeeds" with scenarios {
  with_server(() => {
    ann = new_grower("ann")
    _ = ann.put("/pumps/river", well)
    statuses = simulate(only: [], () => tasks.map_index(2, i => {
      if i == 0 { return ann.delete("/pumps/river").status() }
      ann.put("/fields/north", hectare.replace("well", "river")).status()
    }))

    expect statuses == [204, 400] or statuses == [409, 200]
  })
}

test "measured weather replaces a forecast, and not the other way round" with scenarios {
  with_server(() => {
    ann = sign_up("ann")
    expect ann.post("/forecast", warm_days("2027-02-28", 2, rain_mm: 1)).status() == 204
    expect ann.post("/weather", warm_days("2027-02-28", 1, rain_mm: 2)).status() == 204
    expect ann.post("/forecast", warm_days("2027-02-28", 2, rain_mm: 3)).status() == 204

    saved = ann.get("/weather?{all_year}")
    expect saved.json_at("2027-02-28.rain_mm") == "2.0"
    expect saved.json_at("2027-03-01.rain_mm") == "3.0"

    expect ann.delete("/weather?from=2027-02-28&to=2027-02-28").status() == 204
    left = ann.get("/weather?{all_year}")
    expect not left.body.contains("2027-02-28") and left.body.contains("2027-03-01")
  })
}

test "a report with a day that can't be right is refused whole" with scenarios {
  with_server(() => {
    ann = sign_up("ann")
    expect ann.post("/weather", warm_days("2027-03-01", 2)).text_at("error") == "future_date"
    expect ann.post("/weather", warm_days("2027-03-01", 1).replace(":15", ":26")).status() == 400
    expect ann.get("/weather?{all_year}").body == `{}`

    wait(1h)  // It's now March 2 in Kiribati.
    expect ann.post("/weather", warm_days("2027-03-01", 2)).status() == 204
  })
}

// The next three tests find each route by themselves. If one of them can't make a request work,
// send that route one here.
fn set_up_customer(name: Str) -> Customer {
  (owner, spare) = (new_grower(name), log_in(name))
  _ = owner.put("/pumps/{name}-spare", well)
  _ = owner.put("/fields/{name}-field", hectare)
  _ = owner.post("/weather", warm_days("2027-02-25", 4))
  _ = owner.post("/forecast", warm_days("2027-03-01", 3))
  _ = owner.get("/weather?{all_year}")
  Customer {
    people: [owner],
    leavers: [(spare, spare.new_request("POST", "/logout", ""))],
    staff: [log_in("admin")],
    staff_only: [
      "PUT /members/:id/role",
      "PUT /soils/:name",
      "PUT /crops/:name",
      "PUT /sensor-rules/:name",
    ],
  }
}

// This fails if one customer can see or change another's data.
test "each route keeps customers apart" with scenarios {
  set_time_limit(5m)
  access_test.run(with_server, set_up_customer)
}

// This sends thousands of generated requests, and fails if one breaks a rule in state.stet, causes
// a panic or gets a 500.
test "no sequence of requests breaks a rule" (seed: request_search.Seed) with scenarios {
  request_search.run(with_server, seed, set_up_customer)
}

// This runs in two worlds, and Ann saves her pump in only one. Then Bo and a guest try every
// route, and the test fails if they're sent anything different.
test "nobody else can tell that Ann has a pump" with scenarios {
  two_worlds.run(with_server, worlds => {
    (ann, bo) = (set_up_customer("ann").people[0], set_up_customer("bo").people[0])
    _ = worlds.secretly(
      owner: ann,
      outsiders: [bo, anonymous()],
      () => ann.put("/pumps/hidden", well),
    )
  })
}

test "an old session needs the password to delete the account" with scenarios {
  with_server(() => {
    ann = sign_up("ann")
    wait(day)
    expect ann.delete("/me").status() == 403
    expect ann.call("DELETE", "/me", `{"password":"ann password"}`).status() == 204
  })
}

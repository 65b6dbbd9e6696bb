// A field's account, as its records come in and its roots change.
import server/scenarios { TestClient }
import /src/balance { Entry }
import /src/crops { Crop, DegreeDays, Stage }
import /src/farm { Pump }
import /src/main { with_server }
import /src/samples { february, grass, june, loam, may, well }
import /src/soils { Soil }
import /src/units { Percent, RootDepth }
import /src/weather { Rain }
import ./helpers {
  Setup, advice_on, all_day_farm, june_account, log_in, new_grower, runs_advised, save, save_pump,
  send, send_rainfall, send_reading, send_watering, today, warm_days,
}

test "the account takes in late records, and a new pump doesn't rewrite it" with scenarios {
  with_server(() => {
    (ann, path) = (new_grower("ann"), "/fields/north/account?date=2027-03-01")
    send(ann, "/weather", warm_days(february(26), 4))
    refused = ann.get(path)
    expect refused.status() == 409 and refused.text_at("date") == "2027-02-25"

    send(ann, "/weather", warm_days(february(25), 1))
    send_watering(ann, today, "07:00", 100)
    send_rainfall(ann, today, 1.5)
    send_reading(ann, today, "06:00", 20)
    save_pump(ann, "well", Pump { ..well, liters_per_minute: 5 })
    expect ann.get(path).json_at("days.4.account")
      == `{"opening_mm":59.0,"root_change_mm":0.0,`
        + `"sensor_correction_mm":-1.5,"rain_mm":1.5,"watering_mm":8.0,"crop_use_mm":6.0,`
        + `"drainage_mm":0.0,"closing_mm":61.0,"capacity_mm":100.0}`
  })
}

test "a field has no account or advice before it's planted" with scenarios {
  with_server(() => {
    ann = new_grower("ann", all_day_farm.planted_at(22))
    refused = ann.get("/fields/north/account?date={may(31)}")
    expect refused.status() == 409 and refused.text_at("error") == "not_planted"
    expect refused.text_at("date") == "2026-06-01"

    advice = ann.get("/advice?date={may(31)}")
    expect advice.json_at("runs") == "[]" and advice.json_at("fields") == "[]"
    expect advice.json_at("unadvised")
      == `[{"field":"north","reason":"not_planted","date":"2026-06-01"}]`
  })
}

test "a soil that's replaced changes past days too" with scenarios {
  with_server(() => {
    ann = new_grower("ann", all_day_farm.planted_at(22))
    expect runs_advised(ann, june(3)) == "3 north 625 50.0"

    save(log_in("admin"), "/soils/loam", Soil { ..loam, field_capacity_percent: 35 })
    entries = june_account(ann)[..3].map(it => it.account)
    expect entries.all(it => it.capacity_mm == 125)
    expect entries.map(it => it.closing_mm) == [55, 50, 45]
    expect runs_advised(ann, june(3)) == "3 north 937 74.9"
  })
}

// Each stage is its degree days, its roots and its allowed depletion. A day adds 10 degree days.
fn grass_with_stages(stages: [(DegreeDays, RootDepth, Percent)]) -> Crop {
  Crop {
    ..grass,
    stages: stages.map(((from_degree_days, root_depth_mm, allowed_depletion_percent)) => {
      Stage { ..grass.stages[0], from_degree_days, root_depth_mm, allowed_depletion_percent }
    }),
  }
}

// The week's entries in the account, and then in June 1's outlook.
fn account_and_outlook(grower: TestClient) -> List<List<Entry>> {
  outlook = advice_on(grower, june(1)).fields[0].outlook
  [june_account(grower).map(it => it.account), outlook.map(it => it.account)]
}

test "a field that was planted full isn't flooded when its roots deepen" with scenarios {
  with_server(() => {
    crop = grass_with_stages([(0, 250, 50), (40, 1_000, 40)])
    ann = new_grower("ann", Setup { ..all_day_farm.planted_at(30), crop })
    for week in account_and_outlook(ann) {
      expect week[4].root_change_mm == 150 and week[4].closing_mm == 175
    }

    for day in [1, 5] { expect runs_advised(ann, june(day)) == "" }
  })
}

test "deeper roots find what drained, once, and what doesn't fit waits" with scenarios {
  (gauge, amounts) = each((Rain(120), "70.0 50.0 35.0"), (50, "0.0 5.0 10.0"))
  with_server(() => {
    crop = grass_with_stages([(0, 250, 50), (20, 500, 40), (40, 1_000, 40)])
    ann = new_grower("ann", Setup { ..all_day_farm.planted_at(12), crop })
    send_rainfall(ann, june(1), gauge)
    for week in account_and_outlook(ann) {
      expect "{week[0].drainage_mm} {week[2].root_change_mm} {week[4].root_change_mm}" == amounts
    }
  })
}

test "soil that roots leave and reach again has its planting moisture" with scenarios {
  with_server(() => {
    crop = grass_with_stages([(0, 500, 40), (20, 250, 40), (40, 500, 40)])
    ann = new_grower("ann", Setup { ..all_day_farm.planted_at(20), crop })
    week = june_account(ann).map(it => it.account)
    expect week[2].root_change_mm == -20 and week[2].closing_mm == 15
    expect week[4].root_change_mm == 25 and week[4].closing_mm == 30
  })
}

// Asking for advice, and following it.
import server/scenarios
import /src/farm { Pump }
import /src/main { with_server }
import /src/samples { february, june, well }
import ./helpers {
  Setup, all_day_farm, june_farm, new_grower, send, send_reading, send_watering,
  stopped_june_3_to_5, today, warm_days,
}

test "a grower is advised, follows the advice, and then isn't told again" with scenarios {
  with_server(() => {
    (ann, path) = (new_grower("ann"), "/advice?date=2027-03-01")
    send(ann, "/weather", warm_days(february(25), 4))
    expect ann.get(path).json_at("unadvised")
      == `[{"field":"north","reason":"missing_weather","date":"2027-03-01"}]`

    send(ann, "/forecast", warm_days(today, 3))
    advice = ann.get(path)
    expect advice.text_at("fields.0.urgency") == "today"
    expect advice.json_at("runs")
      == `[{"date":"2027-03-01","field":"north","pump":"well",`
        + `"minutes":512,"water_mm":40.9,"room_mm":41.0,"is_cut_short":false,"is_early":false}]`

    send_reading(ann, today, "06:00", 99)
    doubted = ann.get(path)
    expect doubted.json_at("runs") == advice.json_at("runs")
    expect doubted.text_at("fields.0.evidence.recent_days.4.readings_distrusted.0.reason")
      == "out_of_range"

    send_watering(ann, today, "07:00", 512)
    expect ann.get(path).json_at("runs") == "[]"
  })
}

test "a grower whose pump will stop is told to water early, and then isn't told again"
    with scenarios {
  with_server(() => {
    farm = Setup { ..june_farm.planted_at(25), pump: Pump { ..well, water_early: true } }
    (ann, path) = (new_grower("ann", farm), "/advice?date=2026-06-01")
    send(ann, "/pumps/well/hours", stopped_june_3_to_5)
    advice = ann.get(path)
    expect advice.json_at("runs")
      == `[{"date":"2026-06-01","field":"north","pump":"well",`
        + `"minutes":312,"water_mm":24.9,"room_mm":25.0,"is_cut_short":false,"is_early":true}]`
    expect advice.json_at("pump_days.0")
      == `{"date":"2026-06-01","pump":"well","available_minutes":600,"planned_minutes":312}`

    send_watering(ann, june(1), "07:00", 312)
    expect ann.get(path).json_at("runs") == "[]"
  })
}

test "the evidence says when a reading was last trusted, and how many past days were only forecast"
    with scenarios {
  with_server(() => {
    (ann, path) = (new_grower("ann", all_day_farm.planted_at(28)), "/advice?date=2026-06-05")
    send(ann, "/weather", warm_days(june(1), 2))
    expect not ann.get(path).body.contains("last_trusted_reading_on")

    send_reading(ann, june(2), "06:00", 27)
    send_reading(ann, june(4), "06:00", -999)
    advice = ann.get(path)
    expect advice.int_at("fields.0.evidence.recent_days.size") == 5
    expect advice.text_at("fields.0.evidence.last_trusted_reading_on") == "2026-06-02"
    expect advice.int_at("fields.0.evidence.past_days_with_only_a_forecast") == 2
  })
}

// Which readings are trusted, and how they correct the account.
import server/scenarios { TestClient }
import /src/main { with_server }
import /src/samples { february, june, may }
import /src/units { Points }
import /src/weather { Rain }
import ./helpers {
  Setup, advice_on, all_day_farm, june_account, june_farm, june_verdicts, new_grower, runs_advised,
  send, send_rainfall, send_reading, send_watering, today, warm_days,
}

fn correction_and_closing(grower: TestClient, day_of_june: Int) -> Text {
  entry = june_account(grower)[day_of_june - 1].account
  "{entry.sensor_correction_mm} {entry.closing_mm}"
}

test "a distrusted reading doesn't displace a trusted one for the same time" with scenarios {
  with_server(() => {
    ann = new_grower("ann", Setup {}.planted_at(23.5))  // It opens today with 54 mm of 100.
    send(ann, "/weather", warm_days(february(25), 5))
    expect runs_advised(ann, today) == "1 north 575 46.0"

    for moisture in [Points(29), -999] {
      send_reading(ann, today, "06:00", moisture)
      expect runs_advised(ann, today) == ""
    }
  })
}

test "a probe that fails high doesn't cancel a dry field's run" with scenarios {
  with_server(() => {
    ann = new_grower("ann", june_farm)
    send_reading(ann, june(1), "06:00", 28)
    for day in 2..=7 { send_reading(ann, june(day), "06:00", 45) }

    expect runs_advised(ann, june(7)) == "7 north 500 40.0"
    expect june_verdicts(ann) == "ok" + " jumped".repeat(6)
    expect june_account(ann).all(past => past.account.sensor_correction_mm == 0)
  })
}

test "after three days a sensor may fall three jumps, or rise one and what rain can explain"
    with scenarios {
  (first, rain_mm, furthest, too_far) = each(
    (Points(20), Rain(0), Points(5), Points(4.9)),
    (20, 0, 25, 25.1),
    (20, 20, 29, 29.1),
    (20, 100, 35, 35.1),  // Field capacity is 30.
    (33, 100, 38, 38.1),
  )
  (next, verdict) = each((furthest, "ok"), (too_far, "jumped"))
  with_server(() => {
    ann = new_grower("ann", june_farm)
    send_reading(ann, june(1), "06:00", first)
    if rain_mm > 0 { send_rainfall(ann, june(3), rain_mm) }

    send_reading(ann, june(4), "06:00", next)
    expect june_verdicts(ann) == "ok {verdict}"
  })
}

test "a watering explains a rise only by the whole minutes that had run" with scenarios {
  (at, furthest, too_far) =
    each(("06:00", Points(23), Points(23.1)), ("09:05", 25, 25.1), ("09:04:59", 24.9, 25))
  (next, verdicts) = each((furthest, "ok"), (too_far, "ok jumped"))
  with_server(() => {
    ann = new_grower("ann", all_day_farm.planted_at(18))
    send_reading(ann, june(1), "01:00", 18)
    send_watering(ann, june(1), "07:00", 500)
    send_reading(ann, june(1), at, next)
    expect june_verdicts(ann) == verdicts
  })
}

test "a probe counts as no more than full and no less than empty, and is listed as sent"
    with scenarios {
  (probe, spare, amounts) = each(
    (Points(18), Points(30), "24.0 15.0 562"),
    (18, 42, "24.0 15.0 562"),
    (4, 22, "16.0 -2.5 781"),
  )
  with_server(() => {
    ann = new_grower("ann", Setup { ..all_day_farm.planted_at(18), correction_percent: 50 })
    send_reading(ann, june(1), "05:00", probe)
    send_reading(ann, june(1), "05:00", spare, sensor: "spare")
    (first, run) = (june_account(ann)[0], advice_on(ann, june(1)).runs[0])
    expect first.readings_used.map(it => it.moisture_percent) == [probe, spare]

    sensed = first.sensed_percent else panic("two readings were used")
    expect "{sensed} {first.account.sensor_correction_mm} {run.minutes}" == amounts
    expect run.date == first.date
  })
}

test "recording a watering doesn't cancel the reading before it" with scenarios {
  (correction_percent, first_run, amounts, next_run) = each(
    (100, "1 north 500 40.0", "20.0 75.0", "5 north 500 40.0"),
    (50, "1 north 625 50.0", "10.0 65.0", "3 north 500 40.0"),
  )
  with_server(() => {
    ann = new_grower("ann", Setup { ..all_day_farm.planted_at(18), correction_percent })
    send_reading(ann, june(1), "05:00", 22)
    expect june_account(ann)[0].account.sensor_correction_mm.units == 2 * correction_percent
    expect runs_advised(ann, june(1)) == first_run

    send_watering(ann, june(1), "07:00", 250)
    expect correction_and_closing(ann, 1) == amounts
    expect runs_advised(ann, june(1)) == next_run
  })
}

test "a correction allows for the water that its readings had seen" with scenarios {
  (began, has_spare, amounts) = each(("04:00", false, "15.2 70.2"), ("07:00", true, "20.0 75.0"))
  with_server(() => {
    ann = new_grower("ann", all_day_farm.planted_at(18))
    send_reading(ann, june(1), "05:00", 22)
    if has_spare { send_reading(ann, june(1), "12:00", 26, sensor: "spare") }
    send_watering(ann, june(1), began, 250)
    expect correction_and_closing(ann, 1) == amounts
  })
}

test "correct readings don't erase an overnight watering" with scenarios {
  with_server(() => {
    ann = new_grower("ann", all_day_farm.planted_at(22))
    send_watering(ann, june(1), "23:30", 500)
    send_reading(ann, june(1), "12:00", 21.5)
    send_reading(ann, june(2), "00:00", 21.5)
    send_reading(ann, june(2), "12:00", 28.5)
    send_reading(ann, june(3), "00:00", 28)
    send_reading(ann, june(3), "12:00", 27.5)

    expect june_verdicts(ann) == "ok ok ok"  // Each day lists its last, and any that's distrusted.
    expect [1, 2, 3].map(day => correction_and_closing(ann, day)).join(", ")
      == "0.0 95.0, 0.0 90.0, 0.0 85.0"
    expect runs_advised(ann, june(3)) == ""
  })
}

test "a reading during an overnight watering counts with what was still to come, up to full"
    with scenarios {
  (moisture, amounts) = each((Points(23), "0.0 90.0"), (20, "-12.0 78.0"), (28, "5.0 95.0"))
  with_server(() => {
    ann = new_grower("ann", all_day_farm.planted_at(22))
    send_watering(ann, june(1), "23:30", 500)
    send_reading(ann, june(2), "02:00", moisture)
    expect correction_and_closing(ann, 2) == amounts
    expect june_account(ann)[1].sensed_percent == moisture
  })
}

test "with two sensors, what was still to come is averaged too" with scenarios {
  with_server(() => {
    ann = new_grower("ann", all_day_farm.planted_at(22))
    send_watering(ann, june(1), "23:30", 500)
    send_reading(ann, june(2), "02:00", 20)
    send_reading(ann, june(2), "12:00", 26, sensor: "spare")
    expect june_account(ann)[1].sensed_percent == 23
    expect correction_and_closing(ann, 2) == "-11.0 79.0"
  })
}

test "a watering that began before planting reaches the account only through a reading"
    with scenarios {
  with_server(() => {
    ann = new_grower("ann", all_day_farm.planted_at(22))
    send_watering(ann, may(31), "23:30", 500)
    expect june_account(ann)[0].account.watering_mm == 0
    expect correction_and_closing(ann, 1) == "0.0 55.0"
    expect runs_advised(ann, june(1)) == "1 north 500 40.0"
    expect advice_on(ann, june(1)).pump_days[0].available_minutes == 970

    send_reading(ann, june(1), "02:00", 24.4)
    expect correction_and_closing(ann, 1) == "40.0 95.0" and runs_advised(ann, june(1)) == ""
  })
}

test "a watering that runs into the day of planting counts alike, whichever date is asked about"
    with scenarios {
  asked_on = each(june(1), june(7))
  with_server(() => {
    ann = new_grower("ann", all_day_farm.planted_at(26))
    send_watering(ann, may(31), "23:30", 500)
    send_reading(ann, june(1), "02:00", 20)  // That's 50 mm, with 28 to come.
    account = ann.get("/fields/north/account?date={asked_on}")
    expect account.json_at("days.0.account.sensor_correction_mm") == "0.0"
  })
}

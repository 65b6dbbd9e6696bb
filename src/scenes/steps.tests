// Runs on a pump whose timer is set in steps.
import server/scenarios
import /src/advice { Advice }
import /src/farm { Field, Pump }
import /src/main { with_server }
import /src/samples { june, listed, well }
import ./helpers {
  Setup, advice_on, dated_hours, june_farm, new_grower, runs_advised, save, save_pump, send,
  send_watering, stopped_june_3_to_5, warm_days,
}

// Field a is planted at its refill point of 60 mm, so it has room for 500 minutes.
const timer_farm = Setup {
  ..june_farm.planted_at(22),
  pump: Pump { ..well, step_minutes: 15 },
  field_names: ["a"],
  first_week: :forecast,
}

const two_fields = Setup { ..timer_farm, field_names: ["a", "b"] }

// A run on June 1 leaves room for this, and so wants 438 minutes.
const rain_on_june_2 = warm_days(june(2), 1, rain_mm: 5)

// The first pump's planned and available minutes on June 1.
fn Advice.pump_time(self) -> (Int, Int) {
  (@pump_days[0].planned_minutes, @pump_days[0].available_minutes)
}

test "a run is rounded up to its pump's step, and the outlook counts that" with scenarios {
  with_server(() => {
    ann = new_grower("ann", timer_farm)
    send(ann, "/forecast", rain_on_june_2)
    for (step_minutes, runs, closings) in [
      (15, "1 a 450 36.0", "91.0 66.0"),
      (60, "1 a 480 38.4", "93.4 68.4"),
      (1, "1 a 438 35.0", "90.0 65.0"),
    ] {
      save_pump(ann, "well", Pump { ..well, step_minutes })
      advice = advice_on(ann, june(1))
      outlook = advice.fields[0].outlook
      expect listed(advice.runs) == runs
      expect "{outlook[0].account.closing_mm} {outlook[6].account.closing_mm}" == closings
    }
  })
}

test "a run that's already whole steps stays as it is" with scenarios {
  with_server(() => {
    ann = new_grower("ann", timer_farm.planted_at(25))
    for step_minutes in [20, 1] {
      save_pump(ann, "well", Pump { ..well, step_minutes })
      expect runs_advised(ann, june(1)) == "4 a 500 40.0"
    }
  })
}

test "each pump has its own step" with scenarios {
  with_server(() => {
    ann = new_grower("ann", timer_farm)
    send(ann, "/forecast", rain_on_june_2)
    save_pump(ann, "pond", well)
    save(ann, "/fields/b", Field { ..timer_farm.field, pump: "pond" })
    advice = advice_on(ann, june(1))
    expect listed(advice.runs) == "1 a 450 36.0, 1 b 438 35.0"
    expect advice.fields.map(it => it.evidence.pump.step_minutes) == [15, 1]
  })
}

test "a pump's planned minutes count the rounded runs" with scenarios {
  with_server(() => {
    ann = new_grower("ann", two_fields)
    send(ann, "/forecast", rain_on_june_2)
    send(ann, "/pumps/well/hours", dated_hours([(june(1), 16)]))
    advice = advice_on(ann, june(1))
    expect listed(advice.runs) == "1 a 450 36.0, 1 b 450 36.0" and advice.pump_time() == (900, 960)
  })
}

test "an early run is rounded up too" with scenarios {
  with_server(() => {
    pump = Pump { ..timer_farm.pump, water_early: true }
    ann = new_grower("ann", Setup { ..timer_farm.planted_at(25), pump })
    send(ann, "/forecast", warm_days(june(3), 1, rain_mm: 4))
    send(ann, "/pumps/well/hours", stopped_june_3_to_5)
    advice = advice_on(ann, june(1))
    expect listed(advice.runs) == "1 a 270 21.6 early" and advice.fields[0].too_dry_on.is_empty()
  })
}

test "a recorded watering is never rounded" with scenarios {
  with_server(() => {
    ann = new_grower("ann", timer_farm)
    send(ann, "/forecast", rain_on_june_2)
    send_watering(ann, june(1), "01:00", 25, field: "a")
    expect ann.get("/fields/a/records").int_at("2026-06-01.waterings.0.minutes") == 25
    expect ann.get("/fields/a/account?date=2026-06-01").json_at("days.0.account.watering_mm")
      == "2.0"

    advice = advice_on(ann, june(1))
    expect listed(advice.runs) == "1 a 420 33.6" and advice.pump_time() == (420, 575)
  })
}

test "a run is rounded down if the soil has no room for the longer one" with scenarios {
  with_server(() => {
    expect runs_advised(new_grower("ann", timer_farm), june(1)) == "1 a 495 39.6"
  })
}

test "a run is cut short to whole steps, and less than a step goes unused" with scenarios {
  with_server(() => {
    ann = new_grower("ann", two_fields)
    send(ann, "/forecast", rain_on_june_2)

    // That has time for 438, but not 450.
    send(ann, "/pumps/well/hours", dated_hours([(june(1), 7.4)]))
    advice = advice_on(ann, june(1))
    expect listed(advice.runs) == "1 a 435 34.8 short, 2 b 495 39.6"
    expect advice.pump_time() == (435, 444)
    expect advice.fields.map(it => it.too_dry_on.size) == [0, 1]
  })
}

test "a field with room for less than a step gets no run, and says that it's too dry"
    with scenarios {
  with_server(() => {
    ann = new_grower("ann", two_fields)
    send(ann, "/forecast", rain_on_june_2)
    save(ann, "/fields/a", Field { ..two_fields.field, area_m2: 100 })  // A step is 120 mm.
    advice = advice_on(ann, june(1))
    expect listed(advice.runs) == "1 b 450 36.0"
    expect advice.fields[0].urgency == :today and advice.fields[0].too_dry_on.size == 7
  })
}

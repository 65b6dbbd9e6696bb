import ./samples { day, maize_field }
import ./units { Name }

// Its pump puts on 0.08 mm a minute.
fn need(wanted: Depth, room: Depth, pump: Name = "well", step_minutes: StepMinutes = 1) -> Need {
  field = Field { ..maize_field().field, pump }
  Need {
    name: "north",
    field,
    liters_per_minute: 1_000,
    step_minutes,
    wanted,
    room,
    dryness: Dryness { water: 50, refill_point: 60 },
  }
}

test "minutes round up to what's wanted, but down to the soil's room" {
  expect need(10.1, 50).minutes() == 127
  expect need(10.1, 10.1).minutes() == 126
  expect need(10.1, 0).minutes() == 0
}

test "steps round up to what's wanted, but down to the soil's room" {
  expect need(35, 36, step_minutes: 15).minutes() == 450
  expect need(36, 50, step_minutes: 15).minutes() == 450
  expect need(35, 35.9, step_minutes: 15).minutes() == 435
  expect need(1, 1.1, step_minutes: 15).minutes() == 0
  expect need(0, 50, step_minutes: 15).minutes() == 0
}

test "the most urgent fields get a pump's time, and another pump's are unaffected" {
  needs = [need(40, 40), need(40, 40), need(8, 8), need(8, 8, pump: "river")]
  var free = Map<Text, Minutes>()
  for pump in ["well", "river"] { free[pump] = 600 }

  runs = share_out(day(0), needs, free)
  expect runs.map(run => run.minutes) == [500, 100, 0, 100]
  expect runs.map(run => run.water_mm) == [40, 8, 0, 8]
  expect runs.map(run => run.is_cut_short) == [false, true, true, false]
}

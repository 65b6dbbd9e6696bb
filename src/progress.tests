import ./samples { at, maize_field, watering }

test "only whole minutes count, and those after midnight count on the next day" {
  field = maize_field().field
  began = TimeOfDay { hour: 22, minute: 59, second: 30, ms: 0 }
  late = [Watering { ..watering(100), time: began }]  // A minute is 0.08 mm.

  first = Progress(field, [], late)
  expect first.seen(at(23)) == 0 and first.seen(began.plus(10m)) == 0.8
  expect first.seen(began.plus(10m - 1ms)) == 0.7 and first.whole_day() == 4.8

  next = Progress(field, late, [watering(50)])
  expect next.since_midnight(at(0)) == 0 and next.since_midnight(at(1)) == 3.2
  expect next.seen(at(1)) == 0 and next.seen(at(6)) == 4 and next.whole_day() == 7.2
  expect next.to_come(at(0)) == 3.2 and next.to_come(at(1)) == 0 and first.to_come(at(0)) == 0
}

test "two dates' largest waterings can run in one day" {
  field = Field { ..maize_field().field, area_m2: 1, efficiency_percent: 100 }
  largest = Watering { ..watering(1_440), time: at(0), liters_per_minute: 100_000 }
  late = [Watering { ..largest, time: at(23) }]
  expect Progress(field, late, [largest]).whole_day() == 282_000_000
}

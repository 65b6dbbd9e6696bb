import ./samples { at, maize_field, watering }

test "only whole minutes count, and those after midnight count on the next day" {
  field = maize_field().field
  began = TimeOfDay { hour: 22, minute: 59, second: 30, ms: 0 }
  late = [Watering { ..watering(100), time: began }]  // A minute is 0.08 mm.

  first = WateringProgress(field, [], late)
  expect first.todays_water_by(at(23)) == 0 and first.todays_water_by(began.plus(10m)) == 0.8
  expect first.todays_water_by(began.plus(10m - 1ms)) == 0.7
    and first.all_water_by_end_of_day() == 4.8

  next = WateringProgress(field, late, [watering(50)])
  expect next.all_water_by(at(0)) == 0 and next.all_water_by(at(1)) == 3.2
  expect next.todays_water_by(at(1)) == 0
    and next.todays_water_by(at(6)) == 4
    and next.all_water_by_end_of_day() == 7.2
  expect next.overnight_water_after(at(0)) == 3.2
    and next.overnight_water_after(at(1)) == 0
    and first.overnight_water_after(at(0)) == 0
}

test "two dates' largest waterings can run in one day" {
  field = Field { ..maize_field().field, area_m2: 1, efficiency_percent: 100 }
  largest = Watering { ..watering(1_440), time: at(0), liters_per_minute: 100_000 }
  late = [Watering { ..largest, time: at(23) }]
  expect WateringProgress(field, late, [largest]).all_water_by_end_of_day() == 282_000_000
}

import random
import time { TimeOfDay }
import ./samples { day, maize_field, reading, warm, warm_spell, watering }

test "warmth moves the crop on a stage, with deeper roots and more use" {
  days = maize_field().season(warm_spell(5), day(4))
  expect days.map(it => it.stage.name).join(" ") == "seedling seedling seedling leafy leafy"
  expect days.map(it => it.account.closing_mm) == [33.7, 31.2, 28.7, 59, 53]
  expect days[3].degree_days == 30 and days[3].account.root_change_mm == 36.3
}

test "a cold day holds the crop back" {
  var weather = warm_spell(5)
  weather[day(1)] = Weather { ..warm, low_c: 2, high_c: 9 }
  expect maize_field().season(weather, day(4)).find_where(it => it.stage.name == "leafy") == 4
}

test "the field's gauge overrides the farm's rain, and forecast rain isn't counted" {
  var weather = warm_spell(4), planting = maize_field()
  for number in 0..4 {
    weather[day(number)] = Weather {
      ..warm,
      source: if number < 2 { :measured } else { :forecast },
      rain_mm: 7,
    }
  }

  planting.records[day(1)] = DayRecords { rain_mm: 0 }
  planting.records[day(3)] = DayRecords { rain_mm: 1.5 }
  expect planting.season(weather, day(3)).map(it => it.account.rain_mm) == [7, 0, 0, 1.5]
}

test "a watering counts by the pump's flow, the efficiency and the area" {
  var planting = maize_field()
  planting.records[day(0)] = DayRecords { waterings: [watering(101)] }
  expect planting.season(warm_spell(1), day(0))[0].account.watering_mm == 8
}

test "a trusted reading corrects the account, and a distrusted one is only listed" {
  var planting = maize_field()
  planting.field.moisture_at_planting_percent = 26
  planting.records[day(0)] = DayRecords { readings: [reading(6, 21), reading(7, 50)] }
  first = planting.season(warm_spell(1), day(0))[0]

  // 21% is 27.5 mm, which is 10 mm less than the day can explain. Half of that is corrected.
  expect first.account.sensor_correction_mm == -5 and first.account.closing_mm == 32.5
  expect first.readings_used == [reading(6, 21)]
  expect first.readings_distrusted == [Distrusted { reading: reading(7, 50), reason: :jumped }]
}

test "a rise is trusted if that day's rain and watering explain it" {
  rise = each(9, 10)  // 10 mm in 250 mm of soil explains 4 points, and the rules allow 5 more.
  var planting = maize_field()
  readings = [reading(4, 20), reading(9, units.Points(20 + rise))]
  planting.records[day(0)] = DayRecords { readings, rain_mm: 2, waterings: [watering(100)] }
  expect planting.season(warm_spell(1), day(0))[0].readings_distrusted.is_empty() == (rise == 9)
}

test "there's no account before planting, or past a gap in the weather" {
  expect maize_field().season(warm_spell(2), day(-1)) fails NoAccount { reason: :not_planted, .. }
  _ = maize_field().season(warm_spell(2), day(900_000)) catch NoAccount(gap) {
    expect gap == NoAccount { reason: :missing_weather, date: day(2) }
    return
  }

  panic("the gap wasn't noticed")
}

// The verdicts on the first day, once each of these has been sent in turn for 06:00.
fn verdicts_after_sending(values: [units.Points]) -> Text {
  var planting = maize_field(), records = DayRecords {}
  records.add_readings([reading(5, 20)])
  for value in values { records.add_readings([reading(6, value)]) }

  planting.records[day(0)] = records
  first = planting.season(warm_spell(1), day(0))[0]
  doubts = first.readings_distrusted.map(it => ", {it.reading.moisture_percent} {it.reason.name}")
  "{first.readings_used[0].moisture_percent} used" + doubts.join("")
}

test "a reading replaces one for the same time only if it's trusted" {
  expect verdicts_after_sending([24, -999]) == "24.0 used, -999.0 out_of_range"
  expect verdicts_after_sending([-999, 24]) == "24.0 used, -999.0 out_of_range"
  expect verdicts_after_sending([24, 28]) == "24.0 used, 28.0 jumped"

  // 16 is judged against the 20 before it, and not against the mistake that it puts right.
  expect verdicts_after_sending([24, 16]) == "16.0 used, 24.0 replaced"
  expect verdicts_after_sending([24, 16, 24, 24]) == "24.0 used, 16.0 replaced"
}

// The crop uses nothing, and each minute of watering is a tenth of a point. So the true moisture is
// known at any moment, and the rules can allow no jump at all.
test "a probe that's right is always trusted, and corrects nothing, whenever the pump runs" (
  seed: u64,
) {
  var rng = random.new(seed), planting = maize_field()
  planting.soil = Soil { field_capacity_percent: 100, wilting_point_percent: 0 }
  planting.field.moisture_at_planting_percent = 0
  planting.crop.stages = [
    Stage { ..planting.crop.stages[0], water_use_factor: 0, root_depth_mm: 100 },
  ]
  planting.rules = SensorRules {
    min_percent: 0,
    max_percent: 100,
    stuck_readings: 100,
    stuck_within_percent: 0,
    max_jump_percent: 0,
    correction_percent: 100,
  }

  var minutes_ended = List<Duration>()
  for number in 0..4 {
    var records = DayRecords {}
    for _ in 0..rng.below(3) {
      began = TimeOfDay.from_ms_since_midnight(rng.below(86_400_000))
      minutes = rng.between(1, 500)
      records.add_waterings([
        Watering { time: began, minutes, pump: "well", liters_per_minute: 1_250 },
      ])
    }

    for sent in records.waterings {
      began = 24h * number + Duration.from_ms(sent.time.ms_since_midnight())
      for minute in 1..=sent.minutes { minutes_ended.push(began + 1m * minute) }
    }

    for _ in 0..rng.below(3) {
      hour = rng.below(24)
      run = minutes_ended.count(ended => ended <= 24h * number + 1h * hour)
      records.add_readings([reading(hour, units.Points.units(min(run, 1_000)))])
    }

    planting.records[day(number)] = records
  }

  for past in planting.season(warm_spell(4), day(3)) {
    expect past.readings_distrusted.is_empty() and past.account.sensor_correction_mm == 0
  }
}

test "several sensors can see the largest waterings" {
  var planting = maize_field()
  planting.field = farm.Field { ..planting.field, area_m2: 1, efficiency_percent: 100 }
  largest = Watering { ..watering(1_440), liters_per_minute: 100_000 }
  for (number, hour) in [(0, 23), (1, 0)] {
    readings = ["a", "b", "c"].map(sensor => reading(12, 30, sensor))
    waterings = [Watering { ..largest, time: samples.at(hour) }]
    planting.records[day(number)] = DayRecords { readings, waterings }
  }

  expect planting.season(warm_spell(2), day(1)).map(it => it.account.closing_mm) == [50, 50]
}

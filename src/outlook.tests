import ./records { DayRecords }
import ./samples { day, maize_field, reading, warm, warm_spell, watering }
import ./weather { Rain }

// The outlook from day 4, which opens with 59 mm of 100, and whose refill point is 60. `rains` is
// the forecast for that day and the next ones.
fn outlook(rains: [Rain], today: DayRecords = DayRecords {}) -> Outlook {
  forecast = List.filled_by(
    rains.size,
    i => (day(4 + i), Weather { ..warm, source: :forecast, rain_mm: rains[i] }),
  )
  var planting = maize_field(), weather = warm_spell(4)
  planting.records[day(4)] = today
  weather[day(4)] = forecast[0].1
  Outlook(planting, planting.season(weather, day(4))[4], forecast[1..])
}

fn Outlook.wanted_today(self, runs_early: Bool = false) -> Depth? {
  @water_wanted(0, @next_day().account, runs_early)
}

test "a dry field wants filling, less the rain of the next two days" {
  expect outlook([0]).wanted_today() == 41
  expect outlook([0, 5, 10, 20]).wanted_today() == 26
}

test "rain tomorrow doesn't leave the crop short today" {
  expect outlook([0, 90]).wanted_today() == 7
}

test "an empty soil wants the day's use on top of its refill point" {
  var planting = maize_field()
  planting.field.moisture_at_planting_percent = 10
  today = planting.season(warm_spell(1), day(0))[0]
  expect Outlook(planting, today, [(day(1), Weather { ..warm, rain_mm: 90 })]).wanted_today()
    == 27.5
}

test "a field that would end the day at its refill point wants nothing" {
  expect outlook([7]).wanted_today() is none
  expect outlook([6.9]).wanted_today() == 34.1
}

test "a field that isn't due can be filled too, unless the coming rain would fill it" {
  outlooks = [outlook([10]), outlook([10, 4]), outlook([10, 90])]
  expect outlooks.map(it => it.wanted_today(runs_early: true)) == [31, 27, 0]
}

test "today's gauge isn't added to today's forecast" {
  expect outlook([4], DayRecords { rain_mm: 3 }).wanted_today() == 37
  expect outlook([4], DayRecords { rain_mm: 6 }).wanted_today() == 35
}

test "today's watering and sensor correction each count once" {
  expect outlook([0], DayRecords { waterings: [watering(50)] }).wanted_today() == 37
  expect outlook([0], DayRecords { readings: [reading(6, 18.6)] }).wanted_today() == 46
}

test "a forecast that comes true gives the account that was planned" {
  (planting, weather) = (maize_field(), warm_spell(6))
  days = planting.season(weather, day(5))
  var ahead = Outlook(planting, days[0], days[1..].map(it => (it.date, it.weather)))
  for _ in days { _ = ahead.plan_day(0) }

  expect ahead.planned.map(it => it.account) == days.map(it => it.account)
}

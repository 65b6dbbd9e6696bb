import ./records { DayRecords }
import ./samples {
  day, february, listed, maize_field, march, planting_of, warm_spell, watering, well,
}
import ./weather { Rain }

const today = march(1)

// Each field had the given rain yesterday, so it opens today with 59 mm more than that. It holds
// 100 mm, uses 6 mm a day, and is due below 60 mm. The pump puts on 48 mm in its 600 minutes.
fn farm_with(fields: [(Str, Rain)], days_of_weather: Int = 8) -> Farm {
  var plantings = Map<Text, Planting>()
  for (name, rain) in fields {
    var planting = maize_field()
    planting.records[february(28)] = DayRecords { rain_mm: rain }
    plantings[name] = planting
  }

  Farm {
    pumps: Map.of_pairs([("well", well), ("river", well)]),
    plantings,
    weather: warm_spell(days_of_weather),
  }
}

// For early.tests.
pub fn plan_with_no_early_runs(farm: Farm, date: Date) -> Plan { farm.usual_plan(date).0 }

fn Farm.runs(self) -> Text { listed(@advise(today).runs) }

test "fields come in order of urgency, and share their pump" {
  farm = farm_with([("wettest", 40), ("wet", 30), ("later", 20), ("dry", 1), ("driest", 0)])
  expect farm.runs() == "1 driest 512 40.9, 1 dry 88 7.0 short, 2 dry 487 38.9, 4 later 487 38.9"

  fields = farm.advise(today).fields
  expect fields.map(it => it.field).join(" ") == "driest dry later wet wettest"
  expect fields.map(it => it.urgency) == [:today, :today, :soon, :not_due, :not_due]
  expect fields[2].due_on == march(4)  // It closes at 73, 67, 61 and then 55.
}

test "a field that the pump can't reach is still due, and says when it's too dry" {
  farm = farm_with([("c", 0), ("b", 0), ("a", 0)], days_of_weather: 6)
  expect farm.runs() == "1 a 512 40.9, 1 b 88 7.0 short, 2 c 587 46.9, 2 b 13 1.0 short"

  last = farm.advise(today).fields[2]
  expect last.field == "c" and last.urgency == :today and last.too_dry_on == [today]
}

test "once a run is recorded, it isn't advised again and its minutes are gone" {
  var farm = farm_with([("a", 0), ("b", 0)], days_of_weather: 5)
  planting_of(edit farm, "a").records[today] = DayRecords { waterings: [watering(512)] }
  expect farm.runs() == "1 b 88 7.0 short"

  planting_of(edit farm, "a").field.pump = "river"
  expect farm.runs() == "1 b 88 7.0 short"

  planting_of(edit farm, "a").field.planted_on = march(6)
  expect farm.runs() == "1 b 88 7.0 short"

  planting_of(edit farm, "a").records[today] = DayRecords { waterings: [watering(700)] }
  expect farm.runs() == ""
}

test "dated hours take the place of a pump's usual ones, and recorded waterings come off them" {
  var farm = farm_with([("a", 0), ("b", 0)], days_of_weather: 7)
  farm.pump_hours["well"] = Map.of_pairs([(today, 12), (march(2), 0)])
  planting_of(edit farm, "a").records[today] = DayRecords { waterings: [watering(512)] }
  expect farm.runs() == "1 b 208 16.6 short, 3 b 455 36.4"

  days = farm.advise(today).pump_days
  expect days.map(it => "{it.pump} {it.planned_minutes}/{it.available_minutes}").join(", ")
    == "river 0/600, well 208/208, river 0/600, well 0/0, river 0/600, well 455/600"
}

test "a field with no account is named, and the others are still advised" {
  var farm = farm_with([("early", 0), ("fine", 0)])
  planting_of(edit farm, "early").field.planted_on = february(23)
  expect farm.runs() == "1 fine 512 40.9"
  expect farm.advise(today).unadvised
    == [Unadvised { field: "early", reason: :missing_weather, date: february(23) }]
}

test "the plan covers two weeks, or stops at a gap in the forecast" {
  var farm = farm_with([("a", 0)], days_of_weather: 30)
  expect farm.advise(today).planned_through == march(14)
  _ = farm.weather.swap_remove(march(4))
  expect farm.advise(today).planned_through == march(3)
}

test "a stage that may dry out completely is never watered" {
  advice = farm_with([("a", 0)], days_of_weather: 160).advise(day(150))
  expect advice.runs.is_empty() and advice.fields[0].urgency == :not_due
}

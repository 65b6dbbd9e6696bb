import ./records { DayRecords }
import ./samples { day, maize_field, warm_spell, watering }
import ./weather { Rain }

const well = Pump { liters_per_minute: 1_000, hours_per_day: 10 }

// Each field has had the given rain on day 3, so it opens day 4 with 59 mm more than that. It holds
// 100 mm, uses 6 mm a day, and is due below 60 mm. The pump puts on 48 mm in its 600 minutes.
fn farm_with(fields: [(Str, Rain)], days_of_weather: Int = 8) -> Farm {
  var plantings = Map<Text, Planting>()
  for (name, rain) in fields {
    var planting = maize_field()
    planting.records[day(3)] = DayRecords { rain_mm: rain }
    plantings[name] = planting
  }

  Farm {
    pumps: Map.of_pairs([("well", well), ("river", well)]),
    plantings,
    weather: warm_spell(days_of_weather),
  }
}

fn Farm.planting(self, name: Str) -> edit Planting {
  @plantings.get(name) else panic("no such field")
}

// The runs advised on day 4, each as its day, its field and its minutes.
fn Farm.runs(self) -> Text {
  runs = @advise(day(4)).runs
  runs.map(run => "{time.days_between(day(0), run.date)} {run.field} {run.minutes}").join(", ")
}

test "fields come in order of urgency, and share their pump" {
  farm = farm_with([("wettest", 40), ("wet", 30), ("later", 20), ("dry", 1), ("driest", 0)])
  expect farm.runs() == "4 driest 512, 4 dry 88, 5 dry 487, 7 later 487"

  fields = farm.advise(day(4)).fields
  expect fields.map(it => it.field).join(" ") == "driest dry later wet wettest"
  expect fields.map(it => it.urgency) == [:today, :today, :soon, :not_due, :not_due]
  expect fields[2].due_on == day(7)  // It closes at 73, 67, 61 and then 55.
}

test "a field that the pump can't reach is still due, and says when it's too dry" {
  farm = farm_with([("c", 0), ("b", 0), ("a", 0)], days_of_weather: 6)
  expect farm.runs() == "4 a 512, 4 b 88, 5 c 587, 5 b 13"

  last = farm.advise(day(4)).fields[2]
  expect last.field == "c" and last.urgency == :today and last.too_dry_on == [day(4)]
}

test "once a run is recorded, it isn't advised again and its minutes are gone" {
  var farm = farm_with([("a", 0), ("b", 0)], days_of_weather: 5)
  farm.planting("a").records[day(4)] = DayRecords { waterings: [watering(512)] }
  expect farm.runs() == "4 b 88"

  farm.planting("a").field.pump = "river"
  expect farm.runs() == "4 b 88"

  farm.planting("a").field.planted_on = day(9)
  expect farm.runs() == "4 b 88"

  farm.planting("a").records[day(4)] = DayRecords { waterings: [watering(700)] }
  expect farm.runs() == ""
}

test "dated hours take the place of a pump's usual ones, and recorded waterings come off them" {
  var farm = farm_with([("a", 0), ("b", 0)], days_of_weather: 7)
  farm.pump_hours["well"] = Map.of_pairs([(day(4), 12), (day(5), 0)])
  farm.planting("a").records[day(4)] = DayRecords { waterings: [watering(512)] }
  expect farm.runs() == "4 b 208, 6 b 455"

  days = farm.advise(day(4)).pump_days
  expect days.map(it => "{it.pump} {it.planned_minutes}/{it.available_minutes}").join(", ")
    == "river 0/600, well 208/208, river 0/600, well 0/0, river 0/600, well 455/600"
}

test "a field with no account is named, and the others are still advised" {
  var farm = farm_with([("early", 0), ("fine", 0)])
  farm.planting("early").field.planted_on = day(-2)
  expect farm.runs() == "4 fine 512"
  expect farm.advise(day(4)).unadvised
    == [Unadvised { field: "early", reason: :missing_weather, date: day(-2) }]
}

test "the plan covers two weeks, or stops at a gap in the forecast" {
  var farm = farm_with([("a", 0)], days_of_weather: 30)
  expect farm.advise(day(4)).planned_through == day(17)
  _ = farm.weather.swap_remove(day(7))
  expect farm.advise(day(4)).planned_through == day(6)
}

test "a stage that may dry out completely is never watered" {
  advice = farm_with([("a", 0)], days_of_weather: 160).advise(day(150))
  expect advice.runs.is_empty() and advice.fields[0].urgency == :not_due
}

// These tests break each rule in `State.rules` on purpose. The routes never do, so nothing else
// would notice if a rule were weakened or removed.
import time { TimeOfDay }
import ./samples { hectare, loam, maize, standard_rules, watering }
import ./sensors { Reading }
import ./units

const pump = Pump { liters_per_minute: 500, hours_per_day: 8 }

// Why the rules refuse this edit by `user_id`, if they do, starting from a State with Ann's farm.
fn refusal(user_id: Str, role: Int = 0, make_edit: fn(edit State)) -> Text? {
  var before = State {}
  before.soils.put("loam", loam)
  before.crops.put("maize", maize)
  before.sensor_rules.put("standard", standard_rules)
  add_farm(edit before, "ann")
  var after = copy before, tx = saved_state.fake_tx(user_id, Moment.epoch(), role)
  make_edit(edit after)
  saved_state.run_rules(before, after, edit tx)
  tx.broken_rule.map(broken => Text(broken.text()))
}

fn is_allowed(user_id: Str, role: Int = 0, make_edit: fn(edit State)) -> Bool {
  refusal(user_id, role, make_edit) is none
}

fn add_pump(edit state: State, grower: Str, number: Int) {
  state.pumps.put((grower, "{number}"), Private(grower, pump))
}

fn add_hours(edit state: State, grower: Str, day: Int, pump_name: Str = "0") {
  hours: HoursPerDay = 2.5
  state.pump_hours.put((grower, pump_name, Date.from_day_number(day)), Private(grower, hours))
}

fn add_field(edit state: State, grower: Str, number: Int, pump_name: units.Name = "0") {
  field = Field { ..hectare, pump: pump_name }
  state.fields.put((grower, "{number}"), Private(grower, field))
}

fn add_weather(edit state: State, grower: Str, day: Int) {
  mild = Weather { source: :measured, low_c: 10, high_c: 20, et0_mm: 3, rain_mm: 0 }
  state.weather.put((grower, Date.from_day_number(day)), Private(grower, mild))
}

fn add_records(edit state: State, grower: Str, day: Int, readings: Size = 0) {
  time = TimeOfDay.from_ms_since_midnight(0)
  records = DayRecords {
    readings: List.filled(readings, Reading { sensor: "a", time, moisture_percent: 20 }),
  }

  state.records.put((grower, "0", Date.from_day_number(day)), Private(grower, records))
}

fn add_deleted_watering(edit state: State, grower: Str, day: Int) {
  key = deleted.key(grower, Date.from_day_number(day), "gone", watering(1).time)
  state.deleted_waterings.put(key, Private(grower, watering(1)))
}

// Gives the grower one row in each of their tables.
fn add_farm(edit state: State, grower: Str) {
  add_pump(edit state, grower, 0)
  add_hours(edit state, grower, 0)
  add_field(edit state, grower, 0)
  add_weather(edit state, grower, 0)
  add_records(edit state, grower, 0)
  add_deleted_watering(edit state, grower, 0)
}

test "only agronomists change the tables" {
  role = each(0..3)
  expect is_allowed("bo", role, state => state.soils.put("new", loam)) == (role > 0)
  expect is_allowed("bo", role, state => state.crops.put("new", maize)) == (role > 0)
  expect is_allowed("bo", role, state => state.sensor_rules.put("new", standard_rules))
    == (role > 0)
}

test "a grower can change only their own farm" {
  expect is_allowed("bo", state => add_farm(edit state, "bo"))
  expect not is_allowed("bo", state => state.pumps.remove(("ann", "0")))
  expect not is_allowed("bo", state => state.fields.remove(("ann", "0")))
  expect not is_allowed("bo", state => add_pump(edit state, "ann", 1))
  expect not is_allowed("bo", state => add_hours(edit state, "ann", 1))
  expect not is_allowed("bo", state => add_weather(edit state, "ann", 1))
  expect not is_allowed("bo", state => add_records(edit state, "ann", 1))
  expect not is_allowed("bo", state => add_deleted_watering(edit state, "ann", 1))
  expect not is_allowed("bo", state => state.pumps.put(("bo", "0"), Private("ann", pump)))
}

test "whatever a field names exists" {
  expect not is_allowed("ann", state => add_field(edit state, "ann", 1, pump_name: "other"))
  expect not is_allowed("ann", state => {
    state.pumps.remove(("ann", "0"))
    _ = state.pump_hours.remove_range(:under("ann"))
  })

  expect not is_allowed("ida", 1, state => state.soils.remove("loam"))
  expect not is_allowed("ida", 1, state => state.crops.remove("maize"))
  expect not is_allowed("ida", 1, state => state.sensor_rules.remove("standard"))
}

test "a grower has at most 200 pumps and 200 fields" {
  expect is_allowed("ann", state => for i in 1..200 { add_field(edit state, "ann", i) })
  expect not is_allowed("ann", state => for i in 1..201 { add_field(edit state, "ann", i) })
  expect is_allowed("ann", state => for i in 1..200 { add_pump(edit state, "ann", i) })
  expect not is_allowed("ann", state => for i in 1..201 { add_pump(edit state, "ann", i) })
}

test "a grower has at most 10,000 days of dated hours, over all of their pumps" {
  more = each(9_999, 10_000)
  is_saved = is_allowed("ann", state => {
    add_pump(edit state, "ann", 1)
    for i in 0..more { add_hours(edit state, "ann", i, pump_name: "1") }
  })

  expect is_saved == (more < 10_000)
}

test "a grower has at most 3,660 days of weather" {
  expect is_allowed("ann", state => for i in 1..3_660 { add_weather(edit state, "ann", i) })
  expect not is_allowed("ann", state => for i in 1..3_661 { add_weather(edit state, "ann", i) })
}

test "a grower has at most 500,000 readings, and records on 75,000 field days" {
  expect is_allowed("ann", state => for i in 1..75_000 { add_records(edit state, "ann", i) })
  expect not is_allowed("ann", state => for i in 1..75_001 { add_records(edit state, "ann", i) })
  expect is_allowed("ann", state => add_records(edit state, "ann", 1, readings: 500_000))
  expect not is_allowed("ann", state => add_records(edit state, "ann", 1, readings: 500_001))
}

test "readings and waterings never use up each other's quota" {
  (readings, waterings) = (each(1, 500_000, 500_001), each(1, 500_000, 500_001))
  is_saved = is_allowed("ann", state => {
    add_records(edit state, "ann", 0, readings)
    for i, chunk in List.filled(waterings, watering(1)).chunks(1_000).list() {
      day = DayRecords { waterings: chunk }
      state.records.put(("ann", "0", Date.from_day_number(i + 1)), Private("ann", day))
    }
  })

  expect is_saved == (readings <= 500_000 and waterings <= 500_000)
}

test "a grower has at most 10,000 deleted waterings" {
  expect is_allowed(
    "ann",
    state => for i in 1..10_000 { add_deleted_watering(edit state, "ann", i) },
  )
  expect not is_allowed(
    "ann",
    state => for i in 1..10_001 { add_deleted_watering(edit state, "ann", i) },
  )
}

// Ann already has one of each, so `quota` more are too many.
fn expect_message_gives(quota: Int, of_what: Str, add_one: fn(edit State, Int)) {
  message = refusal("ann", state => for i in 1..=quota { add_one(edit state, i) })
  expect message is some(text) and text.contains(" {quota.with_commas()} {of_what}")
}

test "each quota's message gives its number" {
  expect_message_gives(quotas.max_pumps, "pumps", (state, i) => add_pump(edit state, "ann", i))
  expect_message_gives(quotas.max_fields, "fields", (state, i) => add_field(edit state, "ann", i))
  expect_message_gives(quotas.max_dated_hours, "days of dated pump hours", (state, i) => {
    add_hours(edit state, "ann", i)
  })

  expect_message_gives(quotas.max_weather_days, "days of weather", (state, i) => {
    add_weather(edit state, "ann", i)
  })

  expect_message_gives(quotas.max_field_days, "field days", (state, i) => {
    add_records(edit state, "ann", i)
  })

  expect_message_gives(quotas.max_deleted_waterings, "waterings from", (state, i) => {
    add_deleted_watering(edit state, "ann", i)
  })

  message = refusal("ann", state => add_records(edit state, "ann", 1, quotas.max_readings + 1))
  (readings, waterings) = (quotas.max_readings.with_commas(), quotas.max_waterings.with_commas())
  expect message is some(text) and text.contains(" {readings} readings and {waterings} waterings")
}

test "deleting records gives a pump none of today's time back" {
  // The next day, which a watering may run on into, ends everywhere after 60 hours.
  (sets_aside, hours) = (each(true, false), each(0, 35, 36, 59, 60))
  date = Date.from_day_number(0)
  var before = State {}, tx = saved_state.fake_tx("ann", Moment.epoch() + 1h * hours)
  add_farm(edit before, "ann")
  before.records.put(("ann", "0", date), Private("ann", DayRecords { waterings: [watering(9)] }))

  var after = copy before
  if sets_aside { deleted.set_aside(edit after, tx, "0", date, date) }
  after.records.remove(("ann", "0", date))
  saved_state.run_rules(before, after, edit tx)
  expect (tx.broken_rule is none) == (sets_aside or hours == 60)
}

test "the oldest deleted watering makes way for a new one, but only if the next day is over" {
  hours = each(35, 36, 59, 60)
  date = Date.from_day_number(0)
  var state = State {}, tx = saved_state.fake_tx("ann", Moment.epoch() + 1h * hours)
  for i in 1..=10_000 { add_deleted_watering(edit state, "ann", i) }
  state.records.put(("ann", "0", date), Private("ann", DayRecords { waterings: [watering(9)] }))

  deleted.set_aside(edit state, tx, "0", date, date)
  expect state.deleted_waterings.count_under(("ann", date)) == if hours < 60 { 1 } else { 0 }
  expect state.deleted_waterings.size() == if hours < 60 { 10_001 } else { 10_000 }
}

test "records belong to a field" {
  expect not is_allowed("bo", state => add_records(edit state, "bo", 0))
  expect not is_allowed("ann", state => state.fields.remove(("ann", "0")))
}

test "dated hours belong to a pump" {
  expect not is_allowed("ann", state => add_hours(edit state, "ann", 0, pump_name: "other"))

  removes_hours = each(true, false)
  is_saved = is_allowed("ann", state => {
    state.fields.remove(("ann", "0"))
    _ = state.records.remove_range(:under("ann"))
    state.pumps.remove(("ann", "0"))
    if removes_hours { _ = state.pump_hours.remove_range(:under("ann")) }
  })

  expect is_saved == removes_hours
}

test "a removed member's farm is deleted, and nobody else's is" {
  var state = State {}, tx = saved_state.fake_tx("ann", Moment.epoch())
  for grower in ["ann", "bo"] { add_farm(edit state, grower) }
  state.remove_member(edit tx, "ann")
  expect state.pumps.all().keys() == [("bo", "0")]
  expect state.fields.all().keys() == [("bo", "0")]
  expect state.pump_hours.size() == 1 and state.pump_hours.count_under("bo") == 1
  expect state.weather.size() == 1 and state.weather.count_under("bo") == 1
  expect state.records.size() == 1 and state.records.count_under("bo") == 1
  expect state.deleted_waterings.size() == 1 and state.deleted_waterings.count_under("bo") == 1
}

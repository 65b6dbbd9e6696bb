// What the scenes share. A scene runs the real server on a simulated network, disk and clock, and
// begins on 2027-03-01, just after 09:00 UTC.
import json { Json }
import time { Date }
import server/scenarios { TestClient, anonymous, as_user }
import /src/advice { Advice }
import /src/crops { Crop }
import /src/farm { Field, HoursPerDay, Pump }
import /src/samples { grass, hectare, june, loam, maize, march, standard_rules, well }
import /src/season { Day }
import /src/sensors { SensorRules }
import /src/units { Celsius, Moisture, Percent, Points }
import /src/weather { Rain, Source }

pub const today = march(1)

pub fn sign_up(name: Str) -> TestClient {
  as_user(name).with_login(anonymous().post("/join", "name={name}&password={name}+password", :form))
}

pub fn log_in(name: Str) -> TestClient {
  as_user(name)
    .with_login(anonymous().post("/login", "name={name}&password={name}+password", :form))
}

// What a new grower starts with. By default, that's the sample maize field and no weather.
pub data Setup {
  crop: Crop = maize,  // It's saved under the name that the field gives.
  correction_percent: Percent = standard_rules.correction_percent,
  pump: Pump = well,
  field: Field = hectare,
  field_names: List<Text> = ["north"],  // Each of these is a copy of `field`.
  first_week: Source? = none,           // How a warm, dry week from planting is sent, if it is.
}

// Grass that's planted on June 1 with 90 mm of a possible 100.
pub const june_farm = Setup {
  crop: grass,
  field: Field { ..hectare, crop: "grass", planted_on: june(1), moisture_at_planting_percent: 28 },
  first_week: :measured,
}

// Its pump has all day, its readings have full weight, and its week is only forecast.
pub const all_day_farm = Setup {
  ..june_farm,
  correction_percent: 100,
  pump: Pump { ..well, hours_per_day: 24 },
  first_week: :forecast,
}

pub fn Setup.planted_at(take self, moisture: Moisture) -> Setup {
  @field.moisture_at_planting_percent = moisture
  self
}

// Has the admin fill in the tables, and signs up a grower whose pump is named "well".
pub fn new_grower(name: Str, setup: Setup = Setup {}) -> TestClient {
  (admin, grower) = (log_in("admin"), sign_up(name))
  rules = SensorRules { ..standard_rules, correction_percent: setup.correction_percent }
  save(admin, "/soils/loam", loam)
  save(admin, "/crops/{setup.field.crop}", setup.crop)
  save(admin, "/sensor-rules/standard", rules)
  save_pump(grower, "well", setup.pump)
  for field in setup.field_names { save(grower, "/fields/{field}", setup.field) }

  if setup.first_week is some(source) {
    path = if source is :measured { "/weather" } else { "/forecast" }
    send(grower, path, warm_days(setup.field.planted_on, 7))
  }

  grower
}

// These three expect the request to succeed.
pub fn save<T: Json>(client: TestClient, path: Str, row: T) {
  expect client.put(path, json.encode(row)).status() == 200
}

// A step of 1 is left out. If its set-up sends a step, the access test can't try this route.
pub fn save_pump(grower: TestClient, name: Str, pump: Pump) {
  var sent = json.object()
    .put("liters_per_minute", pump.liters_per_minute)
    .put("hours_per_day", pump.hours_per_day)
    .put("water_early", pump.water_early)
  if pump.step_minutes > 1 { sent = sent.put("step_minutes", pump.step_minutes) }
  expect grower.put("/pumps/{name}", sent.finish()).status() == 200
}

pub fn send(grower: TestClient, path: Str, batch: Str) {
  expect grower.post(path, batch).status() == 204
}

// The body of a POST, from the JSON of each record.
pub fn batch_of(kind: Str, records: [Text]) -> Text {
  json.object().raw_list(kind, records).finish()
}

pub fn dated(date: Date) -> json.Writer { json.object().put("date", date) }

// Each day is like `samples.warm`, apart from what's given.
pub fn warm_days(first: Date, count: Int, rain_mm: Rain = 0, low_c: Celsius = 15) -> Text {
  days = List.filled_by(count, i => {
    day = dated(first.plus_days(i) else panic("that's a date"))
    day.put("low_c", low_c).put("high_c", 25).put("et0_mm", 5).put("rain_mm", rain_mm).finish()
  })

  batch_of("days", days)
}

pub fn one_reading(date: Date, at: Str, moisture: Points, sensor: Str = "probe") -> Text {
  reading = dated(date).text("time", at).text("sensor", sensor).put("moisture_percent", moisture)
  batch_of("readings", [reading.finish()])
}

pub fn one_rainfall(date: Date, rain_mm: Rain) -> Text {
  batch_of("rainfall", [dated(date).put("rain_mm", rain_mm).finish()])
}

pub fn one_watering(date: Date, at: Str, minutes: Int) -> Text {
  batch_of("waterings", [dated(date).text("time", at).put("minutes", minutes).finish()])
}

pub fn dated_hours(days: [(Date, HoursPerDay)]) -> Text {
  batch_of("days", days.map(((date, hours)) => dated(date).put("hours", hours).finish()))
}

pub const stopped_june_3_to_5 = dated_hours([(june(3), 0), (june(4), 0), (june(5), 0)])

// These three send one record, which is for the field "north" unless another is named.
pub fn send_reading(
  grower: TestClient,
  date: Date,
  at: Str,
  moisture: Points,
  sensor: Str = "probe",
) {
  send(grower, "/fields/north/readings", one_reading(date, at, moisture, sensor))
}

pub fn send_rainfall(grower: TestClient, date: Date, rain_mm: Rain, field: Str = "north") {
  send(grower, "/fields/{field}/rainfall", one_rainfall(date, rain_mm))
}

pub fn send_watering(grower: TestClient, date: Date, at: Str, minutes: Int, field: Str = "north") {
  send(grower, "/fields/{field}/waterings", one_watering(date, at, minutes))
}

pub fn advice_on(grower: TestClient, date: Date) -> Advice {
  json.decode<Advice>(grower.get("/advice?date={date}").body)
}

pub fn runs_advised(grower: TestClient, date: Date) -> Text {
  samples.listed(advice_on(grower, date).runs)
}

data AccountReply is Json { days: List<Day> }

// North's account for June 1 to 7.
pub fn june_account(grower: TestClient) -> List<Day> {
  json.decode<AccountReply>(grower.get("/fields/north/account?date=2026-06-07").body).days
}

// The verdicts on that week's readings, in order of date.
pub fn june_verdicts(grower: TestClient) -> Text {
  june_account(grower)
    .flat_map(past => {
      past.readings_used.map(_ => "ok") + past.readings_distrusted.map(it => it.reason.name)
    })
    .join(" ")
}

// Sends a grower's generated requests to the server, and notes what each should do to their
// History.
import json
import random { Rng }
import time { Date }
import server/scenarios { TestClient, kill, start }
import ./farm { Field, Pump }
import ./histories { FieldHistory, History }
import ./plain_account { waterings_on }
import ./records { DayRecords, Watering }
import ./samples { day }
import ./units { Mm, Name }
import ./weather { Rain }

// A scene begins four days after the samples' planting.
const today = 4

data Deleted { field: Text, date: Date, watering: Watering }

pub type Grower { client: TestClient, pub readonly history: History, deleted: List<Deleted> = [] }

// Sets up a farm's tables, pumps and fields, but sends none of its records.
pub fn Grower.new(take client: TestClient, admin: TestClient, edit rng: Rng) -> Grower {
  drawn = histories.ordinary(rng.next()).history()
  var grower = Grower {
    client,
    history: History { today: day(today), pumps: Map(), weather: Map(), fields: [] },
  }

  for name, _ in drawn.pumps { grower.save_pump(name, edit rng) }
  for number in 0..today + 4 { grower.send_weather(number, edit rng) }

  for FieldHistory { field, soil, crop, rules, .. } in drawn.fields[..3] {
    name: Name = "n" + "o".repeat(grower.history.fields.size)  // Each is the start of the next.
    expect admin.put("/soils/{name}", json.encode(soil)).status() == 200
    expect admin.put("/crops/{name}", json.encode(crop)).status() == 200
    expect admin.put("/sensor-rules/{name}", json.encode(rules)).status() == 200

    named = Field { ..field, soil: name, crop: name, sensor_rules: name, area_m2: 30_000 }
    grower.history.fields.push(FieldHistory { name, field: named, soil, crop, rules })
    grower.save_field(grower.history.fields.size - 1, edit rng)
  }

  grower
}

pub fn Grower.act(edit self, edit rng: Rng) {
  at = rng.below(@history.fields.size)
  number = min(rng.below(today + 4), today)  // Half are about today.
  match rng.below(21) {
    0..=4 => @send_readings(at, day(number), edit rng)
    5..=8 => @send_watering(at, day(number), edit rng)
    9 => @send_gauge(at, day(number), Mm.units(rng.below(100)))
    10 => @send_weather(rng.below(today + 6), edit rng)
    11 => @save_field(at, edit rng)
    12 => @save_pump(@history.fields[at].field.pump, edit rng)
    13 => @delete_records(at, day(number - rng.below(2)), day(number))
    14 => @delete_field(at, edit rng)
    15 | 16 => @delete_readings(at, day(number - rng.between(-1, 3)), day(number), edit rng)
    17 | 18 => @send_hours(@history.fields[at].field.pump, edit rng)
    19 => @delete_hours(@history.fields[at].field.pump, day(number), day(today + rng.below(3)))
    else => {
      kill()
      start([])
    }
  }

  @history.deleted_waterings.clear()
  for it in @deleted {
    @history.deleted_waterings.get_or_insert(it.date, []).push(it.watering)
  }
}

// Each field should list just what its history would save, and no day that has nothing.
pub fn Grower.expect_records_of_history(self) {
  for field in @history.fields {
    var expected = field.planting().records
    expected.retain((_, it) => it.readings.size + it.waterings.size > 0 or it.rain_mm is not none)
    listed = @client.get("/fields/{field.name}/records")
    expect json.decode<Map<Date, DayRecords>>(listed.body) == expected
  }
}

fn Grower.save_pump(edit self, name: Str, edit rng: Rng) {
  pump = histories.draw_pump(edit rng)
  expect @client.put("/pumps/{name}", json.encode(pump)).status() == 200
  @history.pumps[name] = pump
}

fn Grower.send_hours(edit self, pump: Str, edit rng: Rng) {
  var batch = List<Text>()
  for _ in 0..rng.between(1, 4) {
    (date, hours) = (day(today + rng.between(-1, 3)), histories.draw_hours(edit rng))
    @history.pump_hours[(pump, date)] = hours
    batch.push(json.object().put("date", date).put("hours", hours).finish())
  }

  @send("/pumps/{pump}/hours", "days", batch)
}

fn Grower.delete_hours(edit self, pump: Str, first: Date, last: Date) {
  expect @client.delete("/pumps/{pump}/hours?from={first}&to={last}").status() == 204
  @history.pump_hours.retain((key, _) => not (key.0 == pump and first <= key.1 <= last))
}

fn Grower.save_field(edit self, at: Int, edit rng: Rng) {
  edit saved = @history.fields[at]
  saved.field.pump = if rng.below(4) == 0 { "river" } else { "well" }
  saved.field.planted_on = day(rng.below(today + 2))
  expect @client.put("/fields/{saved.name}", json.encode(saved.field)).status() == 200
}

fn Grower.send_weather(edit self, number: Int, edit rng: Rng) {
  (date, is_measured) = (day(number), number <= today and rng.below(3) > 0)
  sky = histories.draw_weather(edit rng, is_measured)
  sent = json.object()
    .put("date", date)
    .put("low_c", sky.low_c)
    .put("high_c", sky.high_c)
    .put("et0_mm", sky.et0_mm)
    .put("rain_mm", sky.rain_mm)
  @send(if is_measured { "/weather" } else { "/forecast" }, "days", [sent.finish()])
  if is_measured or @history.weather.get(date)?.source != :measured { @history.weather[date] = sky }
}

fn Grower.send(self, path: Str, key: Str, batch: [Text]) {
  expect @client.post(path, `{"` + key + `":[` + batch.join(",") + "]}").status() == 204
}

fn Grower.send_readings(edit self, at: Int, date: Date, edit rng: Rng) {
  var batch = List<Text>()
  for _ in 0..rng.between(1, 4) {
    reading = histories.draw_reading(edit rng)
    @history.fields[at].readings.push((date, reading))
    batch.push(
      json.object()
        .put("date", date)
        .put("time", reading.time)
        .put("sensor", reading.sensor)
        .put("moisture_percent", reading.moisture_percent)
        .finish()
    )
  }

  @send("/fields/{@history.fields[at].name}/readings", "readings", batch)
}

fn Grower.send_gauge(edit self, at: Int, date: Date, rain: Rain) {
  @history.fields[at].gauges.push((date, rain))
  sent = json.object().put("date", date).put("rain_mm", rain)
  @send("/fields/{@history.fields[at].name}/rainfall", "rainfall", [sent.finish()])
}

fn Grower.send_watering(edit self, at: Int, date: Date, edit rng: Rng) {
  (name, pump) = (@history.fields[at].name, @history.fields[at].field.pump)
  Pump { liters_per_minute, .. } = @history.pumps.get(pump) else panic("a field's pump exists")
  watering = Watering { ..histories.draw_watering(edit rng), pump, liters_per_minute }
  @history.fields[at].waterings.push((date, watering))
  @deleted.retain(it => it.field != name or it.date != date or it.watering.time != watering.time)

  sent = json.object().put("date", date).put("time", watering.time).put("minutes", watering.minutes)
  @send("/fields/{name}/waterings", "waterings", [sent.finish()])
}

fn Grower.delete_records(edit self, at: Int, first: Date, last: Date) {
  path = "/fields/{@history.fields[at].name}/records?from={first}&to={last}"
  expect @client.delete(path).status() == 204
  @forget(at, first, last)
}

// They're dropped from the history, as if they had never been sent.
fn Grower.delete_readings(edit self, at: Int, first: Date, last: Date, edit rng: Rng) {
  edit field = @history.fields[at]
  (sensor, deletes_all) = (histories.draw_reading(edit rng).sensor, rng.below(3) == 0)
  var path = "/fields/{field.name}/readings?from={first}&to={last}"
  if not deletes_all { path += "&sensor={sensor.percent_encode()}" }

  expect @client.delete(path).status() == 204
  field.readings.retain(((date, reading)) => {
    not (first <= date <= last and (deletes_all or reading.sensor == sensor))
  })
}

// The field is then made again, with no records.
fn Grower.delete_field(edit self, at: Int, edit rng: Rng) {
  expect @client.delete("/fields/{@history.fields[at].name}").status() == 204
  @forget(at, day(-1), day(today))
  @save_field(at, edit rng)
}

fn Grower.forget(edit self, at: Int, first: Date, last: Date) {
  edit field = @history.fields[at]
  for number in first.day_number()..=last.day_number() {
    date = Date.from_day_number(number)
    for watering in waterings_on(field, date) {
      @deleted.push(Deleted { field: field.name, date, watering })
    }
  }

  field.readings.retain(it => not (first <= it.0 <= last))
  field.gauges.retain(it => not (first <= it.0 <= last))
  field.waterings.retain(it => not (first <= it.0 <= last))
}

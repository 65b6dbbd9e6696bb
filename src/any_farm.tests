// Tests the rules in NOTES.md on generated farms, from the records all the way to the advice. The
// expectations are worked out from the inputs and the advice, without the code's own helpers.
import random
import time
import ./advice { Advice, Farm }
import ./farm { Efficiency, Field, HoursPerDay, LitersPerMinute, Pump }
import ./records { DayRecords, Watering }
import ./samples { at, day, maize_field, reading, warm }
import ./season { Day, Planting }
import ./soils { Soil }
import ./units { Mm, Moisture, Points }
import ./weather { Weather }

const today = 5
const areas_m2 = [1, 37, 900, 10_000, 250_000, 100_000_000]
const pump_names: List<Text> = ["well", "river"]

data FieldSketch { soil: Soil, efficiency: Efficiency, moisture: Moisture }

// The seed draws the weather and the records.
data Sketch { seed: u64, well: Pump, river: Pump, fields: [FieldSketch; 4] }

fn Sketch.farm(self) -> Farm {
  var rng = random.new(@seed)
  var weather = Map<time.Date, Weather>()
  var plantings = Map<Text, Planting>()
  for number in 0..=today + 8 {
    weather[day(number)] = Weather {
      ..warm,
      source: if number < today { :measured } else { :forecast },
      et0_mm: Mm.units(rng.below(120)),
      rain_mm: Mm.units(if rng.below(5) == 0 { rng.below(400) } else { 0 }),
    }
  }

  for number, sketch in @fields { plantings["field {number}"] = sketch.planting(edit rng) }

  Farm { pumps: Map.of_pairs([("well", @well), ("river", @river)]), plantings, weather }
}

fn FieldSketch.planting(self, edit rng: random.Rng) -> Planting {
  var planting = Planting { ..maize_field(), soil: @soil }
  planting.field = Field {
    ..planting.field,
    area_m2: areas_m2[rng.below(areas_m2.size)],
    pump: pump_names[rng.below(2)],
    efficiency_percent: @efficiency,
    planted_on: day(rng.below(today + 1)),
    moisture_at_planting_percent: @moisture,
  }

  for number in 0..=today { planting.records[day(number)] = draw_records(edit rng) }

  planting
}

// These few values often stick, jump or leave the range.
const moistures: List<Points> = [-999, 9, 18, 20, 20, 20.1, 24, 41]

fn draw_records(edit rng: random.Rng) -> DayRecords {
  var records = DayRecords {}
  for hour in 0..rng.below(6) {
    moisture = moistures[rng.below(moistures.size)]
    records.readings.push(reading(hour, moisture, "sensor {rng.below(2)}"))
  }

  if rng.below(5) == 0 { records.rain_mm = Mm.units(rng.below(200)) }
  if rng.below(4) == 0 {
    pump = pump_names[rng.below(2)]
    records.waterings = [
      Watering { time: at(5), minutes: rng.below(300), pump, liters_per_minute: 50 },
    ]
  }

  records
}

test "every day balances, and opens with what the last one closed with" (sketch: Sketch) {
  for field in sketch.farm().advise(day(today)).fields {
    for entries in [
      field.evidence.recent_days.map(it => it.account),
      field.outlook.map(it => it.account),
    ] {
      var water: Mm = entries[0].opening_mm
      for entry in entries {
        expect entry.opening_mm == water
        water += entry.root_change_mm + entry.sensor_correction_mm + entry.rain_mm
        water += entry.watering_mm - entry.crop_use_mm - entry.drainage_mm
        expect entry.closing_mm == water
      }
    }
  }
}

fn without_distrusted(take advice: Advice) -> Advice {
  for edit field in advice.fields {
    for edit past in field.evidence.recent_days { past.readings_distrusted.clear() }
  }

  advice
}

test "the advice is the same with all or any of the distrusted readings left out" (
  sketch: Sketch,
  leaves_out_all: Bool,
) {
  farm = sketch.farm()
  var cleaned = copy farm, rng = random.new(sketch.seed)
  for name, planting in farm.plantings {
    for past in planting.season(farm.weather, day(today)) {
      edit field = cleaned.plantings.get(name) else panic("it's a copy")
      edit records = field.records.get(past.date) else panic("every day has records")
      for distrusted in past.readings_distrusted {
        if leaves_out_all or rng.below(2) == 0 {
          records.readings.retain(it => it != distrusted.reading)
        }
      }
    }
  }

  expect without_distrusted(cleaned.advise(day(today)))
    == without_distrusted(farm.advise(day(today)))
}

// The water that one minute puts on a field's roots, in hundredths of a liter.
fn per_minute(farm: Farm, field: Field) -> Int {
  pump = farm.pumps.get(field.pump) else panic("a field's pump exists")
  pump.liters_per_minute * field.efficiency_percent
}

// The room in a field's soil before its run on the day that's `ahead` of today, in the same unit.
fn room(field: advice.FieldAdvice, ahead: Int) -> Int {
  entry = field.outlook[ahead].account
  so_far = field.evidence.recent_days.last() else panic("the evidence ends with today")
  held = entry.opening_mm
    + entry.root_change_mm
    + entry.rain_mm
    + if ahead == 0 { so_far.account.watering_mm } else { 0 }
  (entry.capacity_mm - held).units * field.evidence.field.area_m2 * 10
}

test "no field is given more than its soil has room for" (sketch: Sketch) {
  farm = sketch.farm()
  advice = farm.advise(day(today))
  for field in advice.fields {
    for ahead, planned in field.outlook {
      minutes = advice.runs
        .filter(run => run.field == field.field and run.date == planned.date)
        .sum(run => run.minutes)
      expect minutes * per_minute(farm, field.evidence.field) <= max(room(field, ahead), 0)
    }
  }
}

// What's left of a pump's day after its recorded waterings and its advised runs.
fn minutes_left(farm: Farm, advice: Advice, name: Str, date: time.Date) -> Int {
  pump = farm.pumps.get(name) else panic("a field's pump exists")
  recorded = farm.plantings.values()
    .flat_map(planting => planting.records.get(date)?.waterings else [])
    .sum(watering => if watering.pump == name { watering.minutes } else { 0 })
  advised =
    advice.runs.sum(run => if run.pump == name and run.date == date { run.minutes } else { 0 })
  max((pump.hours_per_day * 60).to_int(:down) - recorded, 0) - advised
}

test "no pump is asked for more than its hours" (sketch: Sketch) {
  farm = sketch.farm()
  advice = farm.advise(day(today))
  for run in advice.runs { expect minutes_left(farm, advice, run.pump, run.date) >= 0 }
}

test "a field is left too dry only if its pump has no time or its soil has no room" (
  sketch: Sketch,
) {
  farm = sketch.farm()
  advice = farm.advise(day(today))
  for field in advice.fields {
    for date in field.too_dry_on {
      minutes = advice.runs
        .filter(run => run.field == field.field and run.date == date)
        .sum(run => run.minutes)
      one_more = (minutes + 1) * per_minute(farm, field.evidence.field)
      expect minutes_left(farm, advice, field.evidence.field.pump, date) == 0
        or one_more > room(field, time.days_between(day(today), date))
    }
  }
}

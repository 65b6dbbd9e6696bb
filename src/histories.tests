// All that a grower has sent, in the order that it was sent, and generated farms of that kind.
import random { Rng }
import time { Date, TimeOfDay }
import ./advice { Farm }
import ./crops { Crop, Stage }
import ./farm { Efficiency, Field, HoursPerDay, Pump, StepMinutes }
import ./records { DayRecords, Watering }
import ./samples { at, day, maize_field, reading }
import ./season { Planting }
import ./sensors { Reading, SensorRules }
import ./soils { Soil }
import ./units { Degrees, Mm, Moisture, Points }
import ./weather { Rain, Weather }

pub data FieldHistory {
  name: Text,
  field: Field,
  soil: Soil,
  crop: Crop,
  rules: SensorRules,
  readings: List<(Date, Reading)> = [],
  gauges: List<(Date, Rain)> = [],
  waterings: List<(Date, Watering)> = [],
}

pub data History {
  today: Date,
  pumps: Map<Text, Pump>,
  pump_hours: Map<(Text, Date), HoursPerDay> = Map(),
  weather: Map<Date, Weather>,
  fields: List<FieldHistory>,
  deleted_waterings: Map<Date, List<Watering>> = Map(),
}

// Saves the records one at a time, with the functions that the routes use.
pub fn FieldHistory.planting(self) -> Planting {
  var records = Map<Date, DayRecords>()
  for (date, sent) in @readings {
    records.get_or_insert(date, DayRecords {}).add_readings([sent])
  }

  for (date, sent) in @waterings {
    records.get_or_insert(date, DayRecords {}).add_waterings([sent])
  }

  for (date, rain) in @gauges { records.get_or_insert(date, DayRecords {}).rain_mm = rain }

  Planting { field: @field, soil: @soil, crop: @crop, rules: @rules, records }
}

pub fn History.farm(self) -> Farm {
  var plantings = Map<Text, Planting>()
  for field in @fields { plantings[field.name] = field.planting() }

  var pump_hours = Map<Text, Map<Date, HoursPerDay>>()
  for (pump, date), hours in @pump_hours { pump_hours.get_or_insert(pump, Map())[date] = hours }

  Farm {
    pumps: @pumps,
    pump_hours,
    plantings,
    weather: @weather,
    deleted_waterings: @deleted_waterings,
  }
}

pub data FieldSketch { soil: Soil, rules: SensorRules, efficiency: Efficiency, moisture: Moisture }

// Stet draws the pumps and the fields, which lean toward their types' limits. The seed draws the
// rest.
pub data Sketch { seed: u64, well: Pump, river: Pump, fields: [FieldSketch; 4] }

// A sketch with everyday values, whose fields are likelier to compete for their pumps.
pub fn ordinary(seed: u64) -> Sketch {
  var rng = random.new(~seed)
  Sketch {
    seed,
    well: draw_pump(edit rng),
    river: draw_pump(edit rng),
    fields: [
      draw_field(edit rng),
      draw_field(edit rng),
      draw_field(edit rng),
      draw_field(edit rng),
    ],
  }
}

// A test that calls this runs on the sketch that it was given, on an ordinary one and on a crowded
// farm.
pub fn each_kind(sketch: Sketch) -> History {
  match each(0..3) {
    0 => sketch.history()
    1 => ordinary(sketch.seed).history()
    else => crowded(sketch.seed)
  }
}

pub fn draw_pump(edit rng: Rng) -> Pump {
  Pump {
    liters_per_minute: rng.between(100, 3_000),
    hours_per_day: HoursPerDay.units(rng.between(0, 240)),
    water_early: rng.below(3) > 0,
    step_minutes: draw_step(edit rng),
  }
}

// A third of these are 1. Most of the others don't divide a pump's hours.
fn draw_step(edit rng: Rng) -> StepMinutes {
  match rng.below(3) {
    0 => 1
    1 => rng.between(2, 20)
    else => rng.between(2, 120)
  }
}

// Half of these stop the pump.
pub fn draw_hours(edit rng: Rng) -> HoursPerDay {
  HoursPerDay.units(max(rng.between(-240, 240), 0))
}

fn draw_field(edit rng: Rng) -> FieldSketch {
  FieldSketch {
    soil: Soil {
      field_capacity_percent: Points.units(rng.between(220, 400)),
      wilting_point_percent: Points.units(rng.between(50, 190)),
    },
    rules: SensorRules {
      min_percent: Points.units(rng.between(0, 18) * 10),
      max_percent: Points.units(rng.between(24, 45) * 10),
      stuck_readings: rng.between(2, 5),
      stuck_within_percent: Points.units(rng.below(3)),
      max_jump_percent: Points.units(rng.below(7) * 10),
      correction_percent: rng.between(0, 100),
    },
    efficiency: rng.between(40, 100),
    moisture: Points.units(rng.below(450)),
  }
}

const pump_names: List<Text> = ["well", "river"]
const areas_m2 = [1, 37, 900, 10_000, 10_000, 25_000, 250_000, 100_000_000]
const ages_in_days = [0, 1, 3, 5, 9, 20, 45, 130]

pub fn Sketch.history(self) -> History {
  var rng = random.new(@seed), weather = Map<Date, Weather>(), fields = List<FieldHistory>()
  age = ages_in_days[rng.below(ages_in_days.size)]
  for number in 0..=age + rng.below(16) {
    weather[day(number)] =
      draw_weather(edit rng, is_measured: number < age + 1 and rng.below(6) > 0)
  }

  for number, sketch in @fields { fields.push(sketch.history(edit rng, "field {number}", age)) }

  // A twin is just as urgent, and comes first by name.
  if rng.below(3) == 0 { fields.push(FieldHistory { ..fields[0], name: "a twin" }) }

  var deleted_waterings = Map<Date, List<Watering>>()
  for number in age - 2..=age + 1 {
    if rng.below(4) == 0 { deleted_waterings[day(number)] = [draw_watering(edit rng)] }
  }

  var pump_hours = Map<(Text, Date), HoursPerDay>()
  for pump in pump_names {
    for _ in 0..max(rng.between(-8, 16), 0) {
      pump_hours[(pump, day(age + rng.between(-1, 14)))] = draw_hours(edit rng)
    }
  }

  History {
    today: day(age),
    pumps: Map.of_pairs([("well", @well), ("river", @river)]),
    pump_hours,
    weather,
    fields,
    deleted_waterings,
  }
}

// A new farm whose fields are much alike and nearly all share a pump, so they often fall due
// together.
pub fn crowded(seed: u64) -> History {
  var rng = random.new(seed)
  var history = History { today: day(0), pumps: Map(), weather: Map(), fields: [] }
  hours_per_day = HoursPerDay.units(rng.between(30, 100))
  step_minutes = draw_step(edit rng)
  history.pumps["well"] = Pump {
    liters_per_minute: 1_000,
    hours_per_day,
    water_early: true,
    step_minutes,
  }

  history.pumps["river"] = draw_pump(edit rng)

  for number in 0..rng.between(8, 16) {
    history.weather[day(number)] = draw_weather(edit rng, is_measured: false)
    if rng.below(2) == 0 {
      history.pump_hours[("well", day(number))] = draw_hours(edit rng)
    }
  }

  Planting { field, soil, crop, rules, .. } = maize_field()
  for number in reverse 0..rng.between(3, 7) {
    var drawn = FieldHistory { name: "field {number}", field, soil, crop, rules }
    drawn.field.area_m2 = 5_000 * rng.between(1, 2)
    drawn.field.moisture_at_planting_percent = Points.units(rng.between(11, 14) * 20)
    if rng.below(6) == 0 { drawn.field.pump = "river" }
    if rng.below(4) == 0 { drawn.crop = draw_crop(edit rng, 9) }
    if rng.below(6) == 0 { drawn.waterings.push((day(0), draw_watering(edit rng))) }
    history.fields.push(drawn)
  }

  history
}

pub fn draw_weather(edit rng: Rng, is_measured: Bool) -> Weather {
  low = rng.between(-50, 300)
  Weather {
    source: if is_measured { :measured } else { :forecast },
    low_c: Degrees.units(low),
    high_c: Degrees.units(low + rng.below(200)),
    et0_mm: Mm.units(rng.below(120)),
    rain_mm: Mm.units(if rng.below(5) == 0 { rng.below(400) } else { 0 }),
  }
}

fn FieldSketch.history(self, edit rng: Rng, name: Str, age: Int) -> FieldHistory {
  field = Field {
    ..maize_field().field,
    area_m2: areas_m2[rng.below(areas_m2.size)],
    pump: pump_names[rng.below(2)],
    efficiency_percent: @efficiency,
    planted_on: day(if rng.below(16) == 0 { age + 1 } else { rng.below(age + 1) }),
    moisture_at_planting_percent: @moisture,
  }

  var history = FieldHistory {
    name,
    field,
    soil: @soil,
    crop: draw_crop(edit rng, age),
    rules: @rules,
  }

  for number in 0..=age + 1 {
    for _ in 0..max(rng.between(-3, 6), 0) {
      history.readings.push((day(number), draw_reading(edit rng)))
    }

    for _ in 0..max(rng.between(-6, 2), 0) {
      history.waterings.push((day(number), draw_watering(edit rng)))
    }

    if rng.below(5) == 0 { history.gauges.push((day(number), Mm.units(rng.below(200)))) }
  }

  history
}

// Its stages change at about the pace that lets a field of this age pass through them. Some begin
// with no warmth to spare, and the roots may shrink as well as grow.
fn draw_crop(edit rng: Rng, age: Int) -> Crop {
  var stages = List<Stage>(), warmth = 0
  for number in 0..rng.between(1, 6) {
    stages.push(Stage {
      name: "stage {number}",
      from_degree_days: crops.DegreeDays.units(warmth),
      water_use_factor: crops.WaterUseFactor.units(rng.between(0, 300)),
      root_depth_mm: if rng.below(8) == 0 { rng.between(10, 5_000) } else { rng.between(100, 900) },
      allowed_depletion_percent: (rng.between(-10, 110)).clamp(0, 100),
    })

    warmth += rng.between(1, age + 8) * 250
  }

  base = rng.between(0, 15) * 10
  Crop {
    base_c: Degrees.units(base),
    ceiling_c: Degrees.units(base + rng.between(1, 5) * 50),
    stages,
  }
}

// These few values often stick, jump or leave the range, and the few times often clash.
const moistures: List<Points> = [-999, 9, 18, 20, 20, 20.1, 20.2, 23, 24, 41]

// These fall before, during and after the waterings below.
const reading_hours = [0, 1, 2, 23]

pub fn draw_reading(edit rng: Rng) -> Reading {
  hour = reading_hours[rng.below(reading_hours.size)]
  reading(hour, moistures[rng.below(moistures.size)], "sensor {rng.below(3)}")
}

// The second often runs past midnight, and ends partway through a minute.
const watering_times = [at(1), TimeOfDay { hour: 22, minute: 30, second: 15, ms: 0 }]

pub fn draw_watering(edit rng: Rng) -> Watering {
  Watering {
    time: watering_times[rng.below(watering_times.size)],
    minutes: max(rng.between(-60, 300), 0),
    pump: pump_names[rng.below(2)],
    liters_per_minute: rng.between(1, 500),
  }
}

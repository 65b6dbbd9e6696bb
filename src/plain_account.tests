// A slow, plain version of what README.md and NOTES.md say about the account and the sensors. It
// calls none of the program's functions, and mustn't be made to share any, or one slip would change
// both. Water is in tenths of a millimeter, moisture in tenths of a point, and warmth in hundredths
// of a degree day.
import time { Date }
import ./balance { Entry }
import ./crops { Crop, Stage }
import ./histories { FieldHistory, Sketch }
import ./records { Watering }
import ./season { Day }
import ./sensors { Distrusted, Doubt, Reading }
import ./weather { Weather }

pub data PlainEntry {
  opening: Int,
  root_change: Int,
  correction: Int,
  rain: Int,
  watering: Int,
  crop_use: Int,
  drainage: Int,
  closing: Int,
  capacity: Int,
}

pub data PlainDay {
  date: Date,
  warmth: Int,
  stage: Stage,
  entry: PlainEntry,
  sensed: Int?,
  used: Set<Reading>,
  distrusted: Set<Distrusted>,
}

pub fn plain_entry(entry: Entry) -> PlainEntry {
  PlainEntry {
    opening: entry.opening_mm.units,
    root_change: entry.root_change_mm.units,
    correction: entry.sensor_correction_mm.units,
    rain: entry.rain_mm.units,
    watering: entry.watering_mm.units,
    crop_use: entry.crop_use_mm.units,
    drainage: entry.drainage_mm.units,
    closing: entry.closing_mm.units,
    capacity: entry.capacity_mm.units,
  }
}

pub fn plain_day(day: Day) -> PlainDay {
  PlainDay {
    date: day.date,
    warmth: day.degree_days.units,
    stage: day.stage,
    entry: plain_entry(day.account),
    sensed: day.sensed_percent?.units,
    used: Set.of(day.readings_used),
    distrusted: Set.of(day.readings_distrusted),
  }
}

pub fn warmth_of(crop: Crop, weather: Weather) -> Int {
  (base, ceiling) = (crop.base_c.units, crop.ceiling_c.units)
  (low, high) =
    (weather.low_c.units.clamp(base, ceiling), weather.high_c.units.clamp(base, ceiling))
  (low + high) * 10 / 2 - base * 10
}

pub fn stage_after(crop: Crop, warmth: Int) -> Stage {
  crop.stages[crop.stages.count(stage => stage.from_degree_days.units <= warmth) - 1]
}

pub fn demand_of(stage: Stage, weather: Weather) -> Int {
  weather.et0_mm.units.mul_div(stage.water_use_factor.units, 100, :half_up) else panic("it fits")
}

// The water that roots can draw at this moisture, which at 100% is the soil's capacity.
pub fn water_at(history: FieldHistory, stage: Stage, moisture: Int = 1_000) -> Int {
  (empty, full) =
    (history.soil.wilting_point_percent.units, history.soil.field_capacity_percent.units)
  (moisture.clamp(empty, full) - empty) * stage.root_depth_mm * 10 / 1_000
}

// Fills in the day's use, drainage and close.
pub fn close(take entry: PlainEntry, demand: Int) -> PlainEntry {
  supply = entry.opening + entry.root_change + entry.correction + entry.rain + entry.watering
  entry.closing = (supply - demand).clamp(0, entry.capacity)
  entry.drainage = max(supply - demand - entry.capacity, 0)
  entry.crop_use = supply - entry.drainage - entry.closing
  entry
}

// A day before anything happens.
pub fn open(water: Int, capacity: Int) -> PlainEntry {
  PlainEntry {
    opening: water,
    root_change: 0,
    correction: 0,
    rain: 0,
    watering: 0,
    crop_use: 0,
    drainage: 0,
    closing: 0,
    capacity,
  }
}

// The day after `entries`, which are each day's from planting, once its roots have changed.
// `stages` has those days' stages, and then its own.
pub fn open_next(history: FieldHistory, entries: [PlainEntry], stages: [Stage]) -> PlainEntry {
  planted =
    stages.map(it => water_at(history, it, history.field.moisture_at_planting_percent.units))
  (age, capacity) = (entries.size, water_at(history, stages[entries.size]))
  before = entries.last() else return open(planted[0], capacity)

  var entry = open(before.closing, capacity)
  if stages[age].root_depth_mm > stages[age - 1].root_depth_mm {
    var drained = entries.sum(it => it.drainage)
    for past in 1..age {
      if stages[past].root_depth_mm <= stages[past - 1].root_depth_mm { continue }
      drained -= max(entries[past].root_change - (planted[past] - planted[past - 1]), 0)
    }

    entry.root_change = min(planted[age] - planted[age - 1] + drained, capacity - before.capacity)
  } else {
    entry.root_change = before.closing * capacity / before.capacity - before.closing
  }

  entry
}

// For each time of that day, the minutes that were sent last, with the pump and flow of the first
// one since any withdrawal.
pub fn waterings_on(history: FieldHistory, date: Date) -> List<Watering> {
  sent = history.waterings.filter(it => it.0 == date).map(it => it.1)
  var standing = List<Watering>()
  for i, watering in sent {
    from_here = sent[i..].filter(it => it.time == watering.time)
    if from_here.all(it => it.minutes > 0) and not standing.any(it => it.time == watering.time) {
      standing.push(Watering { ..watering, minutes: from_here[from_here.size - 1].minutes })
    }
  }

  standing
}

const day_ms = 86_400_000

// What these waterings put on in the minutes that ended after `from` and no later than `to`. Those
// are counted from the start of the waterings' date.
fn put_on(history: FieldHistory, waterings: [Watering], from: Int, to: Int) -> Int {
  var liters = 0
  for watering in waterings {
    for minute in 1..=watering.minutes {
      ended = watering.time.ms_since_midnight() + minute * 60_000
      if from < ended <= to { liters += watering.liters_per_minute }
    }
  }

  liters * 10 * history.field.efficiency_percent / 100 / history.field.area_m2
}

// A trusted reading, and how many days after planting it was taken.
data Trusted { age: Int, reading: Reading }

// `wetting` has how far each day's water could have raised the moisture, up to the reading's time.
fn verdict(history: FieldHistory, trusted: [Trusted], wetting: [Int], reading: Reading) -> Doubt? {
  (rules, age, value) = (history.rules, wetting.size - 1, reading.moisture_percent.units)
  if value < rules.min_percent.units or value > rules.max_percent.units { return :out_of_range }

  past = trusted.filter(it => it.reading.sensor == reading.sensor)
  if past.any(it => it.age == age and it.reading.time == reading.time) { return :replaced }

  alike = past.last_items(rules.stuck_readings - 1).count(it => {
    (it.reading.moisture_percent.units - value).abs() <= rules.stuck_within_percent.units
  })

  if alike + 1 == rules.stuck_readings { return :stuck }

  last = try past.last()
  (was, jump) = (last.reading.moisture_percent.units, rules.max_jump_percent.units)
  if value < was - jump * if age == last.age { 1 } else { age - last.age } { return :jumped }

  full = history.soil.field_capacity_percent.units
  explained = if was >= full { 0 } else { min(wetting[last.age..].sum(), full - was) }
  if value > was + jump + explained { return :jumped }
  none
}

// Each day from planting through `last`, or none if there's no account that far.
pub fn plain_season(
  history: FieldHistory,
  weather: Map<Date, Weather>,
  last: Date,
) -> List<PlainDay>? {
  field = history.field
  if field.planted_on > last { return none }

  var days = List<PlainDay>(), trusted = List<Trusted>(), wetting = List<Int>(), warmth = 0
  for age in 0..=time.days_between(field.planted_on, last) {
    date = try field.planted_on.plus_days(age)
    sky = try weather.get(date)
    stage = stage_after(history.crop, warmth)
    (capacity, demand) = (water_at(history, stage), demand_of(stage, sky))
    var entry = open_next(history, days.map(it => it.entry), days.map(it => it.stage) + [stage])

    if sky.source is :measured { entry.rain = sky.rain_mm.units }
    if history.gauges.last_where(it => it.0 == date) is some((_, rain)) { entry.rain = rain.units }
    (own, earlier) = (waterings_on(history, date), waterings_on(history, try date.plus_days(-1)))
    entry.watering = put_on(history, own, 0, 2 * day_ms)

    var judged = Set<Reading>(), distrusted = Set<Distrusted>()
    sent = history.readings.filter(it => it.0 == date).map(it => it.1)
    for reading in sent.reversed().sorted_by(it => it.time) {
      if judged.has(reading) { continue }
      judged.add(reading)
      ms = reading.time.ms_since_midnight()
      run = put_on(history, own, 0, ms) + put_on(history, earlier, day_ms, day_ms + ms)
      so_far = (entry.rain + run) * 100 / stage.root_depth_mm
      match verdict(history, trusted, wetting + [so_far], reading) {
        some(reason) => distrusted.add(Distrusted { reading, reason })
        none => trusted.push(Trusted { age, reading })
      }
    }

    all_run = put_on(history, own, 0, day_ms) + put_on(history, earlier, day_ms, 2 * day_ms)
    wetting.push((entry.rain + all_run) * 100 / stage.root_depth_mm)

    todays = trusted.filter(it => it.age == age).map(it => it.reading)
    used = todays.filter(
      it => not todays.any(later => later.sensor == it.sensor and later.time > it.time)
    )
    (empty, full) =
      (history.soil.wilting_point_percent.units, history.soil.field_capacity_percent.units)
    sensed =
      used.sum(it => it.moisture_percent.units.clamp(empty, full)).mul_div(1, used.size, :half_even)
    if sensed is some(moisture) {
      to_come =
        used.sum(it => put_on(history, earlier, day_ms + it.time.ms_since_midnight(), 2 * day_ms))
      found = min(water_at(history, stage, moisture) + to_come / used.size, capacity)
      start = entry.opening + entry.root_change
      seen = used.sum(it => put_on(history, own, 0, it.time.ms_since_midnight())) / used.size
      too_wet = max(found - (start + entry.rain + seen), 0)
      too_dry = max(start - demand - found, 0)
      share = history.rules.correction_percent
      entry.correction = too_wet * share / 100 - too_dry * share / 100
    }

    days.push(PlainDay {
      date,
      warmth,
      stage,
      entry: close(entry, demand),
      sensed,
      used: Set.of(used),
      distrusted,
    })

    warmth += warmth_of(history.crop, sky)
  }

  days
}

test "every day's stage, verdicts and amounts are the plain version's" (sketch: Sketch) {
  history = histories.each_kind(sketch)
  for field in history.fields {
    expected = plain_season(field, history.weather, history.today)
    days = field.planting().season(history.weather, history.today) catch _ {
      expect expected is none
      continue
    }

    expect expected?.size == days.size
    for age, day in expected else [] { expect plain_day(days[age]) == day }
  }
}

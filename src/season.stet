// Works through one field's season, from planting to a given day. Nothing here is saved, so a late
// record or a changed table always reaches the account.
part proofs/season

import json { Json }
import time { Date }
import ./balance { Account, Conditions, Entry, Sensed }
import ./crops { Crop, DegreeDays, Growth, Stage }
import ./farm { Field }
import ./watering_progress { WateringProgress }
import ./records { DayRecords, Watering }
import ./sensors { Distrusted, Reading, Sample, Screen, SensorRules }
import ./soils { Soil }
import ./timeline
import ./units { Depth, Mm, Moisture, RootDepth }
import ./weather { Weather }

// A field, with the rows that it names and its records.
pub data Planting {
  field: Field,
  soil: Soil,
  crop: Crop,
  rules: SensorRules,
  records: Map<Date, DayRecords>,
}

// One day's entry in the account, and all that it was worked out from.
pub data Day is Json {
  date: Date,
  degree_days: DegreeDays,  // From planting until this day began.
  stage: Stage,
  weather: Weather,
  account: Entry,
  sensed_percent: Moisture?,
  readings_used: List<Reading>,
  readings_distrusted: List<Distrusted>,
}

// Why a field has no account. The date is that of its planting, or of the first day with no
// weather.
pub data NoAccount is Json { reason: Obstacle, date: Date }
pub type Obstacle = not_planted | missing_weather

// All that one day hands on to the next.
type Carryover { account: Account, screen: Screen, growth: Growth }
  claim @screen.is_between_days()

fn Planting.first_carryover(self) -> Carryover {
  growth = @crop.growth_at_planting()
  Carryover {
    account: Account(@soil.root_zone(growth.root_depth, @field.moisture_at_planting_percent)),
    screen: Screen(@rules, @soil.field_capacity_percent),
    growth,
  }
}

spec fn Planting.deepens_rightly(self, before: Day, day: Day) -> Bool {
  planted = @field.moisture_at_planting_percent
  reached = @soil.water_reached(before.stage.root_depth_mm, day.stage.root_depth_mm, planted)
  day.account.takes_up(before.account.closing(), reached)
}

// Returns each day from planting through `last`. Later records are ignored.
pub fn Planting.season(self, weather: Map<Date, Weather>, last: Date) -> List<Day> {
  claim if succeeds { result.last()?.date == last }

  // No day is left out, and each opens with what the one before closed with.
  claim if succeeds {
    every age, day in result {
      day.date.day_number() == @field.planted_on.day_number() + age
        and (age == 0 or day.account.follows(result[age - 1].account))
    }
  }

  // Rule 13. No water is below the roots until some has drained.
  claim if succeeds { result[0].account.below == 0 }
  claim if succeeds {
    every age in 1..result.size { @deepens_rightly(result[age - 1], result[age]) }
  }

  // There's an account unless the field isn't planted yet, or a day has no weather.
  claim fails
    == (last < @field.planted_on
      or any number in @field.planted_on.day_number()..=last.day_number() {
        not weather.has(Date.from_day_number(number))
      })

  first = @field.planted_on
  if last < first { fail NoAccount { reason: :not_planted, date: first } }

  var carried = @first_carryover(), days = List<Day>()
  for number in first.day_number()..last.day_number() + 1 {
    invariant days.size == number - first.day_number() and carried.account.entries.size == days.size
    invariant every age, day in days {
      day.account == carried.account.entries[age]
        and day.date.day_number() == first.day_number() + age
    }

    invariant if days.last() is some(before) {
      carried.growth.root_depth == before.stage.root_depth_mm
    }

    date = Date.from_day_number(number)
    today = weather.get(date) else fail NoAccount { reason: :missing_weather, date }
    records = @records.get(date) else DayRecords {}
    spec opening = carried.account.latest()
    day = @settle_day(edit carried, date, today, records)
    prove if days.last() is some(before) { opening == before.account.closing() }

    days.push(day)
  }

  days
}

fn Planting.settle_day(
  self,
  edit carried: Carryover,
  date: Date,
  weather: Weather,
  records: DayRecords,
) -> Day {
  claim result.stage == @crop.stage_at(old carried.growth.degree_days)
  claim carried.growth.root_depth == result.stage.root_depth_mm
  claim every used in result.readings_used { records.readings.has(used) }
  claim result.account.takes_up(
    (old carried).account.latest(),
    @water_reached(old carried.growth.root_depth, result.stage.root_depth_mm),
  )
  claim result.account.is_corrected_by(
    @sensed(result.stage.root_depth_mm, result.readings_used, @progress(date, records)),
    result.stage.demand(weather.et0_mm),
  )
  claim result.date == date
    and carried.account.entries == old carried.account.entries + [result.account]

  degree_days = carried.growth.degree_days
  (stage, dry_day) = @grow(edit carried.growth, weather)
  root_depth = stage.root_depth_mm
  rain = measured_rain(records, weather)
  progress = @progress(date, records)

  readings_distrusted =
    carried.screen.admit_all(samples(records.readings, root_depth, rain, progress))
  readings_used = carried.screen.readings_used()
  carried.screen.end_day(soils.wetting(root_depth, rain + progress.all_water_by_end_of_day()))

  entry = carried.account.add_day(Conditions {
    ..dry_day,
    rain,
    watering: @field.depth_of(records.liters()),
    sensed: @sensed(root_depth, readings_used, progress),
  })

  Day {
    date,
    degree_days,
    stage,
    weather,
    account: entry,
    sensed_percent: @moisture(readings_used),
    readings_used,
    readings_distrusted,
  }
}

// Takes the crop through one day, for the account or an outlook. Returns that day's stage, and its
// conditions with no rain, watering or reading.
pub fn Planting.grow(self, edit growth: Growth, weather: Weather) -> (Stage, Conditions) {
  stage = @crop.stage_at(growth.degree_days)
  dry_day = Conditions {
    capacity: @soil.capacity(stage.root_depth_mm),
    demand: stage.demand(weather.et0_mm),
    reached: @water_reached(growth.root_depth, stage.root_depth_mm),
  }

  growth.degree_days += @crop.warmth(weather.low_c, weather.high_c)
  growth.root_depth = stage.root_depth_mm
  (stage, dry_day)
}

// What the soil that roots newly reach held at planting.
fn Planting.water_reached(self, before: RootDepth, root_depth: RootDepth) -> Depth {
  @soil.water_reached(before, root_depth, @field.moisture_at_planting_percent)
}

fn Planting.progress(self, date: Date, records: DayRecords) -> WateringProgress {
  WateringProgress(@field, @waterings_before(date), records.waterings)
}

// Those that began the day before, even if that's before planting.
fn Planting.waterings_before(self, date: Date) -> [Watering] {
  yesterday = date.plus_days(-1) else return []
  records = @records.get(yesterday) else return []
  records.waterings
}

// All of the day's rain may have come before a reading.
fn samples(
  readings: [Reading],
  root_depth: RootDepth,
  rain: Depth,
  progress: WateringProgress,
) -> List<Sample> {
  readings.map(reading => {
    Sample {
      reading,
      wetting: soils.wetting(root_depth, rain + progress.all_water_by(reading.time)),
    }
  })
}

fn Planting.moisture(self, used: [Reading]) -> Moisture? {
  @soil.mean_moisture(used.map(reading => reading.moisture_percent))
}

// The account already has all of yesterday's waterings, so what they had still to put on is added
// to what was found.
fn Planting.sensed(
  self,
  root_depth: RootDepth,
  used: [Reading],
  progress: WateringProgress,
) -> Sensed? {
  found = @soil.root_zone(root_depth, try @moisture(used))
  to_come = mean(used.map(reading => progress.overnight_water_after(reading.time)))
  Sensed {
    water: min(found.water + to_come, found.capacity),
    watering_seen: mean(used.map(reading => progress.todays_water_by(reading.time))),
    weight: @rules.correction_percent,
  }
}

fn mean(depths: [Depth]) -> Depth {
  total: Mm = depths.sum()
  total.div(depths.size, :down)
}

// The field's own gauge comes first. Rain that was only forecast may never have fallen.
fn measured_rain(records: DayRecords, weather: Weather) -> Depth {
  records.rain_mm else if weather.source is :measured { weather.rain_mm } else { 0 }
}

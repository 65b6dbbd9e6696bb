// The sample farm that the tests share, and ways to look at its advice.
import time { Date, TimeOfDay }
import ./advice { Farm }
import ./crops { Crop, Stage }
import ./farm { Field, Pump }
import ./pumping { Run }
import ./records { Watering }
import ./season { Planting }
import ./sensors { Reading, SensorRules }
import ./soils { Soil }
import ./units { Minutes, Name, Points }
import ./weather { Weather }

pub fn february(number: Int) -> Date { Date.of(2027, 2, number) else panic("that's a date") }

pub fn march(number: Int) -> Date { Date.of(2027, 3, number) else panic("that's a date") }

// These two are in the year before.
pub fn may(number: Int) -> Date { Date.of(2026, 5, number) else panic("that's a date") }

pub fn june(number: Int) -> Date { Date.of(2026, 6, number) else panic("that's a date") }

// The date that's `number` days after `hectare` is planted.
pub fn day(number: Int) -> Date {
  hectare.planted_on.plus_days(number) else panic("that's a date")
}

pub fn at(hour: Int) -> TimeOfDay { TimeOfDay.of(hour, 0, 0) else panic("that's an hour") }

pub const well = Pump { liters_per_minute: 1_000, hours_per_day: 10 }
pub const loam = Soil { field_capacity_percent: 30, wilting_point_percent: 10 }

pub const maize = Crop {
  base_c: 10,
  ceiling_c: 30,
  stages: [
    Stage {
      name: "seedling",
      from_degree_days: 0,
      water_use_factor: 0.5,
      root_depth_mm: 250,
      allowed_depletion_percent: 50,
    },
    Stage {
      name: "leafy",
      from_degree_days: 30,
      water_use_factor: 1.2,
      root_depth_mm: 500,
      allowed_depletion_percent: 40,
    },
    Stage {
      name: "ripe",
      from_degree_days: 1_500,
      water_use_factor: 0.3,
      root_depth_mm: 500,
      allowed_depletion_percent: 100,
    },
  ],
}

// On loam it holds 100 mm, is due below 60 mm, and uses 5 mm on a `warm` day. A point of moisture
// is 5 mm.
pub const grass = Crop {
  base_c: 10,
  ceiling_c: 30,
  stages: [
    Stage {
      name: "grown",
      from_degree_days: 0,
      water_use_factor: 1,
      root_depth_mm: 500,
      allowed_depletion_percent: 40,
    },
  ],
}

pub const standard_rules = SensorRules {
  min_percent: 2,
  max_percent: 60,
  stuck_readings: 3,
  stuck_within_percent: 0.1,
  max_jump_percent: 5,
  correction_percent: 50,
}

// One hectare of maize. Its pump puts on 0.08 mm a minute.
pub const hectare = Field {
  area_m2: 10_000,
  soil: "loam",
  crop: "maize",
  sensor_rules: "standard",
  pump: "well",
  efficiency_percent: 80,
  planted_on: february(25),
  moisture_at_planting_percent: 24.5,
}

// It's planted with 36.2 mm of a possible 50. In `warm` weather it uses 2.5 mm a day for three
// days. Its roots then double in depth, and it uses 6 mm a day.
pub fn maize_field() -> Planting {
  Planting { field: hectare, soil: loam, crop: maize, rules: standard_rules, records: Map() }
}

// It adds 10 degree days.
pub const warm = Weather { source: :measured, low_c: 15, high_c: 25, et0_mm: 5, rain_mm: 0 }

pub fn warm_spell(days: Int) -> Map<Date, Weather> {
  Map.of_pairs(List.filled_by(days, number => (day(number), warm)))
}

pub fn reading(hour: Int, moisture_percent: Points, sensor: Name = "a") -> Reading {
  Reading { sensor, time: at(hour), moisture_percent }
}

pub fn watering(minutes: Minutes) -> Watering {
  Watering { time: at(5), minutes, pump: "well", liters_per_minute: 1_000 }
}

pub fn planting_of(farm: Farm, name: Str) -> edit Planting {
  farm.plantings.get(name) else panic("no such field")
}

// Each run's day of the month, field, minutes and water, as in "1 north 500 40.0 early".
pub fn listed(runs: [Run]) -> Text {
  lines = runs.map(run => {
    "{run.date.day} {run.field} {run.minutes} {run.water_mm}"
      + (if run.is_early { " early" } else { "" })
      + (if run.is_cut_short { " short" } else { "" })
  })

  lines.join(", ")
}

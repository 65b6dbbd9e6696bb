// What a grower tells the service about their farm.
import json { Json }
import time
import ./units { Depth, Minutes, Mm, Moisture, Name }

pub type LitersPerMinute = Int where 1 <= it <= 100_000
pub type HoursPerDay = Decimal(1) where 0 <= it <= 24

// A pump's timer can be set only to multiples of this.
pub type StepMinutes = Int where 1 <= it <= 120

pub data Pump is Json {
  liters_per_minute: LitersPerMinute,
  hours_per_day: HoursPerDay,
  water_early: Bool = false,
  step_minutes: StepMinutes = 1,
}

pub fn minutes_in(hours: HoursPerDay) -> Minutes {
  hours.units * 6  // A tenth of an hour is six minutes.
}

expect minutes_in(2.5) == 150

pub type SquareMeters = Int where 1 <= it <= 100_000_000

// The percentage of pumped water that reaches the roots.
pub type Efficiency = Int where 1 <= it <= 100

pub data Field is Json {
  area_m2: SquareMeters,
  soil: Name,
  crop: Name,
  sensor_rules: Name,
  pump: Name,
  efficiency_percent: Efficiency,
  planted_on: time.Date,
  moisture_at_planting_percent: Moisture,
}

// The depth of water that reaches the roots, rounded down. A liter on a square meter is 1 mm.
pub fn Field.depth_of(self, liters: Int) -> Depth {
  Mm.units(liters * @efficiency_percent / (@area_m2 * 10))
}

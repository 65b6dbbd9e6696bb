// The farm of scenes.tests as plain values, for the tests that need no server.
import json
import time { Date, TimeOfDay }
import ./crops { Crop }
import ./farm { Field }
import ./records { Watering }
import ./scenes
import ./season { Planting }
import ./sensors { Reading, SensorRules }
import ./soils { Soil }
import ./units { Minutes, Name, Points }
import ./weather { Weather }

// The date that's `number` days after planting.
pub fn day(number: Int) -> Date {
  Date { year: 2027, month: 2, day: 25 }.plus_days(number) else panic("that's a date")
}

pub fn at(hour: Int) -> TimeOfDay { TimeOfDay.of(hour, 0, 0) else panic("that's an hour") }

// It's planted with 36.2 mm of a possible 50. In `warm` weather it uses 2.5 mm a day for three
// days. Its roots then double in depth, and it uses 6 mm a day.
pub fn maize_field() -> Planting {
  Planting {
    field: json.decode<Field>(scenes.hectare),
    soil: json.decode<Soil>(scenes.loam),
    crop: json.decode<Crop>(scenes.maize),
    rules: json.decode<SensorRules>(scenes.standard_rules),
    records: Map(),
  }
}

pub const warm = Weather { source: :measured, low_c: 15, high_c: 25, et0_mm: 5, rain_mm: 0 }

pub fn warm_spell(days: Int) -> Map<Date, Weather> {
  Map.of_pairs(List.filled_by(days, number => (day(number), warm)))
}

pub fn reading(hour: Int, moisture_percent: Points, sensor: Name = "a") -> Reading {
  Reading { sensor, time: at(hour), moisture_percent }
}

pub fn watering(minutes: Minutes) -> Watering {
  Watering { time: at(5), minutes, pump: "well", liters_per_minute: 1_000 }
}

// Works through one field's season, from planting to a given day. Nothing here is saved, so a late
// record or a changed table always reaches the account.
import json { Json }
import time { Date }
import ./balance { Account, Conditions, Entry, Sensed }
import ./crops { Crop, DegreeDays, Stage }
import ./farm { Field }
import ./records { DayRecords }
import ./sensors { Doubt, Reading, Screen, SensorRules }
import ./soils { Soil }
import ./units { Depth, Moisture }
import ./weather { Weather }

// A field, with the rows that it names and its records.
pub data Planting {
  field: Field,
  soil: Soil,
  crop: Crop,
  rules: SensorRules,
  records: Map<Date, DayRecords>,
}

pub data Distrusted { reading: Reading, reason: Doubt }

// One day's entry in the account, and all that it was worked out from.
pub data Day is Json {
  date: Date,
  degree_days: DegreeDays,  // From planting until this day began.
  stage: Stage,
  weather: Weather,
  account: Entry,
  sensed_percent: Moisture?,
  readings_used: List<Reading>,
  readings_distrusted: List<Distrusted>,
}

// Why a field has no account. The date is that of its planting, or of the first day with no
// weather.
pub data NoAccount is Json { reason: Obstacle, date: Date }
pub type Obstacle = not_planted | missing_weather

// Returns each day from planting through `last`. Later records are ignored.
pub fn Planting.season(self, weather: Map<Date, Weather>, last: Date) -> List<Day> {
  claim if succeeds { result.last()?.date == last }

  first = @field.planted_on
  if last < first { fail NoAccount { reason: :not_planted, date: first } }

  first_roots = @crop.stage_at(0).root_depth_mm
  var account = Account(@soil.root_zone(first_roots, @field.moisture_at_planting_percent))
  var screen = Screen(@rules), degree_days: DegreeDays = 0, days = List<Day>()
  for number in first.day_number()..=last.day_number() {
    date = Date.from_day_number(number)
    today = weather.get(date) else fail NoAccount { reason: :missing_weather, date }
    days.push(@settle_day(edit account, edit screen, date, today, degree_days))
    degree_days += @crop.warmth(today.low_c, today.high_c)
  }

  days
}

fn Planting.settle_day(
  self,
  edit account: Account,
  edit screen: Screen,
  date: Date,
  weather: Weather,
  degree_days: DegreeDays,
) -> Day {
  records = @records.get(date) else DayRecords {}
  stage = @crop.stage_at(degree_days)
  roots = stage.root_depth_mm
  rain = measured_rain(records, weather)
  watering = @field.depth_of(records.liters())

  screen.begin_day(soils.wetting(roots, rain + watering))
  var readings_distrusted = List<Distrusted>()
  for reading in records.readings {
    if screen.admit(reading) is some(reason) {
      readings_distrusted.push(Distrusted { reading, reason })
    }
  }

  sensed_percent = screen.moisture()
  sensed = sensed_percent.map(moisture => {
    Sensed { water: @soil.root_zone(roots, moisture).water, weight: @rules.correction_percent }
  })

  entry = account.add_day(Conditions {
    capacity: @soil.capacity(roots),
    demand: stage.demand(weather.et0_mm),
    rain,
    watering,
    sensed,
  })

  Day {
    date,
    degree_days,
    stage,
    weather,
    account: entry,
    sensed_percent,
    readings_used: screen.readings_used(),
    readings_distrusted,
  }
}

// The field's own gauge comes first. Rain that was only forecast may never have fallen.
fn measured_rain(records: DayRecords, weather: Weather) -> Depth {
  records.rain_mm else if weather.source is :measured { weather.rain_mm } else { 0 }
}

// What a field's advice was worked out from.
import time { Date }
import ./farm { Field, Pump }
import ./season { Day, Planting }
import ./sensors { SensorRules }
import ./soils { Soil }

const days_of_evidence = 7

pub data Evidence {
  field: Field,
  soil: Soil,
  sensor_rules: SensorRules,
  pump: Pump,
  last_trusted_reading_on: Date?,
  past_days_with_only_a_forecast: Int,
  recent_days: List<Day>,
} where recent_days.size > 0

// `days` is the season so far.
pub fn Evidence.new(planting: Planting, pump: Pump, days: [Day]) -> Evidence {
  claim result.field == planting.field and result.pump == pump and result.today() == days.last()

  past = days[..days.size - 1]
  Evidence {
    field: planting.field,
    soil: planting.soil,
    sensor_rules: planting.rules,
    pump,
    last_trusted_reading_on: days.last_where(day => day.sensed_percent is not none)?.date,
    past_days_with_only_a_forecast: past.count(day => day.weather.source is :forecast),
    recent_days: days.last_items(days_of_evidence),
  }
}

pub fn Evidence.today(self) -> read Day { @recent_days[@recent_days.size - 1] }

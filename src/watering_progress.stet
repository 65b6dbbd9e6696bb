// How far a field's waterings had got at each time of one day. A reading can only have seen the
// whole minutes that had run by its time.
//
// "Today's" water is from the waterings that began on this day, and "overnight" water is what
// yesterday's put on after midnight. "All" water is both.
import time { TimeOfDay }
import ./farm { Field }
import ./records { Watering }
import ./timeline { Timeline }
import ./units { Depth, Mm }

const day_ms = 86_400_000

// No watering is longer than a day, so none from before yesterday reaches today.
pub type WateringProgress { field: read Field, overnight: Timeline, today: Timeline }

pub fn WateringProgress.new(
  field: Field,
  yesterday: [Watering],
  today: [Watering],
) -> WateringProgress {
  overnight = yesterday.filter(watering => watering.pump_time(days_later: 1) > 0)
  WateringProgress { field, overnight: Timeline(overnight), today: Timeline(today) }
}

pub fn WateringProgress.todays_water_by(self, at: TimeOfDay) -> Depth {
  @field.depth_of(@today.liters_by(at.ms_since_midnight()))
}

pub fn WateringProgress.overnight_water_after(self, at: TimeOfDay) -> Depth {
  @overnight_between(at.ms_since_midnight(), day_ms)
}

pub fn WateringProgress.all_water_by(self, at: TimeOfDay) -> Mm {
  @all_water_by_ms(at.ms_since_midnight())
}

pub fn WateringProgress.all_water_by_end_of_day(self) -> Mm { @all_water_by_ms(day_ms) }

fn WateringProgress.all_water_by_ms(self, ms: Size) -> Mm {
  @overnight_between(0, ms) + @field.depth_of(@today.liters_by(ms))
}

fn WateringProgress.overnight_between(self, from_ms: Size, to_ms: Size) -> Depth {
  @field.depth_of(@overnight.liters_by(day_ms + to_ms) - @overnight.liters_by(day_ms + from_ms))
}

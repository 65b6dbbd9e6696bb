// How far a field's waterings had got at each time of one day. A reading can only have seen the
// whole minutes that had run by its time.
import time { TimeOfDay }
import ./farm { Field }
import ./records { Watering }
import ./timeline { Timeline }
import ./units { Depth, Mm }

const day_ms = 86_400_000

// No watering is longer than a day, so none from before yesterday reaches today.
pub type Progress { field: read Field, overnight: Timeline, today: Timeline }

pub fn Progress.new(field: Field, yesterday: [Watering], today: [Watering]) -> Progress {
  overnight = yesterday.filter(watering => watering.pump_time(days_later: 1) > 0)
  Progress { field, overnight: Timeline(overnight), today: Timeline(today) }
}

// What today's own waterings had put on.
pub fn Progress.seen(self, at: TimeOfDay) -> Depth {
  @field.depth_of(@today.liters_by(at.ms_since_midnight()))
}

// What yesterday's waterings had still to put on.
pub fn Progress.to_come(self, at: TimeOfDay) -> Depth {
  @overnight_between(at.ms_since_midnight(), day_ms)
}

// All that had run since midnight, which includes the end of yesterday's waterings.
pub fn Progress.since_midnight(self, at: TimeOfDay) -> Mm { @run_by(at.ms_since_midnight()) }

pub fn Progress.whole_day(self) -> Mm { @run_by(day_ms) }

fn Progress.run_by(self, ms: Size) -> Mm {
  @overnight_between(0, ms) + @field.depth_of(@today.liters_by(ms))
}

fn Progress.overnight_between(self, from_ms: Size, to_ms: Size) -> Depth {
  @field.depth_of(@overnight.liters_by(day_ms + to_ms) - @overnight.liters_by(day_ms + from_ms))
}

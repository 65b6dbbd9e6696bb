// How far a field's waterings had got at each time of one day. A reading can only have seen the
// whole minutes that had run by its time.
import time { TimeOfDay }
import ./farm { Field }
import ./records { Watering }
import ./units { Depth, Mm }

const day_ms = 86_400_000

// No watering is longer than a day, so none from before yesterday reaches today.
pub type Progress { field: read Field, yesterday: [Watering], today: [Watering] }

pub fn Progress.new(field: Field, yesterday: [Watering], today: [Watering]) -> Progress {
  Progress { field, yesterday, today }
}

// What today's own waterings had put on.
pub fn Progress.seen(self, at: TimeOfDay) -> Depth {
  @field.depth_of(liters_by(@today, at.ms_since_midnight()))
}

// What yesterday's waterings had still to put on.
pub fn Progress.to_come(self, at: TimeOfDay) -> Depth {
  @field.depth_of(@yesterdays_liters(at.ms_since_midnight(), day_ms))
}

// All that had run since midnight, which includes the end of yesterday's waterings.
pub fn Progress.since_midnight(self, at: TimeOfDay) -> Mm { @run_in(at.ms_since_midnight()) }

pub fn Progress.whole_day(self) -> Mm { @run_in(day_ms) }

// The water that ran in today's first `ms`.
fn Progress.run_in(self, ms: Int) -> Mm {
  @field.depth_of(@yesterdays_liters(0, ms)) + @field.depth_of(liters_by(@today, ms))
}

// What yesterday's waterings pumped between two of today's times.
fn Progress.yesterdays_liters(self, from_ms: Int, to_ms: Int) -> Int {
  liters_by(@yesterday, day_ms + to_ms) - liters_by(@yesterday, day_ms + from_ms)
}

// What one date's waterings had pumped, this long after that date began.
fn liters_by(waterings: [Watering], ms: Int) -> Int {
  waterings.sum(it => {
    ((ms - it.time.ms_since_midnight()) / 1m.ms()).clamp(0, it.minutes) * it.liters_per_minute
  })
}

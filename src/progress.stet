// How far a field's waterings had got at each time of one day. A reading can only have seen the
// whole minutes that had run by its time.
import time { TimeOfDay }
import ./farm { Field }
import ./records { Watering }
import ./units { Depth, Mm }

const day_ms = 86_400_000

// No watering is longer than a day, so none from before yesterday reaches today.
pub type Progress { field: read Field, yesterday: [Watering], today: [Watering] }

pub fn Progress.new(field: Field, yesterday: [Watering], today: [Watering]) -> Progress {
  Progress { field, yesterday, today }
}

// What today's own waterings had put on.
pub fn Progress.seen(self, at: TimeOfDay) -> Depth {
  @field.depth_of(liters_by(@today, at.ms_since_midnight()))
}

// All that had run since midnight, which includes the end of yesterday's waterings.
pub fn Progress.since_midnight(self, at: TimeOfDay) -> Mm { @run_in(at.ms_since_midnight()) }

pub fn Progress.whole_day(self) -> Mm { @run_in(day_ms) }

// The water that ran in today's first `ms`.
fn Progress.run_in(self, ms: Int) -> Mm {
  overnight = liters_by(@yesterday, day_ms + ms) - liters_by(@yesterday, day_ms)
  @field.depth_of(overnight) + @field.depth_of(liters_by(@today, ms))
}

// What one date's waterings had pumped, this long after that date began.
fn liters_by(waterings: [Watering], ms: Int) -> Int {
  waterings.sum(it => {
    ((ms - it.time.ms_since_midnight()) / 1m.ms()).clamp(0, it.minutes) * it.liters_per_minute
  })
}

// One day's weather on a farm.
import json { Json }
import time
import ./crops { Et0 }
import ./units { Celsius, Mm }

pub type Rain = Mm where 0 <= it <= 2_000
pub type Source = measured | forecast

pub data Weather is Json {
  source: Source,
  low_c: Celsius,
  high_c: Celsius,
  et0_mm: Et0,
  rain_mm: Rain,
} where low_c <= high_c

// A later report replaces an earlier one, but a forecast never replaces a measurement.
pub fn Weather.replaces(self, earlier: Weather?) -> Bool {
  @source is :measured or earlier?.source != :measured
}

// Whether the day may have begun somewhere. Dates are the farm's own, and its clocks may be most of
// a day ahead of UTC.
pub fn may_have_begun(date: time.Date, now: Moment) -> Bool { date <= time.date(now + 14h) }

// Whether the day is over everywhere. No clock is more than 12 hours behind UTC.
pub fn has_ended(date: time.Date, now: Moment) -> Bool { date < time.date(now - 12h) }

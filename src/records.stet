// What was recorded for one field on one day. A record that's sent again takes the place of the
// first, so a retry counts nothing twice, and a mistake can be put right.
import json { Json }
import time
import ./farm { LitersPerMinute }
import ./sensors { Reading }
import ./units { Minutes, Name }
import ./weather { Rain }

// It keeps the pump and its flow as they were, so that a new pump doesn't rewrite the past.
pub data Watering is Json {
  time: time.TimeOfDay,
  minutes: Minutes,
  pump: Name,
  liters_per_minute: LitersPerMinute,
}

// What it takes from its pump's hours, that many days after it began. Minutes past midnight come
// off both days, since a pump that's still running then has no more time to give on the first.
pub fn Watering.pump_time(self, days_later: Size) -> Minutes {
  before_midnight = (24h.ms() - @time.ms_since_midnight()) / 1m.ms()
  match days_later {
    0 => @minutes
    1 => max(@minutes - before_midnight, 0)
    else => 0
  }
}

pub type Waterings = List<Watering> where fit_in_a_day(it)

fn fit_in_a_day(waterings: [Watering]) -> Bool {
  waterings.size <= 1_440 and waterings.sum(watering => watering.minutes) <= 1_440
}

// The readings are in order of time, then of sensor, and then the last sent first.
pub data DayRecords is Json {
  readings: List<Reading> = [],
  rain_mm: Rain? = none,  // From the field's own gauge.
  waterings: Waterings = [],
}

pub fn DayRecords.is_empty(self) -> Bool { self == DayRecords {} }

// A day's records are saved whole each time that one is added, so they have to stay small.
pub const max_readings_per_day = 3_000

pub data TooManyReadings {}
pub data LongerThanADay {}

// A reading never overwrites another, since it may be distrusted, now or under later rules. If a
// sensor has several for one time, the screen takes the last one sent that it trusts.
pub fn DayRecords.add_readings(edit self, readings: [Reading]) {
  // No reading is lost, and none is made up.
  claim if succeeds {
    every reading: Reading {
      @readings.has(reading) == ((old @readings).has(reading) or readings.has(reading))
    }
  }

  // None is kept twice.
  claim if succeeds {
    every j in 0..@readings.size {
      every i in 0..j { @readings[i] != @readings[j] }
    }
  }

  claim if fails { identical(self, old self) }
  claim @rain_mm == old @rain_mm and @waterings == old @waterings

  last_sent_first = Set.of(readings.reversed() + @readings).keys()
  if last_sent_first.size > max_readings_per_day { fail TooManyReadings {} }
  @readings = last_sent_first.sorted_by(reading => (reading.time, reading.sensor[..]))
}

// Removes one sensor's readings, or all of them if none is named.
pub fn DayRecords.remove_readings(edit self, sensor: Name?) {
  claim every reading: Reading {
    @readings.has(reading)
      == ((old @readings).has(reading) and sensor is some(named) and reading.sensor != named)
  }

  claim @rain_mm == old @rain_mm and @waterings == old @waterings

  match sensor {
    some(named) => @readings.retain(reading => reading.sensor != named)
    none => @readings.clear()
  }
}

spec fn is_withdrawn(watering: Watering, sent: [Watering]) -> Bool {
  watering.minutes == 0 or any later in sent { later.time == watering.time and later.minutes == 0 }
}

spec fn ran_alike(a: Watering, b: Watering) -> Bool {
  a.time == b.time and a.pump == b.pump and a.liters_per_minute == b.liters_per_minute
}

spec fn have_own_times(waterings: [Watering]) -> Bool {
  every j in 0..waterings.size {
    every i in 0..j { waterings[i].time != waterings[j].time }
  }
}

// One that's sent again changes only the minutes, and if it has none, it's withdrawn.
pub fn DayRecords.add_waterings(edit self, waterings: [Watering]) {
  claim if succeeds { have_own_times(@waterings) }

  // Until it's withdrawn, a watering stays on the pump that ran, at the flow that it had.
  claim if succeeds and have_own_times(old @waterings) {
    every earlier in old @waterings {
      is_withdrawn(earlier, waterings) or any kept in @waterings { ran_alike(kept, earlier) }
    }
  }

  var latest = Map<time.TimeOfDay, Watering>()
  for done, watering in @waterings {
    invariant if have_own_times(@waterings) {
      every earlier in @waterings[..done] { latest.get(earlier.time) == earlier }
    }

    latest[watering.time] = watering
  }

  for done, sent in waterings {
    invariant every began, kept in latest { kept.time == began }
    invariant if have_own_times(@waterings) {
      every earlier in @waterings {
        is_withdrawn(earlier, waterings[..done])
          or latest.get(earlier.time) is some(kept)
            and ran_alike(kept, earlier)
            and kept.minutes > 0
      }
    }

    if sent.minutes == 0 {
      _ = latest.swap_remove(sent.time)
    } else {
      latest.get_or_insert(sent.time, sent).minutes = sent.minutes
    }
  }

  kept = latest.values().filter(it => it.minutes > 0).sorted_by(it => it.time)
  if not fit_in_a_day(kept) { fail LongerThanADay {} }
  @waterings = kept
}

pub fn DayRecords.liters(self) -> Int { @waterings.sum(it => it.minutes * it.liters_per_minute) }

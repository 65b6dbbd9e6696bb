// Decides which readings to trust. A reading is judged only against its sensor's earlier trusted
// readings, so a distrusted one can't even change the verdict on another.
import json { Json }
import time
import ./units { Moisture, Name, Percent, Points }

pub type StuckCount = Int where 2 <= it <= 100

pub data SensorRules is Json {
  min_percent: Moisture,
  max_percent: Moisture,
  stuck_readings: StuckCount,      // A sensor is stuck from this many alike readings in a row.
  stuck_within_percent: Moisture,  // Readings are alike if they differ by no more than this.
  max_jump_percent: Moisture,      // The most that moisture falls a day, or rises with no water.
  correction_percent: Percent,     // The share of a disagreement with the account that's corrected.
} where min_percent < max_percent, "must have a min_percent below its max_percent"

// A broken sensor may report any number, such as -999.
pub data Reading { sensor: Name, time: time.TimeOfDay, moisture_percent: Points }

pub type Doubt = out_of_range | replaced | stuck | jumped

pub data Distrusted { reading: Reading, reason: Doubt }

// A reading, and the wetting from the start of its day up to its time.
pub data Sample { reading: read Reading, wetting: Points }

// One sensor's trusted past.
data Track {
  recent: List<Moisture>,  // Its latest values, oldest first.
  day: Int,                // The day of the last one.
  wetting: Points,         // The season's wetting when that day began.
} where recent.size > 0

spec fn Track.last_value(self) -> Points { @recent[@recent.size - 1] }

// Screens one field's readings, in the order in which they were taken. Of a sensor's readings for
// one time, the last one sent comes first. "Wetting" is how far rain and watering could have raised
// the soil's moisture.
pub type Screen {
  rules: SensorRules,
  field_capacity: Moisture,
  day: Int = 0,
  wetting_before_today: Points = 0,
  tracks: Map<Text, Track> = Map(),
  latest_today: Map<Text, Reading> = Map(),
}

pub fn Screen.new(rules: SensorRules, field_capacity: Moisture) -> Screen {
  Screen { rules, field_capacity }
}

// The wetting from the start of the day of a sensor's last trusted reading until today began.
spec fn Screen.wetting_since(self, track: Track) -> Points { @wetting_before_today - track.wetting }

// Whether water could have raised the last trusted value to within one jump of this one. No amount
// of it raises the soil past field capacity.
spec fn Screen.explains_rise(self, track: Track, sample: Sample) -> Bool {
  moisture = sample.reading.moisture_percent
  moisture - @rules.max_jump_percent <= track.last_value() + @wetting_since(track) + sample.wetting
    and moisture - @rules.max_jump_percent <= max(track.last_value(), @field_capacity)
}

pub spec fn Screen.is_between_days(self) -> Bool { @latest_today.is_empty() }

// `wetting` is the whole day's.
pub fn Screen.end_day(edit self, wetting: Points) {
  claim @is_between_days()

  // Soil doesn't get wetter by waiting: a day explains no more than its own water does.
  claim identical(@tracks, old @tracks) and @rules == old @rules
  claim every _, track in @tracks {
    @wetting_since(track) == (old self).wetting_since(track) + wetting
  }

  @day += 1
  @wetting_before_today += wetting
  @latest_today.clear()
}

// Takes in a day's readings, and returns those that it distrusts.
pub fn Screen.admit_all(edit self, samples: [Sample]) -> List<Distrusted> {
  claim identical(some(self), screened(old self, samples))

  // A day uses only readings that it was given.
  claim if (old self).is_between_days() {
    every used in @readings_used() { samples.any(it => it.reading == used) }
  }

  // The screen would be just the same without any one of those.
  claim every distrusted in result {
    any at in 0..samples.size {
      samples[at].reading == distrusted.reading
        and identical(some(self), screened(old self, samples[..at] + samples[at + 1..]))
    }
  }

  var distrusted = List<Distrusted>()
  for done, sample in samples {
    invariant identical(some(self), screened(old self, samples[..done]))
    invariant if (old self).is_between_days() {
      every _, used in @latest_today { samples.any(it => it.reading == used) }
    }

    invariant every found in distrusted {
      any at in 0..done {
        samples[at].reading == found.reading and leaves_no_trace(old self, samples, at)
      }
    }

    if @admit(sample) is some(reason) {
      distrusted.push(Distrusted { reading: sample.reading, reason })
    }
  }

  prove every at in 0..samples.size {
    if leaves_no_trace(old self, samples, at) {
      identical(some(self), screened(old self, samples[..at] + samples[at + 1..]))
    }
  } by {
    goes_on_alike(old self, samples[..at + 1], samples[..at], samples[at + 1..])
  }

  distrusted
}

// To a proof, this is none if the call doesn't return.
fn admitted(screen: Screen, sample: Sample) -> Screen? {
  var next = copy screen
  _ = next.admit(sample)
  next
}

// The screen after it has been given each of these in turn.
pub spec fn screened(screen: Screen, samples: [Sample]) -> Screen? {
  last = samples.last() else return screen
  before = screened(screen, samples[..samples.size - 1]) else return none
  admitted(before, last)
}

spec fn leaves_no_trace(screen: Screen, samples: [Sample], at: Int) -> Bool {
  0 <= at < samples.size
    and identical(screened(screen, samples[..at + 1]), screened(screen, samples[..at]))
}

proof fn goes_on_alike(screen: Screen, a: [Sample], b: [Sample], rest: [Sample]) {
  require identical(screened(screen, a), screened(screen, b))
  claim identical(screened(screen, a + rest), screened(screen, b + rest))

  if rest.size > 0 { goes_on_alike(screen, a, b, rest[..rest.size - 1]) }
}

// Takes in a reading, or returns the reason to distrust it.
pub fn Screen.admit(edit self, sample: Sample) -> Doubt? {
  spec reading = sample.reading

  // A distrusted reading leaves no trace, in what's sensed or in how later ones are judged.
  claim if result is not none { identical(self, old self) }
  claim if result is none { @latest_today.get(reading.sensor) == reading }
  claim if result is none {
    @rules.min_percent <= reading.moisture_percent <= @rules.max_percent
  }

  // A rise that isn't explained is never trusted.
  claim if result is none and (old @tracks).get(reading.sensor) is some(track) {
    (old self).explains_rise(track, sample)
  }

  // Only such a rise has jumped, or a fall of more than one jump a day.
  claim if result == :jumped {
    (old @tracks).get(reading.sensor) is some(track)
      and (not (old self).explains_rise(track, sample)
        or track.last_value() - reading.moisture_percent
          > @rules.max_jump_percent * max(@day - track.day, 1))
  }

  // A sensor's next rise is measured from its own last trusted reading, and from that day's water.
  claim if result is none {
    @tracks.get(reading.sensor) is some(track)
      and track.last_value() == reading.moisture_percent
      and @wetting_since(track) == 0
  }

  claim every other: Text {
    other == reading.sensor or @tracks.get(other) == (old @tracks).get(other)
  }

  claim identical(self, Screen { ..old self, tracks: @tracks, latest_today: @latest_today })

  if @doubt(sample) is some(doubt) { return doubt }

  Reading { sensor, moisture_percent, .. } = sample.reading
  var recent = List<Moisture>()
  if @tracks.get(sensor) is some(track) {
    recent.extend(track.recent.last_items(@rules.stuck_readings - 2))
  }

  recent.push(moisture_percent)
  @tracks[sensor] = Track { recent, day: @day, wetting: @wetting_before_today }
  @latest_today[sensor] = sample.reading
  none
}

fn Screen.doubt(self, sample: Sample) -> Doubt? {
  reading = sample.reading
  moisture = reading.moisture_percent
  if not (@rules.min_percent <= moisture <= @rules.max_percent) { return :out_of_range }
  if @latest_today.get(reading.sensor)?.time == reading.time { return :replaced }

  track = try @tracks.get(reading.sensor)
  if @is_stuck(track, moisture) { return :stuck }
  if @has_jumped(track, sample) { :jumped } else { none }
}

fn Screen.is_stuck(self, track: Track, moisture: Points) -> Bool {
  track.recent.size == @rules.stuck_readings - 1
    and track.recent.all(earlier => (moisture - earlier).abs() <= @rules.stuck_within_percent)
}

// Soil dries by itself, so the allowed fall grows with each day. It gets wetter only if water is
// added, and what's added beyond field capacity drains.
fn Screen.has_jumped(self, track: Track, sample: Sample) -> Bool {
  last = track.recent[track.recent.size - 1]
  wetting = @wetting_before_today + sample.wetting - track.wetting
  max_fall = @rules.max_jump_percent * max(@day - track.day, 1)
  max_rise = @rules.max_jump_percent + min(wetting, max(@field_capacity - last, 0))
  not (-max_fall <= sample.reading.moisture_percent - last <= max_rise)
}

// Each sensor's last trusted reading of the day, so that one which reports often counts no more
// than the others.
pub fn Screen.readings_used(self) -> List<Reading> { @latest_today.values() }

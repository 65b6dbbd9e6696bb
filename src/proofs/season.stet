// The rules that compare one day of a season with and without a record.
part of season

// Rule 2, for any one day. If a reading is listed as distrusted, then without it the day has the
// same entry and evidence, and hands on the same Carryover. Nothing else reaches later days.
pub fn distrusted_reading_changes_nothing(
  planting: Planting,
  carried: Carryover,
  date: Date,
  weather: Weather,
  records: DayRecords,
  at: Size,
) -> ProofOnly<Bool> {
  claim result

  // A saved day has no reading twice.
  reading = records.readings.get(at) else return proof_only(true)
  others = records.readings[..at] + records.readings[at + 1..]
  if others.has(reading) { return proof_only(true) }

  var carried_with = copy carried
  with_it = planting.settle_day(edit carried_with, date, weather, records)
  if not with_it.readings_distrusted.any(it => it.reading == reading) { return proof_only(true) }

  var carried_without = copy carried
  fewer = DayRecords { ..records, readings: others }
  without_it = planting.settle_day(edit carried_without, date, weather, fewer)

  spec root_depth = with_it.stage.root_depth_mm
  spec rain = measured_rain(records, weather)
  spec progress = planting.progress(date, records)
  spec all = samples(records.readings, root_depth, rain, progress)
  prove samples(fewer.readings, root_depth, rain, progress) == all[..at] + all[at + 1..]
  prove every i, sample in all { sample.reading != reading or i == at }

  proof_only(
    identical(carried_with, carried_without)
      and with_it == Day { ..without_it, readings_distrusted: with_it.readings_distrusted }
  )
}

// Rule 12, for any one day. Without a watering that began after each of its readings, the day has
// the same verdicts and the same correction.
pub fn later_watering_changes_nothing(
  planting: Planting,
  carried: Carryover,
  date: Date,
  weather: Weather,
  records: DayRecords,
  at: Size,
) -> Bool {
  claim result

  later = records.waterings.get(at) else return true
  began = later.time.ms_since_midnight()
  if records.readings.any(it => it.time.ms_since_midnight() > began) { return true }

  var carried_with = copy carried
  with_it = planting.settle_day(edit carried_with, date, weather, records)

  var carried_without = copy carried
  fewer = DayRecords { ..records, waterings: records.waterings[..at] + records.waterings[at + 1..] }
  without_it = planting.settle_day(edit carried_without, date, weather, fewer)

  prove with_it.stage == without_it.stage

  // The watering has pumped nothing by any reading's time, so the screen is given the same samples.
  prove every ms in 0..=began {
    timeline.pumped_by(records.waterings, ms) == timeline.pumped_by(fewer.waterings, ms)
  }

  spec root_depth = with_it.stage.root_depth_mm
  spec rain = measured_rain(records, weather)
  spec all = planting.progress(date, records)
  spec others = planting.progress(date, fewer)
  prove every reading in records.readings {
    all.todays_water_by(reading.time) == others.todays_water_by(reading.time)
  }

  prove every reading in records.readings {
    all.all_water_by(reading.time) == others.all_water_by(reading.time)
  }

  prove samples(records.readings, root_depth, rain, all)
    == samples(records.readings, root_depth, rain, others)
  prove with_it.readings_distrusted == without_it.readings_distrusted
  prove with_it.readings_used == without_it.readings_used

  // The readings used are among those, so they sense the same too.
  spec used = with_it.readings_used
  prove every reading in used { records.readings.has(reading) }
  prove every reading in used {
    all.todays_water_by(reading.time) == others.todays_water_by(reading.time)
  }

  prove used.map(it => all.todays_water_by(it.time))
    == used.map(it => others.todays_water_by(it.time))
  prove used.map(it => all.overnight_water_after(it.time))
    == used.map(it => others.overnight_water_after(it.time))
  prove planting.sensed(root_depth, used, all) == planting.sensed(root_depth, used, others)
  prove with_it.account.root_change_mm == without_it.account.root_change_mm

  with_it.readings_used == without_it.readings_used
    and with_it.readings_distrusted == without_it.readings_distrusted
    and with_it.account.sensor_correction_mm == without_it.account.sensor_correction_mm
}

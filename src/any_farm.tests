// Tests the rules in NOTES.md on generated farms, from saving the records all the way to the
// advice. The expectations are worked out from the inputs and the advice, without the code's own
// helpers.
import random
import time { Date }
import ./advice { Advice, Farm, FieldAdvice }
import ./farm { Field }
import ./histories { History, Sketch }
import ./records { Watering }
import ./season { Day }
import ./sensors { Distrusted, Reading, SensorRules }
import ./units { Mm }

fn advise(history: History) -> Advice { history.farm().advise(history.today) }

fn today_of(field: FieldAdvice) -> Day {
  field.evidence.recent_days.last() else panic("the evidence ends with today")
}

test "every day balances, and opens with what the last one closed with" (sketch: Sketch) {
  history = histories.each_kind(sketch)
  farm = history.farm()
  for field in advise(history).fields {
    planting = farm.plantings.get(field.field) else panic("an advised field exists")
    for entries in [
      planting.season(farm.weather, history.today).map(it => it.account),
      field.outlook.map(it => it.account),
    ] {
      var water: Mm = entries[0].opening_mm
      for entry in entries {
        expect entry.opening_mm == water
        water += entry.root_change_mm + entry.sensor_correction_mm + entry.rain_mm
        water += entry.watering_mm - entry.crop_use_mm - entry.drainage_mm
        expect entry.closing_mm == water
      }
    }
  }
}

// This goes through the account until today, and on through the outlook.
test "soil that roots reach has its planting moisture, and beyond that just what has drained" (
  sketch: Sketch,
) {
  history = histories.each_kind(sketch)
  farm = history.farm()
  for field in advise(history).fields {
    planting = farm.plantings.get(field.field) else panic("an advised field exists")
    season = planting.season(farm.weather, history.today)
    entries = season[..season.size - 1].map(it => it.account) + field.outlook.map(it => it.account)
    roots = season.map(it => it.stage.root_depth_mm) + field.outlook[1..].map(planned => {
      planting.crop.stages.first_where(it => it.name == planned.stage)?.root_depth_mm
        else panic("a planned stage is the crop's")
    })

    (empty, full) = (planting.soil.wilting_point_percent, planting.soil.field_capacity_percent)
    planted = min(max(planting.field.moisture_at_planting_percent, empty), full) - empty

    // These are in tenths of a millimeter. Rounding leaves what was found between the last two.
    var drained = 0, least_found = 0, most_found = 0
    for age in 1..entries.size {
      drained += entries[age - 1].drainage_mm.units
      if roots[age] <= roots[age - 1] { continue }

      entry = if age == season.size - 1 { season[age].account } else { entries[age] }
      (gained, held) = (entry.root_change_mm.units, planted.units * (roots[age] - roots[age - 1]))
      least_found += max(gained - held.ceil_div(100), 0)
      most_found += gained - held / 100
      expect gained >= held / 100 and least_found <= drained

      room = (entry.capacity_mm - entries[age - 1].capacity_mm).units
      expect gained == room or gained < room and most_found >= drained
    }
  }
}

fn without_distrusted(take advice: Advice) -> Advice {
  for edit field in advice.fields {
    for edit past in field.evidence.recent_days { past.readings_distrusted.clear() }
  }

  advice
}

test "the advice is the same if all or any of the distrusted readings are never sent" (
  sketch: Sketch,
  leaves_out_all: Bool,
) {
  history = histories.each_kind(sketch)
  var cleaned = copy history, rng = random.new(sketch.seed)
  for edit field in cleaned.fields {
    if field.field.planted_on > history.today { continue }
    for past in field.planting().season(history.weather, history.today) {
      for distrusted in past.readings_distrusted {
        if leaves_out_all or rng.below(2) == 0 {
          field.readings.retain(it => it != (past.date, distrusted.reading))
        }
      }
    }
  }

  expect without_distrusted(advise(cleaned)) == without_distrusted(advise(history))
}

// The test above can't see a reading that was lost when another was saved.
test "a reading that no rules would trust can be sent at any point" (sketch: Sketch) {
  history = histories.each_kind(sketch)
  var noisy = copy history, rng = random.new(sketch.seed)
  for edit field in noisy.fields {
    for (date, sent) in copy field.readings {
      noise = Reading { ..sent, moisture_percent: -1 }
      field.readings.insert(rng.between(0, field.readings.size), (date, noise))
    }
  }

  expect without_distrusted(advise(noisy)) == without_distrusted(advise(history))
}

// The rules here trust any moisture, so moving a reading changes no verdict.
test "it makes no difference how far a reading is beyond full or empty" (sketch: Sketch) {
  history = histories.each_kind(sketch)
  for drawn in history.fields {
    if drawn.field.planted_on > history.today { continue }
    var sent = copy drawn
    sent.rules = SensorRules {
      ..drawn.rules,
      min_percent: 0,
      max_percent: 100,
      max_jump_percent: 100,
    }

    // Each is from a sensor of its own, so none is stuck or replaced.
    for i, edit it in sent.readings { it.1.sensor = "{i}" }

    var further = copy sent
    for edit it in further.readings {
      moisture = it.1.moisture_percent
      if moisture >= sent.soil.field_capacity_percent { it.1.moisture_percent = 100 }
      if 0 <= moisture <= sent.soil.wilting_point_percent { it.1.moisture_percent = 0 }
    }

    seasons = [sent, further].map(it => it.planting().season(history.weather, history.today))
    for age, past in seasons[0] {
      other = seasons[1][age]
      expect (past.sensed_percent, past.account) == (other.sensed_percent, other.account)
    }
  }
}

fn verdicts_and_correction(past: Day) -> (List<Reading>, List<Distrusted>, Mm) {
  (past.readings_used, past.readings_distrusted, past.account.sensor_correction_mm)
}

test "a watering that began after a day's last reading changes no verdict or correction that day" (
  sketch: Sketch,
) {
  history = histories.each_kind(sketch)
  var rng = random.new(sketch.seed)
  for field in history.fields {
    if field.field.planted_on > history.today { continue }
    days = field.planting().season(history.weather, history.today)
    past = days[rng.below(days.size)]
    times = field.readings.filter(it => it.0 == past.date).map(it => it.1.time)
    last = times.max() else continue

    var watered = copy field
    began = last.plus(Duration.from_ms(rng.between(1, 3_000_000)))
    watering = Watering { ..histories.draw_watering(edit rng), time: began }
    watered.waterings.push((past.date, watering))
    after = watered.planting().season(history.weather, past.date)
    expect after.last().map(verdicts_and_correction) == verdicts_and_correction(past)
  }
}

// The water that one minute puts on a field's roots, in hundredths of a liter.
fn per_minute(farm: Farm, field: Field) -> Int {
  pump = farm.pumps.get(field.pump) else panic("a field's pump exists")
  pump.liters_per_minute * field.efficiency_percent
}

// The room in a field's soil before its run on the day that's `ahead` of today, in the same unit.
// Today's comes from the account.
fn room(field: FieldAdvice, ahead: Int) -> Int {
  (entry, so_far) = (field.outlook[ahead].account, today_of(field).account)
  room: Mm = if ahead == 0 {
    so_far.capacity_mm
      - so_far.opening_mm
      - so_far.root_change_mm
      - so_far.sensor_correction_mm
      - so_far.watering_mm
      - max(so_far.rain_mm, entry.rain_mm)
  } else {
    entry.capacity_mm
      - field.outlook[ahead - 1].account.closing_mm
      - entry.root_change_mm
      - entry.rain_mm
  }

  room.units * field.evidence.field.area_m2 * 10
}

fn minutes_for(advice: Advice, field: Str, date: Date) -> Int {
  advice.runs.sum(run => if run.field == field and run.date == date { run.minutes } else { 0 })
}

test "no field is given more than its soil has room for" (sketch: Sketch) {
  history = histories.each_kind(sketch)
  (farm, advice) = (history.farm(), advise(history))
  for field in advice.fields {
    for ahead, planned in field.outlook {
      pumped =
        minutes_for(advice, field.field, planned.date) * per_minute(farm, field.evidence.field)
      expect pumped <= max(room(field, ahead), 0)

      // The outlook counts that water, so the next day's room is right too.
      recorded: Mm = if ahead == 0 { today_of(field).account.watering_mm } else { 0 }
      expect (planned.account.watering_mm - recorded).units
        == pumped / (field.evidence.field.area_m2 * 10)
    }
  }
}

// What's left of a pump's day after its recorded waterings and its advised runs.
fn minutes_left(farm: Farm, advice: Advice, name: Str, date: Date) -> Int {
  pump = farm.pumps.get(name) else panic("a field's pump exists")
  var recorded = 0
  for days_before in [0, 1] {
    began = date.plus_days(-days_before) else panic("that's a date")
    if began > advice.date { continue }
    standing = farm.plantings.values().flat_map(it => it.records.get(began)?.waterings else [])
    for watering in standing + (farm.deleted_waterings.get(began) else []) {
      before_date = max(days_before * 86_400_000 - watering.time.ms_since_midnight(), 0) / 60_000
      if watering.pump == name { recorded += max(watering.minutes - before_date, 0) }
    }
  }

  advised =
    advice.runs.sum(run => if run.pump == name and run.date == date { run.minutes } else { 0 })
  hours = farm.pump_hours.get(name)?.get(date) else pump.hours_per_day
  max((hours * 60).to_int(:down) - recorded, 0) - advised
}

test "no pump is asked for more than its hours" (sketch: Sketch) {
  history = histories.each_kind(sketch)
  (farm, advice) = (history.farm(), advise(history))
  for run in advice.runs { expect minutes_left(farm, advice, run.pump, run.date) >= 0 }
}

fn step_of(farm: Farm, pump: Str) -> Int {
  farm.pumps.get(pump)?.step_minutes else panic("a field's pump exists")
}

test "every run can be set on its pump's timer" (sketch: Sketch) {
  history = histories.each_kind(sketch)
  farm = history.farm()
  for run in advise(history).runs { expect run.minutes % step_of(farm, run.pump) == 0 }
}

test "a field is left too dry only if its pump has no time or its soil has no room for a step" (
  sketch: Sketch,
) {
  history = histories.each_kind(sketch)
  (farm, advice) = (history.farm(), advise(history))
  for field in advice.fields {
    step = step_of(farm, field.evidence.field.pump)
    for date in field.too_dry_on {
      one_more =
        (minutes_for(advice, field.field, date) + step) * per_minute(farm, field.evidence.field)
      expect minutes_left(farm, advice, field.evidence.field.pump, date) < step
        or one_more > room(field, time.days_between(history.today, date))
    }
  }
}

fn with_water_early_off(take history: History) -> History {
  for _, edit pump in history.pumps { pump.water_early = false }

  history
}

test "watering early leaves no field further below its refill point, and none more or less urgent" (
  sketch: Sketch,
) {
  history = histories.each_kind(sketch)
  (advice, usual) = (advise(history), advise(with_water_early_off(history)))
  expect not usual.runs.any(run => run.is_early)
  expect advice.fields.map(it => (it.field, it.urgency, it.due_on))
    == usual.fields.map(it => (it.field, it.urgency, it.due_on))

  for i, field in advice.fields {
    for ahead, day in field.outlook {
      usual_closing = usual.fields[i].outlook[ahead].account.closing_mm
      expect day.account.closing_mm >= min(usual_closing, day.refill_point_mm)
    }
  }
}

test "a pump runs early only on a day when it leaves no due field waiting" (sketch: Sketch) {
  history = histories.each_kind(sketch)
  (farm, advice) = (history.farm(), advise(history))
  for at, run in advice.runs {
    if not run.is_early { continue }
    expect advice.runs[at..].all(later => later.is_early or later.date > run.date)
    expect not advice.runs[..at].any(
      it => it.pump == run.pump and it.date == run.date and it.is_cut_short
    )

    for field in advice.fields {
      if field.evidence.field.pump != run.pump or not field.too_dry_on.has(run.date) { continue }
      one_more = (minutes_for(advice, field.field, run.date) + step_of(farm, run.pump))
        * per_minute(farm, field.evidence.field)
      expect one_more > room(field, time.days_between(history.today, run.date))
    }
  }
}

test "the crowded farms often have several early runs in a day, and some that are cut short" {
  early =
    List.filled_by(100, seed => advise(histories.crowded(u64(seed))).runs.filter(it => it.is_early))
  expect early.count(runs => runs.group_by(it => it.date).size < runs.size) >= 10
  expect early.count(runs => runs.any(it => it.is_cut_short)) >= 10
}

// Otherwise a change to the generator could leave the other tests with nothing to catch.
test "the generated farms reach every verdict, stage and urgency" {
  var seen = Set<Text>()
  for seed in 0..40 {
    advice = advise(histories.ordinary(u64(seed)).history())
    if advice.runs.any(run => run.is_cut_short) { seen.add("cut short") }
    if advice.runs.any(run => run.is_early) { seen.add("early") }
    if not advice.unadvised.is_empty() { seen.add("unadvised") }
    for field in advice.fields {
      seen.add(field.urgency.name)
      seen.add(today_of(field).stage.name)
      for distrusted in today_of(field).readings_distrusted { seen.add(distrusted.reason.name) }
    }
  }

  expect sensors.Doubt.all.all(doubt => seen.has(doubt.name))
  expect ["today", "soon", "not_due", "cut short", "early", "unadvised", "stage 4"].all(
    it => seen.has(it)
  )
}

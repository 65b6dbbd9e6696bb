// A slow, plain version of what README.md and NOTES.md say about the advice and early runs, in the
// units of plain_account.tests. Like that one, it calls none of the program's functions.
import time { Date }
import ./advice { Advice, PumpDay, Urgency }
import ./crops { Stage }
import ./histories { FieldHistory, History, Sketch }
import ./plain_account { PlainDay, PlainEntry, close, plain_day, plain_entry, waterings_on }
import ./pumping { Run }
import ./units { Mm }

// A field's day as it would go with no run.
data Unwatered {
  name: Text,
  date: Date,
  entry: PlainEntry,
  demand: Int,
  refill_point: Int,
  stage: Stage,
}

fn Unwatered.is_due(self) -> Bool { @entry.closing < @refill_point }

fn Unwatered.is_more_urgent(self, other: Unwatered) -> Bool {
  if @date != other.date { return @date < other.date }

  // A stage that's never watered comes last.
  (mine, theirs) = if @refill_point == 0 or other.refill_point == 0 {
    (other.refill_point, @refill_point)
  } else {
    (@entry.closing * other.refill_point, other.entry.closing * @refill_point)
  }

  mine < theirs or mine == theirs and @name < other.name
}

data PlainField {
  history: read FieldHistory,
  season: Frozen<List<PlainDay>>,
  unwatered: List<Unwatered> = [],
  outlook: List<PlainEntry> = [],
}

// The day that sets the field's urgency.
fn PlainField.deciding_day(self) -> Unwatered {
  @unwatered.first_where(day => day.is_due()) else @unwatered[@unwatered.size - 1]
}

// `dates` are the days to plan, from today.
fn PlainField.next_day(self, farm: History, dates: [Date]) -> Unwatered {
  (today, ahead) = (@season[@season.size - 1], @outlook.size)
  skies = dates.filter_map(date => farm.weather.get(date))
  warmth = today.warmth + skies[..ahead].sum(sky => plain_account.warmth_of(@history.crop, sky))
  stage = plain_account.stage_after(@history.crop, warmth)
  capacity = plain_account.water_at(@history, stage)

  var entry = if ahead == 0 {
    plain_account.open(
      today.entry.opening + today.entry.root_change + today.entry.correction,
      capacity,
    )
  } else {
    // Today has the account's root change, and the outlook's drainage.
    var entries = @season[..@season.size - 1].map(it => it.entry) + @outlook
    entries[@season.size - 1].root_change = today.entry.root_change
    stages = @season.map(it => it.stage) + @unwatered[1..].map(it => it.stage) + [stage]
    plain_account.open_next(@history, entries, stages)
  }

  if ahead == 0 {
    (entry.rain, entry.watering) = (today.entry.rain, today.entry.watering)
  }

  if ahead > 0 or skies[0].source is :forecast {
    entry.rain = max(entry.rain, skies[ahead].rain_mm.units)
  }

  demand = plain_account.demand_of(stage, skies[ahead])
  refill_point = capacity - capacity * stage.allowed_depletion_percent / 100
  Unwatered {
    name: @history.name,
    date: dates[ahead],
    entry: close(entry, demand),
    demand,
    refill_point,
    stage,
  }
}

// Counts the minutes of each watering that began on that date, and those that ran on into it.
fn minutes_recorded(farm: History, pump: Str, date: Date) -> Int {
  var minutes = 0
  for days_before in [0, 1] {
    began = date.plus_days(-days_before) else panic("that's a date")
    if began > farm.today { continue }
    standing = farm.fields.flat_map(it => waterings_on(it, began))
    for watering in standing + (farm.deleted_waterings.get(began) else []) {
      if watering.pump != pump { continue }
      for minute in 1..=watering.minutes {
        ends = Duration.from_ms(watering.time.ms_since_midnight()) + 1m * minute
        if ends > 24h * days_before { minutes += 1 }
      }
    }
  }

  minutes
}

fn minutes_available(farm: History, pump: Str, date: Date) -> Int {
  usual = farm.pumps.get(pump) else panic("a field's pump exists")
  hours = farm.pump_hours.get((pump, date)) else usual.hours_per_day
  max(hours.units * 60 / 10 - minutes_recorded(farm, pump, date), 0)
}

fn minutes_planned(runs: [Run], pump: Str, date: Date) -> Int {
  runs.sum(it => if it.pump == pump and it.date == date { it.minutes } else { 0 })
}

// Runs the pump a step at a time, until there's enough water, no room or no time.
fn plain_run(
  farm: History,
  history: FieldHistory,
  day: Unwatered,
  rain_to_come: Int,
  earlier: [Run],
) -> Run {
  (field, entry) = (history.field, day.entry)
  pump = farm.pumps.get(field.pump) else panic("a field's pump exists")
  free =
    minutes_available(farm, field.pump, day.date) - minutes_planned(earlier, field.pump, day.date)

  held = entry.opening + entry.root_change + entry.rain + entry.watering
  room = max(entry.capacity - held, 0)
  wanted = if day.is_due() {
    max(room - rain_to_come, day.refill_point + day.demand - held)
  } else {
    room - rain_to_come
  }

  // These two are in hundredths of a liter.
  (per_minute, per_tenth_mm) =
    (pump.liters_per_minute * field.efficiency_percent, field.area_m2 * 10)
  var minutes = 0, is_cut_short = false
  while minutes * per_minute < wanted * per_tenth_mm
      and (minutes + pump.step_minutes) * per_minute <= room * per_tenth_mm {
    is_cut_short = minutes + pump.step_minutes > free
    if is_cut_short { break }
    minutes += pump.step_minutes
  }

  Run {
    date: day.date,
    field: history.name,
    pump: field.pump,
    minutes,
    water_mm: Mm.units(minutes * per_minute / per_tenth_mm),
    room_mm: Mm.units(room),
    is_cut_short,
    is_early: not day.is_due(),
  }
}

data PlainPlan {
  farm: read History,
  dates: [Date],
  fields: List<PlainField>,
  runs: List<Run> = [],
  days_planned: Int = 0,
}

// Gives the field at `at` its run on the latest day, and returns its minutes.
fn PlainPlan.water(edit self, at: Int) -> Int {
  ahead = @days_planned - 1
  rain_to_come =
    @dates[ahead + 1..].first_items(2).sum(date => @farm.weather.get(date)?.rain_mm.units else 0)
  edit field = @fields[at]
  day = field.unwatered[ahead]
  run = plain_run(@farm, field.history, day, rain_to_come, @runs)
  watered = PlainEntry { ..day.entry, watering: day.entry.watering + run.water_mm.units }
  field.outlook[ahead] = close(watered, day.demand)
  if run.minutes > 0 { @runs.push(run) }
  run.minutes
}

// Adds a day on which only the fields that are due are watered. It leaves them in that day's order.
fn PlainPlan.add_day(edit self) {
  ahead = @days_planned
  @days_planned += 1
  for edit field in @fields {
    field.unwatered.push(field.next_day(@farm, @dates))
    field.outlook.push(field.unwatered[ahead].entry)
  }

  @fields.sort_with((a, b) => a.unwatered[ahead].is_more_urgent(b.unwatered[ahead]))
  for at in 0..@fields.size {
    if @fields[at].unwatered[ahead].is_due() { _ = @water(at) }
  }
}

fn PlainPlan.finished_without_early_runs(take self) -> PlainPlan {
  while @days_planned < @dates.size { @add_day() }

  self
}

// Every field's shortfall on every day, in order of name and then of date.
fn PlainPlan.shortfalls(self) -> List<Int> {
  @fields.sorted_by(it => it.history.name[..]).flat_map(field => {
    List.filled_by(
      @dates.size,
      i => max(field.unwatered[i].refill_point - field.outlook[i].closing, 0),
    )
  })
}

fn PlainPlan.add_early_runs(edit self) {
  for at in 0..@fields.size {
    day = @fields[at].unwatered[@days_planned - 1]
    pump = @farm.pumps.get(@fields[at].history.field.pump) else panic("a field's pump exists")
    if day.is_due() or not pump.water_early or day.stage.allowed_depletion_percent == 100 {
      continue
    }

    var tried = copy self
    if tried.water(at) == 0 { continue }
    with_run = tried.finished_without_early_runs().shortfalls()
    without_run = @finished_without_early_runs().shortfalls()
    changes = List.filled_by(with_run.size, i => with_run[i] - without_run[i])
    if changes.any(it => it < 0) and not changes.any(it => it > 0) { _ = @water(at) }
  }
}

pub fn expect_plain_advice(farm: History, advice: Advice) {
  var dates: List<Date> = [farm.today]
  while dates.size < 14
      and farm.today.plus_days(dates.size) is some(next)
      and farm.weather.has(next) {
    dates.push(next)
  }

  var fields = List<PlainField>(), unadvised = Set<Text>()
  for history in farm.fields {
    match plain_account.plain_season(history, farm.weather, farm.today) {
      some(season) => fields.push(PlainField { history, season: Frozen.of(season) })
      none => unadvised.add(history.name)
    }
  }

  var plan = PlainPlan { farm, dates, fields }
  usual = plan.finished_without_early_runs()
  for _ in dates {
    plan.add_day()
    plan.add_early_runs()
  }

  expect advice.runs == plan.runs
  expect advice.planned_through == dates[dates.size - 1]
  expect Set.of(advice.unadvised.map(it => it.field)) == unadvised
  expect advice.pump_days == dates.flat_map(date => farm.pumps.keys().sorted().map(pump => PumpDay {
    date,
    pump,
    available_minutes: minutes_available(farm, pump, date),
    planned_minutes: minutes_planned(advice.runs, pump, date),
  }))

  var ranked = copy usual.fields
  ranked.sort_with((a, b) => a.deciding_day().is_more_urgent(b.deciding_day()))
  expect advice.fields.map(it => it.field) == ranked.map(it => it.history.name)
  for i, advised in advice.fields {
    ranked[i].expect_as_urgent_as(advised)
    field = plan.fields.first_where(it => it.history.name == advised.field)
      else panic("both plans have it")
    field.expect_same_as(advised)
  }
}

fn PlainField.expect_as_urgent_as(self, advised: advice.FieldAdvice) {
  due = @unwatered.find_where(day => day.is_due())
  expect advised.due_on == due.map(ahead => @unwatered[ahead].date)
  expect advised.urgency == match due {
    none => Urgency.not_due
    some(0) => :today
    else => :soon
  }
}

fn PlainField.expect_same_as(self, advised: advice.FieldAdvice) {
  var too_dry_on = List<Date>()
  for ahead, day in @unwatered {
    if @outlook[ahead].closing < day.refill_point { too_dry_on.push(day.date) }
  }

  expect advised.too_dry_on == too_dry_on
  expect advised.outlook.map(it => plain_entry(it.account)) == @outlook
  expect advised.outlook.map(it => (it.date, it.refill_point_mm.units))
    == @unwatered.map(it => (it.date, it.refill_point))
  expect advised.evidence.recent_days.map(plain_day) == @season.last_items(7)
  expect advised.evidence.last_trusted_reading_on
    == @season.last_where(day => not day.used.is_empty())?.date
}

test "the runs, the outlooks and their order are the plain version's" (sketch: Sketch) {
  history = histories.each_kind(sketch)
  expect_plain_advice(history, history.farm().advise(history.today))
}

// Plans a farm's pumping a day at a time, and carries each field's outlook forward by its share.
import time { Date }
import ./balance { Entry }
import ./dryness { Dryness }
import ./evidence { Evidence }
import ./outlook { Outlook, PlannedDay, come_after, rain_on, recorded }
import ./pumping { Need, Rota, Run, depth, fits, minutes_for }
import ./season { Planting }
import ./units { Depth, Minutes }
import ./weather { Weather }

// What a field asked for on one day, and the pump time that it got.
pub data Turn { need: Need, minutes: Minutes }

// Whether this day of the field's outlook had that need and counts those minutes, and ends too dry
// only if they fell short or filled the soil.
pub spec fn Turn.is_shown_by(self, day: PlannedDay, recorded: Int) -> Bool {
  @need.room.units == day.room_for_run(recorded)
    and @need.dryness == day.without_run(recorded)
    and day.account.watering_mm.units == recorded + depth(@need, @minutes)
    and (not day.is_too_dry()
      or @minutes < @need.minutes()
      or not fits(@need, @minutes + @need.step_minutes, @need.room))
}

spec fn Turn.is_early(self) -> Bool { not @need.dryness.is_too_dry() and @need.wanted > 0 }

// A field while its days are being planned.
pub type Plot {
  pub readonly name: Text,
  pub readonly evidence: Frozen<Evidence>,  // It can be large, and a farm has two plans.
  pub readonly outlook: Outlook,
  pub readonly turns: List<Turn> = [],
}
  claim @outlook.today == @evidence.today().date and @outlook.so_far == @evidence.today().account
  claim @turns.size == @outlook.planned.size
  claim every ahead, turn in @turns {
    turn.need.name == @name
      and turn.need.field == @evidence.field
      and turn.need.liters_per_minute == @evidence.pump.liters_per_minute
      and turn.need.step_minutes == @evidence.pump.step_minutes
      and turn.is_shown_by(@outlook.planned[ahead], recorded(@outlook.so_far, ahead))
  }

  // A field that's due wants filling, and any other wants nothing unless it may be watered early.
  claim every ahead, turn in @turns {
    if turn.need.dryness.is_too_dry() {
      turn.need.wanted.units
        >= turn.need.room.units
          - rain_on(@outlook.prospects, ahead + 1)
          - rain_on(@outlook.prospects, ahead + 2)
    } else {
      turn.need.wanted == 0 or @evidence.pump.water_early and turn.need.dryness.refill_point > 0
    }
  }

pub spec fn Plot.has_no_early_runs(self) -> Bool {
  every turn in @turns { not turn.is_early() }
}

pub spec fn Plot.is_same_field(self, other: Plot) -> Bool {
  @name == other.name
    and @evidence == other.evidence
    and @outlook.prospects == other.outlook.prospects
}

pub fn Plot.new(
  name: Str,
  planting: Planting,
  take evidence: Evidence,
  coming: [(Date, Weather)],
) -> Plot {
  proved require come_after(evidence.today().date, coming)
  claim result.name == name and result.evidence.value == evidence and result.turns.is_empty()
  claim result.outlook.prospects.size == coming.size + 1

  outlook = Outlook(planting, evidence.today(), coming)
  Plot { name, evidence: Frozen.of(evidence), outlook }
}

fn Plot.restarted(self) -> Plot {
  Plot { name: @name, evidence: @evidence, outlook: @outlook.restarted() }
}

// A stage that allows 100% depletion has no refill point, and is never watered.
fn Plot.may_run_early(self, ahead: Size) -> Bool {
  @evidence.pump.water_early and @outlook.prospects[ahead].refill_point() > 0
}

// The part of a Need that depends on the day.
pub data Thirst { wanted: Depth, room: Depth, dryness: Dryness }

// What the field asks for on the day that's `ahead` of today, given that day's entry with no run.
pub fn Plot.thirst(self, ahead: Size, unwatered: Entry, runs_early: Bool) -> Thirst {
  Thirst {
    wanted: @outlook.water_wanted(ahead, unwatered, runs_early and @may_run_early(ahead)) else 0,
    room: unwatered.room(),
    dryness: @outlook.prospects[ahead].dryness(unwatered),
  }
}

fn Plot.need(self, runs_early: Bool) -> Need {
  Thirst { wanted, room, dryness } = @thirst(@turns.size, @outlook.next_day().account, runs_early)
  Need {
    name: @name,
    field: @evidence.field,
    liters_per_minute: @evidence.pump.liters_per_minute,
    step_minutes: @evidence.pump.step_minutes,
    wanted,
    room,
    dryness,
  }
}

// What a run of this length puts on the field.
pub fn Plot.water_from(self, minutes: Minutes) -> Depth {
  @evidence.field.depth_of(minutes * @evidence.pump.liters_per_minute)
}

fn Plot.take_turn(edit self, runs_early: Bool, minutes: Minutes) {
  claim @turns == old @turns + [Turn { need: (old self).need(runs_early), minutes }]
  claim @is_same_field(old self)
  claim runs_early or not @turns[@turns.size - 1].is_early()

  need = @need(runs_early)
  water = @water_from(minutes)
  prove if minutes >= need.minutes() and fits(need, minutes + need.step_minutes, need.room) {
    water >= need.wanted
  }

  day = @outlook.plan_day(water)
  prove need.room.units == day.room_for_run(recorded(@outlook.so_far, @turns.size))
  @turns.push(Turn { need, minutes })
}

// The first day that would have ended too dry with no run, counted from today.
pub fn Plot.days_until_due(self) -> Int? {
  @turns.find_where(turn => turn.need.dryness.is_too_dry())
}

// The soonest due comes first, and then the driest. Those that aren't due come last, since they end
// the plan with a whole reserve or more.
pub fn Plot.rank(self) -> (Int, Int, Text) {
  ahead = @days_until_due() else @turns.size - 1
  (ahead, @turns[ahead].need.dryness.reserve(), @name)
}

pub spec fn have_own_names(plots: [Plot]) -> Bool {
  every j in 0..plots.size {
    every i in 0..j { plots[i].name != plots[j].name }
  }
}

// Has a rota for each day from `today` that has been planned, whose needs are in the plots' order.
pub type Plan {
  pub readonly today: Date,
  pub readonly plots: List<Plot>,
  pub readonly rotas: List<Rota> = [],
}
  claim have_own_names(@plots)
  claim every plot in @plots {
    plot.outlook.today == @today and plot.turns.size == @rotas.size
  }
  claim every ahead, rota in @rotas {
    rota.date.day_number() == @today.day_number() + ahead and rota.needs.size == @plots.size
  }
  claim every i, plot in @plots {
    every ahead, rota in @rotas {
      plot.turns.get(ahead) is some(turn)
        and turn.need == rota.needs.get(i)
        and turn.minutes == minutes_for(rota.runs, plot.name)
    }
  }

pub fn Plan.new(today: Date, take plots: List<Plot>) -> Plan {
  proved require have_own_names(plots)
  proved require every plot in plots { plot.outlook.today == today and plot.turns.is_empty() }
  claim result.today == today and result.plots == plots and result.rotas.is_empty()

  Plan { today, plots }
}

pub spec fn Plan.has_same_days_and_fields(self, other: Plan) -> Bool {
  @today == other.today
    and @rotas.size == other.rotas.size
    and @plots.size == other.plots.size
    and (every ahead, rota in @rotas { identical(rota.free, other.rotas[ahead].free) })
    and every i, plot in @plots { plot.is_same_field(other.plots[i]) }
}

// The same days, planned again with an early run for each of these dates and fields. A field that
// isn't due is less urgent than any that is, so it gets only the time that they leave.
pub fn Plan.with_early_runs(self, early: Set<(Date, Text)>) -> Plan {
  claim result.has_same_days_and_fields(self)

  var again = Plan(@today, @plots.map(plot => plot.restarted()))
  for ahead, rota in @rotas {
    invariant again.today == @today
      and again.rotas.size == ahead
      and again.plots.size == @plots.size

    again.add_day(rota.date, rota.free, early)
  }

  again
}

pub fn Plan.add_day(
  edit self,
  date: Date,
  take free: Map<Text, Minutes>,
  early: Set<(Date, Text)> = Set(),
) {
  proved require date.day_number() == @today.day_number() + @rotas.size
  claim @today == old @today and @plots.size == old @plots.size
  claim every i, plot in @plots {
    plot.is_same_field((old @plots)[i])
      and if early.is_empty() and (old @plots)[i].has_no_early_runs() { plot.has_no_early_runs() }
  }

  claim @rotas.size == old @rotas.size + 1 and identical(@rotas[@rotas.size - 1].free, free)
  claim every ahead, rota in old @rotas { identical(@rotas[ahead], rota) }

  rota = share_day(edit @plots, date, free, early)
  @rotas.push(rota)
}

fn share_day(
  edit plots: List<Plot>,
  date: Date,
  take free: Map<Text, Minutes>,
  early: Set<(Date, Text)>,
) -> Rota {
  proved require have_own_names(plots)
  claim result.date == date and identical(result.free, free)
  claim plots.size == old plots.size and result.needs.size == plots.size
  claim every i, plot in plots { plot.took_part((old plots)[i], result.needs[i], result) }
  claim if early.is_empty() {
    every plot in plots { not plot.turns[plot.turns.size - 1].is_early() }
  }

  rota = Rota(date, plots.map(plot => plot.need(early.has((date, plot.name)))), free)
  for i in 0..plots.size {
    invariant every done in 0..i {
      plots[done].took_part((old plots)[done], rota.needs[done], rota)
        and (not early.is_empty() or not plots[done].turns[plots[done].turns.size - 1].is_early())
    }

    invariant every later in i..plots.size { identical(plots[later], (old plots)[later]) }

    name = rota.needs[i].name
    minutes = rota.runs.sum(run => if run.field == name { run.minutes } else { 0 })
    plots[i].take_turn(early.has((date, name)), minutes)
  }

  rota
}

spec fn Plot.took_part(self, before: Plot, need: Need, rota: Rota) -> Bool {
  @is_same_field(before)
    and @turns.size == before.turns.size + 1
    and before.turns.is_prefix_of(@turns)
    and @turns[before.turns.size].need == need
    and @turns[before.turns.size].minutes == minutes_for(rota.runs, @name)
}

pub spec fn runs_on(runs: [Run], date: Date) -> [Run] { runs.filter(run => run.date == date) }

pub fn Plan.runs(self) -> List<Run> {
  claim every rota in @rotas { runs_on(result, rota.date) == rota.runs }
  claim every run in result {
    any rota in @rotas { rota.runs.has(run) }
  }

  claim every j in 0..result.size {
    every i in 0..j { result[i].date.day_number() <= result[j].date.day_number() }
  }

  var runs = List<Run>()
  for ahead, rota in @rotas {
    invariant every done in 0..ahead { runs_on(runs, @rotas[done].date) == @rotas[done].runs }
    invariant every run in runs { run.date.day_number() < @today.day_number() + ahead }

    prove runs_on(runs, rota.date) == [] and runs_on(rota.runs, rota.date) == rota.runs
    prove every done in 0..ahead { runs_on(rota.runs, @rotas[done].date) == [] }
    runs.extend(rota.runs)
  }

  runs
}

// Chooses the early runs, by trying the rest of the plan with and without each one.
//
// A trial makes its decisions with the functions that a Plan does: `Plot.thirst`, and pumping's
// `place_in_queue`, `minutes_to_set` and `minutes_granted`. Only the walk through a day's queue is
// written again here. A farm may need thousands of trials, and a Rota would copy every field's
// names and settings on each day of each one. early.tests compares the two walks.
import time { Date }
import ./balance { Entry, SoilWater }
import ./evidence { Evidence }
import ./outlook { PlannedDay }
import ./plan { Plan, Plot, Thirst }
import ./pumping
import ./units { Minutes, Mm }

// `usual` is the plan with no early runs.
pub fn add_runs(usual: Plan) -> Plan {
  claim result.has_same_days_and_fields(usual)
  claim every i, plot in result.plots {
    is_no_drier(plot.outlook.planned, usual.plots[i].outlook.planned)
  }

  claim if every plot in usual.plots { not plot.evidence.pump.water_early } {
    identical(result, usual)
  }

  waiting = usual.plots.filter(plot => plot.evidence.pump.water_early)
  if waiting.is_empty() { return usual }

  var chosen = Set<(Date, Text)>()
  for pump, plots in take waiting.group_by(plot => plot.evidence.field.pump) {
    chosen.extend(Sharers(usual, pump, plots).early_runs())
  }

  // Nothing proves that the trials went as the plan does, so the plan itself is checked.
  planned = usual.with_early_runs(chosen)
  for i, plot in planned.plots {
    if not is_no_drier(plot.outlook.planned, usual.plots[i].outlook.planned) {
      panic("an early run leaves no field further below its refill point")
    }
  }

  planned
}

pub fn is_no_drier(days: [PlannedDay], usual: [PlannedDay]) -> Bool {
  days.size == usual.size
    and every ahead, day in days { day.shortfall() <= usual[ahead].shortfall() }
}

// The fields that share a pump, and the minutes that it has on each day. No other field is affected
// by their runs. They're in order of name, so that a tie in the queue is settled by their
// positions, which are quicker to compare.
data Sharers { plots: List<Plot>, free: List<Minutes> }

fn Sharers.new(usual: Plan, pump: Str, take plots: List<Plot>) -> Sharers {
  plots.sort_by(plot => plot.name[..])
  free = usual.rotas.map(rota => rota.free.get(pump) else panic("a field's pump exists"))
  Sharers { plots, free }
}

// A field's day as it would go with no run.
data Unwatered { opening: SoilWater, entry: Entry }

// The minutes that the plot at `at` asks for on a day that opens like this.
data Bid { at: Size, opening: SoilWater, minutes: Int, is_due: Bool, place: (Int, Size) }

// How each field ends the day that's `ahead` of today, with the runs that have been given so far.
data TrialDay { ahead: Size, closings: List<SoilWater>, minutes_left: Minutes }

// The date and the field of each run that helps.
fn Sharers.early_runs(self) -> List<(Date, Text)> {
  var runs = List<(Date, Text)>()
  var openings = @plots.map(plot => plot.outlook.so_far.corrected_opening())
  for ahead in 0..@free.size {
    var day = @water_due_fields(ahead, openings)
    var without_run = @shortfalls_after(day)
    for bid in @early_bids(ahead, openings) {
      if @minutes_granted(day, bid) == 0 { continue }

      // The field isn't short today either way, so only the later days are compared.
      var tried = copy day
      @serve(edit tried, bid)
      with_run = @shortfalls_after(tried)
      if helps(with_run, without_run) {
        plot = @plots[bid.at]
        runs.push((plot.outlook.prospects[ahead].date, plot.name))
        (day, without_run) = (tried, with_run)
      }
    }

    openings = day.closings
  }

  runs
}

// Some shortfall is smaller, and none is larger.
fn helps(with_run: [Mm], without_run: [Mm]) -> Bool {
  with_run != without_run and every i, shortfall in with_run { shortfall <= without_run[i] }
}

// Each field's shortfall on each day after this one, if there are no more early runs.
fn Sharers.shortfalls_after(self, take day: TrialDay) -> List<Mm> {
  var shortfalls = List<Mm>()
  for later in day.ahead + 1..@free.size {
    day = @water_due_fields(later, day.closings)
    for at, plot in @plots {
      refill_point = plot.outlook.prospects[later].refill_point()
      shortfalls.push(max(refill_point - day.closings[at].root_zone.water, 0))
    }
  }

  shortfalls
}

fn Sharers.water_due_fields(self, ahead: Size, openings: [SoilWater]) -> TrialDay {
  unwatered = @unwatered(ahead, openings)
  closings = unwatered.map(it => it.entry.closing())
  var day = TrialDay { ahead, closings, minutes_left: @free[ahead] }
  for bid in @queue(ahead, unwatered, runs_early: false) {
    if day.minutes_left == 0 { break }
    @serve(edit day, bid)
  }

  day
}

// What the fields that aren't due would ask for if they ran early.
fn Sharers.early_bids(self, ahead: Size, openings: [SoilWater]) -> List<Bid> {
  @queue(ahead, @unwatered(ahead, openings), runs_early: true).filter(bid => not bid.is_due)
}

fn Sharers.unwatered(self, ahead: Size, openings: [SoilWater]) -> List<Unwatered> {
  List.filled_by(@plots.size, at => {
    opening = openings[at]
    Unwatered { opening, entry: @plots[at].outlook.prospects[ahead].settle(opening) }
  })
}

// A bid for each field that wants water, most urgent first. A stopped pump has no queue.
fn Sharers.queue(self, ahead: Size, unwatered: [Unwatered], runs_early: Bool) -> List<Bid> {
  if @free[ahead] == 0 { return [] }

  var bids = List<Bid>()
  bids.reserve(@plots.size)
  for at, plot in @plots {
    Thirst { wanted, room, dryness } = plot.thirst(ahead, unwatered[at].entry, runs_early)
    if wanted == 0 { continue }

    Evidence { field, pump, .. } = plot.evidence.value
    minutes = pumping.minutes_to_set(field, pump.liters_per_minute, pump.step_minutes, wanted, room)
    bids.push(Bid {
      at,
      opening: unwatered[at].opening,
      minutes,
      is_due: dryness.is_too_dry(),
      place: pumping.place_in_queue(dryness, at),
    })
  }

  bids.sort_by(bid => bid.place)
  bids
}

fn Sharers.minutes_granted(self, day: TrialDay, bid: Bid) -> Int {
  pumping.minutes_granted(bid.minutes, day.minutes_left, @plots[bid.at].evidence.pump.step_minutes)
}

// Gives the bidder what the pump has for it, which may be nothing.
fn Sharers.serve(self, edit day: TrialDay, bid: Bid) {
  minutes = @minutes_granted(day, bid)
  if minutes == 0 { return }

  plot = @plots[bid.at]
  entry = plot.outlook.prospects[day.ahead].settle(bid.opening, plot.water_from(minutes))
  day.closings[bid.at] = entry.closing()
  day.minutes_left -= minutes
}

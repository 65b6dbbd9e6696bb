// Chooses the early runs, by trying the rest of the plan with and without each one. A farm may need
// thousands of trials, so they follow only each field's water, and leave the runs to a Plan.
import time { Date }
import ./balance { SoilWater }
import ./dryness { Dryness }
import ./outlook { PlannedDay }
import ./plan { Plan, Plot }
import ./pumping
import ./units { Minutes, Mm }

// `usual` is the plan with no early runs.
pub fn add_runs(usual: Plan) -> Plan {
  claim result.has_same_days_and_fields(usual)
  claim every i, plot in result.plots {
    is_no_drier(plot.outlook.planned, usual.plots[i].outlook.planned)
  }

  claim if every plot in usual.plots { not plot.evidence.pump.water_early } {
    identical(result, usual)
  }

  waiting = usual.plots.filter(plot => plot.evidence.pump.water_early).sorted_by(it => it.name[..])
  if waiting.is_empty() { return usual }

  var chosen = Set<(Date, Text)>()
  for pump, plots in waiting.group_by(plot => plot.evidence.field.pump) {
    free = usual.rotas.map(rota => {
      minutes = rota.free.get(pump) else panic("a field's pump exists")
      pumping.in_whole_steps(minutes, plots[0].evidence.pump.step_minutes)
    })

    chosen.extend(Sharers { plots, free }.early_runs())
  }

  // Nothing proves that the trials went as the plan does, so the plan itself is checked.
  planned = usual.with_early_runs(chosen)
  for i, plot in planned.plots {
    if not is_no_drier(plot.outlook.planned, usual.plots[i].outlook.planned) {
      panic("an early run leaves no field further below its refill point")
    }
  }

  planned
}

pub fn is_no_drier(days: [PlannedDay], usual: [PlannedDay]) -> Bool {
  days.size == usual.size
    and every ahead, day in days { day.shortfall() <= usual[ahead].shortfall() }
}

// The fields that share a pump, in order of name, and the minutes that it has on each day. Those
// and the bids are whole steps, so what a run leaves is too. No other field is affected by their
// runs.
data Sharers { plots: [Plot], free: [Minutes] }

// The minutes that the plot at `at` could use on the day that's `ahead` of today.
data Bid { at: Size, ahead: Size, opening: SoilWater, dryness: Dryness, minutes: Int }

// A day on which the due fields have had their runs. The others' bids come driest first.
data TrialDay { closings: List<SoilWater>, minutes_left: Int, not_due: List<Bid> = [] }

// The date and the field of each run that helps.
fn Sharers.early_runs(self) -> List<(Date, Text)> {
  var runs = List<(Date, Text)>()
  var openings = @plots.map(plot => plot.outlook.so_far.corrected_opening())
  for ahead in 0..@free.size {
    var day = @water_due_fields(ahead, openings)
    var without_run = @shortfalls_after(ahead, day.closings)
    for bid in day.not_due {
      plot = @plots[bid.at]
      minutes = min(bid.minutes, day.minutes_left)
      if minutes == 0 or not plot.may_run_early(ahead) { continue }

      // The field isn't short today either way, so only the later days are compared.
      var closings = copy day.closings
      closings[bid.at] = @closing(bid, minutes)
      with_run = @shortfalls_after(ahead, closings)
      if helps(with_run, without_run) {
        runs.push((plot.outlook.prospects[ahead].date, plot.name))
        (day.closings, without_run) = (closings, with_run)
        day.minutes_left -= minutes
      }
    }

    openings = day.closings
  }

  runs
}

// Some shortfall is smaller, and none is larger.
fn helps(with_run: [Mm], without_run: [Mm]) -> Bool {
  with_run != without_run and every i, shortfall in with_run { shortfall <= without_run[i] }
}

// Each field's shortfall on each day after this one, if there are no more early runs.
fn Sharers.shortfalls_after(self, ahead: Size, take closings: List<SoilWater>) -> List<Mm> {
  var shortfalls = List<Mm>()
  for later in ahead + 1..@free.size {
    closings = @water_due_fields(later, closings).closings
    for at, plot in @plots {
      refill_point = plot.outlook.prospects[later].refill_point()
      shortfalls.push(max(refill_point - closings[at].roots.water, 0))
    }
  }

  shortfalls
}

// This has to share the pump's time as a Rota does.
fn Sharers.water_due_fields(self, ahead: Size, openings: [SoilWater]) -> TrialDay {
  bids = List.filled_by(@plots.size, at => @bid(at, ahead, openings[at]))
  var day = TrialDay { closings: copy openings, minutes_left: @free[ahead] }
  for bid in bids.sorted_by(bid => bid.dryness.reserve()) {
    is_due = bid.dryness.is_too_dry()
    minutes = if is_due { min(bid.minutes, day.minutes_left) } else { 0 }
    day.closings[bid.at] = @closing(bid, minutes)
    day.minutes_left -= minutes
    if not is_due { day.not_due.push(bid) }
  }

  day
}

fn Sharers.bid(self, at: Size, ahead: Size, opening: SoilWater) -> Bid {
  Plot { evidence, outlook, .. } = @plots[at]
  prospect = outlook.prospects[ahead]
  unwatered = prospect.settle(opening)
  wanted = outlook.water_to_fill(ahead, unwatered)
  Bid {
    at,
    ahead,
    opening,
    dryness: Dryness { water: unwatered.closing_mm, refill_point: prospect.refill_point() },
    minutes: pumping.minutes_to_set(
      evidence.field,
      evidence.pump.liters_per_minute,
      evidence.pump.step_minutes,
      wanted,
      unwatered.room(),
    ),
  }
}

// How the bidder ends its day if it gets these minutes.
fn Sharers.closing(self, bid: Bid, minutes: Int) -> SoilWater {
  Plot { evidence, outlook, .. } = @plots[bid.at]
  water = evidence.field.depth_of(minutes * evidence.pump.liters_per_minute)
  outlook.prospects[bid.ahead].settle(bid.opening, water).closing()
}

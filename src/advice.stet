// A farm's advice: which fields need water, how much and how soon.
part pump_time, promises, proofs/advice

import json { Json }
import time { Date }
import ./dryness { is_drier }
import ./early
import ./evidence { Evidence }
import ./farm { HoursPerDay, Pump, minutes_in }
import ./outlook { PlannedDay, carries_on, come_after, recorded }
import ./plan { Plan, Plot, have_own_names, runs_on }
import ./pumping { Rota, Run, minutes_for, minutes_on }
import ./records { Watering }
import ./season { NoAccount, Obstacle, Planting }
import ./units { Minutes }
import ./weather { Weather }

const max_days_planned = 14

// Every field's pump is in `pumps`.
pub data Farm {
  pumps: Map<Text, Pump>,
  pump_hours: Map<Text, Map<Date, HoursPerDay>> = Map(),  // These replace `hours_per_day`.
  plantings: Map<Text, Planting>,
  weather: Map<Date, Weather>,
  deleted_waterings: Map<Date, List<Watering>> = Map(),  // Their field or records are gone.
}

pub data Advice is Json {
  date: Date,
  planned_through: Date,
  runs: List<Run>,            // By date, and then most urgent first.
  fields: List<FieldAdvice>,  // Most urgent first.
  unadvised: List<Unadvised>,
  pump_days: List<PumpDay>,  // By date, and then by name.
}

pub data PumpDay { date: Date, pump: Text, available_minutes: Minutes, planned_minutes: Int }

pub data Unadvised { field: Text, reason: Obstacle, date: Date }

pub type Urgency = today | soon | not_due

pub data FieldAdvice {
  field: Text,
  urgency: Urgency,  // This and `due_on` are what they'd be with no early runs.
  due_on: Date?,
  too_dry_on: List<Date>,  // The days that end below the refill point even with these runs.
  evidence: Evidence,
  outlook: List<PlannedDay>,
}

pub fn Farm.advise(self, today: Date) -> Advice {
  claim result.date == today

  // Each field that has an account is advised, once, from that account.
  claim every name, planting in @plantings {
    if planting.season(@weather, today) returns _ {
      any field in result.fields { field.field == name }
    }
  }

  claim every j in 0..result.fields.size {
    every i in 0..j { result.fields[i].field != result.fields[j].field }
  }

  claim every field in result.fields {
    @plantings.get(field.field) is some(planting)
      and rests_on(self, planting, field.evidence, today)
  }

  // Every run is one of those fields', is whole steps, and fits its soil and its pump.
  claim every field in result.fields { fits_the_soil(result, field) }
  claim every run in result.runs {
    any field in result.fields { is_run_of(result, field, run) }
  }

  claim fits_the_pumps(self, result)
  claim every day in result.pump_days { is_pump_day_of(self, result, day) }

  // No field is passed over, on any day of the plan.
  claim every field in result.fields { field.outlook.last()?.date == result.planned_through }
  claim every field in result.fields {
    every ahead, day in field.outlook { is_not_passed_over(self, result, field, ahead, day) }
  }

  // An early run takes no time from a field that's due.
  claim every run in result.runs {
    every field in result.fields {
      every ahead, day in field.outlook { leaves_enough(result, run, field, ahead, day) }
    }
  }

  // The runs are in order of date and then of urgency.
  claim every j in 0..result.runs.size {
    every i in 0..j {
      result.runs[i].date.day_number() <= result.runs[j].date.day_number()
    }
  }

  claim every date: Date {
    are_in_order(runs_on(result.runs, date), result.fields, date.day_number() - today.day_number())
  }

  // Each field has the urgency and place that it has with no early runs, and no larger shortfall.
  claim if @usual_plan(today) returns (when_due, _) {
    are_ranked_by(result.fields, when_due.plots) and are_no_drier(result.fields, when_due.plots)
  }

  (usual, unadvised) = @usual_plan(today)
  planned = early.add_runs(usual)
  runs = planned.runs()
  prove every date: Date {
    runs_on(runs, date) == [] or any rota in planned.rotas { rota.date == date }
  }

  advice = Advice {
    date: today,
    planned_through: planned.rotas[planned.rotas.size - 1].date,
    runs,
    fields: soonest_due_first(planned.plots, usual.plots),
    unadvised,
    pump_days: planned.rotas.flat_map(pump_days),
  }

  prove reports(advice, planned)  // Each lemma below starts from this.
  proof soil_has_room(advice, planned)
  proof runs_are_the_fields(advice, planned)
  proof none_is_passed_over(self, advice, planned)
  proof runs_are_in_order(advice, planned)
  proof due_fields_come_first(self, advice, planned)
  advice
}

// The plan in which fields are watered only when they're due.
fn Farm.usual_plan(self, today: Date) -> (Plan, List<Unadvised>) {
  claim result.0.today == today and result.0.rotas.size > 0
  claim every plot in result.0.plots {
    plot.has_no_early_runs()
      and plot.outlook.prospects.size == result.0.rotas.size
      and @plantings.get(plot.name) is some(planting)
      and rests_on(self, planting, plot.evidence.value, today)
  }

  claim every name, planting in @plantings {
    if planting.season(@weather, today) returns _ {
      any plot in result.0.plots { plot.name == name }
    }
  }

  claim has_pump_time_of(self, result.0)

  coming = @weather_after(today)
  (plots, unadvised) = @plots(today, coming)
  (@plan(today, plots, coming), unadvised)
}

// A plot for each field that has an account, and the reason why each other one has none.
fn Farm.plots(self, today: Date, coming: [(Date, Weather)]) -> (List<Plot>, List<Unadvised>) {
  proved require come_after(today, coming)
  claim have_own_names(result.0)
  claim every plot in result.0 {
    plot.outlook.today == today
      and plot.turns.is_empty()
      and plot.outlook.prospects.size == coming.size + 1
  }

  claim every plot in result.0 {
    @plantings.get(plot.name) is some(planting)
      and rests_on(self, planting, plot.evidence.value, today)
  }

  claim every name, planting in @plantings {
    if planting.season(@weather, today) returns _ {
      any plot in result.0 { plot.name == name }
    }
  }

  var plots = List<Plot>(), unadvised = List<Unadvised>()
  for name, planting in @plantings {
    invariant have_own_names(plots) and every plot in plots { not _rest.has(plot.name) }

    days = planting.season(@weather, today) catch NoAccount(why) {
      unadvised.push(Unadvised { field: name, reason: why.reason, date: why.date })
      continue
    }

    pump = @pumps.get(planting.field.pump) else panic("a field's pump exists")
    plots.push(Plot(name, planting, Evidence(planting, pump, days), coming))
  }

  (plots, unadvised)
}

fn Farm.plan(self, today: Date, take plots: List<Plot>, coming: [(Date, Weather)]) -> Plan {
  proved require come_after(today, coming) and have_own_names(plots)
  proved require every plot in plots { plot.outlook.today == today and plot.turns.is_empty() }
  claim result.today == today
    and result.plots.size == plots.size
    and result.rotas.size == coming.size + 1
  claim every i, plot in result.plots { plot.is_same_field(plots[i]) and plot.has_no_early_runs() }

  claim has_pump_time_of(self, result)

  var planned = Plan(today, plots)
  planned.add_day(today, @free_minutes(today, today))
  for i, (date, _) in coming {
    invariant planned.today == today and planned.rotas.size == i + 1

    planned.add_day(date, @free_minutes(today, date))
  }

  planned
}

// The plan stops at the first gap in the forecast.
fn Farm.weather_after(self, today: Date) -> List<(Date, Weather)> {
  claim come_after(today, result)

  var coming = List<(Date, Weather)>()
  for ahead in 1..max_days_planned {
    date = today.plus_days(ahead) else break
    coming.push((date, @weather.get(date) else break))
  }

  coming
}

fn pump_days(rota: Rota) -> List<PumpDay> {
  claim every day in result { shows_pump(day, rota) }

  days = rota.free.map((pump, available_minutes) => {
    planned_minutes = rota.runs.sum(run => if run.pump == pump { run.minutes } else { 0 })
    PumpDay { date: rota.date, pump, available_minutes, planned_minutes }
  })

  days.sorted_by(day => day.pump[..])
}

// `usual` has the same fields, planned with no early runs.
fn soonest_due_first(plots: [Plot], usual: [Plot]) -> List<FieldAdvice> {
  proved require have_own_names(usual) and plots.size == usual.size
  proved require every i, plot in plots {
    plot.is_same_field(usual[i]) and plot.turns.size > 0 and plot.turns.size == usual[i].turns.size
  }

  claim result.size == plots.size
  claim every field in result {
    any plot in plots { shows(field, plot) }
  }

  claim every plot in plots {
    any field in result { shows(field, plot) }
  }

  claim every j in 0..result.size {
    every i in 0..j { result[i].field != result[j].field }
  }

  claim are_ranked_by(result, usual)

  order = List.filled_by(plots.size, i => i).sorted_by(i => usual[i].rank())
  fields = order.map(i => field_advice(plots[i], usual[i]))
  prove every j in 0..fields.size {
    every i in 0..j {
      fields[i].field != fields[j].field
        and ranks_before(
          fields[i].with_outlook_of(usual[order[i]]),
          fields[j].with_outlook_of(usual[order[j]]),
        )
    }
  } by {
    prove order[i] != order[j]
    spec a = usual[order[i]]
    spec b = usual[order[j]]
    rank_is_urgency(a, b, fields[i].with_outlook_of(a), fields[j].with_outlook_of(b))
  }

  fields
}

spec fn shows(field: FieldAdvice, plot: Plot) -> Bool {
  field.field == plot.name
    and field.evidence == plot.evidence.value
    and field.outlook == plot.outlook.planned
}

fn field_advice(plot: Plot, usual: Plot) -> FieldAdvice {
  proved require plot.is_same_field(usual) and plot.turns.size == usual.turns.size
  claim shows(result, plot) and result.with_outlook_of(usual).says_when_it_is_due()

  (due, planned) = (usual.days_until_due(), plot.outlook.planned)
  FieldAdvice {
    field: plot.name,
    urgency: if due is none { :not_due } else if due == 0 { :today } else { :soon },
    due_on: due.map(ahead => usual.outlook.planned[ahead].date),
    too_dry_on: planned.filter(day => day.is_too_dry()).map(day => day.date),
    evidence: plot.evidence.value,
    outlook: planned,
  }
}

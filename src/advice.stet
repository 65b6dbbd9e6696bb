// A farm's advice: which fields need water, how much and how soon.
import json { Json }
import time { Date }
import ./evidence { Evidence }
import ./farm { Pump }
import ./outlook { PlannedDay, come_after }
import ./plan { Plan, Plot, have_own_names }
import ./pumping { Run }
import ./records { Watering }
import ./season { NoAccount, Obstacle, Planting }
import ./units { Minutes }
import ./weather { Weather }

const max_days_planned = 14

// Every field's pump is in `pumps`.
pub data Farm {
  pumps: Map<Text, Pump>,
  plantings: Map<Text, Planting>,
  weather: Map<Date, Weather>,
  deleted_today: List<Watering> = [],  // Today's waterings whose field or records are gone.
}

pub data Advice is Json {
  date: Date,
  planned_through: Date,
  runs: List<Run>,            // By date, and then most urgent first.
  fields: List<FieldAdvice>,  // Most urgent first.
  unadvised: List<Unadvised>,
}

pub data Unadvised { field: Text, reason: Obstacle, date: Date }

pub type Urgency = today | soon | not_due

pub data FieldAdvice {
  field: Text,
  urgency: Urgency,
  due_on: Date?,
  too_dry_on: List<Date>,  // The days that end below the refill point even with these runs.
  evidence: Evidence,
  outlook: List<PlannedDay>,
}

pub fn Farm.advise(self, today: Date) -> Advice {
  coming = @weather_after(today)
  (plots, unadvised) = @plots(today, coming)
  planned = @plan(today, plots, coming)
  Advice {
    date: today,
    planned_through: coming.last()?.0 else today,
    runs: planned.runs(),
    fields: by_urgency(planned.plots),
    unadvised,
  }
}

// A plot for each field that has an account, and the reason why each other one has none.
fn Farm.plots(self, today: Date, coming: [(Date, Weather)]) -> (List<Plot>, List<Unadvised>) {
  proved require come_after(today, coming)
  claim have_own_names(result.0)
  claim every plot in result.0 { plot.outlook.today == today and plot.turns.is_empty() }

  var plots = List<Plot>(), unadvised = List<Unadvised>()
  for name, planting in @plantings {
    invariant have_own_names(plots) and every plot in plots { not _rest.has(plot.name) }

    days = planting.season(@weather, today) catch NoAccount(why) {
      unadvised.push(Unadvised { field: name, reason: why.reason, date: why.date })
      continue
    }

    pump = @pumps.get(planting.field.pump) else panic("a field's pump exists")
    plots.push(Plot(name, planting, Evidence(planting, pump, days), coming))
  }

  (plots, unadvised)
}

fn Farm.plan(self, today: Date, take plots: List<Plot>, coming: [(Date, Weather)]) -> Plan {
  proved require come_after(today, coming) and have_own_names(plots)
  proved require every plot in plots { plot.outlook.today == today and plot.turns.is_empty() }

  var planned = Plan(today, plots)
  planned.add_day(today, @free_minutes(@minutes_run(today)))
  for i, (date, _) in coming {
    invariant planned.today == today and planned.rotas.size == i + 1

    planned.add_day(date, @free_minutes(Map()))
  }

  planned
}

// The plan stops at the first gap in the forecast.
fn Farm.weather_after(self, today: Date) -> List<(Date, Weather)> {
  claim come_after(today, result)

  var coming = List<(Date, Weather)>()
  for ahead in 1..max_days_planned {
    date = today.plus_days(ahead) else break
    coming.push((date, @weather.get(date) else break))
  }

  coming
}

// How long each pump has run today. That includes its time on fields that get no advice, or that
// have since been deleted or moved to another pump.
fn Farm.minutes_run(self, today: Date) -> Map<Text, Int> {
  var minutes = Map<Text, Int>()
  for watering in @deleted_today { minutes.get_or_insert(watering.pump, 0) += watering.minutes }

  for _, planting in @plantings {
    records = planting.records.get(today) else continue
    for watering in records.waterings {
      minutes.get_or_insert(watering.pump, 0) += watering.minutes
    }
  }

  minutes
}

// A grower may have run a pump past its hours, which leaves it none.
fn Farm.free_minutes(self, already_run: Map<Text, Int>) -> Map<Text, Minutes> {
  var free = Map<Text, Minutes>()
  for name, pump in @pumps {
    free[name] = max(pump.minutes_per_day() - (already_run.get(name) else 0), 0)
  }

  free
}

fn by_urgency(plots: [Plot]) -> List<FieldAdvice> {
  order = List.filled_by(plots.size, i => i).sorted_by(i => plots[i].rank())
  order.map(i => field_advice(plots[i]))
}

fn field_advice(plot: Plot) -> FieldAdvice {
  (due, planned) = (plot.days_until_due(), plot.outlook.planned)
  FieldAdvice {
    field: plot.name,
    urgency: if due is none { :not_due } else if due == 0 { :today } else { :soon },
    due_on: due.map(ahead => planned[ahead].date),
    too_dry_on: planned.filter(day => day.is_too_dry()).map(day => day.date),
    evidence: plot.evidence,
    outlook: planned,
  }
}

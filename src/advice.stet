// A farm's advice: which fields need water, how much and how soon.
import json { Json }
import time { Date }
import ./farm { Field, Pump }
import ./outlook { Outlook, PlannedDay }
import ./pumping { Need, Run }
import ./records { Watering }
import ./season { Day, NoAccount, Obstacle, Planting }
import ./sensors { SensorRules }
import ./soils { Soil }
import ./units { Minutes }
import ./weather { Weather }

const max_days_planned = 14
const days_of_evidence = 7

// Every field's pump is in `pumps`.
pub data Farm {
  pumps: Map<Text, Pump>,
  plantings: Map<Text, Planting>,
  weather: Map<Date, Weather>,
  deleted_today: List<Watering> = [],  // Today's waterings whose field or records are gone.
}

pub data Advice is Json {
  date: Date,
  planned_through: Date,
  runs: List<Run>,            // By date, and then most urgent first.
  fields: List<FieldAdvice>,  // Most urgent first.
  unadvised: List<Unadvised>,
}

pub data Unadvised { field: Text, reason: Obstacle, date: Date }

pub type Urgency = today | soon | not_due

pub data FieldAdvice {
  field: Text,
  urgency: Urgency,
  due_on: Date?,
  too_dry_on: List<Date>,  // The days that end below the refill point even with these runs.
  evidence: Evidence,
  outlook: List<PlannedDay>,
}

pub data Evidence {
  field: Field,
  soil: Soil,
  sensor_rules: SensorRules,
  pump: Pump,
  last_trusted_reading_on: Date?,
  past_days_with_only_a_forecast: Int,
  recent_days: List<Day>,
}

// A field while its days are being planned.
type Plot {
  name: Text,
  evidence: Evidence,
  outlook: Outlook,
  first_need: PlannedDay? = none,  // The first day that would have ended too dry unwatered.
}

pub fn Farm.advise(self, today: Date) -> Advice {
  coming = @weather_after(today)
  var plots = List<Plot>(), unadvised = List<Unadvised>()
  for name, planting in @plantings {
    days = planting.season(@weather, today) catch NoAccount(why) {
      unadvised.push(Unadvised { field: name, reason: why.reason, date: why.date })
      continue
    }

    outlook = Outlook(planting, days[days.size - 1], coming)
    plots.push(Plot { name, evidence: @evidence(planting, days), outlook })
  }

  var runs = plan_day(edit plots, today, @free_minutes(@minutes_run(today)))
  for (date, _) in coming {
    runs.append(plan_day(edit plots, date, @free_minutes(Map())))
  }

  plots.sort_by(plot => plot.rank())
  Advice {
    date: today,
    planned_through: coming.last()?.0 else today,
    runs,
    fields: plots.map(plot => plot.advice(today)),
    unadvised,
  }
}

// The plan stops at the first gap in the forecast.
fn Farm.weather_after(self, today: Date) -> List<(Date, Weather)> {
  var coming = List<(Date, Weather)>()
  for ahead in 1..max_days_planned {
    date = today.plus_days(ahead) else break
    coming.push((date, @weather.get(date) else break))
  }

  coming
}

fn Farm.evidence(self, planting: Planting, days: [Day]) -> Evidence {
  past = days[..days.size - 1]
  Evidence {
    field: planting.field,
    soil: planting.soil,
    sensor_rules: planting.rules,
    pump: @pumps.get(planting.field.pump) else panic("a field's pump exists"),
    last_trusted_reading_on: days.last_where(day => day.sensed_percent is not none)?.date,
    past_days_with_only_a_forecast: past.count(day => day.weather.source is :forecast),
    recent_days: days.last_items(days_of_evidence),
  }
}

// How long each pump has run today. That includes its time on fields that get no advice, or that
// have since been deleted or moved to another pump.
fn Farm.minutes_run(self, today: Date) -> Map<Text, Int> {
  var minutes = Map<Text, Int>()
  for watering in @deleted_today { minutes.get_or_insert(watering.pump, 0) += watering.minutes }

  for _, planting in @plantings {
    records = planting.records.get(today) else continue
    for watering in records.waterings {
      minutes.get_or_insert(watering.pump, 0) += watering.minutes
    }
  }

  minutes
}

// A grower may have run a pump past its hours, which leaves it none.
fn Farm.free_minutes(self, already_run: Map<Text, Int>) -> Map<Text, Minutes> {
  var free = Map<Text, Minutes>()
  for name, pump in @pumps {
    free[name] = max(pump.minutes_per_day() - (already_run.get(name) else 0), 0)
  }

  free
}

// Plans every plot's next day, and returns its runs.
fn plan_day(edit plots: List<Plot>, date: Date, free: Map<Text, Minutes>) -> List<Run> {
  plots.sort_by(plot => (plot.outlook.next_day().reserve(), plot.name[..]))
  runs = pumping.share_out(date, plots.filter_map(plot => plot.need()), free)

  water = Map.of(runs, run => (run.field, run.water_mm))
  for edit plot in plots {
    if water.has(plot.name) and plot.first_need is none {
      plot.first_need = plot.outlook.next_day()
    }

    plot.outlook.plan_day(water.get(plot.name) else 0)
  }

  runs.filter(run => run.minutes > 0)
}

fn Plot.need(self) -> Need? {
  Need {
    name: @name,
    field: @evidence.field,
    liters_per_minute: @evidence.pump.liters_per_minute,
    wanted: try @outlook.water_wanted(),
    room: @outlook.next_day().account.room(),
  }
}

// The soonest due comes first, and then the driest. Those that aren't due come last, since they end
// the plan with a whole reserve or more.
fn Plot.rank(self) -> (Date, Int, Text) {
  day = @first_need else @outlook.planned[@outlook.planned.size - 1]
  (day.date, day.reserve(), @name)
}

fn Plot.advice(self, today: Date) -> FieldAdvice {
  due_on = @first_need?.date
  FieldAdvice {
    field: @name,
    urgency: if due_on is none { :not_due } else if due_on == today { :today } else { :soon },
    due_on,
    too_dry_on: @outlook.planned.filter(day => day.is_too_dry()).map(day => day.date),
    evidence: @evidence,
    outlook: @outlook.planned,
  }
}

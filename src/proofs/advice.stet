// Restates what a Plan's types guarantee in terms of the advice that reports it.
part of advice

spec fn reports(advice: Advice, planned: Plan) -> Bool {
  advice.date == planned.today
    and (every rota in planned.rotas { runs_on(advice.runs, rota.date) == rota.runs })
    and (every run in advice.runs {
      any rota in planned.rotas { rota.runs.has(run) }
    })
    and (every field in advice.fields {
      any plot in planned.plots { shows(field, plot) }
    })
    and every plot in planned.plots {
      any field in advice.fields { shows(field, plot) }
    }
}

spec fn has_pump_time_of(farm: Farm, planned: Plan) -> Bool {
  every rota in planned.rotas {
    every pump: Text {
      (rota.free.get(pump) else 0) == available(farm, pump, planned.today, rota.date)
    }
  }
}

spec fn has_pumps_of(farm: Farm, planned: Plan) -> Bool {
  every plot in planned.plots {
    plot.evidence.pump == farm.pumps.get(plot.evidence.field.pump)
  }
}

spec fn shows_pump(day: PumpDay, rota: Rota) -> Bool {
  day.date == rota.date
    and day.available_minutes == (rota.free.get(day.pump) else 0)
    and day.planned_minutes == minutes_on(rota.runs, day.pump)
}

// The advice shows the turn that the plot at `at` took on the day that's `ahead` of today.
proof fn shows_turn(advice: Advice, planned: Plan, field: FieldAdvice, at: Int, ahead: Int) {
  require reports(advice, planned)
  require 0 <= at < planned.plots.size
    and shows(field, planned.plots[at])
    and 0 <= ahead < planned.rotas.size

  spec rota = planned.rotas[ahead]
  spec turn = planned.plots[at].turns[ahead]
  spec day = field.outlook[ahead]
  claim day.date == rota.date and runs_on(advice.runs, day.date) == rota.runs
  claim turn.need == rota.needs[at] and turn.minutes == advice.minutes(field, day.date)
  claim turn.need.name == field.field and turn.need.field == field.evidence.field
  claim turn.need.liters_per_minute == field.evidence.pump.liters_per_minute
  claim turn.need.step_minutes == field.step()
  claim turn.is_shown_by(day, field.recorded(ahead))
  claim field.has_room(ahead, day, turn.minutes)
  claim field.is_due(ahead) == turn.need.dryness.is_too_dry()
  claim turn.minutes == 0
    or field.is_due(ahead)
    or field.evidence.pump.water_early and day.refill_point_mm > 0
}

proof fn soil_has_room(advice: Advice, planned: Plan) {
  require reports(advice, planned)
  claim every field in advice.fields { fits_the_soil(advice, field) }

  prove every field in advice.fields { fits_the_soil(advice, field) } by {
    if planned.plots.find_where(plot => shows(field, plot)) is some(at) {
      prove every ahead, day in field.outlook {
        field.has_room(ahead, day, advice.minutes(field, day.date))
          and day.account.watering_mm.units
            == field.recorded(ahead)
              + field.pumped(advice.minutes(field, day.date)) / field.tenth_mm()
      } by {
        shows_turn(advice, planned, field, at, ahead)
      }
    }
  }
}

proof fn runs_are_the_fields(advice: Advice, planned: Plan) {
  require reports(advice, planned)
  claim every run in advice.runs {
    any field in advice.fields { is_run_of(advice, field, run) }
  }

  prove every run in advice.runs {
    any field in advice.fields { is_run_of(advice, field, run) }
  } by {
    if planned.rotas.find_where(rota => rota.runs.has(run)) is some(ahead) {
      if planned.rotas[ahead].needs.find_where(need => pumping.serves(run, need)) is some(at) {
        if advice.fields.first_where(field => shows(field, planned.plots[at])) is some(field) {
          shows_turn(advice, planned, field, at, ahead)
          prove run.minutes % field.step() == 0
          prove is_run_of(advice, field, run)
        }
      }
    }
  }
}

proof fn shows_dryness(field: FieldAdvice, plot: Plot) {
  require shows(field, plot)
  claim every ahead, turn in plot.turns {
    turn.need.name == field.field
      and turn.need.dryness == field.outlook[ahead].without_run(field.recorded(ahead))
      and field.is_due(ahead) == turn.need.dryness.is_too_dry()
  }
}

proof fn none_is_passed_over(farm: Farm, advice: Advice, planned: Plan) {
  require reports(advice, planned)
    and has_pump_time_of(farm, planned)
    and has_pumps_of(farm, planned)
  claim every field in advice.fields {
    every ahead, day in field.outlook { is_not_passed_over(farm, advice, field, ahead, day) }
  }

  prove every field in advice.fields {
    every ahead, day in field.outlook { is_not_passed_over(farm, advice, field, ahead, day) }
  } by {
    if planned.plots.find_where(plot => shows(field, plot)) is some(at) {
      shows_turn(advice, planned, field, at, ahead)
      spec turn = planned.plots[at].turns[ahead]
      if day.is_too_dry() and field.has_room(ahead, day, turn.minutes + field.step()) {
        prove turn.minutes < turn.need.minutes()
        prove every other in advice.fields {
          if other.evidence.field.pump == turn.need.field.pump
              and is_ahead_of(field, other, ahead) {
            advice.minutes(other, day.date) == 0
          }
        } by {
          if planned.plots.find_where(plot => shows(other, plot)) is some(other_at) {
            shows_turn(advice, planned, other, other_at, ahead)
            prove pumping.is_more_urgent(turn.need, planned.rotas[ahead].needs[other_at])
          }
        }
      }
    }
  }
}

proof fn pump_has_one_step(farm: Farm, planned: Plan, ahead: Int, due: pumping.Need) {
  require has_pumps_of(farm, planned) and 0 <= ahead < planned.rotas.size
  require planned.rotas[ahead].needs.has(due)
  claim every need in planned.rotas[ahead].needs {
    if need.field.pump == due.field.pump { need.step_minutes == due.step_minutes }
  }

  prove every at, need in planned.rotas[ahead].needs {
    need.step_minutes == farm.pumps.get(need.field.pump)?.step_minutes
  } by {
    prove need == planned.plots[at].turns[ahead].need
  }
}

// A field that's due is more urgent than one that isn't, so it has had all of its minutes.
proof fn is_served_first(rota: Rota, run: Run, due: pumping.Need) {
  require rota.runs.has(run) and run.is_early
  require rota.needs.has(due) and due.field.pump == run.pump and due.dryness.is_too_dry()
  require every need in rota.needs {
    if need.field.pump == due.field.pump { need.step_minutes == due.step_minutes }
  }

  claim minutes_for(rota.runs, due.name) == due.minutes()

  if rota.needs.first_where(need => pumping.serves(run, need)) is some(not_due) {
    prove is_drier(due.dryness, not_due.dryness)
  }
}

proof fn due_fields_come_first(farm: Farm, advice: Advice, planned: Plan) {
  require reports(advice, planned) and has_pumps_of(farm, planned)
  require every plot in planned.plots { plot.outlook.prospects.size == planned.rotas.size }
  claim every run in advice.runs {
    every field in advice.fields {
      every ahead, day in field.outlook { leaves_enough(advice, run, field, ahead, day) }
    }
  }

  prove every run in advice.runs {
    every field in advice.fields {
      every ahead, day in field.outlook { leaves_enough(advice, run, field, ahead, day) }
    }
  } by {
    if planned.plots.find_where(plot => shows(field, plot)) is some(at) {
      shows_turn(advice, planned, field, at, ahead)
      spec plot = planned.plots[at]
      spec turn = plot.turns[ahead]
      if run.is_early
          and run.pump == turn.need.field.pump
          and run.date == day.date
          and field.is_due(ahead) {
        pump_has_one_step(farm, planned, ahead, turn.need)
        is_served_first(planned.rotas[ahead], run, turn.need)

        // The outlook shows the same rain that the run left room for.
        prove field.rain_on(ahead + 1) == outlook.rain_on(plot.outlook.prospects, ahead + 1)
        prove field.rain_on(ahead + 2) == outlook.rain_on(plot.outlook.prospects, ahead + 2)
        is_filled(advice, field, ahead, day, turn)
      }
    }
  }
}

proof fn is_filled(
  advice: Advice,
  field: FieldAdvice,
  ahead: Int,
  day: PlannedDay,
  turn: plan.Turn,
) {
  require turn.need.field == field.evidence.field
    and turn.need.liters_per_minute == field.evidence.pump.liters_per_minute
    and turn.need.step_minutes == field.step()
  require turn.is_shown_by(day, field.recorded(ahead))
  require turn.minutes == advice.minutes(field, day.date) and turn.minutes == turn.need.minutes()
  require turn.need.wanted.units
    >= turn.need.room.units - field.rain_on(ahead + 1) - field.rain_on(ahead + 2)
  claim has_all_it_can_use(advice, field, ahead, day)
}

proof fn day_is_in_order(advice: Advice, planned: Plan, ahead: Int) {
  require reports(advice, planned) and 0 <= ahead < planned.rotas.size

  spec runs = planned.rotas[ahead].runs
  claim are_in_order(runs, advice.fields, ahead)

  prove every j in 0..runs.size {
    every i in 0..j {
      every a in advice.fields {
        every b in advice.fields {
          if a.field == runs[i].field and b.field == runs[j].field { is_ahead_of(a, b, ahead) }
        }
      }
    }
  } by {
    if planned.plots.find_where(plot => shows(a, plot)) is some(a_at)
        and planned.plots.find_where(plot => shows(b, plot)) is some(b_at) {
      shows_turn(advice, planned, a, a_at, ahead)
      shows_turn(advice, planned, b, b_at, ahead)
      prove pumping.is_more_urgent(
        planned.rotas[ahead].needs[a_at],
        planned.rotas[ahead].needs[b_at],
      )
    }
  }
}

proof fn runs_are_in_order(advice: Advice, planned: Plan) {
  require reports(advice, planned)
  claim every date: Date {
    are_in_order(
      runs_on(advice.runs, date),
      advice.fields,
      date.day_number() - advice.date.day_number(),
    )
  }

  prove every date: Date {
    are_in_order(
      runs_on(advice.runs, date),
      advice.fields,
      date.day_number() - advice.date.day_number(),
    )
  } by {
    if planned.rotas.find_where(rota => rota.date == date) is some(ahead) {
      day_is_in_order(advice, planned, ahead)
    }
  }
}

proof fn rank_is_urgency(a: Plot, b: Plot, a_field: FieldAdvice, b_field: FieldAdvice) {
  require shows(a_field, a) and shows(b_field, b) and a.name != b.name
  require a.turns.size > 0 and b.turns.size > 0 and not (b.rank() < a.rank())
  claim ranks_before(a_field, b_field)

  shows_dryness(a_field, a)
  shows_dryness(b_field, b)
  spec a_ahead = a.rank().0
  spec b_ahead = b.rank().0

  prove every ahead in 0..b.turns.size {
    if b_field.is_ranked_by(ahead) { ahead == b_ahead }
  }

  dryness.reserve_is_exact(b.turns[b_ahead].need.dryness, a.turns[a_ahead].need.dryness)
}

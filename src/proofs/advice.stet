// Restates what a Plan's types guarantee in terms of the advice that reports it.
part of advice

spec fn reports(advice: Advice, planned: Plan) -> Bool {
  advice.date == planned.today
    and (every rota in planned.rotas { runs_on(advice.runs, rota.date) == rota.runs })
    and (every run in advice.runs {
      any rota in planned.rotas { rota.runs.has(run) }
    })
    and (every field in advice.fields {
      any plot in planned.plots { shows(field, plot) }
    })
    and every plot in planned.plots {
      any field in advice.fields { shows(field, plot) }
    }
}

// The advice shows the turn that the plot at `at` took on the day that's `ahead` of today.
proof fn shows_turn(advice: Advice, planned: Plan, field: FieldAdvice, at: Int, ahead: Int) {
  require reports(advice, planned)
  require 0 <= at < planned.plots.size
    and shows(field, planned.plots[at])
    and 0 <= ahead < planned.rotas.size

  spec rota = planned.rotas[ahead]
  spec turn = planned.plots[at].turns[ahead]
  spec day = field.outlook[ahead]
  claim day.date == rota.date and runs_on(advice.runs, day.date) == rota.runs
  claim turn.need == rota.needs[at] and turn.minutes == advice.minutes(field, day.date)
  claim turn.need.name == field.field and turn.need.field == field.evidence.field
  claim turn.need.liters_per_minute == field.evidence.pump.liters_per_minute
  claim turn.is_shown_by(day, field.recorded(ahead))
  claim field.has_room(ahead, day, turn.minutes)
}

proof fn soil_has_room(advice: Advice, planned: Plan) {
  require reports(advice, planned)
  claim every field in advice.fields { fits_the_soil(advice, field) }

  prove every field in advice.fields { fits_the_soil(advice, field) } by {
    if planned.plots.find_where(plot => shows(field, plot)) is some(at) {
      prove every ahead, day in field.outlook {
        field.has_room(ahead, day, advice.minutes(field, day.date))
          and day.account.watering_mm.units
            == field.recorded(ahead)
              + field.pumped(advice.minutes(field, day.date)) / field.tenth_mm()
      } by {
        shows_turn(advice, planned, field, at, ahead)
      }
    }
  }
}

proof fn runs_are_the_fields(advice: Advice, planned: Plan) {
  require reports(advice, planned)
  claim every run in advice.runs {
    any field in advice.fields { is_run_of(advice, field, run) }
  }

  prove every run in advice.runs {
    any field in advice.fields { is_run_of(advice, field, run) }
  } by {
    if planned.rotas.find_where(rota => rota.runs.has(run)) is some(ahead) {
      if planned.rotas[ahead].needs.find_where(need => pumping.serves(run, need)) is some(at) {
        if advice.fields.first_where(field => shows(field, planned.plots[at])) is some(field) {
          shows_turn(advice, planned, field, at, ahead)
          prove is_run_of(advice, field, run)
        }
      }
    }
  }
}

// Rules 3 to 5 and 9 to 11 in NOTES.md, stated of the whole advice. `Farm.advise` claims each one.
// Water is in tenths of a millimeter.
part of advice

// Whether the evidence has the field's own settings and pump, and today's entry in its account.
spec fn rests_on(farm: Farm, planting: Planting, evidence: Evidence, today: Date) -> Bool {
  evidence.field == planting.field
    and evidence.pump == farm.pumps.get(planting.field.pump)
    and if planting.season(farm.weather, today) returns days {
      evidence.today() == days.last()
    } else {
      false
    }
}

// The water that this long a run puts on the field's roots, in hundredths of a liter.
spec fn FieldAdvice.pumped(self, minutes: Int) -> Int {
  minutes * @evidence.pump.liters_per_minute * @evidence.field.efficiency_percent
}

// A tenth of a millimeter over the field, in the same unit.
spec fn FieldAdvice.tenth_mm(self) -> Int { @evidence.field.area_m2 * 10 }

spec fn FieldAdvice.step(self) -> Int { @evidence.pump.step_minutes }

spec fn FieldAdvice.recorded(self, ahead: Int) -> Int { recorded(@evidence.today().account, ahead) }

// Whether the soil has room for this long a run on a day of its outlook, with nothing rounded.
spec fn FieldAdvice.has_room(self, ahead: Int, day: PlannedDay, minutes: Int) -> Bool {
  @pumped(minutes) <= day.room_for_run(@recorded(ahead)) * @tenth_mm()
}

spec fn Advice.minutes(self, field: FieldAdvice, date: Date) -> Int {
  minutes_for(runs_on(@runs, date), field.field)
}

// Rule 3. The outlook goes on from the account, and each of its days has room for its runs and
// counts their water.
spec fn fits_the_soil(advice: Advice, field: FieldAdvice) -> Bool {
  carries_on(advice.date, field.evidence.today().account, field.outlook)
    and every ahead, day in field.outlook {
      field.has_room(ahead, day, advice.minutes(field, day.date))
        and day.account.watering_mm.units
          == field.recorded(ahead)
            + field.pumped(advice.minutes(field, day.date)) / field.tenth_mm()
    }
}

// Whether this is the field's only run that day, is whole steps (rule 11), and shows the right
// amounts. It's early just if the field isn't due, which its pump and its stage have to allow.
spec fn is_run_of(advice: Advice, field: FieldAdvice, run: Run) -> Bool {
  run.field == field.field
    and run.pump == field.evidence.field.pump
    and run.minutes == advice.minutes(field, run.date)
    and run.minutes > 0
    and run.minutes % field.step() == 0
    and run.water_mm.units == field.pumped(run.minutes) / field.tenth_mm()
    and any ahead, day in field.outlook {
      day.date == run.date
        and run.is_early == not field.is_due(ahead)
        and (not run.is_early or field.evidence.pump.water_early and day.refill_point_mm > 0)
        and run.room_mm.units == day.room_for_run(field.recorded(ahead))
    }
}

// A watering takes all of its minutes from the day that it began. It takes any that end after
// midnight from the next day too.
spec fn minutes_taken(watering: Watering, days_later: Int) -> Int {
  if days_later == 0 { return watering.minutes }
  ends_ms = watering.time.ms_since_midnight() + watering.minutes * 60_000
  max(ends_ms - days_later * 86_400_000, 0).ceil_div(60_000)
}

spec fn minutes_of(waterings: [Watering], pump: Text, days_later: Int) -> Int {
  waterings.sum(it => if it.pump == pump { minutes_taken(it, days_later) } else { 0 })
}

spec fn minutes_on_field(planting: Planting, pump: Text, began: Date, days_later: Int) -> Int {
  records = planting.records.get(began) else return 0
  minutes_of(records.waterings, pump, days_later)
}

// What all the waterings of one date take from a pump, that many days later.
spec fn minutes_from(farm: Farm, pump: Text, began: Date, days_later: Int) -> Int {
  minutes_of(farm.deleted_waterings.get(began) else [], pump, days_later)
    + farm.plantings.entry_list().sum(it => minutes_on_field(it.value, pump, began, days_later))
}

// No watering is longer than a day, so none from before yesterday reaches today.
spec fn already_run(farm: Farm, pump: Text, today: Date, ahead: Int) -> Int {
  minutes_from(farm, pump, today, ahead)
    + if today.plus_days(-1) is some(yesterday) {
      minutes_from(farm, pump, yesterday, ahead + 1)
    } else {
      0
    }
}

// A pump's hours for a date, in minutes.
spec fn minutes_allowed(farm: Farm, name: Text, pump: Pump, date: Date) -> Int {
  if farm.pump_hours.get(name) is some(dated) and dated.get(date) is some(hours) {
    hours.units * 60 / 10
  } else {
    pump.hours_per_day.units * 60 / 10
  }
}

// The minutes that a pump has on a day, which for one that doesn't exist is none.
spec fn available(farm: Farm, pump: Text, today: Date, date: Date) -> Int {
  found = farm.pumps.get(pump) else return 0
  ahead = date.day_number() - today.day_number()
  max(minutes_allowed(farm, pump, found, date) - already_run(farm, pump, today, ahead), 0)
}

// Rule 4.
spec fn fits_the_pumps(farm: Farm, advice: Advice) -> Bool {
  every pump: Text {
    every date: Date {
      minutes_on(runs_on(advice.runs, date), pump) <= available(farm, pump, advice.date, date)
    }
  }
}

spec fn is_pump_day_of(farm: Farm, advice: Advice, day: PumpDay) -> Bool {
  day.available_minutes == available(farm, day.pump, advice.date, day.date)
    and day.planned_minutes == minutes_on(runs_on(advice.runs, day.date), day.pump)
}

// Whether field `a` is the more urgent on the day that's `ahead` of today. It is if it would end
// that day the drier with no run, or else if it's first by name.
spec fn is_ahead_of(a: FieldAdvice, b: FieldAdvice, ahead: Int) -> Bool {
  a_day = a.outlook.get(ahead) else return false
  b_day = b.outlook.get(ahead) else return false
  a_dryness = a_day.without_run(a.recorded(ahead))
  b_dryness = b_day.without_run(b.recorded(ahead))
  is_drier(a_dryness, b_dryness) or not is_drier(b_dryness, a_dryness) and a.field < b.field
}

// Rule 5. If a field is left too dry with room for another step, its pump has none to give, and
// has given no time to a less urgent field.
spec fn is_not_passed_over(
  farm: Farm,
  advice: Advice,
  field: FieldAdvice,
  ahead: Int,
  day: PlannedDay,
) -> Bool {
  pump = field.evidence.field.pump
  if day.is_too_dry()
      and field.has_room(ahead, day, advice.minutes(field, day.date) + field.step()) {
    minutes_on(runs_on(advice.runs, day.date), pump) + field.step()
        > available(farm, pump, advice.date, day.date)
      and every other in advice.fields {
        if other.evidence.field.pump == pump and is_ahead_of(field, other, ahead) {
          advice.minutes(other, day.date) == 0
        }
      }
  } else {
    true
  }
}

spec fn FieldAdvice.rain_on(self, ahead: Int) -> Int {
  @outlook.get(ahead)?.account.rain_mm.units else 0
}

// The field has no room for another step, or else it isn't left too dry, and is filled
// apart from the next two days' rain.
spec fn has_all_it_can_use(
  advice: Advice,
  field: FieldAdvice,
  ahead: Int,
  day: PlannedDay,
) -> Bool {
  minutes = advice.minutes(field, day.date)
  to_fill =
    day.room_for_run(field.recorded(ahead)) - field.rain_on(ahead + 1) - field.rain_on(ahead + 2)
  not field.has_room(ahead, day, minutes + field.step())
    or not day.is_too_dry() and field.pumped(minutes) >= to_fill * field.tenth_mm()
}

// Rule 10.
spec fn leaves_enough(
  advice: Advice,
  run: Run,
  field: FieldAdvice,
  ahead: Int,
  day: PlannedDay,
) -> Bool {
  if run.is_early
      and run.pump == field.evidence.field.pump
      and run.date == day.date
      and field.is_due(ahead) {
    has_all_it_can_use(advice, field, ahead, day)
  } else {
    true
  }
}

// Whether these runs, of the day that's `ahead` of today, come most urgent first.
spec fn are_in_order(runs: [Run], fields: [FieldAdvice], ahead: Int) -> Bool {
  every j in 0..runs.size {
    every i in 0..j {
      every a in fields {
        every b in fields {
          if a.field == runs[i].field and b.field == runs[j].field { is_ahead_of(a, b, ahead) }
        }
      }
    }
  }
}

spec fn FieldAdvice.is_due(self, ahead: Int) -> Bool {
  @outlook.get(ahead) is some(day) and day.without_run(@recorded(ahead)).is_too_dry()
}

// The day that ranks a field is the first that it's due, or else the plan's last.
spec fn FieldAdvice.is_ranked_by(self, ahead: Int) -> Bool {
  0 <= ahead < @outlook.size
    and (@is_due(ahead) or ahead == @outlook.size - 1)
    and every earlier in 0..ahead { not @is_due(earlier) }
}

spec fn FieldAdvice.says_when_it_is_due(self) -> Bool {
  every ahead, day in @outlook {
    if @is_ranked_by(ahead) {
      if @is_due(ahead) {
        @due_on == day.date and @urgency == if ahead == 0 { Urgency.today } else { :soon }
      } else {
        @due_on is none and @urgency is :not_due
      }
    }
  }
}

spec fn ranks_before(a: FieldAdvice, b: FieldAdvice) -> Bool {
  every a_ahead in 0..a.outlook.size {
    every b_ahead in 0..b.outlook.size {
      if a.is_ranked_by(a_ahead) and b.is_ranked_by(b_ahead) {
        a_ahead < b_ahead or a_ahead == b_ahead and is_ahead_of(a, b, a_ahead)
      }
    }
  }
}

spec fn FieldAdvice.with_outlook_of(self, plot: Plot) -> FieldAdvice {
  FieldAdvice { ..self, outlook: plot.outlook.planned }
}

// Whether each field says when it's due, and is in order of urgency, by its outlook in `usual`.
spec fn are_ranked_by(fields: [FieldAdvice], usual: [Plot]) -> Bool {
  (every field in fields {
    any plot in usual {
      plot.name == field.field and field.with_outlook_of(plot).says_when_it_is_due()
    }
  })
    and every j in 0..fields.size {
      every i in 0..j {
        every a in usual {
          every b in usual {
            if a.name == fields[i].field and b.name == fields[j].field {
              ranks_before(fields[i].with_outlook_of(a), fields[j].with_outlook_of(b))
            }
          }
        }
      }
    }
}

spec fn shortfall(day: PlannedDay) -> Int {
  max(day.refill_point_mm.units - day.account.closing_mm.units, 0)
}

// Rule 9. If none of the fields' pumps waters early, their outlooks are just those in `usual`.
spec fn are_no_drier(fields: [FieldAdvice], usual: [Plot]) -> Bool {
  every field in fields {
    any plot in usual {
      plot.name == field.field
        and (every ahead, day in field.outlook {
          plot.outlook.planned.get(ahead) is some(usual_day)
            and shortfall(day) <= shortfall(usual_day)
        })
        and (field.outlook == plot.outlook.planned
          or any other in usual { other.evidence.pump.water_early })
    }
  }
}

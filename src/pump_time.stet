// Works out how much time each pump has left to give on each day of the plan.
part of advice

// Each pump's hours for `date`, less what the waterings through `today` take from them. A grower
// may have run a pump past its hours, which leaves it none.
fn Farm.free_minutes(self, today: Date, date: Date) -> Map<Text, Minutes> {
  proved require today.day_number() <= date.day_number()
  claim every pump: Text {
    (result.get(pump) else 0) == available(self, pump, today, date)
  }

  taken = @minutes_taken_by_waterings(today, date.day_number() - today.day_number())
  var free = Map<Text, Minutes>()
  for name, pump in @pumps {
    hours = @pump_hours.get(name)?.get(date) else pump.hours_per_day
    free[name] = max(minutes_in(hours) - (taken.get(name) else 0), 0)
  }

  free
}

// What the waterings so far take from each pump, on the day that's `ahead` of today. That includes
// its time on fields that get no advice, or that have since been deleted or moved to another pump.
fn Farm.minutes_taken_by_waterings(self, today: Date, ahead: Size) -> Map<Text, Int> {
  claim every pump: Text {
    (result.get(pump) else 0) == already_run(self, pump, today, ahead)
  }

  var minutes = Map<Text, Int>()
  @charge_waterings_begun_on(edit minutes, today, ahead)
  if today.plus_days(-1) is some(yesterday) {
    @charge_waterings_begun_on(edit minutes, yesterday, ahead + 1)
  }

  minutes
}

// Adds those of every field, and the deleted ones.
fn Farm.charge_waterings_begun_on(
  self,
  edit minutes: Map<Text, Int>,
  began: Date,
  days_later: Size,
) {
  claim every pump: Text {
    (minutes.get(pump) else 0)
      == ((old minutes).get(pump) else 0) + minutes_from(self, pump, began, days_later)
  }

  charge_to_pumps(edit minutes, @deleted_waterings.get(began) else [], days_later)
  for _, planting in @plantings {
    invariant every pump: Text {
      (minutes.get(pump) else 0)
          + _rest.entry_list().sum(it => minutes_on_field(it.value, pump, began, days_later))
        == ((old minutes).get(pump) else 0) + minutes_from(self, pump, began, days_later)
    }

    if planting.records.get(began) is some(records) {
      charge_to_pumps(edit minutes, records.waterings, days_later)
    }
  }
}

// Adds what each watering takes from its pump, that many days after it began.
fn charge_to_pumps(edit minutes: Map<Text, Int>, waterings: [Watering], days_later: Size) {
  claim every pump: Text {
    (minutes.get(pump) else 0)
      == ((old minutes).get(pump) else 0) + minutes_of(waterings, pump, days_later)
  }

  for watering in waterings {
    minutes.get_or_insert(watering.pump, 0) += watering.pump_time(days_later)
  }
}

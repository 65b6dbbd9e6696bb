// Rules 3, 4 and 5 in NOTES.md, stated of the advice that's served. `Farm.advise` claims each one.
// Water is in tenths of a millimeter.
import time { Date }
import ./advice { Advice, Farm }
import ./evidence { Evidence }
import ./plan { runs_on }
import ./pumping { minutes_on }
import ./records { Watering }
import ./season { Planting }

// Whether the evidence has the field's own settings and pump, and today's entry in its account.
pub spec fn rests_on(farm: Farm, planting: Planting, evidence: Evidence, today: Date) -> Bool {
  evidence.field == planting.field
    and evidence.pump == farm.pumps.get(planting.field.pump)
    and if planting.season(farm.weather, today) returns days {
      evidence.today() == days.last()
    } else {
      false
    }
}

pub spec fn minutes_of(waterings: [Watering], pump: Text) -> Int {
  waterings.sum(watering => if watering.pump == pump { watering.minutes } else { 0 })
}

pub spec fn minutes_on_field(planting: Planting, pump: Text, date: Date) -> Int {
  if planting.records.get(date) is some(records) { minutes_of(records.waterings, pump) } else { 0 }
}

pub spec fn already_run(farm: Farm, pump: Text, today: Date) -> Int {
  minutes_of(farm.deleted_today, pump)
    + farm.plantings.entry_list().sum(entry => minutes_on_field(entry.value, pump, today))
}

// The minutes that a pump has on a day, which for one that doesn't exist is none.
pub spec fn available(farm: Farm, pump: Text, today: Date, date: Date) -> Int {
  found = farm.pumps.get(pump) else return 0
  max(
    found.hours_per_day.units * 60 / 10
      - if date == today { already_run(farm, pump, today) } else { 0 },
    0,
  )
}

// Rule 4.
pub spec fn fits_the_pumps(farm: Farm, advice: Advice) -> Bool {
  every pump: Text {
    every date: Date {
      minutes_on(runs_on(advice.runs, date), pump) <= available(farm, pump, advice.date, date)
    }
  }
}

// Carries one field's account forward through the forecast, a day at a time, starting with today.
import time { Date }
import ./balance { Conditions, Entry, SoilWater }
import ./crops { Growth, Stage }
import ./dryness { Dryness, Level }
import ./season { Day, Planting }
import ./units { Depth, Mm }
import ./weather { Weather }

// A watering leaves room for the rain that's forecast in this many days after it.
const rain_lookahead_days = 2

pub data Prospect { date: Date, stage: Stage, conditions: Conditions }

pub fn Prospect.refill_point(self) -> Level { @stage.refill_point(@conditions.capacity) }

pub fn Prospect.dryness(self, entry: Entry) -> Dryness {
  Dryness { water: entry.closing_mm, refill_point: @refill_point() }
}

// The day's entry, if it opens like this and gets this much more watering.
pub fn Prospect.settle(self, opening: SoilWater, watering: Depth = 0) -> Entry {
  balance.settle(opening, Conditions { ..@conditions, watering: @conditions.watering + watering })
}

// A day as it's expected to go if the advice is followed.
pub data PlannedDay { date: Date, stage: Text, refill_point_mm: Level, account: Entry }

pub fn PlannedDay.is_too_dry(self) -> Bool { @account.closing_mm < @refill_point_mm }

pub fn PlannedDay.shortfall(self) -> Mm { max(@refill_point_mm - @account.closing_mm, 0) }

spec fn PlannedDay.dryness(self) -> Dryness {
  Dryness { water: @account.closing_mm, refill_point: @refill_point_mm }
}

// The watering that was recorded for the day that's `ahead` of today, whose entry is `so_far`.
// These spec functions count in tenths of a millimeter.
pub spec fn recorded(so_far: Entry, ahead: Int) -> Int {
  if ahead == 0 { so_far.watering_mm.units } else { 0 }
}

// All the water that the soil gets that day, apart from its run.
spec fn PlannedDay.supply(self, recorded: Int) -> Int {
  @account.opening_mm.units + @account.root_change_mm.units + @account.rain_mm.units + recorded
}

pub spec fn PlannedDay.room_for_run(self, recorded: Int) -> Int {
  max(@account.capacity_mm.units - @supply(recorded), 0)
}

// How the day would end with no run.
pub spec fn PlannedDay.without_run(self, recorded: Int) -> Dryness {
  left = @supply(recorded) - @account.crop_use_mm.units
  Dryness {
    water: Mm.units(min(max(left, 0), @account.capacity_mm.units)),
    refill_point: @refill_point_mm,
  }
}

// Whether these days go on from today's entry in the account, each from the one before.
pub spec fn carries_on(today: Date, so_far: Entry, days: [PlannedDay]) -> Bool {
  every ahead, day in days {
    day.date.day_number() == today.day_number() + ahead
      and day.account.sensor_correction_mm == 0
      and if ahead == 0 {
        day.account.opening_mm
            == so_far.opening_mm + so_far.root_change_mm + so_far.sensor_correction_mm
          and day.account.root_change_mm == 0
          and day.account.capacity_mm == so_far.capacity_mm
          and day.account.rain_mm >= so_far.rain_mm
      } else {
        day.account.follows(days[ahead - 1].account)
      }
  }
}

pub spec fn come_after(today: Date, coming: [(Date, Weather)]) -> Bool {
  every i, day in coming { day.0.day_number() == today.day_number() + i + 1 }
}

pub spec fn rain_on(prospects: [Prospect], ahead: Int) -> Int {
  prospects.get(ahead)?.conditions.rain.units else 0
}

pub type Outlook {
  pub readonly today: Date,
  pub readonly so_far: Entry,  // Today's entry in the account.
  pub readonly prospects: List<Prospect>,
  pub readonly planned: List<PlannedDay> = [],
}
  claim carries_on(@today, @so_far, @planned)
  claim every ahead, day in @planned { day.account.rain_mm.units == rain_on(@prospects, ahead) }
  claim every ahead, day in @prospects {
    day.date.day_number() == @today.day_number() + ahead
      and day.conditions.sensed is none
      and day.conditions.watering.units == recorded(@so_far, ahead)
      and (ahead > 0
        or day.conditions.capacity == @so_far.capacity_mm
          and day.conditions.rain >= @so_far.rain_mm)
  }

// `coming` is the weather of the days after today, in order.
pub fn Outlook.new(planting: Planting, today: Day, coming: [(Date, Weather)]) -> Outlook {
  proved require come_after(today.date, coming)
  claim result.today == today.date and result.so_far == today.account and result.planned.is_empty()
  claim result.prospects.size == coming.size + 1

  so_far = today.account

  // The outlook opens after today's root change, so the roots are already at today's depth.
  var growth = Growth { degree_days: today.degree_days, root_depth: today.stage.root_depth_mm }
  (_, dry_today) = planting.grow(edit growth, today.weather)

  // What the gauge has caught today is part of today's forecast, and doesn't come on top of it.
  forecast_rain: Depth = if today.weather.source is :forecast { today.weather.rain_mm } else { 0 }
  rest_of_today = Conditions {
    capacity: so_far.capacity_mm,
    demand: dry_today.demand,
    rain: max(so_far.rain_mm, forecast_rain),
    watering: so_far.watering_mm,
  }

  var prospects: List<Prospect> = [
    Prospect { date: today.date, stage: today.stage, conditions: rest_of_today },
  ]
  for (date, weather) in coming {
    (stage, dry_day) = planting.grow(edit growth, weather)
    conditions = Conditions { ..dry_day, rain: weather.rain_mm }
    prospects.push(Prospect { date, stage, conditions })
  }

  Outlook { today: today.date, so_far, prospects }
}

pub fn Outlook.restarted(self) -> Outlook { Outlook { ..self, planned: [] } }

// How the next day would go with this much more watering.
pub fn Outlook.next_day(self, watering: Depth = 0) -> PlannedDay {
  next = @prospects[@planned.size]
  opening = @planned.last()?.account.closing() else @so_far.corrected_opening()
  PlannedDay {
    date: next.date,
    stage: next.stage.name,
    refill_point_mm: next.refill_point(),
    account: next.settle(opening, watering),
  }
}

// The water to put on in the day that's `ahead` of today, if that would end too dry or is to have
// an early run. `unwatered` is that day's entry with no run.
pub fn Outlook.water_wanted(self, ahead: Size, unwatered: Entry, runs_early: Bool) -> Depth? {
  if not @prospects[ahead].dryness(unwatered).is_too_dry() and not runs_early { return none }
  @water_to_fill(ahead, unwatered)
}

// It's enough to fill the soil, less the rain that's coming, but at least enough to see the crop
// through the day.
fn Outlook.water_to_fill(self, ahead: Size, unwatered: Entry) -> Depth {
  claim result.units
    >= unwatered.room().units - rain_on(@prospects, ahead + 1) - rain_on(@prospects, ahead + 2)

  day = @prospects[ahead]
  later = @prospects[ahead + 1..].first_items(rain_lookahead_days)
  unmet_demand = day.conditions.demand - unwatered.crop_use_mm
  shortfall = unmet_demand + day.refill_point() - unwatered.closing_mm
  max(max(shortfall, unwatered.room() - later.sum(it => it.conditions.rain)), 0)
}

pub fn Outlook.plan_day(edit self, watering: Depth) -> PlannedDay {
  spec earlier = recorded(old @so_far, old @planned.size)
  claim @planned == old @planned + [result]
  claim @today == old @today and @so_far == old @so_far and @prospects == old @prospects

  // The day shows the watering, and what it would have been without it.
  claim result.account.watering_mm.units == earlier + watering.units
  claim result.room_for_run(earlier) == (old self).next_day().account.room().units
  claim result.without_run(earlier) == (old self).next_day().dryness()

  // The water that's wanted is enough.
  spec unwatered = (old self).next_day().account
  claim if (old self).water_wanted(old @planned.size, unwatered, runs_early: false) returns wanted {
    watering < (wanted else 0) or not result.is_too_dry()
  }

  day = @next_day(watering)
  @planned.push(day)
  day
}

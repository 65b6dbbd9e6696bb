// Carries one field's account forward through the forecast, a day at a time, starting with today.
import time { Date }
import ./balance { Conditions, Entry }
import ./crops { Stage }
import ./season { Day, Planting }
import ./soils { RootZone }
import ./units { Depth, Mm }
import ./weather { Weather }

// A watering leaves room for the rain that's forecast in this many days after it.
const rain_lookahead_days = 2

data Prospect { date: Date, stage: Stage, conditions: Conditions }

fn Prospect.refill_point(self) -> Mm { @stage.refill_point(@conditions.capacity) }

// A day as it's expected to go if the advice is followed.
pub data PlannedDay { date: Date, stage: Text, refill_point_mm: Mm, account: Entry }

pub fn PlannedDay.is_too_dry(self) -> Bool { @account.closing_mm < @refill_point_mm }

// The day's closing water as a share of its refill point, so the lower the more urgent. The scale
// is fine enough that different shares never tie.
pub fn PlannedDay.reserve(self) -> Int {
  if @refill_point_mm == 0 { return Int.max_value() }
  @account.closing_mm.units * 10_000_000_000 / @refill_point_mm.units
}

pub type Outlook {
  prospects: List<Prospect>,
  zone: RootZone,  // As the next day to plan begins.
  pub readonly planned: List<PlannedDay> = [],
}

// `coming` is the weather of the days after today, in order.
pub fn Outlook.new(planting: Planting, today: Day, coming: [(Date, Weather)]) -> Outlook {
  Planting { soil, crop, .. } = planting
  so_far = today.account

  // What the gauge has caught today is part of today's forecast, and doesn't come on top of it.
  forecast_rain: Depth = if today.weather.source is :forecast { today.weather.rain_mm } else { 0 }
  rest_of_today = Conditions {
    capacity: so_far.capacity_mm,
    demand: today.stage.demand(today.weather.et0_mm),
    rain: max(so_far.rain_mm, forecast_rain),
    watering: so_far.watering_mm,
  }

  var prospects: List<Prospect> = [
    Prospect { date: today.date, stage: today.stage, conditions: rest_of_today },
  ]
  var degree_days = today.degree_days + crop.warmth(today.weather.low_c, today.weather.high_c)
  for (date, weather) in coming {
    stage = crop.stage_at(degree_days)
    conditions = Conditions {
      capacity: soil.capacity(stage.root_depth_mm),
      demand: stage.demand(weather.et0_mm),
      rain: weather.rain_mm,
    }

    prospects.push(Prospect { date, stage, conditions })
    degree_days += crop.warmth(weather.low_c, weather.high_c)
  }

  Outlook { prospects, zone: so_far.corrected_opening() }
}

// How the next day would go with this much more watering.
pub fn Outlook.next_day(self, watering: Depth = 0) -> PlannedDay {
  next = @prospects[@planned.size]
  conditions = Conditions { ..next.conditions, watering: next.conditions.watering + watering }
  PlannedDay {
    date: next.date,
    stage: next.stage.name,
    refill_point_mm: next.refill_point(),
    account: balance.settle(@zone, conditions),
  }
}

// The water to put on in the next day, if that would end too dry. It's enough to fill the soil,
// less the rain that's coming, but at least enough to see the crop through the day.
pub fn Outlook.water_wanted(self) -> Depth? {
  unwatered = @next_day()
  if not unwatered.is_too_dry() { return none }

  later = @prospects[@planned.size + 1..].first_items(rain_lookahead_days)
  unmet_demand = @prospects[@planned.size].conditions.demand - unwatered.account.crop_use_mm
  shortfall = unmet_demand + unwatered.refill_point_mm - unwatered.account.closing_mm
  max(shortfall, unwatered.account.room() - later.sum(day => day.conditions.rain))
}

pub fn Outlook.plan_day(edit self, watering: Depth) {
  day = @next_day(watering)
  @zone = day.account.closing()
  @planned.push(day)
}

const half_full = SoilWater { root_zone: RootZone { water: 50, capacity: 100 } }
const dry_day = Conditions { capacity: 100, demand: 5 }

test "rain and watering add water, and what doesn't fit drains" {
  expect settle(half_full, Conditions { ..dry_day, rain: 2.3, watering: 10 }).closing_mm == 57.3

  flooded = settle(half_full, Conditions { ..dry_day, rain: 80 })
  expect flooded.closing_mm == 100 and flooded.drainage_mm == 25
}

test "the most rain and the most watering can drain together" {
  deluge = Conditions { ..dry_day, rain: 144_000_000, watering: 144_000_000 }
  expect settle(half_full, deluge).drainage_mm == 287_999_945
}

test "a crop can't use water that isn't there" {
  entry = settle(SoilWater { root_zone: RootZone { water: 1.2, capacity: 100 } }, dry_day)
  expect entry.crop_use_mm == 1.2 and entry.closing_mm == 0
}

test "deeper roots reach what was there at planting, and as much earlier drainage as fits" {
  (below, gained, left) = each((Mm(0), Mm(10), Mm(0)), (25, 35, 0), (45, 40, 15))
  deeper = Conditions { ..dry_day, capacity: 140, reached: 10, rain: 200 }
  entry = settle(SoilWater { ..half_full, below }, deeper)
  expect entry.root_change_mm == gained and entry.closing().below == left + entry.drainage_mm
}

test "shallower roots leave soil that's as moist as the rest, and that isn't drainage" {
  entry = settle(SoilWater { ..half_full, below: 7 }, Conditions { ..dry_day, capacity: 60 })
  expect entry.root_change_mm == -20 and entry.closing().below == 7
}

fn correction(water: Depth, weight: Percent = 100, watering: Depth = 0) -> Mm {
  day = Conditions {
    ..dry_day,
    watering,
    sensed: Sensed { water, watering_seen: watering, weight },
  }

  settle(half_full, day).sensor_correction_mm
}

test "a reading corrects its share of what the day can't explain" {
  expect correction(30) == -15 and correction(60) == 10
  expect correction(30, weight: 50) == -7.5 and correction(30, weight: 0) == 0
  expect correction(45) == 0 and correction(50) == 0
}

test "a reading before or after a watering neither erases nor doubles it" {
  expect correction(49, watering: 30) == 0
  expect correction(78, watering: 30) == 0
}

test "any season's totals balance" (at_planting: RootZone, days: List<Conditions>) {
  var account = Account(at_planting)
  for day in days { _ = account.add_day(day) }

  gained = account.entries.sum(it => it.root_change_mm + it.sensor_correction_mm)
    + days.sum(day => day.rain + day.watering)
  lost = account.entries.sum(it => it.crop_use_mm + it.drainage_mm)
  if account.entries.last() is some(last) {
    expect at_planting.water + gained - lost == last.closing_mm
  }
}

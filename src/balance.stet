// The daily account of the water around a field's roots.
import json { Json }
import ./crops { Demand }
import ./soils { Capacity, RootZone }
import ./units { Depth, Mm, Percent }

// What trusted sensors found.
pub data Sensed {
  water: Depth,
  watering_seen: Depth,  // The part of the day's watering that had run by then.
  weight: Percent,       // The share of a disagreement that's corrected.
}

// Water that has drained below the roots, and that they haven't reached yet.
pub type Drained = Mm where it >= 0

// The water in a field's soil, around the roots and below them.
pub data SoilWater { root_zone: RootZone, below: Drained = 0 }

// What happens to a field in one day.
pub data Conditions {
  capacity: Capacity,
  demand: Demand,
  reached: Depth = 0,  // What the soil that the roots newly reach held at planting.
  rain: Depth = 0,
  watering: Depth = 0,
  sensed: Sensed? = none,
} where if sensed is some(found) { found.water <= capacity } else { true }

// One day of the account. Only `settle` makes one.
pub type Entry {
  pub readonly opening_mm: Depth,
  pub readonly root_change_mm: Mm,
  pub readonly sensor_correction_mm: Mm,
  pub readonly rain_mm: Depth,
  pub readonly watering_mm: Depth,
  pub readonly crop_use_mm: Depth,
  pub readonly drainage_mm: Mm,
  pub readonly closing_mm: Depth,
  pub readonly capacity_mm: Capacity,
  pub readonly below: Drained = 0,  // After the root change, and before the day's own drainage.
}
  // Every day balances exactly.
  claim @opening_mm + @root_change_mm + @sensor_correction_mm + @rain_mm + @watering_mm
    == @crop_use_mm + @drainage_mm + @closing_mm

  // The soil never holds more than it can, and no water is written off while it has room.
  claim 0 <= @opening_mm + @root_change_mm + @sensor_correction_mm <= @capacity_mm
  claim @closing_mm <= @capacity_mm
  claim @drainage_mm == 0 or @drainage_mm > 0 and @closing_mm == @capacity_mm

pub Entry is Json { skip below }
pub Entry is Equal

pub fn Entry.closing(self) -> SoilWater {
  claim result.below == @below + @drainage_mm  // Only drainage adds to it, and only once.

  root_zone = RootZone { water: @closing_mm, capacity: @capacity_mm }
  SoilWater { root_zone, below: @below + @drainage_mm }
}

// Water carries over from one day to the next, and changes with the roots only if the capacity
// does.
pub spec fn Entry.follows(self, before: Entry) -> Bool {
  @opening_mm == before.closing_mm and (@root_change_mm == 0 or @capacity_mm != before.capacity_mm)
}

// Rule 13. Soil that the roots newly reach has what it held at planting, which is `reached`. Any
// more comes out of the water below, and none is left there while that soil has room.
pub spec fn Entry.takes_up(self, opening: SoilWater, reached: Depth) -> Bool {
  room = @capacity_mm.units - opening.root_zone.capacity.units
  taken = opening.below.units - @below.units
  if room <= 0 { return taken == 0 }
  taken >= 0
    and @root_change_mm.units == min(reached.units, room) + taken
    and (@root_change_mm.units == room or @root_change_mm.units < room and @below == 0)
}

// The correction depends on no watering but what the sensors had seen.
pub spec fn Entry.is_corrected_by(self, sensed: Sensed?, demand: Demand) -> Bool {
  @sensor_correction_mm
    == sensor_correction(@opening_mm + @root_change_mm, sensed, demand, @rain_mm)
}

// The soil before the day's rain, watering and use.
pub fn Entry.corrected_opening(self) -> SoilWater {
  water = @opening_mm + @root_change_mm + @sensor_correction_mm
  SoilWater { root_zone: RootZone { water, capacity: @capacity_mm }, below: @below }
}

// The soil's remaining capacity. It doesn't count on the day's use, so this much fits at any hour.
pub fn Entry.room(self) -> Depth {
  max(@capacity_mm - @corrected_opening().root_zone.water - @rain_mm - @watering_mm, 0)
}

// Water that's within the room isn't wasted: the day drains no more than it would have without it.
pub proof fn room_never_drains(opening: SoilWater, day: Conditions, watered: Conditions) {
  require day.sensed is none and watered == Conditions { ..day, watering: watered.watering }

  claim if 0 <= watered.watering - day.watering <= settle(opening, day).room() {
    settle(opening, watered).drainage_mm == settle(opening, day).drainage_mm
  }
}

pub fn settle(opening: SoilWater, day: Conditions) -> Entry {
  // The entry shows what it was given, so a correction can't hide in another line.
  claim result.opening_mm == opening.root_zone.water and result.capacity_mm == day.capacity
  claim result.rain_mm == day.rain and result.watering_mm == day.watering
  claim result.crop_use_mm == day.demand
    or result.crop_use_mm < day.demand and result.closing_mm == 0
  claim if day.capacity == opening.root_zone.capacity { result.root_change_mm == 0 }
  claim if day.sensed is none { result.sensor_correction_mm == 0 }
  claim result.is_corrected_by(day.sensed, day.demand)
  claim result.takes_up(opening, day.reached)

  change = root_change(opening, day)
  start = opening.root_zone.water + change
  correction = sensor_correction(start, day.sensed, day.demand, day.rain)
  supply = start + correction + day.rain + day.watering
  crop_use = min(day.demand, supply)
  closing = min(supply - crop_use, day.capacity)

  Entry {
    opening_mm: opening.root_zone.water,
    root_change_mm: change,
    sensor_correction_mm: correction,
    rain_mm: day.rain,
    watering_mm: day.watering,
    crop_use_mm: crop_use,
    drainage_mm: supply - crop_use - closing,
    closing_mm: closing,
    capacity_mm: day.capacity,
    below: opening.below - max(change - day.reached, 0),
  }
}

// Soil that the roots newly reach has what it held at planting, and as much drained water as fits.
// Soil that they leave is taken to be as moist as the rest.
fn root_change(opening: SoilWater, day: Conditions) -> Mm {
  RootZone { water, capacity } = opening.root_zone
  if day.capacity >= capacity {
    return min(day.reached + opening.below, day.capacity - capacity)
  }

  Mm.units(water.units * day.capacity.units / capacity.units) - water
}

// A reading may come before or after the day's rain and use, and the watering that had run may not
// have soaked in. So it corrects the account only by how far it's outside all that the soil could
// have held by then.
fn sensor_correction(start: Mm, found: Sensed?, demand: Demand, rain: Depth) -> Mm {
  sensed = found else return 0
  explained = min(max(sensed.water, start - demand), start + rain + sensed.watering_seen)
  Mm.units((sensed.water - explained).units * sensed.weight / 100)
}

pub type Account { pub readonly at_planting: RootZone, pub readonly entries: List<Entry> = [] }
  // Each day opens with what the day before closed with.
  claim if @entries.size > 0 { @entries[0].opening_mm == @at_planting.water }
  claim every i in 1..@entries.size { @entries[i].follows(@entries[i - 1]) }

pub fn Account.new(at_planting: RootZone) -> Account { Account { at_planting } }

// What the next day opens with.
pub fn Account.latest(self) -> SoilWater {
  @entries.last()?.closing() else SoilWater { root_zone: @at_planting }
}

pub fn Account.add_day(edit self, day: Conditions) -> Entry {
  claim @entries == old @entries + [result]

  entry = settle(@latest(), day)
  @entries.push(entry)
  entry
}

// How much water a soil holds. Only the water above the wilting point counts, since roots can't
// draw the rest.
import json { Json }
import ./units { Depth, Mm, Moisture, Points, RootDepth }

pub data Soil is Json { field_capacity_percent: Moisture, wilting_point_percent: Moisture }
  where field_capacity_percent >= wilting_point_percent + 1,
    "must have a field capacity at least 1 point above its wilting point"

// The water around the roots, and the most that the soil there can hold.
pub data RootZone { water: Mm, capacity: Mm } where 0 <= water <= capacity and 0 < capacity <= 5_000

pub type Capacity = Mm where 0 < it <= 5_000

pub fn Soil.capacity(self, root_depth: RootDepth) -> Capacity {
  water_in(root_depth, @field_capacity_percent - @wilting_point_percent)
}

// Soil that's wetter than its field capacity counts as full, since the excess drains. Soil that's
// drier than its wilting point counts as empty.
fn Soil.held(self, moisture: Points) -> Moisture {
  min(max(moisture, @wilting_point_percent), @field_capacity_percent)
}

// Each counts as no more than full and no less than empty, so that one can't hide another.
pub fn Soil.mean_moisture(self, moistures: [Points]) -> Moisture? {
  claim (result is none) == moistures.is_empty()
  claim if result is some(mean) { @wilting_point_percent <= mean <= @field_capacity_percent }

  if moistures.is_empty() { return none }
  total: Points = moistures.sum(moisture => @held(moisture))
  total.div(moistures.size, :half_even)
}

pub fn Soil.root_zone(self, root_depth: RootDepth, moisture: Moisture) -> RootZone {
  water = water_in(root_depth, @held(moisture) - @wilting_point_percent)
  RootZone { water, capacity: @capacity(root_depth) }
}

// The water in the soil that roots reach between these two depths. It's the difference of two root
// zones, so that rounding doesn't leave a full soil short of full.
pub fn Soil.water_reached(
  self,
  before: RootDepth,
  root_depth: RootDepth,
  moisture: Moisture,
) -> Depth {
  // It's that soil's own water, rounded up or down.
  spec held = min(max(moisture.units, @wilting_point_percent.units), @field_capacity_percent.units)
  spec hundredths = (held - @wilting_point_percent.units) * max(root_depth - before, 0)
  claim hundredths - 100 < result.units * 100 < hundredths + 100

  max(@root_zone(root_depth, moisture).water - @root_zone(before, moisture).water, 0)
}

fn water_in(root_depth: RootDepth, moisture: Moisture) -> Mm {
  Mm.units(moisture.units * root_depth / 100)
}

// How far this much water would raise the moisture around the roots, if none drained.
pub fn wetting(root_depth: RootDepth, water: Mm) -> Points {
  Points.units(water.units * 100 / root_depth)
}

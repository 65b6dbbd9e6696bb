// A crop's stages, which follow one another as warmth accumulates.
import json { Json }
import ./dryness { Level }
import ./soils { Capacity }
import ./units { Celsius, Degrees, Mm, Name, Percent, RootDepth }

// Warmth, in Celsius degree days. It has two places so that a day's mean temperature is exact.
pub type DegreeDays = Decimal(2) where it >= 0

// A crop's water use, as a multiple of the reference evapotranspiration (ET0).
pub type WaterUseFactor = Decimal(2) where 0 <= it <= 3

// A day's reference evapotranspiration.
pub type Et0 = Mm where 0 <= it <= 50

pub type Demand = Mm where 0 <= it <= 150

pub data Stage {
  name: Name,
  from_degree_days: DegreeDays,
  water_use_factor: WaterUseFactor,
  root_depth_mm: RootDepth,
  allowed_depletion_percent: Percent,
}

pub type Stages = List<Stage>
  where is_in_order(it), "must have 1 to 50 stages, whose from_degree_days start at 0 and rise"

fn is_in_order(stages: [Stage]) -> Bool {
  1 <= stages.size <= 50
    and stages[0].from_degree_days == 0
    and every i in 1..stages.size { stages[i - 1].from_degree_days < stages[i].from_degree_days }
}

// It doesn't grow below `base_c`, and grows no faster above `ceiling_c`.
pub data Crop is Json { base_c: Celsius, ceiling_c: Celsius, stages: Stages }
  where base_c < ceiling_c, "must have a base_c below its ceiling_c"

// The warmth that one day adds.
pub fn Crop.warmth(self, low: Celsius, high: Celsius) -> DegreeDays {
  DegreeDays.units((@above_base(low) + @above_base(high)).units * 5)  // Half, in hundredths.
}

fn Crop.above_base(self, temperature: Celsius) -> Degrees {
  min(max(temperature, @base_c), @ceiling_c) - @base_c
}

pub fn Crop.stage_at(self, warmth: DegreeDays) -> Stage {
  @stages.last_where(stage => stage.from_degree_days <= warmth)
    else panic("the first stage starts at 0")
}

// How far a crop has grown when a day begins.
pub data Growth {
  degree_days: DegreeDays,
  root_depth: RootDepth,  // The day before's, which the day's own stage may change.
}

pub fn Crop.growth_at_planting(self) -> Growth {
  Growth { degree_days: 0, root_depth: @stage_at(0).root_depth_mm }
}

// What the crop uses in a day if the soil has it.
pub fn Stage.demand(self, et0: Et0) -> Demand {
  Mm.units((et0.units * @water_use_factor.units + 50) / 100)
}

// The crop needs water if a day would end with less than this around its roots.
pub fn Stage.refill_point(self, capacity: Capacity) -> Level {
  claim result <= capacity

  Mm.units((capacity.units * (100 - @allowed_depletion_percent)).ceil_div(100))
}

// How badly a field needs water on one day.
import ./units { Mm }

pub type Level = Mm where 0 <= it <= 5_000

// The water that the day ends with, and the least that the crop should be left with.
pub data Dryness { water: Level, refill_point: Level }

pub fn Dryness.is_too_dry(self) -> Bool { @water < @refill_point }

// The water as a share of the refill point, so the lower the more urgent.
pub fn Dryness.reserve(self) -> Int {
  if @refill_point == 0 { return Int.max_value() }
  @water.units * 10_000_000_000 / @refill_point.units
}

// Compares the shares exactly. A crop with no refill point is never the drier.
pub spec fn is_drier(a: Dryness, b: Dryness) -> Bool {
  a.refill_point > 0
    and (b.refill_point == 0
      or a.water.units * b.refill_point.units < b.water.units * a.refill_point.units)
}

// The scale of a reserve is fine enough that different shares never tie.
pub proof fn reserve_is_exact(a: Dryness, b: Dryness) {
  claim (a.reserve() < b.reserve()) == is_drier(a, b)
}

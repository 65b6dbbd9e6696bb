// How badly a field needs water on one day.
import ./units { Mm }

pub type Level = Mm where 0 <= it <= 5_000

// The water that the day ends with, and the least that the crop should be left with.
pub data Dryness { water: Level, refill_point: Level }

pub fn Dryness.is_too_dry(self) -> Bool { @water < @refill_point }

const scale = 10_000_000_000

// The water as a share of the refill point, so the lower the more urgent.
pub fn Dryness.reserve(self) -> Int {
  if @refill_point == 0 { return Int.max_value() }
  @water.units * scale / @refill_point.units
}

// Compares the shares exactly. A crop with no refill point is never the drier.
pub spec fn is_drier(a: Dryness, b: Dryness) -> Bool {
  a.refill_point > 0
    and (b.refill_point == 0
      or a.water.units * b.refill_point.units < b.water.units * a.refill_point.units)
}

// The scale of a reserve is fine enough that different shares never tie.
pub proof fn reserve_is_exact(a: Dryness, b: Dryness) {
  claim (a.reserve() < b.reserve()) == is_drier(a, b)

  if a.refill_point > 0 and b.refill_point > 0 {
    // Over a common denominator, shares that differ do so by at least the scale, and rounding takes
    // off less than that denominator.
    rounds_down(a.water.units, a.refill_point.units, b.refill_point.units, a.reserve())
    rounds_down(b.water.units, b.refill_point.units, a.refill_point.units, b.reserve())
  }
}

proof fn rounds_down(water: Int, divisor: Int, factor: Int, reserve: Int) {
  require water >= 0 and divisor > 0 and factor > 0 and reserve == water * scale / divisor
  claim reserve * (divisor * factor)
    <= water * factor * scale
    < reserve * (divisor * factor) + divisor * factor
}

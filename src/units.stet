// The quantities that the modules share. None is a float, so every sum is exact.

// What a user calls a pump, a field, a sensor or a row of the agronomists' tables.
pub type Name = Text where 1 <= it.size <= 64

// A pump's running time within one day.
pub type Minutes = Int where 0 <= it <= 1_440

// The quantities that the modules share. None is a float, so every sum is exact.

// What a user calls a pump, a field, a sensor or a row of the agronomists' tables.
pub type Name = Text where 1 <= it.size <= 64

// A pump's running time within one day.
pub type Minutes = Int where 0 <= it <= 1_440

// A depth of water. Its `units` are tenths of a millimeter.
pub type Mm = Decimal(1)

// The limit is what the largest pump could put on one square meter in a whole day.
pub type Depth = Mm where 0 <= it <= 144_000_000

pub type Percent = Int where 0 <= it <= 100

// Percentage points of soil moisture.
pub type Points = Decimal(1)

// Water's share of the soil's volume, in percent, as a sensor reports it.
pub type Moisture = Points where 0 <= it <= 100

// How deep a crop's roots reach, in millimeters of soil.
pub type RootDepth = Int where 10 <= it <= 5_000

pub type Degrees = Decimal(1)
pub type Celsius = Degrees where -90 <= it <= 60

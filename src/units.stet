// The ranges of the numbers in a study. Each is well beyond any aircraft that has flown, and is
// there to keep the whole-number arithmetic exact.
import unicode

pub const max_miles = 100_000

pub type Kg = Int where 0 <= it <= 1_000_000
pub type PositiveKg = Int where 1 <= it <= 1_000_000
pub type Load = Int where 0 <= it <= 100_000_000_000  // Room for any party that a route asks for.
pub type Miles = Int where 0 <= it <= max_miles       // Nautical miles, here and everywhere.
pub type Knots = Int where 1 <= it <= 5_000

// Flying time is counted in microseconds, so that rounding it is worth far less than a kilogram.
pub const hour = 3_600_000_000

pub type Name = Text
  where not unicode.trim(it).is_empty(), "can't be blank",
    not it.chars.any(c => c.is_unsafe_to_print()), "can't have control characters"

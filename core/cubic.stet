// The cubic in time that everything follows within a step.

// A cubic from 0 to 1 never turns back if both its end slopes are from 0 to 3.
pub const max_speed_ratio = 3.0

// The weights that a cubic Hermite curve from 0 gives to its end value and its two slopes.
pub data Weights { end: F64, leaving: F64, arriving: F64 }

pub fn hermite(u: F64) -> Weights {
  rest = 1.0 - u
  Weights { end: u * u * (3.0 - 2.0 * u), leaving: u * rest * rest, arriving: -u * u * rest }
}

pub fn hermite_slope(u: F64) -> Weights {
  rest = 1.0 - u
  Weights { end: 6.0 * u * rest, leaving: rest * (1.0 - 3.0 * u), arriving: u * (3.0 * u - 2.0) }
}

// The keys that a caller passes, and the checks that they have to pass.
import ./rotation { Quat }

// These are limits of floats. Beyond them, the square of a turning speed could overflow.
const max_time = 1e100
const min_time_gap = 1e-100

pub data Keyframe {
  // In any unit. Angular velocities come out in radians per that unit.
  time: F64,
  // Of either sign, and any length but zero.
  orientation: Quat,
  // Whether the curve comes to rest at this key.
  is_stop: Bool = false,
}

// Why a list of keys was refused. Each number is the index of the first key that's at fault.
pub type KeyError = no_keys | bad_time(Int) | out_of_order(Int) | bad_orientation(Int)

pub KeyError is Shown {
  fn text(self) -> Text {
    match self {
      :no_keys => "there are no keys"
      :bad_time(index) => "key {index}'s time isn't a number within {max_time} of 0"
      :out_of_order(index) => "key {index} isn't at least {min_time_gap} later than the one before"
      :bad_orientation(index) => "key {index}'s quaternion is zero or isn't finite"
    }
  }
}

// A key that has been checked. Its quaternion has unit length and the standard sign, so nothing
// that's built from knots can depend on the sign that the caller chose.
pub data Knot { time: F64, orientation: Quat, is_stop: Bool }

pub fn to_knots(keys: [Keyframe]) -> List<Knot> fails KeyError {
  if keys.is_empty() { fail :no_keys }

  var knots = List<Knot>()
  for index, key in keys { knots.push(to_knot(key, index, knots.last())) }
  knots
}

fn to_knot(key: Keyframe, index: Int, previous: Knot?) -> Knot fails KeyError {
  if not (key.time.abs() <= max_time) { fail :bad_time(index) }
  if previous is some(knot) and key.time - knot.time < min_time_gap { fail :out_of_order(index) }
  orientation = rotation.standardize(key.orientation) else fail :bad_orientation(index)
  Knot { time: key.time, orientation, is_stop: key.is_stop }
}

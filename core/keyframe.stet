// The keys that a caller passes, and the checks that they have to pass.
import ./horizon { Horizon, rounding }
import ./rotation { Quat, Vec3 }

// These are limits of floats. Beyond them, the square of a turning speed could overflow.
const max_time = 1e100
const min_time_gap = 1e-100

// In radians. A smaller step may be just a key's rounding to four places, with a random axis.
const min_angle_for_axis = 1e-3

// In radians, with a horizon. Heading and pitch turn about the same line at a bank of 90 degrees.
const max_bank = 89.0.to_radians()
const max_axis_tilt = 1e-6

pub data Keyframe {
  // In any unit. Angular velocities come out in radians per that unit.
  time: F64,
  // Of either sign, and any length but zero.
  orientation: Quat,
  // Whether the curve comes to rest at this key.
  is_stop: Bool = false,
  // Full turns to add to the step that arrives at this key.
  extra_turns: Int = 0,
  // The world axis of those turns, by the right-hand rule. If it's none, they're about the step's
  // own axis, so 1 goes on round once more, and -1 takes the longer way. With a horizon, they add
  // to the heading, so an axis has to be up or down.
  turn_axis: Vec3? = none,
}

// Why a list of keys was refused. Each number is the index of the first key that's at fault.
pub type KeyError =
  | no_keys
  | bad_time(Int)
  | out_of_order(Int)
  | bad_orientation(Int)
  | turns_on_first_key
  | needs_turn_axis(Int)
  | bad_turn_axis(Int)

pub KeyError is Shown {
  fn text(self) -> Text {
    match self {
      :no_keys => "there are no keys"
      :bad_time(index) => "key {index}'s time isn't a number within {max_time} of 0"
      :out_of_order(index) => "key {index} isn't at least {min_time_gap} later than the one before"
      :bad_orientation(index) => "key {index}'s quaternion is zero or isn't finite"
      :turns_on_first_key => "key 0 has extra turns, but they belong on the key where a step ends"
      :needs_turn_axis(index) => "key {index} repeats an orientation, so its turns need a turn_axis"
      :bad_turn_axis(index) => "key {index}'s turn_axis is zero or isn't finite"
    }
  }
}

// Why a horizon refused a list of keys. These aren't cases of KeyError, so that a program with no
// horizon doesn't have to handle them.
pub type GimbalError = too_banked(Int) | tilted_turn_axis(Int) | no_heading_change(Int)

pub GimbalError is Shown {
  fn text(self) -> Text {
    match self {
      :too_banked(index) => "key {index} is banked by more than 89 degrees"
      :tilted_turn_axis(index) => "key {index}'s turn_axis isn't the horizon's up or down"
      :no_heading_change(index) => "key {index} repeats a heading, so its turns need a turn_axis"
    }
  }
}

// A key that has been checked. Its quaternion has unit length and the standard sign, so nothing
// that's built from knots can depend on the sign that the caller chose.
pub data Knot { time: F64, orientation: Quat, is_stop: Bool, spin: Spin? }

// Extra turns, about a unit axis in the world. Their number is whole, and isn't 0.
pub data Spin { axis: Vec3, turns: F64 }

// The knot that a key stands for, or none if the key has to be refused.
pub spec fn knot_at(keys: [Keyframe], horizon: Horizon?, index: Int) -> Knot? {
  require 0 <= index < keys.size

  knot_of(keys.map(standardize), horizon, index)
}

// The limits are written out again here and in the three functions below, so that a changed
// constant breaks the proof.
spec fn knot_of(standardized: [Keyframe?], horizon: Horizon?, index: Int) -> Knot? {
  require 0 <= index < standardized.size

  key = try standardized[index]
  previous = if index == 0 { none } else { standardized[index - 1] }
  if not (key.time.abs() <= 1e100) { return none }
  if previous is some(earlier) and key.time - earlier.time < 1e-100 { return none }
  if horizon is some(level) and not is_bank_allowed(level, key.orientation) { return none }
  knot = Knot { time: key.time, orientation: key.orientation, is_stop: key.is_stop, spin: none }
  if key.extra_turns == 0 { return knot }

  from = (try previous).orientation
  axis = if horizon is some(level) {
    vertical_axis_of(key.turn_axis, level.up, level.change_between(from, key.orientation).heading)
  } else {
    axis_of(key.turn_axis, rotation.shorter_turn(from, key.orientation))
  }

  Knot { ..knot, spin: Spin { axis: try axis, turns: F64(key.extra_turns) } }
}

spec fn is_bank_allowed(horizon: Horizon, orientation: Quat) -> Bool {
  horizon.gimbal_at(orientation).bank().abs() <= 89.0.to_radians() + 1e-13
}

spec fn vertical_axis_of(turn_axis: Vec3?, up: Vec3, heading_change: F64) -> Vec3? {
  if turn_axis is some(given) {
    axis = try (given / given.max_abs_component()).normalize()
    return if axis.cross(up).length() <= 1e-6 + 1e-13 { axis } else { none }
  }

  if heading_change.abs() < 1e-3 - 1e-13 { none } else { up * heading_change.sign() }
}

spec fn axis_of(turn_axis: Vec3?, arc: Vec3) -> Vec3? {
  if turn_axis is some(given) { return (given / given.max_abs_component()).normalize() }
  if arc.length() < 1e-3 { none } else { arc / arc.length() }
}

// Whether a refusal names the first key that has no knot.
spec fn blames_first_fault(
  problem: KeyError,
  standardized: [Keyframe?],
  horizon: Horizon?,
) -> Bool {
  blamed = match problem {
    :no_keys => return standardized.is_empty()
    :turns_on_first_key => 0
    :bad_time(index) | :out_of_order(index) | :bad_orientation(index) => index
    :needs_turn_axis(index) | :bad_turn_axis(index) => index
  }

  is_first_fault(blamed, standardized, horizon)
}

spec fn horizon_blames_first_fault(
  problem: GimbalError,
  standardized: [Keyframe?],
  horizon: Horizon?,
) -> Bool {
  blamed = match problem {
    :too_banked(index) | :tilted_turn_axis(index) | :no_heading_change(index) => index
  }

  horizon is not none and is_first_fault(blamed, standardized, horizon)
}

spec fn is_first_fault(blamed: Int, standardized: [Keyframe?], horizon: Horizon?) -> Bool {
  0 <= blamed < standardized.size
    and knot_of(standardized, horizon, blamed) is none
    and every i in 0..blamed { knot_of(standardized, horizon, i) is not none }
}

pub spec fn are_in_order(knots: [Knot]) -> Bool {
  (every knot in knots { knot.time.abs() <= 1e100 }) and every j in 0..knots.size {
    every i in 0..j { knots[i].time < knots[j].time }
  }
}

pub fn to_knots(keys: [Keyframe], horizon: Horizon?) -> List<Knot> fails KeyError | GimbalError {
  claim never panics
  claim terminates
  claim succeeds
    == (keys.size > 0 and every i in 0..keys.size { knot_at(keys, horizon, i) is not none })
  claim if fails KeyError(problem) { blames_first_fault(problem, keys.map(standardize), horizon) }
  claim if fails GimbalError(problem) {
    horizon_blames_first_fault(problem, keys.map(standardize), horizon)
  }

  claim if succeeds { are_in_order(result) }
  claim if succeeds { result.size == keys.size > 0 and result[0].spin is none }
  claim if succeeds {
    every i, key in keys {
      result[i].is_stop == key.is_stop and (result[i].spin is none) == (key.extra_turns == 0)
    }
  }

  claim if succeeds {
    every i in 0..keys.size { identical(knot_at(keys, horizon, i), result[i]) }
  }

  check_all(keys.map(standardize), horizon)
}

// Returns none if the key's quaternion isn't a rotation.
pub fn standardize(key: Keyframe) -> Keyframe? {
  // The claims about which keys are accepted call this too, so they can't see a slip in it.
  claim (result is none) == (rotation.standardize(key.orientation) is none)
  claim if result is some(standard) {
    identical(Keyframe { ..standard, orientation: key.orientation }, key)
  }

  Keyframe { ..key, orientation: try rotation.standardize(key.orientation) }
}

fn check_all(keys: [Keyframe?], horizon: Horizon?) -> List<Knot> fails KeyError | GimbalError {
  claim succeeds
    == (keys.size > 0 and every i in 0..keys.size { knot_of(keys, horizon, i) is not none })

  claim if succeeds {
    result.size == keys.size
      and are_in_order(result)
      and every i in 0..keys.size { identical(knot_of(keys, horizon, i), result[i]) }
  }

  claim if fails KeyError(problem) { blames_first_fault(problem, keys, horizon) }
  claim if fails GimbalError(problem) { horizon_blames_first_fault(problem, keys, horizon) }

  if keys.is_empty() { fail :no_keys }

  var knots = List<Knot>()
  for index, standardized in keys {
    invariant knots.size == index and are_in_order(knots)
    invariant every i in 0..index { identical(knot_of(keys, horizon, i), knots[i]) }

    key = standardized else fail :bad_orientation(index)
    knots.push(to_knot(key, index, knots.last(), horizon))
  }

  knots
}

fn to_knot(key: Keyframe, index: Int, previous: Knot?, horizon: Horizon?) -> Knot
    fails KeyError | GimbalError {
  if not (key.time.abs() <= max_time) { fail :bad_time(index) }
  if previous is some(knot) and key.time - knot.time < min_time_gap { fail :out_of_order(index) }
  if horizon is some(level) and is_too_banked(level, key.orientation) { fail :too_banked(index) }
  knot = Knot { time: key.time, orientation: key.orientation, is_stop: key.is_stop, spin: none }
  if key.extra_turns == 0 { return knot }

  // A caller who put turns on the key that a step leaves would otherwise lose them silently.
  from = previous else fail :turns_on_first_key
  axis = if horizon is some(level) {
    change = level.change_between(from.orientation, key.orientation)
    heading_axis(key.turn_axis, level.up, change.heading, index)
  } else {
    spin_axis(key.turn_axis, rotation.shorter_turn(from.orientation, key.orientation), index)
  }

  Knot { ..knot, spin: Spin { axis, turns: F64(key.extra_turns) } }
}

fn is_too_banked(horizon: Horizon, orientation: Quat) -> Bool {
  not (horizon.gimbal_at(orientation).bank().abs() <= max_bank + rounding)
}

fn heading_axis(turn_axis: Vec3?, up: Vec3, change: F64, index: Int) -> Vec3
    fails KeyError | GimbalError {
  if turn_axis is some(given) {
    axis = rotation.direction_of(given) else fail :bad_turn_axis(index)
    if not (axis.cross(up).length() <= max_axis_tilt + rounding) { fail :tilted_turn_axis(index) }
    return axis
  }

  if change.abs() < min_angle_for_axis - rounding { fail :no_heading_change(index) }
  up * change.sign()
}

fn spin_axis(turn_axis: Vec3?, arc: Vec3, index: Int) -> Vec3 fails KeyError {
  if turn_axis is some(given) {
    return rotation.direction_of(given) else fail :bad_turn_axis(index)
  }

  if arc.length() < min_angle_for_axis { fail :needs_turn_axis(index) }
  arc / arc.length()
}

// A key makes the same knot after an earlier key, unless it has extra turns.
pub proof fn knot_survives_a_wider_gap(
  keys: [Keyframe],
  horizon: Horizon?,
  i: Int,
  fewer: [Keyframe],
  j: Int,
) {
  require 0 < i < keys.size, 0 < j < fewer.size, identical(fewer[j], keys[i])
  require knot_at(keys, horizon, i) is not none,
    standardize(keys[i - 1]) is not none,
    standardize(fewer[j - 1]) is not none
  require -1e100 <= fewer[j - 1].time <= keys[i - 1].time <= 1e100
  require keys[i].extra_turns == 0 or identical(fewer[j - 1], keys[i - 1])

  claim identical(knot_at(fewer, horizon, j), knot_at(keys, horizon, i))

  gap_only_widens(fewer[j - 1].time, keys[i - 1].time, keys[i].time)
}

proof fn gap_only_widens(first: F64, second: F64, third: F64) {
  require -1e100 <= first <= second <= 1e100, third.abs() <= 1e100

  claim if third - first < min_time_gap { third - second < min_time_gap }
}

// The rules of a curve with no horizon, tried on generated keys.
import math { pi, tau }
import turnpath { Curve, Keyframe, Quat, Vec3 }
import ./curve_checks {
  expect_only_near_steps_change, expect_signs_change_nothing, expect_true_velocity, time_in,
}
import ./helpers { DrawnKeys, angle, is_near, keys_of, unit, vector_part }

// In radians. It's all that a test allows for rounding, so that a tiny step can't hide in it.
const rounding = 1e-14

// Returns the highest mean speed that the step ending at this key could have, for scaling
// tolerances.
fn speed_scale(keys: [Keyframe], index: Int) -> F64 {
  (pi + tau * F64(keys[index].extra_turns.abs())) / (keys[index].time - keys[index - 1].time)
}

// Returns that step's real mean speed.
fn mean_speed(keys: [Keyframe], index: Int) -> F64 {
  (from, to) = (keys[index - 1], keys[index])
  arc = max(angle(unit(from.orientation), unit(to.orientation)), rounding)
  (arc + tau * F64(to.extra_turns.abs())) / (to.time - from.time)
}

fn distance(a: Quat, b: Quat) -> F64 {
  List.filled_by(4, i => (a.parts[i] - b.parts[i]).abs()).sum()
}

test "the curve passes through every key" (drawn: DrawnKeys) {
  keys = keys_of(drawn)
  curve = Curve.new(keys)
  for key in keys {
    expect angle(curve.at(key.time).orientation, unit(key.orientation)) < 1e-14
  }
}

test "neither the quaternion nor the velocity jumps at a key" (drawn: DrawnKeys) {
  keys = keys_of(drawn)
  curve = Curve.new(keys)
  for index in 1..keys.size {
    time = keys[index].time
    instant = time - time.nextafter(-1e9)
    (just_before, at_key) = (curve.at(time - instant), curve.at(time))

    // The curve has only the gap between two floats in which to change.
    speed = mean_speed(keys, index)
    fraction = instant / (time - keys[index - 1].time)
    most_turned = 10.0 * rounding + 5.0 * speed * instant
    most_gained = speed * (rounding + 80.0 * fraction)
    expect distance(just_before.orientation, at_key.orientation) < most_turned
    expect is_near(just_before.angular_velocity, at_key.angular_velocity, most_gained)
  }
}

test "the velocity is the rate at which the orientation turns" (drawn: DrawnKeys, at: u8) {
  keys = keys_of(drawn)
  expect_true_velocity(
    keys,
    none,
    at,
    index => speed_scale(keys, index),
    (index, reach) => {
      // A central difference is off by the square of its reach, or else by rounding.
      curving = 100.0 * (reach * speed_scale(keys, index)).powi(2) * mean_speed(keys, index)
      max(curving, rounding / reach)
    },
  )
}

// This splits the rotation since the step's start into a twist about the step's axis, and a swing
// of that axis. A step that went the long way, or overshot, would twist backward or too far.
test "each step twists steadily the shorter way, and swings only a little" (drawn: DrawnKeys) {
  keys = keys_of(drawn)
  curve = Curve.new(keys)
  for index in 1..keys.size {
    (from, to) = (keys[index - 1], keys[index])
    if to.extra_turns != 0 { continue }  // turns.tests counts those.

    start = curve.orientation_at(from.time)
    whole = curve.orientation_at(to.time).times(start.inverse())
    axis = vector_part(whole).normalize_or_zero()

    // Within 1e-9 of half a turn, a step goes about the axis that starts positive.
    least = angle(unit(from.orientation), unit(to.orientation))
    is_past_half = least >= pi - 1e-9 - rounding
      and whole.parts[3] < 0.0
      and (whole.parts.first_where(part => part.abs() > 1e-9) else never) > 0.0
    shorter = if is_past_half { tau - least } else { least }

    var twist = 0.0
    for tick in 1..=16 {
      time = from.time + (to.time - from.time) * F64(tick) / 16.0
      so_far = curve.orientation_at(time).times(start.inverse())
      along = vector_part(so_far).dot(axis)
      next_twist = 2.0 * along.atan2(so_far.parts[3])
      expect twist - rounding <= next_twist <= shorter + rounding
      twist = next_twist

      swing = 2.0 * (vector_part(so_far) - axis * along).length().asin()
      expect swing <= min(0.75 * shorter, pi / 4.0) + rounding
    }

    expect twist.is_near(shorter, rounding)
  }
}

test "nothing is turning at a stop" (drawn: DrawnKeys) {
  keys = keys_of(drawn)
  curve = Curve.new(keys)
  for key in keys {
    if key.is_stop { expect curve.at(key.time).angular_velocity == Vec3.zero() }
  }
}

test "negating any of the quaternions changes nothing" (drawn: DrawnKeys, signs: u16, at: u8) {
  expect_signs_change_nothing(keys_of(drawn), none, signs, at)
}

test "a key affects only the two steps on each side of it" (drawn: DrawnKeys, pick: u8) {
  keys = keys_of(drawn)
  changed = Int(pick) % keys.size
  moved = helpers.about_x(0.123).times(unit(keys[changed].orientation))
  expect_only_near_steps_change(keys, none, changed, moved)
}

test "only the gaps between times matter, and not where the clock began" (
  drawn: DrawnKeys,
  at: u8,
) {
  // These times are so near each other that subtracting them is exact.
  keys = keys_of(drawn).map(key => Keyframe { ..key, time: key.time + helpers.clock_time })
  start = keys[0].time
  curve = Curve.new(keys)
  from_zero = Curve.new(keys.map(key => Keyframe { ..key, time: key.time - start }))
  for index in 1..keys.size {
    time = time_in(keys, index, F64(at) / 255.0)
    expect curve.at(time) == from_zero.at(time - start)
  }
}

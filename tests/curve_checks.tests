// Checks of the rules that a curve keeps with a horizon or without.
import turnpath { Horizon, Keyframe, Quat }
import ./helpers { angle, built, is_near, turn, with_signs }

// Returns a time in the step that ends at this key.
pub fn time_in(keys: [Keyframe], index: Int, fraction: F64) -> F64 {
  keys[index - 1].time + (keys[index].time - keys[index - 1].time) * fraction
}

// Compares the velocity with a central difference, at one time in each step. `speed_of` gives a
// step's highest mean speed, and `tolerance_of` the error that's allowed when the difference
// reaches that far to each side. Both take the index of the key at which the step ends.
pub fn expect_true_velocity(
  keys: [Keyframe],
  horizon: Horizon?,
  at: u8,
  speed_of: fn(Int) -> F64,
  tolerance_of: fn(Int, F64) -> F64,
) {
  curve = built(keys, horizon)
  for index in 1..keys.size {
    time = time_in(keys, index, (F64(at) + 1.0) / 257.0)
    reach = max(1e-4 / speed_of(index), time.nextafter(F64.infinity()) - time)
    (early, late) = (time - reach, time + reach)
    measured = turn(curve.orientation_at(early), curve.orientation_at(late)) / (late - early)
    expect is_near(curve.at(time).angular_velocity, measured, tolerance_of(index, reach))
  }
}

pub fn expect_signs_change_nothing(keys: [Keyframe], horizon: Horizon?, signs: u16, at: u8) {
  (curve, other) = (built(keys, horizon), built(with_signs(keys, signs), horizon))
  for index in 1..keys.size {
    time = time_in(keys, index, F64(at) / 255.0)
    expect other.at(time) == curve.at(time)
  }
}

// Moves one key, makes or unmakes it a stop, and compares the steps that are out of its reach.
pub fn expect_only_near_steps_change(keys: [Keyframe], horizon: Horizon?, changed: Int, to: Quat) {
  var others = copy keys
  others[changed].is_stop = not keys[changed].is_stop
  others[changed].orientation = to

  (curve, other) = (built(keys, horizon), built(others, horizon))
  for index in 1..keys.size {
    if changed - 1 <= index <= changed + 2 { continue }
    middle = time_in(keys, index, 0.5)
    expect other.at(middle).angular_velocity == curve.at(middle).angular_velocity
    expect angle(other.orientation_at(middle), curve.orientation_at(middle)) < 1e-14
  }
}

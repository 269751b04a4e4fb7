// The rules of a curve with a horizon, tried on generated moves.
import turnpath { Curve, Keyframe, Vec3 }
import ./curve_checks {
  expect_only_near_steps_change, expect_signs_change_nothing, expect_true_velocity, time_in,
}
import ./helpers { angle, is_near }
import ./moves { Rig, Shots }

// In radians. The errors are largest at a bank of 89 degrees, where they're 57 times a level key's.
const rounding = 2e-13

// Returns the most that the mean rates of a step's three angles could add up to.
fn speed_scale(keys: [Keyframe], index: Int) -> F64 {
  (13.0 + 7.0 * F64(keys[index].extra_turns.abs())) / (keys[index].time - keys[index - 1].time)
}

test "the bank stays between its keys' banks" (rig: Rig, drawn: Shots, at: u8) {
  shots = each(copy drawn, drawn.map(shot => moves.Shot { ..shot, bank: 0 }))
  keys = rig.keys(shots)
  curve = Curve.with_horizon(keys, rig.horizon())
  for index in 1..keys.size {
    (from, to) = (F64(shots[index - 1].bank), F64(shots[index].bank))
    [_, bank, _] = rig.angles(curve.orientation_at(time_in(keys, index, F64(at) / 255.0)))
    expect min(from, to) - 1e-12 <= bank <= max(from, to) + 1e-12
  }
}

test "each angle makes just the change that it should, and never turns back" (
  rig: Rig,
  shots: Shots,
) {
  keys = rig.keys(shots)
  curve = Curve.with_horizon(keys, rig.horizon())
  for index in 1..keys.size {
    expected = moves.changes(shots[index - 1], shots[index])
    var last = shots[index - 1].angles(), made = [0.0; 3]
    for tick in 1..=32 {
      now = rig.angles(curve.orientation_at(time_in(keys, index, F64(tick) / 32.0)))
      for i in 0..3 {
        moved = (now[i] - last[i] + 180.0).floor_mod(360.0) - 180.0
        expect moved * expected[i].sign() >= -1e-10
        made[i] += moved
        expect made[i].abs() <= expected[i].abs() + 1e-10
      }

      last = now
    }

    for i in 0..3 { expect made[i].is_near(expected[i], 1e-10) }
  }
}

test "a step without extra turns never arrives at the farther sign" (rig: Rig, shots: Shots) {
  keys = rig.keys(shots)
  curve = Curve.with_horizon(keys, rig.horizon())
  for index in 1..keys.size {
    (start, end) =
      (curve.orientation_at(keys[index - 1].time), curve.orientation_at(keys[index].time))
    expect keys[index].extra_turns != 0 or end.times(start.inverse()).parts[3] >= -rounding
  }
}

test "the curve meets each key without a jump, and rests at a stop" (rig: Rig, shots: Shots) {
  keys = rig.keys(shots)
  curve = Curve.with_horizon(keys, rig.horizon())
  for index, key in keys {
    at_key = curve.at(key.time)
    expect angle(at_key.orientation, key.orientation) < 1e-14
    expect not key.is_stop or at_key.angular_velocity == Vec3.zero()
    if index == 0 { continue }

    // The curve has only the gap between two floats in which to change.
    instant = key.time - key.time.nextafter(-1e9)
    (just_before, speed) = (curve.at(key.time - instant), speed_scale(keys, index))
    for i in 0..4 {
      expect just_before.orientation.parts[i].is_near(
        at_key.orientation.parts[i],
        rounding + 3.0 * speed * instant,
      )
    }

    most_gained = speed * (rounding + 20.0 * speed * instant)
    expect is_near(just_before.angular_velocity, at_key.angular_velocity, most_gained)
  }
}

test "with a horizon, the velocity is the rate at which the orientation turns" (
  rig: Rig,
  shots: Shots,
  at: u8,
) {
  keys = rig.keys(shots)
  expect_true_velocity(
    keys,
    rig.horizon(),
    at,
    index => speed_scale(keys, index),
    (index, reach) => {
      // A central difference is off by the square of its reach.
      speed = speed_scale(keys, index)
      10.0 * (reach * speed).powi(2) * speed
    },
  )
}

test "with a horizon, negating any of the quaternions changes nothing" (
  rig: Rig,
  shots: Shots,
  signs: u16,
  at: u8,
) {
  expect_signs_change_nothing(rig.keys(shots), rig.horizon(), signs, at)
}

test "with a horizon, a key affects only the two steps on each side of it" (
  rig: Rig,
  shots: Shots,
  pick: u8,
) {
  keys = rig.keys(shots)
  moved = rig.pose(101.0, 7.0, -52.0)
  expect_only_near_steps_change(keys, rig.horizon(), Int(pick) % keys.size, moved)
}

// Whole notches never give these. Extra turns are left off, since their axes would be refused.
test "tiny steps, and those a hair from half a turn, keep their bank and arrive" (
  rig: Rig,
  drawn: helpers.DrawnKeys,
  at: u8,
) {
  var keys = helpers.keys_of(drawn).map(key => {
    Keyframe { ..key, orientation: helpers.unit(key.orientation), extra_turns: 0 }
  })

  keys.retain(key => rig.angles(key.orientation)[1].abs() <= 89.0)
  if keys.is_empty() { return }

  curve = Curve.with_horizon(keys, rig.horizon())
  for index in 1..keys.size {
    (from, to) =
      (rig.angles(keys[index - 1].orientation)[1], rig.angles(keys[index].orientation)[1])
    [_, bank, _] = rig.angles(curve.orientation_at(time_in(keys, index, F64(at) / 255.0)))
    expect min(from, to) - 1e-12 <= bank <= max(from, to) + 1e-12

    just_before = keys[index].time.nextafter(-1e9)
    most_left = rounding + 3.0 * speed_scale(keys, index) * (keys[index].time - just_before)
    expect angle(curve.orientation_at(just_before), keys[index].orientation) <= most_left
  }
}

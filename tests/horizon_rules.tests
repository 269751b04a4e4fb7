// The rules of a curve with a horizon, tried on generated moves.
import turnpath { Curve, Keyframe, Vec3 }
import ./helpers { angle, is_near, turn }
import ./moves { Rig, Shots }

// In radians. The errors are largest at a bank of 89 degrees, where they're 57 times a level key's.
const rounding = 2e-13

fn time_in(keys: [Keyframe], index: Int, fraction: F64) -> F64 {
  keys[index - 1].time + (keys[index].time - keys[index - 1].time) * fraction
}

// Returns the most that the mean rates of a step's three angles could add up to.
fn speed_scale(keys: [Keyframe], index: Int) -> F64 {
  (13.0 + 7.0 * F64(keys[index].extra_turns.abs())) / (keys[index].time - keys[index - 1].time)
}

test "the bank stays between its keys' banks" (rig: Rig, drawn: Shots, at: u8) {
  shots = each(copy drawn, drawn.map(shot => moves.Shot { ..shot, bank: 0 }))
  keys = rig.keys(shots)
  curve = Curve.with_horizon(keys, rig.horizon())
  for index in 1..keys.size {
    (from, to) = (F64(shots[index - 1].bank), F64(shots[index].bank))
    [_, bank, _] = rig.angles(curve.orientation_at(time_in(keys, index, F64(at) / 255.0)))
    expect min(from, to) - 1e-12 <= bank <= max(from, to) + 1e-12
  }
}

test "each angle makes just the change that it should, and never turns back" (
  rig: Rig,
  shots: Shots,
) {
  keys = rig.keys(shots)
  curve = Curve.with_horizon(keys, rig.horizon())
  for index in 1..keys.size {
    expected = moves.changes(shots[index - 1], shots[index])
    var last = shots[index - 1].angles(), made = [0.0; 3]
    for tick in 1..=32 {
      now = rig.angles(curve.orientation_at(time_in(keys, index, F64(tick) / 32.0)))
      for i in 0..3 {
        moved = (now[i] - last[i] + 180.0).floor_mod(360.0) - 180.0
        expect moved * expected[i].sign() >= -1e-10
        made[i] += moved
        expect made[i].abs() <= expected[i].abs() + 1e-10
      }

      last = now
    }

    for i in 0..3 { expect made[i].is_near(expected[i], 1e-10) }
  }
}

test "a step without extra turns never arrives at the farther sign" (rig: Rig, shots: Shots) {
  keys = rig.keys(shots)
  curve = Curve.with_horizon(keys, rig.horizon())
  for index in 1..keys.size {
    (start, end) =
      (curve.orientation_at(keys[index - 1].time), curve.orientation_at(keys[index].time))
    expect keys[index].extra_turns != 0 or end.times(start.inverse()).parts[3] >= -rounding
  }
}

test "the curve meets each key without a jump, and rests at a stop" (rig: Rig, shots: Shots) {
  keys = rig.keys(shots)
  curve = Curve.with_horizon(keys, rig.horizon())
  for index, key in keys {
    at_key = curve.at(key.time)
    expect angle(at_key.orientation, key.orientation) < 1e-14
    expect not key.is_stop or at_key.angular_velocity == Vec3.zero()
    if index == 0 { continue }

    // The curve has only the gap between two floats in which to change.
    instant = key.time - key.time.nextafter(-1e9)
    (just_before, speed) = (curve.at(key.time - instant), speed_scale(keys, index))
    for i in 0..4 {
      expect just_before.orientation.parts[i].is_near(
        at_key.orientation.parts[i],
        rounding + 3.0 * speed * instant,
      )
    }

    most_gained = speed * (rounding + 20.0 * speed * instant)
    expect is_near(just_before.angular_velocity, at_key.angular_velocity, most_gained)
  }
}

test "the velocity is the rate at which the orientation turns" (rig: Rig, shots: Shots, at: u8) {
  keys = rig.keys(shots)
  curve = Curve.with_horizon(keys, rig.horizon())
  for index in 1..keys.size {
    (time, speed) = (time_in(keys, index, (F64(at) + 1.0) / 257.0), speed_scale(keys, index))
    reach = max(1e-4 / speed, time.nextafter(F64.infinity()) - time)
    (early, late) = (time - reach, time + reach)
    measured = turn(curve.orientation_at(early), curve.orientation_at(late)) / (late - early)

    // A central difference is off by the square of its reach.
    expect is_near(
      curve.at(time).angular_velocity,
      measured,
      10.0 * (reach * speed).powi(2) * speed,
    )
  }
}

test "negating any of the quaternions changes nothing" (
  rig: Rig,
  shots: Shots,
  signs: u16,
  at: u8,
) {
  keys = rig.keys(shots)
  curve = Curve.with_horizon(keys, rig.horizon())
  other = Curve.with_horizon(helpers.with_signs(keys, signs), rig.horizon())
  for index in 1..keys.size {
    time = time_in(keys, index, F64(at) / 255.0)
    expect other.at(time) == curve.at(time)
  }
}

test "a key affects only the two steps on each side of it" (rig: Rig, shots: Shots, pick: u8) {
  keys = rig.keys(shots)
  changed = Int(pick) % keys.size
  var others = copy keys
  others[changed].is_stop = not keys[changed].is_stop
  others[changed].orientation = rig.pose(101.0, 7.0, -52.0)

  (curve, other) =
    (Curve.with_horizon(keys, rig.horizon()), Curve.with_horizon(others, rig.horizon()))
  for index in 1..keys.size {
    if changed - 1 <= index <= changed + 2 { continue }
    middle = time_in(keys, index, 0.5)
    expect other.at(middle).angular_velocity == curve.at(middle).angular_velocity
    expect angle(other.orientation_at(middle), curve.orientation_at(middle)) < 1e-14
  }
}

// Whole notches never give these. Extra turns are left off, since their axes would be refused.
test "tiny steps, and those a hair from half a turn, keep their bank and arrive" (
  rig: Rig,
  drawn: helpers.DrawnKeys,
  at: u8,
) {
  var keys = helpers.keys_of(drawn).map(key => {
    Keyframe { ..key, orientation: helpers.unit(key.orientation), extra_turns: 0 }
  })

  keys.retain(key => rig.angles(key.orientation)[1].abs() <= 89.0)
  if keys.is_empty() { return }

  curve = Curve.with_horizon(keys, rig.horizon())
  for index in 1..keys.size {
    (from, to) =
      (rig.angles(keys[index - 1].orientation)[1], rig.angles(keys[index].orientation)[1])
    [_, bank, _] = rig.angles(curve.orientation_at(time_in(keys, index, F64(at) / 255.0)))
    expect min(from, to) - 1e-12 <= bank <= max(from, to) + 1e-12

    just_before = keys[index].time.nextafter(-1e9)
    most_left = rounding + 3.0 * speed_scale(keys, index) * (keys[index].time - just_before)
    expect angle(curve.orientation_at(just_before), keys[index].orientation) <= most_left
  }
}

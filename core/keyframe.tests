import vectors { vec3 }
import /tests/helpers { pose_in_radians, z_up }

fn keys_at(times: [F64]) -> List<Keyframe> {
  times.map(time => Keyframe { time, orientation: Quat.identity() })
}

test "a knot keeps its key's time, and has a standard quaternion" {
  key = Keyframe { time: -2.5, orientation: Quat { parts: [0.0, 0.0, 0.0, -3.0] } }
  expect to_knots([key], none)
    == [Knot { time: -2.5, orientation: Quat.identity(), is_stop: false, spin: none }]
}

expect to_knots([], none) fails :no_keys

test "a time has to be a number of a workable size" {
  bad = each(F64.nan(), F64.infinity(), -F64.infinity(), 1.1e100)
  expect to_knots(keys_at([bad]), none) fails :bad_time(0)
  expect to_knots(keys_at([0.0, bad, bad]), none) fails :bad_time(1)
}

test "each key has to be later than the one before" {
  expect to_knots(keys_at([-1.0, 0.0, each(0.0, -0.5, 9e-101)]), none) fails :out_of_order(2)
  expect to_knots(keys_at([-1e100, 0.0, 1e-100, 1e100]), none) succeeds
}

test "a quaternion that isn't a rotation is refused" {
  var keys = keys_at([0.0, 1.0])
  keys[1].orientation = Quat { parts: [each(0.0, F64.nan()); 4] }
  expect to_knots(keys, none) fails :bad_orientation(1)
}

expect "{KeyError.bad_time(3)}" == "key 3's time isn't a number within 1e+100 of 0"

// Returns keys a second apart, from their headings, banks and pitches in radians.
fn posed(poses: [(F64, F64, F64)]) -> List<Keyframe> {
  List.filled_by(poses.size, i => {
    (heading, bank, pitch) = poses[i]
    Keyframe { time: F64(i), orientation: pose_in_radians(heading, bank, pitch) }
  })
}

test "a horizon takes a bank of 89 degrees, and no more" (heading: i8, pitch: i8) {
  (limit, h, p) = (each(89.0, -89.0).to_radians(), F64(heading), F64(pitch))
  expect to_knots(posed([(h, limit, p)]), z_up()) succeeds
  expect to_knots(
    posed([(h, limit * each(1.0 + 1e-12, 90.0 / 89.0), p)]),
    z_up(),
  ) fails :too_banked(0)
}

test "with a horizon, a turn axis has to be within 1e-6 of up or down" {
  var keys = posed([(0.0, 0.0, 0.0), (0.0, 0.0, 0.0)])
  keys[1].extra_turns = 1
  length = each(1.0, -1.0, 1e200, -1e-200)
  keys[1].turn_axis = vec3(0.0, 1e-6, 1.0) * length
  expect to_knots(keys, z_up()) succeeds

  keys[1].turn_axis = vec3(0.0, 1.001e-6, 1.0) * length
  expect to_knots(keys, z_up()) fails :tilted_turn_axis(1)
  keys[1].turn_axis = vec3(0.0, 0.0, each(0.0, F64.nan()))
  expect to_knots(keys, z_up()) fails :bad_turn_axis(1)
  keys[1].extra_turns = 0
  expect to_knots(keys, z_up()) succeeds
}

test "with a horizon, turns with no axis need the heading to change by 1e-3" (heading: i8) {
  (start, sign) = (F64(heading), each(1.0, -1.0))
  var keys = posed([(start, 0.0, 0.0), (start + 1e-3 * sign, 0.3, 1.0)])
  keys[1].extra_turns = 2
  expect to_knots(keys, z_up())[1].spin == Spin { axis: vec3(0.0, 0.0, sign), turns: 2.0 }

  keys[1].orientation = pose_in_radians(start + 0.999e-3 * sign, 0.3, 1.0)
  expect to_knots(keys, z_up()) fails :no_heading_change(1)
}

test "the first key at fault is named, whichever kind of fault it has" {
  var keys = posed([(0.0, 0.0, 0.0), (0.0, 0.0, 0.0), (0.0, 1.57, 0.0), (0.0, 0.0, 0.0)])
  keys[3].time = 0.0
  expect to_knots(keys, z_up()) fails :too_banked(2)
  keys[1].time = 0.0
  expect to_knots(keys, z_up()) fails :out_of_order(1)
}

expect "{GimbalError.too_banked(2)}" == "key 2 is banked by more than 89 degrees"

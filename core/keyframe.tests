fn keys_at(times: [F64]) -> List<Keyframe> {
  times.map(time => Keyframe { time, orientation: Quat.identity() })
}

test "a knot keeps its key's time, and has a standard quaternion" {
  key = Keyframe { time: -2.5, orientation: Quat { parts: [0.0, 0.0, 0.0, -3.0] } }
  expect to_knots([key])
    == [Knot { time: -2.5, orientation: Quat.identity(), is_stop: false, spin: none }]
}

expect to_knots([]) fails :no_keys

test "a time has to be a number of a workable size" {
  bad = each(F64.nan(), F64.infinity(), -F64.infinity(), 1.1e100)
  expect to_knots(keys_at([bad])) fails :bad_time(0)
  expect to_knots(keys_at([0.0, bad, bad])) fails :bad_time(1)
}

test "each key has to be later than the one before" {
  expect to_knots(keys_at([-1.0, 0.0, each(0.0, -0.5, 9e-101)])) fails :out_of_order(2)
  expect to_knots(keys_at([-1e100, 0.0, 1e-100, 1e100])) succeeds
}

test "a quaternion that isn't a rotation is refused" {
  var keys = keys_at([0.0, 1.0])
  keys[1].orientation = Quat { parts: [each(0.0, F64.nan()); 4] }
  expect to_knots(keys) fails :bad_orientation(1)
}

expect "{KeyError.bad_time(3)}" == "key 3's time isn't a number within 1e+100 of 0"

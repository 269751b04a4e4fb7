import vectors { vec3 }
import /tests/helpers { pose_in_radians, z_up }

fn knot(time: F64, orientation: Quat) -> Knot {
  Knot { time, orientation, is_stop: false, spin: none }
}

test "with no neighbors, each angle changes at an even rate" {
  (from, to) =
    (knot(1.0, pose_in_radians(0.5, 0.2, -1.0)), knot(3.0, pose_in_radians(2.5, -0.4, 2.0)))
  share = each(0.0, 0.3, 1.0)
  orientation = Sweep(z_up(), none, from, to, none).orientation_at(1.0 + 2.0 * share)
  expected = pose_in_radians(0.5 + 2.0 * share, 0.2 - 0.6 * share, -1.0 + 3.0 * share)
  expect rotation.angle_between(orientation, expected) < 1e-14
}

test "extra turns add to the heading" {
  (turns, sign) = (each(1.0, -3.0), each(1.0, -1.0))
  spin = keyframe.Spin { axis: vec3(0.0, 0.0, sign), turns }
  to = Knot { ..knot(1.0, pose_in_radians(1.0, 0.0, 0.5)), spin }
  sweep = Sweep(z_up(), none, knot(0.0, pose_in_radians(0.0, 0.0, 0.5)), to, none)
  rate = 1.0 + tau * turns * sign
  expect rotation.angle_between(sweep.orientation_at(0.3), pose_in_radians(0.3 * rate, 0.0, 0.5))
    < 1e-14
  expect (sweep.velocity_at(0.3) - vec3(0.0, 0.0, rate)).length() < 1e-14
}

test "two sweeps meet at their key, with one velocity" (drawn: [[i8; 3]; 3], gap: u8) {
  times = [-1.0, 0.0, 0.1 + F64(gap) / 50.0]
  knots = List.filled_by(3, i => {
    [heading, bank, pitch] = drawn[i]
    knot(times[i], pose_in_radians(F64(heading) / 30.0, F64(bank) * 0.012, F64(pitch) / 30.0))
  })

  first = Sweep(z_up(), none, knots[0], knots[1], knots[2])
  second = Sweep(z_up(), knots[0], knots[1], knots[2], none)
  expect second.orientation_at(0.0) == knots[1].orientation
  expect rotation.angle_between(first.orientation_at(0.0), knots[1].orientation) < 1e-13
  expect (first.velocity_at(0.0) - second.velocity_at(0.0)).length() < 1e-12
}

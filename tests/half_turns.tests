// Steps of half a turn, or very nearly. Poses are in degrees.
import math { pi }
import turnpath { Curve, Keyframe, Quat, Vec3 }
import vectors { vec3 }
import ./helpers {
  about_z, angle, built, expect_even_step, expect_pose, is_near, key, pose, with_signs, z_up,
}
import ./moves { Rig, Shot }

// Whole parts multiply exactly, so the second key is exactly half a turn from the first.
fn expect_half_turn_by_the_rule(parts: [i8; 4], axis: [i8; 3]) {
  leading = axis.first_where(component => component != 0) else return
  if parts == [0; 4] { return }

  [x, y, z] = [F64(axis[0]), F64(axis[1]), F64(axis[2])]
  from = Quat { parts: [F64(parts[0]), F64(parts[1]), F64(parts[2]), F64(parts[3])] }
  curve = Curve.new([key(0.0, from), key(1.0, Quat { parts: [x, y, z, 0.0] }.times(from))])
  expected = vec3(x, y, z).normalize_or_zero() * if leading > 0 { pi } else { -pi }
  expect is_near(curve.at(0.5).angular_velocity, expected)
}

test "half a turn goes about the axis that starts positive" (parts: [i8; 4], axis: [i8; 3]) {
  expect_half_turn_by_the_rule(parts, axis)
}

test "rounding doesn't choose the way of an exact half turn" {
  expect_half_turn_by_the_rule([0, 1, 0, 3], [1, 2, 0])
  expect_half_turn_by_the_rule([3, 19, 30, 4], [0, 0, 1])
}

test "the least hair under half a turn goes the way that an exact one does" {
  // As a float, pi is a little less than half a turn.
  curve = Curve.new([key(0.0, about_z(0.0)), key(1.0, about_z(each(pi, -pi)))])
  expect is_near(curve.at(0.5).angular_velocity, vec3(0.0, 0.0, pi))
}

test "with a horizon, half a turn of heading is positive" {
  expect_even_step((0.0, 0.0, 0.0), key(1.0, pose(-180.0, 0.0, 0.0)), 180.0, 0.0)
}

test "a turn axis doesn't choose the way of half a turn, but a key in between does" {
  half = key(1.0, pose(-180.0, 0.0, 0.0))
  (extra_turns, change) = each((0, 180.0), (1, -180.0))
  expect_even_step(
    (0.0, 0.0, 0.0),
    Keyframe { ..half, extra_turns, turn_axis: vec3(0.0, 0.0, -1.0) },
    change,
    0.0,
  )

  keys = [key(0.0, pose(0.0, 0.0, 0.0)), key(0.5, pose(-90.0, 0.0, 0.0)), half]
  expect_pose(Curve.with_horizon(keys, z_up()), 0.25, -45.0, 0.0, 0.0)
}

test "a spin that's keyed at each half turn keeps going forward" {
  (step, pitch) = (each(180.0, -180.0), each(0.0, 25.0))
  keys = List.filled_by(1001, i => key(F64(i), pose(step * F64(i), 0.0, pitch)))
  curve = built(with_signs(keys, each(0, 0x6b2d)), each(none, some(z_up())))
  for i in 0..1000 {
    expect is_near(curve.at(F64(i) + 0.5).angular_velocity, vec3(0.0, 0.0, pi), 1e-11)
  }
}

test "a thousandth of a degree under half a turn goes the shorter way" {
  keys = [key(0.0, Quat.identity()), key(1.0, pose(-179.999, 0.0, 0.0))]
  curve = built(keys, each(none, some(z_up())))
  expect angle(curve.orientation_at(0.5), pose(-179.999 / 2.0, 0.0, 0.0)) < 1e-14
}

// In radians, from just under 1e-9 down to what's lost in rounding, and of either sign.
fn hair(drawn: i8) -> F64 {
  0.999e-9 * F64(drawn).sign() * 0.1.powi(Int(drawn).abs() % 9)
}

// Checks a lone step's mean velocity, that it ends on its key, and that signs don't matter.
fn expect_step(from: Quat, turn: Vec3) {
  keys = [key(0.0, from), key(1.0, Quat.from_rotation_vector(turn).times(from))]
  curve = Curve.new(keys)
  expect is_near(curve.at(0.5).angular_velocity, turn)
  expect angle(curve.orientation_at(1.0.nextafter(0.0)), keys[1].orientation) < 1e-14
  expect Curve.new(with_signs(keys, u16(each(1..4)))).at(0.5) == curve.at(0.5)
}

type Component = Int where -2 <= it <= 2

test "no slip of up to 1e-9, in its angle or its axis, reverses a half turn" (
  rig: Rig,
  axis: [Component; 3],
  slips: [i8; 4],
) {
  leading = axis.first_where(component => component != 0) else return
  exact = vec3(F64(axis[0]), F64(axis[1]), F64(axis[2])).normalize_or_zero() * F64(leading.sign())
  slipped = (exact + vec3(hair(slips[0]), hair(slips[1]), hair(slips[2]))).normalize_or_zero()
  expect_step(rig.pose(0.0, 0.0, 0.0), slipped * (pi + hair(slips[3])))
}

test "a slip of more than 1e-9 from half a turn is taken as meant" (rig: Rig) {
  from = rig.pose(0.0, 0.0, 0.0)
  expect_step(from, vec3(0.0, 0.0, each(1.0, -1.0)) * (pi - 1.001e-9))
  expect_step(from, each(vec3(1.001e-9, 0.0, -1.0), vec3(0.0, 1.001e-9, -1.0)) * pi)

  (heading, pitch) = each((1.0, 0.0), (0.0, 1.0))
  nearly = (1.001e-9 - pi).to_degrees()
  middle = halfway(rig, from, rig.pose(heading * nearly, 0.0, pitch * nearly))
  expect angle(middle, rig.pose(heading * nearly / 2.0, 0.0, pitch * nearly / 2.0)) < 1e-13
}

// Also checks that the step ends on its key.
fn halfway(rig: Rig, from: Quat, to: Quat) -> Quat {
  curve = Curve.with_horizon([key(0.0, from), key(1.0, to)], rig.horizon())
  expect angle(curve.orientation_at(1.0.nextafter(0.0)), to) < 2e-13
  curve.orientation_at(0.5)
}

test "no slip of up to 1e-9 reverses half a turn of heading or pitch" (
  rig: Rig,
  shots: [Shot; 2],
  slips: [i8; 2],
) {
  ([heading, bank, pitch], [pan, end_bank, tilt]) = (shots[0].angles(), shots[1].angles())
  (first, second) = (hair(slips[0]).to_degrees(), hair(slips[1]).to_degrees())
  (h, p, h_slip, p_slip) =
    each((180.0, tilt, first, 0.0), (pan, 180.0, 0.0, second), (180.0, 180.0, first, second))
  from = rig.pose(heading, bank, pitch)
  exact = halfway(rig, from, rig.pose(heading + h, end_bank, pitch + p))
  slipped = halfway(rig, from, rig.pose(heading + h + h_slip, end_bank, pitch + p + p_slip))
  expect angle(slipped, exact) < 2e-9
}

test "no slip of up to 1e-9 in a banked camera's other angle reverses a half turn" (
  rig: Rig,
  shot: Shot,
  drawn: i8,
) {
  ([heading, bank, pitch], slip) = (shot.angles(), hair(drawn).to_degrees())
  (h, p) = each((180.0, slip), (slip, 180.0))
  middle = halfway(rig, rig.pose(heading, bank, pitch), rig.pose(heading + h, bank, pitch + p))
  expect angle(middle, rig.pose(heading + h / 2.0, bank, pitch + p / 2.0)) < 1e-12
}

// Examples of curves with a horizon. Angles are in degrees.
import turnpath { Curve, Horizon, Keyframe, Quat, Vec3 }
import vectors { vec3 }
import ./helpers {
  about_x, angle, expect_even_step, expect_pose, in_degrees, is_near, key, pose, stop, z_up,
}

test "between level keys the camera stays level, where it would lean 17.6 degrees" {
  keys = [stop(0.0, pose(0.0, 0.0, -20.0)), stop(3.0, pose(120.0, 0.0, 40.0))]
  (level, free) = (Curve.with_horizon(keys, z_up()), Curve.new(keys))
  var last_heading = -1.0, last_pitch = -1.0, most_lean = 0.0
  for tick in 0..=300 {
    (heading, bank, pitch) = level.orientation_at(F64(tick) / 100.0).to_euler(:zxy)
    expect bank.abs() < 1e-15 and heading > last_heading and pitch > last_pitch
    last_heading = heading
    last_pitch = pitch
    most_lean = max(most_lean, free.orientation_at(F64(tick) / 100.0).to_euler(:zxy).1.abs())
  }

  expect level.at(each(0.0, 3.0)).angular_velocity == Vec3.zero()
  expect most_lean.to_degrees().is_near(17.6, 0.05)
}

test "steady angles stay steady, whatever the lengths of the directions and the signs" {
  horizon = each(z_up(), Horizon(vec3(0.0, 0.0, 5.0), vec3(0.0, 0.1, 0.0)))
  keys = [
    key(0.0, pose(0.0, 10.0, 0.0)),
    key(1.0, pose(30.0, 10.0, 5.0)),
    key(4.0, pose(120.0, 10.0, 20.0)),
  ]

  curve = Curve.with_horizon(helpers.with_signs(keys, u16(each(0..8))), horizon)
  expect_pose(curve, 2.5, 75.0, 10.0, 12.5)
  velocity = in_degrees(curve.at(2.5).angular_velocity)
  expect is_near(velocity, vec3(-4.756, 1.274, 30.868), 0.001)
}

test "a steady angle stays steady however uneven the times, and whatever the others do" {
  times = [0.0, 1.0, 1.0 + 1e-12, 3.0, 3.0 + 1e-9, 3.0 + 2e-9, 5.0]
  keys = List.filled_by(times.size, i => {
    key(times[i], pose(40.0 + 30.0 * times[i], F64(i % 3) * 20.0, F64(i * i)))
  })

  time = F64(each(0..=50)) / 10.0
  orientation = Curve.with_horizon(keys, z_up()).orientation_at(time)
  (heading, _, _) =
    helpers.about_z((-40.0 - 30.0 * time).to_radians()).times(orientation).to_euler(:zxy)
  expect heading.abs() < 1e-14
}

test "looking straight down, and going over the top, are nothing special" {
  keys = List.filled_by(3, i => key(F64(i), pose(40.0 * F64(i), 0.0, 60.0 + 30.0 * F64(i))))
  curve = Curve.with_horizon(keys, z_up())
  expect is_near(curve.orientation_at(1.0).rotate(vec3(1.0, 0.0, 0.0)), vec3(0.0, 0.0, -1.0))
  expect_pose(curve, 1.5, 60.0, 0.0, 105.0)
}

test "a pitched camera feels a change of heading about two of its own axes" {
  keys = [key(0.0, pose(0.0, 0.0, 30.0)), key(1.0, pose(90.0, 0.0, 30.0))]
  motion = Curve.with_horizon(keys, z_up()).at(0.5)
  expect is_near(in_degrees(motion.angular_velocity), vec3(0.0, 0.0, 90.0), 1e-6)
  in_body = in_degrees(motion.body_angular_velocity())
  expect is_near(in_body, vec3(-45.0, 0.0, 45.0 * 3.0.sqrt()), 1e-6)
}

test "extra turns add to the heading" {
  (extra_turns, rise, change) =
    each((1, 0.0, 450.0), (-1, 0.0, -270.0), (1, -1.0, -270.0), (2, 1.0, 810.0), (-1, -1.0, 450.0))
  turn_axis = if rise == 0.0 { none } else { vec3(0.0, 0.0, rise) }
  to = Keyframe { time: 1.0, orientation: pose(90.0, 0.0, 30.0), extra_turns, turn_axis }
  expect_even_step((0.0, 0.0, 30.0), to, change, 0.0)
}

test "extra turns go on the way that the heading moves, even if that's its longer way" {
  to = Keyframe { time: 1.0, orientation: pose(170.0, 80.0, 160.0), extra_turns: 1 }
  expect_even_step((0.0, 80.0, 0.0), to, -550.0, 160.0)
}

test "turns that aren't about up or down are refused" {
  turned = Keyframe { time: 1.0, orientation: pose(90.0, 0.0, 30.0), extra_turns: 1 }
  sideways = Keyframe { ..turned, turn_axis: vec3(1.0, 0.0, 0.0) }
  expect Curve.with_horizon(
    [key(0.0, pose(0.0, 0.0, 30.0)), sideways],
    z_up(),
  ) fails :tilted_turn_axis(1)

  pitched = Keyframe { ..turned, orientation: pose(0.0, 0.0, 30.0) }
  expect Curve.with_horizon(
    [key(0.0, pose(0.0, 0.0, 0.0)), pitched],
    z_up(),
  ) fails :no_heading_change(1)
}

test "heading and pitch go the shorter way, unless that's the longer way round" {
  expect_even_step((0.0, 0.0, 0.0), key(1.0, pose(170.0, 0.0, 160.0)), 170.0, 160.0)
  expect_even_step((0.0, 80.0, 0.0), key(1.0, pose(170.0, 80.0, 160.0)), -190.0, 160.0)
}

test "a key that's banked by more than 89 degrees is refused" {
  keys = [
    key(0.0, pose(0.0, 0.0, 0.0)),
    key(1.0, pose(10.0, 88.5, 0.0)),
    key(2.0, pose(20.0, -89.5, 0.0)),
  ]

  expect Curve.with_horizon(keys, z_up()) fails :too_banked(2)
  expect Curve.with_horizon(keys[..2], z_up()) succeeds
  expect Curve.new(keys) succeeds
}

expect Horizon(Vec3.zero(), vec3(0.0, 1.0, 0.0)) fails :bad_up
expect Horizon(vec3(0.0, 0.0, 1.0), vec3(0.0, 1.0, F64.nan())) fails :bad_side
expect Curve.with_horizon([], z_up()) fails :no_keys

// Turns about x, and then about the world's y.
fn y_up_pose(heading: F64, pitch: F64) -> Quat {
  Quat.from_rotation_vector(vec3(0.0, heading.to_radians(), 0.0)).times(about_x(pitch.to_radians()))
}

test "up can be y, with the side along x" {
  horizon = Horizon(vec3(0.0, 1.0, 0.0), vec3(1.0, 0.0, 0.0))
  curve =
    Curve.with_horizon([key(0.0, Quat.identity()), key(2.0, y_up_pose(100.0, -60.0))], horizon)
  expect angle(curve.orientation_at(1.0), y_up_pose(50.0, -30.0)) < 1e-14
}

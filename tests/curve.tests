import math { pi }
import turnpath { Curve, Motion, Quat, Vec3 }
import vectors { vec3 }
import ./helpers { about_x, about_z, angle, is_near, key, stop }

expect Curve.new([]) fails :no_keys

test "one key holds still at every time" {
  motion = Curve.new([key(2.0, Quat.identity())]).at(each(-5.0, 2.0, 9.0))
  expect motion == Motion { orientation: Quat.identity(), angular_velocity: Vec3.zero() }
}

test "two keys are joined at an even speed, by the shorter way" {
  curve = Curve.new([key(1.0, about_z(0.0)), key(3.0, about_z(1.5 * pi))])
  time = each(1.0, 1.5, 2.0, 3.0)
  expect angle(curve.at(time).orientation, about_z((1.0 - time) * pi / 4.0)) < 1e-14
  expect is_near(curve.at(time).angular_velocity, vec3(0.0, 0.0, -pi / 4.0))
}

test "before the first key and after the last, the curve holds still" {
  curve = Curve.new([key(1.0, about_z(0.5)), key(3.0, about_x(1.0))])
  expect curve.start_time() == 1.0 and curve.end_time() == 3.0

  (outside, end) = each((0.999, 1.0), (-F64.infinity(), 1.0), (3.001, 3.0), (F64.infinity(), 3.0))
  expect curve.at(outside).orientation == curve.at(end).orientation
  expect curve.at(outside).angular_velocity == Vec3.zero()
}

test "a steady spin stays steady, however unevenly it's sampled" {
  spin = vec3(0.6, -0.8, 2.0)
  keys = [0.0, 0.01, 1.0, 1.3, 2.5, 3.7, 3.75, 5.0].map(
    time => key(time, Quat.from_rotation_vector(spin * time).times(about_x(1.0)))
  )

  time = F64(each(0..=50)) / 10.0
  motion = Curve.new(keys).at(time)
  expect is_near(motion.angular_velocity, spin)

  // The signs have been settled, so even the quaternion is the same, through two whole turns.
  expected = Quat.from_rotation_vector(spin * time).times(about_x(1.0))
  for i in 0..4 {
    expect motion.orientation.parts[i].is_near(expected.parts[i], 1e-12)
  }
}

test "two keys with the same orientation make a pause" {
  held = about_x(0.7).times(about_z(0.3))
  curve =
    Curve.new([key(0.0, about_z(2.0)), key(1.0, held), key(4.0, held), key(5.0, about_x(3.0))])
  expect curve.at(each(1.0, 1.1, 2.5, 3.9, 4.0))
    == Motion { orientation: curve.orientation_at(1.0), angular_velocity: Vec3.zero() }
}

test "a body on its side feels a turn about the world's z as one about its own y" {
  on_side = about_x(pi / 2.0)
  motion = Curve.new([key(0.0, on_side), key(1.0, about_z(1.0).times(on_side))]).at(0.4)
  expect is_near(motion.angular_velocity, vec3(0.0, 0.0, 1.0))
  expect is_near(motion.body_angular_velocity(), vec3(0.0, 1.0, 0.0))
}

test "the closest and farthest times give finite answers" {
  times = [-1e100, 0.0, 1e-100, 2e-100, 1e100]
  keys = List.filled_by(5, i => key(times[i], about_x(F64(i)).times(about_z(F64(i * i)))))
  motion = Curve.new(keys).at(each(-1e100, -3e99, 0.0, 5e-101, 1.5e-100, 1.0, 7e99, 1e100))
  expect motion.angular_velocity.is_finite()
  expect motion.orientation.parts.sum(part => part * part).is_near(1.0, 1e-14)
}

test "between two stops, the curve eases in and out" {
  curve = Curve.new([stop(0.0, about_z(0.0)), stop(2.0, about_z(1.0))])
  (time, turned, speed) =
    each((0.0, 0.0, 0.0), (0.5, 0.15625, 0.5625), (1.0, 0.5, 0.75), (2.0, 1.0, 0.0))
  expect angle(curve.at(time).orientation, about_z(turned)) < 1e-14
  expect is_near(curve.at(time).angular_velocity, vec3(0.0, 0.0, speed))
}

test "a stop in the middle of a steady turn brings it to rest there" {
  curve = Curve.new([key(0.0, about_z(0.0)), stop(1.0, about_z(1.0)), key(2.0, about_z(2.0))])
  expect curve.at(1.0).angular_velocity == Vec3.zero()
  expect is_near(curve.at(each(0.0, 2.0)).angular_velocity, vec3(0.0, 0.0, 1.5))
}

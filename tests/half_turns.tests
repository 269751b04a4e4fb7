// Steps of half a turn, or very nearly. Poses are in degrees.
import math { pi }
import turnpath { Quat }
import vectors { vec3 }
import ./helpers { angle, built, is_near, key, pose, with_signs, z_up }

test "a spin that's keyed at each half turn keeps going forward" {
  (step, pitch) = (each(180.0, -180.0), each(0.0, 25.0))
  keys = List.filled_by(1001, i => key(F64(i), pose(step * F64(i), 0.0, pitch)))
  curve = built(with_signs(keys, each(0, 0x6b2d)), each(none, some(z_up())))
  for i in 0..1000 {
    expect is_near(curve.at(F64(i) + 0.5).angular_velocity, vec3(0.0, 0.0, pi), 1e-11)
  }
}

test "a thousandth of a degree under half a turn goes the shorter way" {
  keys = [key(0.0, Quat.identity()), key(1.0, pose(-179.999, 0.0, 0.0))]
  curve = built(keys, each(none, some(z_up())))
  expect angle(curve.orientation_at(0.5), pose(-179.999 / 2.0, 0.0, 0.0)) < 1e-14
}

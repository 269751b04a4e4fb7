import vectors { vec3 }

// Takes 300 turns about z, at uneven times, as multiples of the angle.
fn excesses_of(turn_at: fn(Int, F64) -> F64) -> List<F64> {
  samples = List.filled_by(300, index => {
    time = F64(index) + 0.4 * F64(index * index).sin()
    turned = vec3(0.0, 0.0, 0.001 * turn_at(index, time))
    orientation = rotation.Quat.from_rotation_vector(turned)
    Knot { time, orientation, is_stop: false, spin: none }
  })

  excesses(samples, 0.001)
}

test "a smooth move has no shake, and nor has a jolt" {
  size = each(0.0, 0.9, 1.9, 500.0)
  expect excesses_of((_, time) => size * (time / 50.0).sin()).max() == 0.0
  expect excesses_of((index, _) => if index == 100 { size } else { 0.0 }).max() == 0.0
}

test "a lopsided shake's middle is found, even on a pan that speeds up" {
  readings = [0.0, 0.8, 0.8, -0.8, 0.4]
  found = excesses_of((index, time) => readings[index % 5] + 0.1 * time * time)
  for index, excess in found { expect (excess == 0.0) == (index % 5 == 0) }
}

test "a shake that's wider than the angle is left alone" {
  expect excesses_of((index, _) => 1.5 * F64(index % 3 - 1)).max() == 0.0
}

test calmest {
  [0.0, 0.2, 0.0, 0.1, 0.3], 4 => 2
  [0.3, 0.2, 0.3, 0.1, 0.1], 0 => 3
  [0.1, 0.1, 0.1], 1           => 1
}

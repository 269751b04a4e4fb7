import vectors { vec3 }
import ./curve

// Splits 41 samples whose two keys have no rotation, for an angle of 0.01.
fn split_of(worst: Int, angle_at: fn(Int) -> F64) -> Int {
  span = List.filled_by(41, index => {
    angle = if index % 40 == 0 { 0.0 } else { angle_at(index) }
    orientation = rotation.Quat.from_rotation_vector(vec3(0.0, 0.0, angle))
    Knot { time: F64(index), orientation, is_stop: false, spin: none }
  })

  piece = curve.join(none, none, span[0], span[40], none)
  choose(span, shake.excesses(span, 0.01), piece, worst, 0.01)
}

test "a span is split at a glitch" {
  expect split_of(17, index => if index == 17 { 0.5 } else { 0.0 }) == 17
}

test "each side of a split gets at least an eighth of the span" {
  glitch = each(1..40)
  expect 5 <= split_of(glitch, index => if index == glitch { 0.5 } else { 0.0 }) <= 35
}

test "a shaky span is split between its peaks" {
  expect split_of(20, index => 0.02 + 0.007 * F64(index % 3 - 1)) % 3 == 1
}

test "a lopsided shake is split halfway between its peaks, and not at its mean" {
  readings = [0.0, 0.008, 0.008, -0.008, 0.003]
  expect split_of(each(16..=20), index => readings[index % 5]) % 5 == 0
}

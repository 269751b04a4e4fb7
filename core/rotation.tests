import math { pi }
import vectors { vec3 }
import /tests/helpers { about_z }

test "a quaternion of any size is scaled to a unit one" {
  size = each(5e-324, 1e-160, 1.0, -7.0, 1e200, F64.max_value())
  expect standardize(Quat { parts: [size; 4] }) == Quat { parts: [0.5; 4] }
}

test "a quaternion that's zero or isn't finite stands for no rotation" {
  expect standardize(Quat { parts: [0.0, -0.0, 0.0, 0.0] }) is none
  var parts = [0.5; 4]
  parts[each(0..4)] = each(F64.nan(), F64.infinity(), -F64.infinity())
  expect standardize(Quat { parts }) is none
}

test "a quaternion and its negation standardize to the same bits" (parts: [F64; 4]) {
  bits = standardize(Quat { parts }).map(q => q.parts.map(part => part.bits()))
  expect standardize(negated(Quat { parts })).map(q => q.parts.map(part => part.bits())) == bits
}

test "three quarters of a turn is a quarter turn the other way" {
  turn = shorter_turn(Quat.identity(), about_z(1.5 * pi))
  expect (turn - vec3(0.0, 0.0, -0.5 * pi)).length() < 1e-15
}

test "an exact half turn goes the same way for either sign" {
  half_turn = Quat { parts: [0.0, each(1.0, -1.0), 0.0, each(0.0, -0.0)] }
  expect shorter_turn(Quat.identity(), half_turn) == vec3(0.0, pi, 0.0)
  expect shorter_turn(half_turn, Quat.identity()) == vec3(0.0, pi, 0.0)
}

test "an angle is measured to nearly full precision, however small it is" {
  angle = each(0.0, 1e-100, 1e-9, 0.3, pi)
  expect angle_between(Quat.identity(), about_z(angle)).is_near(angle, angle * 1e-15)
  expect angle_between(Quat.identity(), negated(about_z(angle))).is_near(angle, angle * 1e-15)
}

test "half a turn measures the same for either sign, and never more than pi" (parts: [i8; 4]) {
  [x, y, z, w] = [F64(parts[0]), F64(parts[1]), F64(parts[2]), F64(parts[3])]
  a = standardize(Quat { parts: [x, y, z, w] }) else return
  b = standardize(Quat { parts: [3.0 * y, -3.0 * x, w, -z] }) else return
  expect pi - 1e-14 <= angle_between(a, b) <= pi
  expect angle_between(negated(a), b) == angle_between(a, b)
}

test "pairs of turns are left out of an angle exactly" {
  pairs = each(0.0, 2.0, -2.0, 1e15)
  expect angle_of_turns(pairs) == 0.0 and angle_of_turns(pairs + 1.5) == 3.0 * pi
}

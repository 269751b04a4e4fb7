// Bounds the parts of quaternions, to show that the turn between two of them has no NaN.
part of rotation

// It's all that the proofs need to know of a unit quaternion.
spec fn is_bounded(v: vectors.Vec4<F64>) -> Bool {
  v.x.abs() <= 1.001 and v.y.abs() <= 1.001 and v.z.abs() <= 1.001 and v.w.abs() <= 1.001
}

proof fn product_is_finite(a: Quat, b: Quat) {
  require is_bounded(as_vector(a)), is_bounded(as_vector(b))

  spec v = as_vector(a.times(b.inverse()))
  claim v.x.abs() <= 5.0 and v.y.abs() <= 5.0 and v.z.abs() <= 5.0 and v.w.abs() <= 5.0
}

proof fn share_of_largest(part: F64, largest: F64) {
  require part.abs() <= largest, 0.0 < largest, largest.is_finite()

  claim (part / largest).abs() <= 1.0
  claim if part == largest { part / largest == 1.0 }
  claim if part == -largest { part / largest == -1.0 }

  prove largest / largest == 1.0
}

proof fn normalizes(q: Quat) {
  spec v = as_vector(q)

  require v.x.abs() <= 1.0, v.y.abs() <= 1.0, v.z.abs() <= 1.0, v.w.abs() <= 1.0
  require v.x.abs() == 1.0 or v.y.abs() == 1.0 or v.z.abs() == 1.0 or v.w.abs() == 1.0

  claim q.normalize() is some(unit) and is_bounded(as_vector(unit))

  prove 0.9999 <= v.length_squared() <= 4.1
}

// Lemmas that follow an exact zero through arithmetic.
//
// Zero times an infinity is a NaN, and the prover can't follow the trigonometry that rules
// infinities out. So these say "zero or NaN", and the tests show that there are no NaNs.
import ./rotation { Quat, Vec3 }

pub spec fn is_or_nan(number: F64, expected: F64) -> Bool { number == expected or number.is_nan() }

pub spec fn is_zero_or_nan(v: Vec3) -> Bool {
  opaque

  is_or_nan(v.x, 0.0) and is_or_nan(v.y, 0.0) and is_or_nan(v.z, 0.0)
}

pub proof fn scaled(zero: Vec3, factor: F64) {
  require is_zero_or_nan(zero)
  claim is_zero_or_nan(zero * factor) and is_zero_or_nan(zero / factor)
}

pub proof fn as_factor(v: Vec3, zero: F64) {
  require is_or_nan(zero, 0.0)
  claim is_zero_or_nan(v * zero)
}

pub proof fn added(a: Vec3, b: Vec3) {
  require is_zero_or_nan(a), is_zero_or_nan(b)
  claim is_zero_or_nan(a + b) and is_zero_or_nan(a - b)
}

pub proof fn multiplied(zero: Vec3, v: Vec3) {
  require is_zero_or_nan(zero)
  claim is_or_nan(zero.dot(v), 0.0)
  claim is_zero_or_nan(v.cross(zero))
}

pub proof fn rotated(zero: Vec3, q: Quat) {
  require is_zero_or_nan(zero)
  claim is_zero_or_nan(q.rotate(zero))
}

// What this package needs of quaternions, beyond what extra/space has.
import math { pi }
import vectors { vec4 }
import extra/space

pub type Quat = space.Quat<F64>
pub type Vec3 = vectors.Vec3<F64>

// Returns the other quaternion for the same rotation.
pub fn negated(q: Quat) -> Quat { map_parts(q, part => -part) }

// Returns the unit quaternion for the rotation that q stands for, with the same bits for q as for
// its negation. Returns none if q is zero or isn't finite.
pub fn standardize(q: Quat) -> Quat? {
  if not as_vector(q).is_finite() { return none }
  normalize(with_standard_sign(q))
}

// Returns the rotation vector, in world axes, that turns one unit quaternion to another by the
// shorter way. An exact half turn goes about the axis whose first nonzero component is positive.
pub fn shorter_turn(from: Quat, to: Quat) -> Vec3 {
  // The product below can be off by a rounding error, and a pause should be perfectly still.
  if from == to { return Vec3.zero() }
  with_standard_sign(to.times(from.inverse())).to_rotation_vector()
}

// Returns the angle of the shorter turn between two unit quaternions, from 0 to pi. It goes by the
// chord between them, since the usual arccosine of their dot product can't tell 1e-8 from 0.
pub fn angle_between(a: Quat, b: Quat) -> F64 {
  // At half a turn, b is as near to a as to its negation, but the two chords round differently.
  standard = with_standard_sign(a)
  chord = as_vector(standard) - as_vector(with_sign_of(b, standard))
  min(4.0 * (chord.length() / 2.0).asin(), pi)
}

// Of q and its negation, returns the one that's nearer to the other quaternion.
pub fn with_sign_of(q: Quat, other: Quat) -> Quat {
  if as_vector(q).dot(as_vector(other)) < 0.0 { negated(q) } else { q }
}

// Of q and its negation, returns the one whose first nonzero part is positive, taking w first.
fn with_standard_sign(q: Quat) -> Quat {
  [x, y, z, w] = q.parts
  leading = if w != 0.0 { w } else if x != 0.0 { x } else if y != 0.0 { y } else { z }
  without_negative_zeros(if leading < 0.0 { negated(q) } else { q })
}

fn without_negative_zeros(q: Quat) -> Quat {
  map_parts(q, part => if part == 0.0 { 0.0 } else { part })
}

// Dividing by the largest part first keeps the squares from overflowing or vanishing.
fn normalize(q: Quat) -> Quat? {
  largest = as_vector(q).max_abs_component()
  if largest == 0.0 { return none }
  map_parts(q, part => part / largest).normalize()
}

fn map_parts(q: Quat, change: fn(F64) -> F64) -> Quat {
  [x, y, z, w] = q.parts
  Quat { parts: [change(x), change(y), change(z), change(w)] }
}

fn as_vector(q: Quat) -> vectors.Vec4<F64> { vec4(q.parts[0], q.parts[1], q.parts[2], q.parts[3]) }

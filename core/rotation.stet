// What this package needs of quaternions, beyond what extra/space has.
part rotation_lemmas

import math { pi }
import vectors { vec4 }
import extra/space

pub type Quat = space.Quat<F64>
pub type Vec3 = vectors.Vec3<F64>

// Returns the other quaternion for the same rotation.
pub fn negated(q: Quat) -> Quat { map_parts(q, part => -part) }

// Returns the unit quaternion for the rotation that q stands for, with the same bits for q as for
// its negation. Returns none if q is zero or isn't finite.
pub fn standardize(q: Quat) -> Quat? {
  claim (result is not none)
    == ((every part in q.parts { part.is_finite() }) and q.parts != [0.0; 4])
  claim if result is some(unit) { is_bounded(as_vector(unit)) }

  if not as_vector(q).is_finite() { return none }
  normalize(with_standard_sign(q))
}

// Returns the unit vector along one of any length, or none if it's zero or isn't finite.
pub fn direction_of(v: Vec3) -> Vec3? { (v / v.max_abs_component()).normalize() }

// Returns the rotation vector, in world axes, that turns one unit quaternion to another by the
// shorter way. An exact half turn goes about the axis whose first nonzero component is positive.
pub fn shorter_turn(from: Quat, to: Quat) -> Vec3 {
  claim if is_bounded(as_vector(from)) and is_bounded(as_vector(to)) {
    is_shorter_turn(result, from, to)
  }

  // The product below can be off by a rounding error, and a pause should be perfectly still.
  if from == to { return Vec3.zero() }
  turn = with_standard_sign(turn_between(from, to))
  prove if is_bounded(as_vector(from)) and is_bounded(as_vector(to)) {
    is_shorter_way(turn, from, to)
  } by {
    product_is_finite(to, from)
  }

  turn.to_rotation_vector()
}

pub spec fn is_shorter_turn(arc: Vec3, from: Quat, to: Quat) -> Bool {
  if from == to { return arc == Vec3.zero() }
  any turn: Quat {
    is_shorter_way(turn, from, to) and identical(arc, turn.to_rotation_vector())
  }
}

// A quaternion's real part is the cosine of half its angle, so it's negative for the longer way. At
// half a turn, where both ways are as short, this leaves the choice between them to the tests.
spec fn is_shorter_way(turn: Quat, from: Quat, to: Quat) -> Bool {
  product = to.times(from.inverse())
  if turn.parts[3] == 0.0 {
    return is_near(turn, product) or is_near(turn, negated(product))
  }

  turn.parts[3] > 0.0 and (turn == product or turn == negated(product))
}

spec fn is_near(a: Quat, b: Quat) -> Bool {
  every i in 0..4 { is_same_but_for_noise(a.parts[i], b.parts[i]) }
}

spec fn is_same_but_for_noise(cleared: F64, part: F64) -> Bool {
  cleared == part or (cleared == 0.0 and part.abs() <= 1e-14)
}

// Returns to * from.inverse(). In a half turn, it clears the parts that are only rounding errors,
// or they would choose which way it goes.
fn turn_between(from: Quat, to: Quat) -> Quat {
  turn = to.times(from.inverse())
  [x, y, z, w] = from.parts
  if without_noise(turn.parts[3], to, vec4(x, y, z, w)) != 0.0 { return turn }

  Quat {
    parts: [
      without_noise(turn.parts[0], to, vec4(w, z, y, x)),
      without_noise(turn.parts[1], to, vec4(z, w, x, y)),
      without_noise(turn.parts[2], to, vec4(y, x, w, z)),
      0.0,
    ],
  }
}

// The sum is of q's parts times these factors, with any signs. Returns 0 if it's within what
// normalizing and multiplying could have added, which is eight roundings of each product.
fn without_noise(sum: F64, q: Quat, factors: vectors.Vec4<F64>) -> F64 {
  claim if is_bounded(as_vector(q)) and is_bounded(factors) and not sum.is_nan() {
    is_same_but_for_noise(result, sum)
  }

  proof noise_is_small(as_vector(q).abs(), factors.abs())
  if sum.abs() <= 4.0 * F64.epsilon() * as_vector(q).abs().dot(factors.abs()) { 0.0 } else { sum }
}

// Returns the angle of the shorter turn between two unit quaternions, from 0 to pi. It goes by the
// chord between them, since the usual arccosine of their dot product can't tell 1e-8 from 0.
pub fn angle_between(a: Quat, b: Quat) -> F64 {
  // At half a turn, b is as near to a as to its negation, but the two chords round differently.
  standard = with_standard_sign(a)
  chord = as_vector(standard) - as_vector(with_sign_of(b, standard))
  min(4.0 * (chord.length() / 2.0).asin(), pi)
}

// Of q and its negation, returns the one that's nearer to the other quaternion.
pub fn with_sign_of(q: Quat, other: Quat) -> Quat {
  if are_opposed(q, other) { negated(q) } else { q }
}

pub fn are_opposed(a: Quat, b: Quat) -> Bool { as_vector(a).dot(as_vector(b)) < 0.0 }

pub spec fn are_same_but_for_sign(a: Quat, b: Quat) -> Bool {
  identical(a, b) or identical(a, negated(b))
}

pub proof fn angle_ignores_sign(a: Quat, b: Quat, limit: F64) {
  claim (angle_between(negated(a), b) <= limit) == (angle_between(a, b) <= limit)
}

// Of q and its negation, returns the one whose first nonzero part is positive, taking w first.
fn with_standard_sign(q: Quat) -> Quat {
  [x, y, z, w] = q.parts
  leading = if w != 0.0 { w } else if x != 0.0 { x } else if y != 0.0 { y } else { z }
  without_negative_zeros(if leading < 0.0 { negated(q) } else { q })
}

fn without_negative_zeros(q: Quat) -> Quat {
  map_parts(q, part => if part == 0.0 { 0.0 } else { part })
}

// Dividing by the largest part first keeps the squares from overflowing or vanishing.
fn normalize(q: Quat) -> Quat? {
  proved require as_vector(q).is_finite()
  claim (result is none) == (q.parts == [0.0; 4])
  claim if result is some(unit) { is_bounded(as_vector(unit)) }

  largest = as_vector(q).max_abs_component()
  if largest == 0.0 { return none }
  scaled = map_parts(q, part => part / largest)

  proof share_of_largest(q.parts[0], largest)
  proof share_of_largest(q.parts[1], largest)
  proof share_of_largest(q.parts[2], largest)
  proof share_of_largest(q.parts[3], largest)
  proof normalizes(scaled)
  scaled.normalize()
}

fn map_parts(q: Quat, change: fn(F64) -> F64) -> Quat {
  [x, y, z, w] = q.parts
  Quat { parts: [change(x), change(y), change(z), change(w)] }
}

fn as_vector(q: Quat) -> vectors.Vec4<F64> { vec4(q.parts[0], q.parts[1], q.parts[2], q.parts[3]) }

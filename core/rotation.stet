// What this package needs of quaternions, beyond what extra/space has.
part rotation_lemmas

import math { pi, tau }
import vectors { vec4 }
import extra/space

pub type Quat = space.Quat<F64>
pub type Vec3 = vectors.Vec3<F64>

// In radians. A caller's rounding mustn't choose which way half a turn goes, so a turn that's this
// near to one goes the way that an exact one does.
pub const half_turn_margin = 1e-9

// Returns the other quaternion for the same rotation.
pub fn negated(q: Quat) -> Quat { map_parts(q, part => -part) }

// Returns the unit quaternion for the rotation that q stands for, with the same bits for q as for
// its negation. Returns none if q is zero or isn't finite.
pub fn standardize(q: Quat) -> Quat? {
  claim (result is not none)
    == ((every part in q.parts { part.is_finite() }) and q.parts != [0.0; 4])
  claim if result is some(unit) { is_bounded(as_vector(unit)) }

  if not as_vector(q).is_finite() { return none }
  normalize(with_standard_sign(q))
}

// Returns the unit vector along one of any length, or none if it's zero or isn't finite.
pub fn direction_of(v: Vec3) -> Vec3? { (v / v.max_abs_component()).normalize() }

// Returns the angle of this many turns, less any pairs of them, since a quaternion repeats every
// two turns. Leaving those out lands a step on its key exactly, however many turns it makes.
pub fn angle_of_turns(turns: F64) -> F64 { tau * turns.floor_mod(2.0) }

// Returns the rotation vector, in world axes, that turns one unit quaternion to another by the
// shorter way. Within `half_turn_margin` of half a turn, it goes about the axis whose first nonzero
// component is positive, even if that way is a little longer.
pub fn shorter_turn(from: Quat, to: Quat) -> Vec3 {
  claim if is_bounded(as_vector(from)) and is_bounded(as_vector(to)) {
    is_shorter_turn(result, from, to)
  }

  // The product below can be off by a rounding error, and a pause should be perfectly still.
  if from == to { return Vec3.zero() }
  turn = with_standard_sign(to.times(from.inverse()))
  prove if is_bounded(as_vector(from)) and is_bounded(as_vector(to)) {
    is_shorter_way(turn, from, to)
  } by {
    product_is_finite(to, from)
  }

  arc = turn.to_rotation_vector()
  is_half_turn = turn.parts[3] <= half_turn_margin / 2.0
  if is_half_turn and has_negative_axis(turn) { other_way(arc) } else { arc }
}

// A half turn's vector part is its unit axis, whose zeros get the same margin as its angle.
fn has_negative_axis(half_turn: Quat) -> Bool {
  half_turn.parts[..3].first_where(part => part.abs() > half_turn_margin) is some(leading)
    and leading < 0.0
}

// Returns the turn that gets to the same place by going the other way round.
fn other_way(arc: Vec3) -> Vec3 { arc * (1.0 - tau / arc.length()) }

// Within 1e-9 of half a turn, both ways count as the shorter, and the choice is left to the tests.
pub spec fn is_shorter_turn(arc: Vec3, from: Quat, to: Quat) -> Bool {
  if from == to { return arc == Vec3.zero() }
  any turn: Quat {
    is_shorter_way(turn, from, to)
      and (identical(arc, turn.to_rotation_vector())
        or (turn.parts[3] <= 0.5e-9 and identical(arc, other_way(turn.to_rotation_vector()))))
  }
}

// A quaternion's real part is the cosine of half its angle, so it's negative for the longer way.
spec fn is_shorter_way(turn: Quat, from: Quat, to: Quat) -> Bool {
  product = to.times(from.inverse())
  turn.parts[3] >= 0.0 and (turn == product or turn == negated(product))
}

// Returns the angle of the shorter turn between two unit quaternions, from 0 to pi. It goes by the
// chord between them, since the usual arccosine of their dot product can't tell 1e-8 from 0.
pub fn angle_between(a: Quat, b: Quat) -> F64 {
  // At half a turn, b is as near to a as to its negation, but the two chords round differently.
  standard = with_standard_sign(a)
  chord = as_vector(standard) - as_vector(with_sign_of(b, standard))
  min(4.0 * (chord.length() / 2.0).asin(), pi)
}

// Of q and its negation, returns the one that's nearer to the other quaternion.
pub fn with_sign_of(q: Quat, other: Quat) -> Quat {
  if are_opposed(q, other) { negated(q) } else { q }
}

pub fn are_opposed(a: Quat, b: Quat) -> Bool { as_vector(a).dot(as_vector(b)) < 0.0 }

pub spec fn are_same_but_for_sign(a: Quat, b: Quat) -> Bool {
  identical(a, b) or identical(a, negated(b))
}

pub proof fn angle_ignores_sign(a: Quat, b: Quat, limit: F64) {
  claim (angle_between(negated(a), b) <= limit) == (angle_between(a, b) <= limit)
}

// Of q and its negation, returns the one whose first nonzero part is positive, taking w first.
fn with_standard_sign(q: Quat) -> Quat {
  [x, y, z, w] = q.parts
  leading = if w != 0.0 { w } else if x != 0.0 { x } else if y != 0.0 { y } else { z }
  without_negative_zeros(if leading < 0.0 { negated(q) } else { q })
}

fn without_negative_zeros(q: Quat) -> Quat {
  map_parts(q, part => if part == 0.0 { 0.0 } else { part })
}

// Dividing by the largest part first keeps the squares from overflowing or vanishing.
fn normalize(q: Quat) -> Quat? {
  proved require as_vector(q).is_finite()
  claim (result is none) == (q.parts == [0.0; 4])
  claim if result is some(unit) { is_bounded(as_vector(unit)) }

  largest = as_vector(q).max_abs_component()
  if largest == 0.0 { return none }
  scaled = map_parts(q, part => part / largest)

  proof share_of_largest(q.parts[0], largest)
  proof share_of_largest(q.parts[1], largest)
  proof share_of_largest(q.parts[2], largest)
  proof share_of_largest(q.parts[3], largest)
  proof normalizes(scaled)
  scaled.normalize()
}

fn map_parts(q: Quat, change: fn(F64) -> F64) -> Quat {
  [x, y, z, w] = q.parts
  Quat { parts: [change(x), change(y), change(z), change(w)] }
}

fn as_vector(q: Quat) -> vectors.Vec4<F64> { vec4(q.parts[0], q.parts[1], q.parts[2], q.parts[3]) }

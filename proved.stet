// Laws that take more than one call to state. This file is only here for its proofs, and can't be
// imported. A law about `curve.build` covers `Curve.new` and `Curve.with_horizon`, which each claim
// to give its answer.
import ./core/curve { Curve }
import ./core/gimbal { Angles }
import ./core/horizon { Horizon, bank_of }
import ./core/keyframe { Keyframe }
import ./core/rotation
import ./core/segment
import ./core/sweep
import ./core/thinning { has_no_long_gap, passes_near, pick }
import ./core/zeros { is_zero_or_nan }
import ./turnpath {
  MaxAngle, MaxGap, kept_indexes, kept_indexes_with_horizon, thin, thin_with_horizon,
}

// Whether b is a, with any number of its quaternions negated.
pub spec fn differ_only_in_signs(a: [Keyframe], b: [Keyframe]) -> Bool {
  a.size == b.size
    and every i in 0..a.size { identical(b[i], a[i]) or identical(b[i], negated(a[i])) }
}

spec fn negated(key: Keyframe) -> Keyframe {
  [x, y, z, w] = key.orientation.parts
  Keyframe { ..key, orientation: rotation.Quat { parts: [-x, -y, -z, -w] } }
}

pub proof fn signs_never_change_the_curve(a: [Keyframe], b: [Keyframe]) {
  require differ_only_in_signs(a, b)

  claim if Curve.new(a) returns curve { identical(Curve.new(b), curve) }
  claim if Curve.new(a) fails problem { Curve.new(b) fails problem }

  signs_are_standardized_away(a, b)
}

pub proof fn signs_never_change_what_is_kept(
  a: [Keyframe],
  b: [Keyframe],
  max_angle: MaxAngle,
  max_gap: MaxGap,
) {
  require differ_only_in_signs(a, b)

  claim if kept_indexes(a, max_angle, max_gap) returns kept
      and kept_indexes(b, max_angle, max_gap) returns other {
    other == kept
  }

  signs_are_standardized_away(a, b)
}

pub proof fn signs_never_matter_with_a_horizon(
  a: [Keyframe],
  b: [Keyframe],
  max_angle: MaxAngle,
  level: Horizon,
  max_gap: MaxGap,
) {
  require differ_only_in_signs(a, b)

  claim if Curve.with_horizon(a, level) returns curve {
    identical(Curve.with_horizon(b, level), curve)
  }

  claim if Curve.with_horizon(a, level) fails problem { Curve.with_horizon(b, level) fails problem }
  claim if kept_indexes_with_horizon(a, max_angle, level, max_gap) returns kept
      and kept_indexes_with_horizon(b, max_angle, level, max_gap) returns other {
    other == kept
  }

  signs_are_standardized_away(a, b)
}

proof fn signs_are_standardized_away(a: [Keyframe], b: [Keyframe]) {
  require differ_only_in_signs(a, b)

  claim identical(a.map(keyframe.standardize), b.map(keyframe.standardize))

  prove every i in 0..a.size {
    identical(keyframe.standardize(a[i]), keyframe.standardize(b[i]))
  } by {
    one_sign_is_standardized_away(a[i])
  }
}

proof fn one_sign_is_standardized_away(key: Keyframe) {
  claim identical(keyframe.standardize(key), keyframe.standardize(negated(key)))
}

// Each dropped sample is within the angle of the curve through the kept ones. As claims on the
// calls themselves, this law and the next would stop a user's proof of `thin`.
pub proof fn dropped_samples_are_near(samples: [Keyframe], max_angle: MaxAngle, max_gap: MaxGap) {
  claim if kept_indexes(samples, max_angle, max_gap) returns kept {
    Curve.new(pick(samples, kept)) returns thinned
      and every i in 0..samples.size { kept.has(i) or passes_near(thinned, samples[i], max_angle) }
  }
}

pub proof fn dropped_samples_are_near_with_a_horizon(
  samples: [Keyframe],
  max_angle: MaxAngle,
  level: Horizon,
  max_gap: MaxGap,
) {
  claim if kept_indexes_with_horizon(samples, max_angle, level, max_gap) returns kept {
    Curve.with_horizon(pick(samples, kept), level) returns thinned
      and every i in 0..samples.size { kept.has(i) or passes_near(thinned, samples[i], max_angle) }
  }
}

// Keys are within the longest gap, wherever there are samples for it, with or without a horizon.
pub proof fn only_a_dropout_is_longer_than_the_gap(
  samples: [Keyframe],
  max_angle: MaxAngle,
  level: Horizon,
  max_gap: MaxGap,
) {
  claim if kept_indexes(samples, max_angle, max_gap) returns kept {
    has_no_long_gap(kept, samples, max_gap)
  }

  claim if kept_indexes_with_horizon(samples, max_angle, level, max_gap) returns kept {
    has_no_long_gap(kept, samples, max_gap)
  }
}

// The same rule from an animator's side: if the samples come often enough, so do the keys.
pub proof fn keys_come_often_enough(
  samples: [Keyframe],
  max_angle: MaxAngle,
  level: Horizon,
  max_gap: MaxGap,
) {
  require come_every(samples, max_gap)

  claim if thin(samples, max_angle, max_gap) returns keys { come_every(keys, max_gap) }
  claim if thin_with_horizon(samples, max_angle, level, max_gap) returns keys {
    come_every(keys, max_gap)
  }
}

spec fn come_every(keys: [Keyframe], max_gap: F64) -> Bool {
  every i in 1..keys.size { keys[i].time - keys[i - 1].time <= max_gap }
}

// At a key, `at` reads the step that leaves it, so the one that arrives has its own claim.
pub proof fn nothing_turns_at_a_stop(keys: [Keyframe], level: Horizon?, index: Int) {
  require curve.build(keys, level) succeeds, 0 <= index < keys.size, keys[index].is_stop

  spec built = curve.build(keys, level)
  spec time = keys[index].time
  claim is_zero_or_nan(built.at(time).angular_velocity)
  claim if index > 0 {
    is_zero_or_nan(curve.pieces_of(built)[index - 1].velocity_at(time))
  }

  curve.rests_at_a_stop(built, keyframe.to_knots(keys, level), level, index)
}

// The step that arrives at a key takes the shorter way, plus just the extra turns that were asked
// for.
pub proof fn a_step_turns_as_it_was_asked(keys: [Keyframe], index: Int) {
  require Curve.new(keys) succeeds, 0 < index < keys.size

  spec from = keys[index - 1]
  spec to = keys[index]
  spec path = curve.pieces_of(Curve.new(keys))[index - 1].path

  claim path is :free(piece)
    and rotation.standardize(from.orientation) is some(start)
    and rotation.standardize(to.orientation) is some(end)
    and identical(piece.its_start(), start)
    and rotation.is_shorter_turn(piece.its_step().arc, start, end)
  claim path is :free(piece)
    and if piece.its_step().spin is some(spin) {
      to.extra_turns != 0 and identical(spin.turns, F64(to.extra_turns))
    } else {
      to.extra_turns == 0
    }

  claim path is :free(piece) and piece.is_at(from.time, 0.0) and piece.is_at(to.time, 1.0)

  knots = keyframe.to_knots(keys, none)
  prove identical(keyframe.knot_at(keys, none, index - 1), knots[index - 1])
  prove identical(keyframe.knot_at(keys, none, index), knots[index])
  prove identical(path, curve.piece_from(knots, none, index - 1).path)
  if path is :free(piece) { segment.makes_its_step_once(piece, from.time, to.time) }
}

// This ties the laws about a step to what a caller reads.
pub proof fn the_curve_plays_each_step(keys: [Keyframe], level: Horizon?, index: Int, time: F64) {
  require curve.build(keys, level) succeeds, 0 < index < keys.size
  require keys[index - 1].time < time < keys[index].time

  spec built = curve.build(keys, level)
  spec piece = curve.pieces_of(built)[index - 1]
  claim identical(built.at(time).orientation, piece.orientation_at(time))
  claim identical(built.at(time).angular_velocity, piece.velocity_at(time))

  knots = keyframe.to_knots(keys, level)
  prove identical(keyframe.knot_at(keys, level, index - 1), knots[index - 1])
  prove identical(keyframe.knot_at(keys, level, index), knots[index])
  curve.finds_its_piece(built, knots, level, index - 1, time)
}

// The velocity mustn't jump, so the two steps that meet at a key are given the same one there.
pub proof fn steps_meet_at_one_velocity(keys: [Keyframe], index: Int) {
  require Curve.new(keys) succeeds, 0 < index < keys.size - 1

  spec pieces = curve.pieces_of(Curve.new(keys))
  claim pieces[index - 1].path is :free(before)
    and pieces[index].path is :free(after)
    and any velocity: rotation.Vec3 { before.arrives_at(velocity) and after.leaves_at(velocity) }

  // This lemma says which velocity that is.
  curve.shares_a_velocity(Curve.new(keys), keyframe.to_knots(keys, none), index)
}

// With a horizon, a step also makes just the extra turns that were asked for. Which way
// `change_between` takes each angle is left to the tests.
pub proof fn a_gimbal_step_turns_as_it_was_asked(keys: [Keyframe], level: Horizon, index: Int) {
  require Curve.with_horizon(keys, level) succeeds, 0 < index < keys.size

  spec from = keys[index - 1]
  spec to = keys[index]
  spec path = curve.pieces_of(Curve.with_horizon(keys, level))[index - 1].path

  claim path is :on_gimbal(piece)
    and rotation.standardize(from.orientation) is some(start)
    and rotation.standardize(to.orientation) is some(end)
    and piece.goes_between(level, start, end)
  claim path is :on_gimbal(piece)
    and if to.extra_turns == 0 {
      piece.its_turns() == 0.0
    } else {
      identical(piece.its_turns(), F64(to.extra_turns))
        or identical(piece.its_turns(), -F64(to.extra_turns))
    }

  claim path is :on_gimbal(piece) and piece.is_at(from.time, 0.0) and piece.is_at(to.time, 1.0)

  knots = keyframe.to_knots(keys, level)
  prove identical(keyframe.knot_at(keys, level, index - 1), knots[index - 1])
  prove identical(keyframe.knot_at(keys, level, index), knots[index])
  prove identical(path, curve.piece_from(knots, level, index - 1).path)
  if path is :on_gimbal(piece) { sweep.makes_its_step_once(piece, from.time, to.time) }
}

// With a horizon, the two steps that meet at a key give each angle the same rate.
pub proof fn gimbal_steps_meet_at_the_same_rates(keys: [Keyframe], level: Horizon, index: Int) {
  require Curve.with_horizon(keys, level) succeeds, 0 < index < keys.size - 1

  spec built = Curve.with_horizon(keys, level)
  claim curve.pieces_of(built)[index - 1].path is :on_gimbal(before)
    and curve.pieces_of(built)[index].path is :on_gimbal(after)
    and any rates: Angles { before.arrives_at(rates) and after.leaves_at(rates) }

  curve.shares_its_rates(built, keyframe.to_knots(keys, level), level, index)
}

// All through the step that arrives at a key, the bank is between its two keys' banks.
pub proof fn the_bank_stays_between_its_keys(
  keys: [Keyframe],
  level: Horizon,
  index: Int,
  time: F64,
) {
  require Curve.with_horizon(keys, level) succeeds, 0 < index < keys.size
  require keys[index - 1].time <= time <= keys[index].time

  spec path = curve.pieces_of(Curve.with_horizon(keys, level))[index - 1].path
  claim path is :on_gimbal(piece)
    and rotation.standardize(keys[index - 1].orientation) is some(start)
    and rotation.standardize(keys[index].orientation) is some(end)
    and piece.banks_between(time, bank_of(level, start), bank_of(level, end))

  knots = keyframe.to_knots(keys, level)
  (from, to) = (knots[index - 1], knots[index])
  prove identical(keyframe.knot_at(keys, level, index - 1), from)
  prove identical(keyframe.knot_at(keys, level, index), to)
  prove identical(path, curve.piece_from(knots, level, index - 1).path)
  (first, second) = (bank_of(level, from.orientation), bank_of(level, to.orientation))
  if path is :on_gimbal(piece) {
    sweep.bank_never_overshoots(piece, from.time, time, to.time, first, second)
  }
}

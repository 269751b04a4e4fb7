// Smooth paths through timed orientations.

pub module

must not panic
must terminate
must be proved

import ./core/curve
import ./core/horizon
import ./core/keyframe
import ./core/rotation
import ./core/thinning

// A rotation, whose `parts` are x, y, z and then w, the real part. It's extra/space's type.
pub type Quat = rotation.Quat
pub type Vec3 = rotation.Vec3

// An orientation at a time.
pub type Keyframe = keyframe.Keyframe
pub type KeyError = keyframe.KeyError

// What level means for a camera. Make one with `Horizon.new(up, side)`.
pub type Horizon = horizon.Horizon
pub type HorizonError = horizon.HorizonError
pub type GimbalError = keyframe.GimbalError

// The smooth curve through a list of keys. Build one with `Curve.new(keys)` or
// `Curve.with_horizon(keys, horizon)`, and read it with `at`.
pub type Curve = curve.Curve
pub type Motion = curve.Motion

pub type MaxAngle = thinning.MaxAngle
pub type MaxGap = thinning.MaxGap

// Returns a few of the samples, such that `Curve.new` of them passes within `max_angle` radians of
// each sample that was dropped. It always keeps the first and the last, each stop, and both keys of
// a step with extra turns. It refuses the same lists that `Curve.new` does.
//
// Neighboring keys are at most `max_gap` apart in time, unless there's no sample between them.
pub fn thin(
  samples: [Keyframe],
  max_angle: MaxAngle,
  max_gap: MaxGap = F64.infinity(),
) -> List<Keyframe> fails KeyError {
  claim succeeds == (kept_indexes(samples, max_angle, max_gap) succeeds)
  claim if fails problem { kept_indexes(samples, max_angle, max_gap) fails problem }
  claim if succeeds {
    kept_indexes(samples, max_angle, max_gap) returns kept
      and result.size == kept.size
      and every i, index in kept { identical(result[i], samples[index]) }
  }

  thinning.pick(samples, kept_indexes(samples, max_angle, max_gap))
}

// Returns the indexes of the samples that `thin` keeps, for a caller with other data beside them.
pub fn kept_indexes(
  samples: [Keyframe],
  max_angle: MaxAngle,
  max_gap: MaxGap = F64.infinity(),
) -> List<Int> fails KeyError {
  claim succeeds == (Curve.new(samples) succeeds)
  claim if fails problem { Curve.new(samples) fails problem }
  claim if succeeds { thinning.is_subsequence_with_ends(result, samples.size) }
  claim if succeeds {
    result == thinning.kept_indexes(samples, max_angle, none, max_gap)
  }

  thinning.kept_indexes(samples, max_angle, none, max_gap) catch GimbalError(_) { never }
}

// Like `thin`, for keys that will be played back by `Curve.with_horizon` with this horizon. It
// refuses the same lists as that does.
pub fn thin_with_horizon(
  samples: [Keyframe],
  max_angle: MaxAngle,
  horizon: Horizon,
  max_gap: MaxGap = F64.infinity(),
) -> List<Keyframe> fails KeyError | GimbalError {
  claim succeeds == (kept_indexes_with_horizon(samples, max_angle, horizon, max_gap) succeeds)
  claim if fails problem {
    kept_indexes_with_horizon(samples, max_angle, horizon, max_gap) fails problem
  }

  claim if succeeds {
    kept_indexes_with_horizon(samples, max_angle, horizon, max_gap) returns kept
      and result.size == kept.size
      and every i, index in kept { identical(result[i], samples[index]) }
  }

  thinning.pick(samples, kept_indexes_with_horizon(samples, max_angle, horizon, max_gap))
}

// Returns the indexes of the samples that `thin_with_horizon` keeps.
pub fn kept_indexes_with_horizon(
  samples: [Keyframe],
  max_angle: MaxAngle,
  horizon: Horizon,
  max_gap: MaxGap = F64.infinity(),
) -> List<Int> fails KeyError | GimbalError {
  claim succeeds == (Curve.with_horizon(samples, horizon) succeeds)
  claim if fails problem { Curve.with_horizon(samples, horizon) fails problem }
  claim if succeeds { thinning.is_subsequence_with_ends(result, samples.size) }
  claim if succeeds {
    result == thinning.kept_indexes(samples, max_angle, horizon, max_gap)
  }

  thinning.kept_indexes(samples, max_angle, horizon, max_gap)
}

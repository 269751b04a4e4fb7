// Checks of the rules of thinning. Each takes any horizon and any longest gap, or none.
import turnpath { Horizon, Keyframe }
import /test/support/recordings { thin }
import ./helpers { angle, built, unit, with_signs }

// In radians. It's how far this file's measure of an angle may be from the package's.
const rounding = 1e-14

// Returns the kept indexes, once it has checked every rule.
pub fn soundly_thinned(
  samples: [Keyframe],
  max_angle: F64,
  horizon: Horizon?,
  max_gap: F64? = none,
) -> List<Int> {
  kept = thinned_within_limits(samples, max_angle, horizon, max_gap)

  // No key is spare, so any that the other rules would let go is needed for the angle.
  for i, key in kept {
    if is_required(samples, key)
        or not is_in_reach(samples[kept[i - 1]], samples[kept[i + 1]], max_gap) {
      continue
    }

    expect worst_error(samples, kept.filter(other => other != key), horizon) > max_angle - rounding
  }

  kept
}

// Checks every rule except that no key is spare, which takes too long on a long recording.
pub fn thinned_within_limits(
  samples: [Keyframe],
  max_angle: F64,
  horizon: Horizon?,
  max_gap: F64? = none,
) -> List<Int> {
  kept = thinned(samples, max_angle, horizon, max_gap)
  expect thinned(with_signs(samples, 0x6b2d), max_angle, horizon, max_gap) == kept
  for index in 0..samples.size { expect not is_required(samples, index) or kept.has(index) }
  for i in 1..kept.size {
    (from, to) = (kept[i - 1], kept[i])
    expect from < to
    expect is_in_reach(samples[from], samples[to], max_gap) or to == from + 1
  }

  expect worst_error(samples, kept, horizon) <= max_angle + rounding
  kept
}

// Returns the kept indexes, and checks only that the call for keys agrees.
pub fn thinned(
  samples: [Keyframe],
  max_angle: F64,
  horizon: Horizon?,
  max_gap: F64? = none,
) -> List<Int> {
  kept = match (horizon, max_gap) {
    (none, none) => turnpath.kept_indexes(samples, max_angle)
    (none, some(gap)) => turnpath.kept_indexes(samples, max_angle, gap)
    (some(level), none) => turnpath.kept_indexes_with_horizon(samples, max_angle, level)
    (some(level), some(gap)) => turnpath.kept_indexes_with_horizon(samples, max_angle, level, gap)
  }

  expect thin(samples, max_angle, horizon, max_gap) == kept.map(index => samples[index])
  kept
}

fn is_in_reach(from: Keyframe, to: Keyframe, max_gap: F64?) -> Bool {
  to.time - from.time <= (max_gap else F64.infinity())
}

// Whether thinning has to keep a sample.
fn is_required(samples: [Keyframe], index: Int) -> Bool {
  index == 0
    or index == samples.size - 1
    or samples[index].is_stop
    or samples[index..=index + 1].any(sample => sample.extra_turns != 0)
}

// Returns the largest angle between a dropped sample and the curve through the kept ones.
pub fn worst_error(samples: [Keyframe], kept: [Int], horizon: Horizon? = none) -> F64 {
  curve = built(kept.map(index => samples[index]), horizon)
  var worst = 0.0
  for index, sample in samples {
    if kept.has(index) { continue }
    error = angle(curve.orientation_at(sample.time), unit(sample.orientation))
    expect not error.is_nan()
    worst = max(worst, error)
  }

  worst
}

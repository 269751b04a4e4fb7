// Removes keys from a dense recording.
part thinning_lemmas

import ./curve { Curve }
import ./horizon { Horizon }
import ./kept_keys { are_neighbors }
import ./keyframe { GimbalError, KeyError, Keyframe, Knot }
import ./request { Request, is_required }
import ./rotation
import ./selection
import ./span { Span, error_at }

// In radians. `MaxAngle.of(x)` returns none for a negative number or a NaN.
pub type MaxAngle = F64 where it >= 0.0

// In the same unit as the keys' times. `MaxGap.of(x)` returns none for zero, a negative number or a
// NaN.
pub type MaxGap = F64 where it > 0.0

// Returns the indexes of the samples to keep, in order.
pub fn kept_indexes(
  samples: [Keyframe],
  max_angle: MaxAngle,
  horizon: Horizon?,
  max_gap: MaxGap,
) -> List<Int> fails KeyError | GimbalError {
  claim succeeds == (curve.build(samples, horizon) succeeds)
  claim if fails problem { curve.build(samples, horizon) fails problem }
  claim if succeeds { is_subsequence_with_ends(result, samples.size) }
  claim if succeeds { has_no_long_gap(result, samples, max_gap) }
  claim if succeeds {
    every i, sample in samples {
      (if sample.is_stop { result.has(i) })
        and if sample.extra_turns != 0 { result.has(i - 1) and result.has(i) }
    }
  }

  // The answer depends only on the knots, which don't have the caller's signs.
  claim if succeeds {
    result == marked_indexes(selection.choose(Request {
      samples: keyframe.to_knots(samples, horizon),
      max_angle,
      horizon,
      max_gap,
    }))
  }

  claim if succeeds {
    curve.build(pick(samples, result), horizon) returns thinned and every i in 0..samples.size {
      result.has(i) or passes_near(thinned, samples[i], max_angle)
    }
  }

  knots = keyframe.to_knots(samples, horizon)
  request = Request { samples: knots, max_angle, horizon, max_gap }
  is_kept = selection.choose(request)
  kept = marked_indexes(is_kept)

  // The search measured the gaps between knots, which have the caller's times.
  prove every i in 1..kept.size { request.keeps_gap(kept[i - 1], kept[i]) }
  prove every i in 0..samples.size { identical(knots[i].time, samples[i].time) }

  proof kept_keys_make_the_same_knots(samples, horizon, knots, is_kept, kept)
  spec thinned = curve.build(pick(samples, kept), horizon)
  spec kept_knots = keyframe.to_knots(pick(samples, kept), horizon)
  prove every i in 0..samples.size {
    is_kept[i] or passes_near(thinned, samples[i], max_angle)
  } by {
    dropped_knot_is_near(request, is_kept, kept, kept_knots, thinned, i)
  }

  kept
}

// Whether the indexes rise from the first of `count` items to the last.
pub spec fn is_subsequence_with_ends(indexes: [Int], count: Int) -> Bool {
  indexes.size > 0
    and indexes[0] == 0
    and indexes[indexes.size - 1] == count - 1
    and (every index in indexes { 0 <= index < count })
    and every i in 1..indexes.size { indexes[i - 1] < indexes[i] }
}

// Whether each key is within the gap of the one before, unless no sample between them was dropped.
pub spec fn has_no_long_gap(kept: [Int], samples: [Keyframe], max_gap: F64) -> Bool {
  require every index in kept { 0 <= index < samples.size }

  every i in 1..kept.size {
    samples[kept[i]].time - samples[kept[i - 1]].time <= max_gap or kept[i] == kept[i - 1] + 1
  }
}

pub fn pick(samples: [Keyframe], indexes: [Int]) -> List<Keyframe> {
  proved require every index in indexes { 0 <= index < samples.size }

  indexes.map(index => samples[index])
}

// Only claims call this. It's ordinary code so that it can be tested.
pub fn passes_near(curve: Curve, sample: Keyframe, max_angle: F64) -> Bool {
  claim never panics
  claim terminates

  not sample.time.is_nan()
    and rotation.standardize(sample.orientation) is some(orientation)
    and rotation.angle_between(curve.orientation_at(sample.time), orientation) <= max_angle
}

fn marked_indexes(marks: [Bool]) -> List<Int> {
  claim every i in 0..marks.size { result.has(i) == marks[i] }
  claim if marks.size > 0 and marks[0] and marks[marks.size - 1] { lists_the_marks(result, marks) }

  var indexes = List<Int>()
  for index, is_marked in marks {
    invariant every i in 0..marks.size { indexes.has(i) == (i < index and marks[i]) }

    // No mark has been skipped, either between the indexes or after them.
    invariant every i in 1..indexes.size { are_neighbors(marks, indexes[i - 1], indexes[i]) }
    invariant every i in (indexes.last() else -1) + 1..index { not marks[i] }

    if is_marked { indexes.push(index) }
  }

  indexes
}

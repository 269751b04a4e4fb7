// Removes keys from a dense recording. A search proposes the keys, and then the curve that a caller
// would build from them is checked against every sample that was dropped.
import ./curve { Curve }
import ./keyframe { KeyError, Keyframe }
import ./rotation
import ./selection

// In radians. `MaxAngle.of(x)` returns none for a negative number or a NaN.
pub type MaxAngle = F64 where it >= 0.0

// Returns the indexes of the samples to keep, in order.
pub fn kept_indexes(samples: [Keyframe], max_angle: MaxAngle) -> List<Int> fails KeyError {
  claim succeeds == (Curve.new(samples) succeeds)
  claim if succeeds { is_subsequence_with_ends(result, samples.size) }
  claim if succeeds {
    every i, sample in samples {
      (if sample.is_stop { result.has(i) })
        and if sample.extra_turns != 0 { result.has(i - 1) and result.has(i) }
    }
  }

  // The answer depends only on the knots, which don't have the caller's signs.
  claim if succeeds {
    result == marked_indexes(selection.choose(keyframe.to_knots(samples), max_angle))
  }

  // This one holds because of the check below, which panics if the search was wrong.
  claim if succeeds {
    Curve.new(pick(samples, result)) returns curve
      and every i in 0..samples.size { result.has(i) or is_within(curve, samples[i], max_angle) }
  }

  is_kept = selection.choose(keyframe.to_knots(samples), max_angle)
  kept = marked_indexes(is_kept)

  curve = Curve.new(pick(samples, kept)) catch _ { panic("thinning kept keys that make no curve") }
  for index, sample in samples {
    if not (is_kept[index] or is_within(curve, sample, max_angle)) {
      panic("thinning dropped a sample that it needed")
    }
  }

  kept
}

// Whether the indexes rise from the first of `count` items to the last.
pub spec fn is_subsequence_with_ends(indexes: [Int], count: Int) -> Bool {
  indexes.size > 0
    and indexes[0] == 0
    and indexes[indexes.size - 1] == count - 1
    and (every index in indexes { 0 <= index < count })
    and every i in 1..indexes.size { indexes[i - 1] < indexes[i] }
}

pub fn pick(samples: [Keyframe], indexes: [Int]) -> List<Keyframe> {
  indexes.map(index => samples[index])
}

pub fn is_within(curve: Curve, sample: Keyframe, max_angle: F64) -> Bool {
  rotation.standardize(sample.orientation) is some(orientation)
    and rotation.angle_between(curve.orientation_at(sample.time), orientation) <= max_angle
}

fn marked_indexes(marks: [Bool]) -> List<Int> {
  claim every index in result { 0 <= index < marks.size }
  claim every i in 1..result.size { result[i - 1] < result[i] }
  claim every i in 0..marks.size { result.has(i) == marks[i] }
  claim if marks.size > 0 and marks[0] and marks[marks.size - 1] {
    is_subsequence_with_ends(result, marks.size)
  }

  var indexes = List<Int>()
  for index, is_marked in marks {
    if is_marked { indexes.push(index) }
  }

  indexes
}

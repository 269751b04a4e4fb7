// Removes keys from a dense recording. A search proposes the keys, and then the curve that a caller
// would build from them is checked against every sample that was dropped.
import ./curve { Curve }
import ./keyframe { KeyError, Keyframe }
import ./rotation
import ./selection

// In radians. `MaxAngle.of(x)` returns none for a negative number or a NaN.
pub type MaxAngle = F64 where it >= 0.0

// Returns the indexes of the samples to keep, in order.
pub fn kept_indexes(samples: [Keyframe], max_angle: MaxAngle) -> List<Int> fails KeyError {
  is_kept = selection.choose(keyframe.to_knots(samples), max_angle)
  kept = marked_indexes(is_kept)

  curve = Curve.new(pick(samples, kept)) catch _ { panic("thinning kept keys that make no curve") }
  for index, sample in samples {
    if not (is_kept[index] or is_within(curve, sample, max_angle)) {
      panic("thinning dropped a sample that it needed")
    }
  }

  kept
}

pub fn pick(samples: [Keyframe], indexes: [Int]) -> List<Keyframe> {
  indexes.map(index => samples[index])
}

fn is_within(curve: Curve, sample: Keyframe, max_angle: F64) -> Bool {
  rotation.standardize(sample.orientation) is some(orientation)
    and rotation.angle_between(curve.orientation_at(sample.time), orientation) <= max_angle
}

fn marked_indexes(marks: [Bool]) -> List<Int> {
  var indexes = List<Int>()
  for index, is_marked in marks {
    if is_marked { indexes.push(index) }
  }

  indexes
}

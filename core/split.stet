// Chooses the sample at which to split a span that doesn't fit. Any would do in the end, so this
// only decides how fast thinning is, and how many keys it keeps.
import ./keyframe { Knot }
import ./piece { Piece }
import ./rotation { Vec3 }
import ./shake

// The span's samples include both of its keys, which the piece joins. The excesses are theirs, and
// `worst` and the result are indexes into them.
pub fn choose(span: [Knot], excesses: [F64], piece: Piece, worst: Int, max_angle: F64) -> Int {
  require 0 < worst < span.size - 1, excesses.size == span.size

  claim 0 < result < span.size - 1

  margin = max((span.size - 1) / 8, 1)
  wanted = near_worst(span, piece, worst, max_angle)
  margin + shake.calmest(excesses[margin..span.size - margin], wanted - margin)
}

fn near_worst(span: [Knot], piece: Piece, worst: Int, max_angle: F64) -> Int {
  require 0 < worst < span.size - 1

  claim min(result, span.size - 1 - result) >= max((span.size - 1) / 8, 1)

  // Staying away from the ends takes n log n steps, even where the worst is always near one.
  last = span.size - 1
  center = worst.clamp(last / 4, last - last / 4)
  reach = last / 8
  errors = span[center - reach..=center + reach].map(sample => {
    rotation.shorter_turn(piece.orientation_at(sample.time), sample.orientation)
  })

  // In a shaky recording, the worst sample is at a peak of the shake. A key there pulls the curve
  // away from the opposite peaks, which then need keys too, so it's better to take a typical
  // sample. But one that stands out by more than the angle is a corner or a glitch, and needs its
  // key.
  mean = mean_of(errors)
  if (errors[reach] - mean).length() > max_angle { return center }
  typical = errors.find_min_by(error => (error - mean).length_squared()) else never
  center - reach + typical
}

fn mean_of(errors: [Vec3]) -> Vec3 {
  var total = Vec3.zero()
  for error in errors { total = total + error }
  total / F64(errors.size)
}

// Chooses the sample at which to split a span that doesn't fit. Any would do in the end, so this
// only decides how fast thinning is, and how many keys it keeps.
import ./keyframe { Knot }
import ./piece { Piece }
import ./rotation
import ./shake

// The samples are a span's, including both of its keys, which the piece joins. The excesses are
// theirs, and `worst` and the result are indexes into them.
pub fn choose(samples: [Knot], excesses: [F64], piece: Piece, worst: Int, max_angle: F64) -> Int {
  require 0 < worst < samples.size - 1, excesses.size == samples.size

  claim 0 < result < samples.size - 1

  // Staying away from the ends takes n log n steps, even where the worst is always near one.
  last = samples.size - 1
  (quarter, eighth) = (last / 4, last / 8)
  center = worst.clamp(quarter, last - quarter)
  margin = max(eighth, 1)

  // The worst sample of a shake is on a peak. shake.stet says why it takes two steps to get off it.
  errors = samples[center - eighth..=center + eighth].map(sample => {
    rotation.shorter_turn(piece.orientation_at(sample.time), sample.orientation)
  })

  typical = center - eighth + shake.most_typical(errors, eighth, max_angle)
  margin + shake.calmest(excesses[margin..=last - margin], typical - margin)
}

// The samples from one key to the next, and how far they are from the curve between those keys.
import ./curve
import ./keyframe { Knot }
import ./piece { Piece }
import ./request { Request }
import ./rotation

// These are indexes of samples. The span goes from one key to the next, and its piece also depends
// on the keys before and after. Where there's no such key, the index is just outside the samples.
pub data Span { before: Int, from: Int, to: Int, after: Int }

// A span that doesn't fit, with the index of the sample that's farthest from its piece.
pub data Miss { span: Span, piece: Piece, worst: Int }

pub spec fn Span.lies_in(self, request: Request) -> Bool { 0 <= @from < @to < request.samples.size }

// Whether each sample inside the span is near the piece that joins its keys.
pub spec fn Span.fits(self, request: Request) -> Bool {
  opaque

  samples = request.samples
  @lies_in(request) and every i in @from + 1..@to {
    error_at(
      curve.join(
        request.horizon,
        samples.get(@before),
        samples[@from],
        samples[@to],
        samples.get(@after),
      ),
      samples[i],
    ) <= request.max_angle
  }
}

pub fn Span.piece(self, request: Request) -> Piece {
  proved require @lies_in(request)

  samples = request.samples
  curve.join(
    request.horizon,
    samples.get(@before),
    samples[@from],
    samples[@to],
    samples.get(@after),
  )
}

// Measures every sample inside the span, and returns none if it fits.
pub fn Span.miss(self, request: Request) -> Miss? {
  proved require @lies_in(request)
  claim (result is none) == @fits(request)
  claim if result is some(miss) { miss.span == self and @from < miss.worst < @to }

  if @to == @from + 1 { return none }

  piece = @piece(request)
  var worst: Int? = none, worst_error = request.max_angle
  for index in @from + 1..@to {
    invariant if worst is some(found) {
      @from < found < @to and not @fits(request)
    } else {
      identical(worst_error, request.max_angle)
        and every i in @from + 1..index { error_at(piece, request.samples[i]) <= request.max_angle }
    }

    // Put this way, a NaN would be a miss too.
    error = error_at(piece, request.samples[index])
    if not (error <= worst_error) {
      worst = index
      worst_error = error
    }
  }

  Miss { span: self, piece, worst: try worst }
}

// Returns the angle between a sample and the piece at its time.
pub fn error_at(piece: Piece, sample: Knot) -> F64 {
  claim never panics
  claim terminates

  rotation.angle_between(piece.orientation_at(sample.time), sample.orientation)
}

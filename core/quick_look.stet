// Guesses whether a span fits, in a time that doesn't grow with its length.
import ./request { Request }
import ./span { Miss, Span, error_at }

// A quick look tries every sample of a short span. Of a longer one, it tries `probes` samples at
// each end, twice as many in between, and the suspects.
const short_span = 128
const probes = 8
const max_suspects = 32

// The latest suspect comes first.
pub type QuickLook { suspects: List<Suspect> }

// A miss that a quick look overlooked. In a shake that repeats, a later span may well miss at the
// same distance from its start or its end.
data Suspect { index: Size, after_start: Size, before_end: Size }

pub fn QuickLook.new() -> QuickLook { QuickLook { suspects: [] } }

// Whether a quick look at the span is any quicker than measuring it.
pub fn is_long(span: Span) -> Bool {
  proved require 0 <= span.from < span.to

  span.to - span.from > short_span
}

// It's never wrong about a span that fits, but may overlook a miss in a long one.
pub fn QuickLook.seems_to_fit(self, span: Span, request: Request) -> Bool {
  proved require span.lies_in(request)
  claim if span.fits(request) { result }

  Span { from, to, .. } = span
  inside = to - from - 1
  if inside == 0 { return true }

  Request { samples, max_angle, .. } = request
  piece = span.piece(request)
  if not is_long(span) {
    return samples[from + 1..to].all(sample => error_at(piece, sample) <= max_angle)
  }

  for suspect in @suspects {
    for index in [suspect.index, from + suspect.after_start, to - suspect.before_end] {
      if from < index < to and error_at(piece, samples[index]) > max_angle { return false }
    }
  }

  for probe in 1..=probes {
    // Evenly spaced samples could all be at one phase of a shake, so a large prime scatters them.
    scattered = 1 + (probe * 2_654_435_761) % inside
    for index in [from + probe, to - probe, from + scattered, to - scattered] {
      if error_at(piece, samples[index]) > max_angle { return false }
    }
  }

  true
}

// Remembers a miss that was overlooked, so that later looks try the same places.
pub fn QuickLook.learn(edit self, miss: Miss) {
  // These are indexes into a list, so they fit in a Size.
  proved require 0 <= miss.span.from < miss.worst < miss.span.to <= 1 << 56

  Miss { span, worst, .. } = miss
  suspect = Suspect { index: worst, after_start: worst - span.from, before_end: span.to - worst }
  @suspects.truncate(max_suspects - 1)
  @suspects.insert(0, suspect)
}

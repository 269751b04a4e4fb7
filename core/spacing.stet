// Places the search's first keys, as far apart as the longest gap allows.
import ./keyframe
import ./request { Request, is_required }
import ./shake
import ./span { Span, error_at }

// Returns the key that follows another. If it's given the excesses of the samples' shake, a key
// that's only there for the gap may come early, to keep off a peak.
pub fn key_after(request: Request, last: Int, excesses: [F64]?) -> Int {
  require 0 <= last < request.samples.size - 1
  require if excesses is some(known) { known.size == request.samples.size }
  proved require keyframe.are_in_order(request.samples)

  claim request.keeps_gap(last, result)
  claim every i in last + 1..result { not is_required(request.samples, i) }

  latest = latest_key_after(request, last)
  known = excesses else return latest
  if is_required(request.samples, latest) { return latest }

  off_the_peaks(request, last, latest, known)
}

// Returns the next required sample, or else the last within the gap. Where even the next sample is
// beyond the gap, it returns that one.
fn latest_key_after(request: Request, last: Int) -> Int {
  require 0 <= last < request.samples.size - 1

  claim request.keeps_gap(last, result)
  claim every i in last + 1..result { not is_required(request.samples, i) }

  end = request.samples.size - 1
  for index in last + 1..end {
    if is_required(request.samples, index) or not request.is_within_gap(last, index + 1) {
      return index
    }
  }

  end
}

// Returns the latest key, or a calmer sample in the later half of its gap.
fn off_the_peaks(request: Request, last: Int, latest: Int, excesses: [F64]) -> Int {
  require 0 <= last < latest < request.samples.size - 1, excesses.size == request.samples.size

  claim last < result <= latest

  // Coming early costs keys too, so it isn't done for a shake that's light just here.
  following = min(latest + (latest - last), request.samples.size - 1)
  if excesses[latest] == 0.0
      or (has_room(request, last, latest) and has_room(request, latest, following)) {
    return latest
  }

  earliest = latest - (latest - last) / 2
  earliest + shake.calmest(excesses[earliest..=latest], latest - earliest)
}

// Whether a straight span would fit, with a tenth of the angle to spare for its bending.
fn has_room(request: Request, from: Int, to: Int) -> Bool {
  require 0 <= from < to < request.samples.size

  piece = Span { before: -1, from, to, after: request.samples.size }.piece(request)
  request.samples[from + 1..to].all(sample => error_at(piece, sample) <= 0.9 * request.max_angle)
}

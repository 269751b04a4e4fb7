// What a call asks of the search, and the rules for keys that don't depend on their curve.
import ./horizon { Horizon }
import ./keyframe { Knot }

pub data Request { samples: [Knot], max_angle: F64, horizon: Horizon?, max_gap: F64 }

// The two ends have to stay, and so does what the caller asked for by hand: each stop, and both
// keys of a step with extra turns.
pub fn is_required(samples: [Knot], index: Int) -> Bool {
  require 0 <= index < samples.size

  index == 0
    or index == samples.size - 1
    or samples[index].is_stop
    or samples[index].spin is not none
    or samples[index + 1].spin is not none
}

pub fn Request.is_within_gap(self, from: Int, to: Int) -> Bool {
  require 0 <= from < to < @samples.size

  @samples[to].time - @samples[from].time <= @max_gap
}

// Whether two keys are within the gap, or have no sample between them that could shorten it.
pub spec fn Request.keeps_gap(self, from: Int, to: Int) -> Bool {
  0 <= from < to < @samples.size
    and (to == from + 1 or @samples[to].time - @samples[from].time <= @max_gap)
}

// Rounding can't make a part of a gap longer than the whole.
pub proof fn split_keeps_gap(request: Request, from: Int, middle: Int, to: Int) {
  require keyframe.are_in_order(request.samples), from < middle < to, request.keeps_gap(from, to)

  claim request.keeps_gap(from, middle) and request.keeps_gap(middle, to)
}

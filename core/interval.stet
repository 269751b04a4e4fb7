// When a step of either kind starts, and how long it takes.
import ./zeros { is_or_nan }

pub data Interval { start: F64, duration: F64 }

pub fn Interval.between(from: F64, to: F64) -> Interval {
  Interval { start: from, duration: to - from }
}

// Returns the share of the interval that has gone by at this time.
pub fn Interval.fraction_at(self, time: F64) -> F64 { (time - @start) / @duration }

pub spec fn Interval.lasts(self, from: F64, to: F64) -> Bool {
  identical(@start, from) and identical(@duration, to - from)
}

pub proof fn fraction_goes_from_0_to_1(interval: Interval, from: F64, to: F64) {
  require interval.lasts(from, to)

  claim is_or_nan(interval.fraction_at(from), 0.0)
  claim is_or_nan(interval.fraction_at(to), 1.0)
}

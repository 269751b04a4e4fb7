// How one of a gimbal's angles gets from key to key, with no jerk and without turning back.
import ./cubic { Weights, max_speed_ratio }

// In radians. It's more than rounding can add to the change of an angle, at any bank.
const max_noise = 1e-11

// What one step does to the angle.
pub data Leg { change: F64, duration: F64 }

fn Leg.mean_rate(self) -> F64 { @change / @duration }

// Returns the angle's rate at a key that's between two steps, and isn't a stop.
pub fn rate_between(before: Leg, after: Leg) -> F64 {
  (arriving, leaving) = (before.mean_rate(), after.mean_rate())
  speed =
    min(slope_between(before, after).abs(), max_speed_ratio * min(arriving.abs(), leaving.abs()))
  if arriving > 0.0 and leaving > 0.0 { return speed }
  if arriving < 0.0 and leaving < 0.0 { return -speed }
  0.0
}

// Returns the slope of a parabola through three keys, which is exact for steady acceleration.
fn slope_between(before: Leg, after: Leg) -> F64 {
  total = before.duration + after.duration

  // A parabola goes by the briefer step, whose rate may be mostly noise. That would spoil a steady
  // turn in the longer one, so keys that are in line get the slope of the line.
  steady = (before.change + after.change) / total
  brief = if before.duration < after.duration { before } else { after }
  if (brief.change - steady * brief.duration).abs() <= max_noise { return steady }

  before.mean_rate() * (after.duration / total) + after.mean_rate() * (before.duration / total)
}

// An angle's pace at each end of a step, as a multiple of its mean rate.
pub type Easing { leaving: F64, arriving: F64 }

// A rate is none at a first or last key that isn't a stop, since that follows its neighbor.
pub fn Easing.new(leg: Leg, leaving_rate: F64?, arriving_rate: F64?) -> Easing {
  leaving = leaving_rate.map(rate => pace_of(leg, rate))
  arriving = arriving_rate.map(rate => pace_of(leg, rate))
  Easing {
    leaving: leaving else pace_at_end(arriving else 1.0),
    arriving: arriving else pace_at_end(leaving else 1.0),
  }
}

fn pace_of(leg: Leg, rate: F64) -> F64 {
  if rate == 0.0 { 0.0 } else { rate / leg.mean_rate() }
}

// As in a natural spline, this leaves no acceleration at the first or last key.
fn pace_at_end(other_end: F64) -> F64 { 1.0 + (1.0 - other_end) / 2.0 }

// Returns the share of the change that has been made, or its slope if it's given the weights'
// slopes.
pub fn Easing.progress(self, weights: Weights) -> F64 {
  weights.end + @leaving * weights.leaving + @arriving * weights.arriving
}

pub spec fn Easing.leaves_at(self, leg: Leg, rate: F64) -> Bool {
  identical(@leaving, pace_of(leg, rate))
}

pub spec fn Easing.arrives_at(self, leg: Leg, rate: F64) -> Bool {
  identical(@arriving, pace_of(leg, rate))
}

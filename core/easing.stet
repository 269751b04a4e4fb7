// How one of a gimbal's angles gets from key to key, with no jerk and without turning back.
part easing_lemmas

import ./cubic { Weights, max_speed_ratio }
import ./ranges { is_between_or_nan }

// In radians. It's more than rounding can add to the change of an angle, at any bank.
const max_noise = 1e-11

// What one step does to the angle.
pub data Leg { change: F64, duration: F64 }

fn Leg.mean_rate(self) -> F64 { @change / @duration }

// Returns the fastest rate at a key that can't make the angle turn back within this step.
fn Leg.top_rate(self) -> F64 { max_speed_ratio * @mean_rate() }

// Whether a rate at one of its keys is between 0 and the step's top rate.
pub spec fn Leg.allows(self, rate: F64) -> Bool {
  rate == 0.0 or rate.is_nan() or 0.0 < rate <= @top_rate() or @top_rate() <= rate < 0.0
}

// Returns the angle's rate at a key that's between two steps, and isn't a stop.
pub fn rate_between(before: Leg, after: Leg) -> F64 {
  claim before.allows(result) and after.allows(result)

  (arriving, leaving) = (before.top_rate(), after.top_rate())
  speed = slope_between(before, after).abs()
  if arriving > 0.0 and leaving > 0.0 { return min(speed, min(arriving, leaving)) }
  if arriving < 0.0 and leaving < 0.0 { return max(-speed, max(arriving, leaving)) }
  0.0
}

// Returns the slope of a parabola through three keys, which is exact for steady acceleration.
fn slope_between(before: Leg, after: Leg) -> F64 {
  total = before.duration + after.duration

  // A parabola goes by the briefer step, whose rate may be mostly noise. That would spoil a steady
  // turn in the longer one, so keys that are in line get the slope of the line.
  steady = (before.change + after.change) / total
  brief = if before.duration < after.duration { before } else { after }
  if (brief.change - steady * brief.duration).abs() <= max_noise { return steady }

  before.mean_rate() * (after.duration / total) + after.mean_rate() * (before.duration / total)
}

// An angle's pace at each end of a step, as a multiple of its mean rate.
pub type Easing { leaving: F64, arriving: F64 }
  claim is_between_or_nan(@leaving, 0.0, 3.0) and is_between_or_nan(@arriving, 0.0, 3.0)

// A rate is none at a first or last key that isn't a stop, since that follows its neighbor.
pub fn Easing.new(leg: Leg, leaving_rate: F64?, arriving_rate: F64?) -> Easing {
  proved require leg.allows(leaving_rate else 0.0) and leg.allows(arriving_rate else 0.0)

  leaving = leaving_rate.map(rate => pace_of(leg, rate))
  arriving = arriving_rate.map(rate => pace_of(leg, rate))
  Easing {
    leaving: leaving else pace_at_end(arriving else 1.0),
    arriving: arriving else pace_at_end(leaving else 1.0),
  }
}

// Dividing by the top rate, and not by the mean, keeps rounding from taking it past the limit.
fn pace_of(leg: Leg, rate: F64) -> F64 {
  claim if leg.allows(rate) { is_between_or_nan(result, 0.0, 3.0) }

  proof ranges.share_is_at_most_1(rate, leg.top_rate())
  if rate == 0.0 { 0.0 } else { max_speed_ratio * (rate / leg.top_rate()) }
}

// As in a natural spline, this leaves no acceleration at the first or last key.
fn pace_at_end(other_end: F64) -> F64 { 1.0 + (1.0 - other_end) / 2.0 }

// Returns the share of the change that has been made, or its slope if it's given the weights'
// slopes.
pub fn Easing.progress(self, weights: Weights) -> F64 {
  weights.end + @leaving * weights.leaving + @arriving * weights.arriving
}

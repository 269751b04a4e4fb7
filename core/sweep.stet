// The curve between two keys, with a horizon. Each of the gimbal's angles is eased by itself, so
// nothing that heading and pitch do can change the bank.
part sweep_lemmas

import math { tau }
import ./cubic { Weights, hermite, hermite_slope }
import ./easing { Easing, Leg }
import ./gimbal { Angles, Gimbal }
import ./horizon { Horizon }
import ./interval { Interval, fraction_goes_from_0_to_1 }
import ./keyframe { Knot }
import ./ranges { is_between_or_nan }
import ./rotation { Quat, Vec3 }
import ./zeros { is_zero_or_nan }

pub const at_rest = Angles { heading: 0.0, bank: 0.0, pitch: 0.0 }

pub type Sweep {
  start: Quat,
  gimbal: Gimbal,
  step: GimbalStep,
  heading: Easing,
  bank: Easing,
  pitch: Easing,
}

// How far the angles have to change from one key to the next, and when. The extra turns are
// about up, and add to the heading.
data GimbalStep { interval: Interval, change: Angles, turns: F64 }

fn GimbalStep.between(horizon: Horizon, from: Knot, to: Knot) -> GimbalStep {
  turns = match to.spin {
    some(spin) => if spin.axis.dot(horizon.up) < 0.0 { -spin.turns } else { spin.turns }
    none => 0.0
  }

  change = horizon.change_between(from.orientation, to.orientation)
  GimbalStep { interval: Interval.between(from.time, to.time), change, turns }
}

fn GimbalStep.heading(self) -> Leg { @leg(@change.heading + tau * @turns) }
fn GimbalStep.bank(self) -> Leg { @leg(@change.bank) }
fn GimbalStep.pitch(self) -> Leg { @leg(@change.pitch) }
fn GimbalStep.leg(self, change: F64) -> Leg { Leg { change, duration: @interval.duration } }

// Joins one knot to the next, and depends on no others but their two neighbors.
pub fn Sweep.new(horizon: Horizon, before: Knot?, from: Knot, to: Knot, after: Knot?) -> Sweep {
  step = GimbalStep.between(horizon, from, to)
  leaving = rates_at(from, before.map(knot => GimbalStep.between(horizon, knot, from)), step)
  arriving = rates_at(to, step, after.map(knot => GimbalStep.between(horizon, to, knot)))
  Sweep {
    start: from.orientation,
    gimbal: horizon.gimbal_at(from.orientation),
    step,
    heading: Easing(step.heading(), leaving?.heading, arriving?.heading),
    bank: Easing(step.bank(), leaving?.bank, arriving?.bank),
    pitch: Easing(step.pitch(), leaving?.pitch, arriving?.pitch),
  }
}

// Returns none for a first or last knot that isn't a stop, since that follows its neighbor.
fn rates_at(knot: Knot, before: GimbalStep?, after: GimbalStep?) -> Angles? {
  if knot.is_stop { return at_rest }
  (arriving, leaving) = (try before, try after)
  Angles {
    heading: easing.rate_between(arriving.heading(), leaving.heading()),
    bank: easing.rate_between(arriving.bank(), leaving.bank()),
    pitch: easing.rate_between(arriving.pitch(), leaving.pitch()),
  }
}

pub fn Sweep.orientation_at(self, time: F64) -> Quat {
  @gimbal.rotation(@change_at(time)).times(@start)
}

// Returns the exact derivative of `orientation_at`, as an angular velocity in world axes.
pub fn Sweep.velocity_at(self, time: F64) -> Vec3 {
  @gimbal.velocity(@change_at(time), @slopes_at(time)) / @step.interval.duration
}

// Returns how far the angles have changed since the first key.
fn Sweep.change_at(self, time: F64) -> Angles {
  progress = @progress(hermite(@step.interval.fraction_at(time)))
  spun = rotation.angle_of_turns(@step.turns * progress.heading)
  Angles {
    heading: @step.change.heading * progress.heading + spun,
    bank: @step.change.bank * progress.bank,
    pitch: @step.change.pitch * progress.pitch,
  }
}

// Returns how fast the angles are changing, per duration of the step.
fn Sweep.slopes_at(self, time: F64) -> Angles {
  pace = @progress(hermite_slope(@step.interval.fraction_at(time)))
  Angles {
    heading: @step.heading().change * pace.heading,
    bank: @step.change.bank * pace.bank,
    pitch: @step.change.pitch * pace.pitch,
  }
}

fn Sweep.progress(self, weights: Weights) -> Angles {
  Angles {
    heading: @heading.progress(weights),
    bank: @bank.progress(weights),
    pitch: @pitch.progress(weights),
  }
}

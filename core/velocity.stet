// Chooses the angular velocity with which the curve passes each key.
//
// It's what keeps a step to its own way round. Left alone, a quick flick beside a long, slow step
// would send the slow one whirling through many turns and back.
import math { pi }
import ./cubic { max_speed_ratio }
import ./rotation { Vec3 }
import ./step { Step }

// Limits a key's sideways speed times the step's duration, which keeps the sway under 45 degrees.
const max_sideways_turn = pi

// Returns the velocity at a key that's between two steps.
pub fn between(before: Step, after: Step) -> Vec3 {
  (arriving, leaving) = (before.mean_velocity(), after.mean_velocity())

  // This is the slope of a parabola through three keys, so it's exact for steady acceleration.
  total = before.duration() + after.duration()
  var velocity = arriving * (after.duration() / total) + leaving * (before.duration() / total)

  slower_speed = min(arriving.length(), leaving.length())
  velocity = velocity * scale_to_fit(velocity.length(), max_speed_ratio * slower_speed)

  // It can only point backward along one of the two, and mending that doesn't spoil the other.
  velocity = without_backward_part(without_backward_part(velocity, before), after)

  sideways = max(sideways_turn(velocity, before), sideways_turn(velocity, after))
  velocity * scale_to_fit(sideways, max_sideways_turn)
}

// Returns the velocity at the first or last key, given the one at the other end of its step. As in
// a natural spline, it leaves no acceleration at that key. It's within the limits if the other is.
pub fn at_end(step: Step, other_end: Vec3) -> Vec3 {
  mean = step.mean_velocity()
  mean + (mean - other_end) / 2.0
}

fn scale_to_fit(size: F64, limit: F64) -> F64 {
  if size > limit { limit / size } else { 1.0 }
}

fn without_backward_part(velocity: Vec3, step: Step) -> Vec3 {
  if step.share_of(velocity) < 0.0 { step.sideways_part(velocity) } else { velocity }
}

fn sideways_turn(velocity: Vec3, step: Step) -> F64 {
  step.sideways_part(velocity * step.duration()).length()
}

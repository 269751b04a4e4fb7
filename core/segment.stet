// The curve between two keys, given its angular velocity at each.
//
// The orientation at any time is sway * step(progress) * start. Progress goes from 0 to 1 along the
// step. The sway is a small rotation at right angles to the step, which is nothing at either key,
// and lets the curve arrive and leave in other directions. Both are cubics in time, and each end's
// velocity is split between their slopes. Unlike a cubic in rotation vectors, this has no
// singularity at a full turn.
part segment_lemmas

import ./cubic { Weights, hermite, hermite_slope }
import ./interval { fraction_goes_from_0_to_1 }
import ./rotation { Quat, Vec3 }
import ./step { Step }
import ./zeros { is_or_nan, is_zero_or_nan }

pub type Segment { start: Quat, step: Step, leaving: Slope, arriving: Slope }

// How fast the progress and the sway change at one end, per duration of the step. The sway is a
// Gibbs vector, which is the vector part of a quaternion whose real part is 1.
data Slope { progress: F64, sway: Vec3 }

pub fn Segment.new(start: Quat, step: Step, start_velocity: Vec3, end_velocity: Vec3) -> Segment {
  leaving = slope_for(step, start_velocity)
  arriving = slope_for(step, end_velocity)
  Segment { start, step, leaving, arriving }
}

fn slope_for(step: Step, velocity: Vec3) -> Slope {
  turn = velocity * step.duration()
  Slope { progress: step.share_of(turn), sway: step.sideways_part(turn) / 2.0 }
}

pub fn Segment.orientation_at(self, time: F64) -> Quat {
  (progress, sway) = @blend(hermite(@step.interval.fraction_at(time)))
  gibbs_rotation(sway).times(@step.rotation_at(progress)).times(@start)
}

// Returns the exact derivative of `orientation_at`, as an angular velocity in world axes.
pub fn Segment.velocity_at(self, time: F64) -> Vec3 {
  fraction = @step.interval.fraction_at(time)
  (progress, sway) = @blend(hermite(fraction))
  (progress_slope, sway_slope) = @blend(hermite_slope(fraction))
  from_sway = (sway_slope + sway.cross(sway_slope)) * (2.0 / (1.0 + sway.length_squared()))
  from_step = gibbs_rotation(sway).rotate(@step.slope_at(progress) * progress_slope)
  (from_sway + from_step) / @step.duration()
}

// Returns the progress and the sway, or their slopes if it's given the weights' slopes.
fn Segment.blend(self, weights: Weights) -> (F64, Vec3) {
  (
    weights.end + @leaving.progress * weights.leaving + @arriving.progress * weights.arriving,
    @leaving.sway * weights.leaving + @arriving.sway * weights.arriving,
  )
}

fn gibbs_rotation(gibbs: Vec3) -> Quat {
  // The sway never passes half a turn, so it can't add a turn to its step.
  claim not (result.parts[3] < 0.0)

  w = 1.0 / (1.0 + gibbs.length_squared()).sqrt()
  Quat { parts: [gibbs.x * w, gibbs.y * w, gibbs.z * w, w] }
}

// How far the curve has to turn from one key to the next, and when.
import math { tau }
import ./interval { Interval }
import ./keyframe { Knot, Spin }
import ./rotation { Quat, Vec3 }

// The arc is the shorter turn between the two keys, as a rotation vector in world axes. The spin
// happens at the same time, and carries the arc round with it.
pub data Step { interval: Interval, arc: Vec3, spin: Spin? = none }

pub fn Step.between(from: Knot, to: Knot) -> Step {
  Step {
    interval: Interval.between(from.time, to.time),
    arc: rotation.shorter_turn(from.orientation, to.orientation),
    spin: to.spin,
  }
}

pub fn Step.duration(self) -> F64 { @interval.duration }

// Returns all of the step's turning, as a rotation vector. It's also `slope_at` both keys, where
// the spin has made whole turns.
pub fn Step.turn(self) -> Vec3 {
  spin = @spin else return @arc
  spin_vector(spin) + @arc
}

pub fn Step.mean_velocity(self) -> Vec3 { @turn() / @duration() }

// Returns the multiple of the step's turn that a vector holds. The rest of it is sideways.
pub fn Step.share_of(self, vector: Vec3) -> F64 {
  turn = @turn()
  length_squared = turn.length_squared()
  if length_squared == 0.0 { 0.0 } else { vector.dot(turn) / length_squared }
}

pub fn Step.sideways_part(self, vector: Vec3) -> Vec3 { vector - @turn() * @share_of(vector) }

// Returns the rotation that has been made when progress, which goes from 0 to 1, has got this far.
pub fn Step.rotation_at(self, progress: F64) -> Quat {
  along_arc = Quat.from_rotation_vector(@arc * progress)
  spin = @spin else return along_arc
  spin_rotation(spin, progress).times(along_arc)
}

// Returns the derivative of `rotation_at`, as an angular velocity per unit of progress.
pub fn Step.slope_at(self, progress: F64) -> Vec3 {
  spin = @spin else return @arc
  spin_vector(spin) + spin_rotation(spin, progress).rotate(@arc)
}

fn spin_vector(spin: Spin) -> Vec3 { spin.axis * (tau * spin.turns) }

fn spin_rotation(spin: Spin, progress: F64) -> Quat {
  Quat.from_rotation_vector(spin.axis * rotation.angle_of_turns(spin.turns * progress))
}

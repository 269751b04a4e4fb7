// How far the curve has to turn from one key to the next, and in how long.
import ./keyframe { Knot }
import ./rotation { Quat, Vec3 }

// The arc is the shorter turn between the two keys, as a rotation vector in world axes.
pub data Step { duration: F64, arc: Vec3 }

pub fn Step.between(from: Knot, to: Knot) -> Step {
  Step {
    duration: to.time - from.time,
    arc: rotation.shorter_turn(from.orientation, to.orientation),
  }
}

// Returns all of the step's turning, as a rotation vector.
pub fn Step.turn(self) -> Vec3 { @arc }

pub fn Step.mean_velocity(self) -> Vec3 { @turn() / @duration }

// Returns the multiple of the step's turn that a vector holds. The rest of it is sideways.
pub fn Step.share_of(self, vector: Vec3) -> F64 {
  turn = @turn()
  length_squared = turn.length_squared()
  if length_squared == 0.0 { 0.0 } else { vector.dot(turn) / length_squared }
}

pub fn Step.sideways_part(self, vector: Vec3) -> Vec3 { vector - @turn() * @share_of(vector) }

// Returns the rotation that has been made when progress, which goes from 0 to 1, has got this far.
pub fn Step.rotation_at(self, progress: F64) -> Quat { Quat.from_rotation_vector(@arc * progress) }

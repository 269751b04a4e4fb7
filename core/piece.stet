// One step of a curve, of either kind, with the sign that its quaternions are given.
import ./rotation { Quat, Vec3 }
import ./segment { Segment }
import ./sweep { Sweep }

// The sign is applied last, so that it provably can't change how anything rounds.
pub data Piece { path: StepPath, is_negated: Bool = false }

// A step is on a gimbal if its curve has a horizon.
pub type StepPath = free(Segment) | on_gimbal(Sweep)

pub spec fn Piece.without_sign(self) -> Piece { Piece { ..self, is_negated: false } }

pub fn Piece.orientation_at(self, time: F64) -> Quat {
  orientation = match @path {
    :free(segment) => segment.orientation_at(time)
    :on_gimbal(sweep) => sweep.orientation_at(time)
  }

  if @is_negated { rotation.negated(orientation) } else { orientation }
}

pub fn Piece.velocity_at(self, time: F64) -> Vec3 {
  match @path {
    :free(segment) => segment.velocity_at(time)
    :on_gimbal(sweep) => sweep.velocity_at(time)
  }
}

// The two directions that say what level means, and the angles that they give to a step.
import math { pi, tau }
import ./gimbal { Angles, Gimbal }
import ./rotation { Quat, Vec3, half_turn_margin }

// In radians. It's the most that rounding is taken to add to an angle of a level key.
pub const rounding = 1e-13

// Both are unit vectors. Up is in the world's axes, and the side is in the camera's.
pub type Horizon { internal readonly up: Vec3, side: Vec3 }

pub type HorizonError = bad_up | bad_side

pub HorizonError is Shown {
  fn text(self) -> Text {
    match self {
      :bad_up => "the horizon's up is zero or isn't finite"
      :bad_side => "the horizon's side axis is zero or isn't finite"
    }
  }
}

// Takes the world's up, and the camera's side axis in its own axes. Each may have any length.
pub fn Horizon.new(up: Vec3, side: Vec3) -> Horizon fails HorizonError {
  unit_up = rotation.direction_of(up) else fail :bad_up
  unit_side = rotation.direction_of(side) else fail :bad_side
  Horizon { up: unit_up, side: unit_side }
}

internal fn Horizon.gimbal_at(self, orientation: Quat) -> Gimbal {
  Gimbal { up: @up, side: orientation.rotate(@side) }
}

pub spec fn bank_of(horizon: Horizon, orientation: Quat) -> F64 {
  horizon.gimbal_at(orientation).bank()
}

// Returns how the angles change in a step between two unit quaternions, before any extra turns.
internal fn Horizon.change_between(self, from: Quat, to: Quat) -> Angles {
  claim identical(result.bank, bank_of(self, to) - bank_of(self, from))

  (start, end) = (@gimbal_at(from), @gimbal_at(to))
  (start_bank, end_bank) = (start.bank(), end.bank())

  // A camera that pitches one way sees the world's up go round its side axis the other way.
  shorter = Angles {
    heading: turn_about(@up, start.side, end.side),
    bank: end_bank - start_bank,
    pitch: turn_about(@side, to.inverse().rotate(@up), from.inverse().rotate(@up)),
  }

  // A rotation's real part is negative if it takes a quaternion to the farther sign of another.
  exact = Angles { ..shorter, heading: snapped(shorter.heading), pitch: snapped(shorter.pitch) }
  if not (start.rotation(exact).parts[3] < -half_turn_margin / 2.0) { return shorter }

  // As the side axis nears the vertical, heading and pitch get harder to tell apart.
  noise = rounding / max(start_bank.abs(), end_bank.abs()).cos()
  if exact.pitch.abs() > exact.heading.abs() + noise {
    Angles { ..shorter, pitch: other_way(shorter.pitch) }
  } else {
    Angles { ..shorter, heading: other_way(shorter.heading) }
  }
}

// Returns the shorter turn about a unit axis from one direction to another, as seen along that
// axis. One that's within the margin of half a turn is positive.
fn turn_about(axis: Vec3, from: Vec3, to: Vec3) -> F64 {
  (first, second) = (from.cross(axis), to.cross(axis))
  angle = first.cross(second).dot(axis).atan2(first.dot(second))
  if angle <= half_turn_margin - pi { other_way(angle) } else { angle }
}

// Returns the change that decides which way a step goes. Nearly half a turn counts as exactly half.
fn snapped(change: F64) -> F64 {
  if change >= pi - half_turn_margin { pi } else { change }
}

fn other_way(angle: F64) -> F64 {
  if angle < 0.0 { angle + tau } else { angle - tau }
}

// The two directions that say what level means, and the angles that they give to a step.
import math { pi, tau }
import ./gimbal { Angles, Gimbal }
import ./rotation { Quat, Vec3, half_turn_margin }

// In radians. It's the most that rounding is taken to add to an angle of a level key.
pub const rounding = 1e-13

// Both are unit vectors. Up is in the world's axes, and the side is in the camera's.
pub type Horizon { internal readonly up: Vec3, side: Vec3 }

pub type HorizonError = bad_up | bad_side

pub HorizonError is Shown {
  fn text(self) -> Text {
    match self {
      :bad_up => "the horizon's up is zero or isn't finite"
      :bad_side => "the horizon's side axis is zero or isn't finite"
    }
  }
}

// Takes the world's up, and the camera's side axis in its own axes. Each may have any length.
pub fn Horizon.new(up: Vec3, side: Vec3) -> Horizon fails HorizonError {
  unit_up = rotation.direction_of(up) else fail :bad_up
  unit_side = rotation.direction_of(side) else fail :bad_side
  Horizon { up: unit_up, side: unit_side }
}

internal fn Horizon.gimbal_at(self, orientation: Quat) -> Gimbal {
  Gimbal { up: @up, side: orientation.rotate(@side) }
}

pub spec fn bank_of(horizon: Horizon, orientation: Quat) -> F64 {
  horizon.gimbal_at(orientation).bank()
}

// Returns how the angles change in a step between two unit quaternions, before any extra turns.
// Heading and pitch each go the shorter way, unless together they'd go the longer way round.
internal fn Horizon.change_between(self, from: Quat, to: Quat) -> Angles {
  claim identical(result.bank, bank_of(self, to) - bank_of(self, from))

  (start, end) = (@gimbal_at(from), @gimbal_at(to))
  (start_bank, end_bank) = (start.bank(), end.bank())

  // A camera that pitches one way sees the world's up go round its side axis the other way.
  shorter = Angles {
    heading: turn_about(@up, start.side, end.side),
    bank: end_bank - start_bank,
    pitch: turn_about(@side, to.inverse().rotate(@up), from.inverse().rotate(@up)),
  }

  if goes_the_longer_way(start, shorter) {
    with_larger_change_reversed(shorter, max(start_bank.abs(), end_bank.abs()))
  } else {
    shorter
  }
}

// Whether the changes together take the camera past half a turn, by more than the margin. That can
// happen to a banked camera, even though heading and pitch each go the shorter way.
fn goes_the_longer_way(start: Gimbal, change: Angles) -> Bool {
  // A quaternion's real part is the cosine of half its angle, so just past half a turn, it's below
  // zero by half the excess.
  start.rotation(with_exact_half_turns(change)).parts[3] < -half_turn_margin / 2.0
}

// Sends the larger change of heading and pitch its other way, or heading if they're equal.
fn with_larger_change_reversed(change: Angles, steepest_bank: F64) -> Angles {
  exact = with_exact_half_turns(change)

  // As the side axis nears the vertical, heading and pitch get harder to tell apart.
  noise = rounding / steepest_bank.cos()
  if exact.pitch.abs() > exact.heading.abs() + noise {
    Angles { ..change, pitch: other_way(change.pitch) }
  } else {
    Angles { ..change, heading: other_way(change.heading) }
  }
}

// A change that's within the margin of half a turn has to go the way that an exact one does. So the
// way is chosen from these angles, though the step still makes its real ones, to end on its key.
fn with_exact_half_turns(change: Angles) -> Angles {
  Angles {
    ..change,
    heading: if is_half_turn(change.heading) { pi } else { change.heading },
    pitch: if is_half_turn(change.pitch) { pi } else { change.pitch },
  }
}

// It takes a change from `turn_about`, so half a turn is positive, and never past the margin.
fn is_half_turn(change: F64) -> Bool { change >= pi - half_turn_margin }

// Returns the shorter turn about a unit axis from one direction to another, as seen along that
// axis. One that's within the margin of half a turn is positive.
fn turn_about(axis: Vec3, from: Vec3, to: Vec3) -> F64 {
  (first, second) = (from.cross(axis), to.cross(axis))
  angle = first.cross(second).dot(axis).atan2(first.dot(second))
  if angle <= half_turn_margin - pi { other_way(angle) } else { angle }
}

fn other_way(angle: F64) -> F64 {
  if angle < 0.0 { angle + tau } else { angle - tau }
}

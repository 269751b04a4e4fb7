// What the tests share. It measures rotations with extra/space, and not with the package's code.
import math { pi }
import random
import turnpath { Curve, Horizon, Keyframe, Quat, Vec3 }
import vectors { vec3 }

pub fn about_x(angle: F64) -> Quat { Quat.from_rotation_vector(vec3(angle, 0.0, 0.0)) }
pub fn about_z(angle: F64) -> Quat { Quat.from_rotation_vector(vec3(0.0, 0.0, angle)) }

// Up is +z, and the camera's side axis is +y.
pub fn z_up() -> Horizon { Horizon(vec3(0.0, 0.0, 1.0), vec3(0.0, 1.0, 0.0)) }

// Takes the angles of that horizon, in degrees.
pub fn pose(heading: F64, bank: F64, pitch: F64) -> Quat {
  pose_in_radians(heading.to_radians(), bank.to_radians(), pitch.to_radians())
}

pub fn pose_in_radians(heading: F64, bank: F64, pitch: F64) -> Quat {
  Quat.from_euler(:zxy, heading, bank, pitch)
}

pub fn key(time: F64, orientation: Quat) -> Keyframe { Keyframe { time, orientation } }

pub fn stop(time: F64, orientation: Quat) -> Keyframe {
  Keyframe { time, orientation, is_stop: true }
}

pub fn built(keys: [Keyframe], horizon: Horizon?) -> Curve {
  if horizon is some(level) { Curve.with_horizon(keys, level) } else { Curve.new(keys) }
}

// Returns the shorter turn between two unit quaternions, in world axes.
pub fn turn(from: Quat, to: Quat) -> Vec3 { to.times(from.inverse()).to_rotation_vector() }

pub fn angle(from: Quat, to: Quat) -> F64 { turn(from, to).length() }

pub fn vector_part(q: Quat) -> Vec3 { vec3(q.parts[0], q.parts[1], q.parts[2]) }

pub fn in_degrees(velocity: Vec3) -> Vec3 { velocity.map(rate => rate.to_degrees()) }

pub fn is_near(a: Vec3, b: Vec3, tolerance: F64 = 1e-12) -> Bool { (a - b).length() <= tolerance }

pub fn expect_pose(curve: Curve, time: F64, heading: F64, bank: F64, pitch: F64) {
  expect angle(curve.orientation_at(time), pose(heading, bank, pitch)) < 1e-13
}

// With `z_up`, two keys alone are joined at even rates, so this tells each change from its other
// way round. The angles are in degrees.
pub fn expect_even_step(
  start: (F64, F64, F64),
  to: Keyframe,
  heading_change: F64,
  pitch_change: F64,
) {
  (heading, bank, pitch) = start
  curve = Curve.with_horizon([key(0.0, pose(heading, bank, pitch)), to], z_up())
  for time in [0.1, 0.37, 0.5, 0.9, 1.0] {
    expect_pose(curve, time, heading + heading_change * time, bank, pitch + pitch_change * time)
  }
}

pub fn unit(q: Quat) -> Quat {
  q.normalize() else panic("a test's quaternion isn't a rotation")
}

pub fn direction(edit rng: random.Rng) -> Vec3 {
  vec3(rng.normal(), rng.normal(), rng.normal()).normalize_or_zero()
}

// Small whole parts often give repeated orientations and exact half turns. The gaps between keys
// go from a 256th to 256.
pub data DrawnKey { parts: [i8; 4], gap: i8, is_stop: Bool, turns: DrawnTurns, step: DrawnStep }
pub type DrawnTurns = no_turns | along(TurnCount) | about(TurnCount, [i8; 3])
pub type TurnCount = Int where -3 <= it <= 3
pub type DrawnKeys = List<DrawnKey> where 1 <= it.size <= 12

// The steps of a real recording, which whole parts never give. Each number stands for a `hair`.
pub type DrawnStep = to_parts | tiny(u8) | under_half(u8) | over_half(u8)

// From 0.1 radians down to 1e-18, which is lost in rounding.
fn hair(drawn: u8) -> F64 { 0.1.powi(1 + Int(drawn) % 18) }

// In seconds since 1970. Floats are a quarter of a microsecond apart here.
pub const clock_time = 1.8e9

// A test that calls this runs four times: with whole parts or the drawn steps, and with times near
// 0 or from a clock.
pub fn keys_of(drawn: [DrawnKey]) -> List<Keyframe> {
  has_drawn_steps = each(false, true)
  var keys = List<Keyframe>(), time = each(-1.0, clock_time)
  for each_key in drawn {
    time += (F64(each_key.gap) / 16.0).exp2()
    [x, y, z, w] = if each_key.parts == [0; 4] { [0, 0, 0, i8(1)] } else { each_key.parts }
    var orientation = Quat { parts: [F64(x), F64(y), F64(z), F64(w)] }
    if has_drawn_steps and keys.last() is some(last) {
      orientation = after_step(last.orientation, each_key.step, orientation)
    }

    plain = Keyframe { time, orientation, is_stop: each_key.is_stop }
    keys.push(
      if keys.last() is some(last) { with_turns(plain, each_key.turns, last) } else { plain }
    )
  }

  keys
}

// A step that has an angle takes just its axis from the drawn quaternion.
fn after_step(from: Quat, step: DrawnStep, drawn: Quat) -> Quat {
  turned = match step {
    :to_parts => return drawn
    :tiny(size) => hair(size)
    :under_half(size) => pi - hair(size)
    :over_half(size) => pi + hair(size)
  }

  axis = vector_part(drawn).normalize() else vec3(0.0, 0.0, 1.0)
  Quat.from_rotation_vector(axis * turned).times(from)
}

// Leaves out turns that would have no axis, which are refused.
fn with_turns(plain: Keyframe, turns: DrawnTurns, previous: Keyframe) -> Keyframe {
  has_own_axis = angle(unit(previous.orientation), unit(plain.orientation)) > 1e-3 + 1e-14
  match turns {
    :along(extra_turns) if has_own_axis => Keyframe { ..plain, extra_turns }
    :about(extra_turns, [x, y, z]) if [x, y, z] != [0; 3] => {
      Keyframe { ..plain, extra_turns, turn_axis: vec3(F64(x), F64(y), F64(z)) }
    }
    else => plain
  }
}

// Negates the quaternions that the bits pick out.
pub fn with_signs(keys: [Keyframe], bits: u16) -> List<Keyframe> {
  List.filled_by(keys.size, i => {
    sign = if ((bits >> (i % 16)) & 1) == 1 { -1.0 } else { 1.0 }
    [x, y, z, w] = keys[i].orientation.parts
    Keyframe { ..keys[i], orientation: Quat { parts: [x * sign, y * sign, z * sign, w * sign] } }
  })
}

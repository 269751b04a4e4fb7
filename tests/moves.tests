// Generated camera moves for any horizon, with a plain model of what each step should do.
import random
import turnpath { Horizon, Keyframe, Quat }
import vectors { vec3 }
import ./helpers { TurnCount }

// Turns the world and the camera's axes away from those of `helpers.z_up`.
pub data Rig { world: [i8; 3], camera: [i8; 3] }

fn rotation_of(drawn: [i8; 3]) -> Quat {
  Quat.from_rotation_vector(vec3(F64(drawn[0]), F64(drawn[1]), F64(drawn[2])) / 40.0)
}

pub fn Rig.up(self) -> turnpath.Vec3 { rotation_of(@world).rotate(vec3(0.0, 0.0, 3.0)) }

pub fn Rig.horizon(self) -> Horizon {
  Horizon(@up(), rotation_of(@camera).rotate(vec3(0.0, 0.2, 0.0)))
}

// Takes degrees.
pub fn Rig.pose(self, heading: F64, bank: F64, pitch: F64) -> Quat {
  upright = helpers.pose(heading, bank, pitch)
  rotation_of(@world).times(upright).times(rotation_of(@camera).inverse())
}

// Returns the heading, bank and pitch in degrees, as extra/space measures them.
pub fn Rig.angles(self, orientation: Quat) -> [F64; 3] {
  upright = rotation_of(@world).inverse().times(orientation).times(rotation_of(@camera))
  (heading, bank, pitch) = upright.to_euler(:zxy)
  [heading.to_degrees(), bank.to_degrees(), pitch.to_degrees()]
}

// Heading and pitch are in steps of 15 degrees, so they often repeat, tie or make half a turn.
pub data Shot { heading: Notch, bank: Bank, pitch: Notch, gap: i8, is_stop: Bool, turns: Turns }
pub type Shots = List<Shot> where 1 <= it.size <= 8
pub type Notch = Int where -12 <= it <= 12
pub type Bank = Int where -89 <= it <= 89
pub type Turns = no_turns | onward(TurnCount) | about_up(TurnCount) | about_down(TurnCount)

pub fn Shot.angles(self) -> [F64; 3] { [15.0 * F64(@heading), F64(@bank), 15.0 * F64(@pitch)] }

// A test that calls this runs twice, with times near 0 and from a clock.
pub fn Rig.keys(self, shots: [Shot]) -> List<Keyframe> {
  var keys = List<Keyframe>(), time = each(-1.0, helpers.clock_time)
  for index, shot in shots {
    time += (F64(shot.gap) / 16.0).exp2()
    [heading, bank, pitch] = shot.angles()
    plain = Keyframe { time, orientation: @pose(heading, bank, pitch), is_stop: shot.is_stop }

    // This leaves out the turns that are refused: on the first key, and with no way to go on.
    keys.push(match if index == 0 { Turns.no_turns } else { shot.turns } {
      :onward(extra_turns) if shorter(shots[index - 1].heading, shot.heading) != 0.0 => {
        Keyframe { ..plain, extra_turns }
      }
      :about_up(extra_turns) => Keyframe { ..plain, extra_turns, turn_axis: @up() }
      :about_down(extra_turns) => Keyframe { ..plain, extra_turns, turn_axis: @up() * -1.0 }
      else => plain
    })
  }

  keys
}

// This is exact, and half a turn is positive.
fn shorter(from: Notch, to: Notch) -> F64 { 15.0 * F64((to - from + 11).floor_mod(24) - 11) }

// Returns the changes of heading, bank and pitch that a step should make, in degrees.
pub fn changes(from: Shot, to: Shot) -> [F64; 3] {
  var heading = shorter(from.heading, to.heading), pitch = shorter(from.pitch, to.pitch)

  // `pose` is continuous in its angles, so it gives the sign at which the camera would arrive.
  start = helpers.pose(0.0, F64(from.bank), 0.0)
  end = helpers.pose(heading, F64(to.bank), pitch)
  if List.filled_by(4, i => start.parts[i] * end.parts[i]).sum() < -1e-12 {
    if pitch.abs() > heading.abs() {
      pitch -= 360.0 * pitch.sign()
    } else {
      heading -= 360.0 * heading.sign()
    }
  }

  turns = match to.turns {
    :no_turns => 0.0
    :onward(count) => if heading == 0.0 { 0.0 } else { F64(count) * heading.sign() }
    :about_up(count) => F64(count)
    :about_down(count) => -F64(count)
  }

  [heading + 360.0 * turns, F64(to.bank - from.bank), pitch]
}

// A shaky, wandering recording at uneven times, with the odd glitch, stop and extra turn.
pub fn Rig.wander(self, seed: u32, count: Int) -> List<Keyframe> {
  var rng = random.new(seed), samples = List<Keyframe>()
  var time = 0.0, angles = [0.0; 3], rates = [0.0; 3]
  for index in 0..=count {
    gap = 0.001 + 0.03 * rng.float()
    time += gap
    for i in 0..3 {
      rates[i] += 30.0 * rng.normal()
      angles[i] += rates[i] * gap
    }

    shake = rng.normal() * if rng.chance(0.01) { 60.0 } else { 0.06 }
    samples.push(Keyframe {
      time,
      orientation: @pose(angles[0] + shake, 89.0 * (angles[1] / 30.0).sin(), angles[2]),
      is_stop: rng.chance(0.01),
      extra_turns: if index > 0 and rng.chance(0.01) { 1 } else { 0 },
      turn_axis: @up(),
    })
  }

  samples
}

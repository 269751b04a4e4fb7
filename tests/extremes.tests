// Keys from the whole range that's accepted. The proofs about floats leave NaNs to these tests.
import turnpath { Curve, Horizon, Keyframe, Quat, Vec3 }
import vectors { vec3 }
import ./helpers

type TimePower = Int where -99 <= it <= 99
type PartPower = Int where -1074 <= it <= 1000

data ExtremeKey {
  time: TimePower,
  is_before_zero: Bool,
  parts: [(i8, PartPower); 4],
  is_stop: Bool,
  extra_turns: Int?,
}

type ExtremeKeys = List<ExtremeKey> where 1 <= it.size <= 6

fn ExtremeKey.key(self) -> Keyframe {
  var parts = [0.0; 4]
  for i, (digits, power) in @parts { parts[i] = F64(digits) * F64(power).exp2() }
  if parts[3] == 0.0 { parts[3] = 1.0 }

  Keyframe {
    time: 10.0.powi(@time) * if @is_before_zero { -1.0 } else { 1.0 },
    orientation: Quat { parts },
    is_stop: @is_stop,
    extra_turns: @extra_turns else 0,
    turn_axis: vec3(parts[1], parts[2], parts[3]),
  }
}

fn keys_of(drawn: [ExtremeKey]) -> List<Keyframe> {
  var keys = drawn.map(extreme => extreme.key()).sorted_by(key => key.time)
  keys.dedup_by(key => key.time)
  keys[0].extra_turns = 0
  keys
}

fn expect_finite_answers(curve: Curve, keys: [Keyframe], at: u8) {
  for index, key in keys {
    if key.is_stop { expect curve.at(key.time).angular_velocity == Vec3.zero() }

    earlier = keys[max(index - 1, 0)].time
    between = earlier + (key.time - earlier) * F64(at) / 255.0
    for time in [between, key.time.nextafter(earlier), key.time] {
      motion = curve.at(time)
      expect motion.angular_velocity.is_finite()
      expect motion.orientation.parts.sum(part => part * part).is_near(1.0, 1e-14)
    }
  }
}

test "extreme keys give finite answers, and exact rest at a stop" (drawn: ExtremeKeys, at: u8) {
  keys = keys_of(drawn)
  expect_finite_answers(Curve.new(keys), keys, at)
}

test "extreme keys give finite answers with an extreme horizon" (
  drawn: ExtremeKeys,
  directions: [ExtremeKey; 2],
  at: u8,
) {
  [up, side] = [directions[0].key().turn_axis else never, directions[1].key().turn_axis else never]
  horizon = Horizon(up, side)
  var keys = keys_of(drawn).map(key => Keyframe { ..key, turn_axis: up })
  keys.retain(key => is_accepted(Keyframe { ..key, extra_turns: 0 }, horizon))
  if keys.is_empty() { return }

  keys[0].extra_turns = 0
  expect_finite_answers(Curve.with_horizon(keys, horizon), keys, at)
}

fn is_accepted(key: Keyframe, horizon: Horizon) -> Bool {
  _ = Curve.with_horizon([key], horizon) catch :too_banked(_) { return false }
  true
}

test "with a horizon, any number of turns stays level and arrives at its key" {
  extra_turns = each(1_000_000_001, Int.max_value(), Int.min_value())
  to = Keyframe {
    time: 1.0,
    orientation: helpers.pose(50.0, 0.0, 20.0),
    extra_turns,
    is_stop: true,
  }

  curve = Curve.with_horizon([helpers.key(0.0, Quat.identity()), to], helpers.z_up())
  expect curve.orientation_at(each(1e-9, 0.3, 0.7)).to_euler(:zxy).1.abs() < 1e-15
  expect curve.at(1.0).angular_velocity == Vec3.zero()
  expect helpers.angle(curve.orientation_at(1.0), to.orientation) < 1e-14
}

test "a step whose square vanishes stays put beside a flick" {
  nudge = 0.1.powi(each(20, 60, 100, 155, 160, 162, 200, 320))
  gap = each(1e-99, 1.0, 1e99)
  curve = Curve.new([
    Keyframe { time: -gap, orientation: Quat.identity(), is_stop: each(false, true) },
    Keyframe { time: 0.0, orientation: Quat { parts: [nudge, 0.0, 0.0, 1.0] } },
    Keyframe { time: 1e-100, orientation: Quat { parts: [1.0, 1.0, 0.0, 1.0] } },
  ])

  motion = curve.at(-gap * each(1e-9, 0.3, 1.0))
  expect motion.orientation.to_rotation_vector().length() <= 4.0 * nudge + 1e-60
  expect motion.angular_velocity.is_finite()
}

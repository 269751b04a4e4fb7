// What a caller is told when keys or a horizon are refused.
import turnpath { Horizon, Keyframe, Quat, Vec3 }
import vectors { vec3 }
import ./helpers { built, key, z_up }

const first = key(0.0, Quat.identity())
const second = key(1.0, Quat.identity())

fn refusal_of(keys: [Keyframe], horizon: Horizon?) -> Text? {
  _ = built(keys, horizon) catch e { return "{e}" }
  none
}

fn horizon_refusal_of(up: Vec3, side: Vec3) -> Text? {
  _ = Horizon(up, side) catch e { return "{e}" }
  none
}

fn with_a_turn(plain: Keyframe, turn_axis: Vec3?) -> Keyframe {
  Keyframe { ..plain, extra_turns: 1, turn_axis }
}

test "a refusal says what's wrong with the keys, with a horizon or without" {
  horizon = each(none, some(z_up()))
  expect refusal_of([], horizon) == "there are no keys"
  expect refusal_of([first, first], horizon)
    == "key 1 isn't at least 1e-100 later than the one before"
  expect refusal_of([first, key(1.0, Quat { parts: [0.0; 4] })], horizon)
    == "key 1's quaternion is zero or isn't finite"
  expect refusal_of([with_a_turn(first, vec3(0.0, 0.0, 1.0)), second], horizon)
    == "key 0 has extra turns, but they belong on the key where a step ends"
  expect refusal_of([first, with_a_turn(second, Vec3.zero())], horizon)
    == "key 1's turn_axis is zero or isn't finite"
}

test "a refusal says why a turn has no way to go" {
  expect refusal_of([first, with_a_turn(second, none)], none)
    == "key 1 repeats an orientation, so its turns need a turn_axis"
  expect refusal_of([first, with_a_turn(second, none)], z_up())
    == "key 1 repeats a heading, so its turns need a turn_axis"
  expect refusal_of([first, with_a_turn(second, vec3(1.0, 0.0, 0.0))], z_up())
    == "key 1's turn_axis isn't the horizon's up or down"
}

test "a refusal says which of a horizon's directions is bad" {
  expect horizon_refusal_of(Vec3.zero(), vec3(0.0, 1.0, 0.0))
    == "the horizon's up is zero or isn't finite"
  expect horizon_refusal_of(vec3(0.0, 0.0, 1.0), Vec3.zero())
    == "the horizon's side axis is zero or isn't finite"
}

import math { pi, tau }
import turnpath { Curve, Keyframe, Quat, Vec3 }
import vectors { vec3 }
import ./helpers {
  DrawnKeys, about_x, about_z, angle, built, is_near, key, keys_of, pose, turn, unit, z_up,
}

fn spun(time: F64, orientation: Quat, extra_turns: Int, turn_axis: Vec3? = none) -> Keyframe {
  Keyframe { time, orientation, extra_turns, turn_axis }
}

test "extra turns go on round the step's own axis, and negative ones go the other way" {
  turns = each(1, 2, -1, -3)
  curve = Curve.new([key(0.0, about_z(0.0)), spun(2.0, about_z(-1.0), turns)])
  speed = -(1.0 + tau * F64(turns)) / 2.0
  time = each(0.0, 0.3, 1.0, 2.0)
  expect angle(curve.at(time).orientation, about_z(speed * time)) < 1e-13
  expect is_near(curve.at(time).angular_velocity, vec3(0.0, 0.0, speed))
}

test "a turntable comes back to where it began, about the axis that it's given" {
  axis = vec3(0.0, 0.0, each(1.0, 1e-200, 1e200))
  curve = Curve.new([key(0.0, about_x(1.0)), spun(4.0, about_x(1.0), 1, axis)])
  expect angle(curve.at(1.0).orientation, about_z(pi / 2.0).times(about_x(1.0))) < 1e-14
  expect is_near(curve.at(each(0.0, 2.0, 4.0)).angular_velocity, vec3(0.0, 0.0, pi / 2.0))
}

test "a body can tilt while it spins about another axis" {
  curve = Curve.new([key(0.0, about_x(0.0)), spun(1.0, about_x(0.8), 2, vec3(0.0, 0.0, 1.0))])
  time = each(0.2, 0.5, 0.9)
  expect angle(curve.at(time).orientation, about_z(2.0 * tau * time).times(about_x(0.8 * time)))
    < 1e-13
}

test "any number of turns arrives at its key" {
  turns = each(1_000_000_001, Int.max_value(), Int.min_value())
  curve =
    Curve.new([key(0.0, about_z(0.0)), spun(1.0, about_z(1.0), turns), key(2.0, about_x(1.0))])
  expect angle(curve.orientation_at(1.0), about_z(1.0)) < 1e-14
  expect curve.at(0.7).angular_velocity.is_finite()
  expect curve.orientation_at(0.7).parts.sum(part => part * part).is_near(1.0, 1e-14)
}

test "turns with no step or no axis to go by are refused" {
  start = key(0.0, about_z(0.0))
  expect Curve.new([spun(0.0, about_z(0.0), 1, vec3(0.0, 0.0, 1.0))]) fails :turns_on_first_key
  expect Curve.new([
    start,
    spun(1.0, about_z(each(0.0, tau, 9e-7, 0.999e-3)), 1),
  ]) fails :needs_turn_axis(1)

  axis = vec3(0.0, each(0.0, F64.nan(), F64.infinity()), 0.0)
  expect Curve.new([start, spun(1.0, about_z(1.0), 1, axis)]) fails :bad_turn_axis(1)
}

test "a step just large enough to have an axis takes turns about it" {
  curve = Curve.new([key(0.0, about_z(0.0)), spun(1.0, about_z(1.001e-3), 1)])
  expect is_near(curve.at(0.5).angular_velocity, vec3(0.0, 0.0, tau + 1.001e-3))
}

fn expect_no_way_to_turn(from: Quat, to: Quat) {
  keys = [key(0.0, from), spun(1.0, to, 1)]
  expect Curve.new(keys) fails :needs_turn_axis(1)
  expect Curve.with_horizon(keys, z_up()) fails :no_heading_change(1)
}

test "a turn between a view and itself to four places needs an axis" {
  (view, rounded) = (pose(40.0, 0.0, 25.0), Quat { parts: [-0.074, 0.2034, 0.3339, 0.9174] })
  expect_no_way_to_turn(view, view)
  expect_no_way_to_turn(view, rounded)

  keys = [key(0.0, view), spun(1.0, rounded, 1, vec3(0.0, 0.0, 1.0))]
  motion = built(keys, each(none, some(z_up()))).at(each(0.0, 0.3, 1.0))
  expect is_near(motion.angular_velocity, vec3(0.0, 0.0, tau), 2e-4)
}

fn written_to(places: Int, view: Quat) -> Quat {
  var rounded = view
  for edit part in rounded.parts {
    part = (part * 10.0.powi(places)).round() / 10.0.powi(places)
  }

  rounded
}

// The bank is at most 64 degrees. Much nearer to 90, rounding is a real change of heading.
test "no view's rounding ever directs a turn" (heading: i8, bank: i8, pitch: i8) {
  view = pose(F64(heading) * 1.4, F64(bank) / 2.0, F64(pitch) * 1.4)
  expect_no_way_to_turn(written_to(each(4, 7, 15), view), written_to(each(4..=6), view))
}

test "a tenth of a degree can direct a turn, but a twentieth can't" {
  (start, sign, horizon) = (key(0.0, Quat.identity()), each(1.0, -1.0), each(none, some(z_up())))
  expect_no_way_to_turn(start.orientation, pose(0.05 * sign, 0.0, 0.0))
  expect built([start, key(1.0, pose(0.05 * sign, 0.0, 0.0))], horizon) succeeds

  curve = built([start, spun(1.0, pose(0.1 * sign, 0.0, 0.0), 1)], horizon)
  expect is_near(curve.at(0.5).angular_velocity, vec3(0.0, 0.0, 360.1.to_radians() * sign))
}

test "an axis with no turns means nothing, even a bad one" {
  axis = vec3(each(0.0, 1.0, F64.nan()), 0.0, 0.0)
  curve = Curve.new([key(0.0, about_z(0.0)), spun(1.0, about_z(1.0), 0, axis)])
  expect is_near(curve.at(0.5).angular_velocity, vec3(0.0, 0.0, 1.0))
}

// Returns the shorter turn of a step. Near half a turn both ways count as that, and extra turns
// have to follow the one that's taken without them, which half_turns.tests checks.
fn arc_of(from: Keyframe, to: Keyframe) -> Vec3 {
  arc = turn(unit(from.orientation), unit(to.orientation))
  if arc.length() < pi - 1e-9 - 1e-14 { return arc }
  plain = Curve.new([key(0.0, from.orientation), key(1.0, to.orientation)])
  arc * if plain.at(0.5).angular_velocity.dot(arc) > 0.0 { 1.0 } else { -1.0 }
}

// This follows a pointer that's at right angles to the axis, and adds up how far round it goes. A
// step that tilts while it spins can tip the pointer over, so the next test counts those.
test "a step makes as many turns as it asks for, whatever its neighbors do" (drawn: DrawnKeys) {
  keys = keys_of(drawn)
  curve = Curve.new(keys)
  for index in 1..keys.size {
    (from, to) = (keys[index - 1], keys[index])
    arc = arc_of(from, to)
    is_tilting = to.turn_axis is not none and arc.length() > 1e-9
    if to.extra_turns == 0 or is_tilting { continue }

    axis = (to.turn_axis else arc).normalize_or_zero()
    first = axis.unit_perpendicular() else panic("the step has no axis")
    in_body = unit(from.orientation).inverse().rotate(first)
    var pointer = first, swept = 0.0
    for tick in 1..=64 {
      time = from.time + (to.time - from.time) * F64(tick) / 64.0
      turned = curve.orientation_at(time).rotate(in_body)
      next = turned - axis * turned.dot(axis)
      swept += pointer.cross(next).dot(axis).atan2(pointer.dot(next))
      pointer = next
    }

    expect swept.is_near(arc.length() + tau * F64(to.extra_turns), 1e-8)
  }
}

test "every step goes the whole route that it asks for, even if it tilts" (drawn: DrawnKeys) {
  keys = keys_of(drawn)
  curve = Curve.new(keys)
  for index in 1..keys.size { expect follows_route(curve, keys[index - 1], keys[index]) }
}

test "a route with a turn more or less, or the other way round, isn't followed" {
  (tilt, axis) = (about_x(each(0.0, 0.8, pi)), vec3(each(0.0, 1.0, -9.0), 0.0, 1.0))
  (from, turns) = (key(0.0, Quat.identity()), each(-2, -1, 1, 3))
  curve = Curve.new([from, spun(1.0, tilt, turns, axis)])
  expect follows_route(curve, from, spun(1.0, tilt, turns, axis))
  expect not follows_route(curve, from, spun(1.0, tilt, each(turns - 1, turns + 1, -turns), axis))
}

// Returns points along the plain route of a step, which has no neighbors to lean toward. They're at
// most 0.2 radians apart.
fn route_of(from: Keyframe, to: Keyframe) -> List<Quat> {
  arc = arc_of(from, to)
  spin = (to.turn_axis else arc).normalize_or_zero() * (tau * F64(to.extra_turns))
  last = 16 + 32 * to.extra_turns.abs()
  List.filled_by(last + 1, point => {
    fraction = F64(point) / F64(last)
    tilted = Quat.from_rotation_vector(arc * fraction).times(unit(from.orientation))
    Quat.from_rotation_vector(spin * fraction).times(tilted)
  })
}

// A marker slides along the route, a point at a time, to stay near the curve. It can't skip a turn,
// so it only stays near and reaches the end if the curve makes each of them, and no more.
fn follows_route(curve: Curve, from: Keyframe, to: Keyframe) -> Bool {
  route = route_of(from, to)
  var marker = 0
  for tick in 1..=route.size {
    here = curve.orientation_at(from.time + (to.time - from.time) * F64(tick) / F64(route.size))
    while route.get(marker + 1) is some(next)
        and angle(next, here) <= angle(route[marker], here) + 1e-14 {
      marker += 1
    }

    // The curve may lean 45 degrees, and may be halfway between two points.
    if not (angle(route[marker], here) <= pi / 4.0 + 0.1) { return false }
  }

  marker == route.size - 1
}

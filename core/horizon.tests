import vectors { vec3 }
import /tests/helpers { pose, z_up }

// The changes are in degrees, as poses are.
fn expect_change(from: Quat, to: Quat, heading: F64, bank: F64, pitch: F64) {
  change = z_up().change_between(from, to)
  expect change.heading.to_degrees().is_near(heading, 1e-10)
  expect change.bank.to_degrees().is_near(bank, 1e-10)
  expect change.pitch.to_degrees().is_near(pitch, 1e-10)
}

test "a direction may have any length" {
  size = each(5e-324, 1e-200, 0.1, 5.0, F64.max_value())
  expect Horizon(vec3(0.0, 0.0, size), vec3(0.0, -size, 0.0))
    == Horizon { up: vec3(0.0, 0.0, 1.0), side: vec3(0.0, -1.0, 0.0) }
}

test "a direction that's zero or isn't finite is refused" {
  var parts = [each(0.0, 1.0); 3]
  parts[each(0..3)] = each(F64.nan(), F64.infinity(), -F64.infinity())
  (bad, good) = (each(Vec3.zero(), vec3(parts[0], parts[1], parts[2])), vec3(0.0, 1.0, 0.0))
  expect Horizon(bad, good) fails :bad_up
  expect Horizon(good, bad) fails :bad_side
}

test "heading and pitch each change the shorter way, even over the top" {
  expect_change(pose(0.0, 0.0, 0.0), pose(170.0, 0.0, 160.0), 170.0, 0.0, 160.0)
  expect_change(pose(170.0, 5.0, 80.0), pose(-170.0, -10.0, 100.0), 20.0, -15.0, 20.0)
  expect_change(pose(10.0, 0.0, -90.0), pose(-20.0, 0.0, 100.0), -30.0, 0.0, -170.0)
}

test "half a turn is positive, whatever rounding makes of it" (heading: i8, pitch: i8) {
  (h, p, half) = (F64(heading) * 3.0, F64(pitch) * 3.0, each(180.0, -180.0))
  b = each(0.0, 30.0, -89.0)
  expect_change(pose(h, b, p), pose(h + half, b, p), 180.0, 0.0, 0.0)
  expect_change(pose(h, b, p), pose(h, b, p + half), 0.0, 0.0, 180.0)
  expect_change(pose(h, b, p), pose(h + half, -b, p + half), 180.0, -2.0 * b, 180.0)
}

test "just over 1e-9 radians under half a turn still goes the shorter way" {
  nearly = -180.0 + 1.001e-9.to_degrees()
  expect_change(pose(0.0, 0.0, 0.0), pose(nearly, 0.0, nearly), nearly, 0.0, nearly)
}

test "the larger change goes its other way, if the two would go the longer way round" {
  start = pose(0.0, 80.0, 0.0)
  expect_change(start, pose(170.0, 80.0, 160.0), -190.0, 0.0, 160.0)
  expect_change(start, pose(-160.0, 80.0, -170.0), -160.0, 0.0, 190.0)
  expect_change(start, pose(180.0, 80.0, 1.0), -180.0, 0.0, 1.0)

  // These two work against each other, and so go the shorter way round as they are.
  expect_change(start, pose(170.0, 80.0, -160.0), 170.0, 0.0, -160.0)
}

test "of two equal changes, heading goes its other way" (heading: i8, pitch: i8) {
  (h, b, p) = (F64(heading) * 3.0, each(60.0, 89.0), F64(pitch) * 3.0)
  change = each(120.0, 170.0, 180.0)
  expect_change(pose(h, b, p), pose(h + change, b, p + change), change - 360.0, 0.0, change)
}

test "the same orientation changes by exactly nothing" (drawn: [i8; 3]) {
  held = pose(F64(drawn[0]), F64(drawn[1]) / 2.0, F64(drawn[2]))
  expect Horizon(vec3(1.0, 2.0, 3.0), vec3(3.0, -1.0, 2.0)).change_between(held, held)
    == Angles { heading: 0.0, bank: 0.0, pitch: 0.0 }
}

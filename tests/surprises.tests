// Answers that follow from the rules, but would surprise a user, as README.md warns. Angles are in
// degrees.
import turnpath { Curve, Keyframe, Quat }
import vectors { vec3 }
import /test/support/recordings { record, thin }
import ./helpers { about_x, angle, built, in_degrees, is_near, key, pose, z_up }

fn swing(count: Size) -> List<Keyframe> {
  record(count, 100.0, (_, time) => pose(60.0 * (0.7 * time).sin(), 0.0, 0.0))
}

fn worst_degrees(curve: Curve, samples: [Keyframe]) -> F64 {
  errors = samples.map(sample => angle(curve.orientation_at(sample.time), sample.orientation))
  (errors.max() else never).to_degrees()
}

test "a dropout of more than half a turn plays backward" {
  spin = record(501, 100.0, (frame, _) => pose(2.0 * F64(frame), 0.0, 0.0))
  curve = built(spin[..=200] + spin[300..], each(none, some(z_up())))
  (time, speed) = each((2.0, 0.0), (2.5, -240.0), (3.0, 0.0))
  expect is_near(in_degrees(curve.at(time).angular_velocity), vec3(0.0, 0.0, speed), 1e-6)
}

test "an extra turn of -1 sends a dropout of more than half a turn forward" {
  var spin = record(501, 100.0, (frame, _) => pose(2.0 * F64(frame), 0.0, 0.0))
  spin[300].extra_turns = -1
  curve = built(spin[..=200] + spin[300..], each(none, some(z_up())))
  velocity = curve.at(each(2.0, 2.5, 3.0)).angular_velocity
  expect is_near(in_degrees(velocity), vec3(0.0, 0.0, 200.0), 1e-6)
}

test "across a dropout, the thinned curve can be far from the full one, unless it's filled first" {
  whole = swing(4301)
  full = Curve.new(whole[..=800] + whole[3800..])
  filled = whole.map(sample => key(sample.time, full.orientation_at(sample.time)))
  max_angle = 0.1.to_radians()

  as_recorded = Curve.new(turnpath.thin(whole[..=800] + whole[3800..], max_angle))
  expect worst_degrees(as_recorded, filled).is_near(11.7, 0.05)
  expect worst_degrees(Curve.new(turnpath.thin(filled, max_angle)), filled) <= 0.1
}

test "repeated frames make a steady pan stutter" {
  samples = record(120, 60.0, (frame, _) => pose(F64(frame / 2), 0.0, 0.0))
  curve = built(samples, each(none, some(z_up())))
  (frame, speed) = each((60.5, 0.0), (61.5, 90.0))
  expect is_near(in_degrees(curve.at(frame / 60.0).angular_velocity), vec3(0.0, 0.0, speed), 1e-6)
}

test "a gap of a whole number of frames needs a little slack" {
  still = record(1001, 10.0, (_, _) => Quat.identity())
  (max_gap, count) = each((0.2, 749), (0.2001, 501))
  expect thin(still, 0.1.to_radians(), each(none, some(z_up())), max_gap).size == count
}

test "thinning the thinned keys doesn't keep the angle to the recording" {
  horizon = each(none, some(z_up()))
  once = thin(swing(6001), 0.5.to_radians(), horizon)
  twice = thin(once, 0.5.to_radians(), horizon)
  expect once.size == 73 and twice.size == 59
  expect 1.2 < worst_degrees(built(twice, horizon), swing(6001)) < 1.3
}

test "with a horizon, a roll past 90 degrees between two keys swings the aim" {
  keys = [key(0.0, about_x(60.0.to_radians())), key(1.0, about_x(120.0.to_radians()))]
  (horizon, degrees) = each((none, 0.0), (some(z_up()), 30.0))
  ahead = vec3(1.0, 0.0, 0.0)
  aim = built(keys, horizon).orientation_at(0.5).rotate(ahead)
  expect aim.cross(ahead).length().atan2(aim.dot(ahead)).to_degrees().is_near(degrees, 1e-6)
}

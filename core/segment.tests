import vectors { vec3 }
import ./interval { Interval }

// Tenths, from -12.8 to 12.7 on each axis.
fn vector_of(tenths: [i8; 3]) -> Vec3 {
  vec3(F64(tenths[0]), F64(tenths[1]), F64(tenths[2])) / 10.0
}

test "a segment meets both keys at the velocities that it's given" (tenths: [[i8; 3]; 4]) {
  (start, arc) = (Quat.from_rotation_vector(vector_of(tenths[0])), vector_of(tenths[1]))
  (start_velocity, end_velocity) = (vector_of(tenths[2]), vector_of(tenths[3]))
  step = Step { interval: Interval.between(3.0, 3.5), arc }
  segment = Segment(start, step, start_velocity, end_velocity)

  expect segment.orientation_at(3.0) == start
  end = Quat.from_rotation_vector(arc).times(start)
  expect rotation.angle_between(segment.orientation_at(3.5), end) < 1e-14
  expect (segment.velocity_at(3.0) - start_velocity).length() < 1e-13
  expect (segment.velocity_at(3.5) - end_velocity).length() < 1e-13
}

test "a segment's velocity is the rate at which its orientation changes" (
  tenths: [[i8; 3]; 3],
  at: u8,
) {
  arc = vector_of(tenths[0])
  (start_velocity, end_velocity) = (vector_of(tenths[1]), vector_of(tenths[2]))
  step = Step { interval: Interval.between(0.0, 2.0), arc }
  segment = Segment(Quat.identity(), step, start_velocity, end_velocity)
  time = F64(at) / 128.0

  change = segment.orientation_at(time + 1e-6).times(segment.orientation_at(time - 1e-6).inverse())
  expect (segment.velocity_at(time) - change.to_rotation_vector() / 2e-6).length() < 1e-6
}

test "at the step's own velocity, it's plain spherical interpolation" {
  step = Step { interval: Interval.between(0.0, 4.0), arc: vec3(1.0, -2.0, 0.5) }
  segment = Segment(Quat.identity(), step, step.mean_velocity(), step.mean_velocity())
  time = F64(each(0..=4))
  expected = Quat.identity().slerp(Quat.from_rotation_vector(step.arc), time / 4.0)
  expect rotation.angle_between(segment.orientation_at(time), expected) < 1e-14
}

import vectors { vec3 }
import ./interval { Interval }

fn about_z(angle: F64, duration: F64) -> Step {
  Step { interval: Interval { start: 0.0, duration }, arc: vec3(0.0, 0.0, angle) }
}

test "steady acceleration gets its exact velocity at uneven times" {
  // The angle is time squared, at the times 0.5, 1 and 1.25.
  expect between(about_z(0.75, 0.5), about_z(0.5625, 0.25)).z.is_near(2.0, 1e-15)
}

test "a flick doesn't set the pace of the slow step beside it" {
  expect between(about_z(1.0, 0.001), about_z(1.0, 10.0)).z.is_near(0.3, 1e-15)
}

test "the curve is at rest where it turns straight back, and beside a pause" {
  expect between(about_z(1.0, 0.5), about_z(each(-2.0, 0.0), 3.0)).length() < 1e-15
}

test "an end makes up for a slow or fast neighbor" {
  step = about_z(2.0, 1.0)
  expect at_end(step, Vec3.zero()).z == 3.0
  expect at_end(step, step.mean_velocity()).z == 2.0
  expect at_end(step, vec3(0.0, 0.0, 6.0)).z == 0.0
}

data Drawn { arc: [i8; 3], log_duration: i8 }

fn Drawn.step(self) -> Step {
  arc = vec3(F64(@arc[0]), F64(@arc[1]), F64(@arc[2])) / 10.0
  Step { interval: Interval { start: 0.0, duration: (F64(@log_duration) / 2.0).exp2() }, arc }
}

test "a key's velocity suits both of its steps" (before: Drawn, after: Drawn) {
  velocity = between(before.step(), after.step())
  for step in [before.step(), after.step()] {
    for at_key in [velocity, at_end(step, velocity)] {
      expect -1e-12 <= step.share_of(at_key * step.duration()) <= 3.0 + 1e-12
      expect sideways_turn(at_key, step) <= pi + 1e-12
    }
  }
}

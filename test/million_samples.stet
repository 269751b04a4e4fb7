// Thins a million samples, which is nearly three hours at 100 a second, and plays them back.
import turnpath { Curve, Horizon, MaxGap, Quat }
import vectors { vec3 }
import ./support/recordings { record, thin }

const sample_count = 1_000_000
const max_angle = 0.001

fn wave(frame: Int) -> Quat {
  time = F64(frame) / 100.0
  Quat.from_euler(:zxy, (1.3 * time).sin(), 0.6 * (2.1 * time).cos(), 0.2 * time)
}

// No sample can go, and the worst is always at one end, which makes a naive search quadratic.
fn zigzag(frame: Int) -> Quat {
  Quat.from_rotation_vector(vec3(0.0, 0.0, if frame % 2 == 0 { 0.01 } else { -0.01 }))
}

fn slow_pan(frame: Int) -> Quat {
  Quat.from_rotation_vector(vec3(0.0, 0.0, F64(frame) / F64(sample_count)))
}

fn repeating_shake(frame: Int) -> Quat {
  readings = [2.0, 1.0, 1.0, 5.0, 3.0, 1.0, 10.0, 8.0, 14.0]
  Quat.from_rotation_vector(vec3(0.0, 0.0, readings[frame % 9] * max_angle / 8.5))
}

fn check(
  name: Str,
  most_keys: Int,
  horizon: Horizon?,
  motion: fn(Int) -> Quat,
  max_gap: MaxGap = F64.infinity(),
) {
  samples = record(sample_count, 100.0, (frame, _) => motion(frame))
  started = Clock.monotonic()
  keys = thin(samples, max_angle, horizon, max_gap)
  thinned = Clock.monotonic()
  if keys.size > most_keys { panic("too many keys were kept") }
  for i in 1..keys.size {
    if keys[i].time - keys[i - 1].time > max_gap { panic("a gap is too long") }
  }

  curve = if horizon is some(level) { Curve.with_horizon(keys, level) } else { Curve.new(keys) }
  built = Clock.monotonic()
  for sample in samples {
    miss = curve.at(sample.time).orientation.times(sample.orientation.inverse())
    if not (miss.to_rotation_vector().length() <= max_angle + 1e-14) {
      panic("a sample was missed")
    }
  }

  played = Clock.monotonic()
  Console.print("{name}: thinned to {keys.size} keys in {thinned - started}")
  Console.print("{name}: built in {built - thinned}, and played back in {played - built}")
}

fn main() {
  check("wave", sample_count / 10, none, wave)
  check("zigzag", sample_count, none, zigzag)

  horizon = Horizon(vec3(0.0, 0.0, 1.0), vec3(0.0, 1.0, 0.0))
  check("wave with a horizon", sample_count / 10, horizon, wave)
  check("zigzag with a horizon", sample_count, horizon, zigzag)

  check("wave with a short gap", sample_count / 5, none, wave, 0.105)
  check("wave with a long gap", sample_count / 10, none, wave, 3000.0)
  check("pan with a short gap", sample_count / 2 + 1, horizon, slow_pan, 0.025)
  check("pan with a long gap", 5, horizon, slow_pan, 3000.0)

  check("shake", 20, none, repeating_shake)
  check("shake with a gap", 700, horizon, repeating_shake, 30.0)
}

// Checks that shakes which repeat thin about as fast as a smooth recording of the same size. That
// one sets the limit, so that the machine's speed doesn't matter.
import random
import turnpath { Horizon, Keyframe, MaxGap, Quat, Vec3 }
import vectors { vec3 }

// At this size, a search that's quadratic is hundreds of times slower.
const sample_count = 62_500
const max_slowdown = 25

// A loop of rotation vectors, and the angle to thin it at. All are in hundredths of a degree.
data Shake { readings: List<Vec3>, max_angle: F64 }

fn about_z(headings: [Int], max_angle: F64) -> Shake {
  Shake { readings: headings.map(heading => vec3(0.0, 0.0, F64(heading))), max_angle }
}

fn time_to_thin(shake: Shake, count: Size, horizon: Horizon?, max_gap: MaxGap) -> Duration {
  hundredth = 0.01.to_radians()
  samples = List.filled_by(count, frame => {
    reading = shake.readings[frame % shake.readings.size] * hundredth
    Keyframe { time: F64(frame) / 100.0, orientation: Quat.from_rotation_vector(reading) }
  })

  started = Clock.monotonic()
  _ = if horizon is some(level) {
    turnpath.thin_with_horizon(samples, shake.max_angle * hundredth, level, max_gap)
  } else {
    turnpath.thin(samples, shake.max_angle * hundredth, max_gap)
  }

  Clock.monotonic() - started
}

// Draws a loop on one to three axes, with an angle that only some of its readings keep the rest in.
fn draw(edit rng: random.Rng) -> Shake {
  axes = 1 + rng.below(3)
  readings = List.filled_by(6 + rng.below(10), _ => {
    parts = List.filled_by(3, axis => if axis < axes { F64(rng.below(16)) } else { 0.0 })
    vec3(parts[2], parts[1], parts[0])
  })

  reaches = readings.map(one => readings.map(other => (other - one).length()).max() else never)
  least = reaches.min() else never
  Shake { readings, max_angle: least * if rng.chance(0.3) { 1.0 } else { 1.0 + 0.2 * rng.float() } }
}

// Only about one loop in a thousand is awkward, so this tries many briefly, and keeps the slowest.
fn slowest_drawn(horizon: Horizon?) -> List<Shake> {
  var rng = random.new(1)
  timed = List.filled_by(2000, _ => {
    shake = draw(edit rng)
    (time_to_thin(shake, 1500, horizon, F64.infinity()), shake)
  })

  timed.sorted_by(((took, _)) => took).last_items(4).map(((_, shake)) => shake)
}

fn check(shakes: [Shake], horizon: Horizon?) {
  wave = List.filled_by(sample_count, frame => {
    vec3((0.013 * F64(frame)).sin(), 0.6 * (0.021 * F64(frame)).cos(), 0.0) * 5000.0
  })

  usual =
    time_to_thin(Shake { readings: wave, max_angle: 50.0 }, wave.size, horizon, F64.infinity())
  for shake in shakes {
    for max_gap in [F64.infinity(), 30.0, 600.0] {
      took = time_to_thin(shake, sample_count, horizon, max_gap)
      Console.print("a loop of {shake.readings.size} took {took}, and a smooth recording {usual}")
      if took > usual * max_slowdown { panic("a repeating shake was slow to thin") }
    }
  }
}

fn main() {
  reported = [
    about_z([2, 1, 1, 5, 3, 1, 10, 8, 14], 8.5),
    about_z([0, 6, 5, 4, 15, 6, 10, 15, 12, 14, 11], 9.5),
  ]

  for horizon in [none, some(Horizon(vec3(0.0, 0.0, 1.0), vec3(0.0, 1.0, 0.0)))] {
    check(slowest_drawn(horizon) + reported, horizon)
  }
}

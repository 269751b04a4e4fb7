// Checks that shakes which repeat thin about as fast as a smooth recording of the same size. That
// one sets the limit, so that the machine's speed doesn't matter.
import random
import turnpath { Horizon, Keyframe, Quat, Vec3 }
import vectors { vec3 }
import ./support/recordings { record, time_to_thin }

// At this size, a search that's quadratic is hundreds of times slower.
const sample_count = 62_500
const max_slowdown = 25

const hundredth = 0.01.to_radians()

// A loop of rotation vectors, the angle to thin it at, and how far the camera pans in each frame.
// All are in hundredths of a degree.
data Shake { readings: List<Vec3>, max_angle: F64, pan: F64 = 0.0 }

fn about_z(headings: [Int], max_angle: F64) -> Shake {
  Shake { readings: headings.map(heading => vec3(0.0, 0.0, F64(heading))), max_angle }
}

fn Shake.samples(self, count: Size) -> List<Keyframe> {
  record(count, 100.0, (frame, _) => {
    reading = @readings[frame % @readings.size] * hundredth
    panned = Quat.from_rotation_vector(vec3(0.0, 0.0, @pan * hundredth * F64(frame)))
    panned.times(Quat.from_rotation_vector(reading))
  })
}

fn Shake.radians(self) -> F64 { @max_angle * hundredth }

// Draws a loop on one to three axes, with an angle that only some of its readings keep the rest in.
fn draw(edit rng: random.Rng) -> Shake {
  axes = 1 + rng.below(3)
  readings = List.filled_by(3 + rng.below(if rng.chance(0.1) { 60 } else { 13 }), _ => {
    parts = List.filled_by(3, axis => if axis < axes { F64(rng.below(16)) } else { 0.0 })
    vec3(parts[2], parts[1], parts[0])
  })

  max_angle = least_reach(readings) * if rng.chance(0.3) { 1.0 } else { 1.0 + 0.2 * rng.float() }
  Shake { readings, max_angle, pan: if rng.chance(0.25) { rng.float().powi(4) } else { 0.0 } }
}

// Returns the least angle within which one of the readings has all the others.
fn least_reach(readings: [Vec3]) -> F64 {
  reaches = readings.map(one => readings.map(other => (other - one).length()).max() else never)
  reaches.min() else never
}

// Many of this one's spans miss at a single sample, which is at the same place in every cycle.
fn long_loop_on_a_pan() -> Shake {
  headings = [
    3, 9, 14, 5, 8, 10, 11, 8, 14, 6, 1, 1, 4, 7, 6, 7, 8, 10, 15, 12, 8, 6, 11, 10, 8, 1, 14, 9, 8,
    13, 0, 11, 2, 0, 14, 9, 6, 9, 3, 14, 4, 10, 9,
  ]

  pitches = [
    0, 1, 6, 3, 7, 1, 3, 4, 11, 3, 13, 13, 13, 5, 3, 2, 4, 6, 4, 9, 2, 3, 14, 9, 0, 7, 13, 1, 5, 8,
    3, 6, 10, 0, 4, 4, 5, 3, 15, 4, 12, 6, 0,
  ]

  readings = List.filled_by(headings.size, i => vec3(0.0, F64(pitches[i]), F64(headings[i])))
  Shake { readings, max_angle: least_reach(readings), pan: 0.06592723217135374 }
}

// Only about one loop in a thousand is awkward, so this tries many briefly, and keeps the slowest.
fn slowest_drawn(horizon: Horizon?) -> List<Shake> {
  var rng = random.new(1)
  timed = List.filled_by(2000, _ => {
    shake = draw(edit rng)
    (time_to_thin(shake.samples(1500), shake.radians(), horizon), shake)
  })

  timed.sorted_by(((took, _)) => took).last_items(4).map(((_, shake)) => shake)
}

fn check(shakes: [Shake], horizon: Horizon?) {
  wave = List.filled_by(sample_count, frame => {
    vec3((0.013 * F64(frame)).sin(), 0.6 * (0.021 * F64(frame)).cos(), 0.0) * 5000.0
  })

  smooth = Shake { readings: wave, max_angle: 50.0 }
  usual = time_to_thin(smooth.samples(sample_count), smooth.radians(), horizon)
  for shake in shakes {
    for max_gap in [F64.infinity(), 30.0, 600.0] {
      took = time_to_thin(shake.samples(sample_count), shake.radians(), horizon, max_gap)
      Console.print("a loop of {shake.readings.size} took {took}, and a smooth recording {usual}")
      if took > usual * max_slowdown { panic("a repeating shake was slow to thin") }
    }
  }
}

fn main() {
  known = [
    about_z([2, 1, 1, 5, 3, 1, 10, 8, 14], 8.5),
    about_z([0, 6, 5, 4, 15, 6, 10, 15, 12, 14, 11], 9.5),
    long_loop_on_a_pan(),
  ]

  for horizon in [none, some(Horizon(vec3(0.0, 0.0, 1.0), vec3(0.0, 1.0, 0.0)))] {
    check(slowest_drawn(horizon) + known, horizon)
  }
}

// Checks that awkward recordings thin about as fast as a smooth one of the same size. That one sets
// the limit, so that the machine's speed doesn't matter.
import random
import turnpath { Horizon, Keyframe, MaxAngle, MaxGap, Quat, Vec3 }
import vectors { vec3 }

// At this size, a search that's quadratic is about a hundred times slower.
const sample_count = 200_000
const max_slowdown = 15

// The motion gives each frame's rotation vector.
fn record(motion: fn(Int) -> Vec3) -> List<Keyframe> {
  List.filled_by(sample_count, frame => {
    Keyframe { time: F64(frame) / 100.0, orientation: Quat.from_rotation_vector(motion(frame)) }
  })
}

fn wave() -> List<Keyframe> {
  record(frame => vec3((0.013 * F64(frame)).sin(), 0.6 * (0.021 * F64(frame)).cos(), 0.0))
}

// A sensor settles, rests with its last digit flickering, and is then moved.
fn flicker() -> List<Keyframe> {
  var rng = random.new(1)
  record(frame => {
    if frame == 0 { return vec3(0.0, 0.0, 0.005) }
    if frame == sample_count - 1 { return vec3(0.0, 0.0, 1.0) }
    vec3(0.0, 0.0, if rng.chance(0.1) { 0.01 } else { 0.0 })
  })
}

// Draws a rest whose readings are just over the angle apart. Nearly every span between two of them
// misses, so the search first keeps a great many. But a span from one of the few samples in between
// fits, so they can be dropped again, though only in order, going outward from that sample.
fn borderline_rest(seed: Int, max_angle: F64) -> List<Keyframe> {
  var rng = random.new(u64(seed))
  axis = vec3(rng.normal(), rng.normal(), rng.normal()).normalize_or_zero()
  digit = axis * (max_angle + 1e-14)
  rate = 0.03 + 0.3 * rng.float()
  last = sample_count - 1
  in_between: List<Int> = match seed % 4 {
    0 => [0]
    1 => [last]
    2 => [rng.below(sample_count)]
    else => [0, rng.below(sample_count), last]
  }

  jolt = if seed % 4 == 1 { 0 } else { last - 1 }
  var samples = record(frame => {
    if in_between.has(frame) { return digit / 2.0 }
    if frame == jolt { return axis }
    if rng.chance(rate) { digit } else { Vec3.zero() }
  })

  for frame in in_between { samples[frame].is_stop = true }
  samples
}

fn time_to_thin(
  samples: [Keyframe],
  max_angle: MaxAngle,
  horizon: Horizon?,
  max_gap: MaxGap,
) -> Duration {
  started = Clock.monotonic()
  keys = if horizon is some(level) {
    turnpath.thin_with_horizon(samples, max_angle, level, max_gap)
  } else {
    turnpath.thin(samples, max_angle, max_gap)
  }

  took = Clock.monotonic() - started
  Console.print("thinned to {keys.size} keys in {took}")
  took
}

fn check(horizon: Horizon?, max_gap: MaxGap = F64.infinity()) {
  limit = time_to_thin(wave(), 0.01, horizon, F64.infinity()) * max_slowdown
  if time_to_thin(flicker(), 0.01, horizon, max_gap) > limit {
    panic("a flickering sensor was slow to thin")
  }

  for seed in 0..12 {
    max_angle = 0.1.powi(1 + seed % 3)
    if time_to_thin(borderline_rest(seed, max_angle), max_angle, horizon, max_gap) > limit {
      panic("a drawn recording was slow to thin")
    }
  }
}

fn main() {
  check(none)
  check(Horizon(vec3(0.0, 0.0, 1.0), vec3(0.0, 1.0, 0.0)))

  // These gaps span 50 samples, and a third of the recording.
  check(none, 0.5)
  check(none, 700.0)
}

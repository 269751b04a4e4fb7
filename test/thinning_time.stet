// Checks that awkward recordings thin about as fast as a smooth one of the same size. That one sets
// the limit, so that the machine's speed doesn't matter.
import random
import turnpath { Horizon, Keyframe, MaxGap, Quat, Vec3 }
import vectors { vec3 }
import ./support/recordings { record, time_to_thin }

// At this size, a search that's quadratic is about a hundred times slower.
const sample_count = 200_000
const max_slowdown = 15

fn about_z(angle: F64) -> Quat { Quat.from_rotation_vector(vec3(0.0, 0.0, angle)) }

fn wave() -> List<Keyframe> {
  record(sample_count, 100.0, (frame, _) => {
    Quat.from_rotation_vector(
      vec3((0.013 * F64(frame)).sin(), 0.6 * (0.021 * F64(frame)).cos(), 0.0)
    )
  })
}

// A sensor settles, rests with its last digit flickering, and is then moved.
fn flicker() -> List<Keyframe> {
  var rng = random.new(1)
  record(sample_count, 100.0, (frame, _) => {
    if frame == 0 { return about_z(0.005) }
    if frame == sample_count - 1 { return about_z(1.0) }
    about_z(if rng.chance(0.1) { 0.01 } else { 0.0 })
  })
}

// Draws a rest whose readings are just over the angle apart. Nearly every span between two of them
// misses, so the search first keeps a great many. But a span from one of the few samples in between
// fits, so they can be dropped again, though only in order, going outward from that sample.
fn borderline_rest(seed: Int, max_angle: F64) -> List<Keyframe> {
  var rng = random.new(u64(seed))
  axis = vec3(rng.normal(), rng.normal(), rng.normal()).normalize_or_zero()
  digit = axis * (max_angle + 1e-14)
  rate = 0.03 + 0.3 * rng.float()
  last = sample_count - 1
  in_between: List<Int> = match seed % 4 {
    0 => [0]
    1 => [last]
    2 => [rng.below(sample_count)]
    else => [0, rng.below(sample_count), last]
  }

  jolt = if seed % 4 == 1 { 0 } else { last - 1 }
  var samples = record(sample_count, 100.0, (frame, _) => {
    if in_between.has(frame) { return Quat.from_rotation_vector(digit / 2.0) }
    if frame == jolt { return Quat.from_rotation_vector(axis) }
    Quat.from_rotation_vector(if rng.chance(rate) { digit } else { Vec3.zero() })
  })

  for frame in in_between { samples[frame].is_stop = true }
  samples
}

fn check(horizon: Horizon?, max_gap: MaxGap? = none) {
  usual = time_to_thin(wave(), 0.01, horizon)
  compare("a flickering sensor", time_to_thin(flicker(), 0.01, horizon, max_gap), usual)
  for seed in 0..12 {
    max_angle = 0.1.powi(1 + seed % 3)
    took = time_to_thin(borderline_rest(seed, max_angle), max_angle, horizon, max_gap)
    compare("drawn recording {seed}", took, usual)
  }
}

fn compare(name: Str, took: Duration, usual: Duration) {
  Console.print("{name} took {took}, and a smooth recording {usual}")
  if took > usual * max_slowdown { panic("an awkward recording was slow to thin") }
}

fn main() {
  check(none)
  check(Horizon(vec3(0.0, 0.0, 1.0), vec3(0.0, 1.0, 0.0)))

  // These gaps span 50 samples, and a third of the recording.
  check(none, 0.5)
  check(none, 700.0)
}

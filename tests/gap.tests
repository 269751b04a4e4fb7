// Thinning with a longest gap.
import math { tau }
import random
import turnpath { Keyframe, MaxGap, Quat, Vec3 }
import /test/support/recordings { record }
import ./helpers { DrawnKeys, about_z, direction, key, pose, z_up }
import ./moves { Rig, Shots }
import ./thinning_checks { soundly_thinned, thinned, thinned_within_limits }

const tenth_of_a_degree = 0.1.to_radians()

// A test that calls this runs with and without a horizon.
fn kept_with_gap(samples: [Keyframe], max_gap: F64) -> List<Int> {
  thinned(samples, tenth_of_a_degree, each(none, some(z_up())), max_gap)
}

fn still() -> List<Keyframe> { record(81, 8.0, (_, _) => pose(30.0, 0.0, 10.0)) }

// It turns by 10 degrees a second.
fn pan_at(times: [F64]) -> List<Keyframe> {
  times.map(time => key(time, about_z((10.0 * time).to_radians())))
}

fn are_at_most_apart(kept: [Int], samples_apart: Int) -> Bool {
  List.filled_by(kept.size - 1, i => kept[i + 1] - kept[i]).all(apart => apart <= samples_apart)
}

test "a still shot gets each key as late as the gap allows" {
  expect kept_with_gap(still(), 3.0) == [0, 24, 48, 72, 80]
}

test "a gap that covers the whole shot adds no key" {
  expect kept_with_gap(still(), each(10.0, F64.infinity())) == [0, 80]
  expect turnpath.kept_indexes(still(), tenth_of_a_degree) == [0, 80]
  expect turnpath.thin(still(), tenth_of_a_degree) == [still()[0], still()[80]]
}

test "exactly the longest gap is fine, and any more isn't" {
  expect kept_with_gap(still(), 2.5) == [0, 20, 40, 60, 80]
  expect kept_with_gap(still(), each(2.49, 2.5.nextafter(0.0))) == [0, 19, 38, 57, 76, 80]
  expect kept_with_gap(still(), 0.125) == List.filled_by(81, index => index)
}

test "a gap has no allowance for rounding" {
  expect kept_with_gap(pan_at([0.1, 0.2, 0.3, 0.4]), 0.3) == [0, 2, 3]
}

test "a pan's gaps go by its times, however uneven they are" {
  samples = pan_at([0.0, 0.5, 1.75, 2.0, 2.25, 3.5, 4.0, 4.5, 6.0])
  expect kept_with_gap(samples, 2.0) == [0, 3, 6, 8]
  expect kept_with_gap(samples, 1.75) == [0, 2, 5, 7, 8]
}

test "a level pan and tilt gets each key as late as the gap allows" {
  samples = record(641, 64.0, (_, time) => pose(12.0 * time, 0.0, 3.0 * time))
  expect thinned(samples, tenth_of_a_degree, z_up(), 4.0) == [0, 256, 512, 640]
}

test "a ten-minute pan that goes round many times gets each key as late as the gap allows" {
  samples = pan_at(List.filled_by(2401, frame => F64(frame) / 4.0))
  expect kept_with_gap(samples, 15.0) == List.filled_by(41, i => 60 * i)
}

test "a stop is kept, and the gaps on each side of it are filled" {
  var samples = still()
  samples[30].is_stop = true
  kept = kept_with_gap(samples, 3.0)
  expect kept[0] == 0 and kept[2] == 30 and kept.last() == 80 and are_at_most_apart(kept, 24)
}

test "both sides of a dropout are kept, and no key is made up" {
  samples = pan_at([0.0, 1.0, 2.0, 3.0, 8.0, 9.0, 10.0, 11.0, 16.0])
  expect kept_with_gap(samples, 2.0) == [0, 2, 3, 4, 6, 7, 8]
  expect kept_with_gap(samples, 5e-324) == List.filled_by(9, index => index)
}

test "one sample is kept by itself" { expect kept_with_gap(still()[..1], 3.0) == [0] }

test "a bad list is refused as it is without a gap" {
  samples = pan_at([0.0, 1.0, 1.0, 2.0])
  expect turnpath.thin(samples, tenth_of_a_degree) fails :out_of_order(2)
  expect turnpath.thin(samples, tenth_of_a_degree, 3.0) fails :out_of_order(2)
  expect turnpath.kept_indexes(samples, tenth_of_a_degree, 3.0) fails :out_of_order(2)
  expect turnpath.thin_with_horizon(samples, tenth_of_a_degree, z_up(), 3.0) fails :out_of_order(2)
  expect turnpath.kept_indexes_with_horizon(
    samples,
    tenth_of_a_degree,
    z_up(),
    3.0,
  ) fails :out_of_order(2)
}

expect MaxGap.of(each(0.0, -0.0, -1.0, -F64.infinity(), F64.nan())) is none

test "a swing keeps to its gap and its angle, with no key to spare" {
  samples = record(1921, 64.0, (_, time) => about_z(60.0.to_radians() * (0.7 * time).sin()))
  kept = soundly_thinned(samples, tenth_of_a_degree, each(none, some(z_up())), 0.5)
  expect are_at_most_apart(kept, 32)
}

// Its samples are 0.001 to 0.031 apart, so the shorter gaps make dropouts.
test "a shaky recording keeps every rule of thinning with a gap" (
  rig: Rig,
  seed: u32,
  count: u8,
  tightness: u8,
  gap: u8,
) {
  samples = rig.wander(seed, Int(count) / 4)
  (max_angle, max_gap) = ((-F64(tightness % 10)).exp2(), 0.01 * F64(1 + gap % 32))
  _ = soundly_thinned(samples, max_angle, each(none, some(rig.horizon())), max_gap)
}

// Its spans are too long for the search's quick look to see each blip, so some drops are undone.
test "a slow swing with the odd blip keeps every rule of thinning with a gap" (
  seed: u32,
  has_horizon: Bool,
) {
  var rng = random.new(seed)
  samples = headings(700, 100.0, i => {
    0.2 * (i / 150.0).sin() + if rng.chance(0.015) { 0.19 * (rng.float() - 0.5) } else { 0.0 }
  })

  horizon = if has_horizon { z_up() } else { none }
  _ = soundly_thinned(samples, tenth_of_a_degree, horizon, 2.0 + 8.0 * rng.float())
}

test "wild keys keep every rule of thinning with a gap" (
  drawn: DrawnKeys,
  hundredths: u8,
  gap: i8,
) {
  max_gap = (F64(gap) / 14.0).exp2()
  _ = soundly_thinned(helpers.keys_of(drawn), F64(hundredths) / 70.0, none, max_gap)
}

test "wild keys keep every rule of thinning with a gap and a horizon" (
  rig: Rig,
  shots: Shots,
  hundredths: u8,
  gap: i8,
) {
  max_gap = (F64(gap) / 14.0).exp2()
  _ = soundly_thinned(rig.keys(shots), F64(hundredths) / 70.0, rig.horizon(), max_gap)
}

// A plain model: after each key comes the last sample within the gap, or else the next sample.
fn latest_keys(times: [F64], max_gap: F64) -> List<Int> {
  var kept: List<Int> = [0], last = 0
  while last < times.size - 1 {
    last = max(last + 1, times.count(time => time - times[last] <= max_gap) - 1)
    kept.push(last)
  }

  kept
}

test "any still shot or slow pan gets each key as late as the gap allows" (
  seed: u32,
  count: u8,
  gap: u8,
) {
  var rng = random.new(seed), times: List<F64> = [each(-1.0, helpers.clock_time)]
  for i in 0..Int(count) { times.push(times[i] + F64(1 + rng.below(5)) / 10.0) }

  // Times and gaps are both in tenths, so rounding often decides whether a sample is in reach.
  (rate, max_gap) = (each(0.0, -6.0), F64(1 + Int(gap)) / 10.0)
  samples = times.map(time => key(time, pose(rate * (time - times[0]), 5.0, 20.0)))
  expect kept_with_gap(samples, max_gap) == latest_keys(times, max_gap)
}

// Takes each sample's turn about z, in degrees.
fn headings(count: Size, rate: F64, heading_at: fn(F64) -> F64) -> List<Keyframe> {
  record(count, rate, (frame, _) => about_z(heading_at(F64(frame)).to_radians()))
}

fn expect_at_most(most_keys: Int, samples: [Keyframe], max_gap: F64) {
  horizon = each(none, some(z_up()))
  expect thinned_within_limits(samples, tenth_of_a_degree, horizon, max_gap).size <= most_keys
}

test "a gap costs few keys on a shaky still shot" {
  expect_at_most(64, headings(60_001, 100.0, i => 0.09 * i.sin()), 30.0)
}

test "a gap costs few keys on a pan whose shake repeats" {
  samples = headings(14_400, 24.0, i => 0.2 * i / 24.0 + 0.07 * (tau * i / 7.0).sin())
  (max_gap, most_keys) = each((30.0, 46), (5.0, 246))
  expect_at_most(most_keys, samples, max_gap)
}

test "a gap costs few keys on a pan whose shake is seldom sampled near its middle" {
  samples = headings(14_401, 24.0, i => 0.2 * i / 24.0 + 0.07 * (2.1 * i).sin())
  (max_gap, most_keys) = each((30.0, 58), (5.0, 258))
  expect_at_most(most_keys, samples, max_gap)
}

type Shake = hum | two_hums | hiss | lopsided_loop

// Returns rotation vectors of a length up to 1, many of which are near 0.
fn offsets_of(shake: Shake, count: Size, edit rng: random.Rng) -> List<Vec3> {
  (axis, other_axis) = (direction(edit rng), direction(edit rng))
  (pace, phase, period) = (0.2 + 0.5 * rng.float(), tau * rng.float(), 4 + rng.below(9))
  List.filled_by(count, i => {
    hum = axis * (pace * F64(i) + phase).sin()
    match shake {
      :hum => hum
      :two_hums => (hum + other_axis * (2.4 * F64(i)).sin()) / 2.0
      :hiss => direction(edit rng) * rng.float()
      :lopsided_loop => axis * ([-1.0, 0.0].get(i % period) else 1.0)
    }
  })
}

test "a gap on any fast shake costs about its own keys, on top of the shot's" (
  shake: Shake,
  seed: u32,
) {
  var rng = random.new(seed), time = 0.0
  (max_gap, peak) = (1.0 + rng.float(), tenth_of_a_degree * (0.4 + 0.35 * rng.float()))
  pan = direction(edit rng) * if rng.chance(0.5) { 0.0 } else { tenth_of_a_degree * rng.float() }
  samples = offsets_of(shake, 1500, edit rng).map(offset => {
    time += 0.005 + 0.01 * rng.float()
    smooth = Quat.from_rotation_vector(pan * time).times(pose(30.0, 5.0, 10.0))
    key(time, Quat.from_rotation_vector(offset * peak).times(smooth))
  })

  horizon = each(none, some(z_up()))
  for_shot = thinned(samples, tenth_of_a_degree, horizon).size
  for_gap = latest_keys(samples.map(sample => sample.time), max_gap).size
  expect thinned(samples, tenth_of_a_degree, horizon, max_gap).size <= 2 * (for_shot + for_gap)
}

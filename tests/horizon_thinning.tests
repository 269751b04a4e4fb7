import random
import turnpath { Curve, Horizon, Keyframe, kept_indexes_with_horizon, thin_with_horizon }
import ./helpers { angle, key, pose, z_up }
import ./moves { Rig, Shots }

// Returns the largest angle between a dropped sample and the curve through the kept ones.
fn worst_error(samples: [Keyframe], kept: [Int], horizon: Horizon) -> F64 {
  curve = Curve.with_horizon(kept.map(index => samples[index]), horizon)
  var worst = 0.0
  for index, sample in samples {
    if kept.has(index) { continue }
    error = angle(curve.orientation_at(sample.time), sample.orientation)
    expect not error.is_nan()
    worst = max(worst, error)
  }

  worst
}

fn expect_sound_thinning(samples: [Keyframe], max_angle: F64, horizon: Horizon) {
  kept = kept_indexes_with_horizon(samples, max_angle, horizon)
  expect thin_with_horizon(samples, max_angle, horizon) == kept.map(index => samples[index])
  expect kept.is_sorted() and worst_error(samples, kept, horizon) <= max_angle + 1e-14
  expect kept_indexes_with_horizon(helpers.with_signs(samples, 0x6b2d), max_angle, horizon) == kept

  for index in 0..samples.size {
    if helpers.is_required(samples, index) {
      expect kept.has(index)
    } else if kept.has(index) {
      expect worst_error(samples, kept.filter(other => other != index), horizon) > max_angle - 1e-14
    }
  }
}

fn steady_pan() -> List<Keyframe> {
  List.filled_by(601, frame => {
    time = F64(frame) / 60.0
    key(time, pose(12.0 * time, 0.0, 3.0 * time))
  })
}

test "a steady pan and tilt needs only its ends" {
  expect kept_indexes_with_horizon(steady_pan(), 0.01.to_radians(), z_up()) == [0, 600]
}

test "a stop in the middle of it is kept too" {
  var samples = steady_pan()
  samples[300].is_stop = true
  expect kept_indexes_with_horizon(samples, 0.01.to_radians(), z_up()).has(300)
  expect_sound_thinning(samples, 0.01.to_radians(), z_up())
}

test "a sample that's too banked is refused, even where it could have been dropped" {
  samples = [
    key(0.0, pose(0.0, 0.0, 0.0)),
    key(1.0, pose(10.0, 88.5, 0.0)),
    key(2.0, pose(20.0, -89.5, 0.0)),
    key(3.0, pose(0.0, 0.0, 0.0)),
  ]

  expect thin_with_horizon(samples[..each(3, 4)], 4.0, z_up()) fails :too_banked(2)
  expect kept_indexes_with_horizon(samples, 4.0, z_up()) fails :too_banked(2)
  expect thin_with_horizon(samples[..2], 4.0, z_up()).size == 2
  expect turnpath.thin(samples[..3], 4.0) succeeds
}

test "wild keys are thinned within the angle, with none to spare" (
  rig: Rig,
  shots: Shots,
  hundredths: u8,
) {
  expect_sound_thinning(rig.keys(shots), F64(hundredths) / 70.0, rig.horizon())
}

// A shaky, wandering recording at uneven times, with the odd glitch, stop and extra turn.
fn wander(rig: Rig, seed: u32, count: Int) -> List<Keyframe> {
  var rng = random.new(seed), samples = List<Keyframe>()
  var time = 0.0, angles = [0.0; 3], rates = [0.0; 3]
  for index in 0..=count {
    gap = 0.001 + 0.03 * rng.float()
    time += gap
    for i in 0..3 {
      rates[i] += 30.0 * rng.normal()
      angles[i] += rates[i] * gap
    }

    shake = rng.normal() * if rng.chance(0.01) { 60.0 } else { 0.06 }
    samples.push(Keyframe {
      time,
      orientation: rig.pose(angles[0] + shake, 89.0 * (angles[1] / 30.0).sin(), angles[2]),
      is_stop: rng.chance(0.01),
      extra_turns: if index > 0 and rng.chance(0.01) { 1 } else { 0 },
      turn_axis: rig.up(),
    })
  }

  samples
}

test "so is a shaky recording" (rig: Rig, seed: u32, count: u8, tightness: u8) {
  samples = wander(rig, seed, Int(count) / 4)
  expect_sound_thinning(samples, (-F64(tightness % 12)).exp2(), rig.horizon())
}

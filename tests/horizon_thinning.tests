import turnpath { Horizon, Keyframe, kept_indexes_with_horizon, thin_with_horizon }
import /test/support/recordings { record }
import ./helpers { key, pose, worst_error, z_up }
import ./moves { Rig, Shots }

fn expect_sound_thinning(samples: [Keyframe], max_angle: F64, horizon: Horizon) {
  kept = kept_indexes_with_horizon(samples, max_angle, horizon)
  expect thin_with_horizon(samples, max_angle, horizon) == kept.map(index => samples[index])
  expect kept.is_sorted() and worst_error(samples, kept, horizon) <= max_angle + 1e-14
  expect kept_indexes_with_horizon(helpers.with_signs(samples, 0x6b2d), max_angle, horizon) == kept

  for index in 0..samples.size {
    if helpers.is_required(samples, index) {
      expect kept.has(index)
    } else if kept.has(index) {
      expect worst_error(samples, kept.filter(other => other != index), horizon) > max_angle - 1e-14
    }
  }
}

fn steady_pan() -> List<Keyframe> {
  record(601, 60.0, (_, time) => pose(12.0 * time, 0.0, 3.0 * time))
}

test "a steady pan and tilt needs only its ends" {
  expect kept_indexes_with_horizon(steady_pan(), 0.01.to_radians(), z_up()) == [0, 600]
}

test "a stop in the middle of it is kept too" {
  var samples = steady_pan()
  samples[300].is_stop = true
  expect kept_indexes_with_horizon(samples, 0.01.to_radians(), z_up()).has(300)
  expect_sound_thinning(samples, 0.01.to_radians(), z_up())
}

test "a sample that's too banked is refused, even where it could have been dropped" {
  samples = [
    key(0.0, pose(0.0, 0.0, 0.0)),
    key(1.0, pose(10.0, 88.5, 0.0)),
    key(2.0, pose(20.0, -89.5, 0.0)),
    key(3.0, pose(0.0, 0.0, 0.0)),
  ]

  expect thin_with_horizon(samples[..each(3, 4)], 4.0, z_up()) fails :too_banked(2)
  expect kept_indexes_with_horizon(samples, 4.0, z_up()) fails :too_banked(2)
  expect thin_with_horizon(samples[..2], 4.0, z_up()).size == 2
  expect turnpath.thin(samples[..3], 4.0) succeeds
}

test "wild keys are thinned within the angle, with none to spare" (
  rig: Rig,
  shots: Shots,
  hundredths: u8,
) {
  expect_sound_thinning(rig.keys(shots), F64(hundredths) / 70.0, rig.horizon())
}

test "so is a shaky recording" (rig: Rig, seed: u32, count: u8, tightness: u8) {
  samples = rig.wander(seed, Int(count) / 4)
  expect_sound_thinning(samples, (-F64(tightness % 12)).exp2(), rig.horizon())
}

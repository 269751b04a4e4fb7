import turnpath { Keyframe, kept_indexes_with_horizon, thin_with_horizon }
import /test/support/recordings { record }
import ./helpers { key, pose, z_up }
import ./moves { Rig, Shots }
import ./thinning_checks { soundly_thinned }

fn steady_pan() -> List<Keyframe> {
  record(601, 60.0, (_, time) => pose(12.0 * time, 0.0, 3.0 * time))
}

test "a steady pan and tilt needs only its ends" {
  expect kept_indexes_with_horizon(steady_pan(), 0.01.to_radians(), z_up()) == [0, 600]
}

test "a stop in the middle of a steady pan and tilt is kept" {
  var samples = steady_pan()
  samples[300].is_stop = true
  expect kept_indexes_with_horizon(samples, 0.01.to_radians(), z_up()).has(300)
  _ = soundly_thinned(samples, 0.01.to_radians(), z_up())
}

test "a sample that's too banked is refused, even where it could have been dropped" {
  samples = [
    key(0.0, pose(0.0, 0.0, 0.0)),
    key(1.0, pose(10.0, 88.5, 0.0)),
    key(2.0, pose(20.0, -89.5, 0.0)),
    key(3.0, pose(0.0, 0.0, 0.0)),
  ]

  expect thin_with_horizon(samples[..each(3, 4)], 4.0, z_up()) fails :too_banked(2)
  expect kept_indexes_with_horizon(samples, 4.0, z_up()) fails :too_banked(2)
  expect thin_with_horizon(samples[..2], 4.0, z_up()).size == 2
  expect turnpath.thin(samples[..3], 4.0) succeeds
}

test "wild keys keep every rule of thinning with a horizon" (
  rig: Rig,
  shots: Shots,
  hundredths: u8,
) {
  _ = soundly_thinned(rig.keys(shots), F64(hundredths) / 70.0, rig.horizon())
}

test "a shaky recording keeps every rule of thinning with a horizon" (
  rig: Rig,
  seed: u32,
  count: u8,
  tightness: u8,
) {
  samples = rig.wander(seed, Int(count) / 4)
  _ = soundly_thinned(samples, (-F64(tightness % 12)).exp2(), rig.horizon())
}

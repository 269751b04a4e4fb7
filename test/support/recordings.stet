// Makes and thins recordings, for both the tests and the scripts.
import turnpath { Horizon, Keyframe, MaxAngle, MaxGap, Quat }

// Takes `rate` samples a second. The motion is given each sample's index and its time.
pub fn record(count: Size, rate: F64, motion: fn(Int, F64) -> Quat) -> List<Keyframe> {
  List.filled_by(count, frame => {
    time = F64(frame) / rate
    Keyframe { time, orientation: motion(frame, time) }
  })
}

// Makes whichever call a user would. With no gap, it leaves that argument out.
pub fn thin(
  samples: [Keyframe],
  max_angle: MaxAngle,
  horizon: Horizon?,
  max_gap: MaxGap? = none,
) -> List<Keyframe> {
  match (horizon, max_gap) {
    (none, none) => turnpath.thin(samples, max_angle)
    (none, some(gap)) => turnpath.thin(samples, max_angle, gap)
    (some(level), none) => turnpath.thin_with_horizon(samples, max_angle, level)
    (some(level), some(gap)) => turnpath.thin_with_horizon(samples, max_angle, level, gap)
  }
}

pub fn time_to_thin(
  samples: [Keyframe],
  max_angle: MaxAngle,
  horizon: Horizon?,
  max_gap: MaxGap? = none,
) -> Duration {
  started = Clock.monotonic()
  _ = thin(samples, max_angle, horizon, max_gap)
  Clock.monotonic() - started
}

import vectors { vec3 }
import /tests/helpers { pose_in_radians }

fn holding(orientation: Quat) -> Gimbal {
  Gimbal { up: vec3(0.0, 0.0, 1.0), side: orientation.rotate(vec3(0.0, 1.0, 0.0)) }
}

// The bank is at most 88 degrees either way, and the other two go past a half turn.
fn angles_of(drawn: [i8; 3]) -> Angles {
  [heading, bank, pitch] = drawn
  Angles { heading: F64(heading) / 30.0, bank: F64(bank) * 0.012, pitch: F64(pitch) / 30.0 }
}

test "the bank doesn't depend on the heading or the pitch" (drawn: [i8; 3]) {
  Angles { heading, bank, pitch } = angles_of(drawn)
  expect holding(pose_in_radians(heading, bank, pitch)).bank().is_near(bank, 1e-14)
}

test "a gimbal's rotation adds to each angle" (drawn: [i8; 3], drawn_change: [i8; 3]) {
  (Angles { heading, bank, pitch }, change) = (angles_of(drawn), angles_of(drawn_change))
  start = pose_in_radians(heading, bank, pitch)
  end = pose_in_radians(heading + change.heading, bank + change.bank, pitch + change.pitch)
  expect rotation.angle_between(holding(start).rotation(change).times(start), end) < 1e-13
}

fn after_time(rates: Angles, time: F64) -> Angles {
  Angles { heading: rates.heading * time, bank: rates.bank * time, pitch: rates.pitch * time }
}

test "a gimbal's velocity is the rate at which its rotation changes" (drawn: [[i8; 3]; 2]) {
  (Angles { heading, bank, pitch }, rates) = (angles_of(drawn[0]), angles_of(drawn[1]))
  gimbal = holding(pose_in_radians(heading, bank, pitch))
  early = gimbal.rotation(after_time(rates, 1.0 - 1e-6))
  late = gimbal.rotation(after_time(rates, 1.0 + 1e-6))
  measured = late.times(early.inverse()).to_rotation_vector() / 2e-6
  expect (gimbal.velocity(rates, rates) - measured).length() < 1e-8
}

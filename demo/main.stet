// Plans a camera move from five keys, records it 120 times a second, and thins the recording.
import turnpath { Curve, Keyframe, Quat }
import vectors { vec3 }

// With z up, yaw turns left and pitch tips forward. Both are in degrees.
fn facing(yaw: F64, pitch: F64) -> Quat {
  Quat.from_euler(:zyx, yaw.to_radians(), pitch.to_radians(), 0.0)
}

fn plan_move() -> Curve {
  up = vec3(0.0, 0.0, 1.0)
  Curve.new([
    Keyframe { time: 0.0, orientation: facing(0.0, 0.0), is_stop: true },
    Keyframe { time: 1.0, orientation: facing(40.0, 10.0) },
    Keyframe { time: 3.0, orientation: facing(90.0, 30.0) },
    // The camera looks all the way round, and comes back to the same view.
    Keyframe { time: 7.0, orientation: facing(90.0, 30.0), extra_turns: 1, turn_axis: up },
    Keyframe { time: 9.0, orientation: facing(150.0, 0.0), is_stop: true },
  ])
}

fn degrees(radians: F64) -> Text { radians.to_degrees().to_fixed(1).pad_start(8) }

fn print_move(curve: Curve) {
  Console.print("time     yaw   pitch   deg/s")
  for second in 0..=9 {
    motion = curve.at(F64(second))
    (yaw, pitch, _) = motion.orientation.to_euler(:zyx)
    speed = motion.angular_velocity.length()
    Console.print("{second} s {degrees(yaw)}{degrees(pitch)}{degrees(speed)}")
  }
}

fn main() {
  curve = plan_move()
  print_move(curve)

  recording = List.filled_by(9 * 120 + 1, frame => {
    time = F64(frame) / 120.0
    Keyframe { time, orientation: curve.orientation_at(time) }
  })

  for max_degrees in [1.0, 0.1, 0.01] {
    keys = turnpath.thin(recording, max_degrees.to_radians())
    Console.print("{keys.size} of {recording.size} samples stay within {max_degrees} deg")
  }
}

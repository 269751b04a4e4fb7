// The three axes about which a camera with a horizon turns.
import ./rotation { Quat, Vec3 }
import ./zeros { is_or_nan, is_zero_or_nan }

// Changes of the three angles, in radians, or the rates at which they change.
pub data Angles { heading: F64, bank: F64, pitch: F64 }

// A gimbal that holds a camera at some orientation. Both directions are unit vectors in world axes.
// Angles count from that orientation, so none needs a zero, and nothing adds up from key to key.
pub data Gimbal { up: Vec3, side: Vec3 }

// Returns how far the side axis rises out of the level plane.
pub fn Gimbal.bank(self) -> F64 { @side.dot(@up).atan2(@side.cross(@up).length()) }

// Returns the rotation, in world axes, that changes the angles by this much.
pub fn Gimbal.rotation(self, change: Angles) -> Quat {
  about(@up, change.heading)
    .times(about(@bank_axis(), change.bank))
    .times(about(@side, change.pitch))
}

// Returns the angular velocity in world axes, once the angles have changed by this much.
pub fn Gimbal.velocity(self, change: Angles, rates: Angles) -> Vec3 {
  bank_axis = @bank_axis()
  tilting = bank_axis * rates.bank + about(bank_axis, change.bank).rotate(@side) * rates.pitch
  @up * rates.heading + about(@up, change.heading).rotate(tilting)
}

// It's level, and turning about it raises the side axis. There's none at a bank of 90 degrees.
fn Gimbal.bank_axis(self) -> Vec3 {
  across = @side.cross(@up)
  across / across.length()
}

fn about(axis: Vec3, angle: F64) -> Quat { Quat.from_rotation_vector(axis * angle) }

pub spec fn are_all_or_nan(angles: Angles, expected: F64) -> Bool {
  is_or_nan(angles.heading, expected)
    and is_or_nan(angles.bank, expected)
    and is_or_nan(angles.pitch, expected)
}

pub proof fn rests_with_its_angles(gimbal: Gimbal, change: Angles, rates: Angles) {
  require are_all_or_nan(rates, 0.0)

  claim is_zero_or_nan(gimbal.velocity(change, rates))

  side = about(gimbal.bank_axis(), change.bank).rotate(gimbal.side)
  tilting = gimbal.bank_axis() * rates.bank + side * rates.pitch
  zeros.added(gimbal.bank_axis() * rates.bank, side * rates.pitch)
  zeros.rotated(tilting, about(gimbal.up, change.heading))
  zeros.added(gimbal.up * rates.heading, about(gimbal.up, change.heading).rotate(tilting))
}

// Smooth paths through timed orientations.

pub module

import ./core/curve
import ./core/keyframe
import ./core/rotation

// A rotation, whose `parts` are x, y, z and then w, the real part. It's extra/space's type.
pub type Quat = rotation.Quat
pub type Vec3 = rotation.Vec3

// An orientation at a time.
pub type Keyframe = keyframe.Keyframe
pub type KeyError = keyframe.KeyError

// The smooth curve through a list of keys. Build one with `Curve.new(keys)`, and read it with `at`.
pub type Curve = curve.Curve
pub type Motion = curve.Motion

// What the tests share. It measures rotations with extra/space, and not with the package's code.
import turnpath { Keyframe, Quat, Vec3 }
import vectors { vec3 }

pub fn about_x(angle: F64) -> Quat { Quat.from_rotation_vector(vec3(angle, 0.0, 0.0)) }
pub fn about_z(angle: F64) -> Quat { Quat.from_rotation_vector(vec3(0.0, 0.0, angle)) }

pub fn key(time: F64, orientation: Quat) -> Keyframe { Keyframe { time, orientation } }

// Returns the shorter turn between two unit quaternions, in world axes.
pub fn turn(from: Quat, to: Quat) -> Vec3 { to.times(from.inverse()).to_rotation_vector() }

pub fn angle(from: Quat, to: Quat) -> F64 { turn(from, to).length() }

pub fn is_near(a: Vec3, b: Vec3, tolerance: F64 = 1e-12) -> Bool { (a - b).length() <= tolerance }

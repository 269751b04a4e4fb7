import vectors { vec3 }

test "the claim's measure rejects a sample that's too far away, or isn't a rotation" {
  curve = Curve.new([Keyframe { time: 0.0, orientation: rotation.Quat.identity() }])
  turned = rotation.Quat.from_rotation_vector(vec3(0.0, 0.2, 0.0))
  sample = Keyframe { time: 0.0, orientation: each(turned, rotation.negated(turned)) }
  expect passes_near(curve, sample, 0.2001) and not passes_near(curve, sample, 0.1999)
  expect not passes_near(
    curve,
    Keyframe { ..sample, orientation: rotation.Quat { parts: [0.0; 4] } },
    4.0,
  )
}

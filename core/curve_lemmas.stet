// Carries what's known of each segment over to the whole curve.
part of curve

pub proof fn follows_its_segment(curve: Curve, knots: [Knot], index: Int, time: F64) {
  require joins(curve, knots), 0 <= index < knots.size - 1
  require knots[index].time < time < knots[index + 1].time

  claim rotation.are_same_but_for_sign(
    curve.orientation_at(time),
    segment_from(knots, index).orientation_at(time),
  )

  finds_its_segment(curve, knots, index, time)
}

pub proof fn finds_its_segment(curve: Curve, knots: [Knot], index: Int, time: F64) {
  require joins(curve, knots), 0 <= index < knots.size - 1
  require knots[index].time <= time, time < knots[index + 1].time or index == knots.size - 2

  claim identical(curve.segment_at(time), curve.segments[index])
}

pub spec fn segments_of(curve: Curve) -> [Segment] { curve.segments }

pub proof fn rests_at_a_stop(curve: Curve, knots: [Knot], index: Int) {
  require joins(curve, knots), 0 <= index < knots.size, knots[index].is_stop

  spec time = knots[index].time
  claim is_zero_or_nan(curve.at(time).angular_velocity)
  claim if index > 0 {
    is_zero_or_nan(segments_of(curve)[index - 1].velocity_at(time))
  }

  if index > 0 {
    segment.arrives_at_rest(curve.segments[index - 1], knots[index - 1].time, time)
  }

  if index < knots.size - 1 {
    segment.leaves_from_rest(curve.segments[index], time, knots[index + 1].time)
    finds_its_segment(curve, knots, index, time)
  } else if index > 0 {
    finds_its_segment(curve, knots, index - 1, time)
  }
}

pub proof fn shares_a_velocity(curve: Curve, knots: [Knot], index: Int) {
  require joins(curve, knots), 0 < index < knots.size - 1

  spec before = Step.between(knots[index - 1], knots[index])
  spec after = Step.between(knots[index], knots[index + 1])
  claim velocity_at(knots[index], before, after) is some(chosen)
    and curve.segments[index - 1].arrives_at(chosen)
    and curve.segments[index].leaves_at(chosen)
}

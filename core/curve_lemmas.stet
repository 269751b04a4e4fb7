// Carries what's known of each piece over to the whole curve.
part of curve

pub proof fn follows_its_piece(
  curve: Curve,
  knots: [Knot],
  horizon: Horizon?,
  index: Int,
  time: F64,
) {
  require joins(curve, knots, horizon), 0 <= index < knots.size - 1
  require knots[index].time < time < knots[index + 1].time

  claim rotation.are_same_but_for_sign(
    curve.orientation_at(time),
    piece_from(knots, horizon, index).orientation_at(time),
  )

  finds_its_piece(curve, knots, horizon, index, time)
}

pub proof fn finds_its_piece(
  curve: Curve,
  knots: [Knot],
  horizon: Horizon?,
  index: Int,
  time: F64,
) {
  require joins(curve, knots, horizon), 0 <= index < knots.size - 1
  require knots[index].time <= time, time < knots[index + 1].time or index == knots.size - 2

  claim identical(curve.piece_at(time), curve.pieces[index])
}

pub spec fn pieces_of(curve: Curve) -> [Piece] { curve.pieces }

pub proof fn rests_at_a_stop(curve: Curve, knots: [Knot], horizon: Horizon?, index: Int) {
  require joins(curve, knots, horizon), 0 <= index < knots.size, knots[index].is_stop

  spec time = knots[index].time
  claim is_zero_or_nan(curve.at(time).angular_velocity)
  claim if index > 0 {
    is_zero_or_nan(pieces_of(curve)[index - 1].velocity_at(time))
  }

  if index > 0 {
    match curve.pieces[index - 1].path {
      :free(arriving) => segment.arrives_at_rest(arriving, knots[index - 1].time, time)
      :on_gimbal(arriving) => sweep.arrives_at_rest(arriving, knots[index - 1].time, time)
    }
  }

  if index < knots.size - 1 {
    match curve.pieces[index].path {
      :free(leaving) => segment.leaves_from_rest(leaving, time, knots[index + 1].time)
      :on_gimbal(leaving) => sweep.leaves_from_rest(leaving, time, knots[index + 1].time)
    }

    finds_its_piece(curve, knots, horizon, index, time)
  } else if index > 0 {
    finds_its_piece(curve, knots, horizon, index - 1, time)
  }
}

pub proof fn shares_a_velocity(curve: Curve, knots: [Knot], index: Int) {
  require joins(curve, knots, none), 0 < index < knots.size - 1

  spec before = Step.between(knots[index - 1], knots[index])
  spec after = Step.between(knots[index], knots[index + 1])
  claim velocity_at(knots[index], before, after) is some(chosen)
    and curve.pieces[index - 1].path is :free(arriving)
    and arriving.arrives_at(chosen)
    and curve.pieces[index].path is :free(leaving)
    and leaving.leaves_at(chosen)
}

pub proof fn shares_its_rates(curve: Curve, knots: [Knot], horizon: Horizon, index: Int) {
  require joins(curve, knots, horizon), 0 < index < knots.size - 1

  claim sweep.rates_between(horizon, knots[index - 1], knots[index], knots[index + 1])
      is some(chosen)
    and curve.pieces[index - 1].path is :on_gimbal(arriving)
    and arriving.arrives_at(chosen)
    and curve.pieces[index].path is :on_gimbal(leaving)
    and leaving.leaves_at(chosen)
}

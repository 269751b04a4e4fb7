// Shows that the spans which the search measured are the curve that a caller builds from its keys.
part of thinning

spec fn lists_the_marks(indexes: [Int], marks: [Bool]) -> Bool {
  is_subsequence_with_ends(indexes, marks.size)
    and marks[0]
    and every i in 1..indexes.size { are_neighbors(marks, indexes[i - 1], indexes[i]) }
}

spec fn are_picked(picked: [Knot], knots: [Knot], indexes: [Int]) -> Bool {
  picked.size == indexes.size and every i, index in indexes {
    0 <= index < knots.size and identical(picked[i], knots[index])
  }
}

// Dropping keys only widens the gaps in time, and a key with extra turns keeps the one before it.
proof fn kept_keys_make_the_same_knots(
  samples: [Keyframe],
  horizon: Horizon?,
  knots: [Knot],
  is_kept: [Bool],
  kept: [Int],
) {
  require samples.size == knots.size == is_kept.size, keyframe.are_in_order(knots)
  require every i in 0..samples.size { identical(keyframe.knot_at(samples, horizon, i), knots[i]) }
  require every i in 0..knots.size { is_kept[i] or not is_required(knots, i) }
  require lists_the_marks(kept, is_kept)

  claim every i in 0..kept.size {
    identical(keyframe.knot_at(pick(samples, kept), horizon, i), knots[kept[i]])
  } by {
    if i > 0 {
      prove are_neighbors(is_kept, kept[i - 1], kept[i])
      prove identical(keyframe.knot_at(samples, horizon, kept[i - 1]), knots[kept[i - 1]])
      prove identical(keyframe.knot_at(samples, horizon, kept[i] - 1), knots[kept[i] - 1])
      prove identical(keyframe.knot_at(samples, horizon, kept[i]), knots[kept[i]])
      prove knots[kept[i - 1]].time <= knots[kept[i] - 1].time
      keyframe.knot_survives_a_wider_gap(samples, horizon, kept[i], pick(samples, kept), i)
    }
  }
}

proof fn dropped_knot_is_near(
  request: Request,
  is_kept: [Bool],
  kept: [Int],
  kept_knots: [Knot],
  thinned: Curve,
  index: Int,
) {
  spec knots = request.samples
  spec horizon = request.horizon
  spec max_angle = request.max_angle

  require knots.size == is_kept.size, keyframe.are_in_order(knots), 0 <= index < knots.size
  require selection.all_spans_fit(request, is_kept), lists_the_marks(kept, is_kept)
  require are_picked(kept_knots, knots, kept), curve.joins(thinned, kept_knots, horizon)

  claim is_kept[index]
    or rotation.angle_between(thinned.orientation_at(knots[index].time), knots[index].orientation)
      <= max_angle

  if is_kept[index] { return }
  step = (kept.find_where(each_kept => each_kept > index) else 0) - 1
  (from, to) = (kept[step], kept[step + 1])
  (before, after) = (kept.get(step - 1) else -1, kept.get(step + 2) else knots.size)

  // The dropped sample is inside a span that the search measured with these same four keys.
  prove from < index < to and are_neighbors(is_kept, from, to)
  prove are_neighbors(is_kept, before, from)
  prove are_neighbors(is_kept, to, after)
  prove Span { before, from, to, after }.fits(request)

  piece = curve.piece_from(kept_knots, horizon, step)
  prove identical(
    piece,
    curve.join(horizon, knots.get(before), knots[from], knots[to], knots.get(after)),
  )
  prove error_at(piece, knots[index]) <= max_angle

  curve.follows_its_piece(thinned, kept_knots, horizon, step, knots[index].time)
  rotation.angle_ignores_sign(
    piece.orientation_at(knots[index].time),
    knots[index].orientation,
    max_angle,
  )
}

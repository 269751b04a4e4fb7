// What a segment does at its two ends.
part of segment

pub spec fn Segment.leaves_at(self, velocity: Vec3) -> Bool {
  identical(@leaving, slope_for(@step, velocity))
}

pub spec fn Segment.arrives_at(self, velocity: Vec3) -> Bool {
  identical(@arriving, slope_for(@step, velocity))
}

pub proof fn leaves_from_rest(segment: Segment, from: F64, to: F64) {
  require segment.step.interval.lasts(from, to), segment.leaves_at(Vec3.zero())

  claim is_zero_or_nan(segment.velocity_at(from))

  fraction_goes_from_0_to_1(segment.step.interval, from, to)
  rest_has_no_slope(segment.step)
  no_slope_is_rest(segment, from)
}

pub proof fn arrives_at_rest(segment: Segment, from: F64, to: F64) {
  require segment.step.interval.lasts(from, to), segment.arrives_at(Vec3.zero())

  claim is_zero_or_nan(segment.velocity_at(to))

  fraction_goes_from_0_to_1(segment.step.interval, from, to)
  rest_has_no_slope(segment.step)
  no_slope_is_rest(segment, to)
}

proof fn rest_has_no_slope(step: Step) {
  claim is_or_nan(slope_for(step, Vec3.zero()).progress, 0.0)
  claim is_zero_or_nan(slope_for(step, Vec3.zero()).sway)

  turn = Vec3.zero() * step.duration()
  zeros.as_factor(step.turn(), step.share_of(turn))
  zeros.added(turn, step.turn() * step.share_of(turn))
  zeros.scaled(step.sideways_part(turn), 2.0)
}

proof fn no_slope_is_rest(segment: Segment, time: F64) {
  spec slopes = segment.blend(hermite_slope(segment.step.interval.fraction_at(time)))

  require is_or_nan(slopes.0, 0.0), is_zero_or_nan(slopes.1)

  claim is_zero_or_nan(segment.velocity_at(time))

  (progress, sway) = segment.blend(hermite(segment.step.interval.fraction_at(time)))
  (swaying, factor) = (slopes.1 + sway.cross(slopes.1), 2.0 / (1.0 + sway.length_squared()))
  zeros.multiplied(slopes.1, sway)
  zeros.added(slopes.1, sway.cross(slopes.1))
  zeros.scaled(swaying, factor)  // So the sway adds nothing to the velocity.

  stepping = segment.step.slope_at(progress) * slopes.0
  from_step = gibbs_rotation(sway).rotate(stepping)
  zeros.rotated(stepping, gibbs_rotation(sway))

  zeros.added(swaying * factor, from_step)
  zeros.scaled(swaying * factor + from_step, segment.step.duration())
}

pub spec fn Segment.its_start(self) -> Quat { @start }
pub spec fn Segment.its_step(self) -> Step { @step }

// Whether the segment has come this far along its step, and isn't swaying.
pub spec fn Segment.is_at(self, time: F64, expected: F64) -> Bool {
  (progress, sway) = @blend(hermite(@step.interval.fraction_at(time)))
  is_or_nan(progress, expected) and is_zero_or_nan(sway)
}

// Whatever its neighbors make of its slopes, a segment goes along its step just once.
pub proof fn makes_its_step_once(segment: Segment, from: F64, to: F64) {
  require segment.step.interval.lasts(from, to)

  claim segment.is_at(from, 0.0) and segment.is_at(to, 1.0)

  fraction_goes_from_0_to_1(segment.step.interval, from, to)
  slopes_have_no_weight(segment, segment.step.interval.fraction_at(from), 0.0)
  slopes_have_no_weight(segment, segment.step.interval.fraction_at(to), 1.0)
}

proof fn slopes_have_no_weight(segment: Segment, fraction: F64, end: F64) {
  require end == 0.0 or end == 1.0, is_or_nan(fraction, end)

  spec weights = hermite(fraction)
  claim is_or_nan(segment.blend(weights).0, end) and is_zero_or_nan(segment.blend(weights).1)

  prove is_or_nan(weights.end, end)
  zeros.as_factor(segment.leaving.sway, weights.leaving)
  zeros.as_factor(segment.arriving.sway, weights.arriving)
}

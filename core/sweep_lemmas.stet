// What a sweep does at its two ends, and how far it banks between them.
part of sweep

pub spec fn Sweep.leaves_at(self, rates: Angles) -> Bool {
  @heading.leaves_at(@step.heading(), rates.heading)
    and @bank.leaves_at(@step.bank(), rates.bank)
    and @pitch.leaves_at(@step.pitch(), rates.pitch)
}

pub spec fn Sweep.arrives_at(self, rates: Angles) -> Bool {
  @heading.arrives_at(@step.heading(), rates.heading)
    and @bank.arrives_at(@step.bank(), rates.bank)
    and @pitch.arrives_at(@step.pitch(), rates.pitch)
}

pub proof fn leaves_from_rest(sweep: Sweep, from: F64, to: F64) {
  require sweep.step.interval.lasts(from, to), sweep.leaves_at(at_rest)

  claim is_zero_or_nan(sweep.velocity_at(from))

  fraction_goes_from_0_to_1(sweep.step.interval, from, to)
  no_slope_is_rest(sweep, from)
}

pub proof fn arrives_at_rest(sweep: Sweep, from: F64, to: F64) {
  require sweep.step.interval.lasts(from, to), sweep.arrives_at(at_rest)

  claim is_zero_or_nan(sweep.velocity_at(to))

  fraction_goes_from_0_to_1(sweep.step.interval, from, to)
  no_slope_is_rest(sweep, to)
}

proof fn no_slope_is_rest(sweep: Sweep, time: F64) {
  require gimbal.are_all_or_nan(
    sweep.progress(hermite_slope(sweep.step.interval.fraction_at(time))),
    0.0,
  )

  claim is_zero_or_nan(sweep.velocity_at(time))

  gimbal.rests_with_its_angles(sweep.gimbal, sweep.change_at(time), sweep.slopes_at(time))
  zeros.scaled(
    sweep.gimbal.velocity(sweep.change_at(time), sweep.slopes_at(time)),
    sweep.step.interval.duration,
  )
}

pub spec fn rates_between(horizon: Horizon, before: Knot, knot: Knot, after: Knot) -> Angles? {
  rates_at(
    knot,
    GimbalStep.between(horizon, before, knot),
    GimbalStep.between(horizon, knot, after),
  )
}

pub spec fn Sweep.goes_between(self, horizon: Horizon, from: Quat, to: Quat) -> Bool {
  identical(@start, from)
    and identical(@gimbal, horizon.gimbal_at(from))
    and identical(@step.change, horizon.change_between(from, to))
}

pub spec fn Sweep.its_turns(self) -> F64 { @step.turns }

// Whether each angle has made this share of its change.
pub spec fn Sweep.is_at(self, time: F64, expected: F64) -> Bool {
  gimbal.are_all_or_nan(@progress(hermite(@step.interval.fraction_at(time))), expected)
}

// Whatever its neighbors make of its paces, a sweep makes each change just once.
pub proof fn makes_its_step_once(sweep: Sweep, from: F64, to: F64) {
  require sweep.step.interval.lasts(from, to)

  claim sweep.is_at(from, 0.0) and sweep.is_at(to, 1.0)

  fraction_goes_from_0_to_1(sweep.step.interval, from, to)
}

pub spec fn Sweep.its_bank_change(self) -> F64 { @step.change.bank }

// Whether the bank that the gimbal is set to is between the two keys' banks, to within 1e-12.
pub spec fn Sweep.banks_between(self, time: F64, first: F64, second: F64) -> Bool {
  is_between_or_nan(
    first + @change_at(time).bank,
    min(first, second) - 1e-12,
    max(first, second) + 1e-12,
  )
}

pub proof fn bank_never_overshoots(
  sweep: Sweep,
  from: F64,
  time: F64,
  to: F64,
  first: F64,
  second: F64,
) {
  require sweep.step.interval.lasts(from, to), -1e100 <= from <= time <= to <= 1e100
  require first.abs() <= 2.0,
    second.abs() <= 2.0,
    identical(sweep.its_bank_change(), second - first)

  claim sweep.banks_between(time, first, second)

  prove 0.0 <= time - from <= to - from

  ranges.share_is_at_most_1(time - from, to - from)
  easing.never_overshoots(sweep.bank, sweep.step.interval.fraction_at(time))
  progress = sweep.bank.progress(hermite(sweep.step.interval.fraction_at(time)))
  if not progress.is_nan() { blend_is_between(first, second, progress) }
}

proof fn blend_is_between(first: F64, second: F64, progress: F64) {
  require first.abs() <= 2.0, second.abs() <= 2.0, -1e-13 <= progress <= 1.0 + 1e-13

  claim min(first, second) - 1e-12
    <= first + (second - first) * progress
    <= max(first, second) + 1e-12
}

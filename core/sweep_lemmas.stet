// What a sweep does at its two ends.
part of sweep

pub spec fn Sweep.lasts(self, from: F64, to: F64) -> Bool {
  identical(@start_time, from) and identical(@step.duration, to - from)
}

pub spec fn Sweep.leaves_at(self, rates: Angles) -> Bool {
  @heading.leaves_at(@step.heading(), rates.heading)
    and @bank.leaves_at(@step.bank(), rates.bank)
    and @pitch.leaves_at(@step.pitch(), rates.pitch)
}

pub spec fn Sweep.arrives_at(self, rates: Angles) -> Bool {
  @heading.arrives_at(@step.heading(), rates.heading)
    and @bank.arrives_at(@step.bank(), rates.bank)
    and @pitch.arrives_at(@step.pitch(), rates.pitch)
}

proof fn fraction_goes_from_0_to_1(sweep: Sweep, from: F64, to: F64) {
  require sweep.lasts(from, to)

  claim is_or_nan(sweep.fraction_at(from), 0.0)
  claim is_or_nan(sweep.fraction_at(to), 1.0)
}

pub proof fn leaves_from_rest(sweep: Sweep, from: F64, to: F64) {
  require sweep.lasts(from, to), sweep.leaves_at(at_rest)

  claim is_zero_or_nan(sweep.velocity_at(from))

  fraction_goes_from_0_to_1(sweep, from, to)
  no_slope_is_rest(sweep, from)
}

pub proof fn arrives_at_rest(sweep: Sweep, from: F64, to: F64) {
  require sweep.lasts(from, to), sweep.arrives_at(at_rest)

  claim is_zero_or_nan(sweep.velocity_at(to))

  fraction_goes_from_0_to_1(sweep, from, to)
  no_slope_is_rest(sweep, to)
}

proof fn no_slope_is_rest(sweep: Sweep, time: F64) {
  require gimbal.are_all_or_nan(sweep.progress(hermite_slope(sweep.fraction_at(time))), 0.0)

  claim is_zero_or_nan(sweep.velocity_at(time))

  gimbal.rests_with_its_angles(sweep.gimbal, sweep.change_at(time), sweep.slopes_at(time))
  zeros.scaled(
    sweep.gimbal.velocity(sweep.change_at(time), sweep.slopes_at(time)),
    sweep.step.duration,
  )
}

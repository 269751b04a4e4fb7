// Shows that an angle never overshoots.
part of easing

pub spec fn Easing.leaves_at(self, leg: Leg, rate: F64) -> Bool {
  identical(@leaving, pace_of(leg, rate))
}

pub spec fn Easing.arrives_at(self, leg: Leg, rate: F64) -> Bool {
  identical(@arriving, pace_of(leg, rate))
}

pub proof fn never_overshoots(easing: Easing, fraction: F64) {
  require is_between_or_nan(fraction, 0.0, 1.0)

  claim is_between_or_nan(easing.progress(cubic.hermite(fraction)), -1e-13, 1.0 + 1e-13)

  if fraction.is_nan() or easing.leaving.is_nan() or easing.arriving.is_nan() { return }
  cubic_is_bounded(easing, fraction)
}

proof fn cubic_is_bounded(easing: Easing, fraction: F64) {
  require 0.0 <= fraction <= 1.0, 0.0 <= easing.leaving <= 3.0, 0.0 <= easing.arriving <= 3.0

  claim -1e-13 <= easing.progress(cubic.hermite(fraction)) <= 1.0 + 1e-13
}

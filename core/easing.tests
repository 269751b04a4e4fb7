import ./cubic { hermite, hermite_slope }

fn leg(change: F64, duration: F64) -> Leg { Leg { change, duration } }

test "steady acceleration gets its exact rate at uneven times" {
  // The angle is time squared, at the times 0.5, 1 and 1.25.
  expect rate_between(leg(0.75, 0.5), leg(0.5625, 0.25)).is_near(2.0, 1e-15)
}

test "rounding in a brief step doesn't spoil a steady rate" {
  (brief, long) = (leg(-2e-12 + 4e-16, 1e-12), leg(-2.0, 1.0))
  expect rate_between(brief, long).is_near(-2.0, 1e-15)
  expect rate_between(long, brief).is_near(-2.0, 1e-15)
}

test "a flick doesn't set the pace of the slow step beside it" {
  expect rate_between(leg(-1.0, 0.001), leg(-1.0, 10.0)).is_near(-0.3, 1e-15)
}

test "an angle is at rest where it turns back, and beside a pause" {
  expect rate_between(leg(1.0, 0.5), leg(each(-2.0, 0.0), 3.0)) == 0.0
}

test "an end makes up for a slow or fast neighbor" {
  (rate, pace) = each((0.0, 1.5), (2.0, 1.0), (6.0, 0.0))
  expect Easing(leg(2.0, 1.0), none, rate).progress(hermite_slope(0.0)) == pace
  expect Easing(leg(2.0, 1.0), rate, none).progress(hermite_slope(1.0)) == pace
}

data Drawn { change: i8, is_tiny: Bool, log_duration: i8 }

fn Drawn.leg(self) -> Leg {
  leg(F64(@change) * if @is_tiny { 1e-13 } else { 0.1 }, (F64(@log_duration) / 2.0).exp2())
}

test "an angle never turns back or overshoots" (before: Drawn?, own: Drawn, after: Drawn?, at: u8) {
  leaving = before.map(drawn => rate_between(drawn.leg(), own.leg()))
  arriving = after.map(drawn => rate_between(own.leg(), drawn.leg()))
  easing = Easing(own.leg(), leaving, arriving)
  expect easing.progress(hermite(0.0)) == 0.0 and easing.progress(hermite(1.0)) == 1.0
  expect easing.progress(hermite_slope(F64(at) / 255.0)) >= -1e-14
}

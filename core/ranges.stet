// Lemmas that follow a range through arithmetic. They allow a NaN, for the reason in zeros.stet.

pub spec fn is_between_or_nan(number: F64, low: F64, high: F64) -> Bool {
  low <= number <= high or number.is_nan()
}

pub proof fn share_is_at_most_1(part: F64, whole: F64) {
  claim if 0.0 <= part <= whole or whole <= part <= 0.0 {
    is_between_or_nan(part / whole, 0.0, 1.0)
  }
}

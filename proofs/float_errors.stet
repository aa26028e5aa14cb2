// Shows that one F32 operation on two half floats is off by less than the margin. So a half float
// that's clear of the F32 result is on the same side of the exact one.

import half { F16 }
import ../exact { Bound, Fraction, bound_of }
import ../ieee { units_in_one }
import ../steps { is_clear_above, is_clear_below, is_scaled, margin }

// An end of an interval, as the code has it and as the claims do.
pub spec data End { number: F32, bound: Bound }
  where stands_for(number, bound), stands_for(-number, bound.negated())

spec fn stands_for(x: F32, bound: Bound) -> Bool {
  opaque
  match bound {
    :minus_infinity => x == -F32.infinity()
    :finite(fraction) => fraction.denominator == units_in_one and is_scaled(x, fraction.numerator)
    :infinity => x == F32.infinity()
  }
}

pub spec fn end_of(x: F16) -> End {
  require not x.to_f32().is_nan()
  claim identical(result.number, x.to_f32()) and result.bound == bound_of(x)

  steps.to_f32_is_value(x)
  End { number: x.to_f32(), bound: bound_of(x) }
}

pub spec fn End.negated(self) -> End { End { number: -@number, bound: @bound.negated() } }

pub spec fn End.negated_if(self, is_negative: Bool) -> End {
  if is_negative { @negated() } else { self }
}

pub spec fn lesser_end(a: End, b: End) -> End {
  claim result.bound.at_most(a.bound) and result.bound.at_most(b.bound)

  orders_agree(a, b)
  orders_agree(b, a)
  if a.number < b.number { a } else { b }
}

pub spec fn greater_end(a: End, b: End) -> End {
  claim a.bound.at_most(result.bound) and b.bound.at_most(result.bound)

  orders_agree(a, b)
  orders_agree(b, a)
  if a.number > b.number { a } else { b }
}

pub spec fn is_between(low: End, x: Fraction, high: End) -> Bool {
  low.bound.at_most(:finite(x)) and Bound.finite(x).at_most(high.bound)
}

pub proof fn negation_swaps_ends(low: End, x: Fraction, high: End) {
  claim is_between(low, x, high) == is_between(high.negated(), x.negated(), low.negated())
}

pub proof fn subtracting_is_adding(x: F32, y: F32) { claim identical(x - y, x + -y) }

// Whether `end`, if it's clear of the F32 `x` on either side, is on that side of `bound` too.
pub spec fn is_covered(x: F32, bound: Bound, end: F16) -> Bool {
  (not is_clear_below(end, x) or bound_of(end).at_most(bound))
    and (not is_clear_above(end, x) or bound.at_most(bound_of(end)))
}

pub proof fn a_sum_is_covered(a: End, b: End, end: F16) {
  require a.bound is :finite(_) or a.bound != b.bound.negated()

  spec sum = a.number + b.number
  claim not sum.is_nan() and is_covered(sum, a.bound.plus(b.bound), end)

  steps.to_f32_is_value(end)
  unfold is_clear_below(end, sum)
  unfold is_clear_above(end, sum)
  if a.bound is :finite(p) and b.bound is :finite(q) {
    sum_error(a.number, p.numerator, b.number, q.numerator, end.to_f32(), steps.value(end))
  }
}

proof fn sum_error(x: F32, m: Int, y: F32, n: Int, end: F32, units: Int) {
  require is_scaled(x, m), is_scaled(y, n)
  claim (x + y).is_finite()
  claim if is_scaled(end, units) and end + margin(end) < x + y { units <= m + n }

  claim if is_scaled(end, units) and end - margin(end) > x + y { units >= m + n } by {
    prove end > x + y
  }
}

// A product is only NaN if it's zero times an infinity.
pub spec fn product_or_zero(a: End, b: End) -> F32 {
  if (a.number * b.number).is_nan() { 0.0 } else { a.number * b.number }
}

pub proof fn a_product_is_covered(a: End, b: End, end: F16) {
  claim is_covered(product_or_zero(a, b), a.bound.times(b.bound), end)

  steps.to_f32_is_value(end)
  signs_agree(a)
  signs_agree(b)
  unfold is_clear_below(end, product_or_zero(a, b))  // The lemmas below go by the margin.
  unfold is_clear_above(end, product_or_zero(a, b))  // The other side.
  if a.bound is :finite(p) and b.bound is :finite(q) {
    product_error(a.number, p.numerator, b.number, q.numerator, end.to_f32(), steps.value(end))
  } else {
    // With an infinite factor, the product is infinite or zero.
    zero_has_no_error(end.to_f32(), steps.value(end))
  }
}

// An end that's clear of an F32 zero is on the same side of the exact zero.
proof fn zero_has_no_error(end: F32, units: Int) {
  claim if is_scaled(end, units) and end + margin(end) < 0.0 { units <= 0 }
  claim if is_scaled(end, units) and end - margin(end) > 0.0 { units >= 0 }
}

proof fn product_error(x: F32, m: Int, y: F32, n: Int, end: F32, units: Int) {
  require is_scaled(x, m), is_scaled(y, n)
  claim (x * y).is_finite()
  claim if is_scaled(end, units) and end + margin(end) < x * y {
    units * units_in_one <= m * n
  } by {
    below_a_product(x, m, y, n, end, units)
  }

  claim if is_scaled(end, units) and end - margin(end) > x * y {
    units * units_in_one >= m * n
  } by {
    above_a_product(x, m, y, n, end, units)
  }
}

proof fn below_a_product(x: F32, m: Int, y: F32, n: Int, end: F32, units: Int) {
  require is_scaled(x, m), is_scaled(y, n), is_scaled(end, units), end + margin(end) < x * y
  claim units * units_in_one <= m * n by {
    // With every sign known, the search is short enough for a user's release.
    cases x >= 0.0
    cases y >= 0.0    // The other factor.
    cases end >= 0.0  // The product, roughly.
  }
}

proof fn above_a_product(x: F32, m: Int, y: F32, n: Int, end: F32, units: Int) {
  require is_scaled(x, m), is_scaled(y, n), is_scaled(end, units), end - margin(end) > x * y
  claim units * units_in_one >= m * n by {
    // With every sign known, the search is short enough for a user's release.
    cases x >= 0.0
    cases y >= 0.0    // The other factor.
    cases end >= 0.0  // The product, roughly.
  }
}

pub proof fn a_quotient_is_covered(a: End, b: End, end: F16) {
  require b.bound.is_positive()

  spec quotient = a.number / b.number
  claim quotient.is_nan() == (a.bound is not :finite(_) and b.bound is :infinity)
  claim if not quotient.is_nan() { is_covered(quotient, a.bound.times(b.bound.inverse()), end) }

  steps.to_f32_is_value(end)
  signs_agree(b)
  unfold stands_for(a.number, a.bound)
  unfold stands_for(b.number, b.bound)
  unfold is_clear_below(end, quotient)
  unfold is_clear_above(end, quotient)
  if a.bound is :finite(p) and b.bound is :finite(q) {
    quotient_error(a.number, p.numerator, b.number, q.numerator, end.to_f32(), steps.value(end))
  } else {
    // With an infinite operand, a quotient that isn't NaN is infinite or zero.
    zero_has_no_error(end.to_f32(), steps.value(end))
  }
}

proof fn quotient_error(x: F32, m: Int, y: F32, n: Int, end: F32, units: Int) {
  require is_scaled(x, m), is_scaled(y, n), n > 0
  claim y >= 5e-8
  claim (x / y).is_finite()
  claim if is_scaled(end, units) and end + margin(end) < x / y {
    units * n <= m * units_in_one
  } by {
    below_a_quotient(x, m, y, n, end, units)
  }

  claim if is_scaled(end, units) and end - margin(end) > x / y {
    units * n >= m * units_in_one
  } by {
    above_a_quotient(x, m, y, n, end, units)
  }
}

proof fn below_a_quotient(x: F32, m: Int, y: F32, n: Int, end: F32, units: Int) {
  require is_scaled(x, m), is_scaled(y, n), is_scaled(end, units), n > 0, y >= 5e-8
  require end + margin(end) < x / y
  claim units * n <= m * units_in_one by { cases end >= 0.0 }
}

proof fn above_a_quotient(x: F32, m: Int, y: F32, n: Int, end: F32, units: Int) {
  require is_scaled(x, m), is_scaled(y, n), is_scaled(end, units), n > 0, y >= 5e-8
  require end - margin(end) > x / y
  claim units * n >= m * units_in_one by { cases end >= 0.0 }
}

pub proof fn a_root_is_covered(a: End, x: Fraction, end: F16) {
  require not a.bound.is_negative()

  spec root = a.number.sqrt()
  claim not root.is_nan()
  claim if is_clear_below(end, root) and a.bound.at_most(:finite(x)) {
    bound_of(end).at_most_root_of(x)
  }

  claim if is_clear_above(end, root) and Bound.finite(x).at_most(a.bound) {
    bound_of(end).at_least_root_of(x)
  }

  steps.to_f32_is_value(end)
  signs_agree(a)
  unfold stands_for(a.number, a.bound)
  if a.bound is :finite(p) and bound_of(end) is :finite(q) and not steps.is_nan(end) {
    root_error(a.number, p.numerator, end.to_f32(), q.numerator)
    exact.order_is_transitive(:finite(q.times(q)), a.bound, :finite(x))
    exact.order_is_transitive(:finite(x), a.bound, :finite(q.times(q)))
  }
}

proof fn root_error(x: F32, m: Int, end: F32, units: Int) {
  require is_scaled(x, m), is_scaled(end, units), x >= 0.0
  claim if end + margin(end) < x.sqrt() and units > 0 { units * units <= m * units_in_one }

  claim if end - margin(end) > x.sqrt() { units >= 0 and units * units >= m * units_in_one } by {
    above_a_root(x, m, end, units)
  }
}

proof fn above_a_root(x: F32, m: Int, end: F32, units: Int) {
  require is_scaled(x, m), is_scaled(end, units), x >= 0.0, end >= 0.0, end - margin(end) > x.sqrt()
  claim units * units >= m * units_in_one
}

pub proof fn signs_agree(a: End) {
  claim not a.number.is_nan()
  claim (a.number > 0.0) == a.bound.is_positive() and (a.number < 0.0) == a.bound.is_negative()

  orders_agree(a, zero_end())
}

pub spec fn zero_end() -> End { end_of(F16.from_bits(0)) }

pub proof fn orders_agree(a: End, b: End) {
  claim (a.number <= b.number) == a.bound.at_most(b.bound)

  if a.bound is :finite(p) and b.bound is :finite(q) {
    steps.units_order_floats(b.number, a.number, q.numerator, p.numerator)
  }
}

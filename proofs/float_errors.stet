// Shows that one F32 operation on two half floats is off by less than the margin. So a half float
// that's clear of the F32 result is on the same side of the exact one.

import half { F16 }
import ../exact { Bound, Fraction, bound_of }
import ../steps { is_clear_above, is_clear_below, is_scaled, margin }

// An end of an interval, as the code has it and as the claims do.
pub spec data End { number: F32, bound: Bound }
  where stands_for(number, bound), stands_for(-number, bound.negated())

spec fn stands_for(x: F32, bound: Bound) -> Bool {
  opaque
  match bound {
    :minus_infinity => x == -F32.infinity()
    :finite(fraction) => fraction.denominator == 1 << 24 and is_scaled(x, fraction.numerator)
    :infinity => x == F32.infinity()
  }
}

pub spec fn end_of(x: F16) -> End {
  require not x.to_f32().is_nan()
  claim identical(result.number, x.to_f32()) and result.bound == bound_of(x)

  steps.to_f32_is_value(x)
  End { number: x.to_f32(), bound: bound_of(x) }
}

pub spec fn End.negated(self) -> End { End { number: -@number, bound: @bound.negated() } }

pub spec fn is_between(low: End, x: Fraction, high: End) -> Bool {
  low.bound.at_most(:finite(x)) and Bound.finite(x).at_most(high.bound)
}

pub proof fn negation_swaps_ends(low: End, x: Fraction, high: End) {
  claim is_between(low, x, high) == is_between(high.negated(), x.negated(), low.negated())
}

pub proof fn subtracting_is_adding(x: F32, y: F32) { claim identical(x - y, x + -y) }

// Whether `end`, if it's clear of the F32 `x` on either side, is on that side of `bound` too.
pub spec fn is_covered(x: F32, bound: Bound, end: F16) -> Bool {
  (not is_clear_below(end, x) or bound_of(end).at_most(bound))
    and (not is_clear_above(end, x) or bound.at_most(bound_of(end)))
}

pub proof fn a_sum_is_covered(a: End, b: End, end: F16) {
  require a.bound is :finite(_) or a.bound != b.bound.negated()

  spec sum = a.number + b.number
  claim not sum.is_nan() and is_covered(sum, a.bound.plus(b.bound), end)

  steps.to_f32_is_value(end)
  unfold is_clear_below(end, sum)
  unfold is_clear_above(end, sum)
  if a.bound is :finite(p) and b.bound is :finite(q) {
    sum_error(a.number, p.numerator, b.number, q.numerator, end.to_f32(), steps.value(end))
  }
}

proof fn sum_error(x: F32, m: Int, y: F32, n: Int, end: F32, units: Int) {
  require is_scaled(x, m), is_scaled(y, n)
  claim (x + y).is_finite()
  claim if is_scaled(end, units) and end + margin(end) < x + y { units <= m + n } by {
    prove end < x + y
  }

  claim if is_scaled(end, units) and end - margin(end) > x + y { units >= m + n } by {
    prove end > x + y
  }
}

part of outward

spec fn is_in_range(x: F32) -> Bool {
  -65_504.0 <= x <= 65_504.0 or x == F32.infinity() or x == -F32.infinity()
}

proof fn sums_keep_order(a: F32, b: F32, c: F32, d: F32) {
  require is_in_range(a), is_in_range(b), is_in_range(c), is_in_range(d), a <= b, c <= d
  claim not (a + c > b + d)
  claim not (a - d > b - c)
}

proof fn roots_keep_order(a: F32, b: F32) {
  require 0.0 <= a <= b
  claim a.sqrt() <= b.sqrt()
}

spec fn Interval.clears(self, lower: F32, upper: F32) -> Bool {
  (lower.is_nan() or steps.is_clear_below(@lower(), lower))
    and (upper.is_nan() or steps.is_clear_above(@upper(), upper))
}

spec fn Interval.low(self) -> End { end_of(@lower()) }
spec fn Interval.high(self) -> End { end_of(@upper()) }

proof fn sums_are_inside(xs: Interval, ys: Interval, sum: Interval) {
  (a, b, c, d) = (xs.low(), xs.high(), ys.low(), ys.high())

  require sum.clears(a.number + c.number, b.number + d.number)

  claim every x: Fraction, y: Fraction {
    if xs.has(x) and ys.has(y) { sum.has(x.plus(y)) }
  } by {
    a_sum_is_inside(a, x, b, c, y, d, sum)
  }
}

proof fn differences_are_inside(xs: Interval, ys: Interval, difference: Interval) {
  (a, b, c, d) = (xs.low(), xs.high(), ys.low(), ys.high())

  require difference.clears(a.number - d.number, b.number - c.number)

  claim every x: Fraction, y: Fraction {
    if xs.has(x) and ys.has(y) { difference.has(x.minus(y)) }
  } by {
    float_errors.subtracting_is_adding(a.number, d.number)
    float_errors.subtracting_is_adding(b.number, c.number)
    float_errors.negation_swaps_ends(c, y, d)
    a_sum_is_inside(a, x, b, d.negated(), y.negated(), c.negated(), difference)
  }
}

proof fn a_sum_is_inside(a: End, x: Fraction, b: End, c: End, y: Fraction, d: End, sum: Interval) {
  require is_between(a, x, b), is_between(c, y, d)
  require sum.clears(a.number + c.number, b.number + d.number)
  claim sum.has(x.plus(y))

  float_errors.a_sum_is_covered(a, c, sum.lower())
  exact.plus_keeps_order(a.bound, :finite(x), c.bound, :finite(y))
  exact.order_is_transitive(bound_of(sum.lower()), a.bound.plus(c.bound), :finite(x.plus(y)))

  float_errors.a_sum_is_covered(b, d, sum.upper())
  exact.plus_keeps_order(:finite(x), b.bound, :finite(y), d.bound)
  exact.order_is_transitive(:finite(x.plus(y)), b.bound.plus(d.bound), bound_of(sum.upper()))
}

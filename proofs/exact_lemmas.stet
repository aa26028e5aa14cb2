// Extends the arithmetic to infinite bounds, and shows how each operation keeps order.

part of exact

internal proof fn order_is_transitive(a: Bound, b: Bound, c: Bound) {
  claim if a.at_most(b) and b.at_most(c) { a.at_most(c) }
}

internal spec fn Bound.negated(self) -> Bound {
  match self {
    :minus_infinity => :infinity
    :finite(x) => :finite(x.negated())
    :infinity => :minus_infinity
  }
}

// The proofs never add opposite infinities.
internal spec fn Bound.plus(self, other: Bound) -> Bound {
  :finite(a) = self else return self
  :finite(b) = other else return other
  :finite(a.plus(b))
}

internal proof fn plus_keeps_order(a: Bound, b: Bound, c: Bound, d: Bound) {
  require a.at_most(b), c.at_most(d)
  require (a is :finite(_) and c is :finite(_)) or (b is :finite(_) and d is :finite(_))
  claim a.plus(c).at_most(b.plus(d))
}

internal spec fn zero() -> Bound { :finite(Fraction { numerator: 0, denominator: 1 }) }

internal spec fn Bound.is_positive(self) -> Bool { not @at_most(zero()) }
internal spec fn Bound.is_negative(self) -> Bool { not zero().at_most(self) }

// Zero times an infinity is zero, since it's zero times every real number.
internal spec fn Bound.times(self, other: Bound) -> Bound {
  if self is :finite(a) and other is :finite(b) { return :finite(a.times(b)) }
  if not @is_positive() and not @is_negative() { return zero() }
  if not other.is_positive() and not other.is_negative() { return zero() }
  if @is_positive() == other.is_positive() { :infinity } else { :minus_infinity }
}

internal proof fn times_commutes(a: Bound, b: Bound) { claim a.times(b) == b.times(a) }

proof fn times_keeps_order(a: Bound, b: Bound, factor: Bound) {
  require a.at_most(b)
  claim if not factor.is_negative() { a.times(factor).at_most(b.times(factor)) }
  claim if factor.is_negative() { b.times(factor).at_most(a.times(factor)) }

  if a is :finite(x) and b is :finite(y) and factor is :finite(z) {
    fraction_times_keeps_order(x, y, z)
  }
}

proof fn fraction_times_keeps_order(a: Fraction, b: Fraction, factor: Fraction) {
  require a.at_most(b)
  claim if factor.numerator >= 0 { a.times(factor).at_most(b.times(factor)) }
  claim if factor.numerator < 0 { b.times(factor).at_most(a.times(factor)) }

  size = factor.abs().numerator * factor.denominator

  // Each comparison is the one of `a` with `b`, times `size` on both sides. A user's release can't
  // find that by itself.
  mul_monotonic(a.numerator * b.denominator, b.numerator * a.denominator, size)
}

// If `x` is between `a` and `b`, then a limit on both of their products is a limit on its own.
internal proof fn ends_limit_a_product(a: Bound, x: Bound, b: Bound, factor: Bound, limit: Bound) {
  require a.at_most(x), x.at_most(b)

  (first, middle, last) = (a.times(factor), x.times(factor), b.times(factor))
  claim if limit.at_most(first) and limit.at_most(last) { limit.at_most(middle) }
  claim if first.at_most(limit) and last.at_most(limit) { middle.at_most(limit) }

  times_keeps_order(a, x, factor)
  times_keeps_order(x, b, factor)
  order_is_transitive(limit, first, middle)  // A lower limit, where `first` is the least product.
}

internal proof fn squaring_keeps_order(a: Bound, b: Bound) {
  require zero().at_most(a), a.at_most(b)
  claim a.times(a).at_most(b.times(b))
}

internal spec fn Bound.inverse(self) -> Bound {
  if self is :finite(x) and x.numerator != 0 { :finite(x.inverse()) } else { zero() }
}

proof fn inverse_reverses_order(a: Bound, b: Bound) {
  require a.is_positive(), a.at_most(b)
  claim b.is_positive() and b.inverse().at_most(a.inverse())
}

// If a divisor is between `near` and `far`, then a limit on dividing by both is a limit on dividing
// by it.
internal proof fn ends_limit_a_quotient(
  a: Bound,
  x: Bound,
  near: Bound,
  y: Bound,
  far: Bound,
  limit: Bound,
) {
  require near.is_positive(), near.at_most(y), y.at_most(far)

  (first, last, quotient) = (a.times(far.inverse()), a.times(near.inverse()), x.times(y.inverse()))
  claim if a.at_most(x) and limit.at_most(first) and limit.at_most(last) { limit.at_most(quotient) }
  claim if x.at_most(a) and first.at_most(limit) and last.at_most(limit) { quotient.at_most(limit) }

  inverse_reverses_order(near, y)
  times_commutes(a, y.inverse())
  times_commutes(a, near.inverse())
  ends_limit_a_product(far.inverse(), y.inverse(), near.inverse(), a, limit)
  if a.at_most(x) { times_keeps_order(a, x, y.inverse()) }
  if x.at_most(a) { times_keeps_order(x, a, y.inverse()) }
  order_is_transitive(limit, a.times(y.inverse()), quotient)
}

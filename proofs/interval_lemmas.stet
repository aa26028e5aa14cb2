part of outward

spec fn is_in_range(x: F32) -> Bool {
  -65_504.0 <= x <= 65_504.0 or x == F32.infinity() or x == -F32.infinity()
}

proof fn sums_keep_order(a: F32, b: F32, c: F32, d: F32) {
  require is_in_range(a), is_in_range(b), is_in_range(c), is_in_range(d), a <= b, c <= d
  claim not (a + c > b + d)
  claim not (a - d > b - c)
}

proof fn roots_keep_order(a: F32, b: F32) {
  require 0.0 <= a <= b
  claim a.sqrt() <= b.sqrt()
}

spec fn Interval.clears(self, lower: F32, upper: F32) -> Bool {
  (lower.is_nan() or steps.is_clear_below(@lower(), lower))
    and (upper.is_nan() or steps.is_clear_above(@upper(), upper))
}

spec fn Interval.low(self) -> End { end_of(@lower()) }
spec fn Interval.high(self) -> End { end_of(@upper()) }

proof fn sums_are_inside(xs: Interval, ys: Interval, sum: Interval) {
  (a, b, c, d) = (xs.low(), xs.high(), ys.low(), ys.high())

  require sum.clears(a.number + c.number, b.number + d.number)

  claim every x: Fraction, y: Fraction {
    if xs.has(x) and ys.has(y) { sum.has(x.plus(y)) }
  } by {
    a_sum_is_inside(a, x, b, c, y, d, sum)
  }
}

proof fn differences_are_inside(xs: Interval, ys: Interval, difference: Interval) {
  (a, b, c, d) = (xs.low(), xs.high(), ys.low(), ys.high())

  require difference.clears(a.number - d.number, b.number - c.number)

  claim every x: Fraction, y: Fraction {
    if xs.has(x) and ys.has(y) { difference.has(x.minus(y)) }
  } by {
    float_errors.subtracting_is_adding(a.number, d.number)
    float_errors.subtracting_is_adding(b.number, c.number)
    float_errors.negation_swaps_ends(c, y, d)
    a_sum_is_inside(a, x, b, d.negated(), y.negated(), c.negated(), difference)
  }
}

proof fn a_sum_is_inside(a: End, x: Fraction, b: End, c: End, y: Fraction, d: End, sum: Interval) {
  require is_between(a, x, b), is_between(c, y, d)
  require sum.clears(a.number + c.number, b.number + d.number)
  claim sum.has(x.plus(y))

  float_errors.a_sum_is_covered(a, c, sum.lower())
  exact.plus_keeps_order(a.bound, :finite(x), c.bound, :finite(y))
  exact.order_is_transitive(bound_of(sum.lower()), a.bound.plus(c.bound), :finite(x.plus(y)))

  float_errors.a_sum_is_covered(b, d, sum.upper())
  exact.plus_keeps_order(:finite(x), b.bound, :finite(y), d.bound)
  exact.order_is_transitive(:finite(x.plus(y)), b.bound.plus(d.bound), bound_of(sum.upper()))
}

proof fn products_are_inside(
  xs: Interval,
  ys: Interval,
  least: F32,
  greatest: F32,
  products: Interval,
) {
  (a, b, c, d) = (xs.low(), xs.high(), ys.low(), ys.high())

  require least <= product_or_zero(a, c) <= greatest, least <= product_or_zero(a, d) <= greatest
  require least <= product_or_zero(b, c) <= greatest, least <= product_or_zero(b, d) <= greatest
  require products.clears(least, greatest)

  claim every x: Fraction, y: Fraction {
    if xs.has(x) and ys.has(y) { products.has(x.times(y)) }
  } by {
    a_corner_is_inside(a, c, least, greatest, products)
    a_corner_is_inside(a, d, least, greatest, products)
    a_corner_is_inside(b, c, least, greatest, products)
    a_corner_is_inside(b, d, least, greatest, products)
    corners_limit_a_product(a.bound, :finite(x), b.bound, c.bound, :finite(y), d.bound, products)
  }
}

spec fn Interval.spans(self, x: Bound) -> Bool {
  bound_of(@lower()).at_most(x) and x.at_most(bound_of(@upper()))
}

proof fn a_corner_is_inside(a: End, b: End, least: F32, greatest: F32, products: Interval) {
  require least <= product_or_zero(a, b) <= greatest, products.clears(least, greatest)
  claim products.spans(a.bound.times(b.bound))

  steps.further_is_clear_too(products.lower(), least, product_or_zero(a, b))
  steps.further_is_clear_too(products.upper(), product_or_zero(a, b), greatest)
  float_errors.a_product_is_covered(a, b, products.lower())
  float_errors.a_product_is_covered(a, b, products.upper())
}

proof fn corners_limit_a_product(
  a: Bound,
  x: Bound,
  b: Bound,
  c: Bound,
  y: Bound,
  d: Bound,
  products: Interval,
) {
  require a.at_most(x), x.at_most(b), c.at_most(y), y.at_most(d)
  require products.spans(a.times(c)), products.spans(a.times(d))
  require products.spans(b.times(c)), products.spans(b.times(d))
  claim products.spans(x.times(y))

  (low, high) = (bound_of(products.lower()), bound_of(products.upper()))
  exact.ends_limit_a_product(a, x, b, c, low)
  exact.ends_limit_a_product(a, x, b, c, high)
  exact.ends_limit_a_product(a, x, b, d, low)
  exact.ends_limit_a_product(a, x, b, d, high)
  exact.times_commutes(x, c)
  exact.times_commutes(x, y)
  exact.times_commutes(x, d)
  exact.ends_limit_a_product(c, y, d, x, low)
  exact.ends_limit_a_product(c, y, d, x, high)
}

spec fn greater_end(a: End, b: End) -> End {
  claim a.bound.at_most(result.bound) and b.bound.at_most(result.bound)

  float_errors.orders_agree(a, b)
  float_errors.orders_agree(b, a)
  if a.number > b.number { a } else { b }
}

proof fn squares_are_inside(xs: Interval, nearest: F32, furthest: F32, squares: Interval) {
  near = greater_end(greater_end(xs.low(), xs.high().negated()), float_errors.zero_end())
  far = greater_end(xs.low().negated(), xs.high())

  require identical(nearest, near.number), identical(furthest, far.number)
  require squares.clears(nearest * nearest, furthest * furthest)

  claim every x: Fraction {
    if xs.has(x) { squares.has(x.times(x)) }
  } by {
    size = if x.numerator < 0 { x.negated() } else { x }
    sizes_are_between(xs.low(), x, xs.high())
    a_square_is_inside(near, size, far, squares)
    prove size.times(size) == x.times(x)
  }
}

proof fn sizes_are_between(a: End, x: Fraction, b: End) {
  near = greater_end(greater_end(a, b.negated()), float_errors.zero_end())
  far = greater_end(a.negated(), b)
  size = if x.numerator < 0 { x.negated() } else { x }

  require is_between(a, x, b)

  claim exact.zero().at_most(near.bound) and is_between(near, size, far)

  float_errors.negation_swaps_ends(a, x, b)
  exact.order_is_transitive(a.bound, :finite(x), :finite(size))
  exact.order_is_transitive(b.negated().bound, :finite(x.negated()), :finite(size))
  exact.order_is_transitive(:finite(size), b.bound, far.bound)
  exact.order_is_transitive(:finite(size), a.negated().bound, far.bound)
}

proof fn a_square_is_inside(a: End, x: Fraction, b: End, squares: Interval) {
  require exact.zero().at_most(a.bound), is_between(a, x, b)
  require squares.clears(a.number * a.number, b.number * b.number)
  claim squares.has(x.times(x))

  float_errors.signs_agree(a)
  float_errors.signs_agree(b)
  float_errors.a_product_is_covered(a, a, squares.lower())
  exact.squaring_keeps_order(a.bound, :finite(x))
  exact.order_is_transitive(bound_of(squares.lower()), a.bound.times(a.bound), :finite(x.times(x)))

  float_errors.a_product_is_covered(b, b, squares.upper())
  exact.order_is_transitive(exact.zero(), a.bound, :finite(x))
  exact.squaring_keeps_order(:finite(x), b.bound)
  exact.order_is_transitive(:finite(x.times(x)), b.bound.times(b.bound), bound_of(squares.upper()))
}

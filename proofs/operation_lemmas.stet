// Shows that each operation's exact result is inside its interval.
//
// Each proof has three parts. `round_outward` leaves the ends clear of the F32 results, by
// rounding_lemmas.stet. So they're also outside the exact results at the operands' ends, by
// float_errors.stet. And the result for any members is between those, by exact_lemmas.stet.

part of outward

proof fn roots_keep_order(a: F32, b: F32) {
  require 0.0 <= a <= b
  claim a.sqrt() <= b.sqrt()
}

proof fn quotients_keep_order(low: F32, high: F32, divisor: F32) {
  require not (low > high)
  claim not (low / divisor.abs() > high / divisor.abs())
}

// Whether the ends are outside these F32s, by a margin. A NaN asks for nothing.
spec fn Interval.clears(self, lower: F32, upper: F32) -> Bool {
  (lower.is_nan() or steps.is_clear_below(@lower(), lower))
    and (upper.is_nan() or steps.is_clear_above(@upper(), upper))
}

proof fn sums_are_inside(xs: Interval, ys: Interval, sum: Interval) {
  (a, b, c, d) = (xs.low(), xs.high(), ys.low(), ys.high())

  require sum.clears(a.number + c.number, b.number + d.number)

  claim every x: Fraction, y: Fraction {
    if xs.has(x) and ys.has(y) { sum.has(x.plus(y)) }
  } by {
    a_sum_is_inside(a, x, b, c, y, d, sum)
  }
}

proof fn differences_are_inside(xs: Interval, ys: Interval, difference: Interval) {
  (a, b, c, d) = (xs.low(), xs.high(), ys.low(), ys.high())

  require difference.clears(a.number - d.number, b.number - c.number)

  claim every x: Fraction, y: Fraction {
    if xs.has(x) and ys.has(y) { difference.has(x.minus(y)) }
  } by {
    float_errors.subtracting_is_adding(a.number, d.number)
    float_errors.subtracting_is_adding(b.number, c.number)
    a_sum_is_inside(a, x, b, d.negated(), y.negated(), c.negated(), difference)
  }
}

proof fn a_sum_is_inside(a: End, x: Fraction, b: End, c: End, y: Fraction, d: End, sum: Interval) {
  require is_between(a, x, b), is_between(c, y, d)
  require sum.clears(a.number + c.number, b.number + d.number)
  claim sum.has(x.plus(y))

  float_errors.a_sum_is_covered(a, c, sum.lower())
  exact.plus_keeps_order(a.bound, :finite(x), c.bound, :finite(y))
  exact.order_is_transitive(bound_of(sum.lower()), a.bound.plus(c.bound), :finite(x.plus(y)))

  // The upper end is the mirror image.
  float_errors.a_sum_is_covered(b, d, sum.upper())
  exact.plus_keeps_order(:finite(x), b.bound, :finite(y), d.bound)  // x + y <= b + d
}

proof fn products_are_inside(
  xs: Interval,
  ys: Interval,
  least: F32,
  greatest: F32,
  products: Interval,
) {
  (a, b, c, d) = (xs.low(), xs.high(), ys.low(), ys.high())

  require are_corners_between(xs, ys, least, greatest), products.clears(least, greatest)

  claim every x: Fraction, y: Fraction {
    if xs.has(x) and ys.has(y) { products.has(x.times(y)) }
  } by {
    corners_are_inside(xs, ys, least, greatest, products)
    corners_limit_a_product(a.bound, :finite(x), b.bound, c.bound, :finite(y), d.bound, products)
  }
}

// A corner is the product of an end of `xs` and an end of `ys`. These are the four, as F32s.
spec fn are_corners_between(xs: Interval, ys: Interval, least: F32, greatest: F32) -> Bool {
  (a, b, c, d) = (xs.low(), xs.high(), ys.low(), ys.high())
  least <= product_or_zero(a, c) <= greatest
    and least <= product_or_zero(a, d) <= greatest
    and least <= product_or_zero(b, c) <= greatest
    and least <= product_or_zero(b, d) <= greatest
}

// Whether it has all four, without rounding.
spec fn Interval.spans_the_corners(self, xs: Interval, ys: Interval) -> Bool {
  (a, b, c, d) = (xs.low().bound, xs.high().bound, ys.low().bound, ys.high().bound)
  @spans(a.times(c)) and @spans(a.times(d)) and @spans(b.times(c)) and @spans(b.times(d))
}

proof fn corners_are_inside(
  xs: Interval,
  ys: Interval,
  least: F32,
  greatest: F32,
  products: Interval,
) {
  (a, b, c, d) = (xs.low(), xs.high(), ys.low(), ys.high())

  require are_corners_between(xs, ys, least, greatest), products.clears(least, greatest)

  claim products.spans_the_corners(xs, ys)

  a_corner_is_inside(a, c, least, greatest, products)  // Both lower ends.
  a_corner_is_inside(a, d, least, greatest, products)  // A lower end and an upper one.
  a_corner_is_inside(b, c, least, greatest, products)  // An upper end and a lower one.
  a_corner_is_inside(b, d, least, greatest, products)  // Both upper ends.
}

proof fn a_corner_is_inside(a: End, b: End, least: F32, greatest: F32, products: Interval) {
  require least <= product_or_zero(a, b) <= greatest, products.clears(least, greatest)
  claim products.spans(a.bound.times(b.bound))

  float_errors.a_product_is_covered(a, b, products.lower())
  float_errors.a_product_is_covered(a, b, products.upper())
}

proof fn corners_limit_a_product(
  a: Bound,
  x: Bound,
  b: Bound,
  c: Bound,
  y: Bound,
  d: Bound,
  products: Interval,
) {
  require a.at_most(x), x.at_most(b), c.at_most(y), y.at_most(d)
  require products.spans(a.times(c)), products.spans(a.times(d))
  require products.spans(b.times(c)), products.spans(b.times(d))
  claim products.spans(x.times(y))

  (low, high) = (bound_of(products.lower()), bound_of(products.upper()))
  exact.ends_limit_a_product(a, x, b, c, low)
  exact.ends_limit_a_product(a, x, b, c, high)
  exact.ends_limit_a_product(a, x, b, d, low)
  exact.ends_limit_a_product(a, x, b, d, high)
  exact.ends_limit_a_product(c, y, d, x, low)
  exact.ends_limit_a_product(c, y, d, x, high)
}

proof fn squares_are_inside(xs: Interval, nearest: F32, furthest: F32, squares: Interval) {
  near = greater_end(greater_end(xs.low(), xs.high().negated()), float_errors.zero_end())
  far = greater_end(xs.low().negated(), xs.high())

  require identical(nearest, near.number), identical(furthest, far.number)
  require squares.clears(nearest * nearest, furthest * furthest)

  claim every x: Fraction {
    if xs.has(x) { squares.has(x.times(x)) }
  } by {
    size = if x.numerator < 0 { x.negated() } else { x }
    sizes_are_between(xs.low(), x, xs.high())
    a_square_is_inside(near, size, far, squares)
    prove size.times(size) == x.times(x)
  }
}

proof fn sizes_are_between(a: End, x: Fraction, b: End) {
  near = greater_end(greater_end(a, b.negated()), float_errors.zero_end())
  far = greater_end(a.negated(), b)
  size = if x.numerator < 0 { x.negated() } else { x }

  require is_between(a, x, b)

  claim exact.zero().at_most(near.bound) and is_between(near, size, far)

  float_errors.negation_swaps_ends(a, x, b)
  exact.order_is_transitive(a.bound, :finite(x), :finite(size))
}

proof fn a_square_is_inside(a: End, x: Fraction, b: End, squares: Interval) {
  require exact.zero().at_most(a.bound), is_between(a, x, b)
  require squares.clears(a.number * a.number, b.number * b.number)
  claim squares.has(x.times(x))

  a_squared_end_is_covered(a, squares.lower())
  exact.squaring_keeps_order(a.bound, :finite(x))  // a * a <= x * x

  // The lower end is at most a * a, and so at most x * x.
  exact.order_is_transitive(bound_of(squares.lower()), a.bound.times(a.bound), :finite(x.times(x)))

  a_squared_end_is_covered(b, squares.upper())
  exact.squaring_keeps_order(:finite(x), b.bound)

  // x * x <= b * b, which is at most the upper end.
  exact.order_is_transitive(:finite(x.times(x)), b.bound.times(b.bound), bound_of(squares.upper()))
}

proof fn a_squared_end_is_covered(a: End, end: F16) {
  spec square = a.number * a.number
  claim not square.is_nan() and float_errors.is_covered(square, a.bound.times(a.bound), end)

  float_errors.signs_agree(a)                     // An end isn't a NaN.
  prove identical(product_or_zero(a, a), square)  // Nor is it both zero and infinite.
  float_errors.a_product_is_covered(a, a, end)
}

proof fn a_zero_member_is_contained(ys: Interval) {
  claim if ys.has(exact.whole_number(0)) { ys.contains(0.0) }

  float_errors.signs_agree(ys.low())
  float_errors.signs_agree(ys.high())
}

proof fn a_divisor_has_one_sign(ys: Interval) {
  require not ys.contains(0.0)
  claim ys.low().number > 0.0 or ys.high().number < 0.0
}

proof fn signs_are_exact(a: F32, b: F32, c: F32, d: F32) {
  sign = F32(1).copysign(c)

  require 0.0 < c <= d or c <= d < 0.0

  claim if c < 0.0 { identical(a * sign, -a) and identical(b * sign, -b) }
  claim if c < 0.0 { identical(c.abs(), -c) and identical(d.abs(), -d) }
  claim if c > 0.0 { identical(a * sign, a) and identical(b * sign, b) }
  claim if c > 0.0 { identical(c.abs(), c) and identical(d.abs(), d) }

  a_sign_is_exact(a, sign)
  a_sign_is_exact(b, sign)
}

proof fn a_sign_is_exact(x: F32, sign: F32) {
  claim if sign == -1.0 { identical(x * sign, -x) } by { prove identical(x * -1.0, -x) }

  claim if sign == 1.0 { identical(x * sign, x) } by { prove identical(x * 1.0, x) }
}

proof fn quotients_are_inside(
  xs: Interval,
  ys: Interval,
  low: F32,
  high: F32,
  near: F32,
  far: F32,
  quotients: Interval,
) {
  (a, b) = (xs.lower().to_f32(), xs.upper().to_f32())
  (c, d) = (ys.lower().to_f32(), ys.upper().to_f32())
  sign = F32(1).copysign(c)

  require identical(low, lesser(a * sign, b * sign)), identical(high, greater(a * sign, b * sign))
  require identical(near, lesser(c.abs(), d.abs())), identical(far, greater(c.abs(), d.abs()))
  require quotients.clears(lesser(low / far, low / near), greater(high / far, high / near))

  claim ys.contains(0.0) or every x: Fraction, y: Fraction {
    if xs.has(x) and ys.has(y) and y.numerator != 0 { quotients.has(x.times(y.inverse())) }
  }

  if ys.contains(0.0) { return }
  a_divisor_has_one_sign(ys)
  signs_are_exact(a, b, c, d)
  one_signed_quotients_are_inside(xs, ys, low, high, near, far, quotients)
}

proof fn one_signed_quotients_are_inside(
  xs: Interval,
  ys: Interval,
  low: F32,
  high: F32,
  near: F32,
  far: F32,
  quotients: Interval,
) {
  is_negative = ys.low().number < 0.0
  (a, b) = (xs.low().negated_if(is_negative), xs.high().negated_if(is_negative))
  (c, d) = (ys.low().negated_if(is_negative), ys.high().negated_if(is_negative))

  require ys.low().number > 0.0 or ys.high().number < 0.0
  require identical(low, lesser_end(a, b).number), identical(high, greater_end(a, b).number)
  require identical(near, lesser_end(c, d).number), identical(far, greater_end(c, d).number)
  require quotients.clears(lesser(low / far, low / near), greater(high / far, high / near))

  claim every x: Fraction, y: Fraction {
    if xs.has(x) and ys.has(y) and y.numerator != 0 { quotients.has(x.times(y.inverse())) }
  } by {
    (top, bottom) = if is_negative { (x.negated(), y.negated()) } else { (x, y) }
    stays_between(xs.low(), x, xs.high(), is_negative)
    stays_between(ys.low(), y, ys.high(), is_negative)
    float_errors.signs_agree(lesser_end(c, d))
    a_quotient_is_inside(
      lesser_end(a, b),
      top,
      greater_end(a, b),
      lesser_end(c, d),
      bottom,
      greater_end(c, d),
      quotients,
    )
  }
}

proof fn stays_between(low: End, x: Fraction, high: End, is_negative: Bool) {
  (a, b) = (low.negated_if(is_negative), high.negated_if(is_negative))
  member = if is_negative { x.negated() } else { x }

  require is_between(low, x, high)

  claim is_between(lesser_end(a, b), member, greater_end(a, b))

  float_errors.negation_swaps_ends(low, x, high)
}

proof fn a_quotient_is_inside(
  low: End,
  x: Fraction,
  high: End,
  near: End,
  y: Fraction,
  far: End,
  quotients: Interval,
) {
  least = lesser(low.number / far.number, low.number / near.number)
  greatest = greater(high.number / far.number, high.number / near.number)

  require is_between(low, x, high), is_between(near, y, far), near.bound.is_positive()
  require quotients.clears(least, greatest)

  claim y.numerator > 0 and quotients.has(x.times(y.inverse()))

  (lower, upper) = (quotients.lower(), quotients.upper())
  exact.order_is_transitive(near.bound, :finite(y), exact.zero())
  exact.order_is_transitive(:finite(y), far.bound, exact.zero())  // `far` is positive, as y is.

  float_errors.a_quotient_is_covered(low, near, lower)
  float_errors.a_quotient_is_covered(low, far, lower)
  steps.further_is_clear_too(lower, least, low.number / near.number)

  exact.ends_limit_a_quotient(
    low.bound,
    :finite(x),
    near.bound,
    :finite(y),
    far.bound,
    bound_of(lower),
  )
  prove bound_of(lower).at_most(:finite(x.times(y.inverse())))

  float_errors.a_quotient_is_covered(high, near, upper)
  float_errors.a_quotient_is_covered(high, far, upper)

  exact.ends_limit_a_quotient(
    high.bound,
    :finite(x),
    near.bound,
    :finite(y),
    far.bound,
    bound_of(upper),
  )
}

proof fn members_are_negative(xs: Interval) {
  require xs.upper().to_f32() < 0.0
  claim every x: Fraction {
    if xs.has(x) { x.numerator < 0 }
  } by {
    float_errors.signs_agree(xs.high())
  }
}

proof fn roots_are_inside(xs: Interval, roots: Interval) {
  (low, high) = (greater_end(xs.low(), float_errors.zero_end()), xs.high())

  require high.number >= 0.0, roots.clears(low.number.sqrt(), high.number.sqrt())

  claim every x: Fraction {
    if xs.has(x) and x.numerator >= 0 { roots.has_root_of(x) }
  } by {
    float_errors.signs_agree(high)
    float_errors.a_root_is_covered(low, x, roots.lower())
    float_errors.a_root_is_covered(high, x, roots.upper())
  }
}

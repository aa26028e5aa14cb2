// Shows that scaling gives the narrowest interval around the exact result.

part of outward

proof fn a_scaled_end_compares_alike(end: F16, k: Int, half: F16) {
  (low, high) = (steps.scaled_down(end, k), steps.scaled_up(end, k))

  require not end.to_f32().is_nan(),
    not half.to_f32().is_nan(),
    Int.min_value() <= k <= Int.max_value()

  claim not low.to_f32().is_nan() and not high.to_f32().is_nan()
  claim low.bits() != ieee.negative_zero_bits and high.bits() != ieee.negative_zero_bits
  claim (half.to_f32() <= low.to_f32()) == bound_of(half).at_most(bound_of(end).scaled(k))
  claim (high.to_f32() <= half.to_f32()) == bound_of(end).scaled(k).at_most(bound_of(half))

  steps.value_orders_floats(end, half)  // Neither has a NaN's bits.
  steps.scaling_rounds_outward(end, k, half)
  steps.value_orders_floats(low, half)
  steps.value_orders_floats(half, high)
  an_excess_compares_bounds(half, end, k)
}

proof fn an_excess_compares_bounds(half: F16, end: F16, k: Int) {
  require not steps.is_nan(half), not steps.is_nan(end)
  claim (steps.excess(half, end, k) <= 0) == bound_of(half).at_most(bound_of(end).scaled(k))
  claim (steps.excess(half, end, k) >= 0) == bound_of(end).scaled(k).at_most(bound_of(half))

  if steps.is_finite(half) and steps.is_finite(end) {
    scaled_units_compare_alike(steps.value(half), steps.value(end), exact.power_of_two(k))
  }
}

proof fn scaled_units_compare_alike(m: Int, n: Int, factor: Fraction) {
  (x, y) = (from_units(m), from_units(n).times(factor))
  claim x.at_most(y) == (m * factor.denominator <= n * factor.numerator)
  claim y.at_most(x) == (m * factor.denominator >= n * factor.numerator)
}

proof fn scaling_keeps_bounds_in_order(a: Bound, b: Bound, k: Int) {
  require a.at_most(b)
  claim a.scaled(k).at_most(b.scaled(k))
}

proof fn scaled_ends_are_in_order(xs: Interval, k: Int) {
  (low, high) = (steps.scaled_down(xs.lower(), k), steps.scaled_up(xs.upper(), k))

  require Int.min_value() <= k <= Int.max_value()

  claim low.to_f32() <= high.to_f32()
    and low.bits() != ieee.negative_zero_bits
    and high.bits() != ieee.negative_zero_bits

  (a, b) = (bound_of(xs.lower()), bound_of(xs.upper()))
  a_scaled_end_compares_alike(xs.lower(), k, xs.lower())
  a_scaled_end_compares_alike(xs.upper(), k, xs.upper())
  a_scaled_end_compares_alike(xs.lower(), k, low)
  a_scaled_end_compares_alike(xs.upper(), k, high)
  float_errors.orders_agree(xs.low(), xs.high())
  scaling_keeps_bounds_in_order(a, b, k)
  exact.order_is_transitive(bound_of(low), a.scaled(k), b.scaled(k))
  exact.order_is_transitive(bound_of(low), b.scaled(k), bound_of(high))
  float_errors.orders_agree(end_of(low), end_of(high))
}

proof fn scaled_ends_are_narrowest(xs: Interval, k: Int, scaled: Interval) {
  require Int.min_value() <= k <= Int.max_value()
  require scaled.lower() == steps.scaled_down(xs.lower(), k)
  require scaled.upper() == steps.scaled_up(xs.upper(), k)

  (low, high) = (bound_of(xs.lower()).scaled(k), bound_of(xs.upper()).scaled(k))
  claim scaled.is_narrowest_over(low, high)

  prove every bits: u16 {
    (half, bound) = (F32.from_half_bits(bits), bound_of(F16.from_bits(bits)))
    half.is_nan()
      or ((half <= scaled.lower().to_f32()) == bound.at_most(low)
        and (scaled.upper().to_f32() <= half) == high.at_most(bound))
  } by {
    if not F32.from_half_bits(bits).is_nan() {
      a_scaled_end_compares_alike(xs.lower(), k, F16.from_bits(bits))
      a_scaled_end_compares_alike(xs.upper(), k, F16.from_bits(bits))
    }
  }
}

proof fn scaled_members_are_inside(xs: Interval, k: Int, scaled: Interval) {
  (a, b) = (bound_of(xs.lower()), bound_of(xs.upper()))

  require scaled.is_narrowest_over(a.scaled(k), b.scaled(k))

  claim every x: Fraction {
    if xs.has(x) { scaled.has(x.times(exact.power_of_two(k))) }
  } by {
    member = Bound.finite(x)
    scaling_keeps_bounds_in_order(a, member, k)
    exact.order_is_transitive(bound_of(scaled.lower()), a.scaled(k), member.scaled(k))

    // The upper end is the mirror image.
    scaling_keeps_bounds_in_order(member, b, k)
    prove b.scaled(k).at_most(bound_of(scaled.upper()))  // It was rounded up.
  }
}

// This goes by the corners and not by the members, since a lone infinity has none.
proof fn products_span_the_scaled_ends(xs: Interval, k: Int, ys: Interval) {
  (a, b, c, d) = (xs.low(), xs.high(), ys.low(), ys.high())
  products = xs.multiply(ys)

  require ys.has(exact.power_of_two(k))

  claim products.spans(a.bound.scaled(k)) and products.spans(b.bound.scaled(k))

  products_span_the_corners(xs, ys)
  factor = Bound.finite(exact.power_of_two(k))
  float_errors.orders_agree(a, b)
  corners_limit_a_product(a.bound, a.bound, b.bound, c.bound, factor, d.bound, products)
  corners_limit_a_product(a.bound, b.bound, b.bound, c.bound, factor, d.bound, products)
  scaling_is_multiplying(a.bound, k)
  scaling_is_multiplying(b.bound, k)
}

proof fn scaling_is_multiplying(a: Bound, k: Int) {
  claim a.scaled(k) == a.times(:finite(exact.power_of_two(k)))
}

proof fn products_span_the_corners(xs: Interval, ys: Interval) {
  (a, b, c, d) = (xs.low(), xs.high(), ys.low(), ys.high())
  products = xs.multiply(ys)

  claim products.spans_the_corners(xs, ys)

  (ac, ad, bc, bd) =
    (product_or_zero(a, c), product_or_zero(a, d), product_or_zero(b, c), product_or_zero(b, d))
  least = lesser(lesser(ac, ad), lesser(bc, bd))
  greatest = greater(greater(ac, ad), greater(bc, bd))
  prove products.clears(least, greatest)
  corners_are_inside(xs, ys, least, greatest, products)
}

// Scales an interval by a power of two. steps.stet does that to each end's bit pattern.

part of outward

// Multiplies both ends by 2^k, and steps neither. An end that overflows, or that loses bits among
// the subnormals, is rounded outward.
pub inline fn Interval.scale_by_power_of_two(self, k: Int) -> Interval {
  claim every x: Fraction {
    if @has(x) { result.has(x.times(exact.power_of_two(k))) }
  }

  claim result.is_narrowest_over(bound_of(@lower()).scaled(k), bound_of(@upper()).scaled(k))
  claim if k == 0 { result == self }

  proof scaled_ends_are_in_order(self, k)
  scaled = between(steps.scaled_down(@lower(), k), steps.scaled_up(@upper(), k))
  proof scaled_ends_are_narrowest(self, k, scaled)
  proof scaled_members_are_inside(self, k, scaled)
  proof steps.a_zero_shift_changes_nothing(@lower())
  proof steps.a_zero_shift_changes_nothing(@upper())
  scaled
}

// This covers any factor that contains 2^k, and so 2^k itself, where that's a half float.
pub proof fn scaling_is_never_wider_than_multiplying(x: Interval, k: Int, factor: Interval) {
  require Int.min_value() <= k <= Int.max_value(), factor.has(exact.power_of_two(k))

  (scaled, products) = (x.scale_by_power_of_two(k), x.multiply(factor))
  claim products.lower().to_f32() <= scaled.lower().to_f32()
  claim scaled.upper().to_f32() <= products.upper().to_f32()

  products_span_the_scaled_ends(x, k, factor)
}

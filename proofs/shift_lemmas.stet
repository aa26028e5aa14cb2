// Shows that scaling a bit pattern gives the nearest half float on one side of the exact result.

part of steps

// Compares `half` with `x` times 2^k, where an infinity stays as it is. It's negative if `half` is
// less, and zero if they're equal.
internal spec fn excess(half: F16, x: F16, k: Int) -> Int {
  if not is_finite(half) or not is_finite(x) { return rank(half) - rank(x) }
  value(half) * Int(2).power(-k) - value(x) * Int(2).power(k)
}

internal proof fn scaling_rounds_outward(x: F16, k: Int, half: F16) {
  (low, high) = (scaled_down(x, k), scaled_up(x, k))

  require not is_nan(x), not is_nan(half), Int.min_value() <= k <= Int.max_value()

  claim not is_nan(low)
    and not is_nan(high)
    and low.bits() != ieee.negative_zero_bits
    and high.bits() != ieee.negative_zero_bits
  claim (value(half) <= value(low)) == (excess(half, x, k) <= 0)
  claim (value(half) >= value(high)) == (excess(half, x, k) >= 0)

  ranks_go_both_ways(x, scaled_rank(rank(x), k))
  ranks_go_both_ways(half, -scaled_rank(-rank(x), k))
  rank_orders_values(low, half)
  rank_orders_values(half, high)
  if is_finite(x) and is_finite(half) {
    a_scaled_rank_is_rounded_down(rank(x), k, rank(half))
    a_scaled_rank_is_rounded_down(-rank(x), k, -rank(half))  // Rounding up is the mirror image.
  }
}

spec fn value_at(n: i32) -> Int {
  opaque

  require -magnitude_mask <= n <= magnitude_mask

  value(from_rank(n))
}

proof fn ranks_go_both_ways(x: F16, n: i32) {
  require -infinity_rank <= n <= infinity_rank
  claim value_at(rank(x)) == value(x) and value_at(-rank(x)) == -value(x) by bits
  claim rank(from_rank(n)) == n and from_rank(n).bits() != ieee.negative_zero_bits by bits
}

proof fn values_rise_with_ranks(m: i32, n: i32) {
  require -infinity_rank <= m <= infinity_rank, -infinity_rank <= n <= infinity_rank
  claim (m < n) == (value_at(m) < value_at(n))

  ranks_go_both_ways(from_rank(m), m)
  ranks_go_both_ways(from_rank(n), n)
  rank_orders_values(from_rank(m), from_rank(n))
}

proof fn a_scaled_rank_is_rounded_down(n: i32, k: Int, half: i32) {
  require -infinity_rank < n < infinity_rank, -infinity_rank < half < infinity_rank
  require Int.min_value() <= k <= Int.max_value()
  claim (half <= scaled_rank(n, k))
    == (value_at(half) * Int(2).power(-k) <= value_at(n) * Int(2).power(k))

  near = max(-widest_shift, min(k, widest_shift))
  wider_shifts_compare_alike(value_at(half), value_at(n), k)
  if n != 0 {
    (significand, exponent) = normalized(n)
    normalizing_keeps_the_value(n)
    shifts_add_up(significand, exponent + 10, near + 40, value_at(n))
    a_rank_is_rounded_down(significand, i32(exponent + near), half)
  }
}

proof fn shifts_add_up(significand: Int, first: Int, second: Int, n: Int) {
  require first >= 0, second >= 0, (significand << first) == n * 1024
  claim (significand << (first + second)) == (n << second) * 1024
}

proof fn normalizing_keeps_the_value(n: i32) {
  (significand, exponent) = (normalized(n).0, normalized(n).1)

  require -infinity_rank < n < infinity_rank, n != 0

  claim 1024 <= max(significand, -significand) < 2048 and -10 <= exponent < 30 by bits
  claim (Int(significand) << (exponent + 10)) == value_at(n) * 1024 by bits
}

// Both sides count in 2^-74s, so that no shift is negative.
proof fn a_rank_is_rounded_down(significand: i32, exponent: i32, half: i32) {
  n = rank_at_most(significand, exponent)
  target = Int(significand) << (exponent + 50)

  require 1024 <= max(significand, -significand) < 2048, -50 <= exponent < 70
  require -infinity_rank < half < infinity_rank

  claim (half <= n) == ((value_at(half) << 50) <= target)

  // The target is from rank `n` up to the next, unless it's out of range.
  prove n == -infinity_rank or (value_at(n) << 50) <= target by bits
  prove n == infinity_rank - 1 or (value_at(n + 1) << 50) > target by bits  // The other side.
  values_rise_with_ranks(half, n + 1)  // So any rank above `n` is past the target.
}

proof fn wider_shifts_compare_alike(m: Int, n: Int, k: Int) {
  near = max(-widest_shift, min(k, widest_shift))

  require -(1 << 40) < m < 1 << 40, -(1 << 40) < n < 1 << 40

  claim ((m << 40) <= (n << (near + 40))) == (m * Int(2).power(-k) <= n * Int(2).power(k))

  shift_is_power(near + 40)
  if 0 <= k <= widest_shift { power_of_sum(2, k, 40) }

  // A wider shift only takes a number further past every half float.
  if k > widest_shift { power_grows_with_exponent(2, widest_shift, k) }
}

internal proof fn a_zero_shift_changes_nothing(x: F16) {
  require not x.to_f32().is_nan(), x.bits() != ieee.negative_zero_bits
  claim scaled_down(x, 0) == x and scaled_up(x, 0) == x

  to_f32_is_value(x)  // Its bits aren't a NaN's.
  scaling_rounds_outward(x, 0, x)
  low = scaled_down(x, 0)
  scaling_rounds_outward(x, 0, low)
  an_unshifted_excess_orders_values(low, x)
  equal_values_have_equal_bits(low, x)
  high = scaled_up(x, 0)
  scaling_rounds_outward(x, 0, high)
  an_unshifted_excess_orders_values(high, x)
  equal_values_have_equal_bits(high, x)
}

proof fn an_unshifted_excess_orders_values(half: F16, x: F16) {
  claim (excess(half, x, 0) <= 0) == (value(half) <= value(x))
  claim (excess(half, x, 0) >= 0) == (value(half) >= value(x))

  rank_orders_values(half, x)  // An infinity's excess goes by rank.
  rank_orders_values(x, half)  // The other way around.
}

proof fn equal_values_have_equal_bits(a: F16, b: F16) {
  require a.bits() != ieee.negative_zero_bits,
    b.bits() != ieee.negative_zero_bits,
    value(a) == value(b)
  claim a == b by bits
}

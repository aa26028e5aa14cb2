// Relates a half float's rank, its value and its F32.

part of steps

proof fn rank_orders_values(a: F16, b: F16) {
  claim (rank(a) < rank(b)) == (value(a) < value(b)) by bits
}

proof fn adjacent_ranks_are_neighbours(low: F16, high: F16) {
  claim if rank(high) == rank(low) + 1 { are_neighbours(low, high) }

  rank_orders_values(low, high)
  prove every bits: u16 {
    if value(low) < value(F16.from_bits(bits)) < value(high) { rank(low) + 1 < rank(high) }
  } by {
    rank_orders_values(low, F16.from_bits(bits))
    rank_orders_values(F16.from_bits(bits), high)
  }
}

// The prover can't reason about how `to_f32` builds a float from bits, but it will try up to 4,096
// values one by one. So a fact about every half float is proved in 16 blocks.
proof fn block_agrees(block: Int) {
  require 0 <= block < 16
  claim every at in 0..4096 { to_f32_agrees(F16.from_bits(u16(block * 4096 + at))) }
}

internal proof fn finiteness_agrees(x: F16) {
  claim is_finite(x) == x.to_f32().is_finite()

  to_f32_is_value(x)
}

internal proof fn value_orders_floats(a: F16, b: F16) {
  claim is_nan(a) == a.to_f32().is_nan() and is_nan(b) == b.to_f32().is_nan()
  claim if not is_nan(a) and not is_nan(b) { (value(a) < value(b)) == (a.to_f32() < b.to_f32()) }

  to_f32_is_value(a)
  to_f32_is_value(b)
  if is_finite(a) and is_finite(b) {
    units_order_floats(a.to_f32(), b.to_f32(), value(a), value(b))
  }
}

internal proof fn equal_floats_have_equal_bits(a: F16, b: F16) {
  require a.bits() != ieee.negative_zero_bits, b.bits() != ieee.negative_zero_bits
  claim if a.to_f32() == b.to_f32() { a.bits() == b.bits() }

  value_orders_floats(a, b)
  value_orders_floats(b, a)
}

internal proof fn units_order_floats(a: F32, b: F32, m: Int, n: Int) {
  require is_scaled(a, m), is_scaled(b, n)
  claim (m < n) == (a < b)

  prove if a < b { F64(a) < F64(b) }
}

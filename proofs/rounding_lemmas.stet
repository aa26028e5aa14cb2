// Shows that rounding an F32 to a half float, and then taking a step, passes it with room to spare.
// That room is what covers the error of the F32 itself.

part of steps

// This is less than half a step from any half float, and far more than an F32's rounding error.
internal spec fn margin(x: F32) -> F32 { x.abs() * 1e-4 + 1e-8 }

internal spec fn is_clear_below(low: F16, x: F32) -> Bool {
  opaque
  low.bits() == ieee.minus_infinity_bits
    or (is_finite(low) and low.to_f32() + margin(low.to_f32()) < x)
}

internal spec fn is_clear_above(high: F16, x: F32) -> Bool {
  opaque
  high.bits() == ieee.infinity_bits
    or (is_finite(high) and high.to_f32() - margin(high.to_f32()) > x)
}

// A number within the margin of a half float rounds to it. So one that rounds to its neighbour is
// outside that margin.
internal proof fn a_step_down_is_clear(x: F32) {
  require not x.is_nan()

  spec low = number_down(F16.from_f32(x))
  claim is_clear_below(low, x)

  rounding_keeps_order(x, x)
  margins_round_back(low)

  // The rounded number is one rank above `low`, unless both are negative infinity.
  prove low.bits() == ieee.minus_infinity_bits
    or (is_finite(low) and rank(F16.from_f32(x)) == rank(low) + 1)
  rounding_keeps_order(x, low.to_f32() + margin(low.to_f32()))
}

internal proof fn a_step_up_is_clear(x: F32) {
  require not x.is_nan()

  spec high = number_up(F16.from_f32(x))
  claim is_clear_above(high, x)

  rounding_keeps_order(x, x)
  margins_round_back(high)

  // The rounded number is one rank below `high`, unless both are infinity.
  prove high.bits() == ieee.infinity_bits
    or (is_finite(high) and rank(F16.from_f32(x)) == rank(high) - 1)
  rounding_keeps_order(high.to_f32() - margin(high.to_f32()), x)
}

internal proof fn a_number_rounds_to_a_number(x: F32) {
  require not x.is_nan()
  claim not is_nan(F16.from_f32(x))

  rounding_keeps_order(x, x)  // This puts its rank between those of the infinities.
}

internal proof fn further_is_clear_too(end: F16, x: F32, y: F32) {
  require x <= y
  claim if is_clear_below(end, x) { is_clear_below(end, y) }
  claim if is_clear_above(end, y) { is_clear_above(end, x) }
}

internal proof fn clear_ends_are_in_order(low: F16, x: F32, y: F32, high: F16) {
  require is_clear_below(low, x), x <= y, is_clear_above(high, y)
  claim low.to_f32() <= high.to_f32()

  margins_round_back(low)
  margins_round_back(high)
  to_f32_is_value(low)
  to_f32_is_value(high)
}

// Rounding an F64 twice may not give the nearest half float, but it never carries it past one.
internal proof fn rounding_passes_no_half(x: F64, half: F16) {
  (number, rounded) = (F64(half.to_f32()), F16.from_f32(F32(x)))
  claim if not x.is_nan() { not is_nan(rounded) }
  claim if number <= x { value(half) <= value(rounded) }
  claim if number >= x { value(half) >= value(rounded) }

  to_f32_is_value(half)
  converting_to_f32_keeps_order(x, x)  // Only a NaN isn't at most itself.
  if not x.is_nan() { a_number_rounds_to_a_number(F32(x)) }
  a_half_rounds_to_itself(half)
  converting_to_f32_keeps_order(number, x)
  converting_to_f32_keeps_order(x, number)
  rounding_keeps_order(F32(number), F32(x))
  rounding_keeps_order(F32(x), F32(number))
  rank_orders_values(half, rounded)
  rank_orders_values(rounded, half)
}

proof fn converting_to_f32_keeps_order(x: F64, y: F64) {
  claim if x <= y { F32(x) <= F32(y) }
}

// This says `half_bits`, since the prover can't work out `from_f32` when it tries each value.
spec fn rounds_back(x: F16) -> Bool {
  (above, below) = (x.to_f32() + margin(x.to_f32()), x.to_f32() - margin(x.to_f32()))
  not is_finite(x)
    or (below < x.to_f32() < above
      and rank(F16.from_bits(above.half_bits())) == rank(x)
      and rank(F16.from_bits(below.half_bits())) == rank(x))
}

proof fn margins_round_back(x: F16) {
  claim rounds_back(x)

  block_rounds_back(Int(x.bits()) / 4096)
}

// The prover tries up to 4,096 values at a time. See `block_agrees` in step_lemmas.stet.
proof fn block_rounds_back(block: Int) {
  require 0 <= block < 16
  claim every at in 0..4096 { rounds_back(F16.from_bits(u16(block * 4096 + at))) }
}

spec fn rounds_to_itself(x: F16) -> Bool {
  is_nan(x) or F32(F64(x.to_f32())).half_bits() == x.bits()
}

proof fn a_half_rounds_to_itself(x: F16) {
  claim rounds_to_itself(x)

  block_rounds_to_itself(Int(x.bits()) / 4096)
}

// The prover tries up to 4,096 values at a time. See `block_agrees` in step_lemmas.stet.
proof fn block_rounds_to_itself(block: Int) {
  require 0 <= block < 16
  claim every at in 0..4096 { rounds_to_itself(F16.from_bits(u16(block * 4096 + at))) }
}

proof fn rounding_keeps_order(x: F32, y: F32) {
  claim if x <= y {
    -infinity_rank <= rank(F16.from_f32(x)) <= rank(F16.from_f32(y)) <= infinity_rank
  }

  if x <= y {
    rounding_keeps_sign(x)
    rounding_keeps_sign(y)
    if x.abs() <= y.abs() { rounding_keeps_size_order(x, y) }
    if y.abs() <= x.abs() { rounding_keeps_size_order(y, x) }
  }
}

proof fn rounding_keeps_sign(x: F32) {
  require not x.is_nan()
  claim if x > 0.0 { x.half_bits() < ieee.sign_bit }
  claim if x < 0.0 { x.half_bits() >= ieee.sign_bit }
  claim if x == 0.0 { (x.half_bits() & magnitude_mask) == 0 }

  rounding_a_subnormal(x)
  prove if x == 0.0 { identical(x.abs() + 0.5, F32(0.5)) }
}

const smallest_normal: F32 = 0.00006103515625

proof fn rounding_keeps_size_order(x: F32, y: F32) {
  require x.abs() <= y.abs()
  claim (x.half_bits() & magnitude_mask) <= (y.half_bits() & magnitude_mask) <= infinity_rank

  rounding_a_subnormal(x)
  rounding_a_subnormal(y)
  prove (x.bits() & 0x7fff_ffff) <= (y.bits() & 0x7fff_ffff) <= 0x7f80_0000
  if y.abs() < smallest_normal { prove x.abs() + 0.5 <= y.abs() + 0.5 }
}

// The F32s just above 0.5 are 2^-24 apart, as the subnormal half floats are. So adding 0.5 rounds a
// small number, and leaves its count of steps in the low bits.
proof fn rounding_a_subnormal(x: F32) {
  require not x.is_nan()

  spec is_small = x.abs() < smallest_normal
  spec sum = x.abs() + 0.5
  claim is_small == ((x.bits() & 0x7fff_ffff) < 0x3880_0000)
  claim if is_small { 0x3f00_0000 <= sum.bits() <= 0x3f00_0400 } by {
    prove 0.5 <= sum <= 0.5 + smallest_normal
  }

  claim if is_small { (x.half_bits() & magnitude_mask) == sum.bits() - 0x3f00_0000 }
  claim (x.half_bits() >= ieee.sign_bit) == (x.bits() >= 0x8000_0000)
}

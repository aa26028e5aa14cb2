// Moves a half float to the neighbouring value, or scales it by a power of two, by arithmetic on
// its bit pattern.
//
// Apart from the sign bit, a half float's pattern counts its steps from zero, through the
// subnormals and every exponent to infinity. So with its sign it's a rank, and a step adds or
// subtracts 1. Both zeros have rank 0.

pub module

must not panic

import half { F16 }
import ./ieee
import ./layout { magnitude_mask, sign_bit }

part proofs/step_lemmas, proofs/rounding_lemmas, proofs/shift_lemmas

const infinity_rank = layout.infinity_bits

// Returns the next half float above `x`. Infinity and NaN stay as they are.
pub inline fn up(x: F16) -> F16 {
  claim if is_nan(x) { result == x } else { not is_nan(result) and value(result) >= value(x) }
  claim if not is_nan(x) and x.bits() != ieee.infinity_bits { are_neighbours(x, result) }
  claim if not x.to_f32().is_nan() { result.to_f32() >= x.to_f32() }
  claim if x.bits() == 0x7bff { result.bits() == ieee.infinity_bits }  // From 65,504.

  // A step adds 1 to the rank.
  prove if not is_nan(x) and x.bits() != ieee.infinity_bits {
    rank(number_up(x)) == rank(x) + 1
  } by bits

  proof adjacent_ranks_are_neighbours(x, number_up(x))
  proof value_orders_floats(number_up(x), x)
  if is_nan(x) { x } else { number_up(x) }
}

// Returns the next half float below `x`. Negative infinity and NaN stay as they are.
pub inline fn down(x: F16) -> F16 {
  claim if is_nan(x) { result == x } else { not is_nan(result) and value(result) <= value(x) }
  claim if not is_nan(x) and x.bits() != ieee.minus_infinity_bits { are_neighbours(result, x) }
  claim if not x.to_f32().is_nan() { result.to_f32() <= x.to_f32() }
  claim if x.bits() == 0xfbff { result.bits() == ieee.minus_infinity_bits }  // From -65,504.

  // A step takes 1 from the rank.
  prove if not is_nan(x) and x.bits() != ieee.minus_infinity_bits {
    rank(x) == rank(number_down(x)) + 1
  } by bits

  proof adjacent_ranks_are_neighbours(number_down(x), x)
  proof value_orders_floats(x, number_down(x))
  if is_nan(x) { x } else { number_down(x) }
}

// These two are for callers that have already ruled out a NaN.
internal inline fn number_up(x: F16) -> F16 { from_rank(min(rank(x) + 1, infinity_rank)) }
internal inline fn number_down(x: F16) -> F16 { from_rank(max(rank(x) - 1, -infinity_rank)) }

// These two return `x` times 2^k, rounded down or up if that isn't a half float. An infinity stays
// as it is. The caller has to rule out a NaN.
internal inline fn scaled_down(x: F16, k: Int) -> F16 { from_rank(scaled_rank(rank(x), k)) }
internal inline fn scaled_up(x: F16, k: Int) -> F16 { from_rank(-scaled_rank(-rank(x), k)) }

// 2^40 takes the smallest half float beyond the largest, and 2^-40 takes the largest below the
// smallest. So going further changes no answer.
const widest_shift = 40

// Scales the half float of rank `n`, and rounds down.
inline fn scaled_rank(n: i32, k: Int) -> i32 {
  require -magnitude_mask <= n <= magnitude_mask

  (significand, exponent) = normalized(n)
  scaled = rank_at_most(significand, exponent + i32(k.clamp(-widest_shift, widest_shift)))
  if n == 0 or max(n, -n) == infinity_rank { n } else { scaled }
}

// Splits the half float of rank `n` into a signed significand and an exponent, in units of 2^-24. A
// subnormal's significand is shifted to fill 11 bits, as the others do.
inline fn normalized(n: i32) -> (i32, i32) {
  require -magnitude_mask <= n <= magnitude_mask

  size = max(n, -n)
  exponent = max((size >> 10) - 1, 0)
  significand = size - exponent * 1024
  spare = i32(u32(significand).leading_zeros()) - 21
  (if n < 0 { -(significand << spare) } else { significand << spare }, exponent - spare)
}

// The reverse of `normalized`. It rounds down, so a subnormal loses its low bits, and a number that
// overflows gets 65,504 or negative infinity.
inline fn rank_at_most(significand: i32, exponent: i32) -> i32 {
  require -2048 < significand < 2048, -128 < exponent < 128

  start = max(exponent, 0) * 1024
  kept = significand >> (-exponent).clamp(0, 11)
  n = if significand < 0 { kept - start } else { kept + start }
  n.clamp(-infinity_rank, infinity_rank - 1)
}

internal inline fn is_nan(x: F16) -> Bool { (x.bits() & magnitude_mask) > infinity_rank }
internal inline fn is_finite(x: F16) -> Bool { (x.bits() & magnitude_mask) < infinity_rank }

// Signs are often unpredictable, so this negates by a mask and not by a branch.
inline fn rank(x: F16) -> i32 {
  ones_if_negative = -i32(x.bits() >> 15)
  (i32(x.bits() & magnitude_mask) ^ ones_if_negative) - ones_if_negative
}

// Rank 0 gives the positive zero.
inline fn from_rank(n: i32) -> F16 {
  require -magnitude_mask <= n <= magnitude_mask

  F16.from_bits(u16(max(n, -n)) | u16(n & sign_bit))
}

// The number that IEEE 754 says a bit pattern stands for, in units of 2^-24. An infinity comes out
// as 65,536, which is beyond every finite value.
pub spec fn value(x: F16) -> Int {
  (exponent, fraction) = (Int((x.bits() >> 10) & 31), Int(x.bits() & 1023))
  size = if exponent == 0 { fraction } else { (1024 + fraction) << (exponent - 1) }
  if x.bits() >= ieee.sign_bit { -size } else { size }
}

// Whether `low` is less than `high`, with no half float between them.
pub spec fn are_neighbours(low: F16, high: F16) -> Bool {
  value(low) < value(high)
    and every bits: u16 { not (value(low) < value(F16.from_bits(bits)) < value(high)) }
}

// `to_f32` gives the number that `value` does, so a claim about one is a claim about the other.
pub proof fn to_f32_is_value(x: F16) {
  claim to_f32_agrees(x)

  block_agrees(Int(x.bits()) / 4096)
}

pub spec fn to_f32_agrees(x: F16) -> Bool {
  number = x.to_f32()
  if is_nan(x) { return number.is_nan() }
  if x.bits() == ieee.infinity_bits { return number == F32.infinity() }
  if x.bits() == ieee.minus_infinity_bits { return number == -F32.infinity() }
  is_scaled(number, value(x)) and is_scaled(-number, -value(x))
}

// Whether `number` is `units` times 2^-24, within the range of the finite half floats. Neither side
// of the equation is rounded.
//
// Read the name as "has this many units". It's public, so it stays, but everywhere else in the
// package *scaling* means multiplying an interval or its ends by 2^k.
pub spec fn is_scaled(number: F32, units: Int) -> Bool {
  -65_504.0 <= number <= 65_504.0
    and -65_504 * ieee.units_in_one <= units <= 65_504 * ieee.units_in_one
    and F64(number) == F64(units) / F64(ieee.units_in_one)
}

// Interval arithmetic on half floats. The exact real result always lies inside the interval.

pub module

must not panic

import half { F16 }
import ./decimals
import ./exact { Bound, Fraction, bound_of }
import ./proofs/corners { Corners }
import ./proofs/float_errors { End, end_of, greater_end, is_between, lesser_end, product_or_zero }
import ./steps
import ./tallies { Tally, as_fraction, infinite_units }

part claim_words
part arithmetic
part scaling
part layers
part terms
part proofs/making_lemmas
part proofs/operation_lemmas
part proofs/scaling_lemmas
part proofs/total_lemmas

const negative_zero = 0x8000

// The numbers from one half float to another, including both. An infinite end means that there's
// no bound on that side.
//
// The ends are kept as bits because a loop over records of plain numbers can be vectorized, and one
// over records of F16s can't.
pub type Interval { lower_bits: u16, upper_bits: u16 }
  // The ends are in order. A comparison with a NaN is false, so neither is one.
  claim F32.from_half_bits(@lower_bits) <= F32.from_half_bits(@upper_bits)
  // A zero end is the positive zero, since `==` compares the bits.
  claim @lower_bits != negative_zero and @upper_bits != negative_zero

Interval is Equal

pub proof fn equal_ends_make_equal_intervals(x: Interval, y: Interval) {
  claim (x == y) == x.has_ends(y.lower().to_f32(), y.upper().to_f32())

  steps.equal_floats_have_equal_bits(x.lower(), y.lower())
  steps.equal_floats_have_equal_bits(x.upper(), y.upper())
}

pub type Problem = not_a_number | not_a_decimal | reversed_ends | no_real_root | mismatched_lengths

Problem is Shown {
  fn text(self) -> Text {
    match self {
      :not_a_number => "an interval can't be made from a NaN"
      :not_a_decimal => "the text isn't a decimal number, such as -1.25 or 3e-4"
      :reversed_ends => "the lower end is above the upper end"
      :no_real_root => "every member of the interval is negative, so none has a square root"
      :mismatched_lengths => "the lists don't have matching lengths"
    }
  }
}

// Returns the interval with exactly these ends.
pub fn Interval.new(lower: F16, upper: F16) -> Interval fails Problem {
  claim succeeds == (lower.to_f32() <= upper.to_f32())
  claim if succeeds { result.has_ends(lower.to_f32(), upper.to_f32()) }

  if steps.is_nan(lower) or steps.is_nan(upper) { fail :not_a_number }
  if lower.to_f32() > upper.to_f32() { fail :reversed_ends }
  between(without_negative_zero(lower), without_negative_zero(upper))
}

// Returns the interval that contains `x` and nothing else.
pub fn Interval.point(x: F16) -> Interval fails Problem {
  claim fails == steps.is_nan(x)
  claim if succeeds { result.lower() == result.upper() }
  claim if succeeds { steps.value(result.lower()) == steps.value(x) }
  claim if succeeds {
    every y: F64 { result.contains(y) == (y == F64(x.to_f32())) }
  }

  if steps.is_nan(x) { fail :not_a_number }
  between(without_negative_zero(x), without_negative_zero(x))
}

// Returns the narrowest interval that contains `x`, which may be an F32. A literal such as 0.1 has
// been rounded before it gets here, so use `parse` for the decimal itself.
pub fn Interval.from_float(x: F64) -> Interval fails Problem {
  claim fails == x.is_nan()
  claim if succeeds { result.is_narrowest_around(x) }

  if x.is_nan() { fail :not_a_number }
  around(x)
}

// Returns the narrowest interval that contains the exact value of a decimal, such as "0.1", "-3" or
// "6.1e-5". It may have any number of digits.
pub fn Interval.parse(text: Str) -> Interval fails Problem {
  claim fails == (exact.written_number(text) is none)
  claim if succeeds and exact.written_number(text) is some(x) { result.is_narrowest_with(x) }

  around_proxy(decimals.proxy_for_text(text) else fail :not_a_decimal)
}

// Returns the narrowest interval that contains a value of any Decimal type.
pub fn Interval.from_decimal<D: Decimal>(x: D) -> Interval {
  claim result.is_narrowest_with(exact.scientific(x.units, -D.places))

  around_units(x.units, D.places)
}

// This isn't generic, so one proof covers every Decimal type.
fn around_units(units: Int, places: Int) -> Interval {
  require 0 <= places <= 18
  claim result.is_narrowest_with(exact.scientific(units, -places))

  around_proxy(decimals.proxy_for_units(units, places))
}

fn around_proxy(proxy: decimals.Proxy) -> Interval {
  claim every x: Fraction {
    if decimals.is_proxy_for(proxy, x) { result.is_narrowest_with(x) }
  }

  interval = around(as_float(proxy))
  proof a_proxy_stands_in(proxy, interval)
  interval
}

inline fn as_float(proxy: decimals.Proxy) -> F64 { F64(proxy) / F64(1 << 25) }

fn around(x: F64) -> Interval {
  proved require not x.is_nan()
  claim result.is_narrowest_around(x)

  nearest = without_negative_zero(F16.from_f32(F32(x)))
  proof steps.rounding_passes_no_half(x, nearest)
  rounded = F64(nearest.to_f32())
  lower = if rounded > x { steps.down(nearest) } else { nearest }
  upper = if rounded < x { steps.up(nearest) } else { nearest }
  proof neighbours_are_narrowest(x, nearest, lower, upper)
  between(lower, upper)
}

// Returns the interval that contains every number.
pub inline fn Interval.whole() -> Interval {
  claim every x: Fraction { result.has(x) }

  Interval { lower_bits: 0xfc00, upper_bits: 0x7c00 }
}

// Returns the narrowest interval that contains both this one and `other`.
pub fn Interval.hull(self, other: Interval) -> Interval {
  claim result.has_ends(
    min(@lower().to_f32(), other.lower().to_f32()),
    max(@upper().to_f32(), other.upper().to_f32()),
  )

  (a, b) = @ends()
  (c, d) = other.ends()
  between(
    if a < c { @lower() } else { other.lower() },
    if b > d { @upper() } else { other.upper() },
  )
}

pub inline fn Interval.lower(self) -> F16 { F16.from_bits(@lower_bits) }
pub inline fn Interval.upper(self) -> F16 { F16.from_bits(@upper_bits) }

pub inline fn Interval.contains(self, x: F64) -> Bool {
  (lower, upper) = @ends()
  F64(lower) <= x <= F64(upper)
}

// Returns the distance between the ends. It's exact, which can take more bits than an F32 has.
pub fn Interval.width(self) -> F64 {
  (lower, upper) = @ends()
  if lower == upper { 0.0 } else { F64(upper) - F64(lower) }  // inf - inf would be a NaN.
}

// Returns the exact middle. If just one end is infinite, it's that end, and the whole line's is 0.
pub fn Interval.midpoint(self) -> F64 {
  (lower, upper) = @ends()
  if lower == -upper { 0.0 } else { (F64(lower) + F64(upper)) / 2.0 }
}

inline fn Interval.is_lone_infinity(self) -> Bool {
  (@lower_bits == 0x7c00) | (@upper_bits == 0xfc00)
}

// Prints every digit of each end, since a shortened one could fall inside the interval.
Interval is Shown {
  fn text(self) -> Text { "[{exact_text(@lower())}, {exact_text(@upper())}]" }
}

fn exact_text(x: F16) -> Text {
  if not x.to_f32().is_finite() { return "{x}" }

  // An odd multiple of 2^-n has exactly n decimal places.
  number = F64(x.to_f32())
  units = (number * F64(1 << 24)).to_int_clamped()
  number.to_fixed(max(24 - units.trailing_zeros(), 0))
}

inline fn between(lower: F16, upper: F16) -> Interval {
  proved require lower.to_f32() <= upper.to_f32()
  proved require lower.bits() != negative_zero and upper.bits() != negative_zero

  Interval { lower_bits: lower.bits(), upper_bits: upper.bits() }
}

inline fn Interval.ends(self) -> (F32, F32) {
  claim is_in_range(result.0) and is_in_range(result.1)

  proof steps.to_f32_is_value(@lower())
  proof steps.to_f32_is_value(@upper())
  (@lower().to_f32(), @upper().to_f32())
}

inline fn without_negative_zero(x: F16) -> F16 {
  claim result.bits() != negative_zero and steps.value(result) == steps.value(x)
  claim if steps.is_nan(x) { result == x } else { result.to_f32() == x.to_f32() }

  proof steps.to_f32_is_value(x)
  if x.bits() == negative_zero { F16.from_bits(0) } else { x }
}

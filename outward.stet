// Interval arithmetic on half floats. The exact real result always lies inside the interval.

pub module

must not panic

import half { F16 }
import ./decimals
import ./exact { Bound, Fraction, bound_of }
import ./proofs/corners { Corners }
import ./proofs/float_errors { End, end_of, greater_end, is_between, lesser_end, product_or_zero }
import ./steps
import ./tallies { Tally, as_fraction, infinite_units }

part claim_words
part layers
part terms
part proofs/making_lemmas
part proofs/operation_lemmas
part proofs/scaling_lemmas
part proofs/total_lemmas

const negative_zero = 0x8000

// The numbers from one half float to another, including both. An infinite end means that there's
// no bound on that side.
//
// The ends are kept as bits because a loop over records of plain numbers can be vectorized, and one
// over records of F16s can't.
pub type Interval { lower_bits: u16, upper_bits: u16 }
  // The ends are in order. A comparison with a NaN is false, so neither is one.
  claim F32.from_half_bits(@lower_bits) <= F32.from_half_bits(@upper_bits)
  // A zero end is the positive zero, since `==` compares the bits.
  claim @lower_bits != negative_zero and @upper_bits != negative_zero

Interval is Equal

pub proof fn equal_ends_make_equal_intervals(x: Interval, y: Interval) {
  claim (x == y) == x.has_ends(y.lower().to_f32(), y.upper().to_f32())

  steps.equal_floats_have_equal_bits(x.lower(), y.lower())
  steps.equal_floats_have_equal_bits(x.upper(), y.upper())
}

pub type Problem = not_a_number | not_a_decimal | reversed_ends | no_real_root | mismatched_lengths

Problem is Shown {
  fn text(self) -> Text {
    match self {
      :not_a_number => "an interval can't be made from a NaN"
      :not_a_decimal => "the text isn't a decimal number, such as -1.25 or 3e-4"
      :reversed_ends => "the lower end is above the upper end"
      :no_real_root => "every member of the interval is negative, so none has a square root"
      :mismatched_lengths => "the lists don't have matching lengths"
    }
  }
}

// Returns the interval with exactly these ends.
pub fn Interval.new(lower: F16, upper: F16) -> Interval fails Problem {
  claim succeeds == (lower.to_f32() <= upper.to_f32())
  claim if succeeds { result.has_ends(lower.to_f32(), upper.to_f32()) }

  if steps.is_nan(lower) or steps.is_nan(upper) { fail :not_a_number }
  if lower.to_f32() > upper.to_f32() { fail :reversed_ends }
  between(without_negative_zero(lower), without_negative_zero(upper))
}

// Returns the interval that contains `x` and nothing else.
pub fn Interval.point(x: F16) -> Interval fails Problem {
  claim fails == steps.is_nan(x)
  claim if succeeds { result.lower() == result.upper() }
  claim if succeeds { steps.value(result.lower()) == steps.value(x) }
  claim if succeeds {
    every y: F64 { result.contains(y) == (y == F64(x.to_f32())) }
  }

  if steps.is_nan(x) { fail :not_a_number }
  between(without_negative_zero(x), without_negative_zero(x))
}

// Returns the narrowest interval that contains `x`, which may be an F32. A literal such as 0.1 has
// been rounded before it gets here, so use `parse` for the decimal itself.
pub fn Interval.from_float(x: F64) -> Interval fails Problem {
  claim fails == x.is_nan()
  claim if succeeds { result.is_narrowest_around(x) }

  if x.is_nan() { fail :not_a_number }
  around(x)
}

// Returns the narrowest interval that contains the exact value of a decimal, such as "0.1", "-3" or
// "6.1e-5". It may have any number of digits.
pub fn Interval.parse(text: Str) -> Interval fails Problem {
  claim fails == (exact.written_number(text) is none)
  claim if succeeds and exact.written_number(text) is some(x) { result.is_narrowest_with(x) }

  around_proxy(decimals.proxy_for_text(text) else fail :not_a_decimal)
}

// Returns the narrowest interval that contains a value of any Decimal type.
pub fn Interval.from_decimal<D: Decimal>(x: D) -> Interval {
  claim result.is_narrowest_with(exact.scientific(x.units, -D.places))

  around_units(x.units, D.places)
}

// This isn't generic, so one proof covers every Decimal type.
fn around_units(units: Int, places: Int) -> Interval {
  require 0 <= places <= 18
  claim result.is_narrowest_with(exact.scientific(units, -places))

  around_proxy(decimals.proxy_for_units(units, places))
}

fn around_proxy(proxy: decimals.Proxy) -> Interval {
  claim every x: Fraction {
    if decimals.is_proxy_for(proxy, x) { result.is_narrowest_with(x) }
  }

  interval = around(as_float(proxy))
  proof a_proxy_stands_in(proxy, interval)
  interval
}

inline fn as_float(proxy: decimals.Proxy) -> F64 { F64(proxy) / F64(1 << 25) }

fn around(x: F64) -> Interval {
  proved require not x.is_nan()
  claim result.is_narrowest_around(x)

  nearest = without_negative_zero(F16.from_f32(F32(x)))
  proof steps.rounding_passes_no_half(x, nearest)
  rounded = F64(nearest.to_f32())
  lower = if rounded > x { steps.down(nearest) } else { nearest }
  upper = if rounded < x { steps.up(nearest) } else { nearest }
  proof neighbours_are_narrowest(x, nearest, lower, upper)
  between(lower, upper)
}

// Returns the interval that contains every number.
pub inline fn Interval.whole() -> Interval {
  claim every x: Fraction { result.has(x) }

  Interval { lower_bits: 0xfc00, upper_bits: 0x7c00 }
}

// Returns the narrowest interval that contains both this one and `other`.
pub fn Interval.hull(self, other: Interval) -> Interval {
  claim result.has_ends(
    min(@lower().to_f32(), other.lower().to_f32()),
    max(@upper().to_f32(), other.upper().to_f32()),
  )

  (a, b) = @ends()
  (c, d) = other.ends()
  between(
    if a < c { @lower() } else { other.lower() },
    if b > d { @upper() } else { other.upper() },
  )
}

pub inline fn Interval.lower(self) -> F16 { F16.from_bits(@lower_bits) }
pub inline fn Interval.upper(self) -> F16 { F16.from_bits(@upper_bits) }

pub inline fn Interval.contains(self, x: F64) -> Bool {
  (lower, upper) = @ends()
  F64(lower) <= x <= F64(upper)
}

// Returns the distance between the ends. It's exact, which can take more bits than an F32 has.
pub fn Interval.width(self) -> F64 {
  (lower, upper) = @ends()
  if lower == upper { 0.0 } else { F64(upper) - F64(lower) }  // inf - inf would be a NaN.
}

// Returns the exact middle. If just one end is infinite, it's that end, and the whole line's is 0.
pub fn Interval.midpoint(self) -> F64 {
  (lower, upper) = @ends()
  if lower == -upper { 0.0 } else { (F64(lower) + F64(upper)) / 2.0 }
}

// The operations are inline and only choose between values, so that a caller's loop over lists of
// intervals is vectorized. Each gives the whole line if an operand is a lone infinity, since
// nothing can tell what that number was before it overflowed.

pub inline fn Interval.add(self, other: Interval) -> Interval {
  claim if @has_no_members() or other.has_no_members() { result == Interval.whole() }
  claim every x: Fraction, y: Fraction {
    if @has(x) and other.has(y) { result.has(x.plus(y)) }
  }

  (a, b) = @ends()
  (c, d) = other.ends()
  sum = round_outward(a + c, b + d)
  proof sums_are_inside(self, other, sum)
  whole_if(@is_lone_infinity() or other.is_lone_infinity(), sum)
}

pub inline fn Interval.subtract(self, other: Interval) -> Interval {
  claim if @has_no_members() or other.has_no_members() { result == Interval.whole() }
  claim every x: Fraction, y: Fraction {
    if @has(x) and other.has(y) { result.has(x.minus(y)) }
  }

  (a, b) = @ends()
  (c, d) = other.ends()
  difference = round_outward(a - d, b - c)
  proof differences_are_inside(self, other, difference)
  whole_if(@is_lone_infinity() or other.is_lone_infinity(), difference)
}

pub inline fn Interval.multiply(self, other: Interval) -> Interval {
  claim if @has_no_members() or other.has_no_members() { result == Interval.whole() }
  claim every x: Fraction, y: Fraction {
    if @has(x) and other.has(y) { result.has(x.times(y)) }
  }

  (a, b) = @ends()
  (c, d) = other.ends()
  (ac, ad, bc, bd) = (product(a, c), product(a, d), product(b, c), product(b, d))
  least = lesser(lesser(ac, ad), lesser(bc, bd))
  greatest = greater(greater(ac, ad), greater(bc, bd))
  products = round_outward(least, greatest)
  proof products_are_inside(self, other, least, greatest, products)
  whole_if(@is_lone_infinity() or other.is_lone_infinity(), products)
}

// An infinite end stands for real numbers without a bound, and zero times any of those is zero.
inline fn product(a: F32, b: F32) -> F32 {
  result = a * b
  if result.is_nan() { 0.0 } else { result }
}

// Returns the whole line if the divisor contains zero, even as an end.
pub inline fn Interval.divide(self, divisor: Interval) -> Interval {
  claim if @has_no_members() or divisor.has_no_members() { result == Interval.whole() }
  claim if divisor.contains(0.0) { result == Interval.whole() }
  claim if divisor.has(Fraction { numerator: 0, denominator: 1 }) { result == Interval.whole() }
  claim every x: Fraction, y: Fraction {
    if @has(x) and divisor.has(y) and y.numerator != 0 { result.has(x.times(y.inverse())) }
  }

  (a, b) = @ends()
  (c, d) = divisor.ends()

  // Negating both operands of a negative divisor leaves only the positive case.
  sign = F32(1).copysign(c)
  (low, high) = (lesser(a * sign, b * sign), greater(a * sign, b * sign))
  (near, far) = (lesser(c.abs(), d.abs()), greater(c.abs(), d.abs()))

  proof quotients_keep_order(low, high, c)
  proof quotients_keep_order(low, high, d)

  // Dividing by `far` may be inf / inf. It goes first, so that its NaN is passed over.
  quotient = round_outward(lesser(low / far, low / near), greater(high / far, high / near))
  proof a_zero_member_is_contained(divisor)
  proof quotients_are_inside(self, divisor, low, high, near, far, quotient)
  whole_if(@is_lone_infinity() or divisor.is_lone_infinity() or divisor.contains(0.0), quotient)
}

// Both factors are one number, so this can be narrower than `x.multiply(x)` if `x` straddles zero.
pub inline fn Interval.square(self) -> Interval {
  claim if @has_no_members() { result == Interval.whole() }
  claim every x: Fraction {
    if @has(x) { result.has(x.times(x)) }
  }

  (a, b) = @ends()
  (nearest, furthest) = (greater(greater(a, -b), 0.0), greater(-a, b))
  squares = round_outward(nearest * nearest, furthest * furthest)
  proof squares_are_inside(self, nearest, furthest, squares)
  whole_if(@is_lone_infinity(), squares)
}

// Returns the roots of the members that aren't negative, and fails if there are none. Negative
// members aren't refused, because widening gives them even to a sum of squares.
pub inline fn Interval.sqrt(self) -> Interval fails Problem {
  claim fails == (@upper().to_f32() < 0.0)
  claim if succeeds and @has_no_members() { result == Interval.whole() }
  claim every x: Fraction {
    if @has(x) and x.numerator >= 0 { succeeds and result.has_root_of(x) }
  }

  (a, b) = @ends()
  if b < 0.0 {
    proof members_are_negative(self)
    fail :no_real_root
  }

  proof roots_keep_order(greater(a, 0.0), b)
  roots = round_outward(greater(a, 0.0).sqrt(), b.sqrt())
  proof roots_are_inside(self, roots)
  whole_if(@is_lone_infinity(), roots)
}

// Whatever the numbers behind the operands were, even if they overflowed, no bounds miss the truth.
pub proof fn no_operation_misses_the_truth(xs: Interval, x: Fraction, ys: Interval, y: Fraction) {
  require xs.may_stand_for(x), ys.may_stand_for(y)
  claim xs.add(ys).has(x.plus(y))
  claim xs.subtract(ys).has(x.minus(y))
  claim xs.multiply(ys).has(x.times(y))
  claim if y.numerator != 0 and xs.divide(ys) returns quotients {
    quotients.has(x.times(y.inverse()))
  }

  claim xs.square().has(x.times(x))
  claim if x.numerator >= 0 and xs.sqrt() returns roots { roots.has_root_of(x) }
}

// Multiplies both ends by 2^k, and steps neither. An end that overflows, or that loses bits among
// the subnormals, is rounded outward.
pub inline fn Interval.scale_by_power_of_two(self, k: Int) -> Interval {
  claim every x: Fraction {
    if @has(x) { result.has(x.times(exact.power_of_two(k))) }
  }

  claim result.is_narrowest_over(bound_of(@lower()).scaled(k), bound_of(@upper()).scaled(k))
  claim if k == 0 { result == self }

  proof scaled_ends_are_in_order(self, k)
  scaled = between(steps.scaled_down(@lower(), k), steps.scaled_up(@upper(), k))
  proof scaled_ends_are_narrowest(self, k, scaled)
  proof scaled_members_are_inside(self, k, scaled)
  proof steps.a_zero_shift_changes_nothing(@lower())
  proof steps.a_zero_shift_changes_nothing(@upper())
  scaled
}

// This covers any factor that contains 2^k, and so 2^k itself, where that's a half float.
pub proof fn scaling_is_never_wider_than_multiplying(x: Interval, k: Int, factor: Interval) {
  require Int.min_value() <= k <= Int.max_value(), factor.has(exact.power_of_two(k))

  (scaled, products) = (x.scale_by_power_of_two(k), x.multiply(factor))
  claim products.lower().to_f32() <= scaled.lower().to_f32()
  claim scaled.upper().to_f32() <= products.upper().to_f32()

  products_span_the_scaled_ends(x, k, factor)
}

// Rounds the ends to half floats, and moves each one step outward.
//
// One step is enough, although the ends have then been rounded twice. Every half float is also an
// F32, so neither rounding can carry a number past one. The exact end is therefore between the
// rounded end's two neighbours.
//
// An end is only NaN if an operand is a lone infinity, as in inf - inf. That side gets no bound.
inline fn round_outward(lower: F32, upper: F32) -> Interval {
  proved require not (lower > upper)
  claim result.clears(lower, upper)
  claim if not lower.is_nan() { result.lower() == steps.down(F16.from_f32(lower)) }
  claim if not upper.is_nan() { result.upper() == steps.up(F16.from_f32(upper)) }

  (least, greatest) = (greater(lower, -F32.infinity()), lesser(upper, F32.infinity()))
  low = steps.number_down(F16.from_f32(least))
  high = steps.number_up(F16.from_f32(greatest))
  proof {
    steps.a_step_down_is_clear(least)
    steps.a_step_up_is_clear(greatest)
    steps.clear_ends_are_in_order(low, least, greatest, high)
  }

  // Neither end is a NaN, so these are ordinary steps. Without this, the search is very long.
  proof {
    steps.a_number_rounds_to_a_number(least)
    steps.a_number_rounds_to_a_number(greatest)
    prove if not lower.is_nan() { identical(least, lower) }
    prove if not upper.is_nan() { identical(greatest, upper) }
    prove low == steps.down(F16.from_f32(least)) and high == steps.up(F16.from_f32(greatest))
  }

  between(low, high)
}

inline fn whole_if(is_unknown: Bool, x: Interval) -> Interval {
  if is_unknown { Interval.whole() } else { x }
}

inline fn Interval.is_lone_infinity(self) -> Bool {
  (@lower_bits == 0x7c00) | (@upper_bits == 0xfc00)
}

// Unlike `min` and `max`, these take one instruction, and return `b` if `a` is a NaN.
inline fn lesser(a: F32, b: F32) -> F32 {
  if a < b { a } else { b }
}

inline fn greater(a: F32, b: F32) -> F32 {
  if a > b { a } else { b }
}

// Prints every digit of each end, since a shortened one could fall inside the interval.
Interval is Shown {
  fn text(self) -> Text { "[{exact_text(@lower())}, {exact_text(@upper())}]" }
}

fn exact_text(x: F16) -> Text {
  if not x.to_f32().is_finite() { return "{x}" }

  // An odd multiple of 2^-n has exactly n decimal places.
  number = F64(x.to_f32())
  units = (number * F64(1 << 24)).to_int_clamped()
  number.to_fixed(max(24 - units.trailing_zeros(), 0))
}

inline fn between(lower: F16, upper: F16) -> Interval {
  proved require lower.to_f32() <= upper.to_f32()
  proved require lower.bits() != negative_zero and upper.bits() != negative_zero

  Interval { lower_bits: lower.bits(), upper_bits: upper.bits() }
}

inline fn Interval.ends(self) -> (F32, F32) {
  claim is_in_range(result.0) and is_in_range(result.1)

  proof steps.to_f32_is_value(@lower())
  proof steps.to_f32_is_value(@upper())
  (@lower().to_f32(), @upper().to_f32())
}

inline fn without_negative_zero(x: F16) -> F16 {
  claim result.bits() != negative_zero and steps.value(result) == steps.value(x)
  claim if steps.is_nan(x) { result == x } else { result.to_f32() == x.to_f32() }

  proof steps.to_f32_is_value(x)
  if x.bits() == negative_zero { F16.from_bits(0) } else { x }
}

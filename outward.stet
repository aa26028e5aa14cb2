// Interval arithmetic on half floats. The exact real result always lies inside the interval.

pub module

import half { F16 }
import ./decimals
import ./steps

// The numbers from one half float to another, including both. An infinite end means that there's
// no bound on that side.
//
// The ends are kept as bits because a loop over records of plain numbers can be vectorized, and one
// over records of F16s can't. A comparison with a NaN is false, so the `where` rules those out too.
pub type Interval { lower_bits: u16, upper_bits: u16 }
  where F32.from_half_bits(lower_bits) <= F32.from_half_bits(upper_bits)

// A zero end is always the positive zero, so intervals with the same members are equal.
Interval is Equal

pub type Problem = not_a_number | not_a_decimal | reversed_ends | no_real_root

Problem is Shown {
  fn text(self) -> Text {
    match self {
      :not_a_number => "an interval can't be made from a NaN"
      :not_a_decimal => "the text isn't a decimal number, such as -1.25 or 3e-4"
      :reversed_ends => "the lower end is above the upper end"
      :no_real_root => "every member of the interval is negative, so none has a square root"
    }
  }
}

// Returns the interval with exactly these ends.
pub fn Interval.new(lower: F16, upper: F16) -> Interval fails Problem {
  if steps.is_nan(lower) or steps.is_nan(upper) { fail :not_a_number }
  if lower.to_f32() > upper.to_f32() { fail :reversed_ends }
  between(without_negative_zero(lower), without_negative_zero(upper))
}

// Returns the interval that contains `x` and nothing else.
pub fn Interval.point(x: F16) -> Interval fails Problem {
  claim fails == steps.is_nan(x)
  claim if succeeds { result.lower() == result.upper() }
  claim if succeeds { steps.value(result.lower()) == steps.value(x) }
  claim if succeeds {
    every y: F64 { result.contains(y) == (y == F64(x.to_f32())) }
  }

  proof steps.value_orders_floats(x, without_negative_zero(x))
  proof steps.value_orders_floats(without_negative_zero(x), x)
  if steps.is_nan(x) { fail :not_a_number }
  between(without_negative_zero(x), without_negative_zero(x))
}

// Returns the narrowest interval that contains `x`, which may be an F32. A literal such as 0.1 has
// been rounded before it gets here, so use `parse` for the decimal itself.
pub fn Interval.from_float(x: F64) -> Interval fails Problem {
  if x.is_nan() { fail :not_a_number }
  around(x)
}

// Returns the narrowest interval that contains the exact value of a decimal, such as "0.1", "-3" or
// "6.1e-5". It may have any number of digits.
pub fn Interval.parse(text: Str) -> Interval fails Problem {
  around(decimals.proxy_for_text(text) else fail :not_a_decimal)
}

// Returns the narrowest interval that contains a value of any Decimal type.
pub fn Interval.from_decimal<D: Decimal>(x: D) -> Interval {
  around(decimals.proxy_for_units(x.units, D.places))
}

fn around(x: F64) -> Interval {
  nearest = without_negative_zero(F16.from_f64(x))
  rounded = F64(nearest.to_f32())
  between(
    if rounded > x { steps.down(nearest) } else { nearest },
    if rounded < x { steps.up(nearest) } else { nearest },
  )
}

// Returns the interval that contains every number.
pub inline fn Interval.whole() -> Interval { Interval { lower_bits: 0xfc00, upper_bits: 0x7c00 } }

// Returns the narrowest interval that contains both this one and `other`.
pub fn Interval.hull(self, other: Interval) -> Interval {
  (a, b) = @ends()
  (c, d) = other.ends()
  between(
    if a < c { @lower() } else { other.lower() },
    if b > d { @upper() } else { other.upper() },
  )
}

pub inline fn Interval.lower(self) -> F16 { F16.from_bits(@lower_bits) }
pub inline fn Interval.upper(self) -> F16 { F16.from_bits(@upper_bits) }

pub inline fn Interval.contains(self, x: F64) -> Bool {
  (lower, upper) = @ends()
  F64(lower) <= x <= F64(upper)
}

// Returns the distance between the ends. It's exact, which can take more bits than an F32 has.
pub fn Interval.width(self) -> F64 {
  (lower, upper) = @ends()
  if lower == upper { 0.0 } else { F64(upper) - F64(lower) }  // inf - inf would be a NaN.
}

// Returns the exact middle. If just one end is infinite, it's that end, and the whole line's is 0.
pub fn Interval.midpoint(self) -> F64 {
  (lower, upper) = @ends()
  if lower == -upper { 0.0 } else { (F64(lower) + F64(upper)) / 2.0 }
}

// The operations are inline and only choose between values, so that a caller's loop over lists of
// intervals is vectorized.

pub inline fn Interval.add(self, other: Interval) -> Interval {
  (a, b) = @ends()
  (c, d) = other.ends()
  round_outward(a + c, b + d)
}

pub inline fn Interval.subtract(self, other: Interval) -> Interval {
  (a, b) = @ends()
  (c, d) = other.ends()
  round_outward(a - d, b - c)
}

pub inline fn Interval.multiply(self, other: Interval) -> Interval {
  (a, b) = @ends()
  (c, d) = other.ends()
  (ac, ad, bc, bd) = (product(a, c), product(a, d), product(b, c), product(b, d))
  round_outward(lesser(lesser(ac, ad), lesser(bc, bd)), greater(greater(ac, ad), greater(bc, bd)))
}

// An infinite end stands for real numbers without a bound, and zero times any of those is zero.
inline fn product(a: F32, b: F32) -> F32 {
  result = a * b
  if result.is_nan() { 0.0 } else { result }
}

// Returns the whole line if the divisor contains zero, even as an end.
pub inline fn Interval.divide(self, divisor: Interval) -> Interval {
  claim if divisor.contains(0.0) { result == Interval.whole() }

  (a, b) = @ends()
  (c, d) = divisor.ends()

  // Negating both operands of a negative divisor leaves only the positive case.
  sign = F32(1).copysign(c)
  (low, high) = (lesser(a * sign, b * sign), greater(a * sign, b * sign))
  (near, far) = (lesser(c.abs(), d.abs()), greater(c.abs(), d.abs()))

  // Dividing by `far` may be inf / inf. It goes first, so that its NaN is passed over.
  quotient = round_outward(lesser(low / far, low / near), greater(high / far, high / near))
  if divisor.contains(0.0) { Interval.whole() } else { quotient }
}

// This is narrower than `x.multiply(x)` if `x` contains zero, since both factors are one number.
pub inline fn Interval.square(self) -> Interval {
  (a, b) = @ends()
  (nearest, furthest) = (greater(greater(a, -b), 0.0), greater(-a, b))
  round_outward(nearest * nearest, furthest * furthest)
}

// Returns the roots of the members that aren't negative, and fails if there are none. Negative
// members aren't refused, because widening gives them even to a sum of squares.
pub inline fn Interval.sqrt(self) -> Interval fails Problem {
  claim fails == (@upper().to_f32() < 0.0)

  (a, b) = @ends()
  if b < 0.0 { fail :no_real_root }
  round_outward(greater(a, 0.0).sqrt(), b.sqrt())
}

// Rounds the ends to half floats, and moves each one step outward.
//
// One step is enough, although the ends have then been rounded twice. Every half float is also an
// F32, so neither rounding can carry a number past one. The exact end is therefore between the
// rounded end's two neighbours.
//
// An end is only NaN if an operand is a lone infinity, as in inf - inf. That side gets no bound.
inline fn round_outward(lower: F32, upper: F32) -> Interval {
  between(
    steps.number_down(F16.from_f32(greater(lower, -F32.infinity()))),
    steps.number_up(F16.from_f32(lesser(upper, F32.infinity()))),
  )
}

// Unlike `min` and `max`, these take one instruction, and return `b` if `a` is a NaN.
inline fn lesser(a: F32, b: F32) -> F32 {
  if a < b { a } else { b }
}

inline fn greater(a: F32, b: F32) -> F32 {
  if a > b { a } else { b }
}

// Prints every digit of each end, since a shortened one could fall inside the interval.
Interval is Shown {
  fn text(self) -> Text { "[{exact_text(@lower())}, {exact_text(@upper())}]" }
}

fn exact_text(x: F16) -> Text {
  if not x.to_f32().is_finite() { return "{x}" }

  // A half float is a multiple of 2^-24, so it has at most 24 places.
  digits = F64(x.to_f32()).to_fixed(24)
  last = digits.bytes.find_last_where(byte => byte != '0') else panic("there's always a point")
  digits.first_bytes(last + 1).trim_suffix(".")
}

inline fn between(lower: F16, upper: F16) -> Interval {
  Interval { lower_bits: lower.bits(), upper_bits: upper.bits() }
}

inline fn Interval.ends(self) -> (F32, F32) { (@lower().to_f32(), @upper().to_f32()) }

inline fn without_negative_zero(x: F16) -> F16 {
  if x.bits() == 0x8000 { F16.from_bits(0) } else { x }
}

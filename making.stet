// Makes an interval from half floats, a float, a decimal or two other intervals.

part of outward

// Returns the interval with exactly these ends.
pub fn Interval.new(lower: F16, upper: F16) -> Interval fails Problem {
  claim succeeds == (lower.to_f32() <= upper.to_f32())
  claim if succeeds { result.has_ends(lower.to_f32(), upper.to_f32()) }

  if steps.is_nan(lower) or steps.is_nan(upper) { fail :not_a_number }
  if lower.to_f32() > upper.to_f32() { fail :reversed_ends }
  between(without_negative_zero(lower), without_negative_zero(upper))
}

// Returns the interval that contains `x` and nothing else.
pub fn Interval.point(x: F16) -> Interval fails Problem {
  claim fails == steps.is_nan(x)
  claim if succeeds { result.lower() == result.upper() }
  claim if succeeds { steps.value(result.lower()) == steps.value(x) }
  claim if succeeds {
    every y: F64 { result.contains(y) == (y == F64(x.to_f32())) }
  }

  if steps.is_nan(x) { fail :not_a_number }
  between(without_negative_zero(x), without_negative_zero(x))
}

// Returns the narrowest interval that contains `x`, which may be an F32. A literal such as 0.1 has
// been rounded before it gets here, so use `parse` for the decimal itself.
pub fn Interval.from_float(x: F64) -> Interval fails Problem {
  claim fails == x.is_nan()
  claim if succeeds { result.is_narrowest_around(x) }

  if x.is_nan() { fail :not_a_number }
  around(x)
}

// Returns the narrowest interval that contains the exact value of a decimal, such as "0.1", "-3" or
// "6.1e-5". It may have any number of digits.
pub fn Interval.parse(text: Str) -> Interval fails Problem {
  claim fails == (exact.written_number(text) is none)
  claim if succeeds and exact.written_number(text) is some(x) { result.is_narrowest_with(x) }

  around_proxy(decimals.proxy_for_text(text) else fail :not_a_decimal)
}

// Returns the narrowest interval that contains a value of any Decimal type.
pub fn Interval.from_decimal<D: Decimal>(x: D) -> Interval {
  claim result.is_narrowest_with(exact.scientific(x.units, -D.places))

  around_units(x.units, D.places)
}

// Returns the narrowest interval that contains both this one and `other`.
pub fn Interval.hull(self, other: Interval) -> Interval {
  claim result.has_ends(
    min(@lower().to_f32(), other.lower().to_f32()),
    max(@upper().to_f32(), other.upper().to_f32()),
  )

  (a, b) = @ends()
  (c, d) = other.ends()
  between(
    if a < c { @lower() } else { other.lower() },
    if b > d { @upper() } else { other.upper() },
  )
}

// This isn't generic, so one proof covers every Decimal type.
fn around_units(units: Int, places: Int) -> Interval {
  require 0 <= places <= 18
  claim result.is_narrowest_with(exact.scientific(units, -places))

  around_proxy(decimals.proxy_for_units(units, places))
}

fn around_proxy(proxy: decimals.Proxy) -> Interval {
  claim every x: Fraction {
    if decimals.is_proxy_for(proxy, x) { result.is_narrowest_with(x) }
  }

  interval = around(as_float(proxy))
  proof a_proxy_stands_in(proxy, interval)
  interval
}

fn around(x: F64) -> Interval {
  proved require not x.is_nan()
  claim result.is_narrowest_around(x)

  nearest = without_negative_zero(F16.from_f32(F32(x)))
  proof steps.rounding_passes_no_half(x, nearest)
  rounded = F64(nearest.to_f32())
  lower = if rounded > x { steps.down(nearest) } else { nearest }
  upper = if rounded < x { steps.up(nearest) } else { nearest }
  proof neighbours_are_narrowest(x, nearest, lower, upper)
  between(lower, upper)
}

inline fn without_negative_zero(x: F16) -> F16 {
  claim result.bits() != ieee.negative_zero_bits and steps.value(result) == steps.value(x)
  claim if steps.is_nan(x) { result == x } else { result.to_f32() == x.to_f32() }

  proof steps.to_f32_is_value(x)
  if x.bits() == layout.negative_zero_bits { F16.from_bits(0) } else { x }
}

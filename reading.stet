// Reads an interval back, as numbers or as text.

part of outward

pub inline fn Interval.contains(self, x: F64) -> Bool {
  (lower, upper) = @ends()
  F64(lower) <= x <= F64(upper)
}

// Returns the distance between the ends. It's exact, which can take more bits than an F32 has.
pub fn Interval.width(self) -> F64 {
  (lower, upper) = @ends()
  if lower == upper { 0.0 } else { F64(upper) - F64(lower) }  // inf - inf would be a NaN.
}

// Returns the exact middle. If just one end is infinite, it's that end, and the whole line's is 0.
pub fn Interval.midpoint(self) -> F64 {
  (lower, upper) = @ends()
  if lower == -upper { 0.0 } else { (F64(lower) + F64(upper)) / 2.0 }
}

// Prints every digit of each end, since a shortened one could fall inside the interval.
Interval is Shown {
  fn text(self) -> Text { "[{exact_text(@lower())}, {exact_text(@upper())}]" }
}

fn exact_text(x: F16) -> Text {
  if not x.to_f32().is_finite() { return "{x}" }

  // An odd multiple of 2^-n has exactly n decimal places.
  number = F64(x.to_f32())
  units = (number * F64(layout.units_in_one)).to_int_clamped()
  number.to_fixed(max(layout.binary_places - units.trailing_zeros(), 0))
}

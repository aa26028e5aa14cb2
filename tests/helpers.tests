import half { F16 }
import outward { Interval }

pub const inf = F64.infinity()
pub const tiny = 1.0 / 16_777_216.0  // The smallest half float above zero.

// The interval between two numbers that are half floats.
pub fn span(lower: F64, upper: F64) -> Interval {
  expect number(F16.from_f64(lower)) == lower and number(F16.from_f64(upper)) == upper
  Interval.new(F16.from_f64(lower), F16.from_f64(upper))
}

pub fn number(x: F16) -> F64 { F64(x.to_f32()) }

// The interval that contains just one number, which is a half float.
pub fn exactly(x: F64) -> Interval { span(x, x) }

// Tries add, subtract, multiply and divide on every pair of finite half floats, which is four
// billion pairs, and checks that the exact result is inside each interval.

import half { F16 }
import outward { Interval }
import parallel
import ../tests/samples { every_half }

// F64 arithmetic on two half floats is exact, apart from division, which is multiplied through.
simd fn count_misses(x: Interval, ys: [Interval]) -> Int {
  a = number(x.lower())
  var misses = 0
  for y in ys {
    b = number(y.lower())
    quotient = x.divide(y)
    (low, high) = (number(quotient.lower()) * b, number(quotient.upper()) * b)
    is_right = x.add(y).contains(a + b)
      & x.subtract(y).contains(a - b)
      & x.multiply(y).contains(a * b)
      & ((b == 0.0) | (low <= a <= high) | (high <= a <= low))
    misses += Int(not is_right)
  }

  misses
}

inline fn number(x: F16) -> F64 { F64(x.to_f32()) }

fn main() -> u8 {
  points = every_half().filter(x => x.to_f32().is_finite()).map(x => Interval.point(x))
  misses = parallel.map(points, x => count_misses(x, points)).sum()
  Console.print("{misses} of {points.size * points.size} pairs missed an exact result")
  if misses == 0 { 0 } else { 1 }
}

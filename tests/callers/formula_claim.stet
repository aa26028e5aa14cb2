// A user's program whose claim chains the promises of two operations.

import outward { Interval }
import outward/exact { Fraction }

fn multiply_add(a: Interval, b: Interval, c: Interval) -> Interval {
  claim every x: Fraction, y: Fraction, z: Fraction {
    if a.has(x) and b.has(y) and c.has(z) { result.has(x.times(y).plus(z)) }
  }

  a.multiply(b).add(c)
}

fn main() {
  (three, two, one) = (Interval.parse("3"), Interval.parse("2"), Interval.parse("1"))
  Console.print("{multiply_add(three, two, one)}")
}

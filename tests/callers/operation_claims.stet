// A user's program whose claims rely on those of multiply, divide and square.
//
// every_claim.stet has the same functions. slow/callers_claims.sh says why both are needed.

import outward { Interval }
import outward/exact { Fraction }

fn product(a: Interval, b: Interval) -> Interval {
  claim every x: Fraction, y: Fraction {
    if a.has(x) and b.has(y) { result.has(x.times(y)) }
  }

  a.multiply(b)
}

fn quotient(a: Interval, b: Interval) -> Interval {
  claim every x: Fraction, y: Fraction {
    if a.has(x) and b.has(y) and y.numerator != 0 { result.has(x.times(y.inverse())) }
  }

  a.divide(b)
}

fn square(a: Interval) -> Interval {
  claim every x: Fraction {
    if a.has(x) { result.has(x.times(x)) }
  }

  a.square()
}

fn main() {
  (three, two) = (Interval.parse("3"), Interval.parse("2"))
  Console.print("{product(three, two)}")
  Console.print("{quotient(three, two)}")
  Console.print("{square(three)}")
}

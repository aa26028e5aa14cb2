import outward { Interval }
import random
import ./helpers { exactly, inf, number, span, tiny }
import ./plain
import ./samples { awkward_intervals, ends, every_point, random_interval }

// Each end moves one step, even if the result was exact.
expect span(1.0, 2.0).add(span(3.0, 4.0)) == span(3.998046875, 6.00390625)
expect span(1.0, 2.0).subtract(span(3.0, 4.0)) == span(-3.001953125, -0.99951171875)
expect exactly(1.0).subtract(exactly(1.0)) == span(-tiny, tiny)

// A result that overflows keeps a finite end.
expect exactly(65_504.0).add(exactly(65_504.0)) == span(65_504.0, inf)
expect exactly(-65_504.0).subtract(exactly(100.0)) == span(-inf, -65_504.0)

expect span(-2.0, 3.0).multiply(span(-5.0, 1.0)) == span(-15.0078125, 10.0078125)
expect exactly(tiny).multiply(exactly(tiny)) == span(-tiny, tiny)
expect exactly(0.0).multiply(Interval.whole()) == span(-tiny, tiny)
expect span(0.0, 1.0).multiply(span(1.0, inf)) == span(-tiny, inf)

expect span(3.0, 6.0).divide(span(-2.0, -1.0)) == span(-6.00390625, -1.4990234375)
expect span(1.0, inf).divide(span(1.0, inf)) == span(-tiny, inf)
expect exactly(1.0).divide(exactly(tiny)) == span(65_504.0, inf)

test "dividing by an interval that contains zero gives the whole line" {
  divisor = each(span(-1.0, 1.0), span(0.0, 1.0), span(-1.0, -0.0), exactly(0.0))
  expect each(span(1.0, 2.0), exactly(0.0)).divide(divisor) == Interval.whole()
}

expect span(-3.0, 2.0).square() == span(-tiny, 9.0078125)
expect span(-3.0, -2.0).square() == span(3.998046875, 9.0078125)
expect exactly(256.0).square() == span(65_504.0, inf)

expect span(4.0, 9.0).sqrt() == span(1.9990234375, 3.001953125)
expect span(-4.0, 9.0).sqrt() == span(-tiny, 3.001953125)
expect span(-4.0, 0.0).sqrt() == span(-tiny, tiny)
expect Interval.whole().sqrt() == span(-tiny, inf)
expect span(-4.0, -tiny).sqrt() fails :no_real_root

expect Interval.parse("1000").subtract(Interval.parse("1000.4")).sqrt()
  == span(-tiny, 0.0002443790435791015625)

test "a low-pass filter is still narrow after 1,000 steps" {
  reading = Interval.parse("2.49").hull(Interval.parse("2.51"))
  (decay, gain) = (Interval.parse("0.9"), Interval.parse("0.1"))
  var level = Interval.parse("0")
  for _ in 0..1000 { level = level.multiply(decay).add(reading.multiply(gain)) }
  expect level == span(2.4296875, 2.560546875)
  expect level.width() == 0.130859375 and level.midpoint() == 2.4951171875
}

test "every pair of intervals with awkward ends" {
  intervals = awkward_intervals()
  for x in intervals {
    check_one(x)
    for y in intervals { check_pair(x, y) }
  }
}

test "random pairs of intervals" (seed: u64) {
  var rng = random.new(seed)
  for _ in 0..100 {
    check_pair(random_interval(edit rng), random_interval(edit rng))
  }
}

test "random intervals" (seed: u64) {
  var rng = random.new(seed)
  for _ in 0..100 { check_one(random_interval(edit rng)) }
}

test "every half float as a point" {
  for x in every_point() { check_one(x) }
}

fn check_one(x: Interval) {
  square = x.square()
  expect ends(square) == plain.square(ends(x))
  for a in members(x) { expect square.contains(a * a) }

  if ends(x).upper < 0.0 {
    expect x.sqrt() fails :no_real_root
    return
  }

  root = x.sqrt()
  expect ends(root) == plain.sqrt(ends(x))
  for a in members(x) { expect a < 0.0 or contains_root(root, a) }
}

fn check_pair(x: Interval, y: Interval) {
  (sum, difference, product, quotient) = (x.add(y), x.subtract(y), x.multiply(y), x.divide(y))
  for result in [sum, difference, product, quotient] {
    expect ends(result).lower <= ends(result).upper
  }

  expect ends(sum) == plain.add(ends(x), ends(y))
  expect ends(difference) == plain.subtract(ends(x), ends(y))
  expect ends(product) == plain.multiply(ends(x), ends(y))
  expect ends(quotient) == plain.divide(ends(x), ends(y))

  (xs, ys) = (members(x), members(y))
  for a in xs {
    for b in ys {
      expect sum.contains(a + b)
      expect difference.contains(a - b)
      expect product.contains(a * b)
      expect b == 0.0 or contains_quotient(quotient, a, b)
    }
  }
}

// Multiplies through by `b`, since a / b would be rounded.
fn contains_quotient(x: Interval, a: F64, b: F64) -> Bool {
  (lower, upper) = (number(x.lower()) * b, number(x.upper()) * b)
  if b > 0.0 { lower <= a <= upper } else { upper <= a <= lower }
}

// Squares the ends, since the root of `a` would be rounded.
fn contains_root(x: Interval, a: F64) -> Bool {
  (lower, upper) = (number(x.lower()), number(x.upper()))
  (lower <= 0.0 or lower * lower <= a) and upper >= 0.0 and a <= upper * upper
}

// Some real members of `x`, which are short enough that F64 arithmetic on them is exact. They
// include its ends, a number between two half floats, and one that's beyond them all.
//
// A lone infinity has none, so it gets numbers that it may have come from. Scaling keeps it, so
// some of those are small.
fn members(x: Interval) -> List<F64> {
  (lower, upper) = (number(x.lower()), number(x.upper()))
  if lower == inf or upper == -inf {
    return [70_000.0, 1e6, 70.0, tiny].map(a => a.copysign(lower))
  }

  inside = F64(F32(x.midpoint()))
  [lower, upper, inside, 0.0, 1e6, -1e6].filter(a => a.is_finite() and lower <= a <= upper)
}

// What happens to a number that overflowed before it was made into an interval.

import outward { Interval }
import ./helpers { exactly, inf, span, tiny }

test "an operation on a lone infinity gives the whole line" {
  (x, whole) = (exactly(each(inf, -inf)), Interval.whole())
  expect x.multiply(Interval.parse("0.001")) == whole
  expect x.subtract(Interval.parse("65504")) == whole
  expect Interval.parse("1").add(x) == whole
  expect Interval.parse("1000").divide(x) == whole
  expect x.divide(Interval.parse("2")) == whole
  expect Interval.parse("0").multiply(x) == whole
  expect x.multiply(x) == whole
  expect x.square() == whole
}

expect exactly(inf).subtract(exactly(inf)) == Interval.whole()
expect exactly(inf).add(exactly(-inf)) == Interval.whole()
expect exactly(inf).divide(exactly(inf)) == Interval.whole()

expect exactly(inf).sqrt() == Interval.whole()
expect exactly(-inf).sqrt() fails :no_real_root

expect Interval.sum([exactly(inf).multiply(Interval.parse("0.001"))]) == Interval.whole()

test "a lone infinity is still one after it's scaled" {
  scaled = exactly(inf).scale_by_power_of_two(-10)
  expect scaled == exactly(inf)
  expect scaled.multiply(Interval.parse("0.001")) == Interval.whole()
}

test "an interval with one infinite end keeps its other bound" {
  x = Interval.parse("70000")
  expect x == span(65_504.0, inf)
  expect x.multiply(Interval.parse("0.001")) == span(65.375, inf)
  expect Interval.parse("1000").divide(x) == span(-tiny, 0.0152740478515625)
  expect x.sqrt() == span(255.75, inf)
}

test "a float that's too large keeps a bound, unless it's already infinite" {
  half = Interval.parse("0.5")
  expect Interval.from_float(1e300).multiply(half) == span(32_736.0, inf)
  expect Interval.from_float(inf).multiply(half) == Interval.whole()
}

test "ReLU treats a lone infinity's ends like any others" {
  expect exactly(inf).relu() == exactly(inf)
  expect exactly(-inf).relu() == exactly(0.0)
  expect exactly(inf).relu().add(Interval.parse("1")) == Interval.whole()
  expect exactly(-inf).relu().add(Interval.parse("1")) == span(0.99951171875, 1.0009765625)
}

test "a hull treats a lone infinity's ends like any others" {
  expect exactly(inf).hull(exactly(-inf)) == Interval.whole()
  expect exactly(inf).hull(exactly(inf)) == exactly(inf)
  expect exactly(inf).hull(span(1.0, 2.0)) == span(1.0, inf)
  expect exactly(-inf).hull(span(1.0, 2.0)) == span(-inf, 2.0)

  // If the number was 70,000, it's now about 68, which this misses. The README warns of that.
  expect exactly(inf).scale_by_power_of_two(-10).hull(span(100.0, 200.0)) == span(100.0, inf)
}

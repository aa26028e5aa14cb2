import random
import ./tests/helpers { exactly, inf, number, span, tiny }
import ./tests/samples { awkward_intervals, every_half, halves_from_zero, random_interval }

test "an interval made from one half float contains exactly that value" {
  for x in every_half() {
    if number(x).is_nan() {
      expect Interval.point(x) fails :not_a_number
      continue
    }

    point = Interval.point(x)
    expect number(point.lower()) == number(x) and number(point.upper()) == number(x)
    expect point.width() == 0.0 and point.midpoint() == number(x)
    expect point.contains(number(x))
    for other in [number(x).nextafter(inf), number(x).nextafter(-inf)] {
      expect point.contains(other) == (other == number(x))
    }
  }
}

test "ends that are NaN or out of order are refused" {
  (one, two, nan) = (F16.from_f32(1.0), F16.from_f32(2.0), F16.from_f32(F32.nan()))
  expect Interval.new(two, one) fails :reversed_ends
  expect Interval.new(nan, one) fails :not_a_number
  expect Interval.new(one, nan) fails :not_a_number
}

test "the two zeros are the same end" {
  expect span(0.0, -0.0) == span(-0.0, 0.0)
  expect Interval.point(F16.from_bits(0x8000)) == exactly(0.0)
}

test "a float gets the half floats on each side of it, unless it is one" {
  numbers = halves_from_zero().map(number)
  for at in 0..numbers.size - 1 {
    (low, high) = (numbers[at], numbers[at + 1])
    expect Interval.from_float(low) == exactly(low)
    expect Interval.from_float(-low) == exactly(-low)
    for x in [low.nextafter(inf), min((low + high) / 2.0, 65_520.0), high.nextafter(0.0)] {
      expect Interval.from_float(x) == span(low, high)
      expect Interval.from_float(-x) == span(-high, -low)
    }
  }
}

expect Interval.from_float(F32(0.1)) == span(0.0999755859375, 0.10003662109375)
expect Interval.from_float(1e300) == span(65_504.0, inf)
expect Interval.from_float(-1e-300) == span(-tiny, 0.0)
expect Interval.from_float(inf) == exactly(inf)
expect Interval.from_float(F64.nan()) fails :not_a_number

expect span(1.0, 2.0).hull(span(4.0, inf)) == span(1.0, inf)
expect span(4.0, 5.0).hull(span(-2.0, -1.0)) == span(-2.0, 5.0)
expect span(-9.0, 9.0).hull(span(0.0, 1.0)) == span(-9.0, 9.0)

expect Interval.whole() == span(-inf, inf)
expect not Interval.whole().contains(F64.nan())

fn width_and_midpoint(lower: F64, upper: F64) -> (F64, F64) {
  interval = span(lower, upper)
  (interval.width(), interval.midpoint())
}

expect width_and_midpoint(1.0, 2.0) == (1.0, 1.5)
expect width_and_midpoint(-3.0, 1.0) == (4.0, -1.0)
expect width_and_midpoint(0.0, tiny) == (tiny, tiny / 2.0)
expect width_and_midpoint(tiny, 65_504.0) == (65_504.0 - tiny, 32_752.0 + tiny / 2.0)
expect width_and_midpoint(-65_504.0, 65_504.0) == (131_008.0, 0.0)
expect width_and_midpoint(1.0, inf) == (inf, inf)
expect width_and_midpoint(-inf, 1.0) == (inf, -inf)
expect width_and_midpoint(-inf, inf) == (inf, 0.0)

test "reading back an interval with awkward ends" {
  for x in awkward_intervals() { check_readings(x) }
}

test "reading back a random interval" (seed: u64) {
  var rng = random.new(seed)
  for _ in 0..100 { check_readings(random_interval(edit rng)) }
}

fn check_readings(x: Interval) {
  (lower, upper) = (number(x.lower()), number(x.upper()))
  expect x.contains(lower) and x.contains(upper) and x.contains(x.midpoint())
  expect lower == -inf or not x.contains(lower.nextafter(-inf))
  expect upper == inf or not x.contains(upper.nextafter(inf))
  expect x.contains(-inf) == (lower == -inf) and x.contains(inf) == (upper == inf)
  if not lower.is_finite() or not upper.is_finite() {
    expect x.width() == if lower == upper { 0.0 } else { inf }
    return
  }

  // These are integers, so nothing is rounded.
  (low, high) = (count_tinies(lower), count_tinies(upper))
  expect x.width() == F64(high - low) * tiny
  expect x.midpoint() == F64(low + high) * tiny / 2.0
}

fn count_tinies(x: F64) -> Int { (x / tiny).to_int() else panic("it's a finite half float") }

expect "{span(-100.0, 0.0)}" == "[-100, 0]"
expect "{span(tiny, 1.5)}" == "[0.000000059604644775390625, 1.5]"
expect "{Interval.whole()}" == "[-Infinity, Infinity]"
expect "{exactly(inf)}" == "[Infinity, Infinity]"
expect "{Interval.parse("-70000")}" == "[-Infinity, -65504]"
expect "{Interval.parse("-0")}" == "[0, 0]"
expect "{Interval.parse("-0.1")}" == "[-0.10003662109375, -0.0999755859375]"

test "every half float prints exactly, with no zero left over" {
  for x in every_half() {
    if not number(x).is_finite() or x.bits() == 0x8000 { continue }

    digits = exact_text(x)
    expect Interval.parse(digits) == Interval.point(x)
    expect not digits.has('.') or not (digits.ends_with("0") or digits.ends_with("."))
  }
}

fn refusal(call: fn() -> Interval fails Problem) -> Text {
  _ = call() catch problem { return "{problem}" }
  panic("the call should have failed")
}

test "each failure says what was wrong" {
  (nan, positive, negative) = (F16.from_f64(F64.nan()), F16.from_f64(inf), F16.from_f64(-inf))
  expect refusal(() => Interval.point(nan)) == "an interval can't be made from a NaN"
  expect refusal(() => Interval.parse("x"))
    == "the text isn't a decimal number, such as -1.25 or 3e-4"
  expect refusal(() => Interval.new(positive, negative)) == "the lower end is above the upper end"
  expect refusal(() => Interval.parse("-1").sqrt())
    == "every member of the interval is negative, so none has a square root"
  expect refusal(() => Interval.dot([Interval.parse("1")], []))
    == "the lists don't have matching lengths"
}

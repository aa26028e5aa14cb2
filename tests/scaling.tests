import half { F16 }
import outward { Interval }
import random
import ./helpers { exactly, inf, span, tiny }
import ./plain
import ./samples { awkward_intervals, ends, random_interval }

// No end is stepped.
expect span(1.0, 3.0).scale_by_power_of_two(4) == span(16.0, 48.0)
expect span(1.0, 3.0).scale_by_power_of_two(-2) == span(0.25, 0.75)
expect span(1.0, 3.0).scale_by_power_of_two(0) == span(1.0, 3.0)
expect span(-6.0, 0.5).scale_by_power_of_two(-1) == span(-3.0, 0.25)
expect span(-5.0, 0.0).scale_by_power_of_two(3) == span(-40.0, 0.0)

test "scaling up and back down gives the same interval" {
  tenth = Interval.parse("0.1")
  expect tenth == span(0.0999755859375, 0.10003662109375)
  expect tenth.scale_by_power_of_two(10) == span(102.375, 102.4375)
  expect tenth.scale_by_power_of_two(10).scale_by_power_of_two(-10) == tenth
}

// 2^k needn't be a half float.
expect Interval.parse("0.001").scale_by_power_of_two(16) == span(65.5, 65.5625)
expect exactly(tiny).scale_by_power_of_two(39) == exactly(32_768.0)
expect exactly(32_768.0).scale_by_power_of_two(-39) == exactly(tiny)

expect span(1.0, inf).scale_by_power_of_two(-3) == span(0.125, inf)
expect Interval.whole().scale_by_power_of_two(5) == Interval.whole()
expect exactly(inf).scale_by_power_of_two(-1) == exactly(inf)

test "the length of (300, 400)" {
  (x, y) = (Interval.parse("300"), Interval.parse("400"))
  expect x.square().add(y.square()).sqrt() == span(255.75, inf)

  (small_x, small_y) = (x.scale_by_power_of_two(-9), y.scale_by_power_of_two(-9))
  root = small_x.square().add(small_y.square()).sqrt()
  expect root == span(0.9755859375, 0.9775390625)
  expect root.scale_by_power_of_two(9) == span(499.5, 500.5)
}

test "the length of (300, 400), by a dot product" {
  vector = [Interval.parse("300"), Interval.parse("400")]
  expect Interval.dot(vector, vector) == span(65_504.0, inf)

  small = vector.map(x => x.scale_by_power_of_two(-9))
  squared_length = Interval.dot(small, small)
  expect squared_length == span(0.95361328125, 0.9541015625)

  length = squared_length.sqrt().scale_by_power_of_two(9)
  expect length == span(499.75, 500.25)
  expect length.error_bound(F16.from_f64(500.0)) == 0.25
}

// An end that overflows, or that loses bits among the subnormals, is rounded outward.
expect exactly(32_752.0).scale_by_power_of_two(1) == exactly(65_504.0)
expect exactly(60_000.0).scale_by_power_of_two(1) == span(65_504.0, inf)
expect exactly(-60_000.0).scale_by_power_of_two(1) == span(-inf, -65_504.0)
expect exactly(tiny).scale_by_power_of_two(-1) == span(0.0, tiny)
expect exactly(-tiny).scale_by_power_of_two(-1) == span(-tiny, 0.0)
expect exactly(7.0 * tiny).scale_by_power_of_two(-2) == span(tiny, 2.0 * tiny)

test "k may be any whole number" {
  k = each(40, 41, 128, 1024, 1 << 32, Int.max_value())
  expect exactly(tiny).scale_by_power_of_two(k) == span(65_504.0, inf)
  expect span(-tiny, 0.0).scale_by_power_of_two(k) == span(-inf, 0.0)
  expect exactly(-inf).scale_by_power_of_two(k) == exactly(-inf)

  negative = each(-k, -k - 1)
  expect exactly(65_504.0).scale_by_power_of_two(negative) == span(0.0, tiny)
  expect span(-65_504.0, 0.0).scale_by_power_of_two(negative) == span(-tiny, 0.0)
  expect span(1.0, inf).scale_by_power_of_two(negative) == span(0.0, inf)
}

test "scaling every interval with awkward ends" {
  for x in awkward_intervals() { check_scaling(x) }
}

test "scaling a random interval" (seed: u64) {
  var rng = random.new(seed)
  check_scaling(random_interval(edit rng))
}

fn check_scaling(x: Interval) {
  expect x.scale_by_power_of_two(0) == x
  for k in -45..=45 {
    expect ends(x.scale_by_power_of_two(k)) == plain.scale(ends(x), k)
  }

  // These are the powers of two that are half floats.
  for k in -24..=15 {
    (scaled, product) = (x.scale_by_power_of_two(k), x.multiply(exactly(F64(2).powi(k))))
    expect product.hull(scaled) == product
    expect scaled.width() <= product.width()
  }
}

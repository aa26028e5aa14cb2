// Shows how far some half-precision answers can be trusted.

import outward { Interval }

fn show(label: Str, x: Interval) {
  (middle, width) = (x.midpoint().to_fixed(5), x.width().to_fixed(5))
  Console.print("  {label.pad_end(26)} midpoint {middle.pad_start(8)}  width {width.pad_start(8)}")
}

// Each step moves the level a tenth of the way to the reading.
fn low_pass_filter() {
  Console.print("A low-pass filter, whose sensor reads between 2.49 and 2.51:")
  reading = Interval.parse("2.49").hull(Interval.parse("2.51"))
  (decay, gain) = (Interval.parse("0.9"), Interval.parse("0.1"))
  var level = Interval.parse("0")
  for step in 1..=1000 {
    level = level.multiply(decay).add(reading.multiply(gain))
    if step is 1 | 10 | 100 | 1000 { show("step {step}", level) }
  }
}

// The formulas are equal on paper, but the first subtracts two numbers that are nearly the same.
fn cancellation() {
  Console.print("Two ways to work out one number, at x = 1000:")
  (x, one) = (Interval.parse("1000"), Interval.parse("1"))
  (root, next_root) = (x.sqrt(), x.add(one).sqrt())
  show("sqrt(x+1) - sqrt(x)", next_root.subtract(root))
  show("1 / (sqrt(x+1) + sqrt(x))", one.divide(next_root.add(root)))
}

fn main() {
  low_pass_filter()
  cancellation()
}

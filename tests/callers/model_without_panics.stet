// A user's program that promises never to panic, and uses a dot product and a layer.

must not panic

import outward { Interval }

fn decimals(texts: [Str]) -> List<Interval> { texts.map(text => Interval.parse(text)) }

fn print_model() {
  (row, inputs) = (decimals(["1", "2"]), decimals(["3", "4"]))
  Console.print("{Interval.dot(row, inputs)}")
  for output in Interval.layer([row], decimals(["0.5"]), inputs) { Console.print("{output}") }
}

fn main() {
  print_model() catch problem { Console.print("{problem}") }
}

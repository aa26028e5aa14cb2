// Runs each operation in a loop over lists, and compares its answers with the plain version's.
// Tests aren't optimized, so test/vector_loops.sh builds this to reach the vector instructions.

import outward { Interval }
import random
import ./plain { Ends }
import ./samples { awkward_intervals, ends, every_point, random_interval }

type Operands { x: Interval, y: Interval }

fn list_operands() -> List<Operands> {
  awkward = awkward_intervals()
  var operands = awkward.flat_map(x => awkward.map(y => Operands { x, y }))

  var rng = random.new(1)
  for _ in 0..200_000 {
    x = random_interval(edit rng)
    operands.push(Operands { x, y: random_interval(edit rng) })
  }

  operands
}

simd fn in_vectors(
  xs: [Interval],
  ys: [Interval],
  operation: fn(Interval, Interval) -> Interval,
) -> List<Interval> {
  require xs.size == ys.size

  var results = List.filled(xs.size, Interval.whole())
  for at in 0..xs.size { results[at] = operation(xs[at], ys[at]) }
  results
}

// Prints the first wrong answer, if there is one.
fn is_right(
  name: Str,
  operands: [Operands],
  operation: fn(Interval, Interval) -> Interval,
  model: fn(Ends, Ends) -> Ends,
) -> Bool {
  (xs, ys) = (operands.map(each => each.x), operands.map(each => each.y))
  for at, result in in_vectors(xs, ys, operation) {
    (x, y) = (xs[at], ys[at])
    expected = model(ends(x), ends(y))
    if ends(result) != expected or not is_valid(result) {
      Console.print("{name} of {x} and {y} gave {result}, and not {expected}")
      return false
    }
  }

  true
}

// Each end is scaled by itself, so the points cover every end. Beyond 2^40 either way, every finite
// end but zero is out of range.
fn is_scaling_right() -> Bool {
  operands = (every_point() + awkward_intervals()).map(x => Operands { x, y: x })
  for k in -45..=45 {
    is_right_for_k = is_right(
      "scaling by 2^{k}",
      operands,
      (x, _) => x.scale_by_power_of_two(k),
      (x, _) => plain.scale(x, k),
    )
    if not is_right_for_k { return false }
  }

  true
}

inline fn root(x: Interval) -> Interval {
  x.sqrt() catch _ { panic("only intervals with a root are passed") }
}

fn is_valid(x: Interval) -> Bool {
  ends(x).lower <= ends(x).upper and x.lower().bits() != 0x8000 and x.upper().bits() != 0x8000
}

fn main() -> u8 {
  all = list_operands()
  with_roots = all.filter(each => ends(each.x).upper >= 0.0)
  verdicts = [
    is_right("add", all, (x, y) => x.add(y), plain.add),
    is_right("subtract", all, (x, y) => x.subtract(y), plain.subtract),
    is_right("multiply", all, (x, y) => x.multiply(y), plain.multiply),
    is_right("divide", all, (x, y) => x.divide(y), plain.divide),
    is_right("square", all, (x, _) => x.square(), (x, _) => plain.square(x)),
    is_right("sqrt", with_roots, (x, _) => root(x), (x, _) => plain.sqrt(x)),
    is_scaling_right(),
  ]

  if verdicts.has(false) { 1 } else { 0 }
}

// Times a layer of 4,096 rows by 4,096 inputs against a loop that multiplies and adds each term.

import outward { Interval, Problem }
import random
import extra/timing

const size = 4096

type Layer {
  name: Text,
  rows: List<List<Interval>>,
  biases: List<Interval>,
  inputs: List<Interval>,
}

fn random_layer(name: Str, entry: fn(edit random.Rng) -> Interval fails Problem) -> Layer {
  var rng = random.new(1)
  rows = List.filled_by(size, _ => List.filled_by(size, _ => entry(edit rng)))
  biases = List.filled_by(size, _ => entry(edit rng))
  Layer { name, rows, biases, inputs: List.filled_by(size, _ => entry(edit rng)) }
}

fn narrow(edit rng: random.Rng) -> Interval { Interval.from_float(rng.float() * 2.0 - 1.0) }
fn wide(edit rng: random.Rng) -> Interval { narrow(edit rng).hull(narrow(edit rng)) }

// Half of these have an infinite end, so no branch on that can be predicted.
fn unbounded(edit rng: random.Rng) -> Interval {
  narrow(edit rng).hull(Interval.from_float((rng.float() * 2.0 - 1.0) * 131_008.0))
}

simd fn term_by_term(bias: Interval, row: [Interval], inputs: [Interval]) -> Interval {
  require row.size == inputs.size

  var total = bias
  for at, weight in row { total = total.add(weight.multiply(inputs[at])) }
  total
}

fn main() {
  layers = [
    random_layer("narrow", narrow),
    random_layer("wide", wide),
    random_layer("unbounded", unbounded),
  ]

  report = timing.run((edit bench) => {
    for layer in layers {
      input = timing.inputs_with_size([layer], "terms", _ => size * size)
      bench.time("{layer.name}, layer", input, it => Interval.layer(it.rows, it.biases, it.inputs))
      bench.time("{layer.name}, loop", input, it => {
        List.filled_by(size, at => term_by_term(it.biases[at], it.rows[at], it.inputs))
      })
    }
  })

  Console.print(report.text())
}

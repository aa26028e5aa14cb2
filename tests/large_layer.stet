// Compares optimized code with the plain version, on a layer of 4,096 rows by 4,096 inputs and on
// many small ones. Tests aren't optimized, so test/large_layer.sh builds this.

import outward { Interval }
import random
import ./plain
import ./samples { ends, random_terms }

// Prints the first wrong answer, if there is one.
fn is_right(rows: [List<Interval>], biases: [Interval], inputs: [Interval]) -> Bool {
  outputs = Interval.layer(rows, biases, inputs)
  plain_inputs = inputs.map(ends)
  for at, row in rows {
    expected = plain.layer_output(row.map(ends), ends(biases[at]), plain_inputs)
    if ends(outputs[at]) != expected {
      Console.print("row {at} of {rows.size} gave {outputs[at]}, and not {expected}")
      return false
    }
  }

  true
}

// These are between -1 and 1, since a single infinity would hide the rest of a long row.
fn weights(edit rng: random.Rng) -> List<Interval> {
  List.filled_by(4096, _ => Interval.from_float(rng.float() * 2.0 - 1.0))
}

fn main() -> u8 {
  var rng = random.new(1)
  large = List.filled_by(4096, _ => weights(edit rng))
  if not is_right(large, weights(edit rng), weights(edit rng)) { return 1 }

  for _ in 0..20_000 {
    inputs = random_terms(edit rng, rng.below(20))
    rows = List.filled_by(3, _ => random_terms(edit rng, inputs.size))
    if not is_right(rows, random_terms(edit rng, 3), inputs) { return 1 }
  }

  0
}

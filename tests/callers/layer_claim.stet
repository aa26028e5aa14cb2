// A user's program whose claims repeat the promise of a layer.
//
// every_claim.stet has the same function. slow/callers_claims.sh says why both are needed.

import outward { Interval, Term }

fn layer(rows: [List<Interval>], biases: [Interval], inputs: [Interval]) -> List<Interval> {
  claim succeeds == (biases.size == rows.size and every row in rows { row.size == inputs.size })
  claim if succeeds {
    result.size == rows.size and every at in 0..rows.size {
      result[at].is_answer_for([Term.alone(biases[at])] + outward.pairs(rows[at], inputs))
    }
  }

  Interval.layer(rows, biases, inputs)
}

fn decimals(texts: [Str]) -> List<Interval> { texts.map(text => Interval.parse(text)) }

fn main() {
  for output in layer([decimals(["1", "2"])], decimals(["0.5"]), decimals(["3", "4"])) {
    Console.print("{output}")
  }
}

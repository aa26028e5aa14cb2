// The README's two-layer network, from decimals to error bounds.

import half { F16 }
import outward { Interval }

fn decimals(texts: [Str]) -> List<Interval> { texts.map(text => Interval.parse(text)) }

fn main() {
  inputs = decimals(["0.5", "-1.2"])

  hidden_rows = [decimals(["0.8", "-0.3"]), decimals(["-0.6", "0.1"]), decimals(["0.2", "-0.7"])]
  hidden = Interval.layer(hidden_rows, decimals(["0.1", "0.2", "-0.4"]), inputs).map(x => x.relu())

  output_rows = [decimals(["0.7", "0.9", "0.3"]), decimals(["-0.5", "0.4", "1.1"])]
  outputs = Interval.layer(output_rows, decimals(["-0.05", "0.25"]), hidden)

  // What a device answered, after running the same network in half precision.
  answers = [F16.from_f32(0.71484375), F16.from_f32(0.4140625)]
  for at, output in outputs {
    Console.print("{output}, error at most {output.error_bound(answers[at])}")
  }
}

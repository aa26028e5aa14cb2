// Times each operation over lists of a million intervals, and a filter in which each step has to
// wait for the one before.

import outward { Interval }
import random
import extra/timing

const count = 1_000_000

fn random_intervals(seed: u64, least: F64) -> List<Interval> {
  var rng = random.new(seed), intervals = List<Interval>()
  for _ in 0..count {
    intervals.push(Interval.from_float(least + rng.float() * 20.0))
  }

  intervals
}

simd fn combine(
  xs: [Interval],
  ys: [Interval],
  operation: fn(Interval, Interval) -> Interval,
) -> List<Interval> {
  require xs.size == ys.size

  var results = List.filled(xs.size, Interval.whole())
  for at in 0..xs.size { results[at] = operation(xs[at], ys[at]) }
  results
}

fn smooth(samples: [Interval], decay: Interval) -> Interval {
  var level = decay
  for sample in samples { level = level.multiply(decay).add(sample) }
  level
}

fn main() {
  signed = (random_intervals(1, -10.0), random_intervals(2, -10.0))
  pairs = timing.inputs_with_size([signed], "intervals", _ => count)
  positive = timing.inputs_with_size([random_intervals(3, 0.0)], "intervals", _ => count)
  decay = Interval.parse("0.9")
  k = Random.below(33) - 16  // A constant would let the compiler skip some of the work.

  report = timing.run((edit bench) => {
    bench.time("add", pairs, ((xs, ys)) => combine(xs, ys, (x, y) => x.add(y)))
    bench.time("subtract", pairs, ((xs, ys)) => combine(xs, ys, (x, y) => x.subtract(y)))
    bench.time("multiply", pairs, ((xs, ys)) => combine(xs, ys, (x, y) => x.multiply(y)))
    bench.time("divide", pairs, ((xs, ys)) => combine(xs, ys, (x, y) => x.divide(y)))
    bench.time("square", pairs, ((xs, _)) => xs.map(x => x.square()))
    bench.time("sqrt", positive, xs => xs.map(x => x.sqrt()))
    bench.time("scale", pairs, ((xs, ys)) => combine(xs, ys, (x, _) => x.scale_by_power_of_two(k)))
    bench.time("filter", positive, xs => smooth(xs, decay))
  })

  Console.print(report.text())
}

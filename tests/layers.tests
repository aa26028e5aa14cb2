import outward { Interval }
import random
import ./helpers { exactly, inf, span, tiny }
import ./plain
import ./samples { awkward_intervals, ends, random_terms }

fn points(numbers: [F64]) -> List<Interval> { numbers.map(x => exactly(x)) }

// A sum is rounded once, and isn't stepped.
expect Interval.sum(List.filled(1024, exactly(1.0))) == exactly(1024.0)
expect Interval.sum(List.filled(2049, exactly(1.0))) == span(2048.0, 2050.0)
expect Interval.sum(List.filled(10, Interval.parse("0.1"))) == span(0.99951171875, 1.0009765625)
expect Interval.sum([]) == exactly(0.0)

test "a partial sum can't overflow" {
  var terms = points([60_000.0, 60_000.0])
  terms.insert(each(0..3), exactly(-60_000.0))
  expect Interval.sum(terms) == exactly(60_000.0)
}

expect Interval.sum(points([60_000.0, 60_000.0])) == span(65_504.0, inf)
expect Interval.sum(points([-60_000.0, -60_000.0])) == span(-inf, -65_504.0)
expect Interval.sum(points([65_504.0, tiny])) == span(65_504.0, inf)
expect Interval.sum(points([65_504.0, tiny, -tiny])) == exactly(65_504.0)

expect Interval.sum([span(1.0, inf), exactly(-65_504.0)]) == span(-65_504.0, inf)
expect Interval.sum(points([inf, 1.0])) == Interval.whole()
expect Interval.sum(points([-inf])) == Interval.whole()

test "the sum of every pair of intervals with awkward ends" {
  intervals = awkward_intervals()
  for x in intervals {
    for y in intervals {
      expect ends(Interval.sum([x, y])) == plain.sum([ends(x), ends(y)])
    }
  }
}

test "a random sum, in any order" (seed: u64) {
  var rng = random.new(seed)
  var terms = random_terms(edit rng, rng.below(40))
  sum = Interval.sum(terms)
  expect ends(sum) == plain.sum(terms.map(ends))

  rng.shuffle(edit terms)
  expect Interval.sum(terms) == sum
}

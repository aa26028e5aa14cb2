import half { F16 }
import outward { Interval }
import random
import ./helpers { exactly, inf, number, span, tiny }
import ./plain
import ./samples { awkward_intervals, ends, random_interval, random_terms }

fn points(numbers: [F64]) -> List<Interval> { numbers.map(x => exactly(x)) }

// A sum is rounded once, and isn't stepped.
expect Interval.sum(List.filled(1024, exactly(1.0))) == exactly(1024.0)
expect Interval.sum(List.filled(2049, exactly(1.0))) == span(2048.0, 2050.0)
expect Interval.sum(List.filled(10, Interval.parse("0.1"))) == span(0.99951171875, 1.0009765625)
expect Interval.sum([]) == exactly(0.0)

test "a partial sum can't overflow" {
  var terms = points([60_000.0, 60_000.0])
  terms.insert(each(0..3), exactly(-60_000.0))
  expect Interval.sum(terms) == exactly(60_000.0)
}

expect Interval.sum(points([60_000.0, 60_000.0])) == span(65_504.0, inf)
expect Interval.sum(points([-60_000.0, -60_000.0])) == span(-inf, -65_504.0)
expect Interval.sum(points([65_504.0, tiny])) == span(65_504.0, inf)
expect Interval.sum(points([65_504.0, tiny, -tiny])) == exactly(65_504.0)

expect Interval.sum([span(1.0, inf), exactly(-65_504.0)]) == span(-65_504.0, inf)
expect Interval.sum(points([inf, 1.0])) == Interval.whole()
expect Interval.sum(points([-inf])) == Interval.whole()

test "the sum of every pair of intervals with awkward ends" {
  intervals = awkward_intervals()
  for x in intervals {
    for y in intervals {
      expect ends(Interval.sum([x, y])) == plain.sum([ends(x), ends(y)])
    }
  }
}

test "a random sum, in any order" (seed: u64) {
  var rng = random.new(seed)
  var terms = random_terms(edit rng, rng.below(40))
  sum = Interval.sum(terms)
  expect ends(sum) == plain.sum(terms.map(ends))

  rng.shuffle(edit terms)
  expect Interval.sum(terms) == sum
}

test "a product that's too small for a half float isn't lost among large ones" {
  xs = points([65_504.0, tiny, 65_504.0])
  expect Interval.dot(xs, points([65_504.0, tiny, -65_504.0])) == span(0.0, tiny)

  negative = Interval.dot(xs, points([65_504.0, -tiny, -65_504.0]))
  expect negative == span(-tiny, 0.0) and negative.upper().bits() == 0
}

test "a million of the largest products cancel exactly" {
  first = each(65_504.0, -65_504.0)
  xs = million(65_504.0) + points([1.0]) + million(65_504.0)
  expect Interval.dot(xs, million(first) + points([3.0]) + million(-first)) == exactly(3.0)
}

expect Interval.dot(million(65_504.0), million(65_504.0)) == span(65_504.0, inf)
expect Interval.dot(million(65_504.0), million(-65_504.0)) == span(-inf, -65_504.0)

fn million(x: F64) -> List<Interval> { List.filled(1_000_000, exactly(x)) }

expect Interval.dot([span(-1.0, 2.0), span(3.0, 4.0)], [span(-3.0, 1.0), span(-2.0, -1.0)])
  == span(-14.0, 0.0)

expect Interval.dot(points([0.0, 2.0]), [Interval.whole(), exactly(3.0)]) == exactly(6.0)

expect Interval.dot([span(0.0, 1.0), exactly(2.0)], [span(1.0, inf), exactly(3.0)])
  == span(6.0, inf)

expect Interval.dot(points([0.0]), points([inf])) == Interval.whole()
expect Interval.dot([], []) == exactly(0.0)

// The two factors' members are chosen separately, so this isn't a square.
expect Interval.dot([span(-1.0, 2.0)], [span(-1.0, 2.0)]) == span(-2.0, 4.0)

expect Interval.dot(points([1.0, 2.0]), points([1.0])) fails :mismatched_lengths
expect Interval.dot([], points([inf])) fails :mismatched_lengths

test "the product of every pair of intervals with awkward ends" {
  intervals = awkward_intervals()
  for x in intervals {
    for y in intervals {
      expect ends(Interval.dot([x], [y])) == plain.dot([ends(x)], [ends(y)])
    }
  }
}

test "a random dot product, in any order" (seed: u64) {
  var rng = random.new(seed)
  count = rng.below(40)
  (xs, ys) = (random_terms(edit rng, count), random_terms(edit rng, count))
  dot = Interval.dot(xs, ys)
  expect ends(dot) == plain.dot(xs.map(ends), ys.map(ends))

  var order = List.filled_by(count, at => at)
  rng.shuffle(edit order)
  expect Interval.dot(order.map(at => ys[at]), order.map(at => xs[at])) == dot
}

test "large products that cancel leave a random dot product as it was" (seed: u64) {
  var rng = random.new(seed)
  (xs, ys) = (random_terms(edit rng, 5), random_terms(edit rng, 5))
  (a, b) = (F64(rng.below(2048) * 32), F64(rng.below(2048) * 32))
  padded = Interval.dot(points([a]) + xs + points([a]), points([b]) + ys + points([-b]))
  expect padded == Interval.dot(xs, ys)
}

type Layer { rows: List<List<Interval>>, biases: List<Interval>, inputs: List<Interval> }

fn Layer.outputs(self) -> List<Interval> { Interval.layer(@rows, @biases, @inputs) }

fn small_layer() -> Layer {
  Layer {
    rows: [points([1.0, 2.0]), points([-1.0, 0.5]), points([2048.0, 0.25])],
    biases: points([-4.5, -1.0, -2048.0]),
    inputs: [exactly(1.0), span(1.0, 2.0)],
  }
}

// The last output would be [0, 2] if its bias were added after the rounding.
expect small_layer().outputs() == [span(-1.5, 0.5), span(-1.5, -1.0), span(0.25, 0.5)]

test "a lone infinity spoils just the outputs that use it" {
  whole = Interval.whole()
  var layer = small_layer()
  layer.rows[0][0] = exactly(inf)
  expect layer.outputs() == [whole, span(-1.5, -1.0), span(0.25, 0.5)]

  layer = small_layer()
  layer.biases[1] = exactly(inf)
  expect layer.outputs() == [span(-1.5, 0.5), whole, span(0.25, 0.5)]

  layer = small_layer()
  layer.inputs[0] = exactly(-inf)
  expect layer.outputs() == [whole, whole, whole]
}

test "a layer whose lengths don't match fails" {
  var layer = small_layer()
  match each(0..6) {
    0 => layer.biases.truncate(2)
    1 => layer.biases.push(exactly(1.0))
    2 => layer.rows[2].push(exactly(1.0))
    3 => layer.rows[1].truncate(1)
    4 => layer.inputs.clear()
    else => layer.rows.clear()
  }

  expect layer.outputs() fails :mismatched_lengths
}

expect Interval.layer([[], []], [span(-tiny, inf), exactly(inf)], [])
  == [span(-tiny, inf), Interval.whole()]

expect Interval.layer([], [], []).is_empty()
expect Interval.layer([], [], points([1.0, inf])).is_empty()

test "a random layer" (seed: u64) {
  var rng = random.new(seed), rows = List<List<Interval>>()
  inputs = random_terms(edit rng, rng.below(20))
  biases = random_terms(edit rng, rng.below(6))
  for _ in biases { rows.push(random_terms(edit rng, inputs.size)) }

  outputs = Interval.layer(rows, biases, inputs)
  expect outputs.size == rows.size
  for at, output in outputs {
    expect ends(output)
      == plain.layer_output(rows[at].map(ends), ends(biases[at]), inputs.map(ends))
  }
}

expect small_layer().outputs().map(x => x.relu()) == [span(0.0, 0.5), exactly(0.0), span(0.25, 0.5)]

test "ReLU makes each negative end zero, and leaves the others" {
  for x in awkward_intervals() {
    expect x.relu() == span(max(number(x.lower()), 0.0), max(number(x.upper()), 0.0))
  }
}

test "a device that adds 4,096 ones in half precision is 2048 away" {
  var answer = F16.from_f32(0.0)
  for _ in 0..4096 { answer = F16.from_f32(answer.to_f32() + 1.0) }
  sum = Interval.sum(List.filled(4096, exactly(1.0)))
  expect number(answer) == 2048.0 and sum == exactly(4096.0)
  expect sum.error_bound(answer) == 2048.0
}

expect span(1.0, 2.0).error_bound(F16.from_f64(1.25)) == 0.75
expect span(1.0, inf).error_bound(F16.from_f64(1.0)) == inf
expect span(1.0, 2.0).error_bound(F16.from_f64(F64.nan())) == inf
expect exactly(inf).error_bound(F16.from_f64(inf)) == inf
expect exactly(0.0).error_bound(F16.from_f64(-0.0)).bits() == 0
expect exactly(65_504.0).error_bound(F16.from_f64(-tiny)) == 65_504.0 + tiny

test "the error bound of awkward answers, against intervals with awkward ends" {
  intervals = awkward_intervals()
  for x in intervals {
    for other in intervals { check_error_bound(x, other.upper()) }
  }
}

test "the error bound of any answer, against a random interval" (seed: u64) {
  var rng = random.new(seed)
  for _ in 0..100 {
    check_error_bound(random_interval(edit rng), F16.from_bits(u16(rng.below(0x10000))))
  }
}

// The difference of two half floats is exact in an F64.
fn check_error_bound(x: Interval, answer: F16) {
  distances = [x.lower(), x.upper()].map(end => (number(end) - number(answer)).abs())
  is_bounded = distances.all(distance => distance.is_finite())
  expect x.error_bound(answer) == if is_bounded { max(distances[0], distances[1]) } else { inf }
}

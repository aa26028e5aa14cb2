// A user's program that claims, of its own functions, each thing that the README calls proved.

must not panic

import half { F16 }
import outward { Interval, Term }
import outward/exact { Fraction, bound_of }
import outward/steps

// Making an interval.

fn ends(x: Interval) -> (F32, F32) {
  claim result.0 <= result.1 and not result.0.is_nan() and not result.1.is_nan()

  (x.lower().to_f32(), x.upper().to_f32())
}

fn are_equal(x: Interval, y: Interval) -> Bool {
  claim result == x.has_ends(y.lower().to_f32(), y.upper().to_f32())

  proof outward.equal_ends_make_equal_intervals(x, y)
  x == y
}

fn point(x: F16) -> Interval {
  claim fails == x.to_f32().is_nan()
  claim if succeeds {
    every y: F64 { result.contains(y) == (y == F64(x.to_f32())) }
  }

  proof steps.to_f32_is_value(x)  // The package tells a NaN by its bits.
  Interval.point(x)
}

fn from_float(x: F64) -> Interval {
  claim fails == x.is_nan()
  claim if succeeds { result.is_narrowest_around(x) }

  Interval.from_float(x)
}

type Cents = Decimal(2)

fn from_cents(x: Cents) -> Interval {
  claim result.is_narrowest_with(exact.scientific(x.units, -2))

  Interval.from_decimal(x)
}

fn parse(text: Str) -> Interval {
  claim fails == (exact.written_number(text) is none)
  claim if succeeds and exact.written_number(text) is some(x) { result.is_narrowest_with(x) }

  Interval.parse(text)
}

fn between(lower: F16, upper: F16) -> Interval {
  claim succeeds == (lower.to_f32() <= upper.to_f32())
  claim if succeeds { result.has_ends(lower.to_f32(), upper.to_f32()) }

  Interval.new(lower, upper)
}

fn hull(a: Interval, b: Interval) -> Interval {
  claim result.lower().to_f32() == min(a.lower().to_f32(), b.lower().to_f32())
  claim result.upper().to_f32() == max(a.upper().to_f32(), b.upper().to_f32())

  a.hull(b)
}

// Calculating.

fn add(a: Interval, b: Interval) -> Interval {
  claim if a.has_no_members() or b.has_no_members() { result == Interval.whole() }
  claim every x: Fraction, y: Fraction {
    if a.has(x) and b.has(y) { result.has(x.plus(y)) }
  }

  a.add(b)
}

fn subtract(a: Interval, b: Interval) -> Interval {
  claim if a.has_no_members() or b.has_no_members() { result == Interval.whole() }
  claim every x: Fraction, y: Fraction {
    if a.has(x) and b.has(y) { result.has(x.minus(y)) }
  }

  a.subtract(b)
}

fn multiply(a: Interval, b: Interval) -> Interval {
  claim if a.has_no_members() or b.has_no_members() { result == Interval.whole() }
  claim every x: Fraction, y: Fraction {
    if a.has(x) and b.has(y) { result.has(x.times(y)) }
  }

  a.multiply(b)
}

fn divide(a: Interval, b: Interval) -> Interval {
  claim if a.has_no_members() or b.has_no_members() { result == Interval.whole() }
  claim if b.contains(0.0) { result == Interval.whole() }
  claim every x: Fraction, y: Fraction {
    if a.has(x) and b.has(y) and y.numerator != 0 { result.has(x.times(y.inverse())) }
  }

  a.divide(b)
}

fn square(a: Interval) -> Interval {
  claim if a.has_no_members() { result == Interval.whole() }
  claim every x: Fraction {
    if a.has(x) { result.has(x.times(x)) }
  }

  a.square()
}

fn sqrt(a: Interval) -> Interval {
  claim fails == (a.upper().to_f32() < 0.0)
  claim if succeeds and a.has_no_members() { result == Interval.whole() }
  claim every x: Fraction {
    if a.has(x) and x.numerator >= 0 { succeeds and result.has_root_of(x) }
  }

  a.sqrt()
}

pub proof fn an_overflowed_factor_is_safe(a: Interval, x: Fraction, b: Interval, y: Fraction) {
  require a.may_stand_for(x), b.may_stand_for(y)
  claim a.multiply(b).has(x.times(y))

  outward.no_operation_misses_the_truth(a, x, b, y)  // A lemma is only known where it's cited.
}

fn scale(a: Interval, k: Int) -> Interval {
  claim if k == 0 { result == a }
  claim result.is_narrowest_over(bound_of(a.lower()).scaled(k), bound_of(a.upper()).scaled(k))
  claim every x: Fraction {
    if a.has(x) { result.has(x.times(exact.power_of_two(k))) }
  }

  a.scale_by_power_of_two(k)
}

fn scale_both_ways(a: Interval, k: Int, factor: Interval) -> (Interval, Interval) {
  claim if factor.has(exact.power_of_two(k)) {
    result.1.lower().to_f32() <= result.0.lower().to_f32()
      and result.0.upper().to_f32() <= result.1.upper().to_f32()
  }

  proof if factor.has(exact.power_of_two(k)) {
    outward.scaling_is_never_wider_than_multiplying(a, k, factor)
  }

  (a.scale_by_power_of_two(k), a.multiply(factor))
}

// Bounding a model.

fn sum(terms: [Interval]) -> Interval {
  claim result.is_answer_for(outward.summands(terms))

  Interval.sum(terms)
}

fn dot(xs: [Interval], ys: [Interval]) -> Interval {
  claim fails == (xs.size != ys.size)
  claim if succeeds { result.is_answer_for(outward.pairs(xs, ys)) }

  Interval.dot(xs, ys)
}

fn layer(rows: [List<Interval>], biases: [Interval], inputs: [Interval]) -> List<Interval> {
  claim succeeds == (biases.size == rows.size and every row in rows { row.size == inputs.size })
  claim if succeeds {
    result.size == rows.size and every at in 0..rows.size {
      result[at].is_answer_for([Term.alone(biases[at])] + outward.pairs(rows[at], inputs))
    }
  }

  Interval.layer(rows, biases, inputs)
}

fn sum_both(xs: [Interval], ys: [Interval]) -> (Interval, Interval) {
  spec terms = outward.summands(xs)
  spec reordered = outward.summands(ys)
  claim if is_permutation(terms, reordered) { result.0 == result.1 }

  (first, second) = (Interval.sum(xs), Interval.sum(ys))
  proof if is_permutation(terms, reordered) {
    outward.order_never_changes_an_answer(first, terms, second, reordered)
  }

  (first, second)
}

fn relu(a: Interval) -> Interval {
  claim result.has_ends(max(a.lower().to_f32(), 0.0), max(a.upper().to_f32(), 0.0))
  claim every x: Fraction {
    if a.has(x) {
      result.has(if x.numerator < 0 { exact.whole_number(0) } else { x })
    }
  }

  a.relu()
}

fn error_bound(a: Interval, answer: F16) -> F64 {
  claim result.is_finite() == [answer, a.lower(), a.upper()].all(x => x.to_f32().is_finite())
  claim if not result.is_finite() { result == F64.infinity() }
  claim if result.is_finite() and bound_of(answer) is :finite(x) {
    any units in 0..1 << 41 {
      result == F64(units) / 16_777_216.0
        and a.has_greatest_distance(x, Fraction { numerator: units, denominator: 1 << 24 })
    }
  }

  a.error_bound(answer)
}

// Stepping a half float.

fn up(x: F16) -> F16 {
  spec stands_still = x.to_f32().is_nan() or x.bits() == 0x7c00
  claim if stands_still { result == x } else { steps.are_neighbours(x, result) }
  claim if x.bits() == 0x7bff { result.bits() == 0x7c00 }

  proof steps.to_f32_is_value(x)
  steps.up(x)
}

fn down(x: F16) -> F16 {
  spec stands_still = x.to_f32().is_nan() or x.bits() == 0xfc00
  claim if stands_still { result == x } else { steps.are_neighbours(result, x) }

  proof steps.to_f32_is_value(x)
  steps.down(x)
}

// A release proves a function's claims even if nothing calls it.
fn main() {}

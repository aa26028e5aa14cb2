// A slow, plain version of the operations, written from the spec. It calls none of the package,
// and keeps its own numbers and its own list of half floats, so that no slip can change both.

import half { F16 }

pub data Ends { lower: F32, upper: F32 }

const whole_line = Ends { lower: -F32.infinity(), upper: F32.infinity() }

fn is_lone_infinity(x: Ends) -> Bool { x.lower == x.upper and not x.lower.is_finite() }

pub fn add(x: Ends, y: Ends) -> Ends { combined(x, y, (a, b) => a + b) }
pub fn subtract(x: Ends, y: Ends) -> Ends { combined(x, y, (a, b) => a - b) }

pub fn multiply(x: Ends, y: Ends) -> Ends { combined(x, y, product) }

// Zero times an infinite end is zero, since that end stands for real numbers.
fn product(a: F32, b: F32) -> F32 {
  if a == 0.0 or b == 0.0 { 0.0 } else { a * b }
}

pub fn divide(x: Ends, y: Ends) -> Ends {
  if y.lower <= 0.0 <= y.upper { return whole_line }
  combined(x, y, (a, b) => a / b)
}

fn combined(x: Ends, y: Ends, f: fn(F32, F32) -> F32) -> Ends {
  if is_lone_infinity(x) or is_lone_infinity(y) { return whole_line }
  widened(at_corners(x, y, f))
}

pub fn square(x: Ends) -> Ends {
  if is_lone_infinity(x) { return whole_line }

  var results: List<F32> = [x.lower * x.lower, x.upper * x.upper]
  if x.lower <= 0.0 <= x.upper { results.push(0.0) }
  widened(results)
}

pub fn sqrt(x: Ends) -> Ends {
  if is_lone_infinity(x) { return whole_line }
  widened([max(x.lower, 0.0).sqrt(), x.upper.sqrt()])
}

// An F64 holds a half float times 2^k exactly, if k is within 900 of zero.
pub fn scale(x: Ends, k: Int) -> Ends {
  require -900 <= k <= 900

  (lower, upper) = (F64(x.lower).ldexp(k), F64(x.upper).ldexp(k))
  Ends {
    lower: halves[halves.partition_point(half => F64(half) <= lower) - 1],
    upper: halves[halves.partition_point(half => F64(half) < upper)],
  }
}

// A corner such as inf - inf has no value. The corners beside it reach as far as the members do.
fn at_corners(x: Ends, y: Ends, f: fn(F32, F32) -> F32) -> List<F32> {
  corners = [f(x.lower, y.lower), f(x.lower, y.upper), f(x.upper, y.lower), f(x.upper, y.upper)]
  corners.filter(corner => not corner.is_nan())
}

// Rounds the least and greatest results to half floats, and takes their neighbours.
fn widened(results: [F32]) -> Ends {
  rounded = results.map(result => F16.from_f32(result).to_f32()).sorted()
  below = halves.partition_point(x => x < rounded[0]) - 1
  above = halves.partition_point(x => x <= rounded[rounded.size - 1])
  Ends { lower: halves[max(below, 0)], upper: halves[min(above, halves.size - 1)] }
}

pub fn sum(terms: [Ends]) -> Ends {
  dot(terms, List.filled(terms.size, Ends { lower: 1.0, upper: 1.0 }))
}

// The product of two half floats is exact in an F32, and a test's totals fit in an i128.
pub fn dot(xs: [Ends], ys: [Ends]) -> Ends {
  if (xs + ys).any(is_lone_infinity) { return whole_line }

  var least = List<F32>(), greatest = List<F32>()
  for at, x in xs {
    products = at_corners(x, ys[at], product)
    least.push(products.sorted()[0])
    greatest.push(products.sorted()[3])
  }

  Ends { lower: total_rounded_down(least), upper: -total_rounded_down(greatest.map(x => -x)) }
}

pub fn layer_output(row: [Ends], bias: Ends, inputs: [Ends]) -> Ends {
  dot(row + [bias], inputs + [Ends { lower: 1.0, upper: 1.0 }])
}

// Returns the greatest half float that isn't above the exact total.
fn total_rounded_down(terms: [F32]) -> F32 {
  if terms.has(-F32.infinity()) { return -F32.infinity() }

  var total: i128 = 0
  for term in terms { total += in_product_units(term) }
  above =
    halves.partition_point(x => if x.is_finite() { in_product_units(x) <= total } else { x < 0.0 })
  halves[above - 1]
}

// Returns `x` times 2^48, which has to be a whole number.
fn in_product_units(x: F32) -> i128 {
  whole = F64(x).floor().to_int() else panic("it's finite")
  part = ((F64(x) - F64(whole)) * F64(1 << 48)).to_int() else panic("it's finite")
  i128(whole) * (1 << 48) + part
}

// Every half float but the NaNs, in order.
const halves: List<F32> = list_halves()

fn list_halves() -> List<F32> {
  positive = List.filled_by(0x7c01, bits => F16.from_bits(u16(bits)).to_f32())
  positive.reversed().map(x => -x) + positive
}

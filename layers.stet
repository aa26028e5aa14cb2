// Bounds the long sums of a model layer. They're added up exactly, and only the result is rounded.

part of outward

// Returns the narrowest interval that contains every sum of members, or the whole line if a term is
// a lone infinity.
pub fn Interval.sum(terms: [Interval]) -> Interval {
  var total = Total.zero()
  for term in terms { total = total.plus_product(term, one()) }
  total.rounded()
}

// Returns the narrowest interval that contains every dot product of members, or the whole line if
// an entry is a lone infinity.
pub fn Interval.dot(xs: [Interval], ys: [Interval]) -> Interval fails Problem {
  if xs.size != ys.size { fail :mismatched_lengths }
  biased_dot(zero(), xs, ys)
}

// Returns each row's bias plus its dot product with the inputs. Each is rounded once, after the
// bias is added, and is the whole line if it uses a lone infinity.
pub fn Interval.layer(
  rows: [List<Interval>],
  biases: [Interval],
  inputs: [Interval],
) -> List<Interval> fails Problem {
  if biases.size != rows.size or rows.any(row => row.size != inputs.size) {
    fail :mismatched_lengths
  }

  List.filled_by(rows.size, at => biased_dot(biases[at], rows[at], inputs))
}

// Makes each negative end zero. That's exact, so nothing is stepped.
pub inline fn Interval.relu(self) -> Interval { between(rectified(@lower()), rectified(@upper())) }

inline fn rectified(x: F16) -> F16 {
  if x.bits() >= negative_zero { F16.from_bits(0) } else { x }
}

// Returns the exact greatest distance from a device's answer to any member. It's infinite unless
// the answer and both ends are finite.
pub fn Interval.error_bound(self, answer: F16) -> F64 {
  if not (steps.is_finite(answer) and steps.is_finite(@lower()) and steps.is_finite(@upper())) {
    return F64.infinity()
  }

  (lower, upper) = @units()
  at = tallies.units(answer)
  F64(max(at - lower, upper - at)) / F64(1 << 24)
}

fn biased_dot(bias: Interval, xs: [Interval], ys: [Interval]) -> Interval {
  require xs.size == ys.size

  var total = Total.zero().plus_product(bias, one())
  for at, x in xs { total = total.plus_product(x, ys[at]) }
  total.rounded()
}

inline fn zero() -> Interval { Interval { lower_bits: 0, upper_bits: 0 } }
inline fn one() -> Interval { Interval { lower_bits: 0x3c00, upper_bits: 0x3c00 } }

// The least and the greatest that a sum of products can be. A side that's open has no bound, and
// its tally isn't used.
type Total { least: Tally, greatest: Tally, is_open_below: Bool, is_open_above: Bool }

inline fn Total.zero() -> Total {
  Total { least: Tally.zero(), greatest: Tally.zero(), is_open_below: false, is_open_above: false }
}

inline fn Total.plus_product(self, x: Interval, y: Interval) -> Total {
  (a, b) = x.units()
  (c, d) = y.units()

  // An infinite end counts as 65,536 here, which is a member. That changes no bound that exists.
  least = min(i128(a) * if a < 0 { d } else { c }, i128(b) * if b < 0 { d } else { c })
  greatest = max(i128(a) * if a < 0 { c } else { d }, i128(b) * if b < 0 { c } else { d })

  // Signs are often unpredictable, so the tests inside this branch use `&` and `|`.
  var is_open_below = @is_open_below, is_open_above = @is_open_above
  if max(max(b, d), -min(a, c)) == infinite_units {
    has_overflowed = x.is_lone_infinity() | y.is_lone_infinity()
    is_open_below |= has_overflowed | grows_without_bound(-b, -a, c, d)
    is_open_above |= has_overflowed | grows_without_bound(a, b, c, d)
  }

  Total {
    least: @least.plus(least),
    greatest: @greatest.plus(greatest),
    is_open_below,
    is_open_above,
  }
}

// Whether [a, b] times [c, d] has no upper bound. That takes an infinite end, and a member of the
// other factor that has its sign.
inline fn grows_without_bound(a: Int, b: Int, c: Int, d: Int) -> Bool {
  ((max(b, d) == infinite_units) & (min(b, d) > 0))
    | ((min(a, c) == -infinite_units) & (max(a, c) < 0))
}

fn Total.rounded(self) -> Interval {
  whole = Interval.whole()
  below = if @is_open_below { whole } else { around_proxy(@least.proxy()) }
  above = if @is_open_above { whole } else { around_proxy(@greatest.proxy()) }
  between(below.lower(), above.upper())
}

inline fn Interval.units(self) -> (Int, Int) { (tallies.units(@lower()), tallies.units(@upper())) }

inline fn Interval.is_lone_infinity(self) -> Bool {
  (@lower_bits == 0x7c00) | (@upper_bits == 0xfc00)
}

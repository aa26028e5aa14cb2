// Bounds the long sums of a model layer. They're added up exactly, and only the result is rounded.

part of outward

// Returns the narrowest interval that contains every sum of members, or the whole line if a term is
// a lone infinity.
pub fn Interval.sum(terms: [Interval]) -> Interval {
  claim result.is_answer_for(summands(terms))

  var total = Total.zero()
  for at, term in terms {
    invariant total.reach() == reach_of(summands(terms)[..at])

    proof one_more_term(summands(terms), at)
    total = total.plus_product(term, one())
  }

  sum = total.rounded()
  proof a_rounded_reach_is_the_answer(sum, summands(terms))
  sum
}

// Returns the narrowest interval that contains every dot product of members, or the whole line if
// an entry is a lone infinity.
pub fn Interval.dot(xs: [Interval], ys: [Interval]) -> Interval fails Problem {
  claim fails == (xs.size != ys.size)
  claim if succeeds { result.is_answer_for(pairs(xs, ys)) }

  if xs.size != ys.size { fail :mismatched_lengths }
  dot = Total.zero().plus_dot(xs, ys).rounded()
  proof a_rounded_reach_is_the_answer(dot, pairs(xs, ys))
  dot
}

// Returns each row's bias plus its dot product with the inputs. Each is rounded once, after the
// bias is added, and is the whole line if it uses a lone infinity.
pub fn Interval.layer(
  rows: [List<Interval>],
  biases: [Interval],
  inputs: [Interval],
) -> List<Interval> fails Problem {
  claim succeeds == (biases.size == rows.size and every row in rows { row.size == inputs.size })
  claim if succeeds {
    result.size == rows.size and every at in 0..rows.size {
      result[at].is_answer_for([Term.alone(biases[at])] + pairs(rows[at], inputs))
    }
  }

  if biases.size != rows.size or rows.any(row => row.size != inputs.size) {
    fail :mismatched_lengths
  }

  List.filled_by(rows.size, at => layer_output(rows[at], biases[at], inputs))
}

fn layer_output(row: [Interval], bias: Interval, inputs: [Interval]) -> Interval {
  require row.size == inputs.size
  claim result.is_answer_for([Term.alone(bias)] + pairs(row, inputs))

  output = Total.zero().plus_product(bias, one()).plus_dot(row, inputs).rounded()
  proof a_first_term(Term.alone(bias), pairs(row, inputs))
  proof a_rounded_reach_is_the_answer(output, [Term.alone(bias)] + pairs(row, inputs))
  output
}

inline fn one() -> Interval { Interval { lower_bits: 0x3c00, upper_bits: 0x3c00 } }

// The least and the greatest that a sum of products can be. A side that's open has no bound, and
// its tally isn't used.
type Total { least: Tally, greatest: Tally, is_open_below: Bool, is_open_above: Bool }
  claim @least.value() <= @greatest.value()

inline fn Total.zero() -> Total {
  Total { least: Tally.zero(), greatest: Tally.zero(), is_open_below: false, is_open_above: false }
}

// This is inline so that the compiler sees each total start near zero, and finds by itself that no
// list can overflow a tally. A caller that says `must not panic` may not get that from the claims.
inline fn Total.plus_dot(self, xs: [Interval], ys: [Interval]) -> Total {
  require xs.size == ys.size
  proved require @reach().is_within(1)
  claim result.reach() == @reach().plus(reach_of(pairs(xs, ys)))

  var total = self
  for at, x in xs {
    invariant total.reach() == @reach().plus(reach_of(pairs(xs, ys)[..at]))

    proof one_more_term(pairs(xs, ys), at)
    total = total.plus_product(x, ys[at])
  }

  total
}

inline fn Total.plus_product(self, x: Interval, y: Interval) -> Total {
  proved require @reach().is_within(1 << 49)
  claim result.reach() == @reach().plus(reach_of_product(x, y))

  (a, b) = x.units()
  (c, d) = y.units()

  // An infinite end counts as 65,536 here, which is a member. That changes no bound that exists.
  least = min(i128(a) * if a < 0 { d } else { c }, i128(b) * if b < 0 { d } else { c })
  greatest = max(i128(a) * if a < 0 { c } else { d }, i128(b) * if b < 0 { c } else { d })

  proof corners.signs_choose_the_corners(a, b, c, d)

  // Signs are often unpredictable, so the tests inside this branch use `&` and `|`.
  var is_open_below = @is_open_below, is_open_above = @is_open_above
  if max(max(b, d), -min(a, c)) == infinite_units {
    has_overflowed = x.is_lone_infinity() | y.is_lone_infinity()
    is_open_below |= has_overflowed | grows_without_bound(-b, -a, c, d)
    is_open_above |= has_overflowed | grows_without_bound(a, b, c, d)
  }

  Total {
    least: @least.plus(least),
    greatest: @greatest.plus(greatest),
    is_open_below,
    is_open_above,
  }
}

// Whether [a, b] times [c, d] has no upper bound. That takes an infinite end, and a member of the
// other factor that has its sign.
inline fn grows_without_bound(a: Int, b: Int, c: Int, d: Int) -> Bool {
  ((max(b, d) == infinite_units) & (min(b, d) > 0))
    | ((min(a, c) == -infinite_units) & (max(a, c) < 0))
}

fn Total.rounded(self) -> Interval {
  claim result.is_rounding_of(@reach())

  whole = Interval.whole()
  below = if @is_open_below { whole } else { around_proxy(@least.proxy()) }
  above = if @is_open_above { whole } else { around_proxy(@greatest.proxy()) }
  proof outer_ends_are_a_rounding(below, above, @reach())
  between(below.lower(), above.upper())
}

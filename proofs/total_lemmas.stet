// Shows that a rounded total is the narrowest interval around a sum of terms.
//
// Each term has a greatest value, unless it's unbounded, and some pick of its members gets there.
// The picks are independent, so the same is true of their sum. The least value is the mirror image,
// so it's proved along with the greatest, by negating each term's first factor.

part of outward

spec type Side = below | above

spec fn Side.facing(self, x: Fraction) -> Fraction {
  if self is :below { x.negated() } else { x }
}

spec fn Term.corners(self, side: Side) -> Corners {
  match self {
    :alone(x) => corners_of(x, one(), side)
    :pair(x, y) => corners_of(x, y, side)
  }
}

spec fn corners_of(x: Interval, y: Interval, side: Side) -> Corners {
  (a, b) = (steps.value(x.lower()), steps.value(x.upper()))
  (c, d) = (steps.value(y.lower()), steps.value(y.upper()))
  if side is :below { Corners { a: -b, b: -a, c, d } } else { Corners { a, b, c, d } }
}

// How far some terms go on each side, in units of 2^-48.
spec data Reach { down: Int, up: Int, is_open_below: Bool, is_open_above: Bool }

spec fn Total.reach(self) -> Reach {
  Reach {
    down: -@least.value(),
    up: @greatest.value(),
    is_open_below: @is_open_below,
    is_open_above: @is_open_above,
  }
}

spec fn Reach.plus(self, other: Reach) -> Reach {
  Reach {
    down: @down + other.down,
    up: @up + other.up,
    is_open_below: @is_open_below or other.is_open_below,
    is_open_above: @is_open_above or other.is_open_above,
  }
}

// Whether `count` terms could go this far.
spec fn Reach.is_within(self, count: Int) -> Bool {
  -count * (1 << 80) <= @down <= count * (1 << 80)
    and -count * (1 << 80) <= @up <= count * (1 << 80)
}

spec fn reach_of_product(x: Interval, y: Interval) -> Reach {
  (below, above) = (corners_of(x, y, :below), corners_of(x, y, :above))
  Reach {
    down: below.greatest(),
    up: above.greatest(),
    is_open_below: below.is_open(),
    is_open_above: above.is_open(),
  }
}

spec fn Term.reach(self) -> Reach {
  match self {
    :alone(x) => reach_of_product(x, one())
    :pair(x, y) => reach_of_product(x, y)
  }
}

spec fn Term.limit(self, side: Side) -> Int {
  opaque
  @corners(side).greatest()
}

spec fn Term.is_open(self, side: Side) -> Bool {
  opaque
  @corners(side).is_open()
}

spec fn limit_of(terms: [Term], side: Side) -> Int { terms.sum(term => term.limit(side)) }
spec fn is_open_on(terms: [Term], side: Side) -> Bool { terms.any(term => term.is_open(side)) }

spec fn reach_of(terms: [Term]) -> Reach {
  Reach {
    down: limit_of(terms, :below),
    up: limit_of(terms, :above),
    is_open_below: is_open_on(terms, :below),
    is_open_above: is_open_on(terms, :above),
  }
}

proof fn a_term_has_valid_corners(term: Term, side: Side) {
  claim term.corners(side).are_valid()
  claim term.has_overflowed() == term.corners(side).have_overflowed()
  claim -(1 << 80) <= term.limit(side) <= 1 << 80

  match term {
    :alone(x) => ends_are_in_order(x)
    :pair(x, y) => {
      ends_are_in_order(x)
      ends_are_in_order(y)
    }
  }

  corners.products_are_in_range(term.corners(side))
}

proof fn limits_are_in_range(terms: [Term], side: Side) {
  claim -terms.size * (1 << 80) <= limit_of(terms, side) <= terms.size * (1 << 80)

  if terms.last() is some(last) {
    a_term_has_valid_corners(last, side)
    limits_are_in_range(terms[..terms.size - 1], side)
  }
}

proof fn one_more_term(terms: [Term], at: Int) {
  require 0 <= at < terms.size
  claim reach_of(terms[..at + 1]) == reach_of(terms[..at]).plus(terms[at].reach())
  claim reach_of(terms[..at]).is_within(at)

  limits_are_in_range(terms[..at], :below)
  limits_are_in_range(terms[..at], :above)
}

proof fn a_first_term(first: Term, rest: [Term]) {
  claim reach_of([first] + rest) == first.reach().plus(reach_of(rest))
  claim first.reach().is_within(1)

  a_term_has_valid_corners(first, :below)
  a_term_has_valid_corners(first, :above)
}

// No total passes the limit, on a side that isn't open.

proof fn a_value_is_within_its_limit(term: Term, pick: Pick, side: Side) {
  require term.allows(pick), not term.is_open(side)
  claim side.facing(term.value(pick)).at_most(as_fraction(term.limit(side)))

  a_term_has_valid_corners(term, side)
  match term {
    :alone(x) => {
      ends_are_in_order(x)
      corners.no_product_is_greater(
        term.corners(side),
        side.facing(pick.first),
        exact.whole_number(1),
      )
    }
    :pair(x, y) => {
      ends_are_in_order(x)
      ends_are_in_order(y)
      corners.no_product_is_greater(term.corners(side), side.facing(pick.first), pick.second)
    }
  }
}

proof fn limits_add(x: Fraction, m: Int, y: Fraction, n: Int, side: Side) {
  (p, q, sum) = (side.facing(x), side.facing(y), side.facing(x.plus(y)))
  claim if p.at_most(as_fraction(m)) and q.at_most(as_fraction(n)) {
    sum.at_most(as_fraction(m + n))
  }

  claim if as_fraction(m).at_most(p) and as_fraction(n).at_most(q) {
    as_fraction(m + n).at_most(sum)
  }
}

proof fn a_total_is_within_its_limit(terms: [Term], picks: [Pick], side: Side) {
  require are_allowed(terms, picks), not is_open_on(terms, side)
  claim side.facing(exact_total(terms, picks)).at_most(as_fraction(limit_of(terms, side)))

  last = terms.size - 1
  if last < 0 { return }
  a_total_is_within_its_limit(terms[..last], picks[..last], side)
  a_value_is_within_its_limit(terms[last], picks[last], side)
  limits_add(
    exact_total(terms[..last], picks[..last]),
    limit_of(terms[..last], side),
    terms[last].value(picks[last]),
    terms[last].limit(side),
    side,
  )
}

// Some total reaches the limit, and on an open side some total passes it by any `extra`.

spec fn Term.furthest_pick(self, side: Side, extra: Int) -> Pick {
  opaque
  (first, second) = @corners(side).furthest(extra)
  Pick { first: side.facing(from_units(first)), second: from_units(second) }
}

proof fn a_pick_reaches_its_limit(term: Term, side: Side, extra: Int) {
  pick = term.furthest_pick(side, extra)
  goal = term.limit(side) + if term.is_open(side) { extra } else { 0 }

  require not term.has_overflowed(), extra >= 0

  claim term.allows(pick)
  claim as_fraction(goal).at_most(side.facing(term.value(pick)))

  a_term_has_valid_corners(term, side)
  corners.the_furthest_members_get_there(term.corners(side), extra)
  match term {
    :alone(x) => ends_are_in_order(x)
    :pair(x, y) => {
      ends_are_in_order(x)
      ends_are_in_order(y)
    }
  }
}

spec fn furthest_picks(terms: [Term], side: Side, extra: Int) -> [Pick] {
  terms.map(term => term.furthest_pick(side, extra))
}

spec fn goal_of(terms: [Term], side: Side, extra: Int) -> Int {
  limit_of(terms, side) + if is_open_on(terms, side) { extra } else { 0 }
}

proof fn a_total_reaches_its_limit(terms: [Term], side: Side, extra: Int) {
  picks = furthest_picks(terms, side, extra)

  require not terms.any(term => term.has_overflowed()), extra >= 0

  claim are_allowed(terms, picks)
  claim as_fraction(goal_of(terms, side, extra)).at_most(side.facing(exact_total(terms, picks)))

  last = terms.size - 1
  if last < 0 { return }
  a_total_reaches_its_limit(terms[..last], side, extra)
  a_pick_reaches_its_limit(terms[last], side, extra)
  prove picks[..last] == furthest_picks(terms[..last], side, extra)
  before = goal_of(terms[..last], side, extra)
  step = terms[last].limit(side) + if terms[last].is_open(side) { extra } else { 0 }
  limits_add(
    exact_total(terms[..last], picks[..last]),
    before,
    terms[last].value(picks[last]),
    step,
    side,
  )
  exact.order_is_transitive(
    :finite(as_fraction(goal_of(terms, side, extra))),
    :finite(as_fraction(before + step)),
    :finite(side.facing(exact_total(terms, picks))),
  )
}

// Rounding the limits outward gives the narrowest interval.

spec fn is_floor(end: F16, x: Fraction) -> Bool {
  opaque
  bound_of(end).at_most(:finite(x)) and every bits: u16 {
    not (end.to_f32() < F32.from_half_bits(bits)
      and bound_of(F16.from_bits(bits)).at_most(:finite(x)))
  }
}

spec fn is_ceiling(end: F16, x: Fraction) -> Bool {
  opaque
  Bound.finite(x).at_most(bound_of(end)) and every bits: u16 {
    not (Bound.finite(x).at_most(bound_of(F16.from_bits(bits)))
      and F32.from_half_bits(bits) < end.to_f32())
  }
}

spec fn Interval.starts_at(self, reach: Reach) -> Bool {
  if reach.is_open_below {
    @lower_bits == ieee.minus_infinity_bits
  } else {
    is_floor(@lower(), as_fraction(-reach.down))
  }
}

spec fn Interval.stops_at(self, reach: Reach) -> Bool {
  if reach.is_open_above {
    @upper_bits == ieee.infinity_bits
  } else {
    is_ceiling(@upper(), as_fraction(reach.up))
  }
}

spec fn Interval.is_rounding_of(self, reach: Reach) -> Bool {
  @starts_at(reach) and @stops_at(reach)
}

proof fn outer_ends_are_a_rounding(below: Interval, above: Interval, reach: Reach) {
  require -reach.down <= reach.up
  require if reach.is_open_below {
    below == Interval.whole()
  } else {
    below.is_narrowest_with(as_fraction(-reach.down))
  }

  require if reach.is_open_above {
    above == Interval.whole()
  } else {
    above.is_narrowest_with(as_fraction(reach.up))
  }

  claim below.starts_at(reach) and above.stops_at(reach)
  claim below.lower().to_f32() <= above.upper().to_f32()
}

spec fn Interval.covers(self, reach: Reach) -> Bool {
  least = if reach.is_open_below {
    Bound.minus_infinity
  } else {
    Bound.finite(as_fraction(-reach.down))
  }

  greatest = if reach.is_open_above { Bound.infinity } else { Bound.finite(as_fraction(reach.up)) }
  bound_of(@lower()).at_most(least) and greatest.at_most(bound_of(@upper()))
}

proof fn every_total_is_inside(interval: Interval, terms: [Term]) {
  require interval.covers(reach_of(terms))
  claim interval.has_every_total(terms)

  prove every choice: Choice {
    if are_allowed(terms, choice.picks) { interval.has(exact_total(terms, choice.picks)) }
  } by {
    a_total_is_inside(interval, terms, choice.picks)
  }
}

proof fn a_total_is_inside(interval: Interval, terms: [Term], picks: [Pick]) {
  require interval.covers(reach_of(terms)), are_allowed(terms, picks)
  claim interval.has(exact_total(terms, picks))

  total = Bound.finite(exact_total(terms, picks))
  if not is_open_on(terms, :below) {
    a_total_is_within_its_limit(terms, picks, :below)
    least = as_fraction(-limit_of(terms, :below))
    exact.order_is_transitive(bound_of(interval.lower()), :finite(least), total)
  }

  if not is_open_on(terms, :above) {
    a_total_is_within_its_limit(terms, picks, :above)
    greatest = as_fraction(limit_of(terms, :above))
    exact.order_is_transitive(total, :finite(greatest), bound_of(interval.upper()))
  }
}

// Returns a count of 2^-48s that some total reaches. On an open side, it's beyond every half float.
spec fn reached(terms: [Term], side: Side) -> Int {
  if is_open_on(terms, side) { max(limit_of(terms, side), 1 << 64) } else { limit_of(terms, side) }
}

proof fn another_reaches_as_far(other: Interval, terms: [Term], side: Side) {
  require other.has_every_total(terms), not terms.any(term => term.has_overflowed())
  claim if side is :below {
    bound_of(other.lower()).at_most(:finite(as_fraction(-reached(terms, side))))
  }

  claim if side is :above {
    Bound.finite(as_fraction(reached(terms, side))).at_most(bound_of(other.upper()))
  }

  extra = reached(terms, side) - limit_of(terms, side)
  choice = Choice { picks: furthest_picks(terms, side, extra) }
  total = exact_total(terms, choice.picks)
  a_total_reaches_its_limit(terms, side, extra)
  exact.order_is_transitive(
    bound_of(other.lower()),
    :finite(total),
    :finite(as_fraction(-reached(terms, side))),
  )
  exact.order_is_transitive(
    :finite(as_fraction(reached(terms, side))),
    :finite(total),
    bound_of(other.upper()),
  )
}

proof fn another_is_no_narrower(interval: Interval, other: Interval, terms: [Term]) {
  require interval.is_rounding_of(reach_of(terms))
  require other.has_every_total(terms), not terms.any(term => term.has_overflowed())
  claim other.lower().to_f32() <= interval.lower().to_f32()
  claim interval.upper().to_f32() <= other.upper().to_f32()

  ends_are_in_order(other)
  another_reaches_as_far(other, terms, :below)
  another_reaches_as_far(other, terms, :above)
  prove if is_open_on(terms, :below) { other.lower_bits == ieee.minus_infinity_bits }

  // The mirror image.
  prove if is_open_on(terms, :above) { other.upper_bits == ieee.infinity_bits }
}

proof fn a_rounded_reach_is_the_answer(interval: Interval, terms: [Term]) {
  require interval.is_rounding_of(reach_of(terms))
  claim interval.is_answer_for(terms)

  if terms.first_where(term => term.has_overflowed()) is some(term) {
    a_term_has_valid_corners(term, :below)
    a_term_has_valid_corners(term, :above)
    return
  }

  every_total_is_inside(interval, terms)
  prove every other: Interval {
    if other.has_every_total(terms) {
      other.lower().to_f32() <= interval.lower().to_f32()
        and interval.upper().to_f32() <= other.upper().to_f32()
    }
  } by {
    another_is_no_narrower(interval, other, terms)
  }
}

// The order of the terms doesn't matter.

proof fn order_keeps_the_reach(terms: [Term], reordered: [Term]) {
  require is_permutation(terms, reordered)
  claim reach_of(terms) == reach_of(reordered)
  claim terms.any(term => term.has_overflowed()) == reordered.any(term => term.has_overflowed())
}

proof fn equal_reaches_have_the_same_totals(interval: Interval, terms: [Term], others: [Term]) {
  require interval.has_every_total(terms), not terms.any(term => term.has_overflowed())
  require reach_of(terms) == reach_of(others)
  claim interval.has_every_total(others)

  ends_are_in_order(interval)
  another_reaches_as_far(interval, terms, :below)
  another_reaches_as_far(interval, terms, :above)
  every_total_is_inside(interval, others)
}

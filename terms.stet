// What a sum, a dot product or a layer has to give, in unrounded arithmetic. None of it runs.

part of outward

// A term of a sum, or a bias, stands alone. The others are products.
pub spec type Term = alone(Interval) | pair(Interval, Interval)

pub spec fn summands(xs: [Interval]) -> [Term] { xs.map(x => Term.alone(x)) }

pub spec fn pairs(xs: [Interval], ys: [Interval]) -> [Term] {
  range_list(0, min(xs.size, ys.size)).map(at => Term.pair(xs[at], ys[at]))
}

pub spec fn Term.has_overflowed(self) -> Bool {
  match self {
    :alone(x) => x.has_no_members()
    :pair(x, y) => x.has_no_members() or y.has_no_members()
  }
}

// A member for each factor of a term. One that stands alone only uses the first.
pub spec data Pick { first: Fraction, second: Fraction }

// A pick for each term, which needn't depend on any other.
pub spec data Choice { picks: List<Pick> }

pub spec fn Term.allows(self, pick: Pick) -> Bool {
  match self {
    :alone(x) => x.has(pick.first)
    :pair(x, y) => x.has(pick.first) and y.has(pick.second)
  }
}

pub spec fn Term.value(self, pick: Pick) -> Fraction {
  if self is :alone(_) { pick.first } else { pick.first.times(pick.second) }
}

pub spec fn are_allowed(terms: [Term], picks: [Pick]) -> Bool {
  picks.size == terms.size and every at in 0..terms.size { terms[at].allows(picks[at]) }
}

pub spec fn exact_total(terms: [Term], picks: [Pick]) -> Fraction {
  last = min(terms.size, picks.size) - 1
  if last < 0 { return exact.whole_number(0) }
  exact_total(terms[..last], picks[..last]).plus(terms[last].value(picks[last]))
}

// Whether the exact total is inside, whichever members are picked.
pub spec fn Interval.has_every_total(self, terms: [Term]) -> Bool {
  every choice: Choice {
    if are_allowed(terms, choice.picks) { @has(exact_total(terms, choice.picks)) }
  }
}

// Whether every interval that has every total reaches at least as far as this one, on both sides.
pub spec fn Interval.is_no_wider_than_needed(self, terms: [Term]) -> Bool {
  every other: Interval {
    if other.has_every_total(terms) {
      other.lower().to_f32() <= @lower().to_f32() and @upper().to_f32() <= other.upper().to_f32()
    }
  }
}

pub spec fn Interval.is_answer_for(self, terms: [Term]) -> Bool {
  if terms.any(term => term.has_overflowed()) { return self == Interval.whole() }
  @has_every_total(terms) and @is_no_wider_than_needed(terms)
}

pub proof fn order_never_changes_an_answer(
  x: Interval,
  terms: [Term],
  y: Interval,
  reordered: [Term],
) {
  require x.is_answer_for(terms), y.is_answer_for(reordered), is_permutation(terms, reordered)
  claim x == y

  order_keeps_the_reach(terms, reordered)  // Adding whole numbers is the same in any order.
  if terms.any(term => term.has_overflowed()) { return }

  // Each has all of the other's totals, so each is inside the other.
  equal_reaches_have_the_same_totals(x, terms, reordered)
  equal_reaches_have_the_same_totals(y, reordered, terms)  // The other way around.
  equal_ends_make_equal_intervals(x, y)
}

// These check the definitions above on a total that can be worked out by hand: 1 + 3 * -2.
pub proof fn term_examples(x: Interval) {
  (first, three) = (exact.whole_number(1), exact.whole_number(3))
  terms = [Term.alone(x)] + pairs([x], [x])
  picks = [Pick { first, second: three }, Pick { first: three, second: exact.whole_number(-2) }]
  claim exact_total(terms, picks) == exact.whole_number(-5)
  claim are_allowed(terms, picks) == (x.has(three) and x.has(exact.whole_number(-2)))
}

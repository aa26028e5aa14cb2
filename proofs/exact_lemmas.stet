// Extends the arithmetic to infinite bounds, and shows how each operation keeps order.

part of exact

internal proof fn order_is_transitive(a: Bound, b: Bound, c: Bound) {
  claim if a.at_most(b) and b.at_most(c) { a.at_most(c) }

  if a is :finite(x) and b is :finite(y) and c is :finite(z) { fractions_are_transitive(x, y, z) }
}

proof fn fractions_are_transitive(a: Fraction, b: Fraction, c: Fraction) {
  claim if a.at_most(b) and b.at_most(c) { a.at_most(c) }
}

internal spec fn Bound.negated(self) -> Bound {
  match self {
    :minus_infinity => :infinity
    :finite(x) => :finite(x.negated())
    :infinity => :minus_infinity
  }
}

// The proofs never add opposite infinities.
internal spec fn Bound.plus(self, other: Bound) -> Bound {
  :finite(a) = self else return self
  :finite(b) = other else return other
  :finite(a.plus(b))
}

internal proof fn plus_keeps_order(a: Bound, b: Bound, c: Bound, d: Bound) {
  require a.at_most(b), c.at_most(d)
  require (a is :finite(_) and c is :finite(_)) or (b is :finite(_) and d is :finite(_))
  claim a.plus(c).at_most(b.plus(d))

  if a is :finite(w) and b is :finite(x) and c is :finite(y) and d is :finite(z) {
    fractions_add_in_order(w, x, y, z)
  }
}

proof fn fractions_add_in_order(a: Fraction, b: Fraction, c: Fraction, d: Fraction) {
  require a.at_most(b), c.at_most(d)
  claim a.plus(c).at_most(b.plus(d))
}

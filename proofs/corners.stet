// Shows how great a product of two intervals' members can be, in whole numbers.

import ../exact { Bound, Fraction, from_units }
import ../tallies { as_bound, as_fraction, infinite_units }

// The factors [a, b] and [c, d], in units of 2^-24.
pub spec data Corners { a: Int, b: Int, c: Int, d: Int }

pub spec fn is_member(low: Int, x: Fraction, high: Int) -> Bool {
  as_bound(low).at_most(:finite(x)) and Bound.finite(x).at_most(as_bound(high))
}

pub spec fn Corners.are_valid(self) -> Bool {
  -infinite_units <= @a <= @b <= infinite_units and -infinite_units <= @c <= @d <= infinite_units
}

pub spec fn Corners.have_overflowed(self) -> Bool {
  @a == infinite_units or @b == -infinite_units or @c == infinite_units or @d == -infinite_units
}

pub spec fn Corners.greatest(self) -> Int { max(max(@a * @c, @a * @d), max(@b * @c, @b * @d)) }

pub spec fn Corners.is_open(self) -> Bool {
  @have_overflowed()
    or (@b == infinite_units and @d > 0)
    or (@d == infinite_units and @b > 0)
    or (@a == -infinite_units and @c < 0)
    or (@c == -infinite_units and @a < 0)
}

pub proof fn products_are_in_range(factors: Corners) {
  require factors.are_valid()
  claim -(1 << 80) <= factors.greatest() <= 1 << 80
}

pub proof fn signs_choose_the_corners(a: Int, b: Int, c: Int, d: Int) {
  require a <= b, c <= d
  claim Corners { a, b, c, d }.greatest()
    == max(a * if a < 0 { c } else { d }, b * if b < 0 { c } else { d })
  claim Corners { a: -b, b: -a, c, d }.greatest()
    == -min(a * if a < 0 { d } else { c }, b * if b < 0 { d } else { c })
}

proof fn a_corner_is_within(m: Int, n: Int, limit: Int) {
  require m * n <= limit
  require not (m == infinite_units and n > 0), not (n == infinite_units and m > 0)
  require not (m == -infinite_units and n < 0), not (n == -infinite_units and m < 0)
  claim as_bound(m).times(as_bound(n)).at_most(:finite(as_fraction(limit)))
}

pub proof fn no_product_is_greater(factors: Corners, x: Fraction, y: Fraction) {
  (a, b, c, d) = (factors.a, factors.b, factors.c, factors.d)

  require factors.are_valid(), not factors.is_open(), is_member(a, x, b), is_member(c, y, d)

  claim x.times(y).at_most(as_fraction(factors.greatest()))

  greatest = factors.greatest()
  a_corner_is_within(a, c, greatest)
  a_corner_is_within(a, d, greatest)
  a_corner_is_within(b, c, greatest)
  a_corner_is_within(b, d, greatest)

  limit = Bound.finite(as_fraction(greatest))
  exact.ends_limit_a_product(as_bound(a), :finite(x), as_bound(b), as_bound(c), limit)
  exact.ends_limit_a_product(as_bound(a), :finite(x), as_bound(b), as_bound(d), limit)
  exact.ends_limit_a_product(as_bound(c), :finite(y), as_bound(d), :finite(x), limit)
}

// Returns two members whose product is the greatest, or passes it by `extra` if there's no bound.
pub spec fn Corners.furthest(self, extra: Int) -> (Int, Int) {
  far = (1 << 80) + extra
  if @b == infinite_units and @d > 0 { return (far, @d) }
  if @d == infinite_units and @b > 0 { return (@b, far) }
  if @a == -infinite_units and @c < 0 { return (-far, @c) }
  if @c == -infinite_units and @a < 0 { return (@a, -far) }

  if @a * @c == @greatest() { return (@a, @c) }
  if @a * @d == @greatest() { return (@a, @d) }
  if @b * @c == @greatest() { (@b, @c) } else { (@b, @d) }
}

pub proof fn the_furthest_members_get_there(factors: Corners, extra: Int) {
  (m, n) = (factors.furthest(extra).0, factors.furthest(extra).1)

  require factors.are_valid(), not factors.have_overflowed(), extra >= 0

  claim is_member(factors.a, from_units(m), factors.b)
    and is_member(factors.c, from_units(n), factors.d)
  claim m * n >= factors.greatest() + if factors.is_open() { extra } else { 0 }
}

// The six operations: add, subtract, multiply, divide, square and square root.
//
// They're inline and only choose between values, so that a caller's loop over lists of intervals is
// vectorized. Each gives the whole line if an operand is a lone infinity, since nothing can tell
// what that number was before it overflowed.

part of outward

pub inline fn Interval.add(self, other: Interval) -> Interval {
  claim if @has_no_members() or other.has_no_members() { result == Interval.whole() }
  claim every x: Fraction, y: Fraction {
    if @has(x) and other.has(y) { result.has(x.plus(y)) }
  }

  (a, b) = @ends()
  (c, d) = other.ends()
  sum = round_outward(a + c, b + d)
  proof sums_are_inside(self, other, sum)
  whole_if(@is_lone_infinity() or other.is_lone_infinity(), sum)
}

pub inline fn Interval.subtract(self, other: Interval) -> Interval {
  claim if @has_no_members() or other.has_no_members() { result == Interval.whole() }
  claim every x: Fraction, y: Fraction {
    if @has(x) and other.has(y) { result.has(x.minus(y)) }
  }

  (a, b) = @ends()
  (c, d) = other.ends()
  difference = round_outward(a - d, b - c)
  proof differences_are_inside(self, other, difference)
  whole_if(@is_lone_infinity() or other.is_lone_infinity(), difference)
}

pub inline fn Interval.multiply(self, other: Interval) -> Interval {
  claim if @has_no_members() or other.has_no_members() { result == Interval.whole() }
  claim every x: Fraction, y: Fraction {
    if @has(x) and other.has(y) { result.has(x.times(y)) }
  }

  (a, b) = @ends()
  (c, d) = other.ends()
  (ac, ad, bc, bd) = (product(a, c), product(a, d), product(b, c), product(b, d))
  least = lesser(lesser(ac, ad), lesser(bc, bd))
  greatest = greater(greater(ac, ad), greater(bc, bd))
  products = round_outward(least, greatest)
  proof products_are_inside(self, other, least, greatest, products)
  whole_if(@is_lone_infinity() or other.is_lone_infinity(), products)
}

// An infinite end stands for real numbers without a bound, and zero times any of those is zero.
inline fn product(a: F32, b: F32) -> F32 {
  result = a * b
  if result.is_nan() { 0.0 } else { result }
}

// Returns the whole line if the divisor contains zero, even as an end.
pub inline fn Interval.divide(self, divisor: Interval) -> Interval {
  claim if @has_no_members() or divisor.has_no_members() { result == Interval.whole() }
  claim if divisor.contains(0.0) { result == Interval.whole() }
  claim if divisor.has(Fraction { numerator: 0, denominator: 1 }) { result == Interval.whole() }
  claim every x: Fraction, y: Fraction {
    if @has(x) and divisor.has(y) and y.numerator != 0 { result.has(x.times(y.inverse())) }
  }

  (a, b) = @ends()
  (c, d) = divisor.ends()

  // Negating both operands of a negative divisor leaves only the positive case.
  sign = F32(1).copysign(c)
  (low, high) = (lesser(a * sign, b * sign), greater(a * sign, b * sign))
  (near, far) = (lesser(c.abs(), d.abs()), greater(c.abs(), d.abs()))

  proof quotients_keep_order(low, high, c)
  proof quotients_keep_order(low, high, d)

  // Dividing by `far` may be inf / inf. It goes first, so that its NaN is passed over.
  quotient = round_outward(lesser(low / far, low / near), greater(high / far, high / near))
  proof a_zero_member_is_contained(divisor)
  proof quotients_are_inside(self, divisor, low, high, near, far, quotient)
  whole_if(@is_lone_infinity() or divisor.is_lone_infinity() or divisor.contains(0.0), quotient)
}

// Both factors are one number, so this can be narrower than `x.multiply(x)` if `x` straddles zero.
pub inline fn Interval.square(self) -> Interval {
  claim if @has_no_members() { result == Interval.whole() }
  claim every x: Fraction {
    if @has(x) { result.has(x.times(x)) }
  }

  (a, b) = @ends()
  (nearest, furthest) = (greater(greater(a, -b), 0.0), greater(-a, b))
  squares = round_outward(nearest * nearest, furthest * furthest)
  proof squares_are_inside(self, nearest, furthest, squares)
  whole_if(@is_lone_infinity(), squares)
}

// Returns the roots of the members that aren't negative, and fails if there are none. Negative
// members aren't refused, because widening gives them even to a sum of squares.
pub inline fn Interval.sqrt(self) -> Interval fails Problem {
  claim fails == (@upper().to_f32() < 0.0)
  claim if succeeds and @has_no_members() { result == Interval.whole() }
  claim every x: Fraction {
    if @has(x) and x.numerator >= 0 { succeeds and result.has_root_of(x) }
  }

  (a, b) = @ends()
  if b < 0.0 {
    proof members_are_negative(self)
    fail :no_real_root
  }

  proof roots_keep_order(greater(a, 0.0), b)
  roots = round_outward(greater(a, 0.0).sqrt(), b.sqrt())
  proof roots_are_inside(self, roots)
  whole_if(@is_lone_infinity(), roots)
}

// Whatever the numbers behind the operands were, even if they overflowed, no bounds miss the truth.
pub proof fn no_operation_misses_the_truth(xs: Interval, x: Fraction, ys: Interval, y: Fraction) {
  require xs.may_stand_for(x), ys.may_stand_for(y)
  claim xs.add(ys).has(x.plus(y))
  claim xs.subtract(ys).has(x.minus(y))
  claim xs.multiply(ys).has(x.times(y))
  claim if y.numerator != 0 and xs.divide(ys) returns quotients {
    quotients.has(x.times(y.inverse()))
  }

  claim xs.square().has(x.times(x))
  claim if x.numerator >= 0 and xs.sqrt() returns roots { roots.has_root_of(x) }
}

// Rounds the ends to half floats, and moves each one step outward.
//
// One step is enough, although the ends have then been rounded twice. Every half float is also an
// F32, so neither rounding can carry a number past one. The exact end is therefore between the
// rounded end's two neighbours.
//
// An end can be NaN if an operand is a lone infinity (inf - inf) or a divisor contains zero
// (0 / 0). The caller then throws this result away, but only afterwards, since a branch around the
// call would stop a loop from being vectorized. So it still has to be an Interval, whose ends are
// never NaN, and that side gets no bound.
inline fn round_outward(lower: F32, upper: F32) -> Interval {
  proved require not (lower > upper)
  claim result.clears(lower, upper)
  claim if not lower.is_nan() { result.lower() == steps.down(F16.from_f32(lower)) }
  claim if not upper.is_nan() { result.upper() == steps.up(F16.from_f32(upper)) }

  (least, greatest) = (greater(lower, -F32.infinity()), lesser(upper, F32.infinity()))
  low = steps.number_down(F16.from_f32(least))
  high = steps.number_up(F16.from_f32(greatest))
  proof {
    steps.a_step_down_is_clear(least)
    steps.a_step_up_is_clear(greatest)
    steps.clear_ends_are_in_order(low, least, greatest, high)
  }

  // Neither end is a NaN, so these are ordinary steps. Without this, the search is very long.
  proof {
    steps.a_number_rounds_to_a_number(least)
    steps.a_number_rounds_to_a_number(greatest)
    prove if not lower.is_nan() { identical(least, lower) }
    prove if not upper.is_nan() { identical(greatest, upper) }
    prove low == steps.down(F16.from_f32(least)) and high == steps.up(F16.from_f32(greatest))
  }

  between(low, high)
}

inline fn whole_if(is_unknown: Bool, x: Interval) -> Interval {
  if is_unknown { Interval.whole() } else { x }
}

// Unlike `min` and `max`, these take one instruction, and return `b` if `a` is a NaN.
inline fn lesser(a: F32, b: F32) -> F32 {
  if a < b { a } else { b }
}

inline fn greater(a: F32, b: F32) -> F32 {
  if a > b { a } else { b }
}

// The words that claims use to describe an interval. None of it runs. terms.stet adds the words for
// sums, and exact.stet has the arithmetic under both.

part of outward

// Whether `x` is a member. It's `contains` for a number that needn't fit in a float.
pub spec fn Interval.has(self, x: Fraction) -> Bool {
  bound_of(@lower()).at_most(:finite(x)) and Bound.finite(x).at_most(bound_of(@upper()))
}

// Whether it's a lone infinity.
pub spec fn Interval.has_no_members(self) -> Bool {
  bound_of(@lower()) is :infinity or bound_of(@upper()) is :minus_infinity
}

// Whether the number behind this interval could be `x`. Once a number has overflowed to a point at
// infinity, nothing can tell what it was.
pub spec fn Interval.may_stand_for(self, x: Fraction) -> Bool {
  @has(x) or (@lower() == @upper() and bound_of(@lower()) is not :finite(_))
}

// Whether the square root of `x` is a member.
pub spec fn Interval.has_root_of(self, x: Fraction) -> Bool {
  bound_of(@lower()).at_most_root_of(x) and bound_of(@upper()).at_least_root_of(x)
}

pub spec fn Interval.has_ends(self, lower: F32, upper: F32) -> Bool {
  @lower().to_f32() == lower and @upper().to_f32() == upper
}

// Whether no member is more than `distance` from `x`, and some member is that far.
pub spec fn Interval.has_greatest_distance(self, x: Fraction, distance: Fraction) -> Bool {
  (every member: Fraction {
    if @has(member) { member.minus(x).abs().at_most(distance) }
  }) and any member: Fraction { @has(member) and distance.at_most(member.minus(x).abs()) }
}

// These three say that neither end could be moved inward. They differ in what has to stay inside.
// - `is_narrowest_around` takes one float.
// - `is_narrowest_with` takes one fraction, which needn't fit in a float.
// - `is_narrowest_over` takes a range, whose bounds may be infinite.

// Whether it contains the float `x`, and no half float is between `x` and either end.
pub spec fn Interval.is_narrowest_around(self, x: F64) -> Bool {
  @contains(x) and every bits: u16 {
    half = F32.from_half_bits(bits)
    not (@lower().to_f32() < half and F64(half) <= x)
      and not (x <= F64(half) and half < @upper().to_f32())
  }
}

// Whether the fraction `x` is a member, and no half float is between `x` and either end.
pub spec fn Interval.is_narrowest_with(self, x: Fraction) -> Bool {
  @has(x) and every bits: u16 {
    (half, bound) = (F32.from_half_bits(bits), bound_of(F16.from_bits(bits)))
    not (@lower().to_f32() < half and bound.at_most(:finite(x)))
      and not (Bound.finite(x).at_most(bound) and half < @upper().to_f32())
  }
}

// Whether its lower end is the greatest half float that's at most `low`, and its upper end is the
// least that's at least `high`.
pub spec fn Interval.is_narrowest_over(self, low: Bound, high: Bound) -> Bool {
  every bits: u16 {
    (half, bound) = (F32.from_half_bits(bits), bound_of(F16.from_bits(bits)))
    half.is_nan()
      or ((half <= @lower().to_f32()) == bound.at_most(low)
        and (@upper().to_f32() <= half) == high.at_most(bound))
  }
}

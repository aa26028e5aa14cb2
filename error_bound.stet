// Says how far a device's own answer can be from the exact one.

part of outward

// Returns the exact greatest distance from a device's answer to any member. It's infinite unless
// the answer and both ends are finite.
pub fn Interval.error_bound(self, answer: F16) -> F64 {
  claim result.is_finite() == [answer, @lower(), @upper()].all(x => x.to_f32().is_finite())
  claim if not result.is_finite() { result == F64.infinity() }

  // Neither side of the equation is rounded, since an F64 holds 53 bits.
  claim if result.is_finite() and bound_of(answer) is :finite(x) {
    any units in 0..1 << 41 {
      result == F64(units) / F64(ieee.units_in_one) and @has_greatest_distance(x, from_units(units))
    }
  }

  proof finiteness_of_three_agrees(answer, @lower(), @upper())
  if not (steps.is_finite(answer) and steps.is_finite(@lower()) and steps.is_finite(@upper())) {
    return F64.infinity()
  }

  (lower, upper) = @units()
  at = tallies.units(answer)
  distance = max(at - lower, upper - at)
  proof an_end_is_furthest(self, at, distance)
  prove 0 <= distance < 1 << 41 and bound_of(answer) == :finite(from_units(at))
  F64(distance) / F64(layout.units_in_one)
}

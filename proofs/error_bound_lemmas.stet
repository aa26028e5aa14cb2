// Shows that the member that's furthest from a device's answer is an end.

part of outward

proof fn finiteness_of_three_agrees(a: F16, b: F16, c: F16) {
  claim [a, b, c].all(x => x.to_f32().is_finite())
    == (steps.is_finite(a) and steps.is_finite(b) and steps.is_finite(c))

  steps.finiteness_agrees(a)  // The answer.
  steps.finiteness_agrees(b)  // The lower end.
  steps.finiteness_agrees(c)  // The upper end.
}

proof fn an_end_is_furthest(xs: Interval, answer: Int, distance: Int) {
  (a, b) = (steps.value(xs.lower()), steps.value(xs.upper()))
  (x, limit) = (from_units(answer), from_units(distance))

  require steps.is_finite(xs.lower()), steps.is_finite(xs.upper())
  require distance == max(answer - a, b - answer)

  claim xs.has_greatest_distance(x, limit)

  ends_are_in_order(xs)
  end = from_units(if distance == answer - a { a } else { b })
  prove xs.has(end) and limit.at_most(end.minus(x).abs())
  prove every member: Fraction {
    if xs.has(member) { member.minus(x).abs().at_most(limit) }
  } by {
    no_member_is_further(a, member, b, answer, distance)
  }
}

proof fn no_member_is_further(a: Int, member: Fraction, b: Int, answer: Int, distance: Int) {
  require from_units(a).at_most(member), member.at_most(from_units(b))
  require answer - a <= distance, b - answer <= distance
  claim member.minus(from_units(answer)).abs().at_most(from_units(distance))
}

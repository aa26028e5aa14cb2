// What the other proofs need to know about any interval's ends.

part of outward

spec fn is_in_range(x: F32) -> Bool {
  -65_504.0 <= x <= 65_504.0 or x == F32.infinity() or x == -F32.infinity()
}

spec fn Interval.low(self) -> End { end_of(@lower()) }
spec fn Interval.high(self) -> End { end_of(@upper()) }

spec fn Interval.spans(self, x: Bound) -> Bool {
  bound_of(@lower()).at_most(x) and x.at_most(bound_of(@upper()))
}

proof fn ends_are_in_order(x: Interval) {
  (a, b) = (steps.value(x.lower()), steps.value(x.upper()))
  claim -infinite_units <= a <= b <= infinite_units
  claim bound_of(x.lower()) == as_bound(a) and bound_of(x.upper()) == as_bound(b)
  claim (a == infinite_units) == (x.lower_bits == ieee.infinity_bits)
  claim (b == -infinite_units) == (x.upper_bits == ieee.minus_infinity_bits)

  steps.value_orders_floats(x.upper(), x.lower())
}

// The activation function that goes between a model's layers.

part of outward

// Makes each negative end zero. That's exact, so nothing is stepped.
pub inline fn Interval.relu(self) -> Interval {
  claim result.has_ends(max(@lower().to_f32(), 0.0), max(@upper().to_f32(), 0.0))
  claim every x: Fraction {
    if @has(x) {
      result.has(if x.numerator < 0 { exact.whole_number(0) } else { x })
    }
  }

  proof ends_are_in_order(self)
  proof steps.value_orders_floats(@lower(), F16.from_bits(0))
  proof steps.value_orders_floats(@upper(), F16.from_bits(0))
  between(rectified(@lower()), rectified(@upper()))
}

inline fn rectified(x: F16) -> F16 {
  if x.bits() >= layout.sign_bit { F16.from_bits(0) } else { x }
}

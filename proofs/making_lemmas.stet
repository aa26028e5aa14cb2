// Shows that a float or a decimal gets the narrowest interval around it.

part of outward

proof fn value_orders_f32s_and_f64s(a: F16, b: F16) {
  require not steps.is_nan(a), not steps.is_nan(b)
  claim (a.to_f32() < b.to_f32()) == (steps.value(a) < steps.value(b))
  claim (F64(a.to_f32()) < F64(b.to_f32())) == (steps.value(a) < steps.value(b))

  steps.to_f32_is_value(a)
  steps.value_orders_floats(a, b)
}

proof fn neighbours_are_narrowest(x: F64, nearest: F16, lower: F16, upper: F16) {
  rounded = F64(nearest.to_f32())

  require not x.is_nan(), not steps.is_nan(nearest)
  require steps.value(nearest) == steps.value(F16.from_f32(F32(x)))
  require lower == if rounded > x { steps.down(nearest) } else { nearest }
  require upper == if rounded < x { steps.up(nearest) } else { nearest }

  claim F64(lower.to_f32()) <= x <= F64(upper.to_f32()) and lower.to_f32() <= upper.to_f32() by {
    steps.to_f32_is_value(nearest)
    steps.rounding_passes_no_half(x, lower)
    steps.rounding_passes_no_half(x, upper)
  }

  claim every bits: u16 {
    half = F32.from_half_bits(bits)
    not (lower.to_f32() < half and F64(half) <= x)
      and not (x <= F64(half) and half < upper.to_f32())
  } by {
    other = F16.from_bits(bits)
    steps.rounding_passes_no_half(x, other)
    steps.value_orders_floats(lower, other)
    steps.value_orders_floats(other, upper)
    if not steps.is_nan(other) { value_orders_f32s_and_f64s(other, nearest) }
  }
}

proof fn a_proxy_stands_in(proxy: decimals.Proxy, interval: Interval) {
  require interval.is_narrowest_around(as_float(proxy))
  claim every x: Fraction {
    if decimals.is_proxy_for(proxy, x) { interval.is_narrowest_with(x) }
  } by {
    a_proxy_is_narrowest_too(proxy, x, interval)
  }
}

proof fn a_proxy_is_narrowest_too(proxy: decimals.Proxy, x: Fraction, interval: Interval) {
  require interval.is_narrowest_around(as_float(proxy)), decimals.is_proxy_for(proxy, x)
  claim interval.is_narrowest_with(x)

  a_float_compares_alike(proxy, x, interval.lower())
  a_float_compares_alike(proxy, x, interval.upper())
  prove interval.has(x)
  prove every bits: u16 {
    (half, bound) = (F32.from_half_bits(bits), bound_of(F16.from_bits(bits)))
    not (interval.lower().to_f32() < half and bound.at_most(:finite(x)))
      and not (Bound.finite(x).at_most(bound) and half < interval.upper().to_f32())
  } by {
    a_float_compares_alike(proxy, x, F16.from_bits(bits))
  }
}

proof fn a_float_compares_alike(proxy: decimals.Proxy, x: Fraction, half: F16) {
  number = half.to_f32()

  require decimals.is_proxy_for(proxy, x)

  claim if not number.is_nan() {
    bound_of(half).at_most(:finite(x)) == (F64(number) <= as_float(proxy))
      and Bound.finite(x).at_most(bound_of(half)) == (as_float(proxy) <= F64(number))
  }

  steps.to_f32_is_value(half)
  if steps.is_scaled(number, steps.value(half)) {
    decimals.a_proxy_compares_alike(proxy, x, steps.value(half))
    units_order_a_float_and_a_proxy(proxy, number, steps.value(half))
    a_half_is_its_own_proxy(half)
  }
}

proof fn units_order_a_float_and_a_proxy(proxy: decimals.Proxy, number: F32, units: Int) {
  require steps.is_scaled(number, units)
  claim if 2 * units < proxy { F64(number) < as_float(proxy) }
  claim if 2 * units > proxy { F64(number) > as_float(proxy) }
}

spec fn is_its_own_proxy(x: F16) -> Bool {
  not x.to_f32().is_finite()
    or F64(x.to_f32()) == F64(2 * steps.value(x)) / F64(2 * ieee.units_in_one)
}

proof fn a_half_is_its_own_proxy(x: F16) {
  claim is_its_own_proxy(x)

  block_is_its_own_proxy(Int(x.bits()) / 4096)
}

// The prover tries up to 4,096 values at a time. See `block_agrees` in step_lemmas.stet.
proof fn block_is_its_own_proxy(block: Int) {
  require 0 <= block < 16
  claim every at in 0..4096 { is_its_own_proxy(F16.from_bits(u16(block * 4096 + at))) }
}

type Volts = Decimal(3)

// A generic function is only proved for the types that it's called with, so this calls one. Nothing
// runs it, and it's `internal` only so that it isn't reported as unused.
internal fn from_volts(x: Volts) -> Interval { Interval.from_decimal(x) }

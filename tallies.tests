import ./tests/samples { every_half }

test "every half float is a whole number of units" {
  for x in every_half() {
    if x.to_f32().is_finite() { expect F64(units(x)) == F64(x.to_f32()) * F64(1 << 24) }
  }
}

expect units(F16.from_bits(0x7c00)) == infinite_units
expect units(F16.from_bits(0xfc00)) == -infinite_units

// No list that fits in memory gets this far, so these start from a tally that already has.
test "a tally that's too large for an i128 is beyond every half float" {
  sign = each(1, -1)
  tally = Tally { carries: sign * (1 << 32), rest: each(0, 1, carry - 1) }
  expect tally.plus(sign).proxy() == sign * (100_000 << 25)
}

test "a carry that the rest nearly cancels leaves a small number" {
  tally = Tally.zero().plus(-1)
  expect tally == Tally { carries: -1, rest: carry - 1 }
  expect tally.proxy() == -1 and tally.plus(1) == Tally.zero() and tally.plus(2).proxy() == 1
}

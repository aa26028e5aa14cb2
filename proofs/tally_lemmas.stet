// Shows that the table of lines gives every half float's value.

part of tallies

spec fn is_on_its_line(x: F16) -> Bool {
  line = lines[Int(x.bits() >> 10)]
  line.start + line.step * Int(x.bits() & 1023) == steps.value(x)
}

proof fn lines_give_values(x: F16) {
  claim is_on_its_line(x)

  block_is_on_its_lines(Int(x.bits()) / 4096)
}

// The prover tries up to 4,096 values at a time. See `block_agrees` in step_lemmas.stet.
proof fn block_is_on_its_lines(block: Int) {
  require 0 <= block < 16
  claim every at in 0..4096 { is_on_its_line(F16.from_bits(u16(block * 4096 + at))) }
}

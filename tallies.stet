// Adds up products of half floats with no rounding and no overflow.
//
// A half float is a whole number of 2^-24s, so a product of two is a whole number of 2^-48s, and
// takes up to 80 bits. The longest list has 2^48 items, whose total is just too large for an i128.

import half { F16 }
import ./decimals { Proxy }
import ./exact { Bound, Fraction, from_units }
import ./layout
import ./steps

part proofs/tally_lemmas

// Infinity counts as 65,536, which is beyond every finite half float.
pub const infinite_units = 65_536 * layout.units_in_one
pub type Units = Int where -infinite_units <= it <= infinite_units

// What an end stands for, given its count of 2^-24s.
pub spec fn as_bound(end: Int) -> Bound {
  if end == infinite_units { return :infinity }
  if end == -infinite_units { :minus_infinity } else { :finite(from_units(end)) }
}

// Returns how many times 2^-24 goes into `x`.
pub inline fn units(x: F16) -> Int {
  claim result == steps.value(x)

  proof lines_give_values(x)
  line = lines[Int(x.bits() >> 10)]
  line.start + line.step * Int(x.bits() & 1023)
}

// The 1,024 half floats that share a sign and an exponent are evenly spaced.
type Line { start: Units, step: i32 }

const lines: List<Line> = List.filled_by(64, top => line_for(top >= 32, top % 32))

fn line_for(is_negative: Bool, exponent: Int) -> Line {
  require 0 <= exponent < 32

  step = (1 << max(exponent - 1, 0)) * if is_negative { -1 } else { 1 }
  Line { start: if exponent == 0 { 0 } else { 1024 * step }, step: i32(step) }
}

// 2^96 is far beyond every half float, yet small enough that a test can reach it.
const rest_bits = 96
const carry: i128 = i128(1) << rest_bits

// A whole number of 2^-48s, which is `carries` times `carry`, plus `rest`.
pub type Tally { carries: Int, rest: i128 } where 0 <= rest < carry

pub spec fn Tally.value(self) -> Int { @carries * carry + @rest }

// The number that a count of 2^-48s stands for.
pub spec fn as_fraction(count: Int) -> Fraction {
  Fraction { numerator: count, denominator: 1 << 48 }
}

pub inline fn Tally.zero() -> Tally { Tally { carries: 0, rest: 0 } }

pub inline fn Tally.plus(self, product: i128) -> Tally {
  proved require -(1 << 80) <= product <= 1 << 80, -(1 << 130) <= @value() <= 1 << 130
  claim result.value() == @value() + product

  sum = @rest + product
  Tally { carries: @carries + Int(sum >> rest_bits), rest: sum & (carry - 1) }
}

pub fn Tally.proxy(self) -> Proxy {
  claim decimals.is_proxy_for(result, as_fraction(@value()))

  // Two carries outweigh any rest, and put the number beyond every half float, as more would.
  decimals.proxy_for_ratio(carry * @carries.clamp(-2, 2) + @rest, 1 << 48)
}

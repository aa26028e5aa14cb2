// Arithmetic without rounding, in which the claims about intervals are written. None of it runs.

pub module

import half { F16 }
import ./ieee
import ./steps

part proofs/exact_lemmas

// Any rational number. These Ints have no limits.
pub spec data Fraction { numerator: Int, denominator: Int } where denominator > 0

pub spec fn whole_number(n: Int) -> Fraction { Fraction { numerator: n, denominator: 1 } }

// `units` times 2^-24. Every finite half float is a whole number of those.
internal spec fn from_units(units: Int) -> Fraction {
  Fraction { numerator: units, denominator: ieee.units_in_one }
}

// `units` times 10^`exponent`. `power(n)` is 1 if n is negative.
pub spec fn scientific(units: Int, exponent: Int) -> Fraction {
  Fraction { numerator: units * Int(10).power(exponent), denominator: Int(10).power(-exponent) }
}

pub spec fn power_of_two(k: Int) -> Fraction {
  Fraction { numerator: Int(2).power(k), denominator: Int(2).power(-k) }
}

// The number that a text such as "-1.25e3" spells, or none if it isn't a decimal.
pub spec fn written_number(text: [u8]) -> Fraction? {
  is_negative = text.starts_with("-")
  unsigned = if is_negative or text.starts_with("+") { text[1..] } else { text }
  (mantissa, exponent_text) = unsigned.cut(if unsigned.has('E') { 'E' } else { 'e' })
  exponent = if exponent_text is some(written) { try parsed_int(written) } else { 0 }
  (whole, after_point) = mantissa.cut('.')
  fraction = after_point else ""
  digits = whole + fraction
  if digits.size == 0 or not every digit in digits { '0' <= digit <= '9' } { return none }

  size = scientific(value_of_digits(digits, 10), exponent - fraction.size)
  if is_negative { size.negated() } else { size }
}

pub spec fn Fraction.at_most(self, other: Fraction) -> Bool {
  @numerator * other.denominator <= other.numerator * @denominator
}

pub spec fn Fraction.negated(self) -> Fraction {
  Fraction { numerator: -@numerator, denominator: @denominator }
}

pub spec fn Fraction.abs(self) -> Fraction {
  if @numerator < 0 { @negated() } else { self }
}

pub spec fn Fraction.plus(self, other: Fraction) -> Fraction {
  Fraction {
    numerator: @numerator * other.denominator + other.numerator * @denominator,
    denominator: @denominator * other.denominator,
  }
}

pub spec fn Fraction.minus(self, other: Fraction) -> Fraction { @plus(other.negated()) }

pub spec fn Fraction.times(self, other: Fraction) -> Fraction {
  Fraction {
    numerator: @numerator * other.numerator,
    denominator: @denominator * other.denominator,
  }
}

pub spec fn Fraction.inverse(self) -> Fraction {
  require @numerator != 0

  if @numerator > 0 {
    return Fraction { numerator: @denominator, denominator: @numerator }
  }

  Fraction { numerator: -@denominator, denominator: -@numerator }
}

// What an end of an interval stands for.
pub spec type Bound = minus_infinity | finite(Fraction) | infinity

pub spec fn bound_of(x: F16) -> Bound {
  match x.bits() {
    ieee.minus_infinity_bits => :minus_infinity
    ieee.infinity_bits => :infinity
    else => :finite(from_units(steps.value(x)))
  }
}

pub spec fn Bound.at_most(self, other: Bound) -> Bool {
  if self is :finite(a) and other is :finite(b) { return a.at_most(b) }
  self is :minus_infinity or other is :infinity
}

// The bound times 2^k. An infinity stays as it is.
pub spec fn Bound.scaled(self, k: Int) -> Bound {
  if self is :finite(x) { :finite(x.times(power_of_two(k))) } else { self }
}

// A square root needn't be a fraction, so these compare a bound with one by squaring the bound.
pub spec fn Bound.at_most_root_of(self, x: Fraction) -> Bool {
  :finite(end) = self else return self is :minus_infinity
  end.numerator <= 0 or end.times(end).at_most(x)
}

pub spec fn Bound.at_least_root_of(self, x: Fraction) -> Bool {
  :finite(end) = self else return self is :infinity
  end.numerator >= 0 and x.at_most(end.times(end))
}

// These check the definitions above on numbers that can be worked out by hand.
pub proof fn examples() {
  (half, third) =
    (Fraction { numerator: 1, denominator: 2 }, Fraction { numerator: -1, denominator: 3 })
  claim half.plus(third) == Fraction { numerator: 1, denominator: 6 }
  claim half.minus(third) == Fraction { numerator: 5, denominator: 6 }
  claim half.times(third.inverse()) == Fraction { numerator: -3, denominator: 2 }
  claim third.at_most(half) and not half.at_most(third)
  claim power_of_two(3) == whole_number(8) and power_of_two(-1) == half
  claim written_number("-1.25e1") == Fraction { numerator: -125, denominator: 10 }
  claim written_number("+3E2") == Fraction { numerator: 300, denominator: 1 }
  claim written_number("1e") is none
}

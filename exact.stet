// Arithmetic without rounding, in which the claims about intervals are written. None of it runs.

pub module

import half { F16 }
import ./steps

part proofs/exact_lemmas

// Any rational number. These Ints have no limits.
pub spec data Fraction { numerator: Int, denominator: Int } where denominator > 0

// `units` times 10^`exponent`. `power(n)` is 1 if n is negative.
pub spec fn scientific(units: Int, exponent: Int) -> Fraction {
  Fraction { numerator: units * Int(10).power(exponent), denominator: Int(10).power(-exponent) }
}

pub spec fn Fraction.at_most(self, other: Fraction) -> Bool {
  @numerator * other.denominator <= other.numerator * @denominator
}

pub spec fn Fraction.negated(self) -> Fraction {
  Fraction { numerator: -@numerator, denominator: @denominator }
}

pub spec fn Fraction.plus(self, other: Fraction) -> Fraction {
  Fraction {
    numerator: @numerator * other.denominator + other.numerator * @denominator,
    denominator: @denominator * other.denominator,
  }
}

pub spec fn Fraction.minus(self, other: Fraction) -> Fraction { @plus(other.negated()) }

pub spec fn Fraction.times(self, other: Fraction) -> Fraction {
  Fraction {
    numerator: @numerator * other.numerator,
    denominator: @denominator * other.denominator,
  }
}

pub spec fn Fraction.inverse(self) -> Fraction {
  require @numerator != 0

  if @numerator > 0 {
    return Fraction { numerator: @denominator, denominator: @numerator }
  }

  Fraction { numerator: -@denominator, denominator: -@numerator }
}

// What an end of an interval stands for.
pub spec type Bound = minus_infinity | finite(Fraction) | infinity

pub spec fn bound_of(x: F16) -> Bound {
  match x.bits() {
    0xfc00 => :minus_infinity
    0x7c00 => :infinity
    else => :finite(Fraction { numerator: steps.value(x), denominator: 1 << 24 })
  }
}

pub spec fn Bound.at_most(self, other: Bound) -> Bool {
  if self is :finite(a) and other is :finite(b) { return a.at_most(b) }
  self is :minus_infinity or other is :infinity
}

// A square root needn't be a fraction, so these compare a bound with one by squaring the bound.
pub spec fn Bound.at_most_root_of(self, x: Fraction) -> Bool {
  :finite(end) = self else return self is :minus_infinity
  end.numerator <= 0 or end.times(end).at_most(x)
}

pub spec fn Bound.at_least_root_of(self, x: Fraction) -> Bool {
  :finite(end) = self else return self is :infinity
  end.numerator >= 0 and x.at_most(end.times(end))
}

// Interval arithmetic on half floats. The exact real result always lies inside the interval.
//
// This file has the type and its basics. The rest of the module is in the parts that it lists.

pub module

must not panic

import half { F16 }
import ./decimals { as_float }
import ./exact { Bound, Fraction, bound_of, from_units }
import ./ieee
import ./layout
import ./proofs/corners { Corners }
import ./proofs/float_errors { End, end_of, greater_end, is_between, lesser_end, product_or_zero }
import ./steps
import ./tallies { Tally, as_bound, as_fraction, infinite_units }

// What an interval can do.
part making, reading, arithmetic, scaling, layers, relu, error_bound

// The words that its claims are written in.
part claim_words, terms

// The lemmas that prove them.
part proofs/end_lemmas
part proofs/making_lemmas
part proofs/operation_lemmas
part proofs/scaling_lemmas
part proofs/total_lemmas
part proofs/error_bound_lemmas

// The numbers from one half float to another, including both. An infinite end means that there's
// no bound on that side.
//
// The ends are kept as bits because a loop over records of plain numbers can be vectorized, and one
// over records of F16s can't.
pub type Interval { lower_bits: u16, upper_bits: u16 }
  // The ends are in order. A comparison with a NaN is false, so neither is one.
  claim F32.from_half_bits(@lower_bits) <= F32.from_half_bits(@upper_bits)
  // A zero end is the positive zero, since `==` compares the bits.
  claim @lower_bits != ieee.negative_zero_bits and @upper_bits != ieee.negative_zero_bits

Interval is Equal

pub proof fn equal_ends_make_equal_intervals(x: Interval, y: Interval) {
  claim (x == y) == x.has_ends(y.lower().to_f32(), y.upper().to_f32())

  steps.equal_floats_have_equal_bits(x.lower(), y.lower())
  steps.equal_floats_have_equal_bits(x.upper(), y.upper())
}

inline fn between(lower: F16, upper: F16) -> Interval {
  proved require lower.to_f32() <= upper.to_f32()
  proved require lower.bits() != ieee.negative_zero_bits and upper.bits() != ieee.negative_zero_bits

  Interval { lower_bits: lower.bits(), upper_bits: upper.bits() }
}

// Returns the interval that contains every number.
pub inline fn Interval.whole() -> Interval {
  claim every x: Fraction { result.has(x) }

  Interval { lower_bits: layout.minus_infinity_bits, upper_bits: layout.infinity_bits }
}

pub inline fn Interval.lower(self) -> F16 { F16.from_bits(@lower_bits) }
pub inline fn Interval.upper(self) -> F16 { F16.from_bits(@upper_bits) }

inline fn Interval.ends(self) -> (F32, F32) {
  claim is_in_range(result.0) and is_in_range(result.1)

  proof steps.to_f32_is_value(@lower())
  proof steps.to_f32_is_value(@upper())
  (@lower().to_f32(), @upper().to_f32())
}

// Returns the ends as whole numbers of 2^-24s.
inline fn Interval.units(self) -> (Int, Int) {
  claim result.0 == steps.value(@lower()) and result.1 == steps.value(@upper())
  claim -infinite_units <= result.0 <= result.1 <= infinite_units

  proof ends_are_in_order(self)
  (tallies.units(@lower()), tallies.units(@upper()))
}

// Whether both ends are the same infinity, which is what a number that has overflowed becomes.
inline fn Interval.is_lone_infinity(self) -> Bool {
  (@lower_bits == layout.infinity_bits) | (@upper_bits == layout.minus_infinity_bits)
}

pub type Problem = not_a_number | not_a_decimal | reversed_ends | no_real_root | mismatched_lengths

Problem is Shown {
  fn text(self) -> Text {
    match self {
      :not_a_number => "an interval can't be made from a NaN"
      :not_a_decimal => "the text isn't a decimal number, such as -1.25 or 3e-4"
      :reversed_ends => "the lower end is above the upper end"
      :no_real_root => "every member of the interval is negative, so none has a square root"
      :mismatched_lengths => "the lists don't have matching lengths"
    }
  }
}

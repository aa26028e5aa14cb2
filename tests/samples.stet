// Half floats and intervals to try, for the tests and for the programs here and in slow/.

import half { F16 }
import outward { Interval }
import random
import ./plain { Ends }

// Every bit pattern, so the NaNs and both zeros are among them.
pub fn every_half() -> List<F16> { List.filled_by(0x10000, bits => F16.from_bits(u16(bits))) }

// Every half float from zero to infinity, in order.
pub fn halves_from_zero() -> List<F16> { every_half()[..=0x7c00] }

// The point of each half float but the NaNs.
pub fn every_point() -> List<Interval> {
  every_half().filter(x => not x.to_f32().is_nan()).map(x => Interval.point(x))
}

// Every interval whose ends are zero, infinite, or at an edge of the subnormals or of overflow.
pub fn awkward_intervals() -> List<Interval> {
  // The first three subnormals and the last, the first normal number, 1, 3, 256, 65,504, infinity.
  sizes: List<u16> = [1, 2, 3, 0x03ff, 0x0400, 0x3c00, 0x4200, 0x5c00, 0x7bff, 0x7c00]
  patterns = sizes.reversed().map(size => size | 0x8000) + [0] + sizes

  var intervals = List<Interval>()
  for at, lower in patterns {
    for upper in patterns[at..] {
      intervals.push(Interval.new(F16.from_bits(lower), F16.from_bits(upper)))
    }
  }

  intervals
}

// Half of them are a few steps wide, and the rest have unrelated ends.
pub fn random_interval(edit rng: random.Rng) -> Interval {
  loop {
    first = rng.below(0x10000)
    second = if rng.below(2) == 0 { first ^ rng.below(8) } else { rng.below(0x10000) }
    (a, b) = (F16.from_bits(u16(first)), F16.from_bits(u16(second)))
    if a.to_f32() <= b.to_f32() { return Interval.new(a, b) }
    if b.to_f32() <= a.to_f32() { return Interval.new(b, a) }
  }
}

// A list whose ends have much the same size, so that its terms cancel and its total is often in
// range. A few lists also have awkward intervals.
pub fn random_terms(edit rng: random.Rng, count: Int) -> List<Interval> {
  size = F64(2).powi(rng.below(40) - 24)
  awkward = if rng.below(4) == 0 { awkward_intervals() } else { [] }

  var terms = List<Interval>()
  for _ in 0..count {
    if rng.below(8) == 0 and rng.choice(awkward) is some(term) {
      terms.push(term)
      continue
    }

    term = Interval.from_float((rng.float() * 2.0 - 1.0) * size)
    terms.push(match rng.below(4) {
      0 => term.hull(Interval.from_float((rng.float() * 2.0 - 1.0) * size))
      1 => term
      else => Interval.point(term.lower())
    })
  }

  terms
}

pub fn ends(x: Interval) -> Ends {
  Ends { lower: x.lower().to_f32(), upper: x.upper().to_f32() }
}

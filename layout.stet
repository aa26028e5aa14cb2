// The numbers that the code needs about a half float. The claims have their own, in ieee.stet.

pub const sign_bit = 0x8000
pub const magnitude_mask = 0x7fff

pub const infinity_bits = 0x7c00
pub const minus_infinity_bits = sign_bit | infinity_bits
pub const negative_zero_bits = sign_bit  // No other bit is set.

// A *unit* is 2^-24, the smallest half float above zero. Every finite one is a whole number of
// units.
pub const binary_places = 24
pub const units_in_one = 1 << binary_places

// What IEEE 754 says about a half float, for the claims and their lemmas.
//
// layout.stet has the same numbers for the code. Don't merge the two, or use these in code that
// runs: one slip would then change the code and its claim together, and the proof would still pass.

pub const sign_bit = 0x8000

pub const infinity_bits = 0x7c00
pub const minus_infinity_bits = 0xfc00
pub const negative_zero_bits = 0x8000

// How many times the smallest half float above zero goes into 1.
pub const units_in_one = 1 << 24

// Places an exact decimal among the half floats.
//
// Rounding a decimal to an F64 would lose its place: 1.00000000000000000001 would become 1. So this
// module works in integers, and returns a *proxy*, which is a short number that compares with every
// half float just as the decimal does.

import ./exact { Fraction, scientific, written_number }
import ./ieee
import ./layout

part proofs/decimal_lemmas

// Every finite half float is a multiple of 2^-24, and so of 10^-24, and is less than 10^5.
const places = layout.binary_places
const whole_digits = 5
const too_large = 100_000

// A proxy counts in units of 2^-25, so the half floats are even and an odd one lies between two.
pub type Proxy = Int where -beyond_every_half <= it <= beyond_every_half
const proxy_for_one = 2 * layout.units_in_one
const beyond_every_half = too_large * proxy_for_one

// Returns the number that a proxy counts, which fits in an F64 exactly.
pub inline fn as_float(proxy: Proxy) -> F64 { F64(proxy) / F64(proxy_for_one) }

// An even proxy is the number itself, and an odd one is less than a unit away from it. The largest
// and the smallest also stand for whatever is beyond them.
pub spec fn is_proxy_for(proxy: Int, x: Fraction) -> Bool {
  error = x.numerator * (2 * ieee.units_in_one) - proxy * x.denominator
  if proxy == beyond_every_half { return error >= 0 }
  if proxy == -beyond_every_half { return error <= 0 }
  if proxy % 2 == 0 { error == 0 } else { -x.denominator < error < x.denominator }
}

// No text is long enough for its digits to make up for an exponent this large.
const huge_exponent = 1 << 58
type Exponent = Int where -huge_exponent <= it <= huge_exponent

// 10^0 to 10^29.
const powers_of_ten: List<i128> = list_powers_of_ten()

fn list_powers_of_ten() -> List<i128> {
  var powers: List<i128> = [1]
  for at in 0..whole_digits + places { powers.push(powers[at] * 10) }
  powers
}

// Reads a number such as "-12.5", ".5" or "6e-8", with any number of digits. Returns none if the
// text isn't one.
pub fn proxy_for_text(text: [u8]) -> Proxy? {
  claim (result is none) == (written_number(text) is none)
  claim if result is some(proxy) and written_number(text) is some(x) { is_proxy_for(proxy, x) }

  (is_negative, unsigned) = split_sign(text)
  (mantissa, exponent_text) = unsigned.cut(if unsigned.has('E') { 'E' } else { 'e' })
  exponent = if exponent_text is some(written) { try read_exponent(written) } else { 0 }
  (whole, after_point) = mantissa.cut('.')
  digits = concat([whole, after_point else ""])
  if not is_digits(digits) { return none }

  size = proxy_for_digits(digits, whole.size + exponent)
  proof {
    fraction = after_point else ""
    written = if exponent_text is some(spelled) { parsed_int(spelled) else 0 } else { 0 }
    huge_exponents_are_alike(size, digits, exponent - fraction.size, written - fraction.size)
  }

  if is_negative { -size } else { size }
}

// The number is `units` / 10^`unit_places`.
pub fn proxy_for_units(units: Int, unit_places: Int) -> Proxy {
  require 0 <= unit_places <= 18
  claim is_proxy_for(result, scientific(units, -unit_places))

  proxy_for_ratio(units, powers_of_ten[unit_places])
}

pub fn proxy_for_ratio(numerator: i128, denominator: i128) -> Proxy {
  require numerator > i128.min_value(), 0 < denominator <= powers_of_ten[places + 1]
  claim is_proxy_for(result, Fraction { numerator, denominator })

  size = proxy_for_fraction(numerator.abs(), denominator)
  if numerator < 0 { -size } else { size }
}

// The decimal point comes after `point` digits, which may be outside the ones that are given.
fn proxy_for_digits(digits: [u8], point: Int) -> Proxy {
  require is_digits(digits), -2 * huge_exponent <= point <= 2 * huge_exponent
  claim is_proxy_for(result, scientific(value_of_digits(digits, 10), point - digits.size))

  // These count in the first place that's finer than any half float needs. All that matters from
  // that place on is whether there's a digit that isn't 0, so a single 1 stands for them all.
  var total: i128 = 0, rest: i128 = 0
  for at, digit in digits {
    // Nothing overflows, since at most 29 digits are added, and each is worth less than 2^105.
    invariant 0 <= total <= (1 << 105) * min(max(whole_digits - (point - at), 0), 29)

    // `total` and `rest` stand for the digits so far.
    invariant is_summary(total, rest, value_of_digits(digits[..at], 10), point - at + places + 1)

    power = point - at + places
    proof a_digit_extends_a_summary(total, rest, digits, at, power)
    if digit == '0' { continue }
    if power > whole_digits + places {
      proof a_leading_digit_is_too_large(digits, at, point)
      return beyond_every_half
    }

    if power > 0 { total += powers_of_ten[power] * (digit - '0') } else { rest = 1 }
  }

  proxy = proxy_for_fraction(total + rest, powers_of_ten[places + 1])
  proof a_summary_shares_a_proxy(
    proxy,
    total,
    rest,
    value_of_digits(digits, 10),
    point - digits.size,
  )
  proxy
}

// Returns the fraction itself if it's a multiple of 2^-24, and otherwise the number halfway between
// the multiples on each side.
fn proxy_for_fraction(numerator: i128, denominator: i128) -> Proxy {
  require numerator >= 0, 0 < denominator <= powers_of_ten[places + 1]
  claim result >= 0 and is_proxy_for(result, Fraction { numerator, denominator })

  if numerator >= too_large * denominator { return beyond_every_half }
  in_units = numerator * layout.units_in_one
  Int(in_units / denominator) * 2 + if in_units % denominator == 0 { 0 } else { 1 }
}

fn read_exponent(text: [u8]) -> Exponent? {
  claim (result is none) == (parsed_int(text) is none)
  claim if result is some(exponent) and parsed_int(text) is some(written) {
    exponent == max(-huge_exponent, min(written, huge_exponent))
  }

  (is_negative, digits) = split_sign(text)
  if not is_digits(digits) { return none }

  var size = 0
  for at, digit in digits {
    invariant size == min(value_of_digits(digits[..at], 10), huge_exponent)

    size = min(size * 10 + (digit - '0'), huge_exponent)
  }

  if is_negative { -size } else { size }
}

// Returns whether there's a minus sign, and the text after any sign.
fn split_sign(text: [u8]) -> (Bool, [u8]) {
  if text.strip_prefix("-") is some(rest) { return (true, rest) }
  (false, text.strip_prefix("+") else text)
}

fn is_digits(text: [u8]) -> Bool { not text.is_empty() and text.all(byte => byte.is_digit()) }

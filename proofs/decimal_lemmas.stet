// Shows that a decimal's proxy has the same place among the half floats as the decimal does.

part of decimals

proof fn the_table_has_powers(n: Int) {
  require 0 <= n < powers_of_ten.size
  claim powers_of_ten[n] == Int(10).power(n)
}

// `units` is a half float's value, which counts in 2^-24.
pub proof fn a_proxy_compares_alike(proxy: Proxy, x: Fraction, units: Int) {
  half = exact.from_units(units)

  require is_proxy_for(proxy, x), -beyond_every_half < 2 * units < beyond_every_half

  claim half.at_most(x) == (2 * units <= proxy)
  claim x.at_most(half) == (proxy <= 2 * units)
}

spec fn ten_to(n: Int) -> Int { Int(10).power(n) }

spec fn are_digits(digits: [u8]) -> Bool {
  every digit in digits { '0' <= digit <= '9' }
}

// Whether `total` is `units` times 10^`power`, rounded down to a multiple of 10, and `rest` says
// whether that lost anything.
spec fn is_summary(total: Int, rest: Int, units: Int, power: Int) -> Bool {
  opaque

  if power > 0 {
    return total % 10 == 0 and total == units * ten_to(power) and rest == 0
  }

  divisor = ten_to(-power)
  total % 10 == 0
    and total * divisor <= units < (total + 10) * divisor
    and rest == if units == total * divisor { 0 } else { 1 }
}

proof fn a_digit_extends_a_summary(total: Int, rest: Int, digits: [u8], at: Int, power: Int) {
  require are_digits(digits), 0 <= at < digits.size

  (before, after) = (value_of_digits(digits[..at], 10), value_of_digits(digits[..at + 1], 10))
  digit = Int(digits[at]) - '0'

  require is_summary(total, rest, before, power + 1)

  claim if digit == 0 { is_summary(total, rest, after, power) }
  claim if digit > 0 and power <= 0 { is_summary(total, 1, after, power) }
  claim if 0 < power < powers_of_ten.size {
    is_summary(total + powers_of_ten[power] * digit, rest, after, power)
  }

  one_more_digit(total, rest, before, digit, power)
}

proof fn one_more_digit(total: Int, rest: Int, units: Int, digit: Int, power: Int) {
  require is_summary(total, rest, units, power + 1), 0 <= digit <= 9
  claim if power > 0 {
    is_summary(total + ten_to(power) * digit, rest, units * 10 + digit, power)
  }

  claim if power <= 0 {
    is_summary(total, if digit == 0 { rest } else { 1 }, units * 10 + digit, power)
  }
}

proof fn a_summary_shares_a_proxy(proxy: Proxy, total: Int, rest: Int, units: Int, exponent: Int) {
  (power, denominator) = (exponent + places + 1, powers_of_ten[places + 1])

  require is_summary(total, rest, units, power)
  require is_proxy_for(proxy, Fraction { numerator: total + rest, denominator })

  claim is_proxy_for(proxy, scientific(units, exponent))

  unfold is_summary(total, rest, units, power)  // It's opaque, and both cases use it.
  if power <= 0 {
    power_of_sum(10, -power, places + 1)
    finer_places_change_nothing(proxy, total, rest, units, ten_to(-power))
  } else {
    if exponent < 0 {
      power_of_sum(10, power, -exponent)
    } else {
      power_of_sum(10, exponent, places + 1)
    }

    equal_fractions_share_a_proxy(
      proxy,
      Fraction { numerator: total, denominator },
      scientific(units, exponent),
    )
  }
}

// No multiple of 2^-24 is strictly between two multiples of 10^-24.
proof fn finer_places_change_nothing(
  proxy: Proxy,
  total: Int,
  rest: Int,
  units: Int,
  divisor: Int,
) {
  denominator = powers_of_ten[places + 1]

  require divisor > 0, total % 10 == 0, total * divisor <= units < (total + 10) * divisor
  require rest == if units == total * divisor { 0 } else { 1 }
  require is_proxy_for(proxy, Fraction { numerator: total + rest, denominator })

  claim is_proxy_for(proxy, Fraction { numerator: units, denominator: divisor * denominator })

  // A step of 2^-24, in the units of `total`.
  step = denominator / ieee.units_in_one
  if proxy % 2 != 0 {
    prove (proxy - 1) / 2 * step * divisor < units < (proxy + 1) / 2 * step * divisor
  }
}

proof fn equal_fractions_share_a_proxy(proxy: Int, x: Fraction, y: Fraction) {
  require x.numerator * y.denominator == y.numerator * x.denominator, is_proxy_for(proxy, x)
  claim is_proxy_for(proxy, y)
}

proof fn a_leading_digit_is_too_large(digits: [u8], at: Int, point: Int) {
  require are_digits(digits), 0 <= at < digits.size, digits[at] != '0', point - at > whole_digits
  claim is_proxy_for(
    beyond_every_half,
    scientific(value_of_digits(digits, 10), point - digits.size),
  )

  a_digit_is_worth_its_place(digits, at)
  is_too_large(value_of_digits(digits, 10), digits.size - 1 - at, point - digits.size)
}

proof fn a_digit_is_worth_its_place(digits: [u8], at: Int) {
  require are_digits(digits), 0 <= at < digits.size, digits[at] != '0'
  claim value_of_digits(digits, 10) >= ten_to(digits.size - 1 - at)

  if at < digits.size - 1 { a_digit_is_worth_its_place(digits[..digits.size - 1], at) }
}

proof fn digits_are_under_a_power(digits: [u8]) {
  require are_digits(digits)
  claim value_of_digits(digits, 10) < ten_to(digits.size)

  if digits.size > 0 { digits_are_under_a_power(digits[..digits.size - 1]) }
}

proof fn is_too_large(units: Int, n: Int, exponent: Int) {
  x = scientific(units, exponent)

  require n >= 0, units >= ten_to(n), n + exponent >= whole_digits

  claim x.numerator >= too_large * x.denominator

  the_table_has_powers(whole_digits)  // `too_large` is 10^`whole_digits`.
  power_grows_with_exponent(10, whole_digits, n + exponent)
}

proof fn is_too_small(units: Int, n: Int, exponent: Int) {
  x = scientific(units, exponent)

  require n >= 0, units < ten_to(n), n + exponent <= -8

  claim x.numerator == units and units * 100_000_000 < x.denominator

  power_grows_with_exponent(10, n + 8, -exponent)
}

// Once an exponent makes a number too large or too small for a half float, more makes no
// difference.
proof fn huge_exponents_are_alike(proxy: Proxy, digits: [u8], used: Int, written: Int) {
  units = value_of_digits(digits, 10)

  require are_digits(digits), is_proxy_for(proxy, scientific(units, used))
  require used == written or whole_digits <= used <= written or written <= used <= -8 - digits.size

  claim is_proxy_for(proxy, scientific(units, written))

  if used == written or units == 0 { return }
  if used >= whole_digits {
    is_too_large(units, 0, used)
    is_too_large(units, 0, written)
  } else {
    digits_are_under_a_power(digits)
    is_too_small(units, digits.size, used)
    is_too_small(units, digits.size, written)
  }
}

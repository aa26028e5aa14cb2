// Shows that a decimal's proxy has the same place among the half floats as the decimal does.

part of decimals

proof fn the_table_has_powers(n: Int) {
  require 0 <= n < powers_of_ten.size
  claim powers_of_ten[n] == Int(10).power(n) by { cases n }
}

// `units` is a half float's value, which counts in 2^-24.
pub proof fn a_proxy_compares_alike(proxy: Proxy, x: Fraction, units: Int) {
  half = Fraction { numerator: units, denominator: 1 << binary_places }

  require is_proxy_for(proxy, x), -beyond_every_half < 2 * units < beyond_every_half

  claim half.at_most(x) == (2 * units <= proxy)
  claim x.at_most(half) == (proxy <= 2 * units)
}

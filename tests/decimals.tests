import outward { Interval }
import ./helpers { exactly, inf, number, span, tiny }
import ./samples { halves_from_zero }

expect Interval.parse("0.1") == span(0.0999755859375, 0.10003662109375)
expect Interval.parse("-2049") == span(-2050.0, -2048.0)
expect Interval.parse("1.00000000000000000001") == span(1.0, 1.0009765625)

test "there are many ways to write one number" {
  text = each("0.5", ".5", "+0.50", "000.5", "5e-1", "5.E-01", "0.005e+2", "500000000000e-12")
  expect Interval.parse(text) == exactly(0.5)
}

test "zero is zero, whatever its sign and exponent" {
  text = each("0", "-0", "0.", "-.000", "0e99999999999999999999999")
  expect Interval.parse(text) == exactly(0.0)
}

test "a number that's too large or too small for a half float is still enclosed" {
  large = each("65504.1", "99999", "100000", "1e400", "1e99999999999999999999999")
  expect Interval.parse(large) == span(65_504.0, inf)
  expect Interval.parse("-{large}") == span(-inf, -65_504.0)

  small = each("5e-8", "1e-24", "1e-25", "1e-400", "1e-99999999999999999999999")
  expect Interval.parse(small) == span(0.0, tiny)
  expect Interval.parse("-{small}") == span(-tiny, 0.0)
}

test "an exponent can make up for a long run of zeros" {
  zeros = "0".repeat(10_000)
  expect Interval.parse("3{zeros}e-10000") == exactly(3.0)
  expect Interval.parse("0.{zeros}3e10001") == exactly(3.0)
}

test "other text is refused" {
  text = each("", "-", ".", "e5", "1e", "1e+", "1e1.5", "1e2E3", "1.2.3", "--1", "-+1", " 1", "1,5")
  expect Interval.parse(text) fails :not_a_decimal
}

expect Interval.parse(each("NaN", "inf", "Infinity", "0x10", "9e9x")) fails :not_a_decimal

// The parser and its claim both split a text at its `e` and its point, so they could share a
// mistake. This reads from left to right instead.
type Place = start | signed | bare_point | whole | fraction | after_e | exponent_sign | exponent

table next_place(place: Place, byte: u8) -> Place? {
  :start                                  | '+' or '-' => :signed
  :start or :signed                       | '.'        => :bare_point
  :start or :signed or :whole             | '0'..='9'  => :whole
  :whole                                  | '.'        => :fraction
  :bare_point or :fraction                | '0'..='9'  => :fraction
  :whole or :fraction                     | 'e' or 'E' => :after_e
  :after_e                                | '+' or '-' => :exponent_sign
  :after_e or :exponent_sign or :exponent | '0'..='9'  => :exponent
  _                                       | _          => none
}

fn is_decimal(text: Str) -> Bool {
  var place = Place.start
  for byte in text.bytes { place = next_place(place, byte) else return false }
  place is :whole | :fraction | :exponent
}

test "a short text is accepted exactly when it's a decimal" {
  var texts: List<Text> = [""]
  for _ in 1..=6 {
    texts = texts.flat_map(text => "07.eE+-".char_list().map(last => "{text}{last}"))
    for text in texts {
      if is_decimal(text) {
        _ = Interval.parse(text)
      } else {
        expect Interval.parse(text) fails :not_a_decimal
      }
    }
  }
}

test "every half float is told apart from the decimals just beside it" {
  numbers = halves_from_zero().map(number)
  for at in 1..numbers.size - 1 {
    (below, x, above) = (numbers[at - 1], numbers[at], numbers[at + 1])
    digits = x.to_fixed(30)
    expect Interval.parse(digits) == exactly(x)
    expect Interval.parse("{digits}1") == span(x, above)
    expect Interval.parse("-{digits}1") == span(-above, -x)
    expect Interval.parse(just_below(digits)) == span(below, x)
  }
}

// Subtracts 1 from the last place.
fn just_below(digits: Str) -> Text {
  at = digits.bytes.find_last_where(digit => digit is '1'..='9') else panic("it's above zero")
  "{digits[..at]}{digits[at] - '1'}{digits[at + 1..].replace("0", "9")}"
}

// With so few digits, rounding to an F64 can't carry a decimal onto a half float.
test "a short decimal gets the same interval as its F64" (digits: i32, exponent: u8) {
  text = "{digits}e{Int(exponent % 24) - 18}"
  expect Interval.parse(text) == Interval.from_float(text.to_float() else panic("it's a number"))
}

type Whole = Decimal(0)
type Volts = Decimal(3)
type Finest = Decimal(18)

expect Interval.from_decimal(Volts(3.3)) == span(3.298828125, 3.30078125)
expect Interval.from_decimal(Volts(-0.125)) == exactly(-0.125)
expect Interval.from_decimal(Finest(1.000000000000000001)) == span(1.0, 1.0009765625)
expect Interval.from_decimal(Whole.units(Int.min_value())) == span(-inf, -65_504.0)

test "a Decimal gets the same interval as its text" (units: Int) {
  expect Interval.from_decimal(Whole.units(units)) == Interval.parse("{units}")
  expect Interval.from_decimal(Volts.units(units)) == Interval.parse("{units}e-3")
  expect Interval.from_decimal(Finest.units(units)) == Interval.parse("{units}e-18")
}

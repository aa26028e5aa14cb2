// A user's program that promises never to panic, and calls all that the package has. Its numbers
// come from its arguments, so that no proof can rest on their values or on the lengths of its
// lists.

must not panic

import half { F16 }
import outward { Interval }
import outward/steps

type Cents = Decimal(2)
type Fine = Decimal(18)

fn make(text: Str, cents: Cents, fine: Fine, number: F64, a: F16, b: F16) -> List<Interval> {
  [
    Interval.parse(text),
    Interval.from_decimal(cents),
    Interval.from_decimal(fine),
    Interval.from_float(number),
    Interval.point(steps.up(a)),
    Interval.new(steps.down(a), b),
    Interval.whole(),
  ]
}

fn calculate(x: Interval, y: Interval, k: Int) -> List<Interval> {
  [
    x.add(y),
    x.subtract(y),
    x.multiply(y),
    x.divide(y),
    x.square(),
    x.sqrt(),
    x.scale_by_power_of_two(k),
    x.hull(y),
    x.relu(),
  ]
}

fn total(rows: [List<Interval>], xs: [Interval], ys: [Interval]) -> List<Interval> {
  [Interval.sum(xs), Interval.dot(xs, ys)] + Interval.layer(rows, xs, ys)
}

fn describe(x: Interval, y: Interval, number: F64, answer: F16) -> Text {
  "{x} {x == y} {x.lower()} {x.upper()} {x.width()} {x.midpoint()} {x.contains(number)}"
    + " {x.error_bound(answer)}"
}

fn call_everything(text: Str) {
  (k, number) = (text.to_int() else return, text.to_float() else return)
  (a, b) = (F16.from_bits(u16.wrap(k)), F16.from_f64(number))
  made = make(text, Cents.units(k), Fine.units(k), number, a, b)
  rows = made.flat_map(x => made.map(y => calculate(x, y, k)))
  for row in rows {
    for x in total(rows, made, row) {
      for y in row { Console.print(describe(x, y, number, a)) }
    }
  }
}

fn main() {
  for arg in Env.args() {
    call_everything(arg.utf8() else "") catch problem { Console.print("{problem}") }
  }
}

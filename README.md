# outward
Interval arithmetic on half floats, as a Stet package. Run a formula on intervals, and the exact real result is inside the one that comes back. Its width tells you how far a half-precision answer can be trusted.

Each operation computes in single precision, rounds the ends to half floats, and then moves the lower end one step down and the upper end one step up.

## Using it
Add the package with `stet add PATH/TO/outward local/outward`.

```stet
import local/outward { Interval }

fn main() {
  x = Interval.parse("0.3")
  y = Interval.parse("0.4")
  length = x.square().add(y.square()).sqrt()

  Console.print("{length}")                // [0.499267578125, 0.5009765625]
  Console.print("{length.width()}")        // 0.001708984375
  Console.print("{length.midpoint()}")     // 0.5001220703125
  Console.print("{length.contains(0.5)}")  // true
}
```

demo/main.stet follows a filter for a thousand steps, and compares two formulas for one number. Build it with `stet build demo/main.stet -o tmp/demo`, and run `tmp/demo`.

| To make an interval | It contains |
|-|-|
| `Interval.parse(text)` | The exact value of a decimal such as `"0.1"` or `"-6e-8"`, of any length |
| `Interval.from_decimal(d)` | The exact value of a `Decimal` |
| `Interval.from_float(x)` | An F32 or an F64. The literal `0.1` is already rounded, so prefer `parse` |
| `Interval.point(h)` | One `half.F16`, and nothing else |
| `Interval.new(lower, upper)` | Everything from one `half.F16` to another |
| `Interval.whole()` | Every number |
| `x.hull(y)` | Both intervals, and whatever is between them |

Each is the narrowest interval that does so. A NaN, reversed ends or text that isn't a decimal fails with an `outward.Problem`.

| To use one | |
|-|-|
| `x.add(y)`, `x.subtract(y)`, `x.multiply(y)` | A result that overflows gets an infinite end |
| `x.divide(y)` | The whole line, if `y` contains zero |
| `x.square()` | Narrower than `x.multiply(x)` when `x` has members on both sides of zero |
| `x.sqrt()` | Leaves out negative members, and fails if they all are |
| `x.lower()`, `x.upper()` | The ends, as `half.F16` |
| `x.width()`, `x.midpoint()` | Exact, as F64 |
| `x.contains(number)`, `x == y`, `"{x}"` | An interval prints every digit of its ends |

To step a half float yourself, `import local/outward/steps`, and call `steps.up(h)` or `steps.down(h)`.

An interval doesn't know where it came from, so `x.subtract(x)` is about twice as wide as `x`. A formula that uses a value several times may get a wider interval than its real error.

## Speed
An interval takes four bytes, and the operations don't allocate. A loop over lists of intervals is vectorized. On one core with AVX2, bench/main.stet measured 2 to 5 ns an operation over a million intervals, and about 23 ns where each operation waits for the one before.

## What's proved, and what isn't
**Proved**
- Stepping up never gives a smaller number, stepping down never gives a larger one, and neither skips a half float. A step stands still only at a NaN or at the infinity that it's heading for. Stepping up from 65,504 gives infinity.
- An interval made from one half float has that value at both ends, and only a NaN is refused.
- Dividing by an interval for which `contains(0.0)` is true gives the whole line.
- A square root fails exactly when the upper end is negative.

The first two go by IEEE 754's definition of a bit pattern. That `half` puts the patterns in the same order, and agrees on which are NaNs, is tested, on all 65,536.

**Checked at run time**
- Whenever an interval is made, its lower end is at most its upper end, and neither is NaN. Only a bug in this package could fail that check, and it would panic.

**Only tested**
- The exact result is inside the interval. The operations are compared with exact arithmetic and with a plain version, on random intervals and on every pair of intervals whose ends are awkward, such as zero, subnormals and infinities. Square and square root are also tried on every half float. slow/every_pair.stet tries the other four on all four billion pairs of finite ones, which takes about a minute of processor time once it's built.
- Decimals and floats get the narrowest interval. Text and floats are tried at every half float, and just beside it.
- Reversed ends, hulls, `contains`, widths, midpoints and printing.

# outward
This Stet package tells you how far an answer in half precision can be trusted. It's for numerical code that runs on half floats (16-bit floats), such as a filter on a small device or a layer of a quantized model. You run your formula on intervals in place of numbers, and the exact real result is inside the interval that comes back.

## Running a formula
Make a program, and add the package to it.

```sh
stet new length tool empty
cd length
stet add PATH/TO/outward local/outward
```

Put this in src/main.stet, and run it with `stet run`. It finds the length of (0.3, 0.4), and each comment shows what its line prints.

```stet
import local/outward { Interval }

fn main() {
  x = Interval.parse("0.3")
  y = Interval.parse("0.4")
  length = x.square().add(y.square()).sqrt()

  Console.print("{length}")                // [0.499267578125, 0.5009765625]
  Console.print("{length.width()}")        // 0.001708984375
  Console.print("{length.midpoint()}")     // 0.5001220703125
  Console.print("{length.contains(0.5)}")  // true
}
```

For a longer example, run `stet run demo/main.stet` in the package's own folder. It follows a filter for a thousand readings, and compares two formulas for one number.

## Intervals
An interval has a lower end and an upper end, which are half floats. Its *members* are the real numbers from one end to the other. An infinite end means that there's no bound on that side, and the *whole line* has no bound on either.

A *step* goes from one half float to the next. The *six operations* are add, subtract, multiply, divide, square and square root. Each computes in single precision, rounds the ends to half floats, and then moves the lower end one step down and the upper end one step up.

| To make an interval | It contains |
|-|-|
| `Interval.parse(text)` | The exact value of a decimal such as `"0.1"` or `"-6e-8"`, of any length |
| `Interval.from_decimal(d)` | The exact value of a `Decimal` |
| `Interval.from_float(x)` | An F32 or an F64. The literal `0.1` is already rounded, so prefer `parse` |
| `Interval.point(h)` | One `half.F16`, and nothing else |
| `Interval.new(lower, upper)` | Everything from one `half.F16` to another |
| `Interval.whole()` | Every number |
| `x.hull(y)` | Both intervals, and whatever is between them |

Each gives the narrowest interval that it can, so a finite number above the largest half float gets [65504, Infinity]. A NaN, reversed ends or text that isn't a decimal fails with an `outward.Problem`.

| To use one | It gives |
|-|-|
| `x.add(y)`, `x.subtract(y)`, `x.multiply(y)` | The sum, difference or product, with an infinite end if it overflows |
| `x.divide(y)` | The quotient, or the whole line if `y` contains zero |
| `x.square()` | The square, which is never wider than `x.multiply(x)`, and often narrower when `x` has members on both sides of zero |
| `x.sqrt()` | The roots of the members that aren't negative. It fails if they all are |
| `x.scale_by_power_of_two(k)` | `x` times 2^k, for any whole number `k`, with no step at either end |
| `x.lower()`, `x.upper()` | The ends, as `half.F16` |
| `x.width()`, `x.midpoint()` | The exact width or middle, as an F64 |
| `x.contains(number)`, `x == y` | Whether the number is inside, or whether the ends are the same |
| `"{x}"` | Every digit of both ends |

To step a half float yourself, `import local/outward/steps`, and call `steps.up(h)` or `steps.down(h)`. Both leave a NaN as it is.

## What to watch for
**An interval doesn't know where it came from,** so `x.subtract(x)` is about twice as wide as `x`. A formula that uses a value several times may get a wider interval than its real error.

**An input that has already overflowed gives the whole line.** `point` and `from_float` turn an infinity into a *lone infinity*, which is [Infinity, Infinity] or [-Infinity, -Infinity], and has no members. Nothing can tell what that number was, so if any operand of the six operations is one, the result is the whole line, even where the other operand is zero. The one exception is the root of [-Infinity, -Infinity], which fails. An interval with just one infinite end, such as the [65504, Infinity] that `parse("70000")` gives, isn't a lone infinity, and keeps its other bound.

**A hull can miss a number that has overflowed.** Scaling, ReLU and `hull` treat a lone infinity's ends like any others. If 70,000 has overflowed and is then scaled by 2^-10, it's still a lone infinity, though it stands for about 68. Its hull with [100, 200] is [100, Infinity], which misses that.

**A root may not exist,** so a narrow result can mislead you. `sqrt` leaves out negative members without saying so, and the root of 1 - 1.0001 comes back as about [0, 0.00024]. If that matters, look at `x.lower()` first.

## Scaling by a power of two
`multiply` costs a step at each end, even by a power of two. `x.scale_by_power_of_two(k)` doesn't, it never fails, and 2^k needn't be a half float. The squares of 300 and 400 overflow, so this finds the length of (300, 400) by shrinking them first.

```stet
import local/outward { Interval }

fn main() {
  (x, y) = (Interval.parse("300"), Interval.parse("400"))
  Console.print("{x.square().add(y.square()).sqrt()}")  // [255.75, Infinity]

  (small_x, small_y) = (x.scale_by_power_of_two(-9), y.scale_by_power_of_two(-9))
  root = small_x.square().add(small_y.square()).sqrt()
  Console.print("{root}")                           // [0.9755859375, 0.9775390625]
  Console.print("{root.scale_by_power_of_two(9)}")  // [499.5, 500.5]
}
```

Zero and infinite ends stay as they are. Any other end is scaled exactly, unless it overflows or loses bits among the subnormals (below 2^-14). Then it's rounded outward, and scaling back doesn't undo that. So 60,000 scaled by 2^1 is [65504, Infinity], and 2^-24 scaled by 2^-1 is [0, 2^-24].

## Bounding a model
A loop of `add` costs a step for every term, so 1,024 ones come to [713.5, 1507]. `Interval.sum` gives [1024, 1024], because a sum, a dot product or a layer is worked out exactly and rounded just once.

| Call | It gives |
|-|-|
| `Interval.sum(terms)` | The narrowest interval that contains every sum of members |
| `Interval.dot(xs, ys)` | The same, for a dot product |
| `Interval.layer(rows, biases, inputs)` | The same, for each row's bias plus its dot product with the inputs |
| `x.relu()` | `x` with each negative end made zero, and no step |
| `x.error_bound(answer)` | The exact greatest distance from a `half.F16` to any member, as an F64. It's infinite unless the answer and both ends are finite |

Lists may have any length, and only the final result can overflow. Lengths that don't match fail with `:mismatched_lengths`. A sum, a dot product or an output that uses a lone infinity is the whole line.

Here's a network of two layers, which is also in demo/network.stet.

```stet
import half { F16 }
import local/outward { Interval }

fn decimals(texts: [Str]) -> List<Interval> { texts.map(text => Interval.parse(text)) }

fn main() {
  inputs = decimals(["0.5", "-1.2"])

  hidden_rows = [decimals(["0.8", "-0.3"]), decimals(["-0.6", "0.1"]), decimals(["0.2", "-0.7"])]
  hidden = Interval.layer(hidden_rows, decimals(["0.1", "0.2", "-0.4"]), inputs).map(x => x.relu())

  output_rows = [decimals(["0.7", "0.9", "0.3"]), decimals(["-0.5", "0.4", "1.1"])]
  outputs = Interval.layer(output_rows, decimals(["-0.05", "0.25"]), hidden)

  // What a device answered, after running the same network in half precision.
  answers = [F16.from_f32(0.71484375), F16.from_f32(0.4140625)]
  for at, output in outputs {
    Console.print("{output}, error at most {output.error_bound(answers[at])}")
  }
}
```
```
[0.71240234375, 0.71484375], error at most 0.00244140625
[0.411865234375, 0.415283203125], error at most 0.002197265625
```

These intervals hold the exact answer. **A device's own answer may lie outside them,** since it rounds as it goes, and that's what the error bound measures: the answer is at most that far from the exact one. A device that adds 4,096 ones in half precision answers 2048, where the sum is [4096, 4096], so its error bound is 2048.

Each layer is as narrow as its own inputs allow. But the second doesn't know that its inputs came from the same numbers, so a whole network may be wider than it has to be.

## Speed
An interval takes four bytes, and nothing in a calculation allocates but a layer's list of outputs. A loop over lists of intervals is vectorized. On one core with AVX2, bench/main.stet measured 1.7 to 4 ns an operation over a million intervals, and about 27 ns where each operation waits for the one before.

On a layer of 4,096 rows by 4,096 inputs, bench/layer.stet measured about 0.2 s, where a loop of `multiply` and `add` along each row took 0.6 s. With infinite ends scattered through half of the entries, the layer took 0.4 s.

## What's proved
The compiler proves these rules for every input, within the limits at the end of this section.

Making an interval:
- Every interval's lower end is at most its upper end, and neither is NaN. `==` is true exactly when the ends are the same numbers.
- `point` gives an interval that contains its half float and nothing else. It refuses only a NaN.
- A float, a `Decimal` or a decimal text of any length gets the narrowest interval that contains its exact value. Only a NaN, or text that isn't a decimal, is refused.
- `new` keeps the ends that you give it, and fails exactly when they're NaN or reversed. `hull` gives the lesser lower end and the greater upper end.

Calculating:
- Whichever members you pick, the exact result is inside the interval that comes back, if there is a result. That holds for the six operations, scaling, ReLU, and sums, dot products and layers of any length.
- If an operand of the six operations is a lone infinity, any result is the whole line. So it holds the exact result, whatever the number was before it overflowed.
- Dividing by an interval that contains zero gives the whole line.
- A square root fails exactly when the upper end is negative.
- Scaling by 2^k gives the exact ends where they're half floats, and otherwise the next half float outward. So zero and infinite ends stay as they are, and scaling by 2^0 changes nothing.
- A scaled interval lies inside the one that `multiply` gives for any factor that contains 2^k.

Bounding a model:
- A sum, a dot product or a layer's output is the narrowest interval that holds every exact result. If it uses a lone infinity, it's the whole line. Reordering its terms never changes it.
- A dot product or a layer fails exactly when its lengths don't match. Otherwise a layer gives one output for each row, in order.
- ReLU makes each negative end zero, and leaves any other as it is.
- The error bound is the distance from the answer to the furthest member. It's infinite exactly when the answer or an end isn't finite.

Stepping a half float:
- A step up or down goes to the very next half float in that direction, so stepping up from 65,504 gives infinity. It stands still only at a NaN, or at the infinity that it's heading for.

Nothing in the package panics, and none of these rules depends on a check at run time.

### Where the proofs stop
- The proofs cover every member that's a fraction. Irrational members follow, since fractions come as close to them as you like, but that step isn't machine-checked.
- Which texts are decimals, and what they mean, is defined by `written_number` in exact.stet. It splits a text as the code does, so the two could share a mistake. The tests check that with examples and a separate grammar.
- `from_decimal` is proved for `Decimal(3)`. The function that does its work is proved for 0 to 18 places.
- The error bound is proved as a whole number of 2^-24s. That turning it into an F64 loses nothing is argued and tested, and isn't machine-checked.
- The proofs are about the source, and take floats to follow IEEE 754.

### Using the proofs in your own claims
Your own claims can rely on these rules, and tests/callers/every_claim.stet shows how to state each. Their words are defined in claim_words.stet, terms.stet, exact.stet and steps.stet. Your release proves the ones that it needs again, which takes about a minute the first time.

Put a claim on a function of yours that makes the call. A `proof fn` about an operation that none of your functions calls is refused, because it "assumes a claim that isn't confirmed".

## What's only tested
- The six operations give away just one step at each end, unless a rule above gives the whole line. Their proofs would allow any wider result. So they're compared with a slow, plain version, on random intervals and on every pair of intervals whose ends are awkward, such as zero, subnormals and infinities. Square and square root are also tried on every half float.
- Loops over the six operations and scaling are vectorized, and give the same answers once they're optimized. They're compared with the plain version on those awkward pairs and 200,000 random ones, and scaling is tried on every half float for each k from -45 to 45. The four operations that take two operands are also tried on all four billion pairs of finite half floats.
- An optimized layer gives the same answers. One of 4,096 rows by 4,096 inputs, and 20,000 small ones, are compared with the plain version.
- A program that says `must not panic` can call anything in the package, and a program's claims can rely on the package's. Sample programs of both kinds are released from new projects.
- Widths, midpoints, printing, `contains` on an interval of more than one value, and which `Problem` a refusal gives are checked by tests alone.

## Changing the package
MAINTAINING.md says where the code and the tests are, and what to run after a change.

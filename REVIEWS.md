# Reviews

## 2027-01-07, at 2b2fe5a
**No bug was found.**

### What was tried
A separate program added the package as a user would, and its answers to 1.9 million calls were compared with Python's exact fractions. They all agreed, in an optimized build, a development build and a JavaScript build.
- Every half float: both steps, `point`, printing, square and root, and the floats and 60-place decimals just either side of it.
- Every text of up to six characters from `05.eE+-`, 40-digit exponents, 20 million digits, and look-alikes such as `inf`, `1,5` and a Unicode minus. Decimals of 0, 1, 2, 9, 17 and 18 places, out to the least and greatest Int.
- 60,000 random cases of each of the six operations, scaling, `hull`, ReLU, width, midpoint, `contains` and the error bound. They were rich in zeros, subnormals, 65,504 and infinite ends, and k went out to the least and greatest Int.
- 15,000 each of sums, dot products and layers, with empty ones and lone infinities among them. Dot products of 600,001 terms whose totals climb past 10^15 and cancel to 0 or ±2^-48.

The README's three programs print what it says, and a release of one passes. slow/every_pair.stet missed nothing. The benchmarks match the README.

### Gaps that could hurt a user, for the owner to decide
Both follow NOTES.md, and the ticket on layers chose to keep them. They're listed because each gives an answer that looks trustworthy and isn't.

1. **An input that has already overflowed.** Let `x` be `Interval.point(F16.from_f32(70000.0))`, which is [inf, inf] and has a width of 0.
   - 1000 divided by `x` is [-2^-24, 2^-24], which misses 1000 / 70,000. The README warns of this.
   - The README doesn't warn that a wide result can miss too. `x` times 0.001, `x` minus 65,504 and the root of `x` are all [65504, inf], where 70,000 would give 70, 4,496 and about 265.
   - Those results are no longer lone infinities, so they get past the rule that protects sums and layers. The sum of `x` alone is the whole line, but the sum of `x` times 0.001 is [65504, inf].
2. **A root that doesn't exist.** The root of 1000 - 1000.4 is [-2^-24, 0.0002443790435791015625], with no failure, though the number under it is -0.4. The root of `parse("-1e-9")` is [-2^-24, 2^-24]. The README warns of this.

## 2027-01-07, at 417c0ca
**No wrong answer was found, but two bugs stop a caller's program from being released.** Both were seen with stet 20270105-b000e3838, so the toolchain may have a part in them. The package's own `stet prove --thorough --fresh` passes, and so does `stet prove deps` in a caller.

To repeat either, run `stet new DIR tool`, and there `stet add PATH/TO/outward local/outward`. Delete the starter's src/rules.stet, src/main.tests and test/, put the program below in src/main.stet, and run `stet release`. Adding `--thorough --fresh` doesn't help.

### Bug 1: a program that says `must not panic` can't call `dot` or `layer`
```stet
must not panic

import local/outward { Interval }

fn main() {
  x = Interval.whole()
  ys = Interval.layer([[x]], [x], [x]) catch _ { return }
  Console.print("{ys.size}")
}
```
- **The right answer:** the release passes. The README says, as proved, "Nothing in the package panics, and none of these rules depends on a check at run time."
- **What happened:** the release fails with "`layer` may panic … It reaches an unproved guard at deps/local.outward/tallies.stet:59". `Interval.dot([x], [x])` fails in the same way. No input made it panic.
- A program that calls the other operations, `sum` included, is released. So is this one, under the weaker `must only panic explicitly`.

### Bug 2: a caller's claim can't rely on `multiply`, `divide` or `square`
```stet
import local/outward { Interval }
import local/outward/exact { Fraction }

fn times(a: Interval, b: Interval) -> Interval {
  claim every x: Fraction, y: Fraction {
    if a.has(x) and b.has(y) { result.has(x.times(y)) }
  }

  a.multiply(b)
}

fn main() { Console.print("{times(Interval.whole(), Interval.whole())}") }
```
- **The right answer:** the release passes. The claim is `multiply`'s own, in the package's public terms, and the README calls it proved.
- **What happened:** the release fails inside the package, with "no proof was found. The search reached its limit", at proofs/float_errors.stet:133 and proofs/exact_lemmas.stet:58.
- The matching claim for `divide` fails at proofs/exact_lemmas.stet:58, and for `square` at proofs/operation_lemmas.stet:159. Those for `add`, `subtract`, `sqrt`, scaling and ReLU are proved.

### What else was tried
The last review checked single calls, so this one combined them. Every answer matched a separate model in Python.
- 125 formulas, with constant and repeated operands, on 3,001 pairs of intervals, in `simd` loops and plain ones. 500 more were worked out at build time. All ran in optimized, `--min`, Wasm and JavaScript builds. The loops also build for ARM and RISC-V Linux, but weren't run there.
- An exact value, followed through 4,000 random formulas of up to 25 steps and 200 networks of five layers. It was always inside, and within the error bound of a simulated half-precision device, even one that overflowed.
- `from_decimal` for every count of places from 0 to 18, on 81,128 values, nearly all at or beside a half float. Parsing, printing, width, midpoint and the error bound, in 300 constants.
- Texts of 100 million digits took under 0.3 s, and sums and dot products of 100 million terms under 1.6 s. Time grew in line with size, and zeros, subnormals and infinite ends at most doubled it. Layers of 4 million rows, and of 4 million inputs, took under 0.2 s.

The two gaps in the last review are still for the owner to decide.

# Reviews

## 2027-01-07, at 2b2fe5a
**No bug was found.**

### What was tried
A separate program added the package as a user would, and its answers to 1.9 million calls were compared with Python's exact fractions. They all agreed, in an optimized build, a development build and a JavaScript build.
- Every half float: both steps, `point`, printing, square and root, and the floats and 60-place decimals just either side of it.
- Every text of up to six characters from `05.eE+-`, 40-digit exponents, 20 million digits, and look-alikes such as `inf`, `1,5` and a Unicode minus. Decimals of 0, 1, 2, 9, 17 and 18 places, out to the least and greatest Int.
- 60,000 random cases of each of the six operations, scaling, `hull`, ReLU, width, midpoint, `contains` and the error bound. They were rich in zeros, subnormals, 65,504 and infinite ends, and k went out to the least and greatest Int.
- 15,000 each of sums, dot products and layers, with empty ones and lone infinities among them. Dot products of 600,001 terms whose totals climb past 10^15 and cancel to 0 or ±2^-48.

The README's three programs print what it says, and a release of one passes. slow/every_pair.stet missed nothing. The benchmarks match the README.

### Gaps that could hurt a user, for the owner to decide
Both follow NOTES.md, and the ticket on layers chose to keep them. They're listed because each gives an answer that looks trustworthy and isn't.

1. **An input that has already overflowed.** Let `x` be `Interval.point(F16.from_f32(70000.0))`, which is [inf, inf] and has a width of 0.
   - 1000 divided by `x` is [-2^-24, 2^-24], which misses 1000 / 70,000. The README warns of this.
   - The README doesn't warn that a wide result can miss too. `x` times 0.001, `x` minus 65,504 and the root of `x` are all [65504, inf], where 70,000 would give 70, 4,496 and about 265.
   - Those results are no longer lone infinities, so they get past the rule that protects sums and layers. The sum of `x` alone is the whole line, but the sum of `x` times 0.001 is [65504, inf].
2. **A root that doesn't exist.** The root of 1000 - 1000.4 is [-2^-24, 0.0002443790435791015625], with no failure, though the number under it is -0.4. The root of `parse("-1e-9")` is [-2^-24, 2^-24]. The README warns of this.

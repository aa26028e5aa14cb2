# Notes

## Open questions about the spec
- **Should a result step past zero when it can't be negative?** The spec has every operation step both ends, so that's what they do. The square of [0, 1] therefore starts at -2^-24, and so does its root. The alternative is to stop the lower end of a square or a root at zero.
- **What is the square root of an interval with negative members?** They're left out, since they have no real root. If they were refused, `sqrt(x² + y²)` would fail near zero because of the step above. If every member is negative, the call fails. The cost is a narrow answer where there's no real one: the root of 1 - 1.0001 is about [0, 0.00024], and that of -1e-9 is a step either side of zero. The alternative is to fail on any negative member, and to offer today's root under another name.
- **Is an infinity a "half float" that an interval can be made from?** It's taken to be, so `[inf, inf]` is an interval. It has no real members, so nothing is promised of arithmetic on it but a valid interval. A NaN is refused. The cost is that an overflowed input looks exact: 70,000 rounded to a half float gets a width of 0, and 1000 divided by it is a step either side of zero, which misses 1000 / 70,000. The alternatives are to refuse an infinity, or to make it [65504, inf], which would break rule 4 for it.
- **What is the midpoint of an unbounded interval?** It's the infinite end, or 0 for the whole line.

## Rules that must always hold
1. Whichever members of the inputs I pick, the exact real result is inside the interval that I get back.
2. An interval's lower end is never above its upper end, and neither end is ever NaN.
3. Stepping down never gives a larger number, and stepping up never gives a smaller one. Stepping up from 65,504 gives infinity.
4. An interval made from one half float contains that value and no other.
5. An interval made from a decimal contains the number that I wrote, however many digits it has.
6. Dividing by an interval that contains zero gives the whole line.
7. An operation gives away no more than it has to by the spec: each end is one step from the rounded result.

## Other rules
- A zero end is always the positive zero, and so is a step that lands on zero.
- Stepping a NaN leaves it as it is.
- An infinite end stands for real numbers without a bound, so zero times the whole line is a step either side of zero.
- `contains` is true of an infinite end, and never of a NaN.
- A decimal may have a sign, a point with digits on either side, and an `e` or `E` exponent. Spaces, commas and words such as `inf` are refused. One beyond 65,504 gets [65504, inf].
- An interval with equal ends has a width of 0, even if they're infinite.

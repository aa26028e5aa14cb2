# Notes

## Open questions about the spec
- Should `hull` give the whole line for a lone infinity too? Scaling keeps [inf, inf], so 70,000 overflowed and scaled by 2^-10 stands for about 68. Its hull with [100, 200] is [100, inf], which misses that. The ticket on overflowed inputs keeps scaling and `hull` as they are.
- Does rule 14 cover a `proof fn` about an operation that the program never calls? Stet refuses one wherever a package builds a type that has claims in a function with a `proved require`, as `between` does. I took the rule to be about the code that a program calls, which is what Stet's releases prove.

## Rules that must always hold
1. Whichever members of the inputs I pick, the exact real result is inside the interval that I get back. That goes for the six operations, and for a sum, a dot product, a layer, a ReLU and scaling by a power of two.
2. An interval's lower end is never above its upper end, and neither end is ever NaN.
3. Stepping down never gives a larger number, and stepping up never gives a smaller one. Stepping up from 65,504 gives infinity.
4. An interval made from one half float contains that value and no other.
5. An interval made from a decimal contains the number that I wrote, however many digits it has.
6. Dividing by an interval that contains zero gives the whole line.
7. Each of the six operations gives away no more than it has to by the spec: each end is one step from the rounded result, lone infinities aside.
8. A sum, a dot product or a layer gives the narrowest interval that meets rule 1, lone infinities aside, so reordering its terms never changes it.
9. No member is further from my answer than the error bound says.
10. Scaling by 2^0 gives back the interval that I put in.
11. Where 2^k is a half float, scaling by it is never wider than multiplying by it.
12. None of the six operations gives bounds for a value that has already overflowed. If an operand is a lone infinity, I get the whole line, even where the other is zero. Only the root of [-inf, -inf] fails instead.
13. A program of mine that promises never to panic can call anything in the package, and be released.
14. Whatever the README calls proved, a claim in my own program can rely on, in a new project with no proofs kept from earlier work.

## Other rules
- A zero end is always the positive zero, and so is a step that lands on zero.
- Stepping a NaN leaves it as it is.
- An infinite end stands for real numbers without a bound, so zero times the whole line is a step either side of zero.
- `contains` is true of an infinite end, and never of a NaN.
- A decimal may have a sign, a point with digits on either side, and an `e` or `E` exponent. Spaces, commas and words such as `inf` are refused. One beyond 65,504 gets [65504, inf].
- An interval with equal ends has a width of 0, even if they're infinite.
- Squares and roots step both ends, even past zero, so the square of [0, 1] starts at -2^-24, and so does its root.
- A root leaves out negative members, and fails if every member is negative.
- An infinity can be made into a point, [inf, inf] or [-inf, -inf], which is a *lone infinity*. An interval with just one infinite end, such as [65504, inf], isn't one. The hull of [inf, inf] and [1, 2] is [1, inf].
- The midpoint of an unbounded interval is its infinite end, or 0 for the whole line.

### Sums, dot products and each output of a layer
- Each entry's member is chosen separately, even where an interval appears twice.
- The result is rounded once, after the bias is added, and isn't stepped. An exact end that is a half float stays as it is.
- Only the final result can overflow or underflow, and there's no limit on length. A result above 65,504 gets [65504, inf], and likewise below -65,504.
- Zero times an unbounded interval is exactly zero.
- A lone infinity has already overflowed, so every result that uses one is the whole line, even where it's multiplied by zero.
- An empty sum or dot product is [0, 0]. With no inputs, empty rows give their biases, unless a bias is a lone infinity. No rows give no outputs, whatever the inputs are.
- Lengths that don't match fail with `mismatched_lengths`: the two lists of a dot product, any row against the inputs, or the biases against the rows.

### ReLU and the error bound
- ReLU makes each negative end zero, and steps nothing. So it keeps [inf, inf], and turns [-inf, -inf] into [0, 0].
- The error bound is the exact greatest distance from the answer to any member. It's infinite if either end is infinite, or if the answer is infinite or NaN.

### Scaling by 2^k
- k is any whole number, and scaling never fails.
- A scaled end that is a half float stays as it is. So a zero end stays zero, and an infinite end stays as it is, even in a lone infinity.
- A scaled end that isn't a half float is rounded outward to the next one, as rule 1 needs, and isn't stepped. So 60,000 scaled by 2^1 is [65504, inf], and 2^-24 scaled by 2^-1 is [0, 2^-24]. Scaling back doesn't undo that.

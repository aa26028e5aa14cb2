# Notes
README.md defines *member*, *step* and *lone infinity*.

## Rules that must always hold
1. Whichever members of the inputs I pick, the exact real result is inside the interval that I get back. That goes for the six operations, and for a sum, a dot product, a layer, a ReLU and scaling by a power of two.
2. An interval's lower end is never above its upper end, and neither end is ever NaN.
3. Stepping down never gives a larger number, and stepping up never gives a smaller one. Stepping up from 65,504 gives infinity.
4. An interval made from one half float contains that value and no other. One made from a decimal contains the number that I wrote, however many digits it has.
5. Dividing by an interval that contains zero gives the whole line.
6. I never get bounds from one of the six operations, a sum, a dot product or a layer's output that uses a lone infinity. I get the whole line, even where it's multiplied by zero. Only the root of [-inf, -inf] fails instead.
7. Apart from rules 5 and 6, each end that one of the six operations gives is one step from the rounded result.
8. Apart from rule 6, a sum, a dot product or a layer gives the narrowest interval that meets rule 1. Reordering its terms never changes it.
9. No member is further from my answer than the error bound says.
10. Scaling by 2^0 gives back the interval that I put in. Where 2^k is a half float, scaling by it is never wider than multiplying by it.
11. A program of mine that promises never to panic can call anything in the package, and be released.
12. Whatever the README calls proved about an operation that my program calls, a claim of mine can rely on, in a new project with no proofs kept from earlier work.

## Other rules
- A zero end is always the positive zero, and so is a step that lands on zero.
- A decimal may have a sign, a point with digits on either side, and an `e` or `E` exponent. Spaces, commas and words such as `inf` are refused.
- `contains` is true of an infinite end, and never of a NaN.
- An interval with equal ends has a width of 0, even if they're infinite.
- The midpoint of an unbounded interval is its infinite end, or 0 for the whole line.
- Zero times an unbounded interval that isn't a lone infinity is zero. `multiply` then takes a step either side of it, and a dot product or a layer doesn't.
- Squares and roots step both ends, even past zero, so the square of [0, 1] starts at -2^-24, and so does its root.
- In a sum, a dot product or a layer, each entry's member is chosen separately, even where an interval appears twice.
- An empty sum or dot product is [0, 0]. A layer with no inputs and empty rows gives its biases, apart from rule 6. No rows give no outputs, whatever the inputs are.
- A layer's lengths match if it has one bias for each row, and each row is as long as the inputs.

// A user's program whose claims repeat the promise of a dot product.
//
// every_claim.stet has the same function. slow/callers_claims.sh says why both are needed.

import outward { Interval }

fn dot(xs: [Interval], ys: [Interval]) -> Interval {
  claim fails == (xs.size != ys.size)
  claim if succeeds { result.is_answer_for(outward.pairs(xs, ys)) }

  Interval.dot(xs, ys)
}

fn main() {
  xs = [Interval.parse("1"), Interval.parse("2")]
  ys = [Interval.parse("3"), Interval.parse("4")]
  Console.print("{dot(xs, ys)}")
}

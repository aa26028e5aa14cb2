// A user's program whose claim repeats the promise of a sum.
//
// every_claim.stet has the same function. slow/callers_claims.sh says why both are needed.

import outward { Interval }

fn total(terms: [Interval]) -> Interval {
  claim result.is_answer_for(outward.summands(terms))

  Interval.sum(terms)
}

fn main() {
  terms = [Interval.parse("1"), Interval.parse("2")]
  Console.print("{total(terms)}")
}

# Notes

## Open questions
- SPEC.md speaks of "the supplied scoring and tiebreak rules", and supplies none. They're taken to
  be rules that the coach supplies, so the meet file has to state them.
- Do the runners of an incomplete team use up places? The usual rule is that they don't, and that's
  the default. The meet file can ask for overall places instead.
- Is "slow down" about speed or effort? Both are enforced, so that an empty reserve slows a runner
  even at the top of a hill.

## Rules that must always hold
1. A team's score is exactly the sum of its scorers' places, under the rules that I supplied.
2. A team with too few finishers gets no score and no team place.
3. A lower score always beats a higher one. My tiebreaks only settle equal scores, in my order.
4. A runner whose reserve is empty slows down, whatever the plan asks of her, and nobody spends
   reserve that she doesn't have.
5. Every plan faces the same good and bad days, and the same file and seed give the same answer.
6. Nobody passes in a single-file stretch.
7. A mistake in my meet file is pointed out, and never raced as if I had meant it.

# Notes

## Open questions about the spec
- **Is there one reward, or one for each stretch?** Each stretch has its own slice of the crumb, so
  there's a new bargain whenever the needs change. The birds peck the slice that's on offer.
- **What about an offer at or below the asking price?** The spec only covers offers above it. One
  at the price is always accepted too. One below it is a gamble.
- **What if the birds eat a whole reward?** No crew has agreed, so the crumb can't move. The game
  ends there, and nobody wins.
- **May the player refuse an offer above their own asking price?** Yes. The spec says that a
  household never does, but the player's price is only advice. The alternative is to accept for them.
- **Should the log show offers that were never put to a crew?** It leaves out one that a speaker
  drops for the player's bid, and one that's waiting when the player quits. The alternative is to
  list them as withdrawn.
- **May one household haul alone?** It may if it's strong enough, as Bramble is on the second
  stretch of seed 14469. That's about one game in 4,000. The alternative is to raise such a need.

## Rules that must always hold
1. Promised shares are whole morsels, go only to the crew, and add up exactly to the reward on offer.
2. The crumb moves only when a crew that meets the stretch's needs has agreed to haul it.
3. A computer household never refuses an offer at or above its asking price.
4. A household's asking price follows how often it's indispensable, and the reward can always pay
   every price at once.
5. Every refusal makes the reward smaller, so no quarrel lasts forever.
6. I'm paid just what I was promised, and never haul without agreeing. No morsel appears or vanishes.
7. A typing mistake costs me nothing.

## Other rules
- Each household has 12 points of strength, from 1 to 7 in each of wading, pulling and balance.
- A stretch needs 50% to 70% of the village's strength in each of its skills, rounded up, but never
  so much that a household has no crew to join. The bridge holds at most three households.
- A household is indispensable once for each crew that can cross, but couldn't without it. Prices
  are rounded down, so one can be 0, and they fall with the reward.
- The speaker has to haul. The turn moves on after every offer, and can't be passed. The player is
  among the first three to speak.
- The birds' fifth is rounded up, and is taken once for each offer, however many refuse it.
- Below its price, the chance that a household refuses grows with the square of the shortfall. It's
  drawn afresh for each offer, and depends on the household's temper.
- A computer speaker may offer less than the asking prices, to the player too. It hires the crew
  that leaves it most, and between equals the one whose portions are smallest.
- A player who's left out gets one bid, which is taken if the speaker would then keep more. A bid
  that isn't taken is no refusal, so the birds get nothing. The player isn't asked if even a bid of
  0 would fail.
- A bid above what's left of the reward is a typing mistake, and doesn't use up the one bid.
- Households that tie for the largest portion all win.
- `quit`, or the end of the input, prints the log and the portions, names no winner and exits with 0.

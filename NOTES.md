# Notes

## Open questions about the spec
- **Is there one reward, or one for each stretch?** Each stretch has its own slice of the crumb, so
  there's a new bargain whenever the needs change. The birds peck the slice that's on offer.
- **What about an offer at or below the asking price?** The spec only covers offers above it. One
  at the price is always accepted too. One below it is a gamble.
- **What if the birds eat a whole reward?** No crew has agreed, so the crumb can't move. The game
  ends there, and nobody wins.

## Rules that must always hold
1. Promised shares are whole morsels, go only to the crew, and add up exactly to the reward on offer.
2. The crumb moves only when a crew that meets the stretch's needs has agreed to haul it.
3. A computer household never refuses an offer at or above its asking price.
4. A household's asking price follows how often it's indispensable, and the reward can always pay
   every price at once.
5. Every refusal makes the reward smaller, so no quarrel lasts forever.
6. I'm paid just what I was promised, and never haul without agreeing. No morsel appears or vanishes.
7. A typing mistake costs me nothing.

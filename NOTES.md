# Notes

## Open questions about the spec
None.

## Rules that must always hold
1. Promised shares are whole morsels, go only to the crew, and add up exactly to the reward on
   offer, after an ask or a bid too. A deal pays just those shares, so no morsel appears or
   vanishes.
2. The crumb moves only when a crew that meets the stretch's needs has agreed to haul it.
3. A computer household never refuses an offer at or above its asking price, even if it's sore.
4. A household's asking price follows how often it's indispensable, and the reward can always pay
   every price at once.
5. Every refusal makes the reward smaller, so no quarrel lasts forever. Unless the player leaves,
   the game ends exactly when the crumb is home or the birds have eaten a whole reward.
6. The player hauls only for a share that they accepted, bid, asked for or gave themselves.
7. A typing mistake costs the player nothing.
8. An ask is paid from the speaker's share alone, and the speaker keeps at least its asking price,
   whether it pays or turns to its fallback.
9. A household is sore, and acts sore, exactly when the player has refused an offer of its own and
   it hasn't forgiven them since. Only a sore household refuses a share as scraps, and only in the
   player's own offer. Every other answer comes from its price, its temper and the dice alone.
10. The prompt invites an ask exactly when there's some share that the player may ask for.

## Other rules
- Each household has 12 points of strength, from 1 to 7 in each of wading, pulling and balance.
- A stretch needs 50% to 70% of the village's strength in each of its skills, rounded up, but never
  so much that a household has no crew to join. The bridge holds at most three households.
- One household may haul alone, if it's strong enough.
- The player is among the first three to speak, and a turn can't be passed.
- The birds peck once for each refused offer, however many refuse it. If they eat a whole reward,
  nobody wins.
- An offer below a household's price is a gamble, drawn afresh for each offer. The chance of a
  refusal grows with the square of the shortfall, and depends on the household's temper.
- The player's own price is only advice, so the player may refuse an offer above it.
- A computer speaker may offer less than the asking prices, to the player too.
- A household's give is a part of its asking price, rounded down: Acorn 0%, Bramble 30%, Ember 50%,
  Dewdrop 70% and Clover 90%. `help` doesn't reveal these.
- Any whole number is a well-formed ask, however large, but `ask -1` and `ask 1.5` are malformed,
  and always get `A share is a whole number…`. A well-formed ask that's a mistake gets
  `You can't ask for more now.` if no ask can be made, and otherwise `Ask for more than…`.
- The player's no makes a speaker sore even if others refuse too.
- Each household that refuses scraps says so, in seating order, before the line that names all who
  refuse.
- The log doesn't list an offer that's still waiting for the player's answer or bid.
- Households that tie for the largest portion all win.
- `quit`, or the end of the input, prints the log and the portions, names no winner and exits with
  0.

# Notes

## Open questions about the spec
None.

## Rules that must always hold
1. Promised shares are whole morsels, go only to the crew, and add up exactly to the reward on offer.
2. The crumb moves only when a crew that meets the stretch's needs has agreed to haul it.
3. A computer household never refuses an offer at or above its asking price, even if it's sore.
4. A household's asking price follows how often it's indispensable, and the reward can always pay
   every price at once.
5. Every refusal makes the reward smaller, so no quarrel lasts forever.
6. I'm paid just what I was promised, and haul only for a share that I accepted, bid, asked for or
   gave myself. No morsel appears or vanishes.
7. A typing mistake costs me nothing.
8. My ask changes no other partner's share, unless the speaker turns to its fallback. The shares
   still add up exactly, and the speaker keeps at least its asking price.
9. A household is sore exactly when I've refused an offer of its own and it hasn't forgiven me since.
10. A household that isn't sore answers every offer by its price, its temper and the dice alone.
11. Only an offer of my own is ever refused as scraps.
12. The prompt invites an ask exactly when there's some share that I may ask for.
13. A speaker acts sore exactly when it's sore itself.
14. Unless I leave, the game goes on until the crumb is home or the birds have eaten a whole reward,
    and it ends then.

## Other rules
- Each household has 12 points of strength, from 1 to 7 in each of wading, pulling and balance.
- Each stretch has its own reward, and the birds peck the one that's on offer. If they eat all of
  it, the game ends there, and nobody wins.
- A stretch needs 50% to 70% of the village's strength in each of its skills, rounded up, but never
  so much that a household has no crew to join. The bridge holds at most three households.
- One household may haul alone, if it's strong enough.
- A household is indispensable once for each crew that can cross, but couldn't without it. Prices
  are rounded down, so one can be 0, and they fall with the reward.
- The speaker has to haul. The turn moves on after every offer that's put to a crew, and can't be
  passed. The player is among the first three to speak.
- The birds' fifth is rounded up, and is taken once for each offer, however many refuse it.
- An offer below a household's price is a gamble. The chance of a refusal grows with the square of
  the shortfall. It's drawn afresh for each offer, and depends on the household's temper.
- The player's own price is only advice, so the player may refuse an offer above it.
- A computer speaker may offer less than the asking prices, to the player too. It hires the crew
  that leaves it most, and between equals the one whose portions are smallest. Its fallback is the
  offer that it would make in that way among the crews without the player.
- A player who's offered a place is told whom the fallback would hire, and gets one ask. The speaker
  pays from its own share, if it would still keep both its asking price and what any fallback leaves
  it, less its give. The new offer is put with the player's yes, and other partners may still refuse.
- A speaker's give is a part of its asking price, rounded down: Acorn 0%, Bramble 30%, Ember 50%,
  Dewdrop 70% and Clover 90%. `help` doesn't reveal these.
- A speaker who won't pay an ask puts its fallback at once, with no bid, and the ask is no refusal.
  If it has no fallback, the ask is the player's no to the original offer.
- An ask is a typing mistake if its share is missing or malformed; or else if no offer awaits the
  player's answer, the speaker is sore, or the player is offered all that's left of the reward; or
  else if it isn't above the offered share, or is above what's left.
- Any whole number is a well-formed ask, however large, so `ask 5000` gets `Ask for more than…`,
  or `You can't ask for more now.` if no ask can be made. `ask -1` and `ask 1.5` are malformed.
- A player who's left out gets one bid, which is taken if the speaker would then keep more. A bid
  that isn't taken is no refusal, so the birds get nothing. The player isn't asked if even a bid of
  0 would fail, or if the speaker is sore.
- A bid above what's left of the reward is a typing mistake, and doesn't use up the one bid.
- A speaker turns sore when the player refuses its offer, even if others refuse too. Standing aside
  and failed bids offend nobody.
- A sore speaker puts its fallback without asking the player. With no fallback, it offers the player
  a place as usual, but won't haggle. Soreness changes no price.
- A sore household always refuses the player's own offer of scraps: a share that's under a tenth of
  what the birds have left, and under its price too (rule 3). It answers any other offer as usual,
  including a computer speaker's after an ask or a bid.
- A sore household never refuses its asking price, even if that's under a tenth, or 0. It forgives
  the player for any share above that price, however small.
- Each household that refuses scraps says so, in seating order, before the line that names all who
  refuse. It's an ordinary refusal, and the dice are drawn as usual, for that household too.
- A household stays sore, across stretches, until it hauls on the player's own offer for more than
  its asking price.
- The log lists an offer that's replaced after an ask or a bid as withdrawn, before its replacement.
  Withdrawing feeds no birds, passes no turn, draws no dice and doesn't change which bird comes next.
  An offer that's waiting at `quit` isn't listed.
- Households that tie for the largest portion all win.
- `quit`, or the end of the input, prints the log and the portions, names no winner and exits with 0.

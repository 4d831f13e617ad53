# Shares of the Crumb

A coalition game for the terminal. Six tiny households haul a crumb the size of a barn over nine
stretches of mud, hills and one narrow bridge. Each stretch needs different strengths, and has its
own reward. You are head of one household: get the crumb home with the largest portion.

    stet build
    tmp/main             # a new village and road
    tmp/main --seed 7    # the same ones every time

## Playing
The households take turns to offer a crew and a division of the reward. Each asks for a share in
proportion to how often it's indispensable ("vital"). Pay less and it may refuse, and then the birds
peck away a fifth of the reward. This is how seed 7 begins:

    Reward: 60 morsels. Needs wading 13.
               wading  vital  asks  has
      You           5    13x    15    0
      Acorn         3     7x     8    0  proud, never bends
      Bramble       4    11x    12    0  grasping, hardly bends
      Clover        4    11x    12    0  easygoing, bends a lot
      Dewdrop       2     5x     5    0  anxious, often bends
      Ember         2     5x     5    0  reckless, bends a little
    Turns: You, Acorn, Bramble, Clover, Dewdrop, Ember.

    > Your turn to divide 60. Type offer NAME SHARE NAME SHARE..., or crews.
    offer bramble 12 clover 12
    You offer: You 36, Bramble 12, Clover 12 (wading 13).
    Agreed! The crumb crosses Puddle Flats. You earn 36 morsels.

| Type | To |
|-|-|
| `offer bramble 12 clover 9` | hire a crew. You haul too, and keep the rest |
| `offer b c` | hire them at their asking prices |
| `offer me 39 b 12 c 9` | give every share yourself |
| `crews` | list the crews that you could hire |
| `yes`, `no` | answer an offer |
| `ask 24` | answer it by asking for a larger share |
| `bid 10` | undercut a crew that leaves you out |
| `prices`, `village`, `road`, `log` | see this stretch, all strengths, the road ahead, or the offers and portions so far |
| `help`, `quit` | read the rules, or leave |

### Asking for more
When you're offered a place, you're told whom the speaker would hire without you. That offer is its
*fallback*. You get one ask. This is seed 72:

    Dewdrop offers: Dewdrop 42, You 11, Acorn 3, Clover 4 (wading 18).
    Without you, Dewdrop would hire Acorn, Bramble and Ember.
    > Will you haul for 11? Your asking price is 13. Type yes, no or ask SHARE.
    ask 24
    Dewdrop sighs, and finds you 24.
    Dewdrop offers: Dewdrop 29, You 24, Acorn 3, Clover 4 (wading 18).

The extra comes from the speaker's own share. It pays if it would still keep its own asking price,
and also what any fallback would leave it, less its *give*. That's the most of its price that its
temper lets go, so the more it bends, the more you can get. Your ask is then your yes, though other
partners may still refuse.

If it won't pay, it puts its fallback at once, and you get no bid. If it has no fallback, your ask
counts as a no. The log lists an offer that's replaced after your ask or bid as withdrawn.

If you're offered all that's left of the reward, there's no more to ask for, so it's just yes or no.

### Sore households
Refuse an offer, and its speaker turns sore, which the price table shows. A sore speaker always puts
its fallback, and won't hear a bid. If it can't do without you, it offers you a place, but won't
haggle. It stays sore, from stretch to stretch, until it hauls on an offer of yours for more than its
asking price. Soreness changes no price. Standing aside and failed bids offend nobody.

A sore household won't haul for *scraps* on an offer of yours: less than a tenth of what the birds
have left of the reward. So 5 of 60 is scraps, and 6 isn't. This is seed 65, after `no` and `no`:

    offer clover 7 dewdrop 5
    You offer: You 48, Clover 7, Dewdrop 5 (pulling 16).
    Dewdrop is sore, and won't haul for scraps.
    Dewdrop refuses. A robin strolls up: 12 morsels gone, 48 left.

That's no gamble, whatever its temper. It's an ordinary refusal, and the household stays sore. But
it never refuses its asking price or more, even if that's less than a tenth. It answers any other
offer as usual, including a computer speaker's after your ask or bid.

## What's proved
These hold for every seed, and whatever you type. They're about the game behind the screen: reading
your line as a command, and printing what happens, are only tested.

**Offers**
- An offer is put to its crew if, and only if, it keeps these rules. The crew includes the speaker
  and meets the stretch's needs. The shares are whole morsels, go only to the crew, and add up
  exactly to the reward. Any other offer changes nothing.
- A deal moves the crumb one stretch, and pays each household just what it was promised. A refusal
  moves nothing, pays nobody and gives the birds a fifth, rounded up. Either way, the turn moves on.
- The portions, what the birds took and what's on offer add up to the rewards of the road so far.
- The log gains one entry for each offer that's put, with its stretch, speaker, crew, shares and
  fate, and is never rewritten. Its entries add up to each portion, and to what the birds took.
- An offer that's replaced after your ask or bid is logged as withdrawn, just before its replacement,
  and no other is. Withdrawing changes nothing but the log.

**Prices**
- A household is vital once for each possible crew that can cross with it, and couldn't without it.
  The prices divide what the birds have left in proportion to those counts, rounded down, so the
  reward can pay all six at once.
- A computer household never refuses an offer at or above its price. As a partner, it never hauls for
  less than its price minus its give. The odds in between are only tested.
- A deal only fails if a partner refuses.
- The price that goes into the table's "asks" column is the one that the household goes by.

**Your answers**
- You haul only after a yes to that very offer, an ask or a bid of just that share, or an offer of
  your own. One line agrees to one offer at most.
- Your own offer has just you and the households that you named, at the shares that you gave, or else
  at their prices. Unless you gave your own share too, you keep all the rest.
- Your no sinks an offer, and so does an ask that a speaker with no fallback won't pay. Nothing else
  counts as your refusal.
- If the speaker pays your ask, the new offer is put with your yes. If it doesn't, and it has a
  fallback, that's put at once.
- If the speaker takes your bid, its new offer is put. If it doesn't, or you stand aside, its first
  offer is.
- A move that fits the question and the rules is always played.
- Any other line but `quit` costs you nothing: the game, its dice and the question stay as they were.
  So it's safe to bid or ask above the reward, to ask for no more than you were offered, or to ask a
  sore speaker.

**The computer households**
- Every household has a crew on every stretch, so a computer speaker always has an offer that keeps
  the rules.
- A speaker never offers a partner more than that partner's price, except for a share that you asked
  or bid. How far below the price it goes is only tested.
- Of the crews with no partner to spare, it hires the one that leaves it most. Between equals, it
  hires the one that has earned least so far. That's the offer that's put, unless your ask or bid
  changes it, or the speaker is sore and has a fallback.
- It takes your bid if, and only if, it would keep more by hiring you in a crew with no partner to
  spare. It then hires the crew of that kind that leaves it most. Which of two equals isn't proved.
- When its first offer leaves you out, you're only denied a bid if it's sore, or would take none, not
  even 0.

**Asking and soreness**
- The prompt ends with `ask SHARE.` exactly when there's some share that you may ask for: you're
  offered a place, by a speaker who isn't sore, for less than all that's left. Putting that
  prompt on the screen is only tested.
- A speaker has a fallback if, and only if, some crew could cross with it and without you. It's
  chosen like any other offer, among the crews without you. It leaves the speaker at least its price.
- A speaker pays an ask if, and only if, it would keep at least its price, and at least what any
  fallback would leave it minus its give. The crew and the other partners' shares then stay as they
  were, and the shares still add up exactly.
- A household is sore exactly when you've refused an offer of its own, and it hasn't since hauled on
  one of yours for more than its price at the time.
- A sore speaker puts its fallback if it has one, and hears no bid and no ask. A speaker acts sore
  exactly when it's sore itself, here and in the rules above, whoever else is.
- A sore partner always refuses an offer of your own that gives it less than a tenth of what the
  birds have left, and less than its price. Nobody's soreness changes when your offer is refused.
- Apart from that, the partners answer an offer, and the dice fall, just as if nobody were sore. So a
  computer's offer is never refused as scraps.

**The end**
- Unless you leave, the game goes on until there's been a deal on every stretch, or the birds have
  eaten the whole of one stretch's reward, to the last morsel. It ends then.
- What's on offer is always the stretch's whole reward, less what the birds have eaten of it. A deal
  over one morsel moves the crumb like any other.

**The game never crashes,** and the households' bargaining always comes to a question for you, or to
the end. This assumes that memory doesn't run out, and that reading and printing don't crash.

## What's only tested
- Reading: the command line, what your line is taken to mean, and the end of the input, which is the
  only way to leave besides `quit`.
- The printed text. That includes the offer that you're shown, the prices in the prompt and in
  `crews`, the layout of the tables, the log, the fallback's crew, the lines about scraps, which bird
  is named, and which message a mistake gets.
- Which ending is announced, and who wins.
- Dealing the strengths, how much each stretch needs, and who speaks first.
- That you aren't asked for a bid when none would be taken.

Tests play whole games, and compare the counts and prices on the screen with a plain model, and the
strengths, needs and rewards with the game's. test/play.py plays the built program, and checks the
closing log, the portions and the winner against what was said in play. It also checks who is shown
as sore, and who is said to forgive you.

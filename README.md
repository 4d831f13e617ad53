# Shares of the Crumb

A coalition game for the terminal. Six tiny households haul a crumb the size of a barn over nine
stretches of mud, hills and one narrow bridge. Each stretch needs different strengths, and has its
own reward. You are head of one household: get the crumb home with the largest portion.

    stet build
    tmp/main             # a new village and road
    tmp/main --seed 7    # the same ones every time

## Playing
The households take turns to offer a crew and a division of the reward. Each asks for a share in
proportion to how often it's indispensable ("vital"). Pay less and it may refuse, and then the birds
peck away a fifth of the reward. This is how seed 7 begins:

    Reward: 60 morsels. Needs wading 13.
               wading  vital  asks  has
      You           5    13x    15    0
      Acorn         3     7x     8    0  proud, never bends
      Bramble       4    11x    12    0  grasping, hardly bends
      Clover        4    11x    12    0  easygoing, bends a lot
      Dewdrop       2     5x     5    0  anxious, often bends
      Ember         2     5x     5    0  reckless, bends a little
    Turns: You, Acorn, Bramble, Clover, Dewdrop, Ember.

    > Your turn to divide 60. Type offer NAME SHARE NAME SHARE..., or crews.
    offer bramble 12 clover 12
    You offer: You 36, Bramble 12, Clover 12 (wading 13).
    Agreed! The crumb crosses Puddle Flats. You earn 36 morsels.

| Type | To |
|-|-|
| `offer bramble 12 clover 9` | hire a crew. You haul too, and keep the rest |
| `offer b c` | hire them at their asking prices |
| `offer me 39 b 12 c 9` | give every share yourself |
| `crews` | list the crews that you could hire |
| `yes`, `no` | answer an offer |
| `bid 10` | undercut a crew that leaves you out |
| `prices`, `village`, `road`, `log` | see this stretch, all strengths, the road ahead, or the offers and portions so far |
| `help`, `quit` | read the rules, or leave |

## What's proved
- An offer is put to its crew if, and only if, its shares are whole morsels that go only to the crew
  and add up exactly to the reward, and the crew includes the speaker and meets the stretch's needs.
  Any other offer changes nothing.
- A deal moves the crumb one stretch, and pays each household just what it was promised. A refusal
  moves nothing, pays nobody and makes the reward smaller.
- A computer household never refuses an offer at or above its asking price, and a deal only fails
  if one of the crew refuses. Another household's offer can't make you haul after a no.
- Given the counts of who is indispensable, each price is in proportion to its count, rounded down,
  and the reward can pay all six at once. The counting is only tested, against a plain model.
- The portions, what the birds took and what's on offer add up to the rewards of the road so far.

## What's only tested
Reading your commands and passing them on, all that's printed (including the log), the odds below
an asking price, the computers' choice of crews, bids, and that every household has a crew on every
stretch. The computers' own offers are checked against the rules each time they're put.

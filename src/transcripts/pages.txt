SHARES OF THE CRUMB (seed 7)

A crumb the size of a barn has fallen at the edge of the village. Six households
must haul it to the pantry, and each stretch of road has a reward for its crew.
You are head of one household. Get the crumb home with the largest portion.

The households take turns to offer a crew and a division of the reward. They've
counted how often each of them is vital to a crew, and ask for shares to match.
Pay a household what it asks, and it will never refuse. Pay less, and it might:
then the birds peck away a fifth of the reward, and the next household speaks.

Type help for the commands.

(@).........................../\  1 of 9: Puddle Flats
Last night's dew has turned the lane to porridge.
Reward: 60 morsels. Needs wading 13.
           wading  vital  asks  has
  You           5    13x    15    0
  Acorn         3     7x     8    0  proud, never bends
  Bramble       4    11x    12    0  grasping, hardly bends
  Clover        4    11x    12    0  easygoing, bends a lot
  Dewdrop       2     5x     5    0  anxious, often bends
  Ember         2     5x     5    0  reckless, bends a little
Turns: You, Acorn, Bramble, Clover, Dewdrop, Ember.

> Your turn to divide 60. Type offer NAME SHARE NAME SHARE..., or crews.
On your turn
  offer acorn 12 clover 9   Hire these two. You haul too, and keep the rest.
  offer a c                 Hire them at their asking prices. Initials will do.
  offer me 39 a 12 c 9      Give every share. They must add up exactly.
  crews                     List the crews that you could hire.
On another household's turn
  yes, no                   Answer an offer. One no from the crew sinks it.
  ask 24                    If you're offered a place, ask for 24 instead. You
                            get one try, and there's no going back to yes.
  bid 10                    If you're left out, offer to haul for 10. You get one
                            try, which works if the speaker would keep more.
At any time
  prices                    This stretch's needs, and what each household asks.
  village, road             Everyone's strengths, and the stretches ahead.
  log                       Every offer so far, and the portions.
  help, quit

"Vital" counts the crews that could cross this stretch, but not if that household
dropped out. Be vital 10 times out of everyone's 50, and you ask for 10/50 of the
reward. The further an offer falls below that, the likelier a refusal.

The speaker keeps what it doesn't promise, so a turn on a rich stretch is a
prize. The turn moves on after every offer, so a well-timed no can win you that
prize, or deny the leader. But if the birds eat a whole reward, nobody wins.

What you ask for comes out of the speaker's own share. It pays if it would still
keep its own asking price, and not much less than it would keep without you. The
more its temper bends, the more it lets go. If it won't pay, it offers the job to
the crew without you, and you get no bid. If it has none, your ask counts as a no.

Refuse an offer, and its speaker turns sore. A sore household leaves you out of
its offers whenever it can, and hears no bid and no ask. It forgives you when it
hauls on an offer of yours for more than its asking price.

Until then, it always refuses an offer of yours that gives it scraps: less than
a tenth of what the birds have left of the reward. But it never refuses its
asking price, even if that's less than a tenth.
> Your turn to divide 60. Type offer NAME SHARE NAME SHARE..., or crews.
           wading  pulling  balance
  You           5        2        5
  Acorn         3        2        7
  Bramble       4        6        2
  Clover        4        4        4
  Dewdrop       2        4        6
  Ember         2        5        5
> Your turn to divide 60. Type offer NAME SHARE NAME SHARE..., or crews.
  Puddle Flats       60 morsels  wading 13
  Molehill Rise      60 morsels  pulling 13
  Oakroot Ridge      80 morsels  pulling 15 and balance 16
  Snail Mire         80 morsels  wading 10
  The Twig Bridge   120 morsels  balance 15, from at most 3 households
  Slipfoot Bank      80 morsels  wading 11 and pulling 14
  Pebble Stairs     100 morsels  pulling 12
  Wobblereed Marsh  100 morsels  wading 11 and balance 20
  Pantry Hill       120 morsels  pulling 17
> Your turn to divide 60. Type offer NAME SHARE NAME SHARE..., or crews.
At their asking prices, these crews are sure to agree:
  keep  38:  offer bramble 12 dewdrop 5 ember 5
  keep  38:  offer clover 12 dewdrop 5 ember 5
  keep  36:  offer bramble 12 clover 12
  keep  35:  offer acorn 8 bramble 12 dewdrop 5
  keep  35:  offer acorn 8 clover 12 dewdrop 5
  keep  35:  offer acorn 8 bramble 12 ember 5
  keep  35:  offer acorn 8 clover 12 ember 5
> Your turn to divide 60. Type offer NAME SHARE NAME SHARE..., or crews.
Reward: 60 morsels. Needs wading 13.
           wading  vital  asks  has
  You           5    13x    15    0
  Acorn         3     7x     8    0  proud, never bends
  Bramble       4    11x    12    0  grasping, hardly bends
  Clover        4    11x    12    0  easygoing, bends a lot
  Dewdrop       2     5x     5    0  anxious, often bends
  Ember         2     5x     5    0  reckless, bends a little
Turns: You, Acorn, Bramble, Clover, Dewdrop, Ember.
> Your turn to divide 60. Type offer NAME SHARE NAME SHARE..., or crews.
No offer has been settled yet.

            You  Acorn  Bramble  Clover  Dewdrop  Ember  Birds
  Portions    0      0        0       0        0      0      0
> Your turn to divide 60. Type offer NAME SHARE NAME SHARE..., or crews.
You offer: You 36, Bramble 12, Clover 12 (wading 13).
Agreed! The crumb crosses Puddle Flats. You earn 36 morsels.

===(@)......................../\  2 of 9: Molehill Rise
It wasn't here yesterday, and it's very steep.
Reward: 60 morsels. Needs pulling 13.
           pulling  vital  asks  has
  You            2     5x     5   36
  Acorn          2     5x     5    0  proud, never bends
  Bramble        6    15x    15   12  grasping, hardly bends
  Clover         4     9x     9   12  easygoing, bends a lot
  Dewdrop        4     9x     9    0  anxious, often bends
  Ember          5    15x    15    0  reckless, bends a little
Turns: Acorn, Bramble, Clover, Dewdrop, Ember, You.

Acorn offers: Acorn 39, You 4, Clover 5, Ember 12 (pulling 13).
Without you, Acorn would hire Clover, Dewdrop and Ember.
> Will you haul for 4? Your asking price is 5. Type yes, no or ask SHARE.
You can list your crews when it's your turn to make the offer.
> Will you haul for 4? Your asking price is 5. Type yes, no or ask SHARE.

THE LOG
Puddle Flats (needs wading 13)
  You offer: You 36, Bramble 12, Clover 12
    -> hauled

FINAL PORTIONS
                You  Acorn  Bramble  Clover  Dewdrop  Ember  Birds
  Puddle Flats   36      -       12      12        -      -      0
  Portions       36      0       12      12        0      0      0

You wander home, and leave the crumb on the road.

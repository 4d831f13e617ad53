SHARES OF THE CRUMB (seed 1)

A crumb the size of a barn has fallen at the edge of the village. Six households
must haul it to the pantry, and each stretch of road has a reward for its crew.
You are head of one household. Get the crumb home with the largest portion.

The households take turns to offer a crew and a division of the reward. They've
counted how often each of them is vital to a crew, and ask for shares to match.
Pay a household what it asks, and it will never refuse. Pay less, and it might:
then the birds peck away a fifth of the reward, and the next household speaks.

Type help for the commands.

(@).........................../\  1 of 9: Puddle Flats
Last night's dew has turned the lane to porridge.
Reward: 60 morsels. Needs wading 17.
           wading  vital  asks  has
  You           5     9x    10    0
  Acorn         5     9x    10    0  proud, never bends
  Bramble       5     9x    10    0  grasping, hardly bends
  Clover        7    17x    19    0  easygoing, bends a lot
  Dewdrop       1     3x     3    0  anxious, often bends
  Ember         4     5x     5    0  reckless, bends a little
Turns: Ember, You, Acorn, Bramble, Clover, Dewdrop.

Ember offers: Ember 39, You 8, Clover 11, Dewdrop 2 (wading 17).
Without you, Ember would hire Bramble, Clover and Dewdrop.
> Will you haul for 8? Your asking price is 10. Type yes, no or ask SHARE.
Clover refuses. A sparrow drops from the hedge: 12 morsels gone, 48 left.

Reward: 48 morsels. Needs wading 17.
           wading  vital  asks  has
  You           5     9x     8    0
  Acorn         5     9x     8    0  proud, never bends
  Bramble       5     9x     8    0  grasping, hardly bends
  Clover        7    17x    15    0  easygoing, bends a lot
  Dewdrop       1     3x     2    0  anxious, often bends
  Ember         4     5x     4    0  reckless, bends a little
Turns: You, Acorn, Bramble, Clover, Dewdrop, Ember.

> Your turn to divide 48. Type offer NAME SHARE NAME SHARE..., or crews.
You offer: You 28, Acorn 8, Bramble 8, Ember 4 (wading 19).
Agreed! The crumb crosses Puddle Flats. You earn 28 morsels.

===(@)......................../\  2 of 9: Molehill Rise
It wasn't here yesterday, and it's very steep.
Reward: 60 morsels. Needs pulling 12.
           pulling  vital  asks  has
  You            4    12x    12   28
  Acorn          3     6x     6    8  proud, never bends
  Bramble        2     6x     6    8  grasping, hardly bends
  Clover         4    12x    12    0  easygoing, bends a lot
  Dewdrop        4    12x    12    0  anxious, often bends
  Ember          4    12x    12    4  reckless, bends a little
Turns: Acorn, Bramble, Clover, Dewdrop, Ember, You.

Acorn offers: Acorn 39, Bramble 6, Clover 7, Dewdrop 8 (pulling 13).
> You're left out. Type bid SHARE to undercut the crew, or no to stand aside.
Dewdrop refuses. A robin strolls up: 12 morsels gone, 48 left.
Bramble offers: Bramble 33, Acorn 4, Clover 5, Dewdrop 6 (pulling 13).
> You're left out. Type bid SHARE to undercut the crew, or no to stand aside.
Agreed! The crumb crosses Molehill Rise. You walk behind.

======(@)...................../\  3 of 9: Oakroot Ridge
A long climb, with a drop of several inches on each side.
Reward: 80 morsels. Needs pulling 13 and balance 13.
           pulling  balance  vital  asks  has
  You            4        3     9x    12   28
  Acorn          3        4     9x    12   12  proud, never bends
  Bramble        2        5    11x    15   41  grasping, hardly bends
  Clover         4        1     9x    12    5  easygoing, bends a lot
  Dewdrop        4        7    11x    15    6  anxious, often bends
  Ember          4        4     9x    12    4  reckless, bends a little
Turns: Clover, Dewdrop, Ember, You, Acorn, Bramble.

Clover offers: Clover 41, Acorn 12, Dewdrop 15, Ember 12 (pulling 15 and balance 16).
> You're left out. Type bid SHARE to undercut the crew, or no to stand aside.
Agreed! The crumb crosses Oakroot Ridge. You walk behind.

=========(@)................../\  4 of 9: Snail Mire
The mud is chin deep, and something has buttered it.
Reward: 80 morsels. Needs wading 16.
           wading  vital  asks  has
  You           5     9x    13   28
  Acorn         5     9x    13   24  proud, never bends
  Bramble       5     9x    13   41  grasping, hardly bends
  Clover        7    19x    28   46  easygoing, bends a lot
  Dewdrop       1     1x     1   21  anxious, often bends
  Ember         4     7x    10   16  reckless, bends a little
Turns: Dewdrop, Ember, You, Acorn, Bramble, Clover.

Dewdrop offers: Dewdrop 44, You 11, Acorn 13, Bramble 12 (wading 16).
Without you, Dewdrop would hire Bramble, Clover and Ember.
> Will you haul for 11? Your asking price is 13. Type yes, no or ask SHARE.
Agreed! The crumb crosses Snail Mire. You earn 11 morsels.

============(@).............../\  5 of 9: The Twig Bridge
One twig, over a roaring trickle. It creaks.
Reward: 120 morsels. Needs balance 13, from at most 3 households.
           balance  vital  asks  has
  You            3     3x    15   39
  Acorn          4     4x    20   37  proud, never bends
  Bramble        5     5x    25   53  grasping, hardly bends
  Clover         1     1x     5   46  easygoing, bends a lot
  Dewdrop        7     7x    35   65  anxious, often bends
  Ember          4     4x    20   16  reckless, bends a little
Turns: Ember, You, Acorn, Bramble, Clover, Dewdrop.

Ember offers: Ember 85, You 12, Dewdrop 23 (balance 14).
Without you, Ember would hire Acorn and Bramble.
> Will you haul for 12? Your asking price is 15. Type yes, no or ask SHARE.
Agreed! The crumb crosses The Twig Bridge. You earn 12 morsels.

===============(@)............/\  6 of 9: Slipfoot Bank
A hill made of mud: two steps up, one slide down.
Reward: 80 morsels. Needs wading 18 and pulling 15.
           wading  pulling  vital  asks  has
  You           5        4     7x    16   51
  Acorn         5        3     7x    16   37  proud, never bends
  Bramble       5        2     3x     7   53  grasping, hardly bends
  Clover        7        4     7x    16   46  easygoing, bends a lot
  Dewdrop       1        4     5x    11   88  anxious, often bends
  Ember         4        4     5x    11  101  reckless, bends a little
Turns: You, Acorn, Bramble, Clover, Dewdrop, Ember.

> Your turn to divide 80. Type offer NAME SHARE NAME SHARE..., or crews.
You offer: You 37, Acorn 16, Clover 16, Dewdrop 11 (wading 18 and pulling 15).
Agreed! The crumb crosses Slipfoot Bank. You earn 37 morsels.

==================(@)........./\  7 of 9: Pebble Stairs
Eleven pebbles, each taller than the chapel.
Reward: 100 morsels. Needs pulling 11.
           pulling  vital  asks  has
  You            4    12x    20   88
  Acorn          3    12x    20   53  proud, never bends
  Bramble        2     0x     0   53  grasping, hardly bends
  Clover         4    12x    20   62  easygoing, bends a lot
  Dewdrop        4    12x    20   99  anxious, often bends
  Ember          4    12x    20  101  reckless, bends a little
Turns: Acorn, Bramble, Clover, Dewdrop, Ember, You.

Acorn offers: Acorn 76, Clover 11, Dewdrop 13 (pulling 11).
> You're left out. Type bid SHARE to undercut the crew, or no to stand aside.
Agreed! The crumb crosses Pebble Stairs. You walk behind.

=====================(@)....../\  8 of 9: Wobblereed Marsh
Where it isn't sinking, it's swaying.
Reward: 100 morsels. Needs wading 19 and balance 14.
           wading  balance  vital  asks  has
  You           5        3     5x    14   88
  Acorn         5        4     7x    20  129  proud, never bends
  Bramble       5        5     7x    20   53  grasping, hardly bends
  Clover        7        1     5x    14   73  easygoing, bends a lot
  Dewdrop       1        7     3x     8  112  anxious, often bends
  Ember         4        4     7x    20  101  reckless, bends a little
Turns: Bramble, Clover, Dewdrop, Ember, You, Acorn.

Bramble offers: Bramble 64, You 10, Clover 7, Dewdrop 5, Ember 14 (wading 22 and balance 20).
Without you, Bramble would hire Acorn, Clover and Ember.
> Will you haul for 10? Your asking price is 14. Type yes, no or ask SHARE.
Agreed! The crumb crosses Wobblereed Marsh. You earn 10 morsels.

========================(@).../\  9 of 9: Pantry Hill
The last climb. You can smell the kettle from here.
Reward: 120 morsels. Needs pulling 13.
           pulling  vital  asks  has
  You            4    10x    20   98
  Acorn          3    10x    20  129  proud, never bends
  Bramble        2    10x    20  117  grasping, hardly bends
  Clover         4    10x    20   80  easygoing, bends a lot
  Dewdrop        4    10x    20  117  anxious, often bends
  Ember          4    10x    20  115  reckless, bends a little
Turns: Clover, Dewdrop, Ember, You, Acorn, Bramble.

Clover offers: Clover 60, You 20, Bramble 20, Ember 20 (pulling 14).
Without you, Clover would hire Bramble, Dewdrop and Ember.
> Will you haul for 20? Your asking price is 20. Type yes, no or ask SHARE.
Agreed! The crumb crosses Pantry Hill. You earn 20 morsels.

THE LOG
Puddle Flats (needs wading 17)
  Ember offers: Ember 39, You 8, Clover 11, Dewdrop 2
    -> refused by Clover; birds took 12
  You offer: You 28, Acorn 8, Bramble 8, Ember 4
    -> hauled
Molehill Rise (needs pulling 12)
  Acorn offers: Acorn 39, Bramble 6, Clover 7, Dewdrop 8
    -> refused by Dewdrop; birds took 12
  Bramble offers: Bramble 33, Acorn 4, Clover 5, Dewdrop 6
    -> hauled
Oakroot Ridge (needs pulling 13 and balance 13)
  Clover offers: Clover 41, Acorn 12, Dewdrop 15, Ember 12
    -> hauled
Snail Mire (needs wading 16)
  Dewdrop offers: Dewdrop 44, You 11, Acorn 13, Bramble 12
    -> hauled
The Twig Bridge (needs balance 13, from at most 3 households)
  Ember offers: Ember 85, You 12, Dewdrop 23
    -> hauled
Slipfoot Bank (needs wading 18 and pulling 15)
  You offer: You 37, Acorn 16, Clover 16, Dewdrop 11
    -> hauled
Pebble Stairs (needs pulling 11)
  Acorn offers: Acorn 76, Clover 11, Dewdrop 13
    -> hauled
Wobblereed Marsh (needs wading 19 and balance 14)
  Bramble offers: Bramble 64, You 10, Clover 7, Dewdrop 5, Ember 14
    -> hauled
Pantry Hill (needs pulling 13)
  Clover offers: Clover 60, You 20, Bramble 20, Ember 20
    -> hauled

FINAL PORTIONS
                    You  Acorn  Bramble  Clover  Dewdrop  Ember  Birds
  Puddle Flats       28      8        8       -        -      4     12
  Molehill Rise       -      4       33       5        6      -     12
  Oakroot Ridge       -     12        -      41       15     12      0
  Snail Mire         11     13       12       -       44      -      0
  The Twig Bridge    12      -        -       -       23     85      0
  Slipfoot Bank      37     16        -      16       11      -      0
  Pebble Stairs       -     76        -      11       13      -      0
  Wobblereed Marsh   10      -       64       7        5     14      0
  Pantry Hill        20      -       20      60        -     20      0
  Portions          118    129      137     140      117    135     24

The crumb is home! Clover wins with 140 morsels. You come fifth, with 118.

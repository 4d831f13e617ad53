SHARES OF THE CRUMB (seed 182)

A crumb the size of a barn has fallen at the edge of the village. Six households
must haul it to the pantry, and each stretch of road has a reward for its crew.
You are head of one household. Get the crumb home with the largest portion.

The households take turns to offer a crew and a division of the reward. They've
counted how often each of them is vital to a crew, and ask for shares to match.
Pay a household what it asks, and it will never refuse. Pay less, and it might:
then the birds peck away a fifth of the reward, and the next household speaks.

Type help for the commands.

(@).........................../\  1 of 9: Puddle Flats
Last night's dew has turned the lane to porridge.
Reward: 60 morsels. Needs wading 15.
           wading  vital  asks  has
  You           1     1x     1    0
  Acorn         4    11x    13    0  proud, never bends
  Bramble       1     1x     1    0  grasping, hardly bends
  Clover        7    13x    16    0  easygoing, bends a lot
  Dewdrop       5    11x    13    0  anxious, often bends
  Ember         5    11x    13    0  reckless, bends a little
Turns: You, Acorn, Bramble, Clover, Dewdrop, Ember.

> Your turn to divide 60. Type offer NAME SHARE NAME SHARE..., or crews.
You offer: You 21, Acorn 13, Dewdrop 13, Ember 13 (wading 15).
Agreed! The crumb crosses Puddle Flats. You earn 21 morsels.

===(@)......................../\  2 of 9: Molehill Rise
It wasn't here yesterday, and it's very steep.
Reward: 60 morsels. Needs pulling 14.
           pulling  vital  asks  has
  You            4     9x    10   21
  Acorn          3     7x     8   13  proud, never bends
  Bramble        5    13x    15    0  grasping, hardly bends
  Clover         2     5x     6    0  easygoing, bends a lot
  Dewdrop        3     7x     8   13  anxious, often bends
  Ember          4     9x    10   13  reckless, bends a little
Turns: Acorn, Bramble, Clover, Dewdrop, Ember, You.

Acorn offers: Acorn 38, You 8, Dewdrop 6, Ember 8 (pulling 14).
Without you, Acorn would hire Bramble, Clover and Ember.
> Will you haul for 8? Your asking price is 10. Type yes, no or ask SHARE.
Dewdrop refuses. Two finches land like thunder: 12 morsels gone, 48 left.
Bramble offers: Bramble 35, Clover 3, Dewdrop 4, Ember 6 (pulling 14).
> You're left out. Type bid SHARE to undercut the crew, or no to stand aside.
Agreed! The crumb crosses Molehill Rise. You walk behind.

======(@)...................../\  3 of 9: Oakroot Ridge
A long climb, with a drop of several inches on each side.
Reward: 80 morsels. Needs pulling 12 and balance 16.
           pulling  balance  vital  asks  has
  You            4        7    14x    19   21
  Acorn          3        5     8x    11   13  proud, never bends
  Bramble        5        6    14x    19   35  grasping, hardly bends
  Clover         2        3     6x     8    3  easygoing, bends a lot
  Dewdrop        3        4     8x    11   17  anxious, often bends
  Ember          4        3     8x    11   19  reckless, bends a little
Turns: Clover, Dewdrop, Ember, You, Acorn, Bramble.

Clover offers: Clover 39, You 19, Acorn 11, Dewdrop 11 (pulling 12 and balance 19).
Without you, Clover would hire Acorn, Bramble and Dewdrop.
> Will you haul for 19? Your asking price is 19. Type yes, no or ask SHARE.
Agreed! The crumb crosses Oakroot Ridge. You earn 19 morsels.

=========(@)................../\  4 of 9: Snail Mire
The mud is chin deep, and something has buttered it.
Reward: 80 morsels. Needs wading 15.
           wading  vital  asks  has
  You           1     1x     1   40
  Acorn         4    11x    18   24  proud, never bends
  Bramble       1     1x     1   35  grasping, hardly bends
  Clover        7    13x    21   42  easygoing, bends a lot
  Dewdrop       5    11x    18   28  anxious, often bends
  Ember         5    11x    18   19  reckless, bends a little
Turns: Dewdrop, Ember, You, Acorn, Bramble, Clover.

Dewdrop offers: Dewdrop 51, Clover 14, Ember 15 (wading 17).
Dewdrop has no use for you here, at any price.
Ember refuses. A wren darts in: 16 morsels gone, 64 left.
Ember offers: Ember 44, Clover 10, Dewdrop 10 (wading 17).
Ember has no use for you here, at any price.
Agreed! The crumb crosses Snail Mire. You walk behind.

============(@).............../\  5 of 9: The Twig Bridge
One twig, over a roaring trickle. It creaks.
Reward: 120 morsels. Needs balance 16, from at most 3 households.
           balance  vital  asks  has
  You            7     5x    40   40
  Acorn          5     2x    16   24  proud, never bends
  Bramble        6     4x    32   35  grasping, hardly bends
  Clover         3     1x     8   52  easygoing, bends a lot
  Dewdrop        4     2x    16   38  anxious, often bends
  Ember          3     1x     8   63  reckless, bends a little
Turns: You, Acorn, Bramble, Clover, Dewdrop, Ember.

> Your turn to divide 120. Type offer NAME SHARE NAME SHARE..., or crews.
Your crew of 4 has balance 21.
This stretch needs balance 16, from at most 3 households.
> Your turn to divide 120. Type offer NAME SHARE NAME SHARE..., or crews.
At their asking prices, these crews are sure to agree:
  keep  88:  offer acorn 16 dewdrop 16
  keep  80:  offer bramble 32 clover 8
  keep  80:  offer bramble 32 ember 8
  keep  72:  offer acorn 16 bramble 32
  keep  72:  offer bramble 32 dewdrop 16
> Your turn to divide 120. Type offer NAME SHARE NAME SHARE..., or crews.
You offer: You 88, Acorn 16, Dewdrop 16 (balance 16).
Agreed! The crumb crosses The Twig Bridge. You earn 88 morsels.

===============(@)............/\  6 of 9: Slipfoot Bank
A hill made of mud: two steps up, one slide down.
Reward: 80 morsels. Needs wading 15 and pulling 14.
           wading  pulling  vital  asks  has
  You           1        4     3x     6  128
  Acorn         4        3     7x    14   40  proud, never bends
  Bramble       1        5     7x    14   35  grasping, hardly bends
  Clover        7        2     5x    10   52  easygoing, bends a lot
  Dewdrop       5        3     7x    14   54  anxious, often bends
  Ember         5        4     9x    18   63  reckless, bends a little
Turns: Acorn, Bramble, Clover, Dewdrop, Ember, You.

Acorn offers: Acorn 51, You 5, Dewdrop 10, Ember 14 (wading 15 and pulling 14).
Without you, Acorn would hire Bramble, Clover and Ember.
> Will you haul for 5? Your asking price is 6. Type yes, no or ask SHARE.

THE LOG
Puddle Flats (needs wading 15)
  You offer: You 21, Acorn 13, Dewdrop 13, Ember 13
    -> hauled
Molehill Rise (needs pulling 14)
  Acorn offers: Acorn 38, You 8, Dewdrop 6, Ember 8
    -> refused by Dewdrop; birds took 12
  Bramble offers: Bramble 35, Clover 3, Dewdrop 4, Ember 6
    -> hauled
Oakroot Ridge (needs pulling 12 and balance 16)
  Clover offers: Clover 39, You 19, Acorn 11, Dewdrop 11
    -> hauled
Snail Mire (needs wading 15)
  Dewdrop offers: Dewdrop 51, Clover 14, Ember 15
    -> refused by Ember; birds took 16
  Ember offers: Ember 44, Clover 10, Dewdrop 10
    -> hauled
The Twig Bridge (needs balance 16, from at most 3 households)
  You offer: You 88, Acorn 16, Dewdrop 16
    -> hauled

FINAL PORTIONS
                   You  Acorn  Bramble  Clover  Dewdrop  Ember  Birds
  Puddle Flats      21     13        -       -       13     13      0
  Molehill Rise      -      -       35       3        4      6     12
  Oakroot Ridge     19     11        -      39       11      -      0
  Snail Mire         -      -        -      10       10     44     16
  The Twig Bridge   88     16        -       -       16      -      0
  Portions         128     40       35      52       54     63     28

You wander home, and leave the crumb on the road.

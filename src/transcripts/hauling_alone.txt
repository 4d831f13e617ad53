SHARES OF THE CRUMB (seed 299724)

A crumb the size of a barn has fallen at the edge of the village. Six households
must haul it to the pantry, and each stretch of road has a reward for its crew.
You are head of one household. Get the crumb home with the largest portion.

The households take turns to offer a crew and a division of the reward. They've
counted how often each of them is vital to a crew, and ask for shares to match.
Pay a household what it asks, and it will never refuse. Pay less, and it might:
then the birds peck away a fifth of the reward, and the next household speaks.

Type help for the commands.

(@).........................../\  1 of 9: Puddle Flats
Last night's dew has turned the lane to porridge.
Reward: 60 morsels. Needs wading 7.
           wading  vital  asks  has
  You           7    31x    51    0
  Acorn         1     1x     1    0  proud, never bends
  Bramble       2     1x     1    0  grasping, hardly bends
  Clover        1     1x     1    0  easygoing, bends a lot
  Dewdrop       1     1x     1    0  anxious, often bends
  Ember         2     1x     1    0  reckless, bends a little
Turns: You, Acorn, Bramble, Clover, Dewdrop, Ember.

> Your turn to divide 60. Type offer NAME SHARE NAME SHARE..., or crews.
At their asking prices, these crews are sure to agree:
  keep  60:  offer
> Your turn to divide 60. Type offer NAME SHARE NAME SHARE..., or crews.
You offer: You 60 (wading 7).
Agreed! The crumb crosses Puddle Flats. You earn 60 morsels.

===(@)......................../\  2 of 9: Molehill Rise
It wasn't here yesterday, and it's very steep.
Reward: 60 morsels. Needs pulling 18.
           pulling  vital  asks  has
  You            1     0x     0   60
  Acorn          5     8x    12    0  proud, never bends
  Bramble        5     8x    12    0  grasping, hardly bends
  Clover         5     8x    12    0  easygoing, bends a lot
  Dewdrop        5     8x    12    0  anxious, often bends
  Ember          6     8x    12    0  reckless, bends a little
Turns: Acorn, Bramble, Clover, Dewdrop, Ember, You.

Acorn offers: Acorn 36, Clover 7, Dewdrop 8, Ember 9 (pulling 21).
Acorn has no use for you here, at any price.
Agreed! The crumb crosses Molehill Rise. You walk behind.

======(@)...................../\  3 of 9: Oakroot Ridge
A long climb, with a drop of several inches on each side.
Reward: 80 morsels. Needs pulling 17 and balance 20.
           pulling  balance  vital  asks  has
  You            1        4     3x     5   60
  Acorn          5        6     9x    15   36  proud, never bends
  Bramble        5        5     5x     8    0  grasping, hardly bends
  Clover         5        6     9x    15    7  easygoing, bends a lot
  Dewdrop        5        6     9x    15    8  anxious, often bends
  Ember          6        4    11x    19    9  reckless, bends a little
Turns: Bramble, Clover, Dewdrop, Ember, You, Acorn.

Bramble offers: Bramble 49, Clover 8, Dewdrop 9, Ember 14 (pulling 21 and balance 21).
Bramble has no use for you here, at any price.
Ember refuses. A robin strolls up: 16 morsels gone, 64 left.
Clover offers: Clover 34, Acorn 12, Bramble 6, Dewdrop 12 (pulling 20 and balance 23).
> You're left out. Type bid SHARE to undercut the crew, or no to stand aside.

THE LOG
Puddle Flats (needs wading 7)
  You offer: You 60
    -> hauled
Molehill Rise (needs pulling 18)
  Acorn offers: Acorn 36, Clover 7, Dewdrop 8, Ember 9
    -> hauled
Oakroot Ridge (needs pulling 17 and balance 20)
  Bramble offers: Bramble 49, Clover 8, Dewdrop 9, Ember 14
    -> refused by Ember; birds took 16

FINAL PORTIONS
                 You  Acorn  Bramble  Clover  Dewdrop  Ember  Birds
  Puddle Flats    60      -        -       -        -      -      0
  Molehill Rise    -     36        -       7        8      9      0
  Oakroot Ridge    -      -        -       -        -      -     16
  Portions        60     36        0       7        8      9     16

You wander home, and leave the crumb on the road.

SHARES OF THE CRUMB (seed 216)

A crumb the size of a barn has fallen at the edge of the village. Six households
must haul it to the pantry, and each stretch of road has a reward for its crew.
You are head of one household. Get the crumb home with the largest portion.

The households take turns to offer a crew and a division of the reward. They've
counted how often each of them is vital to a crew, and ask for shares to match.
Pay a household what it asks, and it will never refuse. Pay less, and it might:
then the birds peck away a fifth of the reward, and the next household speaks.

Type help for the commands.

(@).........................../\  1 of 9: Puddle Flats
Last night's dew has turned the lane to porridge.
Reward: 60 morsels. Needs wading 17.
           wading  vital  asks  has
  You           1     3x     3    0
  Acorn         3     3x     3    0  proud, never bends
  Bramble       4     9x    11    0  grasping, hardly bends
  Clover        6    11x    13    0  easygoing, bends a lot
  Dewdrop       6    11x    13    0  anxious, often bends
  Ember         6    11x    13    0  reckless, bends a little
Turns: Dewdrop, Ember, You, Acorn, Bramble, Clover.

Dewdrop offers: Dewdrop 40, Clover 9, Ember 11 (wading 18).
> You're left out. Type bid SHARE to undercut the crew, or no to stand aside.
Nobody has offered you anything.
> You're left out. Type bid SHARE to undercut the crew, or no to stand aside.
It's Dewdrop's turn to make the offer.
> You're left out. Type bid SHARE to undercut the crew, or no to stand aside.
A share is a whole number of morsels, from 0 up to the reward.
> You're left out. Type bid SHARE to undercut the crew, or no to stand aside.
Dewdrop would gain nothing by that, and the offer stands.
Ember refuses. A sparrow drops from the hedge: 12 morsels gone, 48 left.
Ember offers: Ember 33, Clover 7, Dewdrop 8 (wading 18).
Ember has no use for you here, at any price.
Clover refuses. Two finches land like thunder: 10 morsels gone, 38 left.

Reward: 38 morsels. Needs wading 17.
           wading  vital  asks  has
  You           1     3x     2    0
  Acorn         3     3x     2    0  proud, never bends
  Bramble       4     9x     7    0  grasping, hardly bends
  Clover        6    11x     8    0  easygoing, bends a lot
  Dewdrop       6    11x     8    0  anxious, often bends
  Ember         6    11x     8    0  reckless, bends a little
Turns: You, Acorn, Bramble, Clover, Dewdrop, Ember.

> Your turn to divide 38. Type offer NAME SHARE NAME SHARE..., or crews.
  Puddle Flats       38 morsels  wading 17
  Molehill Rise      60 morsels  pulling 18
  Oakroot Ridge      80 morsels  pulling 16 and balance 11
  Snail Mire         80 morsels  wading 19
  The Twig Bridge   120 morsels  balance 12, from at most 3 households
  Slipfoot Bank      80 morsels  wading 18 and pulling 18
  Pebble Stairs     100 morsels  pulling 15
  Wobblereed Marsh  100 morsels  wading 15 and balance 14
  Pantry Hill       120 morsels  pulling 16
> Your turn to divide 38. Type offer NAME SHARE NAME SHARE..., or crews.

THE LOG
Puddle Flats (needs wading 17)
  Dewdrop offers: Dewdrop 40, Clover 9, Ember 11
    -> refused by Ember; birds took 12
  Ember offers: Ember 33, Clover 7, Dewdrop 8
    -> refused by Clover; birds took 10

FINAL PORTIONS
                You  Acorn  Bramble  Clover  Dewdrop  Ember  Birds
  Puddle Flats    -      -        -       -        -      -     22
  Portions        0      0        0       0        0      0     22

You wander home, and leave the crumb on the road.

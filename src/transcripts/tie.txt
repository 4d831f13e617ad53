SHARES OF THE CRUMB (seed 328)

A crumb the size of a barn has fallen at the edge of the village. Six households
must haul it to the pantry, and each stretch of road has a reward for its crew.
You are head of one household. Get the crumb home with the largest portion.

The households take turns to offer a crew and a division of the reward. They've
counted how often each of them is vital to a crew, and ask for shares to match.
Pay a household what it asks, and it will never refuse. Pay less, and it might:
then the birds peck away a fifth of the reward, and the next household speaks.

Type help for the commands.

(@).........................../\  1 of 9: Puddle Flats
Last night's dew has turned the lane to porridge.
Reward: 60 morsels. Needs wading 11.
           wading  vital  asks  has
  You           2     6x     6    0
  Acorn         2     6x     6    0  proud, never bends
  Bramble       3    10x    10    0  grasping, hardly bends
  Clover        4    10x    10    0  easygoing, bends a lot
  Dewdrop       6    18x    18    0  anxious, often bends
  Ember         4    10x    10    0  reckless, bends a little
Turns: Dewdrop, Ember, You, Acorn, Bramble, Clover.

Dewdrop offers: Dewdrop 48, You 5, Clover 7 (wading 12).
Without you, Dewdrop would hire Acorn and Clover.
> Will you haul for 5? Your asking price is 6. Type yes, no or ask SHARE.
Agreed! The crumb crosses Puddle Flats. You earn 5 morsels.

===(@)......................../\  2 of 9: Molehill Rise
It wasn't here yesterday, and it's very steep.
Reward: 60 morsels. Needs pulling 15.
           pulling  vital  asks  has
  You            5    11x    11    5
  Acorn          3     5x     5    0  proud, never bends
  Bramble        4     9x     9    0  grasping, hardly bends
  Clover         6    15x    16    7  easygoing, bends a lot
  Dewdrop        5    11x    11   48  anxious, often bends
  Ember          2     5x     5    0  reckless, bends a little
Turns: Ember, You, Acorn, Bramble, Clover, Dewdrop.

Ember offers: Ember 38, Acorn 5, Bramble 8, Clover 9 (pulling 15).
> You're left out. Type bid SHARE to undercut the crew, or no to stand aside.
Agreed! The crumb crosses Molehill Rise. You walk behind.

======(@)...................../\  3 of 9: Oakroot Ridge
A long climb, with a drop of several inches on each side.
Reward: 80 morsels. Needs pulling 17 and balance 14.
           pulling  balance  vital  asks  has
  You            5        5     8x    14    5
  Acorn          3        7     6x    10    5  proud, never bends
  Bramble        4        5     8x    14    8  grasping, hardly bends
  Clover         6        2    10x    18   16  easygoing, bends a lot
  Dewdrop        5        1     8x    14   48  anxious, often bends
  Ember          2        6     4x     7   38  reckless, bends a little
Turns: You, Acorn, Bramble, Clover, Dewdrop, Ember.

> Your turn to divide 80. Type offer NAME SHARE NAME SHARE..., or crews.
You offer: You 42, Acorn 10, Bramble 14, Dewdrop 14 (pulling 17 and balance 18).
Agreed! The crumb crosses Oakroot Ridge. You earn 42 morsels.

=========(@)................../\  4 of 9: Snail Mire
The mud is chin deep, and something has buttered it.
Reward: 80 morsels. Needs wading 14.
           wading  vital  asks  has
  You           2     5x     8   47
  Acorn         2     5x     8   15  proud, never bends
  Bramble       3     5x     8   22  grasping, hardly bends
  Clover        4     9x    15   16  easygoing, bends a lot
  Dewdrop       6    15x    25   62  anxious, often bends
  Ember         4     9x    15   38  reckless, bends a little
Turns: Acorn, Bramble, Clover, Dewdrop, Ember, You.

Acorn offers: Acorn 48, You 6, Clover 9, Dewdrop 17 (wading 14).
Without you, Acorn would hire Bramble, Clover and Dewdrop.
> Will you haul for 6? Your asking price is 8. Type yes, no or ask SHARE.
Agreed! The crumb crosses Snail Mire. You earn 6 morsels.

============(@).............../\  5 of 9: The Twig Bridge
One twig, over a roaring trickle. It creaks.
Reward: 120 morsels. Needs balance 14, from at most 3 households.
           balance  vital  asks  has
  You            5     4x    20   53
  Acorn          7     7x    35   63  proud, never bends
  Bramble        5     4x    20   22  grasping, hardly bends
  Clover         2     3x    15   25  easygoing, bends a lot
  Dewdrop        1     1x     5   79  anxious, often bends
  Ember          6     5x    25   38  reckless, bends a little
Turns: Bramble, Clover, Dewdrop, Ember, You, Acorn.

Bramble offers: Bramble 88, You 14, Ember 18 (balance 16).
Without you, Bramble would hire Acorn and Clover.
> Will you haul for 14? Your asking price is 20. Type yes, no or ask SHARE.
Agreed! The crumb crosses The Twig Bridge. You earn 14 morsels.

===============(@)............/\  6 of 9: Slipfoot Bank
A hill made of mud: two steps up, one slide down.
Reward: 80 morsels. Needs wading 14 and pulling 17.
           wading  pulling  vital  asks  has
  You           2        5     6x    12   67
  Acorn         2        3     4x     8   63  proud, never bends
  Bramble       3        4     6x    12  110  grasping, hardly bends
  Clover        4        6    10x    20   25  easygoing, bends a lot
  Dewdrop       6        5    10x    20   79  anxious, often bends
  Ember         4        2     4x     8   56  reckless, bends a little
Turns: Clover, Dewdrop, Ember, You, Acorn, Bramble.

Clover offers: Clover 40, You 12, Dewdrop 20, Ember 8 (wading 16 and pulling 18).
Without you, Clover would hire Bramble, Dewdrop and Ember.
> Will you haul for 12? Your asking price is 12. Type yes, no or ask SHARE.
Agreed! The crumb crosses Slipfoot Bank. You earn 12 morsels.

==================(@)........./\  7 of 9: Pebble Stairs
Eleven pebbles, each taller than the chapel.
Reward: 100 morsels. Needs pulling 14.
           pulling  vital  asks  has
  You            5    12x    20   79
  Acorn          3     8x    13   63  proud, never bends
  Bramble        4    10x    16  110  grasping, hardly bends
  Clover         6    14x    23   65  easygoing, bends a lot
  Dewdrop        5    12x    20   99  anxious, often bends
  Ember          2     4x     6   64  reckless, bends a little
Turns: Dewdrop, Ember, You, Acorn, Bramble, Clover.

Dewdrop offers: Dewdrop 72, Acorn 13, Clover 15 (pulling 14).
> You're left out. Type bid SHARE to undercut the crew, or no to stand aside.
Agreed! The crumb crosses Pebble Stairs. You walk behind.

=====================(@)....../\  8 of 9: Wobblereed Marsh
Where it isn't sinking, it's swaying.
Reward: 100 morsels. Needs wading 12 and balance 18.
           wading  balance  vital  asks  has
  You           2        5     7x    16   79
  Acorn         2        7     9x    21   76  proud, never bends
  Bramble       3        5     7x    16  110  grasping, hardly bends
  Clover        4        2     5x    11   80  easygoing, bends a lot
  Dewdrop       6        1     5x    11  171  anxious, often bends
  Ember         4        6     9x    21   64  reckless, bends a little
Turns: Ember, You, Acorn, Bramble, Clover, Dewdrop.

Ember offers: Ember 67, You 12, Bramble 14, Clover 7 (wading 13 and balance 18).
Without you, Ember would hire Acorn, Bramble and Clover.
> Will you haul for 12? Your asking price is 16. Type yes, no or ask SHARE.
Agreed! The crumb crosses Wobblereed Marsh. You earn 12 morsels.

========================(@).../\  9 of 9: Pantry Hill
The last climb. You can smell the kettle from here.
Reward: 120 morsels. Needs pulling 13.
           pulling  vital  asks  has
  You            5    12x    24   91
  Acorn          3     8x    16   76  proud, never bends
  Bramble        4     8x    16  124  grasping, hardly bends
  Clover         6    16x    32   87  easygoing, bends a lot
  Dewdrop        5    12x    24  171  anxious, often bends
  Ember          2     4x     8  131  reckless, bends a little
Turns: You, Acorn, Bramble, Clover, Dewdrop, Ember.

> Your turn to divide 120. Type offer NAME SHARE NAME SHARE..., or crews.
You offer: You 80, Clover 32, Ember 8 (pulling 13).
Agreed! The crumb crosses Pantry Hill. You earn 80 morsels.

THE LOG
Puddle Flats (needs wading 11)
  Dewdrop offers: Dewdrop 48, You 5, Clover 7
    -> hauled
Molehill Rise (needs pulling 15)
  Ember offers: Ember 38, Acorn 5, Bramble 8, Clover 9
    -> hauled
Oakroot Ridge (needs pulling 17 and balance 14)
  You offer: You 42, Acorn 10, Bramble 14, Dewdrop 14
    -> hauled
Snail Mire (needs wading 14)
  Acorn offers: Acorn 48, You 6, Clover 9, Dewdrop 17
    -> hauled
The Twig Bridge (needs balance 14, from at most 3 households)
  Bramble offers: Bramble 88, You 14, Ember 18
    -> hauled
Slipfoot Bank (needs wading 14 and pulling 17)
  Clover offers: Clover 40, You 12, Dewdrop 20, Ember 8
    -> hauled
Pebble Stairs (needs pulling 14)
  Dewdrop offers: Dewdrop 72, Acorn 13, Clover 15
    -> hauled
Wobblereed Marsh (needs wading 12 and balance 18)
  Ember offers: Ember 67, You 12, Bramble 14, Clover 7
    -> hauled
Pantry Hill (needs pulling 13)
  You offer: You 80, Clover 32, Ember 8
    -> hauled

FINAL PORTIONS
                    You  Acorn  Bramble  Clover  Dewdrop  Ember  Birds
  Puddle Flats        5      -        -       7       48      -      0
  Molehill Rise       -      5        8       9        -     38      0
  Oakroot Ridge      42     10       14       -       14      -      0
  Snail Mire          6     48        -       9       17      -      0
  The Twig Bridge    14      -       88       -        -     18      0
  Slipfoot Bank      12      -        -      40       20      8      0
  Pebble Stairs       -     13        -      15       72      -      0
  Wobblereed Marsh   12      -       14       7        -     67      0
  Pantry Hill        80      -        -      32        -      8      0
  Portions          171     76      124     119      171    139      0

The crumb is home! Dewdrop and you win with 171 morsels. There will be songs.

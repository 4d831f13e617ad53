SHARES OF THE CRUMB (seed 27)

A crumb the size of a barn has fallen at the edge of the village. Six households
must haul it to the pantry, and each stretch of road has a reward for its crew.
You are head of one household. Get the crumb home with the largest portion.

The households take turns to offer a crew and a division of the reward. They've
counted how often each of them is vital to a crew, and ask for shares to match.
Pay a household what it asks, and it will never refuse. Pay less, and it might:
then the birds peck away a fifth of the reward, and the next household speaks.

Type help for the commands.

(@).........................../\  1 of 9: Puddle Flats
Last night's dew has turned the lane to porridge.
Reward: 60 morsels. Needs wading 14.
           wading  vital  asks  has
  You           3     7x     9    0
  Acorn         4     9x    12    0  proud, never bends
  Bramble       6    13x    17    0  grasping, hardly bends
  Clover        2     3x     4    0  easygoing, bends a lot
  Dewdrop       4     9x    12    0  anxious, often bends
  Ember         1     3x     4    0  reckless, bends a little
Turns: You, Acorn, Bramble, Clover, Dewdrop, Ember.

> Your turn to divide 60. Type offer NAME SHARE NAME SHARE..., or crews.
You offer: You 28, Acorn 12, Clover 4, Dewdrop 12, Ember 4 (wading 14).
Agreed! The crumb crosses Puddle Flats. You earn 28 morsels.

===(@)......................../\  2 of 9: Molehill Rise
It wasn't here yesterday, and it's very steep.
Reward: 60 morsels. Needs pulling 15.
           pulling  vital  asks  has
  You            6    13x    14   28
  Acorn          6    13x    14   12  proud, never bends
  Bramble        2     3x     3    0  grasping, hardly bends
  Clover         4     9x    10    4  easygoing, bends a lot
  Dewdrop        1     3x     3   12  anxious, often bends
  Ember          6    13x    14    4  reckless, bends a little
Turns: Acorn, Bramble, Clover, Dewdrop, Ember, You.

Acorn offers: Acorn 44, Bramble 3, Dewdrop 2, Ember 11 (pulling 15).
> You're left out. Type bid SHARE to undercut the crew, or no to stand aside.
Agreed! The crumb crosses Molehill Rise. You walk behind.

======(@)...................../\  3 of 9: Oakroot Ridge
A long climb, with a drop of several inches on each side.
Reward: 80 morsels. Needs pulling 14 and balance 18.
           pulling  balance  vital  asks  has
  You            6        3     7x    13   28
  Acorn          6        2     5x     9   56  proud, never bends
  Bramble        2        4     5x     9    3  grasping, hardly bends
  Clover         4        6     7x    13    4  easygoing, bends a lot
  Dewdrop        1        7     9x    17   14  anxious, often bends
  Ember          6        5     9x    17   15  reckless, bends a little
Turns: Bramble, Clover, Dewdrop, Ember, You, Acorn.

Bramble offers: Bramble 50, You 10, Clover 7, Ember 13 (pulling 18 and balance 18).
Without you, Bramble would hire Acorn, Dewdrop and Ember.
> Will you haul for 10? Your asking price is 13. Type yes, no or ask SHARE.
Agreed! The crumb crosses Oakroot Ridge. You earn 10 morsels.

=========(@)................../\  4 of 9: Snail Mire
The mud is chin deep, and something has buttered it.
Reward: 80 morsels. Needs wading 12.
           wading  vital  asks  has
  You           3     8x    11   38
  Acorn         4    10x    14   56  proud, never bends
  Bramble       6    18x    26   53  grasping, hardly bends
  Clover        2     6x     8   11  easygoing, bends a lot
  Dewdrop       4    10x    14   14  anxious, often bends
  Ember         1     2x     2   28  reckless, bends a little
Turns: Clover, Dewdrop, Ember, You, Acorn, Bramble.

Clover offers: Clover 41, You 11, Acorn 14, Dewdrop 14 (wading 13).
Without you, Clover would hire Bramble and Dewdrop.
> Will you haul for 11? Your asking price is 11. Type yes, no or ask SHARE.
Agreed! The crumb crosses Snail Mire. You earn 11 morsels.

============(@).............../\  5 of 9: The Twig Bridge
One twig, over a roaring trickle. It creaks.
Reward: 120 morsels. Needs balance 15, from at most 3 households.
           balance  vital  asks  has
  You            3     2x    11   49
  Acorn          2     1x     5   70  proud, never bends
  Bramble        4     3x    17   53  grasping, hardly bends
  Clover         6     5x    28   52  easygoing, bends a lot
  Dewdrop        7     6x    34   28  anxious, often bends
  Ember          5     4x    22   28  reckless, bends a little
Turns: Dewdrop, Ember, You, Acorn, Bramble, Clover.

Dewdrop offers: Dewdrop 97, Acorn 5, Clover 18 (balance 15).
> You're left out. Type bid SHARE to undercut the crew, or no to stand aside.
Agreed! The crumb crosses The Twig Bridge. You walk behind.

===============(@)............/\  6 of 9: Slipfoot Bank
A hill made of mud: two steps up, one slide down.
Reward: 80 morsels. Needs wading 14 and pulling 17.
           wading  pulling  vital  asks  has
  You           3        6     7x    16   49
  Acorn         4        6     7x    16   75  proud, never bends
  Bramble       6        2     7x    16   53  grasping, hardly bends
  Clover        2        4     5x    11   70  easygoing, bends a lot
  Dewdrop       4        1     3x     7  125  anxious, often bends
  Ember         1        6     5x    11   28  reckless, bends a little
Turns: Ember, You, Acorn, Bramble, Clover, Dewdrop.

Ember offers: Ember 42, You 12, Bramble 14, Clover 7, Dewdrop 5 (wading 16 and pulling 19).
Without you, Ember would hire Acorn, Bramble, Clover and Dewdrop.
> Will you haul for 12? Your asking price is 16. Type yes, no or ask SHARE.
Agreed! The crumb crosses Slipfoot Bank. You earn 12 morsels.

==================(@)........./\  7 of 9: Pebble Stairs
Eleven pebbles, each taller than the chapel.
Reward: 100 morsels. Needs pulling 15.
           pulling  vital  asks  has
  You            6    13x    24   61
  Acorn          6    13x    24   75  proud, never bends
  Bramble        2     3x     5   67  grasping, hardly bends
  Clover         4     9x    16   77  easygoing, bends a lot
  Dewdrop        1     3x     5  130  anxious, often bends
  Ember          6    13x    24   70  reckless, bends a little
Turns: You, Acorn, Bramble, Clover, Dewdrop, Ember.

> Your turn to divide 100. Type offer NAME SHARE NAME SHARE..., or crews.
You offer: You 66, Bramble 5, Dewdrop 5, Ember 24 (pulling 15).
Agreed! The crumb crosses Pebble Stairs. You earn 66 morsels.

=====================(@)....../\  8 of 9: Wobblereed Marsh
Where it isn't sinking, it's swaying.
Reward: 100 morsels. Needs wading 12 and balance 16.
           wading  balance  vital  asks  has
  You           3        3     6x    12  127
  Acorn         4        2     6x    12   75  proud, never bends
  Bramble       6        4    12x    24   72  grasping, hardly bends
  Clover        2        6     8x    16   77  easygoing, bends a lot
  Dewdrop       4        7    12x    24  135  anxious, often bends
  Ember         1        5     6x    12   94  reckless, bends a little
Turns: Acorn, Bramble, Clover, Dewdrop, Ember, You.

Acorn offers: Acorn 66, You 9, Clover 9, Dewdrop 16 (wading 13 and balance 18).
Without you, Acorn would hire Bramble, Clover and Ember.
> Will you haul for 9? Your asking price is 12. Type yes, no or ask SHARE.
Agreed! The crumb crosses Wobblereed Marsh. You earn 9 morsels.

========================(@).../\  9 of 9: Pantry Hill
The last climb. You can smell the kettle from here.
Reward: 120 morsels. Needs pulling 17.
           pulling  vital  asks  has
  You            6    11x    27  136
  Acorn          6    11x    27  141  proud, never bends
  Bramble        2     3x     7   72  grasping, hardly bends
  Clover         4     9x    22   86  easygoing, bends a lot
  Dewdrop        1     3x     7  151  anxious, often bends
  Ember          6    11x    27   94  reckless, bends a little
Turns: Bramble, Clover, Dewdrop, Ember, You, Acorn.

Bramble offers: Bramble 69, You 20, Clover 11, Ember 20 (pulling 18).
Without you, Bramble would hire Acorn, Clover and Ember.
> Will you haul for 20? Your asking price is 27. Type yes, no or ask SHARE.
Agreed! The crumb crosses Pantry Hill. You earn 20 morsels.

THE LOG
Puddle Flats (needs wading 14)
  You offer: You 28, Acorn 12, Clover 4, Dewdrop 12, Ember 4
    -> hauled
Molehill Rise (needs pulling 15)
  Acorn offers: Acorn 44, Bramble 3, Dewdrop 2, Ember 11
    -> hauled
Oakroot Ridge (needs pulling 14 and balance 18)
  Bramble offers: Bramble 50, You 10, Clover 7, Ember 13
    -> hauled
Snail Mire (needs wading 12)
  Clover offers: Clover 41, You 11, Acorn 14, Dewdrop 14
    -> hauled
The Twig Bridge (needs balance 15, from at most 3 households)
  Dewdrop offers: Dewdrop 97, Acorn 5, Clover 18
    -> hauled
Slipfoot Bank (needs wading 14 and pulling 17)
  Ember offers: Ember 42, You 12, Bramble 14, Clover 7, Dewdrop 5
    -> hauled
Pebble Stairs (needs pulling 15)
  You offer: You 66, Bramble 5, Dewdrop 5, Ember 24
    -> hauled
Wobblereed Marsh (needs wading 12 and balance 16)
  Acorn offers: Acorn 66, You 9, Clover 9, Dewdrop 16
    -> hauled
Pantry Hill (needs pulling 17)
  Bramble offers: Bramble 69, You 20, Clover 11, Ember 20
    -> hauled

FINAL PORTIONS
                    You  Acorn  Bramble  Clover  Dewdrop  Ember  Birds
  Puddle Flats       28     12        -       4       12      4      0
  Molehill Rise       -     44        3       -        2     11      0
  Oakroot Ridge      10      -       50       7        -     13      0
  Snail Mire         11     14        -      41       14      -      0
  The Twig Bridge     -      5        -      18       97      -      0
  Slipfoot Bank      12      -       14       7        5     42      0
  Pebble Stairs      66      -        5       -        5     24      0
  Wobblereed Marsh    9     66        -       9       16      -      0
  Pantry Hill        20      -       69      11        -     20      0
  Portions          156    141      141      97      151    114      0

The crumb is home! You win with 156 morsels. There will be songs.

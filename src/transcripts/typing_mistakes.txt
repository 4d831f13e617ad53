SHARES OF THE CRUMB (seed 7)

A crumb the size of a barn has fallen at the edge of the village. Six households
must haul it to the pantry, and each stretch of road has a reward for its crew.
You are head of one household. Get the crumb home with the largest portion.

The households take turns to offer a crew and a division of the reward. They've
counted how often each of them is vital to a crew, and ask for shares to match.
Pay a household what it asks, and it will never refuse. Pay less, and it might:
then the birds peck away a fifth of the reward, and the next household speaks.

Type help for the commands.

(@).........................../\  1 of 9: Puddle Flats
Last night's dew has turned the lane to porridge.
Reward: 60 morsels. Needs wading 13.
           wading  vital  asks  has
  You           5    13x    15    0
  Acorn         3     7x     8    0  proud, never bends
  Bramble       4    11x    12    0  grasping, hardly bends
  Clover        4    11x    12    0  easygoing, bends a lot
  Dewdrop       2     5x     5    0  anxious, often bends
  Ember         2     5x     5    0  reckless, bends a little
Turns: You, Acorn, Bramble, Clover, Dewdrop, Ember.

> Your turn to divide 60. Type offer NAME SHARE NAME SHARE..., or crews.
I don't know that command. Type help for the list.
> Your turn to divide 60. Type offer NAME SHARE NAME SHARE..., or crews.
> Your turn to divide 60. Type offer NAME SHARE NAME SHARE..., or crews.
Nobody has offered you anything.
> Your turn to divide 60. Type offer NAME SHARE NAME SHARE..., or crews.
You can only bid when you're left out of a crew.
> Your turn to divide 60. Type offer NAME SHARE NAME SHARE..., or crews.
The households are Acorn, Bramble, Clover, Dewdrop and Ember, and you are me.
> Your turn to divide 60. Type offer NAME SHARE NAME SHARE..., or crews.
Name each household only once.
> Your turn to divide 60. Type offer NAME SHARE NAME SHARE..., or crews.
Put each share after its household's name, as in: offer acorn 12 clover 9
> Your turn to divide 60. Type offer NAME SHARE NAME SHARE..., or crews.
A share is a whole number of morsels, from 0 up to the reward.
> Your turn to divide 60. Type offer NAME SHARE NAME SHARE..., or crews.
Your crew of 2 has wading 8.
This stretch needs wading 13.
> Your turn to divide 60. Type offer NAME SHARE NAME SHARE..., or crews.
Those shares add up to 61, and the reward is exactly 60.
> Your turn to divide 60. Type offer NAME SHARE NAME SHARE..., or crews.
Those shares add up to 59, and the reward is exactly 60.
> Your turn to divide 60. Type offer NAME SHARE NAME SHARE..., or crews.
You offer: You 36, Bramble 12, Clover 12 (wading 13).
Agreed! The crumb crosses Puddle Flats. You earn 36 morsels.

===(@)......................../\  2 of 9: Molehill Rise
It wasn't here yesterday, and it's very steep.
Reward: 60 morsels. Needs pulling 13.
           pulling  vital  asks  has
  You            2     5x     5   36
  Acorn          2     5x     5    0  proud, never bends
  Bramble        6    15x    15   12  grasping, hardly bends
  Clover         4     9x     9   12  easygoing, bends a lot
  Dewdrop        4     9x     9    0  anxious, often bends
  Ember          5    15x    15    0  reckless, bends a little
Turns: Acorn, Bramble, Clover, Dewdrop, Ember, You.

Acorn offers: Acorn 39, You 4, Clover 5, Ember 12 (pulling 13).
Without you, Acorn would hire Clover, Dewdrop and Ember.
> Will you haul for 4? Your asking price is 5. Type yes, no or ask SHARE.

THE LOG
Puddle Flats (needs wading 13)
  You offer: You 36, Bramble 12, Clover 12
    -> hauled

FINAL PORTIONS
                You  Acorn  Bramble  Clover  Dewdrop  Ember  Birds
  Puddle Flats   36      -       12      12        -      -      0
  Portions       36      0       12      12        0      0      0

You wander home, and leave the crumb on the road.

# Shares of the Crumb

This is a bargaining game for the terminal, about getting a good share when others need your help.
Six tiny households haul a crumb the size of a barn over nine stretches of mud, hills and one narrow
bridge. Each stretch needs different strengths, and has its own reward of morsels. You are head of
one household, and the computer plays the other five. You win by getting the crumb home with the
largest portion.

## Building and starting
You need the Stet toolchain. Run these commands in this folder:

    stet build
    tmp/main

Each game has a new village and road, and prints its seed. To play the same ones again, give that
seed, as in `tmp/main --seed 7`.

## Playing
The households take turns to be the *speaker*, who offers a crew and a division of the whole reward.
The speaker has to haul too. If all of the crew agree, the crumb moves and each gets its share. If
any refuse, the birds peck away a fifth of the reward, rounded up. Either way, the next household
speaks.

A household is *vital* once for each crew that could cross this stretch, but not without it. Its
*asking price* is a part of what the birds have left, in proportion to that count, rounded down. A
computer household never refuses its price, but it may refuse less.

### A first game
Run `tmp/main --seed 7`, and type these five lines, one at each prompt:

    offer bramble 12 clover 12
    yes
    yes
    bid 10
    quit

After the welcome, you see the first stretch. You, Bramble and Clover have just enough wading for
it, so your first line hires those two at their prices, and keeps the rest:

    Reward: 60 morsels. Needs wading 13.
               wading  vital  asks  has
      You           5    13x    15    0
      Acorn         3     7x     8    0  proud, never bends
      Bramble       4    11x    12    0  grasping, hardly bends
      Clover        4    11x    12    0  easygoing, bends a lot
      Dewdrop       2     5x     5    0  anxious, often bends
      Ember         2     5x     5    0  reckless, bends a little
    Turns: You, Acorn, Bramble, Clover, Dewdrop, Ember.

    > Your turn to divide 60. Type offer NAME SHARE NAME SHARE..., or crews.
    offer bramble 12 clover 12
    You offer: You 36, Bramble 12, Clover 12 (wading 13).
    Agreed! The crumb crosses Puddle Flats. You earn 36 morsels.

The next two lines accept 4 morsels from Acorn and 6 from Bramble, and the bid wins you a place in
Clover's crew. When you quit, the game prints its log, and shows that your portion is 56.

### What you can type
| Type | To |
|-|-|
| `offer bramble 12 clover 9` | hire a crew. You haul too, and keep the rest |
| `offer b c` | hire them at their asking prices |
| `offer me 39 b 12 c 9` | give every share yourself |
| `crews` | list the crews that you could hire |
| `yes`, `no` | answer an offer |
| `ask 24` | answer it by asking for a larger share |
| `bid 10` | undercut a crew that leaves you out |
| `prices`, `village`, `road`, `log` | see this stretch, all strengths, the road ahead, or the offers and portions so far |
| `help`, `quit` | read the rules, or leave |

### Asking for more
When you're offered a place, you're told whom the speaker would hire without you. That offer is its
*fallback*. You get one ask. Run `tmp/main --seed 72`, and type `ask 24`:

    Dewdrop offers: Dewdrop 42, You 11, Acorn 3, Clover 4 (wading 18).
    Without you, Dewdrop would hire Acorn, Bramble and Ember.
    > Will you haul for 11? Your asking price is 13. Type yes, no or ask SHARE.
    ask 24
    Dewdrop sighs, and finds you 24.
    Dewdrop offers: Dewdrop 29, You 24, Acorn 3, Clover 4 (wading 18).

The extra comes from the speaker's own share. It pays if it would still keep its own asking price,
and also what any fallback would leave it, less its *give*. That's the most of its price that its
temper lets go, so the more it bends, the more you can get. Your ask is then your yes, though other
partners may still refuse.

If it won't pay, it puts its fallback at once, and you get no bid. If it has no fallback, your ask
counts as a no. The log lists an offer that's replaced after your ask or bid as withdrawn.

An ask has to be above your offered share, and no more than what's left of the reward. Any other is
a typing mistake, and you can try again. If you're offered all that's left, it's just yes or no.

### Bidding for a place
When a speaker leaves you out, you get one bid, which is the share that you'd haul for. In the first
game above, this happens on the fourth stretch:

    Clover offers: Clover 56, Bramble 16, Dewdrop 8 (wading 10).
    > You're left out. Type bid SHARE to undercut the crew, or no to stand aside.
    bid 10
    Clover counts on six fingers, and thinks again.
    Clover offers: Clover 62, You 10, Dewdrop 8 (wading 11).

The speaker takes your bid if it would keep more by hiring you. Here you replace Bramble, who would
have cost 16. Your bid is then your yes, though other partners may still refuse.

If the speaker would gain nothing, or you type `no` to stand aside, its first offer goes to the
crew. Neither is a refusal, so the birds get nothing for it. A bid above what's left of the reward
is a typing mistake, and you can try again. You aren't asked for a bid if even 0 would fail.

### Sore households
Refuse an offer, and its speaker turns sore, which the price table shows. A sore speaker always puts
its fallback, and won't hear a bid. If it can't do without you, it offers you a place, but won't
haggle. It stays sore, from stretch to stretch, until it hauls on an offer of yours for more than
its asking price. Soreness changes no price. Standing aside and failed bids offend nobody.

A sore household won't haul for *scraps* on an offer of yours: less than a tenth of what the birds
have left of the reward. So 5 of 60 is scraps, and 6 isn't. Run `tmp/main --seed 65`, type `no`
twice, and then make this offer:

    offer clover 7 dewdrop 5
    You offer: You 48, Clover 7, Dewdrop 5 (pulling 16).
    Dewdrop is sore, and won't haul for scraps.
    Dewdrop refuses. A robin strolls up: 12 morsels gone, 48 left.

That's no gamble, whatever its temper. It's an ordinary refusal, and the household stays sore. But
it never refuses its asking price or more, even if that's less than a tenth. It answers any other
offer as usual, including a computer speaker's after your ask or bid.

## What's proved
`stet prove` shows that these promises hold for every seed, and whatever you type. They're about the
game behind the screen: reading your line as a command, and printing what happens, are only tested.

1. **No morsel appears or vanishes.** An offer's shares are whole morsels, go only to its crew and
   add up exactly to the reward. A deal pays just those shares.
2. **The crumb only moves for a crew that's strong enough,** and only if none of that crew refuses.
3. **A computer household never refuses its asking price** or more, even if it's sore.
4. **You only haul for a share that you agreed to,** by a yes, an ask, a bid or an offer of your
   own.
5. **A mistake costs you nothing.** A move that fits the question and the rules is always played.
   Any other line but `quit` leaves the game, its dice and the question as they were.
6. **The game never crashes,** and always comes to a question for you or to its end, provided that
   memory doesn't run out, and that reading and printing don't crash. Unless you leave, it ends just
   when the crumb is home or the birds have eaten a whole reward.

These finer rules are proved too:
- **Prices** follow the counts as described above, and the reward can pay all six at once. The table
  is given the price that each household goes by. No computer partner hauls for less than its price
  minus its give.
- **A refusal** pays nobody, and gives the birds their fifth. The turn moves on after every offer
  that's put.
- **The log** gains an entry for each offer that's put or withdrawn, is never rewritten, and adds up
  to the portions. It only has you refusing after your no, or an ask that counts as one.
- **Your own offer** has just you and those whom you named, at the shares that you gave, or else at
  their prices.
- **A computer speaker** always has a crew, and offers no partner more than its price, unless you
  asked or bid for that. Unless it's sore, its first offer goes to the crew with no partner to spare
  that leaves it most, and between equals to the one that has earned least. Its fallback is chosen
  in the same way, and exists just when some crew could cross with it and without you.
- **An ask** is paid just when the rule above says so, and the prompt invites one just when you may
  make one.
- **A bid** is taken just when a crew with you in it, and no partner to spare, would leave the
  speaker more. You're only denied a bid if the speaker is sore, or would take none.
- **Soreness** begins, ends and binds a speaker as described above, and a sore partner always
  refuses your scraps if they are under its price. Apart from that, the partners answer, and the
  dice fall, as if nobody were sore.

## What's only tested
`stet test --scripts` tries these, but nothing proves them:
- How the game reads its command line, your lines and the end of the input.
- All that it prints, including the offer that you're shown, the tables, the log, and which message
  a mistake gets.
- Which ending is announced, and who wins.
- How the strengths are dealt, how much each stretch needs, and who speaks first.
- How far below the prices a computer speaker goes, and the odds that a low offer is refused.
- That you aren't asked for a bid when none would be taken.

The tests play whole games against a plain model of the prices, and compare eight games with their
transcripts in src/transcripts/. Those of each rule of play are in src/session_tests/, by subject.
test/play.py plays the built program, and checks its log, portions, winner and soreness against what
it said in play.

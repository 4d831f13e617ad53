# Reviews

## 2027-01-07, at f961b7d: no bug found

### What I tried
- **10,000 whole games** of the built program, against a separate model. It checked each price table,
  offer, fallback, ask, bid and line about soreness, who could refuse, the log, the portions and the
  winner. Asks and bids were at the most that would be taken and one more, and shares were around
  each price and each tenth. Typing mistakes and pages were mixed in. The games included ties, a
  household that hauls alone, rewards eaten to nothing and the largest seed. Nothing differed.
- **What's only tested.** Over 6,000 seeds, the needs and the first speaker keep to NOTES.md, and so
  do the odds of a refusal in 2,134 low offers. The 16 given cases match byte for byte.
- **Odd input:** CR LF, tabs, commas, signs, NUL, bytes that aren't text, a name given twice, bad
  seeds, a closed input, and the game piped into itself. A 200 MB line, 20 MB of random bytes and
  200,000 `log` commands each took under a second.

### For the owner to decide
**A sore household still hauls for scraps if its price is that low, and may even forgive you for
them.** This is the open question in NOTES.md, and README.md and `help` describe the exception, so I
don't count it as a bug. The ticket says to refuse anything under a tenth, but SPEC.md says that an
offer above the price is never refused.
- On seed 21, type `no`, then `offer clover 12 dewdrop 12 ember 0`. Sore Ember hauls for 0 of 48.
- With `ember 1` in its place, it hauls for 1 of 48, and the game says `Ember forgives you.` NOTES.md
  doesn't spell out this side of the question.
- It's common. For a player who refuses every offer and hires the cheapest crew at its prices, a sore
  partner hauled for under a tenth 936 times in 1,000 games.

### What's called proved
Two slips pass `stet prove` in a scratch copy: looking up the wrong household in
`Game.is_speaker_sore`, and ending the game with 4 morsels left in `Game.is_over`. The claims share
both helpers with the code. Both are right today, but only tests and play show that.

## 2027-01-07, at c9a311b: no bug found

A second review of the same code, looking where the first didn't.

### What I tried
- **The pages, in the middle of play.** At each of 36,498 prompts in 3,000 games, I checked `prices`,
  `road`, the portions in `log` and the prompt against what had been said so far, and `crews` on my
  turns. I typed back 4,932 lines from `crews`, 2,849 of them with a sore partner. Each was agreed,
  and left me what it said. Reading the pages changed nothing in the game.
- **The ticket's "as today".** The same games, on the build from before scraps (6d41d0c), match line
  for line until scraps sink an offer that used to be agreed. The other partners answer alike.
- **Rare villages.** Of 200,000 seeds, 28 have a household that can haul alone, sometimes with a
  price of the whole reward. I played each of them 40 ways, with the same checks.
- **A real terminal:** Ctrl-D on an empty line and in mid-line, Ctrl-C, a hang-up, a resize, a stop
  and a resume, arrow keys, pasted lines, and 11 minutes' thought at a prompt. Also input that comes
  a byte at a time, a byte-order mark, a folder as input, a full disk as output, and 27 near misses
  and other spellings of commands.
- **Replays.** 200 games with no `--seed` each began the same way again from the seed that they printed.

### For the owner to decide
The question above about scraps still stands. I have nothing to add to it.

One oddity, which costs the player nothing and keeps to NOTES.md: a player who's offered the whole
reward is still invited to ask for more. On seed 81298, type `offer a b c`, `no`, `no` and `ask 39`.
The answer is `Ask for more than 38, and at most 38.` Only 2 of the 200,000 seeds gave the player a
price of the whole reward.

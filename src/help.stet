// The game's explanations of itself.

pub const welcome = """
  A crumb the size of a barn has fallen at the edge of the village. Six households
  must haul it to the pantry, and each stretch of road has a reward for its crew.
  You are head of one household. Get the crumb home with the largest portion.

  The households take turns to offer a crew and a division of the reward. They've
  counted how often each of them is vital to a crew, and ask for shares to match.
  Pay a household what it asks, and it will never refuse. Pay less, and it might:
  then the birds peck away a fifth of the reward, and the next household speaks.

  Type help for the commands.
  """

pub const commands = """
  On your turn
    offer acorn 12 clover 9   Hire these two. You haul too, and keep the rest.
    offer a c                 Hire them at their asking prices. Initials will do.
    offer me 39 a 12 c 9      Give every share. They must add up exactly.
    crews                     List the crews that you could hire.
  On another household's turn
    yes, no                   Answer an offer. One no from the crew sinks it.
    ask 24                    If you're offered a place, ask for 24 instead. You
                              get one try, and there's no going back to yes.
    bid 10                    If you're left out, offer to haul for 10. You get one
                              try, which works if the speaker would keep more.
  At any time
    prices                    This stretch's needs, and what each household asks.
    village, road             Everyone's strengths, and the stretches ahead.
    log                       Every offer so far, and the portions.
    help, quit

  "Vital" counts the crews that could cross this stretch, but not if that household
  dropped out. Be vital 10 times out of everyone's 50, and you ask for 10/50 of the
  reward. The further an offer falls below that, the likelier a refusal.

  The speaker keeps what it doesn't promise, so a turn on a rich stretch is a
  prize. The turn moves on after every offer, so a well-timed no can win you that
  prize, or deny the leader. But if the birds eat a whole reward, nobody wins.

  What you ask for comes out of the speaker's own share. It pays if it would still
  keep its own asking price, and not much less than it would keep without you. The
  more its temper bends, the more it lets go. If it won't pay, it offers the job to
  the crew without you, and you get no bid. If it has none, your ask counts as a no.

  Refuse an offer, and its speaker turns sore. A sore household leaves you out of
  its offers whenever it can, and hears no bid and no ask. It forgives you when it
  hauls on an offer of yours for more than its asking price.

  Until then, it always refuses an offer of yours that gives it scraps: less than
  a tenth of what the birds have left of the reward. But it never refuses its
  asking price, even if that's less than a tenth.
  """

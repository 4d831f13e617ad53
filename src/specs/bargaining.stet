// The terms that the claims about the flow of turns are written in.
part of bargaining

// This question makes sense in the game as it stands. A sore speaker hears no bid, and only offers
// the player a place if it has no fallback.
pub spec fn fits(turn: Turn, game: Game) -> Bool {
  match turn {
    :your_offer => not game.is_over() and game.speaker == :you
    :your_answer(offer) => is_on_the_table(offer, game)
      and offer.crew.has(:you)
      and (not game.is_speaker_sore() or plans.fallback(game) is none)
    :your_bid(offer) =>
      is_on_the_table(offer, game) and not offer.crew.has(:you) and not game.is_speaker_sore()
    :finished => true
  }
}

spec fn is_on_the_table(offer: Offer, game: Game) -> Bool {
  not game.is_over() and game.speaker != :you and offers.is_sound(offer, game.terms())
}

// No offer from `start` on has the player in its crew, or is refused or withdrawn by the player's
// doing.
pub spec fn goes_on_without_you(log: [Entry], start: Int) -> Bool {
  0 <= start <= log.size and every at in start..log.size {
    not log[at].offer.crew.has(:you)
      and not is_refused_by_you(log[at])
      and log[at].outcome is not :withdrawn(_)
  }
}

spec fn records(entry: Entry, speaker: Household, offer: Offer, you_agree: Bool) -> Bool {
  entry.speaker == speaker
    and entry.offer == offer
    and entry.outcome is not :withdrawn(_)
    and is_refused_by_you(entry) == (offer.crew.has(:you) and speaker != :you and not you_agree)
}

// This question fits the game, and there's always one until the game is over.
spec fn comes_next(turn: Turn, game: Game) -> Bool {
  fits(turn, game) and (turn is :finished) == game.is_over()
}

// The offer is the next to be put in this game, with this answer from the player, who has no part
// in any that follow it.
pub spec fn is_put(game: Game, log: [Entry], offer: Offer, you_agree: Bool) -> Bool {
  next = game.log.size
  next < log.size
    and records(log[next], game.speaker, offer, you_agree)
    and goes_on_without_you(log, next + 1)
}

// The speaker's waiting offer is logged as withdrawn, and then its replacement is put, which the
// player doesn't refuse.
spec fn is_replaced(
  game: Game,
  log: [Entry],
  waiting: Offer,
  counteroffer: Counteroffer,
  replacement: Offer,
) -> Bool {
  next = game.log.size
  next + 1 < log.size
    and log[next].speaker == game.speaker
    and log[next].offer == waiting
    and log[next].outcome == :withdrawn(counteroffer)
    and records(log[next + 1], game.speaker, replacement, you_agree: true)
    and goes_on_without_you(log, next + 2)
}

// An ask is paid if it suits the speaker. If not, the fallback is put, or else the ask is a no.
pub spec fn settles_ask(game: Game, log: [Entry], shown: Offer, share: Morsels) -> Bool {
  require fits(:your_answer(shown), game) and share > shown.share(:you)

  if plans.offer_after_ask(game, shown, share) is some(raised) {
    is_replaced(game, log, shown, :ask(share), raised)
  } else if plans.fallback(game) is some(fallback) {
    is_replaced(game, log, shown, :ask(share), fallback)
  } else {
    is_put(game, log, shown, you_agree: false)
  }
}

// A bid that suits the speaker is taken. After any other, the planned offer stands.
pub spec fn settles_bid(game: Game, log: [Entry], planned: Offer, bid: Morsels) -> Bool {
  require fits(:your_bid(planned), game)

  if plans.offer_after_bid(game, planned, bid) is some(better) {
    is_replaced(game, log, planned, :bid(bid), better)
  } else {
    is_put(game, log, planned, you_agree: false)
  }
}

// The terms that the claims about the flow of turns are written in.
part of bargaining

// This question makes sense in the game as it stands. A sore speaker hears no bid, and only offers
// the player a place if it has no fallback.
pub spec fn fits(turn: Turn, game: Game) -> Bool {
  match turn {
    :your_offer => not game.is_over() and game.speaker == :you
    :your_answer(offer) => is_on_the_table(offer, game)
      and offer.crew.has(:you)
      and (not game.is_speaker_sore() or plans.fallback(game) is none)
    :your_bid(offer) =>
      is_on_the_table(offer, game) and not offer.crew.has(:you) and not game.is_speaker_sore()
    :finished => true
  }
}

spec fn is_on_the_table(offer: Offer, game: Game) -> Bool {
  not game.is_over() and game.speaker != :you and offers.is_sound(offer, game.terms())
}

// No offer from `start` on has the player in its crew, or is withdrawn on the player's account.
pub spec fn goes_on_without_you(log: [Entry], start: Int) -> Bool {
  0 <= start <= log.size and every at in start..log.size {
    not log[at].offer.crew.has(:you) and log[at].outcome is not :withdrawn(_)
  }
}

pub spec fn records(entry: Entry, speaker: Household, offer: Offer, you_agree: Bool) -> Bool {
  entry.speaker == speaker
    and entry.offer == offer
    and entry.outcome is not :withdrawn(_)
    and is_refused_by_you(entry) == (offer.crew.has(:you) and speaker != :you and not you_agree)
}

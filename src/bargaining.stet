// The flow of turns. Each of the player's moves is settled here, and then the computer households
// bargain until there's another question for the player.
part specs/bargaining

import ./entries { Counteroffer, Entry, is_refused_by_you }
import ./game { Game }
import ./offers { Offer }
import ./plans
import ./road { Morsels }
import ./view
import ./village { Household }

// What the game is waiting for.
pub type Turn = your_offer | your_answer(Offer) | your_bid(Offer) | finished

// A game, and the lines about it that the player hasn't read yet.
pub type Bargaining { pub readonly game: Game, unread: List<Text> }

pub fn Bargaining.new(take game: Game) -> Bargaining {
  proved require not game.is_home()

  arrival = view.arrival(game)
  Bargaining { game, unread: [arrival] }
}

pub fn Bargaining.say(edit self, text: Str) { @unread.push(text) }

pub fn Bargaining.take_unread(edit self) -> Text { replace(edit @unread, []).join("\n") }

pub fn Bargaining.finish(edit self) -> Turn {
  @say("\n{view.ending(@game)}")
  :finished
}

// Lets the computer households bargain until the player has something to decide.
pub fn Bargaining.advance(edit self) -> Turn {
  claim terminates
  claim (old @game.log).is_prefix_of(@game.log)
  claim goes_on_without_you(@game.log, old @game.log.size)
  claim comes_next(result, @game)

  // A computer's turn begins with the offer that it worked out.
  claim if result is :your_answer(offer) | :your_bid(offer) { offer == plans.computer_offer(@game) }

  // The player is only passed over, with no chance to bid, by a sore speaker who puts its fallback,
  // or by one who would take no bid at all.
  claim before Bargaining.settle(current, offer, _) {
    if current.game.is_speaker_sore() {
      plans.fallback(current.game) == offer
    } else {
      offer == plans.computer_offer(current.game) and plans.takes_no_bid(current.game, offer)
    }
  }

  while not @game.is_over() {
    decreases (@game.road.size - @game.crossed, @game.reward)
    invariant (old @game.log).is_prefix_of(@game.log)
    invariant goes_on_without_you(@game.log, old @game.log.size)

    if @game.speaker == :you {
      // The prices fall with the reward, so the table at the start of the stretch may be stale.
      if @game.reward < @game.stretch().place.reward { @say(view.fallen_prices(@game)) }
      return :your_offer
    }

    if @game.is_speaker_sore() and plans.fallback(@game) is some(fallback) {
      @say(view.proposal(fallback, @game.terms()))
      @say(view.too_sore_for_a_bid(@game.speaker))
      @settle(fallback, you_agree: false)
      continue
    }

    offer = plans.computer_offer(@game)
    @say(view.proposal(offer, @game.terms()))
    if offer.crew.has(:you) {
      @say(view.alternative(plans.fallback(@game), @game.speaker))
      return :your_answer(offer)
    }

    // There's nothing to ask if the speaker wouldn't even take the player for free.
    if plans.offer_after_bid(@game, offer, 0) is not none { return :your_bid(offer) }

    @say(view.no_use_for_you(@game.speaker))
    @settle(offer, you_agree: false)
  }

  @finish()
}

// Puts the offer to its crew, and tells what came of it. A player who's left out never agrees.
fn Bargaining.settle(edit self, offer: Offer, you_agree: Bool) {
  proved require not @game.is_over() and offers.is_sound(offer, @game.terms())
  proved require offer.crew.has(:you) or not you_agree
  claim @game.log.size == old @game.log.size + 1 and (old @game.log).is_prefix_of(@game.log)
  claim records(@game.log[old @game.log.size], old @game.speaker, offer, you_agree)
  claim @game.road == old @game.road
  claim @game.crossed > old @game.crossed
    or (@game.crossed == old @game.crossed and @game.reward < old @game.reward)

  place = @game.stretch().place
  were_sore = @game.sore
  outcome = @game.put(offer, you_agree) catch flaw { panic("an offer was unsound: {flaw}") }
  if outcome is :refused(refusal) {
    @say(view.refusal(refusal, @game))
  } else {
    @say(view.deal(offer, place))
  }

  @unread.append(view.changes_of_heart(were_sore, @game.sore))
  if outcome is :hauled and not @game.is_over() { @say(view.arrival(@game)) }
}

// The replacement is put at once. If the player is in it, the counteroffer was their yes.
fn Bargaining.put_instead(
  edit self,
  waiting: Offer,
  counteroffer: Counteroffer,
  replacement: Offer,
) {
  proved require not @game.is_over() and offers.is_sound(replacement, @game.terms())
  claim @game.log.size == old @game.log.size + 2
  claim is_replaced(old @game, @game.log, waiting, counteroffer, replacement)

  @game.withdraw(waiting, counteroffer)
  @say(view.proposal(replacement, @game.terms()))
  @settle(replacement, you_agree: replacement.crew.has(:you))
}

// The player's moves, each of which returns the next question

pub fn Bargaining.propose(edit self, offer: Offer) -> Turn {
  proved require fits(:your_offer, @game) and offers.is_sound(offer, @game.terms())
  claim is_put(old @game, @game.log, offer, you_agree: true)
  claim comes_next(result, @game)

  @say(view.proposal(offer, @game.terms()))
  @settle(offer, you_agree: true)
  @advance()
}

pub fn Bargaining.answer(edit self, shown: Offer, you_agree: Bool) -> Turn {
  proved require fits(:your_answer(shown), @game)
  claim is_put(old @game, @game.log, shown, you_agree)
  claim comes_next(result, @game)

  @settle(shown, you_agree)
  @advance()
}

// The player gets one ask, so the offer is settled whatever the speaker says to it.
pub fn Bargaining.haggle(edit self, shown: Offer, share: Morsels) -> Turn {
  proved require fits(:your_answer(shown), @game) and share > shown.share(:you)
  claim settles_ask(old @game, @game.log, shown, share)
  claim comes_next(result, @game)

  if plans.offer_after_ask(@game, shown, share) is some(raised) {
    @say(view.ask_paid(@game.speaker, share))
    @put_instead(shown, :ask(share), raised)
  } else {
    @say(view.ask_turned_down(@game.speaker))
    if plans.fallback(@game) is some(fallback) {
      @put_instead(shown, :ask(share), fallback)
    } else {
      @settle(shown, you_agree: false)
    }
  }

  @advance()
}

// The player gets one try, or the best bid could be found by counting down.
pub fn Bargaining.undercut(edit self, planned: Offer, bid: Morsels) -> Turn {
  proved require fits(:your_bid(planned), @game)
  claim settles_bid(old @game, @game.log, planned, bid)
  claim comes_next(result, @game)

  if plans.offer_after_bid(@game, planned, bid) is some(better) {
    @say(view.bid_taken(@game.speaker))
    @put_instead(planned, :bid(bid), better)
  } else {
    @say(view.bid_turned_down(@game.speaker))
    @settle(planned, you_agree: false)
  }

  @advance()
}

pub fn Bargaining.stand_aside(edit self, planned: Offer) -> Turn {
  proved require fits(:your_bid(planned), @game)
  claim is_put(old @game, @game.log, planned, you_agree: false)
  claim comes_next(result, @game)

  @settle(planned, you_agree: false)
  @advance()
}

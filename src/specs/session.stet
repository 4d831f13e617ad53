// What the session promises to do with a command, where `asked` is the session before it.
part of session

spec fn obeys(command: Command, asked: Session, after: Session) -> Bool {
  plays_just_moves(command, asked, after)
    and hauls_only_by_consent(command, asked, after.game().log)
    and withdraws_only_what_waited(asked, after.game().log)
    and refuses_only_by_declining(command, asked, after.game().log)
}

// A move is always played. Any other command but `quit` costs nothing.
spec fn plays_just_moves(command: Command, asked: Session, after: Session) -> Bool {
  if is_a_move(command, asked) {
    after.game().log.size > asked.game().log.size
      and is_played(command, asked, after.game().log)
      and after.is_finished() == after.game().is_over()
  } else if command is :quit {
    identical(after.game(), asked.game()) and after.turn is :finished
  } else {
    is_unchanged(asked, after)
  }
}

// The game, its dice and the question are just as they were.
spec fn is_unchanged(asked: Session, after: Session) -> Bool {
  identical(after.game(), asked.game()) and after.turn == asked.turn
}

// The move is acted on at once. The player's own offer is put as it was typed, and one that was
// shown is put with the player's answer.
spec fn is_played(move: Command, asked: Session, log: [Entry]) -> Bool {
  game = asked.game()
  match (move, asked.turn) {
    (:offer(hires), :your_offer) => is_put(game, log, draft(hires, game.terms()), you_agree: true)
    (:yes, :your_answer(shown)) => is_put(game, log, shown, you_agree: true)
    (:no, :your_answer(waiting) | :your_bid(waiting)) =>
      is_put(game, log, waiting, you_agree: false)
    (:ask(share), :your_answer(shown)) => settles_ask(game, log, shown, share)
    (:bid(bid), :your_bid(planned)) => settles_bid(game, log, planned, bid)
    else => false
  }
}

// The player never hauls without agreeing, and one command agrees to one offer at most.
spec fn hauls_only_by_consent(command: Command, asked: Session, log: [Entry]) -> Bool {
  next = asked.game().log.size
  every at in next..log.size {
    if log[at].outcome is :hauled and log[at].offer.crew.has(:you) {
      at == (if log[next].outcome is :withdrawn(_) { next + 1 } else { next })
        and consents(command, asked, log[at].offer)
    }
  }
}

// Only the offer that was waiting can be withdrawn.
spec fn withdraws_only_what_waited(asked: Session, log: [Entry]) -> Bool {
  next = asked.game().log.size
  every at in next..log.size {
    if log[at].outcome is :withdrawn(_) { at == next and asked.turn is not :your_offer }
  }
}

// The player is down as refusing an offer only after declining it.
spec fn refuses_only_by_declining(command: Command, asked: Session, log: [Entry]) -> Bool {
  next = asked.game().log.size
  every at in next..log.size {
    if is_refused_by_you(log[at]) { at == next and declines(command, asked, log[at].offer) }
  }
}

// This command, typed in answer to this question, is the player's consent to haul on these terms.
spec fn consents(command: Command, asked: Session, offer: Offer) -> Bool {
  match (command, asked.turn) {
    (:yes, :your_answer(shown)) => offer == shown
    (:ask(share), :your_answer(shown)) => offer.share(:you) == share and offer.crew == shown.crew
    (:bid(bid), :your_bid(_)) => offer.share(:you) == bid
    (:offer(hires), :your_offer) => offer == draft(hires, asked.game().terms())
    else => false
  }
}

// This command answers the question that was asked, within the rules.
spec fn is_a_move(command: Command, asked: Session) -> Bool {
  match (command, asked.turn) {
    (:offer(hires), :your_offer) => commands.names_each_once(hires)
      and offers.is_sound(draft(hires, asked.game().terms()), asked.game().terms())
    (:yes | :no, :your_answer(_)) | (:no, :your_bid(_)) => true
    (:ask(share), :your_answer(shown)) =>
      not asked.game().is_speaker_sore() and shown.share(:you) < share <= asked.game().reward
    (:bid(bid), :your_bid(_)) => bid <= asked.game().reward
    else => false
  }
}

// This command is a no to the offer, or an ask that fails with a speaker who has no fallback.
spec fn declines(command: Command, asked: Session, offer: Offer) -> Bool {
  asked.turn == :your_answer(offer) and match command {
    :no => true
    :ask(share) => is_a_move(command, asked)
      and plans.offer_after_ask(asked.game(), offer, share) is none
      and plans.fallback(asked.game()) is none
    else => false
  }
}

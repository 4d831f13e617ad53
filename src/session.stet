// The conversation with the player: it takes a line and returns the reply, and uses no ports.
import ./bargaining { Bargaining, Turn, fits, goes_on_without_you, records }
import ./commands { Command, Hire, Page }
import ./drafts { draft }
import ./entries { Counteroffer, Entry, is_refused_by_you }
import ./game { Game }
import ./help
import ./offers { Offer }
import ./plans
import ./power
import ./road { Morsels }
import ./view

pub type Session { bargaining: Bargaining, turn: Turn }
  // The player is only asked a question that fits the game as it stands.
  claim fits(@turn, @bargaining.game)

pub fn Session.new(take game: Game) -> Session {
  proved require not game.is_home()
  claim never panics
  claim terminates
  claim goes_on_without_you(result.game().log, (old game).log.size)
  claim result.is_finished() == result.game().is_over()

  var bargaining = Bargaining.new(game)
  turn = bargaining.advance()
  Session { bargaining, turn }
}

pub fn Session.game(self) -> read Game { @bargaining.game }

pub fn Session.is_finished(self) -> Bool { @turn is :finished }

// Returns all that has been said since the last call, and then the prompt.
pub fn Session.take_output(edit self) -> Text {
  claim never panics
  claim identical(@game(), old @game()) and @turn == old @turn

  if @prompt() is some(prompt) { @say(prompt) }
  @bargaining.take_unread()
}

fn Session.say(edit self, text: Str) { @bargaining.say(text) }

// Returns the waiting offer, if the player may ask for more than it gives. A sore speaker won't
// haggle, and there's nothing above all that's left of the reward.
fn Session.negotiable_offer(self) -> Offer? {
  :your_answer(shown) = @turn else return none
  if @game().is_speaker_sore() or shown.share(:you) >= @game().reward { return none }
  shown
}

fn Session.prompt(self) -> Text? {
  // It invites an ask exactly when there's some share that the player may ask for.
  claim (result is some(prompt) and prompt.ends_with("ask SHARE."))
    == any share: Morsels { is_a_move(:ask(share), self) }

  match @turn {
    :your_offer => view.offer_prompt(@game().reward)
    :your_answer(offer) =>
      view.answer_prompt(offer, @game().terms(), may_ask: @negotiable_offer() is not none)
    :your_bid(_) => view.bid_prompt
    :finished => none
  }
}

fn Session.page(self, page: Page) -> Text {
  match page {
    :help => help.commands
    :prices => view.prices(@game())
    :crews => if @turn is :your_offer {
      view.crews_for_hire(plans.choices(@game(), power.asking_prices(@game().terms())))
    } else {
      view.crews_out_of_turn
    }
    :village => view.strengths(@game().village)
    :road => view.road_ahead(@game())
    :log => view.log_and_portions(@game())
  }
}

pub fn Session.finish(edit self) {
  claim never panics
  claim identical(@game(), old @game()) and @is_finished()

  @turn = @bargaining.finish()
}

// This line, typed in answer to this question, is the player's consent to haul on these terms.
spec fn consents(command: Command, asked: Session, offer: Offer) -> Bool {
  match (command, asked.turn) {
    (:yes, :your_answer(shown)) => offer == shown
    (:ask(share), :your_answer(shown)) => offer.share(:you) == share and offer.crew == shown.crew
    (:bid(bid), :your_bid(_)) => offer.share(:you) == bid
    (:offer(hires), :your_offer) => offer == draft(hires, asked.game().terms())
    else => false
  }
}

// This command answers the question that was asked, within the rules.
spec fn is_a_move(command: Command, asked: Session) -> Bool {
  match (command, asked.turn) {
    (:offer(hires), :your_offer) => commands.names_each_once(hires)
      and offers.is_sound(draft(hires, asked.game().terms()), asked.game().terms())
    (:yes | :no, :your_answer(_)) | (:no, :your_bid(_)) => true
    (:ask(share), :your_answer(shown)) =>
      not asked.game().is_speaker_sore() and shown.share(:you) < share <= asked.game().reward
    (:bid(bid), :your_bid(_)) => bid <= asked.game().reward
    else => false
  }
}

// This command is a no to the offer, or an ask that fails with a speaker who has no fallback.
spec fn declines(command: Command, asked: Session, offer: Offer) -> Bool {
  asked.turn == :your_answer(offer) and match command {
    :no => true
    :ask(share) => is_a_move(command, asked)
      and plans.offer_after_ask(asked.game(), offer, share) is none
      and plans.fallback(asked.game()) is none
    else => false
  }
}

// The speaker's waiting offer is logged as withdrawn, and then its replacement is put.
spec fn is_replaced(
  asked: Session,
  log: [Entry],
  counteroffer: Counteroffer,
  replacement: Offer,
) -> Bool {
  next = asked.game().log.size
  asked.turn is :your_answer(waiting) | :your_bid(waiting)
    and next + 1 < log.size
    and log[next].speaker == asked.game().speaker
    and log[next].offer == waiting
    and log[next].outcome == :withdrawn(counteroffer)
    and records(log[next + 1], asked.game().speaker, replacement, you_agree: true)
}

pub fn Session.hear(edit self, line: Str) {
  require not @is_finished()
  claim never panics
  claim terminates
  spec asked = old self
  spec next = asked.game().log.size

  // A move is always played. Any other line but `quit` leaves the game, its dice and the question
  // just as they were.
  claim if commands.parse(line) returns typed and is_a_move(typed, asked) {
    @game().log.size > next and @is_finished() == @game().is_over()
  } else {
    identical(@game(), asked.game())
      and @turn == if commands.parse(line) returns :quit { :finished } else { asked.turn }
  }

  // The player never hauls without agreeing, and one line agrees to one offer at most.
  claim every at in next..@game().log.size {
    entry = @game().log[at]
    if entry.outcome is :hauled and entry.offer.crew.has(:you) {
      at == (if @game().log[next].outcome is :withdrawn(_) { next + 1 } else { next })
        and commands.parse(line) returns typed
        and consents(typed, asked, entry.offer)
    }
  }

  // An answer is acted on at once: the offer that was shown is put, with that answer.
  claim if asked.turn is :your_answer(shown)
      and commands.parse(line) returns typed
      and typed is :yes | :no {
    next < @game().log.size
      and records(@game().log[next], asked.game().speaker, shown, typed == :yes)
  }

  // The player's own offer is put as it was typed, whether or not the crew then agrees.
  claim if commands.parse(line) returns :offer(hires) and is_a_move(:offer(hires), asked) {
    next < @game().log.size and @game().log[next].offer == draft(hires, asked.game().terms())
  }

  // A bid that suits the speaker is taken. After any other bid, or a no, the planned offer stands.
  claim if asked.turn is :your_bid(planned)
      and commands.parse(line) returns typed
      and is_a_move(typed, asked) {
    if typed is :bid(bid) and plans.offer_after_bid(asked.game(), planned, bid) is some(better) {
      is_replaced(asked, @game().log, :bid(bid), better)
    } else {
      next < @game().log.size and records(@game().log[next], asked.game().speaker, planned, false)
    }
  }

  // An ask is paid if it suits the speaker. If not, the fallback is put, or else the ask is a no.
  claim if asked.turn is :your_answer(shown)
      and commands.parse(line) returns :ask(share)
      and is_a_move(:ask(share), asked) {
    if plans.offer_after_ask(asked.game(), shown, share) is some(raised) {
      is_replaced(asked, @game().log, :ask(share), raised)
    } else if plans.fallback(asked.game()) is some(fallback) {
      is_replaced(asked, @game().log, :ask(share), fallback)
    } else {
      next < @game().log.size and records(@game().log[next], asked.game().speaker, shown, false)
    }
  }

  // Only the offer that was waiting can be withdrawn.
  claim every at in next..@game().log.size {
    if @game().log[at].outcome is :withdrawn(_) { at == next and asked.turn is not :your_offer }
  }

  // The player is down as refusing an offer only after declining it.
  claim every at in next..@game().log.size {
    if is_refused_by_you(@game().log[at]) {
      at == next
        and commands.parse(line) returns typed
        and declines(typed, asked, @game().log[at].offer)
    }
  }

  command: Command = commands.parse(line) catch typo {
    @say(view.typo(typo, @negotiable_offer()))
    return
  }

  match (command, @turn) {
    (:show(page), _) => @say(@page(page))
    (:quit, _) => @finish()
    (:offer(hires), :your_offer) => @hear_offer(hires)
    (:yes | :no, :your_answer(offer)) =>
      @turn = @bargaining.answer(offer, you_agree: command == :yes)
    (:bid(bid), :your_bid(_)) if bid > @game().reward => @say(view.bad_share)
    (:bid(bid), :your_bid(planned)) => @turn = @bargaining.undercut(planned, bid)
    (:no, :your_bid(planned)) => @turn = @bargaining.stand_aside(planned)
    (:nothing, _) => {}
    (:ask(share), _) => @hear_ask(share)
    (:bid(_), _) => @say(view.bid_out_of_turn)
    (:offer(_), _) => @say(view.offer_out_of_turn(@game().speaker))
    (:yes | :no, _) => @say(view.answer_out_of_turn)
  }
}

fn Session.hear_offer(edit self, hires: [Hire]) {
  proved require @turn is :your_offer and commands.names_each_once(hires)

  terms = @game().terms()
  offer = draft(hires, terms)
  if offer.flaw(terms) is some(flaw) {
    @say(view.flaw(flaw, offer, terms))
  } else {
    @turn = @bargaining.propose(offer)
  }
}

fn Session.hear_ask(edit self, share: Morsels) {
  negotiable = @negotiable_offer()
  if negotiable is some(shown) and shown.share(:you) < share <= @game().reward {
    @turn = @bargaining.haggle(shown, share)
  } else {
    @say(view.bad_ask(negotiable))
  }
}

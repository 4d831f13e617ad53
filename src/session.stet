// The conversation with the player: it takes a line, decides whether that's a move, and returns the
// reply. It uses no ports.
part specs/session

import ./bargaining {
  Bargaining, Turn, fits, goes_on_without_you, is_put, settles_ask, settles_bid,
}
import ./commands { Command, Hire, Page }
import ./drafts { draft }
import ./entries { Entry, is_refused_by_you }
import ./game { Game }
import ./help
import ./offers { Offer }
import ./plans
import ./power
import ./road { Morsels }
import ./view

pub type Session { bargaining: Bargaining, turn: Turn }
  // The player is only asked a question that fits the game as it stands.
  claim fits(@turn, @bargaining.game)

pub fn Session.new(take game: Game) -> Session {
  proved require not game.is_home()
  claim never panics
  claim terminates
  claim goes_on_without_you(result.game().log, (old game).log.size)
  claim result.is_finished() == result.game().is_over()

  var bargaining = Bargaining.new(game)
  turn = bargaining.advance()
  Session { bargaining, turn }
}

pub fn Session.game(self) -> read Game { @bargaining.game }

pub fn Session.is_finished(self) -> Bool { @turn is :finished }

// Returns all that has been said since the last call, and then the prompt.
pub fn Session.take_output(edit self) -> Text {
  claim never panics
  claim identical(@game(), old @game()) and @turn == old @turn

  if @prompt() is some(prompt) { @say(prompt) }
  @bargaining.take_unread()
}

pub fn Session.hear(edit self, line: Str) {
  require not @is_finished()
  claim never panics
  claim terminates
  claim if commands.parse(line) returns command {
    obeys(command, old self, self)
  } else {
    is_unchanged(old self, self)
  }

  command = commands.parse(line) catch typo {
    @say(view.typo(typo, @negotiable_offer()))
    return
  }

  @obey(command)
}

pub fn Session.finish(edit self) {
  claim never panics
  claim identical(@game(), old @game()) and @is_finished()

  @turn = @bargaining.finish()
}

fn Session.say(edit self, text: Str) { @bargaining.say(text) }

fn Session.obey(edit self, command: Command) {
  proved require not @is_finished()
  proved require if command is :offer(hires) { commands.names_each_once(hires) }
  claim obeys(command, old self, self)

  match (command, @turn) {
    (:nothing, _) => {}
    (:show(page), _) => @say(@page(page))
    (:quit, _) => @finish()
    (:offer(hires), :your_offer) => @hear_offer(hires)
    (:offer(_), _) => @say(view.offer_out_of_turn(@game().speaker))
    (:yes | :no, :your_answer(shown)) => @turn = @bargaining.answer(shown, command == :yes)
    (:no, :your_bid(planned)) => @turn = @bargaining.stand_aside(planned)
    (:yes | :no, _) => @say(view.answer_out_of_turn)
    (:bid(bid), :your_bid(_)) if bid > @game().reward => @say(view.bad_share)
    (:bid(bid), :your_bid(planned)) => @turn = @bargaining.undercut(planned, bid)
    (:bid(_), _) => @say(view.bid_out_of_turn)
    (:ask(share), _) => @hear_ask(share)
  }
}

fn Session.hear_offer(edit self, hires: [Hire]) {
  proved require @turn is :your_offer and commands.names_each_once(hires)
  claim obeys(:offer(hires), old self, self)

  terms = @game().terms()
  offer = draft(hires, terms)
  if offer.flaw(terms) is some(flaw) {
    @say(view.flaw(flaw, offer, terms))
  } else {
    @turn = @bargaining.propose(offer)
  }
}

fn Session.hear_ask(edit self, share: Morsels) {
  claim obeys(:ask(share), old self, self)

  negotiable = @negotiable_offer()
  if negotiable is some(shown) and shown.share(:you) < share <= @game().reward {
    @turn = @bargaining.haggle(shown, share)
  } else {
    @say(view.bad_ask(negotiable))
  }
}

// Returns the waiting offer, if the player may ask for more than it gives. A sore speaker won't
// haggle, and there's nothing above all that's left of the reward.
fn Session.negotiable_offer(self) -> Offer? {
  :your_answer(shown) = @turn else return none
  if @game().is_speaker_sore() or shown.share(:you) >= @game().reward { return none }
  shown
}

fn Session.prompt(self) -> Text? {
  // It invites an ask exactly when there's some share that the player may ask for.
  claim (result is some(prompt) and prompt.ends_with("ask SHARE."))
    == any share: Morsels { is_a_move(:ask(share), self) }

  match @turn {
    :your_offer => view.offer_prompt(@game().reward)
    :your_answer(offer) =>
      view.answer_prompt(offer, @game().terms(), may_ask: @negotiable_offer() is not none)
    :your_bid(_) => view.bid_prompt
    :finished => none
  }
}

fn Session.page(self, page: Page) -> Text {
  match page {
    :help => help.commands
    :prices => view.prices(@game())
    :crews => if @turn is :your_offer {
      view.crews_for_hire(plans.choices(@game(), power.asking_prices(@game().terms())))
    } else {
      view.crews_out_of_turn
    }
    :village => view.strengths(@game().village)
    :road => view.road_ahead(@game())
    :log => view.log_and_portions(@game())
  }
}

// The player that the session's tests play as. The tests themselves are in session_tests/, with a
// file for each subject.
import random
import ./village { Household }

// A session as the player meets it. `screen` is what it printed last.
pub type Player { session: Session, pub readonly screen: Text }

// Starts the game, and types these lines.
pub fn Player.new(game: Game, lines: [Str] = []) -> Player {
  var session = Session.new(game)
  screen = session.take_output()
  var player = Player { session, screen }
  for line in lines { _ = player.reply_to(line) }
  player
}

pub fn Player.reply_to(edit self, line: Str) -> Text {
  @session.hear(line)
  @screen = @session.take_output()
  @screen
}

pub fn Player.game(self) -> read Game { @session.game() }
pub fn Player.turn(self) -> Turn { @session.turn }
pub fn Player.is_finished(self) -> Bool { @session.is_finished() }

// Returns a page with no prompt after it.
pub fn Player.page(self, page: Page) -> Text { @session.page(page) }

// Plays to the end, by moves that the seed picks. At each question, `check` gets a copy of the
// player to try things on, and the line that's about to be typed.
pub fn Player.play_out(edit self, seed: u64, check: fn(take Player, Str)) {
  var rng = random.new(seed)
  while not @is_finished() {
    line = @any_move(edit rng).line()
    check(self, line)
    _ = @reply_to(line)
  }
}

pub type SmallShare = Int where 0 <= it <= 40

pub type Move =
  | yes
  | no
  | ask(u8)
  | bid(SmallShare)
  | offer(List<(Household, SmallShare?)>)
  | junk(Text)

pub fn Move.line(self) -> Text {
  match self {
    :yes => "yes"
    :no => "no"
    :ask(share) => "ask {share}"
    :bid(share) => "bid {share}"
    :offer(hires) => "offer"
      + hires
        .map(((household, share)) => {
          if share is some(amount) { " {household.name} {amount}" } else { " {household.name}" }
        })
        .join("")
    :junk(text) => text
  }
}

// Picks a move that the rules allow, so that a test can play a game to its end. It often haggles or
// refuses, to bring the birds, and sometimes overpays, to be forgiven.
fn Player.any_move(self, edit rng: random.Rng) -> Move {
  match @turn() {
    :your_offer => {
      offer = rng.choice(plans.choices(@game(), power.asking_prices(@game().terms())))
        else panic("there's a crew")
      most_extra = if offer.share(:you) >= offer.crew.size() { 1 } else { 0 }
      var hires = List<(Household, SmallShare?)>()
      for partner in offer.crew.without(:you).members() {
        hires.push((partner, SmallShare.of(offer.share(partner) + rng.between(-2, most_extra))))
      }

      :offer(hires)
    }
    :your_answer(offer) => match rng.below(4) {
      0 => :no
      1 if offer.share(:you) < @game().reward and not @game().is_speaker_sore() =>
        :ask(u8(min(offer.share(:you) + rng.between(1, 20), @game().reward)))
      else => :yes
    }
    :your_bid(_) => if rng.below(3) == 0 {
      :no
    } else {
      :bid(rng.between(0, min(@game().reward, 20)))
    }
    :finished => panic("the game is over")
  }
}

import random
import ./crews { Crew }
import ./model { able_crews, model_counts, model_prices }
import ./samples { all_hands_game, lopsided_game, offer_of, sample_game }
import ./village { Household }

// A session as the player meets it. `screen` is what it printed last.
pub type Player { session: Session, pub readonly screen: Text }

// Starts the game, and types these lines.
pub fn Player.new(game: Game, lines: [Str] = []) -> Player {
  var session = Session.new(game)
  screen = session.take_output()
  var player = Player { session, screen }
  for line in lines { _ = player.reply_to(line) }
  player
}

pub fn Player.reply_to(edit self, line: Str) -> Text {
  @session.hear(line)
  @screen = @session.take_output()
  @screen
}

pub fn Player.game(self) -> read Game { @session.game() }
pub fn Player.turn(self) -> Turn { @session.turn }
pub fn Player.is_finished(self) -> Bool { @session.is_finished() }

// Returns a page with no prompt after it.
pub fn Player.page(self, page: Page) -> Text { @session.page(page) }

// Plays to the end, by moves that the seed picks. At each question, `check` gets a copy of the
// player to try things on, and the line that's about to be typed.
pub fn Player.play_out(edit self, seed: u64, check: fn(take Player, Str)) {
  var rng = random.new(seed)
  while not @is_finished() {
    line = @any_move(edit rng).line()
    check(self, line)
    _ = @reply_to(line)
  }
}

pub type SmallShare = Int where 0 <= it <= 40

pub type Move =
  | yes
  | no
  | ask(u8)
  | bid(SmallShare)
  | offer(List<(Household, SmallShare?)>)
  | junk(Text)

pub fn Move.line(self) -> Text {
  match self {
    :yes => "yes"
    :no => "no"
    :ask(share) => "ask {share}"
    :bid(share) => "bid {share}"
    :offer(hires) => "offer"
      + hires
        .map(((household, share)) => {
          if share is some(amount) { " {household.name} {amount}" } else { " {household.name}" }
        })
        .join("")
    :junk(text) => text
  }
}

// Picks a move that the rules allow, so that a test can play a game to its end. It often haggles or
// refuses, to bring the birds, and sometimes overpays, to be forgiven.
fn Player.any_move(self, edit rng: random.Rng) -> Move {
  match @turn() {
    :your_offer => {
      offer = rng.choice(plans.choices(@game(), power.asking_prices(@game().terms())))
        else panic("there's a crew")
      most_extra = if offer.share(:you) >= offer.crew.size() { 1 } else { 0 }
      var hires = List<(Household, SmallShare?)>()
      for partner in offer.crew.without(:you).members() {
        hires.push((partner, SmallShare.of(offer.share(partner) + rng.between(-2, most_extra))))
      }

      :offer(hires)
    }
    :your_answer(offer) => match rng.below(4) {
      0 => :no
      1 if offer.share(:you) < @game().reward and not @game().is_speaker_sore() =>
        :ask(u8(min(offer.share(:you) + rng.between(1, 20), @game().reward)))
      else => :yes
    }
    :your_bid(_) => if rng.below(3) == 0 {
      :no
    } else {
      :bid(rng.between(0, min(@game().reward, 20)))
    }
    :finished => panic("the game is over")
  }
}

test "the player keeps all that their offer doesn't give the partners" {
  var player = Player.new(sample_game(:you))
  reply =
    player.reply_to(each("offer bramble 9 ember 9", "o b e", "offer me 42, b 9, e", "o me b e"))
  expect reply.lines()[..2] == [
    "You offer: You 42, Bramble 9, Ember 9 (wading 15).",
    "Agreed! The crumb crosses Puddle Flats. You earn 42 morsels.",
  ]
  expect player.game().log[0].offer.shares == [42, 0, 9, 0, 0, 9]
  expect player.game().portion(:you) == 42
}

test "a mistake on the player's turn is explained, and costs nothing" {
  (line, explanation) = each(
    ("offer b 40 e 21", "Those shares add up to 61, and the reward is exactly 60."),
    ("offer me 41 b 9 e 9", "Those shares add up to 59, and the reward is exactly 60."),
    ("offer bramble 30", "Your crew of 2 has wading 11.\nThis stretch needs wading 14."),
    ("offer b 9.5 e 9.5", "A share is a whole number of morsels, from 0 up to the reward."),
    ("yes", "Nobody has offered you anything."),
  )
  var player = Player.new(sample_game(:you))
  expect player.reply_to(line).starts_with("{explanation}\n> Your turn to divide 60.")
  expect player.game().log.is_empty() and player.game().reward == 60
}

test "a greedy offer feeds the birds, and the next household speaks" {
  var player = Player.new(sample_game(:you))
  lines = player.reply_to("offer bramble 0 ember 0").lines().map(line => "{line}")
  expect lines[1]
    == "Bramble and Ember refuse. A sparrow drops from the hedge: 12 morsels gone, 48 left."
  expect lines[2].starts_with("Acorn offers: ")
}

test "a yes hauls for the offered share, and an offer out of turn is turned away" {
  var player = Player.new(all_hands_game(:clover))
  expect player.screen.ends_with(
    "> Will you haul for 10? Your asking price is 10. Type yes, no or ask SHARE."
  )
  expect player.reply_to("offer b e").starts_with("It's Clover's turn")
  expect player.reply_to("yes")
    .starts_with("Agreed! The crumb crosses Puddle Flats. You earn 10 morsels.")
  expect player.is_finished()
}

test "an offer of a place comes with the crew that the speaker would hire instead" {
  (seed, ending) = each(
    (
      72,
      "Clover 4 (wading 18).\nWithout you, Dewdrop would hire Acorn, Bramble and Ember.\n> Will",
    ),
    (137, "Dewdrop 5 (wading 14).\nWithout you, Ember would hire Clover and Dewdrop.\n> Will"),
    (1523, "Clover 5 (wading 13).\nEmber can't do without you.\n> Will"),
  )
  var player = Player.new(Game.new(u64(seed)))
  expect player.screen.contains(ending)
}

test "a player who is always needed and always refuses strands the crumb" {
  var player = Player.new(all_hands_game(:clover))
  while not player.is_finished() {
    _ = player.reply_to(
      if player.turn() is :your_offer { "offer a 0 b 0 c 0 d 0 e 0" } else { "no" }
    )
  }

  expect player.screen.contains("The birds have eaten the whole reward, and nobody wins.")
  expect (player.game().crossed, player.game().pecked) == (0, 60)
}

// After fourteen refusals, Bramble offers the player a place, and would keep the last morsel.
fn at_the_last_morsel() -> Player {
  round: List<Str> = ["offer acorn 0 dewdrop 0", "no", "no", "no", "no", "no"]
  Player.new(Game.new(1244), round + round + round[..2])
}

test "a quarrel goes on until the birds have eaten the last morsel, and ends then" {
  var player = at_the_last_morsel()
  expect player.game().reward == 1 and not player.is_finished()
  reply = player.reply_to("no")
  expect reply.starts_with("You refuse. A wren darts in: 1 morsel gone, 0 left.\n\nTHE LOG")
  expect reply.ends_with("The birds have eaten the whole reward, and nobody wins.")
  expect player.is_finished() and player.game().pecked == 60
}

test "a deal over the last morsel still moves the crumb" {
  var player = at_the_last_morsel()
  reply = player.reply_to("yes")
  expect reply.starts_with("Agreed! The crumb crosses Puddle Flats. You earn 0 morsels.")
  expect reply.contains("2 of 9: Molehill Rise") and not player.is_finished()
  expect player.game().log[14].offer.shares == [0, 0, 1, 0, 0, 0]
}

test "a speaker pays an ask that leaves it its fallback's share, less its give" {
  // Dewdrop would keep 40 without you, and gives 11 of its price of 16.
  var player = Player.new(Game.new(72))
  expect player.reply_to("ask 24").lines()[..3] == [
    "Dewdrop sighs, and finds you 24.",
    "Dewdrop offers: Dewdrop 29, You 24, Acorn 3, Clover 4 (wading 18).",
    "Agreed! The crumb crosses Puddle Flats. You earn 24 morsels.",
  ]
  expect player.reply_to(each("ask 5", "ask 5000"))
    .starts_with("You can't ask for more now.\n> You're left out.")
  expect player.reply_to("ask").starts_with("A share is a whole number of morsels")
  expect player.reply_to("quit").lines()[3..7] == [
    "  Dewdrop offers: Dewdrop 42, You 11, Acorn 3, Clover 4",
    "    -> withdrawn; you asked 24",
    "  Dewdrop offers: Dewdrop 29, You 24, Acorn 3, Clover 4",
    "    -> hauled",
  ]
}

test "a speaker who's asked a morsel more than it would pay puts its fallback, with no bid" {
  var player = Player.new(Game.new(72))
  expect player.reply_to("ask 25").lines()[..3] == [
    "Dewdrop won't pay that.",
    "Dewdrop offers: Dewdrop 40, Acorn 3, Bramble 8, Ember 9 (wading 18).",
    "Agreed! The crumb crosses Puddle Flats. You walk behind.",
  ]
  expect player.reply_to("quit").lines()[3..7] == [
    "  Dewdrop offers: Dewdrop 42, You 11, Acorn 3, Clover 4",
    "    -> withdrawn; you asked 25",
    "  Dewdrop offers: Dewdrop 40, Acorn 3, Bramble 8, Ember 9",
    "    -> hauled",
  ]
}

test "a speaker with no fallback pays an ask for all but its own price" {
  var player = Player.new(Game.new(1523))
  expect player.reply_to("ask 46").lines()[..3] == [
    "Ember sighs, and finds you 46.",
    "Ember offers: Ember 9, You 46, Clover 5 (wading 13).",
    "Agreed! The crumb crosses Puddle Flats. You earn 46 morsels.",
  ]
}

test "an ask that a speaker with no fallback can't pay is just like a no" {
  var asker = Player.new(Game.new(1523)), refuser = Player.new(Game.new(1523))
  reply = asker.reply_to(each("ask 47", "ask 60"))
  expect reply.starts_with("Ember won't pay that.\nYou refuse. A sparrow drops from the hedge: 12")
  expect reply == "Ember won't pay that.\n{refuser.reply_to("no")}"
  expect asker.reply_to("quit") == refuser.reply_to("quit")
}

test "a mistaken ask is explained, and doesn't use up the one ask" {
  (line, explanation) = each(
    ("ask 11", "Ask for more than 11, and at most 60."),
    ("ask 61", "Ask for more than 11, and at most 60."),
    ("ask 5000", "Ask for more than 11, and at most 60."),
    ("ask many", "A share is a whole number of morsels, from 0 up to the reward."),
  )
  var player = Player.new(Game.new(72))
  expect player.reply_to(line)
    == "{explanation}\n> Will you haul for 11? Your asking price is 13. Type yes, no or ask SHARE."
  expect player.reply_to("ask 12").starts_with("Dewdrop sighs, and finds you 12.")
}

// Clover then offers the player all 38 morsels that the birds have left.
fn offered_everything() -> Player { Player.new(Game.new(81298), ["offer a b c", "no", "no"]) }

test "a player who's offered all that's left isn't invited to ask, and can't" {
  var player = offered_everything()
  game = copy player.game()
  prompt = "> Will you haul for 38? Your asking price is 38. Type yes or no."
  expect player.reply_to("") == prompt
  expect player.reply_to(each("ask 5", "ask 38", "ask 39", "ask 5000"))
    == "You can't ask for more now.\n{prompt}"
  expect player.reply_to("ask many")
    == "A share is a whole number of morsels, from 0 up to the reward.\n{prompt}"
  expect player.game().log == game.log
  expect player.reply_to("yes")
    .starts_with("Agreed! The crumb crosses Molehill Rise. You earn 38 morsels.")
}

test "a no to all that's left still makes the speaker sore, and a smaller offer can be haggled" {
  var player = offered_everything()
  expect player.reply_to("ask 5000").lines()[0] == "You can't ask for more now."
  expect player.reply_to("no").lines()[..2] == [
    "You refuse. A pigeon blots out the sun: 8 morsels gone, 30 left.",
    "Clover is sore at you.",
  ]
  expect player.reply_to("ask 1") == """
    Ask for more than 24, and at most 30.
    > Will you haul for 24? Your asking price is 30. Type yes, no or ask SHARE.
    """
}

test "a player who's offered a whole unpecked reward can't ask for more" {
  var player = Player.new(Game.new(140891), ["no", "yes", "offer a 12 b 12 e 12", "no", "yes"])
  expect player.reply_to("ask 80") == """
    You can't ask for more now.
    > Will you haul for 80? Your asking price is 80. Type yes or no.
    """
  expect player.reply_to("yes")
    .starts_with("Agreed! The crumb crosses Snail Mire. You earn 80 morsels.")
}

test "a refused speaker is sore, until it hauls for the player at more than its price" {
  var player = Player.new(Game.new(137))
  var reply = player.reply_to("no")
  expect reply.lines()[..2] == [
    "You refuse. A sparrow drops from the hedge: 12 morsels gone, 48 left.",
    "Ember is sore at you.",
  ]
  expect reply.contains("  Ember         7    17x    14    0  reckless, bends a little (sore)\n")

  reply = player.reply_to("offer dewdrop 6 ember 15")
  expect reply.lines()[1..4]
    == ["Agreed! The crumb crosses Puddle Flats. You earn 27 morsels.", "Ember forgives you.", ""]
  expect not reply.contains("sore")
}

test "households forgive in seating order, even as the crumb gets home" {
  var player = Player.new(all_hands_game(:dewdrop))
  expect player.reply_to("no").lines()[1] == "Dewdrop is sore at you."
  expect player.reply_to("no").lines()[1] == "Ember is sore at you."
  expect player.reply_to("offer e 7 d 7 a 7 b c").lines()[2..6]
    == ["Dewdrop forgives you.", "Ember forgives you.", "", "THE LOG"]
}

test "a sore speaker puts its fallback, without asking the player" {
  // Ember's 8 is just its price, so it stays sore.
  var player = Player.new(Game.new(1928), ["no", "offer dewdrop 8 ember 8", "no", "no", "no"])
  expect player.reply_to("no").lines()[..4] == [
    "Bramble refuses. A sparrow drops from the hedge: 16 morsels gone, 64 left.",
    "Ember offers: Ember 31, Acorn 11, Bramble 13, Clover 9 (pulling 16 and balance 11).",
    "Ember is sore, and won't hear a bid.",
    "Bramble and Clover refuse. Two finches land like thunder: 13 morsels gone, 51 left.",
  ]
}

test "a sore speaker with no fallback offers a place, but won't haggle" {
  var player = Player.new(Game.new(1848), ["no", "offer dewdrop 7 ember 7", "no"])
  prompt = "> Will you haul for 30? Your asking price is 40. Type yes or no."
  expect player.reply_to("yes").lines().last_items(3) == [
    "Ember offers: Ember 84, You 30, Clover 6 (balance 14).",
    "Ember can't do without you.",
    prompt,
  ]
  expect player.reply_to(each("ask 31", "ask 30", "ask 5000"))
    == "You can't ask for more now.\n{prompt}"
  expect player.reply_to("ask x").starts_with("A share is a whole number of morsels")

  // It's sore already, so that isn't said again.
  expect player.reply_to("no").lines()[..2]
    == ["You refuse. Two finches land like thunder: 24 morsels gone, 96 left.", ""]
}

test "a speaker who isn't sore hears an ask, though its neighbor is sore" {
  var player = Player.new(Game.new(681097), ["no"])
  expect player.game().sore.members() == [:dewdrop]
  expect player.reply_to("ask 49") == """
    Ask for more than 36, and at most 48.
    > Will you haul for 36? Your asking price is 48. Type yes, no or ask SHARE.
    """
  expect player.reply_to("ask 37").lines()[..3] == [
    "Ember sighs, and finds you 37.",
    "Ember offers: Ember 11, You 37 (wading 8).",
    "Agreed! The crumb crosses Puddle Flats. You earn 37 morsels.",
  ]
}

test "a sore household refuses 5 of 60 as scraps, and it's an ordinary refusal" {
  var player = Player.new(Game.new(65), ["no", "no"])
  expect player.reply_to("offer clover 7 dewdrop 5").lines()[..4] == [
    "You offer: You 48, Clover 7, Dewdrop 5 (pulling 16).",
    "Dewdrop is sore, and won't haul for scraps.",
    "Dewdrop refuses. A robin strolls up: 12 morsels gone, 48 left.",
    "Acorn offers: Acorn 33, Clover 3, Dewdrop 8, Ember 4 (pulling 17).",
  ]
  expect player.game().sore.members() == [:dewdrop]
  expect player.reply_to("quit").contains(
    "  You offer: You 48, Clover 7, Dewdrop 5\n    -> refused by Dewdrop; birds took 12\n"
  )
}

test "a sore household may haul for 6 of 60, which isn't scraps" {
  var player = Player.new(Game.new(65), ["no", "no"])
  expect player.reply_to("offer clover 7 dewdrop 6").lines()[..2] == [
    "You offer: You 47, Clover 7, Dewdrop 6 (pulling 16).",
    "Agreed! The crumb crosses Molehill Rise. You earn 47 morsels.",
  ]
}

test "scraps go by what the birds have left, so 4 of 48 is scraps and 5 isn't" {
  var player = Player.new(Game.new(33), ["no"])
  expect player.reply_to("offer clover 17 ember 4").lines()[1..3] == [
    "Ember is sore, and won't haul for scraps.",
    "Ember refuses. Two finches land like thunder: 10 morsels gone, 38 left.",
  ]

  player = Player.new(Game.new(33), ["no"])
  expect player.reply_to("offer clover 17 ember 5").lines()[1]
    == "Agreed! The crumb crosses Puddle Flats. You earn 26 morsels."
}

test "those who scorn scraps say so in seating order, and then all who refuse are named" {
  var player = Player.new(Game.new(30), ["no", "no"])
  expect player.reply_to("offer ember 3 dewdrop 3 bramble 5 acorn 7").lines()[..4] == [
    "You offer: You 20, Acorn 7, Bramble 5, Dewdrop 3, Ember 3 (wading 22).",
    "Dewdrop is sore, and won't haul for scraps.",
    "Ember is sore, and won't haul for scraps.",
    "Acorn, Dewdrop and Ember refuse. A robin strolls up: 8 morsels gone, 30 left.",
  ]
}

test "one partner's refusal of scraps doesn't change the next partner's dice" {
  // Ember's 7 is a gamble, which would go the other way on Dewdrop's dice.
  var player = Player.new(Game.new(106), ["no", "no"])
  expect player.reply_to("offer dewdrop 5 ember 7").lines()[1..3] == [
    "Dewdrop is sore, and won't haul for scraps.",
    "Dewdrop refuses. A robin strolls up: 12 morsels gone, 48 left.",
  ]
}

test "a household that isn't sore may haul for under a tenth" {
  var player = Player.new(Game.new(4), ["no", "no"])
  expect player.reply_to("offer acorn 8 clover 4 ember 9").lines()[1..3]
    == ["Agreed! The crumb crosses Molehill Rise. You earn 27 morsels.", "Ember forgives you."]
}

test "a sore household may haul for under a tenth on a computer's offer, even after an ask" {
  var player = Player.new(Game.new(98), ["no"])
  expect player.game().sore.members() == [:dewdrop] and player.game().reward == 48
  expect player.reply_to("ask 7").lines()[..3] == [
    "Ember sighs, and finds you 7.",
    "Ember offers: Ember 35, You 7, Clover 3, Dewdrop 3 (wading 9).",
    "Agreed! The crumb crosses Puddle Flats. You earn 7 morsels.",
  ]
}

test "a sore household takes its asking price or more, even if that's under a tenth" {
  // Of 48, sore Ember asks for 4 on seed 1, and for nothing on seed 21.
  (seed, line, answer) = each(
    (1, "offer b c a e 4", "Agreed!"),
    (1, "offer b c a e 3", "Ember is sore, and won't haul for scraps."),
    (21, "offer b c d e", "Agreed!"),
    (21, "offer b c d e 1", "Agreed!"),
  )
  var player = Player.new(Game.new(u64(seed)), ["no"])
  expect player.game().sore.members() == [:ember] and player.game().reward == 48
  expect player.reply_to(line).lines()[1].starts_with(answer)
}

test "a sore household forgives for any share above its price, however small" {
  var player = Player.new(Game.new(21), ["no"])
  expect player.reply_to("offer clover 12 dewdrop 12 ember 1").lines()[..3] == [
    "You offer: You 23, Clover 12, Dewdrop 12, Ember 1 (wading 18).",
    "Agreed! The crumb crosses Puddle Flats. You earn 23 morsels.",
    "Ember forgives you.",
  ]
}

test "a low enough bid wins a place in the crew" {
  var player = Player.new(sample_game(:clover))
  expect player.reply_to("bid 17").lines()[..3] == [
    "Clover counts on six fingers, and thinks again.",
    "Clover offers: Clover 34, You 17, Bramble 9 (wading 15).",
    "Agreed! The crumb crosses Puddle Flats. You earn 17 morsels.",
  ]
}

test "an offer that's dropped for a bid is logged as withdrawn, and doesn't change the next bird" {
  var player = Player.new(Game.new(90))
  expect player.reply_to("bid 2") == """
    Dewdrop counts on six fingers, and thinks again.
    Dewdrop offers: Dewdrop 51, You 2, Clover 7 (wading 14).
    Clover refuses. A sparrow drops from the hedge: 12 morsels gone, 48 left.
    Ember offers: Ember 30, Bramble 7, Clover 5, Dewdrop 6 (wading 13).
    > You're left out. Type bid SHARE to undercut the crew, or no to stand aside.
    """

  // Ember's offer is still waiting, so it isn't listed.
  expect player.reply_to(each("log", "quit")).contains("""
    Puddle Flats (needs wading 13)
      Dewdrop offers: Dewdrop 42, Bramble 9, Clover 7, Ember 2
        -> withdrawn; you bid 2
      Dewdrop offers: Dewdrop 51, You 2, Clover 7
        -> refused by Clover; birds took 12\n\n
    """)
}

test "after too high a bid, or a no, the crew goes without the player, and nobody is sore" {
  var player = Player.new(sample_game(:clover))
  expect player.reply_to(each("bid 18", "no")).contains("crosses Puddle Flats. You walk behind.")
  expect player.game().log[0].offer.shares == [0, 0, 9, 33, 9, 9]
  expect player.game().sore.size() == 0
}

test "a bid above the reward is a typing mistake, and doesn't use up the one bid" {
  var player = Player.new(Game.new(7), ["offer b c", "yes", "yes"])
  expect player.game().reward == 80
  expect player.reply_to(each("bid 81", "bid 500")) == """
    A share is a whole number of morsels, from 0 up to the reward.
    > You're left out. Type bid SHARE to undercut the crew, or no to stand aside.
    """
  expect player.reply_to("bid 10").contains("crosses Snail Mire. You earn 10 morsels.")
}

test "a bid can be as high as what the birds have left, and no higher" {
  var game = sample_game(:bramble)
  _ = game.put(offer_of([(:bramble, 60), (:you, 0), (:ember, 0)]), false)
  var player = Player.new(game)
  expect player.screen.contains("> You're left out.") and player.game().reward == 48
  expect player.reply_to("bid 49").starts_with("A share is a whole number of morsels")
  expect player.reply_to("bid 48").starts_with("Clover would gain nothing by that")
}

test "a player who could only win a place by hauling for nothing is still asked to bid" {
  // Dewdrop plans to keep 52 and pay Clover 8. You and Ember, who'd get 7, could replace Clover.
  var player = Player.new(Game.new(219))
  expect player.screen.contains("Dewdrop 52, Clover 8 (wading 11).\n> You're left out.")
  expect player.reply_to("bid 0").lines()[1]
    == "Dewdrop offers: Dewdrop 53, You 0, Ember 7 (wading 11)."
}

test "a player who's left out is asked for a bid just when some bid would be taken" (seed: u64) {
  var game = Game.new(seed)
  while not game.is_over() {
    planned = plans.computer_offer(game)
    if not planned.crew.has(:you) {
      is_asked = Player.new(game).game().log.size == game.log.size
      could_win_a_place = any bid in 0..=game.reward {
        plans.offer_after_bid(game, planned, bid) is not none
      }

      expect is_asked == could_win_a_place
    }

    _ = game.put(planned, true)
  }
}

test "a player who's in the crew can't bid" {
  var player = Player.new(all_hands_game(:clover))
  expect player.reply_to("bid 3").contains("You can only bid when you're left out of a crew.")
  expect player.game().log.is_empty()
}

test "looking at a page changes nothing" {
  var player = Player.new(sample_game(each(Household.all)))
  prompt = player.reply_to("")
  log = copy player.game().log
  reply = player.reply_to(each(Page.all).name)
  expect reply.ends_with("\n{prompt}") and player.game().log == log
}

test "the help explains asking and soreness, and keeps the percentages to itself" {
  help_page = Player.new(sample_game(:you)).page(:help)
  expect help_page.contains(each("ask 24", "turns sore", "forgives you", "scraps", "a tenth"))
  expect not help_page.contains(each("%", "percent", "30", "70", "90"))
}

test "every listed crew can be typed in, agrees, and leaves the player what the list says" {
  var player = Player.new(sample_game(:you))
  listing = player.reply_to("crews")
  (keep, command) = listing.lines()[each(1..=6)].cut(':')
  expect keep == "  keep  42"
  expect player.reply_to(command else "").contains("You earn 42 morsels.")
}

// Replays the log with its own arithmetic, and checks each offer in it against the spec.
fn audit(game: Game) {
  var portions = [0; 6], at = 0, reward: Int = game.road[0].place.reward, sore = [false; 6]
  for index, entry in game.log {
    expect entry.stretch == game.road[at]
    expect entry.offer.shares.sum() == reward
    prices = model_prices(game.village, entry.stretch.needs, reward)

    // A sore speaker never changes its offer, and only takes the player if it has to.
    if sore[Int(entry.speaker)] {
      expect entry.outcome is not :withdrawn(_)
      crews = able_crews(game.village, entry.stretch.needs)
      expect entry.offer.crew.has(:you)
        == crews.all(crew => crew.has(0) or not crew.has(Int(entry.speaker)))
    }

    // A sore partner refuses the player's scraps.
    for seat in 1..6 {
      share = entry.offer.shares[seat]
      is_scraps = share < reward.ceil_div(10) and share < prices[seat]
      if entry.speaker == :you and sore[seat] and entry.offer.crew.seats[seat] and is_scraps {
        expect entry.outcome is :refused(refusal) and refusal.refusers.seats[seat]
      }
    }

    match entry.outcome {
      :hauled => {
        seats = [0, 1, 2, 3, 4, 5].filter(seat => entry.offer.crew.seats[seat])
        expect seats.size <= entry.stretch.needs.room
        for skill, least in entry.stretch.needs.least {
          expect seats.sum(seat => game.village.strengths[seat][skill]) >= least
        }

        for seat in seats {
          portions[seat] += entry.offer.shares[seat]
          if entry.speaker == :you and entry.offer.shares[seat] > prices[seat] {
            sore[seat] = false
          }
        }

        at += 1
        reward = if at < game.road.size { game.road[at].place.reward } else { 0 }
      }
      :refused(refusal) => {
        expect refusal.pecked > 0

        // Only a partner can refuse, and a computer household only below its price.
        expect refusal.refusers.size() > 0
        for refuser in refusal.refusers.members() {
          expect entry.offer.crew.has(refuser) and refuser != entry.speaker
          expect refuser == :you or entry.offer.share(refuser) < prices[Int(refuser)]
        }

        if refusal.refusers.has(:you) { sore[Int(entry.speaker)] = true }
        reward -= refusal.pecked
      }
      :withdrawn(counteroffer) => {
        replacement = game.log[index + 1]
        expect replacement.speaker == entry.speaker and replacement.outcome is not :withdrawn(_)
        match counteroffer {
          :bid(bid) =>
            expect not entry.offer.crew.has(:you) and replacement.offer.share(:you) == bid
          :ask(_) => expect replacement.offer.share(entry.speaker) >= prices[Int(entry.speaker)]
        }
      }
    }
  }

  expect (game.portions, game.crossed, game.reward) == (portions, at, reward)
  expect game.sore.seats == sore
}

// Types a line, and checks the player's part in each offer that this settles. It goes by the
// question on the screen, and not by the session's own record of it.
fn type_and_check(edit player: Player, line: Str) {
  question = player.reply_to("")
  logged = player.game().log.size
  reply = player.reply_to(line)
  for at, entry in player.game().log[logged..].filter(entry => entry.outcome is not :withdrawn(_)) {
    if not entry.offer.crew.has(:you) { continue }
    expect at == 0
    typed = commands.parse(line) catch _ { panic("a typing mistake settled an offer") }
    share = entry.offer.share(:you)
    is_no = typed == :no or reply.contains("won't pay that.")
    match typed {
      :yes | :no => expect question.starts_with("> Will you haul for {share}?")
      :ask(asked) => expect question.ends_with("or ask SHARE.") and (is_no or share == asked)
      :bid(bid) => expect question.starts_with("> You're left out.") and share == bid
      :offer(hires) => {
        expect question.starts_with("> Your turn") and entry.speaker == :you
        expect entry.offer.crew == Crew.of(hires.map(hire => hire.household) + [:you])
        for hire in hires {
          if hire.share is some(promised) { expect entry.offer.share(hire.household) == promised }
        }
      }
      else => panic("`{line}` put the player in a crew")
    }

    you_refused = entry.outcome is :refused(refusal) and refusal.refusers.has(:you)
    expect you_refused == is_no
  }
}

test "whatever the player types, the log keeps the rules" (seed: u64, moves: List<Move>) {
  var player = Player.new(Game.new(seed))
  for move in moves {
    if player.is_finished() { break }
    type_and_check(edit player, move.line())

    // Random offers are seldom sound, so hire the best crew to keep the game moving.
    if player.turn() is :your_offer and move is :yes {
      type_and_check(edit player, player.page(:crews).lines()[1].cut(':').1 else "")
    }
  }

  // The moves seldom get far down the road, so play on to the end.
  player.play_out(seed, (take asked, line) => type_and_check(edit asked, line))

  audit(player.game())
}

// Lists lines that are wrong at this point in the game.
fn mistakes(player: Player) -> List<Text> {
  too_much = player.game().reward + 1
  always: List<Text> = [
    "",
    "yse",
    "yes no",
    "no thanks",
    "quit now",
    "bid",
    "bid x",
    "bid -1",
    "bid 1.5",
    "bid 1 2",
    "bid {too_much}",
    "bid 1001",
    "ask",
    "ask x",
    "ask 0",
    "ask {too_much}",
    "ask 1001",
    "offer zinnia",
    "offer a a",
    "offer 3",
    "offer a 1 2",
    "offer a b c d e {too_much}",
    "offer me {too_much} a b c d e",
  ]

  out_of_turn: List<Text> = match player.turn() {
    :your_offer => ["yes", "no", "ask 1", "bid 0", "offer me 0 a 0 b 0 c 0 d 0 e 0"]
    :your_answer(offer) => ["ask {offer.share(:you)}", "bid 0", "offer a b c d e"]
    else => ["yes", "ask 1", "offer a b c d e"]
  }

  always + out_of_turn + Page.all.map(page => "{page.name}")
}

test "mistakes and pages at every question leave a whole game as it would have been" (seed: u64) {
  var careful = Player.new(Game.new(seed)), clumsy = Player.new(Game.new(seed))
  careful.play_out(seed, (take asked, line) => {
    expect clumsy.screen == asked.screen
    question = asked.screen.lines().last() else panic("there's a prompt")
    for mistake in mistakes(asked) { expect clumsy.reply_to(mistake).lines().last() == question }
    _ = clumsy.reply_to(line)
  })

  expect clumsy.screen == careful.screen
}

// Plays a game to its end. The prompt and the reply to a mistaken ask may only invite an ask that
// would be heard, and have to if there's one.
fn check_invitations(game: Game, seed: u64) {
  var player = Player.new(game)
  player.play_out(seed, (take asked, _) => {
    is_invited = asked.screen.ends_with("ask SHARE.")
    expect asked.reply_to("ask 0")
      .starts_with(if is_invited { "Ask for more than" } else { "You can't ask for more now." })

    // If any ask is heard, then so is one for all that's left.
    logged = asked.game().log.size
    _ = asked.reply_to("ask {asked.game().reward}")
    expect is_invited == (asked.game().log.size > logged)
  })
}

test "all through a game, an ask is invited just when one would be heard" (seed: u64) {
  check_invitations(Game.new(seed), seed)
}

test "where the player's price is the whole reward, an ask is invited just when one would be heard" {
  check_invitations(lopsided_game(each(Household.all)), u64(each(0..10)))
}

// Returns the numbers under "vital", "asks" and "has" in a household's row of the table.
fn row_in(table: Str, household: Household) -> List<Int> {
  row = table.lines().first_where(line => line.starts_with("  {household.title} "))
    else panic("each has a row")
  numbers = row.words().filter_map(word => word.trim_suffix("x").to_int())
  copy numbers.last_items(3)
}

test "all through a game, the table, the prompt and the crews show the model's prices" (seed: u64) {
  var player = Player.new(Game.new(seed))
  player.play_out(seed, (take asked, _) => {
    screen = copy asked.screen
    game = copy asked.game()
    counts = model_counts(game.village, game.stretch().needs)
    prices = model_prices(game.village, game.stretch().needs, game.reward)
    table = asked.reply_to("prices")
    expect table.starts_with("Reward: {game.reward} morsel")
    for seat, household in Household.all {
      expect row_in(table, household) == [counts[seat], prices[seat], game.portions[seat]]
    }

    match asked.turn() {
      :your_answer(_) => expect screen.contains("Your asking price is {prices[0]}.")
      :your_offer => {
        // The player never has to make an offer from a table that the birds have made stale.
        expect screen.ends_with(table.replace("\n>", "\n\n>"))

        listing = asked.reply_to("crews")
        listed = listing.lines().filter_map(line => line.strip_prefix("  keep"))
        expect not listed.is_empty()
        for line in listed {
          (keep, some(command)) = line.cut(':') else panic("each has a line to type")
          :offer(hires) = commands.parse(command) else panic("it's an offer")
          expect hires.all(hire => hire.share == prices[Int(hire.household)])
          expect keep.trim().to_int()
            == game.reward - hires.sum(hire => prices[Int(hire.household)])
        }
      }
      else => {}
    }
  })
}

test "after a peck, proud Acorn takes the price that's shown, and not a morsel less" {
  var player = Player.new(all_hands_game(:ember))
  screen = player.reply_to("no")
  expect screen.contains("12 morsels gone, 48 left")
  price = row_in(player.reply_to("prices"), :acorn)[1]
  expect price == 8

  (share, answer) = each((price, "Agreed!"), (price - 1, "Acorn refuses."))
  expect player.reply_to("offer a {share} b c d e").lines()[1].starts_with(answer)
}

test "after a peck, the road shows what's left of this stretch's reward" {
  var player = Player.new(sample_game(:you))
  expect player.reply_to("offer bramble 0 ember 0").contains("12 morsels gone, 48 left.")
  expect player.reply_to("road").lines()[..2] == [
    "  Puddle Flats      48 morsels  wading 14",
    "  The Twig Bridge  120 morsels  balance 12, from at most 3 households",
  ]
}

const punctuation = ascii_set(",.")

// Returns the numbers in each line of a page, leaving out the lines that have none.
fn numbers_in(page: Str) -> List<List<Int>> {
  page.lines()
    .map(line => line.words().filter_map(word => word.trim_chars(punctuation).to_int()))
    .filter(numbers => not numbers.is_empty())
}

test "the pages agree with the game all through it, and account for all 800 morsels" (seed: u64) {
  var player = Player.new(Game.new(seed))
  player.play_out(seed, (take asked, _) => {
    game = copy asked.game()
    expect numbers_in(asked.page(:village))
      == game.village.strengths.map(strengths => strengths.map(strength => Int(strength)))

    // Each line of the road has a reward, the needs, and any limit on the crew.
    ahead = numbers_in(asked.page(:road))
    expect ahead.size == game.road.size - game.crossed
    for at, stretch in game.road[game.crossed..] {
      expect ahead[at][0] == if at == 0 { game.reward } else { stretch.place.reward }
      needs = stretch.needs.least.filter(least => least > 0)
      expect ahead[at][1..] == if stretch.place == :bridge { needs + [3] } else { needs }
    }

    expect numbers_in(asked.page(:prices))[0] == ahead[0]

    // The log ends with the portions and what the birds took. The rest is still on the road.
    shared_out = numbers_in(asked.page(:log)).last() else panic("there's a row of portions")
    expect shared_out[..6] == game.portions and shared_out[6] == game.pecked
    expect shared_out.sum() + ahead.sum(numbers => numbers[0]) == 800
  })
}

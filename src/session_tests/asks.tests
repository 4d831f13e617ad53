// Asking a speaker for a larger share.
import ../game { Game }
import ../samples { lopsided_game }
import ../session { Player }
import ../village { Household }

// Clover then offers the player all 38 morsels that the birds have left.
fn offered_everything() -> Player { Player.new(Game.new(81298), ["offer a b c", "no", "no"]) }

// Plays a game to its end. The prompt and the reply to a mistaken ask may only invite an ask that
// would be heard, and have to if there's one.
fn check_invitations(game: Game, seed: u64) {
  var player = Player.new(game)
  player.play_out(seed, (take asked, _) => {
    is_invited = asked.screen.ends_with("ask SHARE.")
    expect asked.reply_to("ask 0")
      .starts_with(if is_invited { "Ask for more than" } else { "You can't ask for more now." })

    // If any ask is heard, then so is one for all that's left.
    logged = asked.game().log.size
    _ = asked.reply_to("ask {asked.game().reward}")
    expect is_invited == (asked.game().log.size > logged)
  })
}

test "a speaker pays an ask that leaves it its fallback's share, less its give" {
  // Dewdrop would keep 40 without you, and gives 11 of its price of 16.
  var player = Player.new(Game.new(72))
  expect player.reply_to("ask 24").lines()[..3] == [
    "Dewdrop sighs, and finds you 24.",
    "Dewdrop offers: Dewdrop 29, You 24, Acorn 3, Clover 4 (wading 18).",
    "Agreed! The crumb crosses Puddle Flats. You earn 24 morsels.",
  ]
  expect player.reply_to(each("ask 5", "ask 5000"))
    .starts_with("You can't ask for more now.\n> You're left out.")
  expect player.reply_to("ask").starts_with("A share is a whole number of morsels")
  expect player.reply_to("quit").lines()[3..7] == [
    "  Dewdrop offers: Dewdrop 42, You 11, Acorn 3, Clover 4",
    "    -> withdrawn; you asked 24",
    "  Dewdrop offers: Dewdrop 29, You 24, Acorn 3, Clover 4",
    "    -> hauled",
  ]
}

test "a speaker who's asked a morsel more than it would pay puts its fallback, with no bid" {
  var player = Player.new(Game.new(72))
  expect player.reply_to("ask 25").lines()[..3] == [
    "Dewdrop won't pay that.",
    "Dewdrop offers: Dewdrop 40, Acorn 3, Bramble 8, Ember 9 (wading 18).",
    "Agreed! The crumb crosses Puddle Flats. You walk behind.",
  ]
  expect player.reply_to("quit").lines()[3..7] == [
    "  Dewdrop offers: Dewdrop 42, You 11, Acorn 3, Clover 4",
    "    -> withdrawn; you asked 25",
    "  Dewdrop offers: Dewdrop 40, Acorn 3, Bramble 8, Ember 9",
    "    -> hauled",
  ]
}

test "a speaker with no fallback pays an ask for all but its own price" {
  var player = Player.new(Game.new(1523))
  expect player.reply_to("ask 46").lines()[..3] == [
    "Ember sighs, and finds you 46.",
    "Ember offers: Ember 9, You 46, Clover 5 (wading 13).",
    "Agreed! The crumb crosses Puddle Flats. You earn 46 morsels.",
  ]
}

test "an ask that a speaker with no fallback can't pay is just like a no" {
  var asker = Player.new(Game.new(1523)), refuser = Player.new(Game.new(1523))
  reply = asker.reply_to(each("ask 47", "ask 60"))
  expect reply.starts_with("Ember won't pay that.\nYou refuse. A sparrow drops from the hedge: 12")
  expect reply == "Ember won't pay that.\n{refuser.reply_to("no")}"
  expect asker.reply_to("quit") == refuser.reply_to("quit")
}

test "a mistaken ask is explained, and doesn't use up the one ask" {
  (line, explanation) = each(
    ("ask 11", "Ask for more than 11, and at most 60."),
    ("ask 61", "Ask for more than 11, and at most 60."),
    ("ask 5000", "Ask for more than 11, and at most 60."),
    ("ask many", "A share is a whole number of morsels, from 0 up to the reward."),
  )
  var player = Player.new(Game.new(72))
  expect player.reply_to(line)
    == "{explanation}\n> Will you haul for 11? Your asking price is 13. Type yes, no or ask SHARE."
  expect player.reply_to("ask 12").starts_with("Dewdrop sighs, and finds you 12.")
}

test "a player who's offered all that's left isn't invited to ask, and can't" {
  var player = offered_everything()
  game = copy player.game()
  prompt = "> Will you haul for 38? Your asking price is 38. Type yes or no."
  expect player.reply_to("") == prompt
  expect player.reply_to(each("ask 5", "ask 38", "ask 39", "ask 5000"))
    == "You can't ask for more now.\n{prompt}"
  expect player.reply_to("ask many")
    == "A share is a whole number of morsels, from 0 up to the reward.\n{prompt}"
  expect player.game().log == game.log
  expect player.reply_to("yes")
    .starts_with("Agreed! The crumb crosses Molehill Rise. You earn 38 morsels.")
}

test "a player who's offered a whole unpecked reward can't ask for more" {
  var player = Player.new(Game.new(140891), ["no", "yes", "offer a 12 b 12 e 12", "no", "yes"])
  expect player.reply_to("ask 80") == """
    You can't ask for more now.
    > Will you haul for 80? Your asking price is 80. Type yes or no.
    """
  expect player.reply_to("yes")
    .starts_with("Agreed! The crumb crosses Snail Mire. You earn 80 morsels.")
}

test "a no to all that's left still makes the speaker sore, and a smaller offer can be haggled" {
  var player = offered_everything()
  expect player.reply_to("ask 5000").lines()[0] == "You can't ask for more now."
  expect player.reply_to("no").lines()[..2] == [
    "You refuse. A pigeon blots out the sun: 8 morsels gone, 30 left.",
    "Clover is sore at you.",
  ]
  expect player.reply_to("ask 1") == """
    Ask for more than 24, and at most 30.
    > Will you haul for 24? Your asking price is 30. Type yes, no or ask SHARE.
    """
}

test "all through a game, an ask is invited just when one would be heard" (seed: u64) {
  check_invitations(Game.new(seed), seed)
}

test "where the player's price is the whole reward, an ask is invited just when one would be heard" {
  check_invitations(lopsided_game(each(Household.all)), u64(each(0..10)))
}

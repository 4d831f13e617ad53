// Turning sore, speaking while sore, and forgiving. What a sore partner refuses is in scraps.tests.
import ../game { Game }
import ../samples { all_hands_game }
import ../session { Player }

test "a refused speaker is sore, until it hauls for the player at more than its price" {
  var player = Player.new(Game.new(137))
  var reply = player.reply_to("no")
  expect reply.lines()[..2] == [
    "You refuse. A sparrow drops from the hedge: 12 morsels gone, 48 left.",
    "Ember is sore at you.",
  ]
  expect reply.contains("  Ember         7    17x    14    0  reckless, bends a little (sore)\n")

  reply = player.reply_to("offer dewdrop 6 ember 15")
  expect reply.lines()[1..4]
    == ["Agreed! The crumb crosses Puddle Flats. You earn 27 morsels.", "Ember forgives you.", ""]
  expect not reply.contains("sore")
}

test "a sore speaker puts its fallback, without asking the player" {
  // Ember's 8 is just its price, so it stays sore.
  var player = Player.new(Game.new(1928), ["no", "offer dewdrop 8 ember 8", "no", "no", "no"])
  expect player.reply_to("no").lines()[..4] == [
    "Bramble refuses. A sparrow drops from the hedge: 16 morsels gone, 64 left.",
    "Ember offers: Ember 31, Acorn 11, Bramble 13, Clover 9 (pulling 16 and balance 11).",
    "Ember is sore, and won't hear a bid.",
    "Bramble and Clover refuse. Two finches land like thunder: 13 morsels gone, 51 left.",
  ]
}

test "a sore speaker with no fallback offers a place, but won't haggle" {
  var player = Player.new(Game.new(1848), ["no", "offer dewdrop 7 ember 7", "no"])
  prompt = "> Will you haul for 30? Your asking price is 40. Type yes or no."
  expect player.reply_to("yes").lines().last_items(3) == [
    "Ember offers: Ember 84, You 30, Clover 6 (balance 14).",
    "Ember can't do without you.",
    prompt,
  ]
  expect player.reply_to(each("ask 31", "ask 30", "ask 5000"))
    == "You can't ask for more now.\n{prompt}"
  expect player.reply_to("ask x").starts_with("A share is a whole number of morsels")

  // It's sore already, so that isn't said again.
  expect player.reply_to("no").lines()[..2]
    == ["You refuse. Two finches land like thunder: 24 morsels gone, 96 left.", ""]
}

test "a speaker who isn't sore hears an ask, though its neighbor is sore" {
  var player = Player.new(Game.new(681097), ["no"])
  expect player.game().sore.members() == [:dewdrop]
  expect player.reply_to("ask 49") == """
    Ask for more than 36, and at most 48.
    > Will you haul for 36? Your asking price is 48. Type yes, no or ask SHARE.
    """
  expect player.reply_to("ask 37").lines()[..3] == [
    "Ember sighs, and finds you 37.",
    "Ember offers: Ember 11, You 37 (wading 8).",
    "Agreed! The crumb crosses Puddle Flats. You earn 37 morsels.",
  ]
}

test "households forgive in seating order, even as the crumb gets home" {
  var player = Player.new(all_hands_game(:dewdrop))
  expect player.reply_to("no").lines()[1] == "Dewdrop is sore at you."
  expect player.reply_to("no").lines()[1] == "Ember is sore at you."
  expect player.reply_to("offer e 7 d 7 a 7 b c").lines()[2..6]
    == ["Dewdrop forgives you.", "Ember forgives you.", "", "THE LOG"]
}

test "a sore household forgives for any share above its price, however small" {
  var player = Player.new(Game.new(21), ["no"])
  expect player.reply_to("offer clover 12 dewdrop 12 ember 1").lines()[..3] == [
    "You offer: You 23, Clover 12, Dewdrop 12, Ember 1 (wading 18).",
    "Agreed! The crumb crosses Puddle Flats. You earn 23 morsels.",
    "Ember forgives you.",
  ]
}

// The shares that a sore partner won't haul for.
import ../game { Game }
import ../session { Player }

test "a sore household refuses 5 of 60 as scraps, and it's an ordinary refusal" {
  var player = Player.new(Game.new(65), ["no", "no"])
  expect player.reply_to("offer clover 7 dewdrop 5").lines()[..4] == [
    "You offer: You 48, Clover 7, Dewdrop 5 (pulling 16).",
    "Dewdrop is sore, and won't haul for scraps.",
    "Dewdrop refuses. A robin strolls up: 12 morsels gone, 48 left.",
    "Acorn offers: Acorn 33, Clover 3, Dewdrop 8, Ember 4 (pulling 17).",
  ]
  expect player.game().sore.members() == [:dewdrop]
  expect player.reply_to("quit").contains(
    "  You offer: You 48, Clover 7, Dewdrop 5\n    -> refused by Dewdrop; birds took 12\n"
  )
}

test "a sore household may haul for 6 of 60, which isn't scraps" {
  var player = Player.new(Game.new(65), ["no", "no"])
  expect player.reply_to("offer clover 7 dewdrop 6").lines()[..2] == [
    "You offer: You 47, Clover 7, Dewdrop 6 (pulling 16).",
    "Agreed! The crumb crosses Molehill Rise. You earn 47 morsels.",
  ]
}

test "scraps go by what the birds have left, so 4 of 48 is scraps and 5 isn't" {
  var player = Player.new(Game.new(33), ["no"])
  expect player.reply_to("offer clover 17 ember 4").lines()[1..3] == [
    "Ember is sore, and won't haul for scraps.",
    "Ember refuses. Two finches land like thunder: 10 morsels gone, 38 left.",
  ]

  player = Player.new(Game.new(33), ["no"])
  expect player.reply_to("offer clover 17 ember 5").lines()[1]
    == "Agreed! The crumb crosses Puddle Flats. You earn 26 morsels."
}

test "a sore household takes its asking price or more, even if that's under a tenth" {
  // Of 48, sore Ember asks for 4 on seed 1, and for nothing on seed 21.
  (seed, line, answer) = each(
    (1, "offer b c a e 4", "Agreed!"),
    (1, "offer b c a e 3", "Ember is sore, and won't haul for scraps."),
    (21, "offer b c d e", "Agreed!"),
    (21, "offer b c d e 1", "Agreed!"),
  )
  var player = Player.new(Game.new(u64(seed)), ["no"])
  expect player.game().sore.members() == [:ember] and player.game().reward == 48
  expect player.reply_to(line).lines()[1].starts_with(answer)
}

test "a household that isn't sore may haul for under a tenth" {
  var player = Player.new(Game.new(4), ["no", "no"])
  expect player.reply_to("offer acorn 8 clover 4 ember 9").lines()[1..3]
    == ["Agreed! The crumb crosses Molehill Rise. You earn 27 morsels.", "Ember forgives you."]
}

test "a sore household may haul for under a tenth on a computer's offer, even after an ask" {
  var player = Player.new(Game.new(98), ["no"])
  expect player.game().sore.members() == [:dewdrop] and player.game().reward == 48
  expect player.reply_to("ask 7").lines()[..3] == [
    "Ember sighs, and finds you 7.",
    "Ember offers: Ember 35, You 7, Clover 3, Dewdrop 3 (wading 9).",
    "Agreed! The crumb crosses Puddle Flats. You earn 7 morsels.",
  ]
}

test "those who scorn scraps say so in seating order, and then all who refuse are named" {
  var player = Player.new(Game.new(30), ["no", "no"])
  expect player.reply_to("offer ember 3 dewdrop 3 bramble 5 acorn 7").lines()[..4] == [
    "You offer: You 20, Acorn 7, Bramble 5, Dewdrop 3, Ember 3 (wading 22).",
    "Dewdrop is sore, and won't haul for scraps.",
    "Ember is sore, and won't haul for scraps.",
    "Acorn, Dewdrop and Ember refuse. A robin strolls up: 8 morsels gone, 30 left.",
  ]
}

test "one partner's refusal of scraps doesn't change the next partner's dice" {
  // Ember's 7 is a gamble, which would go the other way on Dewdrop's dice.
  var player = Player.new(Game.new(106), ["no", "no"])
  expect player.reply_to("offer dewdrop 5 ember 7").lines()[1..3] == [
    "Dewdrop is sore, and won't haul for scraps.",
    "Dewdrop refuses. A robin strolls up: 12 morsels gone, 48 left.",
  ]
}

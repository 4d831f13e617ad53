// The player's yes or no to a computer's offer.
import ../game { Game }
import ../samples { all_hands_game }
import ../session { Player }

test "an offer of a place comes with the crew that the speaker would hire instead" {
  (seed, ending) = each(
    (
      72,
      "Clover 4 (wading 18).\nWithout you, Dewdrop would hire Acorn, Bramble and Ember.\n> Will",
    ),
    (137, "Dewdrop 5 (wading 14).\nWithout you, Ember would hire Clover and Dewdrop.\n> Will"),
    (1523, "Clover 5 (wading 13).\nEmber can't do without you.\n> Will"),
  )
  var player = Player.new(Game.new(u64(seed)))
  expect player.screen.contains(ending)
}

test "a yes hauls for the offered share, and an offer out of turn is turned away" {
  var player = Player.new(all_hands_game(:clover))
  expect player.screen.ends_with(
    "> Will you haul for 10? Your asking price is 10. Type yes, no or ask SHARE."
  )
  expect player.reply_to("offer b e").starts_with("It's Clover's turn")
  expect player.reply_to("yes")
    .starts_with("Agreed! The crumb crosses Puddle Flats. You earn 10 morsels.")
  expect player.is_finished()
}

// The player's own offer.
import ../samples { sample_game }
import ../session { Player }

test "the player keeps all that their offer doesn't give the partners" {
  var player = Player.new(sample_game(:you))
  reply =
    player.reply_to(each("offer bramble 9 ember 9", "o b e", "offer me 42, b 9, e", "o me b e"))
  expect reply.lines()[..2] == [
    "You offer: You 42, Bramble 9, Ember 9 (wading 15).",
    "Agreed! The crumb crosses Puddle Flats. You earn 42 morsels.",
  ]
  expect player.game().log[0].offer.shares == [42, 0, 9, 0, 0, 9]
  expect player.game().portion(:you) == 42
}

test "a mistake on the player's turn is explained, and costs nothing" {
  (line, explanation) = each(
    ("offer b 40 e 21", "Those shares add up to 61, and the reward is exactly 60."),
    ("offer me 41 b 9 e 9", "Those shares add up to 59, and the reward is exactly 60."),
    ("offer bramble 30", "Your crew of 2 has wading 11.\nThis stretch needs wading 14."),
    ("offer b 9.5 e 9.5", "A share is a whole number of morsels, from 0 up to the reward."),
    ("yes", "Nobody has offered you anything."),
  )
  var player = Player.new(sample_game(:you))
  expect player.reply_to(line).starts_with("{explanation}\n> Your turn to divide 60.")
  expect player.game().log.is_empty() and player.game().reward == 60
}

test "a greedy offer feeds the birds, and the next household speaks" {
  var player = Player.new(sample_game(:you))
  lines = player.reply_to("offer bramble 0 ember 0").lines().map(line => "{line}")
  expect lines[1]
    == "Bramble and Ember refuse. A sparrow drops from the hedge: 12 morsels gone, 48 left."
  expect lines[2].starts_with("Acorn offers: ")
}

test "every listed crew can be typed in, agrees, and leaves the player what the list says" {
  var player = Player.new(sample_game(:you))
  listing = player.reply_to("crews")
  (keep, command) = listing.lines()[each(1..=6)].cut(':')
  expect keep == "  keep  42"
  expect player.reply_to(command else "").contains("You earn 42 morsels.")
}

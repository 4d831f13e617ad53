// The end of the game, when the birds eat a whole reward. The verdicts are in view.tests.
import ../game { Game }
import ../samples { all_hands_game }
import ../session { Player }

// After fourteen refusals, Bramble offers the player a place, and would keep the last morsel.
fn at_the_last_morsel() -> Player {
  round: List<Str> = ["offer acorn 0 dewdrop 0", "no", "no", "no", "no", "no"]
  Player.new(Game.new(1244), round + round + round[..2])
}

test "a player who is always needed and always refuses strands the crumb" {
  var player = Player.new(all_hands_game(:clover))
  while not player.is_finished() {
    _ = player.reply_to(
      if player.turn() is :your_offer { "offer a 0 b 0 c 0 d 0 e 0" } else { "no" }
    )
  }

  expect player.screen.contains("The birds have eaten the whole reward, and nobody wins.")
  expect (player.game().crossed, player.game().pecked) == (0, 60)
}

test "a quarrel goes on until the birds have eaten the last morsel, and ends then" {
  var player = at_the_last_morsel()
  expect player.game().reward == 1 and not player.is_finished()
  reply = player.reply_to("no")
  expect reply.starts_with("You refuse. A wren darts in: 1 morsel gone, 0 left.\n\nTHE LOG")
  expect reply.ends_with("The birds have eaten the whole reward, and nobody wins.")
  expect player.is_finished() and player.game().pecked == 60
}

test "a deal over the last morsel still moves the crumb" {
  var player = at_the_last_morsel()
  reply = player.reply_to("yes")
  expect reply.starts_with("Agreed! The crumb crosses Puddle Flats. You earn 0 morsels.")
  expect reply.contains("2 of 9: Molehill Rise") and not player.is_finished()
  expect player.game().log[14].offer.shares == [0, 0, 1, 0, 0, 0]
}

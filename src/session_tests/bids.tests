// Bidding for a place in a crew that leaves the player out.
import ../game { Game }
import ../plans
import ../samples { all_hands_game, offer_of, sample_game }
import ../session { Player }

test "a low enough bid wins a place in the crew" {
  var player = Player.new(sample_game(:clover))
  expect player.reply_to("bid 17").lines()[..3] == [
    "Clover counts on six fingers, and thinks again.",
    "Clover offers: Clover 34, You 17, Bramble 9 (wading 15).",
    "Agreed! The crumb crosses Puddle Flats. You earn 17 morsels.",
  ]
}

test "after too high a bid, or a no, the crew goes without the player, and nobody is sore" {
  var player = Player.new(sample_game(:clover))
  expect player.reply_to(each("bid 18", "no")).contains("crosses Puddle Flats. You walk behind.")
  expect player.game().log[0].offer.shares == [0, 0, 9, 33, 9, 9]
  expect player.game().sore.size() == 0
}

test "an offer that's dropped for a bid is logged as withdrawn, and doesn't change the next bird" {
  var player = Player.new(Game.new(90))
  expect player.reply_to("bid 2") == """
    Dewdrop counts on six fingers, and thinks again.
    Dewdrop offers: Dewdrop 51, You 2, Clover 7 (wading 14).
    Clover refuses. A sparrow drops from the hedge: 12 morsels gone, 48 left.
    Ember offers: Ember 30, Bramble 7, Clover 5, Dewdrop 6 (wading 13).
    > You're left out. Type bid SHARE to undercut the crew, or no to stand aside.
    """

  // Ember's offer is still waiting, so it isn't listed.
  expect player.reply_to(each("log", "quit")).contains("""
    Puddle Flats (needs wading 13)
      Dewdrop offers: Dewdrop 42, Bramble 9, Clover 7, Ember 2
        -> withdrawn; you bid 2
      Dewdrop offers: Dewdrop 51, You 2, Clover 7
        -> refused by Clover; birds took 12\n\n
    """)
}

test "a bid above the reward is a typing mistake, and doesn't use up the one bid" {
  var player = Player.new(Game.new(7), ["offer b c", "yes", "yes"])
  expect player.game().reward == 80
  expect player.reply_to(each("bid 81", "bid 500")) == """
    A share is a whole number of morsels, from 0 up to the reward.
    > You're left out. Type bid SHARE to undercut the crew, or no to stand aside.
    """
  expect player.reply_to("bid 10").contains("crosses Snail Mire. You earn 10 morsels.")
}

test "a bid can be as high as what the birds have left, and no higher" {
  var game = sample_game(:bramble)
  _ = game.put(offer_of([(:bramble, 60), (:you, 0), (:ember, 0)]), false)
  var player = Player.new(game)
  expect player.screen.contains("> You're left out.") and player.game().reward == 48
  expect player.reply_to("bid 49").starts_with("A share is a whole number of morsels")
  expect player.reply_to("bid 48").starts_with("Clover would gain nothing by that")
}

test "a player who's in the crew can't bid" {
  var player = Player.new(all_hands_game(:clover))
  expect player.reply_to("bid 3").contains("You can only bid when you're left out of a crew.")
  expect player.game().log.is_empty()
}

test "a player who could only win a place by hauling for nothing is still asked to bid" {
  // Dewdrop plans to keep 52 and pay Clover 8. You and Ember, who'd get 7, could replace Clover.
  var player = Player.new(Game.new(219))
  expect player.screen.contains("Dewdrop 52, Clover 8 (wading 11).\n> You're left out.")
  expect player.reply_to("bid 0").lines()[1]
    == "Dewdrop offers: Dewdrop 53, You 0, Ember 7 (wading 11)."
}

test "a player who's left out is asked for a bid just when some bid would be taken" (seed: u64) {
  var game = Game.new(seed)
  while not game.is_over() {
    planned = plans.computer_offer(game)
    if not planned.crew.has(:you) {
      is_asked = Player.new(game).game().log.size == game.log.size
      could_win_a_place = any bid in 0..=game.reward {
        plans.offer_after_bid(game, planned, bid) is not none
      }

      expect is_asked == could_win_a_place
    }

    _ = game.put(planned, true)
  }
}

import ./samples { all_hands_game, offer_of, sample_game }

test "the ending shows every offer, every crew and the final portions" {
  var game = sample_game(:you)
  _ = game.put(offer_of([(:you, 60), (:bramble, 0), (:ember, 0)]), true)
  _ = game.put(offer_of([(:acorn, 8), (:you, 20), (:bramble, 10), (:ember, 10)]), true)
  _ = game.put(offer_of([(:bramble, 90), (:you, 0), (:clover, 30)]), true)
  expect ending(game) == """
    THE LOG
    Puddle Flats (needs wading 14)
      You offer: You 60, Bramble 0, Ember 0
        -> refused by Bramble and Ember; birds took 12
      Acorn offers: Acorn 8, You 20, Bramble 10, Ember 10
        -> hauled
    The Twig Bridge (needs balance 12, from at most 3 households)
      Bramble offers: Bramble 90, You 0, Clover 30
        -> hauled

    FINAL PORTIONS
                       You  Acorn  Bramble  Clover  Dewdrop  Ember  Birds
      Puddle Flats      20      8       10       -        -     10     12
      The Twig Bridge    0      -       90      30        -      -      0
      Portions          20      8      100      30        0     10     12

    The crumb is home! Bramble wins with 100 morsels. You come third, with 20.
    """
}

test "a tie is shared" {
  var game = all_hands_game(:you)
  _ = game.put(Offer { crew: Crew.of(Household.all), shares: [10; 6] }, true)
  expect verdict(game)
    .contains("Acorn, Bramble, Clover, Dewdrop, Ember and you win with 10 morsels.")
}

test "the player's rank only counts those who have more, if only by a morsel" {
  var game = all_hands_game(:you)
  _ = game.put(Offer { crew: Crew.of(Household.all), shares: [9, 11, 10, 10, 10, 10] }, true)
  expect verdict(game).ends_with("Acorn wins with 11 morsels. You come last, with 9.")

  game = sample_game(:you)
  _ = game.put(offer_of([(:you, 30), (:bramble, 15), (:ember, 15)]), true)
  _ = game.put(offer_of([(:acorn, 60), (:you, 15), (:clover, 45)]), true)
  expect verdict(game).ends_with("You come second, with 45.")
}

test "leaving early names no winner" {
  expect ending(sample_game(:you)).ends_with("You wander home, and leave the crumb on the road.")
}

import ./samples { offer_of, sample_game }

test "a deal pays the crew and brings on the next stretch and speaker" {
  var game = sample_game(:you)
  expect game.put(offer_of([(:you, 39), (:bramble, 10), (:clover, 11)]), true) == :hauled
  expect game.portions == [39, 0, 10, 11, 0, 0]
  expect (game.crossed, game.reward, game.speaker) == (1, 120, :acorn)

  expect game.put(offer_of([(:acorn, 30), (:you, 1), (:clover, 89)]), true) == :hauled
  expect game.portions == [40, 30, 10, 100, 0, 0]
  expect game.is_home() and game.is_over()
}

test "the birds peck once for a refused offer, however many refuse it" {
  var game = sample_game(:you)
  outcome = game.put(offer_of([(:you, 60), (:bramble, 0), (:ember, 0)]), true)
  expect outcome == :refused(Refusal {
    refusers: Crew.of([:bramble, :ember]),
    scorners: crews.nobody,
    pecked: 12,
  })

  expect (game.crossed, game.reward, game.pecked, game.speaker) == (0, 48, 12, :acorn)
  expect game.portions == [0; 6]
}

test "the player can only stop an offer that needs the player" {
  var game = sample_game(:ember)
  outcome = game.put(offer_of([(:ember, 10), (:you, 40), (:clover, 10)]), false)
  expect outcome
    == :refused(Refusal { refusers: Crew.of([:you]), scorners: crews.nobody, pecked: 12 })
  expect game.speaker == :you

  game = sample_game(:ember)
  without_you = offer_of([(:ember, 30), (:bramble, 10), (:clover, 10), (:dewdrop, 10)])
  expect game.put(without_you, false) == :hauled
}

test "an unsound offer is turned back" {
  var game = sample_game(:you)
  expect game.put(offer_of([(:you, 30), (:acorn, 30)]), true) fails :unfit_crew
  expect game.put(offer_of([(:you, 40), (:bramble, 11), (:clover, 11)]), true) fails :wrong_total
  expect game.log.is_empty() and game.reward == 60
}

test "the birds take a fifth, rounded up" {
  expect [60, 48, 5, 1].map(reward => peck(reward)) == [12, 10, 1, 1]
}

test "the player's no makes the speaker sore, even if others refuse too" {
  var game = sample_game(:ember)
  _ = game.put(offer_of([(:ember, 40), (:you, 20), (:bramble, 0)]), false)
  expect game.log[0].outcome
    == :refused(Refusal { refusers: Crew.of([:you, :bramble]), scorners: crews.nobody, pecked: 12 })
  expect game.sore.members() == [:ember]
}

test "nobody is sore at a player who said yes, or wasn't asked" {
  (partner, you_agree) = each((Household.you, true), (Household.dewdrop, false))
  var game = sample_game(:ember)
  offer = offer_of([(:ember, 30), (partner, 20), (:clover, 10), (:bramble, 0)])
  expect game.put(offer, you_agree) is :refused(_)
  expect game.sore.size() == 0
}

// It's the player's turn to divide 48, of which Ember and Bramble each ask for 7.
fn game_with_ember_sore() -> Game {
  var game = sample_game(:ember)
  _ = game.put(offer_of([(:ember, 10), (:you, 40), (:clover, 10)]), false)
  game
}

test "it takes a morsel more than today's price to be forgiven" {
  (share, is_sore) = each((7, true), (8, false))
  var game = game_with_ember_sore()
  expect game.put(offer_of([(:you, 41 - share), (:ember, share), (:bramble, 7)]), true) == :hauled
  expect game.sore.has(:ember) == is_sore
}

test "a generous offer earns no forgiveness if it's refused, or is somebody else's" {
  var game = game_with_ember_sore()
  expect game.put(offer_of([(:you, 18), (:ember, 30), (:bramble, 0)]), true) is :refused(_)
  expect game.sore.has(:ember)
  expect game.put(offer_of([(:acorn, 0), (:you, 1), (:ember, 27), (:bramble, 10)]), true) == :hauled
  expect game.sore.has(:ember)
}

test "a refusal tells those who scorn scraps from those who only want more" {
  var game = game_with_ember_sore()
  expect game.put(offer_of([(:you, 44), (:ember, 4), (:bramble, 0)]), true) == :refused(Refusal {
    refusers: Crew.of([:bramble, :ember]),
    scorners: Crew.of([:ember]),
    pecked: 10,
  })
}

import ./model { model_fallback, model_least_kept }
import ./samples { all_hands_game, offer_of, sample_game }

test "a speaker hires the cheapest crew, and keeps the rest" {
  // Three partners at 9 are cheaper than You at 23 and one other.
  expect computer_offer(sample_game(:clover))
    == offer_of([(:clover, 33), (:bramble, 9), (:dewdrop, 9), (:ember, 9)])
}

test "a grasping speaker offers less than the asking prices" {
  expect computer_offer(sample_game(:bramble))
    == offer_of([(:bramble, 42), (:clover, 5), (:dewdrop, 6), (:ember, 7)])
}

test "a speaker whom nobody needs still joins its own crew" {
  expect computer_offer(sample_game(:acorn)).crew
    == Crew.of([:acorn, :bramble, :clover, :dewdrop, :ember])
}

test "between equal crews, a speaker hires the poorest" {
  // Everyone hauls the first stretch, and one earns a morsel less than the others.
  poorest: Household = each(:you, :acorn, :bramble, :ember)
  var shares: Shares = [10, 10, 10, 11, 10, 10]
  shares[Int(poorest)] = 9
  var game = sample_game(:bramble)
  expect game.put(Offer { crew: Crew.of(Household.all), shares }, true) == :hauled

  // On the bridge Clover takes Dewdrop, who is cheap, and any one of those four, who ask the same.
  expect computer_offer(game).crew == Crew.of([:clover, :dewdrop, poorest])
}

test "only lean crews are worth listing" {
  game = sample_game(:you)
  expect choices(game, asking_prices(game.terms())).map(offer => offer.crew.size())
    == [3, 3, 3, 3, 3, 3]
}

test "a player who always agrees gets the crumb home" (seed: u64) {
  var game = Game.new(seed)
  while not game.is_over() { _ = game.put(computer_offer(game), true) }
  expect game.is_home()
  expect game.portions.sum() + game.pecked == 800
  expect game.log.count(entry => entry.speaker == :you) >= 2
}

test "a player who always refuses can't make the game last forever" (seed: u64) {
  var game = Game.new(seed)
  while not game.is_over() { _ = game.put(computer_offer(game), false) }
  expect game.log.size <= 9 * 18  // It takes 18 pecks to eat the largest reward.
}

test "a bid has to leave the speaker better off" {
  // The player can stand in for two of Clover's partners, who get 9 each.
  game = sample_game(:clover)
  planned = computer_offer(game)
  expect offer_after_bid(game, planned, 17) == offer_of([(:clover, 34), (:you, 17), (:bramble, 9)])
  expect offer_after_bid(game, planned, each(18, 61, 1000)) is none
}

test "a bid that's taken is a sound offer, and pays the player just what was bid" (
  seed: u64,
  bid: u8,
) {
  var game = Game.new(seed)
  while not game.is_over() {
    var offer = computer_offer(game)
    if not offer.crew.has(:you) and offer_after_bid(game, offer, bid) is some(better) {
      expect better.share(:you) == bid
      offer = better
    }

    _ = game.put(offer, true)
  }
}

test "a speaker who leaves the player out anyway has that offer as its fallback" {
  game = sample_game(:clover)
  expect fallback(game) == computer_offer(game)
}

test "a speaker has no fallback if every crew needs the player" {
  expect fallback(all_hands_game(:clover)) is none
}

fn shares_by_seat(offer: Offer) -> List<Int?> {
  Household.all.map(member => if offer.crew.has(member) { Int(offer.share(member)) } else { none })
}

test "all through a game, the fallback is the model's" (seed: u64) {
  var game = Game.new(seed)
  while not game.is_over() {
    expect fallback(game).map(offer => shares_by_seat(offer)) == model_fallback(game)
    _ = game.put(computer_offer(game), game.log.size % 3 > 0)
  }
}

test "all through a game, a speaker pays just the asks that the model does" (seed: u64) {
  var game = Game.new(seed)
  while not game.is_over() {
    shown = computer_offer(game)
    if game.speaker != :you and shown.crew.has(:you) {
      between_them = shown.share(game.speaker) + shown.share(:you)
      most = between_them - model_least_kept(game)
      for share in shown.share(:you) + 1..=game.reward {
        raised = offer_after_ask(game, shown, share)
        expect (raised is not none) == (share <= most)
        if raised is some(offer) {
          var shares = shown.shares
          shares[0] = share
          shares[Int(game.speaker)] = between_them - share
          expect offer == Offer { crew: shown.crew, shares }
        }
      }
    }

    _ = game.put(shown, game.log.size % 3 > 0)
  }
}

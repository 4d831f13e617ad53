// A slow, plain version of the prices and of haggling, for tests to compare the game with.
import ./crews { Needs }
import ./game { Game }
import ./village { Village }

// The model lists crews as lists of seats, and calls none of the game's rules.
pub fn able_crews(village: Village, needs: Needs) -> List<List<Int>> {
  var groups: List<List<Int>> = [[]]
  for seat in 0..6 { groups += groups.map(group => group + [seat]) }
  groups.filter(
    group => group.size <= needs.room and [0, 1, 2].all(skill => {
      group.sum(seat => village.strengths[seat][skill]) >= needs.least[skill]
    })
  )
}

pub fn model_counts(village: Village, needs: Needs) -> List<Int> {
  able = able_crews(village, needs)
  List.filled_by(6, seat => able.count(group => not able.has(group.filter(other => other != seat))))
}

pub fn model_prices(village: Village, needs: Needs, reward: Int) -> List<Int> {
  counts = model_counts(village, needs)
  counts.map(count => reward * count / counts.sum())
}

// These are percentages, in seating order.
const gives = [50, 0, 30, 90, 70, 50]
const squeezes = [0, 50, 60, 0, 40, 50]

// Returns each seat's share in the speaker's best offer without the player, or none for a seat that
// stays at home.
pub fn model_fallback(game: Game) -> List<Int?>? {
  speaker = Int(game.speaker)
  needs = game.road[game.crossed].needs
  prices = model_prices(game.village, needs, game.reward)
  wages = List.filled_by(6, seat => {
    if seat == speaker { return 0 }
    prices[seat] - prices[seat] * gives[seat] / 100 * squeezes[speaker] / 100
  })

  able = able_crews(game.village, needs)
  lean = able.filter(
    group => group.has(speaker) and not group.has(0) and group.all(seat => {
      seat == speaker or not able.has(group.filter(other => other != seat))
    })
  )

  best = try lean.min_by(group => {
    (group.sum(seat => wages[seat]), group.sum(seat => game.portions[seat]))
  })

  var shares: List<Int?> = List.filled(6, none)
  for seat in best { shares[seat] = wages[seat] }
  shares[speaker] = game.reward - best.sum(seat => wages[seat])
  shares
}

// Returns the least that the speaker would keep after paying an ask.
pub fn model_least_kept(game: Game) -> Int {
  speaker = Int(game.speaker)
  price = model_prices(game.village, game.road[game.crossed].needs, game.reward)[speaker]
  shares = model_fallback(game) else return price
  kept = shares[speaker] else panic("the speaker hauls")
  max(price, kept - price * gives[speaker] / 100)
}

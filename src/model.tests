// A slow, plain version of the prices, for tests to compare the game with.
import ./crews { Needs }
import ./village { Village }

// The model lists crews as lists of seats, and calls none of the game's rules.
pub fn model_counts(village: Village, needs: Needs) -> List<Int> {
  var groups: List<List<Int>> = [[]]
  for seat in 0..6 { groups += groups.map(group => group + [seat]) }
  able = groups.filter(
    group => group.size <= needs.room and [0, 1, 2].all(skill => {
      group.sum(seat => village.strengths[seat][skill]) >= needs.least[skill]
    })
  )

  List.filled_by(6, seat => able.count(group => not able.has(group.filter(other => other != seat))))
}

pub fn model_prices(village: Village, needs: Needs, reward: Int) -> List<Int> {
  counts = model_counts(village, needs)
  counts.map(count => reward * count / counts.sum())
}

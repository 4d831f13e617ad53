// How often each household is indispensable on a stretch, and the price that it asks as a result.
// This is the Banzhaf index of voting theory.
part proofs/power

import ./crews { Crew, Needs, all_crews }
import ./offers { Shares, Terms }
import ./road { Morsels }
import ./village { Household, Village, household_count }

type CrewCount = Int where 0 <= it <= 64

// Somebody is indispensable wherever some crew can cross and an empty one can't.
pub data Power { counts: [CrewCount; household_count] } where counts.sum() > 0

// The household is in a crew that can cross, and the rest of that crew would lack some skill. Like
// `is_fit`, this shares nothing with the code.
pub spec fn is_vital(seat: Int, crew: Crew, village: Village, needs: Needs) -> Bool {
  0 <= seat < household_count
    and crew.seats[seat]
    and crews.is_fit(crew, village, needs)
    and any skill in 0..3 {
      range_list(0, household_count).sum(other => if crew.seats[other] and other != seat {
        village.strengths[other][skill]
      } else {
        0
      }) < needs.least[skill]
    }
}

pub spec fn times_vital(seat: Int, village: Village, needs: Needs) -> Int {
  all_crews.count(crew => is_vital(seat, crew, village, needs))
}

pub fn is_indispensable(household: Household, crew: Crew, village: Village, needs: Needs) -> Bool {
  claim result == is_vital(Int(household), crew, village, needs)

  crew.meets(village, needs) and not crew.without(household).meets(village, needs)
}

pub fn Power.count(village: Village, needs: Needs) -> Power {
  proved require crews.is_fair(village, needs)
  claim never panics
  claim every seat in 0..household_count {
    result.counts[seat] == times_vital(seat, village, needs)
  }

  var counts: [CrewCount; household_count] = [0; household_count]
  for seat, household in Household.all {
    invariant every done in 0..seat { counts[done] == times_vital(done, village, needs) }

    counts[seat] = all_crews.count(crew => is_indispensable(household, crew, village, needs))
  }

  proof somebody_is_vital(village, needs)
  Power { counts }
}

pub fn Power.of(self, household: Household) -> Int { @counts[Int(household)] }

// This is the one formula for a price. The two lookups below count the crews, and then use it.
pub fn Power.part_of(self, household: Household, reward: Morsels) -> Morsels {
  // The price is the household's part of all the counts, rounded down to a whole morsel.
  claim result * @counts.sum() <= reward * @counts[Int(household)] < (result + 1) * @counts.sum()

  reward * @of(household) / @counts.sum()
}

pub fn asking_price(terms: Terms, household: Household) -> Morsels {
  claim never panics

  // The price is the household's part of what the birds have left, rounded down, by how often it's
  // indispensable on this stretch.
  spec own = times_vital(Int(household), terms.village, terms.needs)
  spec total =
    range_list(0, household_count).sum(seat => times_vital(seat, terms.village, terms.needs))
  claim result * total <= terms.reward * own < (result + 1) * total

  Power.count(terms.village, terms.needs).part_of(household, terms.reward)
}

// Returns every price, by seat, and only counts the crews once.
pub fn asking_prices(terms: Terms) -> Shares {
  claim every household: Household { result[Int(household)] == asking_price(terms, household) }
  claim result.sum() <= terms.reward

  counted = Power.count(terms.village, terms.needs)
  var prices: Shares = [0; household_count]
  for seat, household in Household.all { prices[seat] = counted.part_of(household, terms.reward) }

  proof every_price_can_be_paid(counted, terms.reward)
  prices
}

// No crew is ever too dear to hire, since even the whole village isn't.
pub proof fn every_price_can_be_paid(power: Power, reward: Morsels) {
  claim Household.all.sum(household => power.part_of(household, reward)) <= reward

  // Each price was rounded down, so multiplying back by the total never overshoots.
  total = power.counts.sum()
  asked = power.part_of(:you, reward)
    + power.part_of(:acorn, reward)
    + power.part_of(:bramble, reward)
    + power.part_of(:clover, reward)
    + power.part_of(:dewdrop, reward)
    + power.part_of(:ember, reward)
  prove asked * total <= reward * total
}

pub proof fn being_needed_more_never_pays_less(
  power: Power,
  first: Household,
  second: Household,
  reward: Morsels,
) {
  claim if power.of(first) >= power.of(second) {
    power.part_of(first, reward) >= power.part_of(second, reward)
  }
}

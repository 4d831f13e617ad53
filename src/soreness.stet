// How a household turns sore at the player, and how it forgives.
import ./crews { Crew }
import ./entries { Entry, is_refused_by_you }
import ./offers { Terms }
import ./power { asking_price }
import ./village { Household, Village, household_count }

// Returns who is sore once this entry is in the log, where `terms` are those of its offer.
pub fn sore_after(sore: Crew, entry: Entry, terms: Terms) -> Crew {
  proved require offers.is_sound(entry.offer, terms)
  proved require entry.speaker == terms.speaker and entry.stretch.needs == terms.needs
  claim every household: Household {
    result.has(household)
      == (offends(entry, household)
        or (sore.has(household) and not makes_amends(entry, household, terms.village)))
  }

  var after = sore
  if entry.outcome is :refused(refusal) and refusal.refusers.has(:you) {
    after = after.plus(entry.speaker)
  } else if entry.outcome is :hauled and entry.speaker == :you {
    for seat, partner in Household.all {
      invariant every other: Household {
        after.has(other)
          == (sore.has(other)
            and not (Int(other) < seat and makes_amends(entry, other, terms.village)))
      }

      if entry.offer.share(partner) > asking_price(terms, partner) {
        after = after.without(partner)
      }
    }
  }

  after
}

// Spec functions

spec fn offends(entry: Entry, household: Household) -> Bool {
  entry.speaker == household and is_refused_by_you(entry)
}

// The household hauled on the player's offer, for more than its part of the reward by its count.
spec fn makes_amends(entry: Entry, household: Household, village: Village) -> Bool {
  needs = entry.stretch.needs
  own = power.times_vital(Int(household), village, needs)
  total = range_list(0, household_count).sum(seat => power.times_vital(seat, village, needs))
  entry.speaker == :you
    and entry.outcome is :hauled
    and entry.offer.crew.has(household)
    and entry.offer.share(household) * total > entry.offer.shares.sum() * own
}

pub spec fn has_a_grudge(household: Household, log: [Entry], village: Village) -> Bool {
  latest = log.last() else return false
  if offends(latest, household) { return true }
  not makes_amends(latest, household, village)
    and has_a_grudge(household, log[..log.size - 1], village)
}

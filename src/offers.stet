// An offer of a crew and a division of the reward, and what makes one fit to be put to the crew.
import ./crews { Crew, Needs }
import ./road { Morsels }
import ./village { Household, Village, household_count }

pub type Shares = [Morsels; household_count]
pub data Offer { crew: Crew, shares: Shares }

// What's being bargained over, and whose turn it is to make an offer.
pub type Terms {
  pub readonly village: Village,
  pub readonly needs: Needs,
  pub readonly reward: Morsels,
  pub readonly speaker: Household,
}
  claim crews.is_fair(@village, @needs)

pub fn Terms.new(village: Village, needs: Needs, reward: Morsels, speaker: Household) -> Terms {
  proved require crews.is_fair(village, needs)

  Terms { village, needs, reward, speaker }
}

pub type Flaw = speaker_stays_home | pays_outsider | wrong_total | unfit_crew

pub fn Offer.share(self, household: Household) -> Morsels { @shares[Int(household)] }

pub spec fn is_sound(offer: Offer, terms: Terms) -> Bool {
  offer.shares.sum() == terms.reward
    and offer.crew.seats[Int(terms.speaker)]
    and crews.is_fit(offer.crew, terms.village, terms.needs)
    and every seat in 0..household_count { offer.crew.seats[seat] or offer.shares[seat] == 0 }
}

pub fn Offer.flaw(self, terms: Terms) -> Flaw? {
  claim (result is none) == is_sound(self, terms)

  if not @crew.has(terms.speaker) { return :speaker_stays_home }
  if Household.all.any(other => not @crew.has(other) and @share(other) > 0) {
    return :pays_outsider
  }

  if not @crew.meets(terms.village, terms.needs) { return :unfit_crew }
  if @shares.sum() != terms.reward { return :wrong_total }
  none
}

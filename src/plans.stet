// How a speaker chooses a crew. A plan is only a suggestion, which `Game.put` checks like any
// other.
import ./crews { Crew, all_crews }
import ./game { Game }
import ./offers { Offer, Shares, Terms }
import ./power { Power }
import ./road { Morsels }
import ./tempers { temper_of }
import ./village { Household, household_count }

pub fn asking_prices(terms: Terms) -> Shares {
  counted = Power.count(terms.village, terms.needs)
  var prices: Shares = [0; household_count]
  for seat, household in Household.all {
    prices[seat] = counted.asking_price(household, terms.reward)
  }

  prices
}

fn wages_offered(terms: Terms) -> Shares {
  prices = asking_prices(terms)
  temper = temper_of(terms.speaker)
  var wages: Shares = [0; household_count]
  for seat, partner in Household.all {
    wages[seat] = temper.wage_for(temper_of(partner), prices[seat])
  }

  wages
}

// A lean crew can cross, and has no partner whom the speaker could do without.
fn is_lean(crew: Crew, terms: Terms) -> Bool {
  crew.has(terms.speaker)
    and crew.meets(terms.village, terms.needs)
    and crew.members().all(member => {
      member == terms.speaker or power.is_indispensable(member, crew, terms.village, terms.needs)
    })
}

// Pays each partner its wage and the speaker the rest, or returns none if the wages are too high.
fn hire(crew: Crew, wages: Shares, terms: Terms) -> Offer? {
  var shares: Shares = [0; household_count]
  for partner in crew.without(terms.speaker).members() {
    shares[Int(partner)] = wages[Int(partner)]
  }

  shares[Int(terms.speaker)] = try Morsels.of(terms.reward - shares.sum())
  Offer { crew, shares }
}

// Lists the lean crews at these wages, best for the speaker first. Where it would keep the same, it
// would rather feed the poor than its rivals.
pub fn choices(game: Game, wages: Shares) -> List<Offer> {
  terms = game.terms()
  all_crews
    .filter(crew => is_lean(crew, terms))
    .filter_map(crew => hire(crew, wages, terms))
    .sorted_by(offer => {
      (-offer.share(terms.speaker), offer.crew.members().sum(member => game.portion(member)))
    })
}

pub fn computer_offer(game: Game) -> Offer {
  choices(game, wages_offered(game.terms())).first()
    else panic("every household has a crew on every stretch, and every price can be paid")
}

// Returns the offer that the speaker would make instead of `planned`, if the player would haul for
// `bid`. It only changes its mind if it would keep more.
pub fn offer_after_bid(game: Game, planned: Offer, bid: Morsels) -> Offer? {
  var wages = wages_offered(game.terms())
  wages[Int(Household.you)] = bid
  choices(game, wages).first_where(offer => {
    offer.crew.has(:you) and offer.share(game.speaker) > planned.share(game.speaker)
  })
}

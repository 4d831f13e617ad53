// How a speaker chooses a crew. A plan is only a suggestion, which `Game.put` checks like any
// other.
part proofs/plans

import ./crews { Crew, all_crews }
import ./game { Game }
import ./offers { Offer, Shares, Terms }
import ./power { asking_price, asking_prices }
import ./road { Morsels }
import ./tempers { temper_of }
import ./village { Household, household_count }

fn wages_offered(terms: Terms) -> Shares {
  claim every household: Household { result[Int(household)] <= asking_price(terms, household) }
  claim result.sum() <= terms.reward

  // They leave enough for the speaker's own price, whomever it hires.
  claim result.sum() - result[Int(terms.speaker)] + asking_price(terms, terms.speaker)
    <= terms.reward

  prices = asking_prices(terms)
  temper = temper_of(terms.speaker)
  var wages: Shares = [0; household_count]
  for seat, partner in Household.all {
    wages[seat] = temper.wage_for(temper_of(partner), prices[seat])
  }

  wages
}

// A lean crew can cross, and has no partner whom the speaker could do without.
spec fn has_none_to_spare(crew: Crew, terms: Terms) -> Bool {
  crew.seats[Int(terms.speaker)]
    and crews.is_fit(crew, terms.village, terms.needs)
    and every seat in 0..household_count {
      not crew.seats[seat]
        or seat == Int(terms.speaker)
        or power.is_vital(seat, crew, terms.village, terms.needs)
    }
}

fn is_lean(crew: Crew, terms: Terms) -> Bool {
  claim result == has_none_to_spare(crew, terms)

  crew.has(terms.speaker)
    and crew.meets(terms.village, terms.needs)
    and crew.members().all(member => {
      member == terms.speaker or power.is_indispensable(member, crew, terms.village, terms.needs)
    })
}

spec fn wage_bill(crew: Crew, wages: Shares, speaker: Household) -> Int {
  range_list(0, household_count)
    .sum(seat => if crew.seats[seat] and seat != Int(speaker) { wages[seat] } else { 0 })
}

spec fn pays_wages(offer: Offer, wages: Shares, terms: Terms) -> Bool {
  offer.shares[Int(terms.speaker)] == terms.reward - wage_bill(offer.crew, wages, terms.speaker)
    and every seat in 0..household_count {
      seat == Int(terms.speaker)
        or offer.shares[seat] == if offer.crew.seats[seat] { wages[seat] } else { 0 }
    }
}

// Pays each partner its wage and the speaker the rest, or returns none if the wages are too high.
fn hire(crew: Crew, wages: Shares, terms: Terms) -> Offer? {
  claim (result is not none) == (wage_bill(crew, wages, terms.speaker) <= terms.reward)
  claim if result is some(offer) {
    offer.crew == crew and pays_wages(offer, wages, terms) and offer.shares.sum() == terms.reward
  }

  var shares: Shares = [0; household_count]
  for seat, partner in Household.all {
    if crew.has(partner) and partner != terms.speaker { shares[seat] = wages[seat] }
  }

  shares[Int(terms.speaker)] = try Morsels.of(terms.reward - shares.sum())
  Offer { crew, shares }
}

fn wealth(crew: Crew, game: Game) -> Int {
  claim never panics
  claim result == portions_of(crew, game)

  Household.all.sum(household => if crew.has(household) { game.portion(household) } else { 0 })
}

spec fn portions_of(crew: Crew, game: Game) -> Int {
  range_list(0, household_count).sum(seat => if crew.seats[seat] { game.portions[seat] } else { 0 })
}

// The speaker pays less for the first crew, or pays the same and it's no richer.
spec fn is_as_good(first: Crew, second: Crew, wages: Shares, game: Game) -> Bool {
  saving = wage_bill(second, wages, game.speaker) - wage_bill(first, wages, game.speaker)
  saving > 0 or (saving == 0 and portions_of(first, game) <= portions_of(second, game))
}

// Lists the lean crews at these wages, best for the speaker first. Where it would keep the same, it
// would rather feed the poor than its rivals.
pub fn choices(game: Game, wages: Shares) -> List<Offer> {
  require not game.is_home()
  claim every offer in result {
    offers.is_sound(offer, game.terms())
      and pays_wages(offer, wages, game.terms())
      and has_none_to_spare(offer.crew, game.terms())
  }

  // No lean crew that the speaker can afford is left out.
  claim every crew: Crew {
    if has_none_to_spare(crew, game.terms())
        and wage_bill(crew, wages, game.speaker) <= game.reward {
      any offer in result { offer.crew == crew }
    }
  }

  claim every later in 0..result.size {
    every earlier in 0..later {
      is_as_good(result[earlier].crew, result[later].crew, wages, game)
    }
  }

  terms = game.terms()
  lean = all_crews.filter(crew => is_lean(crew, terms))
  prove every crew: Crew {
    if has_none_to_spare(crew, terms) { lean.has(crew) }
  } by {
    crews.is_listed_once(crew)
  }

  affordable = lean.filter_map(crew => hire(crew, wages, terms))
  prove every crew in lean {
    if wage_bill(crew, wages, game.speaker) <= game.reward {
      any offer in affordable { offer.crew == crew }
    }
  }

  affordable.sorted_by(offer => (-offer.share(terms.speaker), wealth(offer.crew, game)))
}

pub fn computer_offer(game: Game) -> Offer {
  require not game.is_home()
  claim never panics
  claim offers.is_sound(result, game.terms())
  claim has_none_to_spare(result.crew, game.terms())
  claim pays_wages(result, wages_offered(game.terms()), game.terms())

  // No lean crew would leave the speaker more, or as much and be poorer.
  claim every crew: Crew {
    if has_none_to_spare(crew, game.terms()) {
      is_as_good(result.crew, crew, wages_offered(game.terms()), game)
    }
  }

  proof has_a_lean_crew(game.terms())
  choices(game, wages_offered(game.terms())).first()
    else panic("every household has a crew on every stretch, and every price can be paid")
}

spec fn can_cross_without_you(crew: Crew, terms: Terms) -> Bool {
  crew.has(terms.speaker) and not crew.has(:you) and crews.is_fit(crew, terms.village, terms.needs)
}

// Returns the offer that the speaker would make among the crews without the player, if there's one.
pub fn fallback(game: Game) -> Offer? {
  require not game.is_home()
  claim never panics
  claim if result is some(offer) {
    offers.is_sound(offer, game.terms())
      and not offer.crew.has(:you)
      and has_none_to_spare(offer.crew, game.terms())
      and pays_wages(offer, wages_offered(game.terms()), game.terms())
  }

  // No lean crew without the player would leave the speaker more, or as much and be poorer.
  claim every crew: Crew {
    if not crew.has(:you) and has_none_to_spare(crew, game.terms()) {
      result is some(offer) and is_as_good(offer.crew, crew, wages_offered(game.terms()), game)
    }
  }

  // It never leaves the speaker short of its own price.
  claim if result is some(offer) {
    offer.share(game.speaker) >= asking_price(game.terms(), game.speaker)
  }

  // The player is only told "can't do without you" if no crew of the speaker's could.
  claim every crew: Crew {
    if can_cross_without_you(crew, game.terms()) { result is not none }
  }

  wages = wages_offered(game.terms())
  prove every crew: Crew {
    wage_bill(crew, wages, game.speaker) <= wages.sum() - wages[Int(game.speaker)]
  }

  proof a_lean_crew_will_do(game.terms())
  choices(game, wages).first_where(offer => not offer.crew.has(:you))
}

// The owner's percentages, spelled out so as to share nothing with the tempers.
spec fn give_of(speaker: Household, price: Int) -> Int {
  percent = match speaker {
    :you | :acorn => 0
    :bramble => 30
    :ember => 50
    :dewdrop => 70
    :clover => 90
  }

  price * percent / 100
}

// Returns `shown` with the player's share raised to `share`, if the speaker would pay the extra.
pub fn offer_after_ask(game: Game, shown: Offer, share: Morsels) -> Offer? {
  require not game.is_home() and game.speaker != :you
  proved require offers.is_sound(shown, game.terms()) and shown.crew.has(:you)
  proved require share > shown.share(:you)
  spec own_price = asking_price(game.terms(), game.speaker)
  spec left = shown.share(game.speaker) + shown.share(:you) - share

  // It pays just when it would keep both its price, and its share of any fallback less its give.
  claim (result is not none)
    == (left >= own_price
      and if fallback(game) is some(other) {
        left >= other.share(game.speaker) - give_of(game.speaker, own_price)
      } else {
        true
      })

  // The extra comes from the speaker alone.
  claim if result is some(raised) {
    offers.is_sound(raised, game.terms())
      and raised.crew == shown.crew
      and raised.share(:you) == share
      and raised.share(game.speaker) >= own_price
      and every partner: Household {
        partner == :you or partner == game.speaker or raised.share(partner) == shown.share(partner)
      }
  }

  price = asking_price(game.terms(), game.speaker)
  kept = shown.share(game.speaker) - (share - shown.share(:you))
  if kept < price { return none }
  give = temper_of(game.speaker).most_forgone(price)
  if fallback(game) is some(other) and kept < other.share(game.speaker) - give { return none }

  var raised = shown
  raised.shares[Int(Household.you)] = share
  raised.shares[Int(game.speaker)] = kept
  raised
}

// Returns the offer that the speaker would make instead of `planned`, if the player would haul for
// `bid`. It only changes its mind if it would keep more.
pub fn offer_after_bid(game: Game, planned: Offer, bid: Morsels) -> Offer? {
  require not game.is_home() and game.speaker != :you
  claim if result is some(better) {
    offers.is_sound(better, game.terms())
      and better.crew.has(:you)
      and better.share(:you) == bid
      and better.share(game.speaker) > planned.share(game.speaker)
  }

  // The speaker's gain comes from the bid alone: the crew is lean, and the others get their wages.
  claim if result is some(better) {
    has_none_to_spare(better.crew, game.terms()) and every seat in 0..household_count {
      not better.crew.seats[seat]
        or seat == Int(Household.you)
        or seat == Int(game.speaker)
        or better.shares[seat] == wages_offered(game.terms())[seat]
    }
  }

  // A bid is only turned down if no lean crew with the player in it would leave the speaker more.
  claim every crew: Crew {
    if result is none and crew.has(:you) and has_none_to_spare(crew, game.terms()) {
      others = wage_bill(crew.without(:you), wages_offered(game.terms()), game.speaker)
      game.reward - others - bid <= planned.share(game.speaker)
    }
  }

  // If it's taken, no such crew would leave the speaker more than the one that it hires.
  claim every crew: Crew {
    if result is some(better) and crew.has(:you) and has_none_to_spare(crew, game.terms()) {
      others = wage_bill(crew.without(:you), wages_offered(game.terms()), game.speaker)
      game.reward - others - bid <= better.share(game.speaker)
    }
  }

  var wages = wages_offered(game.terms())
  wages[Int(Household.you)] = bid
  ranked = choices(game, wages)
  prove every later in 0..ranked.size {
    every earlier in 0..later {
      ranked[earlier].share(game.speaker) >= ranked[later].share(game.speaker)
    }
  }

  prove every crew: Crew {
    keep = game.reward - wage_bill(crew, wages, game.speaker)
    if has_none_to_spare(crew, game.terms()) and keep >= 0 {
      any offer in ranked { offer.crew == crew and offer.share(game.speaker) == keep }
    }
  }

  ranked.first_where(offer => {
    offer.crew.has(:you) and offer.share(game.speaker) > planned.share(game.speaker)
  })
}

// Whatever the player bid, no lean crew with the player in it would leave the speaker more.
pub spec fn takes_no_bid(game: Game, planned: Offer) -> Bool {
  not game.is_home() and every crew: Crew {
    if crew.has(:you) and has_none_to_spare(crew, game.terms()) {
      others = wage_bill(crew.without(:you), wages_offered(game.terms()), game.speaker)
      every bid: Morsels { game.reward - others - bid <= planned.share(game.speaker) }
    }
  }
}

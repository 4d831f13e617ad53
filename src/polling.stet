// How the partners answer an offer.
import random
import ./crews { Crew }
import ./offers { Offer, Shares, Terms }
import ./power { asking_price, asking_prices }
import ./road { Morsels }
import ./tempers { temper_of }
import ./village { Household, household_count }

// `scorners` are those of the refusers who are sore, and were offered scraps.
pub data Answers { refusers: Crew, scorners: Crew }

// A household's asking price is never scraps, however small that is.
fn is_scraps(share: Morsels, price: Morsels, reward: Morsels) -> Bool {
  10 * share < reward and share < price
}

// Asks each of the crew but the speaker.
pub fn poll(
  offer: Offer,
  terms: Terms,
  sore: Crew,
  you_agree: Bool,
  edit rng: random.Rng,
) -> Answers {
  claim never panics
  claim terminates
  claim every household: Household {
    if result.refusers.has(household) { may_refuse(household, offer, terms, you_agree) }
  }

  claim if offer.crew.has(:you) and terms.speaker != :you and not you_agree {
    result.refusers.has(:you)
  }

  claim every household: Household {
    if must_refuse(household, offer, terms) { result.refusers.has(household) }
  }

  claim every household: Household {
    result.scorners.has(household) == is_offered_scraps(household, offer, terms, sore)
  }

  // Apart from the scorners, soreness changes no answer and no dice.
  spec prices = asking_prices(terms)
  spec usual = without_grudges(offer, terms.speaker, prices, you_agree, old rng, household_count)
  claim identical(rng, usual.1) and every household: Household {
    result.refusers.has(household) == (usual.0.has(household) or result.scorners.has(household))
  }

  var refusers = crews.nobody, scorners = crews.nobody
  for seat, household in Household.all {
    invariant identical(
      rng,
      without_grudges(offer, terms.speaker, prices, you_agree, old rng, seat).1,
    )
    invariant every other: Household {
      refusers.has(other)
        == (without_grudges(offer, terms.speaker, prices, you_agree, old rng, seat).0.has(other)
          or scorners.has(other))
    }

    invariant every other: Household {
      scorners.has(other) == (Int(other) < seat and is_offered_scraps(other, offer, terms, sore))
    }

    invariant every other: Household {
      if Int(other) >= seat { not refusers.has(other) }
    }

    if not offer.crew.has(household) or household == terms.speaker { continue }
    if household == :you {
      if not you_agree { refusers = refusers.plus(:you) }
      continue
    }

    // A scorner throws its dice too, so that its grudge changes nobody else's.
    share = offer.share(household)
    price = asking_price(terms, household)
    is_tempted = temper_of(household).accepts(share, price, edit rng)
    scorns = terms.speaker == :you and sore.has(household) and is_scraps(share, price, terms.reward)
    if scorns { scorners = scorners.plus(household) }
    if scorns or not is_tempted { refusers = refusers.plus(household) }
  }

  Answers { refusers, scorners }
}

// Spec functions

pub spec fn may_refuse(household: Household, offer: Offer, terms: Terms, you_agree: Bool) -> Bool {
  offer.crew.has(household)
    and household != terms.speaker
    and if household == :you {
      not you_agree
    } else {
      offer.share(household) < asking_price(terms, household)
    }
}

// A computer partner is offered less than its temper could ever let it take.
pub spec fn must_refuse(household: Household, offer: Offer, terms: Terms) -> Bool {
  price = asking_price(terms, household)
  offer.crew.has(household)
    and household != terms.speaker
    and household != :you
    and 100 * (price - offer.share(household)) > price * temper_of(household).give
}

// The player offers a sore partner less than a tenth of the reward, and less than its price.
pub spec fn is_offered_scraps(
  household: Household,
  offer: Offer,
  terms: Terms,
  sore: Crew,
) -> Bool {
  seat = Int(household)
  terms.speaker == :you
    and household != :you
    and sore.seats[seat]
    and offer.crew.seats[seat]
    and offer.shares[seat] < terms.reward.ceil_div(10)
    and offer.shares[seat] < asking_price(terms, household)
}

// Who in the first `asked` seats would refuse if nobody were sore, and the dice that would be left.
pub spec fn without_grudges(
  offer: Offer,
  speaker: Household,
  prices: Shares,
  you_agree: Bool,
  dice: random.Rng,
  asked: Int,
) -> (Crew, random.Rng) {
  if not (0 < asked <= household_count) { return (Crew { seats: [false; household_count] }, dice) }
  seat = asked - 1
  household = Household.all[seat]
  earlier = without_grudges(offer, speaker, prices, you_agree, dice, seat)
  if not offer.crew.seats[seat] or household == speaker { return earlier }

  var seats = earlier.0.seats, rng = earlier.1
  if household == :you {
    seats[seat] = not you_agree
  } else {
    agrees = temper_of(household).accepts(offer.shares[seat], prices[seat], edit rng)
    seats[seat] = not agrees
  }

  (Crew { seats }, rng)
}

// Turns the households and shares that the player typed into an offer, which may still have a flaw.
import ./commands { Hire }
import ./crews { Crew }
import ./offers { Offer, Terms }
import ./power { asking_price }
import ./village { Household, household_count }

// The player always hauls, and keeps what's left unless the line gives the player's share too.
pub fn draft(hires: [Hire], terms: Terms) -> Offer {
  proved require terms.speaker == :you and commands.names_each_once(hires)
  claim every household: Household {
    result.crew.has(household)
      == (household == :you or hires.any(hire => hire.household == household))
  }

  claim every hire in hires {
    if hire.share is some(share) {
      result.share(hire.household) == share
    } else {
      hire.household == :you or result.share(hire.household) == asking_price(terms, hire.household)
    }
  }

  // Nobody else gets anything, and a player who gives no share of their own keeps all the rest.
  claim every household: Household { result.crew.has(household) or result.share(household) == 0 }
  claim if not hires.any(hire => hire.household == :you and hire.share is not none) {
    promised = result.shares.sum() - result.share(:you)
    promised > terms.reward or result.share(:you) == terms.reward - promised
  }

  var offer = Offer { crew: Crew.of([:you]), shares: [0; household_count] }
  for at, hire in hires {
    invariant offer.share(:you) == 0
    invariant every done in hires[..at] {
      done.household == :you
        or offer.share(done.household) == (done.share else asking_price(terms, done.household))
    }

    offer.crew = offer.crew.plus(hire.household)
    if hire.household != :you {
      offer.shares[Int(hire.household)] = hire.share else asking_price(terms, hire.household)
    }
  }

  // If the partners take more than there is, nothing is left, and the total shows as too large.
  left = max(terms.reward - offer.shares.sum(), 0)
  offer.shares[Int(terms.speaker)] =
    hires.first_where(hire => hire.household == :you)?.share else left
  offer
}

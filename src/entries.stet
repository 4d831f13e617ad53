// The entries of the log: each offer, and what came of it.
import ./crews { Crew }
import ./offers { Offer }
import ./road { Morsels, Stretch }
import ./village { Household }

pub type Outcome = hauled | refused(Refusal) | withdrawn(Counteroffer)

// `scorners` are those of the refusers who are sore, and were offered scraps.
pub data Refusal { refusers: Crew, scorners: Crew, pecked: Morsels }

// What the player said that made a speaker replace its offer.
pub type Counteroffer = ask(Morsels) | bid(Morsels)

// One offer in the log, and what came of it.
pub data Entry { stretch: Stretch, speaker: Household, offer: Offer, outcome: Outcome }

// Spec functions

pub spec fn pecked_since_last_deal(log: [Entry]) -> Int {
  latest = log.last() else return 0
  match latest.outcome {
    :hauled => 0
    :refused(refusal) => pecked_since_last_deal(log[..log.size - 1]) + refusal.pecked
    :withdrawn(_) => pecked_since_last_deal(log[..log.size - 1])
  }
}

pub spec fn is_refused_by_you(entry: Entry) -> Bool {
  entry.outcome is :refused(refusal) and refusal.refusers.has(:you)
}

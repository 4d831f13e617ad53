// How each computer household haggles around the asking prices.
import random
import ./road { Morsels }
import ./village { Household }

type Percent = Int where 0 <= it <= 100

// `give` is the most of its own price that a household might let go. `squeeze` is how much of a
// partner's give it tries to keep for itself when it makes an offer.
pub table Temper | give: Percent | squeeze: Percent | description: Str {
  proud          | 0             | 50               | "proud, never bends"
  grasping       | 30            | 60               | "grasping, hardly bends"
  reckless       | 50            | 50               | "reckless, bends a little"
  anxious        | 70            | 40               | "anxious, often bends"
  easygoing      | 90            | 0                | "easygoing, bends a lot"
  unknown        | 50            | 0                | ""  // This is what the others assume about the player.
}

pub table temper_of(household: Household) -> Temper {
  :you     => :unknown
  :acorn   => :proud
  :bramble => :grasping
  :clover  => :easygoing
  :dewdrop => :anxious
  :ember   => :reckless
}

pub fn Temper.most_forgone(self, price: Morsels) -> Morsels { price * @give / 100 }

pub fn Temper.accepts(self, share: Morsels, price: Morsels, edit rng: random.Rng) -> Bool {
  claim if share >= price { result }

  // It never lets go of more than its give, so a proud household takes nothing below its price.
  claim if result { 100 * (price - share) <= price * @give }

  // With the better of two draws, the risk grows with the square of the shortfall. So shaving a
  // morsel or two is a fair bet, and greed isn't.
  choices = @most_forgone(price) + 1
  forgone = max(rng.below(choices), rng.below(choices))
  share >= price - forgone
}

// Returns what a household of this temper offers to a partner who asks for `price`.
pub fn Temper.wage_for(self, partner: Temper, price: Morsels) -> Morsels {
  claim result <= price

  // It's a wage that the partner might take.
  claim 100 * (price - result) <= price * partner.give

  price - partner.most_forgone(price) * @squeeze / 100
}

// The six households, and what each is good at.
import random

pub const household_count = 6

// The cases are in seating order, which is also the order in which the households speak.
pub table Household | title: Str {
  you               | "You"
  acorn             | "Acorn"
  bramble           | "Bramble"
  clover            | "Clover"
  dewdrop           | "Dewdrop"
  ember             | "Ember"
}

pub fn Household.next(self) -> Household { Household.all[(Int(self) + 1) % household_count] }

pub type Skill = wading | pulling | balance

const greatest_strength = 7
const points_per_household = 12

pub type Strength = Int where 1 <= it <= greatest_strength
pub data Village { strengths: [[Strength; 3]; household_count] }

pub fn Village.strength(self, household: Household, skill: Skill) -> Strength {
  @strengths[Int(household)][Int(skill)]
}

// Every household gets the same number of points, so that none is better at everything.
fn deal_strengths(edit rng: random.Rng) -> [Strength; 3] {
  loop {
    wading = rng.between(1, greatest_strength)
    pulling = rng.between(1, greatest_strength)
    if Strength.of(points_per_household - wading - pulling) is some(balance) {
      return [wading, pulling, balance]
    }
  }
}

pub fn Village.deal(edit rng: random.Rng) -> Village {
  var village = Village { strengths: [[1; 3]; household_count] }
  for household in Household.all { village.strengths[Int(household)] = deal_strengths(edit rng) }
  village
}

test "every household is dealt twelve points" (seed: u64) {
  var rng = random.new(seed)
  village = Village.deal(edit rng)
  for household in Household.all {
    expect Skill.all.sum(skill => village.strength(household, skill)) == 12
  }
}

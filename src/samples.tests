// A small world that the tests share, whose numbers can be worked out by hand.
import random
import ./crews { Crew, Needs }
import ./game { Game }
import ./offers { Offer }
import ./road { Stretch }
import ./village { Household, Village }

// Each row is wading, pulling and balance.
pub const sample_village = Village {
  strengths: [
    [7, 1, 4],  // You
    [1, 7, 4],  // Acorn
    [4, 4, 4],  // Bramble
    [4, 1, 7],  // Clover
    [4, 7, 1],  // Dewdrop
    [4, 4, 4],  // Ember
  ],
}

// The road has two stretches. On the first, You are indispensable 20 times, Acorn never and the
// others 8 times each, so out of 60 morsels their asking prices are 23, 0 and 9.
pub fn sample_game(speaker: Household) -> Game {
  mud = Stretch { place: :flats, needs: Needs { least: [14, 0, 0] } }
  bridge = Stretch { place: :bridge, needs: Needs { least: [0, 0, 12], room: 3 } }
  Game.start(sample_village, [mud, bridge], speaker, random.new(1))
}

// The road is one stretch that needs everybody, so each asks for 10 of the 60 morsels.
pub fn all_hands_game(speaker: Household) -> Game {
  mud = Stretch { place: :flats, needs: Needs { least: [24, 0, 0] } }
  Game.start(sample_village, [mud], speaker, random.new(1))
}

// Only You can cross the one stretch, and need no help, so your asking price is the whole reward.
pub fn lopsided_game(speaker: Household) -> Game {
  var village = Village { strengths: [[1, 7, 4]; 6] }
  village.strengths[Int(Household.you)] = [7, 1, 4]
  mud = Stretch { place: :flats, needs: Needs { least: [7, 0, 0] } }
  Game.start(village, [mud], speaker, random.new(1))
}

pub fn offer_of(wages: [(Household, Int)]) -> Offer {
  var offer = Offer { crew: Crew.of(wages.map(wage => wage.0)), shares: [0; 6] }
  for (household, share) in wages { offer.shares[Int(household)] = share }
  offer
}

// The road to the pantry, and what each stretch of it needs.
part proofs/road

import random
import ./crews { Crew, Needs }
import ./village { Household, Skill, Village, household_count }

pub type Morsels = Int where 0 <= it <= 1000  // The whole crumb is smaller than this.

table Terrain | skills: [Skill]      | room: Int {
  mud         | [:wading]            | household_count
  marsh       | [:wading, :balance]  | household_count
  hill        | [:pulling]           | household_count
  muddy_hill  | [:wading, :pulling]  | household_count
  ridge       | [:pulling, :balance] | household_count
  bridge      | [:balance]           | 3
}

pub table Place | title: Str         | terrain: Terrain | reward: Morsels | scene: Str {
  flats         | "Puddle Flats"     | :mud             | 60              | "Last night's dew has turned the lane to porridge."
  molehill      | "Molehill Rise"    | :hill            | 60              | "It wasn't here yesterday, and it's very steep."
  roots         | "Oakroot Ridge"    | :ridge           | 80              | "A long climb, with a drop of several inches on each side."
  mire          | "Snail Mire"       | :mud             | 80              | "The mud is chin deep, and something has buttered it."
  bridge        | "The Twig Bridge"  | :bridge          | 120             | "One twig, over a roaring trickle. It creaks."
  bank          | "Slipfoot Bank"    | :muddy_hill      | 80              | "A hill made of mud: two steps up, one slide down."
  stairs        | "Pebble Stairs"    | :hill            | 100             | "Eleven pebbles, each taller than the chapel."
  reeds         | "Wobblereed Marsh" | :marsh           | 100             | "Where it isn't sinking, it's swaying."
  pantry        | "Pantry Hill"      | :hill            | 120             | "The last climb. You can smell the kettle from here."
}

pub data Stretch { place: Place, needs: Needs }

// Returns the most that can be asked while the weakest household still has a place in some crew.
fn greatest_fair_need(strengths: [Int], room: Int) -> Int {
  proved require strengths.size == household_count, room == 3 or room == household_count
  proved require every strength in strengths { 1 <= strength <= 7 }
  claim 0 < result <= strengths.sum()
  claim if room == 3 {
    every seat in 0..household_count { is_in_a_trio(seat, strengths, result) }
  }

  rising = strengths.sorted()
  rising[0] + rising.last_items(room - 1).sum()
}

// Needs are measured against the village, so that a stretch nearly always calls for a coalition.
fn draw_needs(terrain: Terrain, village: Village, edit rng: random.Rng) -> Needs {
  claim crews.is_fair(village, result)

  var least = [0; 3]
  for at, skill in terrain.skills {
    invariant every each: Skill {
      if terrain.skills[..at].has(each) {
        0 < least[Int(each)] <= strengths_in(village, each).sum()
      } else {
        least[Int(each)] == 0
      }
    }

    invariant if terrain == :bridge and at > 0 {
      every seat in 0..household_count {
        is_in_a_trio(seat, strengths_in(village, :balance), least[2])
      }
    }

    strengths = Household.all.map(household => Int(village.strength(household, skill)))
    need = (strengths.sum() * rng.between(50, 70)).ceil_div(100)
    least[Int(skill)] = min(need, greatest_fair_need(strengths, terrain.room))
  }

  needs = Needs { least, room: terrain.room }
  prove least[0] > 0 or least[1] > 0 or least[2] > 0

  // The whole village can cross anything but the bridge, where each household has two partners.
  prove if terrain != :bridge {
    crews.is_fit(Crew { seats: [true; household_count] }, village, needs)
  } by {
    cases terrain
  }

  prove every seat in 0..household_count {
    if terrain == :bridge { crews.has_a_crew(seat, village, needs) }
  } by {
    a_trio_can_cross(seat, village, needs)
  }

  needs
}

pub fn lay_out(village: Village, edit rng: random.Rng) -> List<Stretch> {
  claim result.size == Place.all.size
  claim every stretch in result { crews.is_fair(village, stretch.needs) }

  Place.all.map(place => Stretch { place, needs: draw_needs(place.terrain, village, edit rng) })
}

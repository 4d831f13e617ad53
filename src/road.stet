// The road to the pantry, and what each stretch of it needs.
import random
import ./crews { Needs }
import ./village { Household, Skill, Village, household_count }

pub type Morsels = Int where 0 <= it <= 1000  // The whole crumb is smaller than this.

table Terrain | skills: [Skill]      | room: Int {
  mud         | [:wading]            | household_count
  marsh       | [:wading, :balance]  | household_count
  hill        | [:pulling]           | household_count
  muddy_hill  | [:wading, :pulling]  | household_count
  ridge       | [:pulling, :balance] | household_count
  bridge      | [:balance]           | 3
}

pub table Place | title: Str         | terrain: Terrain | reward: Morsels | scene: Str {
  flats         | "Puddle Flats"     | :mud             | 60              | "Last night's dew has turned the lane to porridge."
  molehill      | "Molehill Rise"    | :hill            | 60              | "It wasn't here yesterday, and it's very steep."
  roots         | "Oakroot Ridge"    | :ridge           | 80              | "A long climb, with a drop of several inches on each side."
  mire          | "Snail Mire"       | :mud             | 80              | "The mud is chin deep, and something has buttered it."
  bridge        | "The Twig Bridge"  | :bridge          | 120             | "One twig, over a roaring trickle. It creaks."
  bank          | "Slipfoot Bank"    | :muddy_hill      | 80              | "A hill made of mud: two steps up, one slide down."
  stairs        | "Pebble Stairs"    | :hill            | 100             | "Eleven pebbles, each taller than the chapel."
  reeds         | "Wobblereed Marsh" | :marsh           | 100             | "Where it isn't sinking, it's swaying."
  pantry        | "Pantry Hill"      | :hill            | 120             | "The last climb. You can smell the kettle from here."
}

pub data Stretch { place: Place, needs: Needs }

// Returns the most that can be asked while the weakest household still has a place in some crew.
fn greatest_fair_need(strengths: [Int], room: Int) -> Int {
  rising = strengths.sorted()
  rising[0] + rising.last_items(room - 1).sum()
}

// Needs are measured against the village, so that every stretch calls for a coalition.
fn draw_needs(terrain: Terrain, village: Village, edit rng: random.Rng) -> Needs {
  var least = [0; 3]
  for skill in terrain.skills {
    strengths = Household.all.map(household => Int(village.strength(household, skill)))
    need = (strengths.sum() * rng.between(50, 70)).ceil_div(100)
    least[Int(skill)] = min(need, greatest_fair_need(strengths, terrain.room))
  }

  Needs { least, room: terrain.room }
}

pub fn lay_out(village: Village, edit rng: random.Rng) -> List<Stretch> {
  Place.all.map(place => Stretch { place, needs: draw_needs(place.terrain, village, edit rng) })
}

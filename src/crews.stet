// Hauling crews, and whether one can cross a stretch of road.
import ./village { Household, Skill, Village, household_count }

pub data Crew { seats: [Bool; household_count] }

// A crew needs `least` of each skill between them, and may have at most `room` households.
pub data Needs { least: [Int; 3], room: Int = household_count }

pub const nobody = Crew { seats: [false; household_count] }

pub const all_crews: List<Crew> = List.filled_by(1 << household_count, bits => {
  Crew.of(Household.all.filter(household => ((bits >> Int(household)) & 1) == 1))
})

// So a count or a search over `all_crews` misses no crew, and meets none twice.
pub proof fn is_listed_once(crew: Crew) {
  claim all_crews.has(crew)
  claim every i, first in all_crews {
    every j, second in all_crews { i == j or first != second }
  }

  prove every i in 0..64 { number_of(all_crews[i]) == i }
  prove all_crews[number_of(crew)] == crew
}

spec fn number_of(crew: Crew) -> Int {
  range_list(0, household_count).sum(seat => if crew.seats[seat] { 1 << seat } else { 0 })
}

pub fn Crew.of(members: [Household]) -> Crew {
  var seats = [false; household_count]
  for member in members { seats[Int(member)] = true }
  Crew { seats }
}

pub fn Crew.has(self, household: Household) -> Bool { @seats[Int(household)] }

pub fn Crew.plus(self, household: Household) -> Crew {
  var seats = @seats
  seats[Int(household)] = true
  Crew { seats }
}

pub fn Crew.without(self, household: Household) -> Crew {
  var seats = @seats
  seats[Int(household)] = false
  Crew { seats }
}

pub fn Crew.members(self) -> List<Household> { Household.all.filter(household => @has(household)) }

pub fn Crew.size(self) -> Int { Household.all.count(household => @has(household)) }

pub fn Crew.strength(self, village: Village, skill: Skill) -> Int {
  Household.all.sum(household => if @has(household) {
    village.strength(household, skill)
  } else {
    0
  })
}

// The spec's words, spelled out over the raw tables so as to share nothing with the code.
pub spec fn is_fit(crew: Crew, village: Village, needs: Needs) -> Bool {
  seats = range_list(0, household_count)
  seats.count(seat => crew.seats[seat]) <= needs.room and every skill in 0..3 {
    seats.sum(seat => if crew.seats[seat] { village.strengths[seat][skill] } else { 0 })
      >= needs.least[skill]
  }
}

pub spec fn has_a_crew(seat: Int, village: Village, needs: Needs) -> Bool {
  0 <= seat < household_count
    and any crew: Crew { crew.seats[seat] and is_fit(crew, village, needs) }
}

// Crossing takes somebody, and nobody is shut out: each household is in some crew that can cross.
pub spec fn is_fair(village: Village, needs: Needs) -> Bool {
  (any skill in 0..3 { needs.least[skill] > 0 })
    and every seat in 0..household_count { has_a_crew(seat, village, needs) }
}

pub fn Crew.meets(self, village: Village, needs: Needs) -> Bool {
  claim result == is_fit(self, village, needs)

  @size() <= needs.room
    and Skill.all.all(skill => @strength(village, skill) >= needs.least[Int(skill)])
}

// Why every household has a crew on the bridge.
part of road

// Three different households have `need` between them.
spec fn is_trio(a: Int, b: Int, c: Int, strengths: [Int], need: Int) -> Bool {
  0 <= a < strengths.size
    and 0 <= b < strengths.size
    and 0 <= c < strengths.size
    and a != b
    and a != c
    and b != c
    and strengths[a] + strengths[b] + strengths[c] >= need
}

spec fn is_in_a_trio(seat: Int, strengths: [Int], need: Int) -> Bool {
  any first in 0..household_count {
    any second in 0..household_count { is_trio(seat, first, second, strengths, need) }
  }
}

spec fn strengths_in(village: Village, skill: Skill) -> [Int] {
  range_list(0, household_count).map(seat => Int(village.strengths[seat][Int(skill)]))
}

// The bridge only asks for balance, so a trio that has enough of it is a crew.
proof fn a_trio_can_cross(seat: Int, village: Village, needs: Needs) {
  require needs.room == 3, needs.least[0] == 0, needs.least[1] == 0
  require is_in_a_trio(seat, strengths_in(village, :balance), needs.least[2])
  claim crews.has_a_crew(seat, village, needs)

  strengths = strengths_in(village, :balance)
  prove every first in 0..household_count {
    every second in 0..household_count {
      if is_trio(seat, first, second, strengths, needs.least[2]) {
        crews.has_a_crew(seat, village, needs)
      }
    }
  } by {
    trio = [seat, first, second]
    crew = Crew {
      seats: [trio.has(0), trio.has(1), trio.has(2), trio.has(3), trio.has(4), trio.has(5)],
    }

    prove crew.seats[seat] and crews.is_fit(crew, village, needs)
  }
}

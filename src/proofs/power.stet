// Why the counts never add up to 0, so that a price can be divided by their total.
part of power

proof fn somebody_is_vital(village: Village, needs: Needs) {
  require crews.is_fair(village, needs)
  claim any seat in 0..household_count { times_vital(seat, village, needs) > 0 }

  // Start from any crew that can cross, such as the player's.
  prove crews.has_a_crew(0, village, needs)
  prove every crew: Crew {
    if crews.is_fit(crew, village, needs) {
      any seat in 0..household_count { times_vital(seat, village, needs) > 0 }
    }
  } by {
    shrink(crew, 0, village, needs)
  }
}

// Takes households out of a crew that can cross, from `seat` on. An empty crew can't cross, so one
// of them is vital on the way.
proof fn shrink(crew: Crew, seat: Int, village: Village, needs: Needs) {
  require crews.is_fair(village, needs), crews.is_fit(crew, village, needs)
  require 0 <= seat <= household_count, every gone in 0..seat { not crew.seats[gone] }
  decreases household_count - seat
  claim any vital in 0..household_count { times_vital(vital, village, needs) > 0 }

  if seat < household_count {
    if is_vital(seat, crew, village, needs) {
      crews.is_listed_once(crew)
      prove times_vital(seat, village, needs) > 0
    } else {
      shrink(crew.without(Household.all[seat]), seat + 1, village, needs)
    }
  }
}

import ./crews { Crew, all_crews }

test "in any village, every household has a crew to propose on every stretch" (
  village: Village,
  seed: u64,
) {
  var rng = random.new(seed)
  for stretch in lay_out(village, edit rng) {
    expect not Crew.of([]).meets(village, stretch.needs)
    for household in Household.all {
      expect all_crews.any(crew => crew.has(household) and crew.meets(village, stretch.needs))
    }
  }
}

test "only the bridge limits the size of a crew" (village: Village, seed: u64) {
  var rng = random.new(seed)
  for stretch in lay_out(village, edit rng) {
    expect stretch.needs.room == if stretch.place == :bridge { 3 } else { 6 }
  }
}

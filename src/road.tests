import ./crews { Crew, all_crews }

test "in any village, every household has a crew to propose on every stretch" (
  village: Village,
  seed: u64,
) {
  var rng = random.new(seed)
  for stretch in lay_out(village, edit rng) {
    expect not Crew.of([]).meets(village, stretch.needs)
    for household in Household.all {
      expect all_crews.any(crew => crew.has(household) and crew.meets(village, stretch.needs))
    }
  }
}

test "only the bridge limits the size of a crew" (village: Village, seed: u64) {
  var rng = random.new(seed)
  for stretch in lay_out(village, edit rng) {
    expect stretch.needs.room == if stretch.place == :bridge { 3 } else { 6 }
  }
}

test "a stretch needs 50% to 70% of each of its skills, unless that would shut a household out" (
  village: Village,
  seed: u64,
) {
  var rng = random.new(seed)
  for stretch in lay_out(village, edit rng) {
    for skill in Skill.all {
      need = stretch.needs.least[Int(skill)]
      total = village.strengths.sum(strengths => strengths[Int(skill)])
      if not stretch.place.terrain.skills.has(skill) {
        expect need == 0
        continue
      }

      expect 100 * (need - 1) < 70 * total
      if 2 * need < total {
        var harder = copy stretch.needs
        harder.least[Int(skill)] += 1
        expect Household.all.any(
          household => not all_crews.any(
            crew => crew.has(household) and crew.meets(village, harder)
          )
        )
      }
    }
  }
}

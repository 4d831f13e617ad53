import random
import ./model { model_counts }
import ./road
import ./samples { sample_game, sample_village }

test "the sample game's prices follow its counts, rounded down" {
  terms = sample_game(:you).terms()
  expect Household.all.map(household => asking_price(terms, household)) == [23, 0, 9, 9, 9, 9]
}

test "when all are needed, each is indispensable once and asks for a sixth" {
  power = Power.count(sample_village, Needs { least: [24, 0, 0] })
  expect power.counts == [1, 1, 1, 1, 1, 1]
  expect power.part_of(:acorn, 60) == 10
  expect power.part_of(:acorn, 59) == 9
}

test "a household that's never indispensable asks for nothing" {
  // Only Acorn's wading of 1 can be spared, so there are two crews.
  power = Power.count(sample_village, Needs { least: [23, 0, 0] })
  expect power.counts == [2, 0, 2, 2, 2, 2]
  expect power.part_of(:acorn, 60) == 0
  expect power.part_of(:you, 60) == 12
}

test "crews that don't fit on the bridge aren't counted" {
  // The crews are Clover with any two of the four households whose balance is 4.
  power = Power.count(sample_village, Needs { least: [0, 0, 15], room: 3 })
  expect power.counts == [3, 3, 3, 6, 0, 3]
  expect power.part_of(:clover, 120) == 40
}

test "the counts match a plain model on every stretch" (village: Village, seed: u64) {
  var rng = random.new(seed)
  for stretch in road.lay_out(village, edit rng) {
    expect Power.count(village, stretch.needs).counts[..]
      == model_counts(village, stretch.needs)[..]
  }
}

import ./samples { sample_village }

test "there are 64 different crews" { expect Set.of(all_crews).size == 64 }

test "a household joins a crew once, and leaves the others as they were" {
  crew = nobody.plus(:ember).plus(:acorn)
  expect crew.members() == [:acorn, :ember]
  expect crew.plus(:acorn) == crew
  expect crew.plus(:you).without(:you) == crew
}

test "just enough strength is enough" {
  crew = Crew.of([:you, :bramble])
  expect crew.meets(sample_village, Needs { least: [11, 0, 0] })
  expect not crew.meets(sample_village, Needs { least: [12, 0, 0] })
}

test "one skill doesn't make up for another" {
  needs = Needs { least: [5, 5, 0] }
  expect not Crew.of([:you, :clover]).meets(sample_village, needs)
  expect Crew.of([:you, :acorn]).meets(sample_village, needs)
}

test "a strong crew can be too large for a bridge" {
  bridge = Needs { least: [0, 0, 12], room: 3 }
  expect Crew.of([:you, :acorn, :bramble]).meets(sample_village, bridge)
  expect not Crew.of([:you, :acorn, :bramble, :clover]).meets(sample_village, bridge)
}

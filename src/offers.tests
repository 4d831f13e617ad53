import ./samples { sample_village }

const terms = Terms {
  village: sample_village,
  needs: Needs { least: [11, 0, 0] },
  reward: 60,
  speaker: :you,
}

fn flaw_of(members: [Household], shares: Shares) -> Flaw? {
  Offer { crew: Crew.of(members), shares }.flaw(terms)
}

expect flaw_of([:you, :bramble], [40, 0, 20, 0, 0, 0]) is none
expect flaw_of([:you, :bramble], [60, 0, 0, 0, 0, 0]) is none
expect flaw_of([:you, :bramble], [40, 0, 19, 0, 0, 0]) == :wrong_total
expect flaw_of([:you, :bramble], [40, 0, 21, 0, 0, 0]) == :wrong_total
expect flaw_of([:you, :bramble], [39, 1, 20, 0, 0, 0]) == :pays_outsider
expect flaw_of([:you, :acorn], [40, 20, 0, 0, 0, 0]) == :unfit_crew
expect flaw_of([:bramble, :clover, :ember], [0, 0, 20, 20, 0, 20]) == :speaker_stays_home

// The state of a journey. It only changes when an offer is put to its crew, or withdrawn.
import random
import ./crews { Crew }
import ./entries { Counteroffer, Entry, Outcome, Refusal, pecked_since_last_deal }
import ./offers { Offer, Terms }
import ./polling { Answers, is_offered_scraps, may_refuse, must_refuse, poll, without_grudges }
import ./power
import ./road { Morsels, Stretch }
import ./soreness { has_a_grudge, sore_after }
import ./village { Household, Village, household_count }

pub type Game {
  pub readonly village: Village,
  pub readonly road: List<Stretch>,
  pub readonly crossed: Size = 0,
  pub readonly reward: Morsels,  // This is what the birds have left of this stretch's reward.
  pub readonly speaker: Household,
  pub readonly portions: [Int; household_count] = [0; household_count],
  pub readonly pecked: Int = 0,
  pub readonly log: List<Entry> = [],
  pub readonly sore: Crew = crews.nobody,
  rng: random.Rng,
}
  claim @crossed <= @road.size
  claim if @crossed == @road.size { @reward == 0 }
  // Every household has a crew on every stretch.
  claim every stretch in @road { crews.is_fair(@village, stretch.needs) }
  claim @pecked >= 0 and every portion in @portions { portion >= 0 }
  // No morsel appears or vanishes.
  claim @portions.sum() + @pecked + @reward
    == @road[..min(@crossed + 1, @road.size)].sum(stretch => stretch.place.reward)
  // The log accounts for every stretch that was crossed, and for every morsel that was paid or
  // pecked.
  claim @crossed == @log.count(entry => entry.outcome is :hauled)
  claim every seat in 0..household_count {
    @portions[seat]
      == @log.sum(entry => if entry.outcome is :hauled { entry.offer.shares[seat] } else { 0 })
  }
  claim @pecked
    == @log.sum(entry => if entry.outcome is :refused(refusal) { refusal.pecked } else { 0 })
  // What's on offer is this stretch's whole reward, less what the birds have eaten of it.
  claim if @crossed < @road.size {
    @reward == @road[@crossed].place.reward - pecked_since_last_deal(@log)
  }
  // A household is sore exactly when the player has refused its offer, and it hasn't forgiven
  // since.
  claim every household: Household {
    @sore.has(household) == has_a_grudge(household, @log, @village)
  }
  // Nothing changes the village or the road, or rewrites the log.
  claim every method {
    @village == old @village and @road == old @road and (old @log).is_prefix_of(@log)
  }

pub fn Game.start(
  village: Village,
  take stretches: List<Stretch>,
  speaker: Household,
  take rng: random.Rng,
) -> Game {
  require not stretches.is_empty()
  proved require every stretch in stretches { crews.is_fair(village, stretch.needs) }

  Game { village, reward: stretches[0].place.reward, road: stretches, speaker, rng }
}

pub fn Game.new(seed: u64) -> Game {
  claim never panics

  var rng = random.new(seed)
  village = Village.deal(edit rng)
  stretches = road.lay_out(village, edit rng)

  // The player is among the first three to speak, and so has at least two turns in nine stretches.
  openers: [Household; 3] = [:dewdrop, :ember, :you]
  speaker = openers[rng.below(openers.size)]
  Game.start(village, stretches, speaker, rng)
}

pub fn Game.is_home(self) -> Bool { @crossed == @road.size }

// The journey ends at the pantry, or where the birds have eaten a whole reward.
pub fn Game.is_over(self) -> Bool {
  // The session's claims about the end all lean on this, so it goes by the log alone.
  spec deals = @log.count(entry => entry.outcome is :hauled)
  claim result == (deals == @road.size or pecked_since_last_deal(@log) == @road[deals].place.reward)

  @is_home() or @reward == 0
}

pub fn Game.stretch(self) -> Stretch {
  require not @is_home()

  @road[@crossed]
}

pub fn Game.terms(self) -> Terms {
  require not @is_home()
  claim never panics
  claim result.village == @village and result.needs == @road[@crossed].needs
  claim result.reward == @reward and result.speaker == @speaker

  Terms.new(@village, @stretch().needs, @reward, @speaker)
}

pub fn Game.portion(self, household: Household) -> Int { @portions[Int(household)] }

pub fn Game.is_speaker_sore(self) -> Bool {
  // The session's claims about sore speakers all lean on this.
  claim result == has_a_grudge(@speaker, @log, @village)

  @sore.has(@speaker)
}

// Puts the speaker's offer to its crew, and passes the word to the next household. `you_agree` is
// the player's answer, which only counts if the player is asked.
pub fn Game.put(edit self, offer: Offer, you_agree: Bool) -> Outcome {
  require not @is_over()
  spec terms = (old self).terms()

  // An unsound offer is never put, and costs nothing.
  claim fails == not offers.is_sound(offer, terms)
  claim if fails { identical(self, old self) }

  // The log gains one entry, which says who offered what, where, and what came of it.
  claim if succeeds {
    @log
      == old @log
        + [Entry { stretch: @road[old @crossed], speaker: old @speaker, offer, outcome: result }]
  }

  // An offer that's put is either hauled or refused.
  claim if succeeds { result is not :withdrawn(_) }

  // The turn goes round the village, whatever the answer.
  claim if succeeds { Int(@speaker) == (Int(old @speaker) + 1) % household_count }

  // A deal moves the crumb one stretch, and pays each household just what it was promised.
  claim if succeeds and result is :hauled {
    @crossed == old @crossed + 1 and @pecked == old @pecked and every seat in 0..household_count {
      @portions[seat] == (old @portions)[seat] + offer.shares[seat]
    }
  }

  // A refusal moves nothing, pays nobody and shrinks the reward.
  claim if succeeds and result is :refused(_) {
    @crossed == old @crossed and @portions == old @portions and @reward < old @reward
  }

  // The birds take a fifth, rounded up.
  claim if succeeds and result is :refused(refusal) {
    @reward == old @reward - refusal.pecked
      and 5 * (refusal.pecked - 1) < old @reward <= 5 * refusal.pecked
  }

  // Only the player, or a household that's offered less than its price, can stop a deal.
  claim if succeeds and result is :refused(refusal) {
    refusal.refusers.size() > 0 and every household: Household {
      if refusal.refusers.has(household) { may_refuse(household, offer, terms, you_agree) }
    }
  }

  // The households hold out: none hauls for less than its temper allows.
  claim if succeeds and result is :hauled {
    every household: Household { not must_refuse(household, offer, terms) }
  }

  // Those who are offered scraps refuse. All the others answer, and the dice fall, just as if
  // nobody were sore.
  spec usual = without_grudges(
    offer,
    terms.speaker,
    power.asking_prices(terms),
    you_agree,
    old @rng,
    household_count,
  )
  claim if succeeds {
    identical(@rng, usual.1) and every household: Household {
      (result is :refused(refusal) and refusal.refusers.has(household))
        == (usual.0.has(household) or is_offered_scraps(household, offer, terms, old @sore))
    }
  }

  // A refusal names just those who were offered scraps as its scorners.
  claim if succeeds and result is :refused(refusal) {
    every household: Household {
      refusal.scorners.has(household) == is_offered_scraps(household, offer, terms, old @sore)
    }
  }

  // A grudge never sinks a computer's offer.
  claim if succeeds and terms.speaker != :you { (result is :hauled) == (usual.0.size() == 0) }

  // Whoever was sore stays sore when the player's offer is refused, and nobody else turns sore.
  claim if succeeds and terms.speaker == :you and result is :refused(_) { @sore == old @sore }

  // The player is never made to haul: their no sinks the offer, and the log names them as refusing.
  claim if succeeds and offer.crew.has(:you) and terms.speaker != :you and not you_agree {
    result is :refused(refusal) and refusal.refusers.has(:you)
  }

  bargain = @terms()
  if offer.flaw(bargain) is some(flaw) { fail flaw }
  stretch = @stretch()

  Answers { refusers, scorners } = poll(offer, bargain, @sore, you_agree, edit @rng)
  outcome: Outcome = if refusers.size() == 0 {
    prove every household: Household { not refusers.has(household) }
    for seat in 0..household_count { @portions[seat] += offer.shares[seat] }
    @crossed += 1
    @reward = if @crossed < @road.size { @road[@crossed].place.reward } else { 0 }
    :hauled
  } else {
    pecked = peck(@reward)
    @reward -= pecked
    @pecked += pecked
    :refused(Refusal { refusers, scorners, pecked })
  }

  entry = Entry { stretch, speaker: @speaker, offer, outcome }
  @sore = sore_after(@sore, entry, bargain)
  @log.push(entry)
  @speaker = @speaker.next()
  outcome
}

// Logs an offer that the speaker is about to replace, and that no crew will be asked about.
pub fn Game.withdraw(edit self, offer: Offer, counteroffer: Counteroffer) {
  require not @is_over()
  spec outcome = Outcome.withdrawn(counteroffer)
  claim @log == old @log + [Entry { stretch: @road[@crossed], speaker: @speaker, offer, outcome }]

  // It feeds no birds, passes no turn and draws no dice.
  claim identical(self, Game { ..old self, log: @log })

  @log.push(Entry {
    stretch: @stretch(),
    speaker: @speaker,
    offer,
    outcome: :withdrawn(counteroffer),
  })
}

// The birds take a fifth. It's rounded up, so that they never go without.
pub fn peck(reward: Morsels) -> Morsels { reward.ceil_div(5) }

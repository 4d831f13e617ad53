// Turns the game into the lines that the player reads. Every sentence is written here, apart from
// the long explanations in help.stet, and the descriptions in the tables of places and tempers.
import unicode { Align }
import ./commands { Typo }
import ./crews { Crew, Needs }
import ./entries { Entry, Refusal }
import ./game { Game }
import ./help
import ./offers { Flaw, Offer, Terms }
import ./power { Power, asking_price }
import ./road { Morsels, Place }
import ./tempers { temper_of }
import ./village { Household, Skill, Village, household_count }

// Lines up a table of names, then numbers, and then perhaps a column of remarks.
fn columns(rows: [List<Text>], number_columns: Size) -> Text {
  alignments = [Align.left] + List.filled(number_columns, Align.right)
  unicode.format_table(rows, alignments).lines().map(line => "  {line.trim_end()}").join("\n")
}

fn morsels(count: Int) -> Text { count.with_noun("morsel", "morsels") }

fn names(households: [Household]) -> Text {
  titles = households.map(household => if household == :you { "you" } else { household.title })
  if titles.size <= 1 { return titles.join("") }
  "{titles[..titles.size - 1].join(", ")} and {titles[titles.size - 1]}"
}

// Begins a sentence with these households, and a verb that agrees with them.
fn subject(households: [Household], verb: Str) -> Text {
  if households == [:you] { return "You {verb}" }
  if households is [only] { return "{only.title} {verb}s" }
  others_first = households.sorted_by(household => household == :you)
  "{names(others_first)} {verb}"
}

fn needed_skills(needs: Needs) -> List<Skill> {
  Skill.all.filter(skill => needs.least[Int(skill)] > 0)
}

fn needs_text(needs: Needs) -> Text {
  skills = needed_skills(needs).map(skill => "{skill.name} {needs.least[Int(skill)]}").join(" and ")
  if needs.room < household_count {
    "{skills}, from at most {needs.room} households"
  } else {
    skills
  }
}

fn crew_strength(crew: Crew, village: Village, needs: Needs) -> Text {
  needed_skills(needs).map(skill => "{skill.name} {crew.strength(village, skill)}").join(" and ")
}

// The opening, and the pages

pub fn opening(seed: u64) -> Text { "SHARES OF THE CRUMB (seed {seed})\n\n{help.welcome}" }

pub fn strengths(village: Village) -> Text {
  var rows: List<List<Text>> = [["", "wading", "pulling", "balance"]]
  for household in Household.all {
    var row: List<Text> = [household.title]
    for skill in Skill.all { row.push("{village.strength(household, skill)}") }
    rows.push(row)
  }

  columns(rows, 3)
}

// Lists the stretches still to cross. The first has only what the birds have left of its reward.
pub fn road_ahead(game: Game) -> Text {
  var rows = List<List<Text>>()
  for at, stretch in game.road[game.crossed..] {
    reward = if at == 0 { game.reward } else { stretch.place.reward }
    rows.push([stretch.place.title, morsels(reward), needs_text(stretch.needs)])
  }

  columns(rows, 1)
}

// Announces a new stretch, with its prices.
pub fn arrival(game: Game) -> Text {
  place = game.stretch().place
  trail = "{"=".repeat(game.crossed * 3)}(@){".".repeat((game.road.size - game.crossed) * 3)}/\\"
  heading = "{trail}  {game.crossed + 1} of {game.road.size}: {place.title}"
  "\n{heading}\n{place.scene}\n{prices(game)}\n"
}

fn speaking_order(first: Household) -> Text {
  order = Household.all[Int(first)..] + Household.all[..Int(first)]
  order.map(household => household.title).join(", ")
}

// The row ends with the household's count, its price, its portion and its mood.
fn price_row(household: Household, game: Game, counted: Power, skills: [Skill]) -> List<Text> {
  require not game.is_home()
  proved require every seat in 0..household_count {
    counted.counts[seat] == power.times_vital(seat, game.village, game.road[game.crossed].needs)
  }

  // The price that's shown is the one that the household goes by.
  claim result.size == skills.size + 5 and result[0] == household.title
  claim result[skills.size + 2] == "{asking_price(game.terms(), household)}"

  var row: List<Text> = [household.title]
  for skill in skills { row.push("{game.village.strength(household, skill)}") }
  row.push("{counted.of(household)}x")
  row.push("{counted.part_of(household, game.reward)}")
  row.push("{game.portion(household)}")
  temper = temper_of(household).description
  row.push(if game.sore.has(household) { "{temper} (sore)" } else { temper })
  row
}

pub fn prices(game: Game) -> Text {
  terms = game.terms()
  counted = Power.count(terms.village, terms.needs)
  skills = needed_skills(terms.needs)
  var heading: List<Text> = [""]
  for skill in skills { heading.push(skill.name) }
  heading.extend(["vital", "asks", "has"])

  var rows: List<List<Text>> = [heading]
  for household in Household.all { rows.push(price_row(household, game, counted, skills)) }

  lines: List<Text> = [
    "Reward: {morsels(terms.reward)}. Needs {needs_text(terms.needs)}.",
    columns(rows, skills.size + 3),
    "Turns: {speaking_order(terms.speaker)}.",
  ]

  lines.join("\n")
}

// Shows the prices again in the middle of a stretch, set off from the lines around them.
pub fn fallen_prices(game: Game) -> Text { "\n{prices(game)}\n" }

// Lists the player's possible offers as lines to type.
pub fn crews_for_hire(choices: [Offer]) -> Text {
  lines = choices.map(offer => {
    partners = offer.crew.without(:you).members()
    wages = partners.map(partner => " {partner.name} {offer.share(partner)}").join("")
    "  keep {"{offer.share(:you)}".pad_start(3)}:  offer{wages}"
  })

  "At their asking prices, these crews are sure to agree:\n{lines.join("\n")}"
}

// The prompts

pub fn offer_prompt(reward: Morsels) -> Text {
  "> Your turn to divide {reward}. Type offer NAME SHARE NAME SHARE..., or crews."
}

pub fn answer_prompt(offer: Offer, terms: Terms, may_ask: Bool) -> Text {
  price = asking_price(terms, :you)
  answers = if may_ask { "yes, no or ask SHARE" } else { "yes or no" }
  "> Will you haul for {offer.share(:you)}? Your asking price is {price}. Type {answers}."
}

pub const bid_prompt =
  "> You're left out. Type bid SHARE to undercut the crew, or no to stand aside."

// The player's mistakes

pub const bad_share = "A share is a whole number of morsels, from 0 up to the reward."

// `negotiable` is the offer on which the player may ask for more, if there's one.
pub fn bad_ask(negotiable: Offer?) -> Text {
  shown = negotiable else return "You can't ask for more now."
  "Ask for more than {shown.share(:you)}, and at most {shown.shares.sum()}."
}

pub fn typo(mistake: Typo, negotiable: Offer?) -> Text {
  match mistake {
    :unknown_command => "I don't know that command. Type help for the list."
    :unknown_household =>
      "The households are Acorn, Bramble, Clover, Dewdrop and Ember, and you are me."
    :named_twice => "Name each household only once."
    :stray_share => "Put each share after its household's name, as in: offer acorn 12 clover 9"
    :bad_share => bad_share
    :huge_ask => bad_ask(negotiable)
  }
}

pub fn flaw(problem: Flaw, offer: Offer, terms: Terms) -> Text {
  match problem {
    :speaker_stays_home => "Whoever makes the offer has to haul."
    :pays_outsider => "Only the crew can have shares."
    :wrong_total => {
      "Those shares add up to {offer.shares.sum()}, and the reward is exactly {terms.reward}."
    }
    :unfit_crew => {
      brought = crew_strength(offer.crew, terms.village, terms.needs)
      crew = "Your crew of {offer.crew.size()} has {brought}"
      "{crew}.\nThis stretch needs {needs_text(terms.needs)}."
    }
  }
}

pub fn offer_out_of_turn(speaker: Household) -> Text {
  "It's {speaker.title}'s turn to make the offer."
}

pub const answer_out_of_turn = "Nobody has offered you anything."
pub const bid_out_of_turn = "You can only bid when you're left out of a crew."
pub const crews_out_of_turn = "You can list your crews when it's your turn to make the offer."

// Offers, and what the speakers say

// Lists the crew with their shares, the speaker first.
fn division(offer: Offer, speaker: Household) -> Text {
  members = offer.crew.members().sorted_by(member => member != speaker)
  members.map(member => "{member.title} {offer.share(member)}").join(", ")
}

pub fn proposal(offer: Offer, terms: Terms) -> Text {
  strength = crew_strength(offer.crew, terms.village, terms.needs)
  "{subject([terms.speaker], "offer")}: {division(offer, terms.speaker)} ({strength})."
}

// Tells the player what the speaker would do without them.
pub fn alternative(fallback: Offer?, speaker: Household) -> Text {
  offer = fallback else return "{speaker.title} can't do without you."
  "Without you, {speaker.title} would hire {names(offer.crew.without(speaker).members())}."
}

pub fn too_sore_for_a_bid(speaker: Household) -> Text {
  "{speaker.title} is sore, and won't hear a bid."
}

pub fn no_use_for_you(speaker: Household) -> Text {
  "{speaker.title} has no use for you here, at any price."
}

pub fn bid_taken(speaker: Household) -> Text {
  "{speaker.title} counts on six fingers, and thinks again."
}

pub fn bid_turned_down(speaker: Household) -> Text {
  "{speaker.title} would gain nothing by that, and the offer stands."
}

pub fn ask_paid(speaker: Household, share: Morsels) -> Text {
  "{speaker.title} sighs, and finds you {share}."
}

pub fn ask_turned_down(speaker: Household) -> Text { "{speaker.title} won't pay that." }

// What comes of an offer

pub fn deal(offer: Offer, place: Place) -> Text {
  yours = if offer.crew.has(:you) {
    "You earn {morsels(offer.share(:you))}."
  } else {
    "You walk behind."
  }

  "Agreed! The crumb crosses {place.title}. {yours}"
}

const bird_visits: List<Text> = [
  "A wren darts in",
  "A sparrow drops from the hedge",
  "Two finches land like thunder",
  "A robin strolls up",
  "A pigeon blots out the sun",
]

// Tells who refused an offer, and what the birds took. `after` is the game that this left.
pub fn refusal(refused: Refusal, after: Game) -> Text {
  scorners = refused.scorners.members()
  var lines = scorners.map(scorner => "{scorner.title} is sore, and won't haul for scraps.")
  offers_put = after.log.count(entry => entry.outcome is not :withdrawn(_))
  birds = bird_visits[offers_put % bird_visits.size]
  damage = "{morsels(refused.pecked)} gone, {after.reward} left"
  lines.push("{subject(refused.refusers.members(), "refuse")}. {birds}: {damage}.")
  lines.join("\n")
}

// Returns a line for each household that has just turned sore, or forgiven the player.
pub fn changes_of_heart(were_sore: Crew, are_sore: Crew) -> List<Text> {
  Household.all.filter_map(household => match (were_sore.has(household), are_sore.has(household)) {
    (false, true) => "{household.title} is sore at you."
    (true, false) => "{household.title} forgives you."
    else => none
  })
}

// The log, and the ending

fn log_line(entry: Entry) -> Text {
  fate = match entry.outcome {
    :hauled => "hauled"
    :refused(refusal) =>
      "refused by {names(refusal.refusers.members())}; birds took {refusal.pecked}"
    :withdrawn(:ask(share)) => "withdrawn; you asked {share}"
    :withdrawn(:bid(share)) => "withdrawn; you bid {share}"
  }

  "  {subject([entry.speaker], "offer")}: {division(entry.offer, entry.speaker)}\n    -> {fate}"
}

// Lists every offer so far, under the name of its stretch.
fn log(game: Game) -> Text {
  if game.log.is_empty() { return "No offer has been settled yet." }
  var lines = List<Text>()
  for entries in game.log.chunks_by(entry => entry.stretch.place) {
    stretch = entries[0].stretch
    lines.push("{stretch.place.title} (needs {needs_text(stretch.needs)})")
    for entry in entries { lines.push(log_line(entry)) }
  }

  lines.join("\n")
}

// Shows who got what on one stretch, where `entries` are its offers. A dash means "didn't haul".
fn ledger_row(entries: [Entry]) -> List<Text> {
  deal = entries.first_where(entry => entry.outcome is :hauled)
  var row: List<Text> = [entries[0].stretch.place.title]
  for household in Household.all {
    row.push(
      if deal is some(made) and made.offer.crew.has(household) {
        "{made.offer.share(household)}"
      } else {
        "-"
      }
    )
  }

  pecked = entries.sum(entry => if entry.outcome is :refused(refusal) { refusal.pecked } else { 0 })
  row.push("{pecked}")
  row
}

fn portions(game: Game) -> Text {
  var heading: List<Text> = [""], totals: List<Text> = ["Portions"]
  for household in Household.all {
    heading.push(household.title)
    totals.push("{game.portion(household)}")
  }

  heading.push("Birds")
  totals.push("{game.pecked}")
  var rows: List<List<Text>> = [heading]
  for entries in game.log.chunks_by(entry => entry.stretch.place) { rows.push(ledger_row(entries)) }
  rows.push(totals)
  columns(rows, household_count + 1)
}

pub fn log_and_portions(game: Game) -> Text { "{log(game)}\n\n{portions(game)}" }

const ranks: List<Text> = ["first", "second", "third", "fourth", "fifth", "last"]

fn verdict(game: Game) -> Text {
  if not game.is_over() { return "You wander home, and leave the crumb on the road." }
  if not game.is_home() {
    return "The birds have eaten the whole reward, and nobody wins."
  }

  most = game.portions.max() else panic("there are six households")
  winners = Household.all.filter(household => game.portion(household) == most)
  news = "The crumb is home! {subject(winners, "win")} with {morsels(most)}."
  if winners.has(:you) { return "{news} There will be songs." }
  rank = ranks[game.portions.count(portion => portion > game.portion(:you))]
  "{news} You come {rank}, with {game.portion(:you)}."
}

// Closes the game, whether it's over or the player has left it.
pub fn ending(game: Game) -> Text {
  "THE LOG\n{log(game)}\n\nFINAL PORTIONS\n{portions(game)}\n\n{verdict(game)}"
}

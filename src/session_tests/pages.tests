// The pages that the player can look at.
import ../commands { Page }
import ../game { Game }
import ../model { model_counts, model_prices }
import ../samples { all_hands_game, sample_game }
import ../session { Player }
import ../village { Household }

// Returns the numbers under "vital", "asks" and "has" in a household's row of the table.
fn row_in(table: Str, household: Household) -> List<Int> {
  row = table.lines().first_where(line => line.starts_with("  {household.title} "))
    else panic("each has a row")
  numbers = row.words().filter_map(word => word.trim_suffix("x").to_int())
  copy numbers.last_items(3)
}

const punctuation = ascii_set(",.")

// Returns the numbers in each line of a page, leaving out the lines that have none.
fn numbers_in(page: Str) -> List<List<Int>> {
  page.lines()
    .map(line => line.words().filter_map(word => word.trim_chars(punctuation).to_int()))
    .filter(numbers => not numbers.is_empty())
}

test "looking at a page changes nothing" {
  var player = Player.new(sample_game(each(Household.all)))
  prompt = player.reply_to("")
  log = copy player.game().log
  reply = player.reply_to(each(Page.all).name)
  expect reply.ends_with("\n{prompt}") and player.game().log == log
}

test "the help explains asking and soreness, and keeps the percentages to itself" {
  help_page = Player.new(sample_game(:you)).page(:help)
  expect help_page.contains(each("ask 24", "turns sore", "forgives you", "scraps", "a tenth"))
  expect not help_page.contains(each("%", "percent", "30", "70", "90"))
}

test "after a peck, the road shows what's left of this stretch's reward" {
  var player = Player.new(sample_game(:you))
  expect player.reply_to("offer bramble 0 ember 0").contains("12 morsels gone, 48 left.")
  expect player.reply_to("road").lines()[..2] == [
    "  Puddle Flats      48 morsels  wading 14",
    "  The Twig Bridge  120 morsels  balance 12, from at most 3 households",
  ]
}

test "after a peck, proud Acorn takes the price that's shown, and not a morsel less" {
  var player = Player.new(all_hands_game(:ember))
  screen = player.reply_to("no")
  expect screen.contains("12 morsels gone, 48 left")
  price = row_in(player.reply_to("prices"), :acorn)[1]
  expect price == 8

  (share, answer) = each((price, "Agreed!"), (price - 1, "Acorn refuses."))
  expect player.reply_to("offer a {share} b c d e").lines()[1].starts_with(answer)
}

test "all through a game, the table, the prompt and the crews show the model's prices" (seed: u64) {
  var player = Player.new(Game.new(seed))
  player.play_out(seed, (take asked, _) => {
    screen = copy asked.screen
    game = copy asked.game()
    counts = model_counts(game.village, game.stretch().needs)
    prices = model_prices(game.village, game.stretch().needs, game.reward)
    table = asked.reply_to("prices")
    expect table.starts_with("Reward: {game.reward} morsel")
    for seat, household in Household.all {
      expect row_in(table, household) == [counts[seat], prices[seat], game.portions[seat]]
    }

    match asked.turn() {
      :your_answer(_) => expect screen.contains("Your asking price is {prices[0]}.")
      :your_offer => {
        // The player never has to make an offer from a table that the birds have made stale.
        expect screen.ends_with(table.replace("\n>", "\n\n>"))

        listing = asked.reply_to("crews")
        listed = listing.lines().filter_map(line => line.strip_prefix("  keep"))
        expect not listed.is_empty()
        for line in listed {
          (keep, some(command)) = line.cut(':') else panic("each has a line to type")
          :offer(hires) = commands.parse(command) else panic("it's an offer")
          expect hires.all(hire => hire.share == prices[Int(hire.household)])
          expect keep.trim().to_int()
            == game.reward - hires.sum(hire => prices[Int(hire.household)])
        }
      }
      else => {}
    }
  })
}

test "the pages agree with the game all through it, and account for all 800 morsels" (seed: u64) {
  var player = Player.new(Game.new(seed))
  player.play_out(seed, (take asked, _) => {
    game = copy asked.game()
    expect numbers_in(asked.page(:village))
      == game.village.strengths.map(strengths => strengths.map(strength => Int(strength)))

    // Each line of the road has a reward, the needs, and any limit on the crew.
    ahead = numbers_in(asked.page(:road))
    expect ahead.size == game.road.size - game.crossed
    for at, stretch in game.road[game.crossed..] {
      expect ahead[at][0] == if at == 0 { game.reward } else { stretch.place.reward }
      needs = stretch.needs.least.filter(least => least > 0)
      expect ahead[at][1..] == if stretch.place == :bridge { needs + [3] } else { needs }
    }

    expect numbers_in(asked.page(:prices))[0] == ahead[0]

    // The log ends with the portions and what the birds took. The rest is still on the road.
    shared_out = numbers_in(asked.page(:log)).last() else panic("there's a row of portions")
    expect shared_out[..6] == game.portions and shared_out[6] == game.pecked
    expect shared_out.sum() + ahead.sum(numbers => numbers[0]) == 800
  })
}

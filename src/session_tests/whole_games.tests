// Whole games of generated moves and mistakes, held to the rules from start to end.
import ../commands { Page }
import ../crews { Crew }
import ../game { Game }
import ../model { able_crews, model_prices }
import ../session { Move, Player }

// Replays the log with its own arithmetic, and checks each offer in it against the spec.
fn audit(game: Game) {
  var portions = [0; 6], at = 0, reward: Int = game.road[0].place.reward, sore = [false; 6]
  for index, entry in game.log {
    expect entry.stretch == game.road[at]
    expect entry.offer.shares.sum() == reward
    prices = model_prices(game.village, entry.stretch.needs, reward)

    // A sore speaker never changes its offer, and only takes the player if it has to.
    if sore[Int(entry.speaker)] {
      expect entry.outcome is not :withdrawn(_)
      crews = able_crews(game.village, entry.stretch.needs)
      expect entry.offer.crew.has(:you)
        == crews.all(crew => crew.has(0) or not crew.has(Int(entry.speaker)))
    }

    // A sore partner refuses the player's scraps.
    for seat in 1..6 {
      share = entry.offer.shares[seat]
      is_scraps = share < reward.ceil_div(10) and share < prices[seat]
      if entry.speaker == :you and sore[seat] and entry.offer.crew.seats[seat] and is_scraps {
        expect entry.outcome is :refused(refusal) and refusal.refusers.seats[seat]
      }
    }

    match entry.outcome {
      :hauled => {
        seats = [0, 1, 2, 3, 4, 5].filter(seat => entry.offer.crew.seats[seat])
        expect seats.size <= entry.stretch.needs.room
        for skill, least in entry.stretch.needs.least {
          expect seats.sum(seat => game.village.strengths[seat][skill]) >= least
        }

        for seat in seats {
          portions[seat] += entry.offer.shares[seat]
          if entry.speaker == :you and entry.offer.shares[seat] > prices[seat] {
            sore[seat] = false
          }
        }

        at += 1
        reward = if at < game.road.size { game.road[at].place.reward } else { 0 }
      }
      :refused(refusal) => {
        expect refusal.pecked > 0

        // Only a partner can refuse, and a computer household only below its price.
        expect refusal.refusers.size() > 0
        for refuser in refusal.refusers.members() {
          expect entry.offer.crew.has(refuser) and refuser != entry.speaker
          expect refuser == :you or entry.offer.share(refuser) < prices[Int(refuser)]
        }

        if refusal.refusers.has(:you) { sore[Int(entry.speaker)] = true }
        reward -= refusal.pecked
      }
      :withdrawn(counteroffer) => {
        replacement = game.log[index + 1]
        expect replacement.speaker == entry.speaker and replacement.outcome is not :withdrawn(_)
        match counteroffer {
          :bid(bid) =>
            expect not entry.offer.crew.has(:you) and replacement.offer.share(:you) == bid
          :ask(_) => expect replacement.offer.share(entry.speaker) >= prices[Int(entry.speaker)]
        }
      }
    }
  }

  expect (game.portions, game.crossed, game.reward) == (portions, at, reward)
  expect game.sore.seats == sore
}

// Types a line, and checks the player's part in each offer that this settles. It goes by the
// question on the screen, and not by the session's own record of it.
fn type_and_check(edit player: Player, line: Str) {
  question = player.reply_to("")
  logged = player.game().log.size
  reply = player.reply_to(line)
  for at, entry in player.game().log[logged..].filter(entry => entry.outcome is not :withdrawn(_)) {
    if not entry.offer.crew.has(:you) { continue }
    expect at == 0
    typed = commands.parse(line) catch _ { panic("a typing mistake settled an offer") }
    share = entry.offer.share(:you)
    is_no = typed == :no or reply.contains("won't pay that.")
    match typed {
      :yes | :no => expect question.starts_with("> Will you haul for {share}?")
      :ask(asked) => expect question.ends_with("or ask SHARE.") and (is_no or share == asked)
      :bid(bid) => expect question.starts_with("> You're left out.") and share == bid
      :offer(hires) => {
        expect question.starts_with("> Your turn") and entry.speaker == :you
        expect entry.offer.crew == Crew.of(hires.map(hire => hire.household) + [:you])
        for hire in hires {
          if hire.share is some(promised) { expect entry.offer.share(hire.household) == promised }
        }
      }
      else => panic("`{line}` put the player in a crew")
    }

    you_refused = entry.outcome is :refused(refusal) and refusal.refusers.has(:you)
    expect you_refused == is_no
  }
}

// Lists lines that are wrong at this point in the game.
fn mistakes(player: Player) -> List<Text> {
  too_much = player.game().reward + 1
  always: List<Text> = [
    "",
    "yse",
    "yes no",
    "no thanks",
    "quit now",
    "bid",
    "bid x",
    "bid -1",
    "bid 1.5",
    "bid 1 2",
    "bid {too_much}",
    "bid 1001",
    "ask",
    "ask x",
    "ask 0",
    "ask {too_much}",
    "ask 1001",
    "offer zinnia",
    "offer a a",
    "offer 3",
    "offer a 1 2",
    "offer a b c d e {too_much}",
    "offer me {too_much} a b c d e",
  ]

  out_of_turn: List<Text> = match player.turn() {
    :your_offer => ["yes", "no", "ask 1", "bid 0", "offer me 0 a 0 b 0 c 0 d 0 e 0"]
    :your_answer(offer) => ["ask {offer.share(:you)}", "bid 0", "offer a b c d e"]
    else => ["yes", "ask 1", "offer a b c d e"]
  }

  always + out_of_turn + Page.all.map(page => "{page.name}")
}

test "whatever the player types, the log keeps the rules" (seed: u64, moves: List<Move>) {
  var player = Player.new(Game.new(seed))
  for move in moves {
    if player.is_finished() { break }
    type_and_check(edit player, move.line())

    // Random offers are seldom sound, so hire the best crew to keep the game moving.
    if player.turn() is :your_offer and move is :yes {
      type_and_check(edit player, player.page(:crews).lines()[1].cut(':').1 else "")
    }
  }

  // The moves seldom get far down the road, so play on to the end.
  player.play_out(seed, (take asked, line) => type_and_check(edit asked, line))

  audit(player.game())
}

test "mistakes and pages at every question leave a whole game as it would have been" (seed: u64) {
  var careful = Player.new(Game.new(seed)), clumsy = Player.new(Game.new(seed))
  careful.play_out(seed, (take asked, line) => {
    expect clumsy.screen == asked.screen
    question = asked.screen.lines().last() else panic("there's a prompt")
    for mistake in mistakes(asked) { expect clumsy.reply_to(mistake).lines().last() == question }
    _ = clumsy.reply_to(line)
  })

  expect clumsy.screen == careful.screen
}

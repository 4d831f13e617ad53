// These tests run the real main on a simulated machine.
import server/scenarios { becomes_true, run_command, start_command }

fn with_game(scene: fn()) { scenarios.run(main, autostart: false, scene) }

test "a seed repeats a game, and another seed doesn't" with scenarios {
  with_game(() => {
    first = run_command("--seed 1").stdout
    expect run_command("--seed 1").stdout == first
    expect run_command("--seed 2").stdout.lines()[1..] != first.lines()[1..]
  })
}

test "a seed has to be a number" with scenarios {
  with_game(() => { expect run_command("--seed crumb").exit_code == 2 })
}

test "each prompt is a whole line, which shows before the game waits" with scenarios {
  with_game(() => {
    process = start_command("--seed 1")
    expect becomes_true(1s, () => process.stdout().contains("\n> "))
    expect process.stdout().ends_with("\n")
    process.type_text("log\r\n")
    expect becomes_true(1s, () => process.stdout().contains("Portions"))
    process.type_text("quit\n")
    expect process.wait_for_exit(1s) == 0
  })
}

test "the end of the input leaves the game, and bytes that aren't text are a typo" with scenarios {
  with_game(() => {
    run = run_command("--seed 1", input: [0xff, 0x1b, '\n'])
    expect run.exit_code == 0 and run.stderr == ""
    expect run.stdout.contains("I don't know that command.")
    expect run.stdout.ends_with("You wander home, and leave the crumb on the road.\n")
  })
}

// Each file in transcripts/ is all that the game prints for one seed and the lines that are typed.
const transcripts = embed "transcripts/"

fn expect_transcript(name: Str, seed: Int, typed: [Str]) {
  (_, expected) =
    transcripts.first_where(file => file.0 == "{name}.txt") else panic("there's no such transcript")
  with_game(() => {
    run = run_command("--seed {seed}", input: "{typed.join("\n")}\n")
    expect run.exit_code == 0 and run.stderr == ""
    expect run.stdout == expected.utf8_lossy()
  })
}

test "every page reads as in its transcript" with scenarios {
  pages: List<Str> = ["help", "village", "road", "crews", "prices", "log"]
  expect_transcript("pages", 7, pages + ["offer bramble 12 clover 12", "crews", "quit"])
}

test "typing mistakes and the end of the input read as in their transcript" with scenarios {
  expect_transcript("typing_mistakes", 7, [
    "haul",
    "",
    "yes",
    "bid 3",
    "offer zinnia 3",
    "offer acorn 3 a 4",
    "offer 3 acorn",
    "offer acorn 1.5",
    "offer acorn 8",
    "offer b 40 c 21",
    "offer me 35 b 12 c 12",
    "O Me 36, Bram, C",
  ])
}

test "a failed bid reads as in its transcript" with scenarios {
  expect_transcript("failed_bid", 216, ["yes", "offer a b", "bid 61", "bid 30", "road", "q"])
}

test "crossing the bridge reads as in its transcript" with scenarios {
  to_the_bridge: List<Str> = ["offer acorn 13 dewdrop 13 ember 13", "yes", "no", "yes"]
  across: List<Str> = ["offer a b c", "crews", "offer acorn 16 dewdrop 16", "quit"]
  expect_transcript("bridge", 182, to_the_bridge + across)
}

test "hauling alone reads as in its transcript" with scenarios {
  expect_transcript("hauling_alone", 299724, ["crews", "offer", "quit"])
}

test "a whole game that the player wins reads as in its transcript" with scenarios {
  first: List<Str> = ["offer acorn 12 clover 4 dewdrop 12 ember 4", "no", "yes", "yes", "no", "yes"]
  expect_transcript("win", 27, first + ["offer bramble 5 dewdrop 5 ember 24", "yes", "yes"])
}

test "a whole game that the player loses reads as in its transcript" with scenarios {
  first: List<Str> = ["yes", "offer acorn 8 bramble 8 ember 4", "no", "no", "no", "yes", "yes"]
  expect_transcript("loss", 1, first + ["offer acorn 16 clover 16 dewdrop 11", "no", "yes", "yes"])
}

test "a whole game that the player ties reads as in its transcript" with scenarios {
  first: List<Str> = ["yes", "no", "offer acorn 10 bramble 14 dewdrop 14", "yes", "yes", "yes"]
  expect_transcript("tie", 328, first + ["no", "yes", "offer clover 32 ember 8"])
}

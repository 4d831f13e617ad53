// These tests run the real main on a simulated machine.
import server/scenarios { becomes_true, run_command, start_command }

fn with_game(scene: fn()) { scenarios.run(main, autostart: false, scene) }

test "a seed repeats a game, and another seed doesn't" with scenarios {
  with_game(() => {
    first = run_command("--seed 1").stdout
    expect run_command("--seed 1").stdout == first
    expect run_command("--seed 2").stdout.lines()[1..] != first.lines()[1..]
  })
}

test "a seed has to be a number" with scenarios {
  with_game(() => { expect run_command("--seed crumb").exit_code == 2 })
}

test "each prompt is a whole line, which shows before the game waits" with scenarios {
  with_game(() => {
    process = start_command("--seed 1")
    expect becomes_true(1s, () => process.stdout().contains("\n> "))
    expect process.stdout().ends_with("\n")
    process.type_text("log\r\n")
    expect becomes_true(1s, () => process.stdout().contains("Portions"))
    process.type_text("quit\n")
    expect process.wait_for_exit(1s) == 0
  })
}

test "the end of the input leaves the game, and bytes that aren't text are a typo" with scenarios {
  with_game(() => {
    run = run_command("--seed 1", input: [0xff, 0x1b, '\n'])
    expect run.exit_code == 0 and run.stderr == ""
    expect run.stdout.contains("I don't know that command.")
    expect run.stdout.ends_with("You wander home, and leave the crumb on the road.\n")
  })
}

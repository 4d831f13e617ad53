// These tests run the real main on a simulated machine.
import server/scenarios { run_command }

fn with_game(scene: fn()) { scenarios.run(main, autostart: false, scene) }

test "a seed repeats a game, and another seed doesn't" with scenarios {
  with_game(() => {
    first = run_command("--seed 1").stdout
    expect run_command("--seed 1").stdout == first
    expect run_command("--seed 2").stdout.lines()[1..] != first.lines()[1..]
  })
}

test "a seed has to be a number" with scenarios {
  with_game(() => { expect run_command("--seed crumb").exit_code == 2 })
}

// Shares of the Crumb: reads the player's lines, and prints the game's.
import cli
import io
import ./game { Game }
import ./session { Session }
import ./view

// These two are proved never to make the player haul without agreeing, so nothing else may play.
claim never uses Game.put except [Session.new, Session.hear]
claim never uses Game.withdraw except [Session.hear]

// A bargaining game about hauling an enormous crumb.
data Options {
  seed: u64?,  // play the same village and road again
}

Options is cli.Cli { seed as "--seed N" }

fn play(seed: u64) {
  claim never panics

  // It only stops once the session has finished.
  claim if succeeds { last Session.is_finished returned true }

  Console.print(view.opening(seed))
  var session = Session.new(Game.new(seed))
  var input = io.stdin()
  loop {
    Console.print(session.take_output())
    if session.is_finished() { return }
    if input.read_line() is some(line) { session.hear(line.utf8_lossy()) } else { session.finish() }
  }
}

fn main() -> u8 {
  options = cli.read<Options>("crumb") catch e { return cli.report(e) }
  seed = options.seed else u64(Random.below(1_000_000))
  play(seed) catch e { return io.report(1, "crumb: {e}") }
  0
}

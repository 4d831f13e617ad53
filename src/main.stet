// Shares of the Crumb: reads the player's lines, and prints the game's.
import cli
import random
import ./road
import ./view
import ./village { Village }

// A bargaining game about hauling an enormous crumb.
data Options {
  seed: u64?,  // play the same village and road again
}

Options is cli.Cli { seed as "--seed N" }

fn main() -> u8 {
  options = cli.read<Options>("crumb") catch e { return cli.report(e) }
  seed = options.seed else u64(Random.below(1_000_000))
  var rng = random.new(seed)
  Console.print("SHARES OF THE CRUMB (seed {seed})")
  village = Village.deal(edit rng)
  Console.print(view.strengths(village))
  Console.print(view.road_ahead(road.lay_out(village, edit rng)))
  0
}

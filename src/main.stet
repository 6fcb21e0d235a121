// Tenants of the Old Oak, a bird-drafting game that reads and prints whole lines.
must not panic

import cli
import io
import ./game { Game, PlateCount, PlayerCount, SpringCount }
import ./session

// Plays Tenants of the Old Oak, a bird-drafting game for two to four.
data Options {
  players: PlayerCount = 3,  // how many play
  humans: Size = 1,          // how many of them are people, or 0 to watch the computers
  plates: PlateCount = 2,    // how many plates each player has
  // how long the game lasts: at most 7 for three players, and 6 for four
  springs: SpringCount = game.usual_springs,
  seed: u64?,  // deal the same game again
}
  where humans <= players, "--humans is more than --players",
    game.deck_lasts(players, springs),
    "--springs must be at most 7 for three players, and 6 for four, or the deck would run out"

Options is cli.Cli {
  players as "-p --players N",
  humans as "--humans N",
  plates as "--plates N",
  springs as "--springs N",
  seed as "-s --seed N"
}

fn main() -> u8 {
  options = cli.read<Options>("old-oak") catch e { return cli.report(e) }
  seed = options.seed else u64(Random.below(1_000_000))
  Console.print("Tenants of the Old Oak (seed {seed})")
  start = Game.new(options.players, seed, options.plates, options.springs)
  session.play(start, options.humans) catch e { return io.report(1, "old-oak: {e}") }

  0
}

// Tenants of the Old Oak, a bird-drafting game that reads and prints whole lines.
import cli
import ./board
import ./computer { Outlook }
import ./game { Game, Pick, PlayerCount }
import ./names
import ./nesting { Seat }
import ./story

// Plays Tenants of the Old Oak, a bird-drafting game for two to four.
data Options {
  players: PlayerCount = 3,  // how many play, from 2 to 4
  seed: u64?,                // deal the same game again
}

Options is cli.Cli { players as "-p --players N", seed as "-s --seed N" }

fn say(lines: [Text]) {
  for line in lines { Console.print(line) }
}

fn draft(edit current: Game, seat: Seat, pick: Pick) {
  bird = pick.bird_in(current.flock)
  moves = current.draft(pick)
  say(["", "{names.player(seat)} drafts {names.bird(bird)}."])
  say(story.arrival(current.stand, bird, moves))
}

fn end_spring(edit current: Game) {
  before = copy current
  say([""])
  say(board.holes(current.stand))
  moves = current.end_spring()
  say(story.summer(before, current))
  if current.is_over { return }
  say(story.winter(before.stand, current.stand))
  say(story.spring(current, moves))
}

fn play(edit current: Game) {
  say(story.spring(current, []))
  loop {
    match current.phase() {
      :draft(seat) => draft(edit current, seat, Outlook.of(current).best_pick()) catch _ {
        panic("the computer only makes legal picks")
      }
      :summer => end_spring(edit current)
      :over => break
    }
  }

  say(story.ending(current))
}

fn main() -> u8 {
  options = cli.read<Options>("old-oak") catch e { return cli.report(e) }
  seed = options.seed else u64(Random.below(1_000_000))
  var current = Game.new(options.players, seed)
  Console.print("Tenants of the Old Oak (seed {seed})")
  play(edit current)
  0
}

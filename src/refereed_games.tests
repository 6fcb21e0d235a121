// Whole games, which the referee follows from their printed lines.
import server/scenarios { run_command }
import ./game { PlateCount, PlayerCount, SpringCount }
import ./main { expect_refused, with_tool }
import ./referee
import ./typists { every_pick, random_picks }

test "what's printed keeps the rules, at every size of table and with any number of people"
    with scenarios {
  players = each(2..5)
  arguments = "--players {players} --humans {each(0..players + 1)} --seed {each(1..3)}"
  with_tool(() => {
    printed = run_command(arguments, input: every_pick()).stdout
    expect referee.check_whole_game(printed, players, 2) succeeds
  })
}

test "what's printed keeps the rules, in the computers' shortest and longest games" with scenarios {
  (players, springs) = each((2, 3), (3, 3), (4, 3), (2, 10), (3, 7))
  with_tool(() => {
    printed = run_command("--players {players} --humans 0 --springs {springs} --seed 1").stdout
    expect referee.check_whole_game(printed, players, 2, springs) succeeds
  })
}

test "what's printed keeps the rules at any length, whatever people try, pick and plate" (
  players: PlayerCount,
  plates: PlateCount,
  springs: SpringCount,
  seed: u64,
) with scenarios {
  options = "--players {players} --humans {players} --plates {plates} --seed {seed}"
  with_tool(() => {
    // The deck lasts the usual length at every table, so no run goes without a whole game.
    for (arguments, length) in [(options, 6), ("{options} --springs {springs}", springs)] {
      if length * (2 * players + 2) > 60 { return expect_refused(arguments, "--springs") }
      printed = run_command(arguments, input: random_picks(seed)).stdout
      expect referee.check_whole_game(printed, players, plates, length) succeeds
    }
  })
}

test "the referee notices any line that's left out" with scenarios {
  with_tool(() => {
    lines = run_command("--players 2 --humans 0 --seed 7").stdout.lines().map(line => copy line)
    expect referee.check_whole_game(lines.join("\n"), 2, 2) succeeds
    for words in ["waiting", " plates ", " passes.", "A plate keeps"] {
      expect lines.any(line => line.contains(words))
    }

    // The first two lines are the title and a blank one.
    for at in 2..lines.size {
      expect referee.check_whole_game((lines[..at] + lines[at + 1..]).join("\n"), 2, 2) fails _
    }
  })
}

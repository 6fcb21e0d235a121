// These tests run the real main on a simulated machine.
import random
import system { FakeEnv, FakeLog, FakeStdin, FakeStdout }
import server/scenarios { run_command }
import ./birds
import ./referee

pub fn with_tool(scene: fn()) { scenarios.run(main, autostart: false, scene) }

test "computers play a whole game, and its seed repeats it" with scenarios {
  with_tool(() => {
    game_run = run_command("--players 2 --humans 0 --seed 7")
    expect game_run.exit_code == 0 and game_run.stdout.count(" drafts ") == 24
    expect game_run.stdout.ends_with(" wins!\n")
    expect run_command("--players 2 --humans 0 --seed 7") == game_run
  })
}

test "a game with no seed prints the one that repeats it" with scenarios {
  with_tool(() => {
    printed = run_command("").stdout
    seed = printed.lines()[0].trim_prefix("Tenants of the Old Oak (seed ").trim_suffix(")")
    expect run_command("--seed {seed}").stdout == printed
  })
}

test "a table of the wrong size is refused" with scenarios {
  with_tool(() => {
    for arguments in ["-p 1", "-p 5", "-p 2 --humans 3", "--humans -1", "-s -1", "--plates -1"] {
      expect run_command(arguments).exit_code == 2
    }
  })
}

test "six plates are refused" with scenarios {
  with_tool(() => {
    game_run = run_command("--plates 6")
    expect game_run.exit_code == 2
      and game_run.stdout == ""
      and game_run.stderr.contains("--plates")
  })
}

fn expect_bad_springs(arguments: Str) {
  game_run = run_command(arguments)
  expect game_run.exit_code == 2 and game_run.stdout == "" and game_run.stderr.contains("--springs")
}

test "a length that isn't 3 to 10 springs is refused" with scenarios {
  with_tool(() => {
    for value in ["2", "11", "0", "-1", "4.5", "four", "99999999999999999999", ""] {
      expect_bad_springs("--springs {value}")
      expect_bad_springs("--players 2 --springs {value}")
    }
  })
}

test "a game is refused if the deck wouldn't last, and otherwise has the summers it announced"
    with scenarios {
  (players, longest) = each((2, 10), (3, 7), (4, 6))
  springs = each(3..11)
  arguments = "--players {players} --humans {players} --plates 5 --springs {springs} --seed 1"
  with_tool(() => {
    if springs > longest { return expect_bad_springs(arguments) }
    printed = run_command(arguments, input: every_pick(68)).stdout
    expect printed.contains("Draft 2 birds a spring, for {springs} springs.")
    expect printed.count(" of {springs} ===\n") == springs and printed.count("\nSummer ") == springs
    expect printed.count("\nWinter ") == springs - 1 and not printed.contains("Autumn {springs}.")
    expect printed.contains("Fledglings raised: ")
  })
}

test "--help lists --springs" with scenarios {
  with_tool(() => { expect run_command("--help").stdout.contains("--springs N") })
}

test "--springs 6 is the usual game" with scenarios {
  arguments = "--players {each(2..5)} --humans 1 --seed 5"
  with_tool(() => {
    expect run_command("{arguments} --springs 6", input: every_pick(20))
      == run_command(arguments, input: every_pick(20))
  })
}

// Answers the first prompt, and then can't be read.
type BrokenInput { is_used: Bool = false }

BrokenInput is Stdin {
  fn read_into(edit self, edit into: [u8]) -> Stdin.read_into {
    if replace(edit @is_used, true) { return :failed(:other) }
    for at, byte in "51\n".bytes { into[at] = byte }
    :ok(3)
  }

  forward read, open_file, stat_file
}

test "input that breaks in the middle of a game exits with 1, and isn't taken for its end"
    with Log = FakeLog.new(), Stdout, Console = FakeStdout.new(), Stdin = FakeStdin.new("") {
  with Env = FakeEnv { arguments: ["--seed", "5"], trusts_arguments: true },
      Stdin = BrokenInput {} {
    expect main() == 1
  }

  printed = Stdout.out.utf8_lossy()
  expect printed.contains("Red drafts starling 51.")
  expect printed.ends_with("Red, which bird? (a number, or help)\n")
  expect Log.lines == [`old-oak: "standard input": the system reported an error`]
}

// Lines that name every bird in turn, then two holes and a pass, so that each prompt soon meets a
// legal answer.
fn every_pick(times: Int) -> Text {
  picks = birds.deck()
    .map(bird => if bird.drills() { "{bird.strength} oak\n" } else { "{bird.strength}\n" })
  "{picks.join("")}oak1\nash1\npass\n".repeat(times)
}

test "four people can play to the end" with scenarios {
  with_tool(() => {
    printed = run_command("-p 4 --humans 4 -s 1", input: every_pick(68)).stdout
    for name in ["Red", "Blue", "Green", "Gold"] { expect printed.count("{name} drafts ") == 12 }
    expect printed.contains("Fledglings raised: ")
  })
}

test "what's printed keeps the rules, at every size of table" with scenarios {
  players = each(2..5)
  arguments = "--players {players} --humans {each(0..3)} --seed {each(1..3)}"
  with_tool(() => {
    printed = run_command(arguments, input: every_pick(34)).stdout
    expect referee.check_whole_game(printed, players, 2) succeeds
  })
}

test "what's printed keeps the rules, in the computers' shortest and longest games" with scenarios {
  (players, springs) = each((2, 3), (3, 3), (4, 3), (2, 10), (3, 7))
  with_tool(() => {
    printed = run_command("--players {players} --humans 0 --springs {springs} --seed 1").stdout
    expect referee.check_whole_game(printed, players, 2, springs) succeeds
  })
}

// Lines that try or draft each bird, in a shuffled order and with any tree. Between those rounds,
// they try or plate some holes, and then pass.
fn random_picks(seed: u64, times: Int) -> Text {
  var rng = random.stream(seed, 1), cards = birds.deck(), lines = ""
  for _ in 0..times {
    rng.shuffle(edit cards)
    for bird in cards {
      tree = if bird.drills() { birds.Tree.all[rng.below(4)].name } else { "" }
      lines.add("{if rng.chance(0.3) { "try " } else { "" }}{bird.strength} {tree}\n")
    }

    for _ in 0..12 {
      hole = "{birds.Tree.all[rng.below(4)].name}{rng.below(4) + 1}"
      lines.add("{if rng.chance(0.5) { "try " } else { "" }}{hole}\n")
    }

    lines.add("try pass\npass\n")
  }

  lines
}

test "what's printed keeps the rules, whatever people try, pick and plate" (
  players: PlayerCount,
  plates: PlateCount,
  seed: u64,
) with scenarios {
  with_tool(() => {
    arguments = "--players {players} --humans {players} --plates {plates} --seed {seed}"
    printed = run_command(arguments, input: random_picks(seed, 68)).stdout
    expect referee.check_whole_game(printed, players, plates) succeeds
  })
}

test "what's printed keeps the rules, at any length" (
  players: PlayerCount,
  plates: PlateCount,
  springs: SpringCount,
  seed: u64,
) with scenarios {
  arguments = "-p {players} --humans {players} --plates {plates} --springs {springs} --seed {seed}"
  with_tool(() => {
    if springs * (2 * players + 2) > 60 { return expect_bad_springs(arguments) }
    printed = run_command(arguments, input: random_picks(seed, 68)).stdout
    expect referee.check_whole_game(printed, players, plates, springs) succeeds
  })
}

test "the referee notices any line that's left out" with scenarios {
  with_tool(() => {
    lines = run_command("--players 2 --humans 0 --seed 7").stdout.lines().map(line => copy line)
    expect referee.check_whole_game(lines.join("\n"), 2, 2) succeeds
    for words in ["waiting", " plates ", " passes.", "A plate keeps"] {
      expect lines.any(line => line.contains(words))
    }

    // The first two lines are the title and a blank one.
    for at in 2..lines.size {
      expect referee.check_whole_game((lines[..at] + lines[at + 1..]).join("\n"), 2, 2) fails _
    }
  })
}

// The command line and the exit codes. These tests run the real main on a simulated machine, and so
// do those in prompts.tests and the three files of whole games, *_games.tests.
import system { FakeEnv, FakeLog, FakeStdin, FakeStdout }
import server/scenarios { run_command }
import ./typists { every_pick }

pub fn with_tool(scene: fn()) { scenarios.run(main, autostart: false, scene) }

test "computers play a whole game, and its seed repeats it" with scenarios {
  with_tool(() => {
    game_run = run_command("--players 2 --humans 0 --seed 7")
    expect game_run.exit_code == 0 and game_run.stdout.count(" drafts ") == 24
    expect game_run.stdout.ends_with(" wins!\n")
    expect run_command("--players 2 --humans 0 --seed 7") == game_run
  })
}

test "a game with no seed prints the one that repeats it" with scenarios {
  with_tool(() => {
    printed = run_command("").stdout
    seed = printed.lines()[0].trim_prefix("Tenants of the Old Oak (seed ").trim_suffix(")")
    expect run_command("--seed {seed}").stdout == printed
  })
}

// The program stops before it prints anything, with an error that has these words.
pub fn expect_refused(arguments: Str, reason: Str) {
  game_run = run_command(arguments)
  expect game_run.exit_code == 2 and game_run.stdout == "" and game_run.stderr.contains(reason)
}

test "a table that isn't for two to four is refused" with scenarios {
  with_tool(() => {
    for arguments in ["-p 1", "-p 5"] { expect_refused(arguments, "--players") }
  })
}

test "more people than players, or fewer than none, are refused" with scenarios {
  with_tool(() => {
    for arguments in ["-p 2 --humans 3", "--players 2 --humans 3", "--humans -1"] {
      expect_refused(arguments, "--humans")
    }
  })
}

test "a negative seed is refused" with scenarios {
  with_tool(() => expect_refused("-s -1", "--seed"))
}

test "a number of plates that isn't 0 to 5 is refused" with scenarios {
  with_tool(() => {
    for arguments in ["--plates -1", "--plates 6"] { expect_refused(arguments, "--plates") }
  })
}

test "a length that isn't 3 to 10 springs is refused" with scenarios {
  with_tool(() => {
    for value in ["2", "11", "0", "-1", "4.5", "four", "99999999999999999999", ""] {
      expect_refused("--springs {value}", "--springs")
      expect_refused("--players 2 --springs {value}", "--springs")
    }
  })
}

test "a game that's too long for the usual table is refused, with the limits" with scenarios {
  with_tool(() => expect_refused("--springs 8", "at most 7 for three players, and 6 for four"))
}

test "a game is refused if the deck wouldn't last, and otherwise has the summers it announced"
    with scenarios {
  (players, longest) = each((2, 10), (3, 7), (4, 6))
  springs = each(3..11)
  arguments = "--players {players} --humans {players} --plates 5 --springs {springs} --seed 1"
  with_tool(() => {
    if springs > longest { return expect_refused(arguments, "--springs") }
    printed = run_command(arguments, input: every_pick()).stdout
    expect printed.contains("Draft 2 birds a spring, for {springs} springs.")
    expect printed.count(" of {springs} ===\n") == springs and printed.count("\nSummer ") == springs
    expect printed.count("\nWinter ") == springs - 1 and not printed.contains("Autumn {springs}.")
    expect printed.contains("Fledglings raised: ")
  })
}

test "--help lists --springs" with scenarios {
  with_tool(() => { expect run_command("--help").stdout.contains("--springs N") })
}

test "--springs 6 is the usual game" with scenarios {
  arguments = "--players {each(2..5)} --humans 1 --seed 5"
  with_tool(() => {
    expect run_command("{arguments} --springs 6", input: every_pick())
      == run_command(arguments, input: every_pick())
  })
}

// Answers the first prompt, and then can't be read.
type BrokenInput { is_used: Bool = false }

BrokenInput is Stdin {
  fn read_into(edit self, edit into: [u8]) -> Stdin.read_into {
    if replace(edit @is_used, true) { return :failed(:other) }
    for at, byte in "51\n".bytes { into[at] = byte }
    :ok(3)
  }

  forward read, open_file, stat_file
}

test "input that breaks in the middle of a game exits with 1, and isn't taken for its end"
    with Log = FakeLog.new(), Stdout, Console = FakeStdout.new(), Stdin = FakeStdin.new("") {
  with Env = FakeEnv { arguments: ["--seed", "5"], trusts_arguments: true },
      Stdin = BrokenInput {} {
    expect main() == 1
  }

  printed = Stdout.out.utf8_lossy()
  expect printed.contains("Red drafts starling 51.")
  expect printed.ends_with("Red, which bird? (a number, or help)\n")
  expect Log.lines == [`old-oak: "standard input": the system reported an error`]
}

// These tests run the real main on a simulated machine.
import random
import system { FakeEnv, FakeLog, FakeStdin, FakeStdout }
import server/scenarios { becomes_true, run_command, start_command }
import ./birds
import ./commands
import ./computer
import ./names
import ./referee

pub fn with_tool(scene: fn()) { scenarios.run(main, autostart: false, scene) }

test "computers play a whole game, and its seed repeats it" with scenarios {
  with_tool(() => {
    game_run = run_command("--players 2 --humans 0 --seed 7")
    expect game_run.exit_code == 0 and game_run.stdout.count(" drafts ") == 24
    expect game_run.stdout.ends_with(" wins!\n")
    expect run_command("--players 2 --humans 0 --seed 7") == game_run
  })
}

test "a game with no seed prints the one that repeats it" with scenarios {
  with_tool(() => {
    printed = run_command("").stdout
    seed = printed.lines()[0].trim_prefix("Tenants of the Old Oak (seed ").trim_suffix(")")
    expect run_command("--seed {seed}").stdout == printed
  })
}

test "a table of the wrong size is refused" with scenarios {
  with_tool(() => {
    for arguments in ["-p 1", "-p 5", "-p 2 --humans 3", "--humans -1", "-s -1", "--plates -1"] {
      expect run_command(arguments).exit_code == 2
    }
  })
}

test "six plates are refused" with scenarios {
  with_tool(() => {
    game_run = run_command("--plates 6")
    expect game_run.exit_code == 2
      and game_run.stdout == ""
      and game_run.stderr.contains("--plates")
  })
}

fn expect_bad_springs(arguments: Str) {
  game_run = run_command(arguments)
  expect game_run.exit_code == 2 and game_run.stdout == "" and game_run.stderr.contains("--springs")
}

test "a length that isn't 3 to 10 springs is refused" with scenarios {
  with_tool(() => {
    for value in ["2", "11", "0", "-1", "4.5", "four", "99999999999999999999", ""] {
      expect_bad_springs("--springs {value}")
      expect_bad_springs("--players 2 --springs {value}")
    }
  })
}

test "a game is refused if the deck wouldn't last, and otherwise has the summers it announced"
    with scenarios {
  (players, longest) = each((2, 10), (3, 7), (4, 6))
  springs = each(3..11)
  arguments = "--players {players} --humans {players} --plates 5 --springs {springs} --seed 1"
  with_tool(() => {
    if springs > longest { return expect_bad_springs(arguments) }
    printed = run_command(arguments, input: every_pick(68)).stdout
    expect printed.contains("Draft 2 birds a spring, for {springs} springs.")
    expect printed.count(" of {springs} ===\n") == springs and printed.count("\nSummer ") == springs
    expect printed.count("\nWinter ") == springs - 1 and not printed.contains("Autumn {springs}.")
    expect printed.contains("Fledglings raised: ")
  })
}

test "--help lists --springs" with scenarios {
  with_tool(() => { expect run_command("--help").stdout.contains("--springs N") })
}

test "--springs 6 is the usual game" with scenarios {
  arguments = "--players {each(2..5)} --humans 1 --seed 5"
  with_tool(() => {
    expect run_command("{arguments} --springs 6", input: every_pick(20))
      == run_command(arguments, input: every_pick(20))
  })
}

test "rules gives the length of this game, in spring and in autumn" with scenarios {
  with_tool(() => {
    typed = "rules\n24 ash\n46\n23 ash\n17\nrules\n"
    printed = run_command("--players 2 --humans 2 --seed 5 --springs 9", input: typed).stdout
    expect printed.count("Draft 2 birds a spring, for 9 springs.") == 3
    expect printed.contains("(a hole's name, or pass)\nDraft 2 birds a spring, for 9 springs.")
  })
}

// With this seed, Green drafts first, and Red may then draft starling 51 or woodpecker 36.
fn play_as_red(input: [u8]) -> Text {
  game_run = run_command("--seed 5", input: input)
  expect game_run.exit_code == 0 and game_run.stderr == ""
  game_run.stdout
}

test "each line is answered as it's typed" with scenarios {
  with_tool(() => {
    process = start_command("--seed 5")
    expect becomes_true(
      1s,
      () => process.stdout().ends_with("Red, which bird? (a number, or help)\n"),
    )
    process.type_text("36 elm\n")
    expect becomes_true(
      1s,
      () => process.stdout().contains("It drills elm3, a new hole in the elm."),
    )
    process.type_text("quit\n")
    expect process.wait_for_exit(1s) == 0
    expect process.stdout().ends_with("The game is left unfinished.\n")
  })
}

test "a line that isn't a legal pick is answered, and changes nothing" with scenarios {
  (line, answer) = each(
    ("99", "There's no bird 99 in the flock."),
    ("60", "There's no bird 60 in the flock."),
    ("36", "Name a tree for it to drill"),
    ("51 oak", "Only woodpeckers drill"),
    ("pigeon", "That isn't a command."),
    ("pass", "That isn't a command. Type a bird's number, or help."),
    ("try pass", "That isn't a command. Type a bird's number, or help."),
    ("ash2", "Plates are fitted in autumn."),
    ("plate ash9", "Plates are fitted in autumn."),
    ("try oak1", "Plates are fitted in autumn."),
    ("try 46", "Red could draft starling 46.\n  1. Red's starling 46 takes ash2."),
    ("try 36", `Name a tree for it to drill, as in "try 36 oak"`),
    ("try 51 oak", `Only woodpeckers drill, so just type "try 51"`),
    ("hint", "A computer would type \"51\"."),
    ("", "Still to pick in spring 1: Red, Blue, Blue, Red, Green."),
    ("rules", "starling    37-51     4-8 cm    +2 cm   3 springs  4    5    3    2"),
    ("help", "leave the game"),
  )
  with_tool(() => {
    (_, some(after_prompt)) = play_as_red("{line}\n51\n23 fir\n").cut_text("which bird?") else {
      panic("Red wasn't asked")
    }

    (reply, rest) = after_prompt.cut_text("which bird?")
    expect reply.contains(answer)
    expect rest == play_as_red("51\n23 fir\n").cut_text("which bird?").1
  })
}

test "a player who does as a refusal advises gets what they first asked for" (seed: u64)
    with scenarios {
  with_tool(() => {
    arguments = "--players 2 --humans 2 --seed {seed}"
    for bird in Game.new(2, seed, 2).flock {
      for (command, verb) in [("", "drafts"), ("draft", "drafts"), ("try", "could draft")] {
        mistyped = "{command} {bird.strength} {if bird.drills() { "" } else { "elm" }}\n"
        advice = run_command(arguments, input: mistyped).stdout.split('"').get(1)
          else panic("no line was advised")
        printed = run_command(arguments, input: "{mistyped}{advice}\n").stdout
        expect printed.contains(" {verb} {bird.species.name} {bird.strength}.\n")
      }
    }
  })
}

test "the game stops if the input ends" with scenarios {
  with_tool(() => {
    expect play_as_red("").ends_with("The game is left unfinished.\n")
  })
}

// Three people play a spring, and Blue plates ash3. Then Red may plate ash2 or elm1.
fn play_autumn_as_red(input: Str) -> Text {
  earlier = "60\n51\n16\n36 ash\n46\n23 elm\nash3\n"
  game_run = run_command("--humans 3 --seed 5", input: "{earlier}{input}")
  expect game_run.exit_code == 0 and game_run.stderr == ""
  game_run.stdout.cut_text("Red, plate a hole?").1 else panic("Red wasn't asked")
}

test "in autumn, a slip, a try or a hint is answered, and costs no turn and no plate"
    with scenarios {
  (line, answer) = each(
    ("pigeon", "That isn't a command. Type a hole's name, or pass."),
    ("52", "That isn't a command. Type a hole's name, or pass."),
    ("try 52", "That isn't a command. Type a hole's name, or pass."),
    ("plate pass", "That isn't a command. Type a hole's name, or pass."),
    ("ASH4", "There's no hole ash4."),
    ("try ash0", "There's no hole ash0."),
    ("ash02", "There's no hole ash02."),
    ("ash3", "ash3 has a plate already."),
    ("plate elm2", "You have no bird in elm2."),
    ("try elm3", "You have no bird in elm3."),
    ("try plate ash2", "Red could plate ash2. If no more plates are fitted:"),
    ("try pass", "Red could pass. If no more plates are fitted:"),
    ("hint", `A computer would type "pass".`),
    ("look", "Red may plate ash2 or elm1."),
    ("rules", "That hole, marked |, never widens again."),
    ("help", "in autumn, keep your plates"),
  )
  with_tool(() => {
    (reply, rest) = play_autumn_as_red("{line}\nelm1\npass\n").cut_text("Red, plate a hole?")
    expect reply.contains(answer)
    expect rest == play_autumn_as_red("elm1\npass\n")
  })
}

test "in autumn, a hint names the hole that the computer plates in that seat" with scenarios {
  with_tool(() => {
    expect play_autumn_as_red("pass\nhint\n").contains(`A computer would type "elm3".`)
    expect run_command("--humans 0 --seed 5").stdout
      .contains("Autumn 1.\n  Blue plates ash3.\n  Red passes.\n  Green plates elm3.\nWinter 1.\n")
  })
}

test "in autumn too, quit or the end of the input stops the game" with scenarios {
  with_tool(() => {
    for input in ["", "quit\npass\n"] {
      expect play_autumn_as_red(input)
        == " (a hole's name, or pass)\nThe game is left unfinished.\n"
    }
  })
}

// Answers the first prompt, and then can't be read.
type BrokenInput { is_used: Bool = false }

BrokenInput is Stdin {
  fn read_into(edit self, edit into: [u8]) -> Stdin.read_into {
    if replace(edit @is_used, true) { return :failed(:other) }
    for at, byte in "51\n".bytes { into[at] = byte }
    :ok(3)
  }

  forward read, open_file, stat_file
}

test "input that breaks in the middle of a game exits with 1, and isn't taken for its end"
    with Log = FakeLog.new(), Stdout, Console = FakeStdout.new(), Stdin = FakeStdin.new("") {
  with Env = FakeEnv { arguments: ["--seed", "5"], trusts_arguments: true },
      Stdin = BrokenInput {} {
    expect main() == 1
  }

  printed = Stdout.out.utf8_lossy()
  expect printed.contains("Red drafts starling 51.")
  expect printed.ends_with("Red, which bird? (a number, or help)\n")
  expect Log.lines == [`old-oak: "standard input": the system reported an error`]
}

// Lines that name every bird in turn, then two holes and a pass, so that each prompt soon meets a
// legal answer.
fn every_pick(times: Int) -> Text {
  picks = birds.deck()
    .map(bird => if bird.drills() { "{bird.strength} oak\n" } else { "{bird.strength}\n" })
  "{picks.join("")}oak1\nash1\npass\n".repeat(times)
}

test "four people can play to the end" with scenarios {
  with_tool(() => {
    printed = run_command("-p 4 --humans 4 -s 1", input: every_pick(68)).stdout
    for name in ["Red", "Blue", "Green", "Gold"] { expect printed.count("{name} drafts ") == 12 }
    expect printed.contains("Fledglings raised: ")
  })
}

test "what's printed keeps the rules, at every size of table" with scenarios {
  players = each(2..5)
  arguments = "--players {players} --humans {each(0..3)} --seed {each(1..3)}"
  with_tool(() => {
    printed = run_command(arguments, input: every_pick(34)).stdout
    expect referee.check_whole_game(printed, players, 2) succeeds
  })
}

test "what's printed keeps the rules, in the computers' shortest and longest games" with scenarios {
  (players, springs) = each((2, 3), (3, 3), (4, 3), (2, 10), (3, 7))
  with_tool(() => {
    printed = run_command("--players {players} --humans 0 --springs {springs} --seed 1").stdout
    expect referee.check_whole_game(printed, players, 2, springs) succeeds
  })
}

// Lines that try or draft each bird, in a shuffled order and with any tree. Between those rounds,
// they try or plate some holes, and then pass.
fn random_picks(seed: u64, times: Int) -> Text {
  var rng = random.stream(seed, 1), cards = birds.deck(), lines = ""
  for _ in 0..times {
    rng.shuffle(edit cards)
    for bird in cards {
      tree = if bird.drills() { birds.Tree.all[rng.below(4)].name } else { "" }
      lines.add("{if rng.chance(0.3) { "try " } else { "" }}{bird.strength} {tree}\n")
    }

    for _ in 0..12 {
      hole = "{birds.Tree.all[rng.below(4)].name}{rng.below(4) + 1}"
      lines.add("{if rng.chance(0.5) { "try " } else { "" }}{hole}\n")
    }

    lines.add("try pass\npass\n")
  }

  lines
}

test "what's printed keeps the rules, whatever people try, pick and plate" (
  players: PlayerCount,
  plates: PlateCount,
  seed: u64,
) with scenarios {
  with_tool(() => {
    arguments = "--players {players} --humans {players} --plates {plates} --seed {seed}"
    printed = run_command(arguments, input: random_picks(seed, 68)).stdout
    expect referee.check_whole_game(printed, players, plates) succeeds
  })
}

test "what's printed keeps the rules, at any length" (
  players: PlayerCount,
  plates: PlateCount,
  springs: SpringCount,
  seed: u64,
) with scenarios {
  arguments = "-p {players} --humans {players} --plates {plates} --springs {springs} --seed {seed}"
  with_tool(() => {
    if springs * (2 * players + 2) > 60 { return expect_bad_springs(arguments) }
    printed = run_command(arguments, input: random_picks(seed, 68)).stdout
    expect referee.check_whole_game(printed, players, plates, springs) succeeds
  })
}

// A turn, as the line that's typed for it, the prompt that asks for it and the line that tells it.
data Turn { seat: Int, answer: Text, prompt: Text, told: Text }

// Plays a game with no terminal, in which each person chooses at random among the legal answers.
fn random_turns(take start: Game, humans: Int, edit rng: random.Rng) -> List<Turn> {
  var current = start, turns = List<Turn>()
  loop {
    match current.phase() {
      :draft(seat) => {
        picks = game.legal_picks(current.flock)
        pick = if seat < humans { picks[rng.below(picks.size)] } else { computer.choose(current) }
        turns.push(Turn {
          seat,
          answer: commands.spell(pick),
          prompt: "{names.player(seat)}, which bird? (a number, or help)",
          told: "{names.player(seat)} drafts {names.bird(pick.bird_in(current.flock))}.",
        })

        _ = current.draft(pick)
      }
      :autumn(seat) => {
        // People mostly pass, so that they still have a turn in the late autumns.
        holes = current.stand.holes_to_plate(seat)
        fitting: game.Fitting = if seat >= humans {
          computer.choose_fitting(current)
        } else if rng.chance(0.3) {
          :plate(holes[rng.below(holes.size)])
        } else {
          :pass
        }

        answer = if fitting is :plate(id) { names.hole(current.stand, id) } else { "pass" }
        turns.push(Turn {
          seat,
          answer,
          prompt: "{names.player(seat)}, plate a hole? (a hole's name, or pass)",
          told: "  {names.player(seat)} {if fitting is :pass { "passes" } else { "plates {answer}" }}.",
        })

        current.fit(fitting)
      }
      :summer => current.end_spring()
      :winter => _ = current.end_autumn()
      :over => return turns
    }
  }
}

fn prompts_and_turns(printed: Str) -> List<Text> {
  printed.lines()
    .filter(
      line => line.contains("? (") or line.words().get(1) is some("drafts" | "plates" | "passes.")
    )
    .map(line => copy line)
}

// Types each line only once it's asked for, so an answer has to be played before the next is sent.
fn expect_answers_played(
  players: PlayerCount,
  humans: Int,
  plates: PlateCount,
  springs: SpringCount,
  seed: u64,
) {
  var rng = random.stream(seed, 1), expected = List<Text>()
  turns = random_turns(Game.new(players, seed, plates, springs), humans, edit rng)
  process = start_command(
    "-p {players} --humans {humans} --plates {plates} --springs {springs} --seed {seed}"
  )
  for turn in turns {
    if turn.seat < humans {
      other_lines: List<Text> = ["try {turn.answer}", "look", "hint", "pigeon", "99", "oak99"]
      for line in rng.sample(other_lines, rng.below(2)) + [turn.answer] {
        expected.push(turn.prompt)
        expect becomes_true(1s, () => prompts_and_turns(process.stdout()).size >= expected.size)
        process.type_text("{line}\n")
      }
    }

    expected.push(turn.told)
  }

  expect process.wait_for_exit(1s) == 0
  expect prompts_and_turns(process.stdout()) == expected
}

test "each legal answer is played at once, in every seat and year of the longest games"
    with scenarios {
  (players, springs) = each((2, 10), (3, 7), (4, 6))
  seed = each(1..4)
  with_tool(() => {
    expect_answers_played(players, players, 5, springs, u64(seed))
  })
}

test "each legal answer is played at once, at any table" (
  players: PlayerCount,
  plates: PlateCount,
  springs: SpringCount,
  seed: u64,
) with scenarios {
  humans = each(1..players + 1)
  if not game.deck_lasts(players, springs) { return }
  with_tool(() => {
    expect_answers_played(players, humans, plates, springs, seed)
  })
}

test "the referee notices any line that's left out" with scenarios {
  with_tool(() => {
    lines = run_command("--players 2 --humans 0 --seed 7").stdout.lines().map(line => copy line)
    expect referee.check_whole_game(lines.join("\n"), 2, 2) succeeds
    for words in ["waiting", " plates ", " passes.", "A plate keeps"] {
      expect lines.any(line => line.contains(words))
    }

    // The first two lines are the title and a blank one.
    for at in 2..lines.size {
      expect referee.check_whole_game((lines[..at] + lines[at + 1..]).join("\n"), 2, 2) fails _
    }
  })
}

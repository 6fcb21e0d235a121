// What a person is told at a prompt, and that only a legal answer uses up their turn.
import server/scenarios { becomes_true, run_command, start_command }
import ./game { Game }
import ./main { with_tool }

test "rules gives the length of this game, in spring and in autumn" with scenarios {
  with_tool(() => {
    typed = "rules\n24 ash\n46\n23 ash\n17\nrules\n"
    printed = run_command("--players 2 --humans 2 --seed 5 --springs 9", input: typed).stdout
    expect printed.count("Draft 2 birds a spring, for 9 springs.") == 3
    expect printed.contains("(a hole's name, or pass)\nDraft 2 birds a spring, for 9 springs.")
  })
}

// With this seed, Green drafts first, and Red may then draft starling 51 or woodpecker 36.
fn play_as_red(input: [u8]) -> Text {
  game_run = run_command("--seed 5", input: input)
  expect game_run.exit_code == 0 and game_run.stderr == ""
  game_run.stdout
}

test "each line is answered as it's typed" with scenarios {
  with_tool(() => {
    process = start_command("--seed 5")
    expect becomes_true(
      1s,
      () => process.stdout().ends_with("Red, which bird? (a number, or help)\n"),
    )
    process.type_text("36 elm\n")
    expect becomes_true(
      1s,
      () => process.stdout().contains("It drills elm3, a new hole in the elm."),
    )
    process.type_text("quit\n")
    expect process.wait_for_exit(1s) == 0
    expect process.stdout().ends_with("The game is left unfinished.\n")
  })
}

test "a line that isn't a legal pick is answered, and changes nothing" with scenarios {
  (line, answer) = each(
    ("99", "There's no bird 99 in the flock."),
    ("60", "There's no bird 60 in the flock."),
    ("36", "Name a tree for it to drill"),
    ("51 oak", "Only woodpeckers drill"),
    ("pigeon", "That isn't a command."),
    ("pass", "That isn't a command. Type a bird's number, or help."),
    ("try pass", "That isn't a command. Type a bird's number, or help."),
    ("ash2", "Plates are fitted in autumn."),
    ("plate ash9", "Plates are fitted in autumn."),
    ("try oak1", "Plates are fitted in autumn."),
    ("try 46", "Red could draft starling 46.\n  1. Red's starling 46 takes ash2."),
    ("try 36", `Name a tree for it to drill, as in "try 36 oak"`),
    ("try 51 oak", `Only woodpeckers drill, so just type "try 51"`),
    ("hint", "A computer would type \"51\"."),
    ("", "Still to pick in spring 1: Red, Blue, Blue, Red, Green."),
    ("rules", "starling    37-51     4-8 cm    +2 cm   3 springs  4    5    3    2"),
    ("help", "leave the game"),
  )
  with_tool(() => {
    (_, some(after_prompt)) = play_as_red("{line}\n51\n23 fir\n").cut_text("which bird?") else {
      panic("Red wasn't asked")
    }

    (reply, rest) = after_prompt.cut_text("which bird?")
    expect reply.contains(answer)
    expect rest == play_as_red("51\n23 fir\n").cut_text("which bird?").1
  })
}

test "a player who does as a refusal advises gets what they first asked for" (seed: u64)
    with scenarios {
  with_tool(() => {
    arguments = "--players 2 --humans 2 --seed {seed}"
    for bird in Game.new(2, seed, 2).flock {
      for (command, verb) in [("", "drafts"), ("draft", "drafts"), ("try", "could draft")] {
        mistyped = "{command} {bird.strength} {if bird.drills() { "" } else { "elm" }}\n"
        advice = run_command(arguments, input: mistyped).stdout.split('"').get(1)
          else panic("no line was advised")
        printed = run_command(arguments, input: "{mistyped}{advice}\n").stdout
        expect printed.contains(" {verb} {bird.species.name} {bird.strength}.\n")
      }
    }
  })
}

test "the game stops if the input ends" with scenarios {
  with_tool(() => {
    expect play_as_red("").ends_with("The game is left unfinished.\n")
  })
}

// Three people play a spring, and Blue plates ash3. Then Red may plate ash2 or elm1.
fn play_autumn_as_red(input: Str) -> Text {
  earlier = "60\n51\n16\n36 ash\n46\n23 elm\nash3\n"
  game_run = run_command("--humans 3 --seed 5", input: "{earlier}{input}")
  expect game_run.exit_code == 0 and game_run.stderr == ""
  game_run.stdout.cut_text("Red, plate a hole?").1 else panic("Red wasn't asked")
}

test "in autumn, a slip, a try or a hint is answered, and costs no turn and no plate"
    with scenarios {
  (line, answer) = each(
    ("pigeon", "That isn't a command. Type a hole's name, or pass."),
    ("52", "That isn't a command. Type a hole's name, or pass."),
    ("try 52", "That isn't a command. Type a hole's name, or pass."),
    ("plate pass", "That isn't a command. Type a hole's name, or pass."),
    ("ASH4", "There's no hole ash4."),
    ("try ash0", "There's no hole ash0."),
    ("ash02", "There's no hole ash02."),
    ("ash3", "ash3 has a plate already."),
    ("plate elm2", "You have no bird in elm2."),
    ("try elm3", "You have no bird in elm3."),
    ("try plate ash2", "Red could plate ash2. If no more plates are fitted:"),
    ("try pass", "Red could pass. If no more plates are fitted:"),
    ("hint", `A computer would type "pass".`),
    ("look", "Red may plate ash2 or elm1."),
    ("rules", "That hole, marked |, never widens again."),
    ("help", "in autumn, keep your plates"),
  )
  with_tool(() => {
    (reply, rest) = play_autumn_as_red("{line}\nelm1\npass\n").cut_text("Red, plate a hole?")
    expect reply.contains(answer)
    expect rest == play_autumn_as_red("elm1\npass\n")
  })
}

test "in autumn, a hint names the hole that the computer plates in that seat" with scenarios {
  with_tool(() => {
    expect play_autumn_as_red("pass\nhint\n").contains(`A computer would type "elm3".`)
    expect run_command("--humans 0 --seed 5").stdout
      .contains("Autumn 1.\n  Blue plates ash3.\n  Red passes.\n  Green plates elm3.\nWinter 1.\n")
  })
}

test "in autumn too, quit or the end of the input stops the game" with scenarios {
  with_tool(() => {
    for input in ["", "quit\npass\n"] {
      expect play_autumn_as_red(input)
        == " (a hole's name, or pass)\nThe game is left unfinished.\n"
    }
  })
}

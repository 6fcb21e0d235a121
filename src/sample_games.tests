// Games whose output is known: the owner's samples, the computers' usual games and README.md's.
import server/scenarios { run_command }
import ./main { with_tool }

// The owner's sample games, each of which has to be printed exactly.
const transcripts = embed "../test/transcripts/"

// `typed` has a comma between lines.
fn expect_game(transcript: Str, arguments: Str, typed: Str) {
  (_, expected) =
    transcripts.first_where(file => file.0 == transcript) else panic("there's no {transcript}")
  game_run = run_command(arguments, input: "{typed.replace(",", "\n")}\n")
  expect game_run.exit_code == 0 and game_run.stderr == ""
  expect game_run.stdout == expected.utf8_lossy()
}

test "either turn may be tried, and a plate then keeps its hole" with scenarios {
  with_tool(() => {
    expect_game(
      "tries.txt",
      "--players 2 --humans 2 --seed 5",
      "24 ash,46,23 ash,17,try pass,try ash2,ash2,pass,50",
    )
  })
}

test "each refusal asks again" with scenarios {
  with_tool(() => {
    expect_game(
      "refusals.txt",
      "--players 2 --humans 2 --seed 5",
      "plate ash1,60,46,24 ash,23 oak,41,ash9,oak2,try oak1,PLATE Ash2,ash2,try ash2,,quit",
    )
  })
}

test "a plate may leave no bird to move" with scenarios {
  with_tool(() => {
    expect_game(
      "no_moves.txt",
      "--players 2 --humans 2 --seed 3",
      "47,43,42,12,pass,try pass,try oak1,oak1,54",
    )
  })
}

test "a player whose birds all wait is skipped" with scenarios {
  with_tool(() => {
    expect_game("skipped.txt", "--players 2 --humans 2 --seed 39", "59,53,52,28 ash,try pass,ash2")
  })
}

test "autumns stop once the plates are spent" with scenarios {
  with_tool(() => {
    expect_game(
      "whole_game.txt",
      "--players 2 --humans 2 --seed 5 --plates 1",
      "24 ash,46,23 ash,17,ash2,pass,50,31 oak,30 ash,44,pass,54,36 ash,35 ash,"
        + "11,ash3,47,34 oak,25 elm,40,38,33 ash,16,13,59,58,8,21 fir",
    )
  })
}

test "three players take their turns from the leader down" with scenarios {
  with_tool(() => {
    expect_game(
      "three_players.txt",
      "--players 3 --humans 3 --seed 5 --plates 5",
      "60,51,16,36 ash,46,23 ash,ash3,try pass,pass,ash2",
    )
  })
}

test "with no plates there is no autumn" with scenarios {
  with_tool(() => {
    expect_game(
      "no_plates.txt",
      "--players 2 --humans 2 --seed 5 --plates 0",
      "24 ash,46,23 ash,17,pass,50",
    )
  })
}

test "a game of three springs ends after its third summer" with scenarios {
  with_tool(() => {
    expect_game(
      "three_springs.txt",
      "--players 2 --humans 2 --seed 5 --springs 3",
      "17,46,37,24 oak,pass,pass,44,30 oak,41,22 elm,oak4,pass,53,11,36 oak,hint,35 ash",
    )
  })
}

test "three players play four springs, with a hint in the last" with scenarios {
  with_tool(() => {
    expect_game(
      "four_springs.txt",
      "--players 3 --humans 3 --seed 5 --springs 4",
      "rules,46,51,60,23 elm,43,53,pass,pass,pass,52,54,15,5,19 oak,37,ash1,pass,pass,"
        + "28 ash,22 ash,45,38,39,40,pass,pass,ash3,14,1,32 ash,56,10,hint,27 ash",
    )
  })
}

test "a game of eight springs has a sixth autumn" with scenarios {
  with_tool(() => {
    expect_game(
      "eight_springs.txt",
      "--players 2 --humans 2 --seed 3 --springs 8",
      "47,12,56,42,pass,pass,54,8,7,36 elm,pass,pass,55,60,2,34 elm,pass,pass,45,1,58,18,"
        + "pass,pass,22 ash,28 oak,21 oak,29 oak,pass,pass,4,20 oak,24 ash,35 oak,try pass",
    )
  })
}

test "a game of ten springs begins like any other" with scenarios {
  with_tool(() => {
    expect_game(
      "ten_springs.txt",
      "--players 2 --humans 2 --seed 5 --plates 0 --springs 10",
      "24 ash,46,23 ash,17,50",
    )
  })
}

test "four players play three springs with no plates" with scenarios {
  with_tool(() => {
    expect_game(
      "four_players.txt",
      "--players 4 --humans 4 --seed 11 --plates 0 --springs 3",
      "60,51,37,16,23 ash,8,15,3,55,45,11,19 elm,1,21 ash,25 ash,52,56,29 elm,24 elm,38,"
        + "20 ash,2,44,53",
    )
  })
}

test "a game that asks for six springs is printed like one that doesn't ask" with scenarios {
  with_tool(() => {
    expect_game(
      "skipped.txt",
      "--players 2 --humans 2 --seed 39 --springs 6",
      "59,53,52,28 ash,try pass,ash2",
    )
  })
}

test "a hint for the last pick shares the win, where the best lead would lose" with scenarios {
  with_tool(() => {
    expect_game(
      "hint_shares.txt",
      "--springs 3 --seed 985",
      "56,35 oak,oak4,50,33 ash,ash6,20 ash,hint,39",
    )
  })
}

test "a hint for the last pick names the tree that wins" with scenarios {
  with_tool(() => {
    expect_game(
      "hint_drills.txt",
      "--players 3 --humans 3 --seed 86 --plates 0 --springs 3",
      "5,40,27 ash,58,36 elm,20 oak,1,15,37,11,7,43,56,38,59,8,25 ash,hint,26 ash",
    )
  })
}

test "a computer's last pick wins alone if it can, or else shares the win" with scenarios {
  (transcript, arguments) = each(
    ("computer_shares.txt", "--humans 0 --seed 7186"),
    ("computer_wins.txt", "--players 4 --humans 0 --springs 3 --seed 3805"),
    ("computer_drills.txt", "--humans 0 --springs 3 --seed 4552"),
  )
  with_tool(() => { expect_game(transcript, arguments, "") })
}

test "if no last pick wins, a computer still plays for the best lead" with scenarios {
  with_tool(() => {
    expect_game("no_win.txt", "--humans 0 --springs 3 --seed 10", "")
  })
}

test "two people play ten springs, and type each answer once" with scenarios {
  with_tool(() => {
    expect_game(
      "longest_for_two.txt",
      "--players 2 --humans 2 --seed 5 --plates 5 --springs 10",
      "46,24 oak,17,37,pass,pass,44,50,41,31 ash,pass,pass,11,36 oak,53,10,pass,pass,25 ash,"
        + "39,40,47,pass,pass,32 oak,38,16,27 oak,pass,pass,58,21 ash,8,59,pass,pass,5,29 elm,1,"
        + "6,ash3,oak1,14,28 oak,26 elm,9,pass,pass,12,55,3,52,elm4,oak2,18,15,45,20 oak",
    )
  })
}

test "three people play seven springs, and type each answer once" with scenarios {
  with_tool(() => {
    expect_game(
      "longest_for_three.txt",
      "--players 3 --humans 3 --seed 5 --plates 5 --springs 7",
      "60,53,51,36 oak,23 ash,16,pass,pass,pass,26 elm,54,13,37,5,15,pass,pass,pass,25 elm,"
        + "22 elm,39,28 ash,38,45,pass,pass,pass,59,27 ash,14,9,1,10,oak2,oak3,ash5,41,11,3,"
        + "35 elm,47,31 ash,pass,pass,pass,21 ash,7,29 oak,24 elm,8,30 elm,elm7,pass,elm6,6,"
        + "33 ash,17,12,20 ash,44",
    )
  })
}

test "in spring, each refusal asks again, and its advice keeps a try" with scenarios {
  with_tool(() => {
    expect_game(
      "spring_refusals.txt",
      "--players 2 --humans 2 --seed 5",
      "99,24,46 oak,try 99,try 24,try 46 oak,try 24 oak,24 ash,24 ash,46",
    )
  })
}

test "a try shows a whole chain, and leaves the board as it was" with scenarios {
  with_tool(() => {
    expect_game("tried_chain.txt", "--players 2 --humans 2 --seed 4", "46,39,3,try 57,look,57")
  })
}

test "a pick may be spelled in several ways, but not with another bird's species" with scenarios {
  with_tool(() => {
    expect_game(
      "spellings.txt",
      "-p 2 --humans 2 -s 5",
      "?,owl 46,starling 46,Draft 37,try Woodpecker 24 ELM,draft woodpecker 24 elm,17",
    )
  })
}

test "in autumn, slips and questions are answered, and the plate is then fitted" with scenarios {
  with_tool(() => {
    expect_game(
      "autumn_slips.txt",
      "--players 2 --humans 2 --seed 5",
      "24 ash,46,23 ash,17,50,try 50,ash 2,try ash,ash02,plate pass,"
        + "?,rules,look,try plate ash2,plate ash2",
    )
  })
}

test "a winter may change nothing, as its try foretold" with scenarios {
  with_tool(() => {
    expect_game(
      "quiet_winter.txt",
      "--players 2 --humans 2 --seed 6",
      "60,57,18,2,try pass,pass,pass",
    )
  })
}

test "with no plates, the computers reach these scores" with scenarios {
  (players, scores) = each(
    (2, "Red 139, Blue 153"),
    (3, "Red 104, Blue 79, Green 105"),
    (4, "Red 118, Blue 98, Green 93, Gold 94"),
  )
  with_tool(() => {
    printed = run_command("--players {players} --humans 0 --seed 5 --plates 0").stdout
    expect printed.contains("Fledglings raised: {scores}.")
  })
}

test "in the usual game, the computers plate these holes and reach these scores" with scenarios {
  (players, plated, scores) = each(
    (2, "ash2 ash3 elm3 ash4", "Red 141, Blue 145"),
    (3, "ash3 elm3 ash4 ash5 ash8 ash6", "Red 119, Blue 130, Green 132"),
    (4, "ash5 ash4 ash7 ash6 ash14", "Red 123, Blue 134, Green 150, Gold 115"),
  )
  with_tool(() => {
    printed = run_command("--players {players} --humans 0 --seed 5").stdout
    holes = printed.lines().filter_map(line => line.trim_suffix(".").cut_text(" plates ").1)
    expect holes.join(" ") == plated and printed.contains("Fledglings raised: {scores}.")
  })
}

test "with no plates, a computer's owl sets off this chain" with scenarios {
  shown = """
    Blue drafts owl 54.
      1. Blue's owl 54 takes elm1 from Red's starling 46.
      2. Red's starling 46, put out of elm1, takes elm2 from Blue's starling 37.
      3. Blue's starling 37, put out of elm2, takes elm3 from Green's woodpecker 23.
      4. Green's woodpecker 23, put out of elm3, takes fir1.
    """
  with_tool(() => {
    expect run_command("--humans 0 --seed 5 --plates 0").stdout.contains(shown)
  })
}

const readme: [u8] = embed "../README.md"

// The example is README.md's fenced blocks, where `> ` marks a typed line and `...` a gap.
test "README.md's example runs as shown" with scenarios {
  text = readme.utf8_lossy()
  expect text.contains("run `tmp/main --seed 42`")

  var typed = "", shown = "", is_fenced = false
  for line in text.lines() {
    if line.starts_with("```") {
      is_fenced = not is_fenced
    } else if is_fenced and line.strip_prefix("> ") is some(answer) {
      typed.add("{answer}\n")
    } else if is_fenced {
      shown.add("{line}\n")
    }
  }

  expect not typed.is_empty()
  with_tool(() => {
    var rest = run_command("--seed 42", input: typed).stdout
    for excerpt in shown.split_text("...\n") {
      rest = copy (rest.cut_text(excerpt).1 else panic("the game doesn't go on with:\n{excerpt}"))
    }
  })
}

// Games in which each line is typed once, when it's asked for, so that a lost answer is noticed.
import random
import server/scenarios { becomes_true, start_command }
import /test/walk
import ./commands
import ./computer
import ./game { Game, PlateCount, PlayerCount, SpringCount }
import ./main { with_tool }
import ./names

// A turn, as the line that's typed for it, the prompt that asks for it and the line that tells it.
data Turn { seat: Int, answer: Text, prompt: Text, told: Text }

// Plays a game with no terminal, in which each person chooses at random among the legal answers.
fn random_turns(take start: Game, humans: Int, edit rng: random.Rng) -> List<Turn> {
  var current = start, turns = List<Turn>()
  while walk.next_turn(edit current) is some(due) {
    match due {
      :draft(seat) => {
        pick = if seat < humans {
          walk.random_pick(current, edit rng)
        } else {
          computer.choose_pick(current)
        }

        turns.push(Turn {
          seat,
          answer: commands.spell_pick(pick),
          prompt: "{names.player(seat)}, which bird? (a number, or help)",
          told: "{names.player(seat)} drafts {names.bird(pick.bird_in(current.flock))}.",
        })

        _ = current.draft(pick)
      }
      :autumn(seat) => {
        // People mostly pass, so that they still have a turn in the late autumns.
        holes = current.stand.holes_to_plate(seat)
        fitting: game.Fitting = if seat >= humans {
          computer.choose_fitting(current)
        } else if rng.chance(0.3) {
          :plate(holes[rng.below(holes.size)])
        } else {
          :pass
        }

        answer = commands.spell_fitting(current.stand, fitting)
        turns.push(Turn {
          seat,
          answer,
          prompt: "{names.player(seat)}, plate a hole? (a hole's name, or pass)",
          told: "  {names.player(seat)} {if fitting is :pass { "passes" } else { "plates {answer}" }}.",
        })

        current.fit(fitting)
      }
    }
  }

  turns
}

fn prompts_and_turns(printed: Str) -> List<Text> {
  printed.lines()
    .filter(
      line => line.contains("? (") or line.words().get(1) is some("drafts" | "plates" | "passes.")
    )
    .map(line => copy line)
}

// Types each line only once it's asked for, so an answer has to be played before the next is sent.
fn expect_answers_played(
  players: PlayerCount,
  humans: Int,
  plates: PlateCount,
  springs: SpringCount,
  seed: u64,
) {
  var rng = random.stream(seed, 1), expected = List<Text>()
  turns = random_turns(Game.new(players, seed, plates, springs), humans, edit rng)
  process = start_command(
    "-p {players} --humans {humans} --plates {plates} --springs {springs} --seed {seed}"
  )
  for turn in turns {
    if turn.seat < humans {
      other_lines: List<Text> = ["try {turn.answer}", "look", "hint", "pigeon", "99", "oak99"]
      for line in rng.sample(other_lines, rng.below(2)) + [turn.answer] {
        expected.push(turn.prompt)
        expect becomes_true(1s, () => prompts_and_turns(process.stdout()).size >= expected.size)
        process.type_text("{line}\n")
      }
    }

    expected.push(turn.told)
  }

  expect process.wait_for_exit(1s) == 0
  expect prompts_and_turns(process.stdout()) == expected
}

test "each legal answer is played at once, in every seat and year of the longest games"
    with scenarios {
  (players, springs) = each((2, 10), (3, 7), (4, 6))
  seed = each(1..4)
  with_tool(() => {
    expect_answers_played(players, players, 5, springs, u64(seed))
  })
}

test "each legal answer is played at once, at any table" (
  players: PlayerCount,
  plates: PlateCount,
  springs: SpringCount,
  seed: u64,
) with scenarios {
  humans = each(1..players + 1)
  if not game.deck_lasts(players, springs) { return }
  with_tool(() => {
    expect_answers_played(players, humans, plates, springs, seed)
  })
}

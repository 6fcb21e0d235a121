// Input that plays any game to its end, without knowing what will be dealt. It comes in rounds, and
// each round has a legal answer to any prompt.
import random
import ./birds { Tree }

// A round answers at least one turn, and no game has more turns than this. Four players have 48
// picks in six springs, and 20 turns in the five autumns.
const rounds = 68

// Each round names every bird in turn, then two holes, and then passes.
pub fn every_pick() -> Text {
  picks = birds.deck()
    .map(bird => if bird.drills() { "{bird.strength} oak\n" } else { "{bird.strength}\n" })
  "{picks.join("")}oak1\nash1\npass\n".repeat(rounds)
}

// Each round tries or drafts every bird, in a shuffled order and with any tree. Then it tries or
// plates some holes, and passes.
pub fn random_picks(seed: u64) -> Text {
  var rng = random.stream(seed, 1), cards = birds.deck(), lines = ""
  for _ in 0..rounds {
    rng.shuffle(edit cards)
    for bird in cards {
      tree = if bird.drills() { Tree.all[rng.below(4)].name } else { "" }
      lines.add("{if rng.chance(0.3) { "try " } else { "" }}{bird.strength} {tree}\n")
    }

    for _ in 0..12 {
      hole = "{Tree.all[rng.below(4)].name}{rng.below(4) + 1}"
      lines.add("{if rng.chance(0.5) { "try " } else { "" }}{hole}\n")
    }

    lines.add("try pass\npass\n")
  }

  lines
}

// Walks a game through its seasons with no terminal. It's for the tests in src/ and the scripts
// here, and isn't a .tests file because a script can't import one.
import random
import /src/game { Game, Pick }
import /src/nesting { Seat }

pub type Turn = draft(Seat) | autumn(Seat)

// Passes any summer and winter, and returns the turn that's then due, or none if the game is over.
pub fn next_turn(edit current: Game) -> Turn? {
  loop {
    match current.phase() {
      :draft(seat) => return :draft(seat)
      :summer => current.end_spring()
      :autumn(seat) => return :autumn(seat)
      :winter => _ = current.end_autumn()
      :over => return none
    }
  }
}

// Goes on to the next pick, and returns whose it is. On the way, everyone who can fit a plate does.
pub fn next_picker(edit current: Game) -> Seat? {
  loop {
    match try next_turn(edit current) {
      :draft(seat) => return seat
      :autumn(seat) => current.fit(:plate(current.stand.holes_to_plate(seat)[0]))
    }
  }
}

pub fn random_pick(current: Game, edit rng: random.Rng) -> Pick {
  picks = game.legal_picks(current.flock)
  picks[rng.below(picks.size)]
}

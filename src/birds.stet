// The birds and the trees: every number that's printed on a card.

pub const deck_size = 60
pub const largest_brood = 9

pub type Strength = Int where 1 <= it <= deck_size
pub type Brood = Int where 1 <= it <= largest_brood

// A woodpecker raises `own_hole_brood` in the hole that it drilled. That's highest in the trees
// that starlings like, so the choice is between a large brood and a safe one.
pub table Tree | title: Str    | own_hole_brood: Brood {
  oak          | "the Old Oak" | 5
  ash          | "the ash"     | 6
  elm          | "the elm"     | 4
  fir          | "the fir"     | 3
}

// A species nests behind an entrance from `narrowest` to `widest` cm, and each summer it adds
// `widens` cm. It stays in the stand for `springs` springs, and the deck has `cards` of it.
pub table Species | narrowest: Size | widest: Size | widens: Size | springs: Size | cards: Size {
  wren            | 2               | 4            | 0            | 2             | 18
  woodpecker      | 3               | 6            | 1            | 3             | 18
  starling        | 4               | 8            | 2            | 3             | 15
  owl             | 7               | 12           | 0            | 4             | 9
}

// The fledglings that a bird raises in one summer.
pub table brood(species: Species, tree: Tree) -> Brood {
  :wren       | :oak => 5
  :wren       | :ash => 6
  :wren       | :elm => 7
  :wren       | :fir => 4
  :woodpecker | _    => 2
  :starling   | :oak => 4
  :starling   | :ash => 5
  :starling   | :elm => 3
  :starling   | :fir => 2
  :owl        | :oak => 4
  :owl        | :ash => 1
  :owl        | :elm => 2
  :owl        | :fir => 3
}

// A woodpecker drills a hole of this width when it arrives.
pub const drilled_width = 3

// No two cards have the same strength, so players name a bird by it.
pub data Bird { species: Species, strength: Strength }

pub fn Bird.drills(self) -> Bool { @species is :woodpecker }

// Returns every card, from the weakest to the strongest.
pub fn deck() -> List<Bird> {
  claim result.size == deck_size and is_weakest_first(result)

  var cards = List<Bird>()
  for species in Species.all {
    for _ in 0..species.cards { cards.push(Bird { species, strength: cards.size + 1 }) }
  }

  cards
}

pub spec fn is_weakest_first(cards: [Bird]) -> Bool {
  every j in 0..cards.size {
    every i in 0..j { cards[i].strength < cards[j].strength }
  }
}

// What players call each other, the birds and the holes.
import ./birds { Bird }
import ./nesting { HoleId, Resident, Seat }
import ./stand { Stand }

const colors: List<Text> = ["Red", "Blue", "Green", "Gold"]

pub fn player(seat: Seat) -> Text {
  proved require seat < colors.size

  colors[seat]
}

pub fn bird(card: Bird) -> Text { "{card.species.name} {card.strength}" }

pub fn resident(owned: Resident) -> Text {
  proved require has_color(owned)

  "{player(owned.owner)}'s {bird(owned.bird)}"
}

// Each tree's holes are numbered from its oldest, as in oak1.
pub fn hole(trees: Stand, id: HoleId) -> Text {
  proved require id < trees.holes.size

  tree = trees.holes[id].tree
  "{tree.name}{trees.holes[..id].count(older => older.tree == tree) + 1}"
}

// Joins names as in "Red, Blue and Green".
pub fn series(items: [Text]) -> Text {
  if items.size < 2 { return items.join("") }
  "{items[..items.size - 1].join(", ")} and {items[items.size - 1]}"
}

pub spec fn has_color(owned: Resident) -> Bool { owned.owner < colors.size }

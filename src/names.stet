// What players call each other, the birds and the holes.
import ./birds { Bird }
import ./game { PlayerCount }
import ./nesting { HoleId, Resident, Seat }
import ./stand { Stand }

const colors: List<Text> = ["Red", "Blue", "Green", "Gold"]

pub fn player(seat: Seat) -> Text {
  proved require has_color(seat)

  colors[seat]
}

// Lists something about each player, as in "Red 3, Blue 4".
pub fn each_player(players: PlayerCount, detail: fn(Seat) -> Text) -> Text {
  List.filled_by(players, seat => "{player(seat)} {detail(seat)}").join(", ")
}

pub fn bird(card: Bird) -> Text { "{card.species.name} {card.strength}" }

pub fn resident(owned: Resident) -> Text {
  proved require has_color(owned.owner)

  "{player(owned.owner)}'s {bird(owned.bird)}"
}

// Each tree's holes are numbered from its oldest, as in oak1.
pub fn hole(trees: Stand, id: HoleId) -> Text {
  proved require id < trees.holes.size

  tree = trees.holes[id].tree
  "{tree.name}{trees.holes[..id].count(older => older.tree == tree) + 1}"
}

pub fn find_hole(trees: Stand, name: Str) -> HoleId? {
  claim if result is some(id) { id < trees.holes.size and hole(trees, id) == name }
  claim if result is none {
    every id in 0..trees.holes.size { hole(trees, id) != name }
  }

  for id in 0..trees.holes.size {
    if hole(trees, id) == name { return id }
  }

  none
}

// Gives a position in a list as in 1st, 2nd and 13th.
pub fn ordinal(position: Size) -> Text {
  number = position + 1
  suffix = match (number / 10 % 10, number % 10) {
    (1, _) => "th"
    (_, 1) => "st"
    (_, 2) => "nd"
    (_, 3) => "rd"
    else => "th"
  }

  "{number}{suffix}"
}

// Joins names as in "Red, Blue and Green".
pub fn series(items: [Text], conjunction: Str = "and") -> Text {
  if items.size < 2 { return items.join("") }
  "{items[..items.size - 1].join(", ")} {conjunction} {items[items.size - 1]}"
}

pub spec fn has_color(seat: Seat) -> Bool { seat < colors.size }

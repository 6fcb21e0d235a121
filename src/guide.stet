// The text that teaches the game.
import unicode
import ./birds { Species, Tree }

// Returns a table of what each species needs, and what it raises in each tree.
pub fn species_table() -> Text {
  var heading: List<Text> = ["Bird", "Strength", "Entrance", "Widens", "Stays"]
  for tree in Tree.all { heading.push(tree.name) }

  var rows: List<List<Text>> = [heading], weakest = 1
  for species in Species.all {
    var row: List<Text> = [
      species.name,
      "{weakest}-{weakest + species.cards - 1}",
      "{species.narrowest}-{species.widest} cm",
      if species.widens == 0 { "-" } else { "+{species.widens} cm" },
      "{species.springs} springs",
    ]
    for tree in Tree.all { row.push("{birds.brood(species, tree)}") }
    rows.push(row)
    weakest += species.cards
  }

  unicode.format_table(rows, []).trim_end()
}

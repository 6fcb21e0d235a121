// The text that teaches the game.
import ./birds { Species, Tree }
import ./board
import ./game

pub const help = """
  Type one of these:
    41          draft bird 41
    23 fir      draft woodpecker 23, and drill in the fir (or oak, ash or elm)
    try 41      see the chain that a pick would set off, without making it
    ash2        in autumn, fit a plate to ash2
    pass        in autumn, keep your plates
    try ash2    in autumn, see what winter would bring (or try pass)
    hint        ask what a computer player would pick
    look        show the holes and the flock again
    rules       show the rules
    help        show this list
    quit        leave the game
  """

pub fn rules(springs: game.SpringCount) -> Text {
  """
    Draft {game.picks_each} birds a spring, for {springs} springs. Whoever raises the most fledglings wins.

    {species_table().join("\n")}

    - A bird's number is its strength. Under each tree is how many fledglings
      it raises there each summer.
    - A bird takes the hole that fits it where it raises the most, and of two
      that are as good, the one that was made first. If a weaker bird is there,
      even one of yours, that bird is put out and goes to its own next choice.
    - A bird with no hole waits, and moves in as soon as it can win one.
    - A woodpecker drills a {birds.drilled_width} cm hole as it arrives, in a tree that you choose.
      It raises more there than elsewhere, for as long as it can keep it.
    - Each year, tenants widen their holes, and holes never shrink. Then birds
      whose time is up leave, and the rest settle again.
    - Whoever trails picks first and last.
    - Each autumn, from the leader down, you may spend one of your plates on a
      hole where your bird nests. That hole, marked |, never widens again.
    """
}

// Returns a table of what each species needs, and what it raises in each tree.
fn species_table() -> List<Text> {
  var heading: List<Text> = ["Bird", "Strength", "Entrance", "Widens", "Stays"]
  for tree in Tree.all { heading.push(tree.name) }

  var rows: List<List<Text>> = [heading], weakest = 1
  for species in Species.all {
    var row: List<Text> = [
      species.name,
      "{weakest}-{weakest + species.cards - 1}",
      "{species.narrowest}-{species.widest} cm",
      if species.widens == 0 { "-" } else { "+{species.widens} cm" },
      "{species.springs} springs",
    ]
    for tree in Tree.all { row.push("{birds.brood(species, tree)}") }
    rows.push(row)
    if species is :woodpecker {
      var own_row: List<Text> = ["  own hole", "", "", "", ""]
      for tree in Tree.all { own_row.push("{tree.own_hole_brood}") }
      rows.push(own_row)
    }

    weakest += species.cards
  }

  board.columns(rows)
}

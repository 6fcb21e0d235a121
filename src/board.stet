// Shows how things stand. Each function returns the lines to print.
import unicode
import ./birds { Bird, Tree }
import ./game { Game, SpringCount }
import ./names
import ./nesting { HoleId, Resident, Seat }
import ./stand { Stand }

pub fn columns(rows: [List<Text>]) -> List<Text> {
  unicode.format_table(rows, []).lines().map(line => "  {line.trim_end()}")
}

// Draws a # for each cm of the entrance, and then a + for each that its tenant will add, or a | for
// a plate.
fn entrance(trees: Stand, id: HoleId, springs: SpringCount) -> List<Text> {
  proved require id < trees.holes.size

  now = trees.holes[id].width
  if trees.holes[id].has_plate { return ["{"#".repeat(now)}|", "{now}"] }
  next = if trees.spring < springs { trees.next_width(id) } else { now }
  ["{"#".repeat(now)}{"+".repeat(next - now)}", if next > now { "{now} > {next}" } else { "{now}" }]
}

fn stay(resident: Resident, springs: SpringCount) -> Text {
  if resident.last_spring >= springs { "the end" } else { "summer {resident.last_spring}" }
}

// `springs` is how long the game lasts.
pub fn holes(trees: Stand, springs: SpringCount) -> List<Text> {
  proved require every resident in trees.residents { names.has_color(resident.owner) }

  var rows: List<List<Text>> = [["Hole", "Made", "Entrance", "cm", "Tenant", "Raises", "Until"]]
  for tree in Tree.all {
    for id, hole in trees.holes {
      if hole.tree != tree { continue }
      var row: List<Text> = [names.hole(trees, id), names.ordinal(id)]
      row.append(entrance(trees, id, springs))
      if trees.tenant(id) is some(tenant) {
        row.append([names.resident(tenant), "{trees.brood(tenant)}", stay(tenant, springs)])
      } else {
        row.push("-")
      }

      rows.push(row)
    }
  }

  for resident in trees.residents {
    if resident.home is none {
      rows.push(["-", "", "waiting", "", names.resident(resident), "0", stay(resident, springs)])
    }
  }

  columns(rows)
}

// Says what would become of a bird that arrived now.
fn prospect(trees: Stand, bird: Bird, seat: Seat) -> Text {
  proved require stand.is_new_to(trees, bird)

  // The tree doesn't affect who gets a new hole, so any will do to find out.
  var tried = copy trees
  moves = tried.admit(bird, seat, if bird.drills() { Tree.oak } else { none })
  to = moves.first_where(move => move.mover.bird == bird)?.to else {
    return if bird.drills() { "loses its new hole, and waits" } else { "waits for a hole" }
  }

  if tried.holes[to].maker == bird {
    broods = Tree.all.map(tree => "{tree.name} {tree.own_hole_brood}").join(", ")
    return "raises in its new hole: {broods}"
  }

  outcome = "raises {tried.holes[to].brood(bird)} in {names.hole(tried, to)}"
  evictions = moves.count(move => move.evicted is not none)
  if evictions == 0 { outcome } else { "{outcome}, {evictions.with_noun("eviction", "evictions")}" }
}

fn flock(trees: Stand, offered: [Bird], seat: Seat) -> List<Text> {
  proved require every bird in offered { stand.is_new_to(trees, bird) }

  var rows: List<List<Text>> = [["Flock", "Needs", "If you draft it now"]]
  for bird in offered {
    needs = "{bird.species.narrowest}-{bird.species.widest} cm"
    rows.push([names.bird(bird), needs, prospect(trees, bird, seat)])
  }

  columns(rows)
}

fn standings(current: Game) -> Text {
  names.each_player(
    current.scores.size,
    seat => "{current.scores[seat]} (+{current.stand.fledglings(seat)})",
  )
}

fn plates_left(current: Game) -> Text {
  counts = names.each_player(current.plates.size, seat => "{current.plates[seat]}")
  "Plates left: {counts}"
}

// All that a player needs to make a pick.
pub fn for_spring(current: Game, seat: Seat) -> List<Text> {
  var lines: List<Text> = ["", "Raised (+nesting): {standings(current)}"]
  if current.plates.any(left => left > 0) { lines.push(plates_left(current)) }
  lines.push("")
  lines.append(holes(current.stand, current.springs))
  lines.push("")
  lines.append(flock(current.stand, current.flock, seat))
  lines.push("")
  lines.push(
    "Still to pick in spring {current.stand.spring}: {current.turns.map(names.player).join(", ")}."
  )
  lines
}

// All that a player needs to choose a hole to plate.
pub fn for_autumn(current: Game, seat: Seat) -> List<Text> {
  proved require seat < current.scores.size

  trees = current.stand
  in_board_order = trees.holes_to_plate(seat).sorted_by(id => Int(trees.holes[id].tree))
  choices = names.series(in_board_order.map(id => names.hole(trees, id)), "or")
  var lines: List<Text> = ["", plates_left(current), ""]
  lines.append(holes(trees, current.springs))
  lines.append(["", "{names.player(seat)} may plate {choices}."])
  lines
}

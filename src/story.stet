// Tells what has just happened. Each function returns the lines to print.
import ./birds { Bird }
import ./chain { Move }
import ./game { Game, Pick }
import ./names
import ./nesting { Seat }
import ./stand { Stand }

// `trees` is the stand after the moves.
fn move_line(trees: Stand, earlier: [Move], move: Move) -> Text {
  proved require can_tell(trees, move)

  var line = names.resident(move.mover)
  if move.mover.home is some(left) {
    place = names.hole(trees, left)
    if earlier.any(other => other.evicted == move.mover) {
      line += ", put out of {place},"
    } else if not trees.holes[left].fits(move.mover.bird) {
      line += ", finding {place} too wide,"
    } else {
      line += " leaves {place} and"
    }
  }

  to = move.to else return "{line} has nowhere to go."
  line += " takes {names.hole(trees, to)}"
  if move.evicted is some(victim) { line += " from {names.resident(victim)}" }
  "{line}."
}

fn chain_lines(trees: Stand, moves: [Move]) -> List<Text> {
  proved require every move in moves { can_tell(trees, move) }

  List.filled_by(moves.size, at => "  {at + 1}. {move_line(trees, moves[..at], moves[at])}")
}

// `trees` is the stand after the bird has settled.
pub fn arrival(trees: Stand, bird: Bird, moves: [Move]) -> List<Text> {
  proved require every move in moves { can_tell(trees, move) }

  var lines = List<Text>()
  if trees.holes.find_where(hole => hole.maker == bird) is some(id) {
    lines.push("  It drills {names.hole(trees, id)}, a new hole in {trees.holes[id].tree.title}.")
  }

  if moves.is_empty() { lines.push("  It finds no hole that it can win, and waits.") }
  lines.append(chain_lines(trees, moves))

  // A woodpecker's new hole may go to a stronger one that was waiting.
  if not moves.is_empty() and not moves.any(move => move.mover.bird == bird) {
    lines.push("  That leaves no hole that {names.bird(bird)} can win, so it waits.")
  }

  lines
}

fn score_line(current: Game) -> Text {
  List
    .filled_by(current.scores.size, seat => "{names.player(seat)} {current.scores[seat]}")
    .join(", ")
}

// `before` and `after` are the game on either side of the summer.
pub fn summer(before: Game, after: Game) -> List<Text> {
  proved require before.scores.size == after.scores.size

  var lines: List<Text> = ["", "Summer {before.stand.spring}. The young leave their nests."]
  for seat, total in after.scores {
    raised = (total - before.scores[seat]).with_noun("fledgling", "fledglings")
    lines.push("  {names.player(seat)} raises {raised}, for {total} in all.")
  }

  lines
}

pub fn winter(before: Stand, after: Stand) -> List<Text> {
  proved require before.holes.size == after.holes.size
  proved require every resident in before.residents { names.has_color(resident) }

  var lines: List<Text> = ["Winter {before.spring}."]
  for id, hole in before.holes {
    tenant = before.tenant(id) else continue
    place = names.hole(before, id)
    width = after.holes[id].width
    if width > hole.width {
      lines.push("  {names.resident(tenant)} has widened {place} from {hole.width} to {width} cm.")
    } else if hole.has_plate and tenant.bird.species.widens > 0 {
      lines.push("  A plate keeps {place} at {width} cm.")
    }
  }

  for resident in before.residents {
    if after.residents.any(other => other.bird == resident.bird) { continue }
    place = if resident.home is some(id) { names.hole(before, id) } else { "the stand" }
    lines.push("  {names.resident(resident)} leaves {place} for good.")
  }

  if lines.size == 1 { lines.push("  Nothing changes.") }
  lines
}

// `moves` are those of the birds that have stayed from last year.
pub fn spring(current: Game, moves: [Move]) -> List<Text> {
  proved require every move in moves { can_tell(current.stand, move) }

  var lines: List<Text> = ["", "=== Spring {current.stand.spring} of {game.springs} ==="]
  if not moves.is_empty() {
    lines.push("Last year's birds settle again.")
    lines.append(chain_lines(current.stand, moves))
  }

  lines.push("Order of picks: {current.turns.map(names.player).join(", ")}.")
  lines
}

pub fn ending(current: Game) -> List<Text> {
  winners = current.leaders().map(names.player)
  verdict = if winners.size == 1 { "wins" } else { "share the win" }
  ["", "Fledglings raised: {score_line(current)}.", "{names.series(winners)} {verdict}!"]
}

// Every bird and every hole in the move has a name.
spec fn can_tell(trees: Stand, move: Move) -> Bool {
  names.has_color(move.mover)
    and (if move.evicted is some(victim) { names.has_color(victim) })
    and (if move.mover.home is some(id) { id < trees.holes.size })
    and (if move.to is some(id) { id < trees.holes.size })
}

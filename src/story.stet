// Tells what has just happened. Each function returns the lines to print.
import ./birds { Bird }
import ./chain { Move }
import ./game { Fitting, Game, Pick }
import ./names
import ./nesting { Seat }
import ./stand { Stand }

// `trees` is the stand after the moves.
fn move_line(trees: Stand, earlier: [Move], move: Move) -> Text {
  proved require can_tell(trees, move)

  var line = names.resident(move.mover)
  if move.mover.home is some(left) {
    place = names.hole(trees, left)
    if earlier.any(other => other.evicted == move.mover) {
      line += ", put out of {place},"
    } else if not trees.holes[left].fits(move.mover.bird) {
      line += ", finding {place} too wide,"
    } else {
      line += " leaves {place} and"
    }
  }

  to = move.to else return "{line} has nowhere to go."
  line += " takes {names.hole(trees, to)}"
  if move.evicted is some(victim) { line += " from {names.resident(victim)}" }
  "{line}."
}

fn chain_lines(trees: Stand, moves: [Move]) -> List<Text> {
  proved require every move in moves { can_tell(trees, move) }

  List.filled_by(moves.size, at => "  {at + 1}. {move_line(trees, moves[..at], moves[at])}")
}

// `trees` is the stand after the bird has settled.
pub fn arrival(trees: Stand, bird: Bird, moves: [Move]) -> List<Text> {
  proved require every move in moves { can_tell(trees, move) }

  var lines = List<Text>()
  if trees.holes.find_where(hole => hole.maker == bird) is some(id) {
    lines.push("  It drills {names.hole(trees, id)}, a new hole in {trees.holes[id].tree.title}.")
  }

  if moves.is_empty() { lines.push("  It finds no hole that it can win, and waits.") }
  lines.append(chain_lines(trees, moves))

  // A woodpecker's new hole may go to a stronger one that was waiting.
  if not moves.is_empty() and not moves.any(move => move.mover.bird == bird) {
    lines.push("  That leaves no hole that {names.bird(bird)} can win, so it waits.")
  }

  lines
}

fn score_line(current: Game) -> Text {
  names.each_player(current.scores.size, seat => "{current.scores[seat]}")
}

// `before` and `after` are the game on either side of the summer.
pub fn summer(before: Game, after: Game) -> List<Text> {
  proved require before.scores.size == after.scores.size

  var lines: List<Text> = ["", "Summer {before.stand.spring}. The young leave their nests."]
  for seat, total in after.scores {
    raised = (total - before.scores[seat]).with_noun("fledgling", "fledglings")
    lines.push("  {names.player(seat)} raises {raised}, for {total} in all.")
  }

  if after.phase() is :autumn(_) { lines.push("Autumn {after.stand.spring}.") }
  lines
}

pub fn autumn_turn(trees: Stand, seat: Seat, fitting: Fitting) -> Text {
  proved require can_tell_turn(trees, seat, fitting)

  deed = if fitting is :plate(id) { "plates {names.hole(trees, id)}" } else { "passes" }
  "  {names.player(seat)} {deed}."
}

// Tells what would come of a turn in autumn. It has only the stand to go by, and so can't give away
// the next flock.
pub fn forecast(trees: Stand, seat: Seat, fitting: Fitting) -> List<Text> {
  proved require can_tell_turn(trees, seat, fitting) and trees.spring < game.most_springs
  proved require every resident in trees.residents { names.has_color(resident.owner) }

  var before = copy trees
  if fitting is :plate(id) { before.fit_plate(id) }
  var after = copy before
  moves = after.pass_year()

  deed = if fitting is :plate(id) { "plate {names.hole(trees, id)}" } else { "pass" }
  var lines: List<Text> = ["", "{names.player(seat)} could {deed}. If no more plates are fitted:"]
  lines.append(winter_changes(before, after))
  lines.append(chain_lines(after, moves))
  if moves.is_empty() { lines.push("  No bird moves.") }
  lines
}

pub fn winter(before: Stand, after: Stand) -> List<Text> {
  proved require before.holes.size == after.holes.size
  proved require every resident in before.residents { names.has_color(resident.owner) }

  ["Winter {before.spring}."] + winter_changes(before, after)
}

fn winter_changes(before: Stand, after: Stand) -> List<Text> {
  proved require before.holes.size == after.holes.size
  proved require every resident in before.residents { names.has_color(resident.owner) }

  var lines = List<Text>()
  for id, hole in before.holes {
    tenant = before.tenant(id) else continue
    place = names.hole(before, id)
    width = after.holes[id].width
    if width > hole.width {
      lines.push("  {names.resident(tenant)} has widened {place} from {hole.width} to {width} cm.")
    } else if hole.has_plate and tenant.bird.species.widens > 0 {
      lines.push("  A plate keeps {place} at {width} cm.")
    }
  }

  for resident in before.residents {
    if after.residents.any(other => other.bird == resident.bird) { continue }
    place = if resident.home is some(id) { names.hole(before, id) } else { "the stand" }
    lines.push("  {names.resident(resident)} leaves {place} for good.")
  }

  if lines.is_empty() { lines.push("  Nothing changes.") }
  lines
}

// `moves` are those of the birds that have stayed from last year.
pub fn spring(current: Game, moves: [Move]) -> List<Text> {
  proved require every move in moves { can_tell(current.stand, move) }

  var lines: List<Text> = ["", "=== Spring {current.stand.spring} of {current.springs} ==="]
  if not moves.is_empty() {
    lines.push("Last year's birds settle again.")
    lines.append(chain_lines(current.stand, moves))
  }

  lines.push("Order of picks: {current.turns.map(names.player).join(", ")}.")
  lines
}

pub fn ending(current: Game) -> List<Text> {
  winners = current.leaders().map(names.player)
  verdict = if winners.size == 1 { "wins" } else { "share the win" }
  ["", "Fledglings raised: {score_line(current)}.", "{names.series(winners)} {verdict}!"]
}

// Every bird and every hole in the move has a name.
spec fn can_tell(trees: Stand, move: Move) -> Bool {
  names.has_color(move.mover.owner)
    and (if move.evicted is some(victim) { names.has_color(victim.owner) })
    and (if move.mover.home is some(id) { id < trees.holes.size })
    and (if move.to is some(id) { id < trees.holes.size })
}

spec fn can_tell_turn(trees: Stand, seat: Seat, fitting: Fitting) -> Bool {
  names.has_color(seat) and (if fitting is :plate(id) { id < trees.holes.size })
}

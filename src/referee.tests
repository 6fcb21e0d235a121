// Follows a game from its printed lines alone, as a player would. It takes the cards, the players'
// choices and the lots on trust, and works out for itself what else has to be printed.
import ./grove { Grove, SeenHole }

// What was printed, and what should have been.
pub data Foul { told: List<Text>, expected: List<Text> }

const colors: List<Text> = ["Red", "Blue", "Green", "Gold"]

type Referee {
  stand: Grove,
  scores: Map<Text, Int>,
  plates: Map<Text, Int>,
  fitters: List<Text> = [],      // who is still to have a turn this autumn
  turns: List<Text> = [],        // who is still to pick this spring
  flock: List<Int>? = none,      // what's left of it, once it has been shown
  dealt: Set<Int> = Set(),       // every card that has been seen
  is_board_shown: Bool = false,  // since the stand last changed
  summers: Int = 0,
}

fn compare(told: [Text], expected: [Text]) {
  if told != expected { fail Foul { told, expected } }
}

fn insist(is_kept: Bool, told: [Text], rule: Str) {
  if not is_kept { fail Foul { told, expected: [rule] } }
}

fn words_of(line: Str) -> List<Text> {
  line.replace(",", "").replace(".", "").words().map(word => copy word)
}

fn number(word: Str) -> Int {
  word.to_int() else fail Foul { told: [word], expected: ["a number"] }
}

// Splits the game at its blank lines, and leaves one space between words.
fn paragraphs(printed: Str, springs: Int) -> List<List<Text>> {
  lines: List<Text> = printed.lines().map(line => line.words().list().join(" "))
  start = lines.find("=== Spring 1 of {springs} ===") else lines.size
  lines[start..].split_where(line => line.is_empty()).map(part => copy part)
}

// Reads the starting holes off the first board, from the oldest to the newest.
fn starting_holes(game: [List<Text>], players: Int) -> List<SeenHole> {
  board = game.first_where(told => told.first() is some(line) and line.starts_with("Hole "))
    else fail Foul { told: [], expected: ["a board"] }
  rows = board[1..].map(words_of)

  var holes = List<SeenHole>()
  for age in 0..2 * players + 2 {
    row = rows.first_where(words => words[1] == grove.nth(age + 1))
      else fail Foul { told: board, expected: ["the {grove.nth(age + 1)} hole"] }
    holes.push(SeenHole { name: row[0], width: number(row[3]) })
  }

  widths = [8, 3, 5, 4, 2, 6, 3, 7, 4, 2]
  insist(holes.map(hole => hole.width) == widths[..holes.size], board, "the widths are fixed")

  // After the Old Oak's first hole, every tree gets one before any gets another.
  for round in holes[1..].chunks(4) {
    insist(Set.of(round.map(hole => hole.name[..3])).size == round.size, board, "trees take turns")
  }

  holes
}

fn Referee.begin_spring(edit self, told: [Text]) {
  insist(@turns.is_empty() and @stand.spring == @summers + 1, told, "a spring follows a winter")
  moves = @stand.settle()
  var expected: List<Text> = ["=== Spring {@stand.spring} of {@stand.springs} ==="]
  if not moves.is_empty() { expected.append(["Last year's birds settle again."] + moves) }
  @turns = words_of(told[told.size - 1]).filter(word => @scores.has(word))
  compare(told, expected + ["Order of picks: {@turns.join(", ")}."])

  down = @turns.first_items(@scores.size)
  insist(down.sorted() == @scores.keys().sorted(), told, "everyone picks")
  insist(down.map(player => @scores[player]).is_sorted(), told, "whoever trails picks first")
  compare(@turns, down + down.reversed())
  @flock = none
}

fn Referee.follow_draft(edit self, told: [Text], verb: Str, bird: Int) {
  insist(not @turns.is_empty(), told, "each player picks twice")
  if edit @flock is some(flock) {
    insist(flock.has(bird), told, "a bird comes from the flock")
    flock.retain(other => other != bird)
  } else {
    insist(@dealt.add(bird), told, "no card is dealt twice")
  }

  player = @turns.remove(0)
  tree = grove.trees.first_where(name => told.size > 1 and told[1].starts_with("It drills {name}"))
  insist(grove.drills(bird) == (tree is not none), told, "just the woodpeckers drill")
  compare(told, ["{player} {verb} {grove.card_name(bird)}."] + @stand.arrive(bird, player, tree))
  @is_board_shown = false
}

fn Referee.check_flock(edit self, told: [Text]) {
  shown = told[1..].map(row => number(words_of(row)[1]))
  insist(shown.size == @turns.size + 2, told, "the flock has two birds to spare")
  compare(told[1..], shown.map(bird => @stand.offer(bird)))
  if @flock is some(flock) {
    insist(shown == flock, told, "only a pick changes the flock")
    return
  }

  for bird in shown { insist(@dealt.add(bird), told, "no card is dealt twice") }
  @flock = shown
}

fn Referee.end_spring(edit self, told: [Text]) {
  insist(@turns.is_empty() and @is_board_shown, told, "the last pick and the board come first")
  @summers += 1
  var expected: List<Text> = ["Summer {@summers}. The young leave their nests."]
  for player, edit score in @scores {
    raised = @stand.raised_by(player)
    score += raised
    expected.push(
      "{player} raises {raised.with_noun("fledgling", "fledglings")}, for {score} in all."
    )
  }

  @is_board_shown = false
  if @summers == @stand.springs { return compare(told, expected) }

  for score in Set.of(@scores.values()).keys().sorted().reversed() {
    for player in colors[..@scores.size] {
      can_plate = @plates[player] > 0 and not @stand.choices(player).is_empty()
      if @scores[player] == score and can_plate { @fitters.push(player) }
    }
  }

  if not @fitters.is_empty() { expected.push("Autumn {@summers}.") }
  compare(told.first_items(expected.size), expected)
  @follow_autumn(told[expected.size..])
}

fn Referee.fitter(self, told: [Text]) -> Text {
  @fitters.first() else fail Foul { told, expected: ["a turn in autumn"] }
}

fn Referee.fit_plate(edit self, told: [Text], player: Str, hole: Str) {
  insist(@stand.choices(player).has(hole), told, "a plate goes on a bare hole with one's own bird")
  @stand.plate(hole)
  @plates[player] -= 1
}

// Follows some of an autumn's turns, and the winter if they're the last.
fn Referee.follow_autumn(edit self, told: [Text]) {
  var expected = List<Text>()
  for line in told.first_items(@fitters.size) {
    player = @fitters.remove(0)
    if words_of(line) is [_, "plates", hole] {
      @fit_plate(told, player, hole)
      expected.push("{player} plates {hole}.")
    } else {
      expected.push("{player} passes.")
    }
  }

  if @fitters.is_empty() {
    expected.append(["Winter {@summers}."] + @stand.pass_winter())
  }

  compare(told, expected)
  @is_board_shown = false
}

fn Referee.check_forecast(self, told: [Text], hole: Text?) {
  player = @fitter(told)
  var imagined = copy self, deed = "pass"
  if hole is some(name) {
    imagined.fit_plate(told, player, name)
    deed = "plate {name}"
  }

  winter = imagined.stand.pass_winter()
  var chain = imagined.stand.settle()
  if chain.is_empty() { chain.push("No bird moves.") }
  compare(told, ["{player} could {deed}. If no more plates are fitted:"] + winter + chain)
}

fn Referee.check_choices(self, told: [Text]) {
  player = @fitter(told)
  listed = @stand.choices(player).join(", ")
  choices = if listed.cut_last(',') is (others, some(last)) { "{others} or{last}" } else { listed }
  compare(told, ["{player} may plate {choices}."])
}

fn Referee.plates_left(self) -> List<Text> {
  if @plates.all((_, left) => left == 0) { return [] }
  ["Plates left: {@plates.map((player, left) => "{player} {left}").join(", ")}"]
}

fn Referee.check_ending(self, told: [Text]) {
  insist(@summers == @stand.springs, told, "a game has as many summers as it announced")
  totals = @scores.map((player, score) => "{player} {score}").join(", ")
  best = @scores.keys().filter(player => @scores.all((_, score) => score <= @scores[player]))
  verdict = match best {
    [winner] => "{winner} wins!"
    else => "{best[..best.size - 1].join(", ")} and {best[best.size - 1]} share the win!"
  }

  compare(told, ["Fledglings raised: {totals}.", verdict])
}

fn Referee.read(edit self, told: [Text]) {
  match words_of(told.first() else "") {
    ["===", "Spring", ..] => @begin_spring(told)
    [_, "drafts", _, strength] => @follow_draft(told, "drafts", number(strength))
    [_, "could", "draft", _, strength] => {
      var imagined = copy self
      imagined.follow_draft(told, "could draft", number(strength))
    }
    ["Raised", ..] => {
      totals = @scores.map((player, score) => "{player} {score} (+{@stand.raised_by(player)})")
      compare(told, ["Raised (+nesting): {totals.join(", ")}"] + @plates_left())
    }
    ["Plates", ..] => compare(told, @plates_left())
    ["Hole", ..] => {
      compare(told[1..], @stand.board())
      @is_board_shown = true
    }
    ["Flock", ..] => @check_flock(told)
    ["Still", ..] =>
      compare(told, ["Still to pick in spring {@stand.spring}: {@turns.join(", ")}."])
    [player, "which", "bird?", ..] => {
      insist(@turns.first() == player, told, "players are asked in turn")
      insist(@is_board_shown and @flock is not none, told, "a player sees the board and the flock")
    }
    ["Summer", ..] => @end_spring(told)
    [_, "may", "plate", ..] => @check_choices(told)
    [_, "could", "pass", ..] => @check_forecast(told, none)
    [_, "could", "plate", hole, ..] => @check_forecast(told, hole)
    [player, "plate", "a", "hole?", ..] => {
      insist(@fitter(told) == player and @is_board_shown, told, "a player sees the board in turn")
      if told.get(1) is some(reply) and reply.starts_with(player) { @follow_autumn(told[1..]) }
    }
    else => fail Foul { told, expected: ["a line that the referee knows"] }
  }
}

// Fails with the first thing that's wrong or missing.
pub fn check_whole_game(printed: Str, players: Int, plates: Int, springs: Int = 6) {
  game = paragraphs(printed, springs)
  var referee = Referee {
    stand: Grove.new(starting_holes(game, players), springs),
    scores: Map.of(colors[..players], player => (copy player, 0)),
    plates: Map.of(colors[..players], player => (copy player, plates)),
  }

  for told in game[..game.size - 1] { referee.read(told) }
  referee.check_ending(game[game.size - 1])
}

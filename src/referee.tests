// Follows a game from its printed lines alone, as a player would, and checks the rules on them. It
// has its own copy of the numbers, and calls none of the game's code.

data SeenHole { width: Int, tenant: Int? }
data SeenBird { owner: Text, species: Text }

// Birds are known by their strength, and holes by their name.
type Referee {
  holes: Map<Text, SeenHole> = Map(),
  birds: Map<Int, SeenBird> = Map(),
  drilled: Map<Int, Text> = Map(),
  scores: Map<Text, Int> = Map(),
  evicted: Set<Int> = Set(),  // those whose next move hasn't been told yet
  newest: Int = 0,
  summers: Int = 0,
}

fn number(word: Str) -> Int { word.to_int() else panic("{word} isn't a number") }

fn is_hole(word: Str) -> Bool {
  word.size > 3 and ["oak", "ash", "elm", "fir"].any(tree => word.starts_with(tree))
}

fn Referee.home(self, bird: Int) -> Text? {
  @holes.keys().first_where(name => @holes[name].tenant == bird)
}

// Returns 0 if the hole doesn't fit.
fn Referee.brood(self, bird: Int, hole: Str) -> Int {
  (narrowest, widest, by_tree) = match @birds[bird].species {
    "wren" => (2, 4, [5, 6, 7, 4])
    "woodpecker" => (3, 6, [2, 2, 2, 2])
    "starling" => (4, 8, [4, 5, 3, 2])
    else => (7, 12, [4, 1, 2, 3])
  }

  if not (narrowest <= @holes[hole].width <= widest) { return 0 }
  tree = ["oak", "ash", "elm", "fir"].find(hole[..3]) else panic("{hole} is in no tree")
  if @drilled.get(bird) == hole { [5, 6, 4, 3][tree] } else { by_tree[tree] }
}

fn Referee.vacate(edit self, bird: Int) {
  if @home(bird) is some(name) { @holes[name].tenant = none }
}

// Reads a line such as "2. Red's owl 54, put out of elm1, takes elm2 from Green's starling 46."
fn Referee.follow_move(edit self, words: [Text]) {
  mover = number(words[3])
  expect words.has("put") == @evicted.has(mover)
  _ = @evicted.swap_remove(mover)
  @vacate(mover)
  at = words.find("takes") else return
  edit hole = @holes.get_or_insert(words[at + 1], SeenHole { width: 0, tenant: none })
  victim = words.get(at + 5).map(word => number(word))
  expect hole.tenant == victim
  hole.tenant = mover
  if victim is some(weaker) {
    expect weaker < mover
    @evicted.add(weaker)
  }
}

// Reads a row such as "ash2 #######++ 7 > 9 Red's starling 51 5 summer 3".
fn Referee.check_row(edit self, words: [Text]) {
  edit hole = @holes.get_or_insert(words[0], SeenHole { width: 0, tenant: none })
  expect number(words[2]) >= hole.width
  hole.width = number(words[2])
  expect words.find_where(word => word.ends_with("'s")).map(at => number(words[at + 2]))
    == hole.tenant
}

fn Referee.score_summer(edit self) {
  @summers += 1
  for bird, seen in @birds {
    raised = if @home(bird) is some(name) { @brood(bird, name) } else { 0 }
    expect (raised > 0) == (@home(bird) is not none)
    for name, hole in @holes {
      if (hole.tenant else 0) < bird { expect @brood(bird, name) <= raised }
    }

    @scores.get_or_insert(seen.owner, 0) += raised
  }
}

fn Referee.read(edit self, line: Str) {
  plain = line.replace(",", "").replace(".", "")
  words: List<Text> = plain.words().map(word => copy word)
  if words.size > 3 and words[0].to_int() is not none and words[1].ends_with("'s") {
    @follow_move(words)
    return
  }

  // A chain may not break off while a bird is still looking for a hole.
  expect @evicted.is_empty()
  match words {
    [owner, "drafts", species, strength] => {
      @newest = number(strength)
      @birds[@newest] = SeenBird { owner, species }
    }
    ["It", "drills", hole, ..] => @drilled[@newest] = hole
    [_, _, strength, "leaves", ..] => {
      @vacate(number(strength))
      _ = @birds.swap_remove(number(strength))
    }
    ["Summer", ..] => @score_summer()
    [owner, "raises", _, _, "for", total, "in", "all"] => expect @scores[owner] == number(total)
    [first, _, _, ..] if is_hole(first) => @check_row(words)
    else => {}
  }
}

pub fn check_whole_game(printed: Str) {
  var referee = Referee {}
  for line in printed.lines() { referee.read(line) }
  expect referee.summers == 6

  verdict = printed.lines().last() else panic("nothing was printed")
  for player, score in referee.scores {
    expect verdict.contains(player) == referee.scores.all((_, other) => other <= score)
  }
}

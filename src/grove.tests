// The referee's own picture of the stand, which says what ought to be printed about it. It has its
// own copy of the numbers, and calls none of the game's code.

pub const trees: List<Text> = ["oak", "ash", "elm", "fir"]

table Kind   | top: Int | narrowest: Int | widest: Int | widens: Int | stays: Int | broods: [Int; 4] {
  wren       | 18       | 2              | 4           | 0           | 2          | [5, 6, 7, 4]
  woodpecker | 36       | 3              | 6           | 1           | 3          | [2, 2, 2, 2]
  starling   | 51       | 4              | 8           | 2           | 3          | [4, 5, 3, 2]
  owl        | 60       | 7              | 12          | 0           | 4          | [4, 1, 2, 3]
}

// Birds are known by their strength, and 0 stands for no bird.
pub data SeenHole {
  name: Text,
  width: Int,
  tenant: Int = 0,
  maker: Int = 0,
  is_plated: Bool = false,
}

data SeenBird { owner: Text, last_summer: Int }

pub type Grove {
  pub readonly springs: Int,  // how long the game lasts
  pub readonly spring: Int = 1,
  holes: List<SeenHole>,  // from the oldest to the newest
  birds: Map<Int, SeenBird> = Map(),
}

pub fn Grove.new(take holes: List<SeenHole>, springs: Int) -> Grove { Grove { springs, holes } }

fn kind(bird: Int) -> Kind {
  Kind.all.first_where(each_kind => bird <= each_kind.top) else panic("there's no bird {bird}")
}

pub fn card_name(bird: Int) -> Text { "{kind(bird).name} {bird}" }

pub fn drills(bird: Int) -> Bool { kind(bird) is :woodpecker }

fn Grove.name(self, bird: Int) -> Text { "{@birds[bird].owner}'s {card_name(bird)}" }

fn Grove.strongest_first(self) -> List<Int> { @birds.keys().sorted().reversed() }

fn Grove.home(self, bird: Int) -> Int? { @holes.find_where(hole => hole.tenant == bird) }

// Returns 0 if the hole doesn't fit.
fn SeenHole.brood(self, bird: Int) -> Int {
  if not (kind(bird).narrowest <= @width <= kind(bird).widest) { return 0 }
  tree = trees.find(@name[..3]) else panic("{@name} is in no tree")
  if @maker == bird { [5, 6, 4, 3][tree] } else { kind(bird).broods[tree] }
}

// Of the holes that no stronger bird holds, returns the richest, and of those the oldest.
fn Grove.best_hole(self, bird: Int) -> Int? {
  var ranked = List<(Int, Int)>()
  for age, hole in @holes {
    if hole.tenant <= bird and hole.brood(bird) > 0 { ranked.push((-hole.brood(bird), age)) }
  }

  (try ranked.min()).1
}

// Moves the strongest bird that isn't where it would be, again and again until there's none, and
// returns a line for each move.
pub fn Grove.settle(edit self) -> List<Text> {
  var lines = List<Text>(), put_out_of = Map<Int, Text>()
  loop {
    bird = @strongest_first()
        .first_where(other => put_out_of.has(other) or @best_hole(other) != @home(other))
      else return lines

    var line = "{lines.size + 1}. {@name(bird)}"
    if put_out_of.swap_remove(bird) is some(place) { line += ", put out of {place}," }
    if @home(bird) is some(at) {
      edit left = @holes[at]
      left.tenant = 0
      line += if left.brood(bird) == 0 {
        ", finding {left.name} too wide,"
      } else {
        " leaves {left.name} and"
      }
    }

    to = @best_hole(bird) else {
      lines.push("{line} has nowhere to go.")
      continue
    }

    line += " takes {@holes[to].name}"
    victim = replace(edit @holes[to].tenant, bird)
    if victim != 0 {
      line += " from {@name(victim)}"
      put_out_of[victim] = @holes[to].name
    }

    lines.push("{line}.")
  }
}

// Returns the lines that tell of an arrival.
pub fn Grove.arrive(edit self, bird: Int, owner: Str, drill_in: Text?) -> List<Text> {
  var lines = List<Text>()
  @birds[bird] = SeenBird { owner, last_summer: @spring + kind(bird).stays - 1 }
  if drill_in is some(tree) {
    name = "{tree}{@holes.count(hole => hole.name.starts_with(tree)) + 1}"
    @holes.push(SeenHole { name, width: 3, maker: bird })
    lines.push(
      "It drills {name}, a new hole in the {if tree == "oak" { "Old Oak" } else { tree }}."
    )
  }

  moves = @settle()
  lines.extend(moves)
  if @home(bird) is none {
    lines.push(
      if moves.is_empty() {
        "It finds no hole that it can win, and waits."
      } else {
        "That leaves no hole that {card_name(bird)} can win, so it waits."
      }
    )
  }

  lines
}

// Returns the bird's row in the flock.
pub fn Grove.offer(self, bird: Int) -> Text {
  row = "{card_name(bird)} {kind(bird).narrowest}-{kind(bird).widest} cm"
  var tried = copy self
  lines = tried.arrive(bird, "Red", if drills(bird) { "fir" } else { none })
  at = tried.home(bird) else {
    return if drills(bird) {
      "{row} loses its new hole, and waits"
    } else {
      "{row} waits for a hole"
    }
  }

  hole = tried.holes[at]
  if hole.maker == bird {
    return "{row} raises in its new hole: oak 5, ash 6, elm 4, fir 3"
  }

  outcome = "{row} raises {hole.brood(bird)} in {hole.name}"
  match lines.count(line => line.contains(" from ")) {
    0 => outcome
    1 => "{outcome}, 1 eviction"
    evictions => "{outcome}, {evictions} evictions"
  }
}

pub fn Grove.raised_by(self, owner: Str) -> Int {
  @holes.sum(hole => if @birds.get(hole.tenant)?.owner == owner {
    hole.brood(hole.tenant)
  } else {
    0
  })
}

// Returns the holes that the player may plate, in the board's order.
pub fn Grove.choices(self, owner: Str) -> List<Text> {
  @holes
    .filter(hole => not hole.is_plated and @birds.get(hole.tenant)?.owner == owner)
    .map(hole => hole.name)
    .sorted_by(name => trees.find(name[..3]) else 0)
}

pub fn Grove.plate(edit self, name: Str) {
  for edit hole in @holes {
    if hole.name == name { hole.is_plated = true }
  }
}

// Returns the lines that tell of widening and leaving. The birds haven't settled again yet.
pub fn Grove.pass_winter(edit self) -> List<Text> {
  var lines = List<Text>()
  for at, hole in copy @holes {
    if hole.tenant == 0 or kind(hole.tenant).widens == 0 { continue }
    if hole.is_plated {
      lines.push("A plate keeps {hole.name} at {hole.width} cm.")
      continue
    }

    width = hole.width + kind(hole.tenant).widens
    lines.push("{@name(hole.tenant)} has widened {hole.name} from {hole.width} to {width} cm.")
    @holes[at].width = width
  }

  for bird in @strongest_first() {
    if @birds[bird].last_summer != @spring { continue }
    var place = "the stand"
    if @home(bird) is some(at) {
      place = @holes[at].name
      @holes[at].tenant = 0
    }

    lines.push("{@name(bird)} leaves {place} for good.")
    _ = @birds.swap_remove(bird)
  }

  @spring += 1
  if lines.is_empty() { ["Nothing changes."] } else { lines }
}

fn Grove.until(self, bird: Int) -> Text {
  last_summer = @birds[bird].last_summer
  if last_summer < @springs { "summer {last_summer}" } else { "the end" }
}

// A game has at most 28 holes.
pub fn nth(number: Int) -> Text {
  match number {
    1 | 21 => "{number}st"
    2 | 22 => "{number}nd"
    3 | 23 => "{number}rd"
    else => "{number}th"
  }
}

fn Grove.row(self, age: Int) -> Text {
  hole = @holes[age]
  bird = hole.tenant
  drawn =
    "{hole.name} {nth(age + 1)} {"#".repeat(hole.width)}{if hole.is_plated { "|" } else { "" }}"
  if bird == 0 { return "{drawn} {hole.width} -" }
  tenant = "{@name(bird)} {hole.brood(bird)} {@until(bird)}"
  gain = if @spring < @springs and not hole.is_plated { kind(bird).widens } else { 0 }
  if gain == 0 { return "{drawn} {hole.width} {tenant}" }
  "{drawn}{"+".repeat(gain)} {hole.width} > {hole.width + gain} {tenant}"
}

// Returns a row for every hole, and then for every bird that's waiting.
pub fn Grove.board(self) -> List<Text> {
  ages = List.filled_by(@holes.size, age => age)
  var rows = ages.sorted_by(age => trees.find(@holes[age].name[..3]) else 0).map(age => @row(age))
  for bird in @strongest_first() {
    if @home(bird) is none { rows.push("- waiting {@name(bird)} 0 {@until(bird)}") }
  }

  rows
}

import random
import /test/walk
import ./samples { card, hole }

fn admitted(edit trees: Stand, strength: Int, owner: Seat, tree: birds.Tree? = none) -> List<Text> {
  moves = trees.admit(card(strength), owner, tree)
  arrival(trees, card(strength), moves)
}

test "a chain of evictions is told in order, to its end" {
  var trees = Stand.new([hole(:ash, 7), hole(:oak, 4), hole(:ash, 3)])
  expect admitted(edit trees, 40, 1) == ["  1. Blue's starling 40 takes ash1."]
  _ = admitted(edit trees, 20, 2)
  _ = admitted(edit trees, 5, 3)
  expect admitted(edit trees, 55, 0) == [
    "  1. Red's owl 55 takes ash1 from Blue's starling 40.",
    "  2. Blue's starling 40, put out of ash1, takes oak1 from Green's woodpecker 20.",
    "  3. Green's woodpecker 20, put out of oak1, takes ash2 from Gold's wren 5.",
    "  4. Gold's wren 5, put out of ash2, has nowhere to go.",
  ]
}

test "a woodpecker drills, and a bird with no hole waits" {
  var trees = Stand.new([hole(:oak, 2)])
  expect admitted(edit trees, 20, 0, :oak)
    == ["  It drills oak2, a new hole in the Old Oak.", "  1. Red's woodpecker 20 takes oak2."]
  expect admitted(edit trees, 55, 0) == ["  It finds no hole that it can win, and waits."]
}

test "a woodpecker's new hole may go to a stronger one that was waiting" {
  var trees = Stand.new([])
  _ = trees.admit(card(30), 1)
  expect admitted(edit trees, 20, 0, :fir) == [
    "  It drills fir1, a new hole in the fir.",
    "  1. Blue's woodpecker 30 takes fir1.",
    "  That leaves no hole that woodpecker 20 can win, so it waits.",
  ]
}

// Whether the line is about this bird, and says where it is now.
fn tells_home(line: Str, trees: Stand, resident: nesting.Resident) -> Bool {
  (subject, _) = line.cut_text(" from ")
  is_named = [" ", ","].any(end => subject.contains("{names.bird(resident.bird)}{end}"))
  id = resident.home
    else return line.starts_with("  It finds no hole")
      or (is_named and (line.ends_with(" waits.") or line.ends_with(" nowhere to go.")))

  is_named and subject.trim_suffix(".").ends_with(" takes {names.hole(trees, id)}")
}

test "the story of a pick says what became of the newcomer, and of every bird that it moved" (
  players: game.PlayerCount,
  seed: u64,
) {
  var current = Game.new(players, seed, 0), rng = random.stream(seed, 1)
  while walk.next_picker(edit current) is not none {
    before = copy current.stand.residents
    pick = walk.random_pick(current, edit rng)
    moves = current.draft(pick)
    lines = arrival(current.stand, card(pick.strength), moves)
    for resident in current.stand.residents.filter(now => not before.has(now)) {
      expect lines.any(line => tells_home(line, current.stand, resident))
    }
  }
}

test "a winter in which nothing happens says so" {
  before = Stand.new([hole(:ash, 5)])
  var after = copy before
  _ = after.pass_year()
  expect winter(before, after) == ["Winter 1.", "  Nothing changes."]
}

test "winter tells of a plate only where a tenant would have widened the hole" {
  var before = Stand.new([hole(:elm, 2), hole(:fir, 9), hole(:ash, 5)])
  _ = before.admit(card(9), 0)
  _ = before.admit(card(40), 1)
  for id in 0..3 { before.fit_plate(id) }
  var after = copy before
  _ = after.pass_year()
  expect winter(before, after) == ["Winter 1.", "  A plate keeps ash1 at 5 cm."]
}

test "a turn in autumn is told in one line" {
  trees = Stand.new([hole(:ash, 5), hole(:ash, 3)])
  expect autumn_turn(trees, 0, :plate(1)) == "  Red plates ash2."
  expect autumn_turn(trees, 3, :pass) == "  Gold passes."
}

test "a forecast gives the winter and the next spring's chain, with the plate or without" {
  var trees = Stand.new([hole(:ash, 7)])
  _ = trees.admit(card(40), 1)
  expect forecast(trees, 1, :pass) == [
    "",
    "Blue could pass. If no more plates are fitted:",
    "  Blue's starling 40 has widened ash1 from 7 to 9 cm.",
    "  1. Blue's starling 40, finding ash1 too wide, has nowhere to go.",
  ]
  expect forecast(trees, 1, :plate(0)) == [
    "",
    "Blue could plate ash1. If no more plates are fitted:",
    "  A plate keeps ash1 at 7 cm.",
    "  No bird moves.",
  ]
}

test "a forecast of a quiet winter says so" {
  var trees = Stand.new([hole(:oak, 8)])
  _ = trees.admit(card(55), 0)
  expect forecast(trees, 0, :plate(0))[2..] == ["  Nothing changes.", "  No bird moves."]
}

test "the turn of the year tells of widening, leaving and moving" {
  var trees = Stand.new([hole(:ash, 5), hole(:elm, 2), hole(:fir, 2)])
  _ = trees.admit(card(40), 0)
  _ = trees.admit(card(9), 1)
  _ = trees.pass_year()
  _ = trees.admit(card(8), 0)
  before = copy trees
  moves = trees.pass_year()
  expect winter(before, trees) == [
    "Winter 2.",
    "  Red's starling 40 has widened ash1 from 7 to 9 cm.",
    "  Blue's wren 9 leaves elm1 for good.",
  ]
  expect chain_lines(trees, moves) == [
    "  1. Red's starling 40, finding ash1 too wide, has nowhere to go.",
    "  2. Red's wren 8 leaves fir1 and takes elm1.",
  ]
}

test "a spring's heading gives the length of this game" {
  expect spring(Game.new(2, 1, 0, 4), [])[1] == "=== Spring 1 of 4 ==="
}

test "a tie is told as a shared win" {
  expect ending(Game.new(3, 1, 0))
    == ["", "Fledglings raised: Red 0, Blue 0, Green 0.", "Red, Blue and Green share the win!"]
}

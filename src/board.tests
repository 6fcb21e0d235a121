import random
import ./samples { Card, Site, card, distinct, hole, holes_at }

fn small_stand() -> Stand {
  var trees = Stand.new([hole(:fir, 2), hole(:ash, 7), hole(:oak, 4), hole(:ash, 3)])
  _ = trees.admit(card(40), 1)
  _ = trees.admit(card(20), 0)
  trees
}

test "the holes are listed by tree, with what they'll become, and then the birds that wait" {
  var trees = small_stand()
  _ = trees.admit(card(38), 2)
  _ = trees.admit(card(37), 2)
  expect holes(trees, 6) == [
    "  Hole  Made  Entrance   cm     Tenant               Raises  Until",
    "  oak1  3rd   ####++     4 > 6  Green's starling 38  4       summer 3",
    "  ash1  2nd   #######++  7 > 9  Blue's starling 40   5       summer 3",
    "  ash2  4th   ###+       3 > 4  Red's woodpecker 20  2       summer 3",
    "  fir1  1st   ##         2      -",
    "  -           waiting           Green's starling 37  0       summer 3",
  ]
}

test "the board shows which of two trees' holes a woodpecker will take" {
  var ash_first = Stand.new([hole(:ash, 3), hole(:elm, 6)])
  var elm_first = Stand.new([hole(:elm, 6), hole(:ash, 3)])
  expect holes(ash_first, 6) != holes(elm_first, 6)

  // It raises as many in either, so it takes the older.
  expect ash_first.admit(card(20), 0).map(move => move.to) == [0]
  expect elm_first.admit(card(20), 0).map(move => move.to) == [0]
}

// Birds and computer players go by all that's in the list of holes, so a person has to see it too.
test "two sets of starting holes look the same only if they are" (sites: List<Site>, seed: u64) {
  var shuffled = copy sites, rng = random.new(seed)
  rng.shuffle(edit shuffled)
  one = Stand.new(holes_at(sites))
  other = Stand.new(holes_at(shuffled))
  expect (holes(one, 6) == holes(other, 6)) == (one == other)
}

test "no widening is promised in the last spring" {
  springs = each(3..11)
  var trees = Stand.new([hole(:ash, 4)])
  for _ in 1..springs { _ = trees.pass_year() }
  _ = trees.admit(card(40), 0)
  expect holes(trees, springs)[1]
    == "  ash1  1st   ####      4   Red's starling 40  5       the end"
}

test "a bird is there until the end only if it stays through this game's last summer" {
  var trees = Stand.new([hole(:ash, 4)])
  for _ in 1..6 { _ = trees.pass_year() }
  _ = trees.admit(card(40), 0)
  _ = trees.admit(card(5), 1)
  (springs, starling, wren) =
    each((7, "the end", "the end"), (8, "the end", "summer 7"), (9, "summer 8", "summer 7"))
  expect holes(trees, springs)[1..] == [
    "  ash1  1st   ####++    4 > 6  Red's starling 40  5       {starling}",
    "  -           waiting          Blue's wren 5      0       {wren}",
  ]
}

test "a plated hole's bar ends in |, and shows no growth" {
  var trees = small_stand()
  trees.fit_plate(0)
  trees.fit_plate(1)
  expect entrance(trees, 0, 6) == ["##|", "2"] and entrance(trees, 1, 6) == ["#######|", "7"]
  expect entrance(trees, 2, 6) == ["####+", "4 > 5"]
}

test "the spring board gives the plates under the scores, if there are any" {
  expect for_spring(Game.new(2, 5, 3), 0)[2..4] == ["Plates left: Red 3, Blue 3", ""]
  expect for_spring(Game.new(2, 5, 0), 0)[2] == ""
}

test "the autumn board lists a player's holes by tree, and not by age" {
  var current = Game.new(2, 5, 2)
  _ = current.draft(game.Pick { strength: 46 })
  _ = current.draft(game.Pick { strength: 37 })
  _ = current.draft(game.Pick { strength: 24, tree: :ash })
  expect for_autumn(current, 0)
    == ["", "Plates left: Red 2, Blue 2", ""]
      + holes(current.stand, 6)
      + ["", "Red may plate ash2 or elm1."]
  expect for_autumn(current, 1).last() == "Blue may plate oak1."
}

test "each bird in the flock is shown with what it would do" {
  expect flock(small_stand(), [card(55), card(30), card(1)], 0) == [
    "  Flock          Needs    If you draft it now",
    "  owl 55         7-12 cm  raises 1 in ash1, 2 evictions",
    "  woodpecker 30  3-6 cm   raises in its new hole: oak 5, ash 6, elm 4, fir 3",
    "  wren 1         2-4 cm   raises 6 in ash2",
  ]
}

test "a bird that would get no hole is shown as waiting" {
  var trees = Stand.new([])
  _ = trees.admit(card(30), 1)
  expect prospect(trees, card(55), 0) == "waits for a hole"
  expect prospect(trees, card(20), 0) == "loses its new hole, and waits"
}

test "whether a woodpecker keeps its new hole doesn't depend on the tree" (
  sites: List<Site>,
  cards: List<Card>,
  tree: Tree,
) {
  var trees = Stand.new(holes_at(sites))
  for bird in distinct(cards) {
    if bird.drills() {
      var in_oak = copy trees
      expect in_oak.admit(bird, 0, :oak) == trees.admit(bird, 0, tree)
    } else {
      _ = trees.admit(bird, 0)
    }
  }
}

import /test/walk
import ./samples { card, hole }

fn Game.draft_strongest(edit self) {
  while @phase() is :draft(_) { _ = @draft(legal_picks(@flock)[0]) }
}

fn Game.draft_weakest(edit self) {
  while @phase() is :draft(_) { _ = @draft(legal_picks(@flock).reversed()[0]) }
}

test "a pick names a bird in the flock, and a tree only for a woodpecker" {
  flock = [card(40), card(20)]
  expect Pick { strength: 40 }.bird_in(flock) == card(40)
  expect Pick { strength: 20, tree: :elm }.bird_in(flock) == card(20)
  expect Pick { strength: 41 }.bird_in(flock) fails :not_in_flock(41)
  expect Pick { strength: 20 }.bird_in(flock) fails :needs_tree(_)
  expect Pick { strength: 40, tree: :elm }.bird_in(flock) fails :cannot_drill(_)
  expect legal_picks(flock).size == 5
}

test "a game starts with a hole in every tree, and one for an owl in the Old Oak" (
  players: PlayerCount,
  seed: u64,
) {
  holes = Game.new(players, seed, 2).stand.holes
  expect holes.size == 2 * players + 2 and holes[0] == Hole { tree: :oak, width: 8 }
  expect Tree.all.all(tree => holes.any(hole => hole.tree == tree))
}

test "whoever trails picks first and last" {
  var rng = random.new(1)
  expect order_of_picks([9, 20, 4], edit rng) == [2, 0, 1, 1, 0, 2]
}

test "a tie for the first pick may go either way" {
  var rng = random.new(1), orders = Set<List<Seat>>()
  for _ in 0..20 { orders.add(order_of_picks([4, 9, 4], edit rng)) }
  expect orders.keys().sorted() == [[0, 2, 1, 1, 2, 0], [2, 0, 1, 1, 0, 2]]
}

test "a tie for the lead is shared" {
  var game = Game.new(3, 1, 2)
  game.scores = [7, 3, 7]
  expect game.leaders() == [0, 2]
}

test "autumn goes from the leader down, with ties in seat order, and skips who can't plate" {
  var trees = Stand.new(List.filled(4, hole(:elm, 3)))
  for seat in 0..4 { _ = trees.admit(card(9 - seat), seat) }
  expect order_of_fitters(trees, [4, 9, 4, 9], [1, 1, 1, 1]) == [1, 3, 0, 2]
  expect order_of_fitters(trees, [4, 9, 4, 9], [1, 0, 5, 1]) == [3, 0, 2]

  // Seat 3's only bird is put out, and seat 2's is moved to a hole that has a plate.
  trees.fit_plate(3)
  _ = trees.admit(card(10), 0)
  expect order_of_fitters(trees, [4, 9, 4, 9], [1, 1, 1, 1]) == [1, 0]
}

test "a plate is spent on one hole, a pass spends nothing, and either ends the turn" {
  var game = Game.new(2, 5, 2)
  game.draft_strongest()
  game.end_spring()
  [first, second] = copy game.fitters else panic("both players have a nest")
  id = game.stand.holes_to_plate(first)[0]
  game.fit(:plate(id))
  expect game.phase() == :autumn(second)
  game.fit(:pass)
  expect game.phase() == :winter and game.plates[first] == 1 and game.plates[second] == 2
  expect game.stand.holes[id].has_plate and game.stand.holes.count(one => one.has_plate) == 1
}

test "the deck lasts ten springs for two players, seven for three and six for four" {
  (players, longest) = each((2, 10), (3, 7), (4, 6))
  for springs in 3..=10 { expect deck_lasts(players, springs) == (springs <= longest) }
}

test "a seed deals the same holes and flocks at any length, whatever is drafted or plated" (
  seed: u64,
) {
  (players, longer) = each((2, 6), (2, 10), (3, 7), (4, 6))
  for springs in 3..=longer {
    var one = Game.new(players, seed, 0, springs), other = Game.new(players, seed, 5, longer)
    expect one.stand == other.stand
    for _ in 0..springs {
      expect one.flock == other.flock
      one.draft_strongest()
      other.draft_weakest()
      _ = walk.next_picker(edit one)
      _ = walk.next_picker(edit other)
    }
  }
}

test "any game lasts as long as was asked, with two birds each a spring and no card dealt twice" (
  players: PlayerCount,
  seed: u64,
  plates: PlateCount,
) {
  springs = each(3..11)
  if not deck_lasts(players, springs) { return }
  var game = Game.new(players, seed, plates, springs)
  var rng = random.stream(seed, 1), dealt = List<Bird>()
  var drafted = List.filled(players, 0), raised = List.filled(players, 0)
  for _ in 0..springs {
    expect game.flock.size == 2 * players + 2
    dealt.extend(game.flock)
    while game.phase() is :draft(seat) {
      pick = walk.random_pick(game, edit rng)
      _ = game.draft(pick)
      expect game.stand.residents.any(
        new => new.bird.strength == pick.strength and new.owner == seat
      )
      drafted[seat] += 1
    }

    for id, hole in game.stand.holes {
      if game.stand.tenant(id) is some(tenant) { raised[tenant.owner] += hole.brood(tenant.bird) }
    }

    _ = walk.next_picker(edit game)
    expect game.stand.holes.count(one => one.has_plate) + game.plates.sum() == players * plates
  }

  expect game.phase() == :over and Set.of(dealt).size == dealt.size
  for seat in 0..players {
    expect drafted[seat] == 2 * springs and game.scores[seat] == raised[seat]
  }
}

import ./samples { card }

fn Game.draft_strongest(edit self) {
  while @phase() is :draft(_) { _ = @draft(legal_picks(@flock)[0]) }
}

test "a pick names a bird in the flock, and a tree only for a woodpecker" {
  flock = [card(40), card(20)]
  expect Pick { strength: 40 }.bird_in(flock) == card(40)
  expect Pick { strength: 20, tree: :elm }.bird_in(flock) == card(20)
  expect Pick { strength: 41 }.bird_in(flock) fails :not_in_flock(41)
  expect Pick { strength: 20 }.bird_in(flock) fails :needs_tree(_)
  expect Pick { strength: 40, tree: :elm }.bird_in(flock) fails :cannot_drill(_)
  expect legal_picks(flock).size == 5
}

test "a game starts with a hole in every tree, and one for an owl in the Old Oak" (
  players: PlayerCount,
  seed: u64,
) {
  holes = Game.new(players, seed).stand.holes
  expect holes.size == 2 * players + 2 and holes[0] == Hole { tree: :oak, width: 8 }
  expect Tree.all.all(tree => holes.any(hole => hole.tree == tree))
}

test "whoever trails picks first and last" {
  var rng = random.new(1)
  expect order_of_picks([9, 20, 4], edit rng) == [2, 0, 1, 1, 0, 2]
}

test "a tie for the first pick may go either way" {
  var rng = random.new(1), orders = Set<List<Seat>>()
  for _ in 0..20 { orders.add(order_of_picks([4, 9, 4], edit rng)) }
  expect orders.keys().sorted() == [[0, 2, 1, 1, 2, 0], [2, 0, 1, 1, 0, 2]]
}

test "a tie for the lead is shared" {
  var game = Game.new(3, 1)
  game.scores = [7, 3, 7]
  expect game.leaders() == [0, 2]
}

test "the seed decides the flocks, whatever is drafted" (seed: u64) {
  var one = Game.new(2, seed), other = Game.new(2, seed)
  one.draft_strongest()
  while other.phase() is :draft(_) { _ = other.draft(legal_picks(other.flock).reversed()[0]) }
  _ = one.end_spring()
  _ = other.end_spring()
  expect one.flock == other.flock
}

test "any game lasts six springs, with twelve birds each and no card dealt twice" (
  players: PlayerCount,
  seed: u64,
) {
  var game = Game.new(players, seed), rng = random.stream(seed, 1), dealt = List<Bird>()
  var drafted = List.filled(players, 0), raised = List.filled(players, 0)
  for _ in 0..6 {
    expect game.flock.size == 2 * players + 2
    dealt.extend(game.flock)
    while game.phase() is :draft(seat) {
      picks = legal_picks(game.flock)
      pick = picks[rng.below(picks.size)]
      _ = game.draft(pick)
      expect game.stand.residents.any(
        new => new.bird.strength == pick.strength and new.owner == seat
      )
      drafted[seat] += 1
    }

    for id, hole in game.stand.holes {
      if game.stand.tenant(id) is some(tenant) { raised[tenant.owner] += hole.brood(tenant.bird) }
    }

    _ = game.end_spring()
  }

  expect game.phase() == :over and Set.of(dealt).size == dealt.size
  for seat in 0..players {
    expect drafted[seat] == 12 and game.scores[seat] == raised[seat]
  }
}

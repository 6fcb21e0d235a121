import ./model { Step }
import ./samples { Card, Site, card, distinct, hole, holes_at, resident }

fn steps(moves: [Move]) -> List<Step> {
  moves.map(move => Step { bird: move.mover.bird, to: move.to, evicted: move.evicted?.bird })
}

test "one owl moves a starling, a woodpecker and a wren" {
  var residents: List<Resident> = [resident(55), resident(40, 0), resident(20, 1), resident(5, 2)]
  expect steps(resettle([hole(:ash, 7), hole(:oak, 5), hole(:fir, 3)], edit residents)) == [
    Step { bird: card(55), to: 0, evicted: card(40) },
    Step { bird: card(40), to: 1, evicted: card(20) },
    Step { bird: card(20), to: 2, evicted: card(5) },
    Step { bird: card(5), to: none, evicted: none },
  ]
}

test "a bird that moves up leaves its hole to the next, and nobody is evicted" {
  var residents: List<Resident> = [resident(2, 0), resident(1)]
  expect steps(resettle([hole(:ash, 3), hole(:elm, 3)], edit residents))
    == [Step { bird: card(2), to: 1, evicted: none }, Step { bird: card(1), to: 0, evicted: none }]
}

test "each arrival's moves are the model's chain of evictions" (
  sites: List<Site>,
  cards: List<Card>,
) {
  holes = holes_at(sites)
  var residents = List<Resident>(), tenants = model.tenants_after(holes, [])
  for bird in distinct(cards) {
    residents.push(resident(bird.strength))
    residents.sort_by(each_one => -each_one.bird.strength)
    expected = model.arrive(holes, edit tenants, bird)
    moves = resettle(holes, edit residents)

    // A newcomer that finds no hole hasn't moved.
    if expected[0].to is none { expect moves.is_empty() } else { expect steps(moves) == expected }
  }
}

import ./model
import ./samples { Card, Site, card, distinct, hole, holes_at, resident }

fn homes(holes: [Hole], strengths: [Int]) -> List<HoleId?> {
  settle(holes, strengths.map(strength => resident(strength))).map(each_one => each_one.home)
}

fn ranked(arrivals: [Bird]) -> List<Resident> {
  arrivals.sorted_by(bird => -bird.strength).map(bird => resident(bird.strength))
}

test "a starling fits from 4 to 8 cm, and no further" {
  expect [3, 4, 8, 9].map(width => hole(:oak, width).fits(card(40))) == [false, true, true, false]
}

test "the strongest bird gets the best tree, and the weakest may get nothing" {
  expect homes([hole(:ash, 3), hole(:elm, 3)], [3, 2, 1]) == [1, 0, none]
}

test "of two holes that are as good, a bird takes the older" {
  expect homes([hole(:fir, 4), hole(:fir, 2)], [1]) == [0]
}

test "a woodpecker prefers the hole that it drilled" {
  holes = [hole(:oak, 3), Hole { tree: :elm, width: 3, maker: card(20) }]
  expect homes(holes, [20]) == [1]
  expect homes(holes, [21]) == [0]
}

test "there may be no holes, or no birds" {
  expect homes([], [1]) == [none]
  expect homes([hole(:oak, 3)], []).is_empty()
}

test "birds end up where the model's evictions leave them, in any order of arrival" (
  sites: List<Site>,
  cards: List<Card>,
) {
  holes = holes_at(sites)
  settled = settle(holes, ranked(distinct(cards)))
  for id, tenant in model.tenants_after(holes, distinct(cards)) {
    expect settled.first_where(each_one => each_one.home == id)?.bird == tenant
  }
}

import ./model
import ./samples { Card, Site, card, hole, holes_at }

fn Stand.home_of(self, strength: Int) -> HoleId? {
  (try @residents.first_where(resident => resident.bird.strength == strength)).home
}

test "a hole passes from its woodpecker to a starling, and then to an owl" {
  var stand = Stand.new([])
  _ = stand.admit(card(20), 0, :oak)
  _ = stand.admit(card(40), 1)
  expect stand.home_of(20) == 0 and stand.fledglings(0) == 5 and stand.fledglings(1) == 0

  expect stand.pass_year().map(move => move.mover.bird) == [card(40), card(20)]
  _ = stand.admit(card(55), 2)
  expect stand.holes[0].width == 4 and stand.home_of(40) == 0 and stand.home_of(20) is none

  expect stand.pass_year().is_empty()
  expect stand.holes[0].width == 6 and stand.home_of(55) is none

  _ = stand.pass_year()
  expect stand.holes[0].width == 8 and stand.home_of(55) == 0
  expect stand.residents.size == 1 and stand.fledglings(2) == 4
}

test "a bird that widens its hole beyond its own range has to leave it" {
  var stand = Stand.new([hole(:ash, 7)])
  _ = stand.admit(card(40), 0)
  expect stand.pass_year().map(move => move.to) == [none]
  expect stand.holes[0].width == 9
}

test "a wren stays for two springs, and leaves its hole as it found it" {
  var stand = Stand.new([hole(:fir, 3), hole(:oak, 9)])
  _ = stand.admit(card(1), 0)
  _ = stand.pass_year()
  expect stand.fledglings(0) == 4
  _ = stand.pass_year()
  expect stand.residents.is_empty() and stand.holes == [hole(:fir, 3), hole(:oak, 9)]
}

test "a tenant widens its hole in its last winter too, and a waiting bird widens nothing" {
  var stand = Stand.new([hole(:ash, 4), hole(:fir, 2)])
  _ = stand.admit(card(20), 0)
  _ = stand.admit(card(19), 0)
  for _ in 0..3 { _ = stand.pass_year() }
  expect stand.residents.is_empty() and stand.holes == [hole(:ash, 7), hole(:fir, 2)]
}

test "a plate keeps a starling out of a woodpecker's hole, and other holes widen" {
  var stand = Stand.new([hole(:fir, 7)])
  _ = stand.admit(card(20), 0, :ash)
  _ = stand.admit(card(40), 1)
  stand.fit_plate(1)
  _ = stand.pass_year()
  expect stand.holes.map(each_hole => each_hole.width) == [9, 3]
  expect stand.home_of(20) == 1 and stand.home_of(40) is none
}

test "a plate outlasts its first tenant, and stops no eviction" {
  var stand = Stand.new([hole(:ash, 4)])
  _ = stand.admit(card(20), 0)
  stand.fit_plate(0)
  expect stand.admit(card(40), 1).map(move => move.to) == [0, none]
  for _ in 0..4 { _ = stand.pass_year() }
  expect stand.holes == [Hole { tree: :ash, width: 4, has_plate: true }]
}

type Happening = arrival(Card, Tree) | plate(Size) | year

test "the tenants are the model's, and replaying the moves leads to them" (
  sites: List<Site>,
  happenings: List<Happening>,
) {
  var stand = Stand.new(holes_at(sites)), homes = Map<Int, HoleId?>()
  for happening in happenings {
    var moves = List<Move>()
    match happening {
      :arrival(strength, tree) => {
        if homes.has(strength) { continue }
        homes[strength] = none
        moves = stand.admit(card(strength), 0, if card(strength).drills() { tree } else { none })
      }
      :plate(id) => if id < stand.holes.size { stand.fit_plate(id) }
      :year => moves = stand.pass_year()
    }

    for move in moves {
      expect homes[move.mover.bird.strength] == move.mover.home
      homes[move.mover.bird.strength] = move.to
    }

    expect stand.residents.all(resident => homes[resident.bird.strength] == resident.home)
    weakest_first = stand.residents.map(resident => resident.bird).reversed()
    for id, tenant in model.tenants_after(stand.holes, weakest_first) {
      expect stand.tenant(id)?.bird == tenant
    }
  }
}

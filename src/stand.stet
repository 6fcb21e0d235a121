// The stand of trees, with its holes and its birds, from one spring to the next.
import ./birds { Bird, Tree }
import ./chain { Move }
import ./nesting { Hole, HoleId, Resident, Seat }

// No player can raise more than this in one summer.
pub const most_fledglings = birds.deck_size * birds.largest_brood

pub type Stand {
  pub readonly spring: Size = 1,
  pub readonly holes: List<Hole>,
  pub readonly residents: List<Resident> = [],
}
  claim nesting.is_strongest_first(@residents)
  claim nesting.is_well_housed(@holes, @residents)
  claim nesting.is_settled(@holes, @residents)
  claim every method { only_widened((old self).holes, @holes) }
  claim every method { plates_hold((old self).holes, @holes) }

// Every hole is still there, in the same tree, and at least as wide as it was.
pub spec fn only_widened(before: [Hole], after: [Hole]) -> Bool {
  after.size >= before.size and every id in 0..before.size {
    after[id].width >= before[id].width and after[id].tree == before[id].tree
  }
}

// Every plated hole still has its plate, and the width that it had.
pub spec fn plates_hold(before: [Hole], after: [Hole]) -> Bool {
  after.size >= before.size and every id in 0..before.size {
    if before[id].has_plate { after[id].has_plate and after[id].width == before[id].width }
  }
}

pub fn Stand.new(take holes: List<Hole>) -> Stand { Stand { holes } }

pub fn Stand.tenant(self, id: HoleId) -> Resident? {
  @residents.first_where(resident => resident.home == id)
}

// Returns what the bird will raise this summer, if it isn't moved first.
pub fn Stand.brood(self, resident: Resident) -> Size {
  proved require @residents.has(resident)

  if resident.home is some(id) { @holes[id].brood(resident.bird) } else { 0 }
}

pub fn Stand.fledglings(self, owner: Seat) -> Size {
  claim result == raised_by(self, owner) and result <= most_fledglings

  // No two birds are equally strong, so there are no more birds than strengths.
  proof pigeonhole_in_range(@residents, resident => resident.bird.strength, 1, birds.deck_size + 1)
  @residents.sum(resident => if resident.owner == owner { @brood(resident) } else { 0 })
}

// Returns how wide the hole will be next spring, if its tenant isn't moved first.
pub fn Stand.next_width(self, id: HoleId) -> Size {
  require id < @holes.size

  if @holes[id].has_plate { return @holes[id].width }
  @holes[id].width + (@tenant(id)?.bird.species.widens else 0)
}

// Returns the holes that have no plate and where this player's birds nest, from the oldest.
pub fn Stand.holes_to_plate(self, owner: Seat) -> List<HoleId> {
  claim every id in result { may_plate(self, owner, id) }
  claim every id in 0..@holes.size {
    if may_plate(self, owner, id) { result.has(id) }
  }

  var ids = List<HoleId>()
  for id, hole in @holes {
    if not hole.has_plate and @tenant(id)?.owner == owner { ids.push(id) }
  }

  ids
}

// From now on, the hole keeps its width.
pub fn Stand.fit_plate(edit self, id: HoleId) {
  require id < @holes.size
  claim is_plating(old self, self, id)

  @holes[id].has_plate = true
}

// A bird arrives, drills a hole if it's given a tree, and everyone settles.
pub fn Stand.admit(edit self, bird: Bird, owner: Seat, drill_in: Tree? = none) -> List<Move> {
  proved require is_new_to(self, bird)
  claim terminates
  claim is_arrival(old self, self, bird, owner, drill_in, result)

  rank = @residents.find_where(other => other.bird.strength < bird.strength) else @residents.size
  last_spring = @spring + bird.species.springs - 1
  @residents.insert(rank, Resident { bird, owner, last_spring })
  if drill_in is some(tree) {
    @holes.push(Hole { tree, width: birds.drilled_width, maker: bird })
  }

  chain.resettle(@holes, edit @residents)
}

// Tenants widen the holes that have no plate, birds whose time is up leave, and the rest settle
// again.
pub fn Stand.pass_year(edit self) -> List<Move> {
  proved require @spring < Size.largest()
  claim terminates
  claim is_winter(old self, self, result)

  widths = List.filled_by(@holes.size, id => @next_width(id))
  for id, edit hole in @holes { hole.width = widths[id] }
  @residents.retain(resident => resident.last_spring > @spring)
  @spring += 1
  chain.resettle(@holes, edit @residents)
}

// The rest of this file states the rules for the claims, apart from the code that follows them.

pub spec fn raised_by(trees: Stand, seat: Int) -> Int {
  trees.residents.sum(resident => {
    if resident.owner == seat and resident.home is some(id) and id < trees.holes.size {
      trees.holes[id].brood(resident.bird)
    } else {
      0
    }
  })
}

pub spec fn is_new_to(trees: Stand, bird: Bird) -> Bool {
  every resident in trees.residents { resident.bird.strength != bird.strength }
}

// This bird and no other has joined, it has drilled if it was given a tree, and `moves` tells all
// that came of it.
pub spec fn is_arrival(
  before: Stand,
  after: Stand,
  bird: Bird,
  owner: Seat,
  drill_in: Tree?,
  moves: [Move],
) -> Bool {
  last_spring = before.spring + bird.species.springs - 1
  after.spring == before.spring
    and after.holes == before.holes + new_holes(bird, drill_in)
    and any rank in 0..=before.residents.size {
      newcomer = Resident { bird, owner, last_spring, home: none }
      joined = before.residents[..rank] + [newcomer] + before.residents[rank..]
      is_told_in_full(joined, after.residents, moves)
    }
}

pub spec fn may_plate(trees: Stand, owner: Int, id: Int) -> Bool {
  0 <= id < trees.holes.size
    and not trees.holes[id].has_plate
    and any resident in trees.residents { resident.home == id and resident.owner == owner }
}

// This hole has a plate now, and nothing else has changed.
pub spec fn is_plating(before: Stand, after: Stand, plated: Int) -> Bool {
  after.spring == before.spring
    and after.residents == before.residents
    and after.holes.size == before.holes.size
    and every id, hole in before.holes {
      after.holes[id] == Hole { ..hole, has_plate: hole.has_plate or id == plated }
    }
}

// The holes have been widened, just the birds whose time was up have left, and `moves` tells all
// that came of it.
pub spec fn is_winter(before: Stand, after: Stand, moves: [Move]) -> Bool {
  staying = before.residents.filter(resident => resident.last_spring > before.spring)
  after.spring == before.spring + 1
    and widened_by_tenants(before.holes, before.residents, after.holes)
    and is_told_in_full(staying, after.residents, moves)
}

spec fn is_told_in_full(before: [Resident], after: [Resident], moves: [Move]) -> Bool {
  nesting.are_same_birds(before, after)
    and chain.is_full_account(before, after, moves)
    and chain.is_in_order(moves)
    and chain.follows_every_victim(moves)
}

spec fn new_holes(bird: Bird, drill_in: Tree?) -> [Hole] {
  tree = drill_in else return []
  [Hole { tree, width: 3, maker: bird, has_plate: false }]
}

// Each hole gains just what its tenant adds, and one that's empty or plated stays as it was.
spec fn widened_by_tenants(before: [Hole], residents: [Resident], after: [Hole]) -> Bool {
  after.size == before.size and every id, hole in before {
    after[id].tree == hole.tree
      and after[id].maker == hole.maker
      and after[id].has_plate == hole.has_plate
      and (after[id].width == hole.width or any tenant in residents { tenant.home == id })
      and every tenant in residents {
        if tenant.home == id {
          after[id].width
            == hole.width + if hole.has_plate { 0 } else { tenant.bird.species.widens }
        }
      }
  }
}

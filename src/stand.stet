// The stand of trees, with its holes and its birds, from one spring to the next.
import ./birds { Bird, Tree }
import ./chain { Move }
import ./nesting { Hole, HoleId, Resident, Seat }

pub type Stand {
  pub readonly spring: Size = 1,
  pub readonly holes: List<Hole>,
  pub readonly residents: List<Resident> = [],
}
  claim nesting.is_strongest_first(@residents)
  claim nesting.is_well_housed(@holes, @residents)
  claim nesting.is_settled(@holes, @residents)
  claim every method { only_widened((old self).holes, @holes) }

// Every hole is still there, in the same tree, and at least as wide as it was.
pub spec fn only_widened(before: [Hole], after: [Hole]) -> Bool {
  after.size >= before.size and every id in 0..before.size {
    after[id].width >= before[id].width and after[id].tree == before[id].tree
  }
}

pub fn Stand.new(take holes: List<Hole>) -> Stand { Stand { holes } }

pub fn Stand.tenant(self, id: HoleId) -> Resident? {
  @residents.first_where(resident => resident.home == id)
}

// Returns what the bird will raise this summer, if it isn't moved first.
pub fn Stand.brood(self, resident: Resident) -> Size {
  if resident.home is some(id) { @holes[id].brood(resident.bird) } else { 0 }
}

pub fn Stand.fledglings(self, owner: Seat) -> Size {
  @residents.sum(resident => if resident.owner == owner { @brood(resident) } else { 0 })
}

// Returns how wide the hole will be next spring, if its tenant isn't moved first.
pub fn Stand.next_width(self, id: HoleId) -> Size {
  require id < @holes.size

  @holes[id].width + (@tenant(id)?.bird.species.widens else 0)
}

// A bird arrives, drills a hole if it's given a tree, and everyone settles.
pub fn Stand.admit(edit self, bird: Bird, owner: Seat, drill_in: Tree? = none) -> List<Move> {
  require every resident in @residents { resident.bird.strength != bird.strength }
  claim terminates
  claim @spring == old @spring
  claim @holes == old @holes + new_holes(bird, drill_in)
  claim chain.is_in_order(result) and chain.follows_every_victim(result)
  claim any rank in 0..=(old @residents).size {
    before = (old @residents)[..rank] + [@newcomer(bird, owner)] + (old @residents)[rank..]
    nesting.are_same_birds(before, @residents) and chain.is_full_account(before, @residents, result)
  }

  rank = @residents.find_where(other => other.bird.strength < bird.strength) else @residents.size
  @residents.insert(rank, @newcomer(bird, owner))
  if drill_in is some(tree) {
    @holes.push(Hole { tree, width: birds.drilled_width, maker: bird })
  }

  chain.resettle(@holes, edit @residents)
}

fn Stand.newcomer(self, bird: Bird, owner: Seat) -> Resident {
  Resident { bird, owner, last_spring: @spring + bird.species.springs - 1 }
}

// Tenants widen their holes, birds whose time is up leave, and the rest settle again.
pub fn Stand.pass_year(edit self) -> List<Move> {
  claim terminates
  claim @spring == old @spring + 1
  claim widened_by_tenants(old @holes, old @residents, @holes)
  claim chain.is_in_order(result) and chain.follows_every_victim(result)

  spec staying = (old @residents).filter(resident => resident.last_spring > old @spring)
  claim nesting.are_same_birds(staying, @residents)
  claim chain.is_full_account(staying, @residents, result)

  widths = List.filled_by(@holes.size, id => @next_width(id))
  for id, edit hole in @holes { hole.width = widths[id] }
  @residents.retain(resident => resident.last_spring > @spring)
  @spring += 1
  chain.resettle(@holes, edit @residents)
}

// The rest of this file states the rules for the claims, apart from the code that follows them.

spec fn new_holes(bird: Bird, drill_in: Tree?) -> [Hole] {
  tree = drill_in else return []
  [Hole { tree, width: 3, maker: bird }]
}

// Each hole gains just what its tenant adds, and an empty one stays as it was.
spec fn widened_by_tenants(before: [Hole], residents: [Resident], after: [Hole]) -> Bool {
  after.size == before.size and every id, hole in before {
    after[id].tree == hole.tree
      and after[id].maker == hole.maker
      and (after[id].width == hole.width or any tenant in residents { tenant.home == id })
      and every tenant in residents {
        if tenant.home == id { after[id].width == hole.width + tenant.bird.species.widens }
      }
  }
}

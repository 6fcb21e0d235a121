// How birds choose among holes.
import ./birds { Bird, Brood, Tree }

// `maker` is the woodpecker that drilled it, unless it's older than the game.
pub data Hole { tree: Tree, width: Size, maker: Bird? = none, has_plate: Bool = false }

// A hole's position in the list of holes, which runs from the oldest to the newest.
pub type HoleId = Size

// A player's position at the table.
pub type Seat = Size

// A bird that lives in the stand. It's waiting for a hole if it has no home.
pub data Resident { bird: Bird, owner: Seat, last_spring: Int, home: HoleId? = none }

pub fn Hole.fits(self, bird: Bird) -> Bool {
  bird.species.narrowest <= @width <= bird.species.widest
}

pub fn Hole.brood(self, bird: Bird) -> Brood {
  if @maker == bird { @tree.own_hole_brood } else { birds.brood(bird.species, @tree) }
}

// Returns the best hole that fits the bird and that no stronger bird holds.
fn first_choice(holes: [Hole], stronger: [Resident], bird: Bird) -> HoleId? {
  claim terminates
  claim if result is some(id) { id < holes.size and suits(holes[id], bird) }
  claim if result is some(id) {
    every other in stronger { other.home != id }
  }

  claim every id in 0..holes.size {
    if suits(holes[id], bird) and prefers(holes, bird, id, result) {
      any other in stronger { other.home == id }
    }
  }

  var best: HoleId? = none
  for id, hole in holes {
    invariant if best is some(at) { at < id and suits(holes[at], bird) }

    invariant every seen in 0..id {
      if suits(holes[seen], bird) and prefers(holes, bird, seen, best) {
        any other in stronger { other.home == seen }
      }
    }

    if not hole.fits(bird) { continue }
    if best is some(at) and hole.brood(bird) <= holes[at].brood(bird) { continue }
    if not stronger.any(other => other.home == id) { best = id }
  }

  best
}

// Returns the same birds in the homes where they come to rest.
//
// Only a weaker bird is ever evicted, so one pass from the strongest down follows every chain to
// its end. No bird has to choose twice.
pub fn settle(holes: [Hole], residents: [Resident]) -> List<Resident> {
  proved require is_strongest_first(residents)
  claim terminates
  claim are_same_birds(residents, result)
  claim is_well_housed(holes, result)
  claim is_settled(holes, result)

  var settled = List<Resident>()
  for resident in residents {
    // Those placed so far are the stronger birds, and no later choice can unsettle them.
    invariant is_settled(holes, settled)

    settled.push(Resident { ..resident, home: first_choice(holes, settled, resident.bird) })
  }

  settled
}

// The rest of this file states the rules for the claims, apart from the code that follows them.

spec fn suits(hole: Hole, bird: Bird) -> Bool {
  hole.width >= bird.species.narrowest and hole.width <= bird.species.widest
}

// Any hole is better than none. Of two, the larger brood wins, and then the older hole.
spec fn prefers(holes: [Hole], bird: Bird, id: Int, home: HoleId?) -> Bool {
  at = home else return true
  if at >= holes.size { return true }
  there = holes[id].brood(bird)
  here = holes[at].brood(bird)
  there > here or (there == here and id < at)
}

pub spec fn is_strongest_first(residents: [Resident]) -> Bool {
  every j in 0..residents.size {
    every i in 0..j { residents[i].bird.strength > residents[j].bird.strength }
  }
}

pub spec fn are_same_birds(before: [Resident], after: [Resident]) -> Bool {
  after.size == before.size and every i in 0..before.size {
    after[i].bird == before[i].bird
      and after[i].owner == before[i].owner
      and after[i].last_spring == before[i].last_spring
  }
}

// Every tenant fits its hole, and has it to itself.
pub spec fn is_well_housed(holes: [Hole], residents: [Resident]) -> Bool {
  every j in 0..residents.size {
    if residents[j].home is some(id) {
      id < holes.size
        and suits(holes[id], residents[j].bird)
        and every i in 0..j { residents[i].home != id }
    }
  }
}

// Every suitable hole that a bird would rather have is held by a stronger bird.
pub spec fn is_settled(holes: [Hole], residents: [Resident]) -> Bool {
  every resident in residents {
    every id in 0..holes.size {
      if suits(holes[id], resident.bird) and prefers(holes, resident.bird, id, resident.home) {
        any other in residents {
          other.home == id and other.bird.strength > resident.bird.strength
        }
      }
    }
  }
}

// A slow model of settling, which acts out each eviction as the spec describes it. It shares only
// the numbers on the cards with the real code.
import ./birds { Bird }
import ./nesting { Hole }

// Where a bird went, and whom it put out.
pub data Step { bird: Bird, to: Int?, evicted: Bird? }

fn choices(holes: [Hole], bird: Bird) -> List<Int> {
  var ranked = List<(Int, Int)>()
  for id, hole in holes {
    if hole.width < bird.species.narrowest or hole.width > bird.species.widest { continue }
    fledglings: Int = if hole.maker == bird {
      hole.tree.own_hole_brood
    } else {
      birds.brood(bird.species, hole.tree)
    }

    ranked.push((-fledglings, id))
  }

  ranked.sorted().map(choice => choice.1)
}

// `tenants` has an entry for each hole.
pub fn arrive(holes: [Hole], edit tenants: List<Bird?>, newcomer: Bird) -> List<Step> {
  var steps = List<Step>(), seeker: Bird? = newcomer
  while seeker is some(bird) {
    to = choices(holes, bird).first_where(id => (tenants[id]?.strength else 0) < bird.strength)
    evicted = if to is some(id) { replace(edit tenants[id], bird) } else { none }
    steps.push(Step { bird, to, evicted })
    seeker = evicted
  }

  steps
}

// Returns each hole's tenant, once these birds have arrived in this order.
pub fn tenants_after(holes: [Hole], arrivals: [Bird]) -> List<Bird?> {
  var tenants: List<Bird?> = List.filled(holes.size, none)
  for bird in arrivals { _ = arrive(holes, edit tenants, bird) }
  tenants
}

// The account of a settling: who moved, in what order, and who was evicted.
import ./birds { Bird }
import ./nesting { Hole, HoleId, Resident }

// `mover` is the bird as it was before it moved, so its home is the one that it left.
pub data Move { mover: Resident, to: HoleId?, evicted: Resident? }

// Settles the birds, and returns how they got there.
pub fn resettle(holes: [Hole], edit residents: List<Resident>) -> List<Move> {
  proved require nesting.is_strongest_first(residents)
  claim terminates
  claim nesting.are_same_birds(old residents, residents)
  claim nesting.is_well_housed(holes, residents) and nesting.is_settled(holes, residents)
  claim is_full_account(old residents, residents, result)
  claim is_in_order(result) and follows_every_victim(result)

  settled = nesting.settle(holes, residents)
  moves = moves_between(residents, settled)
  residents = settled
  moves
}

// Lists the moves in the order in which they happen, which is from the strongest bird down.
fn moves_between(before: [Resident], after: [Resident]) -> List<Move> {
  proved require nesting.is_strongest_first(before), nesting.are_same_birds(before, after)
  claim terminates
  claim is_full_account(before, after, result)
  claim is_in_order(result)

  var moves = List<Move>()
  for rank, mover in before {
    invariant every move in moves {
      any i in 0..rank {
        move.mover == before[i] and move.to == after[i].home and move.to != before[i].home
      }
    }

    to = after[rank].home
    if to == mover.home { continue }
    moves.push(Move { mover, to, evicted: weaker_tenant(before, mover.bird, to) })
  }

  moves
}

// A stronger bird that held the hole has already left it of its own accord.
fn weaker_tenant(residents: [Resident], bird: Bird, hole: HoleId?) -> Resident? {
  id = try hole
  residents.first_where(other => other.home == id and other.bird.strength < bird.strength)
}

// Every change of home is listed, and nothing else is.
pub spec fn is_full_account(before: [Resident], after: [Resident], moves: [Move]) -> Bool {
  before.size == after.size
    and every i in 0..before.size {
      if after[i].home != before[i].home {
        any move in moves { move.mover == before[i] and move.to == after[i].home }
      }
    }
    and every move in moves {
      any i in 0..before.size {
        move.mover == before[i] and move.to == after[i].home and move.to != before[i].home
      }
    }
    and every move in moves { names_its_victim(before, move) }
}

// A move names a victim just when a weaker bird held the hole.
spec fn names_its_victim(before: [Resident], move: Move) -> Bool {
  if move.evicted is some(victim) {
    before.has(victim)
      and move.to is not none
      and victim.home == move.to
      and victim.bird.strength < move.mover.bird.strength
  } else {
    move.to is none or every other in before {
      other.home != move.to or other.bird.strength >= move.mover.bird.strength
    }
  }
}

// Each mover is weaker than those before it, so no bird moves twice.
pub spec fn is_in_order(moves: [Move]) -> Bool {
  every j in 0..moves.size {
    every i in 0..j { moves[i].mover.bird.strength > moves[j].mover.bird.strength }
  }
}

// The account never breaks off: whoever is evicted has a move further down the list.
pub spec fn follows_every_victim(moves: [Move]) -> Bool {
  every i in 0..moves.size {
    if moves[i].evicted is some(victim) {
      any j in i + 1..moves.size { moves[j].mover == victim }
    }
  }
}

// The draft, the springs and the score.
import random
import ./birds { Bird, Tree }
import ./chain { Move }
import ./nesting { Hole, Seat }
import ./stand { Stand }

pub const springs = 6

// The draft goes down the table and back, so each player picks twice a spring.
pub const picks_each = 2

// Even the last pick has this many other birds to turn down.
const spare_birds = 2

// The deck has just enough cards for four.
pub type PlayerCount = Int where 2 <= it <= 4

// The holes that a game starts with, two for each player and two more. The first is in the Old Oak.
const starting_widths = [8, 3, 5, 4, 2, 6, 3, 7, 4, 2]

// A bird from the flock, and the tree that it drills if it's a woodpecker.
pub data Pick { strength: Int, tree: Tree? = none }

pub type Refusal = not_in_flock(Int) | needs_tree(Bird) | cannot_drill(Bird)
pub type Phase = draft(Seat) | summer | over

pub type Game {
  pub readonly stand: Stand,
  pub readonly scores: List<Size>,
  pub readonly flock: List<Bird>,    // the birds that can still be drafted this spring
  pub readonly turns: List<Seat>,    // who is still to pick this spring, in order
  pub readonly undealt: List<Bird>,  // in order of strength, so it gives nothing away
  pub readonly is_over: Bool,
  rng: random.Rng,
}
  claim are_all_different(@stand, @flock, @undealt)
  claim 2 <= @scores.size <= 4 and 1 <= @stand.spring <= springs
  claim every seat in @turns { seat < @scores.size }
  claim every resident in @stand.residents { resident.owner < @scores.size }
  claim every score in @scores {
    score <= stand.most_fledglings * if @is_over { springs } else { @stand.spring - 1 }
  }

  // No flock runs out, and the deck has a full one for each spring to come.
  claim @flock.size == @turns.size + 2
  claim @undealt.size >= (springs - @stand.spring) * flock_size(@scores.size)
  claim every method { stand.only_widened((old self).stand.holes, @stand.holes) }
  claim every method except [end_spring] { @scores == (old self).scores }

pub fn Game.new(players: PlayerCount, seed: u64) -> Game {
  claim result.scores.size == players and every score in result.scores { score == 0 }
  claim result.stand.spring == 1 and result.stand.residents.is_empty() and not result.is_over
  claim is_fair_order(result.scores, result.turns)
  claim is_dealt(birds.deck(), result.flock, result.undealt)

  var rng = random.new(seed), undealt = birds.deck()
  trees = Stand.new(starting_holes(players, edit rng))
  scores: List<Size> = List.filled(players, 0)
  turns = order_of_picks(scores, edit rng)
  flock = deal(edit undealt, turns.size + spare_birds, edit rng)
  Game { stand: trees, scores, flock, turns, undealt, is_over: false, rng }
}

fn starting_holes(players: PlayerCount, edit rng: random.Rng) -> List<Hole> {
  var holes: List<Hole> = [Hole { tree: :oak, width: starting_widths[0] }], trees = List<Tree>()
  for width in starting_widths[1..2 * players + 2] {
    // Every tree gets a hole before any gets another.
    if trees.is_empty() { trees = rng.sample(Tree.all, Tree.all.size) }
    holes.push(Hole { tree: trees.remove(0), width })
  }

  holes
}

// Whoever trails picks first and last, and ties are drawn by lot.
fn order_of_picks(scores: [Size], edit rng: random.Rng) -> List<Seat> {
  claim is_fair_order(scores, result)

  var order: List<Seat> = List.filled_by(scores.size, seat => seat)
  rng.shuffle(edit order)
  order.sort_by(seat => scores[seat])
  order + order.reversed()
}

// Takes a flock out of the deck, and returns it from the strongest bird down.
fn deal(edit undealt: List<Bird>, count: Size, edit rng: random.Rng) -> List<Bird> {
  proved require birds.is_weakest_first(undealt), count <= undealt.size
  claim result.size == count and undealt.size >= old undealt.size - count
  claim is_dealt(old undealt, result, undealt)

  flock = rng.sample(undealt, count).sorted_by(bird => -bird.strength)

  // No card is in the deck twice, so it loses no more cards than the flock has.
  prove undealt.count(bird => flock.has(bird)) <= count by {
    pigeonhole(undealt.filter(bird => flock.has(bird)), bird => bird, flock)
  }

  prove undealt.count(bird => flock.has(bird)) + undealt.count(bird => not flock.has(bird))
    == undealt.size
  undealt.retain(bird => not flock.has(bird))
  flock
}

pub fn Game.phase(self) -> Phase {
  claim match result {
    :draft(seat) => not @is_over and @turns.size > 0 and seat == @turns[0]
    :summer => not @is_over and @turns.size == 0
    :over => @is_over
  }

  if @is_over { return :over }
  if @turns.first() is some(seat) { :draft(seat) } else { :summer }
}

// Returns the bird that's picked, or fails with what's wrong with the pick.
pub fn Pick.bird_in(self, flock: [Bird]) -> Bird {
  bird = flock.first_where(offered => offered.strength == @strength)
    else fail Refusal.not_in_flock(@strength)
  if bird.drills() and @tree is none { fail Refusal.needs_tree(bird) }
  if not bird.drills() and @tree is not none { fail Refusal.cannot_drill(bird) }
  bird
}

pub fn legal_picks(flock: [Bird]) -> List<Pick> {
  claim every pick in result {
    any bird in flock { is_pick_of(pick, bird) }
  }

  claim result.size >= flock.size

  var picks = List<Pick>()
  for bird in flock {
    if bird.drills() {
      for tree in Tree.all { picks.push(Pick { strength: bird.strength, tree }) }
    } else {
      picks.push(Pick { strength: bird.strength })
    }
  }

  picks
}

// The player whose turn it is drafts a bird, which settles at once.
pub fn Game.draft(edit self, pick: Pick) -> List<Move> {
  require not @turns.is_empty()
  claim succeeds
    == ((old @flock).first_where(bird => bird.strength == pick.strength) is some(found)
      and (found.species is :woodpecker) == (pick.tree is not none))
  claim if fails { identical(self, old self) }
  claim if succeeds { @turns == (old @turns)[1..] }
  claim @undealt == old @undealt and @is_over == old @is_over

  // The picked bird, and it alone, leaves the flock and joins the stand as this player's.
  claim if succeeds {
    any picked in old @flock {
      picked.strength == pick.strength
        and @flock == (old @flock).filter(other => other != picked)
        and stand.is_arrival(old @stand, @stand, picked, (old @turns)[0], pick.tree, result)
    }
  }

  bird = pick.bird_in(@flock)
  @flock.retain(other => other != bird)
  @stand.admit(bird, @turns.remove(0), pick.tree)
}

// Scores the summer's fledglings, and then either ends the game or begins the next spring. Returns
// the moves that the new spring begins with.
pub fn Game.end_spring(edit self) -> List<Move> {
  require @phase() is :summer
  claim @is_over == (old @stand.spring >= springs)
  claim @scores.size == old @scores.size
  claim every seat in 0..@scores.size {
    @scores[seat] == (old @scores)[seat] + raised_by(old @stand, seat)
  }

  claim if @is_over {
    @stand == old @stand and result.is_empty()
  } else {
    stand.is_winter(old @stand, @stand, result)
      and is_fair_order(@scores, @turns)
      and is_dealt(old @undealt, @flock, @undealt)
  }

  for seat, edit score in @scores { score += @stand.fledglings(seat) }
  if @stand.spring >= springs {
    @is_over = true
    return []
  }

  moves = @stand.pass_year()
  @turns = order_of_picks(@scores, edit @rng)
  @flock = deal(edit @undealt, @turns.size + spare_birds, edit @rng)
  moves
}

pub fn Game.leaders(self) -> List<Seat> {
  claim every seat in result { seat < @scores.size }
  claim every seat in 0..@scores.size {
    result.has(seat) == every score in @scores { score <= @scores[seat] }
  }

  most = @scores.max() else return []
  var seats = List<Seat>()
  for seat, score in @scores {
    if score == most { seats.push(seat) }
  }

  seats
}

// The rest of this file states the rules for the claims, apart from the code that follows them.

spec fn raised_by(trees: Stand, seat: Int) -> Int {
  trees.residents.sum(resident => {
    if resident.owner == seat and resident.home is some(id) and id < trees.holes.size {
      trees.holes[id].brood(resident.bird)
    } else {
      0
    }
  })
}

pub spec fn is_pick_of(pick: Pick, bird: Bird) -> Bool {
  pick.strength == bird.strength and (bird.species is :woodpecker) == (pick.tree is not none)
}

spec fn flock_size(players: Int) -> Int { 2 * players + 2 }

// Each player picks once from the lowest score to the highest, and once on the way back.
spec fn is_fair_order(scores: [Size], turns: [Seat]) -> Bool {
  players = scores.size
  turns.size == 2 * players and every seat in turns { seat < players } and every j in 0..players {
    turns[2 * players - 1 - j] == turns[j] and every i in 0..j {
      turns[i] != turns[j] and scores[turns[i]] <= scores[turns[j]]
    }
  }
}

// The flock came from the deck, which lost no other card and kept its order.
spec fn is_dealt(before: [Bird], flock: [Bird], after: [Bird]) -> Bool {
  flock.all_distinct(bird => bird.strength)
    and every bird in flock { before.has(bird) }
    and after == before.filter(bird => not flock.has(bird))
}

// No two birds are equally strong, whether they're in the stand, the flock or the deck.
pub spec fn are_all_different(trees: Stand, flock: [Bird], undealt: [Bird]) -> Bool {
  flock.all_distinct(bird => bird.strength)
    and birds.is_weakest_first(undealt)
    and every bird in flock { stand.is_new_to(trees, bird) }
    and every card in undealt {
      stand.is_new_to(trees, card) and every bird in flock { bird.strength != card.strength }
    }
}

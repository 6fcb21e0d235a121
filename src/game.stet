// The draft, the plates, the seasons and the score.
import random
import ./birds { Bird, Tree }
import ./chain { Move }
import ./nesting { Hole, HoleId, Seat }
import ./stand { Stand }

pub const usual_springs = 6
pub const most_springs = 10

pub type SpringCount = Int where 3 <= it <= most_springs

// The draft goes down the table and back, so each player picks twice a spring.
pub const picks_each = 2

// Even the last pick has this many other birds to turn down.
const spare_birds = 2

// How many sit at the table, whether they're people or computers. `deck_lasts` says how long a game
// they can play.
pub type PlayerCount = Int where 2 <= it <= 4

// How many plates one player has, at the start or later. The limit is the same at any length.
pub type PlateCount = Int where 0 <= it <= 5

// The holes that a game starts with, two for each player and two more. The first is in the Old Oak.
const starting_widths = [8, 3, 5, 4, 2, 6, 3, 7, 4, 2]

// A bird from the flock, and the tree that it drills if it's a woodpecker.
pub data Pick { strength: Int, tree: Tree? = none }

pub type PickRefusal = not_in_flock(Int) | needs_tree(Bird) | cannot_drill(Bird)

// What a player does with a turn in autumn.
pub type Fitting = plate(HoleId) | pass

// The summer is scored as spring ends, and winter passes as autumn ends.
pub type Season = spring | autumn | over
pub type Phase = draft(Seat) | summer | autumn(Seat) | winter | over

pub type Game {
  pub readonly springs: SpringCount,  // how long it lasts
  pub readonly stand: Stand,
  pub readonly scores: List<Size>,
  pub readonly flock: List<Bird>,    // the birds that can still be drafted this spring
  pub readonly turns: List<Seat>,    // who is still to pick this spring, in order
  pub readonly undealt: List<Bird>,  // in order of strength, so it gives nothing away
  pub readonly season: Season,
  pub readonly plates: List<PlateCount>,  // how many each player has left
  pub readonly fitters: List<Seat>,       // who is still to have a turn this autumn, in order
  rng: random.Rng,
}
  claim are_all_different(@stand, @flock, @undealt)
  claim 2 <= @scores.size <= 4 and 1 <= @stand.spring <= @springs
  claim every seat in @turns { seat < @scores.size }
  claim every resident in @stand.residents { resident.owner < @scores.size }
  claim every score in @scores {
    score
      <= stand.most_fledglings * if @season is :spring { @stand.spring - 1 } else { @stand.spring }
  }

  // Birds are drafted in spring, and plates are fitted in autumn, which the last year doesn't have.
  claim @turns.is_empty() or @season is :spring
  claim @fitters.is_empty() or @season is :autumn
  claim if @season is :autumn { @stand.spring < @springs }

  // The game ends in the year that it announced.
  claim if @season is :over { @stand.spring == @springs }
  claim every method { @springs == (old self).springs }

  // Nobody has two turns in an autumn, or a turn without a plate to fit.
  claim @plates.size == @scores.size and @fitters.all_distinct(seat => seat)
  claim every seat in @fitters { seat < @plates.size and @plates[seat] > 0 }

  // No flock runs out, and the deck has a full one for each spring to come.
  claim @flock.size == @turns.size + 2
  claim @undealt.size >= (@springs - @stand.spring) * flock_size(@scores.size)
  claim every method { stand.only_widened((old self).stand.holes, @stand.holes) }
  claim every method { stand.plates_hold((old self).stand.holes, @stand.holes) }
  claim every method except [end_spring] { @scores == (old self).scores }

  // Only a turn in autumn spends or fits a plate, and only the end of a spring gives such turns.
  claim every method except [fit] {
    @plates == (old self).plates and has_no_new_plate((old self).stand.holes, @stand.holes)
  }

  claim every method except [end_spring, fit] { @fitters == (old self).fitters }

  // Nothing that the players do uses up the seed's numbers.
  claim every method except [end_autumn] { identical(@rng, (old self).rng) }

fn cards_per_flock(players: PlayerCount) -> Size { picks_each * players + spare_birds }

// Whether the deck has a full flock for every spring. No card is dealt twice.
pub fn deck_lasts(players: PlayerCount, springs: SpringCount) -> Bool {
  claim result == (springs * flock_size(players) <= 60)

  springs * cards_per_flock(players) <= birds.deck_size
}

pub fn Game.new(
  players: PlayerCount,
  seed: u64,
  plates_each: PlateCount,
  springs: SpringCount = usual_springs,
) -> Game {
  require deck_lasts(players, springs)
  claim result.springs == springs
  claim result.scores.size == players and every score in result.scores { score == 0 }
  claim result.stand.spring == 1 and result.stand.residents.is_empty() and result.season is :spring
  claim is_fair_order(result.scores, result.turns)
  claim is_dealt(birds.deck(), result.flock, result.undealt)
  claim every left in result.plates { left == plates_each }
  claim every hole in result.stand.holes { not hole.has_plate }

  var rng = random.new(seed), undealt = birds.deck()
  trees = Stand.new(starting_holes(players, edit rng))
  scores: List<Size> = List.filled(players, 0)
  turns = order_of_picks(scores, edit rng)
  flock = deal(edit undealt, cards_per_flock(players), edit rng)
  plates = List.filled(players, plates_each)
  Game {
    springs,
    stand: trees,
    scores,
    flock,
    turns,
    undealt,
    season: :spring,
    plates,
    fitters: [],
    rng,
  }
}

fn starting_holes(players: PlayerCount, edit rng: random.Rng) -> List<Hole> {
  var holes: List<Hole> = [Hole { tree: :oak, width: starting_widths[0] }], trees = List<Tree>()
  for width in starting_widths[1..2 * players + 2] {
    // Every tree gets a hole before any gets another.
    if trees.is_empty() { trees = rng.sample(Tree.all, Tree.all.size) }
    holes.push(Hole { tree: trees.remove(0), width })
  }

  holes
}

// Whoever trails picks first and last, and ties are drawn by lot.
fn order_of_picks(scores: [Size], edit rng: random.Rng) -> List<Seat> {
  claim is_fair_order(scores, result)

  var order: List<Seat> = List.filled_by(scores.size, seat => seat)
  rng.shuffle(edit order)
  order.sort_by(seat => scores[seat])
  order + order.reversed()
}

// The leader goes first, and ties go by seat. Those with no plate or no hole for one are skipped.
fn order_of_fitters(trees: Stand, scores: [Size], plates: [PlateCount]) -> List<Seat> {
  proved require plates.size == scores.size
  claim is_autumn_order(trees, scores, plates, result)

  seats: List<Seat> = List.filled_by(scores.size, seat => seat)
  seats
    .filter(seat => plates[seat] > 0 and not trees.holes_to_plate(seat).is_empty())
    .sorted_by(seat => (-scores[seat], seat))
}

// Takes a flock out of the deck, and returns it from the strongest bird down.
fn deal(edit undealt: List<Bird>, count: Size, edit rng: random.Rng) -> List<Bird> {
  proved require birds.is_weakest_first(undealt), count <= undealt.size
  claim result.size == count and undealt.size >= old undealt.size - count
  claim is_dealt(old undealt, result, undealt)

  flock = rng.sample(undealt, count).sorted_by(bird => -bird.strength)

  // No card is in the deck twice, so it loses no more cards than the flock has.
  prove undealt.count(bird => flock.has(bird)) <= count by {
    pigeonhole(undealt.filter(bird => flock.has(bird)), bird => bird, flock)
  }

  prove undealt.count(bird => flock.has(bird)) + undealt.count(bird => not flock.has(bird))
    == undealt.size
  undealt.retain(bird => not flock.has(bird))
  flock
}

pub fn Game.phase(self) -> Phase {
  claim match result {
    :draft(seat) => @season is :spring and @turns.size > 0 and seat == @turns[0]
    :summer => @season is :spring and @turns.size == 0
    :autumn(seat) => @season is :autumn and @fitters.size > 0 and seat == @fitters[0]
    :winter => @season is :autumn and @fitters.size == 0
    :over => @season is :over
  }

  match @season {
    :spring => if @turns.first() is some(seat) { :draft(seat) } else { :summer }
    :autumn => if @fitters.first() is some(seat) { :autumn(seat) } else { :winter }
    :over => :over
  }
}

// Returns the bird that's picked, or fails with what's wrong with the pick.
pub fn Pick.bird_in(self, flock: [Bird]) -> Bird {
  bird = flock.first_where(offered => offered.strength == @strength)
    else fail PickRefusal.not_in_flock(@strength)
  if bird.drills() and @tree is none { fail PickRefusal.needs_tree(bird) }
  if not bird.drills() and @tree is not none { fail PickRefusal.cannot_drill(bird) }
  bird
}

pub fn legal_picks(flock: [Bird]) -> List<Pick> {
  claim every pick in result {
    any bird in flock { is_pick_of(pick, bird) }
  }

  // None is left out, and each tree that a woodpecker could drill is a pick of its own.
  claim every pick: Pick {
    if any bird in flock { is_pick_of(pick, bird) } { result.has(pick) }
  }

  claim result.size >= flock.size

  var picks = List<Pick>()
  for bird in flock {
    if bird.drills() {
      for tree in Tree.all { picks.push(Pick { strength: bird.strength, tree }) }
    } else {
      picks.push(Pick { strength: bird.strength })
    }
  }

  picks
}

// The player whose turn it is drafts a bird, which settles at once.
pub fn Game.draft(edit self, pick: Pick) -> List<Move> {
  require not @turns.is_empty()
  claim succeeds
    == ((old @flock).first_where(bird => bird.strength == pick.strength) is some(found)
      and (found.species is :woodpecker) == (pick.tree is not none))
  claim if fails { identical(self, old self) }
  claim if succeeds { @turns == (old @turns)[1..] }
  claim @undealt == old @undealt and @season == old @season

  // The picked bird, and it alone, leaves the flock and joins the stand as this player's.
  claim if succeeds {
    any picked in old @flock {
      picked.strength == pick.strength
        and @flock == (old @flock).filter(other => other != picked)
        and stand.is_arrival(old @stand, @stand, picked, (old @turns)[0], pick.tree, result)
    }
  }

  bird = pick.bird_in(@flock)
  @flock.retain(other => other != bird)
  @stand.admit(bird, @turns.remove(0), pick.tree)
}

// Scores the summer's fledglings, and then either ends the game or begins the autumn.
pub fn Game.end_spring(edit self) {
  require @phase() is :summer
  claim @season == if @stand.spring >= @springs { Season.over } else { Season.autumn }
  claim @scores.size == old @scores.size
  claim every seat in 0..@scores.size {
    @scores[seat] == (old @scores)[seat] + stand.raised_by(old @stand, seat)
  }

  claim @stand == old @stand and @undealt == old @undealt
  claim if @season is :autumn { is_autumn_order(@stand, @scores, @plates, @fitters) }

  for seat, edit score in @scores { score += @stand.fledglings(seat) }
  if @stand.spring >= @springs {
    @season = :over
    return
  }

  @season = :autumn
  @fitters = order_of_fitters(@stand, @scores, @plates)
}

// The player whose turn it is in autumn plates a hole, or passes.
pub fn Game.fit(edit self, fitting: Fitting) {
  require not @fitters.is_empty()
  proved require if fitting is :plate(id) { stand.may_plate(@stand, @fitters[0], id) }
  claim @fitters == (old @fitters)[1..] and @season is :autumn and @undealt == old @undealt

  // A plate goes on that hole alone, and costs that player one. A pass changes nothing more.
  claim match fitting {
    :plate(id) => stand.is_plating(old @stand, @stand, id) and every seat, left in @plates {
      left == (old @plates)[seat] - if seat == (old @fitters)[0] { 1 } else { 0 }
    }
    :pass => @stand == old @stand and @plates == old @plates
  }

  seat = @fitters.remove(0)
  if fitting is :plate(id) {
    @plates[seat] -= 1
    @stand.fit_plate(id)
  }
}

// Passes the winter, and begins the next spring. Returns the moves that it begins with.
pub fn Game.end_autumn(edit self) -> List<Move> {
  require @phase() is :winter
  claim @season is :spring and stand.is_winter(old @stand, @stand, result)
  claim is_fair_order(@scores, @turns) and is_dealt(old @undealt, @flock, @undealt)

  moves = @stand.pass_year()
  @season = :spring
  @turns = order_of_picks(@scores, edit @rng)
  @flock = deal(edit @undealt, cards_per_flock(@scores.size), edit @rng)
  moves
}

pub fn Game.leaders(self) -> List<Seat> {
  claim every seat in result { seat < @scores.size }
  claim every seat in 0..@scores.size {
    result.has(seat) == every score in @scores { score <= @scores[seat] }
  }

  most = @scores.max() else return []
  var seats = List<Seat>()
  for seat, score in @scores {
    if score == most { seats.push(seat) }
  }

  seats
}

// A seed begins the same game at any length.
pub proof fn starts_alike(
  players: PlayerCount,
  seed: u64,
  plates: PlateCount,
  other_plates: PlateCount,
  springs: SpringCount,
  other_springs: SpringCount,
) {
  require deck_lasts(players, springs) and deck_lasts(players, other_springs)
  claim Game.new(players, seed, plates, springs).stand
    == Game.new(players, seed, other_plates, other_springs).stand
  claim are_dealt_alike(
    Game.new(players, seed, plates, springs),
    Game.new(players, seed, other_plates, other_springs),
  )
}

// Two games that have been dealt alike get the same flock next spring too, whatever their lengths.
pub fn next_flocks_match(take one: Game, take other: Game) -> ProofOnly<Bool> {
  proved require one.phase() is :winter and other.phase() is :winter and have_same_deck(one, other)
  claim result

  var first = one, second = other
  _ = first.end_autumn()
  _ = second.end_autumn()
  proof_only(are_dealt_alike(first, second))
}

// The rest of this file states the rules for the claims, apart from the code that follows them.

pub spec fn is_pick_of(pick: Pick, bird: Bird) -> Bool {
  pick.strength == bird.strength and (bird.species is :woodpecker) == (pick.tree is not none)
}

spec fn flock_size(players: Int) -> Int { 2 * players + 2 }

spec fn have_same_deck(one: Game, other: Game) -> Bool {
  one.scores.size == other.scores.size
    and one.undealt == other.undealt
    and identical(one.rng, other.rng)
}

spec fn are_dealt_alike(one: Game, other: Game) -> Bool {
  one.flock == other.flock and have_same_deck(one, other)
}

// Each player picks once from the lowest score to the highest, and once on the way back.
spec fn is_fair_order(scores: [Size], turns: [Seat]) -> Bool {
  players = scores.size
  turns.size == 2 * players and every seat in turns { seat < players } and every j in 0..players {
    turns[2 * players - 1 - j] == turns[j] and every i in 0..j {
      turns[i] != turns[j] and scores[turns[i]] <= scores[turns[j]]
    }
  }
}

// Just those with a plate and a hole for it have a turn, from the highest score down, and then by
// seat.
spec fn is_autumn_order(
  trees: Stand,
  scores: [Size],
  plates: [PlateCount],
  fitters: [Seat],
) -> Bool {
  plates.size == scores.size
    and every seat in fitters { seat < scores.size }
    and every seat in 0..scores.size {
      fitters.has(seat)
        == (plates[seat] > 0 and any id in 0..trees.holes.size { stand.may_plate(trees, seat, id) })
    }
    and every j in 0..fitters.size {
      every i in 0..j {
        scores[fitters[i]] > scores[fitters[j]]
          or (scores[fitters[i]] == scores[fitters[j]] and fitters[i] < fitters[j])
      }
    }
}

spec fn has_no_new_plate(before: [Hole], after: [Hole]) -> Bool {
  every id, hole in after {
    if hole.has_plate { id < before.size and before[id].has_plate }
  }
}

// The flock came from the deck, which lost no other card and kept its order.
spec fn is_dealt(before: [Bird], flock: [Bird], after: [Bird]) -> Bool {
  flock.all_distinct(bird => bird.strength)
    and every bird in flock { before.has(bird) }
    and after == before.filter(bird => not flock.has(bird))
}

// No two birds are equally strong, whether they're in the stand, the flock or the deck.
pub spec fn are_all_different(trees: Stand, flock: [Bird], undealt: [Bird]) -> Bool {
  flock.all_distinct(bird => bird.strength)
    and birds.is_weakest_first(undealt)
    and every bird in flock { stand.is_new_to(trees, bird) }
    and every card in undealt {
      stand.is_new_to(trees, card) and every bird in flock { bird.strength != card.strength }
    }
}

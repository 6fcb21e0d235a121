import /test/walk
import ./nesting { Hole }
import ./samples { card, hole }

// Seat 0 is to pick in a game for two, and no more birds will come, in this spring or a later one.
fn spring_outlook(take trees: Stand, flock: [Int], springs: game.SpringCount = 6) -> Outlook {
  Outlook {
    springs,
    stand: trees,
    flock: flock.map(card),
    undealt: [],
    seat: 0,
    scores: [0, 0],
    later_picks: 0,
  }
}

// The same, for a turn in autumn. What's left of the flock plays no part in that.
fn autumn_outlook(take trees: Stand, springs: game.SpringCount = 6) -> Outlook {
  spring_outlook(trees, [1], springs)
}

// The same turn at another table, for a player so far ahead that the win isn't at stake.
fn Outlook.in_seat(self, seat: Seat, players: game.PlayerCount) -> Outlook {
  Outlook { ..self, seat, scores: List.filled_by(players, at => if at == seat { 99 } else { 0 }) }
}

fn pick_from(take trees: Stand, flock: [Int]) -> Pick { spring_outlook(trees, flock).best_pick() }

fn stand_in(spring: Int, take holes: List<Hole>) -> Stand {
  var trees = Stand.new(holes)
  for _ in 1..spring { _ = trees.pass_year() }
  trees
}

test "it drafts an owl with nowhere to go, if a starling is about to widen a hole for it" {
  var trees = stand_in(1, [hole(:oak, 6), hole(:ash, 2)])
  expect pick_from(trees, [55, 5]).strength == 5
  _ = trees.admit(card(40), 1)
  expect pick_from(trees, [55, 5]).strength == 55
}

test "in the last spring, what a hole will become is worth nothing" {
  var trees = stand_in(6, [hole(:oak, 6), hole(:ash, 2)])
  _ = trees.admit(card(40), 1)
  expect pick_from(trees, [55, 5]).strength == 5
}

test "its pick looks ahead to the end of this game, and no further" {
  springs = each(3..11)
  spring = each(1..springs + 1)

  // The rival's starling raises 4 in the oak. The owl waits a summer, and then raises 4 there for
  // three. The wren raises 6 in the ash for two.
  var trees = stand_in(spring, [hole(:oak, 6), hole(:ash, 2)])
  _ = trees.admit(card(40), 1)
  outlook = spring_outlook(trees, [55, 5], springs)
  future = Future { this_spring: [], later: [] }
  years = min(springs - spring, 3)
  expect outlook.lead_after(Pick { strength: 55 }, future) == [-4, 0, 4, 8][years]
  expect outlook.lead_after(Pick { strength: 5 }, future) == [2, 4, 4, 4][years]
  expect outlook.best_pick().strength == [5, 5, 55, 55][years]
}

test "it drills where its waiting starling will do best, once the hole is wide enough" {
  var trees = stand_in(1, [])
  _ = trees.admit(card(40), 0)
  expect pick_from(trees, [20]) == Pick { strength: 20, tree: :ash }
}

test "in any seat, it would rather evict any rival's bird than its own" {
  players = each(2..5)
  seat = each(0..players)
  rival = each(0..players)
  if rival == seat { return }
  for (wren_owner, starling_owner) in [(seat, rival), (rival, seat)] {
    var trees = stand_in(6, [hole(:fir, 2), hole(:ash, 7)])
    _ = trees.admit(card(1), wren_owner)
    _ = trees.admit(card(37), starling_owner)
    pick = spring_outlook(trees, [40, 5]).in_seat(seat, players).best_pick()
    expect pick.strength == if wren_owner == seat { 40 } else { 5 }
  }
}

test "it harms any rival that it can, when that costs it nothing" {
  players = each(2..5)
  seat = each(0..players)
  rival = each(0..players)
  if rival == seat { return }

  // The starling and the wren would each raise 5, but only one of them would evict the rival.
  for (tenant, evictor) in [(1, 5), (37, 40)] {
    var trees = stand_in(6, [hole(:oak, 2), hole(:ash, 7)])
    _ = trees.admit(card(tenant), rival)
    pick = spring_outlook(trees, [40, 5]).in_seat(seat, players).best_pick()
    expect pick.strength == evictor
  }
}

test "it passes over a wren whose hole a later pick would take" {
  outlook = spring_outlook(stand_in(6, [hole(:ash, 4)]), [41, 40, 5])
  expect outlook.best_pick().strength == 5
  expect Outlook { ..outlook, later_picks: 1 }.best_pick().strength == 41
}

test "it passes over a wren whose hole next year's birds would take" {
  outlook = spring_outlook(stand_in(5, [hole(:ash, 4)]), [41, 5])
  expect outlook.best_pick().strength == 5
  expect Outlook { ..outlook, undealt: [card(40)] }.best_pick().strength == 41
}

test "its pick allows for a plate that keeps a hole too narrow for an owl" {
  var trees = stand_in(1, [hole(:oak, 6), hole(:ash, 2)])
  _ = trees.admit(card(40), 1)
  trees.fit_plate(0)
  expect pick_from(trees, [55, 5]).strength == 5
}

test "in any seat, it plates the hole that a rival's starling is waiting for" {
  players = each(2..5)
  seat = each(0..players)
  var trees = stand_in(1, [hole(:elm, 2)])
  _ = trees.admit(card(5), seat)
  _ = trees.admit(card(20), seat, :ash)
  _ = trees.admit(card(40), (seat + 1) % players)
  expect autumn_outlook(trees).in_seat(seat, players).best_fitting(1) == :plate(1)
}

test "it plates for a gain that only comes two years on" {
  var trees = stand_in(1, [hole(:ash, 5)])
  _ = trees.admit(card(40), 0)
  expect autumn_outlook(trees).best_fitting(1) == :plate(0)
}

test "it doesn't plate a hole that its own owl is waiting for, or one that nobody will widen" {
  var trees = stand_in(1, [hole(:oak, 6), hole(:elm, 2)])
  for strength in [55, 20, 5] { _ = trees.admit(card(strength), 0) }
  expect autumn_outlook(trees).best_fitting(5) == :pass
}

test "it saves a plate that would gain little, unless it has one for every autumn that's left" {
  // The starling raises 2 in the fir, and only the last summer is at stake.
  var trees = stand_in(4, [hole(:fir, 5)])
  _ = trees.admit(card(40), 0)
  expect autumn_outlook(trees).best_fitting(1) == :pass
  expect autumn_outlook(trees).best_fitting(2) == :plate(0)
  _ = trees.pass_year()
  expect autumn_outlook(trees).best_fitting(1) == :plate(0)
}

test "it saves plates by the autumns that this game has left" {
  springs = each(3..11)
  spring = each(2..springs)

  // A plate keeps the starling in the fir for a summer, where it raises 2, and then it leaves.
  var trees = stand_in(spring - 1, [hole(:fir, 5)])
  _ = trees.admit(card(40), 0)
  _ = trees.pass_year()
  for plates in 1..=5 {
    fitting = autumn_outlook(trees, springs).best_fitting(plates)
    expect fitting == if plates >= springs - spring { Fitting.plate(0) } else { Fitting.pass }
  }
}

test "it doesn't plate for a gain that would come after the end" {
  // The starling outgrows the ash in its third spring.
  springs = each(3..11)
  for (autumns_left, fitting) in [(2, Fitting.plate(0)), (1, Fitting.pass)] {
    var trees = stand_in(springs - autumns_left, [hole(:ash, 5)])
    _ = trees.admit(card(40), 0)
    expect autumn_outlook(trees, springs).best_fitting(5) == fitting
  }
}

test "it plates against birds that haven't been dealt yet" {
  var trees = stand_in(4, [])
  _ = trees.admit(card(20), 0, :ash)
  outlook = autumn_outlook(trees)
  expect outlook.best_fitting(1) == :pass
  expect Outlook { ..outlook, undealt: [card(40)] }.best_fitting(1) == :plate(0)
}

test "it knows just what a person who counts the cards would" {
  (players, springs) = each((2, 6), (3, 6), (4, 6), (2, 10), (3, 7), (4, 3))
  var current = Game.new(players, 11, 2, springs), seen = Set<Bird>()
  while walk.next_turn(edit current) is some(turn) {
    seen.extend(current.flock)
    (seat, later_picks) = match turn {
      :draft(picker) => (picker, current.turns.size - 1)
      :autumn(fitter) => (fitter, 0)
    }

    expect Outlook.of(current) == Outlook {
      springs,
      stand: current.stand,
      flock: current.flock,
      undealt: birds.deck().filter(bird => not seen.has(bird)),
      seat,
      scores: current.scores,
      later_picks,
    }

    match turn {
      :draft(_) => _ = current.draft(game.legal_picks(current.flock)[0])
      :autumn(_) => current.fit(:plate(current.stand.holes_to_plate(seat)[0]))
    }
  }
}

// Returns how many players would share the win after this pick, or 0 if this one isn't among them.
fn winner_count(outlook: Outlook, pick: Pick) -> Int {
  var trees = copy outlook.stand
  _ = trees.admit(card(pick.strength), outlook.seat, pick.tree)
  totals = List.filled_by(outlook.scores.size, at => outlook.scores[at] + trees.fledglings(at))
  own = totals[outlook.seat]
  if totals.max() == own { totals.count(total => total == own) } else { 0 }
}

// The owner's rule, as a plain model.
fn expected_pick(outlook: Outlook, is_last: Bool) -> Pick? {
  var picks = game.legal_picks(outlook.flock)
  if is_last and picks.any(pick => winner_count(outlook, pick) == 1) {
    picks.retain(pick => winner_count(outlook, pick) == 1)
  } else if is_last and picks.any(pick => winner_count(outlook, pick) > 1) {
    picks.retain(pick => winner_count(outlook, pick) > 1)
  }

  futures = outlook.futures()
  picks.max_by(pick => futures.sum(future => outlook.lead_after(pick, future)))
}

test "in a close game, it goes by the lead, except that on the last pick a win comes first" (
  players: game.PlayerCount,
  seed: u64,
) {
  var current = Game.new(players, seed, 0, 3), rng = random.stream(seed, 1)
  for picks_left in reverse 0..6 * players {
    expect walk.next_picker(edit current) is not none

    // Each rival would end this summer a little ahead, so the pick often decides who wins it.
    var outlook = Outlook.of(current)
    for _ in 0..if picks_left == 0 { 30 } else { 1 } {
      outlook.scores = List.filled_by(players, at => {
        ahead = if at == outlook.seat { 0 } else { rng.below(9) }
        stand.most_fledglings + ahead - current.stand.fledglings(at)
      })

      expect outlook.best_pick() == expected_pick(outlook, picks_left == 0)
    }

    _ = current.draft(walk.random_pick(current, edit rng))
  }
}

// The pick that does the most for this summer's lead, in a game for two.
fn shortsighted_pick(current: Game, seat: Seat) -> Pick {
  game.legal_picks(current.flock).max_by(pick => {
    var tried = copy current
    _ = tried.draft(pick)
    tried.stand.fledglings(seat) - tried.stand.fledglings(1 - seat)
  }) else panic("the flock is empty")
}

test "it usually beats a player who only thinks of this summer" {
  set_time_limit(120s)
  var wins = 0
  for seed in 0..40 {
    var current = Game.new(2, u64(seed), 0)
    while walk.next_picker(edit current) is some(seat) {
      pick = if seat == 0 { choose_pick(current) } else { shortsighted_pick(current, seat) }
      _ = current.draft(pick)
    }

    if current.leaders() == [0] { wins += 1 }
  }

  expect wins >= 28
}

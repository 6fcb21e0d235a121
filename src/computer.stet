// The computer player. It tries each pick or plate, and runs the stand forward to the end of the
// game, so a bird is worth whatever the holes will have become in each spring that it's there.
// It aims at a lead over the average rival, but on the game's last pick a win comes first.
import random
import ./birds { Bird, Tree }
import ./game { Fitting, Game, Pick, PlateCount }
import ./nesting { Seat }
import ./stand { Stand }

// How many possible futures each pick or plate is tried in.
const future_count = 16

// A plate that could be fitted later is saved, unless it gains more fledglings than this on the
// average rival.
const small_gain = 3

// What every player can see. The computer plans from this alone, so it can't know the next flock.
type Outlook {
  springs: game.SpringCount,
  stand: Stand,
  flock: List<Bird>,
  undealt: List<Bird>,
  seat: Seat,
  scores: List<Size>,
  later_picks: Size,  // how many birds will be drafted after this one, this spring
}
  claim game.are_all_different(@stand, @flock, @undealt)
  claim not @flock.is_empty() and 1 <= @stand.spring <= @springs
  claim 2 <= @scores.size <= 4 and @seat < @scores.size
  claim every score in @scores { score <= stand.most_fledglings * game.most_springs }

// Returns the outlook of the player whose turn it is, in spring or in autumn.
fn Outlook.of(current: Game) -> Outlook {
  require not current.turns.is_empty() or not current.fitters.is_empty()

  (seat, later_picks) = if current.season is :spring {
    (current.turns[0], current.turns.size - 1)
  } else {
    (current.fitters[0], 0)
  }

  Outlook {
    springs: current.springs,
    stand: current.stand,
    flock: current.flock,
    undealt: current.undealt,
    seat,
    scores: current.scores,
    later_picks,
  }
}

fn Outlook.players(self) -> game.PlayerCount { @scores.size }

data Arrival { bird: Bird, drill_in: Tree? }

// A guess at the order in which birds will be drafted: from this flock, and then from the deck.
data Future { this_spring: List<Arrival>, later: List<Arrival> }

fn shuffled_arrivals(cards: [Bird], edit rng: random.Rng) -> List<Arrival> {
  proved require cards.all_distinct(bird => bird.strength)
  claim are_drawn_from(cards, result)

  var arrivals = List<Arrival>()
  for bird in rng.sample(cards, cards.size) {
    arrivals.push(Arrival {
      bird,
      drill_in: if bird.drills() { rng.choice(Tree.all) } else { none },
    })
  }

  arrivals
}

// The same position always gives the same futures, so asking for a hint changes nothing.
fn Outlook.futures(self) -> List<Future> {
  claim result.size == future_count
  claim every future in result { is_possible(self, future) }

  var rng = random.stream(@stand.spring, @later_picks), futures = List<Future>()
  for _ in 0..future_count {
    this_spring = shuffled_arrivals(@flock, edit rng)
    futures.push(Future { this_spring, later: shuffled_arrivals(@undealt, edit rng) })
  }

  futures
}

// Returns how much this player gains on the others in one summer, added up over all of them.
fn Outlook.summer_lead(self, trees: Stand) -> Int {
  claim result.abs() <= most_lead

  var lead = 0
  for seat in 0..@players() {
    // These bound the lead, so that no sum of leads can overflow. Each rival that's been counted
    // has taken off one summer's fledglings at most.
    invariant -stand.most_fledglings * (seat - if seat > @seat { 1 } else { 0 }) <= lead

    // Only this player's own fledglings add to it, and they're counted just once.
    invariant lead <= if seat > @seat { most_lead } else { 0 }

    lead += trees.fledglings(seat) * if seat == @seat { @players() - 1 } else { -1 }
  }

  lead
}

fn Outlook.stand_after(self, pick: Pick) -> Stand {
  proved require any bird in @flock { game.is_pick_of(pick, bird) }

  bird = pick.bird_in(@flock) catch _ { panic("only legal picks are tried") }
  var trees = copy @stand
  _ = trees.admit(bird, @seat, pick.tree)
  trees
}

// Returns how far the pick puts this player ahead of the others, in all the springs that are left.
fn Outlook.lead_after(self, pick: Pick, future: Future) -> Int {
  proved require is_possible(self, future)
  proved require any bird in @flock { game.is_pick_of(pick, bird) }
  claim result.abs() <= most_lead * game.most_springs

  var arrivals = future.this_spring.filter(arrival => arrival.bird.strength != pick.strength)
  arrivals.truncate(@later_picks)
  @lead_from(@stand_after(pick), arrivals, future.later)
}

// Returns how far this player gets ahead, from the spring that `start` is in to the last. `soon`
// are the birds that have still to arrive in that spring.
fn Outlook.lead_from(self, take start: Stand, take soon: List<Arrival>, later: [Arrival]) -> Int {
  proved require 1 <= start.spring <= @springs and can_arrive(start, soon, later)
  proved require later.all_distinct(arrival => arrival.bird.strength)
  claim result.abs() <= most_lead * game.most_springs

  // Guessed birds drill, widen and evict, but they belong to an empty seat and score for nobody.
  nobody = @players()
  var trees = start, arrivals = soon, lead = 0, dealt = 0
  loop {
    invariant trees.spring <= @springs and lead.abs() <= most_lead * (trees.spring - 1)
    invariant dealt <= later.size and can_arrive(trees, arrivals, later[dealt..])

    for at, arrival in arrivals {
      invariant can_arrive(trees, arrivals[at..], later[dealt..])

      _ = trees.admit(arrival.bird, nobody, arrival.drill_in)
    }

    lead += @summer_lead(trees)
    if trees.spring >= @springs { return lead }
    _ = trees.pass_year()
    arrivals = copy later[dealt..].first_items(game.picks_each * @players())
    dealt += arrivals.size
  }
}

// How a game ends for one player. In this order, a loss is below a shared win, and that's below a
// win alone.
data Finish { is_win: Bool, is_sole_win: Bool }

Finish is Ordered

fn finish_of(scores: [Size], seat: Seat) -> Finish {
  proved require seat < scores.size
  claim result.is_win == is_a_winner(scores, seat)
  claim result.is_sole_win == is_only_winner(scores, seat)

  var is_sole_win = true
  for rival, score in scores {
    if score > scores[seat] { return Finish { is_win: false, is_sole_win: false } }
    if score == scores[seat] and rival != seat { is_sole_win = false }
  }

  Finish { is_win: true, is_sole_win }
}

fn Outlook.is_last_pick(self) -> Bool { @stand.spring == @springs and @later_picks == 0 }

// Returns the final scores, if this pick is the game's last.
fn Outlook.scores_after(self, pick: Pick) -> List<Size> {
  proved require any bird in @flock { game.is_pick_of(pick, bird) }
  claim result.size == @scores.size and every seat, score in result {
    score == @scores[seat] + stand.raised_by(@stand_after(pick), seat)
  }

  trees = @stand_after(pick)
  List.filled_by(@scores.size, seat => @scores[seat] + trees.fledglings(seat))
}

fn Outlook.finish_after(self, pick: Pick) -> Finish {
  proved require any bird in @flock { game.is_pick_of(pick, bird) }

  finish_of(@scores_after(pick), @seat)
}

// Returns the lead that the pick gives, added up over all these futures.
fn Outlook.total_lead(self, pick: Pick, futures: [Future]) -> Int {
  proved require futures.size == future_count
    and every future in futures { is_possible(self, future) }
  proved require any bird in @flock { game.is_pick_of(pick, bird) }

  futures.sum(future => @lead_after(pick, future))
}

fn Outlook.best_pick(self) -> Pick {
  claim terminates
  claim any bird in @flock { game.is_pick_of(result, bird) }
  claim if @is_last_pick() {
    every pick in game.legal_picks(@flock) { @finish_after(pick) <= @finish_after(result) }
  }

  picks = game.legal_picks(@flock)
  futures = @futures()

  // Before the last pick, the finish depends on what the others will do, so only the lead counts.
  best = if @is_last_pick() {
    picks.max_by(pick => (@finish_after(pick), @total_lead(pick, futures)))
  } else {
    picks.max_by(pick => @total_lead(pick, futures))
  }

  best else panic("a flock always has birds to spare")
}

// Returns the pick for the player whose turn it is.
pub fn choose_pick(current: Game) -> Pick uses nothing {
  require not current.turns.is_empty()
  claim terminates
  claim any bird in current.flock { game.is_pick_of(result, bird) }

  Outlook.of(current).best_pick()
}

// Returns how far this player gets ahead in the springs to come, if no other plate is fitted.
fn Outlook.lead_after_fitting(self, fitting: Fitting, future: Future) -> Int {
  proved require is_possible(self, future) and @stand.spring < @springs
  proved require if fitting is :plate(id) { id < @stand.holes.size }
  claim result.abs() <= most_lead * game.most_springs

  var trees = copy @stand
  if fitting is :plate(id) { trees.fit_plate(id) }
  _ = trees.pass_year()
  soon = future.later.first_items(game.picks_each * @players())
  @lead_from(trees, copy soon, future.later[soon.size..])
}

fn Outlook.best_fitting(self, plates: PlateCount) -> Fitting {
  proved require @stand.spring < @springs
  claim terminates
  claim if result is :plate(id) { stand.may_plate(@stand, @seat, id) }

  // A player with a plate for every autumn that's left has no reason to save one.
  autumns_left = @springs - @stand.spring
  least_gain = if plates < autumns_left { small_gain * (@players() - 1) * future_count } else { 0 }

  futures = @futures()
  var best = Fitting.pass
  var to_beat = futures.sum(future => @lead_after_fitting(:pass, future)) + least_gain
  for id in @stand.holes_to_plate(@seat) {
    lead = futures.sum(future => @lead_after_fitting(:plate(id), future))
    if lead > to_beat {
      best = :plate(id)
      to_beat = lead
    }
  }

  best
}

// Returns what the player whose turn it is in autumn does.
pub fn choose_fitting(current: Game) -> Fitting uses nothing {
  require not current.fitters.is_empty()
  claim terminates
  claim if result is :plate(id) { stand.may_plate(current.stand, current.fitters[0], id) }

  Outlook.of(current).best_fitting(current.plates[current.fitters[0]])
}

// The rest of this file is for the claims.

// Two games that look the same get the same pick, whichever flocks they'll go on to deal. A person
// who counts the cards knows which are left, but nothing about their order.
pub proof fn sees_no_hidden_card(one: Game, other: Game) {
  require not one.turns.is_empty() and one.turns == other.turns and one.scores == other.scores
  require one.stand == other.stand and one.flock == other.flock and one.springs == other.springs
  require one.undealt.all(card => other.undealt.has(card))
  require other.undealt.all(card => one.undealt.has(card))
  claim choose_pick(one) == choose_pick(other)

  same_members_sorted(one.undealt, other.undealt, (a, b) => a.strength < b.strength)
}

// The same goes for a turn in autumn.
pub proof fn plates_by_no_hidden_card(one: Game, other: Game) {
  require not one.fitters.is_empty() and one.fitters == other.fitters and one.plates == other.plates
  require one.stand == other.stand and one.flock == other.flock and one.scores == other.scores
  require one.springs == other.springs
  require one.undealt.all(card => other.undealt.has(card))
  require other.undealt.all(card => one.undealt.has(card))
  claim choose_fitting(one) == choose_fitting(other)

  same_members_sorted(one.undealt, other.undealt, (a, b) => a.strength < b.strength)
}

// Plays the game's last pick both as the computer would and in any other way, and scores both. If
// the other pick wins, so does the computer's, and alone if the other wins alone.
pub fn throws_away_no_win(current: Game, seat: Seat, other_pick: Pick) -> ProofOnly<Bool> {
  proved require current.stand.spring == current.springs and current.turns == [seat]
  proved require any bird in current.flock { game.is_pick_of(other_pick, bird) }
  claim succeeds and result

  pick = choose_pick(current)
  var chosen = copy current, other = copy current
  _ = chosen.draft(pick)
  _ = other.draft(other_pick)
  chosen.end_spring()
  other.end_spring()

  // The computer foresaw both results, and looked at the other pick too.
  outlook = Outlook.of(current)
  foreseen = (outlook.scores_after(pick), outlook.scores_after(other_pick))
  prove chosen.stand == outlook.stand_after(pick)
  prove other.stand == outlook.stand_after(other_pick)
  prove chosen.scores == foreseen.0
  prove other.scores == foreseen.1
  prove game.legal_picks(current.flock).has(other_pick)
  prove outlook.finish_after(other_pick) <= outlook.finish_after(pick)
  proof_only(
    (if is_a_winner(other.scores, seat) { is_a_winner(chosen.scores, seat) })
      and (if is_only_winner(other.scores, seat) { is_only_winner(chosen.scores, seat) })
  )
}

// One player's fledglings count once against each rival, and there are at most three.
const most_lead = 3 * stand.most_fledglings

spec fn are_drawn_from(cards: [Bird], arrivals: [Arrival]) -> Bool {
  arrivals.all_distinct(arrival => arrival.bird.strength)
    and every arrival in arrivals { cards.has(arrival.bird) }
}

spec fn is_possible(outlook: Outlook, future: Future) -> Bool {
  are_drawn_from(outlook.flock, future.this_spring)
    and are_drawn_from(outlook.undealt, future.later)
}

// None of the birds that are still to come is as strong as another, or as one in the stand.
spec fn can_arrive(trees: Stand, soon: [Arrival], later: [Arrival]) -> Bool {
  soon.all_distinct(arrival => arrival.bird.strength)
    and every arrival in soon { stand.is_new_to(trees, arrival.bird) }
    and every arrival in later {
      stand.is_new_to(trees, arrival.bird)
        and every other in soon { other.bird.strength != arrival.bird.strength }
    }
}

spec fn is_a_winner(scores: [Size], seat: Int) -> Bool {
  0 <= seat < scores.size and every score in scores { score <= scores[seat] }
}

spec fn is_only_winner(scores: [Size], seat: Int) -> Bool {
  0 <= seat < scores.size and every rival, score in scores { rival == seat or score < scores[seat] }
}

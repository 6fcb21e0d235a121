// Plays a game at the terminal.
import io
import ./board
import ./commands { Command, TypedFitting }
import ./computer
import ./game { Fitting, Game, Pick, PickRefusal }
import ./guide
import ./names
import ./nesting { Seat }
import ./stand { Stand }
import ./story

const not_a_pick = "That isn't a command. Type a bird's number, or help."
const not_a_fitting = "That isn't a command. Type a hole's name, or pass."

// What a player does with a turn, in spring or in autumn.
type Answer = pick(Pick) | fitting(Fitting)

// Why a plate can't go on the hole of this name.
type FittingRefusal = no_hole(Text) | has_plate(Text) | no_bird(Text)

fn say(lines: [Text]) {
  for line in lines { Console.print(line) }
}

// Asks until the player gives a legal answer. Returns none if they quit, or the input ends.
fn ask(current: Game, seat: Seat, edit input: io.Reader) -> Answer? {
  proved require is_turn_of(current, seat)
  claim if succeeds and result is some(answer) { is_legal(current, seat, answer) }

  // The turn goes to the first legal answer that's typed, and no other line can use it up.
  claim if succeeds and result is some(answer) {
    last io.Reader.read_line returned line and typed_answer(current, seat, line) == answer
  }

  claim every io.Reader.read_line returned line {
    if typed_answer(current, seat, line) is some(answer) { succeeds and result == answer }
  }

  // No line is read after that one.
  claim before io.Reader.read_line {
    every io.Reader.read_line returned line { typed_answer(current, seat, line) is none }
  }

  // A mistyped line can't end the game either.
  claim if succeeds and result is none {
    last io.Reader.read_line returned line and is_goodbye(line)
  }

  show_board(current, seat)
  loop {
    // No line so far has been a legal answer.
    invariant every io.Reader.read_line returned line { typed_answer(current, seat, line) is none }

    say(["", question(current, seat)])
    line = try input.read_line()
    match commands.parse(line) {
      some(:hint) => Console.print(hint(current))
      some(:look) => show_board(current, seat)
      some(:rules) => Console.print(guide.rules(current.springs))
      some(:help) => Console.print(guide.help)
      some(:quit) => return none
      attempt => if current.season is :spring {
        if accept_pick(current, seat, attempt) is some(pick) { return :pick(pick) }
      } else {
        if accept_fitting(current, seat, attempt) is some(fitting) { return :fitting(fitting) }
      }
    }
  }
}

fn show_board(current: Game, seat: Seat) {
  proved require is_turn_of(current, seat)

  if current.season is :spring {
    say(board.for_spring(current, seat))
  } else {
    say(board.for_autumn(current, seat))
  }
}

fn question(current: Game, seat: Seat) -> Text {
  proved require is_turn_of(current, seat)

  if current.season is :spring {
    "{names.player(seat)}, which bird? (a number, or help)"
  } else {
    "{names.player(seat)}, plate a hole? (a hole's name, or pass)"
  }
}

fn hint(current: Game) -> Text {
  proved require current.phase() is :draft(_) | :autumn(_)

  line = match computer_answer(current) {
    :pick(pick) => commands.spell_pick(pick)
    :fitting(fitting) => commands.spell_fitting(current.stand, fitting)
  }

  "A computer would type \"{line}\"."
}

fn computer_answer(current: Game) -> Answer {
  proved require current.phase() is :draft(_) | :autumn(_)

  if current.season is :spring {
    :pick(computer.choose_pick(current))
  } else {
    :fitting(computer.choose_fitting(current))
  }
}

// Returns the pick if the command makes a legal one. Otherwise it shows the `try`, or says what's
// wrong.
fn accept_pick(current: Game, seat: Seat, command: Command?) -> Pick? {
  proved require current.phase() == :draft(seat)
  claim result == legal_pick(current, command)

  {
    match command {
      some(:draft(pick)) => {
        _ = pick.bird_in(current.flock)
        return pick
      }
      some(:preview(pick)) => preview_pick(current, seat, pick)
      some(:fit(:plate(_)) | :preview_fit(:plate(_))) =>
        Console.print("Plates are fitted in autumn.")
      else => Console.print(not_a_pick)
    }
  } catch refusal {
    Console.print(explain_pick(refusal, is_try: command is some(:preview(_))))
  }

  none
}

// The same, for a plate or a pass.
fn accept_fitting(current: Game, seat: Seat, command: Command?) -> Fitting? {
  proved require current.phase() == :autumn(seat)
  claim result == legal_fitting(current.stand, seat, command)

  trees = current.stand
  {
    match command {
      some(:fit(typed)) => return check_fitting(trees, seat, typed)
      some(:preview_fit(typed)) =>
        say(story.forecast(trees, seat, check_fitting(trees, seat, typed)))
      else => Console.print(not_a_fitting)
    }
  } catch refusal {
    Console.print(explain_fitting(refusal))
  }

  none
}

// The bird joins a copy of the stand, so that the claims can take each `Game.draft` for a real
// pick.
fn preview_pick(current: Game, seat: Seat, pick: Pick) {
  proved require current.phase() == :draft(seat)

  bird = pick.bird_in(current.flock)
  var imagined = copy current.stand
  moves = imagined.admit(bird, seat, pick.tree)
  say(["", "{names.player(seat)} could draft {names.bird(bird)}."])
  say(story.arrival(imagined, bird, moves))
}

// Returns the turn that was typed, or fails with the first thing that's wrong with it.
fn check_fitting(trees: Stand, seat: Seat, typed: TypedFitting) -> Fitting {
  claim if succeeds {
    meant_fitting(trees, seat, typed) == result
  } else {
    meant_fitting(trees, seat, typed) is none
  }

  :plate(name) = typed else return :pass
  id = names.find_hole(trees, name) else fail FittingRefusal.no_hole(name)
  if trees.holes[id].has_plate { fail FittingRefusal.has_plate(name) }
  if not trees.holes_to_plate(seat).has(id) { fail FittingRefusal.no_bird(name) }
  :plate(id)
}

// The advice keeps a `try`, since a player who typed it without one would lose the turn.
fn explain_pick(refusal: PickRefusal, is_try: Bool) -> Text {
  prefix = if is_try { "try " } else { "" }
  match refusal {
    :not_in_flock(strength) => "There's no bird {strength} in the flock."
    :needs_tree(bird) =>
      "Name a tree for it to drill, as in \"{prefix}{bird.strength} oak\" (or ash, elm or fir)."
    :cannot_drill(bird) => "Only woodpeckers drill, so just type \"{prefix}{bird.strength}\"."
  }
}

fn explain_fitting(refusal: FittingRefusal) -> Text {
  match refusal {
    :no_hole(name) => "There's no hole {name}."
    :has_plate(name) => "{name} has a plate already."
    :no_bird(name) => "You have no bird in {name}."
  }
}

fn play_pick(edit current: Game, seat: Seat, pick: Pick) {
  proved require current.phase() == :draft(seat)
  claim before Game.draft(_, made) { made == pick }
  claim if succeeds { current.turns == (old current.turns)[1..] }

  bird = pick.bird_in(current.flock)
  moves = current.draft(pick)
  say(["", "{names.player(seat)} drafts {names.bird(bird)}."])
  say(story.arrival(current.stand, bird, moves))
}

fn play_fitting(edit current: Game, seat: Seat, fitting: Fitting) {
  proved require current.phase() == :autumn(seat)
  proved require if fitting is :plate(id) { stand.may_plate(current.stand, seat, id) }
  claim before Game.fit(_, made) { made == fitting }
  claim current.fitters == (old current.fitters)[1..]

  current.fit(fitting)
  Console.print(story.autumn_turn(current.stand, seat, fitting))
}

fn end_spring(edit current: Game) {
  proved require current.phase() is :summer

  before = copy current
  current.end_spring()
  say([""])
  say(board.holes(before.stand, before.springs))
  say(story.summer(before, current))
}

fn end_autumn(edit current: Game) {
  proved require current.phase() is :winter

  before = copy current.stand
  moves = current.end_autumn()
  say(story.winter(before, current.stand))
  say(story.spring(current, moves))
}

fn welcome(players: game.PlayerCount, springs: game.SpringCount, humans: Size) {
  if humans == 0 { return }
  say(["", guide.rules(springs), "", guide.help, ""])
  for seat in 0..players {
    name = names.player(seat)
    Console.print(if seat < humans { "You play {name}." } else { "The computer plays {name}." })
  }
}

// People have the first `humans` seats, and computers the rest.
pub fn play(take start: Game, humans: Size) {
  proved require start.stand.spring == 1 and start.season is :spring

  // A game that's played out has scored just as many summers as it has springs.
  claim before story.ending(_) { Game.end_spring.calls.size == (old start).springs }

  // A computer's seat gets just what the computer chose, which is proved to see no hidden card. A
  // person's gets just what they typed.
  claim before Game.draft(position, pick) {
    position.turns.first() is some(seat)
      and if seat >= humans {
        pick == computer.choose_pick(position)
      } else {
        last ask(seat: seat) returned some(:pick(typed)) and typed == pick
      }
  }

  claim before Game.fit(position, fitting) {
    position.fitters.first() is some(seat)
      and if seat >= humans {
        fitting == computer.choose_fitting(position)
      } else {
        last ask(seat: seat) returned some(:fitting(typed)) and typed == fitting
      }
  }

  // Each answer that a prompt accepts is played, and nobody is asked twice for the same turn.
  claim after ask(_, seat) returned some(:pick(pick)) { play_pick(_, seat, pick) called }
  claim after ask(_, seat) returned some(:fitting(fitting)) {
    play_fitting(_, seat, fitting) called
  }

  claim before ask(now) {
    every ask(then) returned _ { is_past_turn(then, now) }
  }

  // No turn is played but by the functions that tell of it.
  claim never uses Game.draft except [play_pick]
  claim never uses Game.fit except [play_fitting]

  // Only a prompt can give up the game.
  claim if succeeds { story.ending called or last ask returned none }

  // Input is only read as a prompt's lines, and none is lost in a second reader's buffer.
  claim never uses Stdin except [io.stdin, io.Reader.read_line]
  claim never uses io.Reader.read_line except [ask]
  claim io.stdin.calls.size <= 1

  var current = start, input = io.stdin()
  welcome(current.scores.size, current.springs, humans)
  say(story.spring(current, []))
  loop {
    invariant Game.end_spring.calls.size
      == current.stand.spring - if current.season is :spring { 1 } else { 0 }

    // Every turn that has been asked for has been played.
    invariant every ask(then) returned _ { is_past_turn(then, current) }

    match current.phase() {
      :draft(seat) | :autumn(seat) => {
        answer = if seat >= humans {
          computer_answer(current)
        } else {
          ask(current, seat, edit input) else break
        }

        match answer {
          :pick(pick) => play_pick(edit current, seat, pick) catch _ {
            panic("the pick was checked")
          }
          :fitting(fitting) => play_fitting(edit current, seat, fitting)
        }
      }
      :summer => end_spring(edit current)
      :winter => end_autumn(edit current)
      :over => {
        say(story.ending(current))
        return
      }
    }
  }

  Console.print("The game is left unfinished.")
}

// The rest of this file states the rules for the claims, apart from the code that follows them.

spec fn is_turn_of(current: Game, seat: Seat) -> Bool {
  current.phase() == :draft(seat) or current.phase() == :autumn(seat)
}

spec fn is_legal(current: Game, seat: Seat, answer: Answer) -> Bool {
  match answer {
    :pick(pick) => current.season is :spring
      and any bird in current.flock { game.is_pick_of(pick, bird) }
    :fitting(fitting) => current.season is :autumn
      and (if fitting is :plate(id) { stand.may_plate(current.stand, seat, id) })
  }
}

// Returns the legal answer that a line gives, if any.
spec fn typed_answer(current: Game, seat: Seat, line: List<u8>?) -> Answer? {
  command = commands.parse(try line)
  if current.season is :spring {
    :pick(try legal_pick(current, command))
  } else {
    :fitting(try legal_fitting(current.stand, seat, command))
  }
}

spec fn legal_pick(current: Game, command: Command?) -> Pick? {
  some(:draft(pick)) = command else return none
  if any bird in current.flock { game.is_pick_of(pick, bird) } { pick } else { none }
}

spec fn legal_fitting(trees: Stand, seat: Seat, command: Command?) -> Fitting? {
  some(:fit(typed)) = command else return none
  meant_fitting(trees, seat, typed)
}

// Returns none unless it's a pass, or the name of a hole that this player may plate.
spec fn meant_fitting(trees: Stand, seat: Seat, typed: TypedFitting) -> Fitting? {
  :plate(name) = typed else return :pass
  id = try names.find_hole(trees, name)
  if stand.may_plate(trees, seat, id) { :plate(id) } else { none }
}

// Whether the input has ended, or the line is `quit`.
spec fn is_goodbye(line: List<u8>?) -> Bool {
  typed = line else return true
  commands.parse(typed) is some(:quit)
}

// Whether the turn that was due `then` has been played by `now`.
spec fn is_past_turn(then: Game, now: Game) -> Bool {
  if then.stand.spring != now.stand.spring { return then.stand.spring < now.stand.spring }
  if then.season is :spring { return then.turns.size > now.turns.size }
  now.season is :autumn and then.fitters.size > now.fitters.size
}

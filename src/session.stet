// Plays a game at the terminal.
import io
import ./board
import ./commands { Command, TypedFitting }
import ./computer
import ./game { Fitting, Game, Pick, PickRefusal }
import ./guide
import ./names
import ./nesting { Seat }
import ./stand { Stand }
import ./story

const not_a_pick = "That isn't a command. Type a bird's number, or help."
const not_a_fitting = "That isn't a command. Type a hole's name, or pass."

// Why a plate can't go on the hole of this name.
type FittingRefusal = no_hole(Text) | has_plate(Text) | no_bird(Text)

fn say(lines: [Text]) {
  for line in lines { Console.print(line) }
}

// The advice keeps a `try`, since a player who typed it without one would lose the turn.
fn explain_pick(refusal: PickRefusal, command: Command) -> Text {
  prefix = if command is :preview(_) { "try " } else { "" }
  match refusal {
    :not_in_flock(strength) => "There's no bird {strength} in the flock."
    :needs_tree(bird) =>
      "Name a tree for it to drill, as in \"{prefix}{bird.strength} oak\" (or ash, elm or fir)."
    :cannot_drill(bird) => "Only woodpeckers drill, so just type \"{prefix}{bird.strength}\"."
  }
}

fn play_pick(edit current: Game, seat: Seat, pick: Pick) {
  proved require current.phase() == :draft(seat)
  claim before Game.draft(_, made) { made == pick }
  claim if succeeds { current.turns == (old current.turns)[1..] }

  bird = pick.bird_in(current.flock)
  moves = current.draft(pick)
  say(["", "{names.player(seat)} drafts {names.bird(bird)}."])
  say(story.arrival(current.stand, bird, moves))
}

// The bird joins a copy of the stand, so that the claims can take each `Game.draft` for a real
// pick.
fn preview_pick(current: Game, seat: Seat, pick: Pick) {
  proved require current.phase() == :draft(seat)

  bird = pick.bird_in(current.flock)
  var imagined = copy current.stand
  moves = imagined.admit(bird, seat, pick.tree)
  say(["", "{names.player(seat)} could draft {names.bird(bird)}."])
  say(story.arrival(imagined, bird, moves))
}

// Asks until the player makes a legal pick. Returns none if they quit, or the input ends.
fn ask(current: Game, seat: Seat, edit input: io.Reader) -> Pick? {
  proved require current.phase() == :draft(seat)
  claim if succeeds and result is some(pick) {
    any bird in current.flock { game.is_pick_of(pick, bird) }
  }

  // The turn goes to the first legal pick that's typed, and no other line can use it up.
  claim if succeeds and result is some(pick) {
    last commands.parse(_) returned command and command == Command.draft(pick)
  }

  claim every commands.parse(_) returned command {
    if command is some(:draft(pick)) and any bird in current.flock { game.is_pick_of(pick, bird) } {
      succeeds and result == pick
    }
  }

  // No line is read after that one, and none is skipped before it.
  claim before io.Reader.read_line {
    every io.Reader.read_line returned line { typed_pick(current, line) is none }
  }

  claim every io.Reader.read_line returned line {
    if typed_pick(current, line) is some(pick) { succeeds and result == pick }
  }

  // A mistyped line can't end the game either.
  claim if succeeds and result is none {
    last commands.parse(_) returned some(:quit) or last io.Reader.read_line returned none
  }

  say(board.for_spring(current, seat))
  loop {
    say(["", "{names.player(seat)}, which bird? (a number, or help)"])
    line = try input.read_line()
    command = commands.parse(line) else {
      Console.print(not_a_pick)
      continue
    }

    {
      match command {
        :draft(pick) => {
          _ = pick.bird_in(current.flock)
          return pick
        }
        :preview(pick) => preview_pick(current, seat, pick)
        :fit(typed) | :preview_fit(typed) =>
          Console.print(if typed is :pass { not_a_pick } else { "Plates are fitted in autumn." })
        :hint => Console.print(
          "A computer would type \"{commands.spell_pick(computer.choose_pick(current))}\"."
        )
        :look => say(board.for_spring(current, seat))
        :rules => Console.print(guide.rules(current.springs))
        :help => Console.print(guide.help)
        :quit => return none
      }
    } catch refusal {
      Console.print(explain_pick(refusal, command))
    }
  }
}

// Returns the turn that was typed, or fails with the first thing that's wrong with it.
fn check_fitting(trees: Stand, seat: Seat, typed: TypedFitting) -> Fitting {
  claim if succeeds {
    is_allowed(trees, seat, typed) and is_meant(trees, typed, result)
  } else {
    not is_allowed(trees, seat, typed)
  }

  :plate(name) = typed else return :pass
  id = names.find_hole(trees, name) else fail FittingRefusal.no_hole(name)
  if trees.holes[id].has_plate { fail FittingRefusal.has_plate(name) }
  if not trees.holes_to_plate(seat).has(id) { fail FittingRefusal.no_bird(name) }
  :plate(id)
}

fn explain_fitting(refusal: FittingRefusal) -> Text {
  match refusal {
    :no_hole(name) => "There's no hole {name}."
    :has_plate(name) => "{name} has a plate already."
    :no_bird(name) => "You have no bird in {name}."
  }
}

fn autumn_hint(current: Game) -> Text {
  proved require current.phase() is :autumn(_)

  line = commands.spell_fitting(current.stand, computer.choose_fitting(current))
  "A computer would type \"{line}\"."
}

// Asks until the player passes, or names a hole that they may plate. Returns none if they quit, or
// the input ends.
fn ask_fitting(current: Game, seat: Seat, edit input: io.Reader) -> Fitting? {
  proved require current.phase() == :autumn(seat)
  claim if succeeds and result is some(:plate(id)) { stand.may_plate(current.stand, seat, id) }

  // The turn goes to the first legal plate or pass that's typed, and no other line can use it up.
  claim if succeeds and result is some(fitting) {
    last commands.parse(_) returned some(:fit(typed)) and is_meant(current.stand, typed, fitting)
  }

  claim every commands.parse(_) returned command {
    if command is some(:fit(typed)) and is_allowed(current.stand, seat, typed) {
      succeeds and result is some(fitting) and is_meant(current.stand, typed, fitting)
    }
  }

  // No line is read after that one, and none is skipped before it.
  claim before io.Reader.read_line {
    every io.Reader.read_line returned line { typed_fitting(current.stand, seat, line) is none }
  }

  claim every io.Reader.read_line returned line {
    if typed_fitting(current.stand, seat, line) is some(typed) {
      succeeds and result is some(fitting) and is_meant(current.stand, typed, fitting)
    }
  }

  // A mistyped line can't end the game either.
  claim if succeeds and result is none {
    last commands.parse(_) returned some(:quit) or last io.Reader.read_line returned none
  }

  trees = current.stand
  say(board.for_autumn(current, seat))
  loop {
    say(["", "{names.player(seat)}, plate a hole? (a hole's name, or pass)"])
    line = try input.read_line()
    command = commands.parse(line) else {
      Console.print(not_a_fitting)
      continue
    }

    {
      match command {
        :fit(typed) => return check_fitting(trees, seat, typed)
        :preview_fit(typed) => say(story.forecast(trees, seat, check_fitting(trees, seat, typed)))
        :draft(_) | :preview(_) => Console.print(not_a_fitting)
        :hint => Console.print(autumn_hint(current))
        :look => say(board.for_autumn(current, seat))
        :rules => Console.print(guide.rules(current.springs))
        :help => Console.print(guide.help)
        :quit => return none
      }
    } catch refusal {
      Console.print(explain_fitting(refusal))
    }
  }
}

fn end_spring(edit current: Game) {
  proved require current.phase() is :summer

  before = copy current
  current.end_spring()
  say([""])
  say(board.holes(before.stand, before.springs))
  say(story.summer(before, current))
}

fn end_autumn(edit current: Game) {
  proved require current.phase() is :winter

  before = copy current.stand
  moves = current.end_autumn()
  say(story.winter(before, current.stand))
  say(story.spring(current, moves))
}

fn welcome(players: game.PlayerCount, springs: game.SpringCount, humans: Size) {
  if humans == 0 { return }
  say(["", guide.rules(springs), "", guide.help, ""])
  for seat in 0..players {
    name = names.player(seat)
    Console.print(if seat < humans { "You play {name}." } else { "The computer plays {name}." })
  }
}

// People have the first `humans` seats, and computers the rest.
pub fn play(take start: Game, humans: Size) {
  proved require start.stand.spring == 1 and start.season is :spring

  // A game that's played out has scored just as many summers as it has springs.
  claim before story.ending(_) { Game.end_spring.calls.size == (old start).springs }

  // A computer's seat gets just what the computer chose, which is proved to see no hidden card. A
  // person's gets just what they typed.
  claim before Game.draft(position, pick) {
    position.turns.first() is some(seat)
      and if seat >= humans {
        pick == computer.choose_pick(position)
      } else {
        last ask(seat: seat) returned typed and typed == pick
      }
  }

  claim before Game.fit(position, fitting) {
    position.fitters.first() is some(seat)
      and if seat >= humans {
        fitting == computer.choose_fitting(position)
      } else {
        last ask_fitting(seat: seat) returned typed and typed == fitting
      }
  }

  // Each pick that a prompt accepts is played, and nobody is asked twice for the same turn.
  claim after ask(_, seat) returned some(pick) { play_pick(_, seat, pick) called }
  claim before ask(now) {
    every ask(then) returned _ { is_past_pick(then, now) }
  }

  claim before ask_fitting(now) {
    every ask_fitting(then) returned _ { is_past_fitting(then, now) }
  }

  // No pick is made but by the function that tells of it.
  claim never uses Game.draft except [play_pick]

  // Only a prompt can give up the game.
  claim if succeeds {
    story.ending called or last ask returned none or last ask_fitting returned none
  }

  // Input is only read as a prompt's lines, and none is lost in a second reader's buffer.
  claim never uses Stdin except [io.stdin, io.Reader.read_line]
  claim never uses io.Reader.read_line except [ask, ask_fitting]
  claim io.stdin.calls.size <= 1

  var current = start, input = io.stdin()
  welcome(current.scores.size, current.springs, humans)
  say(story.spring(current, []))
  loop {
    invariant Game.end_spring.calls.size
      == current.stand.spring - if current.season is :spring { 1 } else { 0 }

    // Every turn that has been asked for has been played.
    invariant every ask(then) returned _ { is_past_pick(then, current) }
    invariant every ask_fitting(then) returned _ { is_past_fitting(then, current) }

    match current.phase() {
      :draft(seat) => {
        pick = if seat >= humans {
          computer.choose_pick(current)
        } else {
          ask(current, seat, edit input) else break
        }

        play_pick(edit current, seat, pick) catch _ { panic("the pick was checked") }
      }
      :summer => end_spring(edit current)
      :autumn(seat) => {
        fitting = if seat >= humans {
          computer.choose_fitting(current)
        } else {
          ask_fitting(current, seat, edit input) else break
        }

        current.fit(fitting)
        Console.print(story.autumn_turn(current.stand, seat, fitting))
      }
      :winter => end_autumn(edit current)
      :over => {
        say(story.ending(current))
        return
      }
    }
  }

  Console.print("The game is left unfinished.")
}

// The rest of this file states the rules for the claims, apart from the code that follows them.

// Returns the legal pick that a line makes, if any.
spec fn typed_pick(current: Game, line: List<u8>?) -> Pick? {
  some(:draft(pick)) = commands.parse(try line) else return none
  if any bird in current.flock { game.is_pick_of(pick, bird) } { pick } else { none }
}

spec fn typed_fitting(trees: Stand, seat: Seat, line: List<u8>?) -> TypedFitting? {
  some(:fit(typed)) = commands.parse(try line) else return none
  if is_allowed(trees, seat, typed) { typed } else { none }
}

// Whether the pick that was due `then` has been made by `now`.
spec fn is_past_pick(then: Game, now: Game) -> Bool {
  then.stand.spring < now.stand.spring
    or (then.stand.spring == now.stand.spring and then.turns.size > now.turns.size)
}

// The same, for a turn in autumn.
spec fn is_past_fitting(then: Game, now: Game) -> Bool {
  then.stand.spring < now.stand.spring
    or (then.stand.spring == now.stand.spring
      and now.season is :autumn
      and then.fitters.size > now.fitters.size)
}

spec fn is_allowed(trees: Stand, seat: Seat, typed: TypedFitting) -> Bool {
  :plate(name) = typed else return true
  names.find_hole(trees, name) is some(id) and stand.may_plate(trees, seat, id)
}

spec fn is_meant(trees: Stand, typed: TypedFitting, fitting: Fitting) -> Bool {
  :plate(name) = typed else return fitting is :pass
  fitting is :plate(id) and names.find_hole(trees, name) == id
}

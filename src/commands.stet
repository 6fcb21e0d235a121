// Reads what a player types.
import ./birds { Species, Tree }
import ./game { Fitting, Pick }
import ./names
import ./stand { Stand }

// A turn in autumn as it was typed. There may be no hole of that name.
pub type TypedFitting = plate(Text) | pass

pub type Command =
  | draft(Pick)
  | preview(Pick)
  | fit(TypedFitting)
  | preview_fit(TypedFitting)
  | hint
  | look
  | rules
  | help
  | quit

// Reads a pick such as `41` or `23 fir`. The bird's species may come first, as on the board.
fn parse_pick(words: [Text]) -> Pick? {
  if words.first() is some(first) and Species.from_name(first) is some(species) {
    pick = try parse_number_and_tree(words[1..])

    // A slip in the number mustn't draft another kind of bird than the one that was named.
    is_match = birds.deck().any(bird => bird.species == species and bird.strength == pick.strength)
    return if is_match { pick } else { none }
  }

  parse_number_and_tree(words)
}

fn parse_number_and_tree(words: [Text]) -> Pick? {
  match words {
    [number] => Pick { strength: try number.to_int() }
    [number, tree] => Pick { strength: try number.to_int(), tree: try Tree.from_name(tree) }
    else => none
  }
}

fn parse_fitting(words: [Text]) -> TypedFitting? {
  match words {
    ["pass"] => :pass
    [name] | ["plate", name] if is_hole_name(name) => :plate(name)
    else => none
  }
}

// A hole's name is a tree and a number, such as `ash2`.
fn is_hole_name(word: Str) -> Bool {
  Tree.all.any(tree => {
    digits = word.strip_prefix(tree.name) else return false
    not digits.is_empty() and digits.bytes.all(byte => byte.is_digit())
  })
}

// Returns none if the line isn't a command.
pub fn parse(line: [u8]) -> Command? {
  text = (try line.utf8()).lower_ascii()
  words: List<Text> = text.words().map(word => copy word)
  match words {
    [] | ["look"] => :look
    ["hint"] => :hint
    ["rules"] => :rules
    ["help"] | ["?"] => :help
    ["quit"] => :quit
    ["try", ..] if parse_fitting(words[1..]) is some(typed) => :preview_fit(typed)
    ["try", ..] => :preview(try parse_pick(words[1..]))
    ["draft", ..] => :draft(try parse_pick(words[1..]))
    _ if parse_fitting(words) is some(typed) => :fit(typed)
    else => :draft(try parse_pick(words))
  }
}

// Returns what to type for a pick.
pub fn spell_pick(pick: Pick) -> Text {
  if pick.tree is some(tree) { "{pick.strength} {tree.name}" } else { "{pick.strength}" }
}

// Returns what to type for a turn in autumn.
pub fn spell_fitting(trees: Stand, fitting: Fitting) -> Text {
  proved require if fitting is :plate(id) { id < trees.holes.size }

  if fitting is :plate(id) { names.hole(trees, id) } else { "pass" }
}

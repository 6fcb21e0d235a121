import ./samples { Site, holes_at }

test "a pick is a number, and perhaps a tree" {
  expect parse("41") == :draft(Pick { strength: 41 })
  expect parse("  Draft\t23 FIR ") == :draft(Pick { strength: 23, tree: :fir })
  expect parse("try 23 oak") == :preview(Pick { strength: 23, tree: :oak })
}

test "a species may be named, if it's the right one" {
  expect parse("owl 55") == :draft(Pick { strength: 55 })
  expect parse("try woodpecker 23 elm") == :preview(Pick { strength: 23, tree: :elm })
  expect parse(each("owl 5", "owl 61", "wren 0", "wren -1")) is none
}

test "a turn in autumn is a hole's name or pass, and either may be tried" {
  expect parse(each("ash2", "plate ash2", " PLATE\tAsh2 ")) == :fit(:plate("ash2"))
  expect parse(each("try oak12", "Try plate OAK12")) == :preview_fit(:plate("oak12"))
  expect parse("Pass") == :fit(:pass) and parse("try pass") == :preview_fit(:pass)
}

test "a hole's number is kept as it was typed, so that a slip names no other hole" {
  name = each("elm0", "elm02", "fir99999999999999999999")
  expect parse(name) == :fit(:plate(name))
}

test "a turn in autumn is nothing more or less" {
  line = each(
    "ash",
    "ash 2",
    "ash+2",
    "ash2x",
    "yew1",
    "ash1 ash2",
    "plate",
    "plate 41",
    "plate pass",
    "pass ash2",
    "draft ash2",
    "plate try ash2",
    "try try ash2",
  )
  expect parse(line) is none and parse("try {line}") is none
}

test "the other commands are single words" {
  expect parse("") == :look and parse("look") == :look and parse("hint") == :hint
  expect parse("rules") == :rules and parse("?") == :help and parse("QUIT") == :quit
}

test "anything else is refused" {
  expect parse(each("try", "owl", "23 yew", "23 oak oak", "quit now", "4.5")) is none
  expect parse("99999999999999999999") is none
  expect parse([0xff]) is none
}

test "every pick reads back as it's spelled" (pick: Pick) {
  expect parse(spell_pick(pick)) == :draft(pick)
}

test "every turn in autumn reads back as it's spelled" (sites: List<Site>) {
  trees = Stand.new(holes_at(sites))
  expect parse(spell_fitting(trees, :pass)) == :fit(:pass)
  for id in 0..sites.size {
    expect parse(spell_fitting(trees, :plate(id))) is some(:fit(:plate(name)))
      and names.find_hole(trees, name) == id
  }
}

test "no line makes it panic" (line: List<u8>) { _ = parse(line) }

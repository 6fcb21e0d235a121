test "the rules give every number on the cards" {
  expect species_table() == [
    "  Bird        Strength  Entrance  Widens  Stays      oak  ash  elm  fir",
    "  wren        1-18      2-4 cm    -       2 springs  5    6    7    4",
    "  woodpecker  19-36     3-6 cm    +1 cm   3 springs  2    2    2    2",
    "    own hole                                         5    6    4    3",
    "  starling    37-51     4-8 cm    +2 cm   3 springs  4    5    3    2",
    "  owl         52-60     7-12 cm   -       4 springs  4    1    2    3",
  ]
}

test "the rules begin with the length of this game" {
  springs = each(3..11)
  expect rules(springs).starts_with("Draft 2 birds a spring, for {springs} springs. ")
}

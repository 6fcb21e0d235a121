Tenants of the Old Oak (seed 6)

Draft 2 birds a spring, for 6 springs. Whoever raises the most fledglings wins.

  Bird        Strength  Entrance  Widens  Stays      oak  ash  elm  fir
  wren        1-18      2-4 cm    -       2 springs  5    6    7    4
  woodpecker  19-36     3-6 cm    +1 cm   3 springs  2    2    2    2
    own hole                                         5    6    4    3
  starling    37-51     4-8 cm    +2 cm   3 springs  4    5    3    2
  owl         52-60     7-12 cm   -       4 springs  4    1    2    3

- A bird's number is its strength. Under each tree is how many fledglings
  it raises there each summer.
- A bird takes the hole that fits it where it raises the most, and of two
  that are as good, the one that was made first. If a weaker bird is there,
  even one of yours, that bird is put out and goes to its own next choice.
- A bird with no hole waits, and moves in as soon as it can win one.
- A woodpecker drills a 3 cm hole as it arrives, in a tree that you choose.
  It raises more there than elsewhere, for as long as it can keep it.
- Each year, tenants widen their holes, and holes never shrink. Then birds
  whose time is up leave, and the rest settle again.
- Whoever trails picks first and last.
- Each autumn, from the leader down, you may spend one of your plates on a
  hole where your bird nests. That hole, marked |, never widens again.

Type one of these:
  41          draft bird 41
  23 fir      draft woodpecker 23, and drill in the fir (or oak, ash or elm)
  try 41      see the chain that a pick would set off, without making it
  ash2        in autumn, fit a plate to ash2
  pass        in autumn, keep your plates
  try ash2    in autumn, see what winter would bring (or try pass)
  hint        ask what a computer player would pick
  look        show the holes and the flock again
  rules       show the rules
  help        show this list
  quit        leave the game

You play Red.
You play Blue.

=== Spring 1 of 6 ===
Order of picks: Red, Blue, Blue, Red.

Raised (+nesting): Red 0 (+0), Blue 0 (+0)
Plates left: Red 2, Blue 2

  Hole  Made  Entrance  cm  Tenant  Raises  Until
  oak1  1st   ########  8   -
  oak2  3rd   #####     5   -
  oak3  6th   ######    6   -
  ash1  4th   ####      4   -
  elm1  5th   ##        2   -
  fir1  2nd   ###       3   -

  Flock        Needs    If you draft it now
  owl 60       7-12 cm  raises 4 in oak1
  owl 57       7-12 cm  raises 4 in oak1
  starling 48  4-8 cm   raises 5 in ash1
  starling 44  4-8 cm   raises 5 in ash1
  wren 18      2-4 cm   raises 7 in elm1
  wren 2       2-4 cm   raises 7 in elm1

Still to pick in spring 1: Red, Blue, Blue, Red.

Red, which bird? (a number, or help)

Red drafts owl 60.
  1. Red's owl 60 takes oak1.

Raised (+nesting): Red 0 (+4), Blue 0 (+0)
Plates left: Red 2, Blue 2

  Hole  Made  Entrance  cm  Tenant        Raises  Until
  oak1  1st   ########  8   Red's owl 60  4       summer 4
  oak2  3rd   #####     5   -
  oak3  6th   ######    6   -
  ash1  4th   ####      4   -
  elm1  5th   ##        2   -
  fir1  2nd   ###       3   -

  Flock        Needs    If you draft it now
  owl 57       7-12 cm  waits for a hole
  starling 48  4-8 cm   raises 5 in ash1
  starling 44  4-8 cm   raises 5 in ash1
  wren 18      2-4 cm   raises 7 in elm1
  wren 2       2-4 cm   raises 7 in elm1

Still to pick in spring 1: Blue, Blue, Red.

Blue, which bird? (a number, or help)

Blue drafts owl 57.
  It finds no hole that it can win, and waits.

Raised (+nesting): Red 0 (+4), Blue 0 (+0)
Plates left: Red 2, Blue 2

  Hole  Made  Entrance  cm  Tenant         Raises  Until
  oak1  1st   ########  8   Red's owl 60   4       summer 4
  oak2  3rd   #####     5   -
  oak3  6th   ######    6   -
  ash1  4th   ####      4   -
  elm1  5th   ##        2   -
  fir1  2nd   ###       3   -
  -           waiting       Blue's owl 57  0       summer 4

  Flock        Needs   If you draft it now
  starling 48  4-8 cm  raises 5 in ash1
  starling 44  4-8 cm  raises 5 in ash1
  wren 18      2-4 cm  raises 7 in elm1
  wren 2       2-4 cm  raises 7 in elm1

Still to pick in spring 1: Blue, Red.

Blue, which bird? (a number, or help)

Blue drafts wren 18.
  1. Blue's wren 18 takes elm1.

Raised (+nesting): Red 0 (+4), Blue 0 (+7)
Plates left: Red 2, Blue 2

  Hole  Made  Entrance  cm  Tenant          Raises  Until
  oak1  1st   ########  8   Red's owl 60    4       summer 4
  oak2  3rd   #####     5   -
  oak3  6th   ######    6   -
  ash1  4th   ####      4   -
  elm1  5th   ##        2   Blue's wren 18  7       summer 2
  fir1  2nd   ###       3   -
  -           waiting       Blue's owl 57   0       summer 4

  Flock        Needs   If you draft it now
  starling 48  4-8 cm  raises 5 in ash1
  starling 44  4-8 cm  raises 5 in ash1
  wren 2       2-4 cm  raises 6 in ash1

Still to pick in spring 1: Red.

Red, which bird? (a number, or help)

Red drafts wren 2.
  1. Red's wren 2 takes ash1.

  Hole  Made  Entrance  cm  Tenant          Raises  Until
  oak1  1st   ########  8   Red's owl 60    4       summer 4
  oak2  3rd   #####     5   -
  oak3  6th   ######    6   -
  ash1  4th   ####      4   Red's wren 2    6       summer 2
  elm1  5th   ##        2   Blue's wren 18  7       summer 2
  fir1  2nd   ###       3   -
  -           waiting       Blue's owl 57   0       summer 4

Summer 1. The young leave their nests.
  Red raises 10 fledglings, for 10 in all.
  Blue raises 7 fledglings, for 7 in all.
Autumn 1.

Plates left: Red 2, Blue 2

  Hole  Made  Entrance  cm  Tenant          Raises  Until
  oak1  1st   ########  8   Red's owl 60    4       summer 4
  oak2  3rd   #####     5   -
  oak3  6th   ######    6   -
  ash1  4th   ####      4   Red's wren 2    6       summer 2
  elm1  5th   ##        2   Blue's wren 18  7       summer 2
  fir1  2nd   ###       3   -
  -           waiting       Blue's owl 57   0       summer 4

Red may plate oak1 or ash1.

Red, plate a hole? (a hole's name, or pass)

Red could pass. If no more plates are fitted:
  Nothing changes.
  No bird moves.

Red, plate a hole? (a hole's name, or pass)
  Red passes.

Plates left: Red 2, Blue 2

  Hole  Made  Entrance  cm  Tenant          Raises  Until
  oak1  1st   ########  8   Red's owl 60    4       summer 4
  oak2  3rd   #####     5   -
  oak3  6th   ######    6   -
  ash1  4th   ####      4   Red's wren 2    6       summer 2
  elm1  5th   ##        2   Blue's wren 18  7       summer 2
  fir1  2nd   ###       3   -
  -           waiting       Blue's owl 57   0       summer 4

Blue may plate elm1.

Blue, plate a hole? (a hole's name, or pass)
  Blue passes.
Winter 1.
  Nothing changes.

=== Spring 2 of 6 ===
Order of picks: Blue, Red, Red, Blue.

Raised (+nesting): Red 10 (+10), Blue 7 (+7)
Plates left: Red 2, Blue 2

  Hole  Made  Entrance  cm  Tenant          Raises  Until
  oak1  1st   ########  8   Red's owl 60    4       summer 4
  oak2  3rd   #####     5   -
  oak3  6th   ######    6   -
  ash1  4th   ####      4   Red's wren 2    6       summer 2
  elm1  5th   ##        2   Blue's wren 18  7       summer 2
  fir1  2nd   ###       3   -
  -           waiting       Blue's owl 57   0       summer 4

  Flock          Needs    If you draft it now
  owl 58         7-12 cm  waits for a hole
  owl 53         7-12 cm  waits for a hole
  woodpecker 36  3-6 cm   raises in its new hole: oak 5, ash 6, elm 4, fir 3
  wren 13        2-4 cm   raises 6 in ash1, 1 eviction
  wren 11        2-4 cm   raises 6 in ash1, 1 eviction
  wren 8         2-4 cm   raises 6 in ash1, 1 eviction

Still to pick in spring 2: Blue, Red, Red, Blue.

Blue, which bird? (a number, or help)
The game is left unfinished.

Tenants of the Old Oak (seed 4)

Draft 2 birds a spring, for 6 springs. Whoever raises the most fledglings wins.

  Bird        Strength  Entrance  Widens  Stays      oak  ash  elm  fir
  wren        1-18      2-4 cm    -       2 springs  5    6    7    4
  woodpecker  19-36     3-6 cm    +1 cm   3 springs  2    2    2    2
    own hole                                         5    6    4    3
  starling    37-51     4-8 cm    +2 cm   3 springs  4    5    3    2
  owl         52-60     7-12 cm   -       4 springs  4    1    2    3

- A bird's number is its strength. Under each tree is how many fledglings
  it raises there each summer.
- A bird takes the hole that fits it where it raises the most, and of two
  that are as good, the one that was made first. If a weaker bird is there,
  even one of yours, that bird is put out and goes to its own next choice.
- A bird with no hole waits, and moves in as soon as it can win one.
- A woodpecker drills a 3 cm hole as it arrives, in a tree that you choose.
  It raises more there than elsewhere, for as long as it can keep it.
- Each year, tenants widen their holes, and holes never shrink. Then birds
  whose time is up leave, and the rest settle again.
- Whoever trails picks first and last.
- Each autumn, from the leader down, you may spend one of your plates on a
  hole where your bird nests. That hole, marked |, never widens again.

Type one of these:
  41          draft bird 41
  23 fir      draft woodpecker 23, and drill in the fir (or oak, ash or elm)
  try 41      see the chain that a pick would set off, without making it
  ash2        in autumn, fit a plate to ash2
  pass        in autumn, keep your plates
  try ash2    in autumn, see what winter would bring (or try pass)
  hint        ask what a computer player would pick
  look        show the holes and the flock again
  rules       show the rules
  help        show this list
  quit        leave the game

You play Red.
You play Blue.

=== Spring 1 of 6 ===
Order of picks: Blue, Red, Red, Blue.

Raised (+nesting): Red 0 (+0), Blue 0 (+0)
Plates left: Red 2, Blue 2

  Hole  Made  Entrance  cm  Tenant  Raises  Until
  oak1  1st   ########  8   -
  oak2  5th   ##        2   -
  oak3  6th   ######    6   -
  ash1  2nd   ###       3   -
  elm1  4th   ####      4   -
  fir1  3rd   #####     5   -

  Flock          Needs    If you draft it now
  owl 57         7-12 cm  raises 4 in oak1
  starling 46    4-8 cm   raises 4 in oak1
  starling 39    4-8 cm   raises 4 in oak1
  woodpecker 32  3-6 cm   raises in its new hole: oak 5, ash 6, elm 4, fir 3
  woodpecker 21  3-6 cm   raises in its new hole: oak 5, ash 6, elm 4, fir 3
  wren 3         2-4 cm   raises 7 in elm1

Still to pick in spring 1: Blue, Red, Red, Blue.

Blue, which bird? (a number, or help)

Blue drafts starling 46.
  1. Blue's starling 46 takes oak1.

Raised (+nesting): Red 0 (+0), Blue 0 (+4)
Plates left: Red 2, Blue 2

  Hole  Made  Entrance    cm      Tenant              Raises  Until
  oak1  1st   ########++  8 > 10  Blue's starling 46  4       summer 3
  oak2  5th   ##          2       -
  oak3  6th   ######      6       -
  ash1  2nd   ###         3       -
  elm1  4th   ####        4       -
  fir1  3rd   #####       5       -

  Flock          Needs    If you draft it now
  owl 57         7-12 cm  raises 4 in oak1, 1 eviction
  starling 39    4-8 cm   raises 4 in oak3
  woodpecker 32  3-6 cm   raises in its new hole: oak 5, ash 6, elm 4, fir 3
  woodpecker 21  3-6 cm   raises in its new hole: oak 5, ash 6, elm 4, fir 3
  wren 3         2-4 cm   raises 7 in elm1

Still to pick in spring 1: Red, Red, Blue.

Red, which bird? (a number, or help)

Red drafts starling 39.
  1. Red's starling 39 takes oak3.

Raised (+nesting): Red 0 (+4), Blue 0 (+4)
Plates left: Red 2, Blue 2

  Hole  Made  Entrance    cm      Tenant              Raises  Until
  oak1  1st   ########++  8 > 10  Blue's starling 46  4       summer 3
  oak2  5th   ##          2       -
  oak3  6th   ######++    6 > 8   Red's starling 39   4       summer 3
  ash1  2nd   ###         3       -
  elm1  4th   ####        4       -
  fir1  3rd   #####       5       -

  Flock          Needs    If you draft it now
  owl 57         7-12 cm  raises 4 in oak1, 2 evictions
  woodpecker 32  3-6 cm   raises in its new hole: oak 5, ash 6, elm 4, fir 3
  woodpecker 21  3-6 cm   raises in its new hole: oak 5, ash 6, elm 4, fir 3
  wren 3         2-4 cm   raises 7 in elm1

Still to pick in spring 1: Red, Blue.

Red, which bird? (a number, or help)

Red drafts wren 3.
  1. Red's wren 3 takes elm1.

Raised (+nesting): Red 0 (+11), Blue 0 (+4)
Plates left: Red 2, Blue 2

  Hole  Made  Entrance    cm      Tenant              Raises  Until
  oak1  1st   ########++  8 > 10  Blue's starling 46  4       summer 3
  oak2  5th   ##          2       -
  oak3  6th   ######++    6 > 8   Red's starling 39   4       summer 3
  ash1  2nd   ###         3       -
  elm1  4th   ####        4       Red's wren 3        7       summer 2
  fir1  3rd   #####       5       -

  Flock          Needs    If you draft it now
  owl 57         7-12 cm  raises 4 in oak1, 3 evictions
  woodpecker 32  3-6 cm   raises in its new hole: oak 5, ash 6, elm 4, fir 3
  woodpecker 21  3-6 cm   raises in its new hole: oak 5, ash 6, elm 4, fir 3

Still to pick in spring 1: Blue.

Blue, which bird? (a number, or help)

Blue could draft owl 57.
  1. Blue's owl 57 takes oak1 from Blue's starling 46.
  2. Blue's starling 46, put out of oak1, takes oak3 from Red's starling 39.
  3. Red's starling 39, put out of oak3, takes elm1 from Red's wren 3.
  4. Red's wren 3, put out of elm1, takes ash1.

Blue, which bird? (a number, or help)

Raised (+nesting): Red 0 (+11), Blue 0 (+4)
Plates left: Red 2, Blue 2

  Hole  Made  Entrance    cm      Tenant              Raises  Until
  oak1  1st   ########++  8 > 10  Blue's starling 46  4       summer 3
  oak2  5th   ##          2       -
  oak3  6th   ######++    6 > 8   Red's starling 39   4       summer 3
  ash1  2nd   ###         3       -
  elm1  4th   ####        4       Red's wren 3        7       summer 2
  fir1  3rd   #####       5       -

  Flock          Needs    If you draft it now
  owl 57         7-12 cm  raises 4 in oak1, 3 evictions
  woodpecker 32  3-6 cm   raises in its new hole: oak 5, ash 6, elm 4, fir 3
  woodpecker 21  3-6 cm   raises in its new hole: oak 5, ash 6, elm 4, fir 3

Still to pick in spring 1: Blue.

Blue, which bird? (a number, or help)

Blue drafts owl 57.
  1. Blue's owl 57 takes oak1 from Blue's starling 46.
  2. Blue's starling 46, put out of oak1, takes oak3 from Red's starling 39.
  3. Red's starling 39, put out of oak3, takes elm1 from Red's wren 3.
  4. Red's wren 3, put out of elm1, takes ash1.

  Hole  Made  Entrance  cm     Tenant              Raises  Until
  oak1  1st   ########  8      Blue's owl 57       4       summer 4
  oak2  5th   ##        2      -
  oak3  6th   ######++  6 > 8  Blue's starling 46  4       summer 3
  ash1  2nd   ###       3      Red's wren 3        6       summer 2
  elm1  4th   ####++    4 > 6  Red's starling 39   3       summer 3
  fir1  3rd   #####     5      -

Summer 1. The young leave their nests.
  Red raises 9 fledglings, for 9 in all.
  Blue raises 8 fledglings, for 8 in all.
Autumn 1.

Plates left: Red 2, Blue 2

  Hole  Made  Entrance  cm     Tenant              Raises  Until
  oak1  1st   ########  8      Blue's owl 57       4       summer 4
  oak2  5th   ##        2      -
  oak3  6th   ######++  6 > 8  Blue's starling 46  4       summer 3
  ash1  2nd   ###       3      Red's wren 3        6       summer 2
  elm1  4th   ####++    4 > 6  Red's starling 39   3       summer 3
  fir1  3rd   #####     5      -

Red may plate ash1 or elm1.

Red, plate a hole? (a hole's name, or pass)
The game is left unfinished.

Tenants of the Old Oak (seed 3)

Draft 2 birds a spring, for 6 springs. Whoever raises the most fledglings wins.

  Bird        Strength  Entrance  Widens  Stays      oak  ash  elm  fir
  wren        1-18      2-4 cm    -       2 springs  5    6    7    4
  woodpecker  19-36     3-6 cm    +1 cm   3 springs  2    2    2    2
    own hole                                         5    6    4    3
  starling    37-51     4-8 cm    +2 cm   3 springs  4    5    3    2
  owl         52-60     7-12 cm   -       4 springs  4    1    2    3

- A bird's number is its strength. Under each tree is how many fledglings
  it raises there each summer.
- A bird takes the hole that fits it where it raises the most, and of two
  that are as good, the one that was made first. If a weaker bird is there,
  even one of yours, that bird is put out and goes to its own next choice.
- A bird with no hole waits, and moves in as soon as it can win one.
- A woodpecker drills a 3 cm hole as it arrives, in a tree that you choose.
  It raises more there than elsewhere, for as long as it can keep it.
- Each year, tenants widen their holes, and holes never shrink. Then birds
  whose time is up leave, and the rest settle again.
- Whoever trails picks first and last.
- Each autumn, from the leader down, you may spend one of your plates on a
  hole where your bird nests. That hole, marked |, never widens again.

Type one of these:
  41          draft bird 41
  23 fir      draft woodpecker 23, and drill in the fir (or oak, ash or elm)
  try 41      see the chain that a pick would set off, without making it
  ash2        in autumn, fit a plate to ash2
  pass        in autumn, keep your plates
  try ash2    in autumn, see what winter would bring (or try pass)
  hint        ask what a computer player would pick
  look        show the holes and the flock again
  rules       show the rules
  help        show this list
  quit        leave the game

You play Red.
You play Blue.

=== Spring 1 of 6 ===
Order of picks: Red, Blue, Blue, Red.

Raised (+nesting): Red 0 (+0), Blue 0 (+0)
Plates left: Red 2, Blue 2

  Hole  Made  Entrance  cm  Tenant  Raises  Until
  oak1  1st   ########  8   -
  oak2  3rd   #####     5   -
  ash1  4th   ####      4   -
  ash2  6th   ######    6   -
  elm1  2nd   ###       3   -
  fir1  5th   ##        2   -

  Flock        Needs    If you draft it now
  owl 56       7-12 cm  raises 4 in oak1
  starling 47  4-8 cm   raises 5 in ash1
  starling 43  4-8 cm   raises 5 in ash1
  starling 42  4-8 cm   raises 5 in ash1
  starling 40  4-8 cm   raises 5 in ash1
  wren 12      2-4 cm   raises 7 in elm1

Still to pick in spring 1: Red, Blue, Blue, Red.

Red, which bird? (a number, or help)

Red drafts starling 47.
  1. Red's starling 47 takes ash1.

Raised (+nesting): Red 0 (+5), Blue 0 (+0)
Plates left: Red 2, Blue 2

  Hole  Made  Entrance  cm     Tenant             Raises  Until
  oak1  1st   ########  8      -
  oak2  3rd   #####     5      -
  ash1  4th   ####++    4 > 6  Red's starling 47  5       summer 3
  ash2  6th   ######    6      -
  elm1  2nd   ###       3      -
  fir1  5th   ##        2      -

  Flock        Needs    If you draft it now
  owl 56       7-12 cm  raises 4 in oak1
  starling 43  4-8 cm   raises 5 in ash2
  starling 42  4-8 cm   raises 5 in ash2
  starling 40  4-8 cm   raises 5 in ash2
  wren 12      2-4 cm   raises 7 in elm1

Still to pick in spring 1: Blue, Blue, Red.

Blue, which bird? (a number, or help)

Blue drafts starling 43.
  1. Blue's starling 43 takes ash2.

Raised (+nesting): Red 0 (+5), Blue 0 (+5)
Plates left: Red 2, Blue 2

  Hole  Made  Entrance  cm     Tenant              Raises  Until
  oak1  1st   ########  8      -
  oak2  3rd   #####     5      -
  ash1  4th   ####++    4 > 6  Red's starling 47   5       summer 3
  ash2  6th   ######++  6 > 8  Blue's starling 43  5       summer 3
  elm1  2nd   ###       3      -
  fir1  5th   ##        2      -

  Flock        Needs    If you draft it now
  owl 56       7-12 cm  raises 4 in oak1
  starling 42  4-8 cm   raises 4 in oak1
  starling 40  4-8 cm   raises 4 in oak1
  wren 12      2-4 cm   raises 7 in elm1

Still to pick in spring 1: Blue, Red.

Blue, which bird? (a number, or help)

Blue drafts starling 42.
  1. Blue's starling 42 takes oak1.

Raised (+nesting): Red 0 (+5), Blue 0 (+9)
Plates left: Red 2, Blue 2

  Hole  Made  Entrance    cm      Tenant              Raises  Until
  oak1  1st   ########++  8 > 10  Blue's starling 42  4       summer 3
  oak2  3rd   #####       5       -
  ash1  4th   ####++      4 > 6   Red's starling 47   5       summer 3
  ash2  6th   ######++    6 > 8   Blue's starling 43  5       summer 3
  elm1  2nd   ###         3       -
  fir1  5th   ##          2       -

  Flock        Needs    If you draft it now
  owl 56       7-12 cm  raises 4 in oak1, 1 eviction
  starling 40  4-8 cm   raises 4 in oak2
  wren 12      2-4 cm   raises 7 in elm1

Still to pick in spring 1: Red.

Red, which bird? (a number, or help)

Red drafts wren 12.
  1. Red's wren 12 takes elm1.

  Hole  Made  Entrance    cm      Tenant              Raises  Until
  oak1  1st   ########++  8 > 10  Blue's starling 42  4       summer 3
  oak2  3rd   #####       5       -
  ash1  4th   ####++      4 > 6   Red's starling 47   5       summer 3
  ash2  6th   ######++    6 > 8   Blue's starling 43  5       summer 3
  elm1  2nd   ###         3       Red's wren 12       7       summer 2
  fir1  5th   ##          2       -

Summer 1. The young leave their nests.
  Red raises 12 fledglings, for 12 in all.
  Blue raises 9 fledglings, for 9 in all.
Autumn 1.

Plates left: Red 2, Blue 2

  Hole  Made  Entrance    cm      Tenant              Raises  Until
  oak1  1st   ########++  8 > 10  Blue's starling 42  4       summer 3
  oak2  3rd   #####       5       -
  ash1  4th   ####++      4 > 6   Red's starling 47   5       summer 3
  ash2  6th   ######++    6 > 8   Blue's starling 43  5       summer 3
  elm1  2nd   ###         3       Red's wren 12       7       summer 2
  fir1  5th   ##          2       -

Red may plate ash1 or elm1.

Red, plate a hole? (a hole's name, or pass)
  Red passes.

Plates left: Red 2, Blue 2

  Hole  Made  Entrance    cm      Tenant              Raises  Until
  oak1  1st   ########++  8 > 10  Blue's starling 42  4       summer 3
  oak2  3rd   #####       5       -
  ash1  4th   ####++      4 > 6   Red's starling 47   5       summer 3
  ash2  6th   ######++    6 > 8   Blue's starling 43  5       summer 3
  elm1  2nd   ###         3       Red's wren 12       7       summer 2
  fir1  5th   ##          2       -

Blue may plate oak1 or ash2.

Blue, plate a hole? (a hole's name, or pass)

Blue could pass. If no more plates are fitted:
  Blue's starling 42 has widened oak1 from 8 to 10 cm.
  Red's starling 47 has widened ash1 from 4 to 6 cm.
  Blue's starling 43 has widened ash2 from 6 to 8 cm.
  1. Blue's starling 42, finding oak1 too wide, takes oak2.

Blue, plate a hole? (a hole's name, or pass)

Blue could plate oak1. If no more plates are fitted:
  A plate keeps oak1 at 8 cm.
  Red's starling 47 has widened ash1 from 4 to 6 cm.
  Blue's starling 43 has widened ash2 from 6 to 8 cm.
  No bird moves.

Blue, plate a hole? (a hole's name, or pass)
  Blue plates oak1.
Winter 1.
  A plate keeps oak1 at 8 cm.
  Red's starling 47 has widened ash1 from 4 to 6 cm.
  Blue's starling 43 has widened ash2 from 6 to 8 cm.

=== Spring 2 of 6 ===
Order of picks: Blue, Red, Red, Blue.

Raised (+nesting): Red 12 (+12), Blue 9 (+9)
Plates left: Red 2, Blue 1

  Hole  Made  Entrance    cm      Tenant              Raises  Until
  oak1  1st   ########|   8       Blue's starling 42  4       summer 3
  oak2  3rd   #####       5       -
  ash1  4th   ######++    6 > 8   Red's starling 47   5       summer 3
  ash2  6th   ########++  8 > 10  Blue's starling 43  5       summer 3
  elm1  2nd   ###         3       Red's wren 12       7       summer 2
  fir1  5th   ##          2       -

  Flock          Needs    If you draft it now
  owl 54         7-12 cm  raises 4 in oak1, 1 eviction
  starling 44    4-8 cm   raises 5 in ash2, 2 evictions
  woodpecker 36  3-6 cm   raises in its new hole: oak 5, ash 6, elm 4, fir 3
  woodpecker 32  3-6 cm   raises in its new hole: oak 5, ash 6, elm 4, fir 3
  wren 8         2-4 cm   raises 4 in fir1
  wren 7         2-4 cm   raises 4 in fir1

Still to pick in spring 2: Blue, Red, Red, Blue.

Blue, which bird? (a number, or help)

Blue drafts owl 54.
  1. Blue's owl 54 takes oak1 from Blue's starling 42.
  2. Blue's starling 42, put out of oak1, takes oak2.

Raised (+nesting): Red 12 (+12), Blue 9 (+13)
Plates left: Red 2, Blue 1

  Hole  Made  Entrance    cm      Tenant              Raises  Until
  oak1  1st   ########|   8       Blue's owl 54       4       summer 5
  oak2  3rd   #####++     5 > 7   Blue's starling 42  4       summer 3
  ash1  4th   ######++    6 > 8   Red's starling 47   5       summer 3
  ash2  6th   ########++  8 > 10  Blue's starling 43  5       summer 3
  elm1  2nd   ###         3       Red's wren 12       7       summer 2
  fir1  5th   ##          2       -

  Flock          Needs   If you draft it now
  starling 44    4-8 cm  raises 5 in ash2, 2 evictions
  woodpecker 36  3-6 cm  raises in its new hole: oak 5, ash 6, elm 4, fir 3
  woodpecker 32  3-6 cm  raises in its new hole: oak 5, ash 6, elm 4, fir 3
  wren 8         2-4 cm  raises 4 in fir1
  wren 7         2-4 cm  raises 4 in fir1

Still to pick in spring 2: Red, Red, Blue.

Red, which bird? (a number, or help)
The game is left unfinished.

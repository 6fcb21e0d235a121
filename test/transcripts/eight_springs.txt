Tenants of the Old Oak (seed 3)

Draft 2 birds a spring, for 8 springs. Whoever raises the most fledglings wins.

  Bird        Strength  Entrance  Widens  Stays      oak  ash  elm  fir
  wren        1-18      2-4 cm    -       2 springs  5    6    7    4
  woodpecker  19-36     3-6 cm    +1 cm   3 springs  2    2    2    2
    own hole                                         5    6    4    3
  starling    37-51     4-8 cm    +2 cm   3 springs  4    5    3    2
  owl         52-60     7-12 cm   -       4 springs  4    1    2    3

- A bird's number is its strength. Under each tree is how many fledglings
  it raises there each summer.
- A bird takes the hole that fits it where it raises the most, and of two
  that are as good, the one that was made first. If a weaker bird is there,
  even one of yours, that bird is put out and goes to its own next choice.
- A bird with no hole waits, and moves in as soon as it can win one.
- A woodpecker drills a 3 cm hole as it arrives, in a tree that you choose.
  It raises more there than elsewhere, for as long as it can keep it.
- Each year, tenants widen their holes, and holes never shrink. Then birds
  whose time is up leave, and the rest settle again.
- Whoever trails picks first and last.
- Each autumn, from the leader down, you may spend one of your plates on a
  hole where your bird nests. That hole, marked |, never widens again.

Type one of these:
  41          draft bird 41
  23 fir      draft woodpecker 23, and drill in the fir (or oak, ash or elm)
  try 41      see the chain that a pick would set off, without making it
  ash2        in autumn, fit a plate to ash2
  pass        in autumn, keep your plates
  try ash2    in autumn, see what winter would bring (or try pass)
  hint        ask what a computer player would pick
  look        show the holes and the flock again
  rules       show the rules
  help        show this list
  quit        leave the game

You play Red.
You play Blue.

=== Spring 1 of 8 ===
Order of picks: Red, Blue, Blue, Red.

Raised (+nesting): Red 0 (+0), Blue 0 (+0)
Plates left: Red 2, Blue 2

  Hole  Made  Entrance  cm  Tenant  Raises  Until
  oak1  1st   ########  8   -
  oak2  3rd   #####     5   -
  ash1  4th   ####      4   -
  ash2  6th   ######    6   -
  elm1  2nd   ###       3   -
  fir1  5th   ##        2   -

  Flock        Needs    If you draft it now
  owl 56       7-12 cm  raises 4 in oak1
  starling 47  4-8 cm   raises 5 in ash1
  starling 43  4-8 cm   raises 5 in ash1
  starling 42  4-8 cm   raises 5 in ash1
  starling 40  4-8 cm   raises 5 in ash1
  wren 12      2-4 cm   raises 7 in elm1

Still to pick in spring 1: Red, Blue, Blue, Red.

Red, which bird? (a number, or help)

Red drafts starling 47.
  1. Red's starling 47 takes ash1.

Raised (+nesting): Red 0 (+5), Blue 0 (+0)
Plates left: Red 2, Blue 2

  Hole  Made  Entrance  cm     Tenant             Raises  Until
  oak1  1st   ########  8      -
  oak2  3rd   #####     5      -
  ash1  4th   ####++    4 > 6  Red's starling 47  5       summer 3
  ash2  6th   ######    6      -
  elm1  2nd   ###       3      -
  fir1  5th   ##        2      -

  Flock        Needs    If you draft it now
  owl 56       7-12 cm  raises 4 in oak1
  starling 43  4-8 cm   raises 5 in ash2
  starling 42  4-8 cm   raises 5 in ash2
  starling 40  4-8 cm   raises 5 in ash2
  wren 12      2-4 cm   raises 7 in elm1

Still to pick in spring 1: Blue, Blue, Red.

Blue, which bird? (a number, or help)

Blue drafts wren 12.
  1. Blue's wren 12 takes elm1.

Raised (+nesting): Red 0 (+5), Blue 0 (+7)
Plates left: Red 2, Blue 2

  Hole  Made  Entrance  cm     Tenant             Raises  Until
  oak1  1st   ########  8      -
  oak2  3rd   #####     5      -
  ash1  4th   ####++    4 > 6  Red's starling 47  5       summer 3
  ash2  6th   ######    6      -
  elm1  2nd   ###       3      Blue's wren 12     7       summer 2
  fir1  5th   ##        2      -

  Flock        Needs    If you draft it now
  owl 56       7-12 cm  raises 4 in oak1
  starling 43  4-8 cm   raises 5 in ash2
  starling 42  4-8 cm   raises 5 in ash2
  starling 40  4-8 cm   raises 5 in ash2

Still to pick in spring 1: Blue, Red.

Blue, which bird? (a number, or help)

Blue drafts owl 56.
  1. Blue's owl 56 takes oak1.

Raised (+nesting): Red 0 (+5), Blue 0 (+11)
Plates left: Red 2, Blue 2

  Hole  Made  Entrance  cm     Tenant             Raises  Until
  oak1  1st   ########  8      Blue's owl 56      4       summer 4
  oak2  3rd   #####     5      -
  ash1  4th   ####++    4 > 6  Red's starling 47  5       summer 3
  ash2  6th   ######    6      -
  elm1  2nd   ###       3      Blue's wren 12     7       summer 2
  fir1  5th   ##        2      -

  Flock        Needs   If you draft it now
  starling 43  4-8 cm  raises 5 in ash2
  starling 42  4-8 cm  raises 5 in ash2
  starling 40  4-8 cm  raises 5 in ash2

Still to pick in spring 1: Red.

Red, which bird? (a number, or help)

Red drafts starling 42.
  1. Red's starling 42 takes ash2.

  Hole  Made  Entrance  cm     Tenant             Raises  Until
  oak1  1st   ########  8      Blue's owl 56      4       summer 4
  oak2  3rd   #####     5      -
  ash1  4th   ####++    4 > 6  Red's starling 47  5       summer 3
  ash2  6th   ######++  6 > 8  Red's starling 42  5       summer 3
  elm1  2nd   ###       3      Blue's wren 12     7       summer 2
  fir1  5th   ##        2      -

Summer 1. The young leave their nests.
  Red raises 10 fledglings, for 10 in all.
  Blue raises 11 fledglings, for 11 in all.
Autumn 1.

Plates left: Red 2, Blue 2

  Hole  Made  Entrance  cm     Tenant             Raises  Until
  oak1  1st   ########  8      Blue's owl 56      4       summer 4
  oak2  3rd   #####     5      -
  ash1  4th   ####++    4 > 6  Red's starling 47  5       summer 3
  ash2  6th   ######++  6 > 8  Red's starling 42  5       summer 3
  elm1  2nd   ###       3      Blue's wren 12     7       summer 2
  fir1  5th   ##        2      -

Blue may plate oak1 or elm1.

Blue, plate a hole? (a hole's name, or pass)
  Blue passes.

Plates left: Red 2, Blue 2

  Hole  Made  Entrance  cm     Tenant             Raises  Until
  oak1  1st   ########  8      Blue's owl 56      4       summer 4
  oak2  3rd   #####     5      -
  ash1  4th   ####++    4 > 6  Red's starling 47  5       summer 3
  ash2  6th   ######++  6 > 8  Red's starling 42  5       summer 3
  elm1  2nd   ###       3      Blue's wren 12     7       summer 2
  fir1  5th   ##        2      -

Red may plate ash1 or ash2.

Red, plate a hole? (a hole's name, or pass)
  Red passes.
Winter 1.
  Red's starling 47 has widened ash1 from 4 to 6 cm.
  Red's starling 42 has widened ash2 from 6 to 8 cm.

=== Spring 2 of 8 ===
Order of picks: Red, Blue, Blue, Red.

Raised (+nesting): Red 10 (+10), Blue 11 (+11)
Plates left: Red 2, Blue 2

  Hole  Made  Entrance    cm      Tenant             Raises  Until
  oak1  1st   ########    8       Blue's owl 56      4       summer 4
  oak2  3rd   #####       5       -
  ash1  4th   ######++    6 > 8   Red's starling 47  5       summer 3
  ash2  6th   ########++  8 > 10  Red's starling 42  5       summer 3
  elm1  2nd   ###         3       Blue's wren 12     7       summer 2
  fir1  5th   ##          2       -

  Flock          Needs    If you draft it now
  owl 54         7-12 cm  raises 1 in ash2, 1 eviction
  starling 44    4-8 cm   raises 5 in ash2, 1 eviction
  woodpecker 36  3-6 cm   raises in its new hole: oak 5, ash 6, elm 4, fir 3
  woodpecker 32  3-6 cm   raises in its new hole: oak 5, ash 6, elm 4, fir 3
  wren 8         2-4 cm   raises 4 in fir1
  wren 7         2-4 cm   raises 4 in fir1

Still to pick in spring 2: Red, Blue, Blue, Red.

Red, which bird? (a number, or help)

Red drafts owl 54.
  1. Red's owl 54 takes ash2 from Red's starling 42.
  2. Red's starling 42, put out of ash2, takes oak2.

Raised (+nesting): Red 10 (+10), Blue 11 (+11)
Plates left: Red 2, Blue 2

  Hole  Made  Entrance  cm     Tenant             Raises  Until
  oak1  1st   ########  8      Blue's owl 56      4       summer 4
  oak2  3rd   #####++   5 > 7  Red's starling 42  4       summer 3
  ash1  4th   ######++  6 > 8  Red's starling 47  5       summer 3
  ash2  6th   ########  8      Red's owl 54       1       summer 5
  elm1  2nd   ###       3      Blue's wren 12     7       summer 2
  fir1  5th   ##        2      -

  Flock          Needs   If you draft it now
  starling 44    4-8 cm  raises 4 in oak2, 1 eviction
  woodpecker 36  3-6 cm  raises in its new hole: oak 5, ash 6, elm 4, fir 3
  woodpecker 32  3-6 cm  raises in its new hole: oak 5, ash 6, elm 4, fir 3
  wren 8         2-4 cm  raises 4 in fir1
  wren 7         2-4 cm  raises 4 in fir1

Still to pick in spring 2: Blue, Blue, Red.

Blue, which bird? (a number, or help)

Blue drafts wren 8.
  1. Blue's wren 8 takes fir1.

Raised (+nesting): Red 10 (+10), Blue 11 (+15)
Plates left: Red 2, Blue 2

  Hole  Made  Entrance  cm     Tenant             Raises  Until
  oak1  1st   ########  8      Blue's owl 56      4       summer 4
  oak2  3rd   #####++   5 > 7  Red's starling 42  4       summer 3
  ash1  4th   ######++  6 > 8  Red's starling 47  5       summer 3
  ash2  6th   ########  8      Red's owl 54       1       summer 5
  elm1  2nd   ###       3      Blue's wren 12     7       summer 2
  fir1  5th   ##        2      Blue's wren 8      4       summer 3

  Flock          Needs   If you draft it now
  starling 44    4-8 cm  raises 4 in oak2, 1 eviction
  woodpecker 36  3-6 cm  raises in its new hole: oak 5, ash 6, elm 4, fir 3
  woodpecker 32  3-6 cm  raises in its new hole: oak 5, ash 6, elm 4, fir 3
  wren 7         2-4 cm  waits for a hole

Still to pick in spring 2: Blue, Red.

Blue, which bird? (a number, or help)

Blue drafts wren 7.
  It finds no hole that it can win, and waits.

Raised (+nesting): Red 10 (+10), Blue 11 (+15)
Plates left: Red 2, Blue 2

  Hole  Made  Entrance  cm     Tenant             Raises  Until
  oak1  1st   ########  8      Blue's owl 56      4       summer 4
  oak2  3rd   #####++   5 > 7  Red's starling 42  4       summer 3
  ash1  4th   ######++  6 > 8  Red's starling 47  5       summer 3
  ash2  6th   ########  8      Red's owl 54       1       summer 5
  elm1  2nd   ###       3      Blue's wren 12     7       summer 2
  fir1  5th   ##        2      Blue's wren 8      4       summer 3
  -           waiting          Blue's wren 7      0       summer 3

  Flock          Needs   If you draft it now
  starling 44    4-8 cm  raises 4 in oak2, 1 eviction
  woodpecker 36  3-6 cm  raises in its new hole: oak 5, ash 6, elm 4, fir 3
  woodpecker 32  3-6 cm  raises in its new hole: oak 5, ash 6, elm 4, fir 3

Still to pick in spring 2: Red.

Red, which bird? (a number, or help)

Red drafts woodpecker 36.
  It drills elm2, a new hole in the elm.
  1. Red's woodpecker 36 takes elm2.

  Hole  Made  Entrance  cm     Tenant               Raises  Until
  oak1  1st   ########  8      Blue's owl 56        4       summer 4
  oak2  3rd   #####++   5 > 7  Red's starling 42    4       summer 3
  ash1  4th   ######++  6 > 8  Red's starling 47    5       summer 3
  ash2  6th   ########  8      Red's owl 54         1       summer 5
  elm1  2nd   ###       3      Blue's wren 12       7       summer 2
  elm2  7th   ###+      3 > 4  Red's woodpecker 36  4       summer 4
  fir1  5th   ##        2      Blue's wren 8        4       summer 3
  -           waiting          Blue's wren 7        0       summer 3

Summer 2. The young leave their nests.
  Red raises 14 fledglings, for 24 in all.
  Blue raises 15 fledglings, for 26 in all.
Autumn 2.

Plates left: Red 2, Blue 2

  Hole  Made  Entrance  cm     Tenant               Raises  Until
  oak1  1st   ########  8      Blue's owl 56        4       summer 4
  oak2  3rd   #####++   5 > 7  Red's starling 42    4       summer 3
  ash1  4th   ######++  6 > 8  Red's starling 47    5       summer 3
  ash2  6th   ########  8      Red's owl 54         1       summer 5
  elm1  2nd   ###       3      Blue's wren 12       7       summer 2
  elm2  7th   ###+      3 > 4  Red's woodpecker 36  4       summer 4
  fir1  5th   ##        2      Blue's wren 8        4       summer 3
  -           waiting          Blue's wren 7        0       summer 3

Blue may plate oak1, elm1 or fir1.

Blue, plate a hole? (a hole's name, or pass)
  Blue passes.

Plates left: Red 2, Blue 2

  Hole  Made  Entrance  cm     Tenant               Raises  Until
  oak1  1st   ########  8      Blue's owl 56        4       summer 4
  oak2  3rd   #####++   5 > 7  Red's starling 42    4       summer 3
  ash1  4th   ######++  6 > 8  Red's starling 47    5       summer 3
  ash2  6th   ########  8      Red's owl 54         1       summer 5
  elm1  2nd   ###       3      Blue's wren 12       7       summer 2
  elm2  7th   ###+      3 > 4  Red's woodpecker 36  4       summer 4
  fir1  5th   ##        2      Blue's wren 8        4       summer 3
  -           waiting          Blue's wren 7        0       summer 3

Red may plate oak2, ash1, ash2 or elm2.

Red, plate a hole? (a hole's name, or pass)
  Red passes.
Winter 2.
  Red's starling 42 has widened oak2 from 5 to 7 cm.
  Red's starling 47 has widened ash1 from 6 to 8 cm.
  Red's woodpecker 36 has widened elm2 from 3 to 4 cm.
  Blue's wren 12 leaves elm1 for good.

=== Spring 3 of 8 ===
Last year's birds settle again.
  1. Red's owl 54 leaves ash2 and takes oak2 from Red's starling 42.
  2. Red's starling 42, put out of oak2, takes ash2.
  3. Blue's wren 8 leaves fir1 and takes elm1.
  4. Blue's wren 7 takes fir1.
Order of picks: Red, Blue, Blue, Red.

Raised (+nesting): Red 24 (+18), Blue 26 (+15)
Plates left: Red 2, Blue 2

  Hole  Made  Entrance    cm      Tenant               Raises  Until
  oak1  1st   ########    8       Blue's owl 56        4       summer 4
  oak2  3rd   #######     7       Red's owl 54         4       summer 5
  ash1  4th   ########++  8 > 10  Red's starling 47    5       summer 3
  ash2  6th   ########++  8 > 10  Red's starling 42    5       summer 3
  elm1  2nd   ###         3       Blue's wren 8        7       summer 3
  elm2  7th   ####+       4 > 5   Red's woodpecker 36  4       summer 4
  fir1  5th   ##          2       Blue's wren 7        4       summer 3

  Flock          Needs    If you draft it now
  owl 60         7-12 cm  raises 4 in oak1, 7 evictions
  owl 55         7-12 cm  raises 4 in oak2, 6 evictions
  woodpecker 34  3-6 cm   raises in its new hole: oak 5, ash 6, elm 4, fir 3
  wren 16        2-4 cm   raises 7 in elm1, 2 evictions
  wren 3         2-4 cm   waits for a hole
  wren 2         2-4 cm   waits for a hole

Still to pick in spring 3: Red, Blue, Blue, Red.

Red, which bird? (a number, or help)

Red drafts owl 55.
  1. Red's owl 55 takes oak2 from Red's owl 54.
  2. Red's owl 54, put out of oak2, takes ash1 from Red's starling 47.
  3. Red's starling 47, put out of ash1, takes ash2 from Red's starling 42.
  4. Red's starling 42, put out of ash2, takes elm2 from Red's woodpecker 36.
  5. Red's woodpecker 36, put out of elm2, takes elm1 from Blue's wren 8.
  6. Blue's wren 8, put out of elm1, takes fir1 from Blue's wren 7.
  7. Blue's wren 7, put out of fir1, has nowhere to go.

Raised (+nesting): Red 24 (+15), Blue 26 (+8)
Plates left: Red 2, Blue 2

  Hole  Made  Entrance    cm      Tenant               Raises  Until
  oak1  1st   ########    8       Blue's owl 56        4       summer 4
  oak2  3rd   #######     7       Red's owl 55         4       summer 6
  ash1  4th   ########    8       Red's owl 54         1       summer 5
  ash2  6th   ########++  8 > 10  Red's starling 47    5       summer 3
  elm1  2nd   ###+        3 > 4   Red's woodpecker 36  2       summer 4
  elm2  7th   ####++      4 > 6   Red's starling 42    3       summer 3
  fir1  5th   ##          2       Blue's wren 8        4       summer 3
  -           waiting             Blue's wren 7        0       summer 3

  Flock          Needs    If you draft it now
  owl 60         7-12 cm  raises 4 in oak1, 5 evictions
  woodpecker 34  3-6 cm   raises in its new hole: oak 5, ash 6, elm 4, fir 3
  wren 16        2-4 cm   raises 4 in fir1, 1 eviction
  wren 3         2-4 cm   waits for a hole
  wren 2         2-4 cm   waits for a hole

Still to pick in spring 3: Blue, Blue, Red.

Blue, which bird? (a number, or help)

Blue drafts owl 60.
  1. Blue's owl 60 takes oak1 from Blue's owl 56.
  2. Blue's owl 56, put out of oak1, takes oak2 from Red's owl 55.
  3. Red's owl 55, put out of oak2, takes ash1 from Red's owl 54.
  4. Red's owl 54, put out of ash1, takes ash2 from Red's starling 47.
  5. Red's starling 47, put out of ash2, takes elm2 from Red's starling 42.
  6. Red's starling 42, put out of elm2, has nowhere to go.

Raised (+nesting): Red 24 (+7), Blue 26 (+12)
Plates left: Red 2, Blue 2

  Hole  Made  Entrance  cm     Tenant               Raises  Until
  oak1  1st   ########  8      Blue's owl 60        4       summer 6
  oak2  3rd   #######   7      Blue's owl 56        4       summer 4
  ash1  4th   ########  8      Red's owl 55         1       summer 6
  ash2  6th   ########  8      Red's owl 54         1       summer 5
  elm1  2nd   ###+      3 > 4  Red's woodpecker 36  2       summer 4
  elm2  7th   ####++    4 > 6  Red's starling 47    3       summer 3
  fir1  5th   ##        2      Blue's wren 8        4       summer 3
  -           waiting          Red's starling 42    0       summer 3
  -           waiting          Blue's wren 7        0       summer 3

  Flock          Needs   If you draft it now
  woodpecker 34  3-6 cm  raises in its new hole: oak 5, ash 6, elm 4, fir 3
  wren 16        2-4 cm  raises 4 in fir1, 1 eviction
  wren 3         2-4 cm  waits for a hole
  wren 2         2-4 cm  waits for a hole

Still to pick in spring 3: Blue, Red.

Blue, which bird? (a number, or help)

Blue drafts wren 2.
  It finds no hole that it can win, and waits.

Raised (+nesting): Red 24 (+7), Blue 26 (+12)
Plates left: Red 2, Blue 2

  Hole  Made  Entrance  cm     Tenant               Raises  Until
  oak1  1st   ########  8      Blue's owl 60        4       summer 6
  oak2  3rd   #######   7      Blue's owl 56        4       summer 4
  ash1  4th   ########  8      Red's owl 55         1       summer 6
  ash2  6th   ########  8      Red's owl 54         1       summer 5
  elm1  2nd   ###+      3 > 4  Red's woodpecker 36  2       summer 4
  elm2  7th   ####++    4 > 6  Red's starling 47    3       summer 3
  fir1  5th   ##        2      Blue's wren 8        4       summer 3
  -           waiting          Red's starling 42    0       summer 3
  -           waiting          Blue's wren 7        0       summer 3
  -           waiting          Blue's wren 2        0       summer 4

  Flock          Needs   If you draft it now
  woodpecker 34  3-6 cm  raises in its new hole: oak 5, ash 6, elm 4, fir 3
  wren 16        2-4 cm  raises 4 in fir1, 1 eviction
  wren 3         2-4 cm  waits for a hole

Still to pick in spring 3: Red.

Red, which bird? (a number, or help)

Red drafts woodpecker 34.
  It drills elm3, a new hole in the elm.
  1. Red's woodpecker 34 takes elm3.

  Hole  Made  Entrance  cm     Tenant               Raises  Until
  oak1  1st   ########  8      Blue's owl 60        4       summer 6
  oak2  3rd   #######   7      Blue's owl 56        4       summer 4
  ash1  4th   ########  8      Red's owl 55         1       summer 6
  ash2  6th   ########  8      Red's owl 54         1       summer 5
  elm1  2nd   ###+      3 > 4  Red's woodpecker 36  2       summer 4
  elm2  7th   ####++    4 > 6  Red's starling 47    3       summer 3
  elm3  8th   ###+      3 > 4  Red's woodpecker 34  4       summer 5
  fir1  5th   ##        2      Blue's wren 8        4       summer 3
  -           waiting          Red's starling 42    0       summer 3
  -           waiting          Blue's wren 7        0       summer 3
  -           waiting          Blue's wren 2        0       summer 4

Summer 3. The young leave their nests.
  Red raises 11 fledglings, for 35 in all.
  Blue raises 12 fledglings, for 38 in all.
Autumn 3.

Plates left: Red 2, Blue 2

  Hole  Made  Entrance  cm     Tenant               Raises  Until
  oak1  1st   ########  8      Blue's owl 60        4       summer 6
  oak2  3rd   #######   7      Blue's owl 56        4       summer 4
  ash1  4th   ########  8      Red's owl 55         1       summer 6
  ash2  6th   ########  8      Red's owl 54         1       summer 5
  elm1  2nd   ###+      3 > 4  Red's woodpecker 36  2       summer 4
  elm2  7th   ####++    4 > 6  Red's starling 47    3       summer 3
  elm3  8th   ###+      3 > 4  Red's woodpecker 34  4       summer 5
  fir1  5th   ##        2      Blue's wren 8        4       summer 3
  -           waiting          Red's starling 42    0       summer 3
  -           waiting          Blue's wren 7        0       summer 3
  -           waiting          Blue's wren 2        0       summer 4

Blue may plate oak1, oak2 or fir1.

Blue, plate a hole? (a hole's name, or pass)
  Blue passes.

Plates left: Red 2, Blue 2

  Hole  Made  Entrance  cm     Tenant               Raises  Until
  oak1  1st   ########  8      Blue's owl 60        4       summer 6
  oak2  3rd   #######   7      Blue's owl 56        4       summer 4
  ash1  4th   ########  8      Red's owl 55         1       summer 6
  ash2  6th   ########  8      Red's owl 54         1       summer 5
  elm1  2nd   ###+      3 > 4  Red's woodpecker 36  2       summer 4
  elm2  7th   ####++    4 > 6  Red's starling 47    3       summer 3
  elm3  8th   ###+      3 > 4  Red's woodpecker 34  4       summer 5
  fir1  5th   ##        2      Blue's wren 8        4       summer 3
  -           waiting          Red's starling 42    0       summer 3
  -           waiting          Blue's wren 7        0       summer 3
  -           waiting          Blue's wren 2        0       summer 4

Red may plate ash1, ash2, elm1, elm2 or elm3.

Red, plate a hole? (a hole's name, or pass)
  Red passes.
Winter 3.
  Red's woodpecker 36 has widened elm1 from 3 to 4 cm.
  Red's starling 47 has widened elm2 from 4 to 6 cm.
  Red's woodpecker 34 has widened elm3 from 3 to 4 cm.
  Red's starling 47 leaves elm2 for good.
  Red's starling 42 leaves the stand for good.
  Blue's wren 8 leaves fir1 for good.
  Blue's wren 7 leaves the stand for good.

=== Spring 4 of 8 ===
Last year's birds settle again.
  1. Red's woodpecker 36 leaves elm1 and takes elm2.
  2. Blue's wren 2 takes elm1.
Order of picks: Red, Blue, Blue, Red.

Raised (+nesting): Red 35 (+10), Blue 38 (+15)
Plates left: Red 2, Blue 2

  Hole  Made  Entrance  cm     Tenant               Raises  Until
  oak1  1st   ########  8      Blue's owl 60        4       summer 6
  oak2  3rd   #######   7      Blue's owl 56        4       summer 4
  ash1  4th   ########  8      Red's owl 55         1       summer 6
  ash2  6th   ########  8      Red's owl 54         1       summer 5
  elm1  2nd   ####      4      Blue's wren 2        7       summer 4
  elm2  7th   ######+   6 > 7  Red's woodpecker 36  4       summer 4
  elm3  8th   ####+     4 > 5  Red's woodpecker 34  4       summer 5
  fir1  5th   ##        2      -

  Flock        Needs    If you draft it now
  owl 58       7-12 cm  raises 4 in oak2, 3 evictions
  owl 52       7-12 cm  waits for a hole
  starling 51  4-8 cm   raises 3 in elm1, 1 eviction
  starling 45  4-8 cm   raises 3 in elm1, 1 eviction
  wren 18      2-4 cm   raises 7 in elm1, 1 eviction
  wren 1       2-4 cm   raises 4 in fir1

Still to pick in spring 4: Red, Blue, Blue, Red.

Red, which bird? (a number, or help)

Red drafts starling 45.
  1. Red's starling 45 takes elm1 from Blue's wren 2.
  2. Blue's wren 2, put out of elm1, takes fir1.

Raised (+nesting): Red 35 (+13), Blue 38 (+12)
Plates left: Red 2, Blue 2

  Hole  Made  Entrance  cm     Tenant               Raises  Until
  oak1  1st   ########  8      Blue's owl 60        4       summer 6
  oak2  3rd   #######   7      Blue's owl 56        4       summer 4
  ash1  4th   ########  8      Red's owl 55         1       summer 6
  ash2  6th   ########  8      Red's owl 54         1       summer 5
  elm1  2nd   ####++    4 > 6  Red's starling 45    3       summer 6
  elm2  7th   ######+   6 > 7  Red's woodpecker 36  4       summer 4
  elm3  8th   ####+     4 > 5  Red's woodpecker 34  4       summer 5
  fir1  5th   ##        2      Blue's wren 2        4       summer 4

  Flock        Needs    If you draft it now
  owl 58       7-12 cm  raises 4 in oak2, 3 evictions
  owl 52       7-12 cm  waits for a hole
  starling 51  4-8 cm   raises 3 in elm1, 3 evictions
  wren 18      2-4 cm   raises 4 in fir1, 1 eviction
  wren 1       2-4 cm   waits for a hole

Still to pick in spring 4: Blue, Blue, Red.

Blue, which bird? (a number, or help)

Blue drafts wren 1.
  It finds no hole that it can win, and waits.

Raised (+nesting): Red 35 (+13), Blue 38 (+12)
Plates left: Red 2, Blue 2

  Hole  Made  Entrance  cm     Tenant               Raises  Until
  oak1  1st   ########  8      Blue's owl 60        4       summer 6
  oak2  3rd   #######   7      Blue's owl 56        4       summer 4
  ash1  4th   ########  8      Red's owl 55         1       summer 6
  ash2  6th   ########  8      Red's owl 54         1       summer 5
  elm1  2nd   ####++    4 > 6  Red's starling 45    3       summer 6
  elm2  7th   ######+   6 > 7  Red's woodpecker 36  4       summer 4
  elm3  8th   ####+     4 > 5  Red's woodpecker 34  4       summer 5
  fir1  5th   ##        2      Blue's wren 2        4       summer 4
  -           waiting          Blue's wren 1        0       summer 5

  Flock        Needs    If you draft it now
  owl 58       7-12 cm  raises 4 in oak2, 3 evictions
  owl 52       7-12 cm  waits for a hole
  starling 51  4-8 cm   raises 3 in elm1, 3 evictions
  wren 18      2-4 cm   raises 4 in fir1, 1 eviction

Still to pick in spring 4: Blue, Red.

Blue, which bird? (a number, or help)

Blue drafts owl 58.
  1. Blue's owl 58 takes oak2 from Blue's owl 56.
  2. Blue's owl 56, put out of oak2, takes ash1 from Red's owl 55.
  3. Red's owl 55, put out of ash1, takes ash2 from Red's owl 54.
  4. Red's owl 54, put out of ash2, has nowhere to go.

Raised (+nesting): Red 35 (+12), Blue 38 (+13)
Plates left: Red 2, Blue 2

  Hole  Made  Entrance  cm     Tenant               Raises  Until
  oak1  1st   ########  8      Blue's owl 60        4       summer 6
  oak2  3rd   #######   7      Blue's owl 58        4       summer 7
  ash1  4th   ########  8      Blue's owl 56        1       summer 4
  ash2  6th   ########  8      Red's owl 55         1       summer 6
  elm1  2nd   ####++    4 > 6  Red's starling 45    3       summer 6
  elm2  7th   ######+   6 > 7  Red's woodpecker 36  4       summer 4
  elm3  8th   ####+     4 > 5  Red's woodpecker 34  4       summer 5
  fir1  5th   ##        2      Blue's wren 2        4       summer 4
  -           waiting          Red's owl 54         0       summer 5
  -           waiting          Blue's wren 1        0       summer 5

  Flock        Needs    If you draft it now
  owl 52       7-12 cm  waits for a hole
  starling 51  4-8 cm   raises 3 in elm1, 3 evictions
  wren 18      2-4 cm   raises 4 in fir1, 1 eviction

Still to pick in spring 4: Red.

Red, which bird? (a number, or help)

Red drafts wren 18.
  1. Red's wren 18 takes fir1 from Blue's wren 2.
  2. Blue's wren 2, put out of fir1, has nowhere to go.

  Hole  Made  Entrance  cm     Tenant               Raises  Until
  oak1  1st   ########  8      Blue's owl 60        4       summer 6
  oak2  3rd   #######   7      Blue's owl 58        4       summer 7
  ash1  4th   ########  8      Blue's owl 56        1       summer 4
  ash2  6th   ########  8      Red's owl 55         1       summer 6
  elm1  2nd   ####++    4 > 6  Red's starling 45    3       summer 6
  elm2  7th   ######+   6 > 7  Red's woodpecker 36  4       summer 4
  elm3  8th   ####+     4 > 5  Red's woodpecker 34  4       summer 5
  fir1  5th   ##        2      Red's wren 18        4       summer 5
  -           waiting          Red's owl 54         0       summer 5
  -           waiting          Blue's wren 2        0       summer 4
  -           waiting          Blue's wren 1        0       summer 5

Summer 4. The young leave their nests.
  Red raises 16 fledglings, for 51 in all.
  Blue raises 9 fledglings, for 47 in all.
Autumn 4.

Plates left: Red 2, Blue 2

  Hole  Made  Entrance  cm     Tenant               Raises  Until
  oak1  1st   ########  8      Blue's owl 60        4       summer 6
  oak2  3rd   #######   7      Blue's owl 58        4       summer 7
  ash1  4th   ########  8      Blue's owl 56        1       summer 4
  ash2  6th   ########  8      Red's owl 55         1       summer 6
  elm1  2nd   ####++    4 > 6  Red's starling 45    3       summer 6
  elm2  7th   ######+   6 > 7  Red's woodpecker 36  4       summer 4
  elm3  8th   ####+     4 > 5  Red's woodpecker 34  4       summer 5
  fir1  5th   ##        2      Red's wren 18        4       summer 5
  -           waiting          Red's owl 54         0       summer 5
  -           waiting          Blue's wren 2        0       summer 4
  -           waiting          Blue's wren 1        0       summer 5

Red may plate ash2, elm1, elm2, elm3 or fir1.

Red, plate a hole? (a hole's name, or pass)
  Red passes.

Plates left: Red 2, Blue 2

  Hole  Made  Entrance  cm     Tenant               Raises  Until
  oak1  1st   ########  8      Blue's owl 60        4       summer 6
  oak2  3rd   #######   7      Blue's owl 58        4       summer 7
  ash1  4th   ########  8      Blue's owl 56        1       summer 4
  ash2  6th   ########  8      Red's owl 55         1       summer 6
  elm1  2nd   ####++    4 > 6  Red's starling 45    3       summer 6
  elm2  7th   ######+   6 > 7  Red's woodpecker 36  4       summer 4
  elm3  8th   ####+     4 > 5  Red's woodpecker 34  4       summer 5
  fir1  5th   ##        2      Red's wren 18        4       summer 5
  -           waiting          Red's owl 54         0       summer 5
  -           waiting          Blue's wren 2        0       summer 4
  -           waiting          Blue's wren 1        0       summer 5

Blue may plate oak1, oak2 or ash1.

Blue, plate a hole? (a hole's name, or pass)
  Blue passes.
Winter 4.
  Red's starling 45 has widened elm1 from 4 to 6 cm.
  Red's woodpecker 36 has widened elm2 from 6 to 7 cm.
  Red's woodpecker 34 has widened elm3 from 4 to 5 cm.
  Blue's owl 56 leaves ash1 for good.
  Red's woodpecker 36 leaves elm2 for good.
  Blue's wren 2 leaves the stand for good.

=== Spring 5 of 8 ===
Last year's birds settle again.
  1. Red's owl 55 leaves ash2 and takes elm2.
  2. Red's owl 54 takes ash1.
  3. Red's starling 45 leaves elm1 and takes ash2.
Order of picks: Blue, Red, Red, Blue.

Raised (+nesting): Red 51 (+16), Blue 47 (+8)
Plates left: Red 2, Blue 2

  Hole  Made  Entrance    cm      Tenant               Raises  Until
  oak1  1st   ########    8       Blue's owl 60        4       summer 6
  oak2  3rd   #######     7       Blue's owl 58        4       summer 7
  ash1  4th   ########    8       Red's owl 54         1       summer 5
  ash2  6th   ########++  8 > 10  Red's starling 45    5       summer 6
  elm1  2nd   ######      6       -
  elm2  7th   #######     7       Red's owl 55         2       summer 6
  elm3  8th   #####+      5 > 6   Red's woodpecker 34  4       summer 5
  fir1  5th   ##          2       Red's wren 18        4       summer 5
  -           waiting             Blue's wren 1        0       summer 5

  Flock          Needs   If you draft it now
  woodpecker 29  3-6 cm  raises in its new hole: oak 5, ash 6, elm 4, fir 3
  woodpecker 28  3-6 cm  raises in its new hole: oak 5, ash 6, elm 4, fir 3
  woodpecker 25  3-6 cm  raises in its new hole: oak 5, ash 6, elm 4, fir 3
  woodpecker 22  3-6 cm  raises in its new hole: oak 5, ash 6, elm 4, fir 3
  woodpecker 21  3-6 cm  raises in its new hole: oak 5, ash 6, elm 4, fir 3
  woodpecker 19  3-6 cm  raises in its new hole: oak 5, ash 6, elm 4, fir 3

Still to pick in spring 5: Blue, Red, Red, Blue.

Blue, which bird? (a number, or help)

Blue drafts woodpecker 22.
  It drills ash3, a new hole in the ash.
  1. Blue's woodpecker 22 takes ash3.

Raised (+nesting): Red 51 (+16), Blue 47 (+14)
Plates left: Red 2, Blue 2

  Hole  Made  Entrance    cm      Tenant                Raises  Until
  oak1  1st   ########    8       Blue's owl 60         4       summer 6
  oak2  3rd   #######     7       Blue's owl 58         4       summer 7
  ash1  4th   ########    8       Red's owl 54          1       summer 5
  ash2  6th   ########++  8 > 10  Red's starling 45     5       summer 6
  ash3  9th   ###+        3 > 4   Blue's woodpecker 22  6       summer 7
  elm1  2nd   ######      6       -
  elm2  7th   #######     7       Red's owl 55          2       summer 6
  elm3  8th   #####+      5 > 6   Red's woodpecker 34   4       summer 5
  fir1  5th   ##          2       Red's wren 18         4       summer 5
  -           waiting             Blue's wren 1         0       summer 5

  Flock          Needs   If you draft it now
  woodpecker 29  3-6 cm  raises in its new hole: oak 5, ash 6, elm 4, fir 3
  woodpecker 28  3-6 cm  raises in its new hole: oak 5, ash 6, elm 4, fir 3
  woodpecker 25  3-6 cm  raises in its new hole: oak 5, ash 6, elm 4, fir 3
  woodpecker 21  3-6 cm  raises in its new hole: oak 5, ash 6, elm 4, fir 3
  woodpecker 19  3-6 cm  raises in its new hole: oak 5, ash 6, elm 4, fir 3

Still to pick in spring 5: Red, Red, Blue.

Red, which bird? (a number, or help)

Red drafts woodpecker 28.
  It drills oak3, a new hole in the Old Oak.
  1. Red's woodpecker 28 takes oak3.

Raised (+nesting): Red 51 (+21), Blue 47 (+14)
Plates left: Red 2, Blue 2

  Hole  Made  Entrance    cm      Tenant                Raises  Until
  oak1  1st   ########    8       Blue's owl 60         4       summer 6
  oak2  3rd   #######     7       Blue's owl 58         4       summer 7
  oak3  10th  ###+        3 > 4   Red's woodpecker 28   5       summer 7
  ash1  4th   ########    8       Red's owl 54          1       summer 5
  ash2  6th   ########++  8 > 10  Red's starling 45     5       summer 6
  ash3  9th   ###+        3 > 4   Blue's woodpecker 22  6       summer 7
  elm1  2nd   ######      6       -
  elm2  7th   #######     7       Red's owl 55          2       summer 6
  elm3  8th   #####+      5 > 6   Red's woodpecker 34   4       summer 5
  fir1  5th   ##          2       Red's wren 18         4       summer 5
  -           waiting             Blue's wren 1         0       summer 5

  Flock          Needs   If you draft it now
  woodpecker 29  3-6 cm  raises in its new hole: oak 5, ash 6, elm 4, fir 3
  woodpecker 25  3-6 cm  raises in its new hole: oak 5, ash 6, elm 4, fir 3
  woodpecker 21  3-6 cm  raises in its new hole: oak 5, ash 6, elm 4, fir 3
  woodpecker 19  3-6 cm  raises in its new hole: oak 5, ash 6, elm 4, fir 3

Still to pick in spring 5: Red, Blue.

Red, which bird? (a number, or help)

Red drafts woodpecker 21.
  It drills oak4, a new hole in the Old Oak.
  1. Red's woodpecker 21 takes oak4.

Raised (+nesting): Red 51 (+26), Blue 47 (+14)
Plates left: Red 2, Blue 2

  Hole  Made  Entrance    cm      Tenant                Raises  Until
  oak1  1st   ########    8       Blue's owl 60         4       summer 6
  oak2  3rd   #######     7       Blue's owl 58         4       summer 7
  oak3  10th  ###+        3 > 4   Red's woodpecker 28   5       summer 7
  oak4  11th  ###+        3 > 4   Red's woodpecker 21   5       summer 7
  ash1  4th   ########    8       Red's owl 54          1       summer 5
  ash2  6th   ########++  8 > 10  Red's starling 45     5       summer 6
  ash3  9th   ###+        3 > 4   Blue's woodpecker 22  6       summer 7
  elm1  2nd   ######      6       -
  elm2  7th   #######     7       Red's owl 55          2       summer 6
  elm3  8th   #####+      5 > 6   Red's woodpecker 34   4       summer 5
  fir1  5th   ##          2       Red's wren 18         4       summer 5
  -           waiting             Blue's wren 1         0       summer 5

  Flock          Needs   If you draft it now
  woodpecker 29  3-6 cm  raises in its new hole: oak 5, ash 6, elm 4, fir 3
  woodpecker 25  3-6 cm  raises in its new hole: oak 5, ash 6, elm 4, fir 3
  woodpecker 19  3-6 cm  raises in its new hole: oak 5, ash 6, elm 4, fir 3

Still to pick in spring 5: Blue.

Blue, which bird? (a number, or help)

Blue drafts woodpecker 29.
  It drills oak5, a new hole in the Old Oak.
  1. Blue's woodpecker 29 takes oak5.

  Hole  Made  Entrance    cm      Tenant                Raises  Until
  oak1  1st   ########    8       Blue's owl 60         4       summer 6
  oak2  3rd   #######     7       Blue's owl 58         4       summer 7
  oak3  10th  ###+        3 > 4   Red's woodpecker 28   5       summer 7
  oak4  11th  ###+        3 > 4   Red's woodpecker 21   5       summer 7
  oak5  12th  ###+        3 > 4   Blue's woodpecker 29  5       summer 7
  ash1  4th   ########    8       Red's owl 54          1       summer 5
  ash2  6th   ########++  8 > 10  Red's starling 45     5       summer 6
  ash3  9th   ###+        3 > 4   Blue's woodpecker 22  6       summer 7
  elm1  2nd   ######      6       -
  elm2  7th   #######     7       Red's owl 55          2       summer 6
  elm3  8th   #####+      5 > 6   Red's woodpecker 34   4       summer 5
  fir1  5th   ##          2       Red's wren 18         4       summer 5
  -           waiting             Blue's wren 1         0       summer 5

Summer 5. The young leave their nests.
  Red raises 26 fledglings, for 77 in all.
  Blue raises 19 fledglings, for 66 in all.
Autumn 5.

Plates left: Red 2, Blue 2

  Hole  Made  Entrance    cm      Tenant                Raises  Until
  oak1  1st   ########    8       Blue's owl 60         4       summer 6
  oak2  3rd   #######     7       Blue's owl 58         4       summer 7
  oak3  10th  ###+        3 > 4   Red's woodpecker 28   5       summer 7
  oak4  11th  ###+        3 > 4   Red's woodpecker 21   5       summer 7
  oak5  12th  ###+        3 > 4   Blue's woodpecker 29  5       summer 7
  ash1  4th   ########    8       Red's owl 54          1       summer 5
  ash2  6th   ########++  8 > 10  Red's starling 45     5       summer 6
  ash3  9th   ###+        3 > 4   Blue's woodpecker 22  6       summer 7
  elm1  2nd   ######      6       -
  elm2  7th   #######     7       Red's owl 55          2       summer 6
  elm3  8th   #####+      5 > 6   Red's woodpecker 34   4       summer 5
  fir1  5th   ##          2       Red's wren 18         4       summer 5
  -           waiting             Blue's wren 1         0       summer 5

Red may plate oak3, oak4, ash1, ash2, elm2, elm3 or fir1.

Red, plate a hole? (a hole's name, or pass)
  Red passes.

Plates left: Red 2, Blue 2

  Hole  Made  Entrance    cm      Tenant                Raises  Until
  oak1  1st   ########    8       Blue's owl 60         4       summer 6
  oak2  3rd   #######     7       Blue's owl 58         4       summer 7
  oak3  10th  ###+        3 > 4   Red's woodpecker 28   5       summer 7
  oak4  11th  ###+        3 > 4   Red's woodpecker 21   5       summer 7
  oak5  12th  ###+        3 > 4   Blue's woodpecker 29  5       summer 7
  ash1  4th   ########    8       Red's owl 54          1       summer 5
  ash2  6th   ########++  8 > 10  Red's starling 45     5       summer 6
  ash3  9th   ###+        3 > 4   Blue's woodpecker 22  6       summer 7
  elm1  2nd   ######      6       -
  elm2  7th   #######     7       Red's owl 55          2       summer 6
  elm3  8th   #####+      5 > 6   Red's woodpecker 34   4       summer 5
  fir1  5th   ##          2       Red's wren 18         4       summer 5
  -           waiting             Blue's wren 1         0       summer 5

Blue may plate oak1, oak2, oak5 or ash3.

Blue, plate a hole? (a hole's name, or pass)
  Blue passes.
Winter 5.
  Red's starling 45 has widened ash2 from 8 to 10 cm.
  Red's woodpecker 34 has widened elm3 from 5 to 6 cm.
  Blue's woodpecker 22 has widened ash3 from 3 to 4 cm.
  Red's woodpecker 28 has widened oak3 from 3 to 4 cm.
  Red's woodpecker 21 has widened oak4 from 3 to 4 cm.
  Blue's woodpecker 29 has widened oak5 from 3 to 4 cm.
  Red's owl 54 leaves ash1 for good.
  Red's woodpecker 34 leaves elm3 for good.
  Red's wren 18 leaves fir1 for good.
  Blue's wren 1 leaves the stand for good.

=== Spring 6 of 8 ===
Last year's birds settle again.
  1. Red's starling 45, finding ash2 too wide, takes ash1.
Order of picks: Blue, Red, Red, Blue.

Raised (+nesting): Red 77 (+17), Blue 66 (+19)
Plates left: Red 2, Blue 2

  Hole  Made  Entrance    cm      Tenant                Raises  Until
  oak1  1st   ########    8       Blue's owl 60         4       summer 6
  oak2  3rd   #######     7       Blue's owl 58         4       summer 7
  oak3  10th  ####+       4 > 5   Red's woodpecker 28   5       summer 7
  oak4  11th  ####+       4 > 5   Red's woodpecker 21   5       summer 7
  oak5  12th  ####+       4 > 5   Blue's woodpecker 29  5       summer 7
  ash1  4th   ########++  8 > 10  Red's starling 45     5       summer 6
  ash2  6th   ##########  10      -
  ash3  9th   ####+       4 > 5   Blue's woodpecker 22  6       summer 7
  elm1  2nd   ######      6       -
  elm2  7th   #######     7       Red's owl 55          2       summer 6
  elm3  8th   ######      6       -
  fir1  5th   ##          2       -

  Flock          Needs   If you draft it now
  starling 49    4-8 cm  raises 5 in ash1, 2 evictions
  woodpecker 35  3-6 cm  raises in its new hole: oak 5, ash 6, elm 4, fir 3
  woodpecker 30  3-6 cm  raises in its new hole: oak 5, ash 6, elm 4, fir 3
  woodpecker 24  3-6 cm  raises in its new hole: oak 5, ash 6, elm 4, fir 3
  woodpecker 20  3-6 cm  raises in its new hole: oak 5, ash 6, elm 4, fir 3
  wren 4         2-4 cm  raises 4 in fir1

Still to pick in spring 6: Blue, Red, Red, Blue.

Blue, which bird? (a number, or help)

Blue drafts wren 4.
  1. Blue's wren 4 takes fir1.

Raised (+nesting): Red 77 (+17), Blue 66 (+23)
Plates left: Red 2, Blue 2

  Hole  Made  Entrance    cm      Tenant                Raises  Until
  oak1  1st   ########    8       Blue's owl 60         4       summer 6
  oak2  3rd   #######     7       Blue's owl 58         4       summer 7
  oak3  10th  ####+       4 > 5   Red's woodpecker 28   5       summer 7
  oak4  11th  ####+       4 > 5   Red's woodpecker 21   5       summer 7
  oak5  12th  ####+       4 > 5   Blue's woodpecker 29  5       summer 7
  ash1  4th   ########++  8 > 10  Red's starling 45     5       summer 6
  ash2  6th   ##########  10      -
  ash3  9th   ####+       4 > 5   Blue's woodpecker 22  6       summer 7
  elm1  2nd   ######      6       -
  elm2  7th   #######     7       Red's owl 55          2       summer 6
  elm3  8th   ######      6       -
  fir1  5th   ##          2       Blue's wren 4         4       summer 7

  Flock          Needs   If you draft it now
  starling 49    4-8 cm  raises 5 in ash1, 2 evictions
  woodpecker 35  3-6 cm  raises in its new hole: oak 5, ash 6, elm 4, fir 3
  woodpecker 30  3-6 cm  raises in its new hole: oak 5, ash 6, elm 4, fir 3
  woodpecker 24  3-6 cm  raises in its new hole: oak 5, ash 6, elm 4, fir 3
  woodpecker 20  3-6 cm  raises in its new hole: oak 5, ash 6, elm 4, fir 3

Still to pick in spring 6: Red, Red, Blue.

Red, which bird? (a number, or help)

Red drafts woodpecker 20.
  It drills oak6, a new hole in the Old Oak.
  1. Red's woodpecker 20 takes oak6.

Raised (+nesting): Red 77 (+22), Blue 66 (+23)
Plates left: Red 2, Blue 2

  Hole  Made  Entrance    cm      Tenant                Raises  Until
  oak1  1st   ########    8       Blue's owl 60         4       summer 6
  oak2  3rd   #######     7       Blue's owl 58         4       summer 7
  oak3  10th  ####+       4 > 5   Red's woodpecker 28   5       summer 7
  oak4  11th  ####+       4 > 5   Red's woodpecker 21   5       summer 7
  oak5  12th  ####+       4 > 5   Blue's woodpecker 29  5       summer 7
  oak6  13th  ###+        3 > 4   Red's woodpecker 20   5       the end
  ash1  4th   ########++  8 > 10  Red's starling 45     5       summer 6
  ash2  6th   ##########  10      -
  ash3  9th   ####+       4 > 5   Blue's woodpecker 22  6       summer 7
  elm1  2nd   ######      6       -
  elm2  7th   #######     7       Red's owl 55          2       summer 6
  elm3  8th   ######      6       -
  fir1  5th   ##          2       Blue's wren 4         4       summer 7

  Flock          Needs   If you draft it now
  starling 49    4-8 cm  raises 5 in ash1, 2 evictions
  woodpecker 35  3-6 cm  raises in its new hole: oak 5, ash 6, elm 4, fir 3
  woodpecker 30  3-6 cm  raises in its new hole: oak 5, ash 6, elm 4, fir 3
  woodpecker 24  3-6 cm  raises in its new hole: oak 5, ash 6, elm 4, fir 3

Still to pick in spring 6: Red, Blue.

Red, which bird? (a number, or help)

Red drafts woodpecker 24.
  It drills ash4, a new hole in the ash.
  1. Red's woodpecker 24 takes ash4.

Raised (+nesting): Red 77 (+28), Blue 66 (+23)
Plates left: Red 2, Blue 2

  Hole  Made  Entrance    cm      Tenant                Raises  Until
  oak1  1st   ########    8       Blue's owl 60         4       summer 6
  oak2  3rd   #######     7       Blue's owl 58         4       summer 7
  oak3  10th  ####+       4 > 5   Red's woodpecker 28   5       summer 7
  oak4  11th  ####+       4 > 5   Red's woodpecker 21   5       summer 7
  oak5  12th  ####+       4 > 5   Blue's woodpecker 29  5       summer 7
  oak6  13th  ###+        3 > 4   Red's woodpecker 20   5       the end
  ash1  4th   ########++  8 > 10  Red's starling 45     5       summer 6
  ash2  6th   ##########  10      -
  ash3  9th   ####+       4 > 5   Blue's woodpecker 22  6       summer 7
  ash4  14th  ###+        3 > 4   Red's woodpecker 24   6       the end
  elm1  2nd   ######      6       -
  elm2  7th   #######     7       Red's owl 55          2       summer 6
  elm3  8th   ######      6       -
  fir1  5th   ##          2       Blue's wren 4         4       summer 7

  Flock          Needs   If you draft it now
  starling 49    4-8 cm  raises 5 in ash1, 2 evictions
  woodpecker 35  3-6 cm  raises in its new hole: oak 5, ash 6, elm 4, fir 3
  woodpecker 30  3-6 cm  raises in its new hole: oak 5, ash 6, elm 4, fir 3

Still to pick in spring 6: Blue.

Blue, which bird? (a number, or help)

Blue drafts woodpecker 35.
  It drills oak7, a new hole in the Old Oak.
  1. Blue's woodpecker 35 takes oak7.

  Hole  Made  Entrance    cm      Tenant                Raises  Until
  oak1  1st   ########    8       Blue's owl 60         4       summer 6
  oak2  3rd   #######     7       Blue's owl 58         4       summer 7
  oak3  10th  ####+       4 > 5   Red's woodpecker 28   5       summer 7
  oak4  11th  ####+       4 > 5   Red's woodpecker 21   5       summer 7
  oak5  12th  ####+       4 > 5   Blue's woodpecker 29  5       summer 7
  oak6  13th  ###+        3 > 4   Red's woodpecker 20   5       the end
  oak7  15th  ###+        3 > 4   Blue's woodpecker 35  5       the end
  ash1  4th   ########++  8 > 10  Red's starling 45     5       summer 6
  ash2  6th   ##########  10      -
  ash3  9th   ####+       4 > 5   Blue's woodpecker 22  6       summer 7
  ash4  14th  ###+        3 > 4   Red's woodpecker 24   6       the end
  elm1  2nd   ######      6       -
  elm2  7th   #######     7       Red's owl 55          2       summer 6
  elm3  8th   ######      6       -
  fir1  5th   ##          2       Blue's wren 4         4       summer 7

Summer 6. The young leave their nests.
  Red raises 28 fledglings, for 105 in all.
  Blue raises 28 fledglings, for 94 in all.
Autumn 6.

Plates left: Red 2, Blue 2

  Hole  Made  Entrance    cm      Tenant                Raises  Until
  oak1  1st   ########    8       Blue's owl 60         4       summer 6
  oak2  3rd   #######     7       Blue's owl 58         4       summer 7
  oak3  10th  ####+       4 > 5   Red's woodpecker 28   5       summer 7
  oak4  11th  ####+       4 > 5   Red's woodpecker 21   5       summer 7
  oak5  12th  ####+       4 > 5   Blue's woodpecker 29  5       summer 7
  oak6  13th  ###+        3 > 4   Red's woodpecker 20   5       the end
  oak7  15th  ###+        3 > 4   Blue's woodpecker 35  5       the end
  ash1  4th   ########++  8 > 10  Red's starling 45     5       summer 6
  ash2  6th   ##########  10      -
  ash3  9th   ####+       4 > 5   Blue's woodpecker 22  6       summer 7
  ash4  14th  ###+        3 > 4   Red's woodpecker 24   6       the end
  elm1  2nd   ######      6       -
  elm2  7th   #######     7       Red's owl 55          2       summer 6
  elm3  8th   ######      6       -
  fir1  5th   ##          2       Blue's wren 4         4       summer 7

Red may plate oak3, oak4, oak6, ash1, ash4 or elm2.

Red, plate a hole? (a hole's name, or pass)

Red could pass. If no more plates are fitted:
  Red's starling 45 has widened ash1 from 8 to 10 cm.
  Blue's woodpecker 22 has widened ash3 from 4 to 5 cm.
  Red's woodpecker 28 has widened oak3 from 4 to 5 cm.
  Red's woodpecker 21 has widened oak4 from 4 to 5 cm.
  Blue's woodpecker 29 has widened oak5 from 4 to 5 cm.
  Red's woodpecker 20 has widened oak6 from 3 to 4 cm.
  Red's woodpecker 24 has widened ash4 from 3 to 4 cm.
  Blue's woodpecker 35 has widened oak7 from 3 to 4 cm.
  Blue's owl 60 leaves oak1 for good.
  Red's owl 55 leaves elm2 for good.
  Red's starling 45 leaves ash1 for good.
  1. Blue's owl 58 leaves oak2 and takes oak1.

Red, plate a hole? (a hole's name, or pass)
The game is left unfinished.

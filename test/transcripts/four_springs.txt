Tenants of the Old Oak (seed 5)

Draft 2 birds a spring, for 4 springs. Whoever raises the most fledglings wins.

  Bird        Strength  Entrance  Widens  Stays      oak  ash  elm  fir
  wren        1-18      2-4 cm    -       2 springs  5    6    7    4
  woodpecker  19-36     3-6 cm    +1 cm   3 springs  2    2    2    2
    own hole                                         5    6    4    3
  starling    37-51     4-8 cm    +2 cm   3 springs  4    5    3    2
  owl         52-60     7-12 cm   -       4 springs  4    1    2    3

- A bird's number is its strength. Under each tree is how many fledglings
  it raises there each summer.
- A bird takes the hole that fits it where it raises the most, and of two
  that are as good, the one that was made first. If a weaker bird is there,
  even one of yours, that bird is put out and goes to its own next choice.
- A bird with no hole waits, and moves in as soon as it can win one.
- A woodpecker drills a 3 cm hole as it arrives, in a tree that you choose.
  It raises more there than elsewhere, for as long as it can keep it.
- Each year, tenants widen their holes, and holes never shrink. Then birds
  whose time is up leave, and the rest settle again.
- Whoever trails picks first and last.
- Each autumn, from the leader down, you may spend one of your plates on a
  hole where your bird nests. That hole, marked |, never widens again.

Type one of these:
  41          draft bird 41
  23 fir      draft woodpecker 23, and drill in the fir (or oak, ash or elm)
  try 41      see the chain that a pick would set off, without making it
  ash2        in autumn, fit a plate to ash2
  pass        in autumn, keep your plates
  try ash2    in autumn, see what winter would bring (or try pass)
  hint        ask what a computer player would pick
  look        show the holes and the flock again
  rules       show the rules
  help        show this list
  quit        leave the game

You play Red.
You play Blue.
You play Green.

=== Spring 1 of 4 ===
Order of picks: Green, Red, Blue, Blue, Red, Green.

Raised (+nesting): Red 0 (+0), Blue 0 (+0), Green 0 (+0)
Plates left: Red 2, Blue 2, Green 2

  Hole  Made  Entrance  cm  Tenant  Raises  Until
  oak1  1st   ########  8   -
  oak2  5th   ##        2   -
  ash1  2nd   ###       3   -
  ash2  8th   #######   7   -
  elm1  3rd   #####     5   -
  elm2  6th   ######    6   -
  fir1  4th   ####      4   -
  fir2  7th   ###       3   -

  Flock          Needs    If you draft it now
  owl 60         7-12 cm  raises 4 in oak1
  owl 53         7-12 cm  raises 4 in oak1
  starling 51    4-8 cm   raises 5 in ash2
  starling 46    4-8 cm   raises 5 in ash2
  starling 43    4-8 cm   raises 5 in ash2
  woodpecker 36  3-6 cm   raises in its new hole: oak 5, ash 6, elm 4, fir 3
  woodpecker 23  3-6 cm   raises in its new hole: oak 5, ash 6, elm 4, fir 3
  wren 16        2-4 cm   raises 6 in ash1

Still to pick in spring 1: Green, Red, Blue, Blue, Red, Green.

Green, which bird? (a number, or help)
Draft 2 birds a spring, for 4 springs. Whoever raises the most fledglings wins.

  Bird        Strength  Entrance  Widens  Stays      oak  ash  elm  fir
  wren        1-18      2-4 cm    -       2 springs  5    6    7    4
  woodpecker  19-36     3-6 cm    +1 cm   3 springs  2    2    2    2
    own hole                                         5    6    4    3
  starling    37-51     4-8 cm    +2 cm   3 springs  4    5    3    2
  owl         52-60     7-12 cm   -       4 springs  4    1    2    3

- A bird's number is its strength. Under each tree is how many fledglings
  it raises there each summer.
- A bird takes the hole that fits it where it raises the most, and of two
  that are as good, the one that was made first. If a weaker bird is there,
  even one of yours, that bird is put out and goes to its own next choice.
- A bird with no hole waits, and moves in as soon as it can win one.
- A woodpecker drills a 3 cm hole as it arrives, in a tree that you choose.
  It raises more there than elsewhere, for as long as it can keep it.
- Each year, tenants widen their holes, and holes never shrink. Then birds
  whose time is up leave, and the rest settle again.
- Whoever trails picks first and last.
- Each autumn, from the leader down, you may spend one of your plates on a
  hole where your bird nests. That hole, marked |, never widens again.

Green, which bird? (a number, or help)

Green drafts starling 46.
  1. Green's starling 46 takes ash2.

Raised (+nesting): Red 0 (+0), Blue 0 (+0), Green 0 (+5)
Plates left: Red 2, Blue 2, Green 2

  Hole  Made  Entrance   cm     Tenant               Raises  Until
  oak1  1st   ########   8      -
  oak2  5th   ##         2      -
  ash1  2nd   ###        3      -
  ash2  8th   #######++  7 > 9  Green's starling 46  5       summer 3
  elm1  3rd   #####      5      -
  elm2  6th   ######     6      -
  fir1  4th   ####       4      -
  fir2  7th   ###        3      -

  Flock          Needs    If you draft it now
  owl 60         7-12 cm  raises 4 in oak1
  owl 53         7-12 cm  raises 4 in oak1
  starling 51    4-8 cm   raises 5 in ash2, 1 eviction
  starling 43    4-8 cm   raises 4 in oak1
  woodpecker 36  3-6 cm   raises in its new hole: oak 5, ash 6, elm 4, fir 3
  woodpecker 23  3-6 cm   raises in its new hole: oak 5, ash 6, elm 4, fir 3
  wren 16        2-4 cm   raises 6 in ash1

Still to pick in spring 1: Red, Blue, Blue, Red, Green.

Red, which bird? (a number, or help)

Red drafts starling 51.
  1. Red's starling 51 takes ash2 from Green's starling 46.
  2. Green's starling 46, put out of ash2, takes oak1.

Raised (+nesting): Red 0 (+5), Blue 0 (+0), Green 0 (+4)
Plates left: Red 2, Blue 2, Green 2

  Hole  Made  Entrance    cm      Tenant               Raises  Until
  oak1  1st   ########++  8 > 10  Green's starling 46  4       summer 3
  oak2  5th   ##          2       -
  ash1  2nd   ###         3       -
  ash2  8th   #######++   7 > 9   Red's starling 51    5       summer 3
  elm1  3rd   #####       5       -
  elm2  6th   ######      6       -
  fir1  4th   ####        4       -
  fir2  7th   ###         3       -

  Flock          Needs    If you draft it now
  owl 60         7-12 cm  raises 4 in oak1, 1 eviction
  owl 53         7-12 cm  raises 4 in oak1, 1 eviction
  starling 43    4-8 cm   raises 3 in elm1
  woodpecker 36  3-6 cm   raises in its new hole: oak 5, ash 6, elm 4, fir 3
  woodpecker 23  3-6 cm   raises in its new hole: oak 5, ash 6, elm 4, fir 3
  wren 16        2-4 cm   raises 6 in ash1

Still to pick in spring 1: Blue, Blue, Red, Green.

Blue, which bird? (a number, or help)

Blue drafts owl 60.
  1. Blue's owl 60 takes oak1 from Green's starling 46.
  2. Green's starling 46, put out of oak1, takes elm1.

Raised (+nesting): Red 0 (+5), Blue 0 (+4), Green 0 (+3)
Plates left: Red 2, Blue 2, Green 2

  Hole  Made  Entrance   cm     Tenant               Raises  Until
  oak1  1st   ########   8      Blue's owl 60        4       the end
  oak2  5th   ##         2      -
  ash1  2nd   ###        3      -
  ash2  8th   #######++  7 > 9  Red's starling 51    5       summer 3
  elm1  3rd   #####++    5 > 7  Green's starling 46  3       summer 3
  elm2  6th   ######     6      -
  fir1  4th   ####       4      -
  fir2  7th   ###        3      -

  Flock          Needs    If you draft it now
  owl 53         7-12 cm  raises 1 in ash2, 2 evictions
  starling 43    4-8 cm   raises 3 in elm2
  woodpecker 36  3-6 cm   raises in its new hole: oak 5, ash 6, elm 4, fir 3
  woodpecker 23  3-6 cm   raises in its new hole: oak 5, ash 6, elm 4, fir 3
  wren 16        2-4 cm   raises 6 in ash1

Still to pick in spring 1: Blue, Red, Green.

Blue, which bird? (a number, or help)

Blue drafts woodpecker 23.
  It drills elm3, a new hole in the elm.
  1. Blue's woodpecker 23 takes elm3.

Raised (+nesting): Red 0 (+5), Blue 0 (+8), Green 0 (+3)
Plates left: Red 2, Blue 2, Green 2

  Hole  Made  Entrance   cm     Tenant                Raises  Until
  oak1  1st   ########   8      Blue's owl 60         4       the end
  oak2  5th   ##         2      -
  ash1  2nd   ###        3      -
  ash2  8th   #######++  7 > 9  Red's starling 51     5       summer 3
  elm1  3rd   #####++    5 > 7  Green's starling 46   3       summer 3
  elm2  6th   ######     6      -
  elm3  9th   ###+       3 > 4  Blue's woodpecker 23  4       summer 3
  fir1  4th   ####       4      -
  fir2  7th   ###        3      -

  Flock          Needs    If you draft it now
  owl 53         7-12 cm  raises 1 in ash2, 2 evictions
  starling 43    4-8 cm   raises 3 in elm2
  woodpecker 36  3-6 cm   raises in its new hole: oak 5, ash 6, elm 4, fir 3
  wren 16        2-4 cm   raises 6 in ash1

Still to pick in spring 1: Red, Green.

Red, which bird? (a number, or help)

Red drafts starling 43.
  1. Red's starling 43 takes elm2.

Raised (+nesting): Red 0 (+8), Blue 0 (+8), Green 0 (+3)
Plates left: Red 2, Blue 2, Green 2

  Hole  Made  Entrance   cm     Tenant                Raises  Until
  oak1  1st   ########   8      Blue's owl 60         4       the end
  oak2  5th   ##         2      -
  ash1  2nd   ###        3      -
  ash2  8th   #######++  7 > 9  Red's starling 51     5       summer 3
  elm1  3rd   #####++    5 > 7  Green's starling 46   3       summer 3
  elm2  6th   ######++   6 > 8  Red's starling 43     3       summer 3
  elm3  9th   ###+       3 > 4  Blue's woodpecker 23  4       summer 3
  fir1  4th   ####       4      -
  fir2  7th   ###        3      -

  Flock          Needs    If you draft it now
  owl 53         7-12 cm  raises 1 in ash2, 3 evictions
  woodpecker 36  3-6 cm   raises in its new hole: oak 5, ash 6, elm 4, fir 3
  wren 16        2-4 cm   raises 6 in ash1

Still to pick in spring 1: Green.

Green, which bird? (a number, or help)

Green drafts owl 53.
  1. Green's owl 53 takes ash2 from Red's starling 51.
  2. Red's starling 51, put out of ash2, takes elm1 from Green's starling 46.
  3. Green's starling 46, put out of elm1, takes elm2 from Red's starling 43.
  4. Red's starling 43, put out of elm2, takes fir1.

  Hole  Made  Entrance  cm     Tenant                Raises  Until
  oak1  1st   ########  8      Blue's owl 60         4       the end
  oak2  5th   ##        2      -
  ash1  2nd   ###       3      -
  ash2  8th   #######   7      Green's owl 53        1       the end
  elm1  3rd   #####++   5 > 7  Red's starling 51     3       summer 3
  elm2  6th   ######++  6 > 8  Green's starling 46   3       summer 3
  elm3  9th   ###+      3 > 4  Blue's woodpecker 23  4       summer 3
  fir1  4th   ####++    4 > 6  Red's starling 43     2       summer 3
  fir2  7th   ###       3      -

Summer 1. The young leave their nests.
  Red raises 5 fledglings, for 5 in all.
  Blue raises 8 fledglings, for 8 in all.
  Green raises 4 fledglings, for 4 in all.
Autumn 1.

Plates left: Red 2, Blue 2, Green 2

  Hole  Made  Entrance  cm     Tenant                Raises  Until
  oak1  1st   ########  8      Blue's owl 60         4       the end
  oak2  5th   ##        2      -
  ash1  2nd   ###       3      -
  ash2  8th   #######   7      Green's owl 53        1       the end
  elm1  3rd   #####++   5 > 7  Red's starling 51     3       summer 3
  elm2  6th   ######++  6 > 8  Green's starling 46   3       summer 3
  elm3  9th   ###+      3 > 4  Blue's woodpecker 23  4       summer 3
  fir1  4th   ####++    4 > 6  Red's starling 43     2       summer 3
  fir2  7th   ###       3      -

Blue may plate oak1 or elm3.

Blue, plate a hole? (a hole's name, or pass)
  Blue passes.

Plates left: Red 2, Blue 2, Green 2

  Hole  Made  Entrance  cm     Tenant                Raises  Until
  oak1  1st   ########  8      Blue's owl 60         4       the end
  oak2  5th   ##        2      -
  ash1  2nd   ###       3      -
  ash2  8th   #######   7      Green's owl 53        1       the end
  elm1  3rd   #####++   5 > 7  Red's starling 51     3       summer 3
  elm2  6th   ######++  6 > 8  Green's starling 46   3       summer 3
  elm3  9th   ###+      3 > 4  Blue's woodpecker 23  4       summer 3
  fir1  4th   ####++    4 > 6  Red's starling 43     2       summer 3
  fir2  7th   ###       3      -

Red may plate elm1 or fir1.

Red, plate a hole? (a hole's name, or pass)
  Red passes.

Plates left: Red 2, Blue 2, Green 2

  Hole  Made  Entrance  cm     Tenant                Raises  Until
  oak1  1st   ########  8      Blue's owl 60         4       the end
  oak2  5th   ##        2      -
  ash1  2nd   ###       3      -
  ash2  8th   #######   7      Green's owl 53        1       the end
  elm1  3rd   #####++   5 > 7  Red's starling 51     3       summer 3
  elm2  6th   ######++  6 > 8  Green's starling 46   3       summer 3
  elm3  9th   ###+      3 > 4  Blue's woodpecker 23  4       summer 3
  fir1  4th   ####++    4 > 6  Red's starling 43     2       summer 3
  fir2  7th   ###       3      -

Green may plate ash2 or elm2.

Green, plate a hole? (a hole's name, or pass)
  Green passes.
Winter 1.
  Red's starling 51 has widened elm1 from 5 to 7 cm.
  Red's starling 43 has widened fir1 from 4 to 6 cm.
  Green's starling 46 has widened elm2 from 6 to 8 cm.
  Blue's woodpecker 23 has widened elm3 from 3 to 4 cm.

=== Spring 2 of 4 ===
Last year's birds settle again.
  1. Green's owl 53 leaves ash2 and takes elm1 from Red's starling 51.
  2. Red's starling 51, put out of elm1, takes ash2.
  3. Red's starling 43 leaves fir1 and takes elm3 from Blue's woodpecker 23.
  4. Blue's woodpecker 23, put out of elm3, takes ash1.
Order of picks: Green, Red, Blue, Blue, Red, Green.

Raised (+nesting): Red 5 (+8), Blue 8 (+6), Green 4 (+5)
Plates left: Red 2, Blue 2, Green 2

  Hole  Made  Entrance    cm      Tenant                Raises  Until
  oak1  1st   ########    8       Blue's owl 60         4       the end
  oak2  5th   ##          2       -
  ash1  2nd   ###+        3 > 4   Blue's woodpecker 23  2       summer 3
  ash2  8th   #######++   7 > 9   Red's starling 51     5       summer 3
  elm1  3rd   #######     7       Green's owl 53        2       the end
  elm2  6th   ########++  8 > 10  Green's starling 46   3       summer 3
  elm3  9th   ####++      4 > 6   Red's starling 43     3       summer 3
  fir1  4th   ######      6       -
  fir2  7th   ###         3       -

  Flock          Needs    If you draft it now
  owl 54         7-12 cm  raises 2 in elm1, 3 evictions
  owl 52         7-12 cm  raises 2 in elm2, 2 evictions
  starling 37    4-8 cm   raises 2 in fir1
  woodpecker 26  3-6 cm   raises in its new hole: oak 5, ash 6, elm 4, fir 3
  woodpecker 19  3-6 cm   raises in its new hole: oak 5, ash 6, elm 4, fir 3
  wren 15        2-4 cm   raises 5 in oak2
  wren 13        2-4 cm   raises 5 in oak2
  wren 5         2-4 cm   raises 5 in oak2

Still to pick in spring 2: Green, Red, Blue, Blue, Red, Green.

Green, which bird? (a number, or help)

Green drafts owl 52.
  1. Green's owl 52 takes elm2 from Green's starling 46.
  2. Green's starling 46, put out of elm2, takes elm3 from Red's starling 43.
  3. Red's starling 43, put out of elm3, takes fir1.

Raised (+nesting): Red 5 (+7), Blue 8 (+6), Green 4 (+7)
Plates left: Red 2, Blue 2, Green 2

  Hole  Made  Entrance   cm     Tenant                Raises  Until
  oak1  1st   ########   8      Blue's owl 60         4       the end
  oak2  5th   ##         2      -
  ash1  2nd   ###+       3 > 4  Blue's woodpecker 23  2       summer 3
  ash2  8th   #######++  7 > 9  Red's starling 51     5       summer 3
  elm1  3rd   #######    7      Green's owl 53        2       the end
  elm2  6th   ########   8      Green's owl 52        2       the end
  elm3  9th   ####++     4 > 6  Green's starling 46   3       summer 3
  fir1  4th   ######++   6 > 8  Red's starling 43     2       summer 3
  fir2  7th   ###        3      -

  Flock          Needs    If you draft it now
  owl 54         7-12 cm  raises 2 in elm1, 5 evictions
  starling 37    4-8 cm   waits for a hole
  woodpecker 26  3-6 cm   raises in its new hole: oak 5, ash 6, elm 4, fir 3
  woodpecker 19  3-6 cm   raises in its new hole: oak 5, ash 6, elm 4, fir 3
  wren 15        2-4 cm   raises 5 in oak2
  wren 13        2-4 cm   raises 5 in oak2
  wren 5         2-4 cm   raises 5 in oak2

Still to pick in spring 2: Red, Blue, Blue, Red, Green.

Red, which bird? (a number, or help)

Red drafts owl 54.
  1. Red's owl 54 takes elm1 from Green's owl 53.
  2. Green's owl 53, put out of elm1, takes elm2 from Green's owl 52.
  3. Green's owl 52, put out of elm2, takes ash2 from Red's starling 51.
  4. Red's starling 51, put out of ash2, takes elm3 from Green's starling 46.
  5. Green's starling 46, put out of elm3, takes fir1 from Red's starling 43.
  6. Red's starling 43, put out of fir1, has nowhere to go.

Raised (+nesting): Red 5 (+5), Blue 8 (+6), Green 4 (+5)
Plates left: Red 2, Blue 2, Green 2

  Hole  Made  Entrance  cm     Tenant                Raises  Until
  oak1  1st   ########  8      Blue's owl 60         4       the end
  oak2  5th   ##        2      -
  ash1  2nd   ###+      3 > 4  Blue's woodpecker 23  2       summer 3
  ash2  8th   #######   7      Green's owl 52        1       the end
  elm1  3rd   #######   7      Red's owl 54          2       the end
  elm2  6th   ########  8      Green's owl 53        2       the end
  elm3  9th   ####++    4 > 6  Red's starling 51     3       summer 3
  fir1  4th   ######++  6 > 8  Green's starling 46   2       summer 3
  fir2  7th   ###       3      -
  -           waiting          Red's starling 43     0       summer 3

  Flock          Needs   If you draft it now
  starling 37    4-8 cm  waits for a hole
  woodpecker 26  3-6 cm  raises in its new hole: oak 5, ash 6, elm 4, fir 3
  woodpecker 19  3-6 cm  raises in its new hole: oak 5, ash 6, elm 4, fir 3
  wren 15        2-4 cm  raises 5 in oak2
  wren 13        2-4 cm  raises 5 in oak2
  wren 5         2-4 cm  raises 5 in oak2

Still to pick in spring 2: Blue, Blue, Red, Green.

Blue, which bird? (a number, or help)

Blue drafts wren 15.
  1. Blue's wren 15 takes oak2.

Raised (+nesting): Red 5 (+5), Blue 8 (+11), Green 4 (+5)
Plates left: Red 2, Blue 2, Green 2

  Hole  Made  Entrance  cm     Tenant                Raises  Until
  oak1  1st   ########  8      Blue's owl 60         4       the end
  oak2  5th   ##        2      Blue's wren 15        5       summer 3
  ash1  2nd   ###+      3 > 4  Blue's woodpecker 23  2       summer 3
  ash2  8th   #######   7      Green's owl 52        1       the end
  elm1  3rd   #######   7      Red's owl 54          2       the end
  elm2  6th   ########  8      Green's owl 53        2       the end
  elm3  9th   ####++    4 > 6  Red's starling 51     3       summer 3
  fir1  4th   ######++  6 > 8  Green's starling 46   2       summer 3
  fir2  7th   ###       3      -
  -           waiting          Red's starling 43     0       summer 3

  Flock          Needs   If you draft it now
  starling 37    4-8 cm  waits for a hole
  woodpecker 26  3-6 cm  raises in its new hole: oak 5, ash 6, elm 4, fir 3
  woodpecker 19  3-6 cm  raises in its new hole: oak 5, ash 6, elm 4, fir 3
  wren 13        2-4 cm  raises 4 in fir2
  wren 5         2-4 cm  raises 4 in fir2

Still to pick in spring 2: Blue, Red, Green.

Blue, which bird? (a number, or help)

Blue drafts wren 5.
  1. Blue's wren 5 takes fir2.

Raised (+nesting): Red 5 (+5), Blue 8 (+15), Green 4 (+5)
Plates left: Red 2, Blue 2, Green 2

  Hole  Made  Entrance  cm     Tenant                Raises  Until
  oak1  1st   ########  8      Blue's owl 60         4       the end
  oak2  5th   ##        2      Blue's wren 15        5       summer 3
  ash1  2nd   ###+      3 > 4  Blue's woodpecker 23  2       summer 3
  ash2  8th   #######   7      Green's owl 52        1       the end
  elm1  3rd   #######   7      Red's owl 54          2       the end
  elm2  6th   ########  8      Green's owl 53        2       the end
  elm3  9th   ####++    4 > 6  Red's starling 51     3       summer 3
  fir1  4th   ######++  6 > 8  Green's starling 46   2       summer 3
  fir2  7th   ###       3      Blue's wren 5         4       summer 3
  -           waiting          Red's starling 43     0       summer 3

  Flock          Needs   If you draft it now
  starling 37    4-8 cm  waits for a hole
  woodpecker 26  3-6 cm  raises in its new hole: oak 5, ash 6, elm 4, fir 3
  woodpecker 19  3-6 cm  raises in its new hole: oak 5, ash 6, elm 4, fir 3
  wren 13        2-4 cm  raises 4 in fir2, 1 eviction

Still to pick in spring 2: Red, Green.

Red, which bird? (a number, or help)

Red drafts woodpecker 19.
  It drills oak3, a new hole in the Old Oak.
  1. Red's woodpecker 19 takes oak3.

Raised (+nesting): Red 5 (+10), Blue 8 (+15), Green 4 (+5)
Plates left: Red 2, Blue 2, Green 2

  Hole  Made  Entrance  cm     Tenant                Raises  Until
  oak1  1st   ########  8      Blue's owl 60         4       the end
  oak2  5th   ##        2      Blue's wren 15        5       summer 3
  oak3  10th  ###+      3 > 4  Red's woodpecker 19   5       the end
  ash1  2nd   ###+      3 > 4  Blue's woodpecker 23  2       summer 3
  ash2  8th   #######   7      Green's owl 52        1       the end
  elm1  3rd   #######   7      Red's owl 54          2       the end
  elm2  6th   ########  8      Green's owl 53        2       the end
  elm3  9th   ####++    4 > 6  Red's starling 51     3       summer 3
  fir1  4th   ######++  6 > 8  Green's starling 46   2       summer 3
  fir2  7th   ###       3      Blue's wren 5         4       summer 3
  -           waiting          Red's starling 43     0       summer 3

  Flock          Needs   If you draft it now
  starling 37    4-8 cm  waits for a hole
  woodpecker 26  3-6 cm  raises in its new hole: oak 5, ash 6, elm 4, fir 3
  wren 13        2-4 cm  raises 4 in fir2, 1 eviction

Still to pick in spring 2: Green.

Green, which bird? (a number, or help)

Green drafts starling 37.
  It finds no hole that it can win, and waits.

  Hole  Made  Entrance  cm     Tenant                Raises  Until
  oak1  1st   ########  8      Blue's owl 60         4       the end
  oak2  5th   ##        2      Blue's wren 15        5       summer 3
  oak3  10th  ###+      3 > 4  Red's woodpecker 19   5       the end
  ash1  2nd   ###+      3 > 4  Blue's woodpecker 23  2       summer 3
  ash2  8th   #######   7      Green's owl 52        1       the end
  elm1  3rd   #######   7      Red's owl 54          2       the end
  elm2  6th   ########  8      Green's owl 53        2       the end
  elm3  9th   ####++    4 > 6  Red's starling 51     3       summer 3
  fir1  4th   ######++  6 > 8  Green's starling 46   2       summer 3
  fir2  7th   ###       3      Blue's wren 5         4       summer 3
  -           waiting          Red's starling 43     0       summer 3
  -           waiting          Green's starling 37   0       the end

Summer 2. The young leave their nests.
  Red raises 10 fledglings, for 15 in all.
  Blue raises 15 fledglings, for 23 in all.
  Green raises 5 fledglings, for 9 in all.
Autumn 2.

Plates left: Red 2, Blue 2, Green 2

  Hole  Made  Entrance  cm     Tenant                Raises  Until
  oak1  1st   ########  8      Blue's owl 60         4       the end
  oak2  5th   ##        2      Blue's wren 15        5       summer 3
  oak3  10th  ###+      3 > 4  Red's woodpecker 19   5       the end
  ash1  2nd   ###+      3 > 4  Blue's woodpecker 23  2       summer 3
  ash2  8th   #######   7      Green's owl 52        1       the end
  elm1  3rd   #######   7      Red's owl 54          2       the end
  elm2  6th   ########  8      Green's owl 53        2       the end
  elm3  9th   ####++    4 > 6  Red's starling 51     3       summer 3
  fir1  4th   ######++  6 > 8  Green's starling 46   2       summer 3
  fir2  7th   ###       3      Blue's wren 5         4       summer 3
  -           waiting          Red's starling 43     0       summer 3
  -           waiting          Green's starling 37   0       the end

Blue may plate oak1, oak2, ash1 or fir2.

Blue, plate a hole? (a hole's name, or pass)
  Blue plates ash1.

Plates left: Red 2, Blue 1, Green 2

  Hole  Made  Entrance  cm     Tenant                Raises  Until
  oak1  1st   ########  8      Blue's owl 60         4       the end
  oak2  5th   ##        2      Blue's wren 15        5       summer 3
  oak3  10th  ###+      3 > 4  Red's woodpecker 19   5       the end
  ash1  2nd   ###|      3      Blue's woodpecker 23  2       summer 3
  ash2  8th   #######   7      Green's owl 52        1       the end
  elm1  3rd   #######   7      Red's owl 54          2       the end
  elm2  6th   ########  8      Green's owl 53        2       the end
  elm3  9th   ####++    4 > 6  Red's starling 51     3       summer 3
  fir1  4th   ######++  6 > 8  Green's starling 46   2       summer 3
  fir2  7th   ###       3      Blue's wren 5         4       summer 3
  -           waiting          Red's starling 43     0       summer 3
  -           waiting          Green's starling 37   0       the end

Red may plate oak3, elm1 or elm3.

Red, plate a hole? (a hole's name, or pass)
  Red passes.

Plates left: Red 2, Blue 1, Green 2

  Hole  Made  Entrance  cm     Tenant                Raises  Until
  oak1  1st   ########  8      Blue's owl 60         4       the end
  oak2  5th   ##        2      Blue's wren 15        5       summer 3
  oak3  10th  ###+      3 > 4  Red's woodpecker 19   5       the end
  ash1  2nd   ###|      3      Blue's woodpecker 23  2       summer 3
  ash2  8th   #######   7      Green's owl 52        1       the end
  elm1  3rd   #######   7      Red's owl 54          2       the end
  elm2  6th   ########  8      Green's owl 53        2       the end
  elm3  9th   ####++    4 > 6  Red's starling 51     3       summer 3
  fir1  4th   ######++  6 > 8  Green's starling 46   2       summer 3
  fir2  7th   ###       3      Blue's wren 5         4       summer 3
  -           waiting          Red's starling 43     0       summer 3
  -           waiting          Green's starling 37   0       the end

Green may plate ash2, elm2 or fir1.

Green, plate a hole? (a hole's name, or pass)
  Green passes.
Winter 2.
  A plate keeps ash1 at 3 cm.
  Green's starling 46 has widened fir1 from 6 to 8 cm.
  Red's starling 51 has widened elm3 from 4 to 6 cm.
  Red's woodpecker 19 has widened oak3 from 3 to 4 cm.

=== Spring 3 of 4 ===
Last year's birds settle again.
  1. Red's owl 54 leaves elm1 and takes fir1 from Green's starling 46.
  2. Green's owl 53 leaves elm2 and takes elm1.
  3. Green's owl 52 leaves ash2 and takes elm2.
  4. Red's starling 51 leaves elm3 and takes ash2.
  5. Green's starling 46, put out of fir1, takes oak3 from Red's woodpecker 19.
  6. Red's starling 43 takes elm3.
  7. Red's woodpecker 19, put out of oak3, takes fir2 from Blue's wren 5.
  8. Blue's wren 5, put out of fir2, has nowhere to go.
Order of picks: Green, Red, Blue, Blue, Red, Green.

Raised (+nesting): Red 15 (+13), Blue 23 (+11), Green 9 (+8)
Plates left: Red 2, Blue 1, Green 2

  Hole  Made  Entrance   cm     Tenant                Raises  Until
  oak1  1st   ########   8      Blue's owl 60         4       the end
  oak2  5th   ##         2      Blue's wren 15        5       summer 3
  oak3  10th  ####++     4 > 6  Green's starling 46   4       summer 3
  ash1  2nd   ###|       3      Blue's woodpecker 23  2       summer 3
  ash2  8th   #######++  7 > 9  Red's starling 51     5       summer 3
  elm1  3rd   #######    7      Green's owl 53        2       the end
  elm2  6th   ########   8      Green's owl 52        2       the end
  elm3  9th   ######++   6 > 8  Red's starling 43     3       summer 3
  fir1  4th   ########   8      Red's owl 54          3       the end
  fir2  7th   ###+       3 > 4  Red's woodpecker 19   2       the end
  -           waiting           Green's starling 37   0       the end
  -           waiting           Blue's wren 5         0       summer 3

  Flock          Needs   If you draft it now
  starling 45    4-8 cm  raises 3 in elm3, 1 eviction
  starling 40    4-8 cm  waits for a hole
  starling 39    4-8 cm  waits for a hole
  starling 38    4-8 cm  waits for a hole
  woodpecker 34  3-6 cm  raises in its new hole: oak 5, ash 6, elm 4, fir 3
  woodpecker 28  3-6 cm  raises in its new hole: oak 5, ash 6, elm 4, fir 3
  woodpecker 25  3-6 cm  raises in its new hole: oak 5, ash 6, elm 4, fir 3
  woodpecker 22  3-6 cm  raises in its new hole: oak 5, ash 6, elm 4, fir 3

Still to pick in spring 3: Green, Red, Blue, Blue, Red, Green.

Green, which bird? (a number, or help)

Green drafts woodpecker 28.
  It drills ash3, a new hole in the ash.
  1. Green's woodpecker 28 takes ash3.

Raised (+nesting): Red 15 (+13), Blue 23 (+11), Green 9 (+14)
Plates left: Red 2, Blue 1, Green 2

  Hole  Made  Entrance   cm     Tenant                 Raises  Until
  oak1  1st   ########   8      Blue's owl 60          4       the end
  oak2  5th   ##         2      Blue's wren 15         5       summer 3
  oak3  10th  ####++     4 > 6  Green's starling 46    4       summer 3
  ash1  2nd   ###|       3      Blue's woodpecker 23   2       summer 3
  ash2  8th   #######++  7 > 9  Red's starling 51      5       summer 3
  ash3  11th  ###+       3 > 4  Green's woodpecker 28  6       the end
  elm1  3rd   #######    7      Green's owl 53         2       the end
  elm2  6th   ########   8      Green's owl 52         2       the end
  elm3  9th   ######++   6 > 8  Red's starling 43      3       summer 3
  fir1  4th   ########   8      Red's owl 54           3       the end
  fir2  7th   ###+       3 > 4  Red's woodpecker 19    2       the end
  -           waiting           Green's starling 37    0       the end
  -           waiting           Blue's wren 5          0       summer 3

  Flock          Needs   If you draft it now
  starling 45    4-8 cm  raises 3 in elm3, 1 eviction
  starling 40    4-8 cm  waits for a hole
  starling 39    4-8 cm  waits for a hole
  starling 38    4-8 cm  waits for a hole
  woodpecker 34  3-6 cm  raises in its new hole: oak 5, ash 6, elm 4, fir 3
  woodpecker 25  3-6 cm  raises in its new hole: oak 5, ash 6, elm 4, fir 3
  woodpecker 22  3-6 cm  raises in its new hole: oak 5, ash 6, elm 4, fir 3

Still to pick in spring 3: Red, Blue, Blue, Red, Green.

Red, which bird? (a number, or help)

Red drafts woodpecker 22.
  It drills ash4, a new hole in the ash.
  1. Red's woodpecker 22 takes ash4.

Raised (+nesting): Red 15 (+19), Blue 23 (+11), Green 9 (+14)
Plates left: Red 2, Blue 1, Green 2

  Hole  Made  Entrance   cm     Tenant                 Raises  Until
  oak1  1st   ########   8      Blue's owl 60          4       the end
  oak2  5th   ##         2      Blue's wren 15         5       summer 3
  oak3  10th  ####++     4 > 6  Green's starling 46    4       summer 3
  ash1  2nd   ###|       3      Blue's woodpecker 23   2       summer 3
  ash2  8th   #######++  7 > 9  Red's starling 51      5       summer 3
  ash3  11th  ###+       3 > 4  Green's woodpecker 28  6       the end
  ash4  12th  ###+       3 > 4  Red's woodpecker 22    6       the end
  elm1  3rd   #######    7      Green's owl 53         2       the end
  elm2  6th   ########   8      Green's owl 52         2       the end
  elm3  9th   ######++   6 > 8  Red's starling 43      3       summer 3
  fir1  4th   ########   8      Red's owl 54           3       the end
  fir2  7th   ###+       3 > 4  Red's woodpecker 19    2       the end
  -           waiting           Green's starling 37    0       the end
  -           waiting           Blue's wren 5          0       summer 3

  Flock          Needs   If you draft it now
  starling 45    4-8 cm  raises 3 in elm3, 1 eviction
  starling 40    4-8 cm  waits for a hole
  starling 39    4-8 cm  waits for a hole
  starling 38    4-8 cm  waits for a hole
  woodpecker 34  3-6 cm  raises in its new hole: oak 5, ash 6, elm 4, fir 3
  woodpecker 25  3-6 cm  raises in its new hole: oak 5, ash 6, elm 4, fir 3

Still to pick in spring 3: Blue, Blue, Red, Green.

Blue, which bird? (a number, or help)

Blue drafts starling 45.
  1. Blue's starling 45 takes elm3 from Red's starling 43.
  2. Red's starling 43, put out of elm3, has nowhere to go.

Raised (+nesting): Red 15 (+16), Blue 23 (+14), Green 9 (+14)
Plates left: Red 2, Blue 1, Green 2

  Hole  Made  Entrance   cm     Tenant                 Raises  Until
  oak1  1st   ########   8      Blue's owl 60          4       the end
  oak2  5th   ##         2      Blue's wren 15         5       summer 3
  oak3  10th  ####++     4 > 6  Green's starling 46    4       summer 3
  ash1  2nd   ###|       3      Blue's woodpecker 23   2       summer 3
  ash2  8th   #######++  7 > 9  Red's starling 51      5       summer 3
  ash3  11th  ###+       3 > 4  Green's woodpecker 28  6       the end
  ash4  12th  ###+       3 > 4  Red's woodpecker 22    6       the end
  elm1  3rd   #######    7      Green's owl 53         2       the end
  elm2  6th   ########   8      Green's owl 52         2       the end
  elm3  9th   ######++   6 > 8  Blue's starling 45     3       the end
  fir1  4th   ########   8      Red's owl 54           3       the end
  fir2  7th   ###+       3 > 4  Red's woodpecker 19    2       the end
  -           waiting           Red's starling 43      0       summer 3
  -           waiting           Green's starling 37    0       the end
  -           waiting           Blue's wren 5          0       summer 3

  Flock          Needs   If you draft it now
  starling 40    4-8 cm  waits for a hole
  starling 39    4-8 cm  waits for a hole
  starling 38    4-8 cm  waits for a hole
  woodpecker 34  3-6 cm  raises in its new hole: oak 5, ash 6, elm 4, fir 3
  woodpecker 25  3-6 cm  raises in its new hole: oak 5, ash 6, elm 4, fir 3

Still to pick in spring 3: Blue, Red, Green.

Blue, which bird? (a number, or help)

Blue drafts starling 38.
  It finds no hole that it can win, and waits.

Raised (+nesting): Red 15 (+16), Blue 23 (+14), Green 9 (+14)
Plates left: Red 2, Blue 1, Green 2

  Hole  Made  Entrance   cm     Tenant                 Raises  Until
  oak1  1st   ########   8      Blue's owl 60          4       the end
  oak2  5th   ##         2      Blue's wren 15         5       summer 3
  oak3  10th  ####++     4 > 6  Green's starling 46    4       summer 3
  ash1  2nd   ###|       3      Blue's woodpecker 23   2       summer 3
  ash2  8th   #######++  7 > 9  Red's starling 51      5       summer 3
  ash3  11th  ###+       3 > 4  Green's woodpecker 28  6       the end
  ash4  12th  ###+       3 > 4  Red's woodpecker 22    6       the end
  elm1  3rd   #######    7      Green's owl 53         2       the end
  elm2  6th   ########   8      Green's owl 52         2       the end
  elm3  9th   ######++   6 > 8  Blue's starling 45     3       the end
  fir1  4th   ########   8      Red's owl 54           3       the end
  fir2  7th   ###+       3 > 4  Red's woodpecker 19    2       the end
  -           waiting           Red's starling 43      0       summer 3
  -           waiting           Blue's starling 38     0       the end
  -           waiting           Green's starling 37    0       the end
  -           waiting           Blue's wren 5          0       summer 3

  Flock          Needs   If you draft it now
  starling 40    4-8 cm  waits for a hole
  starling 39    4-8 cm  waits for a hole
  woodpecker 34  3-6 cm  raises in its new hole: oak 5, ash 6, elm 4, fir 3
  woodpecker 25  3-6 cm  raises in its new hole: oak 5, ash 6, elm 4, fir 3

Still to pick in spring 3: Red, Green.

Red, which bird? (a number, or help)

Red drafts starling 39.
  It finds no hole that it can win, and waits.

Raised (+nesting): Red 15 (+16), Blue 23 (+14), Green 9 (+14)
Plates left: Red 2, Blue 1, Green 2

  Hole  Made  Entrance   cm     Tenant                 Raises  Until
  oak1  1st   ########   8      Blue's owl 60          4       the end
  oak2  5th   ##         2      Blue's wren 15         5       summer 3
  oak3  10th  ####++     4 > 6  Green's starling 46    4       summer 3
  ash1  2nd   ###|       3      Blue's woodpecker 23   2       summer 3
  ash2  8th   #######++  7 > 9  Red's starling 51      5       summer 3
  ash3  11th  ###+       3 > 4  Green's woodpecker 28  6       the end
  ash4  12th  ###+       3 > 4  Red's woodpecker 22    6       the end
  elm1  3rd   #######    7      Green's owl 53         2       the end
  elm2  6th   ########   8      Green's owl 52         2       the end
  elm3  9th   ######++   6 > 8  Blue's starling 45     3       the end
  fir1  4th   ########   8      Red's owl 54           3       the end
  fir2  7th   ###+       3 > 4  Red's woodpecker 19    2       the end
  -           waiting           Red's starling 43      0       summer 3
  -           waiting           Red's starling 39      0       the end
  -           waiting           Blue's starling 38     0       the end
  -           waiting           Green's starling 37    0       the end
  -           waiting           Blue's wren 5          0       summer 3

  Flock          Needs   If you draft it now
  starling 40    4-8 cm  waits for a hole
  woodpecker 34  3-6 cm  raises in its new hole: oak 5, ash 6, elm 4, fir 3
  woodpecker 25  3-6 cm  raises in its new hole: oak 5, ash 6, elm 4, fir 3

Still to pick in spring 3: Green.

Green, which bird? (a number, or help)

Green drafts starling 40.
  It finds no hole that it can win, and waits.

  Hole  Made  Entrance   cm     Tenant                 Raises  Until
  oak1  1st   ########   8      Blue's owl 60          4       the end
  oak2  5th   ##         2      Blue's wren 15         5       summer 3
  oak3  10th  ####++     4 > 6  Green's starling 46    4       summer 3
  ash1  2nd   ###|       3      Blue's woodpecker 23   2       summer 3
  ash2  8th   #######++  7 > 9  Red's starling 51      5       summer 3
  ash3  11th  ###+       3 > 4  Green's woodpecker 28  6       the end
  ash4  12th  ###+       3 > 4  Red's woodpecker 22    6       the end
  elm1  3rd   #######    7      Green's owl 53         2       the end
  elm2  6th   ########   8      Green's owl 52         2       the end
  elm3  9th   ######++   6 > 8  Blue's starling 45     3       the end
  fir1  4th   ########   8      Red's owl 54           3       the end
  fir2  7th   ###+       3 > 4  Red's woodpecker 19    2       the end
  -           waiting           Red's starling 43      0       summer 3
  -           waiting           Green's starling 40    0       the end
  -           waiting           Red's starling 39      0       the end
  -           waiting           Blue's starling 38     0       the end
  -           waiting           Green's starling 37    0       the end
  -           waiting           Blue's wren 5          0       summer 3

Summer 3. The young leave their nests.
  Red raises 16 fledglings, for 31 in all.
  Blue raises 14 fledglings, for 37 in all.
  Green raises 14 fledglings, for 23 in all.
Autumn 3.

Plates left: Red 2, Blue 1, Green 2

  Hole  Made  Entrance   cm     Tenant                 Raises  Until
  oak1  1st   ########   8      Blue's owl 60          4       the end
  oak2  5th   ##         2      Blue's wren 15         5       summer 3
  oak3  10th  ####++     4 > 6  Green's starling 46    4       summer 3
  ash1  2nd   ###|       3      Blue's woodpecker 23   2       summer 3
  ash2  8th   #######++  7 > 9  Red's starling 51      5       summer 3
  ash3  11th  ###+       3 > 4  Green's woodpecker 28  6       the end
  ash4  12th  ###+       3 > 4  Red's woodpecker 22    6       the end
  elm1  3rd   #######    7      Green's owl 53         2       the end
  elm2  6th   ########   8      Green's owl 52         2       the end
  elm3  9th   ######++   6 > 8  Blue's starling 45     3       the end
  fir1  4th   ########   8      Red's owl 54           3       the end
  fir2  7th   ###+       3 > 4  Red's woodpecker 19    2       the end
  -           waiting           Red's starling 43      0       summer 3
  -           waiting           Green's starling 40    0       the end
  -           waiting           Red's starling 39      0       the end
  -           waiting           Blue's starling 38     0       the end
  -           waiting           Green's starling 37    0       the end
  -           waiting           Blue's wren 5          0       summer 3

Blue may plate oak1, oak2 or elm3.

Blue, plate a hole? (a hole's name, or pass)
  Blue passes.

Plates left: Red 2, Blue 1, Green 2

  Hole  Made  Entrance   cm     Tenant                 Raises  Until
  oak1  1st   ########   8      Blue's owl 60          4       the end
  oak2  5th   ##         2      Blue's wren 15         5       summer 3
  oak3  10th  ####++     4 > 6  Green's starling 46    4       summer 3
  ash1  2nd   ###|       3      Blue's woodpecker 23   2       summer 3
  ash2  8th   #######++  7 > 9  Red's starling 51      5       summer 3
  ash3  11th  ###+       3 > 4  Green's woodpecker 28  6       the end
  ash4  12th  ###+       3 > 4  Red's woodpecker 22    6       the end
  elm1  3rd   #######    7      Green's owl 53         2       the end
  elm2  6th   ########   8      Green's owl 52         2       the end
  elm3  9th   ######++   6 > 8  Blue's starling 45     3       the end
  fir1  4th   ########   8      Red's owl 54           3       the end
  fir2  7th   ###+       3 > 4  Red's woodpecker 19    2       the end
  -           waiting           Red's starling 43      0       summer 3
  -           waiting           Green's starling 40    0       the end
  -           waiting           Red's starling 39      0       the end
  -           waiting           Blue's starling 38     0       the end
  -           waiting           Green's starling 37    0       the end
  -           waiting           Blue's wren 5          0       summer 3

Red may plate ash2, ash4, fir1 or fir2.

Red, plate a hole? (a hole's name, or pass)
  Red passes.

Plates left: Red 2, Blue 1, Green 2

  Hole  Made  Entrance   cm     Tenant                 Raises  Until
  oak1  1st   ########   8      Blue's owl 60          4       the end
  oak2  5th   ##         2      Blue's wren 15         5       summer 3
  oak3  10th  ####++     4 > 6  Green's starling 46    4       summer 3
  ash1  2nd   ###|       3      Blue's woodpecker 23   2       summer 3
  ash2  8th   #######++  7 > 9  Red's starling 51      5       summer 3
  ash3  11th  ###+       3 > 4  Green's woodpecker 28  6       the end
  ash4  12th  ###+       3 > 4  Red's woodpecker 22    6       the end
  elm1  3rd   #######    7      Green's owl 53         2       the end
  elm2  6th   ########   8      Green's owl 52         2       the end
  elm3  9th   ######++   6 > 8  Blue's starling 45     3       the end
  fir1  4th   ########   8      Red's owl 54           3       the end
  fir2  7th   ###+       3 > 4  Red's woodpecker 19    2       the end
  -           waiting           Red's starling 43      0       summer 3
  -           waiting           Green's starling 40    0       the end
  -           waiting           Red's starling 39      0       the end
  -           waiting           Blue's starling 38     0       the end
  -           waiting           Green's starling 37    0       the end
  -           waiting           Blue's wren 5          0       summer 3

Green may plate oak3, ash3, elm1 or elm2.

Green, plate a hole? (a hole's name, or pass)
  Green plates ash3.
Winter 3.
  A plate keeps ash1 at 3 cm.
  Red's woodpecker 19 has widened fir2 from 3 to 4 cm.
  Red's starling 51 has widened ash2 from 7 to 9 cm.
  Blue's starling 45 has widened elm3 from 6 to 8 cm.
  Green's starling 46 has widened oak3 from 4 to 6 cm.
  A plate keeps ash3 at 3 cm.
  Red's woodpecker 22 has widened ash4 from 3 to 4 cm.
  Red's starling 51 leaves ash2 for good.
  Green's starling 46 leaves oak3 for good.
  Red's starling 43 leaves the stand for good.
  Blue's woodpecker 23 leaves ash1 for good.
  Blue's wren 15 leaves oak2 for good.
  Blue's wren 5 leaves the stand for good.

=== Spring 4 of 4 ===
Last year's birds settle again.
  1. Blue's starling 45 leaves elm3 and takes ash4 from Red's woodpecker 22.
  2. Green's starling 40 takes oak3.
  3. Red's starling 39 takes elm3.
  4. Blue's starling 38 takes fir2 from Red's woodpecker 19.
  5. Red's woodpecker 22, put out of ash4, takes ash1.
  6. Red's woodpecker 19, put out of fir2, has nowhere to go.
Order of picks: Green, Red, Blue, Blue, Red, Green.

Raised (+nesting): Red 31 (+8), Blue 37 (+11), Green 23 (+14)
Plates left: Red 2, Blue 1, Green 1

  Hole  Made  Entrance   cm  Tenant                 Raises  Until
  oak1  1st   ########   8   Blue's owl 60          4       the end
  oak2  5th   ##         2   -
  oak3  10th  ######     6   Green's starling 40    4       the end
  ash1  2nd   ###|       3   Red's woodpecker 22    2       the end
  ash2  8th   #########  9   -
  ash3  11th  ###|       3   Green's woodpecker 28  6       the end
  ash4  12th  ####       4   Blue's starling 45     5       the end
  elm1  3rd   #######    7   Green's owl 53         2       the end
  elm2  6th   ########   8   Green's owl 52         2       the end
  elm3  9th   ########   8   Red's starling 39      3       the end
  fir1  4th   ########   8   Red's owl 54           3       the end
  fir2  7th   ####       4   Blue's starling 38     2       the end
  -           waiting        Green's starling 37    0       the end
  -           waiting        Red's woodpecker 19    0       the end

  Flock          Needs    If you draft it now
  owl 59         7-12 cm  raises 3 in fir1, 5 evictions
  owl 56         7-12 cm  raises 3 in fir1, 5 evictions
  woodpecker 32  3-6 cm   raises in its new hole: oak 5, ash 6, elm 4, fir 3
  woodpecker 27  3-6 cm   raises in its new hole: oak 5, ash 6, elm 4, fir 3
  wren 14        2-4 cm   raises 5 in oak2
  wren 10        2-4 cm   raises 5 in oak2
  wren 9         2-4 cm   raises 5 in oak2
  wren 1         2-4 cm   raises 5 in oak2

Still to pick in spring 4: Green, Red, Blue, Blue, Red, Green.

Green, which bird? (a number, or help)

Green drafts wren 14.
  1. Green's wren 14 takes oak2.

Raised (+nesting): Red 31 (+8), Blue 37 (+11), Green 23 (+19)
Plates left: Red 2, Blue 1, Green 1

  Hole  Made  Entrance   cm  Tenant                 Raises  Until
  oak1  1st   ########   8   Blue's owl 60          4       the end
  oak2  5th   ##         2   Green's wren 14        5       the end
  oak3  10th  ######     6   Green's starling 40    4       the end
  ash1  2nd   ###|       3   Red's woodpecker 22    2       the end
  ash2  8th   #########  9   -
  ash3  11th  ###|       3   Green's woodpecker 28  6       the end
  ash4  12th  ####       4   Blue's starling 45     5       the end
  elm1  3rd   #######    7   Green's owl 53         2       the end
  elm2  6th   ########   8   Green's owl 52         2       the end
  elm3  9th   ########   8   Red's starling 39      3       the end
  fir1  4th   ########   8   Red's owl 54           3       the end
  fir2  7th   ####       4   Blue's starling 38     2       the end
  -           waiting        Green's starling 37    0       the end
  -           waiting        Red's woodpecker 19    0       the end

  Flock          Needs    If you draft it now
  owl 59         7-12 cm  raises 3 in fir1, 5 evictions
  owl 56         7-12 cm  raises 3 in fir1, 5 evictions
  woodpecker 32  3-6 cm   raises in its new hole: oak 5, ash 6, elm 4, fir 3
  woodpecker 27  3-6 cm   raises in its new hole: oak 5, ash 6, elm 4, fir 3
  wren 10        2-4 cm   waits for a hole
  wren 9         2-4 cm   waits for a hole
  wren 1         2-4 cm   waits for a hole

Still to pick in spring 4: Red, Blue, Blue, Red, Green.

Red, which bird? (a number, or help)

Red drafts wren 1.
  It finds no hole that it can win, and waits.

Raised (+nesting): Red 31 (+8), Blue 37 (+11), Green 23 (+19)
Plates left: Red 2, Blue 1, Green 1

  Hole  Made  Entrance   cm  Tenant                 Raises  Until
  oak1  1st   ########   8   Blue's owl 60          4       the end
  oak2  5th   ##         2   Green's wren 14        5       the end
  oak3  10th  ######     6   Green's starling 40    4       the end
  ash1  2nd   ###|       3   Red's woodpecker 22    2       the end
  ash2  8th   #########  9   -
  ash3  11th  ###|       3   Green's woodpecker 28  6       the end
  ash4  12th  ####       4   Blue's starling 45     5       the end
  elm1  3rd   #######    7   Green's owl 53         2       the end
  elm2  6th   ########   8   Green's owl 52         2       the end
  elm3  9th   ########   8   Red's starling 39      3       the end
  fir1  4th   ########   8   Red's owl 54           3       the end
  fir2  7th   ####       4   Blue's starling 38     2       the end
  -           waiting        Green's starling 37    0       the end
  -           waiting        Red's woodpecker 19    0       the end
  -           waiting        Red's wren 1           0       the end

  Flock          Needs    If you draft it now
  owl 59         7-12 cm  raises 3 in fir1, 5 evictions
  owl 56         7-12 cm  raises 3 in fir1, 5 evictions
  woodpecker 32  3-6 cm   raises in its new hole: oak 5, ash 6, elm 4, fir 3
  woodpecker 27  3-6 cm   raises in its new hole: oak 5, ash 6, elm 4, fir 3
  wren 10        2-4 cm   waits for a hole
  wren 9         2-4 cm   waits for a hole

Still to pick in spring 4: Blue, Blue, Red, Green.

Blue, which bird? (a number, or help)

Blue drafts woodpecker 32.
  It drills ash5, a new hole in the ash.
  1. Blue's woodpecker 32 takes ash5.

Raised (+nesting): Red 31 (+8), Blue 37 (+17), Green 23 (+19)
Plates left: Red 2, Blue 1, Green 1

  Hole  Made  Entrance   cm  Tenant                 Raises  Until
  oak1  1st   ########   8   Blue's owl 60          4       the end
  oak2  5th   ##         2   Green's wren 14        5       the end
  oak3  10th  ######     6   Green's starling 40    4       the end
  ash1  2nd   ###|       3   Red's woodpecker 22    2       the end
  ash2  8th   #########  9   -
  ash3  11th  ###|       3   Green's woodpecker 28  6       the end
  ash4  12th  ####       4   Blue's starling 45     5       the end
  ash5  13th  ###        3   Blue's woodpecker 32   6       the end
  elm1  3rd   #######    7   Green's owl 53         2       the end
  elm2  6th   ########   8   Green's owl 52         2       the end
  elm3  9th   ########   8   Red's starling 39      3       the end
  fir1  4th   ########   8   Red's owl 54           3       the end
  fir2  7th   ####       4   Blue's starling 38     2       the end
  -           waiting        Green's starling 37    0       the end
  -           waiting        Red's woodpecker 19    0       the end
  -           waiting        Red's wren 1           0       the end

  Flock          Needs    If you draft it now
  owl 59         7-12 cm  raises 3 in fir1, 5 evictions
  owl 56         7-12 cm  raises 3 in fir1, 5 evictions
  woodpecker 27  3-6 cm   raises in its new hole: oak 5, ash 6, elm 4, fir 3
  wren 10        2-4 cm   waits for a hole
  wren 9         2-4 cm   waits for a hole

Still to pick in spring 4: Blue, Red, Green.

Blue, which bird? (a number, or help)

Blue drafts owl 56.
  1. Blue's owl 56 takes fir1 from Red's owl 54.
  2. Red's owl 54, put out of fir1, takes elm1 from Green's owl 53.
  3. Green's owl 53, put out of elm1, takes elm2 from Green's owl 52.
  4. Green's owl 52, put out of elm2, takes elm3 from Red's starling 39.
  5. Red's starling 39, put out of elm3, takes fir2 from Blue's starling 38.
  6. Blue's starling 38, put out of fir2, has nowhere to go.

Raised (+nesting): Red 31 (+6), Blue 37 (+18), Green 23 (+19)
Plates left: Red 2, Blue 1, Green 1

  Hole  Made  Entrance   cm  Tenant                 Raises  Until
  oak1  1st   ########   8   Blue's owl 60          4       the end
  oak2  5th   ##         2   Green's wren 14        5       the end
  oak3  10th  ######     6   Green's starling 40    4       the end
  ash1  2nd   ###|       3   Red's woodpecker 22    2       the end
  ash2  8th   #########  9   -
  ash3  11th  ###|       3   Green's woodpecker 28  6       the end
  ash4  12th  ####       4   Blue's starling 45     5       the end
  ash5  13th  ###        3   Blue's woodpecker 32   6       the end
  elm1  3rd   #######    7   Red's owl 54           2       the end
  elm2  6th   ########   8   Green's owl 53         2       the end
  elm3  9th   ########   8   Green's owl 52         2       the end
  fir1  4th   ########   8   Blue's owl 56          3       the end
  fir2  7th   ####       4   Red's starling 39      2       the end
  -           waiting        Blue's starling 38     0       the end
  -           waiting        Green's starling 37    0       the end
  -           waiting        Red's woodpecker 19    0       the end
  -           waiting        Red's wren 1           0       the end

  Flock          Needs    If you draft it now
  owl 59         7-12 cm  raises 3 in fir1, 4 evictions
  woodpecker 27  3-6 cm   raises in its new hole: oak 5, ash 6, elm 4, fir 3
  wren 10        2-4 cm   waits for a hole
  wren 9         2-4 cm   waits for a hole

Still to pick in spring 4: Red, Green.

Red, which bird? (a number, or help)

Red drafts wren 10.
  It finds no hole that it can win, and waits.

Raised (+nesting): Red 31 (+6), Blue 37 (+18), Green 23 (+19)
Plates left: Red 2, Blue 1, Green 1

  Hole  Made  Entrance   cm  Tenant                 Raises  Until
  oak1  1st   ########   8   Blue's owl 60          4       the end
  oak2  5th   ##         2   Green's wren 14        5       the end
  oak3  10th  ######     6   Green's starling 40    4       the end
  ash1  2nd   ###|       3   Red's woodpecker 22    2       the end
  ash2  8th   #########  9   -
  ash3  11th  ###|       3   Green's woodpecker 28  6       the end
  ash4  12th  ####       4   Blue's starling 45     5       the end
  ash5  13th  ###        3   Blue's woodpecker 32   6       the end
  elm1  3rd   #######    7   Red's owl 54           2       the end
  elm2  6th   ########   8   Green's owl 53         2       the end
  elm3  9th   ########   8   Green's owl 52         2       the end
  fir1  4th   ########   8   Blue's owl 56          3       the end
  fir2  7th   ####       4   Red's starling 39      2       the end
  -           waiting        Blue's starling 38     0       the end
  -           waiting        Green's starling 37    0       the end
  -           waiting        Red's woodpecker 19    0       the end
  -           waiting        Red's wren 10          0       the end
  -           waiting        Red's wren 1           0       the end

  Flock          Needs    If you draft it now
  owl 59         7-12 cm  raises 3 in fir1, 4 evictions
  woodpecker 27  3-6 cm   raises in its new hole: oak 5, ash 6, elm 4, fir 3
  wren 9         2-4 cm   waits for a hole

Still to pick in spring 4: Green.

Green, which bird? (a number, or help)
A computer would type "27 ash".

Green, which bird? (a number, or help)

Green drafts woodpecker 27.
  It drills ash6, a new hole in the ash.
  1. Green's woodpecker 27 takes ash6.

  Hole  Made  Entrance   cm  Tenant                 Raises  Until
  oak1  1st   ########   8   Blue's owl 60          4       the end
  oak2  5th   ##         2   Green's wren 14        5       the end
  oak3  10th  ######     6   Green's starling 40    4       the end
  ash1  2nd   ###|       3   Red's woodpecker 22    2       the end
  ash2  8th   #########  9   -
  ash3  11th  ###|       3   Green's woodpecker 28  6       the end
  ash4  12th  ####       4   Blue's starling 45     5       the end
  ash5  13th  ###        3   Blue's woodpecker 32   6       the end
  ash6  14th  ###        3   Green's woodpecker 27  6       the end
  elm1  3rd   #######    7   Red's owl 54           2       the end
  elm2  6th   ########   8   Green's owl 53         2       the end
  elm3  9th   ########   8   Green's owl 52         2       the end
  fir1  4th   ########   8   Blue's owl 56          3       the end
  fir2  7th   ####       4   Red's starling 39      2       the end
  -           waiting        Blue's starling 38     0       the end
  -           waiting        Green's starling 37    0       the end
  -           waiting        Red's woodpecker 19    0       the end
  -           waiting        Red's wren 10          0       the end
  -           waiting        Red's wren 1           0       the end

Summer 4. The young leave their nests.
  Red raises 6 fledglings, for 37 in all.
  Blue raises 18 fledglings, for 55 in all.
  Green raises 25 fledglings, for 48 in all.

Fledglings raised: Red 37, Blue 55, Green 48.
Blue wins!

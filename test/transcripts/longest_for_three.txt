Tenants of the Old Oak (seed 5)

Draft 2 birds a spring, for 7 springs. Whoever raises the most fledglings wins.

  Bird        Strength  Entrance  Widens  Stays      oak  ash  elm  fir
  wren        1-18      2-4 cm    -       2 springs  5    6    7    4
  woodpecker  19-36     3-6 cm    +1 cm   3 springs  2    2    2    2
    own hole                                         5    6    4    3
  starling    37-51     4-8 cm    +2 cm   3 springs  4    5    3    2
  owl         52-60     7-12 cm   -       4 springs  4    1    2    3

- A bird's number is its strength. Under each tree is how many fledglings
  it raises there each summer.
- A bird takes the hole that fits it where it raises the most, and of two
  that are as good, the one that was made first. If a weaker bird is there,
  even one of yours, that bird is put out and goes to its own next choice.
- A bird with no hole waits, and moves in as soon as it can win one.
- A woodpecker drills a 3 cm hole as it arrives, in a tree that you choose.
  It raises more there than elsewhere, for as long as it can keep it.
- Each year, tenants widen their holes, and holes never shrink. Then birds
  whose time is up leave, and the rest settle again.
- Whoever trails picks first and last.
- Each autumn, from the leader down, you may spend one of your plates on a
  hole where your bird nests. That hole, marked |, never widens again.

Type one of these:
  41          draft bird 41
  23 fir      draft woodpecker 23, and drill in the fir (or oak, ash or elm)
  try 41      see the chain that a pick would set off, without making it
  ash2        in autumn, fit a plate to ash2
  pass        in autumn, keep your plates
  try ash2    in autumn, see what winter would bring (or try pass)
  hint        ask what a computer player would pick
  look        show the holes and the flock again
  rules       show the rules
  help        show this list
  quit        leave the game

You play Red.
You play Blue.
You play Green.

=== Spring 1 of 7 ===
Order of picks: Green, Red, Blue, Blue, Red, Green.

Raised (+nesting): Red 0 (+0), Blue 0 (+0), Green 0 (+0)
Plates left: Red 5, Blue 5, Green 5

  Hole  Made  Entrance  cm  Tenant  Raises  Until
  oak1  1st   ########  8   -
  oak2  5th   ##        2   -
  ash1  2nd   ###       3   -
  ash2  8th   #######   7   -
  elm1  3rd   #####     5   -
  elm2  6th   ######    6   -
  fir1  4th   ####      4   -
  fir2  7th   ###       3   -

  Flock          Needs    If you draft it now
  owl 60         7-12 cm  raises 4 in oak1
  owl 53         7-12 cm  raises 4 in oak1
  starling 51    4-8 cm   raises 5 in ash2
  starling 46    4-8 cm   raises 5 in ash2
  starling 43    4-8 cm   raises 5 in ash2
  woodpecker 36  3-6 cm   raises in its new hole: oak 5, ash 6, elm 4, fir 3
  woodpecker 23  3-6 cm   raises in its new hole: oak 5, ash 6, elm 4, fir 3
  wren 16        2-4 cm   raises 6 in ash1

Still to pick in spring 1: Green, Red, Blue, Blue, Red, Green.

Green, which bird? (a number, or help)

Green drafts owl 60.
  1. Green's owl 60 takes oak1.

Raised (+nesting): Red 0 (+0), Blue 0 (+0), Green 0 (+4)
Plates left: Red 5, Blue 5, Green 5

  Hole  Made  Entrance  cm  Tenant          Raises  Until
  oak1  1st   ########  8   Green's owl 60  4       summer 4
  oak2  5th   ##        2   -
  ash1  2nd   ###       3   -
  ash2  8th   #######   7   -
  elm1  3rd   #####     5   -
  elm2  6th   ######    6   -
  fir1  4th   ####      4   -
  fir2  7th   ###       3   -

  Flock          Needs    If you draft it now
  owl 53         7-12 cm  raises 1 in ash2
  starling 51    4-8 cm   raises 5 in ash2
  starling 46    4-8 cm   raises 5 in ash2
  starling 43    4-8 cm   raises 5 in ash2
  woodpecker 36  3-6 cm   raises in its new hole: oak 5, ash 6, elm 4, fir 3
  woodpecker 23  3-6 cm   raises in its new hole: oak 5, ash 6, elm 4, fir 3
  wren 16        2-4 cm   raises 6 in ash1

Still to pick in spring 1: Red, Blue, Blue, Red, Green.

Red, which bird? (a number, or help)

Red drafts owl 53.
  1. Red's owl 53 takes ash2.

Raised (+nesting): Red 0 (+1), Blue 0 (+0), Green 0 (+4)
Plates left: Red 5, Blue 5, Green 5

  Hole  Made  Entrance  cm  Tenant          Raises  Until
  oak1  1st   ########  8   Green's owl 60  4       summer 4
  oak2  5th   ##        2   -
  ash1  2nd   ###       3   -
  ash2  8th   #######   7   Red's owl 53    1       summer 4
  elm1  3rd   #####     5   -
  elm2  6th   ######    6   -
  fir1  4th   ####      4   -
  fir2  7th   ###       3   -

  Flock          Needs   If you draft it now
  starling 51    4-8 cm  raises 3 in elm1
  starling 46    4-8 cm  raises 3 in elm1
  starling 43    4-8 cm  raises 3 in elm1
  woodpecker 36  3-6 cm  raises in its new hole: oak 5, ash 6, elm 4, fir 3
  woodpecker 23  3-6 cm  raises in its new hole: oak 5, ash 6, elm 4, fir 3
  wren 16        2-4 cm  raises 6 in ash1

Still to pick in spring 1: Blue, Blue, Red, Green.

Blue, which bird? (a number, or help)

Blue drafts starling 51.
  1. Blue's starling 51 takes elm1.

Raised (+nesting): Red 0 (+1), Blue 0 (+3), Green 0 (+4)
Plates left: Red 5, Blue 5, Green 5

  Hole  Made  Entrance  cm     Tenant              Raises  Until
  oak1  1st   ########  8      Green's owl 60      4       summer 4
  oak2  5th   ##        2      -
  ash1  2nd   ###       3      -
  ash2  8th   #######   7      Red's owl 53        1       summer 4
  elm1  3rd   #####++   5 > 7  Blue's starling 51  3       summer 3
  elm2  6th   ######    6      -
  fir1  4th   ####      4      -
  fir2  7th   ###       3      -

  Flock          Needs   If you draft it now
  starling 46    4-8 cm  raises 3 in elm2
  starling 43    4-8 cm  raises 3 in elm2
  woodpecker 36  3-6 cm  raises in its new hole: oak 5, ash 6, elm 4, fir 3
  woodpecker 23  3-6 cm  raises in its new hole: oak 5, ash 6, elm 4, fir 3
  wren 16        2-4 cm  raises 6 in ash1

Still to pick in spring 1: Blue, Red, Green.

Blue, which bird? (a number, or help)

Blue drafts woodpecker 36.
  It drills oak3, a new hole in the Old Oak.
  1. Blue's woodpecker 36 takes oak3.

Raised (+nesting): Red 0 (+1), Blue 0 (+8), Green 0 (+4)
Plates left: Red 5, Blue 5, Green 5

  Hole  Made  Entrance  cm     Tenant                Raises  Until
  oak1  1st   ########  8      Green's owl 60        4       summer 4
  oak2  5th   ##        2      -
  oak3  9th   ###+      3 > 4  Blue's woodpecker 36  5       summer 3
  ash1  2nd   ###       3      -
  ash2  8th   #######   7      Red's owl 53          1       summer 4
  elm1  3rd   #####++   5 > 7  Blue's starling 51    3       summer 3
  elm2  6th   ######    6      -
  fir1  4th   ####      4      -
  fir2  7th   ###       3      -

  Flock          Needs   If you draft it now
  starling 46    4-8 cm  raises 3 in elm2
  starling 43    4-8 cm  raises 3 in elm2
  woodpecker 23  3-6 cm  raises in its new hole: oak 5, ash 6, elm 4, fir 3
  wren 16        2-4 cm  raises 6 in ash1

Still to pick in spring 1: Red, Green.

Red, which bird? (a number, or help)

Red drafts woodpecker 23.
  It drills ash3, a new hole in the ash.
  1. Red's woodpecker 23 takes ash3.

Raised (+nesting): Red 0 (+7), Blue 0 (+8), Green 0 (+4)
Plates left: Red 5, Blue 5, Green 5

  Hole  Made  Entrance  cm     Tenant                Raises  Until
  oak1  1st   ########  8      Green's owl 60        4       summer 4
  oak2  5th   ##        2      -
  oak3  9th   ###+      3 > 4  Blue's woodpecker 36  5       summer 3
  ash1  2nd   ###       3      -
  ash2  8th   #######   7      Red's owl 53          1       summer 4
  ash3  10th  ###+      3 > 4  Red's woodpecker 23   6       summer 3
  elm1  3rd   #####++   5 > 7  Blue's starling 51    3       summer 3
  elm2  6th   ######    6      -
  fir1  4th   ####      4      -
  fir2  7th   ###       3      -

  Flock        Needs   If you draft it now
  starling 46  4-8 cm  raises 3 in elm2
  starling 43  4-8 cm  raises 3 in elm2
  wren 16      2-4 cm  raises 6 in ash1

Still to pick in spring 1: Green.

Green, which bird? (a number, or help)

Green drafts wren 16.
  1. Green's wren 16 takes ash1.

  Hole  Made  Entrance  cm     Tenant                Raises  Until
  oak1  1st   ########  8      Green's owl 60        4       summer 4
  oak2  5th   ##        2      -
  oak3  9th   ###+      3 > 4  Blue's woodpecker 36  5       summer 3
  ash1  2nd   ###       3      Green's wren 16       6       summer 2
  ash2  8th   #######   7      Red's owl 53          1       summer 4
  ash3  10th  ###+      3 > 4  Red's woodpecker 23   6       summer 3
  elm1  3rd   #####++   5 > 7  Blue's starling 51    3       summer 3
  elm2  6th   ######    6      -
  fir1  4th   ####      4      -
  fir2  7th   ###       3      -

Summer 1. The young leave their nests.
  Red raises 7 fledglings, for 7 in all.
  Blue raises 8 fledglings, for 8 in all.
  Green raises 10 fledglings, for 10 in all.
Autumn 1.

Plates left: Red 5, Blue 5, Green 5

  Hole  Made  Entrance  cm     Tenant                Raises  Until
  oak1  1st   ########  8      Green's owl 60        4       summer 4
  oak2  5th   ##        2      -
  oak3  9th   ###+      3 > 4  Blue's woodpecker 36  5       summer 3
  ash1  2nd   ###       3      Green's wren 16       6       summer 2
  ash2  8th   #######   7      Red's owl 53          1       summer 4
  ash3  10th  ###+      3 > 4  Red's woodpecker 23   6       summer 3
  elm1  3rd   #####++   5 > 7  Blue's starling 51    3       summer 3
  elm2  6th   ######    6      -
  fir1  4th   ####      4      -
  fir2  7th   ###       3      -

Green may plate oak1 or ash1.

Green, plate a hole? (a hole's name, or pass)
  Green passes.

Plates left: Red 5, Blue 5, Green 5

  Hole  Made  Entrance  cm     Tenant                Raises  Until
  oak1  1st   ########  8      Green's owl 60        4       summer 4
  oak2  5th   ##        2      -
  oak3  9th   ###+      3 > 4  Blue's woodpecker 36  5       summer 3
  ash1  2nd   ###       3      Green's wren 16       6       summer 2
  ash2  8th   #######   7      Red's owl 53          1       summer 4
  ash3  10th  ###+      3 > 4  Red's woodpecker 23   6       summer 3
  elm1  3rd   #####++   5 > 7  Blue's starling 51    3       summer 3
  elm2  6th   ######    6      -
  fir1  4th   ####      4      -
  fir2  7th   ###       3      -

Blue may plate oak3 or elm1.

Blue, plate a hole? (a hole's name, or pass)
  Blue passes.

Plates left: Red 5, Blue 5, Green 5

  Hole  Made  Entrance  cm     Tenant                Raises  Until
  oak1  1st   ########  8      Green's owl 60        4       summer 4
  oak2  5th   ##        2      -
  oak3  9th   ###+      3 > 4  Blue's woodpecker 36  5       summer 3
  ash1  2nd   ###       3      Green's wren 16       6       summer 2
  ash2  8th   #######   7      Red's owl 53          1       summer 4
  ash3  10th  ###+      3 > 4  Red's woodpecker 23   6       summer 3
  elm1  3rd   #####++   5 > 7  Blue's starling 51    3       summer 3
  elm2  6th   ######    6      -
  fir1  4th   ####      4      -
  fir2  7th   ###       3      -

Red may plate ash2 or ash3.

Red, plate a hole? (a hole's name, or pass)
  Red passes.
Winter 1.
  Blue's starling 51 has widened elm1 from 5 to 7 cm.
  Blue's woodpecker 36 has widened oak3 from 3 to 4 cm.
  Red's woodpecker 23 has widened ash3 from 3 to 4 cm.

=== Spring 2 of 7 ===
Last year's birds settle again.
  1. Red's owl 53 leaves ash2 and takes elm1 from Blue's starling 51.
  2. Blue's starling 51, put out of elm1, takes ash2.
Order of picks: Red, Blue, Green, Green, Blue, Red.

Raised (+nesting): Red 7 (+8), Blue 8 (+10), Green 10 (+10)
Plates left: Red 5, Blue 5, Green 5

  Hole  Made  Entrance   cm     Tenant                Raises  Until
  oak1  1st   ########   8      Green's owl 60        4       summer 4
  oak2  5th   ##         2      -
  oak3  9th   ####+      4 > 5  Blue's woodpecker 36  5       summer 3
  ash1  2nd   ###        3      Green's wren 16       6       summer 2
  ash2  8th   #######++  7 > 9  Blue's starling 51    5       summer 3
  ash3  10th  ####+      4 > 5  Red's woodpecker 23   6       summer 3
  elm1  3rd   #######    7      Red's owl 53          2       summer 4
  elm2  6th   ######     6      -
  fir1  4th   ####       4      -
  fir2  7th   ###        3      -

  Flock          Needs    If you draft it now
  owl 54         7-12 cm  raises 2 in elm1, 4 evictions
  owl 52         7-12 cm  raises 1 in ash2, 3 evictions
  starling 37    4-8 cm   raises 5 in ash3, 2 evictions
  woodpecker 26  3-6 cm   raises in its new hole: oak 5, ash 6, elm 4, fir 3
  woodpecker 19  3-6 cm   raises in its new hole: oak 5, ash 6, elm 4, fir 3
  wren 15        2-4 cm   raises 5 in oak2
  wren 13        2-4 cm   raises 5 in oak2
  wren 5         2-4 cm   raises 5 in oak2

Still to pick in spring 2: Red, Blue, Green, Green, Blue, Red.

Red, which bird? (a number, or help)

Red drafts woodpecker 26.
  It drills elm3, a new hole in the elm.
  1. Red's woodpecker 26 takes elm3.

Raised (+nesting): Red 7 (+12), Blue 8 (+10), Green 10 (+10)
Plates left: Red 5, Blue 5, Green 5

  Hole  Made  Entrance   cm     Tenant                Raises  Until
  oak1  1st   ########   8      Green's owl 60        4       summer 4
  oak2  5th   ##         2      -
  oak3  9th   ####+      4 > 5  Blue's woodpecker 36  5       summer 3
  ash1  2nd   ###        3      Green's wren 16       6       summer 2
  ash2  8th   #######++  7 > 9  Blue's starling 51    5       summer 3
  ash3  10th  ####+      4 > 5  Red's woodpecker 23   6       summer 3
  elm1  3rd   #######    7      Red's owl 53          2       summer 4
  elm2  6th   ######     6      -
  elm3  11th  ###+       3 > 4  Red's woodpecker 26   4       summer 4
  fir1  4th   ####       4      -
  fir2  7th   ###        3      -

  Flock          Needs    If you draft it now
  owl 54         7-12 cm  raises 2 in elm1, 4 evictions
  owl 52         7-12 cm  raises 1 in ash2, 3 evictions
  starling 37    4-8 cm   raises 5 in ash3, 2 evictions
  woodpecker 19  3-6 cm   raises in its new hole: oak 5, ash 6, elm 4, fir 3
  wren 15        2-4 cm   raises 5 in oak2
  wren 13        2-4 cm   raises 5 in oak2
  wren 5         2-4 cm   raises 5 in oak2

Still to pick in spring 2: Blue, Green, Green, Blue, Red.

Blue, which bird? (a number, or help)

Blue drafts owl 54.
  1. Blue's owl 54 takes elm1 from Red's owl 53.
  2. Red's owl 53, put out of elm1, takes ash2 from Blue's starling 51.
  3. Blue's starling 51, put out of ash2, takes ash3 from Red's woodpecker 23.
  4. Red's woodpecker 23, put out of ash3, takes ash1 from Green's wren 16.
  5. Green's wren 16, put out of ash1, takes oak2.

Raised (+nesting): Red 7 (+7), Blue 8 (+12), Green 10 (+9)
Plates left: Red 5, Blue 5, Green 5

  Hole  Made  Entrance  cm     Tenant                Raises  Until
  oak1  1st   ########  8      Green's owl 60        4       summer 4
  oak2  5th   ##        2      Green's wren 16       5       summer 2
  oak3  9th   ####+     4 > 5  Blue's woodpecker 36  5       summer 3
  ash1  2nd   ###+      3 > 4  Red's woodpecker 23   2       summer 3
  ash2  8th   #######   7      Red's owl 53          1       summer 4
  ash3  10th  ####++    4 > 6  Blue's starling 51    5       summer 3
  elm1  3rd   #######   7      Blue's owl 54         2       summer 5
  elm2  6th   ######    6      -
  elm3  11th  ###+      3 > 4  Red's woodpecker 26   4       summer 4
  fir1  4th   ####      4      -
  fir2  7th   ###       3      -

  Flock          Needs    If you draft it now
  owl 52         7-12 cm  waits for a hole
  starling 37    4-8 cm   raises 4 in oak3, 2 evictions
  woodpecker 19  3-6 cm   raises in its new hole: oak 5, ash 6, elm 4, fir 3
  wren 15        2-4 cm   raises 4 in fir1
  wren 13        2-4 cm   raises 4 in fir1
  wren 5         2-4 cm   raises 4 in fir1

Still to pick in spring 2: Green, Green, Blue, Red.

Green, which bird? (a number, or help)

Green drafts wren 13.
  1. Green's wren 13 takes fir1.

Raised (+nesting): Red 7 (+7), Blue 8 (+12), Green 10 (+13)
Plates left: Red 5, Blue 5, Green 5

  Hole  Made  Entrance  cm     Tenant                Raises  Until
  oak1  1st   ########  8      Green's owl 60        4       summer 4
  oak2  5th   ##        2      Green's wren 16       5       summer 2
  oak3  9th   ####+     4 > 5  Blue's woodpecker 36  5       summer 3
  ash1  2nd   ###+      3 > 4  Red's woodpecker 23   2       summer 3
  ash2  8th   #######   7      Red's owl 53          1       summer 4
  ash3  10th  ####++    4 > 6  Blue's starling 51    5       summer 3
  elm1  3rd   #######   7      Blue's owl 54         2       summer 5
  elm2  6th   ######    6      -
  elm3  11th  ###+      3 > 4  Red's woodpecker 26   4       summer 4
  fir1  4th   ####      4      Green's wren 13       4       summer 3
  fir2  7th   ###       3      -

  Flock          Needs    If you draft it now
  owl 52         7-12 cm  waits for a hole
  starling 37    4-8 cm   raises 4 in oak3, 3 evictions
  woodpecker 19  3-6 cm   raises in its new hole: oak 5, ash 6, elm 4, fir 3
  wren 15        2-4 cm   raises 4 in fir1, 1 eviction
  wren 5         2-4 cm   raises 4 in fir2

Still to pick in spring 2: Green, Blue, Red.

Green, which bird? (a number, or help)

Green drafts starling 37.
  1. Green's starling 37 takes oak3 from Blue's woodpecker 36.
  2. Blue's woodpecker 36, put out of oak3, takes ash1 from Red's woodpecker 23.
  3. Red's woodpecker 23, put out of ash1, takes fir1 from Green's wren 13.
  4. Green's wren 13, put out of fir1, takes fir2.

Raised (+nesting): Red 7 (+7), Blue 8 (+9), Green 10 (+17)
Plates left: Red 5, Blue 5, Green 5

  Hole  Made  Entrance  cm     Tenant                Raises  Until
  oak1  1st   ########  8      Green's owl 60        4       summer 4
  oak2  5th   ##        2      Green's wren 16       5       summer 2
  oak3  9th   ####++    4 > 6  Green's starling 37   4       summer 4
  ash1  2nd   ###+      3 > 4  Blue's woodpecker 36  2       summer 3
  ash2  8th   #######   7      Red's owl 53          1       summer 4
  ash3  10th  ####++    4 > 6  Blue's starling 51    5       summer 3
  elm1  3rd   #######   7      Blue's owl 54         2       summer 5
  elm2  6th   ######    6      -
  elm3  11th  ###+      3 > 4  Red's woodpecker 26   4       summer 4
  fir1  4th   ####+     4 > 5  Red's woodpecker 23   2       summer 3
  fir2  7th   ###       3      Green's wren 13       4       summer 3

  Flock          Needs    If you draft it now
  owl 52         7-12 cm  waits for a hole
  woodpecker 19  3-6 cm   raises in its new hole: oak 5, ash 6, elm 4, fir 3
  wren 15        2-4 cm   raises 4 in fir2, 1 eviction
  wren 5         2-4 cm   waits for a hole

Still to pick in spring 2: Blue, Red.

Blue, which bird? (a number, or help)

Blue drafts wren 5.
  It finds no hole that it can win, and waits.

Raised (+nesting): Red 7 (+7), Blue 8 (+9), Green 10 (+17)
Plates left: Red 5, Blue 5, Green 5

  Hole  Made  Entrance  cm     Tenant                Raises  Until
  oak1  1st   ########  8      Green's owl 60        4       summer 4
  oak2  5th   ##        2      Green's wren 16       5       summer 2
  oak3  9th   ####++    4 > 6  Green's starling 37   4       summer 4
  ash1  2nd   ###+      3 > 4  Blue's woodpecker 36  2       summer 3
  ash2  8th   #######   7      Red's owl 53          1       summer 4
  ash3  10th  ####++    4 > 6  Blue's starling 51    5       summer 3
  elm1  3rd   #######   7      Blue's owl 54         2       summer 5
  elm2  6th   ######    6      -
  elm3  11th  ###+      3 > 4  Red's woodpecker 26   4       summer 4
  fir1  4th   ####+     4 > 5  Red's woodpecker 23   2       summer 3
  fir2  7th   ###       3      Green's wren 13       4       summer 3
  -           waiting          Blue's wren 5         0       summer 3

  Flock          Needs    If you draft it now
  owl 52         7-12 cm  waits for a hole
  woodpecker 19  3-6 cm   raises in its new hole: oak 5, ash 6, elm 4, fir 3
  wren 15        2-4 cm   raises 4 in fir2, 1 eviction

Still to pick in spring 2: Red.

Red, which bird? (a number, or help)

Red drafts wren 15.
  1. Red's wren 15 takes fir2 from Green's wren 13.
  2. Green's wren 13, put out of fir2, has nowhere to go.

  Hole  Made  Entrance  cm     Tenant                Raises  Until
  oak1  1st   ########  8      Green's owl 60        4       summer 4
  oak2  5th   ##        2      Green's wren 16       5       summer 2
  oak3  9th   ####++    4 > 6  Green's starling 37   4       summer 4
  ash1  2nd   ###+      3 > 4  Blue's woodpecker 36  2       summer 3
  ash2  8th   #######   7      Red's owl 53          1       summer 4
  ash3  10th  ####++    4 > 6  Blue's starling 51    5       summer 3
  elm1  3rd   #######   7      Blue's owl 54         2       summer 5
  elm2  6th   ######    6      -
  elm3  11th  ###+      3 > 4  Red's woodpecker 26   4       summer 4
  fir1  4th   ####+     4 > 5  Red's woodpecker 23   2       summer 3
  fir2  7th   ###       3      Red's wren 15         4       summer 3
  -           waiting          Green's wren 13       0       summer 3
  -           waiting          Blue's wren 5         0       summer 3

Summer 2. The young leave their nests.
  Red raises 11 fledglings, for 18 in all.
  Blue raises 9 fledglings, for 17 in all.
  Green raises 13 fledglings, for 23 in all.
Autumn 2.

Plates left: Red 5, Blue 5, Green 5

  Hole  Made  Entrance  cm     Tenant                Raises  Until
  oak1  1st   ########  8      Green's owl 60        4       summer 4
  oak2  5th   ##        2      Green's wren 16       5       summer 2
  oak3  9th   ####++    4 > 6  Green's starling 37   4       summer 4
  ash1  2nd   ###+      3 > 4  Blue's woodpecker 36  2       summer 3
  ash2  8th   #######   7      Red's owl 53          1       summer 4
  ash3  10th  ####++    4 > 6  Blue's starling 51    5       summer 3
  elm1  3rd   #######   7      Blue's owl 54         2       summer 5
  elm2  6th   ######    6      -
  elm3  11th  ###+      3 > 4  Red's woodpecker 26   4       summer 4
  fir1  4th   ####+     4 > 5  Red's woodpecker 23   2       summer 3
  fir2  7th   ###       3      Red's wren 15         4       summer 3
  -           waiting          Green's wren 13       0       summer 3
  -           waiting          Blue's wren 5         0       summer 3

Green may plate oak1, oak2 or oak3.

Green, plate a hole? (a hole's name, or pass)
  Green passes.

Plates left: Red 5, Blue 5, Green 5

  Hole  Made  Entrance  cm     Tenant                Raises  Until
  oak1  1st   ########  8      Green's owl 60        4       summer 4
  oak2  5th   ##        2      Green's wren 16       5       summer 2
  oak3  9th   ####++    4 > 6  Green's starling 37   4       summer 4
  ash1  2nd   ###+      3 > 4  Blue's woodpecker 36  2       summer 3
  ash2  8th   #######   7      Red's owl 53          1       summer 4
  ash3  10th  ####++    4 > 6  Blue's starling 51    5       summer 3
  elm1  3rd   #######   7      Blue's owl 54         2       summer 5
  elm2  6th   ######    6      -
  elm3  11th  ###+      3 > 4  Red's woodpecker 26   4       summer 4
  fir1  4th   ####+     4 > 5  Red's woodpecker 23   2       summer 3
  fir2  7th   ###       3      Red's wren 15         4       summer 3
  -           waiting          Green's wren 13       0       summer 3
  -           waiting          Blue's wren 5         0       summer 3

Red may plate ash2, elm3, fir1 or fir2.

Red, plate a hole? (a hole's name, or pass)
  Red passes.

Plates left: Red 5, Blue 5, Green 5

  Hole  Made  Entrance  cm     Tenant                Raises  Until
  oak1  1st   ########  8      Green's owl 60        4       summer 4
  oak2  5th   ##        2      Green's wren 16       5       summer 2
  oak3  9th   ####++    4 > 6  Green's starling 37   4       summer 4
  ash1  2nd   ###+      3 > 4  Blue's woodpecker 36  2       summer 3
  ash2  8th   #######   7      Red's owl 53          1       summer 4
  ash3  10th  ####++    4 > 6  Blue's starling 51    5       summer 3
  elm1  3rd   #######   7      Blue's owl 54         2       summer 5
  elm2  6th   ######    6      -
  elm3  11th  ###+      3 > 4  Red's woodpecker 26   4       summer 4
  fir1  4th   ####+     4 > 5  Red's woodpecker 23   2       summer 3
  fir2  7th   ###       3      Red's wren 15         4       summer 3
  -           waiting          Green's wren 13       0       summer 3
  -           waiting          Blue's wren 5         0       summer 3

Blue may plate ash1, ash3 or elm1.

Blue, plate a hole? (a hole's name, or pass)
  Blue passes.
Winter 2.
  Blue's woodpecker 36 has widened ash1 from 3 to 4 cm.
  Red's woodpecker 23 has widened fir1 from 4 to 5 cm.
  Green's starling 37 has widened oak3 from 4 to 6 cm.
  Blue's starling 51 has widened ash3 from 4 to 6 cm.
  Red's woodpecker 26 has widened elm3 from 3 to 4 cm.
  Green's wren 16 leaves oak2 for good.

=== Spring 3 of 7 ===
Last year's birds settle again.
  1. Blue's starling 51 leaves ash3 and takes ash1 from Blue's woodpecker 36.
  2. Green's starling 37 leaves oak3 and takes ash3.
  3. Blue's woodpecker 36, put out of ash1, takes oak3.
  4. Red's wren 15 leaves fir2 and takes oak2.
  5. Green's wren 13 takes fir2.
Order of picks: Blue, Red, Green, Green, Red, Blue.

Raised (+nesting): Red 18 (+12), Blue 17 (+12), Green 23 (+13)
Plates left: Red 5, Blue 5, Green 5

  Hole  Made  Entrance  cm     Tenant                Raises  Until
  oak1  1st   ########  8      Green's owl 60        4       summer 4
  oak2  5th   ##        2      Red's wren 15         5       summer 3
  oak3  9th   ######+   6 > 7  Blue's woodpecker 36  5       summer 3
  ash1  2nd   ####++    4 > 6  Blue's starling 51    5       summer 3
  ash2  8th   #######   7      Red's owl 53          1       summer 4
  ash3  10th  ######++  6 > 8  Green's starling 37   5       summer 4
  elm1  3rd   #######   7      Blue's owl 54         2       summer 5
  elm2  6th   ######    6      -
  elm3  11th  ####+     4 > 5  Red's woodpecker 26   4       summer 4
  fir1  4th   #####+    5 > 6  Red's woodpecker 23   2       summer 3
  fir2  7th   ###       3      Green's wren 13       4       summer 3
  -           waiting          Blue's wren 5         0       summer 3

  Flock          Needs   If you draft it now
  starling 45    4-8 cm  raises 5 in ash3, 3 evictions
  starling 40    4-8 cm  raises 5 in ash3, 3 evictions
  starling 39    4-8 cm  raises 5 in ash3, 3 evictions
  starling 38    4-8 cm  raises 5 in ash3, 3 evictions
  woodpecker 34  3-6 cm  raises in its new hole: oak 5, ash 6, elm 4, fir 3
  woodpecker 28  3-6 cm  raises in its new hole: oak 5, ash 6, elm 4, fir 3
  woodpecker 25  3-6 cm  raises in its new hole: oak 5, ash 6, elm 4, fir 3
  woodpecker 22  3-6 cm  raises in its new hole: oak 5, ash 6, elm 4, fir 3

Still to pick in spring 3: Blue, Red, Green, Green, Red, Blue.

Blue, which bird? (a number, or help)

Blue drafts woodpecker 25.
  It drills elm4, a new hole in the elm.
  1. Blue's woodpecker 25 takes elm4.

Raised (+nesting): Red 18 (+12), Blue 17 (+16), Green 23 (+13)
Plates left: Red 5, Blue 5, Green 5

  Hole  Made  Entrance  cm     Tenant                Raises  Until
  oak1  1st   ########  8      Green's owl 60        4       summer 4
  oak2  5th   ##        2      Red's wren 15         5       summer 3
  oak3  9th   ######+   6 > 7  Blue's woodpecker 36  5       summer 3
  ash1  2nd   ####++    4 > 6  Blue's starling 51    5       summer 3
  ash2  8th   #######   7      Red's owl 53          1       summer 4
  ash3  10th  ######++  6 > 8  Green's starling 37   5       summer 4
  elm1  3rd   #######   7      Blue's owl 54         2       summer 5
  elm2  6th   ######    6      -
  elm3  11th  ####+     4 > 5  Red's woodpecker 26   4       summer 4
  elm4  12th  ###+      3 > 4  Blue's woodpecker 25  4       summer 5
  fir1  4th   #####+    5 > 6  Red's woodpecker 23   2       summer 3
  fir2  7th   ###       3      Green's wren 13       4       summer 3
  -           waiting          Blue's wren 5         0       summer 3

  Flock          Needs   If you draft it now
  starling 45    4-8 cm  raises 5 in ash3, 3 evictions
  starling 40    4-8 cm  raises 5 in ash3, 3 evictions
  starling 39    4-8 cm  raises 5 in ash3, 3 evictions
  starling 38    4-8 cm  raises 5 in ash3, 3 evictions
  woodpecker 34  3-6 cm  raises in its new hole: oak 5, ash 6, elm 4, fir 3
  woodpecker 28  3-6 cm  raises in its new hole: oak 5, ash 6, elm 4, fir 3
  woodpecker 22  3-6 cm  raises in its new hole: oak 5, ash 6, elm 4, fir 3

Still to pick in spring 3: Red, Green, Green, Red, Blue.

Red, which bird? (a number, or help)

Red drafts woodpecker 22.
  It drills elm5, a new hole in the elm.
  1. Red's woodpecker 22 takes elm5.

Raised (+nesting): Red 18 (+16), Blue 17 (+16), Green 23 (+13)
Plates left: Red 5, Blue 5, Green 5

  Hole  Made  Entrance  cm     Tenant                Raises  Until
  oak1  1st   ########  8      Green's owl 60        4       summer 4
  oak2  5th   ##        2      Red's wren 15         5       summer 3
  oak3  9th   ######+   6 > 7  Blue's woodpecker 36  5       summer 3
  ash1  2nd   ####++    4 > 6  Blue's starling 51    5       summer 3
  ash2  8th   #######   7      Red's owl 53          1       summer 4
  ash3  10th  ######++  6 > 8  Green's starling 37   5       summer 4
  elm1  3rd   #######   7      Blue's owl 54         2       summer 5
  elm2  6th   ######    6      -
  elm3  11th  ####+     4 > 5  Red's woodpecker 26   4       summer 4
  elm4  12th  ###+      3 > 4  Blue's woodpecker 25  4       summer 5
  elm5  13th  ###+      3 > 4  Red's woodpecker 22   4       summer 5
  fir1  4th   #####+    5 > 6  Red's woodpecker 23   2       summer 3
  fir2  7th   ###       3      Green's wren 13       4       summer 3
  -           waiting          Blue's wren 5         0       summer 3

  Flock          Needs   If you draft it now
  starling 45    4-8 cm  raises 5 in ash3, 3 evictions
  starling 40    4-8 cm  raises 5 in ash3, 3 evictions
  starling 39    4-8 cm  raises 5 in ash3, 3 evictions
  starling 38    4-8 cm  raises 5 in ash3, 3 evictions
  woodpecker 34  3-6 cm  raises in its new hole: oak 5, ash 6, elm 4, fir 3
  woodpecker 28  3-6 cm  raises in its new hole: oak 5, ash 6, elm 4, fir 3

Still to pick in spring 3: Green, Green, Red, Blue.

Green, which bird? (a number, or help)

Green drafts starling 39.
  1. Green's starling 39 takes ash3 from Green's starling 37.
  2. Green's starling 37, put out of ash3, takes oak3 from Blue's woodpecker 36.
  3. Blue's woodpecker 36, put out of oak3, takes fir1 from Red's woodpecker 23.
  4. Red's woodpecker 23, put out of fir1, takes elm2.

Raised (+nesting): Red 18 (+16), Blue 17 (+13), Green 23 (+17)
Plates left: Red 5, Blue 5, Green 5

  Hole  Made  Entrance  cm     Tenant                Raises  Until
  oak1  1st   ########  8      Green's owl 60        4       summer 4
  oak2  5th   ##        2      Red's wren 15         5       summer 3
  oak3  9th   ######++  6 > 8  Green's starling 37   4       summer 4
  ash1  2nd   ####++    4 > 6  Blue's starling 51    5       summer 3
  ash2  8th   #######   7      Red's owl 53          1       summer 4
  ash3  10th  ######++  6 > 8  Green's starling 39   5       summer 5
  elm1  3rd   #######   7      Blue's owl 54         2       summer 5
  elm2  6th   ######+   6 > 7  Red's woodpecker 23   2       summer 3
  elm3  11th  ####+     4 > 5  Red's woodpecker 26   4       summer 4
  elm4  12th  ###+      3 > 4  Blue's woodpecker 25  4       summer 5
  elm5  13th  ###+      3 > 4  Red's woodpecker 22   4       summer 5
  fir1  4th   #####+    5 > 6  Blue's woodpecker 36  2       summer 3
  fir2  7th   ###       3      Green's wren 13       4       summer 3
  -           waiting          Blue's wren 5         0       summer 3

  Flock          Needs   If you draft it now
  starling 45    4-8 cm  raises 5 in ash3, 4 evictions
  starling 40    4-8 cm  raises 5 in ash3, 4 evictions
  starling 38    4-8 cm  raises 4 in oak3, 3 evictions
  woodpecker 34  3-6 cm  raises in its new hole: oak 5, ash 6, elm 4, fir 3
  woodpecker 28  3-6 cm  raises in its new hole: oak 5, ash 6, elm 4, fir 3

Still to pick in spring 3: Green, Red, Blue.

Green, which bird? (a number, or help)

Green drafts woodpecker 28.
  It drills ash4, a new hole in the ash.
  1. Green's woodpecker 28 takes ash4.

Raised (+nesting): Red 18 (+16), Blue 17 (+13), Green 23 (+23)
Plates left: Red 5, Blue 5, Green 5

  Hole  Made  Entrance  cm     Tenant                 Raises  Until
  oak1  1st   ########  8      Green's owl 60         4       summer 4
  oak2  5th   ##        2      Red's wren 15          5       summer 3
  oak3  9th   ######++  6 > 8  Green's starling 37    4       summer 4
  ash1  2nd   ####++    4 > 6  Blue's starling 51     5       summer 3
  ash2  8th   #######   7      Red's owl 53           1       summer 4
  ash3  10th  ######++  6 > 8  Green's starling 39    5       summer 5
  ash4  14th  ###+      3 > 4  Green's woodpecker 28  6       summer 5
  elm1  3rd   #######   7      Blue's owl 54          2       summer 5
  elm2  6th   ######+   6 > 7  Red's woodpecker 23    2       summer 3
  elm3  11th  ####+     4 > 5  Red's woodpecker 26    4       summer 4
  elm4  12th  ###+      3 > 4  Blue's woodpecker 25   4       summer 5
  elm5  13th  ###+      3 > 4  Red's woodpecker 22    4       summer 5
  fir1  4th   #####+    5 > 6  Blue's woodpecker 36   2       summer 3
  fir2  7th   ###       3      Green's wren 13        4       summer 3
  -           waiting          Blue's wren 5          0       summer 3

  Flock          Needs   If you draft it now
  starling 45    4-8 cm  raises 5 in ash3, 4 evictions
  starling 40    4-8 cm  raises 5 in ash3, 4 evictions
  starling 38    4-8 cm  raises 4 in oak3, 3 evictions
  woodpecker 34  3-6 cm  raises in its new hole: oak 5, ash 6, elm 4, fir 3

Still to pick in spring 3: Red, Blue.

Red, which bird? (a number, or help)

Red drafts starling 38.
  1. Red's starling 38 takes oak3 from Green's starling 37.
  2. Green's starling 37, put out of oak3, takes elm2 from Red's woodpecker 23.
  3. Red's woodpecker 23, put out of elm2, takes fir2 from Green's wren 13.
  4. Green's wren 13, put out of fir2, has nowhere to go.

Raised (+nesting): Red 18 (+20), Blue 17 (+13), Green 23 (+18)
Plates left: Red 5, Blue 5, Green 5

  Hole  Made  Entrance  cm     Tenant                 Raises  Until
  oak1  1st   ########  8      Green's owl 60         4       summer 4
  oak2  5th   ##        2      Red's wren 15          5       summer 3
  oak3  9th   ######++  6 > 8  Red's starling 38      4       summer 5
  ash1  2nd   ####++    4 > 6  Blue's starling 51     5       summer 3
  ash2  8th   #######   7      Red's owl 53           1       summer 4
  ash3  10th  ######++  6 > 8  Green's starling 39    5       summer 5
  ash4  14th  ###+      3 > 4  Green's woodpecker 28  6       summer 5
  elm1  3rd   #######   7      Blue's owl 54          2       summer 5
  elm2  6th   ######++  6 > 8  Green's starling 37    3       summer 4
  elm3  11th  ####+     4 > 5  Red's woodpecker 26    4       summer 4
  elm4  12th  ###+      3 > 4  Blue's woodpecker 25   4       summer 5
  elm5  13th  ###+      3 > 4  Red's woodpecker 22    4       summer 5
  fir1  4th   #####+    5 > 6  Blue's woodpecker 36   2       summer 3
  fir2  7th   ###+      3 > 4  Red's woodpecker 23    2       summer 3
  -           waiting          Green's wren 13        0       summer 3
  -           waiting          Blue's wren 5          0       summer 3

  Flock          Needs   If you draft it now
  starling 45    4-8 cm  raises 5 in ash3, 6 evictions
  starling 40    4-8 cm  raises 5 in ash3, 6 evictions
  woodpecker 34  3-6 cm  raises in its new hole: oak 5, ash 6, elm 4, fir 3

Still to pick in spring 3: Blue.

Blue, which bird? (a number, or help)

Blue drafts starling 45.
  1. Blue's starling 45 takes ash3 from Green's starling 39.
  2. Green's starling 39, put out of ash3, takes oak3 from Red's starling 38.
  3. Red's starling 38, put out of oak3, takes elm2 from Green's starling 37.
  4. Green's starling 37, put out of elm2, takes elm3 from Red's woodpecker 26.
  5. Red's woodpecker 26, put out of elm3, takes fir2 from Red's woodpecker 23.
  6. Red's woodpecker 23, put out of fir2, takes elm5 from Red's woodpecker 22.
  7. Red's woodpecker 22, put out of elm5, has nowhere to go.

  Hole  Made  Entrance  cm     Tenant                 Raises  Until
  oak1  1st   ########  8      Green's owl 60         4       summer 4
  oak2  5th   ##        2      Red's wren 15          5       summer 3
  oak3  9th   ######++  6 > 8  Green's starling 39    4       summer 5
  ash1  2nd   ####++    4 > 6  Blue's starling 51     5       summer 3
  ash2  8th   #######   7      Red's owl 53           1       summer 4
  ash3  10th  ######++  6 > 8  Blue's starling 45     5       summer 5
  ash4  14th  ###+      3 > 4  Green's woodpecker 28  6       summer 5
  elm1  3rd   #######   7      Blue's owl 54          2       summer 5
  elm2  6th   ######++  6 > 8  Red's starling 38      3       summer 5
  elm3  11th  ####++    4 > 6  Green's starling 37    3       summer 4
  elm4  12th  ###+      3 > 4  Blue's woodpecker 25   4       summer 5
  elm5  13th  ###+      3 > 4  Red's woodpecker 23    2       summer 3
  fir1  4th   #####+    5 > 6  Blue's woodpecker 36   2       summer 3
  fir2  7th   ###+      3 > 4  Red's woodpecker 26    2       summer 4
  -           waiting          Red's woodpecker 22    0       summer 5
  -           waiting          Green's wren 13        0       summer 3
  -           waiting          Blue's wren 5          0       summer 3

Summer 3. The young leave their nests.
  Red raises 13 fledglings, for 31 in all.
  Blue raises 18 fledglings, for 35 in all.
  Green raises 17 fledglings, for 40 in all.
Autumn 3.

Plates left: Red 5, Blue 5, Green 5

  Hole  Made  Entrance  cm     Tenant                 Raises  Until
  oak1  1st   ########  8      Green's owl 60         4       summer 4
  oak2  5th   ##        2      Red's wren 15          5       summer 3
  oak3  9th   ######++  6 > 8  Green's starling 39    4       summer 5
  ash1  2nd   ####++    4 > 6  Blue's starling 51     5       summer 3
  ash2  8th   #######   7      Red's owl 53           1       summer 4
  ash3  10th  ######++  6 > 8  Blue's starling 45     5       summer 5
  ash4  14th  ###+      3 > 4  Green's woodpecker 28  6       summer 5
  elm1  3rd   #######   7      Blue's owl 54          2       summer 5
  elm2  6th   ######++  6 > 8  Red's starling 38      3       summer 5
  elm3  11th  ####++    4 > 6  Green's starling 37    3       summer 4
  elm4  12th  ###+      3 > 4  Blue's woodpecker 25   4       summer 5
  elm5  13th  ###+      3 > 4  Red's woodpecker 23    2       summer 3
  fir1  4th   #####+    5 > 6  Blue's woodpecker 36   2       summer 3
  fir2  7th   ###+      3 > 4  Red's woodpecker 26    2       summer 4
  -           waiting          Red's woodpecker 22    0       summer 5
  -           waiting          Green's wren 13        0       summer 3
  -           waiting          Blue's wren 5          0       summer 3

Green may plate oak1, oak3, ash4 or elm3.

Green, plate a hole? (a hole's name, or pass)
  Green passes.

Plates left: Red 5, Blue 5, Green 5

  Hole  Made  Entrance  cm     Tenant                 Raises  Until
  oak1  1st   ########  8      Green's owl 60         4       summer 4
  oak2  5th   ##        2      Red's wren 15          5       summer 3
  oak3  9th   ######++  6 > 8  Green's starling 39    4       summer 5
  ash1  2nd   ####++    4 > 6  Blue's starling 51     5       summer 3
  ash2  8th   #######   7      Red's owl 53           1       summer 4
  ash3  10th  ######++  6 > 8  Blue's starling 45     5       summer 5
  ash4  14th  ###+      3 > 4  Green's woodpecker 28  6       summer 5
  elm1  3rd   #######   7      Blue's owl 54          2       summer 5
  elm2  6th   ######++  6 > 8  Red's starling 38      3       summer 5
  elm3  11th  ####++    4 > 6  Green's starling 37    3       summer 4
  elm4  12th  ###+      3 > 4  Blue's woodpecker 25   4       summer 5
  elm5  13th  ###+      3 > 4  Red's woodpecker 23    2       summer 3
  fir1  4th   #####+    5 > 6  Blue's woodpecker 36   2       summer 3
  fir2  7th   ###+      3 > 4  Red's woodpecker 26    2       summer 4
  -           waiting          Red's woodpecker 22    0       summer 5
  -           waiting          Green's wren 13        0       summer 3
  -           waiting          Blue's wren 5          0       summer 3

Blue may plate ash1, ash3, elm1, elm4 or fir1.

Blue, plate a hole? (a hole's name, or pass)
  Blue passes.

Plates left: Red 5, Blue 5, Green 5

  Hole  Made  Entrance  cm     Tenant                 Raises  Until
  oak1  1st   ########  8      Green's owl 60         4       summer 4
  oak2  5th   ##        2      Red's wren 15          5       summer 3
  oak3  9th   ######++  6 > 8  Green's starling 39    4       summer 5
  ash1  2nd   ####++    4 > 6  Blue's starling 51     5       summer 3
  ash2  8th   #######   7      Red's owl 53           1       summer 4
  ash3  10th  ######++  6 > 8  Blue's starling 45     5       summer 5
  ash4  14th  ###+      3 > 4  Green's woodpecker 28  6       summer 5
  elm1  3rd   #######   7      Blue's owl 54          2       summer 5
  elm2  6th   ######++  6 > 8  Red's starling 38      3       summer 5
  elm3  11th  ####++    4 > 6  Green's starling 37    3       summer 4
  elm4  12th  ###+      3 > 4  Blue's woodpecker 25   4       summer 5
  elm5  13th  ###+      3 > 4  Red's woodpecker 23    2       summer 3
  fir1  4th   #####+    5 > 6  Blue's woodpecker 36   2       summer 3
  fir2  7th   ###+      3 > 4  Red's woodpecker 26    2       summer 4
  -           waiting          Red's woodpecker 22    0       summer 5
  -           waiting          Green's wren 13        0       summer 3
  -           waiting          Blue's wren 5          0       summer 3

Red may plate oak2, ash2, elm2, elm5 or fir2.

Red, plate a hole? (a hole's name, or pass)
  Red passes.
Winter 3.
  Blue's starling 51 has widened ash1 from 4 to 6 cm.
  Blue's woodpecker 36 has widened fir1 from 5 to 6 cm.
  Red's starling 38 has widened elm2 from 6 to 8 cm.
  Red's woodpecker 26 has widened fir2 from 3 to 4 cm.
  Green's starling 39 has widened oak3 from 6 to 8 cm.
  Blue's starling 45 has widened ash3 from 6 to 8 cm.
  Green's starling 37 has widened elm3 from 4 to 6 cm.
  Blue's woodpecker 25 has widened elm4 from 3 to 4 cm.
  Red's woodpecker 23 has widened elm5 from 3 to 4 cm.
  Green's woodpecker 28 has widened ash4 from 3 to 4 cm.
  Blue's starling 51 leaves ash1 for good.
  Blue's woodpecker 36 leaves fir1 for good.
  Red's woodpecker 23 leaves elm5 for good.
  Red's wren 15 leaves oak2 for good.
  Green's wren 13 leaves the stand for good.
  Blue's wren 5 leaves the stand for good.

=== Spring 4 of 7 ===
Last year's birds settle again.
  1. Blue's owl 54 leaves elm1 and takes oak3 from Green's starling 39.
  2. Red's owl 53 leaves ash2 and takes elm1.
  3. Blue's starling 45 leaves ash3 and takes ash1.
  4. Green's starling 39, put out of oak3, takes ash2.
  5. Red's starling 38 leaves elm2 and takes ash3.
  6. Green's starling 37 leaves elm3 and takes ash4 from Green's woodpecker 28.
  7. Green's woodpecker 28, put out of ash4, takes fir1.
  8. Red's woodpecker 26 leaves fir2 and takes elm3.
  9. Red's woodpecker 22 takes elm5.
Order of picks: Red, Blue, Green, Green, Blue, Red.

Raised (+nesting): Red 31 (+15), Blue 35 (+13), Green 40 (+16)
Plates left: Red 5, Blue 5, Green 5

  Hole  Made  Entrance    cm      Tenant                 Raises  Until
  oak1  1st   ########    8       Green's owl 60         4       summer 4
  oak2  5th   ##          2       -
  oak3  9th   ########    8       Blue's owl 54          4       summer 5
  ash1  2nd   ######++    6 > 8   Blue's starling 45     5       summer 5
  ash2  8th   #######++   7 > 9   Green's starling 39    5       summer 5
  ash3  10th  ########++  8 > 10  Red's starling 38      5       summer 5
  ash4  14th  ####++      4 > 6   Green's starling 37    5       summer 4
  elm1  3rd   #######     7       Red's owl 53           2       summer 4
  elm2  6th   ########    8       -
  elm3  11th  ######+     6 > 7   Red's woodpecker 26    4       summer 4
  elm4  12th  ####+       4 > 5   Blue's woodpecker 25   4       summer 5
  elm5  13th  ####+       4 > 5   Red's woodpecker 22    4       summer 5
  fir1  4th   ######+     6 > 7   Green's woodpecker 28  2       summer 5
  fir2  7th   ####        4       -

  Flock          Needs    If you draft it now
  owl 59         7-12 cm  raises 4 in oak3, 2 evictions
  owl 56         7-12 cm  raises 4 in oak3, 2 evictions
  woodpecker 32  3-6 cm   raises in its new hole: oak 5, ash 6, elm 4, fir 3
  woodpecker 27  3-6 cm   raises in its new hole: oak 5, ash 6, elm 4, fir 3
  wren 14        2-4 cm   raises 5 in oak2
  wren 10        2-4 cm   raises 5 in oak2
  wren 9         2-4 cm   raises 5 in oak2
  wren 1         2-4 cm   raises 5 in oak2

Still to pick in spring 4: Red, Blue, Green, Green, Blue, Red.

Red, which bird? (a number, or help)

Red drafts owl 59.
  1. Red's owl 59 takes oak3 from Blue's owl 54.
  2. Blue's owl 54, put out of oak3, takes elm1 from Red's owl 53.
  3. Red's owl 53, put out of elm1, takes elm2.

Raised (+nesting): Red 31 (+19), Blue 35 (+11), Green 40 (+16)
Plates left: Red 5, Blue 5, Green 5

  Hole  Made  Entrance    cm      Tenant                 Raises  Until
  oak1  1st   ########    8       Green's owl 60         4       summer 4
  oak2  5th   ##          2       -
  oak3  9th   ########    8       Red's owl 59           4       the end
  ash1  2nd   ######++    6 > 8   Blue's starling 45     5       summer 5
  ash2  8th   #######++   7 > 9   Green's starling 39    5       summer 5
  ash3  10th  ########++  8 > 10  Red's starling 38      5       summer 5
  ash4  14th  ####++      4 > 6   Green's starling 37    5       summer 4
  elm1  3rd   #######     7       Blue's owl 54          2       summer 5
  elm2  6th   ########    8       Red's owl 53           2       summer 4
  elm3  11th  ######+     6 > 7   Red's woodpecker 26    4       summer 4
  elm4  12th  ####+       4 > 5   Blue's woodpecker 25   4       summer 5
  elm5  13th  ####+       4 > 5   Red's woodpecker 22    4       summer 5
  fir1  4th   ######+     6 > 7   Green's woodpecker 28  2       summer 5
  fir2  7th   ####        4       -

  Flock          Needs    If you draft it now
  owl 56         7-12 cm  raises 2 in elm1, 6 evictions
  woodpecker 32  3-6 cm   raises in its new hole: oak 5, ash 6, elm 4, fir 3
  woodpecker 27  3-6 cm   raises in its new hole: oak 5, ash 6, elm 4, fir 3
  wren 14        2-4 cm   raises 5 in oak2
  wren 10        2-4 cm   raises 5 in oak2
  wren 9         2-4 cm   raises 5 in oak2
  wren 1         2-4 cm   raises 5 in oak2

Still to pick in spring 4: Blue, Green, Green, Blue, Red.

Blue, which bird? (a number, or help)

Blue drafts woodpecker 27.
  It drills ash5, a new hole in the ash.
  1. Blue's woodpecker 27 takes ash5.

Raised (+nesting): Red 31 (+19), Blue 35 (+17), Green 40 (+16)
Plates left: Red 5, Blue 5, Green 5

  Hole  Made  Entrance    cm      Tenant                 Raises  Until
  oak1  1st   ########    8       Green's owl 60         4       summer 4
  oak2  5th   ##          2       -
  oak3  9th   ########    8       Red's owl 59           4       the end
  ash1  2nd   ######++    6 > 8   Blue's starling 45     5       summer 5
  ash2  8th   #######++   7 > 9   Green's starling 39    5       summer 5
  ash3  10th  ########++  8 > 10  Red's starling 38      5       summer 5
  ash4  14th  ####++      4 > 6   Green's starling 37    5       summer 4
  ash5  15th  ###+        3 > 4   Blue's woodpecker 27   6       summer 6
  elm1  3rd   #######     7       Blue's owl 54          2       summer 5
  elm2  6th   ########    8       Red's owl 53           2       summer 4
  elm3  11th  ######+     6 > 7   Red's woodpecker 26    4       summer 4
  elm4  12th  ####+       4 > 5   Blue's woodpecker 25   4       summer 5
  elm5  13th  ####+       4 > 5   Red's woodpecker 22    4       summer 5
  fir1  4th   ######+     6 > 7   Green's woodpecker 28  2       summer 5
  fir2  7th   ####        4       -

  Flock          Needs    If you draft it now
  owl 56         7-12 cm  raises 2 in elm1, 6 evictions
  woodpecker 32  3-6 cm   raises in its new hole: oak 5, ash 6, elm 4, fir 3
  wren 14        2-4 cm   raises 5 in oak2
  wren 10        2-4 cm   raises 5 in oak2
  wren 9         2-4 cm   raises 5 in oak2
  wren 1         2-4 cm   raises 5 in oak2

Still to pick in spring 4: Green, Green, Blue, Red.

Green, which bird? (a number, or help)

Green drafts wren 14.
  1. Green's wren 14 takes oak2.

Raised (+nesting): Red 31 (+19), Blue 35 (+17), Green 40 (+21)
Plates left: Red 5, Blue 5, Green 5

  Hole  Made  Entrance    cm      Tenant                 Raises  Until
  oak1  1st   ########    8       Green's owl 60         4       summer 4
  oak2  5th   ##          2       Green's wren 14        5       summer 5
  oak3  9th   ########    8       Red's owl 59           4       the end
  ash1  2nd   ######++    6 > 8   Blue's starling 45     5       summer 5
  ash2  8th   #######++   7 > 9   Green's starling 39    5       summer 5
  ash3  10th  ########++  8 > 10  Red's starling 38      5       summer 5
  ash4  14th  ####++      4 > 6   Green's starling 37    5       summer 4
  ash5  15th  ###+        3 > 4   Blue's woodpecker 27   6       summer 6
  elm1  3rd   #######     7       Blue's owl 54          2       summer 5
  elm2  6th   ########    8       Red's owl 53           2       summer 4
  elm3  11th  ######+     6 > 7   Red's woodpecker 26    4       summer 4
  elm4  12th  ####+       4 > 5   Blue's woodpecker 25   4       summer 5
  elm5  13th  ####+       4 > 5   Red's woodpecker 22    4       summer 5
  fir1  4th   ######+     6 > 7   Green's woodpecker 28  2       summer 5
  fir2  7th   ####        4       -

  Flock          Needs    If you draft it now
  owl 56         7-12 cm  raises 2 in elm1, 6 evictions
  woodpecker 32  3-6 cm   raises in its new hole: oak 5, ash 6, elm 4, fir 3
  wren 10        2-4 cm   raises 4 in fir2
  wren 9         2-4 cm   raises 4 in fir2
  wren 1         2-4 cm   raises 4 in fir2

Still to pick in spring 4: Green, Blue, Red.

Green, which bird? (a number, or help)

Green drafts wren 9.
  1. Green's wren 9 takes fir2.

Raised (+nesting): Red 31 (+19), Blue 35 (+17), Green 40 (+25)
Plates left: Red 5, Blue 5, Green 5

  Hole  Made  Entrance    cm      Tenant                 Raises  Until
  oak1  1st   ########    8       Green's owl 60         4       summer 4
  oak2  5th   ##          2       Green's wren 14        5       summer 5
  oak3  9th   ########    8       Red's owl 59           4       the end
  ash1  2nd   ######++    6 > 8   Blue's starling 45     5       summer 5
  ash2  8th   #######++   7 > 9   Green's starling 39    5       summer 5
  ash3  10th  ########++  8 > 10  Red's starling 38      5       summer 5
  ash4  14th  ####++      4 > 6   Green's starling 37    5       summer 4
  ash5  15th  ###+        3 > 4   Blue's woodpecker 27   6       summer 6
  elm1  3rd   #######     7       Blue's owl 54          2       summer 5
  elm2  6th   ########    8       Red's owl 53           2       summer 4
  elm3  11th  ######+     6 > 7   Red's woodpecker 26    4       summer 4
  elm4  12th  ####+       4 > 5   Blue's woodpecker 25   4       summer 5
  elm5  13th  ####+       4 > 5   Red's woodpecker 22    4       summer 5
  fir1  4th   ######+     6 > 7   Green's woodpecker 28  2       summer 5
  fir2  7th   ####        4       Green's wren 9         4       summer 5

  Flock          Needs    If you draft it now
  owl 56         7-12 cm  raises 2 in elm1, 7 evictions
  woodpecker 32  3-6 cm   raises in its new hole: oak 5, ash 6, elm 4, fir 3
  wren 10        2-4 cm   raises 4 in fir2, 1 eviction
  wren 1         2-4 cm   waits for a hole

Still to pick in spring 4: Blue, Red.

Blue, which bird? (a number, or help)

Blue drafts wren 1.
  It finds no hole that it can win, and waits.

Raised (+nesting): Red 31 (+19), Blue 35 (+17), Green 40 (+25)
Plates left: Red 5, Blue 5, Green 5

  Hole  Made  Entrance    cm      Tenant                 Raises  Until
  oak1  1st   ########    8       Green's owl 60         4       summer 4
  oak2  5th   ##          2       Green's wren 14        5       summer 5
  oak3  9th   ########    8       Red's owl 59           4       the end
  ash1  2nd   ######++    6 > 8   Blue's starling 45     5       summer 5
  ash2  8th   #######++   7 > 9   Green's starling 39    5       summer 5
  ash3  10th  ########++  8 > 10  Red's starling 38      5       summer 5
  ash4  14th  ####++      4 > 6   Green's starling 37    5       summer 4
  ash5  15th  ###+        3 > 4   Blue's woodpecker 27   6       summer 6
  elm1  3rd   #######     7       Blue's owl 54          2       summer 5
  elm2  6th   ########    8       Red's owl 53           2       summer 4
  elm3  11th  ######+     6 > 7   Red's woodpecker 26    4       summer 4
  elm4  12th  ####+       4 > 5   Blue's woodpecker 25   4       summer 5
  elm5  13th  ####+       4 > 5   Red's woodpecker 22    4       summer 5
  fir1  4th   ######+     6 > 7   Green's woodpecker 28  2       summer 5
  fir2  7th   ####        4       Green's wren 9         4       summer 5
  -           waiting             Blue's wren 1          0       summer 5

  Flock          Needs    If you draft it now
  owl 56         7-12 cm  raises 2 in elm1, 7 evictions
  woodpecker 32  3-6 cm   raises in its new hole: oak 5, ash 6, elm 4, fir 3
  wren 10        2-4 cm   raises 4 in fir2, 1 eviction

Still to pick in spring 4: Red.

Red, which bird? (a number, or help)

Red drafts wren 10.
  1. Red's wren 10 takes fir2 from Green's wren 9.
  2. Green's wren 9, put out of fir2, has nowhere to go.

  Hole  Made  Entrance    cm      Tenant                 Raises  Until
  oak1  1st   ########    8       Green's owl 60         4       summer 4
  oak2  5th   ##          2       Green's wren 14        5       summer 5
  oak3  9th   ########    8       Red's owl 59           4       the end
  ash1  2nd   ######++    6 > 8   Blue's starling 45     5       summer 5
  ash2  8th   #######++   7 > 9   Green's starling 39    5       summer 5
  ash3  10th  ########++  8 > 10  Red's starling 38      5       summer 5
  ash4  14th  ####++      4 > 6   Green's starling 37    5       summer 4
  ash5  15th  ###+        3 > 4   Blue's woodpecker 27   6       summer 6
  elm1  3rd   #######     7       Blue's owl 54          2       summer 5
  elm2  6th   ########    8       Red's owl 53           2       summer 4
  elm3  11th  ######+     6 > 7   Red's woodpecker 26    4       summer 4
  elm4  12th  ####+       4 > 5   Blue's woodpecker 25   4       summer 5
  elm5  13th  ####+       4 > 5   Red's woodpecker 22    4       summer 5
  fir1  4th   ######+     6 > 7   Green's woodpecker 28  2       summer 5
  fir2  7th   ####        4       Red's wren 10          4       summer 5
  -           waiting             Green's wren 9         0       summer 5
  -           waiting             Blue's wren 1          0       summer 5

Summer 4. The young leave their nests.
  Red raises 23 fledglings, for 54 in all.
  Blue raises 17 fledglings, for 52 in all.
  Green raises 21 fledglings, for 61 in all.
Autumn 4.

Plates left: Red 5, Blue 5, Green 5

  Hole  Made  Entrance    cm      Tenant                 Raises  Until
  oak1  1st   ########    8       Green's owl 60         4       summer 4
  oak2  5th   ##          2       Green's wren 14        5       summer 5
  oak3  9th   ########    8       Red's owl 59           4       the end
  ash1  2nd   ######++    6 > 8   Blue's starling 45     5       summer 5
  ash2  8th   #######++   7 > 9   Green's starling 39    5       summer 5
  ash3  10th  ########++  8 > 10  Red's starling 38      5       summer 5
  ash4  14th  ####++      4 > 6   Green's starling 37    5       summer 4
  ash5  15th  ###+        3 > 4   Blue's woodpecker 27   6       summer 6
  elm1  3rd   #######     7       Blue's owl 54          2       summer 5
  elm2  6th   ########    8       Red's owl 53           2       summer 4
  elm3  11th  ######+     6 > 7   Red's woodpecker 26    4       summer 4
  elm4  12th  ####+       4 > 5   Blue's woodpecker 25   4       summer 5
  elm5  13th  ####+       4 > 5   Red's woodpecker 22    4       summer 5
  fir1  4th   ######+     6 > 7   Green's woodpecker 28  2       summer 5
  fir2  7th   ####        4       Red's wren 10          4       summer 5
  -           waiting             Green's wren 9         0       summer 5
  -           waiting             Blue's wren 1          0       summer 5

Green may plate oak1, oak2, ash2, ash4 or fir1.

Green, plate a hole? (a hole's name, or pass)
  Green plates oak2.

Plates left: Red 5, Blue 5, Green 4

  Hole  Made  Entrance    cm      Tenant                 Raises  Until
  oak1  1st   ########    8       Green's owl 60         4       summer 4
  oak2  5th   ##|         2       Green's wren 14        5       summer 5
  oak3  9th   ########    8       Red's owl 59           4       the end
  ash1  2nd   ######++    6 > 8   Blue's starling 45     5       summer 5
  ash2  8th   #######++   7 > 9   Green's starling 39    5       summer 5
  ash3  10th  ########++  8 > 10  Red's starling 38      5       summer 5
  ash4  14th  ####++      4 > 6   Green's starling 37    5       summer 4
  ash5  15th  ###+        3 > 4   Blue's woodpecker 27   6       summer 6
  elm1  3rd   #######     7       Blue's owl 54          2       summer 5
  elm2  6th   ########    8       Red's owl 53           2       summer 4
  elm3  11th  ######+     6 > 7   Red's woodpecker 26    4       summer 4
  elm4  12th  ####+       4 > 5   Blue's woodpecker 25   4       summer 5
  elm5  13th  ####+       4 > 5   Red's woodpecker 22    4       summer 5
  fir1  4th   ######+     6 > 7   Green's woodpecker 28  2       summer 5
  fir2  7th   ####        4       Red's wren 10          4       summer 5
  -           waiting             Green's wren 9         0       summer 5
  -           waiting             Blue's wren 1          0       summer 5

Red may plate oak3, ash3, elm2, elm3, elm5 or fir2.

Red, plate a hole? (a hole's name, or pass)
  Red plates oak3.

Plates left: Red 4, Blue 5, Green 4

  Hole  Made  Entrance    cm      Tenant                 Raises  Until
  oak1  1st   ########    8       Green's owl 60         4       summer 4
  oak2  5th   ##|         2       Green's wren 14        5       summer 5
  oak3  9th   ########|   8       Red's owl 59           4       the end
  ash1  2nd   ######++    6 > 8   Blue's starling 45     5       summer 5
  ash2  8th   #######++   7 > 9   Green's starling 39    5       summer 5
  ash3  10th  ########++  8 > 10  Red's starling 38      5       summer 5
  ash4  14th  ####++      4 > 6   Green's starling 37    5       summer 4
  ash5  15th  ###+        3 > 4   Blue's woodpecker 27   6       summer 6
  elm1  3rd   #######     7       Blue's owl 54          2       summer 5
  elm2  6th   ########    8       Red's owl 53           2       summer 4
  elm3  11th  ######+     6 > 7   Red's woodpecker 26    4       summer 4
  elm4  12th  ####+       4 > 5   Blue's woodpecker 25   4       summer 5
  elm5  13th  ####+       4 > 5   Red's woodpecker 22    4       summer 5
  fir1  4th   ######+     6 > 7   Green's woodpecker 28  2       summer 5
  fir2  7th   ####        4       Red's wren 10          4       summer 5
  -           waiting             Green's wren 9         0       summer 5
  -           waiting             Blue's wren 1          0       summer 5

Blue may plate ash1, ash5, elm1 or elm4.

Blue, plate a hole? (a hole's name, or pass)
  Blue plates ash5.
Winter 4.
  Blue's starling 45 has widened ash1 from 6 to 8 cm.
  Green's woodpecker 28 has widened fir1 from 6 to 7 cm.
  Green's starling 39 has widened ash2 from 7 to 9 cm.
  Red's starling 38 has widened ash3 from 8 to 10 cm.
  Red's woodpecker 26 has widened elm3 from 6 to 7 cm.
  Blue's woodpecker 25 has widened elm4 from 4 to 5 cm.
  Red's woodpecker 22 has widened elm5 from 4 to 5 cm.
  Green's starling 37 has widened ash4 from 4 to 6 cm.
  A plate keeps ash5 at 3 cm.
  Green's owl 60 leaves oak1 for good.
  Red's owl 53 leaves elm2 for good.
  Green's starling 37 leaves ash4 for good.
  Red's woodpecker 26 leaves elm3 for good.

=== Spring 5 of 7 ===
Last year's birds settle again.
  1. Red's owl 59 leaves oak3 and takes oak1.
  2. Blue's owl 54 leaves elm1 and takes oak3.
  3. Green's starling 39, finding ash2 too wide, takes ash4.
  4. Red's starling 38, finding ash3 too wide, takes elm1.
  5. Green's woodpecker 28, finding fir1 too wide, takes fir2 from Red's wren 10.
  6. Red's wren 10, put out of fir2, has nowhere to go.
Order of picks: Blue, Red, Green, Green, Red, Blue.

Raised (+nesting): Red 54 (+11), Blue 52 (+19), Green 61 (+12)
Plates left: Red 4, Blue 4, Green 4

  Hole  Made  Entrance    cm      Tenant                 Raises  Until
  oak1  1st   ########    8       Red's owl 59           4       the end
  oak2  5th   ##|         2       Green's wren 14        5       summer 5
  oak3  9th   ########|   8       Blue's owl 54          4       summer 5
  ash1  2nd   ########++  8 > 10  Blue's starling 45     5       summer 5
  ash2  8th   #########   9       -
  ash3  10th  ##########  10      -
  ash4  14th  ######++    6 > 8   Green's starling 39    5       summer 5
  ash5  15th  ###|        3       Blue's woodpecker 27   6       summer 6
  elm1  3rd   #######++   7 > 9   Red's starling 38      3       summer 5
  elm2  6th   ########    8       -
  elm3  11th  #######     7       -
  elm4  12th  #####+      5 > 6   Blue's woodpecker 25   4       summer 5
  elm5  13th  #####+      5 > 6   Red's woodpecker 22    4       summer 5
  fir1  4th   #######     7       -
  fir2  7th   ####+       4 > 5   Green's woodpecker 28  2       summer 5
  -           waiting             Red's wren 10          0       summer 5
  -           waiting             Green's wren 9         0       summer 5
  -           waiting             Blue's wren 1          0       summer 5

  Flock          Needs   If you draft it now
  starling 48    4-8 cm  raises 5 in ash1, 3 evictions
  starling 47    4-8 cm  raises 5 in ash1, 3 evictions
  starling 41    4-8 cm  raises 5 in ash4, 2 evictions
  woodpecker 35  3-6 cm  raises in its new hole: oak 5, ash 6, elm 4, fir 3
  woodpecker 31  3-6 cm  raises in its new hole: oak 5, ash 6, elm 4, fir 3
  wren 11        2-4 cm  waits for a hole
  wren 3         2-4 cm  waits for a hole
  wren 2         2-4 cm  waits for a hole

Still to pick in spring 5: Blue, Red, Green, Green, Red, Blue.

Blue, which bird? (a number, or help)

Blue drafts starling 41.
  1. Blue's starling 41 takes ash4 from Green's starling 39.
  2. Green's starling 39, put out of ash4, takes elm1 from Red's starling 38.
  3. Red's starling 38, put out of elm1, takes elm2.

Raised (+nesting): Red 54 (+11), Blue 52 (+24), Green 61 (+10)
Plates left: Red 4, Blue 4, Green 4

  Hole  Made  Entrance    cm      Tenant                 Raises  Until
  oak1  1st   ########    8       Red's owl 59           4       the end
  oak2  5th   ##|         2       Green's wren 14        5       summer 5
  oak3  9th   ########|   8       Blue's owl 54          4       summer 5
  ash1  2nd   ########++  8 > 10  Blue's starling 45     5       summer 5
  ash2  8th   #########   9       -
  ash3  10th  ##########  10      -
  ash4  14th  ######++    6 > 8   Blue's starling 41     5       the end
  ash5  15th  ###|        3       Blue's woodpecker 27   6       summer 6
  elm1  3rd   #######++   7 > 9   Green's starling 39    3       summer 5
  elm2  6th   ########++  8 > 10  Red's starling 38      3       summer 5
  elm3  11th  #######     7       -
  elm4  12th  #####+      5 > 6   Blue's woodpecker 25   4       summer 5
  elm5  13th  #####+      5 > 6   Red's woodpecker 22    4       summer 5
  fir1  4th   #######     7       -
  fir2  7th   ####+       4 > 5   Green's woodpecker 28  2       summer 5
  -           waiting             Red's wren 10          0       summer 5
  -           waiting             Green's wren 9         0       summer 5
  -           waiting             Blue's wren 1          0       summer 5

  Flock          Needs   If you draft it now
  starling 48    4-8 cm  raises 5 in ash1, 4 evictions
  starling 47    4-8 cm  raises 5 in ash1, 4 evictions
  woodpecker 35  3-6 cm  raises in its new hole: oak 5, ash 6, elm 4, fir 3
  woodpecker 31  3-6 cm  raises in its new hole: oak 5, ash 6, elm 4, fir 3
  wren 11        2-4 cm  waits for a hole
  wren 3         2-4 cm  waits for a hole
  wren 2         2-4 cm  waits for a hole

Still to pick in spring 5: Red, Green, Green, Red, Blue.

Red, which bird? (a number, or help)

Red drafts wren 11.
  It finds no hole that it can win, and waits.

Raised (+nesting): Red 54 (+11), Blue 52 (+24), Green 61 (+10)
Plates left: Red 4, Blue 4, Green 4

  Hole  Made  Entrance    cm      Tenant                 Raises  Until
  oak1  1st   ########    8       Red's owl 59           4       the end
  oak2  5th   ##|         2       Green's wren 14        5       summer 5
  oak3  9th   ########|   8       Blue's owl 54          4       summer 5
  ash1  2nd   ########++  8 > 10  Blue's starling 45     5       summer 5
  ash2  8th   #########   9       -
  ash3  10th  ##########  10      -
  ash4  14th  ######++    6 > 8   Blue's starling 41     5       the end
  ash5  15th  ###|        3       Blue's woodpecker 27   6       summer 6
  elm1  3rd   #######++   7 > 9   Green's starling 39    3       summer 5
  elm2  6th   ########++  8 > 10  Red's starling 38      3       summer 5
  elm3  11th  #######     7       -
  elm4  12th  #####+      5 > 6   Blue's woodpecker 25   4       summer 5
  elm5  13th  #####+      5 > 6   Red's woodpecker 22    4       summer 5
  fir1  4th   #######     7       -
  fir2  7th   ####+       4 > 5   Green's woodpecker 28  2       summer 5
  -           waiting             Red's wren 11          0       summer 6
  -           waiting             Red's wren 10          0       summer 5
  -           waiting             Green's wren 9         0       summer 5
  -           waiting             Blue's wren 1          0       summer 5

  Flock          Needs   If you draft it now
  starling 48    4-8 cm  raises 5 in ash1, 4 evictions
  starling 47    4-8 cm  raises 5 in ash1, 4 evictions
  woodpecker 35  3-6 cm  raises in its new hole: oak 5, ash 6, elm 4, fir 3
  woodpecker 31  3-6 cm  raises in its new hole: oak 5, ash 6, elm 4, fir 3
  wren 3         2-4 cm  waits for a hole
  wren 2         2-4 cm  waits for a hole

Still to pick in spring 5: Green, Green, Red, Blue.

Green, which bird? (a number, or help)

Green drafts wren 3.
  It finds no hole that it can win, and waits.

Raised (+nesting): Red 54 (+11), Blue 52 (+24), Green 61 (+10)
Plates left: Red 4, Blue 4, Green 4

  Hole  Made  Entrance    cm      Tenant                 Raises  Until
  oak1  1st   ########    8       Red's owl 59           4       the end
  oak2  5th   ##|         2       Green's wren 14        5       summer 5
  oak3  9th   ########|   8       Blue's owl 54          4       summer 5
  ash1  2nd   ########++  8 > 10  Blue's starling 45     5       summer 5
  ash2  8th   #########   9       -
  ash3  10th  ##########  10      -
  ash4  14th  ######++    6 > 8   Blue's starling 41     5       the end
  ash5  15th  ###|        3       Blue's woodpecker 27   6       summer 6
  elm1  3rd   #######++   7 > 9   Green's starling 39    3       summer 5
  elm2  6th   ########++  8 > 10  Red's starling 38      3       summer 5
  elm3  11th  #######     7       -
  elm4  12th  #####+      5 > 6   Blue's woodpecker 25   4       summer 5
  elm5  13th  #####+      5 > 6   Red's woodpecker 22    4       summer 5
  fir1  4th   #######     7       -
  fir2  7th   ####+       4 > 5   Green's woodpecker 28  2       summer 5
  -           waiting             Red's wren 11          0       summer 6
  -           waiting             Red's wren 10          0       summer 5
  -           waiting             Green's wren 9         0       summer 5
  -           waiting             Green's wren 3         0       summer 6
  -           waiting             Blue's wren 1          0       summer 5

  Flock          Needs   If you draft it now
  starling 48    4-8 cm  raises 5 in ash1, 4 evictions
  starling 47    4-8 cm  raises 5 in ash1, 4 evictions
  woodpecker 35  3-6 cm  raises in its new hole: oak 5, ash 6, elm 4, fir 3
  woodpecker 31  3-6 cm  raises in its new hole: oak 5, ash 6, elm 4, fir 3
  wren 2         2-4 cm  waits for a hole

Still to pick in spring 5: Green, Red, Blue.

Green, which bird? (a number, or help)

Green drafts woodpecker 35.
  It drills elm6, a new hole in the elm.
  1. Green's woodpecker 35 takes elm6.

Raised (+nesting): Red 54 (+11), Blue 52 (+24), Green 61 (+14)
Plates left: Red 4, Blue 4, Green 4

  Hole  Made  Entrance    cm      Tenant                 Raises  Until
  oak1  1st   ########    8       Red's owl 59           4       the end
  oak2  5th   ##|         2       Green's wren 14        5       summer 5
  oak3  9th   ########|   8       Blue's owl 54          4       summer 5
  ash1  2nd   ########++  8 > 10  Blue's starling 45     5       summer 5
  ash2  8th   #########   9       -
  ash3  10th  ##########  10      -
  ash4  14th  ######++    6 > 8   Blue's starling 41     5       the end
  ash5  15th  ###|        3       Blue's woodpecker 27   6       summer 6
  elm1  3rd   #######++   7 > 9   Green's starling 39    3       summer 5
  elm2  6th   ########++  8 > 10  Red's starling 38      3       summer 5
  elm3  11th  #######     7       -
  elm4  12th  #####+      5 > 6   Blue's woodpecker 25   4       summer 5
  elm5  13th  #####+      5 > 6   Red's woodpecker 22    4       summer 5
  elm6  16th  ###+        3 > 4   Green's woodpecker 35  4       the end
  fir1  4th   #######     7       -
  fir2  7th   ####+       4 > 5   Green's woodpecker 28  2       summer 5
  -           waiting             Red's wren 11          0       summer 6
  -           waiting             Red's wren 10          0       summer 5
  -           waiting             Green's wren 9         0       summer 5
  -           waiting             Green's wren 3         0       summer 6
  -           waiting             Blue's wren 1          0       summer 5

  Flock          Needs   If you draft it now
  starling 48    4-8 cm  raises 5 in ash1, 4 evictions
  starling 47    4-8 cm  raises 5 in ash1, 4 evictions
  woodpecker 31  3-6 cm  raises in its new hole: oak 5, ash 6, elm 4, fir 3
  wren 2         2-4 cm  waits for a hole

Still to pick in spring 5: Red, Blue.

Red, which bird? (a number, or help)

Red drafts starling 47.
  1. Red's starling 47 takes ash1 from Blue's starling 45.
  2. Blue's starling 45, put out of ash1, takes ash4 from Blue's starling 41.
  3. Blue's starling 41, put out of ash4, takes elm1 from Green's starling 39.
  4. Green's starling 39, put out of elm1, takes elm2 from Red's starling 38.
  5. Red's starling 38, put out of elm2, takes elm3.

Raised (+nesting): Red 54 (+16), Blue 52 (+22), Green 61 (+14)
Plates left: Red 4, Blue 4, Green 4

  Hole  Made  Entrance    cm      Tenant                 Raises  Until
  oak1  1st   ########    8       Red's owl 59           4       the end
  oak2  5th   ##|         2       Green's wren 14        5       summer 5
  oak3  9th   ########|   8       Blue's owl 54          4       summer 5
  ash1  2nd   ########++  8 > 10  Red's starling 47      5       the end
  ash2  8th   #########   9       -
  ash3  10th  ##########  10      -
  ash4  14th  ######++    6 > 8   Blue's starling 45     5       summer 5
  ash5  15th  ###|        3       Blue's woodpecker 27   6       summer 6
  elm1  3rd   #######++   7 > 9   Blue's starling 41     3       the end
  elm2  6th   ########++  8 > 10  Green's starling 39    3       summer 5
  elm3  11th  #######++   7 > 9   Red's starling 38      3       summer 5
  elm4  12th  #####+      5 > 6   Blue's woodpecker 25   4       summer 5
  elm5  13th  #####+      5 > 6   Red's woodpecker 22    4       summer 5
  elm6  16th  ###+        3 > 4   Green's woodpecker 35  4       the end
  fir1  4th   #######     7       -
  fir2  7th   ####+       4 > 5   Green's woodpecker 28  2       summer 5
  -           waiting             Red's wren 11          0       summer 6
  -           waiting             Red's wren 10          0       summer 5
  -           waiting             Green's wren 9         0       summer 5
  -           waiting             Green's wren 3         0       summer 6
  -           waiting             Blue's wren 1          0       summer 5

  Flock          Needs   If you draft it now
  starling 48    4-8 cm  raises 5 in ash1, 7 evictions
  woodpecker 31  3-6 cm  raises in its new hole: oak 5, ash 6, elm 4, fir 3
  wren 2         2-4 cm  waits for a hole

Still to pick in spring 5: Blue.

Blue, which bird? (a number, or help)

Blue drafts woodpecker 31.
  It drills ash6, a new hole in the ash.
  1. Blue's woodpecker 31 takes ash6.

  Hole  Made  Entrance    cm      Tenant                 Raises  Until
  oak1  1st   ########    8       Red's owl 59           4       the end
  oak2  5th   ##|         2       Green's wren 14        5       summer 5
  oak3  9th   ########|   8       Blue's owl 54          4       summer 5
  ash1  2nd   ########++  8 > 10  Red's starling 47      5       the end
  ash2  8th   #########   9       -
  ash3  10th  ##########  10      -
  ash4  14th  ######++    6 > 8   Blue's starling 45     5       summer 5
  ash5  15th  ###|        3       Blue's woodpecker 27   6       summer 6
  ash6  17th  ###+        3 > 4   Blue's woodpecker 31   6       the end
  elm1  3rd   #######++   7 > 9   Blue's starling 41     3       the end
  elm2  6th   ########++  8 > 10  Green's starling 39    3       summer 5
  elm3  11th  #######++   7 > 9   Red's starling 38      3       summer 5
  elm4  12th  #####+      5 > 6   Blue's woodpecker 25   4       summer 5
  elm5  13th  #####+      5 > 6   Red's woodpecker 22    4       summer 5
  elm6  16th  ###+        3 > 4   Green's woodpecker 35  4       the end
  fir1  4th   #######     7       -
  fir2  7th   ####+       4 > 5   Green's woodpecker 28  2       summer 5
  -           waiting             Red's wren 11          0       summer 6
  -           waiting             Red's wren 10          0       summer 5
  -           waiting             Green's wren 9         0       summer 5
  -           waiting             Green's wren 3         0       summer 6
  -           waiting             Blue's wren 1          0       summer 5

Summer 5. The young leave their nests.
  Red raises 16 fledglings, for 70 in all.
  Blue raises 28 fledglings, for 80 in all.
  Green raises 14 fledglings, for 75 in all.
Autumn 5.

Plates left: Red 4, Blue 4, Green 4

  Hole  Made  Entrance    cm      Tenant                 Raises  Until
  oak1  1st   ########    8       Red's owl 59           4       the end
  oak2  5th   ##|         2       Green's wren 14        5       summer 5
  oak3  9th   ########|   8       Blue's owl 54          4       summer 5
  ash1  2nd   ########++  8 > 10  Red's starling 47      5       the end
  ash2  8th   #########   9       -
  ash3  10th  ##########  10      -
  ash4  14th  ######++    6 > 8   Blue's starling 45     5       summer 5
  ash5  15th  ###|        3       Blue's woodpecker 27   6       summer 6
  ash6  17th  ###+        3 > 4   Blue's woodpecker 31   6       the end
  elm1  3rd   #######++   7 > 9   Blue's starling 41     3       the end
  elm2  6th   ########++  8 > 10  Green's starling 39    3       summer 5
  elm3  11th  #######++   7 > 9   Red's starling 38      3       summer 5
  elm4  12th  #####+      5 > 6   Blue's woodpecker 25   4       summer 5
  elm5  13th  #####+      5 > 6   Red's woodpecker 22    4       summer 5
  elm6  16th  ###+        3 > 4   Green's woodpecker 35  4       the end
  fir1  4th   #######     7       -
  fir2  7th   ####+       4 > 5   Green's woodpecker 28  2       summer 5
  -           waiting             Red's wren 11          0       summer 6
  -           waiting             Red's wren 10          0       summer 5
  -           waiting             Green's wren 9         0       summer 5
  -           waiting             Green's wren 3         0       summer 6
  -           waiting             Blue's wren 1          0       summer 5

Blue may plate ash4, ash6, elm1 or elm4.

Blue, plate a hole? (a hole's name, or pass)
  Blue passes.

Plates left: Red 4, Blue 4, Green 4

  Hole  Made  Entrance    cm      Tenant                 Raises  Until
  oak1  1st   ########    8       Red's owl 59           4       the end
  oak2  5th   ##|         2       Green's wren 14        5       summer 5
  oak3  9th   ########|   8       Blue's owl 54          4       summer 5
  ash1  2nd   ########++  8 > 10  Red's starling 47      5       the end
  ash2  8th   #########   9       -
  ash3  10th  ##########  10      -
  ash4  14th  ######++    6 > 8   Blue's starling 45     5       summer 5
  ash5  15th  ###|        3       Blue's woodpecker 27   6       summer 6
  ash6  17th  ###+        3 > 4   Blue's woodpecker 31   6       the end
  elm1  3rd   #######++   7 > 9   Blue's starling 41     3       the end
  elm2  6th   ########++  8 > 10  Green's starling 39    3       summer 5
  elm3  11th  #######++   7 > 9   Red's starling 38      3       summer 5
  elm4  12th  #####+      5 > 6   Blue's woodpecker 25   4       summer 5
  elm5  13th  #####+      5 > 6   Red's woodpecker 22    4       summer 5
  elm6  16th  ###+        3 > 4   Green's woodpecker 35  4       the end
  fir1  4th   #######     7       -
  fir2  7th   ####+       4 > 5   Green's woodpecker 28  2       summer 5
  -           waiting             Red's wren 11          0       summer 6
  -           waiting             Red's wren 10          0       summer 5
  -           waiting             Green's wren 9         0       summer 5
  -           waiting             Green's wren 3         0       summer 6
  -           waiting             Blue's wren 1          0       summer 5

Green may plate elm2, elm6 or fir2.

Green, plate a hole? (a hole's name, or pass)
  Green passes.

Plates left: Red 4, Blue 4, Green 4

  Hole  Made  Entrance    cm      Tenant                 Raises  Until
  oak1  1st   ########    8       Red's owl 59           4       the end
  oak2  5th   ##|         2       Green's wren 14        5       summer 5
  oak3  9th   ########|   8       Blue's owl 54          4       summer 5
  ash1  2nd   ########++  8 > 10  Red's starling 47      5       the end
  ash2  8th   #########   9       -
  ash3  10th  ##########  10      -
  ash4  14th  ######++    6 > 8   Blue's starling 45     5       summer 5
  ash5  15th  ###|        3       Blue's woodpecker 27   6       summer 6
  ash6  17th  ###+        3 > 4   Blue's woodpecker 31   6       the end
  elm1  3rd   #######++   7 > 9   Blue's starling 41     3       the end
  elm2  6th   ########++  8 > 10  Green's starling 39    3       summer 5
  elm3  11th  #######++   7 > 9   Red's starling 38      3       summer 5
  elm4  12th  #####+      5 > 6   Blue's woodpecker 25   4       summer 5
  elm5  13th  #####+      5 > 6   Red's woodpecker 22    4       summer 5
  elm6  16th  ###+        3 > 4   Green's woodpecker 35  4       the end
  fir1  4th   #######     7       -
  fir2  7th   ####+       4 > 5   Green's woodpecker 28  2       summer 5
  -           waiting             Red's wren 11          0       summer 6
  -           waiting             Red's wren 10          0       summer 5
  -           waiting             Green's wren 9         0       summer 5
  -           waiting             Green's wren 3         0       summer 6
  -           waiting             Blue's wren 1          0       summer 5

Red may plate oak1, ash1, elm3 or elm5.

Red, plate a hole? (a hole's name, or pass)
  Red passes.
Winter 5.
  Red's starling 47 has widened ash1 from 8 to 10 cm.
  Blue's starling 41 has widened elm1 from 7 to 9 cm.
  Green's starling 39 has widened elm2 from 8 to 10 cm.
  Green's woodpecker 28 has widened fir2 from 4 to 5 cm.
  Red's starling 38 has widened elm3 from 7 to 9 cm.
  Blue's woodpecker 25 has widened elm4 from 5 to 6 cm.
  Red's woodpecker 22 has widened elm5 from 5 to 6 cm.
  Blue's starling 45 has widened ash4 from 6 to 8 cm.
  A plate keeps ash5 at 3 cm.
  Green's woodpecker 35 has widened elm6 from 3 to 4 cm.
  Blue's woodpecker 31 has widened ash6 from 3 to 4 cm.
  Blue's owl 54 leaves oak3 for good.
  Blue's starling 45 leaves ash4 for good.
  Green's starling 39 leaves elm2 for good.
  Red's starling 38 leaves elm3 for good.
  Green's woodpecker 28 leaves fir2 for good.
  Blue's woodpecker 25 leaves elm4 for good.
  Red's woodpecker 22 leaves elm5 for good.
  Green's wren 14 leaves oak2 for good.
  Red's wren 10 leaves the stand for good.
  Green's wren 9 leaves the stand for good.
  Blue's wren 1 leaves the stand for good.

=== Spring 6 of 7 ===
Last year's birds settle again.
  1. Red's starling 47, finding ash1 too wide, takes ash4.
  2. Blue's starling 41, finding elm1 too wide, takes ash6 from Blue's woodpecker 31.
  3. Blue's woodpecker 31, put out of ash6, takes fir2.
  4. Red's wren 11 takes oak2.
Order of picks: Red, Green, Blue, Blue, Green, Red.

Raised (+nesting): Red 70 (+14), Blue 80 (+13), Green 75 (+4)
Plates left: Red 4, Blue 4, Green 4

  Hole  Made  Entrance    cm      Tenant                 Raises  Until
  oak1  1st   ########    8       Red's owl 59           4       the end
  oak2  5th   ##|         2       Red's wren 11          5       summer 6
  oak3  9th   ########|   8       -
  ash1  2nd   ##########  10      -
  ash2  8th   #########   9       -
  ash3  10th  ##########  10      -
  ash4  14th  ########++  8 > 10  Red's starling 47      5       the end
  ash5  15th  ###|        3       Blue's woodpecker 27   6       summer 6
  ash6  17th  ####++      4 > 6   Blue's starling 41     5       the end
  elm1  3rd   #########   9       -
  elm2  6th   ##########  10      -
  elm3  11th  #########   9       -
  elm4  12th  ######      6       -
  elm5  13th  ######      6       -
  elm6  16th  ####+       4 > 5   Green's woodpecker 35  4       the end
  fir1  4th   #######     7       -
  fir2  7th   #####+      5 > 6   Blue's woodpecker 31   2       the end
  -           waiting             Green's wren 3         0       summer 6

  Flock          Needs    If you draft it now
  owl 55         7-12 cm  raises 4 in oak3
  starling 49    4-8 cm   raises 5 in ash4, 2 evictions
  woodpecker 30  3-6 cm   raises in its new hole: oak 5, ash 6, elm 4, fir 3
  woodpecker 29  3-6 cm   raises in its new hole: oak 5, ash 6, elm 4, fir 3
  woodpecker 24  3-6 cm   raises in its new hole: oak 5, ash 6, elm 4, fir 3
  woodpecker 21  3-6 cm   raises in its new hole: oak 5, ash 6, elm 4, fir 3
  wren 8         2-4 cm   waits for a hole
  wren 7         2-4 cm   waits for a hole

Still to pick in spring 6: Red, Green, Blue, Blue, Green, Red.

Red, which bird? (a number, or help)

Red drafts woodpecker 21.
  It drills ash7, a new hole in the ash.
  1. Red's woodpecker 21 takes ash7.

Raised (+nesting): Red 70 (+20), Blue 80 (+13), Green 75 (+4)
Plates left: Red 4, Blue 4, Green 4

  Hole  Made  Entrance    cm      Tenant                 Raises  Until
  oak1  1st   ########    8       Red's owl 59           4       the end
  oak2  5th   ##|         2       Red's wren 11          5       summer 6
  oak3  9th   ########|   8       -
  ash1  2nd   ##########  10      -
  ash2  8th   #########   9       -
  ash3  10th  ##########  10      -
  ash4  14th  ########++  8 > 10  Red's starling 47      5       the end
  ash5  15th  ###|        3       Blue's woodpecker 27   6       summer 6
  ash6  17th  ####++      4 > 6   Blue's starling 41     5       the end
  ash7  18th  ###+        3 > 4   Red's woodpecker 21    6       the end
  elm1  3rd   #########   9       -
  elm2  6th   ##########  10      -
  elm3  11th  #########   9       -
  elm4  12th  ######      6       -
  elm5  13th  ######      6       -
  elm6  16th  ####+       4 > 5   Green's woodpecker 35  4       the end
  fir1  4th   #######     7       -
  fir2  7th   #####+      5 > 6   Blue's woodpecker 31   2       the end
  -           waiting             Green's wren 3         0       summer 6

  Flock          Needs    If you draft it now
  owl 55         7-12 cm  raises 4 in oak3
  starling 49    4-8 cm   raises 5 in ash4, 2 evictions
  woodpecker 30  3-6 cm   raises in its new hole: oak 5, ash 6, elm 4, fir 3
  woodpecker 29  3-6 cm   raises in its new hole: oak 5, ash 6, elm 4, fir 3
  woodpecker 24  3-6 cm   raises in its new hole: oak 5, ash 6, elm 4, fir 3
  wren 8         2-4 cm   waits for a hole
  wren 7         2-4 cm   waits for a hole

Still to pick in spring 6: Green, Blue, Blue, Green, Red.

Green, which bird? (a number, or help)

Green drafts wren 7.
  It finds no hole that it can win, and waits.

Raised (+nesting): Red 70 (+20), Blue 80 (+13), Green 75 (+4)
Plates left: Red 4, Blue 4, Green 4

  Hole  Made  Entrance    cm      Tenant                 Raises  Until
  oak1  1st   ########    8       Red's owl 59           4       the end
  oak2  5th   ##|         2       Red's wren 11          5       summer 6
  oak3  9th   ########|   8       -
  ash1  2nd   ##########  10      -
  ash2  8th   #########   9       -
  ash3  10th  ##########  10      -
  ash4  14th  ########++  8 > 10  Red's starling 47      5       the end
  ash5  15th  ###|        3       Blue's woodpecker 27   6       summer 6
  ash6  17th  ####++      4 > 6   Blue's starling 41     5       the end
  ash7  18th  ###+        3 > 4   Red's woodpecker 21    6       the end
  elm1  3rd   #########   9       -
  elm2  6th   ##########  10      -
  elm3  11th  #########   9       -
  elm4  12th  ######      6       -
  elm5  13th  ######      6       -
  elm6  16th  ####+       4 > 5   Green's woodpecker 35  4       the end
  fir1  4th   #######     7       -
  fir2  7th   #####+      5 > 6   Blue's woodpecker 31   2       the end
  -           waiting             Green's wren 7         0       the end
  -           waiting             Green's wren 3         0       summer 6

  Flock          Needs    If you draft it now
  owl 55         7-12 cm  raises 4 in oak3
  starling 49    4-8 cm   raises 5 in ash4, 2 evictions
  woodpecker 30  3-6 cm   raises in its new hole: oak 5, ash 6, elm 4, fir 3
  woodpecker 29  3-6 cm   raises in its new hole: oak 5, ash 6, elm 4, fir 3
  woodpecker 24  3-6 cm   raises in its new hole: oak 5, ash 6, elm 4, fir 3
  wren 8         2-4 cm   waits for a hole

Still to pick in spring 6: Blue, Blue, Green, Red.

Blue, which bird? (a number, or help)

Blue drafts woodpecker 29.
  It drills oak4, a new hole in the Old Oak.
  1. Blue's woodpecker 29 takes oak4.

Raised (+nesting): Red 70 (+20), Blue 80 (+18), Green 75 (+4)
Plates left: Red 4, Blue 4, Green 4

  Hole  Made  Entrance    cm      Tenant                 Raises  Until
  oak1  1st   ########    8       Red's owl 59           4       the end
  oak2  5th   ##|         2       Red's wren 11          5       summer 6
  oak3  9th   ########|   8       -
  oak4  19th  ###+        3 > 4   Blue's woodpecker 29   5       the end
  ash1  2nd   ##########  10      -
  ash2  8th   #########   9       -
  ash3  10th  ##########  10      -
  ash4  14th  ########++  8 > 10  Red's starling 47      5       the end
  ash5  15th  ###|        3       Blue's woodpecker 27   6       summer 6
  ash6  17th  ####++      4 > 6   Blue's starling 41     5       the end
  ash7  18th  ###+        3 > 4   Red's woodpecker 21    6       the end
  elm1  3rd   #########   9       -
  elm2  6th   ##########  10      -
  elm3  11th  #########   9       -
  elm4  12th  ######      6       -
  elm5  13th  ######      6       -
  elm6  16th  ####+       4 > 5   Green's woodpecker 35  4       the end
  fir1  4th   #######     7       -
  fir2  7th   #####+      5 > 6   Blue's woodpecker 31   2       the end
  -           waiting             Green's wren 7         0       the end
  -           waiting             Green's wren 3         0       summer 6

  Flock          Needs    If you draft it now
  owl 55         7-12 cm  raises 4 in oak3
  starling 49    4-8 cm   raises 5 in ash4, 2 evictions
  woodpecker 30  3-6 cm   raises in its new hole: oak 5, ash 6, elm 4, fir 3
  woodpecker 24  3-6 cm   raises in its new hole: oak 5, ash 6, elm 4, fir 3
  wren 8         2-4 cm   waits for a hole

Still to pick in spring 6: Blue, Green, Red.

Blue, which bird? (a number, or help)

Blue drafts woodpecker 24.
  It drills elm7, a new hole in the elm.
  1. Blue's woodpecker 24 takes elm7.

Raised (+nesting): Red 70 (+20), Blue 80 (+22), Green 75 (+4)
Plates left: Red 4, Blue 4, Green 4

  Hole  Made  Entrance    cm      Tenant                 Raises  Until
  oak1  1st   ########    8       Red's owl 59           4       the end
  oak2  5th   ##|         2       Red's wren 11          5       summer 6
  oak3  9th   ########|   8       -
  oak4  19th  ###+        3 > 4   Blue's woodpecker 29   5       the end
  ash1  2nd   ##########  10      -
  ash2  8th   #########   9       -
  ash3  10th  ##########  10      -
  ash4  14th  ########++  8 > 10  Red's starling 47      5       the end
  ash5  15th  ###|        3       Blue's woodpecker 27   6       summer 6
  ash6  17th  ####++      4 > 6   Blue's starling 41     5       the end
  ash7  18th  ###+        3 > 4   Red's woodpecker 21    6       the end
  elm1  3rd   #########   9       -
  elm2  6th   ##########  10      -
  elm3  11th  #########   9       -
  elm4  12th  ######      6       -
  elm5  13th  ######      6       -
  elm6  16th  ####+       4 > 5   Green's woodpecker 35  4       the end
  elm7  20th  ###+        3 > 4   Blue's woodpecker 24   4       the end
  fir1  4th   #######     7       -
  fir2  7th   #####+      5 > 6   Blue's woodpecker 31   2       the end
  -           waiting             Green's wren 7         0       the end
  -           waiting             Green's wren 3         0       summer 6

  Flock          Needs    If you draft it now
  owl 55         7-12 cm  raises 4 in oak3
  starling 49    4-8 cm   raises 5 in ash4, 2 evictions
  woodpecker 30  3-6 cm   raises in its new hole: oak 5, ash 6, elm 4, fir 3
  wren 8         2-4 cm   waits for a hole

Still to pick in spring 6: Green, Red.

Green, which bird? (a number, or help)

Green drafts wren 8.
  It finds no hole that it can win, and waits.

Raised (+nesting): Red 70 (+20), Blue 80 (+22), Green 75 (+4)
Plates left: Red 4, Blue 4, Green 4

  Hole  Made  Entrance    cm      Tenant                 Raises  Until
  oak1  1st   ########    8       Red's owl 59           4       the end
  oak2  5th   ##|         2       Red's wren 11          5       summer 6
  oak3  9th   ########|   8       -
  oak4  19th  ###+        3 > 4   Blue's woodpecker 29   5       the end
  ash1  2nd   ##########  10      -
  ash2  8th   #########   9       -
  ash3  10th  ##########  10      -
  ash4  14th  ########++  8 > 10  Red's starling 47      5       the end
  ash5  15th  ###|        3       Blue's woodpecker 27   6       summer 6
  ash6  17th  ####++      4 > 6   Blue's starling 41     5       the end
  ash7  18th  ###+        3 > 4   Red's woodpecker 21    6       the end
  elm1  3rd   #########   9       -
  elm2  6th   ##########  10      -
  elm3  11th  #########   9       -
  elm4  12th  ######      6       -
  elm5  13th  ######      6       -
  elm6  16th  ####+       4 > 5   Green's woodpecker 35  4       the end
  elm7  20th  ###+        3 > 4   Blue's woodpecker 24   4       the end
  fir1  4th   #######     7       -
  fir2  7th   #####+      5 > 6   Blue's woodpecker 31   2       the end
  -           waiting             Green's wren 8         0       the end
  -           waiting             Green's wren 7         0       the end
  -           waiting             Green's wren 3         0       summer 6

  Flock          Needs    If you draft it now
  owl 55         7-12 cm  raises 4 in oak3
  starling 49    4-8 cm   raises 5 in ash4, 2 evictions
  woodpecker 30  3-6 cm   raises in its new hole: oak 5, ash 6, elm 4, fir 3

Still to pick in spring 6: Red.

Red, which bird? (a number, or help)

Red drafts woodpecker 30.
  It drills elm8, a new hole in the elm.
  1. Red's woodpecker 30 takes elm8.

  Hole  Made  Entrance    cm      Tenant                 Raises  Until
  oak1  1st   ########    8       Red's owl 59           4       the end
  oak2  5th   ##|         2       Red's wren 11          5       summer 6
  oak3  9th   ########|   8       -
  oak4  19th  ###+        3 > 4   Blue's woodpecker 29   5       the end
  ash1  2nd   ##########  10      -
  ash2  8th   #########   9       -
  ash3  10th  ##########  10      -
  ash4  14th  ########++  8 > 10  Red's starling 47      5       the end
  ash5  15th  ###|        3       Blue's woodpecker 27   6       summer 6
  ash6  17th  ####++      4 > 6   Blue's starling 41     5       the end
  ash7  18th  ###+        3 > 4   Red's woodpecker 21    6       the end
  elm1  3rd   #########   9       -
  elm2  6th   ##########  10      -
  elm3  11th  #########   9       -
  elm4  12th  ######      6       -
  elm5  13th  ######      6       -
  elm6  16th  ####+       4 > 5   Green's woodpecker 35  4       the end
  elm7  20th  ###+        3 > 4   Blue's woodpecker 24   4       the end
  elm8  21st  ###+        3 > 4   Red's woodpecker 30    4       the end
  fir1  4th   #######     7       -
  fir2  7th   #####+      5 > 6   Blue's woodpecker 31   2       the end
  -           waiting             Green's wren 8         0       the end
  -           waiting             Green's wren 7         0       the end
  -           waiting             Green's wren 3         0       summer 6

Summer 6. The young leave their nests.
  Red raises 24 fledglings, for 94 in all.
  Blue raises 22 fledglings, for 102 in all.
  Green raises 4 fledglings, for 79 in all.
Autumn 6.

Plates left: Red 4, Blue 4, Green 4

  Hole  Made  Entrance    cm      Tenant                 Raises  Until
  oak1  1st   ########    8       Red's owl 59           4       the end
  oak2  5th   ##|         2       Red's wren 11          5       summer 6
  oak3  9th   ########|   8       -
  oak4  19th  ###+        3 > 4   Blue's woodpecker 29   5       the end
  ash1  2nd   ##########  10      -
  ash2  8th   #########   9       -
  ash3  10th  ##########  10      -
  ash4  14th  ########++  8 > 10  Red's starling 47      5       the end
  ash5  15th  ###|        3       Blue's woodpecker 27   6       summer 6
  ash6  17th  ####++      4 > 6   Blue's starling 41     5       the end
  ash7  18th  ###+        3 > 4   Red's woodpecker 21    6       the end
  elm1  3rd   #########   9       -
  elm2  6th   ##########  10      -
  elm3  11th  #########   9       -
  elm4  12th  ######      6       -
  elm5  13th  ######      6       -
  elm6  16th  ####+       4 > 5   Green's woodpecker 35  4       the end
  elm7  20th  ###+        3 > 4   Blue's woodpecker 24   4       the end
  elm8  21st  ###+        3 > 4   Red's woodpecker 30    4       the end
  fir1  4th   #######     7       -
  fir2  7th   #####+      5 > 6   Blue's woodpecker 31   2       the end
  -           waiting             Green's wren 8         0       the end
  -           waiting             Green's wren 7         0       the end
  -           waiting             Green's wren 3         0       summer 6

Blue may plate oak4, ash6, elm7 or fir2.

Blue, plate a hole? (a hole's name, or pass)
  Blue plates elm7.

Plates left: Red 4, Blue 3, Green 4

  Hole  Made  Entrance    cm      Tenant                 Raises  Until
  oak1  1st   ########    8       Red's owl 59           4       the end
  oak2  5th   ##|         2       Red's wren 11          5       summer 6
  oak3  9th   ########|   8       -
  oak4  19th  ###+        3 > 4   Blue's woodpecker 29   5       the end
  ash1  2nd   ##########  10      -
  ash2  8th   #########   9       -
  ash3  10th  ##########  10      -
  ash4  14th  ########++  8 > 10  Red's starling 47      5       the end
  ash5  15th  ###|        3       Blue's woodpecker 27   6       summer 6
  ash6  17th  ####++      4 > 6   Blue's starling 41     5       the end
  ash7  18th  ###+        3 > 4   Red's woodpecker 21    6       the end
  elm1  3rd   #########   9       -
  elm2  6th   ##########  10      -
  elm3  11th  #########   9       -
  elm4  12th  ######      6       -
  elm5  13th  ######      6       -
  elm6  16th  ####+       4 > 5   Green's woodpecker 35  4       the end
  elm7  20th  ###|        3       Blue's woodpecker 24   4       the end
  elm8  21st  ###+        3 > 4   Red's woodpecker 30    4       the end
  fir1  4th   #######     7       -
  fir2  7th   #####+      5 > 6   Blue's woodpecker 31   2       the end
  -           waiting             Green's wren 8         0       the end
  -           waiting             Green's wren 7         0       the end
  -           waiting             Green's wren 3         0       summer 6

Red may plate oak1, ash4, ash7 or elm8.

Red, plate a hole? (a hole's name, or pass)
  Red passes.

Plates left: Red 4, Blue 3, Green 4

  Hole  Made  Entrance    cm      Tenant                 Raises  Until
  oak1  1st   ########    8       Red's owl 59           4       the end
  oak2  5th   ##|         2       Red's wren 11          5       summer 6
  oak3  9th   ########|   8       -
  oak4  19th  ###+        3 > 4   Blue's woodpecker 29   5       the end
  ash1  2nd   ##########  10      -
  ash2  8th   #########   9       -
  ash3  10th  ##########  10      -
  ash4  14th  ########++  8 > 10  Red's starling 47      5       the end
  ash5  15th  ###|        3       Blue's woodpecker 27   6       summer 6
  ash6  17th  ####++      4 > 6   Blue's starling 41     5       the end
  ash7  18th  ###+        3 > 4   Red's woodpecker 21    6       the end
  elm1  3rd   #########   9       -
  elm2  6th   ##########  10      -
  elm3  11th  #########   9       -
  elm4  12th  ######      6       -
  elm5  13th  ######      6       -
  elm6  16th  ####+       4 > 5   Green's woodpecker 35  4       the end
  elm7  20th  ###|        3       Blue's woodpecker 24   4       the end
  elm8  21st  ###+        3 > 4   Red's woodpecker 30    4       the end
  fir1  4th   #######     7       -
  fir2  7th   #####+      5 > 6   Blue's woodpecker 31   2       the end
  -           waiting             Green's wren 8         0       the end
  -           waiting             Green's wren 7         0       the end
  -           waiting             Green's wren 3         0       summer 6

Green may plate elm6.

Green, plate a hole? (a hole's name, or pass)
  Green plates elm6.
Winter 6.
  Blue's woodpecker 31 has widened fir2 from 5 to 6 cm.
  Red's starling 47 has widened ash4 from 8 to 10 cm.
  A plate keeps ash5 at 3 cm.
  A plate keeps elm6 at 4 cm.
  Blue's starling 41 has widened ash6 from 4 to 6 cm.
  Red's woodpecker 21 has widened ash7 from 3 to 4 cm.
  Blue's woodpecker 29 has widened oak4 from 3 to 4 cm.
  A plate keeps elm7 at 3 cm.
  Red's woodpecker 30 has widened elm8 from 3 to 4 cm.
  Blue's woodpecker 27 leaves ash5 for good.
  Red's wren 11 leaves oak2 for good.
  Green's wren 3 leaves the stand for good.

=== Spring 7 of 7 ===
Last year's birds settle again.
  1. Red's starling 47, finding ash4 too wide, takes ash6 from Blue's starling 41.
  2. Blue's starling 41, put out of ash6, takes ash7 from Red's woodpecker 21.
  3. Red's woodpecker 21, put out of ash7, takes elm4.
  4. Green's wren 8 takes ash5.
  5. Green's wren 7 takes oak2.
Order of picks: Green, Red, Blue, Blue, Red, Green.

Raised (+nesting): Red 94 (+15), Blue 102 (+16), Green 79 (+15)
Plates left: Red 4, Blue 3, Green 3

  Hole  Made  Entrance    cm  Tenant                 Raises  Until
  oak1  1st   ########    8   Red's owl 59           4       the end
  oak2  5th   ##|         2   Green's wren 7         5       the end
  oak3  9th   ########|   8   -
  oak4  19th  ####        4   Blue's woodpecker 29   5       the end
  ash1  2nd   ##########  10  -
  ash2  8th   #########   9   -
  ash3  10th  ##########  10  -
  ash4  14th  ##########  10  -
  ash5  15th  ###|        3   Green's wren 8         6       the end
  ash6  17th  ######      6   Red's starling 47      5       the end
  ash7  18th  ####        4   Blue's starling 41     5       the end
  elm1  3rd   #########   9   -
  elm2  6th   ##########  10  -
  elm3  11th  #########   9   -
  elm4  12th  ######      6   Red's woodpecker 21    2       the end
  elm5  13th  ######      6   -
  elm6  16th  ####|       4   Green's woodpecker 35  4       the end
  elm7  20th  ###|        3   Blue's woodpecker 24   4       the end
  elm8  21st  ####        4   Red's woodpecker 30    4       the end
  fir1  4th   #######     7   -
  fir2  7th   ######      6   Blue's woodpecker 31   2       the end

  Flock          Needs    If you draft it now
  owl 58         7-12 cm  raises 4 in oak3
  starling 50    4-8 cm   raises 5 in ash6, 2 evictions
  starling 44    4-8 cm   raises 5 in ash7, 1 eviction
  woodpecker 33  3-6 cm   raises in its new hole: oak 5, ash 6, elm 4, fir 3
  woodpecker 20  3-6 cm   raises in its new hole: oak 5, ash 6, elm 4, fir 3
  wren 17        2-4 cm   raises 6 in ash5, 2 evictions
  wren 12        2-4 cm   raises 6 in ash5, 2 evictions
  wren 6         2-4 cm   waits for a hole

Still to pick in spring 7: Green, Red, Blue, Blue, Red, Green.

Green, which bird? (a number, or help)

Green drafts wren 6.
  It finds no hole that it can win, and waits.

Raised (+nesting): Red 94 (+15), Blue 102 (+16), Green 79 (+15)
Plates left: Red 4, Blue 3, Green 3

  Hole  Made  Entrance    cm  Tenant                 Raises  Until
  oak1  1st   ########    8   Red's owl 59           4       the end
  oak2  5th   ##|         2   Green's wren 7         5       the end
  oak3  9th   ########|   8   -
  oak4  19th  ####        4   Blue's woodpecker 29   5       the end
  ash1  2nd   ##########  10  -
  ash2  8th   #########   9   -
  ash3  10th  ##########  10  -
  ash4  14th  ##########  10  -
  ash5  15th  ###|        3   Green's wren 8         6       the end
  ash6  17th  ######      6   Red's starling 47      5       the end
  ash7  18th  ####        4   Blue's starling 41     5       the end
  elm1  3rd   #########   9   -
  elm2  6th   ##########  10  -
  elm3  11th  #########   9   -
  elm4  12th  ######      6   Red's woodpecker 21    2       the end
  elm5  13th  ######      6   -
  elm6  16th  ####|       4   Green's woodpecker 35  4       the end
  elm7  20th  ###|        3   Blue's woodpecker 24   4       the end
  elm8  21st  ####        4   Red's woodpecker 30    4       the end
  fir1  4th   #######     7   -
  fir2  7th   ######      6   Blue's woodpecker 31   2       the end
  -           waiting         Green's wren 6         0       the end

  Flock          Needs    If you draft it now
  owl 58         7-12 cm  raises 4 in oak3
  starling 50    4-8 cm   raises 5 in ash6, 2 evictions
  starling 44    4-8 cm   raises 5 in ash7, 1 eviction
  woodpecker 33  3-6 cm   raises in its new hole: oak 5, ash 6, elm 4, fir 3
  woodpecker 20  3-6 cm   raises in its new hole: oak 5, ash 6, elm 4, fir 3
  wren 17        2-4 cm   raises 6 in ash5, 2 evictions
  wren 12        2-4 cm   raises 6 in ash5, 2 evictions

Still to pick in spring 7: Red, Blue, Blue, Red, Green.

Red, which bird? (a number, or help)

Red drafts woodpecker 33.
  It drills ash8, a new hole in the ash.
  1. Red's woodpecker 33 takes ash8.

Raised (+nesting): Red 94 (+21), Blue 102 (+16), Green 79 (+15)
Plates left: Red 4, Blue 3, Green 3

  Hole  Made  Entrance    cm  Tenant                 Raises  Until
  oak1  1st   ########    8   Red's owl 59           4       the end
  oak2  5th   ##|         2   Green's wren 7         5       the end
  oak3  9th   ########|   8   -
  oak4  19th  ####        4   Blue's woodpecker 29   5       the end
  ash1  2nd   ##########  10  -
  ash2  8th   #########   9   -
  ash3  10th  ##########  10  -
  ash4  14th  ##########  10  -
  ash5  15th  ###|        3   Green's wren 8         6       the end
  ash6  17th  ######      6   Red's starling 47      5       the end
  ash7  18th  ####        4   Blue's starling 41     5       the end
  ash8  22nd  ###         3   Red's woodpecker 33    6       the end
  elm1  3rd   #########   9   -
  elm2  6th   ##########  10  -
  elm3  11th  #########   9   -
  elm4  12th  ######      6   Red's woodpecker 21    2       the end
  elm5  13th  ######      6   -
  elm6  16th  ####|       4   Green's woodpecker 35  4       the end
  elm7  20th  ###|        3   Blue's woodpecker 24   4       the end
  elm8  21st  ####        4   Red's woodpecker 30    4       the end
  fir1  4th   #######     7   -
  fir2  7th   ######      6   Blue's woodpecker 31   2       the end
  -           waiting         Green's wren 6         0       the end

  Flock          Needs    If you draft it now
  owl 58         7-12 cm  raises 4 in oak3
  starling 50    4-8 cm   raises 5 in ash6, 2 evictions
  starling 44    4-8 cm   raises 5 in ash7, 1 eviction
  woodpecker 20  3-6 cm   raises in its new hole: oak 5, ash 6, elm 4, fir 3
  wren 17        2-4 cm   raises 6 in ash5, 2 evictions
  wren 12        2-4 cm   raises 6 in ash5, 2 evictions

Still to pick in spring 7: Blue, Blue, Red, Green.

Blue, which bird? (a number, or help)

Blue drafts wren 17.
  1. Blue's wren 17 takes ash5 from Green's wren 8.
  2. Green's wren 8, put out of ash5, takes oak2 from Green's wren 7.
  3. Green's wren 7, put out of oak2, has nowhere to go.

Raised (+nesting): Red 94 (+21), Blue 102 (+22), Green 79 (+9)
Plates left: Red 4, Blue 3, Green 3

  Hole  Made  Entrance    cm  Tenant                 Raises  Until
  oak1  1st   ########    8   Red's owl 59           4       the end
  oak2  5th   ##|         2   Green's wren 8         5       the end
  oak3  9th   ########|   8   -
  oak4  19th  ####        4   Blue's woodpecker 29   5       the end
  ash1  2nd   ##########  10  -
  ash2  8th   #########   9   -
  ash3  10th  ##########  10  -
  ash4  14th  ##########  10  -
  ash5  15th  ###|        3   Blue's wren 17         6       the end
  ash6  17th  ######      6   Red's starling 47      5       the end
  ash7  18th  ####        4   Blue's starling 41     5       the end
  ash8  22nd  ###         3   Red's woodpecker 33    6       the end
  elm1  3rd   #########   9   -
  elm2  6th   ##########  10  -
  elm3  11th  #########   9   -
  elm4  12th  ######      6   Red's woodpecker 21    2       the end
  elm5  13th  ######      6   -
  elm6  16th  ####|       4   Green's woodpecker 35  4       the end
  elm7  20th  ###|        3   Blue's woodpecker 24   4       the end
  elm8  21st  ####        4   Red's woodpecker 30    4       the end
  fir1  4th   #######     7   -
  fir2  7th   ######      6   Blue's woodpecker 31   2       the end
  -           waiting         Green's wren 7         0       the end
  -           waiting         Green's wren 6         0       the end

  Flock          Needs    If you draft it now
  owl 58         7-12 cm  raises 4 in oak3
  starling 50    4-8 cm   raises 5 in ash6, 2 evictions
  starling 44    4-8 cm   raises 5 in ash7, 1 eviction
  woodpecker 20  3-6 cm   raises in its new hole: oak 5, ash 6, elm 4, fir 3
  wren 12        2-4 cm   raises 5 in oak2, 1 eviction

Still to pick in spring 7: Blue, Red, Green.

Blue, which bird? (a number, or help)

Blue drafts wren 12.
  1. Blue's wren 12 takes oak2 from Green's wren 8.
  2. Green's wren 8, put out of oak2, has nowhere to go.

Raised (+nesting): Red 94 (+21), Blue 102 (+27), Green 79 (+4)
Plates left: Red 4, Blue 3, Green 3

  Hole  Made  Entrance    cm  Tenant                 Raises  Until
  oak1  1st   ########    8   Red's owl 59           4       the end
  oak2  5th   ##|         2   Blue's wren 12         5       the end
  oak3  9th   ########|   8   -
  oak4  19th  ####        4   Blue's woodpecker 29   5       the end
  ash1  2nd   ##########  10  -
  ash2  8th   #########   9   -
  ash3  10th  ##########  10  -
  ash4  14th  ##########  10  -
  ash5  15th  ###|        3   Blue's wren 17         6       the end
  ash6  17th  ######      6   Red's starling 47      5       the end
  ash7  18th  ####        4   Blue's starling 41     5       the end
  ash8  22nd  ###         3   Red's woodpecker 33    6       the end
  elm1  3rd   #########   9   -
  elm2  6th   ##########  10  -
  elm3  11th  #########   9   -
  elm4  12th  ######      6   Red's woodpecker 21    2       the end
  elm5  13th  ######      6   -
  elm6  16th  ####|       4   Green's woodpecker 35  4       the end
  elm7  20th  ###|        3   Blue's woodpecker 24   4       the end
  elm8  21st  ####        4   Red's woodpecker 30    4       the end
  fir1  4th   #######     7   -
  fir2  7th   ######      6   Blue's woodpecker 31   2       the end
  -           waiting         Green's wren 8         0       the end
  -           waiting         Green's wren 7         0       the end
  -           waiting         Green's wren 6         0       the end

  Flock          Needs    If you draft it now
  owl 58         7-12 cm  raises 4 in oak3
  starling 50    4-8 cm   raises 5 in ash6, 2 evictions
  starling 44    4-8 cm   raises 5 in ash7, 1 eviction
  woodpecker 20  3-6 cm   raises in its new hole: oak 5, ash 6, elm 4, fir 3

Still to pick in spring 7: Red, Green.

Red, which bird? (a number, or help)

Red drafts woodpecker 20.
  It drills ash9, a new hole in the ash.
  1. Red's woodpecker 20 takes ash9.

Raised (+nesting): Red 94 (+27), Blue 102 (+27), Green 79 (+4)
Plates left: Red 4, Blue 3, Green 3

  Hole  Made  Entrance    cm  Tenant                 Raises  Until
  oak1  1st   ########    8   Red's owl 59           4       the end
  oak2  5th   ##|         2   Blue's wren 12         5       the end
  oak3  9th   ########|   8   -
  oak4  19th  ####        4   Blue's woodpecker 29   5       the end
  ash1  2nd   ##########  10  -
  ash2  8th   #########   9   -
  ash3  10th  ##########  10  -
  ash4  14th  ##########  10  -
  ash5  15th  ###|        3   Blue's wren 17         6       the end
  ash6  17th  ######      6   Red's starling 47      5       the end
  ash7  18th  ####        4   Blue's starling 41     5       the end
  ash8  22nd  ###         3   Red's woodpecker 33    6       the end
  ash9  23rd  ###         3   Red's woodpecker 20    6       the end
  elm1  3rd   #########   9   -
  elm2  6th   ##########  10  -
  elm3  11th  #########   9   -
  elm4  12th  ######      6   Red's woodpecker 21    2       the end
  elm5  13th  ######      6   -
  elm6  16th  ####|       4   Green's woodpecker 35  4       the end
  elm7  20th  ###|        3   Blue's woodpecker 24   4       the end
  elm8  21st  ####        4   Red's woodpecker 30    4       the end
  fir1  4th   #######     7   -
  fir2  7th   ######      6   Blue's woodpecker 31   2       the end
  -           waiting         Green's wren 8         0       the end
  -           waiting         Green's wren 7         0       the end
  -           waiting         Green's wren 6         0       the end

  Flock        Needs    If you draft it now
  owl 58       7-12 cm  raises 4 in oak3
  starling 50  4-8 cm   raises 5 in ash6, 2 evictions
  starling 44  4-8 cm   raises 5 in ash7, 1 eviction

Still to pick in spring 7: Green.

Green, which bird? (a number, or help)

Green drafts starling 44.
  1. Green's starling 44 takes ash7 from Blue's starling 41.
  2. Blue's starling 41, put out of ash7, takes oak3.

  Hole  Made  Entrance    cm  Tenant                 Raises  Until
  oak1  1st   ########    8   Red's owl 59           4       the end
  oak2  5th   ##|         2   Blue's wren 12         5       the end
  oak3  9th   ########|   8   Blue's starling 41     4       the end
  oak4  19th  ####        4   Blue's woodpecker 29   5       the end
  ash1  2nd   ##########  10  -
  ash2  8th   #########   9   -
  ash3  10th  ##########  10  -
  ash4  14th  ##########  10  -
  ash5  15th  ###|        3   Blue's wren 17         6       the end
  ash6  17th  ######      6   Red's starling 47      5       the end
  ash7  18th  ####        4   Green's starling 44    5       the end
  ash8  22nd  ###         3   Red's woodpecker 33    6       the end
  ash9  23rd  ###         3   Red's woodpecker 20    6       the end
  elm1  3rd   #########   9   -
  elm2  6th   ##########  10  -
  elm3  11th  #########   9   -
  elm4  12th  ######      6   Red's woodpecker 21    2       the end
  elm5  13th  ######      6   -
  elm6  16th  ####|       4   Green's woodpecker 35  4       the end
  elm7  20th  ###|        3   Blue's woodpecker 24   4       the end
  elm8  21st  ####        4   Red's woodpecker 30    4       the end
  fir1  4th   #######     7   -
  fir2  7th   ######      6   Blue's woodpecker 31   2       the end
  -           waiting         Green's wren 8         0       the end
  -           waiting         Green's wren 7         0       the end
  -           waiting         Green's wren 6         0       the end

Summer 7. The young leave their nests.
  Red raises 27 fledglings, for 121 in all.
  Blue raises 26 fledglings, for 128 in all.
  Green raises 9 fledglings, for 88 in all.

Fledglings raised: Red 121, Blue 128, Green 88.
Blue wins!

Tenants of the Old Oak (seed 985)

Draft 2 birds a spring, for 3 springs. Whoever raises the most fledglings wins.

  Bird        Strength  Entrance  Widens  Stays      oak  ash  elm  fir
  wren        1-18      2-4 cm    -       2 springs  5    6    7    4
  woodpecker  19-36     3-6 cm    +1 cm   3 springs  2    2    2    2
    own hole                                         5    6    4    3
  starling    37-51     4-8 cm    +2 cm   3 springs  4    5    3    2
  owl         52-60     7-12 cm   -       4 springs  4    1    2    3

- A bird's number is its strength. Under each tree is how many fledglings
  it raises there each summer.
- A bird takes the hole that fits it where it raises the most, and of two
  that are as good, the one that was made first. If a weaker bird is there,
  even one of yours, that bird is put out and goes to its own next choice.
- A bird with no hole waits, and moves in as soon as it can win one.
- A woodpecker drills a 3 cm hole as it arrives, in a tree that you choose.
  It raises more there than elsewhere, for as long as it can keep it.
- Each year, tenants widen their holes, and holes never shrink. Then birds
  whose time is up leave, and the rest settle again.
- Whoever trails picks first and last.
- Each autumn, from the leader down, you may spend one of your plates on a
  hole where your bird nests. That hole, marked |, never widens again.

Type one of these:
  41          draft bird 41
  23 fir      draft woodpecker 23, and drill in the fir (or oak, ash or elm)
  try 41      see the chain that a pick would set off, without making it
  ash2        in autumn, fit a plate to ash2
  pass        in autumn, keep your plates
  try ash2    in autumn, see what winter would bring (or try pass)
  hint        ask what a computer player would pick
  look        show the holes and the flock again
  rules       show the rules
  help        show this list
  quit        leave the game

You play Red.
The computer plays Blue.
The computer plays Green.

=== Spring 1 of 3 ===
Order of picks: Green, Blue, Red, Red, Blue, Green.

Green drafts starling 42.
  1. Green's starling 42 takes ash1.

Blue drafts wren 9.
  1. Blue's wren 9 takes elm1.

Raised (+nesting): Red 0 (+0), Blue 0 (+7), Green 0 (+5)
Plates left: Red 2, Blue 2, Green 2

  Hole  Made  Entrance  cm     Tenant               Raises  Until
  oak1  1st   ########  8      -
  oak2  3rd   #####     5      -
  oak3  7th   ###       3      -
  ash1  4th   ####++    4 > 6  Green's starling 42  5       the end
  ash2  8th   #######   7      -
  elm1  2nd   ###       3      Blue's wren 9        7       summer 2
  fir1  5th   ##        2      -
  fir2  6th   ######    6      -

  Flock          Needs    If you draft it now
  owl 56         7-12 cm  raises 4 in oak1
  owl 53         7-12 cm  raises 4 in oak1
  woodpecker 35  3-6 cm   raises in its new hole: oak 5, ash 6, elm 4, fir 3
  wren 8         2-4 cm   raises 5 in oak3
  wren 3         2-4 cm   raises 5 in oak3
  wren 2         2-4 cm   raises 5 in oak3

Still to pick in spring 1: Red, Red, Blue, Green.

Red, which bird? (a number, or help)

Red drafts owl 56.
  1. Red's owl 56 takes oak1.

Raised (+nesting): Red 0 (+4), Blue 0 (+7), Green 0 (+5)
Plates left: Red 2, Blue 2, Green 2

  Hole  Made  Entrance  cm     Tenant               Raises  Until
  oak1  1st   ########  8      Red's owl 56         4       the end
  oak2  3rd   #####     5      -
  oak3  7th   ###       3      -
  ash1  4th   ####++    4 > 6  Green's starling 42  5       the end
  ash2  8th   #######   7      -
  elm1  2nd   ###       3      Blue's wren 9        7       summer 2
  fir1  5th   ##        2      -
  fir2  6th   ######    6      -

  Flock          Needs    If you draft it now
  owl 53         7-12 cm  raises 1 in ash2
  woodpecker 35  3-6 cm   raises in its new hole: oak 5, ash 6, elm 4, fir 3
  wren 8         2-4 cm   raises 5 in oak3
  wren 3         2-4 cm   raises 5 in oak3
  wren 2         2-4 cm   raises 5 in oak3

Still to pick in spring 1: Red, Blue, Green.

Red, which bird? (a number, or help)

Red drafts woodpecker 35.
  It drills oak4, a new hole in the Old Oak.
  1. Red's woodpecker 35 takes oak4.

Blue drafts wren 8.
  1. Blue's wren 8 takes oak3.

Green drafts wren 3.
  1. Green's wren 3 takes fir1.

  Hole  Made  Entrance  cm     Tenant               Raises  Until
  oak1  1st   ########  8      Red's owl 56         4       the end
  oak2  3rd   #####     5      -
  oak3  7th   ###       3      Blue's wren 8        5       summer 2
  oak4  9th   ###+      3 > 4  Red's woodpecker 35  5       the end
  ash1  4th   ####++    4 > 6  Green's starling 42  5       the end
  ash2  8th   #######   7      -
  elm1  2nd   ###       3      Blue's wren 9        7       summer 2
  fir1  5th   ##        2      Green's wren 3       4       summer 2
  fir2  6th   ######    6      -

Summer 1. The young leave their nests.
  Red raises 9 fledglings, for 9 in all.
  Blue raises 12 fledglings, for 12 in all.
  Green raises 9 fledglings, for 9 in all.
Autumn 1.
  Blue passes.

Plates left: Red 2, Blue 2, Green 2

  Hole  Made  Entrance  cm     Tenant               Raises  Until
  oak1  1st   ########  8      Red's owl 56         4       the end
  oak2  3rd   #####     5      -
  oak3  7th   ###       3      Blue's wren 8        5       summer 2
  oak4  9th   ###+      3 > 4  Red's woodpecker 35  5       the end
  ash1  4th   ####++    4 > 6  Green's starling 42  5       the end
  ash2  8th   #######   7      -
  elm1  2nd   ###       3      Blue's wren 9        7       summer 2
  fir1  5th   ##        2      Green's wren 3       4       summer 2
  fir2  6th   ######    6      -

Red may plate oak1 or oak4.

Red, plate a hole? (a hole's name, or pass)
  Red plates oak4.
  Green plates ash1.
Winter 1.
  A plate keeps ash1 at 4 cm.
  A plate keeps oak4 at 3 cm.

=== Spring 2 of 3 ===
Order of picks: Red, Green, Blue, Blue, Green, Red.

Raised (+nesting): Red 9 (+9), Blue 12 (+12), Green 9 (+9)
Plates left: Red 1, Blue 2, Green 1

  Hole  Made  Entrance  cm  Tenant               Raises  Until
  oak1  1st   ########  8   Red's owl 56         4       the end
  oak2  3rd   #####     5   -
  oak3  7th   ###       3   Blue's wren 8        5       summer 2
  oak4  9th   ###|      3   Red's woodpecker 35  5       the end
  ash1  4th   ####|     4   Green's starling 42  5       the end
  ash2  8th   #######   7   -
  elm1  2nd   ###       3   Blue's wren 9        7       summer 2
  fir1  5th   ##        2   Green's wren 3       4       summer 2
  fir2  6th   ######    6   -

  Flock          Needs    If you draft it now
  owl 58         7-12 cm  raises 4 in oak1, 1 eviction
  owl 57         7-12 cm  raises 4 in oak1, 1 eviction
  starling 50    4-8 cm   raises 5 in ash1, 1 eviction
  starling 40    4-8 cm   raises 5 in ash2
  woodpecker 33  3-6 cm   raises in its new hole: oak 5, ash 6, elm 4, fir 3
  woodpecker 31  3-6 cm   raises in its new hole: oak 5, ash 6, elm 4, fir 3
  woodpecker 21  3-6 cm   raises in its new hole: oak 5, ash 6, elm 4, fir 3
  woodpecker 19  3-6 cm   raises in its new hole: oak 5, ash 6, elm 4, fir 3

Still to pick in spring 2: Red, Green, Blue, Blue, Green, Red.

Red, which bird? (a number, or help)

Red drafts starling 50.
  1. Red's starling 50 takes ash1 from Green's starling 42.
  2. Green's starling 42, put out of ash1, takes ash2.

Green drafts woodpecker 21.
  It drills ash3, a new hole in the ash.
  1. Green's woodpecker 21 takes ash3.

Blue drafts owl 58.
  1. Blue's owl 58 takes oak1 from Red's owl 56.
  2. Red's owl 56, put out of oak1, takes ash2 from Green's starling 42.
  3. Green's starling 42, put out of ash2, takes oak2.

Blue drafts woodpecker 31.
  It drills ash4, a new hole in the ash.
  1. Blue's woodpecker 31 takes ash4.

Green drafts woodpecker 19.
  It drills ash5, a new hole in the ash.
  1. Green's woodpecker 19 takes ash5.

Raised (+nesting): Red 9 (+11), Blue 12 (+22), Green 9 (+20)
Plates left: Red 1, Blue 2, Green 1

  Hole  Made  Entrance  cm     Tenant                 Raises  Until
  oak1  1st   ########  8      Blue's owl 58          4       the end
  oak2  3rd   #####++   5 > 7  Green's starling 42    4       the end
  oak3  7th   ###       3      Blue's wren 8          5       summer 2
  oak4  9th   ###|      3      Red's woodpecker 35    5       the end
  ash1  4th   ####|     4      Red's starling 50      5       the end
  ash2  8th   #######   7      Red's owl 56           1       the end
  ash3  10th  ###+      3 > 4  Green's woodpecker 21  6       the end
  ash4  11th  ###+      3 > 4  Blue's woodpecker 31   6       the end
  ash5  12th  ###+      3 > 4  Green's woodpecker 19  6       the end
  elm1  2nd   ###       3      Blue's wren 9          7       summer 2
  fir1  5th   ##        2      Green's wren 3         4       summer 2
  fir2  6th   ######    6      -

  Flock          Needs    If you draft it now
  owl 57         7-12 cm  raises 1 in ash2, 1 eviction
  starling 40    4-8 cm   raises 2 in fir2
  woodpecker 33  3-6 cm   raises in its new hole: oak 5, ash 6, elm 4, fir 3

Still to pick in spring 2: Red.

Red, which bird? (a number, or help)

Red drafts woodpecker 33.
  It drills ash6, a new hole in the ash.
  1. Red's woodpecker 33 takes ash6.

  Hole  Made  Entrance  cm     Tenant                 Raises  Until
  oak1  1st   ########  8      Blue's owl 58          4       the end
  oak2  3rd   #####++   5 > 7  Green's starling 42    4       the end
  oak3  7th   ###       3      Blue's wren 8          5       summer 2
  oak4  9th   ###|      3      Red's woodpecker 35    5       the end
  ash1  4th   ####|     4      Red's starling 50      5       the end
  ash2  8th   #######   7      Red's owl 56           1       the end
  ash3  10th  ###+      3 > 4  Green's woodpecker 21  6       the end
  ash4  11th  ###+      3 > 4  Blue's woodpecker 31   6       the end
  ash5  12th  ###+      3 > 4  Green's woodpecker 19  6       the end
  ash6  13th  ###+      3 > 4  Red's woodpecker 33    6       the end
  elm1  2nd   ###       3      Blue's wren 9          7       summer 2
  fir1  5th   ##        2      Green's wren 3         4       summer 2
  fir2  6th   ######    6      -

Summer 2. The young leave their nests.
  Red raises 17 fledglings, for 26 in all.
  Blue raises 22 fledglings, for 34 in all.
  Green raises 20 fledglings, for 29 in all.
Autumn 2.
  Blue plates ash4.
  Green plates ash3.

Plates left: Red 1, Blue 1, Green 0

  Hole  Made  Entrance  cm     Tenant                 Raises  Until
  oak1  1st   ########  8      Blue's owl 58          4       the end
  oak2  3rd   #####++   5 > 7  Green's starling 42    4       the end
  oak3  7th   ###       3      Blue's wren 8          5       summer 2
  oak4  9th   ###|      3      Red's woodpecker 35    5       the end
  ash1  4th   ####|     4      Red's starling 50      5       the end
  ash2  8th   #######   7      Red's owl 56           1       the end
  ash3  10th  ###|      3      Green's woodpecker 21  6       the end
  ash4  11th  ###|      3      Blue's woodpecker 31   6       the end
  ash5  12th  ###+      3 > 4  Green's woodpecker 19  6       the end
  ash6  13th  ###+      3 > 4  Red's woodpecker 33    6       the end
  elm1  2nd   ###       3      Blue's wren 9          7       summer 2
  fir1  5th   ##        2      Green's wren 3         4       summer 2
  fir2  6th   ######    6      -

Red may plate ash2 or ash6.

Red, plate a hole? (a hole's name, or pass)
  Red plates ash6.
Winter 2.
  Green's starling 42 has widened oak2 from 5 to 7 cm.
  A plate keeps ash1 at 4 cm.
  A plate keeps oak4 at 3 cm.
  A plate keeps ash3 at 3 cm.
  A plate keeps ash4 at 3 cm.
  Green's woodpecker 19 has widened ash5 from 3 to 4 cm.
  A plate keeps ash6 at 3 cm.
  Blue's wren 9 leaves elm1 for good.
  Blue's wren 8 leaves oak3 for good.
  Green's wren 3 leaves fir1 for good.

=== Spring 3 of 3 ===
Last year's birds settle again.
  1. Red's owl 56 leaves ash2 and takes oak2 from Green's starling 42.
  2. Green's starling 42, put out of oak2, takes ash2.
Order of picks: Red, Green, Blue, Blue, Green, Red.

Raised (+nesting): Red 26 (+20), Blue 34 (+10), Green 29 (+17)
Plates left: Red 0, Blue 1, Green 0

  Hole  Made  Entrance  cm  Tenant                 Raises  Until
  oak1  1st   ########  8   Blue's owl 58          4       the end
  oak2  3rd   #######   7   Red's owl 56           4       the end
  oak3  7th   ###       3   -
  oak4  9th   ###|      3   Red's woodpecker 35    5       the end
  ash1  4th   ####|     4   Red's starling 50      5       the end
  ash2  8th   #######   7   Green's starling 42    5       the end
  ash3  10th  ###|      3   Green's woodpecker 21  6       the end
  ash4  11th  ###|      3   Blue's woodpecker 31   6       the end
  ash5  12th  ####      4   Green's woodpecker 19  6       the end
  ash6  13th  ###|      3   Red's woodpecker 33    6       the end
  elm1  2nd   ###       3   -
  fir1  5th   ##        2   -
  fir2  6th   ######    6   -

  Flock          Needs    If you draft it now
  owl 55         7-12 cm  raises 1 in ash2, 2 evictions
  owl 52         7-12 cm  raises 1 in ash2, 2 evictions
  starling 43    4-8 cm   raises 5 in ash2, 2 evictions
  starling 39    4-8 cm   raises 5 in ash5, 1 eviction
  woodpecker 30  3-6 cm   raises in its new hole: oak 5, ash 6, elm 4, fir 3
  woodpecker 20  3-6 cm   raises in its new hole: oak 5, ash 6, elm 4, fir 3
  wren 16        2-4 cm   raises 7 in elm1
  wren 5         2-4 cm   raises 7 in elm1

Still to pick in spring 3: Red, Green, Blue, Blue, Green, Red.

Red, which bird? (a number, or help)

Red drafts woodpecker 20.
  It drills ash7, a new hole in the ash.
  1. Red's woodpecker 20 takes ash7.

Green drafts woodpecker 30.
  It drills ash8, a new hole in the ash.
  1. Green's woodpecker 30 takes ash8.

Blue drafts starling 43.
  1. Blue's starling 43 takes ash2 from Green's starling 42.
  2. Green's starling 42, put out of ash2, takes ash5 from Green's woodpecker 19.
  3. Green's woodpecker 19, put out of ash5, takes elm1.

Blue drafts wren 16.
  1. Blue's wren 16 takes oak3.

Green drafts wren 5.
  1. Green's wren 5 takes fir1.

Raised (+nesting): Red 26 (+26), Blue 34 (+20), Green 29 (+23)
Plates left: Red 0, Blue 1, Green 0

  Hole  Made  Entrance  cm  Tenant                 Raises  Until
  oak1  1st   ########  8   Blue's owl 58          4       the end
  oak2  3rd   #######   7   Red's owl 56           4       the end
  oak3  7th   ###       3   Blue's wren 16         5       the end
  oak4  9th   ###|      3   Red's woodpecker 35    5       the end
  ash1  4th   ####|     4   Red's starling 50      5       the end
  ash2  8th   #######   7   Blue's starling 43     5       the end
  ash3  10th  ###|      3   Green's woodpecker 21  6       the end
  ash4  11th  ###|      3   Blue's woodpecker 31   6       the end
  ash5  12th  ####      4   Green's starling 42    5       the end
  ash6  13th  ###|      3   Red's woodpecker 33    6       the end
  ash7  14th  ###       3   Red's woodpecker 20    6       the end
  ash8  15th  ###       3   Green's woodpecker 30  6       the end
  elm1  2nd   ###       3   Green's woodpecker 19  2       the end
  fir1  5th   ##        2   Green's wren 5         4       the end
  fir2  6th   ######    6   -

  Flock        Needs    If you draft it now
  owl 55       7-12 cm  raises 1 in ash2, 2 evictions
  owl 52       7-12 cm  raises 1 in ash2, 2 evictions
  starling 39  4-8 cm   raises 2 in fir2

Still to pick in spring 3: Red.

Red, which bird? (a number, or help)
A computer would type "39".

Red, which bird? (a number, or help)

Red drafts starling 39.
  1. Red's starling 39 takes fir2.

  Hole  Made  Entrance  cm  Tenant                 Raises  Until
  oak1  1st   ########  8   Blue's owl 58          4       the end
  oak2  3rd   #######   7   Red's owl 56           4       the end
  oak3  7th   ###       3   Blue's wren 16         5       the end
  oak4  9th   ###|      3   Red's woodpecker 35    5       the end
  ash1  4th   ####|     4   Red's starling 50      5       the end
  ash2  8th   #######   7   Blue's starling 43     5       the end
  ash3  10th  ###|      3   Green's woodpecker 21  6       the end
  ash4  11th  ###|      3   Blue's woodpecker 31   6       the end
  ash5  12th  ####      4   Green's starling 42    5       the end
  ash6  13th  ###|      3   Red's woodpecker 33    6       the end
  ash7  14th  ###       3   Red's woodpecker 20    6       the end
  ash8  15th  ###       3   Green's woodpecker 30  6       the end
  elm1  2nd   ###       3   Green's woodpecker 19  2       the end
  fir1  5th   ##        2   Green's wren 5         4       the end
  fir2  6th   ######    6   Red's starling 39      2       the end

Summer 3. The young leave their nests.
  Red raises 28 fledglings, for 54 in all.
  Blue raises 20 fledglings, for 54 in all.
  Green raises 23 fledglings, for 52 in all.

Fledglings raised: Red 54, Blue 54, Green 52.
Red and Blue share the win!

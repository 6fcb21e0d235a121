Tenants of the Old Oak (seed 5)

Draft 2 birds a spring, for 6 springs. Whoever raises the most fledglings wins.

  Bird        Strength  Entrance  Widens  Stays      oak  ash  elm  fir
  wren        1-18      2-4 cm    -       2 springs  5    6    7    4
  woodpecker  19-36     3-6 cm    +1 cm   3 springs  2    2    2    2
    own hole                                         5    6    4    3
  starling    37-51     4-8 cm    +2 cm   3 springs  4    5    3    2
  owl         52-60     7-12 cm   -       4 springs  4    1    2    3

- A bird's number is its strength. Under each tree is how many fledglings
  it raises there each summer.
- A bird takes the hole that fits it where it raises the most, and of two
  that are as good, the one that was made first. If a weaker bird is there,
  even one of yours, that bird is put out and goes to its own next choice.
- A bird with no hole waits, and moves in as soon as it can win one.
- A woodpecker drills a 3 cm hole as it arrives, in a tree that you choose.
  It raises more there than elsewhere, for as long as it can keep it.
- Each year, tenants widen their holes, and holes never shrink. Then birds
  whose time is up leave, and the rest settle again.
- Whoever trails picks first and last.
- Each autumn, from the leader down, you may spend one of your plates on a
  hole where your bird nests. That hole, marked |, never widens again.

Type one of these:
  41          draft bird 41
  23 fir      draft woodpecker 23, and drill in the fir (or oak, ash or elm)
  try 41      see the chain that a pick would set off, without making it
  ash2        in autumn, fit a plate to ash2
  pass        in autumn, keep your plates
  try ash2    in autumn, see what winter would bring (or try pass)
  hint        ask what a computer player would pick
  look        show the holes and the flock again
  rules       show the rules
  help        show this list
  quit        leave the game

You play Red.
You play Blue.
You play Green.

=== Spring 1 of 6 ===
Order of picks: Green, Red, Blue, Blue, Red, Green.

Raised (+nesting): Red 0 (+0), Blue 0 (+0), Green 0 (+0)
Plates left: Red 5, Blue 5, Green 5

  Hole  Made  Entrance  cm  Tenant  Raises  Until
  oak1  1st   ########  8   -
  oak2  5th   ##        2   -
  ash1  2nd   ###       3   -
  ash2  8th   #######   7   -
  elm1  3rd   #####     5   -
  elm2  6th   ######    6   -
  fir1  4th   ####      4   -
  fir2  7th   ###       3   -

  Flock          Needs    If you draft it now
  owl 60         7-12 cm  raises 4 in oak1
  owl 53         7-12 cm  raises 4 in oak1
  starling 51    4-8 cm   raises 5 in ash2
  starling 46    4-8 cm   raises 5 in ash2
  starling 43    4-8 cm   raises 5 in ash2
  woodpecker 36  3-6 cm   raises in its new hole: oak 5, ash 6, elm 4, fir 3
  woodpecker 23  3-6 cm   raises in its new hole: oak 5, ash 6, elm 4, fir 3
  wren 16        2-4 cm   raises 6 in ash1

Still to pick in spring 1: Green, Red, Blue, Blue, Red, Green.

Green, which bird? (a number, or help)

Green drafts owl 60.
  1. Green's owl 60 takes oak1.

Raised (+nesting): Red 0 (+0), Blue 0 (+0), Green 0 (+4)
Plates left: Red 5, Blue 5, Green 5

  Hole  Made  Entrance  cm  Tenant          Raises  Until
  oak1  1st   ########  8   Green's owl 60  4       summer 4
  oak2  5th   ##        2   -
  ash1  2nd   ###       3   -
  ash2  8th   #######   7   -
  elm1  3rd   #####     5   -
  elm2  6th   ######    6   -
  fir1  4th   ####      4   -
  fir2  7th   ###       3   -

  Flock          Needs    If you draft it now
  owl 53         7-12 cm  raises 1 in ash2
  starling 51    4-8 cm   raises 5 in ash2
  starling 46    4-8 cm   raises 5 in ash2
  starling 43    4-8 cm   raises 5 in ash2
  woodpecker 36  3-6 cm   raises in its new hole: oak 5, ash 6, elm 4, fir 3
  woodpecker 23  3-6 cm   raises in its new hole: oak 5, ash 6, elm 4, fir 3
  wren 16        2-4 cm   raises 6 in ash1

Still to pick in spring 1: Red, Blue, Blue, Red, Green.

Red, which bird? (a number, or help)

Red drafts starling 51.
  1. Red's starling 51 takes ash2.

Raised (+nesting): Red 0 (+5), Blue 0 (+0), Green 0 (+4)
Plates left: Red 5, Blue 5, Green 5

  Hole  Made  Entrance   cm     Tenant             Raises  Until
  oak1  1st   ########   8      Green's owl 60     4       summer 4
  oak2  5th   ##         2      -
  ash1  2nd   ###        3      -
  ash2  8th   #######++  7 > 9  Red's starling 51  5       summer 3
  elm1  3rd   #####      5      -
  elm2  6th   ######     6      -
  fir1  4th   ####       4      -
  fir2  7th   ###        3      -

  Flock          Needs    If you draft it now
  owl 53         7-12 cm  raises 1 in ash2, 1 eviction
  starling 46    4-8 cm   raises 3 in elm1
  starling 43    4-8 cm   raises 3 in elm1
  woodpecker 36  3-6 cm   raises in its new hole: oak 5, ash 6, elm 4, fir 3
  woodpecker 23  3-6 cm   raises in its new hole: oak 5, ash 6, elm 4, fir 3
  wren 16        2-4 cm   raises 6 in ash1

Still to pick in spring 1: Blue, Blue, Red, Green.

Blue, which bird? (a number, or help)

Blue drafts wren 16.
  1. Blue's wren 16 takes ash1.

Raised (+nesting): Red 0 (+5), Blue 0 (+6), Green 0 (+4)
Plates left: Red 5, Blue 5, Green 5

  Hole  Made  Entrance   cm     Tenant             Raises  Until
  oak1  1st   ########   8      Green's owl 60     4       summer 4
  oak2  5th   ##         2      -
  ash1  2nd   ###        3      Blue's wren 16     6       summer 2
  ash2  8th   #######++  7 > 9  Red's starling 51  5       summer 3
  elm1  3rd   #####      5      -
  elm2  6th   ######     6      -
  fir1  4th   ####       4      -
  fir2  7th   ###        3      -

  Flock          Needs    If you draft it now
  owl 53         7-12 cm  raises 1 in ash2, 1 eviction
  starling 46    4-8 cm   raises 3 in elm1
  starling 43    4-8 cm   raises 3 in elm1
  woodpecker 36  3-6 cm   raises in its new hole: oak 5, ash 6, elm 4, fir 3
  woodpecker 23  3-6 cm   raises in its new hole: oak 5, ash 6, elm 4, fir 3

Still to pick in spring 1: Blue, Red, Green.

Blue, which bird? (a number, or help)

Blue drafts woodpecker 36.
  It drills ash3, a new hole in the ash.
  1. Blue's woodpecker 36 takes ash3.

Raised (+nesting): Red 0 (+5), Blue 0 (+12), Green 0 (+4)
Plates left: Red 5, Blue 5, Green 5

  Hole  Made  Entrance   cm     Tenant                Raises  Until
  oak1  1st   ########   8      Green's owl 60        4       summer 4
  oak2  5th   ##         2      -
  ash1  2nd   ###        3      Blue's wren 16        6       summer 2
  ash2  8th   #######++  7 > 9  Red's starling 51     5       summer 3
  ash3  9th   ###+       3 > 4  Blue's woodpecker 36  6       summer 3
  elm1  3rd   #####      5      -
  elm2  6th   ######     6      -
  fir1  4th   ####       4      -
  fir2  7th   ###        3      -

  Flock          Needs    If you draft it now
  owl 53         7-12 cm  raises 1 in ash2, 1 eviction
  starling 46    4-8 cm   raises 3 in elm1
  starling 43    4-8 cm   raises 3 in elm1
  woodpecker 23  3-6 cm   raises in its new hole: oak 5, ash 6, elm 4, fir 3

Still to pick in spring 1: Red, Green.

Red, which bird? (a number, or help)

Red drafts starling 46.
  1. Red's starling 46 takes elm1.

Raised (+nesting): Red 0 (+8), Blue 0 (+12), Green 0 (+4)
Plates left: Red 5, Blue 5, Green 5

  Hole  Made  Entrance   cm     Tenant                Raises  Until
  oak1  1st   ########   8      Green's owl 60        4       summer 4
  oak2  5th   ##         2      -
  ash1  2nd   ###        3      Blue's wren 16        6       summer 2
  ash2  8th   #######++  7 > 9  Red's starling 51     5       summer 3
  ash3  9th   ###+       3 > 4  Blue's woodpecker 36  6       summer 3
  elm1  3rd   #####++    5 > 7  Red's starling 46     3       summer 3
  elm2  6th   ######     6      -
  fir1  4th   ####       4      -
  fir2  7th   ###        3      -

  Flock          Needs    If you draft it now
  owl 53         7-12 cm  raises 1 in ash2, 2 evictions
  starling 43    4-8 cm   raises 3 in elm2
  woodpecker 23  3-6 cm   raises in its new hole: oak 5, ash 6, elm 4, fir 3

Still to pick in spring 1: Green.

Green, which bird? (a number, or help)

Green drafts woodpecker 23.
  It drills ash4, a new hole in the ash.
  1. Green's woodpecker 23 takes ash4.

  Hole  Made  Entrance   cm     Tenant                 Raises  Until
  oak1  1st   ########   8      Green's owl 60         4       summer 4
  oak2  5th   ##         2      -
  ash1  2nd   ###        3      Blue's wren 16         6       summer 2
  ash2  8th   #######++  7 > 9  Red's starling 51      5       summer 3
  ash3  9th   ###+       3 > 4  Blue's woodpecker 36   6       summer 3
  ash4  10th  ###+       3 > 4  Green's woodpecker 23  6       summer 3
  elm1  3rd   #####++    5 > 7  Red's starling 46      3       summer 3
  elm2  6th   ######     6      -
  fir1  4th   ####       4      -
  fir2  7th   ###        3      -

Summer 1. The young leave their nests.
  Red raises 8 fledglings, for 8 in all.
  Blue raises 12 fledglings, for 12 in all.
  Green raises 10 fledglings, for 10 in all.
Autumn 1.

Plates left: Red 5, Blue 5, Green 5

  Hole  Made  Entrance   cm     Tenant                 Raises  Until
  oak1  1st   ########   8      Green's owl 60         4       summer 4
  oak2  5th   ##         2      -
  ash1  2nd   ###        3      Blue's wren 16         6       summer 2
  ash2  8th   #######++  7 > 9  Red's starling 51      5       summer 3
  ash3  9th   ###+       3 > 4  Blue's woodpecker 36   6       summer 3
  ash4  10th  ###+       3 > 4  Green's woodpecker 23  6       summer 3
  elm1  3rd   #####++    5 > 7  Red's starling 46      3       summer 3
  elm2  6th   ######     6      -
  fir1  4th   ####       4      -
  fir2  7th   ###        3      -

Blue may plate ash1 or ash3.

Blue, plate a hole? (a hole's name, or pass)
  Blue plates ash3.

Plates left: Red 5, Blue 4, Green 5

  Hole  Made  Entrance   cm     Tenant                 Raises  Until
  oak1  1st   ########   8      Green's owl 60         4       summer 4
  oak2  5th   ##         2      -
  ash1  2nd   ###        3      Blue's wren 16         6       summer 2
  ash2  8th   #######++  7 > 9  Red's starling 51      5       summer 3
  ash3  9th   ###|       3      Blue's woodpecker 36   6       summer 3
  ash4  10th  ###+       3 > 4  Green's woodpecker 23  6       summer 3
  elm1  3rd   #####++    5 > 7  Red's starling 46      3       summer 3
  elm2  6th   ######     6      -
  fir1  4th   ####       4      -
  fir2  7th   ###        3      -

Green may plate oak1 or ash4.

Green, plate a hole? (a hole's name, or pass)

Green could pass. If no more plates are fitted:
  Red's starling 46 has widened elm1 from 5 to 7 cm.
  Red's starling 51 has widened ash2 from 7 to 9 cm.
  A plate keeps ash3 at 3 cm.
  Green's woodpecker 23 has widened ash4 from 3 to 4 cm.
  1. Red's starling 51, finding ash2 too wide, takes ash4 from Green's woodpecker 23.
  2. Green's woodpecker 23, put out of ash4, takes ash1 from Blue's wren 16.
  3. Blue's wren 16, put out of ash1, takes oak2.

Green, plate a hole? (a hole's name, or pass)
  Green passes.

Plates left: Red 5, Blue 4, Green 5

  Hole  Made  Entrance   cm     Tenant                 Raises  Until
  oak1  1st   ########   8      Green's owl 60         4       summer 4
  oak2  5th   ##         2      -
  ash1  2nd   ###        3      Blue's wren 16         6       summer 2
  ash2  8th   #######++  7 > 9  Red's starling 51      5       summer 3
  ash3  9th   ###|       3      Blue's woodpecker 36   6       summer 3
  ash4  10th  ###+       3 > 4  Green's woodpecker 23  6       summer 3
  elm1  3rd   #####++    5 > 7  Red's starling 46      3       summer 3
  elm2  6th   ######     6      -
  fir1  4th   ####       4      -
  fir2  7th   ###        3      -

Red may plate ash2 or elm1.

Red, plate a hole? (a hole's name, or pass)
  Red plates ash2.
Winter 1.
  Red's starling 46 has widened elm1 from 5 to 7 cm.
  A plate keeps ash2 at 7 cm.
  A plate keeps ash3 at 3 cm.
  Green's woodpecker 23 has widened ash4 from 3 to 4 cm.

=== Spring 2 of 6 ===
Last year's birds settle again.
  1. Red's starling 46 leaves elm1 and takes ash4 from Green's woodpecker 23.
  2. Green's woodpecker 23, put out of ash4, takes ash1 from Blue's wren 16.
  3. Blue's wren 16, put out of ash1, takes oak2.
Order of picks: Red, Green, Blue, Blue, Green, Red.

Raised (+nesting): Red 8 (+10), Blue 12 (+11), Green 10 (+6)
Plates left: Red 4, Blue 4, Green 5

  Hole  Made  Entrance  cm     Tenant                 Raises  Until
  oak1  1st   ########  8      Green's owl 60         4       summer 4
  oak2  5th   ##        2      Blue's wren 16         5       summer 2
  ash1  2nd   ###+      3 > 4  Green's woodpecker 23  2       summer 3
  ash2  8th   #######|  7      Red's starling 51      5       summer 3
  ash3  9th   ###|      3      Blue's woodpecker 36   6       summer 3
  ash4  10th  ####++    4 > 6  Red's starling 46      5       summer 3
  elm1  3rd   #######   7      -
  elm2  6th   ######    6      -
  fir1  4th   ####      4      -
  fir2  7th   ###       3      -

  Flock          Needs    If you draft it now
  owl 54         7-12 cm  raises 2 in elm1
  owl 52         7-12 cm  raises 2 in elm1
  starling 37    4-8 cm   raises 3 in elm1
  woodpecker 26  3-6 cm   raises in its new hole: oak 5, ash 6, elm 4, fir 3
  woodpecker 19  3-6 cm   raises in its new hole: oak 5, ash 6, elm 4, fir 3
  wren 15        2-4 cm   raises 4 in fir1
  wren 13        2-4 cm   raises 4 in fir1
  wren 5         2-4 cm   raises 4 in fir1

Still to pick in spring 2: Red, Green, Blue, Blue, Green, Red.

Red, which bird? (a number, or help)
The game is left unfinished.

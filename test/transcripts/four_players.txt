Tenants of the Old Oak (seed 11)

Draft 2 birds a spring, for 3 springs. Whoever raises the most fledglings wins.

  Bird        Strength  Entrance  Widens  Stays      oak  ash  elm  fir
  wren        1-18      2-4 cm    -       2 springs  5    6    7    4
  woodpecker  19-36     3-6 cm    +1 cm   3 springs  2    2    2    2
    own hole                                         5    6    4    3
  starling    37-51     4-8 cm    +2 cm   3 springs  4    5    3    2
  owl         52-60     7-12 cm   -       4 springs  4    1    2    3

- A bird's number is its strength. Under each tree is how many fledglings
  it raises there each summer.
- A bird takes the hole that fits it where it raises the most, and of two
  that are as good, the one that was made first. If a weaker bird is there,
  even one of yours, that bird is put out and goes to its own next choice.
- A bird with no hole waits, and moves in as soon as it can win one.
- A woodpecker drills a 3 cm hole as it arrives, in a tree that you choose.
  It raises more there than elsewhere, for as long as it can keep it.
- Each year, tenants widen their holes, and holes never shrink. Then birds
  whose time is up leave, and the rest settle again.
- Whoever trails picks first and last.
- Each autumn, from the leader down, you may spend one of your plates on a
  hole where your bird nests. That hole, marked |, never widens again.

Type one of these:
  41          draft bird 41
  23 fir      draft woodpecker 23, and drill in the fir (or oak, ash or elm)
  try 41      see the chain that a pick would set off, without making it
  ash2        in autumn, fit a plate to ash2
  pass        in autumn, keep your plates
  try ash2    in autumn, see what winter would bring (or try pass)
  hint        ask what a computer player would pick
  look        show the holes and the flock again
  rules       show the rules
  help        show this list
  quit        leave the game

You play Red.
You play Blue.
You play Green.
You play Gold.

=== Spring 1 of 3 ===
Order of picks: Blue, Green, Red, Gold, Gold, Red, Green, Blue.

Raised (+nesting): Red 0 (+0), Blue 0 (+0), Green 0 (+0), Gold 0 (+0)

  Hole  Made  Entrance  cm  Tenant  Raises  Until
  oak1  1st   ########  8   -
  oak2  2nd   ###       3   -
  oak3  6th   ######    6   -
  ash1  3rd   #####     5   -
  ash2  7th   ###       3   -
  elm1  4th   ####      4   -
  elm2  9th   ####      4   -
  elm3  10th  ##        2   -
  fir1  5th   ##        2   -
  fir2  8th   #######   7   -

  Flock          Needs    If you draft it now
  owl 60         7-12 cm  raises 4 in oak1
  owl 59         7-12 cm  raises 4 in oak1
  starling 51    4-8 cm   raises 5 in ash1
  starling 37    4-8 cm   raises 5 in ash1
  woodpecker 23  3-6 cm   raises in its new hole: oak 5, ash 6, elm 4, fir 3
  wren 16        2-4 cm   raises 7 in elm1
  wren 15        2-4 cm   raises 7 in elm1
  wren 8         2-4 cm   raises 7 in elm1
  wren 5         2-4 cm   raises 7 in elm1
  wren 3         2-4 cm   raises 7 in elm1

Still to pick in spring 1: Blue, Green, Red, Gold, Gold, Red, Green, Blue.

Blue, which bird? (a number, or help)

Blue drafts owl 60.
  1. Blue's owl 60 takes oak1.

Raised (+nesting): Red 0 (+0), Blue 0 (+4), Green 0 (+0), Gold 0 (+0)

  Hole  Made  Entrance  cm  Tenant         Raises  Until
  oak1  1st   ########  8   Blue's owl 60  4       the end
  oak2  2nd   ###       3   -
  oak3  6th   ######    6   -
  ash1  3rd   #####     5   -
  ash2  7th   ###       3   -
  elm1  4th   ####      4   -
  elm2  9th   ####      4   -
  elm3  10th  ##        2   -
  fir1  5th   ##        2   -
  fir2  8th   #######   7   -

  Flock          Needs    If you draft it now
  owl 59         7-12 cm  raises 3 in fir2
  starling 51    4-8 cm   raises 5 in ash1
  starling 37    4-8 cm   raises 5 in ash1
  woodpecker 23  3-6 cm   raises in its new hole: oak 5, ash 6, elm 4, fir 3
  wren 16        2-4 cm   raises 7 in elm1
  wren 15        2-4 cm   raises 7 in elm1
  wren 8         2-4 cm   raises 7 in elm1
  wren 5         2-4 cm   raises 7 in elm1
  wren 3         2-4 cm   raises 7 in elm1

Still to pick in spring 1: Green, Red, Gold, Gold, Red, Green, Blue.

Green, which bird? (a number, or help)

Green drafts starling 51.
  1. Green's starling 51 takes ash1.

Raised (+nesting): Red 0 (+0), Blue 0 (+4), Green 0 (+5), Gold 0 (+0)

  Hole  Made  Entrance  cm     Tenant               Raises  Until
  oak1  1st   ########  8      Blue's owl 60        4       the end
  oak2  2nd   ###       3      -
  oak3  6th   ######    6      -
  ash1  3rd   #####++   5 > 7  Green's starling 51  5       the end
  ash2  7th   ###       3      -
  elm1  4th   ####      4      -
  elm2  9th   ####      4      -
  elm3  10th  ##        2      -
  fir1  5th   ##        2      -
  fir2  8th   #######   7      -

  Flock          Needs    If you draft it now
  owl 59         7-12 cm  raises 3 in fir2
  starling 37    4-8 cm   raises 4 in oak3
  woodpecker 23  3-6 cm   raises in its new hole: oak 5, ash 6, elm 4, fir 3
  wren 16        2-4 cm   raises 7 in elm1
  wren 15        2-4 cm   raises 7 in elm1
  wren 8         2-4 cm   raises 7 in elm1
  wren 5         2-4 cm   raises 7 in elm1
  wren 3         2-4 cm   raises 7 in elm1

Still to pick in spring 1: Red, Gold, Gold, Red, Green, Blue.

Red, which bird? (a number, or help)

Red drafts starling 37.
  1. Red's starling 37 takes oak3.

Raised (+nesting): Red 0 (+4), Blue 0 (+4), Green 0 (+5), Gold 0 (+0)

  Hole  Made  Entrance  cm     Tenant               Raises  Until
  oak1  1st   ########  8      Blue's owl 60        4       the end
  oak2  2nd   ###       3      -
  oak3  6th   ######++  6 > 8  Red's starling 37    4       the end
  ash1  3rd   #####++   5 > 7  Green's starling 51  5       the end
  ash2  7th   ###       3      -
  elm1  4th   ####      4      -
  elm2  9th   ####      4      -
  elm3  10th  ##        2      -
  fir1  5th   ##        2      -
  fir2  8th   #######   7      -

  Flock          Needs    If you draft it now
  owl 59         7-12 cm  raises 3 in fir2
  woodpecker 23  3-6 cm   raises in its new hole: oak 5, ash 6, elm 4, fir 3
  wren 16        2-4 cm   raises 7 in elm1
  wren 15        2-4 cm   raises 7 in elm1
  wren 8         2-4 cm   raises 7 in elm1
  wren 5         2-4 cm   raises 7 in elm1
  wren 3         2-4 cm   raises 7 in elm1

Still to pick in spring 1: Gold, Gold, Red, Green, Blue.

Gold, which bird? (a number, or help)

Gold drafts wren 16.
  1. Gold's wren 16 takes elm1.

Raised (+nesting): Red 0 (+4), Blue 0 (+4), Green 0 (+5), Gold 0 (+7)

  Hole  Made  Entrance  cm     Tenant               Raises  Until
  oak1  1st   ########  8      Blue's owl 60        4       the end
  oak2  2nd   ###       3      -
  oak3  6th   ######++  6 > 8  Red's starling 37    4       the end
  ash1  3rd   #####++   5 > 7  Green's starling 51  5       the end
  ash2  7th   ###       3      -
  elm1  4th   ####      4      Gold's wren 16       7       summer 2
  elm2  9th   ####      4      -
  elm3  10th  ##        2      -
  fir1  5th   ##        2      -
  fir2  8th   #######   7      -

  Flock          Needs    If you draft it now
  owl 59         7-12 cm  raises 3 in fir2
  woodpecker 23  3-6 cm   raises in its new hole: oak 5, ash 6, elm 4, fir 3
  wren 15        2-4 cm   raises 7 in elm2
  wren 8         2-4 cm   raises 7 in elm2
  wren 5         2-4 cm   raises 7 in elm2
  wren 3         2-4 cm   raises 7 in elm2

Still to pick in spring 1: Gold, Red, Green, Blue.

Gold, which bird? (a number, or help)

Gold drafts woodpecker 23.
  It drills ash3, a new hole in the ash.
  1. Gold's woodpecker 23 takes ash3.

Raised (+nesting): Red 0 (+4), Blue 0 (+4), Green 0 (+5), Gold 0 (+13)

  Hole  Made  Entrance  cm     Tenant                Raises  Until
  oak1  1st   ########  8      Blue's owl 60         4       the end
  oak2  2nd   ###       3      -
  oak3  6th   ######++  6 > 8  Red's starling 37     4       the end
  ash1  3rd   #####++   5 > 7  Green's starling 51   5       the end
  ash2  7th   ###       3      -
  ash3  11th  ###+      3 > 4  Gold's woodpecker 23  6       the end
  elm1  4th   ####      4      Gold's wren 16        7       summer 2
  elm2  9th   ####      4      -
  elm3  10th  ##        2      -
  fir1  5th   ##        2      -
  fir2  8th   #######   7      -

  Flock    Needs    If you draft it now
  owl 59   7-12 cm  raises 3 in fir2
  wren 15  2-4 cm   raises 7 in elm2
  wren 8   2-4 cm   raises 7 in elm2
  wren 5   2-4 cm   raises 7 in elm2
  wren 3   2-4 cm   raises 7 in elm2

Still to pick in spring 1: Red, Green, Blue.

Red, which bird? (a number, or help)

Red drafts wren 8.
  1. Red's wren 8 takes elm2.

Raised (+nesting): Red 0 (+11), Blue 0 (+4), Green 0 (+5), Gold 0 (+13)

  Hole  Made  Entrance  cm     Tenant                Raises  Until
  oak1  1st   ########  8      Blue's owl 60         4       the end
  oak2  2nd   ###       3      -
  oak3  6th   ######++  6 > 8  Red's starling 37     4       the end
  ash1  3rd   #####++   5 > 7  Green's starling 51   5       the end
  ash2  7th   ###       3      -
  ash3  11th  ###+      3 > 4  Gold's woodpecker 23  6       the end
  elm1  4th   ####      4      Gold's wren 16        7       summer 2
  elm2  9th   ####      4      Red's wren 8          7       summer 2
  elm3  10th  ##        2      -
  fir1  5th   ##        2      -
  fir2  8th   #######   7      -

  Flock    Needs    If you draft it now
  owl 59   7-12 cm  raises 3 in fir2
  wren 15  2-4 cm   raises 7 in elm2, 1 eviction
  wren 5   2-4 cm   raises 7 in elm3
  wren 3   2-4 cm   raises 7 in elm3

Still to pick in spring 1: Green, Blue.

Green, which bird? (a number, or help)

Green drafts wren 15.
  1. Green's wren 15 takes elm2 from Red's wren 8.
  2. Red's wren 8, put out of elm2, takes elm3.

Raised (+nesting): Red 0 (+11), Blue 0 (+4), Green 0 (+12), Gold 0 (+13)

  Hole  Made  Entrance  cm     Tenant                Raises  Until
  oak1  1st   ########  8      Blue's owl 60         4       the end
  oak2  2nd   ###       3      -
  oak3  6th   ######++  6 > 8  Red's starling 37     4       the end
  ash1  3rd   #####++   5 > 7  Green's starling 51   5       the end
  ash2  7th   ###       3      -
  ash3  11th  ###+      3 > 4  Gold's woodpecker 23  6       the end
  elm1  4th   ####      4      Gold's wren 16        7       summer 2
  elm2  9th   ####      4      Green's wren 15       7       summer 2
  elm3  10th  ##        2      Red's wren 8          7       summer 2
  fir1  5th   ##        2      -
  fir2  8th   #######   7      -

  Flock   Needs    If you draft it now
  owl 59  7-12 cm  raises 3 in fir2
  wren 5  2-4 cm   raises 6 in ash2
  wren 3  2-4 cm   raises 6 in ash2

Still to pick in spring 1: Blue.

Blue, which bird? (a number, or help)

Blue drafts wren 3.
  1. Blue's wren 3 takes ash2.

  Hole  Made  Entrance  cm     Tenant                Raises  Until
  oak1  1st   ########  8      Blue's owl 60         4       the end
  oak2  2nd   ###       3      -
  oak3  6th   ######++  6 > 8  Red's starling 37     4       the end
  ash1  3rd   #####++   5 > 7  Green's starling 51   5       the end
  ash2  7th   ###       3      Blue's wren 3         6       summer 2
  ash3  11th  ###+      3 > 4  Gold's woodpecker 23  6       the end
  elm1  4th   ####      4      Gold's wren 16        7       summer 2
  elm2  9th   ####      4      Green's wren 15       7       summer 2
  elm3  10th  ##        2      Red's wren 8          7       summer 2
  fir1  5th   ##        2      -
  fir2  8th   #######   7      -

Summer 1. The young leave their nests.
  Red raises 11 fledglings, for 11 in all.
  Blue raises 10 fledglings, for 10 in all.
  Green raises 12 fledglings, for 12 in all.
  Gold raises 13 fledglings, for 13 in all.
Winter 1.
  Green's starling 51 has widened ash1 from 5 to 7 cm.
  Red's starling 37 has widened oak3 from 6 to 8 cm.
  Gold's woodpecker 23 has widened ash3 from 3 to 4 cm.

=== Spring 2 of 3 ===
Last year's birds settle again.
  1. Red's starling 37 leaves oak3 and takes ash3 from Gold's woodpecker 23.
  2. Gold's woodpecker 23, put out of ash3, takes oak2.
Order of picks: Blue, Red, Green, Gold, Gold, Green, Red, Blue.

Raised (+nesting): Red 11 (+12), Blue 10 (+10), Green 12 (+12), Gold 13 (+9)

  Hole  Made  Entrance   cm     Tenant                Raises  Until
  oak1  1st   ########   8      Blue's owl 60         4       the end
  oak2  2nd   ###+       3 > 4  Gold's woodpecker 23  2       the end
  oak3  6th   ########   8      -
  ash1  3rd   #######++  7 > 9  Green's starling 51   5       the end
  ash2  7th   ###        3      Blue's wren 3         6       summer 2
  ash3  11th  ####++     4 > 6  Red's starling 37     5       the end
  elm1  4th   ####       4      Gold's wren 16        7       summer 2
  elm2  9th   ####       4      Green's wren 15       7       summer 2
  elm3  10th  ##         2      Red's wren 8          7       summer 2
  fir1  5th   ##         2      -
  fir2  8th   #######    7      -

  Flock          Needs    If you draft it now
  owl 55         7-12 cm  raises 4 in oak3
  owl 52         7-12 cm  raises 4 in oak3
  starling 50    4-8 cm   raises 5 in ash3, 1 eviction
  starling 45    4-8 cm   raises 5 in ash3, 1 eviction
  starling 42    4-8 cm   raises 5 in ash3, 1 eviction
  woodpecker 25  3-6 cm   raises in its new hole: oak 5, ash 6, elm 4, fir 3
  woodpecker 21  3-6 cm   raises in its new hole: oak 5, ash 6, elm 4, fir 3
  woodpecker 19  3-6 cm   raises in its new hole: oak 5, ash 6, elm 4, fir 3
  wren 11        2-4 cm   raises 7 in elm3, 2 evictions
  wren 1         2-4 cm   raises 4 in fir1

Still to pick in spring 2: Blue, Red, Green, Gold, Gold, Green, Red, Blue.

Blue, which bird? (a number, or help)

Blue drafts owl 55.
  1. Blue's owl 55 takes oak3.

Raised (+nesting): Red 11 (+12), Blue 10 (+14), Green 12 (+12), Gold 13 (+9)

  Hole  Made  Entrance   cm     Tenant                Raises  Until
  oak1  1st   ########   8      Blue's owl 60         4       the end
  oak2  2nd   ###+       3 > 4  Gold's woodpecker 23  2       the end
  oak3  6th   ########   8      Blue's owl 55         4       the end
  ash1  3rd   #######++  7 > 9  Green's starling 51   5       the end
  ash2  7th   ###        3      Blue's wren 3         6       summer 2
  ash3  11th  ####++     4 > 6  Red's starling 37     5       the end
  elm1  4th   ####       4      Gold's wren 16        7       summer 2
  elm2  9th   ####       4      Green's wren 15       7       summer 2
  elm3  10th  ##         2      Red's wren 8          7       summer 2
  fir1  5th   ##         2      -
  fir2  8th   #######    7      -

  Flock          Needs    If you draft it now
  owl 52         7-12 cm  raises 3 in fir2
  starling 50    4-8 cm   raises 5 in ash3, 5 evictions
  starling 45    4-8 cm   raises 5 in ash3, 5 evictions
  starling 42    4-8 cm   raises 5 in ash3, 5 evictions
  woodpecker 25  3-6 cm   raises in its new hole: oak 5, ash 6, elm 4, fir 3
  woodpecker 21  3-6 cm   raises in its new hole: oak 5, ash 6, elm 4, fir 3
  woodpecker 19  3-6 cm   raises in its new hole: oak 5, ash 6, elm 4, fir 3
  wren 11        2-4 cm   raises 7 in elm3, 2 evictions
  wren 1         2-4 cm   raises 4 in fir1

Still to pick in spring 2: Red, Green, Gold, Gold, Green, Red, Blue.

Red, which bird? (a number, or help)

Red drafts starling 45.
  1. Red's starling 45 takes ash3 from Red's starling 37.
  2. Red's starling 37, put out of ash3, takes elm1 from Gold's wren 16.
  3. Gold's wren 16, put out of elm1, takes elm2 from Green's wren 15.
  4. Green's wren 15, put out of elm2, takes elm3 from Red's wren 8.
  5. Red's wren 8, put out of elm3, takes ash2 from Blue's wren 3.
  6. Blue's wren 3, put out of ash2, takes fir1.

Raised (+nesting): Red 11 (+14), Blue 10 (+12), Green 12 (+12), Gold 13 (+9)

  Hole  Made  Entrance   cm     Tenant                Raises  Until
  oak1  1st   ########   8      Blue's owl 60         4       the end
  oak2  2nd   ###+       3 > 4  Gold's woodpecker 23  2       the end
  oak3  6th   ########   8      Blue's owl 55         4       the end
  ash1  3rd   #######++  7 > 9  Green's starling 51   5       the end
  ash2  7th   ###        3      Red's wren 8          6       summer 2
  ash3  11th  ####++     4 > 6  Red's starling 45     5       the end
  elm1  4th   ####++     4 > 6  Red's starling 37     3       the end
  elm2  9th   ####       4      Gold's wren 16        7       summer 2
  elm3  10th  ##         2      Green's wren 15       7       summer 2
  fir1  5th   ##         2      Blue's wren 3         4       summer 2
  fir2  8th   #######    7      -

  Flock          Needs    If you draft it now
  owl 52         7-12 cm  raises 3 in fir2
  starling 50    4-8 cm   raises 5 in ash3, 6 evictions
  starling 42    4-8 cm   raises 3 in elm1, 5 evictions
  woodpecker 25  3-6 cm   raises in its new hole: oak 5, ash 6, elm 4, fir 3
  woodpecker 21  3-6 cm   raises in its new hole: oak 5, ash 6, elm 4, fir 3
  woodpecker 19  3-6 cm   raises in its new hole: oak 5, ash 6, elm 4, fir 3
  wren 11        2-4 cm   raises 6 in ash2, 2 evictions
  wren 1         2-4 cm   waits for a hole

Still to pick in spring 2: Green, Gold, Gold, Green, Red, Blue.

Green, which bird? (a number, or help)

Green drafts wren 11.
  1. Green's wren 11 takes ash2 from Red's wren 8.
  2. Red's wren 8, put out of ash2, takes fir1 from Blue's wren 3.
  3. Blue's wren 3, put out of fir1, has nowhere to go.

Raised (+nesting): Red 11 (+12), Blue 10 (+8), Green 12 (+18), Gold 13 (+9)

  Hole  Made  Entrance   cm     Tenant                Raises  Until
  oak1  1st   ########   8      Blue's owl 60         4       the end
  oak2  2nd   ###+       3 > 4  Gold's woodpecker 23  2       the end
  oak3  6th   ########   8      Blue's owl 55         4       the end
  ash1  3rd   #######++  7 > 9  Green's starling 51   5       the end
  ash2  7th   ###        3      Green's wren 11       6       the end
  ash3  11th  ####++     4 > 6  Red's starling 45     5       the end
  elm1  4th   ####++     4 > 6  Red's starling 37     3       the end
  elm2  9th   ####       4      Gold's wren 16        7       summer 2
  elm3  10th  ##         2      Green's wren 15       7       summer 2
  fir1  5th   ##         2      Red's wren 8          4       summer 2
  fir2  8th   #######    7      -
  -           waiting           Blue's wren 3         0       summer 2

  Flock          Needs    If you draft it now
  owl 52         7-12 cm  raises 3 in fir2
  starling 50    4-8 cm   raises 5 in ash3, 6 evictions
  starling 42    4-8 cm   raises 3 in elm1, 5 evictions
  woodpecker 25  3-6 cm   raises in its new hole: oak 5, ash 6, elm 4, fir 3
  woodpecker 21  3-6 cm   raises in its new hole: oak 5, ash 6, elm 4, fir 3
  woodpecker 19  3-6 cm   raises in its new hole: oak 5, ash 6, elm 4, fir 3
  wren 1         2-4 cm   waits for a hole

Still to pick in spring 2: Gold, Gold, Green, Red, Blue.

Gold, which bird? (a number, or help)

Gold drafts woodpecker 19.
  It drills elm4, a new hole in the elm.
  1. Gold's woodpecker 19 takes elm4.

Raised (+nesting): Red 11 (+12), Blue 10 (+8), Green 12 (+18), Gold 13 (+13)

  Hole  Made  Entrance   cm     Tenant                Raises  Until
  oak1  1st   ########   8      Blue's owl 60         4       the end
  oak2  2nd   ###+       3 > 4  Gold's woodpecker 23  2       the end
  oak3  6th   ########   8      Blue's owl 55         4       the end
  ash1  3rd   #######++  7 > 9  Green's starling 51   5       the end
  ash2  7th   ###        3      Green's wren 11       6       the end
  ash3  11th  ####++     4 > 6  Red's starling 45     5       the end
  elm1  4th   ####++     4 > 6  Red's starling 37     3       the end
  elm2  9th   ####       4      Gold's wren 16        7       summer 2
  elm3  10th  ##         2      Green's wren 15       7       summer 2
  elm4  12th  ###+       3 > 4  Gold's woodpecker 19  4       the end
  fir1  5th   ##         2      Red's wren 8          4       summer 2
  fir2  8th   #######    7      -
  -           waiting           Blue's wren 3         0       summer 2

  Flock          Needs    If you draft it now
  owl 52         7-12 cm  raises 3 in fir2
  starling 50    4-8 cm   raises 5 in ash3, 6 evictions
  starling 42    4-8 cm   raises 3 in elm1, 5 evictions
  woodpecker 25  3-6 cm   raises in its new hole: oak 5, ash 6, elm 4, fir 3
  woodpecker 21  3-6 cm   raises in its new hole: oak 5, ash 6, elm 4, fir 3
  wren 1         2-4 cm   waits for a hole

Still to pick in spring 2: Gold, Green, Red, Blue.

Gold, which bird? (a number, or help)

Gold drafts wren 1.
  It finds no hole that it can win, and waits.

Raised (+nesting): Red 11 (+12), Blue 10 (+8), Green 12 (+18), Gold 13 (+13)

  Hole  Made  Entrance   cm     Tenant                Raises  Until
  oak1  1st   ########   8      Blue's owl 60         4       the end
  oak2  2nd   ###+       3 > 4  Gold's woodpecker 23  2       the end
  oak3  6th   ########   8      Blue's owl 55         4       the end
  ash1  3rd   #######++  7 > 9  Green's starling 51   5       the end
  ash2  7th   ###        3      Green's wren 11       6       the end
  ash3  11th  ####++     4 > 6  Red's starling 45     5       the end
  elm1  4th   ####++     4 > 6  Red's starling 37     3       the end
  elm2  9th   ####       4      Gold's wren 16        7       summer 2
  elm3  10th  ##         2      Green's wren 15       7       summer 2
  elm4  12th  ###+       3 > 4  Gold's woodpecker 19  4       the end
  fir1  5th   ##         2      Red's wren 8          4       summer 2
  fir2  8th   #######    7      -
  -           waiting           Blue's wren 3         0       summer 2
  -           waiting           Gold's wren 1         0       the end

  Flock          Needs    If you draft it now
  owl 52         7-12 cm  raises 3 in fir2
  starling 50    4-8 cm   raises 5 in ash3, 6 evictions
  starling 42    4-8 cm   raises 3 in elm1, 5 evictions
  woodpecker 25  3-6 cm   raises in its new hole: oak 5, ash 6, elm 4, fir 3
  woodpecker 21  3-6 cm   raises in its new hole: oak 5, ash 6, elm 4, fir 3

Still to pick in spring 2: Green, Red, Blue.

Green, which bird? (a number, or help)

Green drafts woodpecker 21.
  It drills ash4, a new hole in the ash.
  1. Green's woodpecker 21 takes ash4.

Raised (+nesting): Red 11 (+12), Blue 10 (+8), Green 12 (+24), Gold 13 (+13)

  Hole  Made  Entrance   cm     Tenant                 Raises  Until
  oak1  1st   ########   8      Blue's owl 60          4       the end
  oak2  2nd   ###+       3 > 4  Gold's woodpecker 23   2       the end
  oak3  6th   ########   8      Blue's owl 55          4       the end
  ash1  3rd   #######++  7 > 9  Green's starling 51    5       the end
  ash2  7th   ###        3      Green's wren 11        6       the end
  ash3  11th  ####++     4 > 6  Red's starling 45      5       the end
  ash4  13th  ###+       3 > 4  Green's woodpecker 21  6       the end
  elm1  4th   ####++     4 > 6  Red's starling 37      3       the end
  elm2  9th   ####       4      Gold's wren 16         7       summer 2
  elm3  10th  ##         2      Green's wren 15        7       summer 2
  elm4  12th  ###+       3 > 4  Gold's woodpecker 19   4       the end
  fir1  5th   ##         2      Red's wren 8           4       summer 2
  fir2  8th   #######    7      -
  -           waiting           Blue's wren 3          0       summer 2
  -           waiting           Gold's wren 1          0       the end

  Flock          Needs    If you draft it now
  owl 52         7-12 cm  raises 3 in fir2
  starling 50    4-8 cm   raises 5 in ash3, 6 evictions
  starling 42    4-8 cm   raises 3 in elm1, 5 evictions
  woodpecker 25  3-6 cm   raises in its new hole: oak 5, ash 6, elm 4, fir 3

Still to pick in spring 2: Red, Blue.

Red, which bird? (a number, or help)

Red drafts woodpecker 25.
  It drills ash5, a new hole in the ash.
  1. Red's woodpecker 25 takes ash5.

Raised (+nesting): Red 11 (+18), Blue 10 (+8), Green 12 (+24), Gold 13 (+13)

  Hole  Made  Entrance   cm     Tenant                 Raises  Until
  oak1  1st   ########   8      Blue's owl 60          4       the end
  oak2  2nd   ###+       3 > 4  Gold's woodpecker 23   2       the end
  oak3  6th   ########   8      Blue's owl 55          4       the end
  ash1  3rd   #######++  7 > 9  Green's starling 51    5       the end
  ash2  7th   ###        3      Green's wren 11        6       the end
  ash3  11th  ####++     4 > 6  Red's starling 45      5       the end
  ash4  13th  ###+       3 > 4  Green's woodpecker 21  6       the end
  ash5  14th  ###+       3 > 4  Red's woodpecker 25    6       the end
  elm1  4th   ####++     4 > 6  Red's starling 37      3       the end
  elm2  9th   ####       4      Gold's wren 16         7       summer 2
  elm3  10th  ##         2      Green's wren 15        7       summer 2
  elm4  12th  ###+       3 > 4  Gold's woodpecker 19   4       the end
  fir1  5th   ##         2      Red's wren 8           4       summer 2
  fir2  8th   #######    7      -
  -           waiting           Blue's wren 3          0       summer 2
  -           waiting           Gold's wren 1          0       the end

  Flock        Needs    If you draft it now
  owl 52       7-12 cm  raises 3 in fir2
  starling 50  4-8 cm   raises 5 in ash3, 6 evictions
  starling 42  4-8 cm   raises 3 in elm1, 5 evictions

Still to pick in spring 2: Blue.

Blue, which bird? (a number, or help)

Blue drafts owl 52.
  1. Blue's owl 52 takes fir2.

  Hole  Made  Entrance   cm     Tenant                 Raises  Until
  oak1  1st   ########   8      Blue's owl 60          4       the end
  oak2  2nd   ###+       3 > 4  Gold's woodpecker 23   2       the end
  oak3  6th   ########   8      Blue's owl 55          4       the end
  ash1  3rd   #######++  7 > 9  Green's starling 51    5       the end
  ash2  7th   ###        3      Green's wren 11        6       the end
  ash3  11th  ####++     4 > 6  Red's starling 45      5       the end
  ash4  13th  ###+       3 > 4  Green's woodpecker 21  6       the end
  ash5  14th  ###+       3 > 4  Red's woodpecker 25    6       the end
  elm1  4th   ####++     4 > 6  Red's starling 37      3       the end
  elm2  9th   ####       4      Gold's wren 16         7       summer 2
  elm3  10th  ##         2      Green's wren 15        7       summer 2
  elm4  12th  ###+       3 > 4  Gold's woodpecker 19   4       the end
  fir1  5th   ##         2      Red's wren 8           4       summer 2
  fir2  8th   #######    7      Blue's owl 52          3       the end
  -           waiting           Blue's wren 3          0       summer 2
  -           waiting           Gold's wren 1          0       the end

Summer 2. The young leave their nests.
  Red raises 18 fledglings, for 29 in all.
  Blue raises 11 fledglings, for 21 in all.
  Green raises 24 fledglings, for 36 in all.
  Gold raises 13 fledglings, for 26 in all.
Winter 2.
  Gold's woodpecker 23 has widened oak2 from 3 to 4 cm.
  Green's starling 51 has widened ash1 from 7 to 9 cm.
  Red's starling 37 has widened elm1 from 4 to 6 cm.
  Red's starling 45 has widened ash3 from 4 to 6 cm.
  Gold's woodpecker 19 has widened elm4 from 3 to 4 cm.
  Green's woodpecker 21 has widened ash4 from 3 to 4 cm.
  Red's woodpecker 25 has widened ash5 from 3 to 4 cm.
  Gold's wren 16 leaves elm2 for good.
  Green's wren 15 leaves elm3 for good.
  Red's wren 8 leaves fir1 for good.
  Blue's wren 3 leaves the stand for good.

=== Spring 3 of 3 ===
Last year's birds settle again.
  1. Green's starling 51, finding ash1 too wide, takes ash3 from Red's starling 45.
  2. Red's starling 45, put out of ash3, takes ash4 from Green's woodpecker 21.
  3. Red's starling 37 leaves elm1 and takes ash5 from Red's woodpecker 25.
  4. Red's woodpecker 25, put out of ash5, takes oak2 from Gold's woodpecker 23.
  5. Gold's woodpecker 23, put out of oak2, takes elm1.
  6. Green's woodpecker 21, put out of ash4, takes ash2 from Green's wren 11.
  7. Green's wren 11, put out of ash2, takes elm2.
  8. Gold's wren 1 takes elm3.
Order of picks: Blue, Gold, Red, Green, Green, Red, Gold, Blue.

Raised (+nesting): Red 29 (+12), Blue 21 (+11), Green 36 (+14), Gold 26 (+13)

  Hole  Made  Entrance   cm  Tenant                 Raises  Until
  oak1  1st   ########   8   Blue's owl 60          4       the end
  oak2  2nd   ####       4   Red's woodpecker 25    2       the end
  oak3  6th   ########   8   Blue's owl 55          4       the end
  ash1  3rd   #########  9   -
  ash2  7th   ###        3   Green's woodpecker 21  2       the end
  ash3  11th  ######     6   Green's starling 51    5       the end
  ash4  13th  ####       4   Red's starling 45      5       the end
  ash5  14th  ####       4   Red's starling 37      5       the end
  elm1  4th   ######     6   Gold's woodpecker 23   2       the end
  elm2  9th   ####       4   Green's wren 11        7       the end
  elm3  10th  ##         2   Gold's wren 1          7       the end
  elm4  12th  ####       4   Gold's woodpecker 19   4       the end
  fir1  5th   ##         2   -
  fir2  8th   #######    7   Blue's owl 52          3       the end

  Flock          Needs    If you draft it now
  owl 56         7-12 cm  raises 4 in oak3, 2 evictions
  owl 53         7-12 cm  raises 3 in fir2, 1 eviction
  starling 44    4-8 cm   raises 5 in ash5, 6 evictions
  starling 41    4-8 cm   raises 5 in ash5, 6 evictions
  starling 38    4-8 cm   raises 5 in ash5, 6 evictions
  woodpecker 32  3-6 cm   raises in its new hole: oak 5, ash 6, elm 4, fir 3
  woodpecker 29  3-6 cm   raises in its new hole: oak 5, ash 6, elm 4, fir 3
  woodpecker 24  3-6 cm   raises in its new hole: oak 5, ash 6, elm 4, fir 3
  woodpecker 20  3-6 cm   raises in its new hole: oak 5, ash 6, elm 4, fir 3
  wren 2         2-4 cm   raises 7 in elm3, 1 eviction

Still to pick in spring 3: Blue, Gold, Red, Green, Green, Red, Gold, Blue.

Blue, which bird? (a number, or help)

Blue drafts owl 56.
  1. Blue's owl 56 takes oak3 from Blue's owl 55.
  2. Blue's owl 55, put out of oak3, takes fir2 from Blue's owl 52.
  3. Blue's owl 52, put out of fir2, takes ash1.

Raised (+nesting): Red 29 (+12), Blue 21 (+12), Green 36 (+14), Gold 26 (+13)

  Hole  Made  Entrance   cm  Tenant                 Raises  Until
  oak1  1st   ########   8   Blue's owl 60          4       the end
  oak2  2nd   ####       4   Red's woodpecker 25    2       the end
  oak3  6th   ########   8   Blue's owl 56          4       the end
  ash1  3rd   #########  9   Blue's owl 52          1       the end
  ash2  7th   ###        3   Green's woodpecker 21  2       the end
  ash3  11th  ######     6   Green's starling 51    5       the end
  ash4  13th  ####       4   Red's starling 45      5       the end
  ash5  14th  ####       4   Red's starling 37      5       the end
  elm1  4th   ######     6   Gold's woodpecker 23   2       the end
  elm2  9th   ####       4   Green's wren 11        7       the end
  elm3  10th  ##         2   Gold's wren 1          7       the end
  elm4  12th  ####       4   Gold's woodpecker 19   4       the end
  fir1  5th   ##         2   -
  fir2  8th   #######    7   Blue's owl 55          3       the end

  Flock          Needs    If you draft it now
  owl 53         7-12 cm  raises 1 in ash1, 1 eviction
  starling 44    4-8 cm   raises 5 in ash5, 6 evictions
  starling 41    4-8 cm   raises 5 in ash5, 6 evictions
  starling 38    4-8 cm   raises 5 in ash5, 6 evictions
  woodpecker 32  3-6 cm   raises in its new hole: oak 5, ash 6, elm 4, fir 3
  woodpecker 29  3-6 cm   raises in its new hole: oak 5, ash 6, elm 4, fir 3
  woodpecker 24  3-6 cm   raises in its new hole: oak 5, ash 6, elm 4, fir 3
  woodpecker 20  3-6 cm   raises in its new hole: oak 5, ash 6, elm 4, fir 3
  wren 2         2-4 cm   raises 7 in elm3, 1 eviction

Still to pick in spring 3: Gold, Red, Green, Green, Red, Gold, Blue.

Gold, which bird? (a number, or help)

Gold drafts woodpecker 29.
  It drills elm5, a new hole in the elm.
  1. Gold's woodpecker 29 takes elm5.

Raised (+nesting): Red 29 (+12), Blue 21 (+12), Green 36 (+14), Gold 26 (+17)

  Hole  Made  Entrance   cm  Tenant                 Raises  Until
  oak1  1st   ########   8   Blue's owl 60          4       the end
  oak2  2nd   ####       4   Red's woodpecker 25    2       the end
  oak3  6th   ########   8   Blue's owl 56          4       the end
  ash1  3rd   #########  9   Blue's owl 52          1       the end
  ash2  7th   ###        3   Green's woodpecker 21  2       the end
  ash3  11th  ######     6   Green's starling 51    5       the end
  ash4  13th  ####       4   Red's starling 45      5       the end
  ash5  14th  ####       4   Red's starling 37      5       the end
  elm1  4th   ######     6   Gold's woodpecker 23   2       the end
  elm2  9th   ####       4   Green's wren 11        7       the end
  elm3  10th  ##         2   Gold's wren 1          7       the end
  elm4  12th  ####       4   Gold's woodpecker 19   4       the end
  elm5  15th  ###        3   Gold's woodpecker 29   4       the end
  fir1  5th   ##         2   -
  fir2  8th   #######    7   Blue's owl 55          3       the end

  Flock          Needs    If you draft it now
  owl 53         7-12 cm  raises 1 in ash1, 1 eviction
  starling 44    4-8 cm   raises 5 in ash5, 6 evictions
  starling 41    4-8 cm   raises 5 in ash5, 6 evictions
  starling 38    4-8 cm   raises 5 in ash5, 6 evictions
  woodpecker 32  3-6 cm   raises in its new hole: oak 5, ash 6, elm 4, fir 3
  woodpecker 24  3-6 cm   raises in its new hole: oak 5, ash 6, elm 4, fir 3
  woodpecker 20  3-6 cm   raises in its new hole: oak 5, ash 6, elm 4, fir 3
  wren 2         2-4 cm   raises 7 in elm3, 1 eviction

Still to pick in spring 3: Red, Green, Green, Red, Gold, Blue.

Red, which bird? (a number, or help)

Red drafts woodpecker 24.
  It drills elm6, a new hole in the elm.
  1. Red's woodpecker 24 takes elm6.

Raised (+nesting): Red 29 (+16), Blue 21 (+12), Green 36 (+14), Gold 26 (+17)

  Hole  Made  Entrance   cm  Tenant                 Raises  Until
  oak1  1st   ########   8   Blue's owl 60          4       the end
  oak2  2nd   ####       4   Red's woodpecker 25    2       the end
  oak3  6th   ########   8   Blue's owl 56          4       the end
  ash1  3rd   #########  9   Blue's owl 52          1       the end
  ash2  7th   ###        3   Green's woodpecker 21  2       the end
  ash3  11th  ######     6   Green's starling 51    5       the end
  ash4  13th  ####       4   Red's starling 45      5       the end
  ash5  14th  ####       4   Red's starling 37      5       the end
  elm1  4th   ######     6   Gold's woodpecker 23   2       the end
  elm2  9th   ####       4   Green's wren 11        7       the end
  elm3  10th  ##         2   Gold's wren 1          7       the end
  elm4  12th  ####       4   Gold's woodpecker 19   4       the end
  elm5  15th  ###        3   Gold's woodpecker 29   4       the end
  elm6  16th  ###        3   Red's woodpecker 24    4       the end
  fir1  5th   ##         2   -
  fir2  8th   #######    7   Blue's owl 55          3       the end

  Flock          Needs    If you draft it now
  owl 53         7-12 cm  raises 1 in ash1, 1 eviction
  starling 44    4-8 cm   raises 5 in ash5, 6 evictions
  starling 41    4-8 cm   raises 5 in ash5, 6 evictions
  starling 38    4-8 cm   raises 5 in ash5, 6 evictions
  woodpecker 32  3-6 cm   raises in its new hole: oak 5, ash 6, elm 4, fir 3
  woodpecker 20  3-6 cm   raises in its new hole: oak 5, ash 6, elm 4, fir 3
  wren 2         2-4 cm   raises 7 in elm3, 1 eviction

Still to pick in spring 3: Green, Green, Red, Gold, Blue.

Green, which bird? (a number, or help)

Green drafts starling 38.
  1. Green's starling 38 takes ash5 from Red's starling 37.
  2. Red's starling 37, put out of ash5, takes oak2 from Red's woodpecker 25.
  3. Red's woodpecker 25, put out of oak2, takes elm1 from Gold's woodpecker 23.
  4. Gold's woodpecker 23, put out of elm1, takes ash2 from Green's woodpecker 21.
  5. Green's woodpecker 21, put out of ash2, takes elm2 from Green's wren 11.
  6. Green's wren 11, put out of elm2, takes elm3 from Gold's wren 1.
  7. Gold's wren 1, put out of elm3, takes fir1.

Raised (+nesting): Red 29 (+15), Blue 21 (+12), Green 36 (+19), Gold 26 (+14)

  Hole  Made  Entrance   cm  Tenant                 Raises  Until
  oak1  1st   ########   8   Blue's owl 60          4       the end
  oak2  2nd   ####       4   Red's starling 37      4       the end
  oak3  6th   ########   8   Blue's owl 56          4       the end
  ash1  3rd   #########  9   Blue's owl 52          1       the end
  ash2  7th   ###        3   Gold's woodpecker 23   2       the end
  ash3  11th  ######     6   Green's starling 51    5       the end
  ash4  13th  ####       4   Red's starling 45      5       the end
  ash5  14th  ####       4   Green's starling 38    5       the end
  elm1  4th   ######     6   Red's woodpecker 25    2       the end
  elm2  9th   ####       4   Green's woodpecker 21  2       the end
  elm3  10th  ##         2   Green's wren 11        7       the end
  elm4  12th  ####       4   Gold's woodpecker 19   4       the end
  elm5  15th  ###        3   Gold's woodpecker 29   4       the end
  elm6  16th  ###        3   Red's woodpecker 24    4       the end
  fir1  5th   ##         2   Gold's wren 1          4       the end
  fir2  8th   #######    7   Blue's owl 55          3       the end

  Flock          Needs    If you draft it now
  owl 53         7-12 cm  raises 1 in ash1, 1 eviction
  starling 44    4-8 cm   raises 5 in ash5, 6 evictions
  starling 41    4-8 cm   raises 5 in ash5, 6 evictions
  woodpecker 32  3-6 cm   raises in its new hole: oak 5, ash 6, elm 4, fir 3
  woodpecker 20  3-6 cm   raises in its new hole: oak 5, ash 6, elm 4, fir 3
  wren 2         2-4 cm   raises 4 in fir1, 1 eviction

Still to pick in spring 3: Green, Red, Gold, Blue.

Green, which bird? (a number, or help)

Green drafts woodpecker 20.
  It drills ash6, a new hole in the ash.
  1. Green's woodpecker 20 takes ash6.

Raised (+nesting): Red 29 (+15), Blue 21 (+12), Green 36 (+25), Gold 26 (+14)

  Hole  Made  Entrance   cm  Tenant                 Raises  Until
  oak1  1st   ########   8   Blue's owl 60          4       the end
  oak2  2nd   ####       4   Red's starling 37      4       the end
  oak3  6th   ########   8   Blue's owl 56          4       the end
  ash1  3rd   #########  9   Blue's owl 52          1       the end
  ash2  7th   ###        3   Gold's woodpecker 23   2       the end
  ash3  11th  ######     6   Green's starling 51    5       the end
  ash4  13th  ####       4   Red's starling 45      5       the end
  ash5  14th  ####       4   Green's starling 38    5       the end
  ash6  17th  ###        3   Green's woodpecker 20  6       the end
  elm1  4th   ######     6   Red's woodpecker 25    2       the end
  elm2  9th   ####       4   Green's woodpecker 21  2       the end
  elm3  10th  ##         2   Green's wren 11        7       the end
  elm4  12th  ####       4   Gold's woodpecker 19   4       the end
  elm5  15th  ###        3   Gold's woodpecker 29   4       the end
  elm6  16th  ###        3   Red's woodpecker 24    4       the end
  fir1  5th   ##         2   Gold's wren 1          4       the end
  fir2  8th   #######    7   Blue's owl 55          3       the end

  Flock          Needs    If you draft it now
  owl 53         7-12 cm  raises 1 in ash1, 1 eviction
  starling 44    4-8 cm   raises 5 in ash5, 6 evictions
  starling 41    4-8 cm   raises 5 in ash5, 6 evictions
  woodpecker 32  3-6 cm   raises in its new hole: oak 5, ash 6, elm 4, fir 3
  wren 2         2-4 cm   raises 4 in fir1, 1 eviction

Still to pick in spring 3: Red, Gold, Blue.

Red, which bird? (a number, or help)

Red drafts wren 2.
  1. Red's wren 2 takes fir1 from Gold's wren 1.
  2. Gold's wren 1, put out of fir1, has nowhere to go.

Raised (+nesting): Red 29 (+19), Blue 21 (+12), Green 36 (+25), Gold 26 (+10)

  Hole  Made  Entrance   cm  Tenant                 Raises  Until
  oak1  1st   ########   8   Blue's owl 60          4       the end
  oak2  2nd   ####       4   Red's starling 37      4       the end
  oak3  6th   ########   8   Blue's owl 56          4       the end
  ash1  3rd   #########  9   Blue's owl 52          1       the end
  ash2  7th   ###        3   Gold's woodpecker 23   2       the end
  ash3  11th  ######     6   Green's starling 51    5       the end
  ash4  13th  ####       4   Red's starling 45      5       the end
  ash5  14th  ####       4   Green's starling 38    5       the end
  ash6  17th  ###        3   Green's woodpecker 20  6       the end
  elm1  4th   ######     6   Red's woodpecker 25    2       the end
  elm2  9th   ####       4   Green's woodpecker 21  2       the end
  elm3  10th  ##         2   Green's wren 11        7       the end
  elm4  12th  ####       4   Gold's woodpecker 19   4       the end
  elm5  15th  ###        3   Gold's woodpecker 29   4       the end
  elm6  16th  ###        3   Red's woodpecker 24    4       the end
  fir1  5th   ##         2   Red's wren 2           4       the end
  fir2  8th   #######    7   Blue's owl 55          3       the end
  -           waiting        Gold's wren 1          0       the end

  Flock          Needs    If you draft it now
  owl 53         7-12 cm  raises 1 in ash1, 1 eviction
  starling 44    4-8 cm   raises 5 in ash5, 6 evictions
  starling 41    4-8 cm   raises 5 in ash5, 6 evictions
  woodpecker 32  3-6 cm   raises in its new hole: oak 5, ash 6, elm 4, fir 3

Still to pick in spring 3: Gold, Blue.

Gold, which bird? (a number, or help)

Gold drafts starling 44.
  1. Gold's starling 44 takes ash5 from Green's starling 38.
  2. Green's starling 38, put out of ash5, takes oak2 from Red's starling 37.
  3. Red's starling 37, put out of oak2, takes elm1 from Red's woodpecker 25.
  4. Red's woodpecker 25, put out of elm1, takes ash2 from Gold's woodpecker 23.
  5. Gold's woodpecker 23, put out of ash2, takes elm2 from Green's woodpecker 21.
  6. Green's woodpecker 21, put out of elm2, takes elm4 from Gold's woodpecker 19.
  7. Gold's woodpecker 19, put out of elm4, has nowhere to go.

Raised (+nesting): Red 29 (+18), Blue 21 (+12), Green 36 (+24), Gold 26 (+11)

  Hole  Made  Entrance   cm  Tenant                 Raises  Until
  oak1  1st   ########   8   Blue's owl 60          4       the end
  oak2  2nd   ####       4   Green's starling 38    4       the end
  oak3  6th   ########   8   Blue's owl 56          4       the end
  ash1  3rd   #########  9   Blue's owl 52          1       the end
  ash2  7th   ###        3   Red's woodpecker 25    2       the end
  ash3  11th  ######     6   Green's starling 51    5       the end
  ash4  13th  ####       4   Red's starling 45      5       the end
  ash5  14th  ####       4   Gold's starling 44     5       the end
  ash6  17th  ###        3   Green's woodpecker 20  6       the end
  elm1  4th   ######     6   Red's starling 37      3       the end
  elm2  9th   ####       4   Gold's woodpecker 23   2       the end
  elm3  10th  ##         2   Green's wren 11        7       the end
  elm4  12th  ####       4   Green's woodpecker 21  2       the end
  elm5  15th  ###        3   Gold's woodpecker 29   4       the end
  elm6  16th  ###        3   Red's woodpecker 24    4       the end
  fir1  5th   ##         2   Red's wren 2           4       the end
  fir2  8th   #######    7   Blue's owl 55          3       the end
  -           waiting        Gold's woodpecker 19   0       the end
  -           waiting        Gold's wren 1          0       the end

  Flock          Needs    If you draft it now
  owl 53         7-12 cm  raises 1 in ash1, 1 eviction
  starling 41    4-8 cm   raises 4 in oak2, 5 evictions
  woodpecker 32  3-6 cm   raises in its new hole: oak 5, ash 6, elm 4, fir 3

Still to pick in spring 3: Blue.

Blue, which bird? (a number, or help)

Blue drafts owl 53.
  1. Blue's owl 53 takes ash1 from Blue's owl 52.
  2. Blue's owl 52, put out of ash1, has nowhere to go.

  Hole  Made  Entrance   cm  Tenant                 Raises  Until
  oak1  1st   ########   8   Blue's owl 60          4       the end
  oak2  2nd   ####       4   Green's starling 38    4       the end
  oak3  6th   ########   8   Blue's owl 56          4       the end
  ash1  3rd   #########  9   Blue's owl 53          1       the end
  ash2  7th   ###        3   Red's woodpecker 25    2       the end
  ash3  11th  ######     6   Green's starling 51    5       the end
  ash4  13th  ####       4   Red's starling 45      5       the end
  ash5  14th  ####       4   Gold's starling 44     5       the end
  ash6  17th  ###        3   Green's woodpecker 20  6       the end
  elm1  4th   ######     6   Red's starling 37      3       the end
  elm2  9th   ####       4   Gold's woodpecker 23   2       the end
  elm3  10th  ##         2   Green's wren 11        7       the end
  elm4  12th  ####       4   Green's woodpecker 21  2       the end
  elm5  15th  ###        3   Gold's woodpecker 29   4       the end
  elm6  16th  ###        3   Red's woodpecker 24    4       the end
  fir1  5th   ##         2   Red's wren 2           4       the end
  fir2  8th   #######    7   Blue's owl 55          3       the end
  -           waiting        Blue's owl 52          0       the end
  -           waiting        Gold's woodpecker 19   0       the end
  -           waiting        Gold's wren 1          0       the end

Summer 3. The young leave their nests.
  Red raises 18 fledglings, for 47 in all.
  Blue raises 12 fledglings, for 33 in all.
  Green raises 24 fledglings, for 60 in all.
  Gold raises 11 fledglings, for 37 in all.

Fledglings raised: Red 47, Blue 33, Green 60, Gold 37.
Green wins!

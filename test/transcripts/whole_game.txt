Tenants of the Old Oak (seed 5)

Draft 2 birds a spring, for 6 springs. Whoever raises the most fledglings wins.

  Bird        Strength  Entrance  Widens  Stays      oak  ash  elm  fir
  wren        1-18      2-4 cm    -       2 springs  5    6    7    4
  woodpecker  19-36     3-6 cm    +1 cm   3 springs  2    2    2    2
    own hole                                         5    6    4    3
  starling    37-51     4-8 cm    +2 cm   3 springs  4    5    3    2
  owl         52-60     7-12 cm   -       4 springs  4    1    2    3

- A bird's number is its strength. Under each tree is how many fledglings
  it raises there each summer.
- A bird takes the hole that fits it where it raises the most, and of two
  that are as good, the one that was made first. If a weaker bird is there,
  even one of yours, that bird is put out and goes to its own next choice.
- A bird with no hole waits, and moves in as soon as it can win one.
- A woodpecker drills a 3 cm hole as it arrives, in a tree that you choose.
  It raises more there than elsewhere, for as long as it can keep it.
- Each year, tenants widen their holes, and holes never shrink. Then birds
  whose time is up leave, and the rest settle again.
- Whoever trails picks first and last.
- Each autumn, from the leader down, you may spend one of your plates on a
  hole where your bird nests. That hole, marked |, never widens again.

Type one of these:
  41          draft bird 41
  23 fir      draft woodpecker 23, and drill in the fir (or oak, ash or elm)
  try 41      see the chain that a pick would set off, without making it
  ash2        in autumn, fit a plate to ash2
  pass        in autumn, keep your plates
  try ash2    in autumn, see what winter would bring (or try pass)
  hint        ask what a computer player would pick
  look        show the holes and the flock again
  rules       show the rules
  help        show this list
  quit        leave the game

You play Red.
You play Blue.

=== Spring 1 of 6 ===
Order of picks: Blue, Red, Red, Blue.

Raised (+nesting): Red 0 (+0), Blue 0 (+0)
Plates left: Red 1, Blue 1

  Hole  Made  Entrance  cm  Tenant  Raises  Until
  oak1  1st   ########  8   -
  oak2  5th   ##        2   -
  ash1  2nd   ###       3   -
  elm1  3rd   #####     5   -
  elm2  6th   ######    6   -
  fir1  4th   ####      4   -

  Flock          Needs    If you draft it now
  owl 60         7-12 cm  raises 4 in oak1
  starling 46    4-8 cm   raises 4 in oak1
  starling 37    4-8 cm   raises 4 in oak1
  woodpecker 24  3-6 cm   raises in its new hole: oak 5, ash 6, elm 4, fir 3
  woodpecker 23  3-6 cm   raises in its new hole: oak 5, ash 6, elm 4, fir 3
  wren 17        2-4 cm   raises 6 in ash1

Still to pick in spring 1: Blue, Red, Red, Blue.

Blue, which bird? (a number, or help)

Blue drafts woodpecker 24.
  It drills ash2, a new hole in the ash.
  1. Blue's woodpecker 24 takes ash2.

Raised (+nesting): Red 0 (+0), Blue 0 (+6)
Plates left: Red 1, Blue 1

  Hole  Made  Entrance  cm     Tenant                Raises  Until
  oak1  1st   ########  8      -
  oak2  5th   ##        2      -
  ash1  2nd   ###       3      -
  ash2  7th   ###+      3 > 4  Blue's woodpecker 24  6       summer 3
  elm1  3rd   #####     5      -
  elm2  6th   ######    6      -
  fir1  4th   ####      4      -

  Flock          Needs    If you draft it now
  owl 60         7-12 cm  raises 4 in oak1
  starling 46    4-8 cm   raises 4 in oak1
  starling 37    4-8 cm   raises 4 in oak1
  woodpecker 23  3-6 cm   raises in its new hole: oak 5, ash 6, elm 4, fir 3
  wren 17        2-4 cm   raises 6 in ash1

Still to pick in spring 1: Red, Red, Blue.

Red, which bird? (a number, or help)

Red drafts starling 46.
  1. Red's starling 46 takes oak1.

Raised (+nesting): Red 0 (+4), Blue 0 (+6)
Plates left: Red 1, Blue 1

  Hole  Made  Entrance    cm      Tenant                Raises  Until
  oak1  1st   ########++  8 > 10  Red's starling 46     4       summer 3
  oak2  5th   ##          2       -
  ash1  2nd   ###         3       -
  ash2  7th   ###+        3 > 4   Blue's woodpecker 24  6       summer 3
  elm1  3rd   #####       5       -
  elm2  6th   ######      6       -
  fir1  4th   ####        4       -

  Flock          Needs    If you draft it now
  owl 60         7-12 cm  raises 4 in oak1, 1 eviction
  starling 37    4-8 cm   raises 3 in elm1
  woodpecker 23  3-6 cm   raises in its new hole: oak 5, ash 6, elm 4, fir 3
  wren 17        2-4 cm   raises 6 in ash1

Still to pick in spring 1: Red, Blue.

Red, which bird? (a number, or help)

Red drafts woodpecker 23.
  It drills ash3, a new hole in the ash.
  1. Red's woodpecker 23 takes ash3.

Raised (+nesting): Red 0 (+10), Blue 0 (+6)
Plates left: Red 1, Blue 1

  Hole  Made  Entrance    cm      Tenant                Raises  Until
  oak1  1st   ########++  8 > 10  Red's starling 46     4       summer 3
  oak2  5th   ##          2       -
  ash1  2nd   ###         3       -
  ash2  7th   ###+        3 > 4   Blue's woodpecker 24  6       summer 3
  ash3  8th   ###+        3 > 4   Red's woodpecker 23   6       summer 3
  elm1  3rd   #####       5       -
  elm2  6th   ######      6       -
  fir1  4th   ####        4       -

  Flock        Needs    If you draft it now
  owl 60       7-12 cm  raises 4 in oak1, 1 eviction
  starling 37  4-8 cm   raises 3 in elm1
  wren 17      2-4 cm   raises 6 in ash1

Still to pick in spring 1: Blue.

Blue, which bird? (a number, or help)

Blue drafts wren 17.
  1. Blue's wren 17 takes ash1.

  Hole  Made  Entrance    cm      Tenant                Raises  Until
  oak1  1st   ########++  8 > 10  Red's starling 46     4       summer 3
  oak2  5th   ##          2       -
  ash1  2nd   ###         3       Blue's wren 17        6       summer 2
  ash2  7th   ###+        3 > 4   Blue's woodpecker 24  6       summer 3
  ash3  8th   ###+        3 > 4   Red's woodpecker 23   6       summer 3
  elm1  3rd   #####       5       -
  elm2  6th   ######      6       -
  fir1  4th   ####        4       -

Summer 1. The young leave their nests.
  Red raises 10 fledglings, for 10 in all.
  Blue raises 12 fledglings, for 12 in all.
Autumn 1.

Plates left: Red 1, Blue 1

  Hole  Made  Entrance    cm      Tenant                Raises  Until
  oak1  1st   ########++  8 > 10  Red's starling 46     4       summer 3
  oak2  5th   ##          2       -
  ash1  2nd   ###         3       Blue's wren 17        6       summer 2
  ash2  7th   ###+        3 > 4   Blue's woodpecker 24  6       summer 3
  ash3  8th   ###+        3 > 4   Red's woodpecker 23   6       summer 3
  elm1  3rd   #####       5       -
  elm2  6th   ######      6       -
  fir1  4th   ####        4       -

Blue may plate ash1 or ash2.

Blue, plate a hole? (a hole's name, or pass)
  Blue plates ash2.

Plates left: Red 1, Blue 0

  Hole  Made  Entrance    cm      Tenant                Raises  Until
  oak1  1st   ########++  8 > 10  Red's starling 46     4       summer 3
  oak2  5th   ##          2       -
  ash1  2nd   ###         3       Blue's wren 17        6       summer 2
  ash2  7th   ###|        3       Blue's woodpecker 24  6       summer 3
  ash3  8th   ###+        3 > 4   Red's woodpecker 23   6       summer 3
  elm1  3rd   #####       5       -
  elm2  6th   ######      6       -
  fir1  4th   ####        4       -

Red may plate oak1 or ash3.

Red, plate a hole? (a hole's name, or pass)
  Red passes.
Winter 1.
  Red's starling 46 has widened oak1 from 8 to 10 cm.
  A plate keeps ash2 at 3 cm.
  Red's woodpecker 23 has widened ash3 from 3 to 4 cm.

=== Spring 2 of 6 ===
Last year's birds settle again.
  1. Red's starling 46, finding oak1 too wide, takes ash3 from Red's woodpecker 23.
  2. Red's woodpecker 23, put out of ash3, takes ash1 from Blue's wren 17.
  3. Blue's wren 17, put out of ash1, takes oak2.
Order of picks: Red, Blue, Blue, Red.

Raised (+nesting): Red 10 (+7), Blue 12 (+11)
Plates left: Red 1, Blue 0

  Hole  Made  Entrance    cm     Tenant                Raises  Until
  oak1  1st   ##########  10     -
  oak2  5th   ##          2      Blue's wren 17        5       summer 2
  ash1  2nd   ###+        3 > 4  Red's woodpecker 23   2       summer 3
  ash2  7th   ###|        3      Blue's woodpecker 24  6       summer 3
  ash3  8th   ####++      4 > 6  Red's starling 46     5       summer 3
  elm1  3rd   #####       5      -
  elm2  6th   ######      6      -
  fir1  4th   ####        4      -

  Flock          Needs   If you draft it now
  starling 50    4-8 cm  raises 5 in ash3, 1 eviction
  starling 44    4-8 cm  raises 3 in elm1
  starling 41    4-8 cm  raises 3 in elm1
  woodpecker 31  3-6 cm  raises in its new hole: oak 5, ash 6, elm 4, fir 3
  woodpecker 30  3-6 cm  raises in its new hole: oak 5, ash 6, elm 4, fir 3
  woodpecker 22  3-6 cm  raises in its new hole: oak 5, ash 6, elm 4, fir 3

Still to pick in spring 2: Red, Blue, Blue, Red.

Red, which bird? (a number, or help)

Red drafts starling 50.
  1. Red's starling 50 takes ash3 from Red's starling 46.
  2. Red's starling 46, put out of ash3, takes elm1.

Raised (+nesting): Red 10 (+10), Blue 12 (+11)
Plates left: Red 1, Blue 0

  Hole  Made  Entrance    cm     Tenant                Raises  Until
  oak1  1st   ##########  10     -
  oak2  5th   ##          2      Blue's wren 17        5       summer 2
  ash1  2nd   ###+        3 > 4  Red's woodpecker 23   2       summer 3
  ash2  7th   ###|        3      Blue's woodpecker 24  6       summer 3
  ash3  8th   ####++      4 > 6  Red's starling 50     5       summer 4
  elm1  3rd   #####++     5 > 7  Red's starling 46     3       summer 3
  elm2  6th   ######      6      -
  fir1  4th   ####        4      -

  Flock          Needs   If you draft it now
  starling 44    4-8 cm  raises 3 in elm2
  starling 41    4-8 cm  raises 3 in elm2
  woodpecker 31  3-6 cm  raises in its new hole: oak 5, ash 6, elm 4, fir 3
  woodpecker 30  3-6 cm  raises in its new hole: oak 5, ash 6, elm 4, fir 3
  woodpecker 22  3-6 cm  raises in its new hole: oak 5, ash 6, elm 4, fir 3

Still to pick in spring 2: Blue, Blue, Red.

Blue, which bird? (a number, or help)

Blue drafts woodpecker 31.
  It drills oak3, a new hole in the Old Oak.
  1. Blue's woodpecker 31 takes oak3.

Raised (+nesting): Red 10 (+10), Blue 12 (+16)
Plates left: Red 1, Blue 0

  Hole  Made  Entrance    cm     Tenant                Raises  Until
  oak1  1st   ##########  10     -
  oak2  5th   ##          2      Blue's wren 17        5       summer 2
  oak3  9th   ###+        3 > 4  Blue's woodpecker 31  5       summer 4
  ash1  2nd   ###+        3 > 4  Red's woodpecker 23   2       summer 3
  ash2  7th   ###|        3      Blue's woodpecker 24  6       summer 3
  ash3  8th   ####++      4 > 6  Red's starling 50     5       summer 4
  elm1  3rd   #####++     5 > 7  Red's starling 46     3       summer 3
  elm2  6th   ######      6      -
  fir1  4th   ####        4      -

  Flock          Needs   If you draft it now
  starling 44    4-8 cm  raises 3 in elm2
  starling 41    4-8 cm  raises 3 in elm2
  woodpecker 30  3-6 cm  raises in its new hole: oak 5, ash 6, elm 4, fir 3
  woodpecker 22  3-6 cm  raises in its new hole: oak 5, ash 6, elm 4, fir 3

Still to pick in spring 2: Blue, Red.

Blue, which bird? (a number, or help)

Blue drafts woodpecker 30.
  It drills ash4, a new hole in the ash.
  1. Blue's woodpecker 30 takes ash4.

Raised (+nesting): Red 10 (+10), Blue 12 (+22)
Plates left: Red 1, Blue 0

  Hole  Made  Entrance    cm     Tenant                Raises  Until
  oak1  1st   ##########  10     -
  oak2  5th   ##          2      Blue's wren 17        5       summer 2
  oak3  9th   ###+        3 > 4  Blue's woodpecker 31  5       summer 4
  ash1  2nd   ###+        3 > 4  Red's woodpecker 23   2       summer 3
  ash2  7th   ###|        3      Blue's woodpecker 24  6       summer 3
  ash3  8th   ####++      4 > 6  Red's starling 50     5       summer 4
  ash4  10th  ###+        3 > 4  Blue's woodpecker 30  6       summer 4
  elm1  3rd   #####++     5 > 7  Red's starling 46     3       summer 3
  elm2  6th   ######      6      -
  fir1  4th   ####        4      -

  Flock          Needs   If you draft it now
  starling 44    4-8 cm  raises 3 in elm2
  starling 41    4-8 cm  raises 3 in elm2
  woodpecker 22  3-6 cm  raises in its new hole: oak 5, ash 6, elm 4, fir 3

Still to pick in spring 2: Red.

Red, which bird? (a number, or help)

Red drafts starling 44.
  1. Red's starling 44 takes elm2.

  Hole  Made  Entrance    cm     Tenant                Raises  Until
  oak1  1st   ##########  10     -
  oak2  5th   ##          2      Blue's wren 17        5       summer 2
  oak3  9th   ###+        3 > 4  Blue's woodpecker 31  5       summer 4
  ash1  2nd   ###+        3 > 4  Red's woodpecker 23   2       summer 3
  ash2  7th   ###|        3      Blue's woodpecker 24  6       summer 3
  ash3  8th   ####++      4 > 6  Red's starling 50     5       summer 4
  ash4  10th  ###+        3 > 4  Blue's woodpecker 30  6       summer 4
  elm1  3rd   #####++     5 > 7  Red's starling 46     3       summer 3
  elm2  6th   ######++    6 > 8  Red's starling 44     3       summer 4
  fir1  4th   ####        4      -

Summer 2. The young leave their nests.
  Red raises 13 fledglings, for 23 in all.
  Blue raises 22 fledglings, for 34 in all.
Autumn 2.

Plates left: Red 1, Blue 0

  Hole  Made  Entrance    cm     Tenant                Raises  Until
  oak1  1st   ##########  10     -
  oak2  5th   ##          2      Blue's wren 17        5       summer 2
  oak3  9th   ###+        3 > 4  Blue's woodpecker 31  5       summer 4
  ash1  2nd   ###+        3 > 4  Red's woodpecker 23   2       summer 3
  ash2  7th   ###|        3      Blue's woodpecker 24  6       summer 3
  ash3  8th   ####++      4 > 6  Red's starling 50     5       summer 4
  ash4  10th  ###+        3 > 4  Blue's woodpecker 30  6       summer 4
  elm1  3rd   #####++     5 > 7  Red's starling 46     3       summer 3
  elm2  6th   ######++    6 > 8  Red's starling 44     3       summer 4
  fir1  4th   ####        4      -

Red may plate ash1, ash3, elm1 or elm2.

Red, plate a hole? (a hole's name, or pass)
  Red passes.
Winter 2.
  Red's woodpecker 23 has widened ash1 from 3 to 4 cm.
  Red's starling 46 has widened elm1 from 5 to 7 cm.
  Red's starling 44 has widened elm2 from 6 to 8 cm.
  A plate keeps ash2 at 3 cm.
  Red's starling 50 has widened ash3 from 4 to 6 cm.
  Blue's woodpecker 31 has widened oak3 from 3 to 4 cm.
  Blue's woodpecker 30 has widened ash4 from 3 to 4 cm.
  Blue's wren 17 leaves oak2 for good.

=== Spring 3 of 6 ===
Last year's birds settle again.
  1. Red's starling 50 leaves ash3 and takes ash1 from Red's woodpecker 23.
  2. Red's starling 46 leaves elm1 and takes ash3.
  3. Red's starling 44 leaves elm2 and takes ash4 from Blue's woodpecker 30.
  4. Blue's woodpecker 30, put out of ash4, takes fir1.
  5. Red's woodpecker 23, put out of ash1, has nowhere to go.
Order of picks: Red, Blue, Blue, Red.

Raised (+nesting): Red 23 (+15), Blue 34 (+13)
Plates left: Red 1, Blue 0

  Hole  Made  Entrance    cm     Tenant                Raises  Until
  oak1  1st   ##########  10     -
  oak2  5th   ##          2      -
  oak3  9th   ####+       4 > 5  Blue's woodpecker 31  5       summer 4
  ash1  2nd   ####++      4 > 6  Red's starling 50     5       summer 4
  ash2  7th   ###|        3      Blue's woodpecker 24  6       summer 3
  ash3  8th   ######++    6 > 8  Red's starling 46     5       summer 3
  ash4  10th  ####++      4 > 6  Red's starling 44     5       summer 4
  elm1  3rd   #######     7      -
  elm2  6th   ########    8      -
  fir1  4th   ####+       4 > 5  Blue's woodpecker 30  2       summer 4
  -           waiting            Red's woodpecker 23   0       summer 3

  Flock          Needs    If you draft it now
  owl 54         7-12 cm  raises 4 in oak1
  owl 53         7-12 cm  raises 4 in oak1
  woodpecker 36  3-6 cm   raises in its new hole: oak 5, ash 6, elm 4, fir 3
  woodpecker 35  3-6 cm   raises in its new hole: oak 5, ash 6, elm 4, fir 3
  wren 11        2-4 cm   raises 5 in oak2
  wren 10        2-4 cm   raises 5 in oak2

Still to pick in spring 3: Red, Blue, Blue, Red.

Red, which bird? (a number, or help)

Red drafts owl 54.
  1. Red's owl 54 takes oak1.

Raised (+nesting): Red 23 (+19), Blue 34 (+13)
Plates left: Red 1, Blue 0

  Hole  Made  Entrance    cm     Tenant                Raises  Until
  oak1  1st   ##########  10     Red's owl 54          4       the end
  oak2  5th   ##          2      -
  oak3  9th   ####+       4 > 5  Blue's woodpecker 31  5       summer 4
  ash1  2nd   ####++      4 > 6  Red's starling 50     5       summer 4
  ash2  7th   ###|        3      Blue's woodpecker 24  6       summer 3
  ash3  8th   ######++    6 > 8  Red's starling 46     5       summer 3
  ash4  10th  ####++      4 > 6  Red's starling 44     5       summer 4
  elm1  3rd   #######     7      -
  elm2  6th   ########    8      -
  fir1  4th   ####+       4 > 5  Blue's woodpecker 30  2       summer 4
  -           waiting            Red's woodpecker 23   0       summer 3

  Flock          Needs    If you draft it now
  owl 53         7-12 cm  raises 2 in elm1
  woodpecker 36  3-6 cm   raises in its new hole: oak 5, ash 6, elm 4, fir 3
  woodpecker 35  3-6 cm   raises in its new hole: oak 5, ash 6, elm 4, fir 3
  wren 11        2-4 cm   raises 5 in oak2
  wren 10        2-4 cm   raises 5 in oak2

Still to pick in spring 3: Blue, Blue, Red.

Blue, which bird? (a number, or help)

Blue drafts woodpecker 36.
  It drills ash5, a new hole in the ash.
  1. Blue's woodpecker 36 takes ash5.

Raised (+nesting): Red 23 (+19), Blue 34 (+19)
Plates left: Red 1, Blue 0

  Hole  Made  Entrance    cm     Tenant                Raises  Until
  oak1  1st   ##########  10     Red's owl 54          4       the end
  oak2  5th   ##          2      -
  oak3  9th   ####+       4 > 5  Blue's woodpecker 31  5       summer 4
  ash1  2nd   ####++      4 > 6  Red's starling 50     5       summer 4
  ash2  7th   ###|        3      Blue's woodpecker 24  6       summer 3
  ash3  8th   ######++    6 > 8  Red's starling 46     5       summer 3
  ash4  10th  ####++      4 > 6  Red's starling 44     5       summer 4
  ash5  11th  ###+        3 > 4  Blue's woodpecker 36  6       summer 5
  elm1  3rd   #######     7      -
  elm2  6th   ########    8      -
  fir1  4th   ####+       4 > 5  Blue's woodpecker 30  2       summer 4
  -           waiting            Red's woodpecker 23   0       summer 3

  Flock          Needs    If you draft it now
  owl 53         7-12 cm  raises 2 in elm1
  woodpecker 35  3-6 cm   raises in its new hole: oak 5, ash 6, elm 4, fir 3
  wren 11        2-4 cm   raises 5 in oak2
  wren 10        2-4 cm   raises 5 in oak2

Still to pick in spring 3: Blue, Red.

Blue, which bird? (a number, or help)

Blue drafts woodpecker 35.
  It drills ash6, a new hole in the ash.
  1. Blue's woodpecker 35 takes ash6.

Raised (+nesting): Red 23 (+19), Blue 34 (+25)
Plates left: Red 1, Blue 0

  Hole  Made  Entrance    cm     Tenant                Raises  Until
  oak1  1st   ##########  10     Red's owl 54          4       the end
  oak2  5th   ##          2      -
  oak3  9th   ####+       4 > 5  Blue's woodpecker 31  5       summer 4
  ash1  2nd   ####++      4 > 6  Red's starling 50     5       summer 4
  ash2  7th   ###|        3      Blue's woodpecker 24  6       summer 3
  ash3  8th   ######++    6 > 8  Red's starling 46     5       summer 3
  ash4  10th  ####++      4 > 6  Red's starling 44     5       summer 4
  ash5  11th  ###+        3 > 4  Blue's woodpecker 36  6       summer 5
  ash6  12th  ###+        3 > 4  Blue's woodpecker 35  6       summer 5
  elm1  3rd   #######     7      -
  elm2  6th   ########    8      -
  fir1  4th   ####+       4 > 5  Blue's woodpecker 30  2       summer 4
  -           waiting            Red's woodpecker 23   0       summer 3

  Flock    Needs    If you draft it now
  owl 53   7-12 cm  raises 2 in elm1
  wren 11  2-4 cm   raises 5 in oak2
  wren 10  2-4 cm   raises 5 in oak2

Still to pick in spring 3: Red.

Red, which bird? (a number, or help)

Red drafts wren 11.
  1. Red's wren 11 takes oak2.

  Hole  Made  Entrance    cm     Tenant                Raises  Until
  oak1  1st   ##########  10     Red's owl 54          4       the end
  oak2  5th   ##          2      Red's wren 11         5       summer 4
  oak3  9th   ####+       4 > 5  Blue's woodpecker 31  5       summer 4
  ash1  2nd   ####++      4 > 6  Red's starling 50     5       summer 4
  ash2  7th   ###|        3      Blue's woodpecker 24  6       summer 3
  ash3  8th   ######++    6 > 8  Red's starling 46     5       summer 3
  ash4  10th  ####++      4 > 6  Red's starling 44     5       summer 4
  ash5  11th  ###+        3 > 4  Blue's woodpecker 36  6       summer 5
  ash6  12th  ###+        3 > 4  Blue's woodpecker 35  6       summer 5
  elm1  3rd   #######     7      -
  elm2  6th   ########    8      -
  fir1  4th   ####+       4 > 5  Blue's woodpecker 30  2       summer 4
  -           waiting            Red's woodpecker 23   0       summer 3

Summer 3. The young leave their nests.
  Red raises 24 fledglings, for 47 in all.
  Blue raises 25 fledglings, for 59 in all.
Autumn 3.

Plates left: Red 1, Blue 0

  Hole  Made  Entrance    cm     Tenant                Raises  Until
  oak1  1st   ##########  10     Red's owl 54          4       the end
  oak2  5th   ##          2      Red's wren 11         5       summer 4
  oak3  9th   ####+       4 > 5  Blue's woodpecker 31  5       summer 4
  ash1  2nd   ####++      4 > 6  Red's starling 50     5       summer 4
  ash2  7th   ###|        3      Blue's woodpecker 24  6       summer 3
  ash3  8th   ######++    6 > 8  Red's starling 46     5       summer 3
  ash4  10th  ####++      4 > 6  Red's starling 44     5       summer 4
  ash5  11th  ###+        3 > 4  Blue's woodpecker 36  6       summer 5
  ash6  12th  ###+        3 > 4  Blue's woodpecker 35  6       summer 5
  elm1  3rd   #######     7      -
  elm2  6th   ########    8      -
  fir1  4th   ####+       4 > 5  Blue's woodpecker 30  2       summer 4
  -           waiting            Red's woodpecker 23   0       summer 3

Red may plate oak1, oak2, ash1, ash3 or ash4.

Red, plate a hole? (a hole's name, or pass)
  Red plates ash3.
Winter 3.
  Red's starling 50 has widened ash1 from 4 to 6 cm.
  Blue's woodpecker 30 has widened fir1 from 4 to 5 cm.
  A plate keeps ash2 at 3 cm.
  A plate keeps ash3 at 6 cm.
  Blue's woodpecker 31 has widened oak3 from 4 to 5 cm.
  Red's starling 44 has widened ash4 from 4 to 6 cm.
  Blue's woodpecker 36 has widened ash5 from 3 to 4 cm.
  Blue's woodpecker 35 has widened ash6 from 3 to 4 cm.
  Red's starling 46 leaves ash3 for good.
  Blue's woodpecker 24 leaves ash2 for good.
  Red's woodpecker 23 leaves the stand for good.

=== Spring 4 of 6 ===
Last year's birds settle again.
  1. Red's starling 44 leaves ash4 and takes ash3.
  2. Blue's woodpecker 30 leaves fir1 and takes ash4.
  3. Red's wren 11 leaves oak2 and takes ash2.
Order of picks: Red, Blue, Blue, Red.

Raised (+nesting): Red 47 (+20), Blue 59 (+23)

  Hole  Made  Entrance    cm     Tenant                Raises  Until
  oak1  1st   ##########  10     Red's owl 54          4       the end
  oak2  5th   ##          2      -
  oak3  9th   #####+      5 > 6  Blue's woodpecker 31  5       summer 4
  ash1  2nd   ######++    6 > 8  Red's starling 50     5       summer 4
  ash2  7th   ###|        3      Red's wren 11         6       summer 4
  ash3  8th   ######|     6      Red's starling 44     5       summer 4
  ash4  10th  ######+     6 > 7  Blue's woodpecker 30  6       summer 4
  ash5  11th  ####+       4 > 5  Blue's woodpecker 36  6       summer 5
  ash6  12th  ####+       4 > 5  Blue's woodpecker 35  6       summer 5
  elm1  3rd   #######     7      -
  elm2  6th   ########    8      -
  fir1  4th   #####       5      -

  Flock          Needs   If you draft it now
  starling 47    4-8 cm  raises 5 in ash3, 2 evictions
  starling 40    4-8 cm  raises 5 in ash4, 1 eviction
  starling 39    4-8 cm  raises 5 in ash4, 1 eviction
  woodpecker 34  3-6 cm  raises in its new hole: oak 5, ash 6, elm 4, fir 3
  woodpecker 25  3-6 cm  raises in its new hole: oak 5, ash 6, elm 4, fir 3
  woodpecker 19  3-6 cm  raises in its new hole: oak 5, ash 6, elm 4, fir 3

Still to pick in spring 4: Red, Blue, Blue, Red.

Red, which bird? (a number, or help)

Red drafts starling 47.
  1. Red's starling 47 takes ash3 from Red's starling 44.
  2. Red's starling 44, put out of ash3, takes ash4 from Blue's woodpecker 30.
  3. Blue's woodpecker 30, put out of ash4, takes fir1.

Raised (+nesting): Red 47 (+25), Blue 59 (+19)

  Hole  Made  Entrance    cm     Tenant                Raises  Until
  oak1  1st   ##########  10     Red's owl 54          4       the end
  oak2  5th   ##          2      -
  oak3  9th   #####+      5 > 6  Blue's woodpecker 31  5       summer 4
  ash1  2nd   ######++    6 > 8  Red's starling 50     5       summer 4
  ash2  7th   ###|        3      Red's wren 11         6       summer 4
  ash3  8th   ######|     6      Red's starling 47     5       the end
  ash4  10th  ######++    6 > 8  Red's starling 44     5       summer 4
  ash5  11th  ####+       4 > 5  Blue's woodpecker 36  6       summer 5
  ash6  12th  ####+       4 > 5  Blue's woodpecker 35  6       summer 5
  elm1  3rd   #######     7      -
  elm2  6th   ########    8      -
  fir1  4th   #####+      5 > 6  Blue's woodpecker 30  2       summer 4

  Flock          Needs   If you draft it now
  starling 40    4-8 cm  raises 5 in ash5, 3 evictions
  starling 39    4-8 cm  raises 5 in ash5, 3 evictions
  woodpecker 34  3-6 cm  raises in its new hole: oak 5, ash 6, elm 4, fir 3
  woodpecker 25  3-6 cm  raises in its new hole: oak 5, ash 6, elm 4, fir 3
  woodpecker 19  3-6 cm  raises in its new hole: oak 5, ash 6, elm 4, fir 3

Still to pick in spring 4: Blue, Blue, Red.

Blue, which bird? (a number, or help)

Blue drafts woodpecker 34.
  It drills oak4, a new hole in the Old Oak.
  1. Blue's woodpecker 34 takes oak4.

Raised (+nesting): Red 47 (+25), Blue 59 (+24)

  Hole  Made  Entrance    cm     Tenant                Raises  Until
  oak1  1st   ##########  10     Red's owl 54          4       the end
  oak2  5th   ##          2      -
  oak3  9th   #####+      5 > 6  Blue's woodpecker 31  5       summer 4
  oak4  13th  ###+        3 > 4  Blue's woodpecker 34  5       the end
  ash1  2nd   ######++    6 > 8  Red's starling 50     5       summer 4
  ash2  7th   ###|        3      Red's wren 11         6       summer 4
  ash3  8th   ######|     6      Red's starling 47     5       the end
  ash4  10th  ######++    6 > 8  Red's starling 44     5       summer 4
  ash5  11th  ####+       4 > 5  Blue's woodpecker 36  6       summer 5
  ash6  12th  ####+       4 > 5  Blue's woodpecker 35  6       summer 5
  elm1  3rd   #######     7      -
  elm2  6th   ########    8      -
  fir1  4th   #####+      5 > 6  Blue's woodpecker 30  2       summer 4

  Flock          Needs   If you draft it now
  starling 40    4-8 cm  raises 5 in ash5, 3 evictions
  starling 39    4-8 cm  raises 5 in ash5, 3 evictions
  woodpecker 25  3-6 cm  raises in its new hole: oak 5, ash 6, elm 4, fir 3
  woodpecker 19  3-6 cm  raises in its new hole: oak 5, ash 6, elm 4, fir 3

Still to pick in spring 4: Blue, Red.

Blue, which bird? (a number, or help)

Blue drafts woodpecker 25.
  It drills elm3, a new hole in the elm.
  1. Blue's woodpecker 25 takes elm3.

Raised (+nesting): Red 47 (+25), Blue 59 (+28)

  Hole  Made  Entrance    cm     Tenant                Raises  Until
  oak1  1st   ##########  10     Red's owl 54          4       the end
  oak2  5th   ##          2      -
  oak3  9th   #####+      5 > 6  Blue's woodpecker 31  5       summer 4
  oak4  13th  ###+        3 > 4  Blue's woodpecker 34  5       the end
  ash1  2nd   ######++    6 > 8  Red's starling 50     5       summer 4
  ash2  7th   ###|        3      Red's wren 11         6       summer 4
  ash3  8th   ######|     6      Red's starling 47     5       the end
  ash4  10th  ######++    6 > 8  Red's starling 44     5       summer 4
  ash5  11th  ####+       4 > 5  Blue's woodpecker 36  6       summer 5
  ash6  12th  ####+       4 > 5  Blue's woodpecker 35  6       summer 5
  elm1  3rd   #######     7      -
  elm2  6th   ########    8      -
  elm3  14th  ###+        3 > 4  Blue's woodpecker 25  4       the end
  fir1  4th   #####+      5 > 6  Blue's woodpecker 30  2       summer 4

  Flock          Needs   If you draft it now
  starling 40    4-8 cm  raises 5 in ash5, 3 evictions
  starling 39    4-8 cm  raises 5 in ash5, 3 evictions
  woodpecker 19  3-6 cm  raises in its new hole: oak 5, ash 6, elm 4, fir 3

Still to pick in spring 4: Red.

Red, which bird? (a number, or help)

Red drafts starling 40.
  1. Red's starling 40 takes ash5 from Blue's woodpecker 36.
  2. Blue's woodpecker 36, put out of ash5, takes fir1 from Blue's woodpecker 30.
  3. Blue's woodpecker 30, put out of fir1, takes ash2 from Red's wren 11.
  4. Red's wren 11, put out of ash2, takes oak2.

  Hole  Made  Entrance    cm     Tenant                Raises  Until
  oak1  1st   ##########  10     Red's owl 54          4       the end
  oak2  5th   ##          2      Red's wren 11         5       summer 4
  oak3  9th   #####+      5 > 6  Blue's woodpecker 31  5       summer 4
  oak4  13th  ###+        3 > 4  Blue's woodpecker 34  5       the end
  ash1  2nd   ######++    6 > 8  Red's starling 50     5       summer 4
  ash2  7th   ###|        3      Blue's woodpecker 30  2       summer 4
  ash3  8th   ######|     6      Red's starling 47     5       the end
  ash4  10th  ######++    6 > 8  Red's starling 44     5       summer 4
  ash5  11th  ####++      4 > 6  Red's starling 40     5       the end
  ash6  12th  ####+       4 > 5  Blue's woodpecker 35  6       summer 5
  elm1  3rd   #######     7      -
  elm2  6th   ########    8      -
  elm3  14th  ###+        3 > 4  Blue's woodpecker 25  4       the end
  fir1  4th   #####+      5 > 6  Blue's woodpecker 36  2       summer 5

Summer 4. The young leave their nests.
  Red raises 29 fledglings, for 76 in all.
  Blue raises 24 fledglings, for 83 in all.
Winter 4.
  Red's starling 50 has widened ash1 from 6 to 8 cm.
  Blue's woodpecker 36 has widened fir1 from 5 to 6 cm.
  A plate keeps ash2 at 3 cm.
  A plate keeps ash3 at 6 cm.
  Blue's woodpecker 31 has widened oak3 from 5 to 6 cm.
  Red's starling 44 has widened ash4 from 6 to 8 cm.
  Red's starling 40 has widened ash5 from 4 to 6 cm.
  Blue's woodpecker 35 has widened ash6 from 4 to 5 cm.
  Blue's woodpecker 34 has widened oak4 from 3 to 4 cm.
  Blue's woodpecker 25 has widened elm3 from 3 to 4 cm.
  Red's starling 50 leaves ash1 for good.
  Red's starling 44 leaves ash4 for good.
  Blue's woodpecker 31 leaves oak3 for good.
  Blue's woodpecker 30 leaves ash2 for good.
  Red's wren 11 leaves oak2 for good.

=== Spring 5 of 6 ===
Last year's birds settle again.
  1. Red's starling 47 leaves ash3 and takes ash1.
  2. Red's starling 40 leaves ash5 and takes ash3.
  3. Blue's woodpecker 36 leaves fir1 and takes ash5.
Order of picks: Red, Blue, Blue, Red.

Raised (+nesting): Red 76 (+14), Blue 83 (+21)

  Hole  Made  Entrance    cm      Tenant                Raises  Until
  oak1  1st   ##########  10      Red's owl 54          4       the end
  oak2  5th   ##          2       -
  oak3  9th   ######      6       -
  oak4  13th  ####+       4 > 5   Blue's woodpecker 34  5       the end
  ash1  2nd   ########++  8 > 10  Red's starling 47     5       the end
  ash2  7th   ###|        3       -
  ash3  8th   ######|     6       Red's starling 40     5       the end
  ash4  10th  ########    8       -
  ash5  11th  ######+     6 > 7   Blue's woodpecker 36  6       summer 5
  ash6  12th  #####+      5 > 6   Blue's woodpecker 35  6       summer 5
  elm1  3rd   #######     7       -
  elm2  6th   ########    8       -
  elm3  14th  ####+       4 > 5   Blue's woodpecker 25  4       the end
  fir1  4th   ######      6       -

  Flock          Needs   If you draft it now
  starling 38    4-8 cm  raises 5 in ash4
  woodpecker 33  3-6 cm  raises in its new hole: oak 5, ash 6, elm 4, fir 3
  woodpecker 32  3-6 cm  raises in its new hole: oak 5, ash 6, elm 4, fir 3
  woodpecker 27  3-6 cm  raises in its new hole: oak 5, ash 6, elm 4, fir 3
  wren 16        2-4 cm  raises 6 in ash2
  wren 13        2-4 cm  raises 6 in ash2

Still to pick in spring 5: Red, Blue, Blue, Red.

Red, which bird? (a number, or help)

Red drafts starling 38.
  1. Red's starling 38 takes ash4.

Raised (+nesting): Red 76 (+19), Blue 83 (+21)

  Hole  Made  Entrance    cm      Tenant                Raises  Until
  oak1  1st   ##########  10      Red's owl 54          4       the end
  oak2  5th   ##          2       -
  oak3  9th   ######      6       -
  oak4  13th  ####+       4 > 5   Blue's woodpecker 34  5       the end
  ash1  2nd   ########++  8 > 10  Red's starling 47     5       the end
  ash2  7th   ###|        3       -
  ash3  8th   ######|     6       Red's starling 40     5       the end
  ash4  10th  ########++  8 > 10  Red's starling 38     5       the end
  ash5  11th  ######+     6 > 7   Blue's woodpecker 36  6       summer 5
  ash6  12th  #####+      5 > 6   Blue's woodpecker 35  6       summer 5
  elm1  3rd   #######     7       -
  elm2  6th   ########    8       -
  elm3  14th  ####+       4 > 5   Blue's woodpecker 25  4       the end
  fir1  4th   ######      6       -

  Flock          Needs   If you draft it now
  woodpecker 33  3-6 cm  raises in its new hole: oak 5, ash 6, elm 4, fir 3
  woodpecker 32  3-6 cm  raises in its new hole: oak 5, ash 6, elm 4, fir 3
  woodpecker 27  3-6 cm  raises in its new hole: oak 5, ash 6, elm 4, fir 3
  wren 16        2-4 cm  raises 6 in ash2
  wren 13        2-4 cm  raises 6 in ash2

Still to pick in spring 5: Blue, Blue, Red.

Blue, which bird? (a number, or help)

Blue drafts woodpecker 33.
  It drills ash7, a new hole in the ash.
  1. Blue's woodpecker 33 takes ash7.

Raised (+nesting): Red 76 (+19), Blue 83 (+27)

  Hole  Made  Entrance    cm      Tenant                Raises  Until
  oak1  1st   ##########  10      Red's owl 54          4       the end
  oak2  5th   ##          2       -
  oak3  9th   ######      6       -
  oak4  13th  ####+       4 > 5   Blue's woodpecker 34  5       the end
  ash1  2nd   ########++  8 > 10  Red's starling 47     5       the end
  ash2  7th   ###|        3       -
  ash3  8th   ######|     6       Red's starling 40     5       the end
  ash4  10th  ########++  8 > 10  Red's starling 38     5       the end
  ash5  11th  ######+     6 > 7   Blue's woodpecker 36  6       summer 5
  ash6  12th  #####+      5 > 6   Blue's woodpecker 35  6       summer 5
  ash7  15th  ###+        3 > 4   Blue's woodpecker 33  6       the end
  elm1  3rd   #######     7       -
  elm2  6th   ########    8       -
  elm3  14th  ####+       4 > 5   Blue's woodpecker 25  4       the end
  fir1  4th   ######      6       -

  Flock          Needs   If you draft it now
  woodpecker 32  3-6 cm  raises in its new hole: oak 5, ash 6, elm 4, fir 3
  woodpecker 27  3-6 cm  raises in its new hole: oak 5, ash 6, elm 4, fir 3
  wren 16        2-4 cm  raises 6 in ash2
  wren 13        2-4 cm  raises 6 in ash2

Still to pick in spring 5: Blue, Red.

Blue, which bird? (a number, or help)

Blue drafts wren 16.
  1. Blue's wren 16 takes ash2.

Raised (+nesting): Red 76 (+19), Blue 83 (+33)

  Hole  Made  Entrance    cm      Tenant                Raises  Until
  oak1  1st   ##########  10      Red's owl 54          4       the end
  oak2  5th   ##          2       -
  oak3  9th   ######      6       -
  oak4  13th  ####+       4 > 5   Blue's woodpecker 34  5       the end
  ash1  2nd   ########++  8 > 10  Red's starling 47     5       the end
  ash2  7th   ###|        3       Blue's wren 16        6       the end
  ash3  8th   ######|     6       Red's starling 40     5       the end
  ash4  10th  ########++  8 > 10  Red's starling 38     5       the end
  ash5  11th  ######+     6 > 7   Blue's woodpecker 36  6       summer 5
  ash6  12th  #####+      5 > 6   Blue's woodpecker 35  6       summer 5
  ash7  15th  ###+        3 > 4   Blue's woodpecker 33  6       the end
  elm1  3rd   #######     7       -
  elm2  6th   ########    8       -
  elm3  14th  ####+       4 > 5   Blue's woodpecker 25  4       the end
  fir1  4th   ######      6       -

  Flock          Needs   If you draft it now
  woodpecker 32  3-6 cm  raises in its new hole: oak 5, ash 6, elm 4, fir 3
  woodpecker 27  3-6 cm  raises in its new hole: oak 5, ash 6, elm 4, fir 3
  wren 13        2-4 cm  raises 5 in oak2

Still to pick in spring 5: Red.

Red, which bird? (a number, or help)

Red drafts wren 13.
  1. Red's wren 13 takes oak2.

  Hole  Made  Entrance    cm      Tenant                Raises  Until
  oak1  1st   ##########  10      Red's owl 54          4       the end
  oak2  5th   ##          2       Red's wren 13         5       the end
  oak3  9th   ######      6       -
  oak4  13th  ####+       4 > 5   Blue's woodpecker 34  5       the end
  ash1  2nd   ########++  8 > 10  Red's starling 47     5       the end
  ash2  7th   ###|        3       Blue's wren 16        6       the end
  ash3  8th   ######|     6       Red's starling 40     5       the end
  ash4  10th  ########++  8 > 10  Red's starling 38     5       the end
  ash5  11th  ######+     6 > 7   Blue's woodpecker 36  6       summer 5
  ash6  12th  #####+      5 > 6   Blue's woodpecker 35  6       summer 5
  ash7  15th  ###+        3 > 4   Blue's woodpecker 33  6       the end
  elm1  3rd   #######     7       -
  elm2  6th   ########    8       -
  elm3  14th  ####+       4 > 5   Blue's woodpecker 25  4       the end
  fir1  4th   ######      6       -

Summer 5. The young leave their nests.
  Red raises 24 fledglings, for 100 in all.
  Blue raises 33 fledglings, for 116 in all.
Winter 5.
  Red's starling 47 has widened ash1 from 8 to 10 cm.
  A plate keeps ash3 at 6 cm.
  Red's starling 38 has widened ash4 from 8 to 10 cm.
  Blue's woodpecker 36 has widened ash5 from 6 to 7 cm.
  Blue's woodpecker 35 has widened ash6 from 5 to 6 cm.
  Blue's woodpecker 34 has widened oak4 from 4 to 5 cm.
  Blue's woodpecker 25 has widened elm3 from 4 to 5 cm.
  Blue's woodpecker 33 has widened ash7 from 3 to 4 cm.
  Blue's woodpecker 36 leaves ash5 for good.
  Blue's woodpecker 35 leaves ash6 for good.

=== Spring 6 of 6 ===
Last year's birds settle again.
  1. Red's starling 47, finding ash1 too wide, takes ash3 from Red's starling 40.
  2. Red's starling 40, put out of ash3, takes ash5.
  3. Red's starling 38, finding ash4 too wide, takes ash6.
Order of picks: Red, Blue, Blue, Red.

Raised (+nesting): Red 100 (+24), Blue 116 (+21)

  Hole  Made  Entrance    cm  Tenant                Raises  Until
  oak1  1st   ##########  10  Red's owl 54          4       the end
  oak2  5th   ##          2   Red's wren 13         5       the end
  oak3  9th   ######      6   -
  oak4  13th  #####       5   Blue's woodpecker 34  5       the end
  ash1  2nd   ##########  10  -
  ash2  7th   ###|        3   Blue's wren 16        6       the end
  ash3  8th   ######|     6   Red's starling 47     5       the end
  ash4  10th  ##########  10  -
  ash5  11th  #######     7   Red's starling 40     5       the end
  ash6  12th  ######      6   Red's starling 38     5       the end
  ash7  15th  ####        4   Blue's woodpecker 33  6       the end
  elm1  3rd   #######     7   -
  elm2  6th   ########    8   -
  elm3  14th  #####       5   Blue's woodpecker 25  4       the end
  fir1  4th   ######      6   -

  Flock          Needs    If you draft it now
  owl 59         7-12 cm  raises 4 in oak1, 1 eviction
  owl 58         7-12 cm  raises 4 in oak1, 1 eviction
  owl 56         7-12 cm  raises 4 in oak1, 1 eviction
  woodpecker 21  3-6 cm   raises in its new hole: oak 5, ash 6, elm 4, fir 3
  wren 8         2-4 cm   waits for a hole
  wren 4         2-4 cm   waits for a hole

Still to pick in spring 6: Red, Blue, Blue, Red.

Red, which bird? (a number, or help)

Red drafts owl 59.
  1. Red's owl 59 takes oak1 from Red's owl 54.
  2. Red's owl 54, put out of oak1, takes elm1.

Raised (+nesting): Red 100 (+26), Blue 116 (+21)

  Hole  Made  Entrance    cm  Tenant                Raises  Until
  oak1  1st   ##########  10  Red's owl 59          4       the end
  oak2  5th   ##          2   Red's wren 13         5       the end
  oak3  9th   ######      6   -
  oak4  13th  #####       5   Blue's woodpecker 34  5       the end
  ash1  2nd   ##########  10  -
  ash2  7th   ###|        3   Blue's wren 16        6       the end
  ash3  8th   ######|     6   Red's starling 47     5       the end
  ash4  10th  ##########  10  -
  ash5  11th  #######     7   Red's starling 40     5       the end
  ash6  12th  ######      6   Red's starling 38     5       the end
  ash7  15th  ####        4   Blue's woodpecker 33  6       the end
  elm1  3rd   #######     7   Red's owl 54          2       the end
  elm2  6th   ########    8   -
  elm3  14th  #####       5   Blue's woodpecker 25  4       the end
  fir1  4th   ######      6   -

  Flock          Needs    If you draft it now
  owl 58         7-12 cm  raises 2 in elm1, 1 eviction
  owl 56         7-12 cm  raises 2 in elm1, 1 eviction
  woodpecker 21  3-6 cm   raises in its new hole: oak 5, ash 6, elm 4, fir 3
  wren 8         2-4 cm   waits for a hole
  wren 4         2-4 cm   waits for a hole

Still to pick in spring 6: Blue, Blue, Red.

Blue, which bird? (a number, or help)

Blue drafts owl 58.
  1. Blue's owl 58 takes elm1 from Red's owl 54.
  2. Red's owl 54, put out of elm1, takes elm2.

Raised (+nesting): Red 100 (+26), Blue 116 (+23)

  Hole  Made  Entrance    cm  Tenant                Raises  Until
  oak1  1st   ##########  10  Red's owl 59          4       the end
  oak2  5th   ##          2   Red's wren 13         5       the end
  oak3  9th   ######      6   -
  oak4  13th  #####       5   Blue's woodpecker 34  5       the end
  ash1  2nd   ##########  10  -
  ash2  7th   ###|        3   Blue's wren 16        6       the end
  ash3  8th   ######|     6   Red's starling 47     5       the end
  ash4  10th  ##########  10  -
  ash5  11th  #######     7   Red's starling 40     5       the end
  ash6  12th  ######      6   Red's starling 38     5       the end
  ash7  15th  ####        4   Blue's woodpecker 33  6       the end
  elm1  3rd   #######     7   Blue's owl 58         2       the end
  elm2  6th   ########    8   Red's owl 54          2       the end
  elm3  14th  #####       5   Blue's woodpecker 25  4       the end
  fir1  4th   ######      6   -

  Flock          Needs    If you draft it now
  owl 56         7-12 cm  raises 2 in elm2, 1 eviction
  woodpecker 21  3-6 cm   raises in its new hole: oak 5, ash 6, elm 4, fir 3
  wren 8         2-4 cm   waits for a hole
  wren 4         2-4 cm   waits for a hole

Still to pick in spring 6: Blue, Red.

Blue, which bird? (a number, or help)

Blue drafts wren 8.
  It finds no hole that it can win, and waits.

Raised (+nesting): Red 100 (+26), Blue 116 (+23)

  Hole  Made  Entrance    cm  Tenant                Raises  Until
  oak1  1st   ##########  10  Red's owl 59          4       the end
  oak2  5th   ##          2   Red's wren 13         5       the end
  oak3  9th   ######      6   -
  oak4  13th  #####       5   Blue's woodpecker 34  5       the end
  ash1  2nd   ##########  10  -
  ash2  7th   ###|        3   Blue's wren 16        6       the end
  ash3  8th   ######|     6   Red's starling 47     5       the end
  ash4  10th  ##########  10  -
  ash5  11th  #######     7   Red's starling 40     5       the end
  ash6  12th  ######      6   Red's starling 38     5       the end
  ash7  15th  ####        4   Blue's woodpecker 33  6       the end
  elm1  3rd   #######     7   Blue's owl 58         2       the end
  elm2  6th   ########    8   Red's owl 54          2       the end
  elm3  14th  #####       5   Blue's woodpecker 25  4       the end
  fir1  4th   ######      6   -
  -           waiting         Blue's wren 8         0       the end

  Flock          Needs    If you draft it now
  owl 56         7-12 cm  raises 2 in elm2, 1 eviction
  woodpecker 21  3-6 cm   raises in its new hole: oak 5, ash 6, elm 4, fir 3
  wren 4         2-4 cm   waits for a hole

Still to pick in spring 6: Red.

Red, which bird? (a number, or help)

Red drafts woodpecker 21.
  It drills fir2, a new hole in the fir.
  1. Red's woodpecker 21 takes fir2.

  Hole  Made  Entrance    cm  Tenant                Raises  Until
  oak1  1st   ##########  10  Red's owl 59          4       the end
  oak2  5th   ##          2   Red's wren 13         5       the end
  oak3  9th   ######      6   -
  oak4  13th  #####       5   Blue's woodpecker 34  5       the end
  ash1  2nd   ##########  10  -
  ash2  7th   ###|        3   Blue's wren 16        6       the end
  ash3  8th   ######|     6   Red's starling 47     5       the end
  ash4  10th  ##########  10  -
  ash5  11th  #######     7   Red's starling 40     5       the end
  ash6  12th  ######      6   Red's starling 38     5       the end
  ash7  15th  ####        4   Blue's woodpecker 33  6       the end
  elm1  3rd   #######     7   Blue's owl 58         2       the end
  elm2  6th   ########    8   Red's owl 54          2       the end
  elm3  14th  #####       5   Blue's woodpecker 25  4       the end
  fir1  4th   ######      6   -
  fir2  16th  ###         3   Red's woodpecker 21   3       the end
  -           waiting         Blue's wren 8         0       the end

Summer 6. The young leave their nests.
  Red raises 29 fledglings, for 129 in all.
  Blue raises 23 fledglings, for 139 in all.

Fledglings raised: Red 129, Blue 139.
Blue wins!

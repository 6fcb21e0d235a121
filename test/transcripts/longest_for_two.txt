Tenants of the Old Oak (seed 5)

Draft 2 birds a spring, for 10 springs. Whoever raises the most fledglings wins.

  Bird        Strength  Entrance  Widens  Stays      oak  ash  elm  fir
  wren        1-18      2-4 cm    -       2 springs  5    6    7    4
  woodpecker  19-36     3-6 cm    +1 cm   3 springs  2    2    2    2
    own hole                                         5    6    4    3
  starling    37-51     4-8 cm    +2 cm   3 springs  4    5    3    2
  owl         52-60     7-12 cm   -       4 springs  4    1    2    3

- A bird's number is its strength. Under each tree is how many fledglings
  it raises there each summer.
- A bird takes the hole that fits it where it raises the most, and of two
  that are as good, the one that was made first. If a weaker bird is there,
  even one of yours, that bird is put out and goes to its own next choice.
- A bird with no hole waits, and moves in as soon as it can win one.
- A woodpecker drills a 3 cm hole as it arrives, in a tree that you choose.
  It raises more there than elsewhere, for as long as it can keep it.
- Each year, tenants widen their holes, and holes never shrink. Then birds
  whose time is up leave, and the rest settle again.
- Whoever trails picks first and last.
- Each autumn, from the leader down, you may spend one of your plates on a
  hole where your bird nests. That hole, marked |, never widens again.

Type one of these:
  41          draft bird 41
  23 fir      draft woodpecker 23, and drill in the fir (or oak, ash or elm)
  try 41      see the chain that a pick would set off, without making it
  ash2        in autumn, fit a plate to ash2
  pass        in autumn, keep your plates
  try ash2    in autumn, see what winter would bring (or try pass)
  hint        ask what a computer player would pick
  look        show the holes and the flock again
  rules       show the rules
  help        show this list
  quit        leave the game

You play Red.
You play Blue.

=== Spring 1 of 10 ===
Order of picks: Blue, Red, Red, Blue.

Raised (+nesting): Red 0 (+0), Blue 0 (+0)
Plates left: Red 5, Blue 5

  Hole  Made  Entrance  cm  Tenant  Raises  Until
  oak1  1st   ########  8   -
  oak2  5th   ##        2   -
  ash1  2nd   ###       3   -
  elm1  3rd   #####     5   -
  elm2  6th   ######    6   -
  fir1  4th   ####      4   -

  Flock          Needs    If you draft it now
  owl 60         7-12 cm  raises 4 in oak1
  starling 46    4-8 cm   raises 4 in oak1
  starling 37    4-8 cm   raises 4 in oak1
  woodpecker 24  3-6 cm   raises in its new hole: oak 5, ash 6, elm 4, fir 3
  woodpecker 23  3-6 cm   raises in its new hole: oak 5, ash 6, elm 4, fir 3
  wren 17        2-4 cm   raises 6 in ash1

Still to pick in spring 1: Blue, Red, Red, Blue.

Blue, which bird? (a number, or help)

Blue drafts starling 46.
  1. Blue's starling 46 takes oak1.

Raised (+nesting): Red 0 (+0), Blue 0 (+4)
Plates left: Red 5, Blue 5

  Hole  Made  Entrance    cm      Tenant              Raises  Until
  oak1  1st   ########++  8 > 10  Blue's starling 46  4       summer 3
  oak2  5th   ##          2       -
  ash1  2nd   ###         3       -
  elm1  3rd   #####       5       -
  elm2  6th   ######      6       -
  fir1  4th   ####        4       -

  Flock          Needs    If you draft it now
  owl 60         7-12 cm  raises 4 in oak1, 1 eviction
  starling 37    4-8 cm   raises 3 in elm1
  woodpecker 24  3-6 cm   raises in its new hole: oak 5, ash 6, elm 4, fir 3
  woodpecker 23  3-6 cm   raises in its new hole: oak 5, ash 6, elm 4, fir 3
  wren 17        2-4 cm   raises 6 in ash1

Still to pick in spring 1: Red, Red, Blue.

Red, which bird? (a number, or help)

Red drafts woodpecker 24.
  It drills oak3, a new hole in the Old Oak.
  1. Red's woodpecker 24 takes oak3.

Raised (+nesting): Red 0 (+5), Blue 0 (+4)
Plates left: Red 5, Blue 5

  Hole  Made  Entrance    cm      Tenant               Raises  Until
  oak1  1st   ########++  8 > 10  Blue's starling 46   4       summer 3
  oak2  5th   ##          2       -
  oak3  7th   ###+        3 > 4   Red's woodpecker 24  5       summer 3
  ash1  2nd   ###         3       -
  elm1  3rd   #####       5       -
  elm2  6th   ######      6       -
  fir1  4th   ####        4       -

  Flock          Needs    If you draft it now
  owl 60         7-12 cm  raises 4 in oak1, 1 eviction
  starling 37    4-8 cm   raises 3 in elm1
  woodpecker 23  3-6 cm   raises in its new hole: oak 5, ash 6, elm 4, fir 3
  wren 17        2-4 cm   raises 6 in ash1

Still to pick in spring 1: Red, Blue.

Red, which bird? (a number, or help)

Red drafts wren 17.
  1. Red's wren 17 takes ash1.

Raised (+nesting): Red 0 (+11), Blue 0 (+4)
Plates left: Red 5, Blue 5

  Hole  Made  Entrance    cm      Tenant               Raises  Until
  oak1  1st   ########++  8 > 10  Blue's starling 46   4       summer 3
  oak2  5th   ##          2       -
  oak3  7th   ###+        3 > 4   Red's woodpecker 24  5       summer 3
  ash1  2nd   ###         3       Red's wren 17        6       summer 2
  elm1  3rd   #####       5       -
  elm2  6th   ######      6       -
  fir1  4th   ####        4       -

  Flock          Needs    If you draft it now
  owl 60         7-12 cm  raises 4 in oak1, 1 eviction
  starling 37    4-8 cm   raises 3 in elm1
  woodpecker 23  3-6 cm   raises in its new hole: oak 5, ash 6, elm 4, fir 3

Still to pick in spring 1: Blue.

Blue, which bird? (a number, or help)

Blue drafts starling 37.
  1. Blue's starling 37 takes elm1.

  Hole  Made  Entrance    cm      Tenant               Raises  Until
  oak1  1st   ########++  8 > 10  Blue's starling 46   4       summer 3
  oak2  5th   ##          2       -
  oak3  7th   ###+        3 > 4   Red's woodpecker 24  5       summer 3
  ash1  2nd   ###         3       Red's wren 17        6       summer 2
  elm1  3rd   #####++     5 > 7   Blue's starling 37   3       summer 3
  elm2  6th   ######      6       -
  fir1  4th   ####        4       -

Summer 1. The young leave their nests.
  Red raises 11 fledglings, for 11 in all.
  Blue raises 7 fledglings, for 7 in all.
Autumn 1.

Plates left: Red 5, Blue 5

  Hole  Made  Entrance    cm      Tenant               Raises  Until
  oak1  1st   ########++  8 > 10  Blue's starling 46   4       summer 3
  oak2  5th   ##          2       -
  oak3  7th   ###+        3 > 4   Red's woodpecker 24  5       summer 3
  ash1  2nd   ###         3       Red's wren 17        6       summer 2
  elm1  3rd   #####++     5 > 7   Blue's starling 37   3       summer 3
  elm2  6th   ######      6       -
  fir1  4th   ####        4       -

Red may plate oak3 or ash1.

Red, plate a hole? (a hole's name, or pass)
  Red passes.

Plates left: Red 5, Blue 5

  Hole  Made  Entrance    cm      Tenant               Raises  Until
  oak1  1st   ########++  8 > 10  Blue's starling 46   4       summer 3
  oak2  5th   ##          2       -
  oak3  7th   ###+        3 > 4   Red's woodpecker 24  5       summer 3
  ash1  2nd   ###         3       Red's wren 17        6       summer 2
  elm1  3rd   #####++     5 > 7   Blue's starling 37   3       summer 3
  elm2  6th   ######      6       -
  fir1  4th   ####        4       -

Blue may plate oak1 or elm1.

Blue, plate a hole? (a hole's name, or pass)
  Blue passes.
Winter 1.
  Blue's starling 46 has widened oak1 from 8 to 10 cm.
  Blue's starling 37 has widened elm1 from 5 to 7 cm.
  Red's woodpecker 24 has widened oak3 from 3 to 4 cm.

=== Spring 2 of 10 ===
Last year's birds settle again.
  1. Blue's starling 46, finding oak1 too wide, takes oak3 from Red's woodpecker 24.
  2. Red's woodpecker 24, put out of oak3, takes ash1 from Red's wren 17.
  3. Red's wren 17, put out of ash1, takes oak2.
Order of picks: Blue, Red, Red, Blue.

Raised (+nesting): Red 11 (+7), Blue 7 (+7)
Plates left: Red 5, Blue 5

  Hole  Made  Entrance    cm     Tenant               Raises  Until
  oak1  1st   ##########  10     -
  oak2  5th   ##          2      Red's wren 17        5       summer 2
  oak3  7th   ####++      4 > 6  Blue's starling 46   4       summer 3
  ash1  2nd   ###+        3 > 4  Red's woodpecker 24  2       summer 3
  elm1  3rd   #######++   7 > 9  Blue's starling 37   3       summer 3
  elm2  6th   ######      6      -
  fir1  4th   ####        4      -

  Flock          Needs   If you draft it now
  starling 50    4-8 cm  raises 4 in oak3, 2 evictions
  starling 44    4-8 cm  raises 3 in elm1, 1 eviction
  starling 41    4-8 cm  raises 3 in elm1, 1 eviction
  woodpecker 31  3-6 cm  raises in its new hole: oak 5, ash 6, elm 4, fir 3
  woodpecker 30  3-6 cm  raises in its new hole: oak 5, ash 6, elm 4, fir 3
  woodpecker 22  3-6 cm  raises in its new hole: oak 5, ash 6, elm 4, fir 3

Still to pick in spring 2: Blue, Red, Red, Blue.

Blue, which bird? (a number, or help)

Blue drafts starling 44.
  1. Blue's starling 44 takes elm1 from Blue's starling 37.
  2. Blue's starling 37, put out of elm1, takes elm2.

Raised (+nesting): Red 11 (+7), Blue 7 (+10)
Plates left: Red 5, Blue 5

  Hole  Made  Entrance    cm     Tenant               Raises  Until
  oak1  1st   ##########  10     -
  oak2  5th   ##          2      Red's wren 17        5       summer 2
  oak3  7th   ####++      4 > 6  Blue's starling 46   4       summer 3
  ash1  2nd   ###+        3 > 4  Red's woodpecker 24  2       summer 3
  elm1  3rd   #######++   7 > 9  Blue's starling 44   3       summer 4
  elm2  6th   ######++    6 > 8  Blue's starling 37   3       summer 3
  fir1  4th   ####        4      -

  Flock          Needs   If you draft it now
  starling 50    4-8 cm  raises 4 in oak3, 3 evictions
  starling 41    4-8 cm  raises 3 in elm2, 1 eviction
  woodpecker 31  3-6 cm  raises in its new hole: oak 5, ash 6, elm 4, fir 3
  woodpecker 30  3-6 cm  raises in its new hole: oak 5, ash 6, elm 4, fir 3
  woodpecker 22  3-6 cm  raises in its new hole: oak 5, ash 6, elm 4, fir 3

Still to pick in spring 2: Red, Red, Blue.

Red, which bird? (a number, or help)

Red drafts starling 50.
  1. Red's starling 50 takes oak3 from Blue's starling 46.
  2. Blue's starling 46, put out of oak3, takes elm1 from Blue's starling 44.
  3. Blue's starling 44, put out of elm1, takes elm2 from Blue's starling 37.
  4. Blue's starling 37, put out of elm2, takes fir1.

Raised (+nesting): Red 11 (+11), Blue 7 (+8)
Plates left: Red 5, Blue 5

  Hole  Made  Entrance    cm     Tenant               Raises  Until
  oak1  1st   ##########  10     -
  oak2  5th   ##          2      Red's wren 17        5       summer 2
  oak3  7th   ####++      4 > 6  Red's starling 50    4       summer 4
  ash1  2nd   ###+        3 > 4  Red's woodpecker 24  2       summer 3
  elm1  3rd   #######++   7 > 9  Blue's starling 46   3       summer 3
  elm2  6th   ######++    6 > 8  Blue's starling 44   3       summer 4
  fir1  4th   ####++      4 > 6  Blue's starling 37   2       summer 3

  Flock          Needs   If you draft it now
  starling 41    4-8 cm  raises 2 in fir1, 1 eviction
  woodpecker 31  3-6 cm  raises in its new hole: oak 5, ash 6, elm 4, fir 3
  woodpecker 30  3-6 cm  raises in its new hole: oak 5, ash 6, elm 4, fir 3
  woodpecker 22  3-6 cm  raises in its new hole: oak 5, ash 6, elm 4, fir 3

Still to pick in spring 2: Red, Blue.

Red, which bird? (a number, or help)

Red drafts starling 41.
  1. Red's starling 41 takes fir1 from Blue's starling 37.
  2. Blue's starling 37, put out of fir1, has nowhere to go.

Raised (+nesting): Red 11 (+13), Blue 7 (+6)
Plates left: Red 5, Blue 5

  Hole  Made  Entrance    cm     Tenant               Raises  Until
  oak1  1st   ##########  10     -
  oak2  5th   ##          2      Red's wren 17        5       summer 2
  oak3  7th   ####++      4 > 6  Red's starling 50    4       summer 4
  ash1  2nd   ###+        3 > 4  Red's woodpecker 24  2       summer 3
  elm1  3rd   #######++   7 > 9  Blue's starling 46   3       summer 3
  elm2  6th   ######++    6 > 8  Blue's starling 44   3       summer 4
  fir1  4th   ####++      4 > 6  Red's starling 41    2       summer 4
  -           waiting            Blue's starling 37   0       summer 3

  Flock          Needs   If you draft it now
  woodpecker 31  3-6 cm  raises in its new hole: oak 5, ash 6, elm 4, fir 3
  woodpecker 30  3-6 cm  raises in its new hole: oak 5, ash 6, elm 4, fir 3
  woodpecker 22  3-6 cm  raises in its new hole: oak 5, ash 6, elm 4, fir 3

Still to pick in spring 2: Blue.

Blue, which bird? (a number, or help)

Blue drafts woodpecker 31.
  It drills ash2, a new hole in the ash.
  1. Blue's woodpecker 31 takes ash2.

  Hole  Made  Entrance    cm     Tenant                Raises  Until
  oak1  1st   ##########  10     -
  oak2  5th   ##          2      Red's wren 17         5       summer 2
  oak3  7th   ####++      4 > 6  Red's starling 50     4       summer 4
  ash1  2nd   ###+        3 > 4  Red's woodpecker 24   2       summer 3
  ash2  8th   ###+        3 > 4  Blue's woodpecker 31  6       summer 4
  elm1  3rd   #######++   7 > 9  Blue's starling 46    3       summer 3
  elm2  6th   ######++    6 > 8  Blue's starling 44    3       summer 4
  fir1  4th   ####++      4 > 6  Red's starling 41     2       summer 4
  -           waiting            Blue's starling 37    0       summer 3

Summer 2. The young leave their nests.
  Red raises 13 fledglings, for 24 in all.
  Blue raises 12 fledglings, for 19 in all.
Autumn 2.

Plates left: Red 5, Blue 5

  Hole  Made  Entrance    cm     Tenant                Raises  Until
  oak1  1st   ##########  10     -
  oak2  5th   ##          2      Red's wren 17         5       summer 2
  oak3  7th   ####++      4 > 6  Red's starling 50     4       summer 4
  ash1  2nd   ###+        3 > 4  Red's woodpecker 24   2       summer 3
  ash2  8th   ###+        3 > 4  Blue's woodpecker 31  6       summer 4
  elm1  3rd   #######++   7 > 9  Blue's starling 46    3       summer 3
  elm2  6th   ######++    6 > 8  Blue's starling 44    3       summer 4
  fir1  4th   ####++      4 > 6  Red's starling 41     2       summer 4
  -           waiting            Blue's starling 37    0       summer 3

Red may plate oak2, oak3, ash1 or fir1.

Red, plate a hole? (a hole's name, or pass)
  Red passes.

Plates left: Red 5, Blue 5

  Hole  Made  Entrance    cm     Tenant                Raises  Until
  oak1  1st   ##########  10     -
  oak2  5th   ##          2      Red's wren 17         5       summer 2
  oak3  7th   ####++      4 > 6  Red's starling 50     4       summer 4
  ash1  2nd   ###+        3 > 4  Red's woodpecker 24   2       summer 3
  ash2  8th   ###+        3 > 4  Blue's woodpecker 31  6       summer 4
  elm1  3rd   #######++   7 > 9  Blue's starling 46    3       summer 3
  elm2  6th   ######++    6 > 8  Blue's starling 44    3       summer 4
  fir1  4th   ####++      4 > 6  Red's starling 41     2       summer 4
  -           waiting            Blue's starling 37    0       summer 3

Blue may plate ash2, elm1 or elm2.

Blue, plate a hole? (a hole's name, or pass)
  Blue passes.
Winter 2.
  Red's woodpecker 24 has widened ash1 from 3 to 4 cm.
  Blue's starling 46 has widened elm1 from 7 to 9 cm.
  Red's starling 41 has widened fir1 from 4 to 6 cm.
  Blue's starling 44 has widened elm2 from 6 to 8 cm.
  Red's starling 50 has widened oak3 from 4 to 6 cm.
  Blue's woodpecker 31 has widened ash2 from 3 to 4 cm.
  Red's wren 17 leaves oak2 for good.

=== Spring 3 of 10 ===
Last year's birds settle again.
  1. Red's starling 50 leaves oak3 and takes ash1 from Red's woodpecker 24.
  2. Blue's starling 46, finding elm1 too wide, takes ash2 from Blue's woodpecker 31.
  3. Blue's starling 44 leaves elm2 and takes oak3.
  4. Red's starling 41 leaves fir1 and takes elm2.
  5. Blue's starling 37 takes fir1.
  6. Blue's woodpecker 31, put out of ash2, has nowhere to go.
  7. Red's woodpecker 24, put out of ash1, has nowhere to go.
Order of picks: Blue, Red, Red, Blue.

Raised (+nesting): Red 24 (+8), Blue 19 (+11)
Plates left: Red 5, Blue 5

  Hole  Made  Entrance    cm      Tenant                Raises  Until
  oak1  1st   ##########  10      -
  oak2  5th   ##          2       -
  oak3  7th   ######++    6 > 8   Blue's starling 44    4       summer 4
  ash1  2nd   ####++      4 > 6   Red's starling 50     5       summer 4
  ash2  8th   ####++      4 > 6   Blue's starling 46    5       summer 3
  elm1  3rd   #########   9       -
  elm2  6th   ########++  8 > 10  Red's starling 41     3       summer 4
  fir1  4th   ######++    6 > 8   Blue's starling 37    2       summer 3
  -           waiting             Blue's woodpecker 31  0       summer 4
  -           waiting             Red's woodpecker 24   0       summer 3

  Flock          Needs    If you draft it now
  owl 54         7-12 cm  raises 4 in oak1
  owl 53         7-12 cm  raises 4 in oak1
  woodpecker 36  3-6 cm   raises in its new hole: oak 5, ash 6, elm 4, fir 3
  woodpecker 35  3-6 cm   raises in its new hole: oak 5, ash 6, elm 4, fir 3
  wren 11        2-4 cm   raises 5 in oak2
  wren 10        2-4 cm   raises 5 in oak2

Still to pick in spring 3: Blue, Red, Red, Blue.

Blue, which bird? (a number, or help)

Blue drafts wren 11.
  1. Blue's wren 11 takes oak2.

Raised (+nesting): Red 24 (+8), Blue 19 (+16)
Plates left: Red 5, Blue 5

  Hole  Made  Entrance    cm      Tenant                Raises  Until
  oak1  1st   ##########  10      -
  oak2  5th   ##          2       Blue's wren 11        5       summer 4
  oak3  7th   ######++    6 > 8   Blue's starling 44    4       summer 4
  ash1  2nd   ####++      4 > 6   Red's starling 50     5       summer 4
  ash2  8th   ####++      4 > 6   Blue's starling 46    5       summer 3
  elm1  3rd   #########   9       -
  elm2  6th   ########++  8 > 10  Red's starling 41     3       summer 4
  fir1  4th   ######++    6 > 8   Blue's starling 37    2       summer 3
  -           waiting             Blue's woodpecker 31  0       summer 4
  -           waiting             Red's woodpecker 24   0       summer 3

  Flock          Needs    If you draft it now
  owl 54         7-12 cm  raises 4 in oak1
  owl 53         7-12 cm  raises 4 in oak1
  woodpecker 36  3-6 cm   raises in its new hole: oak 5, ash 6, elm 4, fir 3
  woodpecker 35  3-6 cm   raises in its new hole: oak 5, ash 6, elm 4, fir 3
  wren 10        2-4 cm   waits for a hole

Still to pick in spring 3: Red, Red, Blue.

Red, which bird? (a number, or help)

Red drafts woodpecker 36.
  It drills oak4, a new hole in the Old Oak.
  1. Red's woodpecker 36 takes oak4.

Raised (+nesting): Red 24 (+13), Blue 19 (+16)
Plates left: Red 5, Blue 5

  Hole  Made  Entrance    cm      Tenant                Raises  Until
  oak1  1st   ##########  10      -
  oak2  5th   ##          2       Blue's wren 11        5       summer 4
  oak3  7th   ######++    6 > 8   Blue's starling 44    4       summer 4
  oak4  9th   ###+        3 > 4   Red's woodpecker 36   5       summer 5
  ash1  2nd   ####++      4 > 6   Red's starling 50     5       summer 4
  ash2  8th   ####++      4 > 6   Blue's starling 46    5       summer 3
  elm1  3rd   #########   9       -
  elm2  6th   ########++  8 > 10  Red's starling 41     3       summer 4
  fir1  4th   ######++    6 > 8   Blue's starling 37    2       summer 3
  -           waiting             Blue's woodpecker 31  0       summer 4
  -           waiting             Red's woodpecker 24   0       summer 3

  Flock          Needs    If you draft it now
  owl 54         7-12 cm  raises 4 in oak1
  owl 53         7-12 cm  raises 4 in oak1
  woodpecker 35  3-6 cm   raises in its new hole: oak 5, ash 6, elm 4, fir 3
  wren 10        2-4 cm   waits for a hole

Still to pick in spring 3: Red, Blue.

Red, which bird? (a number, or help)

Red drafts owl 53.
  1. Red's owl 53 takes oak1.

Raised (+nesting): Red 24 (+17), Blue 19 (+16)
Plates left: Red 5, Blue 5

  Hole  Made  Entrance    cm      Tenant                Raises  Until
  oak1  1st   ##########  10      Red's owl 53          4       summer 6
  oak2  5th   ##          2       Blue's wren 11        5       summer 4
  oak3  7th   ######++    6 > 8   Blue's starling 44    4       summer 4
  oak4  9th   ###+        3 > 4   Red's woodpecker 36   5       summer 5
  ash1  2nd   ####++      4 > 6   Red's starling 50     5       summer 4
  ash2  8th   ####++      4 > 6   Blue's starling 46    5       summer 3
  elm1  3rd   #########   9       -
  elm2  6th   ########++  8 > 10  Red's starling 41     3       summer 4
  fir1  4th   ######++    6 > 8   Blue's starling 37    2       summer 3
  -           waiting             Blue's woodpecker 31  0       summer 4
  -           waiting             Red's woodpecker 24   0       summer 3

  Flock          Needs    If you draft it now
  owl 54         7-12 cm  raises 4 in oak1, 1 eviction
  woodpecker 35  3-6 cm   raises in its new hole: oak 5, ash 6, elm 4, fir 3
  wren 10        2-4 cm   waits for a hole

Still to pick in spring 3: Blue.

Blue, which bird? (a number, or help)

Blue drafts wren 10.
  It finds no hole that it can win, and waits.

  Hole  Made  Entrance    cm      Tenant                Raises  Until
  oak1  1st   ##########  10      Red's owl 53          4       summer 6
  oak2  5th   ##          2       Blue's wren 11        5       summer 4
  oak3  7th   ######++    6 > 8   Blue's starling 44    4       summer 4
  oak4  9th   ###+        3 > 4   Red's woodpecker 36   5       summer 5
  ash1  2nd   ####++      4 > 6   Red's starling 50     5       summer 4
  ash2  8th   ####++      4 > 6   Blue's starling 46    5       summer 3
  elm1  3rd   #########   9       -
  elm2  6th   ########++  8 > 10  Red's starling 41     3       summer 4
  fir1  4th   ######++    6 > 8   Blue's starling 37    2       summer 3
  -           waiting             Blue's woodpecker 31  0       summer 4
  -           waiting             Red's woodpecker 24   0       summer 3
  -           waiting             Blue's wren 10        0       summer 4

Summer 3. The young leave their nests.
  Red raises 17 fledglings, for 41 in all.
  Blue raises 16 fledglings, for 35 in all.
Autumn 3.

Plates left: Red 5, Blue 5

  Hole  Made  Entrance    cm      Tenant                Raises  Until
  oak1  1st   ##########  10      Red's owl 53          4       summer 6
  oak2  5th   ##          2       Blue's wren 11        5       summer 4
  oak3  7th   ######++    6 > 8   Blue's starling 44    4       summer 4
  oak4  9th   ###+        3 > 4   Red's woodpecker 36   5       summer 5
  ash1  2nd   ####++      4 > 6   Red's starling 50     5       summer 4
  ash2  8th   ####++      4 > 6   Blue's starling 46    5       summer 3
  elm1  3rd   #########   9       -
  elm2  6th   ########++  8 > 10  Red's starling 41     3       summer 4
  fir1  4th   ######++    6 > 8   Blue's starling 37    2       summer 3
  -           waiting             Blue's woodpecker 31  0       summer 4
  -           waiting             Red's woodpecker 24   0       summer 3
  -           waiting             Blue's wren 10        0       summer 4

Red may plate oak1, oak4, ash1 or elm2.

Red, plate a hole? (a hole's name, or pass)
  Red passes.

Plates left: Red 5, Blue 5

  Hole  Made  Entrance    cm      Tenant                Raises  Until
  oak1  1st   ##########  10      Red's owl 53          4       summer 6
  oak2  5th   ##          2       Blue's wren 11        5       summer 4
  oak3  7th   ######++    6 > 8   Blue's starling 44    4       summer 4
  oak4  9th   ###+        3 > 4   Red's woodpecker 36   5       summer 5
  ash1  2nd   ####++      4 > 6   Red's starling 50     5       summer 4
  ash2  8th   ####++      4 > 6   Blue's starling 46    5       summer 3
  elm1  3rd   #########   9       -
  elm2  6th   ########++  8 > 10  Red's starling 41     3       summer 4
  fir1  4th   ######++    6 > 8   Blue's starling 37    2       summer 3
  -           waiting             Blue's woodpecker 31  0       summer 4
  -           waiting             Red's woodpecker 24   0       summer 3
  -           waiting             Blue's wren 10        0       summer 4

Blue may plate oak2, oak3, ash2 or fir1.

Blue, plate a hole? (a hole's name, or pass)
  Blue passes.
Winter 3.
  Red's starling 50 has widened ash1 from 4 to 6 cm.
  Blue's starling 37 has widened fir1 from 6 to 8 cm.
  Red's starling 41 has widened elm2 from 8 to 10 cm.
  Blue's starling 44 has widened oak3 from 6 to 8 cm.
  Blue's starling 46 has widened ash2 from 4 to 6 cm.
  Red's woodpecker 36 has widened oak4 from 3 to 4 cm.
  Blue's starling 46 leaves ash2 for good.
  Blue's starling 37 leaves fir1 for good.
  Red's woodpecker 24 leaves the stand for good.

=== Spring 4 of 10 ===
Last year's birds settle again.
  1. Blue's starling 44 leaves oak3 and takes ash2.
  2. Red's starling 41, finding elm2 too wide, takes oak3.
Order of picks: Blue, Red, Red, Blue.

Raised (+nesting): Red 41 (+18), Blue 35 (+10)
Plates left: Red 5, Blue 5

  Hole  Made  Entrance    cm      Tenant                Raises  Until
  oak1  1st   ##########  10      Red's owl 53          4       summer 6
  oak2  5th   ##          2       Blue's wren 11        5       summer 4
  oak3  7th   ########++  8 > 10  Red's starling 41     4       summer 4
  oak4  9th   ####+       4 > 5   Red's woodpecker 36   5       summer 5
  ash1  2nd   ######++    6 > 8   Red's starling 50     5       summer 4
  ash2  8th   ######++    6 > 8   Blue's starling 44    5       summer 4
  elm1  3rd   #########   9       -
  elm2  6th   ##########  10      -
  fir1  4th   ########    8       -
  -           waiting             Blue's woodpecker 31  0       summer 4
  -           waiting             Blue's wren 10        0       summer 4

  Flock          Needs   If you draft it now
  starling 47    4-8 cm  raises 5 in ash2, 3 evictions
  starling 40    4-8 cm  raises 4 in oak4, 1 eviction
  starling 39    4-8 cm  raises 4 in oak4, 1 eviction
  woodpecker 34  3-6 cm  raises in its new hole: oak 5, ash 6, elm 4, fir 3
  woodpecker 25  3-6 cm  loses its new hole, and waits
  woodpecker 19  3-6 cm  loses its new hole, and waits

Still to pick in spring 4: Blue, Red, Red, Blue.

Blue, which bird? (a number, or help)

Blue drafts woodpecker 25.
  It drills ash3, a new hole in the ash.
  1. Blue's woodpecker 31 takes ash3.
  That leaves no hole that woodpecker 25 can win, so it waits.

Raised (+nesting): Red 41 (+18), Blue 35 (+12)
Plates left: Red 5, Blue 5

  Hole  Made  Entrance    cm      Tenant                Raises  Until
  oak1  1st   ##########  10      Red's owl 53          4       summer 6
  oak2  5th   ##          2       Blue's wren 11        5       summer 4
  oak3  7th   ########++  8 > 10  Red's starling 41     4       summer 4
  oak4  9th   ####+       4 > 5   Red's woodpecker 36   5       summer 5
  ash1  2nd   ######++    6 > 8   Red's starling 50     5       summer 4
  ash2  8th   ######++    6 > 8   Blue's starling 44    5       summer 4
  ash3  10th  ###+        3 > 4   Blue's woodpecker 31  2       summer 4
  elm1  3rd   #########   9       -
  elm2  6th   ##########  10      -
  fir1  4th   ########    8       -
  -           waiting             Blue's woodpecker 25  0       summer 6
  -           waiting             Blue's wren 10        0       summer 4

  Flock          Needs   If you draft it now
  starling 47    4-8 cm  raises 5 in ash2, 4 evictions
  starling 40    4-8 cm  raises 4 in oak4, 2 evictions
  starling 39    4-8 cm  raises 4 in oak4, 2 evictions
  woodpecker 34  3-6 cm  raises in its new hole: oak 5, ash 6, elm 4, fir 3
  woodpecker 19  3-6 cm  loses its new hole, and waits

Still to pick in spring 4: Red, Red, Blue.

Red, which bird? (a number, or help)

Red drafts starling 39.
  1. Red's starling 39 takes oak4 from Red's woodpecker 36.
  2. Red's woodpecker 36, put out of oak4, takes ash3 from Blue's woodpecker 31.
  3. Blue's woodpecker 31, put out of ash3, has nowhere to go.

Raised (+nesting): Red 41 (+19), Blue 35 (+10)
Plates left: Red 5, Blue 5

  Hole  Made  Entrance    cm      Tenant                Raises  Until
  oak1  1st   ##########  10      Red's owl 53          4       summer 6
  oak2  5th   ##          2       Blue's wren 11        5       summer 4
  oak3  7th   ########++  8 > 10  Red's starling 41     4       summer 4
  oak4  9th   ####++      4 > 6   Red's starling 39     4       summer 6
  ash1  2nd   ######++    6 > 8   Red's starling 50     5       summer 4
  ash2  8th   ######++    6 > 8   Blue's starling 44    5       summer 4
  ash3  10th  ###+        3 > 4   Red's woodpecker 36   2       summer 5
  elm1  3rd   #########   9       -
  elm2  6th   ##########  10      -
  fir1  4th   ########    8       -
  -           waiting             Blue's woodpecker 31  0       summer 4
  -           waiting             Blue's woodpecker 25  0       summer 6
  -           waiting             Blue's wren 10        0       summer 4

  Flock          Needs   If you draft it now
  starling 47    4-8 cm  raises 5 in ash2, 3 evictions
  starling 40    4-8 cm  raises 4 in oak4, 1 eviction
  woodpecker 34  3-6 cm  raises in its new hole: oak 5, ash 6, elm 4, fir 3
  woodpecker 19  3-6 cm  loses its new hole, and waits

Still to pick in spring 4: Red, Blue.

Red, which bird? (a number, or help)

Red drafts starling 40.
  1. Red's starling 40 takes oak4 from Red's starling 39.
  2. Red's starling 39, put out of oak4, takes fir1.

Raised (+nesting): Red 41 (+21), Blue 35 (+10)
Plates left: Red 5, Blue 5

  Hole  Made  Entrance    cm      Tenant                Raises  Until
  oak1  1st   ##########  10      Red's owl 53          4       summer 6
  oak2  5th   ##          2       Blue's wren 11        5       summer 4
  oak3  7th   ########++  8 > 10  Red's starling 41     4       summer 4
  oak4  9th   ####++      4 > 6   Red's starling 40     4       summer 6
  ash1  2nd   ######++    6 > 8   Red's starling 50     5       summer 4
  ash2  8th   ######++    6 > 8   Blue's starling 44    5       summer 4
  ash3  10th  ###+        3 > 4   Red's woodpecker 36   2       summer 5
  elm1  3rd   #########   9       -
  elm2  6th   ##########  10      -
  fir1  4th   ########++  8 > 10  Red's starling 39     2       summer 6
  -           waiting             Blue's woodpecker 31  0       summer 4
  -           waiting             Blue's woodpecker 25  0       summer 6
  -           waiting             Blue's wren 10        0       summer 4

  Flock          Needs   If you draft it now
  starling 47    4-8 cm  raises 5 in ash2, 4 evictions
  woodpecker 34  3-6 cm  raises in its new hole: oak 5, ash 6, elm 4, fir 3
  woodpecker 19  3-6 cm  loses its new hole, and waits

Still to pick in spring 4: Blue.

Blue, which bird? (a number, or help)

Blue drafts starling 47.
  1. Blue's starling 47 takes ash2 from Blue's starling 44.
  2. Blue's starling 44, put out of ash2, takes oak3 from Red's starling 41.
  3. Red's starling 41, put out of oak3, takes oak4 from Red's starling 40.
  4. Red's starling 40, put out of oak4, takes fir1 from Red's starling 39.
  5. Red's starling 39, put out of fir1, has nowhere to go.

  Hole  Made  Entrance    cm      Tenant                Raises  Until
  oak1  1st   ##########  10      Red's owl 53          4       summer 6
  oak2  5th   ##          2       Blue's wren 11        5       summer 4
  oak3  7th   ########++  8 > 10  Blue's starling 44    4       summer 4
  oak4  9th   ####++      4 > 6   Red's starling 41     4       summer 4
  ash1  2nd   ######++    6 > 8   Red's starling 50     5       summer 4
  ash2  8th   ######++    6 > 8   Blue's starling 47    5       summer 6
  ash3  10th  ###+        3 > 4   Red's woodpecker 36   2       summer 5
  elm1  3rd   #########   9       -
  elm2  6th   ##########  10      -
  fir1  4th   ########++  8 > 10  Red's starling 40     2       summer 6
  -           waiting             Red's starling 39     0       summer 6
  -           waiting             Blue's woodpecker 31  0       summer 4
  -           waiting             Blue's woodpecker 25  0       summer 6
  -           waiting             Blue's wren 10        0       summer 4

Summer 4. The young leave their nests.
  Red raises 17 fledglings, for 58 in all.
  Blue raises 14 fledglings, for 49 in all.
Autumn 4.

Plates left: Red 5, Blue 5

  Hole  Made  Entrance    cm      Tenant                Raises  Until
  oak1  1st   ##########  10      Red's owl 53          4       summer 6
  oak2  5th   ##          2       Blue's wren 11        5       summer 4
  oak3  7th   ########++  8 > 10  Blue's starling 44    4       summer 4
  oak4  9th   ####++      4 > 6   Red's starling 41     4       summer 4
  ash1  2nd   ######++    6 > 8   Red's starling 50     5       summer 4
  ash2  8th   ######++    6 > 8   Blue's starling 47    5       summer 6
  ash3  10th  ###+        3 > 4   Red's woodpecker 36   2       summer 5
  elm1  3rd   #########   9       -
  elm2  6th   ##########  10      -
  fir1  4th   ########++  8 > 10  Red's starling 40     2       summer 6
  -           waiting             Red's starling 39     0       summer 6
  -           waiting             Blue's woodpecker 31  0       summer 4
  -           waiting             Blue's woodpecker 25  0       summer 6
  -           waiting             Blue's wren 10        0       summer 4

Red may plate oak1, oak4, ash1, ash3 or fir1.

Red, plate a hole? (a hole's name, or pass)
  Red passes.

Plates left: Red 5, Blue 5

  Hole  Made  Entrance    cm      Tenant                Raises  Until
  oak1  1st   ##########  10      Red's owl 53          4       summer 6
  oak2  5th   ##          2       Blue's wren 11        5       summer 4
  oak3  7th   ########++  8 > 10  Blue's starling 44    4       summer 4
  oak4  9th   ####++      4 > 6   Red's starling 41     4       summer 4
  ash1  2nd   ######++    6 > 8   Red's starling 50     5       summer 4
  ash2  8th   ######++    6 > 8   Blue's starling 47    5       summer 6
  ash3  10th  ###+        3 > 4   Red's woodpecker 36   2       summer 5
  elm1  3rd   #########   9       -
  elm2  6th   ##########  10      -
  fir1  4th   ########++  8 > 10  Red's starling 40     2       summer 6
  -           waiting             Red's starling 39     0       summer 6
  -           waiting             Blue's woodpecker 31  0       summer 4
  -           waiting             Blue's woodpecker 25  0       summer 6
  -           waiting             Blue's wren 10        0       summer 4

Blue may plate oak2, oak3 or ash2.

Blue, plate a hole? (a hole's name, or pass)
  Blue passes.
Winter 4.
  Red's starling 50 has widened ash1 from 6 to 8 cm.
  Red's starling 40 has widened fir1 from 8 to 10 cm.
  Blue's starling 44 has widened oak3 from 8 to 10 cm.
  Blue's starling 47 has widened ash2 from 6 to 8 cm.
  Red's starling 41 has widened oak4 from 4 to 6 cm.
  Red's woodpecker 36 has widened ash3 from 3 to 4 cm.
  Red's starling 50 leaves ash1 for good.
  Blue's starling 44 leaves oak3 for good.
  Red's starling 41 leaves oak4 for good.
  Blue's woodpecker 31 leaves the stand for good.
  Blue's wren 11 leaves oak2 for good.
  Blue's wren 10 leaves the stand for good.

=== Spring 5 of 10 ===
Last year's birds settle again.
  1. Blue's starling 47 leaves ash2 and takes ash1.
  2. Red's starling 40, finding fir1 too wide, takes ash2.
  3. Red's starling 39 takes ash3 from Red's woodpecker 36.
  4. Red's woodpecker 36, put out of ash3, takes oak4.
Order of picks: Blue, Red, Red, Blue.

Raised (+nesting): Red 58 (+19), Blue 49 (+5)
Plates left: Red 5, Blue 5

  Hole  Made  Entrance    cm      Tenant                Raises  Until
  oak1  1st   ##########  10      Red's owl 53          4       summer 6
  oak2  5th   ##          2       -
  oak3  7th   ##########  10      -
  oak4  9th   ######+     6 > 7   Red's woodpecker 36   5       summer 5
  ash1  2nd   ########++  8 > 10  Blue's starling 47    5       summer 6
  ash2  8th   ########++  8 > 10  Red's starling 40     5       summer 6
  ash3  10th  ####++      4 > 6   Red's starling 39     5       summer 6
  elm1  3rd   #########   9       -
  elm2  6th   ##########  10      -
  fir1  4th   ##########  10      -
  -           waiting             Blue's woodpecker 25  0       summer 6

  Flock          Needs   If you draft it now
  starling 38    4-8 cm  raises 4 in oak4, 1 eviction
  woodpecker 33  3-6 cm  raises in its new hole: oak 5, ash 6, elm 4, fir 3
  woodpecker 32  3-6 cm  raises in its new hole: oak 5, ash 6, elm 4, fir 3
  woodpecker 27  3-6 cm  raises in its new hole: oak 5, ash 6, elm 4, fir 3
  wren 16        2-4 cm  raises 5 in oak2
  wren 13        2-4 cm  raises 5 in oak2

Still to pick in spring 5: Blue, Red, Red, Blue.

Blue, which bird? (a number, or help)

Blue drafts woodpecker 32.
  It drills oak5, a new hole in the Old Oak.
  1. Blue's woodpecker 32 takes oak5.

Raised (+nesting): Red 58 (+19), Blue 49 (+10)
Plates left: Red 5, Blue 5

  Hole  Made  Entrance    cm      Tenant                Raises  Until
  oak1  1st   ##########  10      Red's owl 53          4       summer 6
  oak2  5th   ##          2       -
  oak3  7th   ##########  10      -
  oak4  9th   ######+     6 > 7   Red's woodpecker 36   5       summer 5
  oak5  11th  ###+        3 > 4   Blue's woodpecker 32  5       summer 7
  ash1  2nd   ########++  8 > 10  Blue's starling 47    5       summer 6
  ash2  8th   ########++  8 > 10  Red's starling 40     5       summer 6
  ash3  10th  ####++      4 > 6   Red's starling 39     5       summer 6
  elm1  3rd   #########   9       -
  elm2  6th   ##########  10      -
  fir1  4th   ##########  10      -
  -           waiting             Blue's woodpecker 25  0       summer 6

  Flock          Needs   If you draft it now
  starling 38    4-8 cm  raises 4 in oak4, 2 evictions
  woodpecker 33  3-6 cm  raises in its new hole: oak 5, ash 6, elm 4, fir 3
  woodpecker 27  3-6 cm  raises in its new hole: oak 5, ash 6, elm 4, fir 3
  wren 16        2-4 cm  raises 5 in oak2
  wren 13        2-4 cm  raises 5 in oak2

Still to pick in spring 5: Red, Red, Blue.

Red, which bird? (a number, or help)

Red drafts starling 38.
  1. Red's starling 38 takes oak4 from Red's woodpecker 36.
  2. Red's woodpecker 36, put out of oak4, takes oak5 from Blue's woodpecker 32.
  3. Blue's woodpecker 32, put out of oak5, has nowhere to go.

Raised (+nesting): Red 58 (+20), Blue 49 (+5)
Plates left: Red 5, Blue 5

  Hole  Made  Entrance    cm      Tenant                Raises  Until
  oak1  1st   ##########  10      Red's owl 53          4       summer 6
  oak2  5th   ##          2       -
  oak3  7th   ##########  10      -
  oak4  9th   ######++    6 > 8   Red's starling 38     4       summer 7
  oak5  11th  ###+        3 > 4   Red's woodpecker 36   2       summer 5
  ash1  2nd   ########++  8 > 10  Blue's starling 47    5       summer 6
  ash2  8th   ########++  8 > 10  Red's starling 40     5       summer 6
  ash3  10th  ####++      4 > 6   Red's starling 39     5       summer 6
  elm1  3rd   #########   9       -
  elm2  6th   ##########  10      -
  fir1  4th   ##########  10      -
  -           waiting             Blue's woodpecker 32  0       summer 7
  -           waiting             Blue's woodpecker 25  0       summer 6

  Flock          Needs   If you draft it now
  woodpecker 33  3-6 cm  raises in its new hole: oak 5, ash 6, elm 4, fir 3
  woodpecker 27  3-6 cm  loses its new hole, and waits
  wren 16        2-4 cm  raises 5 in oak2
  wren 13        2-4 cm  raises 5 in oak2

Still to pick in spring 5: Red, Blue.

Red, which bird? (a number, or help)

Red drafts wren 16.
  1. Red's wren 16 takes oak2.

Raised (+nesting): Red 58 (+25), Blue 49 (+5)
Plates left: Red 5, Blue 5

  Hole  Made  Entrance    cm      Tenant                Raises  Until
  oak1  1st   ##########  10      Red's owl 53          4       summer 6
  oak2  5th   ##          2       Red's wren 16         5       summer 6
  oak3  7th   ##########  10      -
  oak4  9th   ######++    6 > 8   Red's starling 38     4       summer 7
  oak5  11th  ###+        3 > 4   Red's woodpecker 36   2       summer 5
  ash1  2nd   ########++  8 > 10  Blue's starling 47    5       summer 6
  ash2  8th   ########++  8 > 10  Red's starling 40     5       summer 6
  ash3  10th  ####++      4 > 6   Red's starling 39     5       summer 6
  elm1  3rd   #########   9       -
  elm2  6th   ##########  10      -
  fir1  4th   ##########  10      -
  -           waiting             Blue's woodpecker 32  0       summer 7
  -           waiting             Blue's woodpecker 25  0       summer 6

  Flock          Needs   If you draft it now
  woodpecker 33  3-6 cm  raises in its new hole: oak 5, ash 6, elm 4, fir 3
  woodpecker 27  3-6 cm  loses its new hole, and waits
  wren 13        2-4 cm  waits for a hole

Still to pick in spring 5: Blue.

Blue, which bird? (a number, or help)

Blue drafts woodpecker 27.
  It drills oak6, a new hole in the Old Oak.
  1. Blue's woodpecker 32 takes oak6.
  That leaves no hole that woodpecker 27 can win, so it waits.

  Hole  Made  Entrance    cm      Tenant                Raises  Until
  oak1  1st   ##########  10      Red's owl 53          4       summer 6
  oak2  5th   ##          2       Red's wren 16         5       summer 6
  oak3  7th   ##########  10      -
  oak4  9th   ######++    6 > 8   Red's starling 38     4       summer 7
  oak5  11th  ###+        3 > 4   Red's woodpecker 36   2       summer 5
  oak6  12th  ###+        3 > 4   Blue's woodpecker 32  2       summer 7
  ash1  2nd   ########++  8 > 10  Blue's starling 47    5       summer 6
  ash2  8th   ########++  8 > 10  Red's starling 40     5       summer 6
  ash3  10th  ####++      4 > 6   Red's starling 39     5       summer 6
  elm1  3rd   #########   9       -
  elm2  6th   ##########  10      -
  fir1  4th   ##########  10      -
  -           waiting             Blue's woodpecker 27  0       summer 7
  -           waiting             Blue's woodpecker 25  0       summer 6

Summer 5. The young leave their nests.
  Red raises 25 fledglings, for 83 in all.
  Blue raises 7 fledglings, for 56 in all.
Autumn 5.

Plates left: Red 5, Blue 5

  Hole  Made  Entrance    cm      Tenant                Raises  Until
  oak1  1st   ##########  10      Red's owl 53          4       summer 6
  oak2  5th   ##          2       Red's wren 16         5       summer 6
  oak3  7th   ##########  10      -
  oak4  9th   ######++    6 > 8   Red's starling 38     4       summer 7
  oak5  11th  ###+        3 > 4   Red's woodpecker 36   2       summer 5
  oak6  12th  ###+        3 > 4   Blue's woodpecker 32  2       summer 7
  ash1  2nd   ########++  8 > 10  Blue's starling 47    5       summer 6
  ash2  8th   ########++  8 > 10  Red's starling 40     5       summer 6
  ash3  10th  ####++      4 > 6   Red's starling 39     5       summer 6
  elm1  3rd   #########   9       -
  elm2  6th   ##########  10      -
  fir1  4th   ##########  10      -
  -           waiting             Blue's woodpecker 27  0       summer 7
  -           waiting             Blue's woodpecker 25  0       summer 6

Red may plate oak1, oak2, oak4, oak5, ash2 or ash3.

Red, plate a hole? (a hole's name, or pass)
  Red passes.

Plates left: Red 5, Blue 5

  Hole  Made  Entrance    cm      Tenant                Raises  Until
  oak1  1st   ##########  10      Red's owl 53          4       summer 6
  oak2  5th   ##          2       Red's wren 16         5       summer 6
  oak3  7th   ##########  10      -
  oak4  9th   ######++    6 > 8   Red's starling 38     4       summer 7
  oak5  11th  ###+        3 > 4   Red's woodpecker 36   2       summer 5
  oak6  12th  ###+        3 > 4   Blue's woodpecker 32  2       summer 7
  ash1  2nd   ########++  8 > 10  Blue's starling 47    5       summer 6
  ash2  8th   ########++  8 > 10  Red's starling 40     5       summer 6
  ash3  10th  ####++      4 > 6   Red's starling 39     5       summer 6
  elm1  3rd   #########   9       -
  elm2  6th   ##########  10      -
  fir1  4th   ##########  10      -
  -           waiting             Blue's woodpecker 27  0       summer 7
  -           waiting             Blue's woodpecker 25  0       summer 6

Blue may plate oak6 or ash1.

Blue, plate a hole? (a hole's name, or pass)
  Blue passes.
Winter 5.
  Blue's starling 47 has widened ash1 from 8 to 10 cm.
  Red's starling 40 has widened ash2 from 8 to 10 cm.
  Red's starling 38 has widened oak4 from 6 to 8 cm.
  Red's starling 39 has widened ash3 from 4 to 6 cm.
  Red's woodpecker 36 has widened oak5 from 3 to 4 cm.
  Blue's woodpecker 32 has widened oak6 from 3 to 4 cm.
  Red's woodpecker 36 leaves oak5 for good.

=== Spring 6 of 10 ===
Last year's birds settle again.
  1. Blue's starling 47, finding ash1 too wide, takes ash3 from Red's starling 39.
  2. Red's starling 40, finding ash2 too wide, takes oak4 from Red's starling 38.
  3. Red's starling 39, put out of ash3, takes oak5.
  4. Red's starling 38, put out of oak4, takes oak6 from Blue's woodpecker 32.
  5. Blue's woodpecker 32, put out of oak6, has nowhere to go.
Order of picks: Blue, Red, Red, Blue.

Raised (+nesting): Red 83 (+21), Blue 56 (+5)
Plates left: Red 5, Blue 5

  Hole  Made  Entrance    cm      Tenant                Raises  Until
  oak1  1st   ##########  10      Red's owl 53          4       summer 6
  oak2  5th   ##          2       Red's wren 16         5       summer 6
  oak3  7th   ##########  10      -
  oak4  9th   ########++  8 > 10  Red's starling 40     4       summer 6
  oak5  11th  ####++      4 > 6   Red's starling 39     4       summer 6
  oak6  12th  ####++      4 > 6   Red's starling 38     4       summer 7
  ash1  2nd   ##########  10      -
  ash2  8th   ##########  10      -
  ash3  10th  ######++    6 > 8   Blue's starling 47    5       summer 6
  elm1  3rd   #########   9       -
  elm2  6th   ##########  10      -
  fir1  4th   ##########  10      -
  -           waiting             Blue's woodpecker 32  0       summer 7
  -           waiting             Blue's woodpecker 27  0       summer 7
  -           waiting             Blue's woodpecker 25  0       summer 6

  Flock          Needs    If you draft it now
  owl 59         7-12 cm  raises 4 in oak1, 1 eviction
  owl 58         7-12 cm  raises 4 in oak1, 1 eviction
  owl 56         7-12 cm  raises 4 in oak1, 1 eviction
  woodpecker 21  3-6 cm   loses its new hole, and waits
  wren 8         2-4 cm   waits for a hole
  wren 4         2-4 cm   waits for a hole

Still to pick in spring 6: Blue, Red, Red, Blue.

Blue, which bird? (a number, or help)

Blue drafts owl 58.
  1. Blue's owl 58 takes oak1 from Red's owl 53.
  2. Red's owl 53, put out of oak1, takes oak3.

Raised (+nesting): Red 83 (+21), Blue 56 (+9)
Plates left: Red 5, Blue 5

  Hole  Made  Entrance    cm      Tenant                Raises  Until
  oak1  1st   ##########  10      Blue's owl 58         4       summer 9
  oak2  5th   ##          2       Red's wren 16         5       summer 6
  oak3  7th   ##########  10      Red's owl 53          4       summer 6
  oak4  9th   ########++  8 > 10  Red's starling 40     4       summer 6
  oak5  11th  ####++      4 > 6   Red's starling 39     4       summer 6
  oak6  12th  ####++      4 > 6   Red's starling 38     4       summer 7
  ash1  2nd   ##########  10      -
  ash2  8th   ##########  10      -
  ash3  10th  ######++    6 > 8   Blue's starling 47    5       summer 6
  elm1  3rd   #########   9       -
  elm2  6th   ##########  10      -
  fir1  4th   ##########  10      -
  -           waiting             Blue's woodpecker 32  0       summer 7
  -           waiting             Blue's woodpecker 27  0       summer 7
  -           waiting             Blue's woodpecker 25  0       summer 6

  Flock          Needs    If you draft it now
  owl 59         7-12 cm  raises 4 in oak1, 5 evictions
  owl 56         7-12 cm  raises 4 in oak3, 4 evictions
  woodpecker 21  3-6 cm   loses its new hole, and waits
  wren 8         2-4 cm   waits for a hole
  wren 4         2-4 cm   waits for a hole

Still to pick in spring 6: Red, Red, Blue.

Red, which bird? (a number, or help)

Red drafts woodpecker 21.
  It drills ash4, a new hole in the ash.
  1. Blue's woodpecker 32 takes ash4.
  That leaves no hole that woodpecker 21 can win, so it waits.

Raised (+nesting): Red 83 (+21), Blue 56 (+11)
Plates left: Red 5, Blue 5

  Hole  Made  Entrance    cm      Tenant                Raises  Until
  oak1  1st   ##########  10      Blue's owl 58         4       summer 9
  oak2  5th   ##          2       Red's wren 16         5       summer 6
  oak3  7th   ##########  10      Red's owl 53          4       summer 6
  oak4  9th   ########++  8 > 10  Red's starling 40     4       summer 6
  oak5  11th  ####++      4 > 6   Red's starling 39     4       summer 6
  oak6  12th  ####++      4 > 6   Red's starling 38     4       summer 7
  ash1  2nd   ##########  10      -
  ash2  8th   ##########  10      -
  ash3  10th  ######++    6 > 8   Blue's starling 47    5       summer 6
  ash4  13th  ###+        3 > 4   Blue's woodpecker 32  2       summer 7
  elm1  3rd   #########   9       -
  elm2  6th   ##########  10      -
  fir1  4th   ##########  10      -
  -           waiting             Blue's woodpecker 27  0       summer 7
  -           waiting             Blue's woodpecker 25  0       summer 6
  -           waiting             Red's woodpecker 21   0       summer 8

  Flock   Needs    If you draft it now
  owl 59  7-12 cm  raises 4 in oak1, 5 evictions
  owl 56  7-12 cm  raises 4 in oak3, 4 evictions
  wren 8  2-4 cm   waits for a hole
  wren 4  2-4 cm   waits for a hole

Still to pick in spring 6: Red, Blue.

Red, which bird? (a number, or help)

Red drafts wren 8.
  It finds no hole that it can win, and waits.

Raised (+nesting): Red 83 (+21), Blue 56 (+11)
Plates left: Red 5, Blue 5

  Hole  Made  Entrance    cm      Tenant                Raises  Until
  oak1  1st   ##########  10      Blue's owl 58         4       summer 9
  oak2  5th   ##          2       Red's wren 16         5       summer 6
  oak3  7th   ##########  10      Red's owl 53          4       summer 6
  oak4  9th   ########++  8 > 10  Red's starling 40     4       summer 6
  oak5  11th  ####++      4 > 6   Red's starling 39     4       summer 6
  oak6  12th  ####++      4 > 6   Red's starling 38     4       summer 7
  ash1  2nd   ##########  10      -
  ash2  8th   ##########  10      -
  ash3  10th  ######++    6 > 8   Blue's starling 47    5       summer 6
  ash4  13th  ###+        3 > 4   Blue's woodpecker 32  2       summer 7
  elm1  3rd   #########   9       -
  elm2  6th   ##########  10      -
  fir1  4th   ##########  10      -
  -           waiting             Blue's woodpecker 27  0       summer 7
  -           waiting             Blue's woodpecker 25  0       summer 6
  -           waiting             Red's woodpecker 21   0       summer 8
  -           waiting             Red's wren 8          0       summer 7

  Flock   Needs    If you draft it now
  owl 59  7-12 cm  raises 4 in oak1, 5 evictions
  owl 56  7-12 cm  raises 4 in oak3, 4 evictions
  wren 4  2-4 cm   waits for a hole

Still to pick in spring 6: Blue.

Blue, which bird? (a number, or help)

Blue drafts owl 59.
  1. Blue's owl 59 takes oak1 from Blue's owl 58.
  2. Blue's owl 58, put out of oak1, takes oak3 from Red's owl 53.
  3. Red's owl 53, put out of oak3, takes oak4 from Red's starling 40.
  4. Red's starling 40, put out of oak4, takes oak5 from Red's starling 39.
  5. Red's starling 39, put out of oak5, takes oak6 from Red's starling 38.
  6. Red's starling 38, put out of oak6, has nowhere to go.

  Hole  Made  Entrance    cm     Tenant                Raises  Until
  oak1  1st   ##########  10     Blue's owl 59         4       summer 9
  oak2  5th   ##          2      Red's wren 16         5       summer 6
  oak3  7th   ##########  10     Blue's owl 58         4       summer 9
  oak4  9th   ########    8      Red's owl 53          4       summer 6
  oak5  11th  ####++      4 > 6  Red's starling 40     4       summer 6
  oak6  12th  ####++      4 > 6  Red's starling 39     4       summer 6
  ash1  2nd   ##########  10     -
  ash2  8th   ##########  10     -
  ash3  10th  ######++    6 > 8  Blue's starling 47    5       summer 6
  ash4  13th  ###+        3 > 4  Blue's woodpecker 32  2       summer 7
  elm1  3rd   #########   9      -
  elm2  6th   ##########  10     -
  fir1  4th   ##########  10     -
  -           waiting            Red's starling 38     0       summer 7
  -           waiting            Blue's woodpecker 27  0       summer 7
  -           waiting            Blue's woodpecker 25  0       summer 6
  -           waiting            Red's woodpecker 21   0       summer 8
  -           waiting            Red's wren 8          0       summer 7

Summer 6. The young leave their nests.
  Red raises 17 fledglings, for 100 in all.
  Blue raises 15 fledglings, for 71 in all.
Autumn 6.

Plates left: Red 5, Blue 5

  Hole  Made  Entrance    cm     Tenant                Raises  Until
  oak1  1st   ##########  10     Blue's owl 59         4       summer 9
  oak2  5th   ##          2      Red's wren 16         5       summer 6
  oak3  7th   ##########  10     Blue's owl 58         4       summer 9
  oak4  9th   ########    8      Red's owl 53          4       summer 6
  oak5  11th  ####++      4 > 6  Red's starling 40     4       summer 6
  oak6  12th  ####++      4 > 6  Red's starling 39     4       summer 6
  ash1  2nd   ##########  10     -
  ash2  8th   ##########  10     -
  ash3  10th  ######++    6 > 8  Blue's starling 47    5       summer 6
  ash4  13th  ###+        3 > 4  Blue's woodpecker 32  2       summer 7
  elm1  3rd   #########   9      -
  elm2  6th   ##########  10     -
  fir1  4th   ##########  10     -
  -           waiting            Red's starling 38     0       summer 7
  -           waiting            Blue's woodpecker 27  0       summer 7
  -           waiting            Blue's woodpecker 25  0       summer 6
  -           waiting            Red's woodpecker 21   0       summer 8
  -           waiting            Red's wren 8          0       summer 7

Red may plate oak2, oak4, oak5 or oak6.

Red, plate a hole? (a hole's name, or pass)
  Red passes.

Plates left: Red 5, Blue 5

  Hole  Made  Entrance    cm     Tenant                Raises  Until
  oak1  1st   ##########  10     Blue's owl 59         4       summer 9
  oak2  5th   ##          2      Red's wren 16         5       summer 6
  oak3  7th   ##########  10     Blue's owl 58         4       summer 9
  oak4  9th   ########    8      Red's owl 53          4       summer 6
  oak5  11th  ####++      4 > 6  Red's starling 40     4       summer 6
  oak6  12th  ####++      4 > 6  Red's starling 39     4       summer 6
  ash1  2nd   ##########  10     -
  ash2  8th   ##########  10     -
  ash3  10th  ######++    6 > 8  Blue's starling 47    5       summer 6
  ash4  13th  ###+        3 > 4  Blue's woodpecker 32  2       summer 7
  elm1  3rd   #########   9      -
  elm2  6th   ##########  10     -
  fir1  4th   ##########  10     -
  -           waiting            Red's starling 38     0       summer 7
  -           waiting            Blue's woodpecker 27  0       summer 7
  -           waiting            Blue's woodpecker 25  0       summer 6
  -           waiting            Red's woodpecker 21   0       summer 8
  -           waiting            Red's wren 8          0       summer 7

Blue may plate oak1, oak3, ash3 or ash4.

Blue, plate a hole? (a hole's name, or pass)
  Blue passes.
Winter 6.
  Blue's starling 47 has widened ash3 from 6 to 8 cm.
  Red's starling 40 has widened oak5 from 4 to 6 cm.
  Red's starling 39 has widened oak6 from 4 to 6 cm.
  Blue's woodpecker 32 has widened ash4 from 3 to 4 cm.
  Red's owl 53 leaves oak4 for good.
  Blue's starling 47 leaves ash3 for good.
  Red's starling 40 leaves oak5 for good.
  Red's starling 39 leaves oak6 for good.
  Blue's woodpecker 25 leaves the stand for good.
  Red's wren 16 leaves oak2 for good.

=== Spring 7 of 10 ===
Last year's birds settle again.
  1. Red's starling 38 takes ash3.
  2. Blue's woodpecker 32 leaves ash4 and takes oak5.
  3. Blue's woodpecker 27 takes oak6.
  4. Red's woodpecker 21 takes ash4.
  5. Red's wren 8 takes oak2.
Order of picks: Blue, Red, Red, Blue.

Raised (+nesting): Red 100 (+16), Blue 71 (+18)
Plates left: Red 5, Blue 5

  Hole  Made  Entrance    cm      Tenant                Raises  Until
  oak1  1st   ##########  10      Blue's owl 59         4       summer 9
  oak2  5th   ##          2       Red's wren 8          5       summer 7
  oak3  7th   ##########  10      Blue's owl 58         4       summer 9
  oak4  9th   ########    8       -
  oak5  11th  ######+     6 > 7   Blue's woodpecker 32  5       summer 7
  oak6  12th  ######+     6 > 7   Blue's woodpecker 27  5       summer 7
  ash1  2nd   ##########  10      -
  ash2  8th   ##########  10      -
  ash3  10th  ########++  8 > 10  Red's starling 38     5       summer 7
  ash4  13th  ####+       4 > 5   Red's woodpecker 21   6       summer 8
  elm1  3rd   #########   9       -
  elm2  6th   ##########  10      -
  fir1  4th   ##########  10      -

  Flock          Needs   If you draft it now
  starling 48    4-8 cm  raises 5 in ash3, 2 evictions
  starling 43    4-8 cm  raises 5 in ash3, 2 evictions
  woodpecker 29  3-6 cm  raises in its new hole: oak 5, ash 6, elm 4, fir 3
  wren 6         2-4 cm  waits for a hole
  wren 5         2-4 cm  waits for a hole
  wren 1         2-4 cm  waits for a hole

Still to pick in spring 7: Blue, Red, Red, Blue.

Blue, which bird? (a number, or help)

Blue drafts wren 5.
  It finds no hole that it can win, and waits.

Raised (+nesting): Red 100 (+16), Blue 71 (+18)
Plates left: Red 5, Blue 5

  Hole  Made  Entrance    cm      Tenant                Raises  Until
  oak1  1st   ##########  10      Blue's owl 59         4       summer 9
  oak2  5th   ##          2       Red's wren 8          5       summer 7
  oak3  7th   ##########  10      Blue's owl 58         4       summer 9
  oak4  9th   ########    8       -
  oak5  11th  ######+     6 > 7   Blue's woodpecker 32  5       summer 7
  oak6  12th  ######+     6 > 7   Blue's woodpecker 27  5       summer 7
  ash1  2nd   ##########  10      -
  ash2  8th   ##########  10      -
  ash3  10th  ########++  8 > 10  Red's starling 38     5       summer 7
  ash4  13th  ####+       4 > 5   Red's woodpecker 21   6       summer 8
  elm1  3rd   #########   9       -
  elm2  6th   ##########  10      -
  fir1  4th   ##########  10      -
  -           waiting             Blue's wren 5         0       summer 8

  Flock          Needs   If you draft it now
  starling 48    4-8 cm  raises 5 in ash3, 2 evictions
  starling 43    4-8 cm  raises 5 in ash3, 2 evictions
  woodpecker 29  3-6 cm  raises in its new hole: oak 5, ash 6, elm 4, fir 3
  wren 6         2-4 cm  waits for a hole
  wren 1         2-4 cm  waits for a hole

Still to pick in spring 7: Red, Red, Blue.

Red, which bird? (a number, or help)

Red drafts woodpecker 29.
  It drills elm3, a new hole in the elm.
  1. Red's woodpecker 29 takes elm3.

Raised (+nesting): Red 100 (+20), Blue 71 (+18)
Plates left: Red 5, Blue 5

  Hole  Made  Entrance    cm      Tenant                Raises  Until
  oak1  1st   ##########  10      Blue's owl 59         4       summer 9
  oak2  5th   ##          2       Red's wren 8          5       summer 7
  oak3  7th   ##########  10      Blue's owl 58         4       summer 9
  oak4  9th   ########    8       -
  oak5  11th  ######+     6 > 7   Blue's woodpecker 32  5       summer 7
  oak6  12th  ######+     6 > 7   Blue's woodpecker 27  5       summer 7
  ash1  2nd   ##########  10      -
  ash2  8th   ##########  10      -
  ash3  10th  ########++  8 > 10  Red's starling 38     5       summer 7
  ash4  13th  ####+       4 > 5   Red's woodpecker 21   6       summer 8
  elm1  3rd   #########   9       -
  elm2  6th   ##########  10      -
  elm3  14th  ###+        3 > 4   Red's woodpecker 29   4       summer 9
  fir1  4th   ##########  10      -
  -           waiting             Blue's wren 5         0       summer 8

  Flock        Needs   If you draft it now
  starling 48  4-8 cm  raises 5 in ash3, 2 evictions
  starling 43  4-8 cm  raises 5 in ash3, 2 evictions
  wren 6       2-4 cm  waits for a hole
  wren 1       2-4 cm  waits for a hole

Still to pick in spring 7: Red, Blue.

Red, which bird? (a number, or help)

Red drafts wren 1.
  It finds no hole that it can win, and waits.

Raised (+nesting): Red 100 (+20), Blue 71 (+18)
Plates left: Red 5, Blue 5

  Hole  Made  Entrance    cm      Tenant                Raises  Until
  oak1  1st   ##########  10      Blue's owl 59         4       summer 9
  oak2  5th   ##          2       Red's wren 8          5       summer 7
  oak3  7th   ##########  10      Blue's owl 58         4       summer 9
  oak4  9th   ########    8       -
  oak5  11th  ######+     6 > 7   Blue's woodpecker 32  5       summer 7
  oak6  12th  ######+     6 > 7   Blue's woodpecker 27  5       summer 7
  ash1  2nd   ##########  10      -
  ash2  8th   ##########  10      -
  ash3  10th  ########++  8 > 10  Red's starling 38     5       summer 7
  ash4  13th  ####+       4 > 5   Red's woodpecker 21   6       summer 8
  elm1  3rd   #########   9       -
  elm2  6th   ##########  10      -
  elm3  14th  ###+        3 > 4   Red's woodpecker 29   4       summer 9
  fir1  4th   ##########  10      -
  -           waiting             Blue's wren 5         0       summer 8
  -           waiting             Red's wren 1          0       summer 8

  Flock        Needs   If you draft it now
  starling 48  4-8 cm  raises 5 in ash3, 2 evictions
  starling 43  4-8 cm  raises 5 in ash3, 2 evictions
  wren 6       2-4 cm  waits for a hole

Still to pick in spring 7: Blue.

Blue, which bird? (a number, or help)

Blue drafts wren 6.
  It finds no hole that it can win, and waits.

  Hole  Made  Entrance    cm      Tenant                Raises  Until
  oak1  1st   ##########  10      Blue's owl 59         4       summer 9
  oak2  5th   ##          2       Red's wren 8          5       summer 7
  oak3  7th   ##########  10      Blue's owl 58         4       summer 9
  oak4  9th   ########    8       -
  oak5  11th  ######+     6 > 7   Blue's woodpecker 32  5       summer 7
  oak6  12th  ######+     6 > 7   Blue's woodpecker 27  5       summer 7
  ash1  2nd   ##########  10      -
  ash2  8th   ##########  10      -
  ash3  10th  ########++  8 > 10  Red's starling 38     5       summer 7
  ash4  13th  ####+       4 > 5   Red's woodpecker 21   6       summer 8
  elm1  3rd   #########   9       -
  elm2  6th   ##########  10      -
  elm3  14th  ###+        3 > 4   Red's woodpecker 29   4       summer 9
  fir1  4th   ##########  10      -
  -           waiting             Blue's wren 6         0       summer 8
  -           waiting             Blue's wren 5         0       summer 8
  -           waiting             Red's wren 1          0       summer 8

Summer 7. The young leave their nests.
  Red raises 20 fledglings, for 120 in all.
  Blue raises 18 fledglings, for 89 in all.
Autumn 7.

Plates left: Red 5, Blue 5

  Hole  Made  Entrance    cm      Tenant                Raises  Until
  oak1  1st   ##########  10      Blue's owl 59         4       summer 9
  oak2  5th   ##          2       Red's wren 8          5       summer 7
  oak3  7th   ##########  10      Blue's owl 58         4       summer 9
  oak4  9th   ########    8       -
  oak5  11th  ######+     6 > 7   Blue's woodpecker 32  5       summer 7
  oak6  12th  ######+     6 > 7   Blue's woodpecker 27  5       summer 7
  ash1  2nd   ##########  10      -
  ash2  8th   ##########  10      -
  ash3  10th  ########++  8 > 10  Red's starling 38     5       summer 7
  ash4  13th  ####+       4 > 5   Red's woodpecker 21   6       summer 8
  elm1  3rd   #########   9       -
  elm2  6th   ##########  10      -
  elm3  14th  ###+        3 > 4   Red's woodpecker 29   4       summer 9
  fir1  4th   ##########  10      -
  -           waiting             Blue's wren 6         0       summer 8
  -           waiting             Blue's wren 5         0       summer 8
  -           waiting             Red's wren 1          0       summer 8

Red may plate oak2, ash3, ash4 or elm3.

Red, plate a hole? (a hole's name, or pass)
  Red plates ash3.

Plates left: Red 4, Blue 5

  Hole  Made  Entrance    cm     Tenant                Raises  Until
  oak1  1st   ##########  10     Blue's owl 59         4       summer 9
  oak2  5th   ##          2      Red's wren 8          5       summer 7
  oak3  7th   ##########  10     Blue's owl 58         4       summer 9
  oak4  9th   ########    8      -
  oak5  11th  ######+     6 > 7  Blue's woodpecker 32  5       summer 7
  oak6  12th  ######+     6 > 7  Blue's woodpecker 27  5       summer 7
  ash1  2nd   ##########  10     -
  ash2  8th   ##########  10     -
  ash3  10th  ########|   8      Red's starling 38     5       summer 7
  ash4  13th  ####+       4 > 5  Red's woodpecker 21   6       summer 8
  elm1  3rd   #########   9      -
  elm2  6th   ##########  10     -
  elm3  14th  ###+        3 > 4  Red's woodpecker 29   4       summer 9
  fir1  4th   ##########  10     -
  -           waiting            Blue's wren 6         0       summer 8
  -           waiting            Blue's wren 5         0       summer 8
  -           waiting            Red's wren 1          0       summer 8

Blue may plate oak1, oak3, oak5 or oak6.

Blue, plate a hole? (a hole's name, or pass)
  Blue plates oak1.
Winter 7.
  A plate keeps ash3 at 8 cm.
  Blue's woodpecker 32 has widened oak5 from 6 to 7 cm.
  Blue's woodpecker 27 has widened oak6 from 6 to 7 cm.
  Red's woodpecker 21 has widened ash4 from 4 to 5 cm.
  Red's woodpecker 29 has widened elm3 from 3 to 4 cm.
  Red's starling 38 leaves ash3 for good.
  Blue's woodpecker 32 leaves oak5 for good.
  Blue's woodpecker 27 leaves oak6 for good.
  Red's wren 8 leaves oak2 for good.

=== Spring 8 of 10 ===
Last year's birds settle again.
  1. Blue's wren 6 takes oak2.
Order of picks: Blue, Red, Red, Blue.

Raised (+nesting): Red 120 (+10), Blue 89 (+13)
Plates left: Red 4, Blue 4

  Hole  Made  Entrance     cm     Tenant               Raises  Until
  oak1  1st   ##########|  10     Blue's owl 59        4       summer 9
  oak2  5th   ##           2      Blue's wren 6        5       summer 8
  oak3  7th   ##########   10     Blue's owl 58        4       summer 9
  oak4  9th   ########     8      -
  oak5  11th  #######      7      -
  oak6  12th  #######      7      -
  ash1  2nd   ##########   10     -
  ash2  8th   ##########   10     -
  ash3  10th  ########|    8      -
  ash4  13th  #####+       5 > 6  Red's woodpecker 21  6       summer 8
  elm1  3rd   #########    9      -
  elm2  6th   ##########   10     -
  elm3  14th  ####+        4 > 5  Red's woodpecker 29  4       summer 9
  fir1  4th   ##########   10     -
  -           waiting             Blue's wren 5        0       summer 8
  -           waiting             Red's wren 1         0       summer 8

  Flock          Needs   If you draft it now
  starling 51    4-8 cm  raises 5 in ash3
  starling 42    4-8 cm  raises 5 in ash3
  woodpecker 28  3-6 cm  raises in its new hole: oak 5, ash 6, elm 4, fir 3
  woodpecker 26  3-6 cm  raises in its new hole: oak 5, ash 6, elm 4, fir 3
  wren 14        2-4 cm  raises 5 in oak2, 1 eviction
  wren 9         2-4 cm  raises 5 in oak2, 1 eviction

Still to pick in spring 8: Blue, Red, Red, Blue.

Blue, which bird? (a number, or help)

Blue drafts wren 14.
  1. Blue's wren 14 takes oak2 from Blue's wren 6.
  2. Blue's wren 6, put out of oak2, has nowhere to go.

Raised (+nesting): Red 120 (+10), Blue 89 (+13)
Plates left: Red 4, Blue 4

  Hole  Made  Entrance     cm     Tenant               Raises  Until
  oak1  1st   ##########|  10     Blue's owl 59        4       summer 9
  oak2  5th   ##           2      Blue's wren 14       5       summer 9
  oak3  7th   ##########   10     Blue's owl 58        4       summer 9
  oak4  9th   ########     8      -
  oak5  11th  #######      7      -
  oak6  12th  #######      7      -
  ash1  2nd   ##########   10     -
  ash2  8th   ##########   10     -
  ash3  10th  ########|    8      -
  ash4  13th  #####+       5 > 6  Red's woodpecker 21  6       summer 8
  elm1  3rd   #########    9      -
  elm2  6th   ##########   10     -
  elm3  14th  ####+        4 > 5  Red's woodpecker 29  4       summer 9
  fir1  4th   ##########   10     -
  -           waiting             Blue's wren 6        0       summer 8
  -           waiting             Blue's wren 5        0       summer 8
  -           waiting             Red's wren 1         0       summer 8

  Flock          Needs   If you draft it now
  starling 51    4-8 cm  raises 5 in ash3
  starling 42    4-8 cm  raises 5 in ash3
  woodpecker 28  3-6 cm  raises in its new hole: oak 5, ash 6, elm 4, fir 3
  woodpecker 26  3-6 cm  raises in its new hole: oak 5, ash 6, elm 4, fir 3
  wren 9         2-4 cm  waits for a hole

Still to pick in spring 8: Red, Red, Blue.

Red, which bird? (a number, or help)

Red drafts woodpecker 28.
  It drills oak7, a new hole in the Old Oak.
  1. Red's woodpecker 28 takes oak7.

Raised (+nesting): Red 120 (+15), Blue 89 (+13)
Plates left: Red 4, Blue 4

  Hole  Made  Entrance     cm     Tenant               Raises  Until
  oak1  1st   ##########|  10     Blue's owl 59        4       summer 9
  oak2  5th   ##           2      Blue's wren 14       5       summer 9
  oak3  7th   ##########   10     Blue's owl 58        4       summer 9
  oak4  9th   ########     8      -
  oak5  11th  #######      7      -
  oak6  12th  #######      7      -
  oak7  15th  ###+         3 > 4  Red's woodpecker 28  5       the end
  ash1  2nd   ##########   10     -
  ash2  8th   ##########   10     -
  ash3  10th  ########|    8      -
  ash4  13th  #####+       5 > 6  Red's woodpecker 21  6       summer 8
  elm1  3rd   #########    9      -
  elm2  6th   ##########   10     -
  elm3  14th  ####+        4 > 5  Red's woodpecker 29  4       summer 9
  fir1  4th   ##########   10     -
  -           waiting             Blue's wren 6        0       summer 8
  -           waiting             Blue's wren 5        0       summer 8
  -           waiting             Red's wren 1         0       summer 8

  Flock          Needs   If you draft it now
  starling 51    4-8 cm  raises 5 in ash3
  starling 42    4-8 cm  raises 5 in ash3
  woodpecker 26  3-6 cm  raises in its new hole: oak 5, ash 6, elm 4, fir 3
  wren 9         2-4 cm  waits for a hole

Still to pick in spring 8: Red, Blue.

Red, which bird? (a number, or help)

Red drafts woodpecker 26.
  It drills elm4, a new hole in the elm.
  1. Red's woodpecker 26 takes elm4.

Raised (+nesting): Red 120 (+19), Blue 89 (+13)
Plates left: Red 4, Blue 4

  Hole  Made  Entrance     cm     Tenant               Raises  Until
  oak1  1st   ##########|  10     Blue's owl 59        4       summer 9
  oak2  5th   ##           2      Blue's wren 14       5       summer 9
  oak3  7th   ##########   10     Blue's owl 58        4       summer 9
  oak4  9th   ########     8      -
  oak5  11th  #######      7      -
  oak6  12th  #######      7      -
  oak7  15th  ###+         3 > 4  Red's woodpecker 28  5       the end
  ash1  2nd   ##########   10     -
  ash2  8th   ##########   10     -
  ash3  10th  ########|    8      -
  ash4  13th  #####+       5 > 6  Red's woodpecker 21  6       summer 8
  elm1  3rd   #########    9      -
  elm2  6th   ##########   10     -
  elm3  14th  ####+        4 > 5  Red's woodpecker 29  4       summer 9
  elm4  16th  ###+         3 > 4  Red's woodpecker 26  4       the end
  fir1  4th   ##########   10     -
  -           waiting             Blue's wren 6        0       summer 8
  -           waiting             Blue's wren 5        0       summer 8
  -           waiting             Red's wren 1         0       summer 8

  Flock        Needs   If you draft it now
  starling 51  4-8 cm  raises 5 in ash3
  starling 42  4-8 cm  raises 5 in ash3
  wren 9       2-4 cm  waits for a hole

Still to pick in spring 8: Blue.

Blue, which bird? (a number, or help)

Blue drafts wren 9.
  It finds no hole that it can win, and waits.

  Hole  Made  Entrance     cm     Tenant               Raises  Until
  oak1  1st   ##########|  10     Blue's owl 59        4       summer 9
  oak2  5th   ##           2      Blue's wren 14       5       summer 9
  oak3  7th   ##########   10     Blue's owl 58        4       summer 9
  oak4  9th   ########     8      -
  oak5  11th  #######      7      -
  oak6  12th  #######      7      -
  oak7  15th  ###+         3 > 4  Red's woodpecker 28  5       the end
  ash1  2nd   ##########   10     -
  ash2  8th   ##########   10     -
  ash3  10th  ########|    8      -
  ash4  13th  #####+       5 > 6  Red's woodpecker 21  6       summer 8
  elm1  3rd   #########    9      -
  elm2  6th   ##########   10     -
  elm3  14th  ####+        4 > 5  Red's woodpecker 29  4       summer 9
  elm4  16th  ###+         3 > 4  Red's woodpecker 26  4       the end
  fir1  4th   ##########   10     -
  -           waiting             Blue's wren 9        0       summer 9
  -           waiting             Blue's wren 6        0       summer 8
  -           waiting             Blue's wren 5        0       summer 8
  -           waiting             Red's wren 1         0       summer 8

Summer 8. The young leave their nests.
  Red raises 19 fledglings, for 139 in all.
  Blue raises 13 fledglings, for 102 in all.
Autumn 8.

Plates left: Red 4, Blue 4

  Hole  Made  Entrance     cm     Tenant               Raises  Until
  oak1  1st   ##########|  10     Blue's owl 59        4       summer 9
  oak2  5th   ##           2      Blue's wren 14       5       summer 9
  oak3  7th   ##########   10     Blue's owl 58        4       summer 9
  oak4  9th   ########     8      -
  oak5  11th  #######      7      -
  oak6  12th  #######      7      -
  oak7  15th  ###+         3 > 4  Red's woodpecker 28  5       the end
  ash1  2nd   ##########   10     -
  ash2  8th   ##########   10     -
  ash3  10th  ########|    8      -
  ash4  13th  #####+       5 > 6  Red's woodpecker 21  6       summer 8
  elm1  3rd   #########    9      -
  elm2  6th   ##########   10     -
  elm3  14th  ####+        4 > 5  Red's woodpecker 29  4       summer 9
  elm4  16th  ###+         3 > 4  Red's woodpecker 26  4       the end
  fir1  4th   ##########   10     -
  -           waiting             Blue's wren 9        0       summer 9
  -           waiting             Blue's wren 6        0       summer 8
  -           waiting             Blue's wren 5        0       summer 8
  -           waiting             Red's wren 1         0       summer 8

Red may plate oak7, ash4, elm3 or elm4.

Red, plate a hole? (a hole's name, or pass)
  Red passes.

Plates left: Red 4, Blue 4

  Hole  Made  Entrance     cm     Tenant               Raises  Until
  oak1  1st   ##########|  10     Blue's owl 59        4       summer 9
  oak2  5th   ##           2      Blue's wren 14       5       summer 9
  oak3  7th   ##########   10     Blue's owl 58        4       summer 9
  oak4  9th   ########     8      -
  oak5  11th  #######      7      -
  oak6  12th  #######      7      -
  oak7  15th  ###+         3 > 4  Red's woodpecker 28  5       the end
  ash1  2nd   ##########   10     -
  ash2  8th   ##########   10     -
  ash3  10th  ########|    8      -
  ash4  13th  #####+       5 > 6  Red's woodpecker 21  6       summer 8
  elm1  3rd   #########    9      -
  elm2  6th   ##########   10     -
  elm3  14th  ####+        4 > 5  Red's woodpecker 29  4       summer 9
  elm4  16th  ###+         3 > 4  Red's woodpecker 26  4       the end
  fir1  4th   ##########   10     -
  -           waiting             Blue's wren 9        0       summer 9
  -           waiting             Blue's wren 6        0       summer 8
  -           waiting             Blue's wren 5        0       summer 8
  -           waiting             Red's wren 1         0       summer 8

Blue may plate oak2 or oak3.

Blue, plate a hole? (a hole's name, or pass)
  Blue passes.
Winter 8.
  Red's woodpecker 21 has widened ash4 from 5 to 6 cm.
  Red's woodpecker 29 has widened elm3 from 4 to 5 cm.
  Red's woodpecker 28 has widened oak7 from 3 to 4 cm.
  Red's woodpecker 26 has widened elm4 from 3 to 4 cm.
  Red's woodpecker 21 leaves ash4 for good.
  Blue's wren 6 leaves the stand for good.
  Blue's wren 5 leaves the stand for good.
  Red's wren 1 leaves the stand for good.

=== Spring 9 of 10 ===
Order of picks: Blue, Red, Red, Blue.

Raised (+nesting): Red 139 (+13), Blue 102 (+13)
Plates left: Red 4, Blue 4

  Hole  Made  Entrance     cm     Tenant               Raises  Until
  oak1  1st   ##########|  10     Blue's owl 59        4       summer 9
  oak2  5th   ##           2      Blue's wren 14       5       summer 9
  oak3  7th   ##########   10     Blue's owl 58        4       summer 9
  oak4  9th   ########     8      -
  oak5  11th  #######      7      -
  oak6  12th  #######      7      -
  oak7  15th  ####+        4 > 5  Red's woodpecker 28  5       the end
  ash1  2nd   ##########   10     -
  ash2  8th   ##########   10     -
  ash3  10th  ########|    8      -
  ash4  13th  ######       6      -
  elm1  3rd   #########    9      -
  elm2  6th   ##########   10     -
  elm3  14th  #####+       5 > 6  Red's woodpecker 29  4       summer 9
  elm4  16th  ####+        4 > 5  Red's woodpecker 26  4       the end
  fir1  4th   ##########   10     -
  -           waiting             Blue's wren 9        0       summer 9

  Flock        Needs    If you draft it now
  owl 57       7-12 cm  raises 4 in oak4
  owl 55       7-12 cm  raises 4 in oak4
  owl 52       7-12 cm  raises 4 in oak4
  starling 49  4-8 cm   raises 5 in ash3
  wren 12      2-4 cm   waits for a hole
  wren 3       2-4 cm   waits for a hole

Still to pick in spring 9: Blue, Red, Red, Blue.

Blue, which bird? (a number, or help)

Blue drafts wren 12.
  It finds no hole that it can win, and waits.

Raised (+nesting): Red 139 (+13), Blue 102 (+13)
Plates left: Red 4, Blue 4

  Hole  Made  Entrance     cm     Tenant               Raises  Until
  oak1  1st   ##########|  10     Blue's owl 59        4       summer 9
  oak2  5th   ##           2      Blue's wren 14       5       summer 9
  oak3  7th   ##########   10     Blue's owl 58        4       summer 9
  oak4  9th   ########     8      -
  oak5  11th  #######      7      -
  oak6  12th  #######      7      -
  oak7  15th  ####+        4 > 5  Red's woodpecker 28  5       the end
  ash1  2nd   ##########   10     -
  ash2  8th   ##########   10     -
  ash3  10th  ########|    8      -
  ash4  13th  ######       6      -
  elm1  3rd   #########    9      -
  elm2  6th   ##########   10     -
  elm3  14th  #####+       5 > 6  Red's woodpecker 29  4       summer 9
  elm4  16th  ####+        4 > 5  Red's woodpecker 26  4       the end
  fir1  4th   ##########   10     -
  -           waiting             Blue's wren 12       0       the end
  -           waiting             Blue's wren 9        0       summer 9

  Flock        Needs    If you draft it now
  owl 57       7-12 cm  raises 4 in oak4
  owl 55       7-12 cm  raises 4 in oak4
  owl 52       7-12 cm  raises 4 in oak4
  starling 49  4-8 cm   raises 5 in ash3
  wren 3       2-4 cm   waits for a hole

Still to pick in spring 9: Red, Red, Blue.

Red, which bird? (a number, or help)

Red drafts owl 55.
  1. Red's owl 55 takes oak4.

Raised (+nesting): Red 139 (+17), Blue 102 (+13)
Plates left: Red 4, Blue 4

  Hole  Made  Entrance     cm     Tenant               Raises  Until
  oak1  1st   ##########|  10     Blue's owl 59        4       summer 9
  oak2  5th   ##           2      Blue's wren 14       5       summer 9
  oak3  7th   ##########   10     Blue's owl 58        4       summer 9
  oak4  9th   ########     8      Red's owl 55         4       the end
  oak5  11th  #######      7      -
  oak6  12th  #######      7      -
  oak7  15th  ####+        4 > 5  Red's woodpecker 28  5       the end
  ash1  2nd   ##########   10     -
  ash2  8th   ##########   10     -
  ash3  10th  ########|    8      -
  ash4  13th  ######       6      -
  elm1  3rd   #########    9      -
  elm2  6th   ##########   10     -
  elm3  14th  #####+       5 > 6  Red's woodpecker 29  4       summer 9
  elm4  16th  ####+        4 > 5  Red's woodpecker 26  4       the end
  fir1  4th   ##########   10     -
  -           waiting             Blue's wren 12       0       the end
  -           waiting             Blue's wren 9        0       summer 9

  Flock        Needs    If you draft it now
  owl 57       7-12 cm  raises 4 in oak4, 1 eviction
  owl 52       7-12 cm  raises 4 in oak5
  starling 49  4-8 cm   raises 5 in ash3
  wren 3       2-4 cm   waits for a hole

Still to pick in spring 9: Red, Blue.

Red, which bird? (a number, or help)

Red drafts wren 3.
  It finds no hole that it can win, and waits.

Raised (+nesting): Red 139 (+17), Blue 102 (+13)
Plates left: Red 4, Blue 4

  Hole  Made  Entrance     cm     Tenant               Raises  Until
  oak1  1st   ##########|  10     Blue's owl 59        4       summer 9
  oak2  5th   ##           2      Blue's wren 14       5       summer 9
  oak3  7th   ##########   10     Blue's owl 58        4       summer 9
  oak4  9th   ########     8      Red's owl 55         4       the end
  oak5  11th  #######      7      -
  oak6  12th  #######      7      -
  oak7  15th  ####+        4 > 5  Red's woodpecker 28  5       the end
  ash1  2nd   ##########   10     -
  ash2  8th   ##########   10     -
  ash3  10th  ########|    8      -
  ash4  13th  ######       6      -
  elm1  3rd   #########    9      -
  elm2  6th   ##########   10     -
  elm3  14th  #####+       5 > 6  Red's woodpecker 29  4       summer 9
  elm4  16th  ####+        4 > 5  Red's woodpecker 26  4       the end
  fir1  4th   ##########   10     -
  -           waiting             Blue's wren 12       0       the end
  -           waiting             Blue's wren 9        0       summer 9
  -           waiting             Red's wren 3         0       the end

  Flock        Needs    If you draft it now
  owl 57       7-12 cm  raises 4 in oak4, 1 eviction
  owl 52       7-12 cm  raises 4 in oak5
  starling 49  4-8 cm   raises 5 in ash3

Still to pick in spring 9: Blue.

Blue, which bird? (a number, or help)

Blue drafts owl 52.
  1. Blue's owl 52 takes oak5.

  Hole  Made  Entrance     cm     Tenant               Raises  Until
  oak1  1st   ##########|  10     Blue's owl 59        4       summer 9
  oak2  5th   ##           2      Blue's wren 14       5       summer 9
  oak3  7th   ##########   10     Blue's owl 58        4       summer 9
  oak4  9th   ########     8      Red's owl 55         4       the end
  oak5  11th  #######      7      Blue's owl 52        4       the end
  oak6  12th  #######      7      -
  oak7  15th  ####+        4 > 5  Red's woodpecker 28  5       the end
  ash1  2nd   ##########   10     -
  ash2  8th   ##########   10     -
  ash3  10th  ########|    8      -
  ash4  13th  ######       6      -
  elm1  3rd   #########    9      -
  elm2  6th   ##########   10     -
  elm3  14th  #####+       5 > 6  Red's woodpecker 29  4       summer 9
  elm4  16th  ####+        4 > 5  Red's woodpecker 26  4       the end
  fir1  4th   ##########   10     -
  -           waiting             Blue's wren 12       0       the end
  -           waiting             Blue's wren 9        0       summer 9
  -           waiting             Red's wren 3         0       the end

Summer 9. The young leave their nests.
  Red raises 17 fledglings, for 156 in all.
  Blue raises 17 fledglings, for 119 in all.
Autumn 9.

Plates left: Red 4, Blue 4

  Hole  Made  Entrance     cm     Tenant               Raises  Until
  oak1  1st   ##########|  10     Blue's owl 59        4       summer 9
  oak2  5th   ##           2      Blue's wren 14       5       summer 9
  oak3  7th   ##########   10     Blue's owl 58        4       summer 9
  oak4  9th   ########     8      Red's owl 55         4       the end
  oak5  11th  #######      7      Blue's owl 52        4       the end
  oak6  12th  #######      7      -
  oak7  15th  ####+        4 > 5  Red's woodpecker 28  5       the end
  ash1  2nd   ##########   10     -
  ash2  8th   ##########   10     -
  ash3  10th  ########|    8      -
  ash4  13th  ######       6      -
  elm1  3rd   #########    9      -
  elm2  6th   ##########   10     -
  elm3  14th  #####+       5 > 6  Red's woodpecker 29  4       summer 9
  elm4  16th  ####+        4 > 5  Red's woodpecker 26  4       the end
  fir1  4th   ##########   10     -
  -           waiting             Blue's wren 12       0       the end
  -           waiting             Blue's wren 9        0       summer 9
  -           waiting             Red's wren 3         0       the end

Red may plate oak4, oak7, elm3 or elm4.

Red, plate a hole? (a hole's name, or pass)
  Red plates elm4.

Plates left: Red 3, Blue 4

  Hole  Made  Entrance     cm     Tenant               Raises  Until
  oak1  1st   ##########|  10     Blue's owl 59        4       summer 9
  oak2  5th   ##           2      Blue's wren 14       5       summer 9
  oak3  7th   ##########   10     Blue's owl 58        4       summer 9
  oak4  9th   ########     8      Red's owl 55         4       the end
  oak5  11th  #######      7      Blue's owl 52        4       the end
  oak6  12th  #######      7      -
  oak7  15th  ####+        4 > 5  Red's woodpecker 28  5       the end
  ash1  2nd   ##########   10     -
  ash2  8th   ##########   10     -
  ash3  10th  ########|    8      -
  ash4  13th  ######       6      -
  elm1  3rd   #########    9      -
  elm2  6th   ##########   10     -
  elm3  14th  #####+       5 > 6  Red's woodpecker 29  4       summer 9
  elm4  16th  ####|        4      Red's woodpecker 26  4       the end
  fir1  4th   ##########   10     -
  -           waiting             Blue's wren 12       0       the end
  -           waiting             Blue's wren 9        0       summer 9
  -           waiting             Red's wren 3         0       the end

Blue may plate oak2, oak3 or oak5.

Blue, plate a hole? (a hole's name, or pass)
  Blue plates oak2.
Winter 9.
  Red's woodpecker 29 has widened elm3 from 5 to 6 cm.
  Red's woodpecker 28 has widened oak7 from 4 to 5 cm.
  A plate keeps elm4 at 4 cm.
  Blue's owl 59 leaves oak1 for good.
  Blue's owl 58 leaves oak3 for good.
  Red's woodpecker 29 leaves elm3 for good.
  Blue's wren 14 leaves oak2 for good.
  Blue's wren 9 leaves the stand for good.

=== Spring 10 of 10 ===
Last year's birds settle again.
  1. Red's owl 55 leaves oak4 and takes oak1.
  2. Blue's owl 52 leaves oak5 and takes oak3.
  3. Blue's wren 12 takes oak2.
Order of picks: Blue, Red, Red, Blue.

Raised (+nesting): Red 156 (+13), Blue 119 (+9)
Plates left: Red 3, Blue 3

  Hole  Made  Entrance     cm  Tenant               Raises  Until
  oak1  1st   ##########|  10  Red's owl 55         4       the end
  oak2  5th   ##|          2   Blue's wren 12       5       the end
  oak3  7th   ##########   10  Blue's owl 52        4       the end
  oak4  9th   ########     8   -
  oak5  11th  #######      7   -
  oak6  12th  #######      7   -
  oak7  15th  #####        5   Red's woodpecker 28  5       the end
  ash1  2nd   ##########   10  -
  ash2  8th   ##########   10  -
  ash3  10th  ########|    8   -
  ash4  13th  ######       6   -
  elm1  3rd   #########    9   -
  elm2  6th   ##########   10  -
  elm3  14th  ######       6   -
  elm4  16th  ####|        4   Red's woodpecker 26  4       the end
  fir1  4th   ##########   10  -
  -           waiting          Red's wren 3         0       the end

  Flock          Needs   If you draft it now
  starling 45    4-8 cm  raises 5 in ash3
  woodpecker 20  3-6 cm  raises in its new hole: oak 5, ash 6, elm 4, fir 3
  wren 18        2-4 cm  raises 5 in oak2, 1 eviction
  wren 15        2-4 cm  raises 5 in oak2, 1 eviction
  wren 7         2-4 cm  waits for a hole
  wren 2         2-4 cm  waits for a hole

Still to pick in spring 10: Blue, Red, Red, Blue.

Blue, which bird? (a number, or help)

Blue drafts wren 18.
  1. Blue's wren 18 takes oak2 from Blue's wren 12.
  2. Blue's wren 12, put out of oak2, has nowhere to go.

Raised (+nesting): Red 156 (+13), Blue 119 (+9)
Plates left: Red 3, Blue 3

  Hole  Made  Entrance     cm  Tenant               Raises  Until
  oak1  1st   ##########|  10  Red's owl 55         4       the end
  oak2  5th   ##|          2   Blue's wren 18       5       the end
  oak3  7th   ##########   10  Blue's owl 52        4       the end
  oak4  9th   ########     8   -
  oak5  11th  #######      7   -
  oak6  12th  #######      7   -
  oak7  15th  #####        5   Red's woodpecker 28  5       the end
  ash1  2nd   ##########   10  -
  ash2  8th   ##########   10  -
  ash3  10th  ########|    8   -
  ash4  13th  ######       6   -
  elm1  3rd   #########    9   -
  elm2  6th   ##########   10  -
  elm3  14th  ######       6   -
  elm4  16th  ####|        4   Red's woodpecker 26  4       the end
  fir1  4th   ##########   10  -
  -           waiting          Blue's wren 12       0       the end
  -           waiting          Red's wren 3         0       the end

  Flock          Needs   If you draft it now
  starling 45    4-8 cm  raises 5 in ash3
  woodpecker 20  3-6 cm  raises in its new hole: oak 5, ash 6, elm 4, fir 3
  wren 15        2-4 cm  waits for a hole
  wren 7         2-4 cm  waits for a hole
  wren 2         2-4 cm  waits for a hole

Still to pick in spring 10: Red, Red, Blue.

Red, which bird? (a number, or help)

Red drafts wren 15.
  It finds no hole that it can win, and waits.

Raised (+nesting): Red 156 (+13), Blue 119 (+9)
Plates left: Red 3, Blue 3

  Hole  Made  Entrance     cm  Tenant               Raises  Until
  oak1  1st   ##########|  10  Red's owl 55         4       the end
  oak2  5th   ##|          2   Blue's wren 18       5       the end
  oak3  7th   ##########   10  Blue's owl 52        4       the end
  oak4  9th   ########     8   -
  oak5  11th  #######      7   -
  oak6  12th  #######      7   -
  oak7  15th  #####        5   Red's woodpecker 28  5       the end
  ash1  2nd   ##########   10  -
  ash2  8th   ##########   10  -
  ash3  10th  ########|    8   -
  ash4  13th  ######       6   -
  elm1  3rd   #########    9   -
  elm2  6th   ##########   10  -
  elm3  14th  ######       6   -
  elm4  16th  ####|        4   Red's woodpecker 26  4       the end
  fir1  4th   ##########   10  -
  -           waiting          Red's wren 15        0       the end
  -           waiting          Blue's wren 12       0       the end
  -           waiting          Red's wren 3         0       the end

  Flock          Needs   If you draft it now
  starling 45    4-8 cm  raises 5 in ash3
  woodpecker 20  3-6 cm  raises in its new hole: oak 5, ash 6, elm 4, fir 3
  wren 7         2-4 cm  waits for a hole
  wren 2         2-4 cm  waits for a hole

Still to pick in spring 10: Red, Blue.

Red, which bird? (a number, or help)

Red drafts starling 45.
  1. Red's starling 45 takes ash3.

Raised (+nesting): Red 156 (+18), Blue 119 (+9)
Plates left: Red 3, Blue 3

  Hole  Made  Entrance     cm  Tenant               Raises  Until
  oak1  1st   ##########|  10  Red's owl 55         4       the end
  oak2  5th   ##|          2   Blue's wren 18       5       the end
  oak3  7th   ##########   10  Blue's owl 52        4       the end
  oak4  9th   ########     8   -
  oak5  11th  #######      7   -
  oak6  12th  #######      7   -
  oak7  15th  #####        5   Red's woodpecker 28  5       the end
  ash1  2nd   ##########   10  -
  ash2  8th   ##########   10  -
  ash3  10th  ########|    8   Red's starling 45    5       the end
  ash4  13th  ######       6   -
  elm1  3rd   #########    9   -
  elm2  6th   ##########   10  -
  elm3  14th  ######       6   -
  elm4  16th  ####|        4   Red's woodpecker 26  4       the end
  fir1  4th   ##########   10  -
  -           waiting          Red's wren 15        0       the end
  -           waiting          Blue's wren 12       0       the end
  -           waiting          Red's wren 3         0       the end

  Flock          Needs   If you draft it now
  woodpecker 20  3-6 cm  raises in its new hole: oak 5, ash 6, elm 4, fir 3
  wren 7         2-4 cm  waits for a hole
  wren 2         2-4 cm  waits for a hole

Still to pick in spring 10: Blue.

Blue, which bird? (a number, or help)

Blue drafts woodpecker 20.
  It drills oak8, a new hole in the Old Oak.
  1. Blue's woodpecker 20 takes oak8.

  Hole  Made  Entrance     cm  Tenant                Raises  Until
  oak1  1st   ##########|  10  Red's owl 55          4       the end
  oak2  5th   ##|          2   Blue's wren 18        5       the end
  oak3  7th   ##########   10  Blue's owl 52         4       the end
  oak4  9th   ########     8   -
  oak5  11th  #######      7   -
  oak6  12th  #######      7   -
  oak7  15th  #####        5   Red's woodpecker 28   5       the end
  oak8  17th  ###          3   Blue's woodpecker 20  5       the end
  ash1  2nd   ##########   10  -
  ash2  8th   ##########   10  -
  ash3  10th  ########|    8   Red's starling 45     5       the end
  ash4  13th  ######       6   -
  elm1  3rd   #########    9   -
  elm2  6th   ##########   10  -
  elm3  14th  ######       6   -
  elm4  16th  ####|        4   Red's woodpecker 26   4       the end
  fir1  4th   ##########   10  -
  -           waiting          Red's wren 15         0       the end
  -           waiting          Blue's wren 12        0       the end
  -           waiting          Red's wren 3          0       the end

Summer 10. The young leave their nests.
  Red raises 18 fledglings, for 174 in all.
  Blue raises 14 fledglings, for 133 in all.

Fledglings raised: Red 174, Blue 133.
Red wins!

Tenants of the Old Oak (seed 5)

Draft 2 birds a spring, for 3 springs. Whoever raises the most fledglings wins.

  Bird        Strength  Entrance  Widens  Stays      oak  ash  elm  fir
  wren        1-18      2-4 cm    -       2 springs  5    6    7    4
  woodpecker  19-36     3-6 cm    +1 cm   3 springs  2    2    2    2
    own hole                                         5    6    4    3
  starling    37-51     4-8 cm    +2 cm   3 springs  4    5    3    2
  owl         52-60     7-12 cm   -       4 springs  4    1    2    3

- A bird's number is its strength. Under each tree is how many fledglings
  it raises there each summer.
- A bird takes the hole that fits it where it raises the most, and of two
  that are as good, the one that was made first. If a weaker bird is there,
  even one of yours, that bird is put out and goes to its own next choice.
- A bird with no hole waits, and moves in as soon as it can win one.
- A woodpecker drills a 3 cm hole as it arrives, in a tree that you choose.
  It raises more there than elsewhere, for as long as it can keep it.
- Each year, tenants widen their holes, and holes never shrink. Then birds
  whose time is up leave, and the rest settle again.
- Whoever trails picks first and last.
- Each autumn, from the leader down, you may spend one of your plates on a
  hole where your bird nests. That hole, marked |, never widens again.

Type one of these:
  41          draft bird 41
  23 fir      draft woodpecker 23, and drill in the fir (or oak, ash or elm)
  try 41      see the chain that a pick would set off, without making it
  ash2        in autumn, fit a plate to ash2
  pass        in autumn, keep your plates
  try ash2    in autumn, see what winter would bring (or try pass)
  hint        ask what a computer player would pick
  look        show the holes and the flock again
  rules       show the rules
  help        show this list
  quit        leave the game

You play Red.
You play Blue.

=== Spring 1 of 3 ===
Order of picks: Blue, Red, Red, Blue.

Raised (+nesting): Red 0 (+0), Blue 0 (+0)
Plates left: Red 2, Blue 2

  Hole  Made  Entrance  cm  Tenant  Raises  Until
  oak1  1st   ########  8   -
  oak2  5th   ##        2   -
  ash1  2nd   ###       3   -
  elm1  3rd   #####     5   -
  elm2  6th   ######    6   -
  fir1  4th   ####      4   -

  Flock          Needs    If you draft it now
  owl 60         7-12 cm  raises 4 in oak1
  starling 46    4-8 cm   raises 4 in oak1
  starling 37    4-8 cm   raises 4 in oak1
  woodpecker 24  3-6 cm   raises in its new hole: oak 5, ash 6, elm 4, fir 3
  woodpecker 23  3-6 cm   raises in its new hole: oak 5, ash 6, elm 4, fir 3
  wren 17        2-4 cm   raises 6 in ash1

Still to pick in spring 1: Blue, Red, Red, Blue.

Blue, which bird? (a number, or help)

Blue drafts wren 17.
  1. Blue's wren 17 takes ash1.

Raised (+nesting): Red 0 (+0), Blue 0 (+6)
Plates left: Red 2, Blue 2

  Hole  Made  Entrance  cm  Tenant          Raises  Until
  oak1  1st   ########  8   -
  oak2  5th   ##        2   -
  ash1  2nd   ###       3   Blue's wren 17  6       summer 2
  elm1  3rd   #####     5   -
  elm2  6th   ######    6   -
  fir1  4th   ####      4   -

  Flock          Needs    If you draft it now
  owl 60         7-12 cm  raises 4 in oak1
  starling 46    4-8 cm   raises 4 in oak1
  starling 37    4-8 cm   raises 4 in oak1
  woodpecker 24  3-6 cm   raises in its new hole: oak 5, ash 6, elm 4, fir 3
  woodpecker 23  3-6 cm   raises in its new hole: oak 5, ash 6, elm 4, fir 3

Still to pick in spring 1: Red, Red, Blue.

Red, which bird? (a number, or help)

Red drafts starling 46.
  1. Red's starling 46 takes oak1.

Raised (+nesting): Red 0 (+4), Blue 0 (+6)
Plates left: Red 2, Blue 2

  Hole  Made  Entrance    cm      Tenant             Raises  Until
  oak1  1st   ########++  8 > 10  Red's starling 46  4       the end
  oak2  5th   ##          2       -
  ash1  2nd   ###         3       Blue's wren 17     6       summer 2
  elm1  3rd   #####       5       -
  elm2  6th   ######      6       -
  fir1  4th   ####        4       -

  Flock          Needs    If you draft it now
  owl 60         7-12 cm  raises 4 in oak1, 1 eviction
  starling 37    4-8 cm   raises 3 in elm1
  woodpecker 24  3-6 cm   raises in its new hole: oak 5, ash 6, elm 4, fir 3
  woodpecker 23  3-6 cm   raises in its new hole: oak 5, ash 6, elm 4, fir 3

Still to pick in spring 1: Red, Blue.

Red, which bird? (a number, or help)

Red drafts starling 37.
  1. Red's starling 37 takes elm1.

Raised (+nesting): Red 0 (+7), Blue 0 (+6)
Plates left: Red 2, Blue 2

  Hole  Made  Entrance    cm      Tenant             Raises  Until
  oak1  1st   ########++  8 > 10  Red's starling 46  4       the end
  oak2  5th   ##          2       -
  ash1  2nd   ###         3       Blue's wren 17     6       summer 2
  elm1  3rd   #####++     5 > 7   Red's starling 37  3       the end
  elm2  6th   ######      6       -
  fir1  4th   ####        4       -

  Flock          Needs    If you draft it now
  owl 60         7-12 cm  raises 4 in oak1, 2 evictions
  woodpecker 24  3-6 cm   raises in its new hole: oak 5, ash 6, elm 4, fir 3
  woodpecker 23  3-6 cm   raises in its new hole: oak 5, ash 6, elm 4, fir 3

Still to pick in spring 1: Blue.

Blue, which bird? (a number, or help)

Blue drafts woodpecker 24.
  It drills oak3, a new hole in the Old Oak.
  1. Blue's woodpecker 24 takes oak3.

  Hole  Made  Entrance    cm      Tenant                Raises  Until
  oak1  1st   ########++  8 > 10  Red's starling 46     4       the end
  oak2  5th   ##          2       -
  oak3  7th   ###+        3 > 4   Blue's woodpecker 24  5       the end
  ash1  2nd   ###         3       Blue's wren 17        6       summer 2
  elm1  3rd   #####++     5 > 7   Red's starling 37     3       the end
  elm2  6th   ######      6       -
  fir1  4th   ####        4       -

Summer 1. The young leave their nests.
  Red raises 7 fledglings, for 7 in all.
  Blue raises 11 fledglings, for 11 in all.
Autumn 1.

Plates left: Red 2, Blue 2

  Hole  Made  Entrance    cm      Tenant                Raises  Until
  oak1  1st   ########++  8 > 10  Red's starling 46     4       the end
  oak2  5th   ##          2       -
  oak3  7th   ###+        3 > 4   Blue's woodpecker 24  5       the end
  ash1  2nd   ###         3       Blue's wren 17        6       summer 2
  elm1  3rd   #####++     5 > 7   Red's starling 37     3       the end
  elm2  6th   ######      6       -
  fir1  4th   ####        4       -

Blue may plate oak3 or ash1.

Blue, plate a hole? (a hole's name, or pass)
  Blue passes.

Plates left: Red 2, Blue 2

  Hole  Made  Entrance    cm      Tenant                Raises  Until
  oak1  1st   ########++  8 > 10  Red's starling 46     4       the end
  oak2  5th   ##          2       -
  oak3  7th   ###+        3 > 4   Blue's woodpecker 24  5       the end
  ash1  2nd   ###         3       Blue's wren 17        6       summer 2
  elm1  3rd   #####++     5 > 7   Red's starling 37     3       the end
  elm2  6th   ######      6       -
  fir1  4th   ####        4       -

Red may plate oak1 or elm1.

Red, plate a hole? (a hole's name, or pass)
  Red passes.
Winter 1.
  Red's starling 46 has widened oak1 from 8 to 10 cm.
  Red's starling 37 has widened elm1 from 5 to 7 cm.
  Blue's woodpecker 24 has widened oak3 from 3 to 4 cm.

=== Spring 2 of 3 ===
Last year's birds settle again.
  1. Red's starling 46, finding oak1 too wide, takes oak3 from Blue's woodpecker 24.
  2. Blue's woodpecker 24, put out of oak3, takes ash1 from Blue's wren 17.
  3. Blue's wren 17, put out of ash1, takes oak2.
Order of picks: Red, Blue, Blue, Red.

Raised (+nesting): Red 7 (+7), Blue 11 (+7)
Plates left: Red 2, Blue 2

  Hole  Made  Entrance    cm     Tenant                Raises  Until
  oak1  1st   ##########  10     -
  oak2  5th   ##          2      Blue's wren 17        5       summer 2
  oak3  7th   ####++      4 > 6  Red's starling 46     4       the end
  ash1  2nd   ###+        3 > 4  Blue's woodpecker 24  2       the end
  elm1  3rd   #######++   7 > 9  Red's starling 37     3       the end
  elm2  6th   ######      6      -
  fir1  4th   ####        4      -

  Flock          Needs   If you draft it now
  starling 50    4-8 cm  raises 4 in oak3, 2 evictions
  starling 44    4-8 cm  raises 3 in elm1, 1 eviction
  starling 41    4-8 cm  raises 3 in elm1, 1 eviction
  woodpecker 31  3-6 cm  raises in its new hole: oak 5, ash 6, elm 4, fir 3
  woodpecker 30  3-6 cm  raises in its new hole: oak 5, ash 6, elm 4, fir 3
  woodpecker 22  3-6 cm  raises in its new hole: oak 5, ash 6, elm 4, fir 3

Still to pick in spring 2: Red, Blue, Blue, Red.

Red, which bird? (a number, or help)

Red drafts starling 44.
  1. Red's starling 44 takes elm1 from Red's starling 37.
  2. Red's starling 37, put out of elm1, takes elm2.

Raised (+nesting): Red 7 (+10), Blue 11 (+7)
Plates left: Red 2, Blue 2

  Hole  Made  Entrance    cm     Tenant                Raises  Until
  oak1  1st   ##########  10     -
  oak2  5th   ##          2      Blue's wren 17        5       summer 2
  oak3  7th   ####++      4 > 6  Red's starling 46     4       the end
  ash1  2nd   ###+        3 > 4  Blue's woodpecker 24  2       the end
  elm1  3rd   #######++   7 > 9  Red's starling 44     3       the end
  elm2  6th   ######++    6 > 8  Red's starling 37     3       the end
  fir1  4th   ####        4      -

  Flock          Needs   If you draft it now
  starling 50    4-8 cm  raises 4 in oak3, 3 evictions
  starling 41    4-8 cm  raises 3 in elm2, 1 eviction
  woodpecker 31  3-6 cm  raises in its new hole: oak 5, ash 6, elm 4, fir 3
  woodpecker 30  3-6 cm  raises in its new hole: oak 5, ash 6, elm 4, fir 3
  woodpecker 22  3-6 cm  raises in its new hole: oak 5, ash 6, elm 4, fir 3

Still to pick in spring 2: Blue, Blue, Red.

Blue, which bird? (a number, or help)

Blue drafts woodpecker 30.
  It drills oak4, a new hole in the Old Oak.
  1. Blue's woodpecker 30 takes oak4.

Raised (+nesting): Red 7 (+10), Blue 11 (+12)
Plates left: Red 2, Blue 2

  Hole  Made  Entrance    cm     Tenant                Raises  Until
  oak1  1st   ##########  10     -
  oak2  5th   ##          2      Blue's wren 17        5       summer 2
  oak3  7th   ####++      4 > 6  Red's starling 46     4       the end
  oak4  8th   ###+        3 > 4  Blue's woodpecker 30  5       the end
  ash1  2nd   ###+        3 > 4  Blue's woodpecker 24  2       the end
  elm1  3rd   #######++   7 > 9  Red's starling 44     3       the end
  elm2  6th   ######++    6 > 8  Red's starling 37     3       the end
  fir1  4th   ####        4      -

  Flock          Needs   If you draft it now
  starling 50    4-8 cm  raises 4 in oak3, 3 evictions
  starling 41    4-8 cm  raises 3 in elm2, 1 eviction
  woodpecker 31  3-6 cm  raises in its new hole: oak 5, ash 6, elm 4, fir 3
  woodpecker 22  3-6 cm  raises in its new hole: oak 5, ash 6, elm 4, fir 3

Still to pick in spring 2: Blue, Red.

Blue, which bird? (a number, or help)

Blue drafts starling 41.
  1. Blue's starling 41 takes elm2 from Red's starling 37.
  2. Red's starling 37, put out of elm2, takes fir1.

Raised (+nesting): Red 7 (+9), Blue 11 (+15)
Plates left: Red 2, Blue 2

  Hole  Made  Entrance    cm     Tenant                Raises  Until
  oak1  1st   ##########  10     -
  oak2  5th   ##          2      Blue's wren 17        5       summer 2
  oak3  7th   ####++      4 > 6  Red's starling 46     4       the end
  oak4  8th   ###+        3 > 4  Blue's woodpecker 30  5       the end
  ash1  2nd   ###+        3 > 4  Blue's woodpecker 24  2       the end
  elm1  3rd   #######++   7 > 9  Red's starling 44     3       the end
  elm2  6th   ######++    6 > 8  Blue's starling 41    3       the end
  fir1  4th   ####++      4 > 6  Red's starling 37     2       the end

  Flock          Needs   If you draft it now
  starling 50    4-8 cm  raises 4 in oak3, 4 evictions
  woodpecker 31  3-6 cm  raises in its new hole: oak 5, ash 6, elm 4, fir 3
  woodpecker 22  3-6 cm  raises in its new hole: oak 5, ash 6, elm 4, fir 3

Still to pick in spring 2: Red.

Red, which bird? (a number, or help)

Red drafts woodpecker 22.
  It drills elm3, a new hole in the elm.
  1. Red's woodpecker 22 takes elm3.

  Hole  Made  Entrance    cm     Tenant                Raises  Until
  oak1  1st   ##########  10     -
  oak2  5th   ##          2      Blue's wren 17        5       summer 2
  oak3  7th   ####++      4 > 6  Red's starling 46     4       the end
  oak4  8th   ###+        3 > 4  Blue's woodpecker 30  5       the end
  ash1  2nd   ###+        3 > 4  Blue's woodpecker 24  2       the end
  elm1  3rd   #######++   7 > 9  Red's starling 44     3       the end
  elm2  6th   ######++    6 > 8  Blue's starling 41    3       the end
  elm3  9th   ###+        3 > 4  Red's woodpecker 22   4       the end
  fir1  4th   ####++      4 > 6  Red's starling 37     2       the end

Summer 2. The young leave their nests.
  Red raises 13 fledglings, for 20 in all.
  Blue raises 15 fledglings, for 26 in all.
Autumn 2.

Plates left: Red 2, Blue 2

  Hole  Made  Entrance    cm     Tenant                Raises  Until
  oak1  1st   ##########  10     -
  oak2  5th   ##          2      Blue's wren 17        5       summer 2
  oak3  7th   ####++      4 > 6  Red's starling 46     4       the end
  oak4  8th   ###+        3 > 4  Blue's woodpecker 30  5       the end
  ash1  2nd   ###+        3 > 4  Blue's woodpecker 24  2       the end
  elm1  3rd   #######++   7 > 9  Red's starling 44     3       the end
  elm2  6th   ######++    6 > 8  Blue's starling 41    3       the end
  elm3  9th   ###+        3 > 4  Red's woodpecker 22   4       the end
  fir1  4th   ####++      4 > 6  Red's starling 37     2       the end

Blue may plate oak2, oak4, ash1 or elm2.

Blue, plate a hole? (a hole's name, or pass)
  Blue plates oak4.

Plates left: Red 2, Blue 1

  Hole  Made  Entrance    cm     Tenant                Raises  Until
  oak1  1st   ##########  10     -
  oak2  5th   ##          2      Blue's wren 17        5       summer 2
  oak3  7th   ####++      4 > 6  Red's starling 46     4       the end
  oak4  8th   ###|        3      Blue's woodpecker 30  5       the end
  ash1  2nd   ###+        3 > 4  Blue's woodpecker 24  2       the end
  elm1  3rd   #######++   7 > 9  Red's starling 44     3       the end
  elm2  6th   ######++    6 > 8  Blue's starling 41    3       the end
  elm3  9th   ###+        3 > 4  Red's woodpecker 22   4       the end
  fir1  4th   ####++      4 > 6  Red's starling 37     2       the end

Red may plate oak3, elm1, elm3 or fir1.

Red, plate a hole? (a hole's name, or pass)
  Red passes.
Winter 2.
  Blue's woodpecker 24 has widened ash1 from 3 to 4 cm.
  Red's starling 44 has widened elm1 from 7 to 9 cm.
  Red's starling 37 has widened fir1 from 4 to 6 cm.
  Blue's starling 41 has widened elm2 from 6 to 8 cm.
  Red's starling 46 has widened oak3 from 4 to 6 cm.
  A plate keeps oak4 at 3 cm.
  Red's woodpecker 22 has widened elm3 from 3 to 4 cm.
  Blue's wren 17 leaves oak2 for good.

=== Spring 3 of 3 ===
Last year's birds settle again.
  1. Red's starling 46 leaves oak3 and takes ash1 from Blue's woodpecker 24.
  2. Red's starling 44, finding elm1 too wide, takes oak3.
  3. Red's starling 37 leaves fir1 and takes elm3 from Red's woodpecker 22.
  4. Blue's woodpecker 24, put out of ash1, takes fir1.
  5. Red's woodpecker 22, put out of elm3, has nowhere to go.
Order of picks: Red, Blue, Blue, Red.

Raised (+nesting): Red 20 (+12), Blue 26 (+10)
Plates left: Red 2, Blue 1

  Hole  Made  Entrance    cm  Tenant                Raises  Until
  oak1  1st   ##########  10  -
  oak2  5th   ##          2   -
  oak3  7th   ######      6   Red's starling 44     4       the end
  oak4  8th   ###|        3   Blue's woodpecker 30  5       the end
  ash1  2nd   ####        4   Red's starling 46     5       the end
  elm1  3rd   #########   9   -
  elm2  6th   ########    8   Blue's starling 41    3       the end
  elm3  9th   ####        4   Red's starling 37     3       the end
  fir1  4th   ######      6   Blue's woodpecker 24  2       the end
  -           waiting         Red's woodpecker 22   0       the end

  Flock          Needs    If you draft it now
  owl 54         7-12 cm  raises 4 in oak1
  owl 53         7-12 cm  raises 4 in oak1
  woodpecker 36  3-6 cm   raises in its new hole: oak 5, ash 6, elm 4, fir 3
  woodpecker 35  3-6 cm   raises in its new hole: oak 5, ash 6, elm 4, fir 3
  wren 11        2-4 cm   raises 5 in oak2
  wren 10        2-4 cm   raises 5 in oak2

Still to pick in spring 3: Red, Blue, Blue, Red.

Red, which bird? (a number, or help)

Red drafts owl 53.
  1. Red's owl 53 takes oak1.

Raised (+nesting): Red 20 (+16), Blue 26 (+10)
Plates left: Red 2, Blue 1

  Hole  Made  Entrance    cm  Tenant                Raises  Until
  oak1  1st   ##########  10  Red's owl 53          4       the end
  oak2  5th   ##          2   -
  oak3  7th   ######      6   Red's starling 44     4       the end
  oak4  8th   ###|        3   Blue's woodpecker 30  5       the end
  ash1  2nd   ####        4   Red's starling 46     5       the end
  elm1  3rd   #########   9   -
  elm2  6th   ########    8   Blue's starling 41    3       the end
  elm3  9th   ####        4   Red's starling 37     3       the end
  fir1  4th   ######      6   Blue's woodpecker 24  2       the end
  -           waiting         Red's woodpecker 22   0       the end

  Flock          Needs    If you draft it now
  owl 54         7-12 cm  raises 4 in oak1, 1 eviction
  woodpecker 36  3-6 cm   raises in its new hole: oak 5, ash 6, elm 4, fir 3
  woodpecker 35  3-6 cm   raises in its new hole: oak 5, ash 6, elm 4, fir 3
  wren 11        2-4 cm   raises 5 in oak2
  wren 10        2-4 cm   raises 5 in oak2

Still to pick in spring 3: Blue, Blue, Red.

Blue, which bird? (a number, or help)

Blue drafts wren 11.
  1. Blue's wren 11 takes oak2.

Raised (+nesting): Red 20 (+16), Blue 26 (+15)
Plates left: Red 2, Blue 1

  Hole  Made  Entrance    cm  Tenant                Raises  Until
  oak1  1st   ##########  10  Red's owl 53          4       the end
  oak2  5th   ##          2   Blue's wren 11        5       the end
  oak3  7th   ######      6   Red's starling 44     4       the end
  oak4  8th   ###|        3   Blue's woodpecker 30  5       the end
  ash1  2nd   ####        4   Red's starling 46     5       the end
  elm1  3rd   #########   9   -
  elm2  6th   ########    8   Blue's starling 41    3       the end
  elm3  9th   ####        4   Red's starling 37     3       the end
  fir1  4th   ######      6   Blue's woodpecker 24  2       the end
  -           waiting         Red's woodpecker 22   0       the end

  Flock          Needs    If you draft it now
  owl 54         7-12 cm  raises 4 in oak1, 1 eviction
  woodpecker 36  3-6 cm   raises in its new hole: oak 5, ash 6, elm 4, fir 3
  woodpecker 35  3-6 cm   raises in its new hole: oak 5, ash 6, elm 4, fir 3
  wren 10        2-4 cm   waits for a hole

Still to pick in spring 3: Blue, Red.

Blue, which bird? (a number, or help)

Blue drafts woodpecker 36.
  It drills oak5, a new hole in the Old Oak.
  1. Blue's woodpecker 36 takes oak5.

Raised (+nesting): Red 20 (+16), Blue 26 (+20)
Plates left: Red 2, Blue 1

  Hole  Made  Entrance    cm  Tenant                Raises  Until
  oak1  1st   ##########  10  Red's owl 53          4       the end
  oak2  5th   ##          2   Blue's wren 11        5       the end
  oak3  7th   ######      6   Red's starling 44     4       the end
  oak4  8th   ###|        3   Blue's woodpecker 30  5       the end
  oak5  10th  ###         3   Blue's woodpecker 36  5       the end
  ash1  2nd   ####        4   Red's starling 46     5       the end
  elm1  3rd   #########   9   -
  elm2  6th   ########    8   Blue's starling 41    3       the end
  elm3  9th   ####        4   Red's starling 37     3       the end
  fir1  4th   ######      6   Blue's woodpecker 24  2       the end
  -           waiting         Red's woodpecker 22   0       the end

  Flock          Needs    If you draft it now
  owl 54         7-12 cm  raises 4 in oak1, 1 eviction
  woodpecker 35  3-6 cm   raises in its new hole: oak 5, ash 6, elm 4, fir 3
  wren 10        2-4 cm   waits for a hole

Still to pick in spring 3: Red.

Red, which bird? (a number, or help)
A computer would type "35 ash".

Red, which bird? (a number, or help)

Red drafts woodpecker 35.
  It drills ash2, a new hole in the ash.
  1. Red's woodpecker 35 takes ash2.

  Hole  Made  Entrance    cm  Tenant                Raises  Until
  oak1  1st   ##########  10  Red's owl 53          4       the end
  oak2  5th   ##          2   Blue's wren 11        5       the end
  oak3  7th   ######      6   Red's starling 44     4       the end
  oak4  8th   ###|        3   Blue's woodpecker 30  5       the end
  oak5  10th  ###         3   Blue's woodpecker 36  5       the end
  ash1  2nd   ####        4   Red's starling 46     5       the end
  ash2  11th  ###         3   Red's woodpecker 35   6       the end
  elm1  3rd   #########   9   -
  elm2  6th   ########    8   Blue's starling 41    3       the end
  elm3  9th   ####        4   Red's starling 37     3       the end
  fir1  4th   ######      6   Blue's woodpecker 24  2       the end
  -           waiting         Red's woodpecker 22   0       the end

Summer 3. The young leave their nests.
  Red raises 22 fledglings, for 42 in all.
  Blue raises 20 fledglings, for 46 in all.

Fledglings raised: Red 42, Blue 46.
Blue wins!

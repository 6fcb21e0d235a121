Tenants of the Old Oak (seed 86)

Draft 2 birds a spring, for 3 springs. Whoever raises the most fledglings wins.

  Bird        Strength  Entrance  Widens  Stays      oak  ash  elm  fir
  wren        1-18      2-4 cm    -       2 springs  5    6    7    4
  woodpecker  19-36     3-6 cm    +1 cm   3 springs  2    2    2    2
    own hole                                         5    6    4    3
  starling    37-51     4-8 cm    +2 cm   3 springs  4    5    3    2
  owl         52-60     7-12 cm   -       4 springs  4    1    2    3

- A bird's number is its strength. Under each tree is how many fledglings
  it raises there each summer.
- A bird takes the hole that fits it where it raises the most, and of two
  that are as good, the one that was made first. If a weaker bird is there,
  even one of yours, that bird is put out and goes to its own next choice.
- A bird with no hole waits, and moves in as soon as it can win one.
- A woodpecker drills a 3 cm hole as it arrives, in a tree that you choose.
  It raises more there than elsewhere, for as long as it can keep it.
- Each year, tenants widen their holes, and holes never shrink. Then birds
  whose time is up leave, and the rest settle again.
- Whoever trails picks first and last.
- Each autumn, from the leader down, you may spend one of your plates on a
  hole where your bird nests. That hole, marked |, never widens again.

Type one of these:
  41          draft bird 41
  23 fir      draft woodpecker 23, and drill in the fir (or oak, ash or elm)
  try 41      see the chain that a pick would set off, without making it
  ash2        in autumn, fit a plate to ash2
  pass        in autumn, keep your plates
  try ash2    in autumn, see what winter would bring (or try pass)
  hint        ask what a computer player would pick
  look        show the holes and the flock again
  rules       show the rules
  help        show this list
  quit        leave the game

You play Red.
You play Blue.
You play Green.

=== Spring 1 of 3 ===
Order of picks: Green, Red, Blue, Blue, Red, Green.

Raised (+nesting): Red 0 (+0), Blue 0 (+0), Green 0 (+0)

  Hole  Made  Entrance  cm  Tenant  Raises  Until
  oak1  1st   ########  8   -
  oak2  3rd   #####     5   -
  oak3  8th   #######   7   -
  ash1  5th   ##        2   -
  ash2  6th   ######    6   -
  elm1  2nd   ###       3   -
  fir1  4th   ####      4   -
  fir2  7th   ###       3   -

  Flock          Needs    If you draft it now
  owl 58         7-12 cm  raises 4 in oak1
  owl 54         7-12 cm  raises 4 in oak1
  starling 40    4-8 cm   raises 5 in ash2
  woodpecker 36  3-6 cm   raises in its new hole: oak 5, ash 6, elm 4, fir 3
  woodpecker 27  3-6 cm   raises in its new hole: oak 5, ash 6, elm 4, fir 3
  woodpecker 20  3-6 cm   raises in its new hole: oak 5, ash 6, elm 4, fir 3
  wren 6         2-4 cm   raises 7 in elm1
  wren 5         2-4 cm   raises 7 in elm1

Still to pick in spring 1: Green, Red, Blue, Blue, Red, Green.

Green, which bird? (a number, or help)

Green drafts wren 5.
  1. Green's wren 5 takes elm1.

Raised (+nesting): Red 0 (+0), Blue 0 (+0), Green 0 (+7)

  Hole  Made  Entrance  cm  Tenant          Raises  Until
  oak1  1st   ########  8   -
  oak2  3rd   #####     5   -
  oak3  8th   #######   7   -
  ash1  5th   ##        2   -
  ash2  6th   ######    6   -
  elm1  2nd   ###       3   Green's wren 5  7       summer 2
  fir1  4th   ####      4   -
  fir2  7th   ###       3   -

  Flock          Needs    If you draft it now
  owl 58         7-12 cm  raises 4 in oak1
  owl 54         7-12 cm  raises 4 in oak1
  starling 40    4-8 cm   raises 5 in ash2
  woodpecker 36  3-6 cm   raises in its new hole: oak 5, ash 6, elm 4, fir 3
  woodpecker 27  3-6 cm   raises in its new hole: oak 5, ash 6, elm 4, fir 3
  woodpecker 20  3-6 cm   raises in its new hole: oak 5, ash 6, elm 4, fir 3
  wren 6         2-4 cm   raises 7 in elm1, 1 eviction

Still to pick in spring 1: Red, Blue, Blue, Red, Green.

Red, which bird? (a number, or help)

Red drafts starling 40.
  1. Red's starling 40 takes ash2.

Raised (+nesting): Red 0 (+5), Blue 0 (+0), Green 0 (+7)

  Hole  Made  Entrance  cm     Tenant             Raises  Until
  oak1  1st   ########  8      -
  oak2  3rd   #####     5      -
  oak3  8th   #######   7      -
  ash1  5th   ##        2      -
  ash2  6th   ######++  6 > 8  Red's starling 40  5       the end
  elm1  2nd   ###       3      Green's wren 5     7       summer 2
  fir1  4th   ####      4      -
  fir2  7th   ###       3      -

  Flock          Needs    If you draft it now
  owl 58         7-12 cm  raises 4 in oak1
  owl 54         7-12 cm  raises 4 in oak1
  woodpecker 36  3-6 cm   raises in its new hole: oak 5, ash 6, elm 4, fir 3
  woodpecker 27  3-6 cm   raises in its new hole: oak 5, ash 6, elm 4, fir 3
  woodpecker 20  3-6 cm   raises in its new hole: oak 5, ash 6, elm 4, fir 3
  wren 6         2-4 cm   raises 7 in elm1, 1 eviction

Still to pick in spring 1: Blue, Blue, Red, Green.

Blue, which bird? (a number, or help)

Blue drafts woodpecker 27.
  It drills ash3, a new hole in the ash.
  1. Blue's woodpecker 27 takes ash3.

Raised (+nesting): Red 0 (+5), Blue 0 (+6), Green 0 (+7)

  Hole  Made  Entrance  cm     Tenant                Raises  Until
  oak1  1st   ########  8      -
  oak2  3rd   #####     5      -
  oak3  8th   #######   7      -
  ash1  5th   ##        2      -
  ash2  6th   ######++  6 > 8  Red's starling 40     5       the end
  ash3  9th   ###+      3 > 4  Blue's woodpecker 27  6       the end
  elm1  2nd   ###       3      Green's wren 5        7       summer 2
  fir1  4th   ####      4      -
  fir2  7th   ###       3      -

  Flock          Needs    If you draft it now
  owl 58         7-12 cm  raises 4 in oak1
  owl 54         7-12 cm  raises 4 in oak1
  woodpecker 36  3-6 cm   raises in its new hole: oak 5, ash 6, elm 4, fir 3
  woodpecker 20  3-6 cm   raises in its new hole: oak 5, ash 6, elm 4, fir 3
  wren 6         2-4 cm   raises 7 in elm1, 1 eviction

Still to pick in spring 1: Blue, Red, Green.

Blue, which bird? (a number, or help)

Blue drafts owl 58.
  1. Blue's owl 58 takes oak1.

Raised (+nesting): Red 0 (+5), Blue 0 (+10), Green 0 (+7)

  Hole  Made  Entrance  cm     Tenant                Raises  Until
  oak1  1st   ########  8      Blue's owl 58         4       the end
  oak2  3rd   #####     5      -
  oak3  8th   #######   7      -
  ash1  5th   ##        2      -
  ash2  6th   ######++  6 > 8  Red's starling 40     5       the end
  ash3  9th   ###+      3 > 4  Blue's woodpecker 27  6       the end
  elm1  2nd   ###       3      Green's wren 5        7       summer 2
  fir1  4th   ####      4      -
  fir2  7th   ###       3      -

  Flock          Needs    If you draft it now
  owl 54         7-12 cm  raises 4 in oak3
  woodpecker 36  3-6 cm   raises in its new hole: oak 5, ash 6, elm 4, fir 3
  woodpecker 20  3-6 cm   raises in its new hole: oak 5, ash 6, elm 4, fir 3
  wren 6         2-4 cm   raises 7 in elm1, 1 eviction

Still to pick in spring 1: Red, Green.

Red, which bird? (a number, or help)

Red drafts woodpecker 36.
  It drills elm2, a new hole in the elm.
  1. Red's woodpecker 36 takes elm2.

Raised (+nesting): Red 0 (+9), Blue 0 (+10), Green 0 (+7)

  Hole  Made  Entrance  cm     Tenant                Raises  Until
  oak1  1st   ########  8      Blue's owl 58         4       the end
  oak2  3rd   #####     5      -
  oak3  8th   #######   7      -
  ash1  5th   ##        2      -
  ash2  6th   ######++  6 > 8  Red's starling 40     5       the end
  ash3  9th   ###+      3 > 4  Blue's woodpecker 27  6       the end
  elm1  2nd   ###       3      Green's wren 5        7       summer 2
  elm2  10th  ###+      3 > 4  Red's woodpecker 36   4       the end
  fir1  4th   ####      4      -
  fir2  7th   ###       3      -

  Flock          Needs    If you draft it now
  owl 54         7-12 cm  raises 4 in oak3
  woodpecker 20  3-6 cm   raises in its new hole: oak 5, ash 6, elm 4, fir 3
  wren 6         2-4 cm   raises 7 in elm1, 1 eviction

Still to pick in spring 1: Green.

Green, which bird? (a number, or help)

Green drafts woodpecker 20.
  It drills oak4, a new hole in the Old Oak.
  1. Green's woodpecker 20 takes oak4.

  Hole  Made  Entrance  cm     Tenant                 Raises  Until
  oak1  1st   ########  8      Blue's owl 58          4       the end
  oak2  3rd   #####     5      -
  oak3  8th   #######   7      -
  oak4  11th  ###+      3 > 4  Green's woodpecker 20  5       the end
  ash1  5th   ##        2      -
  ash2  6th   ######++  6 > 8  Red's starling 40      5       the end
  ash3  9th   ###+      3 > 4  Blue's woodpecker 27   6       the end
  elm1  2nd   ###       3      Green's wren 5         7       summer 2
  elm2  10th  ###+      3 > 4  Red's woodpecker 36    4       the end
  fir1  4th   ####      4      -
  fir2  7th   ###       3      -

Summer 1. The young leave their nests.
  Red raises 9 fledglings, for 9 in all.
  Blue raises 10 fledglings, for 10 in all.
  Green raises 12 fledglings, for 12 in all.
Winter 1.
  Red's starling 40 has widened ash2 from 6 to 8 cm.
  Blue's woodpecker 27 has widened ash3 from 3 to 4 cm.
  Red's woodpecker 36 has widened elm2 from 3 to 4 cm.
  Green's woodpecker 20 has widened oak4 from 3 to 4 cm.

=== Spring 2 of 3 ===
Order of picks: Red, Blue, Green, Green, Blue, Red.

Raised (+nesting): Red 9 (+9), Blue 10 (+10), Green 12 (+12)

  Hole  Made  Entrance    cm      Tenant                 Raises  Until
  oak1  1st   ########    8       Blue's owl 58          4       the end
  oak2  3rd   #####       5       -
  oak3  8th   #######     7       -
  oak4  11th  ####+       4 > 5   Green's woodpecker 20  5       the end
  ash1  5th   ##          2       -
  ash2  6th   ########++  8 > 10  Red's starling 40      5       the end
  ash3  9th   ####+       4 > 5   Blue's woodpecker 27   6       the end
  elm1  2nd   ###         3       Green's wren 5         7       summer 2
  elm2  10th  ####+       4 > 5   Red's woodpecker 36    4       the end
  fir1  4th   ####        4       -
  fir2  7th   ###         3       -

  Flock        Needs    If you draft it now
  owl 60       7-12 cm  raises 4 in oak1, 1 eviction
  starling 44  4-8 cm   raises 5 in ash2, 3 evictions
  starling 43  4-8 cm   raises 5 in ash2, 3 evictions
  starling 37  4-8 cm   raises 5 in ash3, 2 evictions
  wren 15      2-4 cm   raises 7 in elm1, 1 eviction
  wren 11      2-4 cm   raises 7 in elm1, 1 eviction
  wren 7       2-4 cm   raises 7 in elm1, 1 eviction
  wren 1       2-4 cm   raises 6 in ash1

Still to pick in spring 2: Red, Blue, Green, Green, Blue, Red.

Red, which bird? (a number, or help)

Red drafts wren 1.
  1. Red's wren 1 takes ash1.

Raised (+nesting): Red 9 (+15), Blue 10 (+10), Green 12 (+12)

  Hole  Made  Entrance    cm      Tenant                 Raises  Until
  oak1  1st   ########    8       Blue's owl 58          4       the end
  oak2  3rd   #####       5       -
  oak3  8th   #######     7       -
  oak4  11th  ####+       4 > 5   Green's woodpecker 20  5       the end
  ash1  5th   ##          2       Red's wren 1           6       the end
  ash2  6th   ########++  8 > 10  Red's starling 40      5       the end
  ash3  9th   ####+       4 > 5   Blue's woodpecker 27   6       the end
  elm1  2nd   ###         3       Green's wren 5         7       summer 2
  elm2  10th  ####+       4 > 5   Red's woodpecker 36    4       the end
  fir1  4th   ####        4       -
  fir2  7th   ###         3       -

  Flock        Needs    If you draft it now
  owl 60       7-12 cm  raises 4 in oak1, 1 eviction
  starling 44  4-8 cm   raises 5 in ash2, 4 evictions
  starling 43  4-8 cm   raises 5 in ash2, 4 evictions
  starling 37  4-8 cm   raises 5 in ash3, 3 evictions
  wren 15      2-4 cm   raises 7 in elm1, 2 evictions
  wren 11      2-4 cm   raises 7 in elm1, 2 evictions
  wren 7       2-4 cm   raises 7 in elm1, 2 evictions

Still to pick in spring 2: Blue, Green, Green, Blue, Red.

Blue, which bird? (a number, or help)

Blue drafts wren 15.
  1. Blue's wren 15 takes elm1 from Green's wren 5.
  2. Green's wren 5, put out of elm1, takes ash1 from Red's wren 1.
  3. Red's wren 1, put out of ash1, takes fir1.

Raised (+nesting): Red 9 (+13), Blue 10 (+17), Green 12 (+11)

  Hole  Made  Entrance    cm      Tenant                 Raises  Until
  oak1  1st   ########    8       Blue's owl 58          4       the end
  oak2  3rd   #####       5       -
  oak3  8th   #######     7       -
  oak4  11th  ####+       4 > 5   Green's woodpecker 20  5       the end
  ash1  5th   ##          2       Green's wren 5         6       summer 2
  ash2  6th   ########++  8 > 10  Red's starling 40      5       the end
  ash3  9th   ####+       4 > 5   Blue's woodpecker 27   6       the end
  elm1  2nd   ###         3       Blue's wren 15         7       the end
  elm2  10th  ####+       4 > 5   Red's woodpecker 36    4       the end
  fir1  4th   ####        4       Red's wren 1           4       the end
  fir2  7th   ###         3       -

  Flock        Needs    If you draft it now
  owl 60       7-12 cm  raises 4 in oak1, 1 eviction
  starling 44  4-8 cm   raises 5 in ash2, 5 evictions
  starling 43  4-8 cm   raises 5 in ash2, 5 evictions
  starling 37  4-8 cm   raises 5 in ash3, 4 evictions
  wren 11      2-4 cm   raises 6 in ash1, 2 evictions
  wren 7       2-4 cm   raises 6 in ash1, 2 evictions

Still to pick in spring 2: Green, Green, Blue, Red.

Green, which bird? (a number, or help)

Green drafts starling 37.
  1. Green's starling 37 takes ash3 from Blue's woodpecker 27.
  2. Blue's woodpecker 27, put out of ash3, takes elm1 from Blue's wren 15.
  3. Blue's wren 15, put out of elm1, takes ash1 from Green's wren 5.
  4. Green's wren 5, put out of ash1, takes fir1 from Red's wren 1.
  5. Red's wren 1, put out of fir1, takes fir2.

Raised (+nesting): Red 9 (+13), Blue 10 (+12), Green 12 (+14)

  Hole  Made  Entrance    cm      Tenant                 Raises  Until
  oak1  1st   ########    8       Blue's owl 58          4       the end
  oak2  3rd   #####       5       -
  oak3  8th   #######     7       -
  oak4  11th  ####+       4 > 5   Green's woodpecker 20  5       the end
  ash1  5th   ##          2       Blue's wren 15         6       the end
  ash2  6th   ########++  8 > 10  Red's starling 40      5       the end
  ash3  9th   ####++      4 > 6   Green's starling 37    5       the end
  elm1  2nd   ###+        3 > 4   Blue's woodpecker 27   2       the end
  elm2  10th  ####+       4 > 5   Red's woodpecker 36    4       the end
  fir1  4th   ####        4       Green's wren 5         4       summer 2
  fir2  7th   ###         3       Red's wren 1           4       the end

  Flock        Needs    If you draft it now
  owl 60       7-12 cm  raises 4 in oak1, 1 eviction
  starling 44  4-8 cm   raises 5 in ash2, 2 evictions
  starling 43  4-8 cm   raises 5 in ash2, 2 evictions
  wren 11      2-4 cm   raises 4 in fir1, 2 evictions
  wren 7       2-4 cm   raises 4 in fir1, 2 evictions

Still to pick in spring 2: Green, Blue, Red.

Green, which bird? (a number, or help)

Green drafts wren 11.
  1. Green's wren 11 takes fir1 from Green's wren 5.
  2. Green's wren 5, put out of fir1, takes fir2 from Red's wren 1.
  3. Red's wren 1, put out of fir2, has nowhere to go.

Raised (+nesting): Red 9 (+9), Blue 10 (+12), Green 12 (+18)

  Hole  Made  Entrance    cm      Tenant                 Raises  Until
  oak1  1st   ########    8       Blue's owl 58          4       the end
  oak2  3rd   #####       5       -
  oak3  8th   #######     7       -
  oak4  11th  ####+       4 > 5   Green's woodpecker 20  5       the end
  ash1  5th   ##          2       Blue's wren 15         6       the end
  ash2  6th   ########++  8 > 10  Red's starling 40      5       the end
  ash3  9th   ####++      4 > 6   Green's starling 37    5       the end
  elm1  2nd   ###+        3 > 4   Blue's woodpecker 27   2       the end
  elm2  10th  ####+       4 > 5   Red's woodpecker 36    4       the end
  fir1  4th   ####        4       Green's wren 11        4       the end
  fir2  7th   ###         3       Green's wren 5         4       summer 2
  -           waiting             Red's wren 1           0       the end

  Flock        Needs    If you draft it now
  owl 60       7-12 cm  raises 4 in oak1, 1 eviction
  starling 44  4-8 cm   raises 5 in ash2, 2 evictions
  starling 43  4-8 cm   raises 5 in ash2, 2 evictions
  wren 7       2-4 cm   raises 4 in fir2, 1 eviction

Still to pick in spring 2: Blue, Red.

Blue, which bird? (a number, or help)

Blue drafts wren 7.
  1. Blue's wren 7 takes fir2 from Green's wren 5.
  2. Green's wren 5, put out of fir2, has nowhere to go.

Raised (+nesting): Red 9 (+9), Blue 10 (+16), Green 12 (+14)

  Hole  Made  Entrance    cm      Tenant                 Raises  Until
  oak1  1st   ########    8       Blue's owl 58          4       the end
  oak2  3rd   #####       5       -
  oak3  8th   #######     7       -
  oak4  11th  ####+       4 > 5   Green's woodpecker 20  5       the end
  ash1  5th   ##          2       Blue's wren 15         6       the end
  ash2  6th   ########++  8 > 10  Red's starling 40      5       the end
  ash3  9th   ####++      4 > 6   Green's starling 37    5       the end
  elm1  2nd   ###+        3 > 4   Blue's woodpecker 27   2       the end
  elm2  10th  ####+       4 > 5   Red's woodpecker 36    4       the end
  fir1  4th   ####        4       Green's wren 11        4       the end
  fir2  7th   ###         3       Blue's wren 7          4       the end
  -           waiting             Green's wren 5         0       summer 2
  -           waiting             Red's wren 1           0       the end

  Flock        Needs    If you draft it now
  owl 60       7-12 cm  raises 4 in oak1, 1 eviction
  starling 44  4-8 cm   raises 5 in ash2, 2 evictions
  starling 43  4-8 cm   raises 5 in ash2, 2 evictions

Still to pick in spring 2: Red.

Red, which bird? (a number, or help)

Red drafts starling 43.
  1. Red's starling 43 takes ash2 from Red's starling 40.
  2. Red's starling 40, put out of ash2, takes ash3 from Green's starling 37.
  3. Green's starling 37, put out of ash3, takes oak2.

  Hole  Made  Entrance    cm      Tenant                 Raises  Until
  oak1  1st   ########    8       Blue's owl 58          4       the end
  oak2  3rd   #####++     5 > 7   Green's starling 37    4       the end
  oak3  8th   #######     7       -
  oak4  11th  ####+       4 > 5   Green's woodpecker 20  5       the end
  ash1  5th   ##          2       Blue's wren 15         6       the end
  ash2  6th   ########++  8 > 10  Red's starling 43      5       the end
  ash3  9th   ####++      4 > 6   Red's starling 40      5       the end
  elm1  2nd   ###+        3 > 4   Blue's woodpecker 27   2       the end
  elm2  10th  ####+       4 > 5   Red's woodpecker 36    4       the end
  fir1  4th   ####        4       Green's wren 11        4       the end
  fir2  7th   ###         3       Blue's wren 7          4       the end
  -           waiting             Green's wren 5         0       summer 2
  -           waiting             Red's wren 1           0       the end

Summer 2. The young leave their nests.
  Red raises 14 fledglings, for 23 in all.
  Blue raises 16 fledglings, for 26 in all.
  Green raises 13 fledglings, for 25 in all.
Winter 2.
  Blue's woodpecker 27 has widened elm1 from 3 to 4 cm.
  Green's starling 37 has widened oak2 from 5 to 7 cm.
  Red's starling 43 has widened ash2 from 8 to 10 cm.
  Red's starling 40 has widened ash3 from 4 to 6 cm.
  Red's woodpecker 36 has widened elm2 from 4 to 5 cm.
  Green's woodpecker 20 has widened oak4 from 4 to 5 cm.
  Green's wren 5 leaves the stand for good.

=== Spring 3 of 3 ===
Last year's birds settle again.
  1. Red's starling 43, finding ash2 too wide, takes ash3 from Red's starling 40.
  2. Red's starling 40, put out of ash3, takes oak2 from Green's starling 37.
  3. Green's starling 37, put out of oak2, takes oak3.
Order of picks: Red, Green, Blue, Blue, Green, Red.

Raised (+nesting): Red 23 (+13), Blue 26 (+16), Green 25 (+13)

  Hole  Made  Entrance    cm  Tenant                 Raises  Until
  oak1  1st   ########    8   Blue's owl 58          4       the end
  oak2  3rd   #######     7   Red's starling 40      4       the end
  oak3  8th   #######     7   Green's starling 37    4       the end
  oak4  11th  #####       5   Green's woodpecker 20  5       the end
  ash1  5th   ##          2   Blue's wren 15         6       the end
  ash2  6th   ##########  10  -
  ash3  9th   ######      6   Red's starling 43      5       the end
  elm1  2nd   ####        4   Blue's woodpecker 27   2       the end
  elm2  10th  #####       5   Red's woodpecker 36    4       the end
  fir1  4th   ####        4   Green's wren 11        4       the end
  fir2  7th   ###         3   Blue's wren 7          4       the end
  -           waiting         Red's wren 1           0       the end

  Flock          Needs    If you draft it now
  owl 59         7-12 cm  raises 4 in oak1, 6 evictions
  owl 56         7-12 cm  raises 4 in oak2, 5 evictions
  starling 51    4-8 cm   raises 5 in ash3, 6 evictions
  starling 38    4-8 cm   raises 4 in oak3, 4 evictions
  woodpecker 26  3-6 cm   raises in its new hole: oak 5, ash 6, elm 4, fir 3
  woodpecker 25  3-6 cm   raises in its new hole: oak 5, ash 6, elm 4, fir 3
  wren 12        2-4 cm   raises 4 in fir1, 2 evictions
  wren 8         2-4 cm   raises 4 in fir2, 1 eviction

Still to pick in spring 3: Red, Green, Blue, Blue, Green, Red.

Red, which bird? (a number, or help)

Red drafts owl 56.
  1. Red's owl 56 takes oak2 from Red's starling 40.
  2. Red's starling 40, put out of oak2, takes oak3 from Green's starling 37.
  3. Green's starling 37, put out of oak3, takes oak4 from Green's woodpecker 20.
  4. Green's woodpecker 20, put out of oak4, takes fir1 from Green's wren 11.
  5. Green's wren 11, put out of fir1, takes fir2 from Blue's wren 7.
  6. Blue's wren 7, put out of fir2, has nowhere to go.

Raised (+nesting): Red 23 (+17), Blue 26 (+12), Green 25 (+10)

  Hole  Made  Entrance    cm  Tenant                 Raises  Until
  oak1  1st   ########    8   Blue's owl 58          4       the end
  oak2  3rd   #######     7   Red's owl 56           4       the end
  oak3  8th   #######     7   Red's starling 40      4       the end
  oak4  11th  #####       5   Green's starling 37    4       the end
  ash1  5th   ##          2   Blue's wren 15         6       the end
  ash2  6th   ##########  10  -
  ash3  9th   ######      6   Red's starling 43      5       the end
  elm1  2nd   ####        4   Blue's woodpecker 27   2       the end
  elm2  10th  #####       5   Red's woodpecker 36    4       the end
  fir1  4th   ####        4   Green's woodpecker 20  2       the end
  fir2  7th   ###         3   Green's wren 11        4       the end
  -           waiting         Blue's wren 7          0       the end
  -           waiting         Red's wren 1           0       the end

  Flock          Needs    If you draft it now
  owl 59         7-12 cm  raises 4 in oak1, 7 evictions
  starling 51    4-8 cm   raises 5 in ash3, 6 evictions
  starling 38    4-8 cm   raises 4 in oak4, 4 evictions
  woodpecker 26  3-6 cm   raises in its new hole: oak 5, ash 6, elm 4, fir 3
  woodpecker 25  3-6 cm   raises in its new hole: oak 5, ash 6, elm 4, fir 3
  wren 12        2-4 cm   raises 4 in fir2, 1 eviction
  wren 8         2-4 cm   waits for a hole

Still to pick in spring 3: Green, Blue, Blue, Green, Red.

Green, which bird? (a number, or help)

Green drafts starling 38.
  1. Green's starling 38 takes oak4 from Green's starling 37.
  2. Green's starling 37, put out of oak4, takes elm1 from Blue's woodpecker 27.
  3. Blue's woodpecker 27, put out of elm1, takes fir1 from Green's woodpecker 20.
  4. Green's woodpecker 20, put out of fir1, takes fir2 from Green's wren 11.
  5. Green's wren 11, put out of fir2, has nowhere to go.

Raised (+nesting): Red 23 (+17), Blue 26 (+12), Green 25 (+9)

  Hole  Made  Entrance    cm  Tenant                 Raises  Until
  oak1  1st   ########    8   Blue's owl 58          4       the end
  oak2  3rd   #######     7   Red's owl 56           4       the end
  oak3  8th   #######     7   Red's starling 40      4       the end
  oak4  11th  #####       5   Green's starling 38    4       the end
  ash1  5th   ##          2   Blue's wren 15         6       the end
  ash2  6th   ##########  10  -
  ash3  9th   ######      6   Red's starling 43      5       the end
  elm1  2nd   ####        4   Green's starling 37    3       the end
  elm2  10th  #####       5   Red's woodpecker 36    4       the end
  fir1  4th   ####        4   Blue's woodpecker 27   2       the end
  fir2  7th   ###         3   Green's woodpecker 20  2       the end
  -           waiting         Green's wren 11        0       the end
  -           waiting         Blue's wren 7          0       the end
  -           waiting         Red's wren 1           0       the end

  Flock          Needs    If you draft it now
  owl 59         7-12 cm  raises 4 in oak1, 8 evictions
  starling 51    4-8 cm   raises 5 in ash3, 7 evictions
  woodpecker 26  3-6 cm   raises in its new hole: oak 5, ash 6, elm 4, fir 3
  woodpecker 25  3-6 cm   raises in its new hole: oak 5, ash 6, elm 4, fir 3
  wren 12        2-4 cm   waits for a hole
  wren 8         2-4 cm   waits for a hole

Still to pick in spring 3: Blue, Blue, Green, Red.

Blue, which bird? (a number, or help)

Blue drafts owl 59.
  1. Blue's owl 59 takes oak1 from Blue's owl 58.
  2. Blue's owl 58, put out of oak1, takes oak2 from Red's owl 56.
  3. Red's owl 56, put out of oak2, takes oak3 from Red's starling 40.
  4. Red's starling 40, put out of oak3, takes oak4 from Green's starling 38.
  5. Green's starling 38, put out of oak4, takes elm1 from Green's starling 37.
  6. Green's starling 37, put out of elm1, takes elm2 from Red's woodpecker 36.
  7. Red's woodpecker 36, put out of elm2, takes fir1 from Blue's woodpecker 27.
  8. Blue's woodpecker 27, put out of fir1, takes fir2 from Green's woodpecker 20.
  9. Green's woodpecker 20, put out of fir2, has nowhere to go.

Raised (+nesting): Red 23 (+15), Blue 26 (+16), Green 25 (+6)

  Hole  Made  Entrance    cm  Tenant                 Raises  Until
  oak1  1st   ########    8   Blue's owl 59          4       the end
  oak2  3rd   #######     7   Blue's owl 58          4       the end
  oak3  8th   #######     7   Red's owl 56           4       the end
  oak4  11th  #####       5   Red's starling 40      4       the end
  ash1  5th   ##          2   Blue's wren 15         6       the end
  ash2  6th   ##########  10  -
  ash3  9th   ######      6   Red's starling 43      5       the end
  elm1  2nd   ####        4   Green's starling 38    3       the end
  elm2  10th  #####       5   Green's starling 37    3       the end
  fir1  4th   ####        4   Red's woodpecker 36    2       the end
  fir2  7th   ###         3   Blue's woodpecker 27   2       the end
  -           waiting         Green's woodpecker 20  0       the end
  -           waiting         Green's wren 11        0       the end
  -           waiting         Blue's wren 7          0       the end
  -           waiting         Red's wren 1           0       the end

  Flock          Needs   If you draft it now
  starling 51    4-8 cm  raises 5 in ash3, 6 evictions
  woodpecker 26  3-6 cm  raises in its new hole: oak 5, ash 6, elm 4, fir 3
  woodpecker 25  3-6 cm  raises in its new hole: oak 5, ash 6, elm 4, fir 3
  wren 12        2-4 cm  waits for a hole
  wren 8         2-4 cm  waits for a hole

Still to pick in spring 3: Blue, Green, Red.

Blue, which bird? (a number, or help)

Blue drafts wren 8.
  It finds no hole that it can win, and waits.

Raised (+nesting): Red 23 (+15), Blue 26 (+16), Green 25 (+6)

  Hole  Made  Entrance    cm  Tenant                 Raises  Until
  oak1  1st   ########    8   Blue's owl 59          4       the end
  oak2  3rd   #######     7   Blue's owl 58          4       the end
  oak3  8th   #######     7   Red's owl 56           4       the end
  oak4  11th  #####       5   Red's starling 40      4       the end
  ash1  5th   ##          2   Blue's wren 15         6       the end
  ash2  6th   ##########  10  -
  ash3  9th   ######      6   Red's starling 43      5       the end
  elm1  2nd   ####        4   Green's starling 38    3       the end
  elm2  10th  #####       5   Green's starling 37    3       the end
  fir1  4th   ####        4   Red's woodpecker 36    2       the end
  fir2  7th   ###         3   Blue's woodpecker 27   2       the end
  -           waiting         Green's woodpecker 20  0       the end
  -           waiting         Green's wren 11        0       the end
  -           waiting         Blue's wren 8          0       the end
  -           waiting         Blue's wren 7          0       the end
  -           waiting         Red's wren 1           0       the end

  Flock          Needs   If you draft it now
  starling 51    4-8 cm  raises 5 in ash3, 6 evictions
  woodpecker 26  3-6 cm  raises in its new hole: oak 5, ash 6, elm 4, fir 3
  woodpecker 25  3-6 cm  raises in its new hole: oak 5, ash 6, elm 4, fir 3
  wren 12        2-4 cm  waits for a hole

Still to pick in spring 3: Green, Red.

Green, which bird? (a number, or help)

Green drafts woodpecker 25.
  It drills ash4, a new hole in the ash.
  1. Green's woodpecker 25 takes ash4.

Raised (+nesting): Red 23 (+15), Blue 26 (+16), Green 25 (+12)

  Hole  Made  Entrance    cm  Tenant                 Raises  Until
  oak1  1st   ########    8   Blue's owl 59          4       the end
  oak2  3rd   #######     7   Blue's owl 58          4       the end
  oak3  8th   #######     7   Red's owl 56           4       the end
  oak4  11th  #####       5   Red's starling 40      4       the end
  ash1  5th   ##          2   Blue's wren 15         6       the end
  ash2  6th   ##########  10  -
  ash3  9th   ######      6   Red's starling 43      5       the end
  ash4  12th  ###         3   Green's woodpecker 25  6       the end
  elm1  2nd   ####        4   Green's starling 38    3       the end
  elm2  10th  #####       5   Green's starling 37    3       the end
  fir1  4th   ####        4   Red's woodpecker 36    2       the end
  fir2  7th   ###         3   Blue's woodpecker 27   2       the end
  -           waiting         Green's woodpecker 20  0       the end
  -           waiting         Green's wren 11        0       the end
  -           waiting         Blue's wren 8          0       the end
  -           waiting         Blue's wren 7          0       the end
  -           waiting         Red's wren 1           0       the end

  Flock          Needs   If you draft it now
  starling 51    4-8 cm  raises 5 in ash3, 7 evictions
  woodpecker 26  3-6 cm  raises in its new hole: oak 5, ash 6, elm 4, fir 3
  wren 12        2-4 cm  waits for a hole

Still to pick in spring 3: Red.

Red, which bird? (a number, or help)
A computer would type "26 ash".

Red, which bird? (a number, or help)

Red drafts woodpecker 26.
  It drills ash5, a new hole in the ash.
  1. Red's woodpecker 26 takes ash5.

  Hole  Made  Entrance    cm  Tenant                 Raises  Until
  oak1  1st   ########    8   Blue's owl 59          4       the end
  oak2  3rd   #######     7   Blue's owl 58          4       the end
  oak3  8th   #######     7   Red's owl 56           4       the end
  oak4  11th  #####       5   Red's starling 40      4       the end
  ash1  5th   ##          2   Blue's wren 15         6       the end
  ash2  6th   ##########  10  -
  ash3  9th   ######      6   Red's starling 43      5       the end
  ash4  12th  ###         3   Green's woodpecker 25  6       the end
  ash5  13th  ###         3   Red's woodpecker 26    6       the end
  elm1  2nd   ####        4   Green's starling 38    3       the end
  elm2  10th  #####       5   Green's starling 37    3       the end
  fir1  4th   ####        4   Red's woodpecker 36    2       the end
  fir2  7th   ###         3   Blue's woodpecker 27   2       the end
  -           waiting         Green's woodpecker 20  0       the end
  -           waiting         Green's wren 11        0       the end
  -           waiting         Blue's wren 8          0       the end
  -           waiting         Blue's wren 7          0       the end
  -           waiting         Red's wren 1           0       the end

Summer 3. The young leave their nests.
  Red raises 21 fledglings, for 44 in all.
  Blue raises 16 fledglings, for 42 in all.
  Green raises 12 fledglings, for 37 in all.

Fledglings raised: Red 44, Blue 42, Green 37.
Red wins!

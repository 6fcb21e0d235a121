Tenants of the Old Oak (seed 7186)

=== Spring 1 of 6 ===
Order of picks: Green, Blue, Red, Red, Blue, Green.

Green drafts owl 54.
  1. Green's owl 54 takes oak1.

Blue drafts starling 49.
  1. Blue's starling 49 takes oak2.

Red drafts wren 13.
  1. Red's wren 13 takes elm1.

Red drafts wren 11.
  1. Red's wren 11 takes ash1.

Blue drafts woodpecker 35.
  It drills ash3, a new hole in the ash.
  1. Blue's woodpecker 35 takes ash3.

Green drafts woodpecker 28.
  It drills oak4, a new hole in the Old Oak.
  1. Green's woodpecker 28 takes oak4.

  Hole  Made  Entrance  cm     Tenant                 Raises  Until
  oak1  1st   ########  8      Green's owl 54         4       summer 4
  oak2  4th   ####++    4 > 6  Blue's starling 49     4       summer 3
  oak3  6th   ######    6      -
  oak4  10th  ###+      3 > 4  Green's woodpecker 28  5       summer 3
  ash1  5th   ##        2      Red's wren 11          6       summer 2
  ash2  7th   ###       3      -
  ash3  9th   ###+      3 > 4  Blue's woodpecker 35   6       summer 3
  elm1  2nd   ###       3      Red's wren 13          7       summer 2
  elm2  8th   #######   7      -
  fir1  3rd   #####     5      -

Summer 1. The young leave their nests.
  Red raises 13 fledglings, for 13 in all.
  Blue raises 10 fledglings, for 10 in all.
  Green raises 9 fledglings, for 9 in all.
Autumn 1.
  Red passes.
  Blue plates ash3.
  Green plates oak4.
Winter 1.
  Blue's starling 49 has widened oak2 from 4 to 6 cm.
  A plate keeps ash3 at 3 cm.
  A plate keeps oak4 at 3 cm.

=== Spring 2 of 6 ===
Order of picks: Green, Blue, Red, Red, Blue, Green.

Green drafts owl 55.
  1. Green's owl 55 takes oak1 from Green's owl 54.
  2. Green's owl 54, put out of oak1, takes elm2.

Blue drafts wren 17.
  1. Blue's wren 17 takes elm1 from Red's wren 13.
  2. Red's wren 13, put out of elm1, takes ash1 from Red's wren 11.
  3. Red's wren 11, put out of ash1, takes ash2.

Red drafts starling 48.
  1. Red's starling 48 takes oak3.

Red drafts woodpecker 36.
  It drills ash4, a new hole in the ash.
  1. Red's woodpecker 36 takes ash4.

Blue drafts wren 15.
  1. Blue's wren 15 takes ash1 from Red's wren 13.
  2. Red's wren 13, put out of ash1, takes ash2 from Red's wren 11.
  3. Red's wren 11, put out of ash2, has nowhere to go.

Green drafts woodpecker 24.
  It drills oak5, a new hole in the Old Oak.
  1. Green's woodpecker 24 takes oak5.

  Hole  Made  Entrance  cm     Tenant                 Raises  Until
  oak1  1st   ########  8      Green's owl 55         4       summer 5
  oak2  4th   ######++  6 > 8  Blue's starling 49     4       summer 3
  oak3  6th   ######++  6 > 8  Red's starling 48      4       summer 4
  oak4  10th  ###|      3      Green's woodpecker 28  5       summer 3
  oak5  12th  ###+      3 > 4  Green's woodpecker 24  5       summer 4
  ash1  5th   ##        2      Blue's wren 15         6       summer 3
  ash2  7th   ###       3      Red's wren 13          6       summer 2
  ash3  9th   ###|      3      Blue's woodpecker 35   6       summer 3
  ash4  11th  ###+      3 > 4  Red's woodpecker 36    6       summer 4
  elm1  2nd   ###       3      Blue's wren 17         7       summer 3
  elm2  8th   #######   7      Green's owl 54         2       summer 4
  fir1  3rd   #####     5      -
  -           waiting          Red's wren 11          0       summer 2

Summer 2. The young leave their nests.
  Red raises 16 fledglings, for 29 in all.
  Blue raises 23 fledglings, for 33 in all.
  Green raises 16 fledglings, for 25 in all.
Autumn 2.
  Blue passes.
  Red plates ash4.
  Green plates oak5.
Winter 2.
  Blue's starling 49 has widened oak2 from 6 to 8 cm.
  Red's starling 48 has widened oak3 from 6 to 8 cm.
  A plate keeps ash3 at 3 cm.
  A plate keeps oak4 at 3 cm.
  A plate keeps ash4 at 3 cm.
  A plate keeps oak5 at 3 cm.
  Red's wren 13 leaves ash2 for good.
  Red's wren 11 leaves the stand for good.

=== Spring 3 of 6 ===
Last year's birds settle again.
  1. Green's owl 54 leaves elm2 and takes oak2 from Blue's starling 49.
  2. Blue's starling 49, put out of oak2, takes oak3 from Red's starling 48.
  3. Red's starling 48, put out of oak3, takes elm2.
Order of picks: Green, Red, Blue, Blue, Red, Green.

Green drafts owl 59.
  1. Green's owl 59 takes oak1 from Green's owl 55.
  2. Green's owl 55, put out of oak1, takes oak2 from Green's owl 54.
  3. Green's owl 54, put out of oak2, takes oak3 from Blue's starling 49.
  4. Blue's starling 49, put out of oak3, takes elm2 from Red's starling 48.
  5. Red's starling 48, put out of elm2, takes fir1.

Red drafts owl 58.
  1. Red's owl 58 takes oak2 from Green's owl 55.
  2. Green's owl 55, put out of oak2, takes oak3 from Green's owl 54.
  3. Green's owl 54, put out of oak3, takes elm2 from Blue's starling 49.
  4. Blue's starling 49, put out of elm2, takes fir1 from Red's starling 48.
  5. Red's starling 48, put out of fir1, has nowhere to go.

Blue drafts wren 10.
  1. Blue's wren 10 takes ash2.

Blue drafts woodpecker 27.
  It drills ash5, a new hole in the ash.
  1. Blue's woodpecker 27 takes ash5.

Red drafts woodpecker 25.
  It drills ash6, a new hole in the ash.
  1. Red's woodpecker 25 takes ash6.

Green drafts woodpecker 30.
  It drills ash7, a new hole in the ash.
  1. Green's woodpecker 30 takes ash7.

  Hole  Made  Entrance  cm     Tenant                 Raises  Until
  oak1  1st   ########  8      Green's owl 59         4       the end
  oak2  4th   ########  8      Red's owl 58           4       the end
  oak3  6th   ########  8      Green's owl 55         4       summer 5
  oak4  10th  ###|      3      Green's woodpecker 28  5       summer 3
  oak5  12th  ###|      3      Green's woodpecker 24  5       summer 4
  ash1  5th   ##        2      Blue's wren 15         6       summer 3
  ash2  7th   ###       3      Blue's wren 10         6       summer 4
  ash3  9th   ###|      3      Blue's woodpecker 35   6       summer 3
  ash4  11th  ###|      3      Red's woodpecker 36    6       summer 4
  ash5  13th  ###+      3 > 4  Blue's woodpecker 27   6       summer 5
  ash6  14th  ###+      3 > 4  Red's woodpecker 25    6       summer 5
  ash7  15th  ###+      3 > 4  Green's woodpecker 30  6       summer 5
  elm1  2nd   ###       3      Blue's wren 17         7       summer 3
  elm2  8th   #######   7      Green's owl 54         2       summer 4
  fir1  3rd   #####++   5 > 7  Blue's starling 49     2       summer 3
  -           waiting          Red's starling 48      0       summer 4

Summer 3. The young leave their nests.
  Red raises 16 fledglings, for 45 in all.
  Blue raises 33 fledglings, for 66 in all.
  Green raises 26 fledglings, for 51 in all.
Autumn 3.
  Blue plates ash5.
  Red plates ash6.
Winter 3.
  Blue's starling 49 has widened fir1 from 5 to 7 cm.
  A plate keeps ash3 at 3 cm.
  A plate keeps oak4 at 3 cm.
  A plate keeps ash4 at 3 cm.
  A plate keeps oak5 at 3 cm.
  A plate keeps ash5 at 3 cm.
  A plate keeps ash6 at 3 cm.
  Green's woodpecker 30 has widened ash7 from 3 to 4 cm.
  Blue's starling 49 leaves fir1 for good.
  Blue's woodpecker 35 leaves ash3 for good.
  Green's woodpecker 28 leaves oak4 for good.
  Blue's wren 17 leaves elm1 for good.
  Blue's wren 15 leaves ash1 for good.

=== Spring 4 of 6 ===
Last year's birds settle again.
  1. Green's owl 54 leaves elm2 and takes fir1.
  2. Red's starling 48 takes ash7 from Green's woodpecker 30.
  3. Green's woodpecker 30, put out of ash7, takes elm1.
  4. Blue's wren 10 leaves ash2 and takes ash1.
Order of picks: Red, Green, Blue, Blue, Green, Red.

Red drafts starling 46.
  1. Red's starling 46 takes elm2.

Green drafts wren 14.
  1. Green's wren 14 takes ash1 from Blue's wren 10.
  2. Blue's wren 10, put out of ash1, takes ash2.

Blue drafts wren 9.
  1. Blue's wren 9 takes ash3.

Blue drafts woodpecker 19.
  It drills elm3, a new hole in the elm.
  1. Blue's woodpecker 19 takes elm3.

Green drafts woodpecker 23.
  It drills elm4, a new hole in the elm.
  1. Green's woodpecker 23 takes elm4.

Red drafts woodpecker 33.
  It drills elm5, a new hole in the elm.
  1. Red's woodpecker 33 takes elm5.

  Hole  Made  Entrance   cm     Tenant                 Raises  Until
  oak1  1st   ########   8      Green's owl 59         4       the end
  oak2  4th   ########   8      Red's owl 58           4       the end
  oak3  6th   ########   8      Green's owl 55         4       summer 5
  oak4  10th  ###|       3      -
  oak5  12th  ###|       3      Green's woodpecker 24  5       summer 4
  ash1  5th   ##         2      Green's wren 14        6       summer 5
  ash2  7th   ###        3      Blue's wren 10         6       summer 4
  ash3  9th   ###|       3      Blue's wren 9          6       summer 5
  ash4  11th  ###|       3      Red's woodpecker 36    6       summer 4
  ash5  13th  ###|       3      Blue's woodpecker 27   6       summer 5
  ash6  14th  ###|       3      Red's woodpecker 25    6       summer 5
  ash7  15th  ####++     4 > 6  Red's starling 48      5       summer 4
  elm1  2nd   ###+       3 > 4  Green's woodpecker 30  2       summer 5
  elm2  8th   #######++  7 > 9  Red's starling 46      3       the end
  elm3  16th  ###+       3 > 4  Blue's woodpecker 19   4       the end
  elm4  17th  ###+       3 > 4  Green's woodpecker 23  4       the end
  elm5  18th  ###+       3 > 4  Red's woodpecker 33    4       the end
  fir1  3rd   #######    7      Green's owl 54         3       summer 4

Summer 4. The young leave their nests.
  Red raises 28 fledglings, for 73 in all.
  Blue raises 22 fledglings, for 88 in all.
  Green raises 28 fledglings, for 79 in all.
Winter 4.
  Green's woodpecker 30 has widened elm1 from 3 to 4 cm.
  Red's starling 46 has widened elm2 from 7 to 9 cm.
  A plate keeps ash4 at 3 cm.
  A plate keeps oak5 at 3 cm.
  A plate keeps ash5 at 3 cm.
  A plate keeps ash6 at 3 cm.
  Red's starling 48 has widened ash7 from 4 to 6 cm.
  Blue's woodpecker 19 has widened elm3 from 3 to 4 cm.
  Green's woodpecker 23 has widened elm4 from 3 to 4 cm.
  Red's woodpecker 33 has widened elm5 from 3 to 4 cm.
  Green's owl 54 leaves fir1 for good.
  Red's starling 48 leaves ash7 for good.
  Red's woodpecker 36 leaves ash4 for good.
  Green's woodpecker 24 leaves oak5 for good.
  Blue's wren 10 leaves ash2 for good.

=== Spring 5 of 6 ===
Last year's birds settle again.
  1. Red's starling 46, finding elm2 too wide, takes ash7.
  2. Blue's wren 9 leaves ash3 and takes ash2.
Order of picks: Red, Green, Blue, Blue, Green, Red.

Red drafts wren 16.
  1. Red's wren 16 takes ash1 from Green's wren 14.
  2. Green's wren 14, put out of ash1, takes ash2 from Blue's wren 9.
  3. Blue's wren 9, put out of ash2, takes ash3.

Green drafts wren 12.
  1. Green's wren 12 takes ash3 from Blue's wren 9.
  2. Blue's wren 9, put out of ash3, takes ash4.

Blue drafts starling 50.
  1. Blue's starling 50 takes ash7 from Red's starling 46.
  2. Red's starling 46, put out of ash7, takes elm1 from Green's woodpecker 30.
  3. Green's woodpecker 30, put out of elm1, takes ash2 from Green's wren 14.
  4. Green's wren 14, put out of ash2, takes ash3 from Green's wren 12.
  5. Green's wren 12, put out of ash3, takes ash4 from Blue's wren 9.
  6. Blue's wren 9, put out of ash4, takes oak4.

Blue drafts owl 60.
  1. Blue's owl 60 takes oak1 from Green's owl 59.
  2. Green's owl 59, put out of oak1, takes oak2 from Red's owl 58.
  3. Red's owl 58, put out of oak2, takes oak3 from Green's owl 55.
  4. Green's owl 55, put out of oak3, takes fir1.

Green drafts wren 7.
  1. Green's wren 7 takes oak5.

Red drafts starling 38.
  1. Red's starling 38 takes elm3 from Blue's woodpecker 19.
  2. Blue's woodpecker 19, put out of elm3, takes ash3 from Green's wren 14.
  3. Green's wren 14, put out of ash3, takes ash4 from Green's wren 12.
  4. Green's wren 12, put out of ash4, takes oak4 from Blue's wren 9.
  5. Blue's wren 9, put out of oak4, takes oak5 from Green's wren 7.
  6. Green's wren 7, put out of oak5, has nowhere to go.

  Hole  Made  Entrance   cm     Tenant                 Raises  Until
  oak1  1st   ########   8      Blue's owl 60          4       the end
  oak2  4th   ########   8      Green's owl 59         4       the end
  oak3  6th   ########   8      Red's owl 58           4       the end
  oak4  10th  ###|       3      Green's wren 12        5       the end
  oak5  12th  ###|       3      Blue's wren 9          5       summer 5
  ash1  5th   ##         2      Red's wren 16          6       the end
  ash2  7th   ###+       3 > 4  Green's woodpecker 30  2       summer 5
  ash3  9th   ###|       3      Blue's woodpecker 19   2       the end
  ash4  11th  ###|       3      Green's wren 14        6       summer 5
  ash5  13th  ###|       3      Blue's woodpecker 27   6       summer 5
  ash6  14th  ###|       3      Red's woodpecker 25    6       summer 5
  ash7  15th  ######++   6 > 8  Blue's starling 50     5       the end
  elm1  2nd   ####++     4 > 6  Red's starling 46      3       the end
  elm2  8th   #########  9      -
  elm3  16th  ####++     4 > 6  Red's starling 38      3       the end
  elm4  17th  ####+      4 > 5  Green's woodpecker 23  4       the end
  elm5  18th  ####+      4 > 5  Red's woodpecker 33    4       the end
  fir1  3rd   #######    7      Green's owl 55         3       summer 5
  -           waiting           Green's wren 7         0       the end

Summer 5. The young leave their nests.
  Red raises 26 fledglings, for 99 in all.
  Blue raises 22 fledglings, for 110 in all.
  Green raises 24 fledglings, for 103 in all.
Winter 5.
  Red's starling 46 has widened elm1 from 4 to 6 cm.
  Green's woodpecker 30 has widened ash2 from 3 to 4 cm.
  A plate keeps ash3 at 3 cm.
  A plate keeps ash5 at 3 cm.
  A plate keeps ash6 at 3 cm.
  Blue's starling 50 has widened ash7 from 6 to 8 cm.
  Red's starling 38 has widened elm3 from 4 to 6 cm.
  Green's woodpecker 23 has widened elm4 from 4 to 5 cm.
  Red's woodpecker 33 has widened elm5 from 4 to 5 cm.
  Green's owl 55 leaves fir1 for good.
  Green's woodpecker 30 leaves ash2 for good.
  Blue's woodpecker 27 leaves ash5 for good.
  Red's woodpecker 25 leaves ash6 for good.
  Green's wren 14 leaves ash4 for good.
  Blue's wren 9 leaves oak5 for good.

=== Spring 6 of 6 ===
Last year's birds settle again.
  1. Blue's starling 50 leaves ash7 and takes ash2.
  2. Red's starling 46 leaves elm1 and takes ash7.
  3. Red's starling 38 leaves elm3 and takes elm1.
  4. Blue's woodpecker 19 leaves ash3 and takes elm3.
  5. Green's wren 12 leaves oak4 and takes ash3.
  6. Green's wren 7 takes ash4.
Order of picks: Red, Green, Blue, Blue, Green, Red.

Red drafts wren 8.
  1. Red's wren 8 takes ash4 from Green's wren 7.
  2. Green's wren 7, put out of ash4, takes ash5.

Green drafts woodpecker 20.
  It drills ash8, a new hole in the ash.
  1. Green's woodpecker 20 takes ash8.

Blue drafts wren 4.
  1. Blue's wren 4 takes ash6.

Blue drafts starling 44.
  1. Blue's starling 44 takes elm1 from Red's starling 38.
  2. Red's starling 38, put out of elm1, takes elm3 from Blue's woodpecker 19.
  3. Blue's woodpecker 19, put out of elm3, takes ash3 from Green's wren 12.
  4. Green's wren 12, put out of ash3, takes ash4 from Red's wren 8.
  5. Red's wren 8, put out of ash4, takes ash5 from Green's wren 7.
  6. Green's wren 7, put out of ash5, takes ash6 from Blue's wren 4.
  7. Blue's wren 4, put out of ash6, takes oak4.

Green drafts starling 43.
  1. Green's starling 43 takes elm3 from Red's starling 38.
  2. Red's starling 38, put out of elm3, takes elm4 from Green's woodpecker 23.
  3. Green's woodpecker 23, put out of elm4, takes ash3 from Blue's woodpecker 19.
  4. Blue's woodpecker 19, put out of ash3, takes oak4 from Blue's wren 4.
  5. Blue's wren 4, put out of oak4, takes oak5.

Red drafts owl 57.
  1. Red's owl 57 takes fir1.

  Hole  Made  Entrance   cm  Tenant                 Raises  Until
  oak1  1st   ########   8   Blue's owl 60          4       the end
  oak2  4th   ########   8   Green's owl 59         4       the end
  oak3  6th   ########   8   Red's owl 58           4       the end
  oak4  10th  ###|       3   Blue's woodpecker 19   2       the end
  oak5  12th  ###|       3   Blue's wren 4          5       the end
  ash1  5th   ##         2   Red's wren 16          6       the end
  ash2  7th   ####       4   Blue's starling 50     5       the end
  ash3  9th   ###|       3   Green's woodpecker 23  2       the end
  ash4  11th  ###|       3   Green's wren 12        6       the end
  ash5  13th  ###|       3   Red's wren 8           6       the end
  ash6  14th  ###|       3   Green's wren 7         6       the end
  ash7  15th  ########   8   Red's starling 46      5       the end
  ash8  19th  ###        3   Green's woodpecker 20  6       the end
  elm1  2nd   ######     6   Blue's starling 44     3       the end
  elm2  8th   #########  9   -
  elm3  16th  ######     6   Green's starling 43    3       the end
  elm4  17th  #####      5   Red's starling 38      3       the end
  elm5  18th  #####      5   Red's woodpecker 33    4       the end
  fir1  3rd   #######    7   Red's owl 57           3       the end

Summer 6. The young leave their nests.
  Red raises 31 fledglings, for 130 in all.
  Blue raises 19 fledglings, for 129 in all.
  Green raises 27 fledglings, for 130 in all.

Fledglings raised: Red 130, Blue 129, Green 130.
Red and Green share the win!

Tenants of the Old Oak (seed 10)

=== Spring 1 of 3 ===
Order of picks: Red, Blue, Green, Green, Blue, Red.

Red drafts starling 46.
  1. Red's starling 46 takes ash1.

Blue drafts starling 45.
  1. Blue's starling 45 takes ash2.

Green drafts owl 58.
  1. Green's owl 58 takes oak1.

Green drafts wren 17.
  1. Green's wren 17 takes oak2.

Blue drafts woodpecker 34.
  It drills ash3, a new hole in the ash.
  1. Blue's woodpecker 34 takes ash3.

Red drafts woodpecker 35.
  It drills ash4, a new hole in the ash.
  1. Red's woodpecker 35 takes ash4.

  Hole  Made  Entrance  cm     Tenant                Raises  Until
  oak1  1st   ########  8      Green's owl 58        4       the end
  oak2  5th   ##        2      Green's wren 17       5       summer 2
  oak3  7th   ###       3      -
  ash1  4th   ####++    4 > 6  Red's starling 46     5       the end
  ash2  6th   ######++  6 > 8  Blue's starling 45    5       the end
  ash3  9th   ###+      3 > 4  Blue's woodpecker 34  6       the end
  ash4  10th  ###+      3 > 4  Red's woodpecker 35   6       the end
  elm1  3rd   #####     5      -
  fir1  2nd   ###       3      -
  fir2  8th   #######   7      -

Summer 1. The young leave their nests.
  Red raises 11 fledglings, for 11 in all.
  Blue raises 11 fledglings, for 11 in all.
  Green raises 9 fledglings, for 9 in all.
Autumn 1.
  Red plates ash4.
  Blue plates ash3.
  Green passes.
Winter 1.
  Red's starling 46 has widened ash1 from 4 to 6 cm.
  Blue's starling 45 has widened ash2 from 6 to 8 cm.
  A plate keeps ash3 at 3 cm.
  A plate keeps ash4 at 3 cm.

=== Spring 2 of 3 ===
Order of picks: Green, Blue, Red, Red, Blue, Green.

Green drafts starling 51.
  1. Green's starling 51 takes ash1 from Red's starling 46.
  2. Red's starling 46, put out of ash1, takes ash2 from Blue's starling 45.
  3. Blue's starling 45, put out of ash2, takes elm1.

Blue drafts woodpecker 21.
  It drills ash5, a new hole in the ash.
  1. Blue's woodpecker 21 takes ash5.

Red drafts owl 60.
  1. Red's owl 60 takes oak1 from Green's owl 58.
  2. Green's owl 58, put out of oak1, takes fir2.

Red drafts woodpecker 25.
  It drills ash6, a new hole in the ash.
  1. Red's woodpecker 25 takes ash6.

Blue drafts woodpecker 19.
  It drills ash7, a new hole in the ash.
  1. Blue's woodpecker 19 takes ash7.

Green drafts owl 59.
  1. Green's owl 59 takes fir2 from Green's owl 58.
  2. Green's owl 58, put out of fir2, takes ash2 from Red's starling 46.
  3. Red's starling 46, put out of ash2, takes elm1 from Blue's starling 45.
  4. Blue's starling 45, put out of elm1, has nowhere to go.

  Hole  Made  Entrance  cm     Tenant                Raises  Until
  oak1  1st   ########  8      Red's owl 60          4       the end
  oak2  5th   ##        2      Green's wren 17       5       summer 2
  oak3  7th   ###       3      -
  ash1  4th   ######++  6 > 8  Green's starling 51   5       the end
  ash2  6th   ########  8      Green's owl 58        1       the end
  ash3  9th   ###|      3      Blue's woodpecker 34  6       the end
  ash4  10th  ###|      3      Red's woodpecker 35   6       the end
  ash5  11th  ###+      3 > 4  Blue's woodpecker 21  6       the end
  ash6  12th  ###+      3 > 4  Red's woodpecker 25   6       the end
  ash7  13th  ###+      3 > 4  Blue's woodpecker 19  6       the end
  elm1  3rd   #####++   5 > 7  Red's starling 46     3       the end
  fir1  2nd   ###       3      -
  fir2  8th   #######   7      Green's owl 59        3       the end
  -           waiting          Blue's starling 45    0       the end

Summer 2. The young leave their nests.
  Red raises 19 fledglings, for 30 in all.
  Blue raises 18 fledglings, for 29 in all.
  Green raises 14 fledglings, for 23 in all.
Autumn 2.
  Red plates ash6.
  Blue plates ash5.
  Green passes.
Winter 2.
  Red's starling 46 has widened elm1 from 5 to 7 cm.
  Green's starling 51 has widened ash1 from 6 to 8 cm.
  A plate keeps ash3 at 3 cm.
  A plate keeps ash4 at 3 cm.
  A plate keeps ash5 at 3 cm.
  A plate keeps ash6 at 3 cm.
  Blue's woodpecker 19 has widened ash7 from 3 to 4 cm.
  Green's wren 17 leaves oak2 for good.

=== Spring 3 of 3 ===
Last year's birds settle again.
  1. Green's owl 58 leaves ash2 and takes elm1 from Red's starling 46.
  2. Red's starling 46, put out of elm1, takes ash2.
  3. Blue's starling 45 takes ash7 from Blue's woodpecker 19.
  4. Blue's woodpecker 19, put out of ash7, takes fir1.
Order of picks: Green, Blue, Red, Red, Blue, Green.

Green drafts woodpecker 28.
  It drills ash8, a new hole in the ash.
  1. Green's woodpecker 28 takes ash8.

Blue drafts woodpecker 33.
  It drills ash9, a new hole in the ash.
  1. Blue's woodpecker 33 takes ash9.

Red drafts woodpecker 27.
  It drills ash10, a new hole in the ash.
  1. Red's woodpecker 27 takes ash10.

Red drafts wren 15.
  1. Red's wren 15 takes oak2.

Blue drafts starling 49.
  1. Blue's starling 49 takes ash2 from Red's starling 46.
  2. Red's starling 46, put out of ash2, takes ash7 from Blue's starling 45.
  3. Blue's starling 45, put out of ash7, has nowhere to go.

Green drafts wren 1.
  1. Green's wren 1 takes oak3.

  Hole   Made  Entrance  cm  Tenant                 Raises  Until
  oak1   1st   ########  8   Red's owl 60           4       the end
  oak2   5th   ##        2   Red's wren 15          5       the end
  oak3   7th   ###       3   Green's wren 1         5       the end
  ash1   4th   ########  8   Green's starling 51    5       the end
  ash2   6th   ########  8   Blue's starling 49     5       the end
  ash3   9th   ###|      3   Blue's woodpecker 34   6       the end
  ash4   10th  ###|      3   Red's woodpecker 35    6       the end
  ash5   11th  ###|      3   Blue's woodpecker 21   6       the end
  ash6   12th  ###|      3   Red's woodpecker 25    6       the end
  ash7   13th  ####      4   Red's starling 46      5       the end
  ash8   14th  ###       3   Green's woodpecker 28  6       the end
  ash9   15th  ###       3   Blue's woodpecker 33   6       the end
  ash10  16th  ###       3   Red's woodpecker 27    6       the end
  elm1   3rd   #######   7   Green's owl 58         2       the end
  fir1   2nd   ###       3   Blue's woodpecker 19   2       the end
  fir2   8th   #######   7   Green's owl 59         3       the end
  -            waiting       Blue's starling 45     0       the end

Summer 3. The young leave their nests.
  Red raises 32 fledglings, for 62 in all.
  Blue raises 25 fledglings, for 54 in all.
  Green raises 21 fledglings, for 44 in all.

Fledglings raised: Red 62, Blue 54, Green 44.
Red wins!

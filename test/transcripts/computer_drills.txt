Tenants of the Old Oak (seed 4552)

=== Spring 1 of 3 ===
Order of picks: Green, Blue, Red, Red, Blue, Green.

Green drafts starling 50.
  1. Green's starling 50 takes ash1.

Blue drafts wren 18.
  1. Blue's wren 18 takes elm1.

Red drafts wren 11.
  1. Red's wren 11 takes ash2.

Red drafts owl 52.
  1. Red's owl 52 takes oak1.

Blue drafts starling 43.
  1. Blue's starling 43 takes elm2.

Green drafts wren 5.
  1. Green's wren 5 takes oak2.

  Hole  Made  Entrance   cm     Tenant               Raises  Until
  oak1  1st   ########   8      Red's owl 52         4       the end
  oak2  5th   ##         2      Green's wren 5       5       summer 2
  ash1  4th   ####++     4 > 6  Green's starling 50  5       the end
  ash2  7th   ###        3      Red's wren 11        6       summer 2
  elm1  2nd   ###        3      Blue's wren 18       7       summer 2
  elm2  8th   #######++  7 > 9  Blue's starling 43   3       the end
  fir1  3rd   #####      5      -
  fir2  6th   ######     6      -

Summer 1. The young leave their nests.
  Red raises 10 fledglings, for 10 in all.
  Blue raises 10 fledglings, for 10 in all.
  Green raises 10 fledglings, for 10 in all.
Autumn 1.
  Red passes.
  Blue plates elm2.
  Green plates ash1.
Winter 1.
  A plate keeps ash1 at 4 cm.
  A plate keeps elm2 at 7 cm.

=== Spring 2 of 3 ===
Order of picks: Blue, Green, Red, Red, Green, Blue.

Blue drafts wren 13.
  1. Blue's wren 13 takes ash2 from Red's wren 11.
  2. Red's wren 11, put out of ash2, takes oak2 from Green's wren 5.
  3. Green's wren 5, put out of oak2, has nowhere to go.

Green drafts woodpecker 36.
  It drills ash3, a new hole in the ash.
  1. Green's woodpecker 36 takes ash3.

Red drafts owl 55.
  1. Red's owl 55 takes oak1 from Red's owl 52.
  2. Red's owl 52, put out of oak1, takes elm2 from Blue's starling 43.
  3. Blue's starling 43, put out of elm2, takes fir1.

Red drafts starling 41.
  1. Red's starling 41 takes fir2.

Green drafts wren 10.
  It finds no hole that it can win, and waits.

Blue drafts wren 6.
  It finds no hole that it can win, and waits.

  Hole  Made  Entrance  cm     Tenant                 Raises  Until
  oak1  1st   ########  8      Red's owl 55           4       the end
  oak2  5th   ##        2      Red's wren 11          5       summer 2
  ash1  4th   ####|     4      Green's starling 50    5       the end
  ash2  7th   ###       3      Blue's wren 13         6       the end
  ash3  9th   ###+      3 > 4  Green's woodpecker 36  6       the end
  elm1  2nd   ###       3      Blue's wren 18         7       summer 2
  elm2  8th   #######|  7      Red's owl 52           2       the end
  fir1  3rd   #####++   5 > 7  Blue's starling 43     2       the end
  fir2  6th   ######++  6 > 8  Red's starling 41      2       the end
  -           waiting          Green's wren 10        0       the end
  -           waiting          Blue's wren 6          0       the end
  -           waiting          Green's wren 5         0       summer 2

Summer 2. The young leave their nests.
  Red raises 13 fledglings, for 23 in all.
  Blue raises 15 fledglings, for 25 in all.
  Green raises 11 fledglings, for 21 in all.
Autumn 2.
  Blue plates fir1.
  Red passes.
  Green plates ash3.
Winter 2.
  A plate keeps fir1 at 5 cm.
  A plate keeps ash1 at 4 cm.
  Red's starling 41 has widened fir2 from 6 to 8 cm.
  A plate keeps ash3 at 3 cm.
  Blue's wren 18 leaves elm1 for good.
  Red's wren 11 leaves oak2 for good.
  Green's wren 5 leaves the stand for good.

=== Spring 3 of 3 ===
Last year's birds settle again.
  1. Red's owl 52 leaves elm2 and takes fir2 from Red's starling 41.
  2. Blue's starling 43 leaves fir1 and takes elm2.
  3. Red's starling 41, put out of fir2, takes fir1.
  4. Blue's wren 13 leaves ash2 and takes elm1.
  5. Green's wren 10 takes ash2.
  6. Blue's wren 6 takes oak2.
Order of picks: Green, Red, Blue, Blue, Red, Green.

Green drafts wren 15.
  1. Green's wren 15 takes elm1 from Blue's wren 13.
  2. Blue's wren 13, put out of elm1, takes ash2 from Green's wren 10.
  3. Green's wren 10, put out of ash2, takes oak2 from Blue's wren 6.
  4. Blue's wren 6, put out of oak2, has nowhere to go.

Red drafts woodpecker 24.
  It drills ash4, a new hole in the ash.
  1. Red's woodpecker 24 takes ash4.

Blue drafts woodpecker 31.
  It drills ash5, a new hole in the ash.
  1. Blue's woodpecker 31 takes ash5.

Blue drafts wren 12.
  1. Blue's wren 12 takes oak2 from Green's wren 10.
  2. Green's wren 10, put out of oak2, has nowhere to go.

Red drafts woodpecker 25.
  It drills ash6, a new hole in the ash.
  1. Red's woodpecker 25 takes ash6.

Green drafts woodpecker 21.
  It drills ash7, a new hole in the ash.
  1. Green's woodpecker 21 takes ash7.

  Hole  Made  Entrance  cm  Tenant                 Raises  Until
  oak1  1st   ########  8   Red's owl 55           4       the end
  oak2  5th   ##        2   Blue's wren 12         5       the end
  ash1  4th   ####|     4   Green's starling 50    5       the end
  ash2  7th   ###       3   Blue's wren 13         6       the end
  ash3  9th   ###|      3   Green's woodpecker 36  6       the end
  ash4  10th  ###       3   Red's woodpecker 24    6       the end
  ash5  11th  ###       3   Blue's woodpecker 31   6       the end
  ash6  12th  ###       3   Red's woodpecker 25    6       the end
  ash7  13th  ###       3   Green's woodpecker 21  6       the end
  elm1  2nd   ###       3   Green's wren 15        7       the end
  elm2  8th   #######|  7   Blue's starling 43     3       the end
  fir1  3rd   #####|    5   Red's starling 41      2       the end
  fir2  6th   ########  8   Red's owl 52           3       the end
  -           waiting       Green's wren 10        0       the end
  -           waiting       Blue's wren 6          0       the end

Summer 3. The young leave their nests.
  Red raises 21 fledglings, for 44 in all.
  Blue raises 20 fledglings, for 45 in all.
  Green raises 24 fledglings, for 45 in all.

Fledglings raised: Red 44, Blue 45, Green 45.
Blue and Green share the win!

Tenants of the Old Oak (seed 3805)

=== Spring 1 of 3 ===
Order of picks: Green, Gold, Red, Blue, Blue, Red, Gold, Green.

Green drafts starling 45.
  1. Green's starling 45 takes ash1.

Gold drafts wren 18.
  1. Gold's wren 18 takes elm1.

Red drafts starling 44.
  1. Red's starling 44 takes ash2.

Blue drafts woodpecker 29.
  It drills oak4, a new hole in the Old Oak.
  1. Blue's woodpecker 29 takes oak4.

Blue drafts woodpecker 36.
  It drills oak5, a new hole in the Old Oak.
  1. Blue's woodpecker 36 takes oak5.

Red drafts woodpecker 30.
  It drills oak6, a new hole in the Old Oak.
  1. Red's woodpecker 30 takes oak6.

Gold drafts owl 59.
  1. Gold's owl 59 takes oak1.

Green drafts woodpecker 24.
  It drills oak7, a new hole in the Old Oak.
  1. Green's woodpecker 24 takes oak7.

  Hole  Made  Entrance  cm     Tenant                 Raises  Until
  oak1  1st   ########  8      Gold's owl 59          4       the end
  oak2  4th   ####      4      -
  oak3  6th   ######    6      -
  oak4  11th  ###+      3 > 4  Blue's woodpecker 29   5       the end
  oak5  12th  ###+      3 > 4  Blue's woodpecker 36   5       the end
  oak6  13th  ###+      3 > 4  Red's woodpecker 30    5       the end
  oak7  14th  ###+      3 > 4  Green's woodpecker 24  5       the end
  ash1  3rd   #####++   5 > 7  Green's starling 45    5       the end
  ash2  9th   ####++    4 > 6  Red's starling 44      5       the end
  elm1  2nd   ###       3      Gold's wren 18         7       summer 2
  elm2  8th   #######   7      -
  elm3  10th  ##        2      -
  fir1  5th   ##        2      -
  fir2  7th   ###       3      -

Summer 1. The young leave their nests.
  Red raises 10 fledglings, for 10 in all.
  Blue raises 10 fledglings, for 10 in all.
  Green raises 10 fledglings, for 10 in all.
  Gold raises 11 fledglings, for 11 in all.
Autumn 1.
  Gold passes.
  Red plates oak6.
  Blue plates oak5.
  Green plates oak7.
Winter 1.
  Green's starling 45 has widened ash1 from 5 to 7 cm.
  Red's starling 44 has widened ash2 from 4 to 6 cm.
  Blue's woodpecker 29 has widened oak4 from 3 to 4 cm.
  A plate keeps oak5 at 3 cm.
  A plate keeps oak6 at 3 cm.
  A plate keeps oak7 at 3 cm.

=== Spring 2 of 3 ===
Order of picks: Blue, Red, Green, Gold, Gold, Green, Red, Blue.

Blue drafts wren 9.
  1. Blue's wren 9 takes elm3.

Red drafts woodpecker 26.
  It drills oak8, a new hole in the Old Oak.
  1. Red's woodpecker 26 takes oak8.

Green drafts woodpecker 35.
  It drills oak9, a new hole in the Old Oak.
  1. Green's woodpecker 35 takes oak9.

Gold drafts woodpecker 32.
  It drills oak10, a new hole in the Old Oak.
  1. Gold's woodpecker 32 takes oak10.

Gold drafts woodpecker 27.
  It drills oak11, a new hole in the Old Oak.
  1. Gold's woodpecker 27 takes oak11.

Green drafts woodpecker 31.
  It drills oak12, a new hole in the Old Oak.
  1. Green's woodpecker 31 takes oak12.

Red drafts woodpecker 22.
  It drills oak13, a new hole in the Old Oak.
  1. Red's woodpecker 22 takes oak13.

Blue drafts starling 39.
  1. Blue's starling 39 takes oak2.

  Hole   Made  Entrance   cm     Tenant                 Raises  Until
  oak1   1st   ########   8      Gold's owl 59          4       the end
  oak2   4th   ####++     4 > 6  Blue's starling 39     4       the end
  oak3   6th   ######     6      -
  oak4   11th  ####+      4 > 5  Blue's woodpecker 29   5       the end
  oak5   12th  ###|       3      Blue's woodpecker 36   5       the end
  oak6   13th  ###|       3      Red's woodpecker 30    5       the end
  oak7   14th  ###|       3      Green's woodpecker 24  5       the end
  oak8   15th  ###+       3 > 4  Red's woodpecker 26    5       the end
  oak9   16th  ###+       3 > 4  Green's woodpecker 35  5       the end
  oak10  17th  ###+       3 > 4  Gold's woodpecker 32   5       the end
  oak11  18th  ###+       3 > 4  Gold's woodpecker 27   5       the end
  oak12  19th  ###+       3 > 4  Green's woodpecker 31  5       the end
  oak13  20th  ###+       3 > 4  Red's woodpecker 22    5       the end
  ash1   3rd   #######++  7 > 9  Green's starling 45    5       the end
  ash2   9th   ######++   6 > 8  Red's starling 44      5       the end
  elm1   2nd   ###        3      Gold's wren 18         7       summer 2
  elm2   8th   #######    7      -
  elm3   10th  ##         2      Blue's wren 9          7       the end
  fir1   5th   ##         2      -
  fir2   7th   ###        3      -

Summer 2. The young leave their nests.
  Red raises 20 fledglings, for 30 in all.
  Blue raises 21 fledglings, for 31 in all.
  Green raises 20 fledglings, for 30 in all.
  Gold raises 21 fledglings, for 32 in all.
Autumn 2.
  Gold plates oak10.
  Blue passes.
  Red plates oak8.
  Green plates oak9.
Winter 2.
  Green's starling 45 has widened ash1 from 7 to 9 cm.
  Blue's starling 39 has widened oak2 from 4 to 6 cm.
  Red's starling 44 has widened ash2 from 6 to 8 cm.
  Blue's woodpecker 29 has widened oak4 from 4 to 5 cm.
  A plate keeps oak5 at 3 cm.
  A plate keeps oak6 at 3 cm.
  A plate keeps oak7 at 3 cm.
  A plate keeps oak8 at 3 cm.
  A plate keeps oak9 at 3 cm.
  A plate keeps oak10 at 3 cm.
  Gold's woodpecker 27 has widened oak11 from 3 to 4 cm.
  Green's woodpecker 31 has widened oak12 from 3 to 4 cm.
  Red's woodpecker 22 has widened oak13 from 3 to 4 cm.
  Gold's wren 18 leaves elm1 for good.

=== Spring 3 of 3 ===
Last year's birds settle again.
  1. Green's starling 45, finding ash1 too wide, takes ash2 from Red's starling 44.
  2. Red's starling 44, put out of ash2, takes oak2 from Blue's starling 39.
  3. Blue's starling 39, put out of oak2, takes oak3.
  4. Blue's wren 9 leaves elm3 and takes elm1.
Order of picks: Green, Red, Blue, Gold, Gold, Blue, Red, Green.

Green drafts wren 14.
  1. Green's wren 14 takes elm1 from Blue's wren 9.
  2. Blue's wren 9, put out of elm1, takes elm3.

Red drafts woodpecker 34.
  It drills ash3, a new hole in the ash.
  1. Red's woodpecker 34 takes ash3.

Blue drafts woodpecker 23.
  It drills ash4, a new hole in the ash.
  1. Blue's woodpecker 23 takes ash4.

Gold drafts wren 13.
  1. Gold's wren 13 takes elm3 from Blue's wren 9.
  2. Blue's wren 9, put out of elm3, takes fir1.

Gold drafts starling 42.
  1. Gold's starling 42 takes oak3 from Blue's starling 39.
  2. Blue's starling 39, put out of oak3, takes oak4 from Blue's woodpecker 29.
  3. Blue's woodpecker 29, put out of oak4, takes elm1 from Green's wren 14.
  4. Green's wren 14, put out of elm1, takes elm3 from Gold's wren 13.
  5. Gold's wren 13, put out of elm3, takes fir1 from Blue's wren 9.
  6. Blue's wren 9, put out of fir1, takes fir2.

Blue drafts starling 38.
  1. Blue's starling 38 takes oak11 from Gold's woodpecker 27.
  2. Gold's woodpecker 27, put out of oak11, takes fir2 from Blue's wren 9.
  3. Blue's wren 9, put out of fir2, has nowhere to go.

Red drafts owl 57.
  1. Red's owl 57 takes elm2.

Green drafts starling 41.
  1. Green's starling 41 takes oak4 from Blue's starling 39.
  2. Blue's starling 39, put out of oak4, takes oak11 from Blue's starling 38.
  3. Blue's starling 38, put out of oak11, takes oak12 from Green's woodpecker 31.
  4. Green's woodpecker 31, put out of oak12, takes elm1 from Blue's woodpecker 29.
  5. Blue's woodpecker 29, put out of elm1, takes fir2 from Gold's woodpecker 27.
  6. Gold's woodpecker 27, put out of fir2, takes oak7 from Green's woodpecker 24.
  7. Green's woodpecker 24, put out of oak7, takes oak13 from Red's woodpecker 22.
  8. Red's woodpecker 22, put out of oak13, has nowhere to go.

  Hole   Made  Entrance   cm  Tenant                 Raises  Until
  oak1   1st   ########   8   Gold's owl 59          4       the end
  oak2   4th   ######     6   Red's starling 44      4       the end
  oak3   6th   ######     6   Gold's starling 42     4       the end
  oak4   11th  #####      5   Green's starling 41    4       the end
  oak5   12th  ###|       3   Blue's woodpecker 36   5       the end
  oak6   13th  ###|       3   Red's woodpecker 30    5       the end
  oak7   14th  ###|       3   Gold's woodpecker 27   2       the end
  oak8   15th  ###|       3   Red's woodpecker 26    5       the end
  oak9   16th  ###|       3   Green's woodpecker 35  5       the end
  oak10  17th  ###|       3   Gold's woodpecker 32   5       the end
  oak11  18th  ####       4   Blue's starling 39     4       the end
  oak12  19th  ####       4   Blue's starling 38     4       the end
  oak13  20th  ####       4   Green's woodpecker 24  2       the end
  ash1   3rd   #########  9   -
  ash2   9th   ########   8   Green's starling 45    5       the end
  ash3   21st  ###        3   Red's woodpecker 34    6       the end
  ash4   22nd  ###        3   Blue's woodpecker 23   6       the end
  elm1   2nd   ###        3   Green's woodpecker 31  2       the end
  elm2   8th   #######    7   Red's owl 57           2       the end
  elm3   10th  ##         2   Green's wren 14        7       the end
  fir1   5th   ##         2   Gold's wren 13         4       the end
  fir2   7th   ###        3   Blue's woodpecker 29   2       the end
  -            waiting        Red's woodpecker 22    0       the end
  -            waiting        Blue's wren 9          0       the end

Summer 3. The young leave their nests.
  Red raises 22 fledglings, for 52 in all.
  Blue raises 21 fledglings, for 52 in all.
  Green raises 25 fledglings, for 55 in all.
  Gold raises 19 fledglings, for 51 in all.

Fledglings raised: Red 52, Blue 52, Green 55, Gold 51.
Green wins!

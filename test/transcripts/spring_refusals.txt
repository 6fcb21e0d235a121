Tenants of the Old Oak (seed 5)

Draft 2 birds a spring, for 6 springs. Whoever raises the most fledglings wins.

  Bird        Strength  Entrance  Widens  Stays      oak  ash  elm  fir
  wren        1-18      2-4 cm    -       2 springs  5    6    7    4
  woodpecker  19-36     3-6 cm    +1 cm   3 springs  2    2    2    2
    own hole                                         5    6    4    3
  starling    37-51     4-8 cm    +2 cm   3 springs  4    5    3    2
  owl         52-60     7-12 cm   -       4 springs  4    1    2    3

- A bird's number is its strength. Under each tree is how many fledglings
  it raises there each summer.
- A bird takes the hole that fits it where it raises the most, and of two
  that are as good, the one that was made first. If a weaker bird is there,
  even one of yours, that bird is put out and goes to its own next choice.
- A bird with no hole waits, and moves in as soon as it can win one.
- A woodpecker drills a 3 cm hole as it arrives, in a tree that you choose.
  It raises more there than elsewhere, for as long as it can keep it.
- Each year, tenants widen their holes, and holes never shrink. Then birds
  whose time is up leave, and the rest settle again.
- Whoever trails picks first and last.
- Each autumn, from the leader down, you may spend one of your plates on a
  hole where your bird nests. That hole, marked |, never widens again.

Type one of these:
  41          draft bird 41
  23 fir      draft woodpecker 23, and drill in the fir (or oak, ash or elm)
  try 41      see the chain that a pick would set off, without making it
  ash2        in autumn, fit a plate to ash2
  pass        in autumn, keep your plates
  try ash2    in autumn, see what winter would bring (or try pass)
  hint        ask what a computer player would pick
  look        show the holes and the flock again
  rules       show the rules
  help        show this list
  quit        leave the game

You play Red.
You play Blue.

=== Spring 1 of 6 ===
Order of picks: Blue, Red, Red, Blue.

Raised (+nesting): Red 0 (+0), Blue 0 (+0)
Plates left: Red 2, Blue 2

  Hole  Made  Entrance  cm  Tenant  Raises  Until
  oak1  1st   ########  8   -
  oak2  5th   ##        2   -
  ash1  2nd   ###       3   -
  elm1  3rd   #####     5   -
  elm2  6th   ######    6   -
  fir1  4th   ####      4   -

  Flock          Needs    If you draft it now
  owl 60         7-12 cm  raises 4 in oak1
  starling 46    4-8 cm   raises 4 in oak1
  starling 37    4-8 cm   raises 4 in oak1
  woodpecker 24  3-6 cm   raises in its new hole: oak 5, ash 6, elm 4, fir 3
  woodpecker 23  3-6 cm   raises in its new hole: oak 5, ash 6, elm 4, fir 3
  wren 17        2-4 cm   raises 6 in ash1

Still to pick in spring 1: Blue, Red, Red, Blue.

Blue, which bird? (a number, or help)
There's no bird 99 in the flock.

Blue, which bird? (a number, or help)
Name a tree for it to drill, as in "24 oak" (or ash, elm or fir).

Blue, which bird? (a number, or help)
Only woodpeckers drill, so just type "46".

Blue, which bird? (a number, or help)
There's no bird 99 in the flock.

Blue, which bird? (a number, or help)
Name a tree for it to drill, as in "try 24 oak" (or ash, elm or fir).

Blue, which bird? (a number, or help)
Only woodpeckers drill, so just type "try 46".

Blue, which bird? (a number, or help)

Blue could draft woodpecker 24.
  It drills oak3, a new hole in the Old Oak.
  1. Blue's woodpecker 24 takes oak3.

Blue, which bird? (a number, or help)

Blue drafts woodpecker 24.
  It drills ash2, a new hole in the ash.
  1. Blue's woodpecker 24 takes ash2.

Raised (+nesting): Red 0 (+0), Blue 0 (+6)
Plates left: Red 2, Blue 2

  Hole  Made  Entrance  cm     Tenant                Raises  Until
  oak1  1st   ########  8      -
  oak2  5th   ##        2      -
  ash1  2nd   ###       3      -
  ash2  7th   ###+      3 > 4  Blue's woodpecker 24  6       summer 3
  elm1  3rd   #####     5      -
  elm2  6th   ######    6      -
  fir1  4th   ####      4      -

  Flock          Needs    If you draft it now
  owl 60         7-12 cm  raises 4 in oak1
  starling 46    4-8 cm   raises 4 in oak1
  starling 37    4-8 cm   raises 4 in oak1
  woodpecker 23  3-6 cm   raises in its new hole: oak 5, ash 6, elm 4, fir 3
  wren 17        2-4 cm   raises 6 in ash1

Still to pick in spring 1: Red, Red, Blue.

Red, which bird? (a number, or help)
There's no bird 24 in the flock.

Red, which bird? (a number, or help)

Red drafts starling 46.
  1. Red's starling 46 takes oak1.

Raised (+nesting): Red 0 (+4), Blue 0 (+6)
Plates left: Red 2, Blue 2

  Hole  Made  Entrance    cm      Tenant                Raises  Until
  oak1  1st   ########++  8 > 10  Red's starling 46     4       summer 3
  oak2  5th   ##          2       -
  ash1  2nd   ###         3       -
  ash2  7th   ###+        3 > 4   Blue's woodpecker 24  6       summer 3
  elm1  3rd   #####       5       -
  elm2  6th   ######      6       -
  fir1  4th   ####        4       -

  Flock          Needs    If you draft it now
  owl 60         7-12 cm  raises 4 in oak1, 1 eviction
  starling 37    4-8 cm   raises 3 in elm1
  woodpecker 23  3-6 cm   raises in its new hole: oak 5, ash 6, elm 4, fir 3
  wren 17        2-4 cm   raises 6 in ash1

Still to pick in spring 1: Red, Blue.

Red, which bird? (a number, or help)
The game is left unfinished.

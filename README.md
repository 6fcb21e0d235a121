# Tenants of the Old Oak

A bird-drafting game for the terminal, where nest holes only get wider, and one new arrival can set off a chain of evictions.

For six springs, two to four players draft wrens, woodpeckers, starlings and owls into a shared stand of trees. Woodpeckers drill holes, woodpeckers and starlings widen them, and each species needs an entrance within its own range. A stronger bird puts out a weaker one, which goes to its next choice:

    Blue drafts owl 54.
      1. Blue's owl 54 takes elm1 from Red's starling 46.
      2. Red's starling 46, put out of elm1, takes elm2 from Blue's starling 37.
      3. Blue's starling 37, put out of elm2, takes elm3 from Green's woodpecker 23.
      4. Green's woodpecker 23, put out of elm3, takes fir1.

Whoever raises the most fledglings wins. Computer players run the stand forward to the last spring before each pick, so they'll draft an owl for a hole that isn't wide enough yet.

## Playing
Build it with `stet build`, and then run one of these:

    tmp/main                          # you against two computers
    tmp/main --players 4 --humans 2   # two people at one keyboard, and two computers
    tmp/main --humans 0 --seed 5      # watch the computers play the game above

The game prints its rules when you sit down. On your turn, type a bird's number, such as `51`. A woodpecker also needs a tree to drill, as in `36 oak`. `try 51` shows the chain that a pick would set off, and there are also `hint`, `look`, `rules`, `help` and `quit`.

## What's proved
- After each arrival and each winter, no bird prefers a suitable hole that's empty or held by a weaker bird.
- No hole has two tenants, and every tenant's entrance is within its range.
- No pick and no winter shrinks or removes a hole.
- Every chain of evictions ends. Its list of moves has every change of home and nothing else, from the strongest bird down. Only a weaker bird is evicted, and its own move comes later in the list. Printing that list is only tested.
- Scores start at 0, no pick changes them, and each summer adds just the broods of that player's nesting birds. The winners are exactly those with the highest score.
- A legal pick is never refused, and a refused one changes nothing.

The proofs take as given how many fledglings a bird raises in a hole, which is also what it prefers. That's only tested.

## What's only tested
- Settling is compared with a slow model that acts out each eviction.
- A referee follows whole games from their printed lines alone, and checks the chains, the holes, the scores and the winner.
- Dealing, the order of picks, how much a hole widens, how long a bird stays, and reading commands.
- That a mistyped line, a hint or a `try` leaves the game as it was.
- The computer's judgment: in set positions, and by beating a player who only thinks of this summer in at least 28 games of 40.

That no two birds in the stand are equally strong is checked on every arrival.

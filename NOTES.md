# Notes

## Open questions
SPEC.md is a short brief, so these were decided here. The owner may want them otherwise.

- **Can two birds be equally strong?** No. Each card has its own strength, so every quarrel has a winner.
- **What does a bird prefer?** The hole where it raises more fledglings, and of two that are as good, the older. Players choose birds, and birds choose holes.
- **What becomes of a bird that finds no hole?** It waits, raises nothing, and moves in as soon as it can get one.
- **What if the scores are tied?** The win is shared.
- **Should each chain at the start of a spring be told in one piece?** It isn't. Moves are told from the strongest bird down, so each chain is in order, but several may be interleaved. Told one by one, a bird could be seen to take a hole before another chain had emptied it.
- **Should a typed line have a longest length?** It has none, so a line is held whole, in up to about 22 times its size. A keyboard can't make that matter, but a file with no line ends can use up the memory. A limit would have to refuse the line or stop the game.

## Rules that must always hold
1. Once the birds have settled, none prefers a hole that suits it and is empty or held by a weaker bird.
2. No hole has two tenants, and no bird nests behind an entrance outside its range.
3. No hole ever shrinks or disappears. Only a woodpecker's arrival makes one, and only its tenant widens it.
4. Every chain of evictions ends, and I'm shown all of it, in order. Only a stronger bird evicts mine.
5. My score is the fledglings that my birds raised, and the most fledglings wins.
6. A mistyped line never costs me my turn or changes the game, and the advice for a mistyped `try` is another `try`.
7. Computer players look ahead to what the holes will become, but never see cards that I can't, or know more about the holes than I'm shown.
8. No two birds are equally strong, and no flock runs out, so a game can always be played to its end.

## Other rules
The numbers for each species and tree are in src/birds.stet, and `rules` prints them.

- The deck has 60 cards. Each spring's flock has two for each player and two more, and those that aren't drafted never return.
- Players pick from the lowest score to the highest, and then back again. Ties are drawn by lot. Nobody may pass.
- A game starts with two holes for each player and two more. Their widths are fixed, and the seed decides their trees, but for an 8 cm hole in the Old Oak.
- The board's "Made" column gives the order of all the holes, from the oldest, since that's how a bird chooses between two that are as good.
- A tree has room for any number of holes. A woodpecker drills just once, as it arrives, and a stronger one that's waiting may take the hole. Then the newcomer waits, and the story says so.
- A player's birds evict each other like anyone else's.
- A bird's time runs while it waits. One that widens its hole beyond its own range has to move.
- A bird moves to a better hole as soon as it can get one, even if nobody has put it out.
- People take the first seats, in the order Red, Blue, Green, Gold.
- The same seed and the same picks give the same game. The seed is on the first line.
- Commands ignore case, a blank line is `look`, and a pick may be written `draft 55` or `owl 55`.
- `quit` or the end of the input stops the game with no winner, and exits with 0. A bad option exits with 2, and input that can't be read with 1. Nothing is saved.
- A closed pipe stops the game with 141. If the output can't be written for another reason, such as a full disk, the game goes on, and says so and exits with 101 when it ends.

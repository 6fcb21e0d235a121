# Notes

## Open questions
SPEC.md is a short brief, so these were decided here. The owner may want them otherwise.

- **Can two birds be equally strong?** No. Each card has its own strength, so every quarrel has a winner.
- **What does a bird prefer?** The hole where it raises more fledglings, and of two that are as good, the older. Players choose birds, and birds choose holes.
- **What becomes of a bird that finds no hole?** It waits, raises nothing, and moves in as soon as it can get one.
- **What if the scores are tied?** The win is shared.

## Rules that must always hold
1. Once the birds have settled, none prefers a hole that suits it and is empty or held by a weaker bird.
2. No hole has two tenants, and no bird nests behind an entrance outside its range.
3. No hole ever shrinks or disappears.
4. Every chain of evictions ends, and I'm shown all of it, in order. Only a stronger bird evicts mine.
5. My score is the fledglings that my birds raised, and the most fledglings wins.
6. A mistyped line never costs me my turn or changes the game.
7. Computer players look ahead to what the holes will become, but never see cards that I can't.

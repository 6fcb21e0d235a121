# Notes

## Open questions
None.

## Rules that must always hold
1. Once the birds have settled, none prefers a hole that suits it and is empty or held by a weaker bird.
2. No hole has two tenants, and no bird nests behind an entrance outside its range.
3. No hole ever shrinks or disappears, and only a woodpecker's arrival makes one. A plated hole never changes width or loses its plate. Every other hole is widened by its tenant, and by nothing else.
4. Every chain of evictions ends, and I'm shown all of it, in order. Only a stronger bird evicts mine.
5. My score is the fledglings that my birds raised, and the most fledglings wins.
6. My first legal pick, plate or pass is played at once, and I'm never asked again for that turn. In spring or in autumn, a mistyped line, a `try` or a hint never costs me my turn or a plate, or changes the game. If I mistype a `try` and am advised a line to type, that line is another `try`.
7. Computer players look ahead to what the holes will become. But whether they pick or plate, they never see cards that I can't, or know more about the holes than I'm shown.
8. No two birds are equally strong, and no flock runs out, so a game can always be played to its end.
9. Nobody fits more plates than they were given, more than one in an autumn, or one where their own bird isn't nesting.
10. A game that's played out scores exactly as many summers as it announced, and has no autumn after the last.
11. A seed deals the same starting holes at any length, and the same flock in each spring that two games share.
12. On a game's last pick, a computer or `hint` wins alone if any legal pick would, and otherwise shares the win if any would. Every other pick and plate of theirs aims only at a lead over the average rival.

## Other rules
The numbers for each species and tree are in src/birds.stet, and `rules` prints them.

- The moves at the start of a spring may belong to several chains. Each is told in order, but they may be interleaved.
- The deck has 60 cards. Each spring's flock has two for each player and two more, and those that aren't drafted never return.
- Ties in the order of picks are drawn by lot. Nobody may pass a pick.
- A game starts with two holes for each player and two more. Their widths are fixed, and the seed decides their trees, but for an 8 cm hole in the Old Oak.
- The board's "Made" column gives the order of all the holes, from the oldest, since that's how a bird chooses between two that are as good.
- A tree has room for any number of holes. A woodpecker drills just once, as it arrives, and a stronger one that's waiting may take the hole. Then the newcomer waits, and the story says so.
- A player's birds evict each other like anyone else's.
- A bird's time runs while it waits. One that widens its hole beyond its own range has to move.
- On the last pick, a shared win is as good with any number of others, and second place is no better than last. Each tree that a woodpecker could drill counts as a pick. Of the picks that finish best, a computer or `hint` takes the one with the best lead over the average rival. A tie goes to the strongest bird, and then to the first of oak, ash, elm and fir.
- People take the first seats, in the order Red, Blue, Green, Gold.
- The same seed, options, picks and plates give the same game. The seed is on the first line.
- Commands ignore case, a blank line is `look`, and a pick may be written `draft 55` or `owl 55`.
- A typed line has no longest length. It's held whole, and a huge line of one-letter words takes about 24 times its size.
- `quit` or the end of the input stops the game with no winner, and exits with 0. A bad option exits with 2, and input that can't be read with 1. Nothing is saved.
- A closed pipe stops the game with 141. If the output can't be written for another reason, such as a full disk, the game goes on, and says so and exits with 101 when it ends.

### The length of a game
- A length that README.md doesn't allow is a bad option, and the error names `--springs`.
- The headings and `rules` give the game's own length. It changes neither the number of plates nor how long a bird stays.
- On the board, a bird that stays through the last summer is there until "the end", and any other gives its last summer. Holes show growth in every year but the last.
- Computers and `hint` look no further than the end of this game, and count the autumns that it has left.

### Plates
- Unused plates score nothing. Birds fit, choose and fight over a plated hole like any other.
- A player may plate their bird's hole even if the bird is about to leave, or widens nothing. If nobody has a turn in an autumn, it isn't announced.
- `ash2` may be written `plate ash2`. A `try` in autumn shows the winter and next spring's opening chain if no more plates were fitted, and nothing of the next flock.
- A refusal is the first that applies, with or without `try`: it isn't a command, there's no such hole, the hole has a plate, or the player has no bird in it.
- A `try` that can't be read, such as `try ash`, gets the same "That isn't a command." as any other such line, with no `try` in its advice.
- A hole's name is a tree and digits, spelled as on the board. So there's no hole `ash0` or `ash02`, and `yew1`, `ash 2` and `plate pass` aren't commands.
- In spring, a line that would plate a hole, or try to, gets "Plates are fitted in autumn.", whether or not there's such a hole or a plate. `pass` and `try pass` aren't commands then, and nor is a pick in autumn.
- A plated hole's bar ends in `|` and shows no growth. A person's board has "Plates left" while anyone has one. Winter says that a plate keeps a hole's width only where its tenant would have widened it.
- Computers save a plate unless it gains more than 3 fledglings on the average rival. One with a plate for every autumn that's left fits it for any gain. Their picks allow for the plates already fitted.
- With `--plates 0`, there's no autumn, though `rules` and `help` still tell of it.

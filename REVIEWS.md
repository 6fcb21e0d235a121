# Reviews

## 2027-01-09, at 505ac70 (after `--springs`)
**No bug found.**

### For the owner to decide
**The default table can't play 8 to 10 springs.** `tmp/main --springs 8`, `--springs 10` and `--players 4 --springs 7` each exit with 2, and say "--springs must be at most 7 for three players, and 6 for four, or the deck would run out". The ticket asks for 3 to 10 and names no exception, so someone who wants a long game has to play with two, and four can't play a longer game at all. It isn't counted as a bug: the 60 cards can't deal those games as the rules stand, the error says why, and README.md and `--help` give the limits. The choices are in the open question in NOTES.md.

### What was tried
- **2,000 whole games against a new model of the rules,** which shares no code with the program or its tests. They had 2 to 4 players, people and computers, 0 to 5 plates, and lengths from 3 up to what the deck allows. Every board, row of the flock, chain, `try`, autumn, winter, score and verdict matched, including 67 shared wins. Each game had just the summers that it announced, and no autumn after the last. No card was seen twice, and a seed that came up again dealt the same holes and flocks at other lengths.
- **Six springs as before.** 150 whole games, with slips, hints and plates, printed the same as a build of 129a1bb, both without `--springs` and with `--springs 6`. The 16 sample cases match exactly, and README.md's example runs as shown.
- **Computers and hints.** In 102 games, at every length and size of table, following `hint` gave just the computers' picks and plates. The hint for a game's very last pick was always a best one for that summer. At each length from 3 to 10, a computer that plates beat a copy that always passes in 69 to 74% of 1,000 games for two. NOTES.md asks for 60%.
- **Options.** `--springs` with 0, -3, 11, `x`, `4.0`, a huge number or no value exits with 2, prints nothing on standard output, and is named in the error. Given twice, the last one counts.
- **Input and output.** Near misses of commands in spring and autumn, plating a hole twice, tabs, CR LF, capitals, bytes that aren't UTF-8, a 20 MB line, Ctrl-D at a terminal, closed input, a full disk, and one game's output piped into another. All went as NOTES.md says, and no slip cost a turn or a plate.
- **Speed.** Four computers with 5 plates each finish in under a second.

### What's called proved
README.md said it was proved that a legal pick is always taken, and that only `quit` or the end of the input gives up the game. The claims say that of each prompt, but not of the loop that runs the game. A scratch copy that threw away a person's first legal pick, and stopped in the ninth winter, still proved all 164 claims. The committed program does neither. Input that can't be read also stops a game, which that sentence left out.

## 2027-01-09, at 7f82c9d (a second look)
**No bug found.**

### For the owner to decide
**With three or four players, a computer or `hint` can lose a game that it needn't.** It plays for its lead over the average rival, and not for first place. In `tmp/main --springs 3 --seed 985`, type `56`, `35 oak`, `oak4`, `50`, `33 ash`, `ash6` and `20 ash`, one to a line. On the game's very last pick, `hint` says "55", which ends Red 53, Blue 54, Green 49. Typing `39` ends Red 54, Blue 54, Green 52, and shares the win. With `--humans 0`, the computer makes the same losing pick. It isn't counted as a bug, since nothing promises the best pick, and it's rare: this was the only one in 6,900 last picks at tables of three and four. Earlier picks weren't searched.

The question above, about 8 to 10 springs at the default table, is still open.

### What was tried
- **The last pick.** In 7,200 games played by `hint`, every other legal last pick was played out too. Only the game above could have ended better for that player.
- **Lopsided games.** 420 of the longest games for two, three and four, with 5 plates each, in which everyone drilled one tree, avoided woodpeckers, or took the weakest or the strongest bird. They had up to 28 holes, and plated names such as `ash10` beside `ash1`. On every board, each bird had the best hole that it could win, no hole had shrunk, and no plated one had changed.
- **Doing it twice, and coming back.** In those games, a repeated `try`, `hint` or `look` gave the same answer, and each tried pick then went as shown. The same seed and moves, with no `try`, reached the same place, so a game that's been quit can be typed back in.
- **Fairness.** Over 6,000 seeds, the six opening orders and the 60 cards came up evenly. In 3,000 games between computers, no color was favored. The lot matters in the shortest game for two, where whoever picks second won about 60% of 600. 300 runs with no seed got 300 different seeds.
- **Computers against simple plans,** at 3, 6 and 10 springs. They won at least 98 games of 100 against random picks or the strongest bird, and 71, 89 and 99 against drilling the ash whenever possible.
- **What the ticket wanted to watch.** A hole passed from woodpecker to starling to owl in 448 of 600 games of ten springs, and two or more holes did in 310.
- **The other options,** at and past their limits, including seeds of 0 and 2^64 - 1. Each bad one exited with 2, and printed nothing on standard output.
- **The terminal.** Stopping and resuming in the middle of a line, Ctrl-D in the middle of one, an interrupt, a hang-up, playing through `tee`, input that comes a byte at a time, a slow reader, and input and output that don't block. No prompt was held back, no line was lost, and nothing hung.
- **Odd text.** A byte-order mark, Unicode spaces and digits, an arrow key, a pasted row of the flock, and `try` in the wrong place. No slip cost a turn. A 20 MB line of one-letter words took 24 times its size, where NOTES.md says about 22.

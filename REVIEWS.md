# Reviews

## 2027-01-09, at 505ac70 (after `--springs`)
**No bug found.**

### For the owner to decide
**The default table can't play 8 to 10 springs.** `tmp/main --springs 8`, `--springs 10` and `--players 4 --springs 7` each exit with 2, and say "--springs must be at most 7 for three players, and 6 for four, or the deck would run out". The ticket asks for 3 to 10 and names no exception, so someone who wants a long game has to play with two, and four can't play a longer game at all. It isn't counted as a bug: the 60 cards can't deal those games as the rules stand, the error says why, and README.md and `--help` give the limits. The choices are in the open question in NOTES.md.

### What was tried
- **2,000 whole games against a new model of the rules,** which shares no code with the program or its tests. They had 2 to 4 players, people and computers, 0 to 5 plates, and lengths from 3 up to what the deck allows. Every board, row of the flock, chain, `try`, autumn, winter, score and verdict matched, including 67 shared wins. Each game had just the summers that it announced, and no autumn after the last. No card was seen twice, and a seed that came up again dealt the same holes and flocks at other lengths.
- **Six springs as before.** 150 whole games, with slips, hints and plates, printed the same as a build of 129a1bb, both without `--springs` and with `--springs 6`. The 16 sample cases match exactly, and README.md's example runs as shown.
- **Computers and hints.** In 102 games, at every length and size of table, following `hint` gave just the computers' picks and plates. The hint for a game's very last pick was always a best one for that summer. At each length from 3 to 10, a computer that plates beat a copy that always passes in 69 to 74% of 1,000 games for two. NOTES.md asks for 60%.
- **Options.** `--springs` with 0, -3, 11, `x`, `4.0`, a huge number or no value exits with 2, prints nothing on standard output, and is named in the error. Given twice, the last one counts.
- **Input and output.** Near misses of commands in spring and autumn, plating a hole twice, tabs, CR LF, capitals, bytes that aren't UTF-8, a 20 MB line, Ctrl-D at a terminal, closed input, a full disk, and one game's output piped into another. All went as NOTES.md says, and no slip cost a turn or a plate.
- **Speed.** Four computers with 5 plates each finish in under a second.

### What's called proved
README.md said it was proved that a legal pick is always taken, and that only `quit` or the end of the input gives up the game. The claims say that of each prompt, but not of the loop that runs the game. A scratch copy that threw away a person's first legal pick, and stopped in the ninth winter, still proved all 164 claims. The committed program does neither. Input that can't be read also stops a game, which that sentence left out.

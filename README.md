# Tenants of the Old Oak

A bird-drafting game for the terminal, where nest holes only get wider, and one new arrival can set off a chain of evictions.

For six springs, or as many as you choose, two to four players draft wrens, woodpeckers, starlings and owls into a shared stand of trees. Woodpeckers drill holes, woodpeckers and starlings widen them, and each species needs an entrance within its own range. A stronger bird puts out a weaker one, which goes to its next choice:

    Blue drafts owl 54.
      1. Blue's owl 54 takes elm1 from Red's starling 46.
      2. Red's starling 46, put out of elm1, takes elm2 from Blue's starling 37.
      3. Blue's starling 37, put out of elm2, takes elm3 from Green's woodpecker 23.
      4. Green's woodpecker 23, put out of elm3, takes fir1.

Whoever raises the most fledglings wins. Computer players run the stand forward to the last spring before each pick, so they'll draft an owl for a hole that isn't wide enough yet. Their picks and plates aim at a lead over the average rival, and so does `hint`. Only the game's very last pick is sure to take a win: it wins alone if any pick would, and otherwise shares the win if any would.

## Playing
Build it with `stet build`, and then run one of these:

    tmp/main                                  # you against two computers
    tmp/main --players 4 --humans 2           # two people at one keyboard, and two computers
    tmp/main --springs 3                      # a short game, for teaching someone
    tmp/main --players 2 --springs 10         # the longest game
    tmp/main --humans 0 --seed 5 --plates 0   # watch the computers play the game above

`--springs` takes 3 to 10. No card is dealt twice, and the deck lasts 10 springs for two players, 7 for three and 6 for four, so a longer game than that is refused.

The game prints its rules when you sit down. On your turn, type a bird's number, such as `51`. A woodpecker also needs a tree to drill, as in `36 oak`. `try 51` shows the chain that a pick would set off, and there are also `hint`, `look`, `rules`, `help` and `quit`.

Each player has 2 metal plates for the whole game, or from 0 to 5 by `--plates`. Each autumn, from the leader down, you may fit one to a hole where your bird nests, and that hole never widens again. Type the hole's name, such as `ash2`, or `pass`. `try ash2` and `try pass` show what the winter would bring.

## What's proved
**The stand**
- After each arrival and each winter, no bird prefers a suitable hole that's empty or held by a weaker bird. Of two holes that are as good, it prefers the older.
- No hole has two tenants, and every tenant's entrance is within its range.
- No pick and no winter shrinks or removes a hole. A woodpecker adds one 3 cm hole in the chosen tree, and no pick changes the holes in any other way.
- A winter widens each hole that has no plate by just its tenant's amount, and just the birds whose time is up leave.
- Every chain of evictions ends. The list of moves after a pick or a winter has every change of home and nothing else, from the strongest bird down. Only a weaker bird is evicted, and its own move comes later in the list.

**The draft and the score**
- A legal pick is never refused, and a refused one changes nothing. The picked bird, and it alone, leaves the flock and joins the stand as that player's.
- No card is dealt twice, and no two birds are equally strong, even in a preview or in a future that the computer imagines.
- A flock always has two more birds than there are picks left, in every spring.
- Each spring, players pick from the lowest score to the highest, and then back again.
- Scores start at 0, nothing but a summer changes them, and each summer adds just the broods of that player's nesting birds. The winners are exactly those with the highest score.

**The length of a game**
- A game keeps the length that it began with. If it's played out, it scores exactly that many summers, and has no autumn after the last.
- No game begins unless the deck has a full flock for each of its springs.
- Two games with the same seed and number of players have the same starting holes, and the same flock in each spring that they share, whatever their lengths, picks and plates.

**The plates**
- A plated hole never changes width or loses its plate.
- Everyone starts with the game's number of plates, and no hole has one. Only a turn in autumn fits or spends one.
- Every summer but the last is followed by one turn each for just those who have a plate, and a bird nesting in a hole without one. They go from the highest score down, with ties in seat order.
- A turn plates one such hole of that player's and costs them one plate, or else it's a pass, which leaves the stand and the plates as they were. Nobody's plates go below 0.

**The players and the program**
- A person's turn goes only to a pick, plate or pass that was read from their own line. No computer chooses for them.
- Each prompt accepts the first legal answer, and no slip, `try` or hint uses up the turn. Unless there's an error, a prompt gives up only at `quit` or the end of the input, and nothing else stops a game early.
- A person's first legal pick, plate or pass is played before another line is read, in every year, seat and season. No line is skipped, and no turn is asked for again once it's been answered.
- A computer's picks and plates are always legal.
- On a game's last pick, a computer wins alone if any legal pick would, and otherwise shares the win if any would. Each tree that a woodpecker could drill counts as a pick.
- A computer never sees a hidden card. It chooses by what a person could know: the game's length, the stand, the flock, the scores, whose turns are to come, the players' plates, and which cards haven't been in a flock yet.
- No option and no input makes the program panic in the middle of a game, or anywhere else. That doesn't cover running out of memory, or output that can't be written.

**Where the proofs stop**
- They take as given the numbers in src/birds.stet, and how many fledglings a bird raises in a hole, which is also what it prefers. Those are only tested.
- They're about the game's state and its lists of moves. It's only tested that what's printed matches those, that a typed line is read as the pick or the hole that was meant, that `hint` gives the computer's choice, and that the options reach the game.
- It's also only tested that a prompt's only error is input that can't be read, and that the game never hangs.
- They rely on what Stet's own libraries claim, some of which isn't proved.

## What's only tested
- A referee follows whole games of any length from their printed lines alone, with its own copy of the numbers and none of the game's code. It works out what each chain, preview, board of holes, row of the flock, summer, autumn, tried plate, winter and verdict should say, and checks that a person is shown the holes and the whole flock before picking, and the holes before plating. Another test leaves out each line of a game in turn, and the referee has to notice.
- The owner's sample games are printed exactly as in test/transcripts/, and the example above runs as shown.
- The story of a pick says what became of the newcomer, and of every bird that it moved.
- Settling is compared with a slow model that acts out each eviction.
- The starting holes, that the board hides nothing about them, that ties in the order of picks can go either way, and that a seed repeats a game.
- Reading commands, and the replies to a mistyped line, a hint or a `try`. Typing what a refusal advises does what was first asked.
- In games where each line is typed once, as it's asked for, every prompt and turn is printed just when it's due.
- The exit codes, including 1 for input that can't be read, and that just the lengths that the deck can't deal, or that aren't 3 to 10, are refused.
- That a computer goes by its lead on every earlier pick, and among the last picks that finish best. Its picks in close games are compared with a plain model of that rule.
- The computer's judgment: in set positions, some of them from every seat or at every length, and by beating a player who only thinks of this summer in at least 28 games of 40. With plates, it beats a copy of itself that always passes in at least 60 games of 100. With none, three games end in the scores that they did before there were plates. With two each, three games of six springs have the plates and scores that they did before `--springs`.

None of the game's rules is left to a check at run time.

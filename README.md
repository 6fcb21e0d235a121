# Tenants of the Old Oak

This is a bird-drafting game for the terminal, in which nest holes only get wider, and one new arrival can set off a chain of evictions. It's for two to four players, and any of them may be a computer.

Each spring, the players draft wrens, woodpeckers, starlings and owls into a shared stand of trees. Each summer, the birds that have a hole raise fledglings. Whoever has raised the most after six summers wins, and a tie is a shared win.

You choose the birds, and the birds choose the holes. Each species needs an entrance within its own range, and a bird takes the hole where it raises the most. If a weaker bird is there, that one is put out and goes to its own next choice. A bird with no hole waits, and raises nothing until it can get one. Woodpeckers drill new holes, and woodpeckers and starlings widen theirs each winter, so this year's woodpecker hole may suit a starling next year, and an owl after that.

## How to play
Build the game with `stet build`, and run `tmp/main` to play against two computers. It prints its rules when you sit down. To get the game below, run `tmp/main --seed 42`. Here, `>` marks each line that you type, and `...` stands for lines that are left out.

You play Red, and you pick first. Type a bird's number, which is also its strength. A woodpecker needs a tree to drill as well.

```text
Red, which bird? (a number, or help)
> 22 ash

Red drafts woodpecker 22.
  It drills ash3, a new hole in the ash.
  1. Red's woodpecker 22 takes ash3.

Blue drafts starling 49.
  1. Blue's starling 49 takes ash2.
...
```

Everyone picks twice a spring, and you see the holes and the flock before each pick. A `#` is a centimeter of entrance, and a `+` is one that the tenant will add this winter. `try` shows what a pick would do, and doesn't use up your turn. Here the owl would set off a chain, so you draft it.

```text
  Hole  Made  Entrance   cm     Tenant                Raises  Until
  oak1  1st   ########   8      Green's owl 54        4       summer 4
  oak2  2nd   ###        3      -
  oak3  7th   ###        3      -
  ash1  5th   ##         2      -
  ash2  8th   #######++  7 > 9  Blue's starling 49    5       summer 3
  ash3  9th   ###+       3 > 4  Red's woodpecker 22   6       summer 3
  ash4  10th  ###+       3 > 4  Blue's woodpecker 19  6       summer 3
  elm1  3rd   #####++    5 > 7  Green's starling 44   3       summer 3
  fir1  4th   ####       4      -
  fir2  6th   ######     6      -

  Flock        Needs    If you draft it now
  owl 53       7-12 cm  raises 1 in ash2, 2 evictions
  starling 41  4-8 cm   raises 2 in fir1
  starling 40  4-8 cm   raises 2 in fir1

Still to pick in spring 1: Red.

Red, which bird? (a number, or help)
> try 53

Red could draft owl 53.
  1. Red's owl 53 takes ash2 from Blue's starling 49.
  2. Blue's starling 49, put out of ash2, takes elm1 from Green's starling 44.
  3. Green's starling 44, put out of elm1, takes fir1.

Red, which bird? (a number, or help)
> 53

Red drafts owl 53.
  1. Red's owl 53 takes ash2 from Blue's starling 49.
  2. Blue's starling 49, put out of ash2, takes elm1 from Green's starling 44.
  3. Green's starling 44, put out of elm1, takes fir1.
...
```

You have two metal plates for the whole game. Each autumn, you may fit one to a hole where your bird nests, and that hole never widens again. Type the hole's name, or `pass` to keep your plates. Here a `try` shows that your woodpecker would widen its hole enough for a starling to take it, so you plate the hole.

```text
Red may plate ash2 or ash3.

Red, plate a hole? (a hole's name, or pass)
> try pass

Red could pass. If no more plates are fitted:
  Blue's starling 49 has widened elm1 from 5 to 7 cm.
  Green's starling 44 has widened fir1 from 4 to 6 cm.
  Red's woodpecker 22 has widened ash3 from 3 to 4 cm.
  A plate keeps ash4 at 3 cm.
  1. Red's owl 53 leaves ash2 and takes elm1 from Blue's starling 49.
  2. Blue's starling 49, put out of elm1, takes ash2.
  3. Green's starling 44 leaves fir1 and takes ash3 from Red's woodpecker 22.
  4. Red's woodpecker 22, put out of ash3, takes oak2.

Red, plate a hole? (a hole's name, or pass)
> ash3
  Red plates ash3.
  Green passes.
Winter 1.
  Blue's starling 49 has widened elm1 from 5 to 7 cm.
  Green's starling 44 has widened fir1 from 4 to 6 cm.
  A plate keeps ash3 at 3 cm.
  A plate keeps ash4 at 3 cm.

=== Spring 2 of 6 ===
...
```

At any prompt you can also type `look`, `rules`, `help` or `quit`, and `hint` tells you what a computer would do in your place. Computers run the stand forward to the end of the game, so they'll draft an owl for a hole that isn't wide enough yet. They aim at a lead over the average rival, except that on the game's very last pick, a win comes first.

Options change the table, the plates and the length of the game:

    tmp/main --players 4 --humans 2   # two people at one keyboard, and two computers
    tmp/main --humans 0               # watch the computers play
    tmp/main --plates 5               # each player may have from 0 to 5 plates
    tmp/main --springs 3              # a short game, for teaching someone

A game may last from 3 to 10 springs. No card is dealt twice, so three players can play at most 7, and four at most 6.

## What's proved
`stet prove` shows that these hold in every game. None of them is left to a check at run time.

- **Birds settle.** After each pick and each winter, no bird prefers a suitable hole that's empty or held by a weaker bird. Of two that are as good, it prefers the older. No hole has two tenants, and every tenant fits its entrance.
- **Every chain ends.** Its list of moves has every change of home and nothing else, from the strongest bird down. Only a weaker bird is evicted, and its own move comes later in the list.
- **Holes never shrink or disappear.** A pick changes them only by a woodpecker's new 3 cm hole. A winter widens each by just its tenant's amount, but a plated hole keeps its width and its plate.
- **The draft is fair.** Players pick from the lowest score to the highest, and then back again. A pick moves just that bird from the flock to the stand, where it stays until its time is up. No card is dealt twice, no two birds are equally strong, and no flock runs out.
- **Plates are accounted for.** Everyone starts with the same number. Every summer but the last is followed by one turn for each player who has a plate, and a bird in a hole without one. They go from the highest score down, with ties in seat order. A turn spends one plate on one such hole, or is a pass, and nothing else fits or spends a plate.
- **The score is right.** Each summer adds just the broods of a player's nesting birds, and nothing else changes a score. A game that's played out has just the number of summers that was set at its start, and the winners are those with the highest score.
- **A seed deals the same holes and flocks** to the same number of players, whatever the game's length, picks and plates.
- **Your turn is yours.** No computer chooses for you. Your first legal answer is played before another line is read, and you're never asked for that turn again. No slip, `try` or hint uses it up. Unless there's an error, only `quit` or the end of the input stops a game early.
- **Computers don't cheat.** Their picks and plates are legal, and depend on no hidden card. On the game's last pick, a computer wins alone if any legal pick would, and otherwise shares the win if any would.
- **No option or input makes the program panic.** That doesn't cover running out of memory, or output that can't be written.

### Where the proofs stop
- They take as given the numbers in src/birds.stet, and how many fledglings a bird raises in a hole, which is also what it prefers.
- They're about the game's state and its lists of moves. They don't say that what's printed matches those, that a typed line is read as it was meant, that `hint` gives the computer's choice, or that the options reach the game.
- They don't say that the game never hangs, or that a prompt's only error is input that can't be read.
- They rely on what Stet's own libraries claim, some of which isn't proved.

## What's only tested
The tests, which `stet test --scripts` runs, cover the first three of those gaps, along with the points below.

- **What's printed.** A referee follows whole games from their printed lines alone, with its own copy of the numbers and none of the game's code. It works out what each board, chain, `try`, season and verdict should say. The owner's sample games in test/transcripts/ are printed exactly, and the example above runs as shown.
- **The prompts.** Each slip, `try` and hint gets the right reply, and typing what a refusal advises does what was first asked. When each line is typed just once, every prompt and turn comes when it's due.
- **The setup.** The tests check the starting holes, that ties in the order of picks can go either way, that a seed repeats a game, which options are refused, and the exit codes.
- **The order of evictions.** Settling is compared with a slow model that acts out each one.
- **The computer's judgment.** It's checked in set positions, and against a plain model of when the lead decides a pick. The computer beats a player who only thinks of this summer in at least 28 games of 40, and a copy of itself that never plates in at least 60 games of 100.

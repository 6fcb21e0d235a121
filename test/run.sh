#!/bin/sh
# Runs the built program, $PROGRAM, in an empty folder.
set -eu

# The largest game is played to its end.
"$PROGRAM" --players 4 --humans 0 --plates 5 --seed 1 > out
test "$(grep -c ' drafts ' out)" = 48
grep -q '^  Gold plates ' out
grep -q '^Fledglings raised: ' out

# So are the longest games for two and for three.
"$PROGRAM" --players 2 --humans 0 --plates 5 --springs 10 --seed 1 > out
test "$(grep -c ' drafts ' out)" = 40
grep -q '^Fledglings raised: ' out
"$PROGRAM" --players 3 --humans 0 --plates 5 --springs 7 --seed 1 > out
test "$(grep -c ' drafts ' out)" = 42
grep -q '^Fledglings raised: ' out

# A line of 10 MB is refused like any other, and the player keeps the turn.
{ head -c 10000000 /dev/zero | tr '\0' x; printf '\n51\nquit\n'; } | "$PROGRAM" --seed 5 > out
grep -q "^That isn't a command" out
grep -q '^Red drafts starling 51\.$' out

# So is a hole's name of 10 MB in autumn.
{ printf '24 ash\n46\n23 ash\n17\nash'; head -c 10000000 /dev/zero | tr '\0' 2; printf '\nash2\n'; } |
  "$PROGRAM" --players 2 --humans 2 --seed 5 > out
grep -q "^There's no hole ash2222" out
grep -q '^  Blue plates ash2\.$' out

# A bad option prints nothing on standard output.
code=0
"$PROGRAM" --players 5 > out 2> err || code=$?
test "$code" = 2
test ! -s out
grep -q 'must be 2 to 4' err

# Input that can't be read, such as a folder, exits with 1 at the first prompt.
code=0
"$PROGRAM" --seed 5 < . > out 2> err || code=$?
test "$code" = 1
test "$(tail -n 1 out)" = 'Red, which bird? (a number, or help)'
test "$(cat err)" = "old-oak: \"standard input\": it's a folder"

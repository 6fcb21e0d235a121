#!/bin/sh
# Runs the built program, $PROGRAM, in an empty folder.
set -eu

"$PROGRAM" --players 4 --humans 0 --seed 1 > out
test "$(grep -c ' drafts ' out)" = 48

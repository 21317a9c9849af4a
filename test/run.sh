#!/bin/sh
# Plays whole games with the built program, $PROGRAM, in an empty folder.
set -e

echo 'next 60' | "$PROGRAM" --seed 1 > first
grep -qF 'June, year 5:' first
grep -qF 'The five years are up' first

# The same seed gives the same game, and another seed doesn't.
echo 'next 60' | "$PROGRAM" --seed 1 > again
cmp first again
echo 'next 60' | "$PROGRAM" --seed 2 > other
[ "$(grep 'year 1:' first)" != "$(grep 'year 1:' other)" ]

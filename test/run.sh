#!/bin/sh
# Plays whole games with the built program, $PROGRAM, in an empty folder.
set -e

echo 'next 60' | "$PROGRAM" --seed 1 > first
grep -qF 'June, year 5:' first
grep -qF 'The five years are up' first

# The same seed gives the same game, and another seed doesn't.
echo 'next 60' | "$PROGRAM" --seed 1 > again
cmp first again
echo 'next 60' | "$PROGRAM" --seed 2 > other
[ "$(grep 'year 1:' first)" != "$(grep 'year 1:' other)" ]

# The judges call each June, but the competition is held once, and then no more work is done.
(yes next | head -n 61; echo 'pave e3'; echo 'paths all') | "$PROGRAM" --seed 1 > monthly
[ "$(grep -c 'If the competition were today' monthly)" = 4 ]
[ "$(grep -c 'THE GARDEN COMPETITION' monthly)" = 1 ]
[ "$(grep -c 'The competition is over' monthly)" = 2 ]
grep -qF 'Where people walked since you came' monthly

# Going a month at a time makes no difference.
[ "$(grep -A 5 'THE GARDEN' first)" = "$(grep -A 5 'THE GARDEN' monthly)" ]

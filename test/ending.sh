#!/bin/sh
# Gives the built program, $PROGRAM, orders in the last month and after the competition.
set -e

# The last year has no next July to survey, and after it there are no surveys at all.
printf 'next 59\nsurvey 17\nsurvey 18\nnext\nsurvey\ns wet 1\nsurvey 18\n' | "$PROGRAM" --seed 1 > late
[ "$(grep -E "^Where people would|^There's no|^The competition is" late)" = "\
Where people would walk on dry ground:
There's no errand 18. Type errands for the list.
The competition is over.
The competition is over.
The competition is over." ]

# Work can be undone in the last month, but not after the competition.
printf 'next 59\npave b2 c2\nundo c2\nnext\nundo\nundo b2\nundo z15\nmap\n' | "$PROGRAM" --seed 1 > undone
[ "$(grep -E '^Put back|^Nothing to|^The competition is|^Squares run' undone)" = "\
Put back 1 square.
The competition is over.
The competition is over.
Squares run from a1 to z14. Name them as in f7 or f7-k7." ]
tail -n 22 undone | grep -qF ' 2 |&&[]::'

# Even after the competition, only quit in full ends the game, and it does so at once.
printf 'next 60\nq\nQUIT\nmap\n' | "$PROGRAM" --seed 1 > ended
[ "$(tail -n 5 ended)" = "\
-- The five years are up --
Type quit in full to end the game. Nothing is saved.

-- The five years are up --
You hang up the keys." ]

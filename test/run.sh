#!/bin/sh
# Plays whole games with the built program, $PROGRAM, in an empty folder.
set -e

# A keeper who does nothing wins nothing.
echo 'next 60' | "$PROGRAM" --seed 1 > at_once
grep -qF 'June, year 5:' at_once
grep -qF 'The five years are up' at_once
grep -qF 'No medal.' at_once

# The judges call each June, but the competition is held once, and then no more work is done.
(yes next | head -n 61; echo 'pave e3'; echo 'paths all') | "$PROGRAM" --seed 1 > monthly
[ "$(grep -c 'If the competition were today' monthly)" = 4 ]
[ "$(grep -c 'THE GARDEN COMPETITION' monthly)" = 1 ]
[ "$(grep -A 5 -E 'were today|THE GARDEN' at_once)" = "$(grep -A 5 -E 'were today|THE GARDEN' monthly)" ]
[ "$(grep -c 'The competition is over' monthly)" = 2 ]
grep -qF 'Where people walked since you came' monthly

# The same seed gives the same game, even a month at a time, and another seed doesn't.
[ "$(grep -E 'rainy day|Complaints' at_once)" = "$(grep -E 'rainy day|Complaints' monthly)" ]
[ "$(grep -B 21 -A 5 'THE GARDEN' at_once)" = "$(grep -B 21 -A 5 'THE GARDEN' monthly)" ]
echo 'next' | "$PROGRAM" --seed 2 > other
[ "$(grep 'July, year 1:' at_once)" != "$(grep 'July, year 1:' other)" ]

# The town announces four developments, and opens those four.
[ "$(grep -c 'The town has opened' monthly)" = 4 ]
[ "$(sed -n 's/^In July, the town opens//p' monthly)" = "$(sed -n 's/^The town has opened//p' monthly)" ]

# Hurrying only skips maps and prompts. All else is told, in the same order, whatever the stride.
told() { sed '/The five years are up/q' "$1" | grep -vE '^$|^-- |^The ground is|^    a b c|^.. [|+]'; }
yes 'next 5' | head -n 12 | "$PROGRAM" --seed 1 > by_fives  # These start in every month of the year.
told monthly > expected
told at_once | diff expected -
told by_fives | diff expected -

# Nothing is planned for after the competition, and the last year's errands stay on the list.
printf 'next 48\nerrands\nnext 12\nerrands\n' | "$PROGRAM" --seed 1 > last_year
[ "$(grep -c 'Next July' last_year)" = 0 ]
errands() { sed -n "/^-- $1/,/^\$/p" last_year | grep -E '^[0-9]+\. +[0-9]/'; }
errands 'July, year 5' > during
errands 'The five years are up' | diff during -

# The rows are numbered in order, and no number ever stands for two errands.
[ "$(cut -d . -f 1 during)" = "$(seq 17)" ]
for _ in 1 2 3 4 5; do printf 'errands\nnext 12\n'; done | "$PROGRAM" --seed 1 > yearly
[ "$(grep -F ' > ' yearly | sort -u)" = "$(sort during)" ]

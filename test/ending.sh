#!/bin/sh
# Gives the built program, $PROGRAM, orders in the last month and after the competition.
set -e

# The last year has no next July to survey, and after it there are no surveys at all.
printf 'next 59\nsurvey 17\nsurvey 18\nnext\nsurvey\ns wet 1\nsurvey 18\n' | "$PROGRAM" --seed 1 > late
[ "$(grep -E "^Where people would|^There's no|^The competition is" late)" = "\
Where people would walk on dry ground:
There's no errand 18. Type errands for the list.
The competition is over.
The competition is over.
The competition is over." ]

# Work can be undone in the last month, but not after the competition.
printf 'next 59\npave b2 c2\nundo c2\nnext\nundo\nundo b2\nundo z15\nmap\n' | "$PROGRAM" --seed 1 > undone
[ "$(grep -E '^Put back|^Nothing to|^The competition is|^Squares run' undone)" = "\
Put back 1 square.
The competition is over.
The competition is over.
Squares run from a1 to z14. Name them as in f7 or f7-k7." ]
tail -n 22 undone | grep -qF ' 2 |&&[]::'

# Even after the competition, only quit in full ends the game, and it does so at once.
printf 'next 60\nq\nQUIT\nmap\n' | "$PROGRAM" --seed 1 > ended
[ "$(tail -n 5 ended)" = "\
-- The five years are up --
Type quit in full to end the game. Nothing is saved.

-- The five years are up --
You hang up the keys." ]

# Asking for more months than are left passes just those, and the last one's visitors can be followed.
printf 'next 58\nnext 5\nfollow jogger 999\nfollow jogger\n' | "$PROGRAM" --seed 1 > overshot
sed -n '/^-- May, year 5/,/^-- The five years/p' overshot > last_months
[ "$(grep 'rainy day' last_months | cut -d : -f 1)" = "\
May, year 5
June, year 5" ]
[ "$(grep -c '^ 1 |' last_months)" = 1 ]
grep -qxF '  Total     6/100' last_months
sed '1,/^-- The five years/d' overshot > followed
[ "$(sed -n '1p; 4p' followed)" = "\
Only 135 joggers came last month.
1 June, year 5: a polite jogger (@) on dry ground." ]
[ "$(tail -n 3 followed)" = "\
Effort: paving 21, bare 22, thin 26, flattened 31, grass 38, mud 66, flowers 160.

-- The five years are up --" ]

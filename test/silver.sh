#!/bin/sh
# The wish list that wins gold with one seed wins silver with another.
set -e

. "$(dirname "$0")/wish_list.sh"

[ "$(follow_wish_list 60 | "$PROGRAM" --seed 1 | final_marks)" = "\
Lawn 25
Flowers 17
Public 30
Total 72
A silver medal. The judges admire a park that has listened to its public." ]

#!/bin/sh
# Shows that the gold medal can be won.
set -e

. "$(dirname "$0")/wish_list.sh"

follow_wish_list 60 | "$PROGRAM" --seed 2 > out

tail -n 9 out
grep -qF 'A gold medal!' out

# All that work changes neither the weather nor how many come.
grep 'rainy day' out > crowds
echo 'next 60' | "$PROGRAM" --seed 2 | grep 'rainy day' | diff crowds -

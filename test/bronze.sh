#!/bin/sh
# A keeper who starts on the wish list three years late wins bronze.
set -e

. "$(dirname "$0")/wish_list.sh"

[ "$( (echo 'next 36'; follow_wish_list 24) | "$PROGRAM" --seed 1 | final_marks)" = "\
Lawn 24
Flowers 16
Public 19
Total 59
A bronze medal. The judges see promise, between the bald patches." ]

#!/bin/sh
# Lists 120 patterns of a round drum with the built program, $PROGRAM. That far up its table, eleven
# still diameters come at nearly the pitch of one, and each pattern has to keep its own regions.
set -eu

printf 'circle 356\ndrive 90 0\n' > round.drum
"$PROGRAM" round.drum -n 120 -p 1x > tables
[ "$(awk '$1 ~ /^(87|88|89|90)$/ { print $4 }' tables | sort | tr '\n' ' ')" = '12 12 44 44 ' ]

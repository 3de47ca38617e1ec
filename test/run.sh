#!/bin/sh
# Runs the built program, $PROGRAM, with the Python that's built beside it.
set -eu

printf 'level,flow\n2,3\n3,12\n5,48\n' > square.csv
"$PROGRAM" square.csv --zero 1 > out
grep -F 'flow = 3.00000 * (level - 1)^2.00000' out

code=0
"$PROGRAM" square.csv --zero 1 > /dev/full || code=$?
test "$code" = 3

# A record in an older encoding comes out in that encoding.
printf 'level,\260C\n3,7\n' > logger.csv
"$PROGRAM" square.csv --zero 1 --levels logger.csv > out
printf 'level,\260C,flow,note\n3,7,12.00,\n' | cmp - out

code=0
"$PROGRAM" square.csv --zero 1 --levels logger.csv > /dev/full || code=$?
test "$code" = 3

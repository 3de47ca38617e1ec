#!/bin/sh
# Rates far more gaugings than any river has, with one stray, and prints the longest table allowed.
set -eu

# The exponent goes from 1.5 to 2.5 at level 2, and the flows wobble by 3%.
awk 'BEGIN {
  for (i = 0; i < 5000; i++) {
    level = 0.2 + i / 1000
    flow = 4 * level ^ 1.5 * (level > 2 ? level / 2 : 1) * exp(0.03 * sin(i * i))
    printf "%.3f,%.6f\n", level, (i == 3000 ? 10 * flow : flow)
  }
}' > river.csv

"$PROGRAM" river.csv --zero 0 --from 0 --to 9.99999 --step 0.00001 > out
test "$(grep -c 'flow = ' out)" = 2
grep -E '^2 +(1\.99[0-9]*|2|2\.00[0-9]*) +5\.199 +flow = ' out
grep -A2 '^1 stray set aside' out | grep '^3001 '

# Flow rises in every row, and a row is marked just when it's beyond the gaugings.
sed '1,/^Lookup table/d' out | awk '
  NR == 1 { next }
  NR > 2 && $2 <= previous { bad = 1 }
  ($3 == "EXTRAPOLATED") != ($1 < 0.2 || $1 > 5.199) { bad = 1 }
  { previous = $2 }
  END { exit bad || NR != 1000001 }'

# The same, with the breakpoint given, and another that leaves the top two levels a thin segment.
"$PROGRAM" river.csv --zero 0 --break 5.197 --break 2 > out
test "$(grep -c 'flow = ' out)" = 3
test "$(grep -cE '^(2|5\.197) +given +not tested$' out)" = 2
grep -E '^3 +2 .* - +weak$' out
grep -A2 '^1 stray set aside' out | grep '^3001 '

# A thousand of those gaugings, with every tenth flow ten times out, are all sorted out together.
awk -F, 'NR % 5 == 2 { n++; printf "%s,%.7f\n", $1, $2 * (n % 10 == 5 ? (n % 20 == 5 ? 10 : 0.1) : 1) }' \
  river.csv > slips.csv
"$PROGRAM" slips.csv --zero 0 > out
test "$(grep -c 'flow = ' out)" = 2
grep -A101 '^100 strays set aside' out | awk 'NR > 2 && $1 % 10 != 5 { bad = 1 } END { exit bad || NR != 102 }'

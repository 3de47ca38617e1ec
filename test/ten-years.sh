#!/bin/sh
# Turns ten years of levels, at one every 15 minutes, into flows.
set -eu

# Flow is 3 (level - 1)^2, measured from 2 to 5. The levels go beyond that, and a few are missing.
printf 'level,flow\n2,3\n3,12\n5,48\n' > square.csv
awk 'BEGIN {
  print "reading,level,remark"
  for (i = 1; i <= 351000; i++) {
    level = i % 1000 ? sprintf("%.3f", 3.2 + 2.5 * sin(i / 97)) : ""
    printf "%d,%s,%s\n", i, level, (i % 7 ? "" : "\"Said \"\"high\"\"\"")
  }
}' > logger.csv

"$PROGRAM" square.csv --zero 1 --levels logger.csv > out

# Without its last two cells, each line is as it was.
cut -d, -f1-3 out | cmp - logger.csv

awk -F, '
  NR == 1 { bad = $0 != "reading,level,remark,flow,note"; next }
  NF != 5 { bad = 1 }
  $2 == "" { if ($4 != "" || $5 != "no level") bad = 1; next }
  { flow = $2 > 1 ? 3 * ($2 - 1) ^ 2 : 0 }
  $4 < 0.9995 * flow || $4 > 1.0005 * flow { bad = 1 }
  $5 != ($2 < 2 || $2 > 5 ? "EXTRAPOLATED" : "") { bad = 1 }
  END { exit bad }' out

#!/bin/sh
# The same ground should take about as long, whether it's drawn as many outlines or as one.
set -eu

# Prints 4,900 separate plots of 20 by 400 feet.
plots() {
  awk 'BEGIN {
    for (row = 0; row < 70; row++) for (column = 0; column < 70; column++) {
      w = column * 30; e = w + 20; s = row * 410; n = s + 400
      printf "((%d %d, %d %d, %d %d, %d %d, %d %d))\n", w, s, e, s, e, n, w, n, w, s
    }
  }'
}

# Each of these files can serve as the parcels or as the fields.
headings() { echo 'parcel,field,paid_acres,outline'; }
apart() { plots | awk '{ print NR "," NR ",0,\"POLYGON " $0 "\"" }'; }
joined() { echo "All,All,0,\"MULTIPOLYGON ($(plots | paste -sd, -))\""; }
{ headings; apart; } > apart.csv
{ headings; joined; } > joined.csv
{ headings; apart; joined; } > apart_then_joined.csv
{ headings; joined; apart; } > joined_then_apart.csv
headings > none.csv

started=$(date +%s)
"$PROGRAM" apart.csv apart.csv --error 2 --rate 10 > report
limit=$((6 * ($(date +%s) - started + 1)))

# The limit is on processor time, so that a busy machine doesn't fail the test.
failed=0
check() {
  (ulimit -t "$limit"; exec "$PROGRAM" "$1.csv" "$2.csv" --error 2 --rate 10 > report) &&
    grep -q '^Watered  *899.908$' report ||
    { echo "parcels $1, fields $2: no right report in $limit s"; failed=1; }
}

for drawing in joined apart_then_joined joined_then_apart; do
  check apart "$drawing"
  check "$drawing" apart
done
check joined joined
check none joined
exit "$failed"

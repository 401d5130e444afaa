#!/bin/sh
# An outline with many holes, or in distant pieces, should take about as long as its plainer form.
set -eu

# Each of the files can serve as the parcels or as the fields.
headings() { echo 'parcel,field,paid_acres,outline'; }

# Makes an outline of each $1 rings that it reads.
outlines() {
  headings
  awk -v size="$1" '{ name = size "-" NR; pieces = pieces (pieces == "" ? "" : ", ") "(" $0 ")" }
    NR % size == 0 { print name "," name ",0,\"MULTIPOLYGON (" pieces ")\""; pieces = "" }'
}

ring='function ring(w, s, e, n) {
  printf "(%d %d, %d %d, %d %d, %d %d, %d %d)\n", w, s, e, s, e, n, w, n, w, s
}'

# Prints the rings of $1 by $2 forties, each $3 feet inside its lines. They go up by $4 places at a
# time, so that those which are listed together are far apart.
forties() {
  awk -v columns="$1" -v rows="$2" -v inset="$3" -v stride="$4" "$ring"' BEGIN {
    for (k = 0; k < columns * rows; k++) {
      place = k * stride % (columns * rows); x = place % columns * 1320; y = int(place / columns) * 1320
      ring(x + inset, y + inset, x + 1320 - inset, y + 1320 - inset)
    }
  }'
}

totals() { sed -n '5,11p' report; }

# With no error, there's little to do but lay the outlines over each other.
plain() {
  started=$(date +%s)
  "$PROGRAM" "$1.csv" "$2.csv" --error 0 --rate 0 > report
  limit=$((3 * ($(date +%s) - started + 1)))
  totals > expected
}

# The limit is on processor time, so that a busy machine doesn't fail the test.
failed=0
check() {
  (ulimit -t "$limit"; exec "$PROGRAM" "$1.csv" "$2.csv" --error 0 --rate 0 > report) &&
    totals | cmp -s - expected ||
    { echo "parcels $1, fields $2: no right report in $limit s"; failed=1; }
}

# The roads between 1,600 forties are strips, or else one polygon with a hole for each forty.
forties 40 40 30 1 | outlines 1 > blocks.csv
awk "$ring"' BEGIN {
  for (line = 0; line <= 52800; line += 1320) {
    ring(line - 30, -30, line + 30, 52830); ring(-30, line - 30, 52830, line + 30)
  }
}' | outlines 82 > strips.csv
boundary='(-30 -30, 52830 -30, 52830 52830, -30 52830, -30 -30)'
{ headings; echo "Roads,Roads,0,\"POLYGON ($boundary, $(forties 40 40 30 1 | paste -sd, -))\""; } > roads.csv
for name in strips roads; do { cat blocks.csv; sed 1d "$name.csv"; } > "with_$name.csv"; done
plain with_strips blocks
check with_roads blocks
plain blocks strips
check blocks roads

# Forties are drawn one by one, or else in scattered sets, as parcels, as fields or as both. In one
# long valley, the pieces all share their rows.
for district in '70 70' '2000 1'; do
  forties $district 0 1 | outlines 1 > single.csv
  plain single single
  forties $district 0 1213 | outlines 2 > pairs.csv
  forties $district 0 1213 | outlines 20 > twenties.csv
  forties $district 0 797 | outlines 20 > other_twenties.csv
  check pairs single
  check single pairs
  check twenties other_twenties
done

exit "$failed"

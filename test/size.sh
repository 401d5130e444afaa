#!/bin/sh
# Runs the built program on a district of real size, and at the limits of its numbers.
set -eu

expect_line() {
  tr -s ' ' < report | grep -qxF -- "$1" || { echo "expected '$1' in:"; head -n 20 report; exit 1; }
}

# 100 square miles of 40-acre parcels, which is 2.8 billion cells. Every other column pays nothing.
awk 'BEGIN {
  print "parcel,paid_acres,outline"
  for (row = 0; row < 40; row++) for (column = 0; column < 40; column++) {
    w = 2000000 + column * 1320; e = w + 1320; s = 700000 + row * 1320; n = s + 1320
    printf "%d-%d,%d,", row, column, column % 2 * 40
    printf "\"POLYGON ((%d %d, %d %d, %d %d, %d %d, %d %d))\"\n", w, s, e, s, e, n, w, n, w, s
  }
}' > parcels.csv

# Each pivot waters 31.416 acres in each of four parcels.
awk 'BEGIN {
  print "field,outline"
  for (row = 0; row < 20; row++) for (column = 0; column < 20; column++)
    printf "%d-%d,\"CIRCLE (%d %d, 1320)\"\n", row, column, 2001320 + column * 2640, 701320 + row * 2640
}' > fields.csv

"$PROGRAM" parcels.csv fields.csv --error 10 --rate 10 > report
expect_line 'Unbilled in parcels 25,132.800'
expect_line 'Paid for but dry 6,867.200'
expect_line 'To charge $251,328.00'

# As one farm, its 800 unpaid parcels share what the others' spare rights don't cover.
awk -F, '{ print (NR == 1 ? "farm" : "Home") "," $1 }' parcels.csv > farms.csv
"$PROGRAM" parcels.csv fields.csv --farms farms.csv --error 10 --rate 10 > report
expect_line 'Unbilled in parcels 18,265.600'
expect_line 'Paid for but dry 0.000'
expect_line '39-38 22.832 $228.32 Home'

# With more to spare, those 800 shares are 0.032 acres each, and they all fit on the first parcel.
sed 's/,40,"/,62.8,"/' parcels.csv > spare.csv
"$PROGRAM" spare.csv fields.csv --farms farms.csv --error 0 --rate 10 --gather 1 > report
expect_line '0-0 25.600 $256.00 Home'
expect_line 'To charge $256.00'

# The largest outlines, acreage, error and rate, all at once, with the largest cell for that error.
world='"POLYGON ((-1e8 -1e8, 1e8 -1e8, 1e8 1e8, -1e8 1e8, -1e8 -1e8))"'
printf 'parcel,paid_acres,outline\nAll,1000000,%s\n' "$world" > parcels.csv
printf 'field,outline\nAll,%s\nCorner,"CIRCLE (1e8 1e8, 1e6)"\n' "$world" > fields.csv
"$PROGRAM" parcels.csv fields.csv --error 1000 --cell 500 --rate 50000 > report
expect_line 'All 918,272,645,546.373 $45,913,632,277,318,650.00'

# The same ground, as a farm whose first parcel is its western quarter.
quarter='"POLYGON ((-1e8 -1e8, -5e7 -1e8, -5e7 1e8, -1e8 1e8, -1e8 -1e8))"'
printf 'farm,parcel,paid_acres,outline\nHome,West,0,%s\nHome,Rest,1000000,%s\n' "$quarter" "$world" > farm.csv
"$PROGRAM" farm.csv fields.csv --farms farm.csv --error 1000 --cell 500 --rate 50000 > report
expect_line 'West 229,568,411,386.593 $11,478,420,569,329,650.00 Home'
expect_line 'To charge $45,913,632,277,318,650.00'

# At a rate of 0 even the western quarter's share is small, but the rest has no room for it.
"$PROGRAM" farm.csv fields.csv --farms farm.csv --error 1000 --cell 500 --rate 0 --gather 50000 > report
expect_line 'West 229,568,411,386.593 $0.00 Home'

# A report that can't be written is a failure.
if [ -c /dev/full ]; then
  code=0
  "$PROGRAM" parcels.csv fields.csv --error 0 --cell 1000 --rate 1 > /dev/full 2> errors || code=$?
  [ "$code" = 3 ]
fi

# Reviews

## 2027-01-08, at 3ab30cc
I read the code, and ran the built program on:
- about 75 odd numbers, outlines, options and CSV files, with files that were cut short, doubled, linked or piped, and names with control characters;
- 600 drawn rolls of up to 150 parcels with many ties. A separate script worked out the farms' shares, gathering and charges from the printed figures, and all agreed;
- districts of 100,000 acres in 11 arrangements, at errors of up to 100 feet;
- bent and crossing strips, and the cases under README.md's "Where the promises stop", which do as it says.

I found two bugs. Runs below use `--error 10 --rate 42.50` unless they say otherwise.

### Bug 1: a polygon with many holes takes minutes
**Input.** 2,500 forties with a pivot each, and the roads between them as one parcel, which has a hole for each forty. Run `acres p.csv f.csv --error 10 --rate 42.50` on these files:

    awk -v n=50 'function box(w, s, e, t) { return sprintf("(%d %d, %d %d, %d %d, %d %d, %d %d)", w, s, e, s, e, t, w, t, w, s) }
    BEGIN {
      print "parcel,paid_acres,outline" > "p.csv"; print "field,outline" > "f.csv"
      roads = box(0, 0, n * 1320, n * 1320)
      for (i = 0; i < n; i++) for (j = 0; j < n; j++) {
        x = i * 1320; y = j * 1320; b = box(x + 30, y + 30, x + 1290, y + 1290); roads = roads ", " b
        print i "-" j ",31,\"POLYGON (" b ")\"" > "p.csv"
        print i "-" j ",\"CIRCLE (" x + 660 " " y + 660 ", 625)\"" > "f.csv"
      }
      print "Roads,0,\"POLYGON (" roads ")\"" > "p.csv"
    }'

**Right answer.** The report in seconds. README.md gives up to 9 for a district of this size. With the same roads written as a `MULTIPOLYGON` of strips, the same report takes 5 seconds, or 13 with `n=70` (196,000 acres).

**What it did.** It took 55 and 62 seconds in two runs, and **267 seconds** with `n=70`. A field with 2,500 holes of 1,000 feet took 54.

### Bug 2: a paid square that's drawn too large by less than the error charges a neighbor at its corner
**Input.** Next wraps around a corner of Paid, and waters nothing. Paid's field is drawn 45 feet too large on each side. Run with `--error 50`.

    parcel,paid_acres,outline
    Paid,10,"POLYGON ((0 0, 660 0, 660 660, 0 660, 0 0))"
    Next,0,"POLYGON ((660 0, 1320 0, 1320 1320, 0 1320, 0 660, 660 660, 660 0))"

    field,outline
    Hay,"POLYGON ((-45 -45, 705 -45, 705 705, -45 705, -45 -45))"

**Right answer.** No charge. All that lies in Next is a 45-foot band of mapping error. SPEC.md says that a patch narrower than the error never produces a charge, and NOTES.md's rule 8 that a lone paid square drawn too large by less than the error isn't charged.

**What it did.** It charged Next **$4.76 for 0.112 acres** at the bend, and forgave the rest of the band. It also listed 0.112 unbilled acres outside the parcels. A band of 19 feet at an error of 20 costs $0.85, and one of 9.9 at 10 costs $0.26. Two 9-foot strips that cross in an unpaid parcel cost $0.34. The sums are small, but each is a notice. Step 3 in README.md allows this, so the owner may prefer to narrow rule 8.

### For the owner to decide
These look deliberate, and each could hurt a user. I saw each of them.
1. **`--gather` does nothing in the case that its ticket describes, and the heading says that it did.** A farm has one unpaid field of 10 acres, and eight paid ones that are each drawn 1 to 4 feet wide. With `--gather 10`, it still gets eight charges of $0.64 to $2.59, under "Farm charges under $10.00 are gathered." TICKET.md asks for one charge. This is NOTES.md's open question.
2. **A neighbor's thin fringe can cause a charge,** against SPEC.md's plain words. A parcel pays for 8.3 acres and waters 300 by 1,320 feet, which is too thin to trust. If the next field is drawn 4 feet over the line and touches that one, the parcel owes $38.76.
3. **A farm's margin can hide a field, with no patch listed.** A paid square mile waters 5 more acres on its unpaid forty. They aren't charged, and aren't listed as doubtful if they touch the paid field or the forty pays for 0.001 acres.
4. **Strips can hide a third of a parcel's watering.** It pays for 21 acres, waters 31.515 in strips 15 feet apart, and owes nothing. The other way round, four paid strips that are drawn 9 feet too large owe $52.19.
5. **A coarse grid moves money both ways.** With `--cell 5`, three 2-foot strips owe $19.34, and a square of 9.879 acres pays for 10. A pivot that's 3.27 acres over its right of 122.4 is charged at `--cell 1`, and forgiven at 5. Its margin there is 3.616, where the error and one cell make 2.840.
6. **Lines between lone parcels can turn a wide field into slivers.** At an error of 50, a field of 200 by 1,320 feet over four unpaid 50-foot lots is forgiven whole, which is 6.061 acres.
7. **An overlap goes to the first parcel, even if only the second pays.** With a retired parcel listed before its successor on the same forty, the first owes $1,700 and the second is called dry. The overlap is listed.
8. **A transfer that's entered twice moves twice, with no warning.** A doubled row of 10 acres charged its giver $425. Transfers have no number to tell a repeat by.
9. **A farm can be charged for rounding alone,** 4 and 48 cents in README.md's two cases. The ticket accepts this.

## 2027-01-08, at 6139898
The code is as it was for the review above, so its two bugs stand. I read it, and ran the built program where that review hadn't:
- 16 large districts: turned 45 degrees, in long lots, in scattered pieces, with 720 corners to a field, and with 11,250 farms;
- 300 drawn districts of slanted and self-crossing outlines. A separate script agreed with each field's acres in each parcel, each overlap, and the point given for each patch and sliver. Reversing the survey, or making each parcel a farm of one, changed no charge;
- about 28,000 paid circles and squares drawn too large or too small, and narrow rings, at errors of 0.1 to 1,000 feet and on many grids. A ring was charged only on a coarse grid, around a hole about as small as a cell, which README.md allows;
- stray quotes that could swallow a row, and bare carriage returns. Each was refused, with its line.

I found two more bugs. Runs below use `--error 10 --rate 42.50` unless they say otherwise.

### Bug 3: parcels in pieces that are far apart take minutes
**Input.** 10,000 forties with a pivot each, which is 400,000 acres. Each parcel is a `MULTIPOLYGON` of two forties that are miles apart, as in a roll that's kept by owner. Run `acres p.csv f.csv --error 10 --rate 42.50` on these files:

    awk -v n=100 'function box(x, y) { return sprintf("((%d %d, %d %d, %d %d, %d %d, %d %d))", x, y, x + 1320, y, x + 1320, y + 1320, x, y + 1320, x, y) }
    BEGIN {
      print "parcel,paid_acres,outline" > "p.csv"; print "field,outline" > "f.csv"; print "parcel,farm,paid_acres,outline" > "apart.csv"
      for (k = 0; k < n * n; k++) {
        c = k * 3571 % (n * n); x = c % n * 1320; y = int(c / n) * 1320
        print k ",\"CIRCLE (" x + 660 " " y + 660 ", 625)\"" > "f.csv"
        print k "," int(k / 2) ",20,\"POLYGON " box(x, y) "\"" > "apart.csv"
        if (k % 2) print int(k / 2) ",40,\"MULTIPOLYGON (" first ", " box(x, y) ")\"" > "p.csv"; else first = box(x, y)
      }
    }'

**Right answer.** The report in seconds. The same ground takes 25 with each pair written as a farm of two parcels: `acres apart.csv f.csv --farms apart.csv`, with the same options.

**What it did.** It took **172 and 185 seconds** in two runs. With `n=50` (100,000 acres) it took 22 against 7, where README.md gives up to 9. Forties paired at random took 15, 39 and 112 seconds for 100,000, 196,000 and 400,000 acres.

### Bug 4: on a fine grid, a small paid square that's drawn too large by less than the error is charged
**Input.** A lone parcel pays for a lawn of 18 by 18 feet, to the nearest thousandth of an acre. It's drawn 49.9 feet too large on each side. Run with `--error 50 --cell 0.1`.

    parcel,paid_acres,outline
    Home,0.007,"POLYGON ((-100 -100, 300 -100, 300 300, -100 300, -100 -100))"

    field,outline
    Lawn,"POLYGON ((-49.9 -49.9, 67.9 -49.9, 67.9 67.9, -49.9 67.9, -49.9 -49.9))"

**Right answer.** No charge, by NOTES.md's rule 8. Rule 5 makes an exception for rounding, but only in a farm. With `--cell 1` the excess is too thin to trust.

**What it did.** It charged **$13.26 for 0.312 acres.** A 14-foot square that pays for 0.004 and is drawn 9.9 feet too large owes $0.98 at `--error 10 --cell 0.25`. This is rare: I saw it only for fields under 40 feet across, and never with cells of half a foot or more. The other way round, a paid circle of radius 8.8 that's drawn just under 0.1 feet too small has 0.001 dry acres at `--error 0.1 --cell 0.1`. README.md says that rule 8 is tested only with the paid acreage rounded toward what's drawn, so the owner may prefer to narrow the rule.

### For the owner to decide
These look deliberate, and each could hurt a user. I saw each of them. The numbers go on from the list above.

10. **A transfer of 0.001 acres can cancel a whole charge.** At an error of 50, a parcel with no right that waters 100 by 1,320 feet owes $128.78. Once it's sent 0.001 acres, it owes nothing, and its patch is no longer listed. The 3.029 acres are listed as too thin to trust.
11. **Two neighbors' fringes can charge a narrow parcel that waters nothing.** An unpaid ditch, 16 feet wide, runs between two paid forties. If each one's field is drawn 8 feet over its line, the ditch owes $20.61. If one is drawn only 7 feet over, it owes nothing.
12. **An island in a field's hole vanishes without a word.** In a `POLYGON` of three nested squares, of 1,320, 1,120 and 920 feet, the innermost 19.431 acres aren't counted or charged. A ring that strays outside the polygon is refused, but this one isn't.
13. **Two swapped corners halve a field without a word.** `POLYGON ((0 0, 1320 0, 0 1320, 1320 1320, 0 0))` on a paid forty has it paying for 20 dry acres. Nothing says that the ring crosses itself.
14. **An overlap on dry ground isn't listed,** though README.md's step 1 and NOTES.md say that overlaps are. Two parcels that each pay for the same dry forty are each called dry, with no sign that it's assessed twice.
15. **A paid strip that's just too narrow to be a patch is called dry for the least error.** At an error of 50, a strip of 50 by 1,320 feet that's drawn 1 foot too narrow on each side has 0.060 dry acres, since its margin is 0.
16. **Long lots cost far more if they run north and south.** 2,500 lots of 200 by 8,712 feet (100,000 acres) took 40 seconds and 1.9 GB, and 150 seconds at an error of 50. Turned to run east and west, they took 1 and 5 seconds. README.md names the cause, but its "up to 9 seconds and 360 MB" doesn't hold for them. `--cell 5` brings the 150 down to 9.
17. **One farm's patch can make `UNBILLED PATCHES` unreadable.** Every row is padded to the longest list of parcels. With one patch over 500 parcels, the table was 5,836 characters wide.

# Reviews

## 2027-01-08, at 3ab30cc
I read the code, and ran the built program on:
- about 75 odd numbers, outlines, options and CSV files, with files that were cut short, doubled, linked or piped, and names with control characters;
- 600 drawn rolls of up to 150 parcels with many ties. A separate script worked out the farms' shares, gathering and charges from the printed figures, and all agreed;
- districts of 100,000 acres in 11 arrangements, at errors of up to 100 feet;
- bent and crossing strips, and the cases under README.md's "Where the promises stop", which do as it says.

I found two bugs. Runs below use `--error 10 --rate 42.50` unless they say otherwise.

### Bug 1: a polygon with many holes takes minutes
**Input.** 2,500 forties with a pivot each, and the roads between them as one parcel, which has a hole for each forty. Run `acres p.csv f.csv --error 10 --rate 42.50` on these files:

    awk -v n=50 'function box(w, s, e, t) { return sprintf("(%d %d, %d %d, %d %d, %d %d, %d %d)", w, s, e, s, e, t, w, t, w, s) }
    BEGIN {
      print "parcel,paid_acres,outline" > "p.csv"; print "field,outline" > "f.csv"
      roads = box(0, 0, n * 1320, n * 1320)
      for (i = 0; i < n; i++) for (j = 0; j < n; j++) {
        x = i * 1320; y = j * 1320; b = box(x + 30, y + 30, x + 1290, y + 1290); roads = roads ", " b
        print i "-" j ",31,\"POLYGON (" b ")\"" > "p.csv"
        print i "-" j ",\"CIRCLE (" x + 660 " " y + 660 ", 625)\"" > "f.csv"
      }
      print "Roads,0,\"POLYGON (" roads ")\"" > "p.csv"
    }'

**Right answer.** The report in seconds. README.md gives up to 9 for a district of this size. With the same roads written as a `MULTIPOLYGON` of strips, the same report takes 5 seconds, or 13 with `n=70` (196,000 acres).

**What it did.** It took 55 and 62 seconds in two runs, and **267 seconds** with `n=70`. A field with 2,500 holes of 1,000 feet took 54.

### Bug 2: a paid square that's drawn too large by less than the error charges a neighbor at its corner
**Input.** Next wraps around a corner of Paid, and waters nothing. Paid's field is drawn 45 feet too large on each side. Run with `--error 50`.

    parcel,paid_acres,outline
    Paid,10,"POLYGON ((0 0, 660 0, 660 660, 0 660, 0 0))"
    Next,0,"POLYGON ((660 0, 1320 0, 1320 1320, 0 1320, 0 660, 660 660, 660 0))"

    field,outline
    Hay,"POLYGON ((-45 -45, 705 -45, 705 705, -45 705, -45 -45))"

**Right answer.** No charge. All that lies in Next is a 45-foot band of mapping error. SPEC.md says that a patch narrower than the error never produces a charge, and NOTES.md's rule 8 that a lone paid square drawn too large by less than the error isn't charged.

**What it did.** It charged Next **$4.76 for 0.112 acres** at the bend, and forgave the rest of the band. It also listed 0.112 unbilled acres outside the parcels. A band of 19 feet at an error of 20 costs $0.85, and one of 9.9 at 10 costs $0.26. Two 9-foot strips that cross in an unpaid parcel cost $0.34. The sums are small, but each is a notice. Step 3 in README.md allows this, so the owner may prefer to narrow rule 8.

### For the owner to decide
These look deliberate, and each could hurt a user. I saw each of them.
1. **`--gather` does nothing in the case that its ticket describes, and the heading says that it did.** A farm has one unpaid field of 10 acres, and eight paid ones that are each drawn 1 to 4 feet wide. With `--gather 10`, it still gets eight charges of $0.64 to $2.59, under "Farm charges under $10.00 are gathered." TICKET.md asks for one charge. This is NOTES.md's open question.
2. **A neighbor's thin fringe can cause a charge,** against SPEC.md's plain words. A parcel pays for 8.3 acres and waters 300 by 1,320 feet, which is too thin to trust. If the next field is drawn 4 feet over the line and touches that one, the parcel owes $38.76.
3. **A farm's margin can hide a field, with no patch listed.** A paid square mile waters 5 more acres on its unpaid forty. They aren't charged, and aren't listed as doubtful if they touch the paid field or the forty pays for 0.001 acres.
4. **Strips can hide a third of a parcel's watering.** It pays for 21 acres, waters 31.515 in strips 15 feet apart, and owes nothing. The other way round, four paid strips that are drawn 9 feet too large owe $52.19.
5. **A coarse grid moves money both ways.** With `--cell 5`, three 2-foot strips owe $19.34, and a square of 9.879 acres pays for 10. A pivot that's 3.27 acres over its right of 122.4 is charged at `--cell 1`, and forgiven at 5. Its margin there is 3.616, where the error and one cell make 2.840.
6. **Lines between lone parcels can turn a wide field into slivers.** At an error of 50, a field of 200 by 1,320 feet over four unpaid 50-foot lots is forgiven whole, which is 6.061 acres.
7. **An overlap goes to the first parcel, even if only the second pays.** With a retired parcel listed before its successor on the same forty, the first owes $1,700 and the second is called dry. The overlap is listed.
8. **A transfer that's entered twice moves twice, with no warning.** A doubled row of 10 acres charged its giver $425. Transfers have no number to tell a repeat by.
9. **A farm can be charged for rounding alone,** 4 and 48 cents in README.md's two cases. The ticket accepts this.

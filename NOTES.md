# Notes

There are no open questions for the owner.

## Rules that must always hold
1. Every watered cell is counted once, even where parcels or fields overlap, and no dry cell is counted.
2. A patch narrower than the mapping error never produces a charge. Nor do two long, narrow strips that meet or cross at a right angle, with no other watered ground near. A strip's length is judged within the farm or the lone parcel, so a crossing that's cut off from its strips may be charged.
3. Transferred acreage leaves one parcel in exactly the amount that it reaches another. Only approved transfers move any, and no parcel is left with less than none.
4. Nobody is charged for acres that they have a right to water, or that they don't water. So a farm whose patches are within its right is charged nothing, wherever they lie. Its shares add up exactly to its unbilled or dry acres, and none is more than that parcel's own excess or shortfall, even after gathering. In a farm, this rule holds only to the rounding of its parcels' figures, which its margin makes no allowance for.
5. Watered ground that isn't paid for is always reported, as unbilled or as too thin to trust.
6. Ground under a disc as wide as the error is never a sliver, unless its patch shares a cell's edge with a sliver of the same farm, lone parcel or ground outside them all, and its cells' unrounded area is at most five times the square of (error + cell).
7. Only an edge that faces open ground adds to the margin for an excess.
8. A lone paid circle or square that's drawn too large or too small by less than the error is neither charged nor called dry, so long as it's still a patch. This holds only to the rounding of acreages. In a farm, it's lone if the farm waters and pays for nothing else. For a small square that's drawn too small, the corners have to be within the error too.
9. A parcel's right depends only on what it pays for and its transfers, and a lone parcel's other figures only on that right and its own ground, whatever farms there are.
10. Gathering moves only unbilled shares, within their own farm, and never to a parcel that had none. It changes no farm's finding or unbilled acres, no dry share, and no figure of a lone parcel.

Rules 2 and 4 hold for the grid's cells, and not always for the outlines, as README.md shows under "Where the promises stop".

## Other rules
**Reading the records**
- The first mistake in a file stops the run, and no report is printed. In one outline, a ring that crosses itself is reported first, then a stray hole, and then two holes that overlap.
- Names are trimmed, are case-sensitive, and can't be blank or repeated within a file, except for a farm's. A farm may have a parcel's name. Headings, statuses and the words in outlines may be in any case.
- A column that's needed can't be in a file twice, and `WKT` counts as `outline`. Other headings may repeat.
- Every transfer, approved or not, has to name two different parcels that are on the roll. The approved ones take effect together, in no order.
- An unknown or repeated parcel in the farms file is a mistake even if its farm is blank.
- A ring has to end at its first point, and may run either way around. Each is checked by itself for crossing. A hole is checked against its own polygon's first ring and other holes alone, so the polygons of a `MULTIPOLYGON` may overlap.

**Measuring the ground**
- Coordinates are rounded to a thousandth of a foot. A cell center on a polygon's west or south edge is inside, and one on its east or north edge is outside. One on a circle's edge is inside.
- Fields that touch are joined before their width is judged, but cells that meet only at a corner aren't. The grid's own doubt goes to the farmer, so a strip up to four cells wider than the error may still be forgiven. With an error of 0, nothing is.
- A patch keeps the connected ground that's within the error of a place where the disc's center fits, so it keeps its square corners.
- A farm's or a lone parcel's slivers, and its neighbors' fields, don't close a gap between its patches. A closed gap isn't watered or charged, and doesn't join the patches beside it.
- The roll says how many acres a parcel pays for, but not which. So a small unpaid patch beside a paid field may fall within the margin.

**Writing the report**
- Each area is rounded by itself to a thousandth of an acre, so rows may not add up exactly to a total. A charge is the printed acreage at the rate, with half a cent rounded up, and charges do add up.
- A farm or a lone parcel that's charged beyond a partial right has all its patches listed, though some are paid for. One with no right has them all listed too, even if they round to 0.000 acres.
- A farm's patches are listed at the place of its first parcel on the roll, even if that one is dry. Each names its parcels in the roll's order, and its fields once each, in the survey's.
- Slivers are listed together for each field in each parcel.
- Two parcels that pay for the same dry ground are each called dry, with no sign of the overlap.
- With `--farms`, the report has the `FARMS` table and the Farm columns, even if the file names no farm.
- The heading's count of small shares with no room includes one whose charge is $0.00, and has commas from 1,000 up.

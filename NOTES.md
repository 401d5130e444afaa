# Notes

## Open questions for the owner
1. Should a bend be forgiven if a parcel's line cuts it off from its strips? The ticket forgives a small patch only beside a sliver of the same farm or lone parcel, and also says that long strips that meet at a right angle are never charged. These clash where a parcel holds the crossing or the corner, and hardly any of the strips. The program follows the first, as it does for a very short strip. So two 9-foot ditches cost 0.006 acres to an unpaid 19-foot lot at their crossing.

## Rules that must always hold
1. Every watered cell is counted once, even where parcels or fields overlap, and no dry cell is counted.
2. A patch narrower than the mapping error never produces a charge.
3. Transferred acreage leaves one parcel in exactly the amount that it reaches another.
4. Only approved transfers move acreage, and no parcel is left with less than none.
5. Nobody is charged for acres that they have a right to water, or that they don't water. Gathering never charges a parcel beyond its own excess. In a farm, this rule holds only to the rounding of its parcels' figures, which its margin makes no allowance for.
6. Watered ground that isn't paid for is always reported, as unbilled or as too thin to trust.
7. Only an edge that faces open ground adds to the margin for an excess.
8. A lone paid circle or square that's drawn too large or too small by less than the error is neither charged nor called dry, so long as it's still a patch. This holds only to the rounding of acreages, for a lone parcel as for a farm. In a farm, it's lone if the farm waters and pays for nothing else. For a small square that's drawn too small, the corners have to be within the error too, as README.md shows under "Where the promises stop".
9. A farm's shares add up exactly to its unbilled or dry acres, and none is more than that parcel's own excess or shortfall, even after gathering.
10. A farm whose Patches are within its Right is charged nothing, wherever in the farm they lie.
11. Farms change no parcel's right, and no figure of a parcel that stands alone.
12. Gathering changes no farm's unbilled acres, and moves none out of the farm.
13. Gathering charges no parcel that had no share before.
14. Gathering changes no farm's finding, no dry share, and no figure of a parcel that stands alone.
15. Where two long strips, each narrower than the error, meet or cross at a right angle with no other watered ground near, nothing is charged. A strip's length is judged within the farm or the lone parcel.
16. Ground under a disc as wide as the error is never a sliver, unless its patch shares a cell's edge with a sliver of the same farm, lone parcel or ground outside them all, and its cells' unrounded area is at most five times the square of (error + cell).

## Other rules
- A cell above a foot is refused if it's more than half of a nonzero mapping error. Gaps are judged on the grid, so rules 2 and 5 hold for its cells, and not always for the outlines.
- Ground in two parcels goes to the one that's listed first, even if only the other pays. An overlap is listed only where it's watered, so two parcels that pay for the same dry ground are each called dry, with no sign of it.
- The roll says how many acres a parcel pays for, but not which. So a small unpaid patch beside a paid field may fall within the margin. A difference that equals its margin is forgiven, and a larger one counts in full.
- A thin fringe is part of the wide field that it touches, and is charged with it.
- Watered ground outside every parcel is reported as unbilled, and charged to nobody.
- If approved transfers overdraw a parcel, the run is refused with 1, even if its farm has enough.
- The grid's own doubt goes to the farmer: a strip up to four cells wider than the mapping error may still be forgiven. With an error of 0, nothing is.
- Width is judged within each farm or lone parcel, after joining fields that touch. Cells that meet only at a corner aren't joined, and a dry gap that holds no cell center isn't seen.
- A patch keeps the connected ground that's within the mapping error of a place where the disc's center fits. So it keeps its square corners, and about half an error's length of a thin tail.
- Open ground is judged by the farm's or the lone parcel's own patches alone. Its slivers, and a neighbor's fields, don't close a gap. A closed gap isn't watered or charged, and doesn't join the patches beside it.
- Slivers are listed together for each field in each parcel.
- A farm or a lone parcel that's charged beyond a partial right has all its patches listed, as "partly" billed. One with no right has them all listed too, even if they round to 0.000 acres.
- A farm is judged as a parcel is, on the sums of its parcels' printed figures, and by the margin of all its patches. It may owe more than its parcels did alone.
- A farm's unbilled acres are shared by each parcel's Patches beyond its Right, and its dry acres by each one's Right beyond its Patches and Slivers. Shares are rounded down, and the leftover thousandths go to the largest remainders, or in a tie to the first on the roll. Each share is priced by itself, after any gathering.
- With `--gather`, a farm's unbilled share whose charge is below that amount moves to the parcel with its largest share in acres, or in a tie to the first on the roll. The largest stays, even if it's small. A parcel whose share has moved has no row in `CHARGES`.
- Small shares move whole, the smallest first and in a tie by the roll, for as long as they fit within the receiving parcel's own excess. The rest stay, and are charged as before.
- If `--gather` is above 0, the heading says that charges under it are gathered, even if there are no farms. Its count of those with no room includes a share whose charge is $0.00, and has commas from 1,000 up.
- If a farm's excess is too thin to trust, each patch that lies wholly in parcels with no right is listed as "doubtful", and isn't charged.
- A farm's patches are listed at the place of its first parcel on the roll, even if that one is dry. Each names its parcels in the roll's order, and its fields once each, in the survey's.
- A parcel stands alone if the farms file leaves it out, or leaves its farm blank. An unknown or repeated parcel there is a mistake, even if its farm is blank.
- With `--farms`, the report has the `FARMS` table and the Farm columns, even if the file names no farm.
- Approved transfers take effect together, in no order.
- Every transfer, approved or not, has to name two different parcels that are on the roll.
- Names are trimmed, are case-sensitive, and can't be blank or repeated within a file, except for a farm's. A farm may have a parcel's name. Headings, statuses and the words in outlines may be in any case.
- A column that's needed can't be in a file twice, and `WKT` counts as `outline`. Other headings may repeat.
- The first mistake in a file stops the run, and no report is printed.
- A ring has to end at its first point. Each ring, whether a boundary or a hole, is checked by itself for crossing, and may run either way around. A ring that crosses itself is reported before any other mistake in its outline's holes.
- A hole is checked against its own polygon's first ring and other holes alone, so the polygons of a `MULTIPOLYGON` may overlap. A stray hole is reported before two that overlap.
- A cell center on a polygon's west or south edge is inside, and one on its east or north edge is outside. One on a circle's edge is inside.
- An outline that holds no cell center is listed at the end of the report, and covers nothing.
- Coordinates are rounded to a thousandth of a foot. Each area is rounded by itself to a thousandth of an acre, so rows may not add up exactly to a total. A charge is the printed acreage at the rate, with half a cent rounded up, and charges do add up.

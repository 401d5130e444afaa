# Notes

## Open questions for the owner
- **How fine must the grid be?** For now, a cell above a foot is refused if it's more than half the mapping error. A dry gap that's narrower than a cell can still be missed, and then narrow strips on both sides of it are charged as one wide patch, as README.md shows under "Where the promises stop". So rules 2 and 5 hold for the grid's cells, but not always for the outlines. Such a gap is well within the mapping error. The alternative is to judge gaps on the outlines, which would forgive a field that's drawn as narrow strips a hair apart.
- **Who gets ground that two parcels claim?** For now, the parcel that's listed first, even if only the other one pays. So the first can be charged for ground that the other pays for, and the other listed as paying for dry land. The alternative is to give it to a parcel with right to spare. The report lists each such overlap, so that the clerk can settle it.
- **When is a difference in acreage too thin to trust?** The roll says how many acres a parcel pays for, but not which. For now, a difference is forgiven if it would fit in a rim, as wide as the mapping error and one cell, inside the edge of the parcel's watered ground. That's 1.3 acres of a square 40 at an error of 10 feet. A larger one counts in full. So a small unpaid patch beside a large paid field can be forgiven, since the same figures would come from a paid patch and a field drawn slightly too large.
- **Is a thin fringe on a wide field a patch of its own?** For now it's part of the field, and is charged with it. The alternative is to judge each surveyed field by itself, which would forgive a wide one that's drawn as narrow strips.
- **Who pays for watered ground outside every parcel?** For now, nobody. It's reported as unbilled, with no charge.
- **What if approved transfers take more than a parcel has?** For now, the run is refused, since any bill would rest on a guess about which transfer is wrong.

## Rules that must always hold
1. Every watered cell is counted once, even where parcels or fields overlap, and no dry cell is counted.
2. A patch narrower than the mapping error never produces a charge.
3. Transferred acreage leaves one parcel in exactly the amount that it reaches another.
4. Only approved transfers move acreage, and no parcel is left with less than none.
5. Nobody is charged for acres that they have a right to water, or that they don't water.
6. Watered ground that isn't paid for is always reported, as unbilled or as too thin to trust.
7. Only an edge that faces open ground adds to the margin for an excess.
8. A lone paid circle or square that's drawn too large or too small by less than the error is neither charged nor called dry, so long as it's still a patch. For a small square that's drawn too small, the corners have to be within the error too, as README.md shows under "Where the promises stop".

## Other rules
- The grid's own doubt goes to the farmer: a strip up to four cells wider than the mapping error may still be forgiven. With an error of 0, nothing is.
- Width is judged within each parcel, after joining fields that touch. Cells that meet only at a corner aren't joined, and a dry gap that holds no cell center isn't seen.
- A patch keeps the connected ground that's within the mapping error of a place where the disc's center fits. So it keeps its square corners, and about half an error's length of a thin tail.
- Open ground is judged by the parcel's own patches alone. Its slivers, and a neighbor's fields, don't close a gap. A closed gap isn't watered or charged, and doesn't join the patches beside it.
- Slivers are listed together for each field in each parcel.
- A parcel that's charged beyond a partial right has all its patches listed, as "partly" billed. One with no right has them all listed too, even if they round to 0.000 acres.
- Approved transfers take effect together, in no order. An overdrawn parcel ends the run with 1.
- Every transfer, approved or not, has to name two different parcels that are on the roll.
- Names are trimmed, are case-sensitive, and can't be blank or repeated within a file. Headings, statuses and the words in outlines may be in any case.
- A column that's needed can't be in a file twice, and `WKT` counts as `outline`. Other headings may repeat.
- The first mistake in a file stops the run, and no report is printed.
- A ring has to end at its first point. If it crosses itself, ground that it encloses an even number of times is outside.
- A hole is checked on the run's own grid, against its own polygon's first ring alone. A ring inside a hole is one more hole, so an island has to be another polygon.
- A cell center on a polygon's west or south edge is inside, and one on its east or north edge is outside. One on a circle's edge is inside.
- An outline that holds no cell center is listed at the end of the report, and covers nothing.
- Coordinates are rounded to a thousandth of a foot. Each area is rounded by itself to a thousandth of an acre, so rows may not add up exactly to a total. A charge is the printed acreage at the rate, with half a cent rounded up, and charges do add up.

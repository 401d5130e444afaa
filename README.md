# Billed Acres and Watered Ground

An irrigation district charges by the acre, but farmers' fields ignore property lines. `acres` is a command for the district's clerk. It compares the parcels that are billed with a survey of the fields that are watered, and reports who waters more than they pay for and who pays for dry land. It forgives the thin slivers that come from mapping error.

## Running it
Build the command, and give it the parcels, the fields, the mapping error in feet and the charge for an acre. This example has transfers of watering rights too.

    stet build -o tmp/acres
    tmp/acres example/parcels.csv example/fields.csv --transfers example/transfers.csv --error 10 --rate 42.50

[The report](example/report.txt) begins like this:

    BILLED ACRES AND WATERED GROUND
    Mapping error 10 ft, grid 1 ft, $42.50 an acre.
    1 of 2 transfers approved. Areas are in acres.

    Paid for                  184.660
    Watered                   197.858
    Forgiven as slivers         0.305
    Paid for but dry            7.500
    Unbilled outside parcels    2.579
    Unbilled in parcels        17.460
    To charge                 $742.05

    CHARGES
    Parcel   Unbilled   Charge
    Birch       8.500  $361.25
    Dogwood     8.960  $380.80

    UNBILLED PATCHES
    Parcel        Acres    East   North  Billed  Fields
    Birch        41.000  3300.5   676.5  partly  Alfalfa
    Dogwood       8.960  4990.5  2000.5  no      New pivot
    (no parcel)   2.579  5390.5  2000.5  no      New pivot

    PARCELS PAYING FOR DRY LAND
    Parcel    Dry
    Cedar   7.500

    DIFFERENCES TOO THIN TO TRUST
    Parcel  Over right  Margin
    Alder       +0.354   2.260

- **Charges** are for watering beyond a parcel's right, which is the acreage that it pays for, after transfers. Birch waters 41 acres with a right to 32.5, so it owes for 8.5.
- **Unbilled patches** show where that ground is, by a point inside each. Billed is `partly` where a right covers some of the watering, and `no` where there's no right. A farm's patch may also be [`doubtful`](#where-the-promises-stop). Ground outside every parcel is charged to nobody.
- **Dry land** is paid for but not watered. Cedar has a right to 7.5 acres more than it waters.
- **A difference is too thin to trust** if a misdrawn edge could explain it. Alder is 0.354 acres over its right, which is within its margin of 2.260, so it isn't charged.

The rest of the report lists the slivers that were forgiven, every parcel's figures, each field's acres in each parcel, and any outlines that overlap or hold no grid cell. Slivers and overlaps are given with a point inside them too.

### Options
| Option | Meaning |
|-|-|
| `--error FEET` | This is how far an outline may be misdrawn, from 0 to 1,000. It's required. |
| `--rate DOLLARS` | This is the charge for an acre, from 0 to 50,000. It's required. |
| `--transfers PATH` | This file has the transfers of watering rights, if there are any. |
| `--farms PATH` | This file says which parcels are [judged together](#farms), if any are. |
| `--gather DOLLARS` | A farm's charges below this are [gathered](#gathering-small-charges) on one parcel, if they fit. It's from 0 to 50,000, with up to two decimal places. It's 0 by default, which gathers none. |
| `--cell FEET` | This is the side of a grid cell, from 0.1 to 1,000. It's 1 by default. A larger one may be at most half of the error, unless that's 0. Keep it [below the gaps between fields](#where-the-promises-stop). |

The command exits with 0 after a report, whatever that finds. It exits with 1 for a mistake in the records, 2 for a wrong or repeated option or an unreadable file, and 3 if the report couldn't be written.

## The files
The files are CSV in UTF-8, and begin with a row of headings. Any columns besides these are ignored. The list of parcels is called the roll.

| File | Columns |
|-|-|
| [Parcels](example/parcels.csv) | `parcel`, `paid_acres`, `outline` |
| [Fields](example/fields.csv) | `field`, `outline` |
| [Transfers](example/transfers.csv) | `from`, `to`, `acres`, and a `status` of `approved`, `pending` or `denied` |
| Farms | `farm`, `parcel`. The parcels file can serve, if it has a `farm` column |

An outline is a `POLYGON` or `MULTIPOLYGON` in well-known text, which may have holes, or `CIRCLE (x y, radius)`. The outline's column may be headed `WKT` instead. Coordinates are **feet** east and north on a flat grid such as State Plane, not degrees or meters. They may be up to 100,000,000 feet from 0, and a radius may be up to 1,000,000. An acreage is at most 1,000,000, with up to three decimal places.

Three kinds of outline are refused as mistakes, in a parcel or a field. They're judged on the run's own grid, so a ring may touch itself or another, or have a loop that holds no cell center.
- A ring may not cross itself, as it does when two corners are swapped. Such a ring goes around one cell center clockwise and another counterclockwise, or around any center twice or more.
- A hole may not hold a cell center outside its polygon's boundary. Separate pieces of ground need a `MULTIPOLYGON`.
- Two holes of one polygon may not share a cell center. An island in a hole needs a `MULTIPOLYGON` too.

## How it decides
1. A cell belongs to an outline if its center is inside. Where parcels overlap, or fields do, the first in the file gets the cell. The report lists an overlap only on watered ground.
2. A parcel's **right** is its paid acreage, moved by the approved transfers. If they'd leave any parcel below zero, that's a mistake in the records.
3. The watered ground in each parcel, and that outside them all, is sorted into **patches**, which have room for a disc as wide as the mapping error, and **slivers**, which are forgiven. A thin tail on a patch is cut off as a sliver. The disc can also fit where a sliver bends, so a patch is a sliver too if it shares a cell's edge with one of that same ground's, and its cells' area is at most five times the square of (error + cell). That's 605 square feet at an error of 10, with one-foot cells.
4. A cell is **open** if that disc can cover it without covering any of the parcel's patches. So a gap that's narrower than the error is no edge.
5. Patches beyond the right are **unbilled** if the excess is more than its **margin**, or the parcel has no right at all. Then the whole excess is charged. That margin is the area of the patches that's within the mapping error and one cell of an open cell.
6. A right beyond the patches and slivers together is **dry**, if the shortfall is more than its margin. That one is the area of all cells outside the patches that are within the mapping error and one cell of them, even in a gap or beyond the parcel.
7. Any other excess or shortfall is **too thin to trust**, and is listed with the margin that it was judged by. With an error of 0, or with no patches, both margins are 0.

### Farms
A farm's parcels needn't touch. A parcel that isn't in the farms file, or whose farm is blank, stands **alone**, and is judged as above. An unknown parcel, or one that's listed twice, is a mistake in the records.

1. Steps 1 and 2 still go by parcels, so an overdrawn parcel refuses the run even if its farm has enough.
2. Steps 3 and 4 take the farm's ground as a whole, so a line inside it cuts off no sliver and adds no margin. A parcel's patches and slivers are the areas of its own cells among the farm's.
3. Steps 5 to 7 judge the farm on the sums of its parcels' printed figures, by the margin of all its patches. So it may owe more than its parcels did alone.
4. Its unbilled acres are **shared** in proportion to each parcel's patches beyond its own right, and its dry acres to each one's right beyond its patches and slivers. Shares are rounded down to a thousandth. The leftover thousandths go to the largest remainders, and in a tie to the first on the roll.
5. Each unbilled share is priced by itself, after any gathering, and the farm's charge is their sum.

[The report](test/reports/findings.txt) then has a table of `FARMS`. The charges and the dry parcels list each share with its farm, and the differences that are too thin to trust list only lone parcels. A farm's patch has one row, which names the parcels that it lies in.

### Gathering small charges
1. A farm's unbilled share is **small** if its charge is below `--gather`. One that equals it isn't.
2. Each small share's acres move to the parcel with the farm's largest share in acres, or in a tie to the first on the roll. The largest stays, even if it's small.
3. No parcel is charged for more than its own patches beyond its own right. So small shares move whole, the smallest first and in a tie by the roll, for as long as they fit within that. [The rest stay](#where-the-promises-stop).
4. That parcel's acres are priced afresh, as one share, so rounding may change the farm's charge and the total.

A parcel whose share has moved has no row in `CHARGES`. If the amount is above 0, [the report's heading](test/reports/gathered.txt) gives it, even without `--farms`. If any small shares above 0.000 acres stayed, apart from each farm's largest, [it counts them](test/reports/no_room.txt): "Farm charges under $10.00 are gathered, except 3 with no room."

## What's proved
The program's three promises are proved as follows.

1. **Every watered cell is counted once, even where outlines overlap.** An outline gets exactly the cells whose centers it contains. Each watered cell is counted in the first parcel that holds it, or outside them all, as part of one patch or of the slivers. No dry cell is counted.
2. **A separate patch that's narrower than the mapping error never produces a charge.** Ground with no room for the disc of step 3 is forgiven whole and changes no charge, if it shares no cell's edge with the rest that its lone parcel or farm waters. The disc fits in no straight strip that's narrower than the error, at any angle. On any grid, such a strip is separate if it's more than half the error, and more than a foot, from other fields.
3. **Transferred acreage leaves one parcel in exactly the amount that it reaches another.** Each right is the paid acreage, plus the approved transfers in, less those out. The audit is refused exactly when a right would be below zero.

These are proved too:
- No parcel is charged for more acres than it waters beyond its right, and a farm whose patches are within its right is charged nothing.
- Each lone parcel and each farm is judged on its own ground and rights, by steps 3 to 7. Each charge is its acres at the rate, to the nearest cent.
- A farm's shares add up exactly, and none is more than that parcel's own excess or shortfall. Before gathering, each is within a thousandth of an acre of its proportion.
- Gathering moves only small unbilled shares, whole, to their farm's largest. One stays only if there's no room, and each farm counts those rightly.
- The disc fits in any watered circle that's three cells wider than the error, centered on a cell and within one lone parcel or farm. Ground under it is forgiven only as step 3 says.
- The listed slivers add up to all of the slivers. So do the patches, wherever there are unbilled acres or there's no right.
- No outline that's accepted has a ring that crosses itself, a stray hole or holes that overlap.

The proofs go from the records and options, once they're read, to the figures that the report is written from, in every run that finishes. They're about the grid's cells and the rounded acreages, which can [differ from the outlines](#where-the-promises-stop). The main claims are on `run` in [src/audit.stet](src/audit.stet), and in [src/promises.stet](src/promises.stet).

## What's only tested
- Reading the files and the options is only tested, and so is writing the report, with its totals and its heading.
- So are each listed patch's own acres, names, point and Billed word, and how a parcel's acres and slivers are divided among its fields.
- So are the lists of doubtful patches, overlaps and outlines that hold no cell, and that gathering leaves the listed patches alone.
- So is the choice of which parcels get a farm's leftover thousandths, and of which small shares move if only some fit.
- The disc is tested to fit in a straight strip that's four cells wider than the error, at every whole degree.
- A lone parcel's one paid field is tested to be neither charged nor called dry if it's misdrawn by less than the error and is still a patch, apart from the small squares below. That's tried on circles, and on squares at any angle, with the paid acreage rounded toward what's drawn.
- Two long strips that are narrower than the error are tested to cost nothing where they meet or cross at a right angle, inside one parcel. That's tried at any angle, with errors of 2 to 26 cells.

Three tests run the whole command on drawn districts, and compare each line of the report with [a plain model](src/model.tests) that looks at one cell at a time.

It isn't proved that a run finishes. Arithmetic is checked for overflow as it runs, and a script runs the built program at the largest values above, with large cells. With small ones, such outlines run out of memory.

To check all of this, run `stet prove --thorough` and then `stet test --thorough --scripts`.

## Where the promises stop
Width and area are judged on the grid's cells, and not on the outlines. So in these cases, narrow or dry ground can be charged:
- **Narrow strips that are close together count as one patch.** A dry gap that holds no cell center isn't seen. With `--error 10 --cell 5`, three strips of 2 by 1,320 feet, with west edges at 101, 106 and 111, fill three neighboring columns of cells. In a parcel with no right they're charged as 0.455 acres, though they water 0.182 and each alone is free. With `--cell 1` they're forgiven. A gap that's wider than a cell always keeps them apart, so choose a cell that's smaller than the narrowest gap that matters.
- **Thin ground that touches a wide field is partly charged with it.** About the first half of an error is kept, so a 4-foot fringe along a field counts in full at an error of 10. If that takes an excess past the margin, the whole excess is charged.
- **A sharp bend, a slanting crossing or a very short strip may still be charged,** since the disc may fit there. The first two can leave a patch that's too large to forgive, and the last leaves no sliver beside it. A strip is only as long as its part in the lone parcel or the farm: at an error of 10, two 9-foot ditches cost 0.006 acres to an unpaid 19-foot lot that holds just their crossing.
- **Two neighbors' fringes can charge a narrow parcel that waters nothing.** At an error of 10, an unpaid 16-foot ditch between two forties is charged for 0.485 acres if each one's field is drawn 8 feet over its line.
- **A cell counts in full if its center is watered.** A square field of 656 feet waters 9.879 acres, and with `--cell 5` it can be charged as 10.

And in these, wide unpaid ground can go free:
- **A small field that touches a sliver is forgiven with it.** At an error of 10, a 20-foot garden is charged if it's by itself, and free if a long ditch leads to it.
- **A line between lone parcels or farms can cut a field into slivers.** At an error of 50, a field 200 feet wide over four 50-foot lots is forgiven whole.
- **A transfer of 0.001 acres can cancel a whole charge,** since any right brings a margin. At an error of 50, a parcel with no right is charged for a field of 100 by 1,320 feet. Once it's sent 0.001 acres, the excess is too thin to trust and the patch isn't listed.
- **Both margins reach up to a cell and a half farther than steps 5 and 6 say,** along curved or slanted edges. At an error of 10, a quarter-section pivot's margin for an excess is 2.259 acres, and 3.616 with `--cell 5`.

The margin for an excess has no cap, since that would charge small paid fields for a thin rim. It has two limits:
- **Every edge along a wider gap still adds to the margin.** At an error of 10, a parcel that pays for 21 acres and waters 31.515, in 65-foot strips that are 15 feet apart, is charged nothing.
- **Paid fields that are drawn so large that they nearly touch lose the margin between them.** Four paid strips of 65 by 660 feet, 20 feet apart, are charged for 1.228 acres if each is drawn 9 feet too large on every side.

The margin for a shortfall is round at the corners. **So a small paid square can be called dry if its corners are drawn more than the error away,** though its sides aren't. At an error of 50, a lawn of 198 feet that's drawn 49 feet too small on each side is listed with 0.670 dry acres. No charge depends on it. It takes a drawn side that's under error × error ÷ (2 × cell), which is 50 feet at an error of 10.

**A large farm's margin could hide a whole field.** At an error of 10, a farm that pays for and waters a square mile can water 5 more acres on the forty next door, and be charged nothing. So if a farm's excess is too thin to trust, each patch that lies wholly in parcels with no right is listed as `doubtful`, for the clerk to look at. A patch isn't listed if any of it is in a parcel that has a right, however small.

**Small charges can remain after gathering,** and the heading says how many had no room. The largest share has room only if other parcels' spare rights have brought it below its own excess, so a farm with no spare right gathers nothing. If A pays for 4.9 acres and B for none, and each waters 5, A keeps its charge for 0.100, since B would otherwise pay for 5.100.

**A transfer that's entered twice moves twice,** with no warning, since transfers have no number to tell a repeat by.

Acreages are compared after rounding, so a parcel that has a right, and exceeds it by less than half a thousandth of an acre, is balanced. **The margins make no allowance for rounding,** so on a fine grid a small paid field can be charged, or called dry, though it's misdrawn by less than the error. With `--error 50 --cell 0.1`, a lone 18-foot lawn that pays for 0.007 acres and is drawn 49.9 feet too large on each side is charged for 0.312.

**A farm adds up its parcels' rounding,** which is up to half a thousandth for each. That matters where its excess is about equal to its margin:
- At an error of 0, a paid field of 0.152 acres that's printed as 0.051 in each of three parcels is charged for 0.001.
- At an error of 10, a paid bed that's 4 feet across, where four parcels meet, is charged for 0.011 acres if its edge is drawn 9.99 feet too far out.

## Time and memory
A district of 100,000 acres in 2,500 forty-acre parcels took up to 9 seconds and 360 MB, with one-foot cells and a ten-foot error. Larger cells need less of both. They grow with each outline's length from south to north, so **long lots that run north and south cost far more.** The same acreage in lots of 200 by 8,712 feet took about 40 seconds and 1.9 GB, or 3 seconds with `--cell 5`, and up to 150 seconds at an error of 50. One northing that's 6,000,000 feet off takes 1.4 GB.

Outlines are also compared in pairs, and 40,000 small parcels with a field each took 20 to 40 seconds. As one farm, those and the forty-acre parcels took two to three times as long, and up to 3.5 times the memory. An outline with many holes, or in distant pieces, takes about as long as the same ground in plain ones.

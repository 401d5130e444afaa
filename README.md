# Billed Acres and Watered Ground

`acres` lays an irrigation district's parcels and a survey of its watered fields on a fine grid. It divides each field among the parcels and applies approved transfers. Then it reports unbilled patches, parcels paying for dry land, and differences too thin to trust.

    stet build -o tmp/acres
    tmp/acres example/parcels.csv example/fields.csv --transfers example/transfers.csv --error 10 --rate 42.50

That prints [example/report.txt](example/report.txt). Patches, slivers and overlaps are each listed with the coordinates of a point inside them.

| Option | Meaning |
|-|-|
| `--error FEET` | The mapping error, from 0 to 1,000. Required. |
| `--rate DOLLARS` | The charge for an acre, from 0 to 50,000. Required. |
| `--transfers PATH` | Transfers of watering rights, if there are any. |
| `--cell FEET` | The side of a grid cell, from 0.1 to 1,000. It's 1 by default. Keep it well below the error. |

It exits with 0 after a report, whatever that finds. It exits with 1 for a mistake in the records, 2 for a wrong option or an unreadable file, and 3 if the report couldn't be written.

100,000 acres in 2,500 parcels took 6 seconds and 360 MB, with one-foot cells and a ten-foot error. Larger cells need less of both.

## The files
They're CSV in UTF-8, with headings. Other columns are ignored.

| File | Columns |
|-|-|
| [Parcels](example/parcels.csv) | `parcel`, `paid_acres`, `outline` |
| [Fields](example/fields.csv) | `field`, `outline` |
| [Transfers](example/transfers.csv) | `from`, `to`, `acres`, and a `status` of `approved`, `pending` or `denied` |

An outline is a `POLYGON` or `MULTIPOLYGON` in well-known text, which may have holes, or `CIRCLE (x y, radius)`. Its column may be headed `WKT` instead. Coordinates are **feet** east and north on a flat grid such as State Plane, not degrees or meters. They may be up to 100,000,000 feet from 0, and a radius may be up to 1,000,000. An acreage is at most 1,000,000, with up to three decimal places.

## How it decides
1. A cell belongs to an outline if its center is inside. Where parcels overlap, or fields do, the first in the file gets the cell, and the report says so.
2. A parcel's **right** is its paid acreage, moved by the approved transfers.
3. The watered ground in each parcel, and that outside them all, is sorted into **patches**, which have room for a disc as wide as the mapping error, and **slivers**, which are forgiven. A thin tail on a patch is cut off as a sliver.
4. A parcel's **margin** is the area of its patches that's within the mapping error of their edges.
5. Patches beyond the right are **unbilled**, and charged, if the excess is more than the margin or the parcel has no right at all.
6. A right beyond the patches and slivers together is **dry**, if the shortfall is more than the margin.
7. Any other excess or shortfall is **too thin to trust**.

## What's proved
- When fields are divided among parcels, every watered cell lands in exactly one piece, with the first field and the first parcel that hold it. No dry cell lands in any.
- Each of a parcel's watered cells is in the patches or the slivers, and never both. Every patch has room for the measuring disc, and ground with no room for it anywhere is never charged.
- A parcel's right is exactly what it paid for, plus the approved transfers in, less those out. The district's total doesn't change, and transfers are refused for lack of acreage exactly when a parcel would end below zero.
- Given a parcel's measured areas, its unbilled and dry acres follow steps 5 and 6, and its charge is the unbilled acres at the rate, to the nearest cent.

## What's only tested
- That the measuring disc is really as wide as the mapping error. It's tried against narrower and wider strips at every whole degree.
- Which cells an outline covers, which cells are connected, and where a tail is cut. These are compared with cell-by-cell models.
- That wide ground is never taken for a sliver.
- Measuring areas and margins, gathering each parcel's pieces and right into its account, listing overlaps, reading the files and writing the report.

Arithmetic is checked for overflow as it runs, and a script runs the built program at the largest values above.

# Notes

## Open questions for the owner
- **Who gets ground that two parcels claim?** For now, the parcel that's listed first, even if only the other one pays. The report lists each such overlap, so that the clerk can settle it.
- **When is a difference in acreage too thin to trust?** The roll says how many acres a parcel pays for, but not which. For now, a difference is forgiven if it would fit in a rim, as wide as the mapping error, inside the edge of the parcel's watered ground. That's 1.2 acres of a square 40 at an error of 10 feet. A larger one counts in full.
- **Who pays for watered ground outside every parcel?** For now, nobody. It's reported as unbilled, with no charge.
- **What if approved transfers take more than a parcel has?** For now, the run is refused, since any bill would rest on a guess about which transfer is wrong.

## Rules that must always hold
1. Every watered cell is counted once, even where parcels or fields overlap, and no dry cell is counted.
2. A patch narrower than the mapping error never produces a charge.
3. Transferred acreage leaves one parcel in exactly the amount that it reaches another.
4. Only approved transfers move acreage, and no parcel is left with less than none.
5. Nobody is charged for acres that they have a right to water, or that they don't water.
6. Ground that's plainly watered and unpaid is always reported.

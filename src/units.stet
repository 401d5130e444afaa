// The program's exact quantities. Their limits are far beyond any real district, and are there to
// keep cell counts, acreages and charges within 64 bits.

pub type Feet = Decimal(3)
pub type Acres = Decimal(3)
pub type Dollars = Decimal(2)

// A distance east or north of the origin of a flat survey grid, such as a State Plane zone.
pub type Coordinate = Feet where -100_000_000 <= it <= 100_000_000
pub type Radius = Feet where 0 < it <= 1_000_000
pub type CellSide = Feet where 0.1 <= it <= 1000
pub type MappingError = Feet where 0 <= it <= 1000

// An acreage on the assessment roll or in a transfer.
pub type RecordedAcres = Acres where 0 <= it <= 1_000_000

// The charge for one acre.
pub type Rate = Dollars where 0 <= it <= 50_000

// A farm's charges below this are gathered on one parcel.
pub type GatherLimit = Dollars where 0 <= it <= 50_000

pub const square_feet_per_acre = 43_560

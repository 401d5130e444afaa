// Small districts, for the tests of a whole audit.
import ./audit { Audit }
import ./billing { Finding, Terms }
import ./records { District, Farms, Field, Parcel }
import ./shape { Point, Polygon, Shape }
import ./units { Acres, CellSide, Feet, RecordedAcres }

pub const terms = Terms(side: 1, error: 10, rate: 100)

pub fn plot(west: Feet, south: Feet, east: Feet, north: Feet) -> Shape {
  corners = [(west, south), (east, south), (east, north), (west, north), (west, south)]
  :polygons([Polygon { boundary: corners.map(((x, y)) => Point { x, y }) }])
}

// Two parcels of ten acres, side by side.
pub const west_ten = plot(0, 0, 660, 660)
pub const east_ten = plot(660, 0, 1320, 660)

pub fn district(parcels: [(RecordedAcres, Shape)], fields: [Shape]) -> District {
  District {
    parcels: parcels.map(((paid, outline)) => Parcel { name: "parcel", paid, outline }),
    fields: fields.map(outline => Field { name: "field", outline }),
    transfers: [],
  }
}

// Puts these parcels in one farm.
pub fn with_farm(plain: District, parcels: [Int]) -> District {
  of_parcel = Map.of(parcels, parcel => (parcel, Size(0)))
  District { ..plain, farms: Farms { names: ["farm"], of_parcel } }
}

pub fn findings(audited: Audit) -> List<Finding> {
  audited.accounts.map(account => account.finding)
}

// What an unpaid forty is charged for, if it has these fields.
pub fn unbilled(fields: [Shape], side: CellSide) -> Acres {
  unpaid = district([(0, plot(0, 0, 1320, 1320))], fields)
  audit.run(unpaid, Terms(side: side, error: 10, rate: 100)).accounts[0].finding.unbilled_acres()
}

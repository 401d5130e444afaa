// The outlines of parcels and fields.
import ./units { Coordinate, Radius }

pub data Point { x: Coordinate, y: Coordinate }

// A closed line, which may run either way around.
pub type Ring = List<Point> where it.size >= 4 and it[0] == it[it.size - 1]

pub data Polygon { boundary: Ring, holes: List<Ring> = [] }
pub data Circle { center: Point, radius: Radius }

pub type Shape = polygons(List<Polygon>) | circle(Circle)

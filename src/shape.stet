// The outlines of parcels and fields.
import ./units { Coordinate, Radius }

pub data Point { x: Coordinate, y: Coordinate }

// A closed line, which may run either way around.
pub type Ring = List<Point> where it.size >= 4 and it[0] == it[it.size - 1]

pub data Polygon { boundary: Ring, holes: List<Ring> = [] }
pub data Circle { center: Point, radius: Radius }

pub type Shape = polygons(List<Polygon>) | circle(Circle)

// These say what's inside an outline, with no grid. x and y are in thousandths of a foot.
pub spec fn Shape.contains(self, x: Int, y: Int) -> Bool {
  opaque
  match self {
    :polygons(polygons) => any polygon in polygons { polygon.contains(x, y) }
    :circle(circle) => circle.contains(x, y)
  }
}

pub spec fn Circle.contains(self, x: Int, y: Int) -> Bool {
  (east, north) = (x - @center.x.units, y - @center.y.units)
  east * east + north * north <= @radius.units * @radius.units
}

pub spec fn Polygon.contains(self, x: Int, y: Int) -> Bool {
  encloses(@boundary, x, y) and every hole in @holes { not encloses(hole, x, y) }
}

// Whether a ray from the point to the west meets an odd number of edges.
pub spec fn encloses(ring: [Point], x: Int, y: Int) -> Bool {
  opaque
  edges_met(ring, x, y) % 2 == 1
}

pub spec fn edges_met(line: [Point], x: Int, y: Int) -> Int {
  if line.size < 2 { return 0 }
  (a, b) = (line[line.size - 2], line[line.size - 1])
  is_met = passes_west_of(a, b, x, y) or passes_west_of(b, a, x, y)
  edges_met(line[..line.size - 1], x, y) + Int(is_met)
}

// How many times a ring goes around the point counterclockwise, less the times clockwise.
pub spec fn turns_around(line: [Point], x: Int, y: Int) -> Int {
  if line.size < 2 { return 0 }
  (a, b) = (line[line.size - 2], line[line.size - 1])
  turn = Int(passes_west_of(b, a, x, y)) - Int(passes_west_of(a, b, x, y))
  turns_around(line[..line.size - 1], x, y) + turn
}

// Whether the edge, without its northern end, goes through the point or due west of it.
pub spec fn passes_west_of(south: Point, north: Point, x: Int, y: Int) -> Bool {
  (drift, height) = (north.x.units - south.x.units, north.y.units - south.y.units)
  climbed = y - south.y.units
  0 <= climbed < height and drift * climbed <= (x - south.x.units) * height
}

// Lays outlines on a grid of square cells. A cell belongs to an outline if its center is inside.
// The arithmetic is exact, so two polygons that share an edge never share or miss a cell along it.
import ./region { Cell, Region, Run }
import ./shape { Circle, Point, Polygon, Ring, Shape }
import ./units { Acres, CellSide, Feet, square_feet_per_acre }

// The cell in column 0 and row 0 has its southwest corner at the origin.
pub data Grid { side: CellSide }

pub fn Grid.cells_of(self, shape: Shape) -> Region {
  match shape {
    :polygons(polygons) => Region.of(polygons.flat_map(polygon => @fill_polygon(polygon).runs))
    :circle(circle) => @fill_circle(circle)
  }
}

// The area of some cells, to the nearest thousandth of an acre, which is 43.56 square feet.
pub spec fn Grid.area(self, cell_count: Int) -> Int {
  (cell_count * @side.units * @side.units + 21_780_000) / 43_560_000
}

pub fn Grid.acres(self, cell_count: Int) -> Acres {
  claim if cell_count >= 0 { result.units == @area(cell_count) }

  foot: Feet = 1
  acre: Acres = 1
  cell_area = @side.units * @side.units
  acre_area = square_feet_per_acre * foot.units * foot.units
  (acre * cell_area).mul_div(cell_count, acre_area, :half_up)
    else panic("the limits on coordinates keep every area in range")
}

// Returns the coordinate of the middle of a column or a row.
pub fn Grid.center(self, index: Int) -> Feet { @side * index + @side.div(2, :down) }

// Returns the first column or row whose center is at or past `position`.
fn Grid.first_from(self, position: Feet) -> Int {
  (position - @center(0)).units.ceil_div(@side.units)
}

// Returns the first column or row whose center is past `position`.
fn Grid.first_past(self, position: Feet) -> Int { @first_from(position + Feet.units(1)) }

fn Grid.fill_circle(self, circle: Circle) -> Region {
  Circle { center, radius } = circle
  var runs = List<Run>()
  for y in @first_from(center.y - radius)..@first_past(center.y + radius) {
    rise = (@center(y) - center.y).units
    half_chord = Feet.units((radius.units * radius.units - rise * rise).isqrt())
    (start, end) = (@first_from(center.x - half_chord), @first_past(center.x + half_chord))
    if start < end { runs.push(Run { y, start, end }) }
  }

  Region.of(runs)
}

fn Grid.fill_polygon(self, polygon: Polygon) -> Region {
  var cells = @fill_ring(polygon.boundary)
  for hole in polygon.holes { cells = cells.without(@fill_ring(hole)) }
  cells
}

fn Grid.fill_ring(self, ring: Ring) -> Region {
  var crossings = List<Cell>()
  for at in 1..ring.size { @add_crossings(edit crossings, ring[at - 1], ring[at]) }
  crossings.sort_by(cell => (cell.y, cell.x))

  // Each row enters and leaves a closed line in turn, so its crossings come in pairs.
  var runs = List<Run>()
  for at in 0..crossings.size by 2 {
    (entry, exit) = (crossings[at], crossings[at + 1])
    if entry.x < exit.x { runs.push(Run { y: entry.y, start: entry.x, end: exit.x }) }
  }

  Region.of(runs)
}

// For each row that an edge crosses, adds the first cell whose center is on it or east of it.
// The edge's northern end is left out, so that a row through a corner is crossed only once.
fn Grid.add_crossings(self, edit crossings: List<Cell>, a: Point, b: Point) {
  (south, north) = if a.y < b.y { (a, b) } else { (b, a) }
  for y in @first_from(south.y)..@first_from(north.y) {
    (climbed, height) = (@center(y) - south.y, north.y - south.y)
    drift = (north.x - south.x).mul_div(climbed.units, height.units, :ceiling)
      else panic("a crossing is between its edge's ends")
    crossings.push(Cell { x: @first_from(south.x + drift), y })
  }
}

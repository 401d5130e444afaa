// Lays outlines on a grid of square cells. A cell belongs to an outline if its center is inside.
// The arithmetic is exact, so two polygons that share an edge never share or miss a cell along it.
part proofs/grid

import ./region { Cell, Region, Run, covers }
import ./shape { Circle, Point, Polygon, Ring, Shape, edges_met, passes_west_of, encloses }
import ./units { Acres, CellSide, Feet, square_feet_per_acre }

// The cell in column 0 and row 0 has its southwest corner at the origin.
pub data Grid { side: CellSide }

// The middle of a column or a row, in thousandths of a foot.
pub spec fn Grid.middle(self, index: Int) -> Int { @side.units * index + @side.units / 2 }

pub spec fn Grid.lays_out(self, shape: Shape, cells: Region) -> Bool {
  every x: Int, y: Int { cells.has(x, y) == shape.contains(@middle(x), @middle(y)) }
}

pub fn Grid.cells_of(self, shape: Shape) -> Region {
  claim @lays_out(shape, result)

  match shape {
    :polygons(polygons) => Region.union(polygons.map(polygon => @fill_polygon(polygon))).boxed()
    :circle(circle) => @fill_circle(circle)
  }
}

// The area of some cells, to the nearest thousandth of an acre, which is 43.56 square feet.
pub spec fn Grid.area(self, cell_count: Int) -> Int {
  (cell_count * @side.units * @side.units + 21_780_000) / 43_560_000
}

pub fn Grid.acres(self, cell_count: Int) -> Acres {
  claim if cell_count >= 0 { result.units == @area(cell_count) }

  foot: Feet = 1
  acre: Acres = 1
  cell_area = @side.units * @side.units
  acre_area = square_feet_per_acre * foot.units * foot.units
  (acre * cell_area).mul_div(cell_count, acre_area, :half_up)
    else panic("the limits on coordinates keep every area in range")
}

// Returns the coordinate of the middle of a column or a row.
pub fn Grid.center(self, index: Int) -> Feet {
  claim result.units == @middle(index)

  @side * index + @side.div(2, :down)
}

// Returns the first column or row whose center is at or past `position`.
fn Grid.first_from(self, position: Feet) -> Int {
  claim every index: Int { (result <= index) == (position.units <= @middle(index)) }

  (position - @center(0)).units.ceil_div(@side.units)
}

// Returns the first column or row whose center is past `position`.
fn Grid.first_past(self, position: Feet) -> Int { @first_from(position + Feet.units(1)) }

fn Grid.fill_circle(self, circle: Circle) -> Region {
  claim every x: Int, y: Int { result.has(x, y) == circle.contains(@middle(x), @middle(y)) }

  Circle { center, radius } = circle
  var runs = List<Run>()
  for y in @first_from(center.y - radius)..@first_past(center.y + radius) {
    invariant every x: Int, row: Int {
      covers(runs, x, row) == (row < y and circle.contains(@middle(x), @middle(row)))
    }

    rise = (@center(y) - center.y).units
    half_chord = Feet.units((radius.units * radius.units - rise * rise).isqrt())
    (start, end) = (@first_from(center.x - half_chord), @first_past(center.x + half_chord))
    if start < end { runs.push(Run { y, start, end }) }
  }

  Region.of(runs)
}

fn Grid.fill_polygon(self, polygon: Polygon) -> Region {
  claim every x: Int, y: Int { result.has(x, y) == polygon.contains(@middle(x), @middle(y)) }

  // The holes are taken out all at once, since the polygon may be as large as the district.
  @fill_ring(polygon.boundary).without(Region.union(polygon.holes.map(hole => @fill_ring(hole))))
}

pub fn Grid.fill_ring(self, ring: Ring) -> Region {
  claim every x: Int, y: Int { result.has(x, y) == encloses(ring, @middle(x), @middle(y)) }

  var crossings = List<Cell>()
  for at in 1..ring.size {
    invariant every x: Int, y: Int {
      count_up_to(crossings, x, y) == edges_met(ring[..at], @middle(x), @middle(y))
    }

    // A row has been crossed an even number of times if the line is back on the side where it
    // began.
    invariant every y: Int {
      (count_in_row(crossings, y) % 2 == 0)
        == ((ring[0].y.units <= @middle(y)) == (ring[at - 1].y.units <= @middle(y)))
    }

    @add_crossings(edit crossings, ring[at - 1], ring[at])
  }

  crossings.sort_by(cell => (cell.y, cell.x))
  fill_between(crossings)
}

pub spec fn count_in_row(cells: [Cell], y: Int) -> Int { cells.count(cell => cell.y == y) }

pub spec fn count_up_to(cells: [Cell], x: Int, y: Int) -> Int {
  cells.count(cell => cell.y == y and cell.x <= x)
}

pub spec fn is_row_by_row(cells: [Cell]) -> Bool {
  every j in 0..cells.size {
    every i in 0..j {
      cells[i].y < cells[j].y or (cells[i].y == cells[j].y and cells[i].x <= cells[j].x)
    }
  }
}

// Each row enters and leaves a closed line in turn, so its crossings come in pairs.
fn fill_between(crossings: [Cell]) -> Region {
  proved require is_row_by_row(crossings)
  proved require every y: Int { count_in_row(crossings, y) % 2 == 0 }
  claim every x: Int, y: Int { result.has(x, y) == (count_up_to(crossings, x, y) % 2 == 1) }

  var runs = List<Run>(), at = 0
  while at < crossings.size {
    // No earlier pair was split between two rows, so this one isn't either.
    invariant every y: Int { count_in_row(crossings[..at], y) % 2 == 0 }
    invariant every x: Int, y: Int {
      covers(runs, x, y) == (count_up_to(crossings[..at], x, y) % 2 == 1)
    }

    (entry, exit) = (crossings[at], crossings[at + 1])
    proof pair_shares_a_row(crossings, at)
    if entry.x < exit.x { runs.push(Run { y: entry.y, start: entry.x, end: exit.x }) }
    at += 2
  }

  Region.of(runs)
}

// For each row that an edge crosses, adds the first cell whose center is on it or east of it.
// The edge's northern end is left out, so that a row through a corner is crossed only once.
pub fn Grid.add_crossings(self, edit crossings: List<Cell>, a: Point, b: Point) {
  claim every x: Int, y: Int {
    count_up_to(crossings, x, y) - count_up_to(old crossings, x, y) == Int(
      passes_west_of(a, b, @middle(x), @middle(y)) or passes_west_of(b, a, @middle(x), @middle(y))
    )
  }

  claim every y: Int {
    count_in_row(crossings, y) - count_in_row(old crossings, y)
      == Int((a.y.units <= @middle(y)) != (b.y.units <= @middle(y)))
  }

  (south, north) = if a.y < b.y { (a, b) } else { (b, a) }
  for y in @first_from(south.y)..@first_from(north.y) {
    invariant every x: Int, row: Int {
      count_up_to(crossings, x, row) - count_up_to(old crossings, x, row)
        == Int(row < y and passes_west_of(south, north, @middle(x), @middle(row)))
    }

    invariant every row: Int {
      count_in_row(crossings, row) - count_in_row(old crossings, row)
        == Int(row < y and south.y.units <= @middle(row) < north.y.units)
    }

    (climbed, height) = (@center(y) - south.y, north.y - south.y)
    drift = (north.x - south.x).mul_div(climbed.units, height.units, :ceiling)
      else panic("a crossing is between its edge's ends")
    prove every x: Int {
      (south.x.units + drift.units <= @middle(x))
        == passes_west_of(south, north, @middle(x), @middle(y))
    }

    crossings.push(Cell { x: @first_from(south.x + drift), y })
  }
}

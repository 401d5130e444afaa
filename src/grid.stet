// Lays outlines on a grid of square cells. A cell belongs to an outline if its center is inside.
// The arithmetic is exact, so two polygons that share an edge never share or miss a cell along it.
part proofs/grid

import ./region { Cell, Region, Run, covers }
import ./shape {
  Circle, Point, Polygon, Ring, Shape, edges_met, passes_west_of, encloses, turns_around,
}
import ./units { Acres, CellSide, Feet, square_feet_per_acre }

// The cell in column 0 and row 0 has its southwest corner at the origin.
pub data Grid { side: CellSide }

// The middle of a column or a row, in thousandths of a foot.
pub spec fn Grid.middle(self, index: Int) -> Int { @side.units * index + @side.units / 2 }

pub spec fn Grid.lays_out(self, shape: Shape, cells: Region) -> Bool {
  every x: Int, y: Int { cells.has(x, y) == shape.contains(@middle(x), @middle(y)) }
}

pub fn Grid.cells_of(self, shape: Shape) -> Region {
  claim @lays_out(shape, result)

  match shape {
    :polygons(polygons) => Region.union(polygons.map(polygon => @fill_polygon(polygon))).boxed()
    :circle(circle) => @fill_circle(circle)
  }
}

// Whether no ring crosses itself, as far as the cell centers can tell.
pub spec fn Grid.is_untangled(self, shape: Shape) -> Bool {
  :polygons(polygons) = shape else return true
  every polygon in polygons {
    @is_simple(polygon.boundary) and every hole in polygon.holes { @is_simple(hole) }
  }
}

// Whether the ring goes around each cell center at most once, and always the same way.
pub spec fn Grid.is_simple(self, ring: [Point]) -> Bool {
  (every x: Int, y: Int { 0 <= turns_around(ring, @middle(x), @middle(y)) <= 1 })
    or every x: Int, y: Int { -1 <= turns_around(ring, @middle(x), @middle(y)) <= 0 }
}

// `cells_of` would leave out some of the ground that such a ring seems to hold.
pub fn Grid.has_tangled_ring(self, shape: Shape) -> Bool {
  claim result == not @is_untangled(shape)

  :polygons(polygons) = shape else return false
  polygons.any(
    polygon => @crosses_itself(polygon.boundary) or polygon.holes.any(hole => @crosses_itself(hole))
  )
}

// Along each row, a simple ring is entered by an edge that runs one way, and left by one that runs
// the other.
fn Grid.crosses_itself(self, ring: Ring) -> Bool {
  claim result == not @is_simple(ring)

  var northward = List<Cell>(), southward = List<Cell>()
  for at in 1..ring.size {
    // Going counterclockwise around a center, the ring passes west of it on the way south.
    invariant every x: Int, y: Int {
      count_up_to(southward, x, y) - count_up_to(northward, x, y)
        == turns_around(ring[..at], @middle(x), @middle(y))
    }

    invariant every y: Int {
      count_in_row(southward, y) - count_in_row(northward, y)
        == Int(ring[at - 1].y.units <= @middle(y)) - Int(ring[0].y.units <= @middle(y))
    }

    (from, to) = (ring[at - 1], ring[at])
    if from.y < to.y {
      @add_crossings(edit northward, from, to)
    } else {
      @add_crossings(edit southward, from, to)
    }
  }

  northward.sort_by(cell => (cell.y, cell.x))
  southward.sort_by(cell => (cell.y, cell.x))
  prove every x: Int, y: Int {
    count_up_to(southward, x, y) - count_up_to(northward, x, y)
      == turns_around(ring, @middle(x), @middle(y))
  }

  not alternate(southward, northward) and not alternate(northward, southward)
}

// Whether each entry has its exit before the next entry, or in the same cell.
fn alternate(entries: [Cell], exits: [Cell]) -> Bool {
  proved require is_row_by_row(entries) and is_row_by_row(exits)
  proved require every y: Int { count_in_row(entries, y) == count_in_row(exits, y) }
  claim result == every x: Int, y: Int {
    0 <= count_up_to(entries, x, y) - count_up_to(exits, x, y) <= 1
  }

  proof alternating_keeps_count(entries, exits)
  for at, entry in entries {
    if comes_before(exits[at], entry) or (at > 0 and comes_before(entry, exits[at - 1])) {
      return false
    }
  }

  true
}

fn comes_before(a: Cell, b: Cell) -> Bool { a.y < b.y or (a.y == b.y and a.x < b.x) }

// Whether each cell center in a polygon's holes is also in that polygon's boundary.
pub spec fn Grid.encloses_holes(self, shape: Shape) -> Bool {
  :polygons(polygons) = shape else return true
  every polygon in polygons {
    every hole in polygon.holes { @is_inside(hole, polygon.boundary) }
  }
}

pub spec fn Grid.is_inside(self, hole: [Point], boundary: [Point]) -> Bool {
  every x: Int, y: Int {
    if encloses(hole, @middle(x), @middle(y)) { encloses(boundary, @middle(x), @middle(y)) }
  }
}

// Such a ring is likely to be separate ground, which `cells_of` would leave out.
pub fn Grid.has_stray_hole(self, shape: Shape) -> Bool {
  claim result == not @encloses_holes(shape)

  :polygons(polygons) = shape else return false
  for polygon in polygons {
    if polygon.holes.is_empty() { continue }
    boundary = @fill_ring(polygon.boundary)
    for hole in polygon.holes {
      outside = @fill_ring(hole).without(boundary)
      prove if outside.runs.first() is some(run) { outside.has(run.start, run.y) }
      if not outside.is_empty() { return true }
    }
  }

  false
}

// Whether no cell center is in two holes of one polygon.
pub spec fn Grid.keeps_holes_apart(self, shape: Shape) -> Bool {
  :polygons(polygons) = shape else return true
  every polygon in polygons {
    every x: Int, y: Int {
      polygon.holes.count(hole => encloses(hole, @middle(x), @middle(y))) <= 1
    }
  }
}

// One of them is likely to be an island, which `cells_of` would leave out.
pub fn Grid.has_overlapping_holes(self, shape: Shape) -> Bool {
  claim result == not @keeps_holes_apart(shape)

  :polygons(polygons) = shape else return false
  polygons.any(polygon => @share_a_center(polygon.holes))
}

fn Grid.share_a_center(self, rings: [Ring]) -> Bool {
  claim result == any x: Int, y: Int {
    rings.count(ring => encloses(ring, @middle(x), @middle(y))) > 1
  }

  filled = rings.map(ring => @fill_ring(ring))
  prove every x: Int, y: Int {
    filled.count(cells => cells.has(x, y))
      == rings.count(ring => encloses(ring, @middle(x), @middle(y)))
  }

  region.share_a_cell(filled)
}

// The area of some cells, to the nearest thousandth of an acre, which is 43.56 square feet.
pub spec fn Grid.area(self, cell_count: Int) -> Int {
  (cell_count * @side.units * @side.units + 21_780_000) / 43_560_000
}

pub fn Grid.acres(self, cell_count: Int) -> Acres {
  claim if cell_count >= 0 { result.units == @area(cell_count) }

  foot: Feet = 1
  acre: Acres = 1
  cell_area = @side.units * @side.units
  acre_area = square_feet_per_acre * foot.units * foot.units
  (acre * cell_area).mul_div(cell_count, acre_area, :half_up)
    else panic("the limits on coordinates keep every area in range")
}

// Returns the coordinate of the middle of a column or a row.
pub fn Grid.center(self, index: Int) -> Feet {
  claim result.units == @middle(index)

  @side * index + @side.div(2, :down)
}

// Returns the first column or row whose center is at or past `position`.
fn Grid.first_from(self, position: Feet) -> Int {
  claim every index: Int { (result <= index) == (position.units <= @middle(index)) }

  (position - @center(0)).units.ceil_div(@side.units)
}

// Returns the first column or row whose center is past `position`.
fn Grid.first_past(self, position: Feet) -> Int { @first_from(position + Feet.units(1)) }

fn Grid.fill_circle(self, circle: Circle) -> Region {
  claim every x: Int, y: Int { result.has(x, y) == circle.contains(@middle(x), @middle(y)) }

  Circle { center, radius } = circle
  var runs = List<Run>()
  for y in @first_from(center.y - radius)..@first_past(center.y + radius) {
    invariant every x: Int, row: Int {
      covers(runs, x, row) == (row < y and circle.contains(@middle(x), @middle(row)))
    }

    rise = (@center(y) - center.y).units
    half_chord = Feet.units((radius.units * radius.units - rise * rise).isqrt())
    (start, end) = (@first_from(center.x - half_chord), @first_past(center.x + half_chord))
    if start < end { runs.push(Run { y, start, end }) }
  }

  Region.of(runs)
}

fn Grid.fill_polygon(self, polygon: Polygon) -> Region {
  claim every x: Int, y: Int { result.has(x, y) == polygon.contains(@middle(x), @middle(y)) }

  // The holes are taken out all at once, since the polygon may be as large as the district.
  @fill_ring(polygon.boundary).without(Region.union(polygon.holes.map(hole => @fill_ring(hole))))
}

fn Grid.fill_ring(self, ring: Ring) -> Region {
  claim every x: Int, y: Int { result.has(x, y) == encloses(ring, @middle(x), @middle(y)) }

  var crossings = List<Cell>()
  for at in 1..ring.size {
    invariant every x: Int, y: Int {
      count_up_to(crossings, x, y) == edges_met(ring[..at], @middle(x), @middle(y))
    }

    // A row has been crossed an even number of times if the line is back on the side where it
    // began.
    invariant every y: Int {
      (count_in_row(crossings, y) % 2 == 0)
        == ((ring[0].y.units <= @middle(y)) == (ring[at - 1].y.units <= @middle(y)))
    }

    @add_crossings(edit crossings, ring[at - 1], ring[at])
  }

  crossings.sort_by(cell => (cell.y, cell.x))
  fill_between(crossings)
}

spec fn count_in_row(cells: [Cell], y: Int) -> Int { cells.count(cell => cell.y == y) }

spec fn count_up_to(cells: [Cell], x: Int, y: Int) -> Int {
  cells.count(cell => cell.y == y and cell.x <= x)
}

spec fn is_row_by_row(cells: [Cell]) -> Bool {
  every j in 0..cells.size {
    every i in 0..j {
      cells[i].y < cells[j].y or (cells[i].y == cells[j].y and cells[i].x <= cells[j].x)
    }
  }
}

// Each row enters and leaves a closed line in turn, so its crossings come in pairs.
fn fill_between(crossings: [Cell]) -> Region {
  proved require is_row_by_row(crossings)
  proved require every y: Int { count_in_row(crossings, y) % 2 == 0 }
  claim every x: Int, y: Int { result.has(x, y) == (count_up_to(crossings, x, y) % 2 == 1) }

  var runs = List<Run>(), at = 0
  while at < crossings.size {
    // No earlier pair was split between two rows, so this one isn't either.
    invariant every y: Int { count_in_row(crossings[..at], y) % 2 == 0 }
    invariant every x: Int, y: Int {
      covers(runs, x, y) == (count_up_to(crossings[..at], x, y) % 2 == 1)
    }

    (entry, exit) = (crossings[at], crossings[at + 1])
    proof pair_shares_a_row(crossings, at)
    if entry.x < exit.x { runs.push(Run { y: entry.y, start: entry.x, end: exit.x }) }
    at += 2
  }

  Region.of(runs)
}

proof fn pair_shares_a_row(cells: [Cell], at: Int) {
  require is_row_by_row(cells), 0 <= at < cells.size
  require count_in_row(cells, cells[at].y) % 2 == 0, count_in_row(cells[..at], cells[at].y) % 2 == 0

  claim at + 1 < cells.size and cells[at + 1].y == cells[at].y
}

// For each row that an edge crosses, adds the first cell whose center is on it or east of it.
// The edge's northern end is left out, so that a row through a corner is crossed only once.
fn Grid.add_crossings(self, edit crossings: List<Cell>, a: Point, b: Point) {
  claim every x: Int, y: Int {
    count_up_to(crossings, x, y) - count_up_to(old crossings, x, y) == Int(
      passes_west_of(a, b, @middle(x), @middle(y)) or passes_west_of(b, a, @middle(x), @middle(y))
    )
  }

  claim every y: Int {
    count_in_row(crossings, y) - count_in_row(old crossings, y)
      == Int((a.y.units <= @middle(y)) != (b.y.units <= @middle(y)))
  }

  (south, north) = if a.y < b.y { (a, b) } else { (b, a) }
  for y in @first_from(south.y)..@first_from(north.y) {
    invariant every x: Int, row: Int {
      count_up_to(crossings, x, row) - count_up_to(old crossings, x, row)
        == Int(row < y and passes_west_of(south, north, @middle(x), @middle(row)))
    }

    invariant every row: Int {
      count_in_row(crossings, row) - count_in_row(old crossings, row)
        == Int(row < y and south.y.units <= @middle(row) < north.y.units)
    }

    (climbed, height) = (@center(y) - south.y, north.y - south.y)
    drift = (north.x - south.x).mul_div(climbed.units, height.units, :ceiling)
      else panic("a crossing is between its edge's ends")
    prove every x: Int {
      (south.x.units + drift.units <= @middle(x))
        == passes_west_of(south, north, @middle(x), @middle(y))
    }

    crossings.push(Cell { x: @first_from(south.x + drift), y })
  }
}

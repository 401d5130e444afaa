// Finds the faults in an outline that would make the grid leave out ground that it seems to show.
// Each check is proved against the spec function below it, which has the opposite name.
part proofs/soundness

import ./grid { Grid, count_in_row, count_up_to, is_row_by_row }
import ./region { Cell }
import ./shape { Point, Ring, Shape, encloses, turns_around }

pub table Fault     | message: Str {
  tangled_ring      | "a ring crosses itself (check the order of its corners)"
  stray_hole        | "a hole lies outside its outline (separate pieces need a MULTIPOLYGON)"
  overlapping_holes | "two holes overlap (an island needs a MULTIPOLYGON)"
}

pub fn first_fault(shape: Shape, grid: Grid) -> Fault? {
  claim (result is none) == is_sound(shape, grid)

  // This comes first, since a tangled boundary can make its holes seem stray.
  if has_tangled_ring(shape, grid) { return :tangled_ring }
  if has_stray_hole(shape, grid) { return :stray_hole }
  if has_overlapping_holes(shape, grid) { return :overlapping_holes }
  none
}

pub spec fn is_sound(shape: Shape, grid: Grid) -> Bool {
  has_no_tangled_ring(shape, grid)
    and has_no_stray_hole(shape, grid)
    and has_no_overlapping_holes(shape, grid)
}

// The grid would leave out some of the ground that such a ring seems to hold.
fn has_tangled_ring(shape: Shape, grid: Grid) -> Bool {
  claim result == not has_no_tangled_ring(shape, grid)

  :polygons(polygons) = shape else return false
  polygons.any(
    polygon => crosses_itself(polygon.boundary, grid)
      or polygon.holes.any(hole => crosses_itself(hole, grid))
  )
}

// Whether no ring crosses itself, as far as the cell centers can tell.
spec fn has_no_tangled_ring(shape: Shape, grid: Grid) -> Bool {
  :polygons(polygons) = shape else return true
  every polygon in polygons {
    never_crosses_itself(polygon.boundary, grid)
      and every hole in polygon.holes { never_crosses_itself(hole, grid) }
  }
}

// Along each row, a sound ring is entered by an edge that runs one way, and left by one that runs
// the other.
fn crosses_itself(ring: Ring, grid: Grid) -> Bool {
  claim result == not never_crosses_itself(ring, grid)

  var northward = List<Cell>(), southward = List<Cell>()
  for at in 1..ring.size {
    // Going counterclockwise around a center, the ring passes west of it on the way south.
    invariant every x: Int, y: Int {
      count_up_to(southward, x, y) - count_up_to(northward, x, y)
        == turns_around(ring[..at], grid.middle(x), grid.middle(y))
    }

    invariant every y: Int {
      count_in_row(southward, y) - count_in_row(northward, y)
        == Int(ring[at - 1].y.units <= grid.middle(y)) - Int(ring[0].y.units <= grid.middle(y))
    }

    (from, to) = (ring[at - 1], ring[at])
    if from.y < to.y {
      grid.add_crossings(edit northward, from, to)
    } else {
      grid.add_crossings(edit southward, from, to)
    }
  }

  northward.sort_by(cell => (cell.y, cell.x))
  southward.sort_by(cell => (cell.y, cell.x))
  prove every x: Int, y: Int {
    count_up_to(southward, x, y) - count_up_to(northward, x, y)
      == turns_around(ring, grid.middle(x), grid.middle(y))
  }

  not alternate(southward, northward) and not alternate(northward, southward)
}

// Whether the ring goes around each cell center at most once, and always the same way.
spec fn never_crosses_itself(ring: [Point], grid: Grid) -> Bool {
  (every x: Int, y: Int { 0 <= turns_around(ring, grid.middle(x), grid.middle(y)) <= 1 })
    or every x: Int, y: Int {
      -1 <= turns_around(ring, grid.middle(x), grid.middle(y)) <= 0
    }
}

// Whether each entry has its exit before the next entry, or in the same cell.
fn alternate(entries: [Cell], exits: [Cell]) -> Bool {
  proved require is_row_by_row(entries) and is_row_by_row(exits)
  proved require every y: Int { count_in_row(entries, y) == count_in_row(exits, y) }
  claim result == every x: Int, y: Int {
    0 <= count_up_to(entries, x, y) - count_up_to(exits, x, y) <= 1
  }

  proof alternating_keeps_count(entries, exits)
  for at, entry in entries {
    if comes_before(exits[at], entry) or (at > 0 and comes_before(entry, exits[at - 1])) {
      return false
    }
  }

  true
}

fn comes_before(a: Cell, b: Cell) -> Bool { a.y < b.y or (a.y == b.y and a.x < b.x) }

// Such a ring is likely to be separate ground, which the grid would leave out.
fn has_stray_hole(shape: Shape, grid: Grid) -> Bool {
  claim result == not has_no_stray_hole(shape, grid)

  :polygons(polygons) = shape else return false
  for polygon in polygons {
    if polygon.holes.is_empty() { continue }
    boundary = grid.fill_ring(polygon.boundary)
    for hole in polygon.holes {
      outside = grid.fill_ring(hole).without(boundary)
      prove if outside.runs.first() is some(run) { outside.has(run.start, run.y) }
      if not outside.is_empty() { return true }
    }
  }

  false
}

// Whether each cell center in a polygon's holes is also in that polygon's boundary.
spec fn has_no_stray_hole(shape: Shape, grid: Grid) -> Bool {
  :polygons(polygons) = shape else return true
  every polygon in polygons {
    every hole in polygon.holes { is_inside(hole, polygon.boundary, grid) }
  }
}

spec fn is_inside(hole: [Point], boundary: [Point], grid: Grid) -> Bool {
  every x: Int, y: Int {
    if encloses(hole, grid.middle(x), grid.middle(y)) {
      encloses(boundary, grid.middle(x), grid.middle(y))
    }
  }
}

// One of them is likely to be an island, which the grid would leave out.
fn has_overlapping_holes(shape: Shape, grid: Grid) -> Bool {
  claim result == not has_no_overlapping_holes(shape, grid)

  :polygons(polygons) = shape else return false
  polygons.any(polygon => share_a_center(polygon.holes, grid))
}

// Whether no cell center is in two holes of one polygon.
spec fn has_no_overlapping_holes(shape: Shape, grid: Grid) -> Bool {
  :polygons(polygons) = shape else return true
  every polygon in polygons {
    every x: Int, y: Int {
      polygon.holes.count(hole => encloses(hole, grid.middle(x), grid.middle(y))) <= 1
    }
  }
}

fn share_a_center(rings: [Ring], grid: Grid) -> Bool {
  claim result == any x: Int, y: Int {
    rings.count(ring => encloses(ring, grid.middle(x), grid.middle(y))) > 1
  }

  filled = rings.map(ring => grid.fill_ring(ring))
  prove every x: Int, y: Int {
    filled.count(cells => cells.has(x, y))
      == rings.count(ring => encloses(ring, grid.middle(x), grid.middle(y)))
  }

  region.share_a_cell(filled)
}

// Says in feet what the measuring disc measures. This module has only definitions and proofs, and
// its lengths are in thousandths of a foot.
import ../connected { is_detached }
import ../grid { Grid }
import ../region { Region }
import ../stencil { fits, inner_span, is_disc, is_in_disc }

// An endless straight strip at any angle. (east, north) is a direction that points across it.
pub spec data Strip { east: Int, north: Int, low: Int, high: Int }

pub spec fn Strip.contains(self, x: Int, y: Int) -> Bool { @low <= @east * x + @north * y <= @high }

// A strip's width is `high - low`, divided by the length of its direction.
pub spec fn Strip.is_narrower_than(self, length: Int) -> Bool {
  (@high - @low) * (@high - @low) < length * length * (@east * @east + @north * @north)
}

pub spec fn Strip.holds(self, cells: Region, grid: Grid) -> Bool {
  every x: Int, y: Int {
    if cells.has(x, y) { @contains(grid.middle(x), grid.middle(y)) }
  }
}

// The disc is wide enough: wherever it's put, one of its cells is outside a narrower strip.
pub proof fn disc_overhangs_strip(
  disc: Region,
  diameter: Int,
  grid: Grid,
  strip: Strip,
  x: Int,
  y: Int,
) {
  require is_disc(disc, diameter, grid.side.units), 0 <= diameter <= Int.max_value()
  require strip.is_narrower_than(diameter)

  claim any u: Int, v: Int {
    disc.has(u, v) and not strip.contains(grid.middle(x + u), grid.middle(y + v))
  }

  // The cell (east, north) and its opposite are at least a diameter apart, across the strip.
  side = grid.side.units
  (a, b) = (max(strip.east, -strip.east), max(strip.north, -strip.north))
  (columns, rows) = (cells_to_edge(diameter, side, a, b, 0), cells_to_edge(diameter, side, b, a, 0))
  edge_is_in_disc(diameter, side, a, b, columns, rows)
  edge_is_far(diameter, a, b, 2 * side * columns, 2 * side * rows)
  east = if strip.east < 0 { -columns } else { columns }
  north = if strip.north < 0 { -rows } else { rows }
  prove disc.has(east, north) and disc.has(-east, -north)
  if strip.contains(grid.middle(x + east), grid.middle(y + north))
      and strip.contains(grid.middle(x - east), grid.middle(y - north)) {
    span = a * (2 * side * columns) + b * (2 * side * rows)
    prove 0 <= span <= strip.high - strip.low
    product_grows(span, span, strip.high - strip.low, strip.high - strip.low)
  }
}

// Whether a step from a circle's center ends inside it.
pub spec fn is_in_circle(diameter: Int, east: Int, north: Int) -> Bool {
  4 * (east * east + north * north) < diameter * diameter
}

// That holds for bent ground too, as the grid draws it. Wherever the disc fits, the cells cover
// every point of a true circle. (east, north) is such a point, from the corner of the cell (x, y).
pub proof fn disc_covers_circle(
  disc: Region,
  diameter: Int,
  grid: Grid,
  cells: Region,
  x: Int,
  y: Int,
  east: Int,
  north: Int,
) {
  require is_disc(disc, diameter, grid.side.units), 0 <= diameter <= Int.max_value()
  require fits(disc, cells, x, y)
  require is_in_circle(diameter, east - grid.middle(0), north - grid.middle(0))

  claim cells.has(x + east.floor_div(grid.side.units), y + north.floor_div(grid.side.units))

  side = grid.side.units
  (column, row) = (east.floor_div(side), north.floor_div(side))
  span_is_short(side, column, east - side / 2, diameter)
  span_is_short(side, row, north - side / 2, diameter)
  prove is_in_disc(diameter, side, column, row)
}

proof fn span_is_short(side: Int, index: Int, offset: Int, diameter: Int) {
  require side > 0, side * index <= offset + side / 2 < side * index + side
  require diameter >= 0, 4 * offset * offset < diameter * diameter

  claim inner_span(index, side) * inner_span(index, side) <= 4 * offset * offset
  claim -diameter <= index <= diameter

  (span, distance) = (inner_span(index, side), 2 * max(offset, -offset))
  prove 0 <= span <= distance < diameter
}

// Nor is the disc too wide: it fits wherever the cell centers in a circle 3 cells wider are ground.
pub proof fn disc_fits_in_circle(
  disc: Region,
  diameter: Int,
  side: Int,
  cells: Region,
  x: Int,
  y: Int,
) {
  require is_disc(disc, diameter, side), diameter >= 0, side > 0
  require every east: Int, north: Int {
    if is_in_circle(diameter + 3 * side, east * side, north * side) {
      cells.has(x + east, y + north)
    }
  }

  claim fits(disc, cells, x, y)

  prove every east: Int, north: Int {
    if disc.has(east, north) { cells.has(x + east, y + north) }
  } by {
    disc_is_small(diameter, side, east, north)
  }
}

proof fn disc_is_small(diameter: Int, side: Int, x: Int, y: Int) {
  require diameter >= 0, side > 0, is_in_disc(diameter, side, x, y)

  claim is_in_circle(diameter + 3 * side, x * side, y * side)

  (across, up) = (inner_span(x, side), inner_span(y, side))
  squares_keep_order(2 * (across + up), 3 * diameter)
}

pub proof fn discs_nest(small: Region, large: Region, diameter: Int, side: Int) {
  require is_disc(small, diameter, side), is_disc(large, 2 * diameter, side)

  claim small.has(0, 0) and small.is_within(large)
}

// A disc is in one piece, so it can't lie partly on a detached part of the ground.
pub proof fn disc_stays_in_part(
  disc: Region,
  diameter: Int,
  side: Int,
  part: Region,
  whole: Region,
  x: Int,
  y: Int,
) {
  require is_disc(disc, diameter, side), side > 0
  require fits(disc, whole, x, y), is_detached(part, whole), part.has(x, y)

  claim fits(disc, part, x, y)

  prove every east: Int, north: Int {
    if disc.has(east, north) { part.has(x + east, y + north) }
  } by {
    walk_from_center(disc, diameter, side, part, whole, x, y, east, north)
  }
}

pub proof fn walk_from_center(
  disc: Region,
  diameter: Int,
  side: Int,
  part: Region,
  whole: Region,
  x: Int,
  y: Int,
  east: Int,
  north: Int,
) {
  require is_disc(disc, diameter, side), side > 0, disc.has(east, north)
  require fits(disc, whole, x, y), is_detached(part, whole)
  decreases max(east, -east) + max(north, -north)

  claim part.has(x + east, y + north) == part.has(x, y)

  if east != 0 or north != 0 {
    (u, v) = if east != 0 { (inward(east), north) } else { (east, inward(north)) }
    span_shrinks(east, side)
    walk_from_center(disc, diameter, side, part, whole, x, y, u, v)
    prove whole.has(x + east, y + north) and whole.has(x + u, y + v)
  }
}

spec fn inward(index: Int) -> Int {
  if index > 0 { index - 1 } else { index + 1 }
}

proof fn span_shrinks(index: Int, side: Int) {
  require side > 0

  spec near = inner_span(inward(index), side)
  spec far = inner_span(index, side)
  claim near * near <= far * far
}

// Whether `length` covers the first coordinate of a diameter that's drawn in the direction (a, b).
spec fn spans(length: Int, diameter: Int, a: Int, b: Int) -> Bool {
  length * length * (a * a + b * b) >= diameter * diameter * a * a
}

// The fewest cells on each side of the center, from `count` up, that span such a diameter.
spec fn cells_to_edge(diameter: Int, side: Int, a: Int, b: Int, count: Int) -> Int {
  require side > 0, 0 <= count <= diameter
  decreases diameter - count
  claim count <= result <= diameter and spans(2 * side * result, diameter, a, b)
  claim result == count or not spans(2 * side * (result - 1), diameter, a, b)

  if count == diameter or spans(2 * side * count, diameter, a, b) { return count }
  cells_to_edge(diameter, side, a, b, count + 1)
}

proof fn edge_is_in_disc(diameter: Int, side: Int, a: Int, b: Int, x: Int, y: Int) {
  require x == 0 or (x > 0 and not spans(2 * side * (x - 1), diameter, a, b))
  require y == 0 or (y > 0 and not spans(2 * side * (y - 1), diameter, b, a))

  claim is_in_disc(diameter, side, x, y)

  (across, up, scale) = (inner_span(x, side), inner_span(y, side), a * a + b * b)
  if x > 0 or y > 0 {
    prove (across * across + up * up) * scale < diameter * diameter * scale
  }
}

proof fn edge_is_far(diameter: Int, a: Int, b: Int, across: Int, up: Int) {
  require a >= 0, b >= 0, across >= 0, up >= 0, a * a + b * b > 0
  require spans(across, diameter, a, b), spans(up, diameter, b, a)

  claim (a * across + b * up) * (a * across + b * up) >= diameter * diameter * (a * a + b * b)

  (scale, square) = (a * a + b * b, diameter * diameter)
  product_grows(square * a * a, square * b * b, across * across * scale, up * up * scale)
  squares_keep_order(square * a * b, across * up * scale)
  mul_monotonic(square * a * a, across * across * scale, a * a)
  mul_monotonic(square * b * b, up * up * scale, b * b)
  mul_monotonic(square * a * b, across * up * scale, 2 * a * b)
}

proof fn squares_keep_order(low: Int, high: Int) {
  require high >= 0, low * low <= high * high

  claim low <= high
}

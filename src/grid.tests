import ./samples { Corner, HalfFeet, cells_in, rectangle, ring_through, square_ring }

const foot_grid = Grid { side: 1 }

fn polygon(corners: [Corner]) -> Shape { :polygons([Polygon { boundary: ring_through(corners) }]) }

// Asks about each cell's center, in half feet.
fn cells_where(side: Int, is_inside: fn(Int, Int) -> Bool) -> Set<(Int, Int)> {
  var cells = Set<(Int, Int)>()
  for y in -22..22 {
    for x in -22..22 {
      if is_inside((2 * x + 1) * side, (2 * y + 1) * side) { cells.add((x, y)) }
    }
  }

  cells
}

// Whether a ray to the east meets an odd number of edges.
fn surrounds(corners: [Corner], x: Int, y: Int) -> Bool {
  var is_inside = false
  for at, a in corners {
    b = corners[(at + 1) % corners.size]
    turn = (b.x - a.x) * (y - a.y) - (b.y - a.y) * (x - a.x)
    if (a.y <= y < b.y and turn > 0) or (b.y <= y < a.y and turn < 0) { is_inside = not is_inside }
  }

  is_inside
}

test "a polygon has the cells whose centers it surrounds" (
  a: Corner,
  b: Corner,
  c: Corner,
  more: List<Corner>,
) {
  corners = [a, b, c] + more
  for side in 1..=3 {
    cells = Grid { side: Feet.units(side * 1000) }.cells_of(polygon(corners))
    expect cells_in(cells) == cells_where(side, (x, y) => surrounds(corners, x, y))
  }
}

type HalfFootRadius = Int where 1 <= it <= 20

test "a circle has the cells whose centers are in reach" (center: Corner, radius: HalfFootRadius) {
  circle = Circle { center: center.point(), radius: Feet.units(radius * 500) }
  for side in 1..=3 {
    cells = Grid { side: Feet.units(side * 1000) }.cells_of(:circle(circle))
    expect cells_in(cells) == cells_where(
      side,
      (x, y) => (x - center.x).pow(2) + (y - center.y).pow(2) <= radius * radius,
    )
  }
}

test "neighbors share out the cells along a slanted line" (south: HalfFeet, north: HalfFeet) {
  line = [Corner { x: south, y: -20 }, Corner { x: north, y: 20 }]
  west = foot_grid.cells_of(polygon(line + [Corner { x: -20, y: 20 }, Corner { x: -20, y: -20 }]))
  east = foot_grid.cells_of(polygon(line + [Corner { x: 20, y: 20 }, Corner { x: 20, y: -20 }]))
  expect west.intersection(east).is_empty()
  expect Region.union([west, east]) == rectangle(-10, -10, 20, 20)
}

test "a hole is left out, and an island in it is put back" {
  frame = Polygon { boundary: square_ring(0, 20), holes: [square_ring(4, 16)] }
  island = Polygon { boundary: square_ring(8, 12) }
  expect foot_grid.cells_of(:polygons([frame])).cell_count() == 100 - 36
  expect foot_grid.cells_of(:polygons([frame, island, island])).cell_count() == 100 - 36 + 4
}

test "a quarter-section pivot waters 125.664 acres" {
  pivot = Circle { center: Point { x: 2_001_320, y: 701_320 }, radius: 1320 }
  expect (foot_grid.acres(foot_grid.cells_of(:circle(pivot)).cell_count()) - 125.664).abs() <= 0.002
}

expect foot_grid.acres(1320 * 1320) == 40
expect Grid { side: 66 }.acres(10) == 1
expect foot_grid.acres(21) == 0 and foot_grid.acres(22) == 0.001

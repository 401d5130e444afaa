import ./grid { Grid }
import ./samples { Block, cells_in, rectangle, region_of, set_of }
import ./shape { Point, Polygon }

type Diameter = Feet where 0 <= it <= 7

test "a stencil fits where all its cells are ground" (blocks: List<Block>, diameter: Diameter) {
  (stencil, ground) = (disc(diameter, 1), set_of(blocks))
  offsets = cells_in(stencil)
  var expected = copy ground
  expected.retain(((x, y)) => offsets.all(((dx, dy)) => ground.has((x + dx, y + dy))))
  expect cells_in(places_for(stencil, region_of(blocks))) == expected
}

test "a sweep covers the ground in reach" (
  blocks: List<Block>,
  places: List<Block>,
  diameter: Diameter,
) {
  stencil = disc(diameter, 1)
  (offsets, centers) = (cells_in(stencil), set_of(places))
  var expected = set_of(blocks)
  expected.retain(((x, y)) => offsets.any(((dx, dy)) => centers.has((x - dx, y - dy))))
  expect cells_in(swept_by(stencil, region_of(places), region_of(blocks))) == expected
}

test "a sweep that has no ground to stay on covers every cell in reach" (
  places: List<Block>,
  diameter: Diameter,
) {
  stencil = disc(diameter, 1)
  offsets = cells_in(stencil)
  expected = set_of(places).keys().flat_map(((x, y)) => offsets.map(((dx, dy)) => (x + dx, y + dy)))
  expect cells_in(sweep(stencil, region_of(places))) == Set.of(expected)
}

expect disc(0, 1) == rectangle(0, 0, 1, 1)
expect disc(0.001, 1) == rectangle(-1, -1, 3, 3)

// A strip that's 120 feet long, and turned about a point off the grid's lines.
fn strip(grid: Grid, width: F64, degrees: Int) -> Region {
  angle = F64(degrees).to_radians()
  corners = [(-60.0, 0.0), (60.0, 0.0), (60.0, width), (-60.0, width), (-60.0, 0.0)]
  boundary = corners.map(((along, across)) => Point {
    x: feet(0.37 + along * angle.cos() - across * angle.sin()),
    y: feet(0.5 + along * angle.sin() + across * angle.cos()),
  })

  grid.cells_of(:polygons([Polygon { boundary }]))
}

fn feet(length: F64) -> Feet { Feet.from_float(length, :half_even) else panic("it's small") }

test "at any angle, a disc misses a narrower strip and fits one that's four cells wider" {
  (diameter, side) = (each(0.4, 1.0, 3.0, 9.5, 10.0, 25.0), each(0.7, 1.0, 4.0))
  grid = Grid { side: feet(side) }
  stencil = disc(feet(diameter), grid.side)
  for degrees in 0..180 {
    expect places_for(stencil, strip(grid, diameter - 0.002, degrees)).is_empty()
    expect not places_for(stencil, strip(grid, diameter + 4.0 * side, degrees)).is_empty()
  }
}

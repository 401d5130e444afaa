// Small regions and outlines for tests, and the plain sets of cells that they stand for.
import ./region { Region, Run }
import ./shape { Point, Ring }
import ./units { Feet }

pub type Offset = Int where -8 <= it <= 8
pub type Side = Int where 1 <= it <= 12
pub data Block { x: Offset, y: Offset, width: Side, height: Side }

pub fn region_of(blocks: [Block]) -> Region {
  Region.union(blocks.map(block => rectangle(block.x, block.y, block.width, block.height)))
}

pub fn rectangle(x: Int, y: Int, width: Int, height: Size) -> Region {
  Region.of(List.filled_by(height, row => Run { y: y + row, start: x, end: x + width }))
}

pub fn set_of(blocks: [Block]) -> Set<(Int, Int)> {
  var cells = Set<(Int, Int)>()
  for block in blocks {
    for y in block.y..block.y + block.height {
      for x in block.x..block.x + block.width { cells.add((x, y)) }
    }
  }

  cells
}

pub fn cells_in(region: Region) -> Set<(Int, Int)> {
  var cells = Set<(Int, Int)>()
  for run in region.runs {
    for x in run.start..run.end { cells.add((x, run.y)) }
  }

  cells
}

// Half feet put many corners and edges exactly on cell centers.
pub type HalfFeet = Int where -20 <= it <= 20
pub data Corner { x: HalfFeet, y: HalfFeet }

pub fn Corner.point(self) -> Point { Point { x: Feet.units(@x * 500), y: Feet.units(@y * 500) } }

pub fn ring_through(corners: [Corner]) -> Ring {
  (corners + [corners[0]]).map(each => each.point())
}

// A square whose corners are this many half feet east and north of the origin.
pub fn square_ring(low: HalfFeet, high: HalfFeet) -> Ring {
  ring_through([(low, low), (high, low), (high, high), (low, high)].map(((x, y)) => Corner {
    x,
    y,
  }))
}

// Small regions for tests, and the plain sets of cells that they stand for.
import ./region { Region, Run }

pub type Corner = Int where -8 <= it <= 8
pub type Side = Int where 1 <= it <= 12
pub data Block { x: Corner, y: Corner, width: Side, height: Side }

pub fn region_of(blocks: [Block]) -> Region {
  Region.union(blocks.map(block => rectangle(block.x, block.y, block.width, block.height)))
}

pub fn rectangle(x: Int, y: Int, width: Int, height: Size) -> Region {
  Region.of(List.filled_by(height, row => Run { y: y + row, start: x, end: x + width }))
}

pub fn set_of(blocks: [Block]) -> Set<(Int, Int)> {
  var cells = Set<(Int, Int)>()
  for block in blocks {
    for y in block.y..block.y + block.height {
      for x in block.x..block.x + block.width { cells.add((x, y)) }
    }
  }

  cells
}

pub fn cells_in(region: Region) -> Set<(Int, Int)> {
  var cells = Set<(Int, Int)>()
  for run in region.runs {
    for x in run.start..run.end { cells.add((x, run.y)) }
  }

  cells
}

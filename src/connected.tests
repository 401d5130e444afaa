import ./samples { Block, cells_in, rectangle, region_of, set_of }

fn flood(cells: Set<(Int, Int)>, start: (Int, Int)) -> Set<(Int, Int)> {
  var reached = Set<(Int, Int)>(), waiting: List<(Int, Int)> = [start]
  while waiting.pop() is some((x, y)) {
    if reached.has((x, y)) or not cells.has((x, y)) { continue }
    reached.add((x, y))
    waiting.extend([(x - 1, y), (x + 1, y), (x, y - 1), (x, y + 1)])
  }

  reached
}

test "each part is what a flood from it would reach" (blocks: List<Block>, holes: List<Block>) {
  found = parts(region_of(blocks).without(region_of(holes)))
  cells = set_of(blocks).difference(set_of(holes))
  expect found.sum(part => part.cell_count()) == cells.size
  expect cells_in(Region.union(found)) == cells
  for part in found {
    expect cells_in(part) == flood(cells, (part.middle().x, part.middle().y))
  }
}

test "a part is attached if a flood from it would leave it" (
  blocks: List<Block>,
  others: List<Block>,
) {
  (own, cells) = (set_of(blocks), set_of(blocks + others))
  leaves = blocks.any(block => not own.has_all(flood(cells, (block.x, block.y))))
  expect is_attached(region_of(blocks), region_of(blocks + others)) == leaves
}

test "squares that meet at a corner are separate" {
  squares = [rectangle(0, 0, 2, 2), rectangle(2, 2, 2, 2)]
  expect parts(Region.union(squares)) == squares
}

// The lemmas behind the claims about counting cells.
part of region

proof fn runs_count_regions(regions: [Region], x: Int, y: Int) {
  decreases regions.size

  claim regions.flat_map(part => part.runs).count(run => run.has(x, y))
    == regions.count(part => part.has(x, y))

  if regions.last() is some(last) { runs_count_regions(regions[..regions.size - 1], x, y) }
}

pub proof fn counts_add_up(whole: Region, part: Region, rest: Region) {
  require every x: Int, y: Int {
    Int(whole.has(x, y)) == Int(part.has(x, y)) + Int(rest.has(x, y))
  }

  claim whole.size() == part.size() + rest.size()

  prove is_permutation(whole.cells(), part.cells() + rest.cells())
}

pub proof fn counts_of_parts_add_up(whole: Region, parts: [Region]) {
  require every x: Int, y: Int { parts.count(part => part.has(x, y)) == Int(whole.has(x, y)) }

  claim whole.size() == parts.sum(part => part.size())

  prove is_permutation(whole.cells(), cells_of_all(parts))
}

spec fn cells_of_all(parts: [Region]) -> [Cell] {
  claim result.size == parts.sum(part => part.size())
  claim every cell: Cell {
    result.count_of(cell) == parts.count(part => part.has(cell.x, cell.y))
  }

  last = parts.last() else return []
  cells_of_all(parts[..parts.size - 1]) + last.cells()
}

pub proof fn counts_are_equal(a: Region, b: Region) {
  require a.is_same_as(b)

  claim a.size() == b.size()

  prove is_permutation(a.cells(), b.cells())
}

pub proof fn part_is_no_larger(part: Region, whole: Region) {
  require part.is_within(whole)

  claim part.size() <= whole.size()

  rest = whole.cells().filter(cell => not part.has(cell.x, cell.y))
  prove is_permutation(whole.cells(), part.cells() + rest)
}

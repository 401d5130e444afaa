import ./samples { Block, cells_in, rectangle, region_of, set_of }

test "regions act as plain sets of cells" (a: List<Block>, b: List<Block>) {
  (left, right) = (region_of(a), region_of(b))
  expect cells_in(left) == set_of(a)
  expect left.cell_count() == set_of(a).size
  expect cells_in(left.intersection(right)) == set_of(a).intersection(set_of(b))
  expect cells_in(left.without(right)) == set_of(a).difference(set_of(b))
}

test "boxes change no comparison" (a: List<Block>, b: List<Block>) {
  (left, right) = (region_of(a), region_of(b))
  for other in [right, right.boxed()] {
    expect left.boxed().intersection(other).runs == left.intersection(right).runs
    expect left.boxed().without(other).runs == left.without(right).runs
  }
}

test "ground between a region's pieces is ruled out without comparing runs" {
  (x, y) = each((100, 0), (0, 100), (100, 100), (100, 5))
  pair = Region.union([rectangle(0, 0, 10, 10), rectangle(x, y, 10, 10)])
  between = rectangle(x / 2, y / 2, 10, 10)
  expect not pair.is_far_from(between)
  expect pair.boxed().is_far_from(between) and between.is_far_from(pair.boxed())
}

test "a region that's cut in two and joined again is unchanged" (a: List<Block>, b: List<Block>) {
  (whole, cutter) = (region_of(a), region_of(b))
  expect Region.union([whole.without(cutter), whole.intersection(cutter)]) == whole
}

test "a small region finds its place among many runs" {
  comb = Region.union(List.filled_by(100, tooth => rectangle(tooth * 3, 0, 2, 4)))
  x = each(0..100) * 3
  expect rectangle(x, 2, 3, 2).intersection(comb) == rectangle(x, 2, 2, 2)
  expect rectangle(x, 2, 3, 2).without(comb) == rectangle(x + 2, 2, 1, 2)
}

expect rectangle(-5, 10, 3, 5).middle() == Cell { x: -4, y: 12 }

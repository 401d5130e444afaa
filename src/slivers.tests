import ./samples { Block, rectangle, region_of }

fn sift(ground: [Region]) -> Sifted { Gauge(10, 1).sift(Region.union(ground)) }

test "a strip is trusted only if it's wider than the error, however long it is" {
  expect sift([rectangle(0, 0, 5000, 10)]).patch_cells.is_empty()
  expect sift([rectangle(0, 0, 10, 500)]).patch_cells.is_empty()
  expect sift([rectangle(0, 0, 5000, 11)]).sliver_cells.is_empty()
  expect sift([rectangle(0, 0, 11, 11)]).sliver_cells.is_empty()
}

test "a thin frame is a sliver, though it spans a wide area" {
  expect sift([rectangle(0, 0, 100, 100).without(rectangle(6, 6, 88, 88))]).patch_cells.is_empty()
}

test "a sliver that trails from a field is cut off half an error away" {
  expect sift([rectangle(0, 0, 50, 50), rectangle(50, 20, 900, 3)]).sliver_cells
    == rectangle(55, 20, 895, 3)
}

test "a sliver that's just beside a field is forgiven whole" {
  sliver = rectangle(51, 0, 3, 50)
  expect sift([rectangle(0, 0, 50, 50), sliver]).sliver_cells == sliver
}

test "a small patch is forgiven if a sliver shares its edge, and not if they meet at a corner" {
  garden = rectangle(0, 0, 11, 11)
  tail = each(
    rectangle(11, 5, 90, 1),
    rectangle(-90, 5, 90, 1),
    rectangle(5, 11, 1, 90),
    rectangle(5, -90, 1, 90),
  )
  expect sift([garden, tail]).patch_cells.is_empty()
  expect sift([garden, rectangle(11, 11, 90, 1)]).patch_cells == garden
}

test "a tail that's short enough to be part of a small patch doesn't make it a sliver" {
  expect sift([rectangle(0, 0, 11, 11), rectangle(11, 5, 5, 1)]).sliver_cells.is_empty()
}

test "each patch on a sliver is judged by its own area" {
  (small, large) = (rectangle(0, 0, 20, 20), rectangle(100, 0, 30, 30))
  sifted = sift([small, rectangle(20, 10, 80, 1), large])
  expect sifted.patch_cells == Region.union([rectangle(95, 10, 5, 1), large])
}

test "separate fields are separate patches" {
  fields = [rectangle(0, 0, 21, 21), rectangle(100, 0, 31, 31)]
  expect sift(fields).patches == [
    Patch { cells: fields[0], inner_cell: Cell { x: 10, y: 10 } },
    Patch { cells: fields[1], inner_cell: Cell { x: 115, y: 15 } },
  ]
}

type SmallError = units.Feet where 0 <= it <= 6

test "ground under a disc is forgiven only if it's small and joined to narrow ground" (
  blocks: List<Block>,
  error: SmallError,
) {
  (gauge, ground) = (Gauge(error, 1), region_of(blocks))
  under_discs = stencil.swept_by(gauge.width, stencil.places_for(gauge.width, ground), ground)
  sifted = gauge.sift(ground)
  for part in connected.parts(under_discs) {
    if part.intersection(sifted.sliver_cells).is_empty() { continue }
    expect part.cell_count() * 1000 * 1000 <= 5 * (error.units + 1000).pow(2)
    joined = connected.parts(ground).filter(each => not each.intersection(part).is_empty())
    expect not joined[0].intersection(sifted.sliver_cells).without(under_discs).is_empty()
  }

  expect sifted.patches.sum(patch => patch.cells.cell_count()) == sifted.patch_cells.cell_count()
}

test "with no mapping error, everything is trusted" (blocks: List<Block>) {
  expect Gauge(0, 1).sift(region_of(blocks)).sliver_cells.is_empty()
}

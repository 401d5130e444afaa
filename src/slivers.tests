import ./samples { Block, rectangle, region_of }

fn sift(ground: [Region]) -> Sifted { Gauge(10, 1).sift(Region.union(ground)) }

test "a strip is trusted only if it's wider than the error, however long it is" {
  expect sift([rectangle(0, 0, 5000, 10)]).wide.is_empty()
  expect sift([rectangle(0, 0, 10, 500)]).wide.is_empty()
  expect sift([rectangle(0, 0, 5000, 11)]).thin.is_empty()
  expect sift([rectangle(0, 0, 11, 11)]).thin.is_empty()
}

test "a thin frame is a sliver, though it spans a wide area" {
  expect sift([rectangle(0, 0, 100, 100).without(rectangle(6, 6, 88, 88))]).wide.is_empty()
}

test "a sliver that trails from a field is cut off half an error away" {
  expect sift([rectangle(0, 0, 50, 50), rectangle(50, 20, 900, 3)]).thin
    == rectangle(55, 20, 895, 3)
}

test "a sliver that's just beside a field is forgiven whole" {
  sliver = rectangle(51, 0, 3, 50)
  expect sift([rectangle(0, 0, 50, 50), sliver]).thin == sliver
}

test "separate fields are separate patches" {
  fields = [rectangle(0, 0, 21, 21), rectangle(100, 0, 31, 31)]
  expect sift(fields).patches == [
    Patch { cells: fields[0], inner_cell: Cell { x: 10, y: 10 } },
    Patch { cells: fields[1], inner_cell: Cell { x: 115, y: 15 } },
  ]
}

type SmallError = units.Feet where 0 <= it <= 6

test "ground under a disc that fits is never forgiven" (blocks: List<Block>, error: SmallError) {
  (gauge, ground) = (Gauge(error, 1), region_of(blocks))
  under_discs = stencil.swept_by(gauge.width, stencil.places_for(gauge.width, ground), ground)
  sifted = gauge.sift(ground)
  expect under_discs.intersection(sifted.thin).is_empty()
  expect sifted.patches.sum(patch => patch.cells.cell_count()) == sifted.wide.cell_count()
}

test "with no mapping error, everything is trusted" (blocks: List<Block>) {
  expect Gauge(0, 1).sift(region_of(blocks)).thin.is_empty()
  expect Gauge(0, 1).rim(region_of(blocks)).is_empty()
  expect Gauge(0, 1).halo(region_of(blocks)).is_empty()
}

expect Gauge(10, 1).rim(rectangle(0, 0, 100, 50)).cell_count() == 100 * 50 - 78 * 28
expect Gauge(10, 1).rim(Region.empty()).is_empty() and Gauge(10, 1).halo(Region.empty()).is_empty()

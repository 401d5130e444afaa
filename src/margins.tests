import ./samples { Block, rectangle, region_of }

test "with no mapping error, there's no margin" (blocks: List<Block>) {
  expect rim(Gauge(0, 1), region_of(blocks)).is_empty()
  expect halo(Gauge(0, 1), region_of(blocks)).is_empty()
}

expect rim(Gauge(10, 1), rectangle(0, 0, 100, 50)).cell_count() == 100 * 50 - 78 * 28

expect rim(Gauge(10, 1), Region.empty()).is_empty()
  and halo(Gauge(10, 1), Region.empty()).is_empty()

// The lemmas behind the claims about margins.
part of margins

// A margin depends only on which cells the patches have, and on the two acreages.
pub proof fn margins_are_equal(
  patch_cells: Region,
  same: Region,
  patches: Acres,
  right: Acres,
  gauge: Gauge,
  margin: Margin?,
  other: Margin?,
) {
  require patch_cells.is_same_as(same)
  require is_margin_of(patch_cells, patches, right, gauge, margin)
  require is_margin_of(same, patches, right, gauge, other)

  claim margin == other

  prove every a: Region, b: Region {
    if is_rim_of(gauge, patch_cells, a) and is_rim_of(gauge, same, b) { a.size() == b.size() }
  } by {
    rims_are_equal(gauge, patch_cells, same, a, b)
  }

  prove every a: Region, b: Region {
    if is_halo_of(gauge, patch_cells, a) and is_halo_of(gauge, same, b) { a.size() == b.size() }
  } by {
    halos_are_equal(gauge, patch_cells, same, a, b)
  }
}

// The rim depends only on which cells the ground has.
proof fn rims_are_equal(gauge: Gauge, ground: Region, same: Region, a: Region, b: Region) {
  require ground.is_same_as(same), is_rim_of(gauge, ground, a), is_rim_of(gauge, same, b)

  claim a.size() == b.size()

  prove every at: stencil.Position {
    is_touching(gauge.width, ground, at.x, at.y) == is_touching(gauge.width, same, at.x, at.y)
  }

  prove every x: Int, y: Int {
    is_near_open(gauge, ground, x, y) == is_near_open(gauge, same, x, y)
  }

  region.counts_are_equal(a, b)
}

proof fn halos_are_equal(gauge: Gauge, ground: Region, same: Region, a: Region, b: Region) {
  require ground.is_same_as(same), is_halo_of(gauge, ground, a), is_halo_of(gauge, same, b)

  claim a.size() == b.size()

  region.counts_are_equal(a, b)
}

proof fn disc_is_symmetric(gauge: Gauge, east: Int, north: Int) {
  claim gauge.width.has(east, north) == gauge.width.has(-east, -north)
}

proof fn sweep_blocks_disc(gauge: Gauge, ground: Region, blocked: Region, x: Int, y: Int) {
  require stencil.is_sweep_of(gauge.width, ground, blocked)

  claim blocked.has(x, y) == is_touching(gauge.width, ground, x, y)

  prove every u: Int, v: Int {
    if ground.has(u, v) and gauge.width.has(x - u, y - v) { is_touching(gauge.width, ground, x, y) }
  } by {
    disc_is_symmetric(gauge, x - u, y - v)
  }
}

spec fn fills_to(gauge: Gauge, ground: Region, blocked: Region, filled: Region) -> Bool {
  stencil.is_sweep_of(gauge.width, ground, blocked) and every x: Int, y: Int {
    filled.has(x, y) == (blocked.has(x, y) and fits(gauge.width, blocked, x, y))
  }
}

proof fn filling_leaves_open(
  gauge: Gauge,
  ground: Region,
  blocked: Region,
  filled: Region,
  x: Int,
  y: Int,
) {
  require fills_to(gauge, ground, blocked, filled)

  claim filled.has(x, y) == not finds_open(gauge, ground, x, y)

  slivers.center_is_ground(gauge, blocked, x, y)
  prove every east: Int, north: Int {
    if gauge.width.has(east, north) and not blocked.has(x + east, y + north) {
      finds_open(gauge, ground, x, y)
    }
  } by {
    disc_is_symmetric(gauge, east, north)
    sweep_blocks_disc(gauge, ground, blocked, x - -east, y - -north)
  }

  prove every east: Int, north: Int {
    if gauge.width.has(east, north) and filled.has(x, y) {
      is_touching(gauge.width, ground, x - east, y - north)
    }
  }
}

proof fn leeway_fits_away_from_open(
  gauge: Gauge,
  ground: Region,
  blocked: Region,
  filled: Region,
  x: Int,
  y: Int,
) {
  require fills_to(gauge, ground, blocked, filled)

  claim (filled.has(x, y) and fits(gauge.leeway, filled, x, y))
    == not is_near_open(gauge, ground, x, y)

  prove gauge.leeway.has(0, 0)

  stencil.fits_cell_by_cell(gauge.leeway, filled, x, y)
  prove every east: Int, north: Int {
    filled.has(x + east, y + north) == not finds_open(gauge, ground, x + east, y + north)
  } by {
    filling_leaves_open(gauge, ground, blocked, filled, x + east, y + north)
  }
}

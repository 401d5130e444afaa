// The lemmas behind the claims about patches and slivers.
part of slivers

// Ground that's in a strip narrower than the stated error, at any angle, is found to be narrow.
pub proof fn strips_are_narrow(gauge: Gauge, strip: Strip, ground: Region) {
  require strip.is_narrower_than(gauge.error.units), strip.holds(ground, gauge.grid)

  claim gauge.finds_narrow(ground)

  prove every x: Int, y: Int { not fits(gauge.width, ground, x, y) } by {
    width.disc_overhangs_strip(gauge.width, gauge.error.units, gauge.grid, strip, x, y)
    stencil.fits_cell_by_cell(gauge.width, ground, x, y)
  }
}

// A separate sliver is forgiven whole, and the patches are what they'd be without it.
pub proof fn sliver_is_forgiven(
  gauge: Gauge,
  rest: Region,
  ground: Region,
  of_rest: Sifted,
  of_ground: Sifted,
) {
  require gauge.adds_only_slivers(rest, ground)
  require gauge.sifts_to(rest, of_rest), gauge.sifts_to(ground, of_ground)

  claim of_ground.patch_cells.is_same_as(of_rest.patch_cells)
  claim every x: Int, y: Int {
    if ground.has(x, y) and not rest.has(x, y) { of_ground.sliver_cells.has(x, y) }
  }

  prove every x: Int, y: Int {
    fits(gauge.width, ground, x, y) == fits(gauge.width, rest, x, y)
  } by {
    sliver_adds_no_place(gauge, rest, ground, x, y)
  }

  prove every near: Region, spread: Region, near_rest: Region, spread_rest: Region {
    if gauge.trims_to(ground, near)
        and gauge.spreads_to(ground, near, spread)
        and gauge.forgives_to(ground, spread, of_ground.patch_cells)
        and gauge.trims_to(rest, near_rest)
        and gauge.spreads_to(rest, near_rest, spread_rest)
        and gauge.forgives_to(rest, spread_rest, of_rest.patch_cells) {
      of_ground.patch_cells.is_same_as(of_rest.patch_cells)
    }
  } by {
    sliver_adds_no_reach(gauge, rest, ground, near_rest, near)
    sliver_adds_no_patch(gauge, rest, ground, near_rest, near, spread_rest, spread)
    sliver_adds_no_bend(
      gauge, rest, ground, spread_rest, spread, of_rest.patch_cells, of_ground.patch_cells,
    )
  }
}

pub proof fn center_is_ground(gauge: Gauge, ground: Region, x: Int, y: Int) {
  claim if fits(gauge.width, ground, x, y) { ground.has(x, y) }
}

proof fn trimming_keeps_disc(gauge: Gauge, ground: Region, near: Region, x: Int, y: Int) {
  require gauge.trims_to(ground, near), fits(gauge.width, ground, x, y)

  claim fits(gauge.width, near, x, y)

  width.discs_nest(gauge.width, gauge.reach, gauge.error.units, gauge.grid.side.units)
  stencil.fits_cell_by_cell(gauge.width, ground, x, y)
  prove every east: Int, north: Int {
    if gauge.width.has(east, north) { near.has(x + east, y + north) }
  } by {
    prove gauge.reaches(ground, x + east, y + north)
  }
}

proof fn patches_make_spread(
  gauge: Gauge,
  ground: Region,
  near: Region,
  patches: [Patch],
  spread: Region,
) {
  require gauge.trims_to(ground, near), gauge.are_wide_parts(patches, near)
  require every x: Int, y: Int {
    spread.has(x, y) == any patch in patches { patch.cells.has(x, y) }
  }

  claim gauge.spreads_to(ground, near, spread)
  claim every x: Int, y: Int {
    if fits(gauge.width, ground, x, y) { fits(gauge.width, spread, x, y) }
  }

  prove is_detached(spread, near)
  prove every x: Int, y: Int {
    if fits(gauge.width, ground, x, y) { spread.has(x, y) and fits(gauge.width, spread, x, y) }
  } by {
    trimming_keeps_disc(gauge, ground, near, x, y)
    width.disc_stays_in_part(
      gauge.width, gauge.error.units, gauge.grid.side.units, spread, near, x, y,
    )
  }

  prove every other: Region {
    if gauge.spreads_within(ground, near, other) { spread.is_within(other) }
  } by {
    prove every patch in patches { patch.cells.is_within(other) } by {
      Cell { x, y } = patch.inner_cell
      center_is_ground(gauge, patch.cells, x, y)
      stencil.fits_in_more(gauge.width, patch.cells, ground, x, y)
    }
  }
}

proof fn patches_make_their_cells(
  gauge: Gauge,
  ground: Region,
  parts: [Patch],
  patches: [Patch],
  spread: Region,
  bends: Region,
  patch_cells: Region,
) {
  require every x: Int, y: Int { parts.count(part => part.cells.has(x, y)) <= 1 }
  require patches == parts.filter(part => not gauge.finds_bend(part.cells, ground))
  require every x: Int, y: Int {
    spread.has(x, y) == any part in parts { part.cells.has(x, y) }
  }

  require every x: Int, y: Int {
    bends.has(x, y) == any part in parts {
      part.cells.has(x, y) and gauge.finds_bend(part.cells, ground)
    }
  }

  require every x: Int, y: Int {
    patch_cells.has(x, y) == (spread.has(x, y) and not bends.has(x, y))
  }

  claim every x: Int, y: Int {
    Int(patch_cells.has(x, y)) == patches.count(patch => patch.cells.has(x, y))
  } by {
    count_splits(gauge, ground, parts, x, y)
  }

  claim every x: Int, y: Int {
    patch_cells.has(x, y) == any part in parts {
      part.cells.has(x, y) and not gauge.finds_bend(part.cells, ground)
    }
  } by {
    count_splits(gauge, ground, parts, x, y)
  }

  claim if parts.size == 0 { patch_cells.is_empty() }

  prove if patch_cells.runs.first() is some(run) { patch_cells.has(run.start, run.y) }
}

proof fn count_splits(gauge: Gauge, ground: Region, parts: [Patch], x: Int, y: Int) {
  spec kept = parts.count(part => part.cells.has(x, y) and not gauge.finds_bend(part.cells, ground))
  claim kept == parts
    .filter(part => not gauge.finds_bend(part.cells, ground))
    .count(part => part.cells.has(x, y))
  claim parts.count(part => part.cells.has(x, y))
    == kept + parts.count(part => part.cells.has(x, y) and gauge.finds_bend(part.cells, ground))
}

proof fn bends_leave_patches(
  gauge: Gauge,
  ground: Region,
  near: Region,
  patches: [Patch],
  spread: Region,
  patch_cells: Region,
) {
  require gauge.trims_to(ground, near), gauge.are_wide_parts(patches, near)
  require every x: Int, y: Int {
    spread.has(x, y) == any patch in patches { patch.cells.has(x, y) }
  }

  require every x: Int, y: Int {
    patch_cells.has(x, y) == any patch in patches {
      patch.cells.has(x, y) and not gauge.finds_bend(patch.cells, ground)
    }
  }

  claim gauge.forgives_to(ground, spread, patch_cells) and gauge.keeps_discs(ground, patch_cells)

  prove is_part_of(spread, near)
  prove every patch in patches { is_patch_of(patch.cells, spread) } by {
    part_is_patch(patch.cells, spread, near)
  }

  prove every patch in patches {
    every other: Region, x: Int, y: Int {
      if is_patch_of(other, spread) and other.has(x, y) and patch.cells.has(x, y) {
        gauge.finds_bend(other, ground) == gauge.finds_bend(patch.cells, ground)
      }
    }
  } by {
    patches_that_meet_are_same(gauge, ground, spread, patch.cells, other, x, y)
  }

  prove gauge.forgives_to(ground, spread, patch_cells)
  prove every patch in patches {
    if gauge.finds_bend(patch.cells, ground) {
      patch.cells.avoids(patch_cells)
    } else {
      patch.cells.is_within(patch_cells)
    }
  }

  prove every x: Int, y: Int {
    if fits(gauge.width, ground, x, y) {
      any patch in patches { fits(gauge.width, patch.cells, x, y) }
    }
  } by {
    trimming_keeps_disc(gauge, ground, near, x, y)
    prove every patch in patches {
      if patch.cells.has(x, y) { fits(gauge.width, patch.cells, x, y) }
    } by {
      width.disc_stays_in_part(
        gauge.width, gauge.error.units, gauge.grid.side.units, patch.cells, near, x, y,
      )
    }
  }

  prove every patch in patches {
    every x: Int, y: Int {
      if fits(gauge.width, patch.cells, x, y) and not gauge.finds_bend(patch.cells, ground) {
        fits(gauge.width, patch_cells, x, y)
      }
    }
  } by {
    stencil.fits_in_more(gauge.width, patch.cells, patch_cells, x, y)
  }
}

proof fn part_is_patch(patch: Region, spread: Region, near: Region) {
  require patch.is_within(spread), is_part_of(spread, near)
  require is_detached(patch, near), is_connected(patch, near)

  claim is_patch_of(patch, spread)
}

proof fn patches_that_meet_are_same(
  gauge: Gauge,
  ground: Region,
  spread: Region,
  patch: Region,
  other: Region,
  x: Int,
  y: Int,
) {
  require is_patch_of(patch, spread), is_patch_of(other, spread), patch.has(x, y), other.has(x, y)

  claim gauge.finds_bend(other, ground) == gauge.finds_bend(patch, ground)

  region.counts_are_equal(patch, other)
  prove is_detached(patch, ground) == is_detached(other, ground)
}

proof fn sliver_adds_no_place(gauge: Gauge, rest: Region, ground: Region, x: Int, y: Int) {
  require gauge.adds_only_slivers(rest, ground)

  claim fits(gauge.width, ground, x, y) == fits(gauge.width, rest, x, y)

  if fits(gauge.width, ground, x, y) {
    (error, side) = (gauge.error.units, gauge.grid.side.units)
    prove every u: Int, v: Int {
      if gauge.width.has(u, v) { rest.has(x + u, y + v) == rest.has(x, y) }
    } by {
      width.walk_from_center(gauge.width, error, side, rest, ground, x, y, u, v)
    }

    stencil.fits_cell_by_cell(gauge.width, ground, x, y)
    width.disc_stays_in_part(gauge.width, error, side, rest, ground, x, y)
  } else if fits(gauge.width, rest, x, y) {
    // The other direction: a disc that fits in the rest fits in all the ground.
    stencil.fits_in_more(gauge.width, rest, ground, x, y)
  }
}

proof fn sliver_adds_no_reach(
  gauge: Gauge,
  rest: Region,
  ground: Region,
  near_rest: Region,
  near: Region,
) {
  require every x: Int, y: Int {
    fits(gauge.width, ground, x, y) == fits(gauge.width, rest, x, y)
  }

  require gauge.trims_to(ground, near), gauge.trims_to(rest, near_rest), rest.is_within(ground)

  claim every x: Int, y: Int { near_rest.has(x, y) == (near.has(x, y) and rest.has(x, y)) } by {
    prove gauge.reaches(ground, x, y) == gauge.reaches(rest, x, y)
  }
}

proof fn sliver_adds_no_patch(
  gauge: Gauge,
  rest: Region,
  ground: Region,
  near_rest: Region,
  near: Region,
  spread_rest: Region,
  spread: Region,
) {
  require gauge.adds_only_slivers(rest, ground), near.is_within(ground)
  require every x: Int, y: Int {
    fits(gauge.width, ground, x, y) == fits(gauge.width, rest, x, y)
  }

  require every x: Int, y: Int { near_rest.has(x, y) == (near.has(x, y) and rest.has(x, y)) }
  require gauge.spreads_to(ground, near, spread), gauge.spreads_to(rest, near_rest, spread_rest)

  claim spread.is_same_as(spread_rest)

  prove is_detached(spread_rest, near)
  prove gauge.spreads_within(rest, near_rest, spread)
}

proof fn sliver_adds_no_bend(
  gauge: Gauge,
  rest: Region,
  ground: Region,
  spread_rest: Region,
  spread: Region,
  rest_cells: Region,
  patch_cells: Region,
) {
  require is_part_of(rest, ground), spread.is_same_as(spread_rest), spread_rest.is_within(rest)
  require gauge.forgives_to(ground, spread, patch_cells),
    gauge.forgives_to(rest, spread_rest, rest_cells)

  claim patch_cells.is_same_as(rest_cells)

  prove every part: Region { is_part_of(part, spread) == is_part_of(part, spread_rest) }
  prove every patch: Region {
    is_patch_of(patch, spread) == is_patch_of(patch, spread_rest)
  }

  prove every patch: Region {
    if is_patch_of(patch, spread) {
      gauge.finds_bend(patch, ground) == gauge.finds_bend(patch, rest)
    }
  }

  prove every x: Int, y: Int {
    gauge.is_in_bend(ground, spread, x, y) == gauge.is_in_bend(rest, spread_rest, x, y)
  }
}

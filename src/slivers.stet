// Separates watered ground into patches that can be trusted and slivers that can't.
part proofs/slivers

import ./connected { is_connected, is_detached }
import ./grid { Grid }
import ./region { Cell, Region }
import ./stencil { fits }
import ./units { CellSide, MappingError }
import ./proofs/width { Strip }

// `width` is a disc that's as wide as the mapping error. `reach` has that error as its radius.
// `leeway` reaches a cell farther, since the grid can move an edge too, unless there's no error.
pub type Gauge {
  pub readonly error: MappingError,
  pub readonly grid: Grid,
  pub readonly width: Region,
  pub readonly reach: Region,
  pub readonly leeway: Region,
}
  claim stencil.is_disc(@width, @error.units, @grid.side.units)
  claim stencil.is_disc(@reach, 2 * @error.units, @grid.side.units)
  claim stencil.is_disc(
    @leeway,
    if @error == 0 { 0 } else { 2 * (@error.units + @grid.side.units) },
    @grid.side.units,
  )

pub fn Gauge.new(error: MappingError, side: CellSide) -> Gauge {
  claim result.error == error and result.grid.side == side

  (width, reach) = (stencil.disc(error, side), stencil.disc(error * 2, side))
  leeway = stencil.disc(if error == 0 { 0 } else { (error + side) * 2 }, side)
  Gauge { error, grid: Grid { side }, width, reach, leeway }
}

// Connected ground that's at least as wide as the mapping error at `inner_cell`.
pub data Patch { cells: Region, inner_cell: Cell }

// `patch_cells` is all the patches together, and `sliver_cells` is the rest.
pub data Sifted { patches: List<Patch>, patch_cells: Region, sliver_cells: Region }

pub fn Gauge.sift(self, ground: Region) -> Sifted {
  claim @sifts_to(ground, result)

  // Ground under a disc that fits is forgiven only in a bend, and no patch is one.
  claim @keeps_discs(ground, result.patch_cells)
  claim every patch in result.patches { not @finds_bend(patch.cells, ground) }

  // Each watered cell is in the patches or the slivers, and never both.
  claim every x: Int, y: Int {
    if result.patch_cells.has(x, y) { ground.has(x, y) }
  }

  claim every x: Int, y: Int {
    result.sliver_cells.has(x, y) == (ground.has(x, y) and not result.patch_cells.has(x, y))
  }

  // Each of those in the patches is in one that has room for a disc as wide as the mapping error.
  claim every x: Int, y: Int {
    result.patch_cells.has(x, y) == any patch in result.patches { patch.cells.has(x, y) }
  }

  claim every patch in result.patches { @passes(patch) }
  claim if @finds_narrow(ground) { result.patch_cells.is_empty() }

  trimmed = @trim(ground)
  parts = @wide_parts(trimmed)
  prove every part in parts { not @finds_narrow(ground) } by {
    stencil.fits_in_more(@width, part.cells, ground, part.inner_cell.x, part.inner_cell.y)
  }

  spread = Region.union(parts.map(part => part.cells))
  proof patches_make_spread(self, ground, trimmed, parts, spread)
  spec all_parts = parts
  (patches, bends) = @set_bends_apart(parts, ground)
  spec all_spread = spread
  patch_cells = spread.without(bends)
  proof patches_make_their_cells(self, ground, all_parts, patches, all_spread, bends, patch_cells)
  proof bends_leave_patches(self, ground, trimmed, all_parts, all_spread, patch_cells)
  sliver_cells = ground.without(patch_cells)
  Sifted { patches, patch_cells, sliver_cells }
}

// Returns the patches that aren't bends, and the cells of those that are.
fn Gauge.set_bends_apart(self, take parts: List<Patch>, ground: Region) -> (List<Patch>, Region) {
  proved require every part in parts { part.cells.is_within(ground) }
  claim result.0 == (old parts).filter(part => not @finds_bend(part.cells, ground))
  claim every x: Int, y: Int {
    result.1.has(x, y)
      == any part in old parts { part.cells.has(x, y) and @finds_bend(part.cells, ground) }
  }

  var patches = List<Patch>(), bends = List<Region>()
  for at, part in take parts {
    invariant every x: Int, y: Int {
      region.any_has(bends, x, y) == any each in (old parts)[..at] {
        each.cells.has(x, y) and @finds_bend(each.cells, ground)
      }
    }

    if @is_bend(part.cells, ground) { bends.push(part.cells) } else { patches.push(part) }
  }

  (patches, Region.union(bends))
}

// The disc can fit where a sliver bends or crosses another. That leaves a small patch on a sliver,
// and any other ground that a patch touches is a sliver.
//
// The most that strips leave at a right angle is 5 squares of the error: their crossing, and one
// along each of its four arms, as far as the reach goes. The grid can add a cell to each side.
fn Gauge.is_bend(self, patch: Region, ground: Region) -> Bool {
  proved require patch.is_within(ground)
  claim result == @finds_bend(patch, ground)

  (side, length) = (@grid.side.units, (@error + @grid.side).units)
  patch.cell_count() <= 5 * length * length / (side * side) and connected.is_attached(patch, ground)
}

// Sweeping with the larger disc keeps a field's square corners, which the smaller one can't get
// into. It still cuts off a sliver that trails away from a field.
fn Gauge.trim(self, ground: Region) -> Region {
  claim @trims_to(ground, result)

  places = stencil.places_for(@width, ground)
  prove every x: Int, y: Int { places.has(x, y) == fits(@width, ground, x, y) } by {
    center_is_ground(self, ground, x, y)
  }

  stencil.swept_by(@reach, places, ground)
}

fn Gauge.wide_parts(self, ground: Region) -> List<Patch> {
  claim @are_wide_parts(result, ground)
  claim every x: Int, y: Int { result.count(patch => patch.cells.has(x, y)) <= 1 }

  var patches = List<Patch>()
  parts = connected.parts(ground)
  prove every x: Int, y: Int {
    if fits(@width, ground, x, y) { ground.has(x, y) }
  } by {
    center_is_ground(self, ground, x, y)
  }

  for at, cells in parts {
    invariant every x: Int, y: Int {
      patches.count(patch => patch.cells.has(x, y)) <= Int(region.any_has(parts[..at], x, y))
    }

    invariant every x: Int, y: Int {
      if fits(@width, ground, x, y) and region.any_has(parts[..at], x, y) {
        any patch in patches { patch.cells.has(x, y) }
      }
    }

    places = stencil.places_for(@width, cells)
    prove every x: Int, y: Int {
      if fits(@width, ground, x, y) and cells.has(x, y) { places.has(x, y) }
    } by {
      width.disc_stays_in_part(@width, @error.units, @grid.side.units, cells, ground, x, y)
    }

    if not places.is_empty() { patches.push(Patch { cells, inner_cell: places.middle() }) }
  }

  patches
}

// The rest of this file defines the words that the claims use.

pub spec fn Gauge.passes(self, patch: Patch) -> Bool {
  fits(@width, patch.cells, patch.inner_cell.x, patch.inner_cell.y)
}

pub spec fn Gauge.finds_narrow(self, ground: Region) -> Bool {
  every x: Int, y: Int { not fits(@width, ground, x, y) }
}

// Whether `near` is the ground that's in reach of a place where the disc's center fits.
pub spec fn Gauge.trims_to(self, ground: Region, near: Region) -> Bool {
  every x: Int, y: Int {
    near.has(x, y) == (ground.has(x, y) and @reaches(ground, x, y))
  }
}

pub spec fn Gauge.reaches(self, ground: Region, x: Int, y: Int) -> Bool {
  any u: Int, v: Int { fits(@width, ground, u, v) and @reach.has(x - u, y - v) }
}

// Whether `part` has each place where the disc's center fits, and all that `near` joins to one.
pub spec fn Gauge.spreads_within(self, ground: Region, near: Region, part: Region) -> Bool {
  is_detached(part, near) and every x: Int, y: Int {
    if fits(@width, ground, x, y) { part.has(x, y) }
  }
}

// Whether `spread` is the least such part. This leaves no choice about any cell.
pub spec fn Gauge.spreads_to(self, ground: Region, near: Region, spread: Region) -> Bool {
  spread.is_within(near) and @spreads_within(ground, near, spread) and every other: Region {
    if @spreads_within(ground, near, other) { spread.is_within(other) }
  }
}

pub spec fn is_part_of(part: Region, whole: Region) -> Bool {
  part.is_within(whole) and is_detached(part, whole)
}

// Whether the patch is a part that can't be split.
pub spec fn is_patch_of(patch: Region, whole: Region) -> Bool {
  opaque
  is_part_of(patch, whole) and every other: Region {
    if is_part_of(other, whole) { patch.is_within(other) or patch.avoids(other) }
  }
}

// Whether the patch's area is at most five times the square of the error and a cell, and it shares
// an edge with other ground.
pub spec fn Gauge.finds_bend(self, patch: Region, ground: Region) -> Bool {
  opaque
  (side, length) = (@grid.side.units, @error.units + @grid.side.units)
  patch.size() * side * side <= 5 * length * length and not is_detached(patch, ground)
}

// Whether `patch_cells` is what's left of the `spread` ground without the patches that are bends.
pub spec fn Gauge.forgives_to(self, ground: Region, spread: Region, patch_cells: Region) -> Bool {
  every x: Int, y: Int {
    patch_cells.has(x, y) == (spread.has(x, y) and not @is_in_bend(ground, spread, x, y))
  }
}

pub spec fn Gauge.is_in_bend(self, ground: Region, spread: Region, x: Int, y: Int) -> Bool {
  any patch: Region {
    patch.has(x, y) and is_patch_of(patch, spread) and @finds_bend(patch, ground)
  }
}

// Whether each cell of the ground is in one patch or the slivers, and no other cell is either.
pub spec fn Sifted.divides(self, ground: Region) -> Bool {
  every x: Int, y: Int {
    Int(ground.has(x, y)) == Int(@patch_cells.has(x, y)) + Int(@sliver_cells.has(x, y))
      and Int(@patch_cells.has(x, y)) == @patches.count(patch => patch.cells.has(x, y))
  }
}

pub spec fn Gauge.sifts_to(self, ground: Region, sifted: Sifted) -> Bool {
  opaque
  sifted.divides(ground) and any near: Region, spread: Region {
    @trims_to(ground, near)
      and @spreads_to(ground, near, spread)
      and @forgives_to(ground, spread, sifted.patch_cells)
  }
}

// Whether each disc that fits in the ground is on `patch_cells`, or else in a bend that's all
// forgiven.
pub spec fn Gauge.keeps_discs(self, ground: Region, patch_cells: Region) -> Bool {
  every x: Int, y: Int {
    if fits(@width, ground, x, y) {
      fits(@width, patch_cells, x, y) or any patch: Region {
        fits(@width, patch, x, y) and @finds_bend(patch, ground) and patch.avoids(patch_cells)
      }
    }
  }
}

// Whether all that the ground adds to `rest` is separate from it, and has no room for the disc.
pub spec fn Gauge.adds_only_slivers(self, rest: Region, ground: Region) -> Bool {
  rest.is_within(ground) and is_detached(rest, ground) and every x: Int, y: Int {
    any u: Int, v: Int {
      @width.has(u, v) and (rest.has(x + u, y + v) or not ground.has(x + u, y + v))
    }
  }
}

spec fn Gauge.are_wide_parts(self, patches: [Patch], ground: Region) -> Bool {
  (every patch in patches {
    @passes(patch)
      and patch.cells.is_within(ground)
      and is_detached(patch.cells, ground)
      and is_connected(patch.cells, ground)
  })
    and every x: Int, y: Int {
      if fits(@width, ground, x, y) {
        any patch in patches { patch.cells.has(x, y) }
      }
    }
}

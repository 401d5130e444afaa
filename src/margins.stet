// Measures how far a difference could come from a misdrawn edge, and so is too thin to trust.
part proofs/margins

import ./region { Region }
import ./slivers { Gauge }
import ./stencil { fits, is_touching }
import ./units { Acres }

pub type Margin = Acres where it >= 0

// The margin is the patches' rim if their acreage exceeds the right, and otherwise their halo. With
// no right, there's no paid field whose edge could be misdrawn, so it's 0.
pub fn measure(patch_cells: Region, patches: Acres, right: Acres, gauge: Gauge) -> Margin {
  claim is_margin_of(patch_cells, patches, right, gauge, result)

  cells = if right == 0 {
    Region.empty()
  } else if patches > right {
    rim(gauge, patch_cells)
  } else {
    halo(gauge, patch_cells)
  }

  gauge.grid.acres(cells.cell_count())
}

// Returns the ground that's within the mapping error and a cell of open ground. A gap that's too
// narrow for the measuring disc is no edge, so it's filled in first.
fn rim(gauge: Gauge, ground: Region) -> Region {
  claim is_rim_of(gauge, ground, result)

  blocked = stencil.sweep(gauge.width, ground)
  filled = stencil.places_for(gauge.width, blocked)
  prove every x: Int, y: Int {
    (filled.has(x, y) and fits(gauge.leeway, filled, x, y)) == not is_near_open(gauge, ground, x, y)
  } by {
    leeway_fits_away_from_open(gauge, ground, blocked, filled, x, y)
  }

  ground.without(stencil.places_for(gauge.leeway, filled))
}

// Returns the cells outside the ground that are within the mapping error and a cell of it.
fn halo(gauge: Gauge, ground: Region) -> Region {
  claim is_halo_of(gauge, ground, result)

  stencil.sweep(gauge.leeway, ground).without(ground)
}

// The rest of this file defines the words that the claims use.

// `patches` is the acreage that's printed for the patches.
pub spec fn is_margin_of(
  patch_cells: Region,
  patches: Acres,
  right: Acres,
  gauge: Gauge,
  margin: Margin?,
) -> Bool {
  acres = margin else return false
  any cells: Region {
    acres.units == gauge.grid.area(cells.size())
      and if right == 0 {
        cells.is_empty()
      } else if patches > right {
        is_rim_of(gauge, patch_cells, cells)
      } else {
        is_halo_of(gauge, patch_cells, cells)
      }
  }
}

spec fn is_rim_of(gauge: Gauge, ground: Region, rim: Region) -> Bool {
  every x: Int, y: Int {
    rim.has(x, y) == (ground.has(x, y) and is_near_open(gauge, ground, x, y))
  }
}

// Whether an open cell is within the mapping error and a cell of this one.
spec fn is_near_open(gauge: Gauge, ground: Region, x: Int, y: Int) -> Bool {
  any east: Int, north: Int {
    gauge.leeway.has(east, north) and finds_open(gauge, ground, x + east, y + north)
  }
}

// Whether the measuring disc can cover this cell without covering any of the ground.
spec fn finds_open(gauge: Gauge, ground: Region, x: Int, y: Int) -> Bool {
  any east: Int, north: Int {
    gauge.width.has(east, north) and not is_touching(gauge.width, ground, x - east, y - north)
  }
}

spec fn is_halo_of(gauge: Gauge, ground: Region, halo: Region) -> Bool {
  every x: Int, y: Int {
    halo.has(x, y) == (not ground.has(x, y) and stencil.is_swept(gauge.leeway, ground, x, y))
  }
}

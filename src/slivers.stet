// Separates watered ground into patches that can be trusted and slivers that can't.
import ./connected
import ./grid { Grid }
import ./region { Cell, Region }
import ./stencil
import ./units { CellSide, MappingError }
import ./width { Strip }

// `width` is a disc that's as wide as the mapping error. `reach` has that error as its radius.
pub type Gauge {
  pub readonly error: MappingError,
  pub readonly grid: Grid,
  pub readonly width: Region,
  pub readonly reach: Region,
}
  claim stencil.is_disc(@width, @error.units, @grid.side.units)
  claim stencil.is_disc(@reach, 2 * @error.units, @grid.side.units)

pub fn Gauge.new(error: MappingError, side: CellSide) -> Gauge {
  claim result.error == error and result.grid.side == side

  (width, reach) = (stencil.disc(error, side), stencil.disc(error * 2, side))
  Gauge { error, grid: Grid { side }, width, reach }
}

// Connected ground that's at least as wide as the mapping error at `inner_cell`.
pub data Patch { cells: Region, inner_cell: Cell }

// `wide` is all the patches together, and `thin` is the rest.
pub data Sifted { patches: List<Patch>, wide: Region, thin: Region }

pub spec fn Gauge.passes(self, patch: Patch) -> Bool {
  stencil.fits(@width, patch.cells, patch.inner_cell.x, patch.inner_cell.y)
}

pub spec fn Gauge.finds_narrow(self, ground: Region) -> Bool {
  every x: Int, y: Int { not stencil.fits(@width, ground, x, y) }
}

// Ground that's in a strip narrower than the stated error, at any angle, is found to be narrow.
pub proof fn strips_are_narrow(gauge: Gauge, strip: Strip, ground: Region) {
  require strip.is_narrower_than(gauge.error.units), strip.holds(ground, gauge.grid)

  claim gauge.finds_narrow(ground)

  prove every x: Int, y: Int { not stencil.fits(gauge.width, ground, x, y) } by {
    width.disc_misses_strip(gauge.width, gauge.error.units, gauge.grid, strip, ground, x, y)
  }
}

pub fn Gauge.sift(self, ground: Region) -> Sifted {
  // Each watered cell is wide or thin, and never both.
  claim every x: Int, y: Int {
    if result.wide.has(x, y) { ground.has(x, y) }
  }

  claim every x: Int, y: Int {
    result.thin.has(x, y) == (ground.has(x, y) and not result.wide.has(x, y))
  }

  // A wide cell is in a patch that has room for a disc as wide as the mapping error.
  claim every x: Int, y: Int {
    result.wide.has(x, y) == any patch in result.patches { patch.cells.has(x, y) }
  }

  claim every patch in result.patches { @passes(patch) }
  claim if @finds_narrow(ground) { result.wide.is_empty() }

  // Sweeping with the larger disc keeps a field's square corners, which the smaller one can't get
  // into. It still cuts off a sliver that trails away from a field.
  trimmed = stencil.swept_by(@reach, stencil.places_for(@width, ground), ground)
  patches = @wide_parts(trimmed)
  prove every patch in patches { not @finds_narrow(ground) } by {
    stencil.fits_in_more(@width, patch.cells, ground, patch.inner_cell.x, patch.inner_cell.y)
  }

  wide = Region.union(patches.map(patch => patch.cells))
  prove if wide.runs.first() is some(run) { wide.has(run.start, run.y) and patches.size > 0 }
  thin = ground.without(wide)
  Sifted { patches, wide, thin }
}

fn Gauge.wide_parts(self, ground: Region) -> List<Patch> {
  claim every patch in result { @passes(patch) }
  claim every patch in result {
    every x: Int, y: Int {
      if patch.cells.has(x, y) { ground.has(x, y) }
    }
  }

  var patches = List<Patch>()
  for cells in connected.parts(ground) {
    places = stencil.places_for(@width, cells)
    if not places.is_empty() { patches.push(Patch { cells, inner_cell: places.middle() }) }
  }

  patches
}

pub spec fn Gauge.is_rim_of(self, ground: Region, rim: Region) -> Bool {
  every x: Int, y: Int {
    rim.has(x, y) == (ground.has(x, y) and not stencil.fits(@reach, ground, x, y))
  }
}

// Returns the ground that's within the mapping error of an edge.
pub fn Gauge.rim(self, ground: Region) -> Region {
  claim @is_rim_of(ground, result)

  ground.without(stencil.places_for(@reach, ground))
}

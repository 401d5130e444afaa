// Measures a region's width by sliding a stencil over it. A stencil is a region around cell (0, 0),
// and it's placed "at" a cell by moving (0, 0) there.
part proofs/stencil

import ./region { Region, Run, covers, is_in_order }
import ./units { CellSide, Feet }

// Twice the distance from the stencil's center to the column or row that's next inside this one.
pub spec fn inner_span(index: Int, side: Int) -> Int { 2 * side * max(max(index, -index) - 1, 0) }

// Whether the cell is (0, 0), or a corner of a square of cell centers that the true disc enters.
// Lengths are in thousandths of a foot.
pub spec fn is_in_disc(diameter: Int, side: Int, x: Int, y: Int) -> Bool {
  opaque
  (across, up) = (inner_span(x, side), inner_span(y, side))
  (x == 0 and y == 0) or across * across + up * up < diameter * diameter
}

pub spec fn is_disc(stencil: Region, diameter: Int, side: Int) -> Bool {
  every x: Int, y: Int { stencil.has(x, y) == is_in_disc(diameter, side, x, y) }
}

// Returns a round stencil that's at least `diameter` across in every direction, measured between
// cell centers. So it can't fit in a narrower strip, however that strip lies on the grid. To be
// that wide, it has all four corners of each square of cell centers that the true disc enters.
pub fn disc(diameter: Feet, side: CellSide) -> Region {
  require diameter >= 0
  claim is_disc(result, diameter.units, side.units)

  // Measuring right across the disc, two cells at a step, avoids halving its diameter.
  (across, step) = (diameter.units, 2 * side.units)
  reach = across.ceil_div(step)
  var rows = List<Run>()
  prove every x: Int, y: Int {
    if is_in_disc(across, side.units, x, y) { -reach <= y <= reach }
  }

  for y in -reach..reach + 1 {
    invariant every x: Int, row: Int {
      covers(rows, x, row) == (row < y and is_in_disc(across, side.units, x, row))
    }

    rise = max(y.abs() - 1, 0) * step
    chord = ceil_sqrt(across * across - rise * rise)
    half_width = chord.ceil_div(step)
    prove every x: Int {
      (-half_width <= x <= half_width) == is_in_disc(across, side.units, x, y)
    } by {
      row_of_disc(across, side.units, chord, half_width, x, y)
    }

    rows.push(Run { y, start: -half_width, end: half_width + 1 })
  }

  Region.of(rows)
}

spec fn is_ceil_sqrt(root: Int, square: Int) -> Bool {
  root >= 0 and square <= root * root and (root == 0 or (root - 1) * (root - 1) < square)
}

fn ceil_sqrt(square: Int) -> Int {
  claim is_ceil_sqrt(result, square)

  if square == 0 { 0 } else { (square - 1).isqrt() + 1 }
}

// Whether the stencil, placed at (x, y), lies wholly on the ground.
pub spec fn fits(stencil: Region, ground: Region, x: Int, y: Int) -> Bool {
  every row in stencil.runs { row_fits(row, ground, x, y) }
}

pub spec fn row_fits(row: Run, ground: Region, x: Int, y: Int) -> Bool {
  every column in x + row.start..x + row.end { ground.has(column, y + row.y) }
}

// Returns the cells of the ground at which the stencil fits.
pub fn places_for(stencil: Region, ground: Region) -> Region {
  claim every x: Int, y: Int {
    result.has(x, y) == (ground.has(x, y) and fits(stencil, ground, x, y))
  }

  var places = ground
  for at, row in stencil.runs {
    invariant every x: Int, y: Int {
      places.has(x, y)
        == (ground.has(x, y) and every i in 0..at { row_fits(stencil.runs[i], ground, x, y) })
    }

    places = places.intersection(places_for_row(row, ground))
  }

  places
}

spec fn fits_in_run(row: Run, run: Run, x: Int, y: Int) -> Bool {
  run.y == y + row.y and run.start <= x + row.start and x + row.end <= run.end
}

fn places_for_row(row: Run, ground: Region) -> Region {
  claim every x: Int, y: Int { result.has(x, y) == row_fits(row, ground, x, y) } by {
    fits_in_one_run(row, ground, x, y)
  }

  var places = List<Run>()
  for at, run in ground.runs {
    invariant every place in places {
      every j in at..ground.runs.size {
        place.y + row.y < ground.runs[j].y
          or (place.y + row.y == ground.runs[j].y and place.end + row.start < ground.runs[j].start)
      }
    }

    invariant every x: Int, y: Int {
      covers(places, x, y) == any i in 0..at { fits_in_run(row, ground.runs[i], x, y) }
    }

    (start, end) = (run.start - row.start, run.end - row.end + 1)
    if start < end { places.push(Run { y: run.y - row.y, start, end }) }
  }

  Region.of_ordered(places)
}

// Whether the stencil, placed at (x, y), covers any of the ground.
pub spec fn is_touching(stencil: Region, ground: Region, x: Int, y: Int) -> Bool {
  any east: Int, north: Int { stencil.has(east, north) and ground.has(x + east, y + north) }
}

// Whether the stencil covers this cell when it's put at one of the places.
pub spec fn is_swept(stencil: Region, places: Region, x: Int, y: Int) -> Bool {
  any u: Int, v: Int { places.has(u, v) and stencil.has(x - u, y - v) }
}

spec fn row_sweeps(row: Run, places: Region, x: Int, y: Int) -> Bool {
  any run in places.runs {
    y == run.y + row.y and run.start + row.start <= x < run.end + row.end - 1
  }
}

// Returns the cells of the ground that the stencil covers when it's put at each of the places.
pub fn swept_by(stencil: Region, places: Region, ground: Region) -> Region {
  claim every x: Int, y: Int {
    result.has(x, y) == (ground.has(x, y) and is_swept(stencil, places, x, y))
  } by {
    sweeps_row_by_row(stencil, places, x, y)
  }

  var missed = ground
  for at, row in stencil.runs {
    invariant every x: Int, y: Int {
      missed.has(x, y)
        == (ground.has(x, y) and every i in 0..at { not row_sweeps(stencil.runs[i], places, x, y) })
    }

    missed = missed.without(sweep_row(row, places))
  }

  ground.without(missed)
}

// Any cell, even one that's too far out for an Int.
pub spec data Position { x: Int, y: Int }

pub spec fn is_sweep_of(stencil: Region, places: Region, swept: Region) -> Bool {
  every at: Position {
    swept.has(at.x, at.y) == is_swept(stencil, places, at.x, at.y)
  }
}

// Returns every cell that the stencil covers when it's put at each of the places.
pub fn sweep(stencil: Region, places: Region) -> Region {
  claim is_sweep_of(stencil, places, result)

  var swept = Region.empty()
  for at, row in stencil.runs {
    invariant every cell: Position {
      swept.has(cell.x, cell.y)
        == any i in 0..at { row_sweeps(stencil.runs[i], places, cell.x, cell.y) }
    }

    swept = Region.union([swept, sweep_row(row, places)])
  }

  prove every at: Position {
    swept.has(at.x, at.y) == is_swept(stencil, places, at.x, at.y)
  } by {
    sweeps_row_by_row(stencil, places, at.x, at.y)
  }

  swept
}

fn sweep_row(row: Run, places: Region) -> Region {
  claim every x: Int, y: Int { result.has(x, y) == row_sweeps(row, places, x, y) }
  claim every at: Position {
    result.has(at.x, at.y) == row_sweeps(row, places, at.x, at.y)
  }

  Region.of(places.runs.map(run => Run {
    y: run.y + row.y,
    start: run.start + row.start,
    end: run.end + row.end - 1,
  }))
}

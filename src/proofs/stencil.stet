// The lemmas behind the claims about placing a stencil.
part of stencil

proof fn row_of_disc(diameter: Int, side: Int, chord: Int, half_width: Int, x: Int, y: Int) {
  require side > 0, inner_span(y, side) < diameter or y == 0
  require is_ceil_sqrt(chord, diameter * diameter - inner_span(y, side) * inner_span(y, side))
  require (half_width - 1) * 2 * side < chord <= half_width * 2 * side

  claim (-half_width <= x <= half_width) == is_in_disc(diameter, side, x, y)

  (across, up) = (inner_span(x, side), inner_span(y, side))
  prove (across < chord) == (across * across + up * up < diameter * diameter)
}

pub proof fn fits_cell_by_cell(stencil: Region, ground: Region, x: Int, y: Int) {
  claim fits(stencil, ground, x, y) == every east: Int, north: Int {
    if stencil.has(east, north) { ground.has(x + east, y + north) }
  }
}

pub proof fn fits_in_more(stencil: Region, part: Region, whole: Region, x: Int, y: Int) {
  require fits(stencil, part, x, y)
  require every column: Int, row: Int {
    if part.has(column, row) { whole.has(column, row) }
  }

  claim fits(stencil, whole, x, y)
}

// Runs have gaps between them, so a row of the stencil can't lie across two.
proof fn fits_in_one_run(row: Run, ground: Region, x: Int, y: Int) {
  claim row_fits(row, ground, x, y) == any run in ground.runs { fits_in_run(row, run, x, y) }

  prove every run in ground.runs { not ground.has(run.end, run.y) }
}

proof fn sweeps_row_by_row(stencil: Region, places: Region, x: Int, y: Int) {
  claim is_swept(stencil, places, x, y) == any row in stencil.runs { row_sweeps(row, places, x, y) }

  prove every row in stencil.runs {
    every run in places.runs {
      if y == run.y + row.y and run.start + row.start <= x < run.end + row.end - 1 {
        is_swept(stencil, places, x, y)
      }
    }
  } by {
    column = max(run.start, x - row.end + 1)
    prove places.has(column, run.y) and stencil.has(x - column, y - run.y)
  }
}

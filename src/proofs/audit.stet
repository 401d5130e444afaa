// The lemmas behind the claims about a whole audit.
part of audit

spec fn is_laid_out(district: District, grid: Grid, fields: [Region], parcels: [Region]) -> Bool {
  fields.size == district.fields.size
    and parcels.size == district.parcels.size
    and (every at, cells in fields { grid.lays_out(district.fields[at].outline, cells) })
    and every at, cells in parcels { grid.lays_out(district.parcels[at].outline, cells) }
}

proof fn group_covers_ground(
  district: District,
  grid: Grid,
  fields: [Region],
  parcels: [Region],
  pieces: [Piece],
  holder: Size?,
  group: [Piece],
) {
  require is_laid_out(district, grid, fields, parcels), group == pieces_in(holder, pieces)
  require every x: Int, y: Int { times_counted(pieces, x, y) == Int(any_has(fields, x, y)) }
  require every piece in pieces { overlay.is_labeled_rightly(piece, fields, parcels) }

  claim every x: Int, y: Int {
    times_counted(group, x, y) == Int(is_watered_in(holder, district, grid, x, y))
  } by {
    cells_follow_outlines(district, grid, fields, parcels, holder, x, y)
  }
}

proof fn cells_follow_outlines(
  district: District,
  grid: Grid,
  fields: [Region],
  parcels: [Region],
  holder: Size?,
  x: Int,
  y: Int,
) {
  require is_laid_out(district, grid, fields, parcels)
  require Int.min_value() <= x <= Int.max_value(), Int.min_value() <= y <= Int.max_value()

  claim is_watered_in(holder, district, grid, x, y)
    == (any_has(fields, x, y) and is_first_holder(holder, parcels, x, y))
}

proof fn field_adds_only_slivers(
  gauge: slivers.Gauge,
  before: District,
  after: District,
  field: Size,
  strip: Strip,
  parcel: Size,
  rest: Region,
  ground: Region,
) {
  require field < after.fields.size, before.fields == after.fields.without(field)
  require before.parcels == after.parcels, strip.is_narrower_than(gauge.error.units)
  require is_alone_in(strip, after.fields[field], before.fields, gauge.grid)
  require is_ground_of(parcel, before, gauge.grid, rest)
  require is_ground_of(parcel, after, gauge.grid, ground)

  claim gauge.adds_only_slivers(rest, ground)

  (grid, outline) = (gauge.grid, after.fields[field].outline)
  prove every x: Int, y: Int {
    rest.has(x, y) == (ground.has(x, y) and is_watered(before.fields, grid, x, y))
      and rest.has(x, y)
        == (ground.has(x, y) and not outline.contains(grid.middle(x), grid.middle(y)))
  }

  prove every x: Int, y: Int {
    any u: Int, v: Int {
      gauge.width.has(u, v) and (rest.has(x + u, y + v) or not ground.has(x + u, y + v))
    }
  } by {
    width.disc_overhangs_strip(gauge.width, gauge.error.units, grid, strip, x, y)
  }
}

// Whether the pieces have each cell of the ground once, and no other cell.
spec fn tile(pieces: [Piece], ground: Region) -> Bool {
  every x: Int, y: Int { times_counted(pieces, x, y) == Int(ground.has(x, y)) }
}

spec fn cover_once(pieces: [Piece], cells: Region) -> Bool {
  every x: Int, y: Int {
    if cells.has(x, y) { times_counted(pieces, x, y) == 1 }
  }
}

proof fn sifted_counts_add_up(pieces: [Piece], ground: Region, sifted: Sifted) {
  require tile(pieces, ground), sifted.divides(ground)

  claim ground.size() == pieces.sum(piece => piece.cells.size())
  claim ground.size() - sifted.thin.size() == sifted.patches.sum(each => each.cells.size())

  region.counts_of_parts_add_up(ground, pieces.map(piece => piece.cells))
  region.counts_of_parts_add_up(sifted.wide, sifted.patches.map(patch => patch.cells))
  region.counts_add_up(ground, sifted.wide, sifted.thin)
}

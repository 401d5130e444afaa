// The lemmas behind the claims about a whole audit.
part of audit

spec fn is_laid_out(district: District, grid: Grid, fields: [Region], parcels: [Region]) -> Bool {
  fields.size == district.fields.size
    and parcels.size == district.parcels.size
    and (every at, cells in fields { grid.lays_out(district.fields[at].outline, cells) })
    and every at, cells in parcels { grid.lays_out(district.parcels[at].outline, cells) }
}

proof fn group_covers_ground(
  district: District,
  grid: Grid,
  fields: [Region],
  parcels: [Region],
  pieces: [Piece],
  holder: Size?,
  group: [Piece],
) {
  require is_laid_out(district, grid, fields, parcels), group == pieces_in(holder, pieces)
  require every x: Int, y: Int { times_counted(pieces, x, y) == Int(any_has(fields, x, y)) }
  require every piece in pieces { overlay.is_labeled_rightly(piece, fields, parcels) }

  claim tile_ground_of(holder, district, grid, group)

  prove every x: Int, y: Int {
    times_counted(group, x, y) == Int(is_watered_in(holder, district, grid, x, y))
  } by {
    cells_follow_outlines(district, grid, fields, parcels, holder, x, y)
  }
}

spec fn tile_ground_of(holder: Size?, district: District, grid: Grid, pieces: [Piece]) -> Bool {
  every x: Int, y: Int {
    times_counted(pieces, x, y) == Int(is_watered_in(holder, district, grid, x, y))
  }
}

// Whether these are each parcel's pieces and its right.
spec fn are_divided_from(
  district: District,
  grid: Grid,
  inside: [List<Piece>],
  rights: [Acres],
) -> Bool {
  inside.size == district.parcels.size
    and rights.size == district.parcels.size
    and (every parcel, pieces in inside { tile_ground_of(parcel, district, grid, pieces) })
    and every parcel, right in rights { right >= 0 and right.units == right_of(parcel, district) }
}

spec fn FarmAudit.is_of(self, farm: Size, district: District, terms: Terms) -> Bool {
  opaque
  @parcels == parcels_of(farm, district)
    and (every patch in @patches { patch.parcel == @parcels.first() })
    and any members: List<Member>, assessment: FarmAssessment {
      is_assessment_of(farm, district, terms, members, assessment)
        and assessment.account == @account
        and assessment.sifted.sliver_cells == @sliver_cells
        and lists_rightly(@patches.sum(patch => patch.spot.cell_count), assessment)
    }
}

spec fn Listed.is_part_of(self, farm: FarmAudit, place: Size, pieces: [Piece]) -> Bool {
  @watered == pieces.sum(piece => piece.cells.size())
    and (every own: Region {
      if is_cover_of(pieces, farm.sliver_cells, own) { @forgiven == own.size() }
    })
    and @unbilled == if place == 0 { farm.patches.sum(patch => patch.spot.cell_count) } else { 0 }
}

proof fn member_is_entered(
  parcel: Size,
  farm: Size,
  place: Size,
  district: District,
  terms: Terms,
  pieces: [Piece],
  found: FarmAudit,
  farms: [FarmAccount],
  account: Account,
  listed: Listed,
) {
  require district.farm_of(parcel) == farm, found.is_of(farm, district, terms)
  require farms.get(farm) == found.account, found.parcels.get(place) == parcel
  require found.account.parcels.get(place) == account
  require tile_ground_of(parcel, district, terms.grid(), pieces),
    listed.is_part_of(found, place, pieces)

  claim is_entry_of(parcel, district, terms, farms, account, listed)
  claim parcel < district.parcels.size and account.right.units == right_of(parcel, district)

  prove every members: List<Member>, assessment: FarmAssessment {
    if is_assessment_of(farm, district, terms, members, assessment)
        and assessment.account == found.account
        and assessment.sifted.sliver_cells == found.sliver_cells
        and lists_rightly(found.patches.sum(patch => patch.spot.cell_count), assessment) {
      listed.is_of_member(farm, place, district, terms, found.account)
        and account.right.units == right_of(parcel, district)
    }
  } by {
    ground = members[place].ground
    prove tile(pieces, ground)
    region.counts_of_parts_add_up(ground, pieces.map(piece => piece.cells))
    prove farming.is_area_in_both(
      ground,
      assessment.sifted.sliver_cells,
      terms.grid(),
      account.usage.slivers,
    )
  }
}

proof fn cells_follow_outlines(
  district: District,
  grid: Grid,
  fields: [Region],
  parcels: [Region],
  holder: Size?,
  x: Int,
  y: Int,
) {
  require is_laid_out(district, grid, fields, parcels)
  require Int.min_value() <= x <= Int.max_value(), Int.min_value() <= y <= Int.max_value()

  claim is_watered_in(holder, district, grid, x, y)
    == (any_has(fields, x, y) and is_first_holder(holder, parcels, x, y))
}

// Whether the ground is all watered `after`, and `rest` is the part of it that's watered `before`.
spec fn is_watered_before(
  before: District,
  after: District,
  grid: Grid,
  rest: Region,
  ground: Region,
) -> Bool {
  every x: Int, y: Int {
    rest.has(x, y) == (ground.has(x, y) and is_watered(before.fields, grid, x, y))
      and if ground.has(x, y) { is_watered(after.fields, grid, x, y) }
  }
}

proof fn field_adds_to_parcel(
  before: District,
  after: District,
  field: Size,
  grid: Grid,
  parcel: Size,
  rest: Region,
  ground: Region,
) {
  require field < after.fields.size, before.fields == after.fields.without(field)
  require before.parcels == after.parcels
  require is_ground_of(parcel, before, grid, rest), is_ground_of(parcel, after, grid, ground)

  claim is_watered_before(before, after, grid, rest, ground)
}

proof fn field_adds_to_farm(
  before: District,
  after: District,
  field: Size,
  grid: Grid,
  parcels: [Int],
  was: [Member],
  now: [Member],
  rest: Region,
  ground: Region,
) {
  require field < after.fields.size, before.fields == after.fields.without(field)
  require before.parcels == after.parcels, before.transfers == after.transfers
  require are_members_of(parcels, before, grid, was), are_members_of(parcels, after, grid, now)
  require farming.is_joined_from(was, rest), farming.is_joined_from(now, ground)

  claim is_watered_before(before, after, grid, rest, ground)
  claim farming.adds_only_outside(rest, was, now)

  prove every at, parcel in parcels {
    is_watered_before(before, after, grid, was[at].ground, now[at].ground)
      and was[at].right == now[at].right
  } by {
    field_adds_to_parcel(before, after, field, grid, parcel, was[at].ground, now[at].ground)
  }
}

proof fn field_adds_only_slivers(
  gauge: slivers.Gauge,
  before: District,
  after: District,
  field: Size,
  strip: Strip,
  rest: Region,
  ground: Region,
) {
  require field < after.fields.size, before.fields == after.fields.without(field)
  require strip.is_narrower_than(gauge.error.units)
  require is_alone_in(strip, after.fields[field], before.fields, gauge.grid)
  require is_watered_before(before, after, gauge.grid, rest, ground)

  claim gauge.adds_only_slivers(rest, ground)

  (grid, outline) = (gauge.grid, after.fields[field].outline)
  prove every x: Int, y: Int {
    rest.has(x, y) == (ground.has(x, y) and not outline.contains(grid.middle(x), grid.middle(y)))
  }

  prove every x: Int, y: Int {
    any u: Int, v: Int {
      gauge.width.has(u, v) and (rest.has(x + u, y + v) or not ground.has(x + u, y + v))
    }
  } by {
    width.disc_overhangs_strip(gauge.width, gauge.error.units, grid, strip, x, y)
  }
}

// Whether the pieces have each cell of the ground once, and no other cell.
spec fn tile(pieces: [Piece], ground: Region) -> Bool {
  every x: Int, y: Int { times_counted(pieces, x, y) == Int(ground.has(x, y)) }
}

// Whether `covered` is those of the cells that the pieces have, and they have each of them once.
spec fn is_cover_of(pieces: [Piece], cells: Region, covered: Region) -> Bool {
  every x: Int, y: Int {
    Int(covered.has(x, y)) == if cells.has(x, y) { times_counted(pieces, x, y) } else { 0 }
  }
}

proof fn sifted_counts_add_up(pieces: [Piece], ground: Region, sifted: Sifted) {
  require tile(pieces, ground), sifted.divides(ground)

  claim ground.size() == pieces.sum(piece => piece.cells.size())
  claim ground.size() - sifted.sliver_cells.size() == sifted.patches.sum(each => each.cells.size())

  region.counts_of_parts_add_up(ground, pieces.map(piece => piece.cells))
  patches_add_up(ground, sifted)
  region.counts_add_up(ground, sifted.patch_cells, sifted.sliver_cells)
}

proof fn patches_add_up(ground: Region, sifted: Sifted) {
  require sifted.divides(ground)

  claim sifted.patch_cells.size() == sifted.patches.sum(each => each.cells.size())

  region.counts_of_parts_add_up(sifted.patch_cells, sifted.patches.map(patch => patch.cells))
}

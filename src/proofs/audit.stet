// The lemmas behind the claims about a whole audit.
part of audit

spec fn is_laid_out(district: District, grid: Grid, fields: [Region], parcels: [Region]) -> Bool {
  fields.size == district.fields.size
    and parcels.size == district.parcels.size
    and (every at, cells in fields { grid.lays_out(district.fields[at].outline, cells) })
    and every at, cells in parcels { grid.lays_out(district.parcels[at].outline, cells) }
}

proof fn group_covers_ground(
  district: District,
  grid: Grid,
  fields: [Region],
  parcels: [Region],
  pieces: [Piece],
  holder: Size?,
  group: [Piece],
) {
  require is_laid_out(district, grid, fields, parcels), group == pieces_in(holder, pieces)
  require every x: Int, y: Int { times_counted(pieces, x, y) == Int(any_has(fields, x, y)) }
  require every piece in pieces { overlay.is_labeled_rightly(piece, fields, parcels) }

  claim are_pieces_of(holder, district, grid, group)

  prove every x: Int, y: Int {
    times_counted(group, x, y) == Int(is_watered_in(holder, district, grid, x, y))
  } by {
    cells_follow_outlines(district, grid, fields, parcels, holder, x, y)
  }
}

// Whether the pieces are all the holder's, and have each of its watered cells once.
spec fn are_pieces_of(holder: Size?, district: District, grid: Grid, pieces: [Piece]) -> Bool {
  (every piece in pieces { piece.parcel == holder }) and every x: Int, y: Int {
    times_counted(pieces, x, y) == Int(is_watered_in(holder, district, grid, x, y))
  }
}

spec fn are_divided_from(district: District, grid: Grid, inside: [List<Piece>]) -> Bool {
  inside.size == district.parcels.size
    and every parcel, pieces in inside { are_pieces_of(parcel, district, grid, pieces) }
}

spec fn are_rights_of(district: District, rights: [Acres]) -> Bool {
  rights.size == district.parcels.size
    and every parcel, right in rights { right >= 0 and right.units == right_of(parcel, district) }
}

spec fn are_groups_of(district: District, groups: [List<Size>]) -> Bool {
  groups.size == district.farm_count()
    and every farm, group in groups { group == parcels_of(farm, district) }
}

proof fn cells_follow_outlines(
  district: District,
  grid: Grid,
  fields: [Region],
  parcels: [Region],
  holder: Size?,
  x: Int,
  y: Int,
) {
  require is_laid_out(district, grid, fields, parcels)
  require Int.min_value() <= x <= Int.max_value(), Int.min_value() <= y <= Int.max_value()

  claim is_watered_in(holder, district, grid, x, y)
    == (any_has(fields, x, y) and is_first_holder(holder, parcels, x, y))
}

// Whether the ground is all watered `after`, and `rest` is the part of it that's watered `before`.
spec fn is_watered_before(
  before: District,
  after: District,
  grid: Grid,
  rest: Region,
  ground: Region,
) -> Bool {
  every x: Int, y: Int {
    rest.has(x, y) == (ground.has(x, y) and is_watered(before.fields, grid, x, y))
      and if ground.has(x, y) { is_watered(after.fields, grid, x, y) }
  }
}

proof fn field_adds_to_parcel(
  before: District,
  after: District,
  field: Size,
  grid: Grid,
  parcel: Size,
  rest: Region,
  ground: Region,
) {
  require field < after.fields.size, before.fields == after.fields.without(field)
  require before.parcels == after.parcels
  require is_ground_of(parcel, before, grid, rest), is_ground_of(parcel, after, grid, ground)

  claim is_watered_before(before, after, grid, rest, ground)
}

proof fn field_adds_to_farm(
  before: District,
  after: District,
  field: Size,
  grid: Grid,
  parcels: [Int],
  was: [Member],
  now: [Member],
  rest: Region,
  ground: Region,
) {
  require field < after.fields.size, before.fields == after.fields.without(field)
  require before.parcels == after.parcels, before.transfers == after.transfers
  require are_members_of(parcels, before, grid, was), are_members_of(parcels, after, grid, now)
  require farming.is_joined_from(was, rest), farming.is_joined_from(now, ground)

  claim is_watered_before(before, after, grid, rest, ground)
  claim farming.adds_only_outside(rest, was, now)

  prove every at, parcel in parcels {
    is_watered_before(before, after, grid, was[at].ground, now[at].ground)
      and was[at].right == now[at].right
  } by {
    field_adds_to_parcel(before, after, field, grid, parcel, was[at].ground, now[at].ground)
  }
}

proof fn field_adds_only_slivers(
  gauge: slivers.Gauge,
  before: District,
  after: District,
  field: Size,
  strip: Strip,
  rest: Region,
  ground: Region,
) {
  require field < after.fields.size, before.fields == after.fields.without(field)
  require strip.is_narrower_than(gauge.error.units)
  require is_alone_in(strip, after.fields[field], before.fields, gauge.grid)
  require is_watered_before(before, after, gauge.grid, rest, ground)

  claim gauge.adds_only_slivers(rest, ground)

  (grid, outline) = (gauge.grid, after.fields[field].outline)
  prove every x: Int, y: Int {
    rest.has(x, y) == (ground.has(x, y) and not outline.contains(grid.middle(x), grid.middle(y)))
  }

  prove every x: Int, y: Int {
    any u: Int, v: Int {
      gauge.width.has(u, v) and (rest.has(x + u, y + v) or not ground.has(x + u, y + v))
    }
  } by {
    width.disc_overhangs_strip(gauge.width, gauge.error.units, grid, strip, x, y)
  }
}

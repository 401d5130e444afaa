// Divides watered fields among parcels. Where outlines overlap, the one that's listed first wins.
import ./region { Region, any_has }

// The part of a field that's in one parcel, or outside them all. `field` and `parcel` are
// positions in the lists that were divided.
pub data Piece { field: Size, parcel: Size?, cells: Region }

// Whether `holder` is the first outline that has this cell, or is none and no outline has it.
pub spec fn is_first_holder(holder: Size?, outlines: [Region], x: Int, y: Int) -> Bool {
  at = holder else return not any_has(outlines, x, y)
  at < outlines.size and outlines[at].has(x, y) and not any_has(outlines[..at], x, y)
}

pub spec fn times_counted(pieces: [Piece], x: Int, y: Int) -> Int {
  pieces.count(piece => piece.cells.has(x, y))
}

pub spec fn pieces_in(holder: Size?, pieces: [Piece]) -> [Piece] {
  pieces.filter(piece => piece.parcel == holder)
}

pub fn divide(fields: [Region], parcels: [Region]) -> List<Piece> {
  // Every watered cell is counted once, and no dry cell is counted.
  claim every x: Int, y: Int {
    times_counted(result, x, y) == if any_has(fields, x, y) { 1 } else { 0 }
  }

  // It goes to the first field and the first parcel that hold it.
  claim every piece in result { is_labeled_rightly(piece, fields, parcels) }

  var pieces = List<Piece>()
  for field in 0..fields.size {
    // The fields so far have been counted once, and this one adds only the cells that they lack.
    invariant every x: Int, y: Int {
      times_counted(pieces, x, y) == if any_has(fields[..field], x, y) { 1 } else { 0 }
    }

    pieces.append(divide_field(field, uncounted(fields[field], pieces), parcels))
  }

  pieces
}

pub spec fn is_labeled_rightly(piece: Piece, fields: [Region], parcels: [Region]) -> Bool {
  every x: Int, y: Int {
    if piece.cells.has(x, y) {
      is_first_holder(piece.field, fields, x, y) and is_first_holder(piece.parcel, parcels, x, y)
    }
  }
}

// The pieces are taken out all at once, since `cells` may be as large as the district.
fn uncounted(cells: Region, pieces: [Piece]) -> Region {
  claim every x: Int, y: Int {
    result.has(x, y) == (cells.has(x, y) and times_counted(pieces, x, y) == 0)
  }

  var counted = List<Region>()
  for at, piece in pieces {
    invariant every x: Int, y: Int {
      any_has(counted, x, y) == (cells.has(x, y) and times_counted(pieces[..at], x, y) > 0)
    }

    common = cells.intersection(piece.cells)
    if not common.is_empty() { counted.push(common) }
  }

  cells.without(Region.union(counted)).boxed()
}

fn divide_field(field: Size, cells: Region, parcels: [Region]) -> List<Piece> {
  claim every x: Int, y: Int {
    times_counted(result, x, y) == if cells.has(x, y) { 1 } else { 0 }
  }

  claim every piece in result { piece.field == field and is_cut_from(piece, cells, parcels) }

  var pieces = List<Piece>()
  for parcel, outline in parcels {
    invariant every x: Int, y: Int {
      times_counted(pieces, x, y)
        == if cells.has(x, y) and any_has(parcels[..parcel], x, y) { 1 } else { 0 }
    }

    inside = cells.intersection(outline)
    if inside.is_empty() { continue }
    add_piece(edit pieces, Piece { field, parcel, cells: uncounted(inside, pieces) })
  }

  add_piece(edit pieces, Piece { field, parcel: none, cells: uncounted(cells, pieces) })
  pieces
}

spec fn is_cut_from(piece: Piece, cells: Region, parcels: [Region]) -> Bool {
  every x: Int, y: Int {
    if piece.cells.has(x, y) {
      cells.has(x, y) and is_first_holder(piece.parcel, parcels, x, y)
    }
  }
}

fn add_piece(edit pieces: List<Piece>, take piece: Piece) {
  if not piece.cells.is_empty() { pieces.push(piece) }
}

// Lists where the watered ground is, for the clerk: each field's portions, and the unpaid patches.
part proofs/listing

import ./billing { Account }
import ./overlay { Piece, pieces_in, times_counted }
import ./region { Region, Spot }
import ./slivers { Patch, Sifted }
import ./units { Acres }

// Ground that's sorted into patches and slivers as a whole: a lone parcel's, a farm's, or all
// that's outside the parcels.
pub type Tract = lone(Size) | farm(Size) | outside

// What a field waters in one parcel, or outside them all, and the part of that which is forgiven.
pub data Portion { field: Size, parcel: Size?, cell_count: Int, slivers: Spot? }

// How much of a listed patch is paid for. The report prints these names.
pub type Billed = no | partly | doubtful

pub data UnbilledPatch {
  tract: Tract,
  billed: Billed,
  lies_in: List<Size>,
  fields: List<Size>,
  spot: Spot,
}

pub data Listing { portions: List<Portion> = [], patches: List<UnbilledPatch> = [] }

// `account` is the whole tract's, and is none outside the parcels. `rights` has every parcel's.
pub fn Listing.of(
  tract: Tract,
  account: Account?,
  sifted: Sifted,
  pieces: [Piece],
  rights: [Acres],
) -> Listing {
  claim are_portions_of(pieces, sifted.sliver_cells, result.portions)
  claim are_patches_of(tract, account, sifted, result.patches)

  Listing {
    portions: list_portions(pieces, sifted.sliver_cells),
    patches: list_patches(tract, account, sifted, pieces, rights),
  }
}

fn list_portions(pieces: [Piece], sliver_cells: Region) -> List<Portion> {
  claim are_portions_of(pieces, sliver_cells, result)

  var portions = List<Portion>()
  spec var forgiven: [Piece] = []
  for at, piece in pieces {
    // `forgiven` has the cells that each portion only counts.
    invariant are_cut_from(pieces[..at], sliver_cells, forgiven, portions)

    Piece { field, parcel, cells } = piece
    slivers = cells.intersection(sliver_cells)
    spec forgiven = forgiven + [Piece { field, parcel, cells: slivers }]
    portions.push(Portion {
      field,
      parcel,
      cell_count: cells.cell_count(),
      slivers: slivers.spot(),
    })
  }

  proof portions_add_up(pieces, sliver_cells, forgiven, portions)
  portions
}

// Decides why a tract's patches are listed. It's none if they aren't.
fn how_billed(tract: Tract, account: Account?) -> Billed? {
  claim (result == :no or result == :partly) == has_unbilled_patches(account)
  claim (result == :doubtful) == (not has_unbilled_patches(account) and is_in_doubt(tract, account))

  Account { right, finding, .. } = account else return :no

  // With no right, even a patch whose area rounds to nothing is unpaid.
  if right == 0 { return :no }
  match finding {
    :unbilled(_) => :partly
    // A large farm's margin could hide a whole field.
    :thin_excess(_) if tract is :farm(_) => :doubtful
    :thin_excess(_) | :balanced | :dry(_) | :thin_shortfall(_) => none
  }
}

fn list_patches(
  tract: Tract,
  account: Account?,
  sifted: Sifted,
  pieces: [Piece],
  rights: [Acres],
) -> List<UnbilledPatch> {
  claim are_patches_of(tract, account, sifted, result)

  billed = how_billed(tract, account) else return []
  var patches = sifted.patches.map(patch => locate(patch, tract, billed, pieces))

  // Only a patch that lies wholly in parcels with no right is doubtful.
  if billed is :doubtful {
    patches.retain(patch => patch.lies_in.all(at => rights[at] == 0))
  }

  patches
}

fn locate(patch: Patch, tract: Tract, billed: Billed, pieces: [Piece]) -> UnbilledPatch {
  claim result.tract == tract and result.spot.cell_count == patch.cells.size()

  var lies_in = List<Size>(), fields = List<Size>()
  for piece in pieces {
    if piece.cells.intersection(patch.cells).is_empty() { continue }
    if piece.parcel is some(holder) { lies_in.push(holder) }
    fields.push(piece.field)
  }

  spot = Spot { cell_count: patch.cells.cell_count(), cell: patch.inner_cell }
  UnbilledPatch { tract, billed, lies_in: each_once(lies_in), fields: each_once(fields), spot }
}

fn each_once(take positions: List<Size>) -> List<Size> {
  positions.sort()
  positions.dedup()
  positions
}

// Puts the tracts' listings together. Portions go by field and then by the roll, and patches by the
// roll, with a farm's at its first parcel. `farms` has each one's parcels, in the roll's order.
pub fn Listing.join(parts: [Listing], farms: [List<Size>], parcel_count: Size) -> Listing {
  claim result.is_sum_of(parts)

  var portions = List<Portion>(), patches = List<UnbilledPatch>()
  for at, part in parts {
    invariant are_sums_of(parts[..at], portions, patches)

    portions.extend(part.portions)
    patches.extend(part.patches)
  }

  // Ground outside the parcels comes after them all.
  portions.sort_by(portion => (portion.field, portion.parcel else parcel_count))
  patches.sort_by(patch => match patch.tract {
    :lone(parcel) => parcel
    :farm(farm) => farms[farm][0]
    :outside => parcel_count
  })

  Listing { portions, patches }
}

// The rest of this file defines the words that the claims use.

// These three count the cells that are listed. A `holder` is a parcel, or none for outside them.
pub spec fn watered_in(holder: Size?, portions: [Portion]) -> Int {
  portions.sum(portion => if portion.parcel == holder { portion.cell_count } else { 0 })
}

pub spec fn forgiven_in(holder: Size?, portions: [Portion]) -> Int {
  portions.sum(portion => if portion.parcel == holder {
    portion.slivers?.cell_count else 0
  } else {
    0
  })
}

pub spec fn unbilled_in(tract: Tract, patches: [UnbilledPatch]) -> Int {
  patches.sum(patch => if patch.tract == tract { patch.spot.cell_count } else { 0 })
}

// Whether each holder's portions have its pieces' cells, and forgive those among the slivers.
pub spec fn are_portions_of(pieces: [Piece], sliver_cells: Region, portions: [Portion]) -> Bool {
  opaque
  (every holder: Size? {
    watered_in(holder, portions) == pieces_in(holder, pieces).sum(piece => piece.cells.size())
      and if pieces_in(holder, pieces).is_empty() { forgiven_in(holder, portions) == 0 }
  })
    and every holder: Size?, own: Region {
      if is_cover_of(pieces_in(holder, pieces), sliver_cells, own) {
        forgiven_in(holder, portions) == own.size()
      }
    }
}

// Whether `covered` is those of the cells that the pieces have, and they have each of them once.
pub spec fn is_cover_of(pieces: [Piece], cells: Region, covered: Region) -> Bool {
  every x: Int, y: Int {
    Int(covered.has(x, y)) == if cells.has(x, y) { times_counted(pieces, x, y) } else { 0 }
  }
}

// Whether all of the tract's patches are listed if they're unbilled, and otherwise none, unless
// they're in doubt.
pub spec fn are_patches_of(
  tract: Tract,
  account: Account?,
  sifted: Sifted,
  patches: [UnbilledPatch],
) -> Bool {
  opaque
  (every other: Tract { other == tract or unbilled_in(other, patches) == 0 })
    and if has_unbilled_patches(account) {
      unbilled_in(tract, patches) == sifted.patches.sum(patch => patch.cells.size())
    } else {
      unbilled_in(tract, patches) == 0 or is_in_doubt(tract, account)
    }
}

pub spec fn has_unbilled_patches(account: Account?) -> Bool {
  whole = account else return true
  whole.right == 0 or whole.finding is :unbilled(_)
}

spec fn is_in_doubt(tract: Tract, account: Account?) -> Bool {
  tract is :farm(_) and account is some(whole) and whole.finding is :thin_excess(_)
}

pub spec fn Listing.is_sum_of(self, parts: [Listing]) -> Bool {
  are_sums_of(parts, @portions, @patches)
}

spec fn are_sums_of(parts: [Listing], portions: [Portion], patches: [UnbilledPatch]) -> Bool {
  (every holder: Size? {
    watered_in(holder, portions) == parts.sum(part => watered_in(holder, part.portions))
      and forgiven_in(holder, portions) == parts.sum(part => forgiven_in(holder, part.portions))
  })
    and every tract: Tract {
      unbilled_in(tract, patches) == parts.sum(part => unbilled_in(tract, part.patches))
    }
}

// Runs the whole comparison, from the clerk's records to the facts that the report prints.
import ./billing { Account, Terms }
import ./flaws { Flaws }
import ./overlay { Piece }
import ./records { District }
import ./region { Region, Spot }
import ./rights
import ./slivers { Sifted }

// What a field waters in one parcel, or outside them all, and the part of that which is forgiven.
pub data Share { field: Size, parcel: Size?, cell_count: Int, slivers: Spot? }

// A wide patch outside every parcel, or in one that waters more than its right.
pub data UnbilledPatch { parcel: Size?, fields: List<Size>, spot: Spot }

// Fields and parcels are named by their positions in the District. Each parcel has one account.
pub data Audit {
  accounts: List<Account> = [],
  shares: List<Share> = [],
  patches: List<UnbilledPatch> = [],
  parcel_flaws: Flaws = Flaws {},
  field_flaws: Flaws = Flaws {},
}

pub fn run(district: District, terms: Terms) -> Audit {
  acreages = rights.after_transfers(district.parcels.map(parcel => parcel.paid), district.transfers)
  parcels = district.parcels.map(parcel => terms.grid.cells_of(parcel.outline))
  fields = district.fields.map(field => terms.grid.cells_of(field.outline))
  divided = overlay.divide(fields, parcels)
  var audit = Audit {
    parcel_flaws: flaws.find(parcels, divided, piece => piece.parcel),
    field_flaws: flaws.find(fields, divided, piece => piece.field),
  }

  (inside, outside) = group_by_parcel(divided, parcels.size)
  for parcel, pieces in inside {
    billing.Assessment { sifted, account } =
      billing.assess(ground_of(pieces), acreages[parcel], terms)
    audit.accounts.push(account)
    audit.add_shares(pieces, sifted)
    if has_unbilled_patches(account) { audit.add_patches(parcel, pieces, sifted) }
  }

  sifted = terms.gauge.sift(ground_of(outside))
  audit.add_shares(outside, sifted)
  audit.add_patches(none, outside, sifted)

  audit.shares.sort_by(share => share.field)
  audit
}

// With no right, even a patch whose area rounds to nothing is unpaid.
pub fn has_unbilled_patches(account: Account) -> Bool {
  account.right == 0 or account.finding is :unbilled(_)
}

// Returns each parcel's pieces, and then those outside every parcel.
fn group_by_parcel(
  take pieces: List<Piece>,
  parcel_count: Size,
) -> (List<List<Piece>>, List<Piece>) {
  var inside = List.filled(parcel_count, List<Piece>()), outside = List<Piece>()
  for piece in take pieces {
    if piece.parcel is some(parcel) { inside[parcel].push(piece) } else { outside.push(piece) }
  }

  (inside, outside)
}

// Fields are joined before their width is judged, so that narrow ones side by side aren't forgiven.
fn ground_of(pieces: [Piece]) -> Region { Region.union(pieces.map(piece => piece.cells)) }

fn Audit.add_shares(edit self, pieces: [Piece], sifted: Sifted) {
  for Piece { field, parcel, cells } in pieces {
    slivers = cells.intersection(sifted.thin).spot()
    @shares.push(Share { field, parcel, cell_count: cells.cell_count(), slivers })
  }
}

fn Audit.add_patches(edit self, parcel: Size?, pieces: [Piece], sifted: Sifted) {
  for patch in sifted.patches {
    fields = pieces.filter_map(piece => if piece.cells.intersection(patch.cells).is_empty() {
      none
    } else {
      piece.field
    })

    spot = Spot { cell_count: patch.cells.cell_count(), cell: patch.inner_cell }
    @patches.push(UnbilledPatch { parcel, fields, spot })
  }
}

// Runs the whole comparison, from the clerk's records to the facts that the report prints.
part promises, proofs/audit

import ./billing { Account, Assessment, Terms }
import ./connected { share_an_edge }
import ./flaws { Flaws }
import ./grid { Grid }
import ./overlay { Piece, is_first_holder, times_counted }
import ./records { District, Field }
import ./region { Region, Spot, any_has }
import ./rights
import ./slivers { Sifted }
import ./width { Strip }

// What a field waters in one parcel, or outside them all, and the part of that which is forgiven.
pub data Share { field: Size, parcel: Size?, cell_count: Int, slivers: Spot? }

// A wide patch outside every parcel, or in one that waters more than its right.
pub data UnbilledPatch { parcel: Size?, fields: List<Size>, spot: Spot }

// Fields and parcels are named by their positions in the District. Each parcel has one account.
pub data Audit {
  accounts: List<Account> = [],
  shares: List<Share> = [],
  patches: List<UnbilledPatch> = [],
  parcel_flaws: Flaws = Flaws {},
  field_flaws: Flaws = Flaws {},
}

pub fn run(district: District, terms: Terms) -> Audit {
  claim fails == any parcel in 0..district.parcels.size { right_of(parcel, district) < 0 }
  claim if succeeds {
    result.accounts.size == district.parcels.size and every parcel, account in result.accounts {
      is_account_of(parcel, district, terms, account)
    }
  }

  // Transfers make and lose no acreage.
  claim if succeeds {
    result.accounts.sum(account => account.right.units)
      == district.parcels.sum(parcel => parcel.paid.units)
  }

  // Each watered cell is listed once, and unbilled ground is all listed as patches or slivers.
  claim if succeeds {
    result.listed_in(none).is_of(none, true, district, terms)
      and every parcel, account in result.accounts {
        result.listed_in(parcel).is_of(parcel, has_unbilled_patches(account), district, terms)
      }
  }

  acreages = rights.after_transfers(district.parcels.map(parcel => parcel.paid), district.transfers)
  parcels = district.parcels.map(parcel => terms.grid.cells_of(parcel.outline))
  fields = district.fields.map(field => terms.grid.cells_of(field.outline))
  divided = overlay.divide(fields, parcels)
  var audit = Audit {
    parcel_flaws: flaws.find(parcels, divided, piece => piece.parcel),
    field_flaws: flaws.find(fields, divided, piece => piece.field),
  }

  spec all_pieces = divided
  (inside, outside) = group_by_parcel(divided, parcels.size)
  for parcel, pieces in inside {
    invariant audit.accounts.size == parcel
    invariant audit.accounts.sum(account => account.right.units)
      == acreages[..parcel].sum(right => right.units)

    invariant every at, account in audit.accounts {
      audit.listed_in(at).is_of(at, has_unbilled_patches(account), district, terms)
    }

    invariant every holder: Size? {
      (holder is some(at) and at < parcel) or audit.listed_in(holder) == Listed {}
    }

    ground = ground_of(pieces)
    proof group_covers_ground(district, terms.grid, fields, parcels, all_pieces, parcel, pieces)
    prove is_ground_of(parcel, district, terms.grid, ground)
    assessment = billing.assess(ground, acreages[parcel], terms)
    Assessment { sifted, account } = assessment
    audit.accounts.push(account)
    audit.list(parcel, pieces, sifted, has_unbilled_patches(account))
    prove audit.listed_in(parcel).is_of(parcel, has_unbilled_patches(account), district, terms)
  }

  ground = ground_of(outside)
  proof group_covers_ground(district, terms.grid, fields, parcels, all_pieces, none, outside)
  audit.list(none, outside, terms.gauge.sift(ground), is_unbilled: true)

  audit.shares.sort_by(share => share.field)
  audit
}

// With no right, even a patch whose area rounds to nothing is unpaid.
pub fn has_unbilled_patches(account: Account) -> Bool {
  // `run`'s claim relies on this, so no unbilled patch may be hidden, and no paid one listed.
  claim if account.finding is :unbilled(_) { result } else { result == (account.right == 0) }

  account.right == 0 or account.finding is :unbilled(_)
}

spec fn pieces_in(holder: Size?, pieces: [Piece]) -> [Piece] {
  pieces.filter(piece => piece.parcel == holder)
}

// Returns each parcel's pieces, and then those outside every parcel.
fn group_by_parcel(
  take pieces: List<Piece>,
  parcel_count: Size,
) -> (List<List<Piece>>, List<Piece>) {
  claim result.0.size == parcel_count
  claim every parcel, group in result.0 { group == pieces_in(parcel, old pieces) }
  claim result.1 == pieces_in(none, old pieces)

  var inside = List.filled(parcel_count, List<Piece>()), outside = List<Piece>()
  for at, piece in take pieces {
    invariant every parcel, group in inside { group == pieces_in(parcel, (old pieces)[..at]) }

    if piece.parcel is some(parcel) { inside[parcel].push(piece) } else { outside.push(piece) }
  }

  (inside, outside)
}

// Fields are joined before their width is judged, so that narrow ones side by side aren't forgiven.
fn ground_of(pieces: [Piece]) -> Region {
  claim every x: Int, y: Int { result.has(x, y) == (times_counted(pieces, x, y) > 0) }

  Region.union(pieces.map(piece => piece.cells))
}

fn Audit.list(edit self, parcel: Size?, pieces: [Piece], sifted: Sifted, is_unbilled: Bool) {
  claim @accounts == old @accounts
  claim every other: Size? {
    other == parcel or @listed_in(other) == (old self).listed_in(other)
  }

  claim every ground: Region {
    if tile(pieces, ground)
        and sifted.divides(ground)
        and (old self).listed_in(parcel) == Listed {} {
      (watered, forgiven) = (ground.size(), sifted.thin.size())
      @listed_in(parcel)
        == Listed { watered, forgiven, unbilled: if is_unbilled { watered - forgiven } else { 0 } }
    }
  } by {
    sifted_counts_add_up(pieces, ground, sifted)
  }

  @add_shares(parcel, pieces, sifted)
  if is_unbilled { @add_patches(parcel, pieces, sifted) }
}

fn Audit.add_shares(edit self, parcel: Size?, pieces: [Piece], sifted: Sifted) {
  spec was = (old self).listed_in(parcel)
  claim @accounts == old @accounts and @patches == old @patches
  claim every other: Size? {
    other == parcel or @listed_in(other) == (old self).listed_in(other)
  }

  claim @listed_in(parcel).watered == was.watered + pieces.sum(piece => piece.cells.size())
  claim if cover_once(pieces, sifted.thin) {
    @listed_in(parcel).forgiven == was.forgiven + sifted.thin.size()
  }

  spec var thin_parts: [Region] = []
  for at, Piece { field, cells, .. } in pieces {
    invariant @listed_in(parcel).watered
      == was.watered + pieces[..at].sum(piece => piece.cells.size())
    invariant @listed_in(parcel).forgiven == was.forgiven + thin_parts.sum(part => part.size())
    invariant every x: Int, y: Int {
      thin_parts.count(part => part.has(x, y))
        == if sifted.thin.has(x, y) { times_counted(pieces[..at], x, y) } else { 0 }
    }

    thin = cells.intersection(sifted.thin)
    spec thin_parts = thin_parts + [thin]
    @shares.push(Share { field, parcel, cell_count: cells.cell_count(), slivers: thin.spot() })
  }

  prove if cover_once(pieces, sifted.thin) {
    thin_parts.sum(part => part.size()) == sifted.thin.size()
  } by {
    region.counts_of_parts_add_up(sifted.thin, thin_parts)
  }
}

fn Audit.add_patches(edit self, parcel: Size?, pieces: [Piece], sifted: Sifted) {
  spec was = (old self).listed_in(parcel).unbilled
  claim @accounts == old @accounts and @shares == old @shares
  claim every other: Size? {
    other == parcel or @listed_in(other) == (old self).listed_in(other)
  }

  claim @listed_in(parcel).unbilled == was + sifted.patches.sum(each => each.cells.size())

  for patch in sifted.patches {
    fields = pieces.filter_map(piece => if piece.cells.intersection(patch.cells).is_empty() {
      none
    } else {
      piece.field
    })

    spot = Spot { cell_count: patch.cells.cell_count(), cell: patch.inner_cell }
    @patches.push(UnbilledPatch { parcel, fields, spot })
  }
}

// Runs the whole comparison, from the clerk's records to the facts that the report prints.
part promises, proofs/audit, proofs/tracts

import ./billing { Account, Assessment, Terms }
import ./connected { share_an_edge }
import ./farming { FarmAccount, FarmAssessment, Member }
import ./flaws { Flaws }
import ./grid { Grid }
import ./listing { Listing, Tract, forgiven_in, has_unbilled_patches, unbilled_in, watered_in }
import ./overlay { Piece, is_first_holder, pieces_in, times_counted }
import ./proofs/width { Strip }
import ./records { District, Field }
import ./region { Region, any_has }
import ./rights
import ./slivers { Sifted }
import ./units { Acres }

// Fields, parcels and farms are named by their positions in the District. Each parcel has one
// account, and so has each farm.
pub data Audit {
  accounts: List<Account> = [],
  farms: List<FarmAccount> = [],
  listing: Listing = Listing {},
  parcel_flaws: Flaws = Flaws {},
  field_flaws: Flaws = Flaws {},
}

pub fn run(district: District, terms: Terms) -> Audit {
  claim fails == any parcel in 0..district.parcels.size { right_of(parcel, district) < 0 }
  claim if succeeds {
    result.accounts.size == district.parcels.size and every parcel, account in result.accounts {
      account.right.units == right_of(parcel, district)
    }
  }

  claim if succeeds {
    result.farms.size == district.farm_count()
      and every farm, account in result.farms { is_farm_account_of(farm, district, terms, account) }
  }

  // Transfers make and lose no acreage.
  claim if succeeds {
    result.accounts.sum(account => account.right.units)
      == district.parcels.sum(parcel => parcel.paid.units)
  }

  // Each parcel is billed on its own or as part of its farm. Each watered cell is listed once, and
  // unbilled ground is all listed as patches or slivers.
  claim if succeeds {
    is_listed_rightly(district, terms, result.farms, result.accounts, result.listing)
  }

  rights = rights.after_transfers(district.parcels.map(parcel => parcel.paid), district.transfers)
  Layout { inside, outside, parcel_flaws, field_flaws } = lay_out(district, terms.grid())
  groups = group_by_farm(district)
  (farms, farm_listings) = audit_farms(district, groups, inside, rights, terms)
  (accounts, lone_listings) = audit_parcels(district, groups, farms, inside, rights, terms)
  outside_listing = list_outside(district, outside, rights, terms)
  spec parts = (farm_listings, lone_listings, outside_listing)
  listing = Listing.join(farm_listings + lone_listings + [outside_listing], groups, accounts.size)
  proof listings_join(district, terms, farms, accounts, parts.0, parts.1, parts.2, listing)
  Audit { accounts, farms, listing, parcel_flaws, field_flaws }
}

// The pieces of fields that are `inside` each parcel, and `outside` them all.
data Layout {
  inside: List<List<Piece>>,
  outside: List<Piece>,
  parcel_flaws: Flaws,
  field_flaws: Flaws,
}

// Lays both maps on the grid, and divides the fields among the parcels.
fn lay_out(district: District, grid: Grid) -> Layout {
  claim are_divided_from(district, grid, result.inside)
  claim are_pieces_of(none, district, grid, result.outside)

  parcels = district.parcels.map(parcel => grid.cells_of(parcel.outline))
  fields = district.fields.map(field => grid.cells_of(field.outline))
  pieces = overlay.divide(fields, parcels)
  parcel_flaws = flaws.find(parcels, pieces, piece => piece.parcel)
  field_flaws = flaws.find(fields, pieces, piece => piece.field)

  spec all_pieces = pieces
  (inside, outside) = group_by_parcel(pieces, parcels.size)
  prove every parcel, group in inside { are_pieces_of(parcel, district, grid, group) } by {
    group_covers_ground(district, grid, fields, parcels, all_pieces, parcel, group)
  }

  proof group_covers_ground(district, grid, fields, parcels, all_pieces, none, outside)
  Layout { inside, outside, parcel_flaws, field_flaws }
}

// Returns each parcel's pieces, and then those outside every parcel.
fn group_by_parcel(
  take pieces: List<Piece>,
  parcel_count: Size,
) -> (List<List<Piece>>, List<Piece>) {
  claim result.0.size == parcel_count
  claim every parcel, group in result.0 { group == pieces_in(parcel, old pieces) }
  claim result.1 == pieces_in(none, old pieces)

  var inside = List.filled(parcel_count, List<Piece>()), outside = List<Piece>()
  for at, piece in take pieces {
    invariant every parcel, group in inside { group == pieces_in(parcel, (old pieces)[..at]) }

    if piece.parcel is some(parcel) { inside[parcel].push(piece) } else { outside.push(piece) }
  }

  (inside, outside)
}

// Returns each farm's parcels, in the roll's order.
fn group_by_farm(district: District) -> List<List<Size>> {
  claim result.size == district.farm_count()
  claim every farm, group in result { group == parcels_of(farm, district) }

  var groups = List.filled(district.farm_count(), List<Size>())
  for parcel in 0..district.parcels.size {
    invariant every farm, group in groups {
      group == range_list(0, parcel).filter(each => is_in_farm(each, farm, district))
    }

    if district.farm_of(parcel) is some(farm) { groups[farm].push(parcel) }
  }

  groups
}

// Returns each farm's account and its listing.
fn audit_farms(
  district: District,
  groups: [List<Size>],
  inside: [List<Piece>],
  rights: [Acres],
  terms: Terms,
) -> (List<FarmAccount>, List<Listing>) {
  proved require are_groups_of(district, groups) and are_rights_of(district, rights)
  proved require are_divided_from(district, terms.grid(), inside)
  claim result.0.size == groups.size and are_farms_audited(district, terms, result.0, result.1)

  var accounts = List<FarmAccount>(), listings = List<Listing>()
  for farm, parcels in groups {
    invariant accounts.size == farm and are_farms_audited(district, terms, accounts, listings)

    members = parcels.map(at => Member { ground: ground_of(inside[at]), right: rights[at] })
    prove are_members_of(parcels, district, terms.grid(), members)
    found = farming.assess(members, terms)
    pieces = parcels.flat_map(at => inside[at])
    listing = Listing.of(:farm(farm), found.account.whole, found.sifted, pieces, rights)
    proof farm_is_audited(farm, district, terms, parcels, inside, members, found, pieces, listing)
    accounts.push(found.account)
    listings.push(listing)
  }

  (accounts, listings)
}

// Returns each parcel's account and its listing. A parcel in a farm has its part of the farm's
// account, and lists nothing of its own.
fn audit_parcels(
  district: District,
  groups: [List<Size>],
  farms: [FarmAccount],
  inside: [List<Piece>],
  rights: [Acres],
  terms: Terms,
) -> (List<Account>, List<Listing>) {
  proved require are_groups_of(district, groups) and are_rights_of(district, rights)
  proved require are_divided_from(district, terms.grid(), inside)
  proved require every farm, account in farms { is_farm_account_of(farm, district, terms, account) }
  claim result.0.map(account => account.right) == rights
  claim are_parcels_audited(district, terms, farms, result.0, result.1)

  var accounts = List<Account>(), listings = List<Listing>()
  for parcel, pieces in inside {
    invariant accounts.size == parcel
      and are_parcels_audited(district, terms, farms, accounts, listings)
    invariant every at, account in accounts { account.right == rights[at] }

    if district.farm_of(parcel) is some(farm) {
      place = groups[farm].find(parcel) else panic("each parcel is put in its farm")
      accounts.push(farms[farm].parcels[place])
      listings.push(Listing {})
      proof member_is_audited(
        parcel,
        farm,
        place,
        district,
        terms,
        farms,
        accounts[parcel],
        listings[parcel],
      )
    } else {
      ground = ground_of(pieces)
      found = billing.assess(ground, rights[parcel], terms)
      listing = Listing.of(:lone(parcel), found.account, found.sifted, pieces, rights)
      proof lone_parcel_is_audited(parcel, district, terms, farms, pieces, ground, found, listing)
      accounts.push(found.account)
      listings.push(listing)
    }
  }

  (accounts, listings)
}

// This ground has no account, so it's reported and charged to nobody.
fn list_outside(district: District, pieces: [Piece], rights: [Acres], terms: Terms) -> Listing {
  proved require are_pieces_of(none, district, terms.grid(), pieces)
  claim is_listing_of(none, true, district, terms, result)

  ground = ground_of(pieces)
  sifted = terms.gauge.sift(ground)
  listing = Listing.of(:outside, none, sifted, pieces, rights)
  proof holder_is_listed(none, :outside, none, district, terms, pieces, ground, sifted, listing)
  listing
}

// Fields are joined before their width is judged, so that narrow ones side by side aren't forgiven.
fn ground_of(pieces: [Piece]) -> Region {
  claim every x: Int, y: Int { result.has(x, y) == (times_counted(pieces, x, y) > 0) }

  Region.union(pieces.map(piece => piece.cells))
}

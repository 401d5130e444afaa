// The lemmas that show each tract to be listed rightly, and to stay so once they're all joined.
part of audit

// Whether the listing is right for a lone parcel, or for outside them all, and has nothing else.
spec fn is_listing_of(
  holder: Size?,
  is_unbilled: Bool,
  district: District,
  terms: Terms,
  listing: Listing,
) -> Bool {
  listed_in(holder, listing).is_of(holder, is_unbilled, district, terms)
    and lists_only(holder, listing)
}

spec fn lists_only(holder: Size?, listing: Listing) -> Bool {
  (every other: Size? { other == holder or listed_in(other, listing) == Listed {} })
    and every farm: Size { unbilled_in(:farm(farm), listing.patches) == 0 }
}

spec fn are_farms_audited(
  district: District,
  terms: Terms,
  farms: [FarmAccount],
  listings: [Listing],
) -> Bool {
  listings.size == farms.size and every farm, account in farms {
    is_farm_account_of(farm, district, terms, account)
      and is_farm_listing_of(farm, district, terms, account, listings[farm])
  }
}

// Whether the listing is right for the farm's parcels and its patches, and has nothing else.
spec fn is_farm_listing_of(
  farm: Size,
  district: District,
  terms: Terms,
  account: FarmAccount,
  listing: Listing,
) -> Bool {
  opaque
  lists_farm_patches(farm, district, terms, account, unbilled_in(:farm(farm), listing.patches))
    and (every other: Size {
      other == farm or unbilled_in(:farm(other), listing.patches) == 0
    })
    and (every place, parcel in parcels_of(farm, district) {
      listed_in(parcel, listing).is_of_member(farm, place, district, terms, account)
    })
    and every holder: Size? {
      (holder is some(parcel) and is_in_farm(parcel, farm, district))
        or listed_in(holder, listing) == Listed {}
    }
}

spec fn are_parcels_audited(
  district: District,
  terms: Terms,
  farms: [FarmAccount],
  accounts: [Account],
  listings: [Listing],
) -> Bool {
  listings.size == accounts.size and every parcel, account in accounts {
    is_parcel_audited(parcel, district, terms, farms, account, listings[parcel])
  }
}

spec fn is_parcel_audited(
  parcel: Size,
  district: District,
  terms: Terms,
  farms: [FarmAccount],
  account: Account,
  listing: Listing,
) -> Bool {
  opaque
  lists_only(parcel, listing)
    and if district.farm_of(parcel) is some(farm) {
      listed_in(parcel, listing) == Listed {}
        and farm < farms.size
        and any place, each in parcels_of(farm, district) {
          each == parcel and farms[farm].parcels.get(place) == account
        }
    } else {
      is_entry_of(parcel, district, terms, farms, account, listed_in(parcel, listing))
    }
}

proof fn holder_is_listed(
  holder: Size?,
  tract: Tract,
  account: Account?,
  district: District,
  terms: Terms,
  pieces: [Piece],
  ground: Region,
  sifted: Sifted,
  listed: Listing,
) {
  require if holder is some(parcel) { tract == :lone(parcel) } else { tract == :outside }
  require are_pieces_of(holder, district, terms.grid(), pieces)
  require is_ground_of(holder, district, terms.grid(), ground), terms.gauge.sifts_to(ground, sifted)
  require listing.are_portions_of(pieces, sifted.sliver_cells, listed.portions)
  require listing.are_patches_of(tract, account, sifted, listed.patches)

  claim is_listing_of(holder, has_unbilled_patches(account), district, terms, listed)

  sifted_counts_add_up(pieces, ground, sifted)
  prove pieces_in(holder, pieces) == pieces
  prove every other: Size? { other == holder or listed_in(other, listed) == Listed {} } by {
    prove other == holder or pieces_in(other, pieces).is_empty()
  }
}

proof fn lone_parcel_is_audited(
  parcel: Size,
  district: District,
  terms: Terms,
  farms: [FarmAccount],
  pieces: [Piece],
  ground: Region,
  found: Assessment,
  listed: Listing,
) {
  require parcel < district.parcels.size, district.farm_of(parcel) is none
  require are_pieces_of(parcel, district, terms.grid(), pieces)
  require is_ground_of(parcel, district, terms.grid(), ground), found.is_of(ground, terms)
  require found.account.right.units == right_of(parcel, district)
  require listing.are_portions_of(pieces, found.sifted.sliver_cells, listed.portions)
  require listing.are_patches_of(:lone(parcel), found.account, found.sifted, listed.patches)

  claim is_parcel_audited(parcel, district, terms, farms, found.account, listed)

  holder_is_listed(
    parcel,
    :lone(parcel),
    found.account,
    district,
    terms,
    pieces,
    ground,
    found.sifted,
    listed,
  )
}

proof fn member_is_audited(
  parcel: Size,
  farm: Size,
  place: Size,
  district: District,
  terms: Terms,
  farms: [FarmAccount],
  account: Account,
  listed: Listing,
) {
  require district.farm_of(parcel) == farm, parcels_of(farm, district).get(place) == parcel
  require farm < farms.size, is_farm_account_of(farm, district, terms, farms[farm])
  require farms[farm].parcels.get(place) == account
  require listed.portions.is_empty(), listed.patches.is_empty()

  claim is_parcel_audited(parcel, district, terms, farms, account, listed)
  claim parcel < district.parcels.size and account.right.units == right_of(parcel, district)
}

proof fn farm_is_audited(
  farm: Size,
  district: District,
  terms: Terms,
  parcels: [Size],
  inside: [List<Piece>],
  members: List<Member>,
  found: FarmAssessment,
  pieces: [Piece],
  listed: Listing,
) {
  require parcels == parcels_of(farm, district), are_divided_from(district, terms.grid(), inside)
  require is_assessment_of(farm, district, terms, members, found)
  require pieces == parcels.flat_map(at => inside[at])
  require listing.are_portions_of(pieces, found.sifted.sliver_cells, listed.portions)
  require listing.are_patches_of(:farm(farm), found.account.whole, found.sifted, listed.patches)

  claim is_farm_account_of(farm, district, terms, found.account)
  claim is_farm_listing_of(farm, district, terms, found.account, listed)

  prove every ground: Region {
    if found.sifted.divides(ground) {
      found.sifted.patch_cells.size() == found.sifted.patches.sum(each => each.cells.size())
    }
  } by {
    patches_add_up(ground, found.sifted)
  }

  prove every place, parcel in parcels_of(farm, district) {
    listed_in(parcel, listed).is_of_member(farm, place, district, terms, found.account)
  } by {
    pieces_keep_their_parcels(parcels, inside, parcel)
    member_is_listed(farm, place, district, terms, members, found, pieces, listed)
  }

  prove every holder: Size? {
    (holder is some(parcel) and is_in_farm(parcel, farm, district))
      or listed_in(holder, listed) == Listed {}
  }
}

proof fn pieces_keep_their_parcels(parcels: [Size], inside: [List<Piece>], holder: Size?) {
  require every parcel in parcels { parcel < inside.size and parcels.count_of(parcel) == 1 }
  require every parcel, pieces in inside {
    every piece in pieces { piece.parcel == parcel }
  }

  decreases parcels.size

  spec own = pieces_in(holder, parcels.flat_map(at => inside[at]))
  claim if holder is some(parcel) and parcels.has(parcel) {
    own == inside[parcel]
  } else {
    own.is_empty()
  }

  if parcels.last() is some(last) {
    pieces_keep_their_parcels(parcels[..parcels.size - 1], inside, holder)
    prove if holder == last {
      pieces_in(holder, inside[last]) == inside[last]
    } else {
      pieces_in(holder, inside[last]).is_empty()
    }
  }
}

proof fn member_is_listed(
  farm: Size,
  place: Int,
  district: District,
  terms: Terms,
  members: List<Member>,
  found: FarmAssessment,
  pieces: [Piece],
  listed: Listing,
) {
  spec parcels = parcels_of(farm, district)

  require 0 <= place < parcels.size, is_assessment_of(farm, district, terms, members, found)
  require are_pieces_of(parcels[place], district, terms.grid(), pieces_in(parcels[place], pieces))
  require listing.are_portions_of(pieces, found.sifted.sliver_cells, listed.portions)
  require unbilled_in(:lone(parcels[place]), listed.patches) == 0

  claim listed_in(parcels[place], listed).is_of_member(farm, place, district, terms, found.account)

  (ground, own) = (members[place].ground, pieces_in(parcels[place], pieces))
  region.counts_of_parts_add_up(ground, own.map(piece => piece.cells))
  prove farming.is_area_in_both(
    ground,
    found.sifted.sliver_cells,
    terms.grid(),
    found.account.parcels[place].usage.slivers,
  )
  prove every common: Region {
    if farming.is_in_both(ground, found.sifted.sliver_cells, common) {
      listing.is_cover_of(own, found.sifted.sliver_cells, common)
    }
  }
}

proof fn listings_join(
  district: District,
  terms: Terms,
  farms: [FarmAccount],
  accounts: [Account],
  of_farms: [Listing],
  of_parcels: [Listing],
  outside: Listing,
  joined: Listing,
) {
  require are_farms_audited(district, terms, farms, of_farms)
  require are_parcels_audited(district, terms, farms, accounts, of_parcels)
  require is_listing_of(none, true, district, terms, outside)
  require joined.is_sum_of(of_farms + of_parcels + [outside])

  claim is_listed_rightly(district, terms, farms, accounts, joined)

  parts = of_farms + of_parcels + [outside]
  prove listed_in(none, joined) == listed_in(none, outside) by {
    one_part_lists_holder(parts, joined, parts.size - 1, none)
  }

  prove every parcel, account in accounts {
    is_entry_of(parcel, district, terms, farms, account, listed_in(parcel, joined))
  } by {
    if district.farm_of(parcel) is some(farm) {
      one_part_lists_holder(parts, joined, farm, parcel)
    } else {
      one_part_lists_holder(parts, joined, farms.size + parcel, parcel)
    }
  }

  prove every farm, account in farms {
    lists_farm_patches(farm, district, terms, account, unbilled_in(:farm(farm), joined.patches))
  } by {
    one_number_is_sum(parts.map(part => unbilled_in(:farm(farm), part.patches)), farm)
  }
}

proof fn one_part_lists_holder(parts: [Listing], joined: Listing, own: Int, holder: Size?) {
  require joined.is_sum_of(parts), 0 <= own < parts.size
  require every at, part in parts { at == own or listed_in(holder, part) == Listed {} }

  claim listed_in(holder, joined) == listed_in(holder, parts[own])

  tract: Tract = if holder is some(parcel) { :lone(parcel) } else { :outside }
  one_number_is_sum(parts.map(part => watered_in(holder, part.portions)), own)
  one_number_is_sum(parts.map(part => forgiven_in(holder, part.portions)), own)
  one_number_is_sum(parts.map(part => unbilled_in(tract, part.patches)), own)
}

proof fn one_number_is_sum(numbers: [Int], own: Int) {
  require 0 <= own < numbers.size, every at, number in numbers { at == own or number == 0 }

  claim numbers.sum() == numbers[own]
}

// Whether the pieces have each cell of the ground once, and no other cell.
spec fn tile(pieces: [Piece], ground: Region) -> Bool {
  every x: Int, y: Int { times_counted(pieces, x, y) == Int(ground.has(x, y)) }
}

proof fn sifted_counts_add_up(pieces: [Piece], ground: Region, sifted: Sifted) {
  require tile(pieces, ground), sifted.divides(ground)

  claim ground.size() == pieces.sum(piece => piece.cells.size())
  claim ground.size() - sifted.sliver_cells.size() == sifted.patches.sum(each => each.cells.size())

  region.counts_of_parts_add_up(ground, pieces.map(piece => piece.cells))
  patches_add_up(ground, sifted)
  region.counts_add_up(ground, sifted.patch_cells, sifted.sliver_cells)
}

proof fn patches_add_up(ground: Region, sifted: Sifted) {
  require sifted.divides(ground)

  claim sifted.patch_cells.size() == sifted.patches.sum(each => each.cells.size())

  region.counts_of_parts_add_up(sifted.patch_cells, sifted.patches.map(patch => patch.cells))
}

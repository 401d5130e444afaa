// Runs the whole comparison, from the clerk's records to the facts that the report prints.
part promises, proofs/audit

import ./billing { Account, Assessment, Terms }
import ./connected { share_an_edge }
import ./farming { FarmAccount, FarmAssessment, Member }
import ./flaws { Flaws }
import ./grid { Grid }
import ./overlay { Piece, is_first_holder, times_counted }
import ./records { District, Field }
import ./region { Region, Spot, any_has }
import ./rights
import ./slivers { Patch, Sifted }
import ./units { Acres }
import ./proofs/width { Strip }

// What a field waters in one parcel, or outside them all, and the part of that which is forgiven.
pub data Portion { field: Size, parcel: Size?, cell_count: Int, slivers: Spot? }

// A wide patch outside every parcel, or in a lone parcel or a farm that waters more than its right.
// A farm's are all listed at its first `parcel`, whichever ones they lie in.
pub data UnbilledPatch { parcel: Size?, lies_in: List<Size>, fields: List<Size>, spot: Spot }

// Fields, parcels and farms are named by their positions in the District. Each parcel has one
// account, and so has each farm.
pub data Audit {
  accounts: List<Account> = [],
  farms: List<FarmAccount> = [],
  portions: List<Portion> = [],
  patches: List<UnbilledPatch> = [],
  parcel_flaws: Flaws = Flaws {},
  field_flaws: Flaws = Flaws {},
}

pub fn run(district: District, terms: Terms) -> Audit {
  claim fails == any parcel in 0..district.parcels.size { right_of(parcel, district) < 0 }
  claim if succeeds {
    result.accounts.size == district.parcels.size and every parcel, account in result.accounts {
      account.right.units == right_of(parcel, district)
    }
  }

  claim if succeeds {
    result.farms.size == district.farm_count()
      and every farm, account in result.farms { is_farm_account_of(farm, district, terms, account) }
  }

  // Transfers make and lose no acreage.
  claim if succeeds {
    result.accounts.sum(account => account.right.units)
      == district.parcels.sum(parcel => parcel.paid.units)
  }

  // Each parcel is billed on its own or as part of its farm. Each watered cell is listed once, and
  // unbilled ground is all listed as patches or slivers.
  claim if succeeds {
    result.listed_in(none).is_of(none, true, district, terms)
      and every parcel, account in result.accounts {
        is_entry_of(parcel, district, terms, result.farms, account, result.listed_in(parcel))
      }
  }

  rights = rights.after_transfers(district.parcels.map(parcel => parcel.paid), district.transfers)
  parcels = district.parcels.map(parcel => terms.grid().cells_of(parcel.outline))
  fields = district.fields.map(field => terms.grid().cells_of(field.outline))
  divided = overlay.divide(fields, parcels)
  var audit = Audit {
    parcel_flaws: flaws.find(parcels, divided, piece => piece.parcel),
    field_flaws: flaws.find(fields, divided, piece => piece.field),
  }

  spec all_pieces = divided
  (inside, outside) = group_by_parcel(divided, parcels.size)
  prove every parcel, pieces in inside {
    tile_ground_of(parcel, district, terms.grid(), pieces)
  } by {
    group_covers_ground(district, terms.grid(), fields, parcels, all_pieces, parcel, pieces)
  }

  farms = audit_farms(district, inside, rights, terms)
  audit.farms = farms.map(farm => farm.account)
  spec farm_accounts = audit.farms
  for parcel, pieces in inside {
    invariant audit.accounts.size == parcel and audit.farms == farm_accounts
    invariant every at, account in audit.accounts { account.right == rights[at] }
    invariant audit.accounts.sum(account => account.right.units)
      == rights[..parcel].sum(right => right.units)

    invariant every at, account in audit.accounts {
      is_entry_of(at, district, terms, farm_accounts, account, audit.listed_in(at))
    }

    invariant every holder: Size? {
      (holder is some(at) and at < parcel) or audit.listed_in(holder) == Listed {}
    }

    if district.farm_of(parcel) is some(farm) {
      place = farms[farm].parcels.find(parcel) else panic("each parcel is put in its farm")
      audit.add_member(parcel, pieces, farms[farm], place)
      proof member_is_entered(
        parcel,
        farm,
        place,
        district,
        terms,
        pieces,
        farms[farm],
        farm_accounts,
        audit.accounts[parcel],
        audit.listed_in(parcel),
      )
      continue
    }

    ground = ground_of(pieces)
    prove is_ground_of(parcel, district, terms.grid(), ground)
    assessment = billing.assess(ground, rights[parcel], terms)
    Assessment { sifted, account } = assessment
    audit.accounts.push(account)
    audit.list(parcel, pieces, sifted, has_unbilled_patches(account))
    prove audit.listed_in(parcel).is_of(parcel, has_unbilled_patches(account), district, terms)
    prove is_entry_of(parcel, district, terms, farm_accounts, account, audit.listed_in(parcel))
  }

  ground = ground_of(outside)
  proof group_covers_ground(district, terms.grid(), fields, parcels, all_pieces, none, outside)
  audit.list(none, outside, terms.gauge.sift(ground), is_unbilled: true)

  audit.portions.sort_by(portion => portion.field)
  audit
}

// With no right, even a patch whose area rounds to nothing is unpaid.
pub fn has_unbilled_patches(account: Account) -> Bool {
  // `run`'s claim relies on this, so no unbilled patch may be hidden, and no paid one listed.
  claim if account.finding is :unbilled(_) { result } else { result == (account.right == 0) }

  account.right == 0 or account.finding is :unbilled(_)
}

spec fn pieces_in(holder: Size?, pieces: [Piece]) -> [Piece] {
  pieces.filter(piece => piece.parcel == holder)
}

// Returns each parcel's pieces, and then those outside every parcel.
fn group_by_parcel(
  take pieces: List<Piece>,
  parcel_count: Size,
) -> (List<List<Piece>>, List<Piece>) {
  claim result.0.size == parcel_count
  claim every parcel, group in result.0 { group == pieces_in(parcel, old pieces) }
  claim result.1 == pieces_in(none, old pieces)

  var inside = List.filled(parcel_count, List<Piece>()), outside = List<Piece>()
  for at, piece in take pieces {
    invariant every parcel, group in inside { group == pieces_in(parcel, (old pieces)[..at]) }

    if piece.parcel is some(parcel) { inside[parcel].push(piece) } else { outside.push(piece) }
  }

  (inside, outside)
}

// Returns each farm's parcels, in the roll's order.
fn group_by_farm(district: District) -> List<List<Size>> {
  claim result.size == district.farm_count()
  claim every farm, group in result { group == parcels_of(farm, district) }

  var groups = List.filled(district.farm_count(), List<Size>())
  for parcel in 0..district.parcels.size {
    invariant every farm, group in groups {
      group == range_list(0, parcel).filter(each => is_in_farm(each, farm, district))
    }

    if district.farm_of(parcel) is some(farm) { groups[farm].push(parcel) }
  }

  groups
}

// What's kept of a farm's assessment, so that its parcels can be listed in their turns on the roll.
data FarmAudit {
  parcels: List<Size>,
  account: FarmAccount,
  sliver_cells: Region,
  patches: List<UnbilledPatch>,
}

fn audit_farms(
  district: District,
  inside: [List<Piece>],
  rights: [Acres],
  terms: Terms,
) -> List<FarmAudit> {
  proved require are_divided_from(district, terms.grid(), inside, rights)
  claim result.size == district.farm_count()
  claim every farm, found in result { found.is_of(farm, district, terms) }

  var farms = List<FarmAudit>()
  for farm, parcels in group_by_farm(district) {
    invariant farms.size == farm and every at, found in farms { found.is_of(at, district, terms) }

    members = parcels.map(at => Member { ground: ground_of(inside[at]), right: rights[at] })
    prove are_members_of(parcels, district, terms.grid(), members)
    assessment = farming.assess(members, terms)
    prove is_assessment_of(farm, district, terms, members, assessment)
    patches = list_farm_patches(assessment, parcels, inside, rights)
    found = FarmAudit {
      parcels,
      account: assessment.account,
      sliver_cells: assessment.sifted.sliver_cells,
      patches,
    }

    prove found.is_of(farm, district, terms)
    farms.push(found)
  }

  farms
}

fn list_farm_patches(
  assessment: FarmAssessment,
  parcels: [Size],
  inside: [List<Piece>],
  rights: [Acres],
) -> List<UnbilledPatch> {
  claim every patch in result { patch.parcel == parcels.first() }
  claim every ground: Region {
    if assessment.sifted.divides(ground) {
      lists_rightly(result.sum(patch => patch.spot.cell_count), assessment)
    }
  } by {
    patches_add_up(ground, assessment.sifted)
  }

  is_unbilled = has_unbilled_patches(assessment.account.whole)
  if not is_unbilled and assessment.account.whole.finding is not :thin_excess(_) { return [] }
  pieces = parcels.flat_map(at => inside[at])
  var patches = List<UnbilledPatch>()
  for done, patch in assessment.sifted.patches {
    invariant if is_unbilled {
      patches.sum(each => each.spot.cell_count)
        == assessment.sifted.patches[..done].sum(each => each.cells.size())
    }

    found = locate(patch, parcels.first(), pieces)

    // A large farm's margin could hide a whole field, so one on unpaid parcels is still listed.
    if is_unbilled or found.lies_in.all(at => rights[at] == 0) { patches.push(found) }
  }

  patches
}

// `place` is the parcel's among the farm's.
fn Audit.add_member(edit self, parcel: Size, pieces: [Piece], farm: FarmAudit, place: Size) {
  proved require if place == 0 {
    every patch in farm.patches { patch.parcel == parcel }
  }

  proved require @listed_in(parcel) == Listed {}
  claim @farms == old @farms and @accounts == old @accounts + [farm.account.parcels[place]]
  claim every other: Size? {
    other == parcel or @listed_in(other) == (old self).listed_in(other)
  }

  claim @listed_in(parcel).is_part_of(farm, place, pieces)

  @accounts.push(farm.account.parcels[place])
  @add_portions(parcel, pieces, farm.sliver_cells)
  if place == 0 { @patches.extend(farm.patches) }
}

// Fields are joined before their width is judged, so that narrow ones side by side aren't forgiven.
fn ground_of(pieces: [Piece]) -> Region {
  claim every x: Int, y: Int { result.has(x, y) == (times_counted(pieces, x, y) > 0) }

  Region.union(pieces.map(piece => piece.cells))
}

fn Audit.list(edit self, parcel: Size?, pieces: [Piece], sifted: Sifted, is_unbilled: Bool) {
  claim @accounts == old @accounts and @farms == old @farms
  claim every other: Size? {
    other == parcel or @listed_in(other) == (old self).listed_in(other)
  }

  claim every ground: Region {
    if tile(pieces, ground)
        and sifted.divides(ground)
        and (old self).listed_in(parcel) == Listed {} {
      (watered, forgiven) = (ground.size(), sifted.sliver_cells.size())
      @listed_in(parcel)
        == Listed { watered, forgiven, unbilled: if is_unbilled { watered - forgiven } else { 0 } }
    }
  } by {
    sifted_counts_add_up(pieces, ground, sifted)
    prove is_cover_of(pieces, sifted.sliver_cells, sifted.sliver_cells)
  }

  @add_portions(parcel, pieces, sifted.sliver_cells)
  if is_unbilled { @add_patches(parcel, pieces, sifted) }
}

fn Audit.add_portions(edit self, parcel: Size?, pieces: [Piece], forgiven: Region) {
  spec was = (old self).listed_in(parcel)
  claim @accounts == old @accounts and @farms == old @farms and @patches == old @patches
  claim every other: Size? {
    other == parcel or @listed_in(other) == (old self).listed_in(other)
  }

  claim @listed_in(parcel).watered == was.watered + pieces.sum(piece => piece.cells.size())
  claim every own: Region {
    if is_cover_of(pieces, forgiven, own) {
      @listed_in(parcel).forgiven == was.forgiven + own.size()
    }
  }

  spec var sliver_parts: [Region] = []
  for at, Piece { field, cells, .. } in pieces {
    invariant @listed_in(parcel).watered
      == was.watered + pieces[..at].sum(piece => piece.cells.size())
    invariant @listed_in(parcel).forgiven == was.forgiven + sliver_parts.sum(part => part.size())
    invariant every x: Int, y: Int {
      sliver_parts.count(part => part.has(x, y))
        == if forgiven.has(x, y) { times_counted(pieces[..at], x, y) } else { 0 }
    }

    sliver_cells = cells.intersection(forgiven)
    spec sliver_parts = sliver_parts + [sliver_cells]
    @portions.push(Portion {
      field,
      parcel,
      cell_count: cells.cell_count(),
      slivers: sliver_cells.spot(),
    })
  }

  prove every own: Region {
    if is_cover_of(pieces, forgiven, own) { sliver_parts.sum(part => part.size()) == own.size() }
  } by {
    region.counts_of_parts_add_up(own, sliver_parts)
  }
}

fn Audit.add_patches(edit self, parcel: Size?, pieces: [Piece], sifted: Sifted) {
  spec was = (old self).listed_in(parcel).unbilled
  claim @accounts == old @accounts and @farms == old @farms and @portions == old @portions
  claim every other: Size? {
    other == parcel or @listed_in(other) == (old self).listed_in(other)
  }

  claim @listed_in(parcel).unbilled == was + sifted.patches.sum(each => each.cells.size())

  for patch in sifted.patches { @patches.push(locate(patch, parcel, pieces)) }
}

fn locate(patch: Patch, parcel: Size?, pieces: [Piece]) -> UnbilledPatch {
  claim result.parcel == parcel and result.spot.cell_count == patch.cells.size()

  var lies_in = List<Size>(), fields = List<Size>()
  for piece in pieces {
    if piece.cells.intersection(patch.cells).is_empty() { continue }
    if piece.parcel is some(holder) { lies_in.push(holder) }
    fields.push(piece.field)
  }

  spot = Spot { cell_count: patch.cells.cell_count(), cell: patch.inner_cell }
  UnbilledPatch { parcel, lies_in: each_once(lies_in), fields: each_once(fields), spot }
}

fn each_once(take positions: List<Size>) -> List<Size> {
  positions.sort()
  positions.dedup()
  positions
}

// What an audit promises, in terms of the clerk's own outlines. `run` claims that it keeps these.
part of audit

pub spec fn is_watered(fields: [Field], grid: Grid, x: Int, y: Int) -> Bool {
  fields.any(field => field.outline.contains(grid.middle(x), grid.middle(y)))
}

// Whether a field contains the cell's center, and `holder` is the first parcel that does, if any.
pub spec fn is_watered_in(holder: Size?, district: District, grid: Grid, x: Int, y: Int) -> Bool {
  opaque
  first = district.parcels.find_where(each => each.outline.contains(grid.middle(x), grid.middle(y)))
  holder == first and is_watered(district.fields, grid, x, y)
}

pub spec fn is_ground_of(holder: Size?, district: District, grid: Grid, ground: Region) -> Bool {
  every x: Int, y: Int {
    ground.has(x, y) == is_watered_in(holder, district, grid, x, y)
  }
}

// Whether the account has the parcel's own right, and was assessed on its own watered ground.
pub spec fn is_account_of(
  parcel: Size,
  district: District,
  terms: Terms,
  account: Account,
) -> Bool {
  opaque
  parcel < district.parcels.size
    and account.right.units == right_of(parcel, district)
    and any ground: Region, assessment: Assessment {
      is_ground_of(parcel, district, terms.grid(), ground)
        and assessment.is_of(ground, terms)
        and assessment.account == account
    }
}

// A farm's parcels, in the roll's order.
pub spec fn parcels_of(farm: Size, district: District) -> [Int] {
  claim every parcel in result { 0 <= parcel < district.parcels.size }

  range_list(0, district.parcels.size).filter(parcel => is_in_farm(parcel, farm, district))
}

pub spec fn is_in_farm(parcel: Int, farm: Size, district: District) -> Bool {
  0 <= parcel < district.parcels.size and district.farm_of(parcel) == farm
}

// Whether the members have these parcels' own rights and their own watered ground.
pub spec fn are_members_of(
  parcels: [Int],
  district: District,
  grid: Grid,
  members: [Member],
) -> Bool {
  members.size == parcels.size and every at, parcel in parcels {
    0 <= parcel < district.parcels.size
      and members[at].right.units == right_of(parcel, district)
      and is_ground_of(parcel, district, grid, members[at].ground)
  }
}

pub spec fn is_assessment_of(
  farm: Size,
  district: District,
  terms: Terms,
  members: [Member],
  assessment: FarmAssessment,
) -> Bool {
  are_members_of(parcels_of(farm, district), district, terms.grid(), members)
    and assessment.is_of(members, terms)
}

// Whether the farm was assessed on its own parcels' rights and watered ground.
pub spec fn is_farm_account_of(
  farm: Size,
  district: District,
  terms: Terms,
  account: FarmAccount,
) -> Bool {
  opaque
  any members: List<Member>, assessment: FarmAssessment {
    is_assessment_of(farm, district, terms, members, assessment) and assessment.account == account
  }
}

// Whether the listing is right for the ground outside the parcels, for each parcel, and for each
// farm's patches.
pub spec fn is_listed_rightly(
  district: District,
  terms: Terms,
  farms: [FarmAccount],
  accounts: [Account],
  listing: Listing,
) -> Bool {
  listed_in(none, listing).is_of(none, true, district, terms)
    and (every parcel, account in accounts {
      is_entry_of(parcel, district, terms, farms, account, listed_in(parcel, listing))
    })
    and every farm, account in farms {
      lists_farm_patches(farm, district, terms, account, unbilled_in(:farm(farm), listing.patches))
    }
}

// Whether a parcel that stands alone has an account and a listing of its own. One in a farm has its
// part of that farm's.
pub spec fn is_entry_of(
  parcel: Size,
  district: District,
  terms: Terms,
  farms: [FarmAccount],
  account: Account,
  listed: Listed,
) -> Bool {
  opaque
  if district.farm_of(parcel) is some(farm) {
    farm < farms.size and any place, each in parcels_of(farm, district) {
      each == parcel
        and farms[farm].parcels.get(place) == account
        and listed.is_of_member(farm, place, district, terms, farms[farm])
    }
  } else {
    is_account_of(parcel, district, terms, account)
      and listed.is_of(parcel, has_unbilled_patches(account), district, terms)
  }
}

pub spec fn right_of(parcel: Int, district: District) -> Int {
  require 0 <= parcel < district.parcels.size

  district.parcels[parcel].paid.units
    + rights.received(district.transfers, parcel)
    - rights.sent(district.transfers, parcel)
}

// How many cells an audit lists in one parcel, or outside them all.
pub spec data Listed { watered: Int = 0, forgiven: Int = 0, unbilled: Int = 0 }

// A farm's patches belong to none of its parcels, so they aren't counted here.
pub spec fn listed_in(holder: Size?, listing: Listing) -> Listed {
  Listed {
    watered: watered_in(holder, listing.portions),
    forgiven: forgiven_in(holder, listing.portions),
    unbilled: unbilled_in(
      if holder is some(parcel) { :lone(parcel) } else { :outside },
      listing.patches,
    ),
  }
}

// Whether these are the holder's watered cells, its slivers, and its patches if they're unbilled.
pub spec fn Listed.is_of(
  self,
  holder: Size?,
  is_unbilled: Bool,
  district: District,
  terms: Terms,
) -> Bool {
  opaque
  any ground: Region, sifted: Sifted {
    is_ground_of(holder, district, terms.grid(), ground)
      and terms.gauge.sifts_to(ground, sifted)
      and @watered == ground.size()
      and @forgiven == sifted.sliver_cells.size()
      and @unbilled == if is_unbilled { @watered - @forgiven } else { 0 }
  }
}

// Whether these are a member's watered cells, and those of them that are its farm's slivers.
pub spec fn Listed.is_of_member(
  self,
  farm: Size,
  place: Int,
  district: District,
  terms: Terms,
  account: FarmAccount,
) -> Bool {
  opaque
  any members: List<Member>, assessment: FarmAssessment, sliver_cells: Region {
    is_assessment_of(farm, district, terms, members, assessment)
      and assessment.account == account
      and 0 <= place < members.size
      and farming.is_in_both(members[place].ground, assessment.sifted.sliver_cells, sliver_cells)
      and @watered == members[place].ground.size()
      and @forgiven == sliver_cells.size()
      and @unbilled == 0
  }
}

// Whether a farm lists all of its patches if they're unbilled, and otherwise none, unless its
// excess is too thin to trust.
pub spec fn lists_farm_patches(
  farm: Size,
  district: District,
  terms: Terms,
  account: FarmAccount,
  cell_count: Int,
) -> Bool {
  opaque
  any members: List<Member>, assessment: FarmAssessment {
    is_assessment_of(farm, district, terms, members, assessment)
      and assessment.account == account
      and if has_unbilled_patches(account.whole) {
        cell_count == assessment.sifted.patch_cells.size()
      } else {
        cell_count == 0 or account.whole.finding is :thin_excess(_)
      }
  }
}

// Whether the field's cells are all in the strip, and none is on or next to one of the others'.
pub spec fn is_alone_in(strip: Strip, field: Field, others: [Field], grid: Grid) -> Bool {
  every x: Int, y: Int {
    if field.outline.contains(grid.middle(x), grid.middle(y)) {
      strip.contains(grid.middle(x), grid.middle(y)) and every u: Int, v: Int {
        if (u == x and v == y) or share_an_edge(x, y, u, v) { not is_watered(others, grid, u, v) }
      }
    }
  }
}

// Adding a separate field that's narrower than the stated error changes no parcel's charge.
pub proof fn narrow_field_costs_nothing(
  terms: Terms,
  before: District,
  after: District,
  field: Size,
  strip: Strip,
  parcel: Size,
  was: Account,
  now: Account,
) {
  require field < after.fields.size, before.fields == after.fields.without(field)
  require before.parcels == after.parcels, before.transfers == after.transfers
  require strip.is_narrower_than(terms.gauge.error.units)
  require is_alone_in(strip, after.fields[field], before.fields, terms.grid())
  require is_account_of(parcel, before, terms, was), is_account_of(parcel, after, terms, now)

  claim now.charge == was.charge

  prove every rest: Region, ground: Region, of_rest: Assessment, of_ground: Assessment {
    if is_ground_of(parcel, before, terms.grid(), rest)
        and of_rest.is_of(rest, terms)
        and is_ground_of(parcel, after, terms.grid(), ground)
        and of_ground.is_of(ground, terms)
        and of_rest.account.right == of_ground.account.right {
      of_ground.account.charge == of_rest.account.charge
    }
  } by {
    field_adds_to_parcel(before, after, field, terms.grid(), parcel, rest, ground)
    field_adds_only_slivers(terms.gauge, before, after, field, strip, rest, ground)
    billing.sliver_costs_nothing(terms, rest, ground, of_rest, of_ground)
  }
}

// Nor does it change the charge of any parcel in a farm.
pub proof fn narrow_field_costs_a_farm_nothing(
  terms: Terms,
  before: District,
  after: District,
  field: Size,
  strip: Strip,
  farm: Size,
  was: FarmAccount,
  now: FarmAccount,
) {
  require field < after.fields.size, before.fields == after.fields.without(field)
  require before.parcels == after.parcels, before.transfers == after.transfers
  require parcels_of(farm, before) == parcels_of(farm, after)
  require strip.is_narrower_than(terms.gauge.error.units)
  require is_alone_in(strip, after.fields[field], before.fields, terms.grid())
  require is_farm_account_of(farm, before, terms, was), is_farm_account_of(farm, after, terms, now)

  claim now.is_charged_as(was)

  prove every fewer: List<Member>, more: List<Member>, of_fewer: FarmAssessment, of_more: FarmAssessment {
    if is_assessment_of(farm, before, terms, fewer, of_fewer)
        and is_assessment_of(farm, after, terms, more, of_more) {
      of_more.account.is_charged_as(of_fewer.account)
    }
  } by {
    prove every rest: Region, ground: Region {
      if farming.is_joined_from(fewer, rest) and farming.is_joined_from(more, ground) {
        terms.gauge.adds_only_slivers(rest, ground) and farming.adds_only_outside(rest, fewer, more)
      }
    } by {
      parcels = parcels_of(farm, before)
      field_adds_to_farm(before, after, field, terms.grid(), parcels, fewer, more, rest, ground)
      field_adds_only_slivers(terms.gauge, before, after, field, strip, rest, ground)
    }

    farming.sliver_costs_nothing(terms, fewer, more, of_fewer, of_more)
  }
}

// A parcel that stands alone has the same account, whatever farms there are around it.
pub proof fn farms_change_no_lone_account(
  terms: Terms,
  before: District,
  after: District,
  parcel: Size,
  was: Account,
  now: Account,
) {
  require before.parcels == after.parcels, before.fields == after.fields
  require before.transfers == after.transfers
  require is_account_of(parcel, before, terms, was), is_account_of(parcel, after, terms, now)

  claim now == was

  prove every ground: Region, same: Region, of_ground: Assessment, of_same: Assessment {
    if is_ground_of(parcel, before, terms.grid(), ground)
        and of_ground.is_of(ground, terms)
        and is_ground_of(parcel, after, terms.grid(), same)
        and of_same.is_of(same, terms)
        and of_ground.account.right == of_same.account.right {
      of_same.account == of_ground.account
    }
  } by {
    prove ground.is_same_as(same)
    billing.ground_decides_account(terms, ground, same, of_ground, of_same)
  }
}

// Nor does gathering change it.
pub proof fn gathering_changes_no_lone_account(
  plain: Terms,
  terms: Terms,
  district: District,
  parcel: Size,
  was: Account,
  now: Account,
) {
  require terms.differ_only_in_gathering(plain)
  require is_account_of(parcel, district, plain, was), is_account_of(parcel, district, terms, now)

  claim now == was

  farms_change_no_lone_account(terms, district, district, parcel, was, now)
}

// Gathering changes no farm's finding and no dry share. It moves unbilled acres only within the
// farm, and charges no parcel that has no share without it.
pub proof fn gathering_moves_only_a_farms_shares(
  plain: Terms,
  terms: Terms,
  district: District,
  farm: Size,
  was: FarmAccount,
  now: FarmAccount,
) {
  require plain.gather == 0, terms.differ_only_in_gathering(plain)
  require is_farm_account_of(farm, district, plain, was)
  require is_farm_account_of(farm, district, terms, now)

  claim now.is_gathered_from(was, terms)

  prove every members: List<Member>, same: List<Member>, of_members: FarmAssessment, of_same: FarmAssessment {
    if is_assessment_of(farm, district, plain, members, of_members)
        and is_assessment_of(farm, district, terms, same, of_same) {
      of_same.account.is_gathered_from(of_members.account, terms)
    }
  } by {
    farming.gathering_moves_only_shares(plain, terms, members, same, of_members, of_same)
  }
}

// Any point on the map, in thousandths of a foot.
pub spec data Place { x: Int, y: Int }

// Whether the field's outline is in the strip, and more than `gap` from each of the others.
pub spec fn is_apart_in(strip: Strip, field: Field, others: [Field], gap: Int) -> Bool {
  every a: Place {
    if field.outline.contains(a.x, a.y) {
      strip.contains(a.x, a.y) and every b: Place {
        if others.any(other => other.outline.contains(b.x, b.y)) {
          (b.x - a.x) * (b.x - a.x) + (b.y - a.y) * (b.y - a.y) > gap * gap
        }
      }
    }
  }
}

// Whatever the grid, a narrow field is separate if it's more than half the error from the others,
// and more than a foot. So it costs nothing.
pub proof fn distant_field_is_alone(terms: Terms, strip: Strip, field: Field, others: [Field]) {
  require strip.is_narrower_than(terms.gauge.error.units)
  require is_apart_in(strip, field, others, max(terms.gauge.error.units / 2, 1000))

  claim is_alone_in(strip, field, others, terms.grid())

  (grid, gap) = (terms.grid(), max(terms.gauge.error.units / 2, 1000))
  prove grid.side.units <= gap
  prove every x: Int, y: Int, u: Int, v: Int {
    if field.outline.contains(grid.middle(x), grid.middle(y)) {
      strip.contains(grid.middle(x), grid.middle(y))
        and if (u == x and v == y) or share_an_edge(x, y, u, v) {
          not is_watered(others, grid, u, v)
        }
    }
  } by {
    a = Place { x: grid.middle(x), y: grid.middle(y) }
    b = Place { x: grid.middle(u), y: grid.middle(v) }
    prove strip.contains(a.x, a.y)
    if (u == x and v == y) or share_an_edge(x, y, u, v) {
      prove (b.x - a.x) * (b.x - a.x) + (b.y - a.y) * (b.y - a.y) <= gap * gap
    }
  }
}

// The lemmas behind the claims about a farm's charges.
part of farming

proof fn shares_of_nothing_are_free(farm: FarmAccount, terms: Terms) {
  require farm.is_settled_at(terms), farm.whole.usage.patches <= farm.whole.right

  claim farm.whole.charge == 0 and every account in farm.parcels { account.charge == 0 }

  prove every account in farm.parcels { account.charge == 0 }
}

// Whether each parcel has the same right and the same acreage of patches in both.
spec fn have_same_figures(a: FarmAccount, b: FarmAccount) -> Bool {
  a.parcels.size == b.parcels.size and every at, account in a.parcels {
    account.right == b.parcels[at].right and account.usage.patches == b.parcels[at].usage.patches
  }
}

proof fn patches_decide_figures(
  terms: Terms,
  rest: Region,
  was: [Member],
  now: [Member],
  of_was: FarmAssessment,
  of_now: FarmAssessment,
) {
  require of_was.is_of(was, terms), of_now.is_of(now, terms), adds_only_outside(rest, was, now)
  require of_now.sifted.patch_cells.is_same_as(of_was.sifted.patch_cells),
    of_was.sifted.patch_cells.is_within(rest)

  claim have_same_figures(of_was.account, of_now.account)

  prove every at, account in of_was.account.parcels {
    account.usage.patches == of_now.account.parcels[at].usage.patches
  } by {
    prove every a: Region, b: Region {
      if is_in_both(was[at].ground, of_was.sifted.patch_cells, a)
          and is_in_both(now[at].ground, of_now.sifted.patch_cells, b) {
        a.size() == b.size()
      }
    } by {
      region.counts_are_equal(a, b)
    }
  }
}

proof fn figures_decide_totals(a: FarmAccount, b: FarmAccount, terms: Terms) {
  require a.is_settled_at(terms), b.is_settled_at(terms), have_same_figures(a, b)

  claim a.whole.right == b.whole.right and a.whole.usage.patches == b.whole.usage.patches
}

proof fn figures_decide_charges(a: FarmAccount, b: FarmAccount, terms: Terms) {
  require a.is_settled_at(terms), b.is_settled_at(terms), have_same_figures(a, b)
  require a.whole.usage.margin == b.whole.usage.margin

  claim b.is_charged_as(a)

  figures_decide_totals(a, b, terms)
  prove every at, account in a.parcels { account.charge == b.parcels[at].charge }
}

// Whether each parcel has the same slivers in both, too.
spec fn have_same_ground(a: FarmAccount, b: FarmAccount) -> Bool {
  have_same_figures(a, b)
    and every at, account in a.parcels { account.usage.slivers == b.parcels[at].usage.slivers }
}

proof fn areas_are_equal(
  ground: Region,
  same_ground: Region,
  cells: Region,
  same_cells: Region,
  grid: Grid,
  area: Acres,
  other: Acres,
) {
  require ground.is_same_as(same_ground), cells.is_same_as(same_cells)
  require is_area_in_both(ground, cells, grid, area)
  require is_area_in_both(same_ground, same_cells, grid, other)

  claim area == other

  prove every a: Region, b: Region {
    if is_in_both(ground, cells, a) and is_in_both(same_ground, same_cells, b) {
      a.size() == b.size()
    }
  } by {
    region.counts_are_equal(a, b)
  }
}

proof fn ground_decides_totals(a: FarmAccount, b: FarmAccount, plain: Terms, terms: Terms) {
  require a.is_settled_at(plain), b.is_settled_at(terms), have_same_ground(a, b)

  claim a.whole.right == b.whole.right and a.whole.usage.patches == b.whole.usage.patches
  claim a.whole.usage.slivers == b.whole.usage.slivers
}

proof fn figures_decide_gathering(a: FarmAccount, b: FarmAccount, plain: Terms, terms: Terms) {
  require a.is_settled_at(plain), b.is_settled_at(terms), have_same_ground(a, b)
  require plain.gather == 0, a.whole.right == b.whole.right, a.whole.usage == b.whole.usage

  claim b.is_gathered_from(a, terms)

  prove a.whole.finding == b.whole.finding
  prove a.excesses() == b.excesses() and a.shortfalls() == b.shortfalls()
  prove are_shares_of(a.whole.finding.unbilled_acres(), a.excesses(), a.unbilled_shares())
  prove gathering.gathers_to(a.unbilled_shares(), a.excesses(), terms, b.unbilled_shares())
}

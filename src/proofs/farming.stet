// The lemmas behind the claims about a farm's charges.
part of farming

// A sliver that's separate from all that a farm waters makes no difference to any parcel's charge.
pub proof fn sliver_costs_nothing(
  terms: Terms,
  was: [Member],
  now: [Member],
  of_was: FarmAssessment,
  of_now: FarmAssessment,
) {
  require of_was.is_of(was, terms), of_now.is_of(now, terms)
  require every rest: Region, ground: Region {
    if is_joined_from(was, rest) and is_joined_from(now, ground) {
      terms.gauge.adds_only_slivers(rest, ground) and adds_only_outside(rest, was, now)
    }
  }

  claim of_now.account.is_charged_as(of_was.account)

  (gauge, patch_cells, same) = (terms.gauge, of_was.sifted.patch_cells, of_now.sifted.patch_cells)
  prove every rest: Region, ground: Region {
    if is_joined_from(was, rest)
        and gauge.sifts_to(rest, of_was.sifted)
        and is_joined_from(now, ground)
        and gauge.sifts_to(ground, of_now.sifted) {
      of_now.account.is_charged_as(of_was.account)
    }
  } by {
    slivers.sliver_is_forgiven(gauge, rest, ground, of_was.sifted, of_now.sifted)
    patches_decide_figures(terms, rest, was, now, of_was, of_now)
    figures_decide_totals(of_was.account, of_now.account, terms)
    (a, b) = (of_was.account.whole, of_now.account.whole)
    margins.margins_are_equal(
      patch_cells, same, a.usage.patches, a.right, terms.gauge, a.margin, b.margin,
    )
    figures_decide_charges(of_was.account, of_now.account, terms)
  }
}

pub proof fn gathering_moves_only_shares(
  plain: Terms,
  terms: Terms,
  was: [Member],
  now: [Member],
  of_was: FarmAssessment,
  of_now: FarmAssessment,
) {
  require plain.gather == 0, terms.differ_only_in_gathering(plain), are_same(was, now)
  require of_was.is_of(was, plain), of_now.is_of(now, terms)

  claim of_now.account.is_gathered_from(of_was.account, terms)

  (gauge, a, b) = (terms.gauge, of_was.sifted, of_now.sifted)
  prove every ground: Region, same: Region {
    if is_joined_from(was, ground)
        and gauge.sifts_to(ground, a)
        and is_joined_from(now, same)
        and gauge.sifts_to(same, b) {
      a.patch_cells.is_same_as(b.patch_cells) and a.sliver_cells.is_same_as(b.sliver_cells)
    }
  } by {
    prove ground.is_same_as(same)
    prove gauge.width.has(0, 0)
    slivers.sliver_is_forgiven(gauge, ground, same, a, b)
  }

  prove a.patch_cells.is_same_as(b.patch_cells) and a.sliver_cells.is_same_as(b.sliver_cells)
  (before, after) = (of_was.account, of_now.account)
  prove every at, account in before.parcels {
    account.usage.patches == after.parcels[at].usage.patches
      and account.usage.slivers == after.parcels[at].usage.slivers
  } by {
    (one, other) = (account.usage, after.parcels[at].usage)
    areas_are_equal(
      was[at].ground,
      now[at].ground,
      a.patch_cells,
      b.patch_cells,
      terms.grid(),
      one.patches,
      other.patches,
    )
    areas_are_equal(
      was[at].ground,
      now[at].ground,
      a.sliver_cells,
      b.sliver_cells,
      terms.grid(),
      one.slivers,
      other.slivers,
    )
  }

  ground_decides_totals(before, after, plain, terms)
  (whole, same) = (before.whole, after.whole)
  margins.margins_are_equal(
    a.patch_cells, b.patch_cells, whole.usage.patches, whole.right, terms.gauge, whole.margin,
    same.margin,
  )
  figures_decide_gathering(before, after, plain, terms)
}

proof fn shares_of_nothing_are_free(farm: FarmAccount, terms: Terms) {
  require farm.is_settled_at(terms), farm.whole.usage.patches <= farm.whole.right

  claim farm.whole.charge == 0 and every account in farm.parcels { account.charge == 0 }

  prove every account in farm.parcels { account.charge == 0 }
}

// Whether each parcel has the same right and the same acreage of patches in both.
spec fn have_same_figures(a: FarmAccount, b: FarmAccount) -> Bool {
  a.parcels.size == b.parcels.size and every at, account in a.parcels {
    account.right == b.parcels[at].right and account.usage.patches == b.parcels[at].usage.patches
  }
}

proof fn patches_decide_figures(
  terms: Terms,
  rest: Region,
  was: [Member],
  now: [Member],
  of_was: FarmAssessment,
  of_now: FarmAssessment,
) {
  require of_was.is_of(was, terms), of_now.is_of(now, terms), adds_only_outside(rest, was, now)
  require of_now.sifted.patch_cells.is_same_as(of_was.sifted.patch_cells),
    of_was.sifted.patch_cells.is_within(rest)

  claim have_same_figures(of_was.account, of_now.account)

  prove every at, account in of_was.account.parcels {
    account.usage.patches == of_now.account.parcels[at].usage.patches
  } by {
    prove every a: Region, b: Region {
      if is_in_both(was[at].ground, of_was.sifted.patch_cells, a)
          and is_in_both(now[at].ground, of_now.sifted.patch_cells, b) {
        a.size() == b.size()
      }
    } by {
      region.counts_are_equal(a, b)
    }
  }
}

proof fn figures_decide_totals(a: FarmAccount, b: FarmAccount, terms: Terms) {
  require a.is_settled_at(terms), b.is_settled_at(terms), have_same_figures(a, b)

  claim a.whole.right == b.whole.right and a.whole.usage.patches == b.whole.usage.patches
}

proof fn figures_decide_charges(a: FarmAccount, b: FarmAccount, terms: Terms) {
  require a.is_settled_at(terms), b.is_settled_at(terms), have_same_figures(a, b)
  require a.whole.margin == b.whole.margin

  claim b.is_charged_as(a)

  figures_decide_totals(a, b, terms)
  prove every at, account in a.parcels { account.charge == b.parcels[at].charge }
}

// Whether each parcel has the same slivers in both, too.
spec fn have_same_ground(a: FarmAccount, b: FarmAccount) -> Bool {
  have_same_figures(a, b)
    and every at, account in a.parcels { account.usage.slivers == b.parcels[at].usage.slivers }
}

proof fn areas_are_equal(
  ground: Region,
  same_ground: Region,
  cells: Region,
  same_cells: Region,
  grid: Grid,
  area: Acres,
  other: Acres,
) {
  require ground.is_same_as(same_ground), cells.is_same_as(same_cells)
  require is_area_in_both(ground, cells, grid, area)
  require is_area_in_both(same_ground, same_cells, grid, other)

  claim area == other

  prove every a: Region, b: Region {
    if is_in_both(ground, cells, a) and is_in_both(same_ground, same_cells, b) {
      a.size() == b.size()
    }
  } by {
    region.counts_are_equal(a, b)
  }
}

proof fn ground_decides_totals(a: FarmAccount, b: FarmAccount, plain: Terms, terms: Terms) {
  require a.is_settled_at(plain), b.is_settled_at(terms), have_same_ground(a, b)

  claim a.whole.right == b.whole.right and a.whole.usage.patches == b.whole.usage.patches
  claim a.whole.usage.slivers == b.whole.usage.slivers
}

proof fn figures_decide_gathering(a: FarmAccount, b: FarmAccount, plain: Terms, terms: Terms) {
  require a.is_settled_at(plain), b.is_settled_at(terms), have_same_ground(a, b)
  require plain.gather == 0, a.whole.right == b.whole.right, a.whole.usage == b.whole.usage
  require a.whole.margin == b.whole.margin

  claim b.is_gathered_from(a, terms)

  prove a.whole.finding == b.whole.finding
  prove a.excesses() == b.excesses() and a.shortfalls() == b.shortfalls()
  prove are_shares_of(a.whole.finding.unbilled_acres(), a.excesses(), a.unbilled_shares())
  prove gathering.gathers_to(a.unbilled_shares(), a.excesses(), terms, b.unbilled_shares())
}

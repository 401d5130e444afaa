// The lemmas behind the claims about a lone parcel's charge.
part of billing

// A separate sliver makes no difference to the charge, whatever else the parcel waters.
pub proof fn sliver_costs_nothing(
  terms: Terms,
  rest: Region,
  ground: Region,
  of_rest: Assessment,
  of_ground: Assessment,
) {
  require terms.gauge.adds_only_slivers(rest, ground)
  require of_rest.is_of(rest, terms), of_ground.is_of(ground, terms)
  require of_rest.account.right == of_ground.account.right

  claim of_ground.account.charge == of_rest.account.charge

  (gauge, patch_cells, same) =
    (terms.gauge, of_rest.sifted.patch_cells, of_ground.sifted.patch_cells)
  slivers.sliver_is_forgiven(gauge, rest, ground, of_rest.sifted, of_ground.sifted)
  region.counts_are_equal(patch_cells, same)
  (was, now) = (of_rest.account, of_ground.account)
  margins.margins_are_equal(
    patch_cells, same, was.usage.patches, was.right, terms.gauge, was.margin, now.margin,
  )
}

pub proof fn ground_decides_account(
  terms: Terms,
  ground: Region,
  same: Region,
  of_ground: Assessment,
  of_same: Assessment,
) {
  require ground.is_same_as(same), of_ground.is_of(ground, terms), of_same.is_of(same, terms)
  require of_ground.account.right == of_same.account.right

  claim of_same.account == of_ground.account

  (a, b, was, now) = (of_ground.sifted, of_same.sifted, of_ground.account, of_same.account)
  prove terms.gauge.width.has(0, 0)
  slivers.sliver_is_forgiven(terms.gauge, ground, same, a, b)
  region.counts_are_equal(a.patch_cells, b.patch_cells)
  region.counts_are_equal(a.sliver_cells, b.sliver_cells)
  margins.margins_are_equal(
    a.patch_cells, b.patch_cells, was.usage.patches, was.right, terms.gauge, was.margin, now.margin,
  )
}

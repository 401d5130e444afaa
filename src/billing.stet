// Compares what a parcel waters with what it may water, and prices the difference.
part proofs/billing

import ./grid { Grid }
import ./margins { Margin, is_margin_of }
import ./region { Region }
import ./slivers { Gauge, Sifted }
import ./units { Acres, CellSide, Dollars, GatherLimit, MappingError, Rate }

// What the clerk states for a whole run. The gauge has the grid and the mapping error.
pub type Terms {
  pub readonly gauge: Gauge,
  pub readonly rate: Rate,
  pub readonly gather: GatherLimit,
}
  claim is_fine_enough(@gauge.grid.side, @gauge.error)

pub fn Terms.grid(self) -> Grid { @gauge.grid }

// A coarser grid could miss dry ground as wide as the error, and so join the slivers around it.
// A foot is fine enough for any field, and with no error there are no slivers.
pub fn is_fine_enough(side: CellSide, error: MappingError) -> Bool {
  side * 2 <= error or side <= 1 or error == 0
}

pub fn Terms.new(
  side: CellSide,
  error: MappingError,
  rate: Rate,
  gather: GatherLimit = 0,
) -> Terms {
  require is_fine_enough(side, error)
  claim result.gauge.grid.side == side and result.gauge.error == error and result.rate == rate
  claim result.gather == gather

  Terms { gauge: Gauge(error, side), rate, gather }
}

// The areas of a parcel's or a farm's watered ground.
pub data Usage { patches: Acres, slivers: Acres } where patches >= 0, slivers >= 0

pub type Finding =
  | balanced
  | unbilled(Acres)
  | dry(Acres)
  | thin_excess(Acres)
  | thin_shortfall(Acres)

// A lone parcel or a whole farm is judged by its `margin`. A parcel in a farm has none.
pub data Account { right: Acres, usage: Usage, margin: Margin?, finding: Finding, charge: Dollars }
pub data Assessment { sifted: Sifted, account: Account }

pub fn assess(ground: Region, right: Acres, terms: Terms) -> Assessment {
  require right >= 0
  claim result.account.right == right and result.is_of(ground, terms)

  // Nobody is charged for more acres than their watered cells have beyond their right.
  claim result.account.finding.unbilled_acres().units
      <= max(terms.grid().area(ground.size()) - right.units, 0) by {
    region.counts_add_up(ground, result.sifted.patch_cells, result.sifted.sliver_cells)
  }

  // Ground that's everywhere narrower than the mapping error is free, however much of it there is.
  claim if terms.gauge.finds_narrow(ground) { result.account.charge == 0 }

  sifted = terms.gauge.sift(ground)
  usage = measure(sifted, terms.grid())
  margin = margins.measure(sifted.patch_cells, usage.patches, right, terms.gauge)
  Assessment { sifted, account: settle(right, usage, margin, terms.rate) }
}

fn measure(sifted: Sifted, grid: Grid) -> Usage {
  claim result.is_measured_from(sifted, grid)
  claim if sifted.patch_cells.is_empty() { result.patches == 0 }

  Usage {
    patches: grid.acres(sifted.patch_cells.cell_count()),
    slivers: grid.acres(sifted.sliver_cells.cell_count()),
  }
}

fn settle(right: Acres, usage: Usage, margin: Margin, rate: Rate) -> Account {
  require right >= 0
  claim result.right == right and result.usage == usage and result.margin == margin
  claim result.is_settled_at(rate)

  // No excess goes unreported, however small it is.
  claim if usage.patches > right {
    result.finding is :unbilled(acres) | :thin_excess(acres) and acres == usage.patches - right
  }

  // Only patches beyond the right are unbilled, and they always are once they're past the margin.
  spec excess = usage.patches.units - right.units
  claim result.finding.unbilled_acres().units
    == if right == 0 or excess > margin.units { excess } else { 0 }

  // Nobody pays for watering within their right, and the district never pays them.
  claim if usage.patches <= right { result.charge == 0 } else { result.charge >= 0 }

  // Acreage is dry only if no water reaches it, even in slivers, and it's past the margin.
  spec unwatered = right.units - usage.patches.units - usage.slivers.units
  claim result.finding.dry_acres().units == if unwatered > margin.units { unwatered } else { 0 }

  finding = judge(right, usage, margin)
  Account { right, usage, margin, finding, charge: price(finding.unbilled_acres(), rate) }
}

pub fn price(unbilled: Acres, rate: Rate) -> Dollars {
  rate.mul(unbilled, :half_up)
    else panic("the limits on coordinates and rates keep every charge in range")
}

// Slivers prove nothing either way, so they neither add to an excess nor count as dry.
pub fn judge(right: Acres, usage: Usage, margin: Margin) -> Finding {
  excess = usage.patches - right
  shortfall = right - usage.patches - usage.slivers
  if excess > 0 {
    // With no right at all, the patches can't be a paid field whose edge was misdrawn.
    if right == 0 or excess > margin { :unbilled(excess) } else { :thin_excess(excess) }
  } else if shortfall > 0 {
    if shortfall > margin { :dry(shortfall) } else { :thin_shortfall(shortfall) }
  } else {
    :balanced
  }
}

pub fn Finding.unbilled_acres(self) -> Acres {
  if self is :unbilled(acres) { acres } else { 0 }
}

pub fn Finding.dry_acres(self) -> Acres {
  if self is :dry(acres) { acres } else { 0 }
}

// The rest of this file defines the words that the claims use.

pub spec fn Terms.differ_only_in_gathering(self, other: Terms) -> Bool {
  identical(@gauge, other.gauge) and @rate == other.rate
}

// Whether the account comes from this ground and its own right, and from nothing else.
pub spec fn Assessment.is_of(self, ground: Region, terms: Terms) -> Bool {
  opaque
  terms.gauge.sifts_to(ground, @sifted)
    and @account.usage.is_measured_from(@sifted, terms.grid())
    and @account.has_margin_of(@sifted, terms.gauge)
    and @account.is_settled_at(terms.rate)
}

// Whether each figure is the area of its own cells.
pub spec fn Usage.is_measured_from(self, sifted: Sifted, grid: Grid) -> Bool {
  @patches.units == grid.area(sifted.patch_cells.size())
    and @slivers.units == grid.area(sifted.sliver_cells.size())
}

// Slivers make no difference to a margin.
pub spec fn Account.has_margin_of(self, sifted: Sifted, gauge: Gauge) -> Bool {
  is_margin_of(sifted.patch_cells, @usage.patches, @right, gauge, @margin)
}

// Whether the finding and the charge follow from the right, the usage and the margin.
pub spec fn Account.is_settled_at(self, rate: Rate) -> Bool {
  @is_found_rightly() and @is_priced_at(rate)
}

pub spec fn Account.is_found_rightly(self) -> Bool {
  excess = @usage.patches.units - @right.units
  shortfall = -excess - @usage.slivers.units
  margin = @margin?.units else return false
  match @finding {
    :balanced => excess <= 0 and shortfall <= 0
    :unbilled(acres) => acres.units == excess and excess > if @right == 0 { 0 } else { margin }
    :thin_excess(acres) => acres.units == excess and 0 < excess <= margin and @right > 0
    :dry(acres) => acres.units == shortfall and shortfall > margin
    :thin_shortfall(acres) => acres.units == shortfall and 0 < shortfall <= margin
  }
}

// Whether the charge is the unbilled acres at the rate, to the nearest cent.
pub spec fn Account.is_priced_at(self, rate: Rate) -> Bool {
  -500 < @charge.units * 1000 - @finding.unbilled_acres().units * rate.units <= 500
}

// Judges a farm's parcels together, and shares what's found among them.
part proofs/farming

import ./billing { Account, Finding, Terms, Usage }
import ./gathering
import ./grid { Grid }
import ./margins { Margin }
import ./region { Region }
import ./slivers { Sifted }
import ./units { Acres, Rate }

// One of a farm's parcels.
pub data Member { ground: Region, right: Acres }

// A parcel's right, and the areas of its own cells among the farm's patches and slivers.
data Tally { right: Acres, usage: Usage } where right >= 0

// Only the `whole` is judged. A parcel's finding is its share, and is balanced if that's 0.
// `without_room` counts the small shares that gathering had no room for.
pub data FarmAccount { whole: Account, parcels: List<Account>, without_room: Int }
pub data FarmAssessment { sifted: Sifted, account: FarmAccount }

// The members are in the roll's order, which settles ties.
pub fn assess(members: [Member], terms: Terms) -> FarmAssessment {
  require every member in members { member.right >= 0 }
  claim result.is_of(members, terms)

  // A farm that waters within its right pays nothing, wherever its patches lie.
  spec whole = result.account.whole
  claim if whole.usage.patches <= whole.right {
    whole.charge == 0 and every account in result.account.parcels { account.charge == 0 }
  } by {
    shares_of_nothing_are_free(result.account, terms)
  }

  // No parcel is charged for more acres than its own watered cells have beyond its own right.
  claim every at, account in result.account.parcels {
    account.finding.unbilled_acres().units
      <= max(terms.grid().area(members[at].ground.size()) - members[at].right.units, 0)
  }

  (gauge, grid) = (terms.gauge, terms.grid())
  ground = Region.union(members.map(member => member.ground))
  prove is_joined_from(members, ground)
  sifted = gauge.sift(ground)
  var tallies = List<Tally>()
  for at, member in members {
    invariant tallies.size == at
    invariant every i, tally in tallies {
      tally.right == members[i].right
        and is_area_in_both(members[i].ground, sifted.patch_cells, grid, tally.usage.patches)
        and is_area_in_both(members[i].ground, sifted.sliver_cells, grid, tally.usage.slivers)
        and tally.usage.patches.units <= grid.area(members[i].ground.size())
    }

    usage = Usage {
      patches: area_in_both(member.ground, sifted.patch_cells, grid),
      slivers: area_in_both(member.ground, sifted.sliver_cells, grid),
    }

    tallies.push(Tally { right: member.right, usage })
  }

  right = tallies.sum(tally => tally.right)
  usage = Usage {
    patches: tallies.sum(tally => tally.usage.patches),
    slivers: tallies.sum(tally => tally.usage.slivers),
  }

  margin = margins.measure(sifted.patch_cells, usage.patches, right, gauge)
  FarmAssessment { sifted, account: settle(right, usage, margin, tallies, terms) }
}

fn area_in_both(a: Region, b: Region, grid: Grid) -> Acres {
  claim is_area_in_both(a, b, grid, result) and result.units <= grid.area(a.size())

  common = a.intersection(b)
  proof region.part_is_no_larger(common, a)
  grid.acres(common.cell_count())
}

fn settle(
  right: Acres,
  usage: Usage,
  margin: Margin,
  tallies: [Tally],
  terms: Terms,
) -> FarmAccount {
  require right == tallies.sum(tally => tally.right)
  require usage.patches == tallies.sum(tally => tally.usage.patches)
  require usage.slivers == tallies.sum(tally => tally.usage.slivers)
  claim result.whole.right == right
    and result.whole.usage == usage
    and result.whole.margin == margin
  claim result.is_settled_at(terms)
  claim result.parcels.size == tallies.size and every at, account in result.parcels {
    account.right == tallies[at].right
      and account.usage == tallies[at].usage
      and account.finding.unbilled_acres().units
        <= max(account.usage.patches.units - account.right.units, 0)
  }

  finding = billing.judge(right, usage, margin)
  excesses = tallies.map(tally => tally.excess())
  unbilled = share_and_gather(finding.unbilled_acres(), excesses, terms)
  shortfalls = tallies.map(tally => tally.shortfall())
  dry = share_out(finding.dry_acres(), shortfalls)
  parcels =
    List.filled_by(tallies.size, at => tallies[at].account(unbilled[at], dry[at], terms.rate))
  prove every at, account in parcels {
    account.right == tallies[at].right and account.usage == tallies[at].usage
  }

  charge = parcels.sum(account => account.charge)
  without_room = gathering.count_without_room(unbilled, terms)
  whole = Account { right, usage, margin, finding, charge }
  farm = FarmAccount { whole, parcels, without_room }
  prove farm.excesses() == excesses and farm.unbilled_shares() == unbilled
  prove are_gathered_shares_of(
    finding.unbilled_acres(),
    farm.excesses(),
    terms,
    farm.unbilled_shares(),
  )
  prove farm.shortfalls() == shortfalls and farm.dry_shares() == dry
  prove are_shares_of(finding.dry_acres(), farm.shortfalls(), farm.dry_shares())
  prove every each in farm.parcels { each.is_priced_at(terms.rate) }
  prove farm.whole.is_found_rightly()
  prove right.units == farm.parcels.sum(each => each.right.units)
  prove usage.patches.units == farm.parcels.sum(each => each.usage.patches.units)
  prove usage.slivers.units == farm.parcels.sum(each => each.usage.slivers.units)
  prove charge.units == farm.parcels.sum(each => each.charge.units)
  farm
}

fn Tally.excess(self) -> Acres { max(@usage.patches - @right, 0) }
fn Tally.shortfall(self) -> Acres { max(@right - @usage.patches - @usage.slivers, 0) }

// Each share is rounded down. What's left goes to the largest remainders, and to the first in a
// tie.
fn share_out(amount: Acres, weights: [Acres]) -> List<Acres> {
  proved require 0 <= amount.units <= weights.sum(weight => weight.units)
    and every weight in weights { weight >= 0 }
  claim are_shares_of(amount, weights, result)

  if amount == 0 { return List.filled(weights.size, amount) }
  amount.split_by_weights(weights.map(weight => weight.units))
    else panic("a farm's difference comes from its parcels' own")
}

fn share_and_gather(amount: Acres, excesses: [Acres], terms: Terms) -> List<Acres> {
  proved require 0 <= amount.units <= excesses.sum(excess => excess.units)
    and every excess in excesses { excess >= 0 }
  claim are_gathered_shares_of(amount, excesses, terms, result)
  claim gathering.are_within(result, excesses)

  gathering.gather(share_out(amount, excesses), excesses, terms)
}

fn Tally.account(self, unbilled: Acres, dry: Acres, rate: Rate) -> Account {
  finding: Finding = if unbilled > 0 {
    :unbilled(unbilled)
  } else if dry > 0 {
    :dry(dry)
  } else {
    :balanced
  }

  charge = billing.price(unbilled, rate)
  Account { right: @right, usage: @usage, margin: none, finding, charge }
}

// The rest of this file defines the words that the claims use.

// Whether the accounts come from the members' ground and rights, and from nothing else.
pub spec fn FarmAssessment.is_of(self, members: [Member], terms: Terms) -> Bool {
  opaque
  (gauge, grid) = (terms.gauge, terms.grid())
  (any ground: Region {
    is_joined_from(members, ground) and gauge.sifts_to(ground, @sifted)
  })
    and @account.parcels.size == members.size
    and (every at, account in @account.parcels {
      account.right == members[at].right
        and is_area_in_both(members[at].ground, @sifted.patch_cells, grid, account.usage.patches)
        and is_area_in_both(members[at].ground, @sifted.sliver_cells, grid, account.usage.slivers)
    })
    and @account.whole.has_margin_of(@sifted, gauge)
    and @account.is_settled_at(terms)
}

pub spec fn is_joined_from(members: [Member], ground: Region) -> Bool {
  every x: Int, y: Int {
    ground.has(x, y) == members.any(member => member.ground.has(x, y))
  }
}

pub spec fn is_in_both(a: Region, b: Region, common: Region) -> Bool {
  every x: Int, y: Int { common.has(x, y) == (a.has(x, y) and b.has(x, y)) }
}

pub spec fn is_area_in_both(a: Region, b: Region, grid: Grid, area: Acres) -> Bool {
  any common: Region {
    is_in_both(a, b, common) and area.units == grid.area(common.size())
  }
}

// Whether the farm is judged on its parcels' figures, and their findings are their shares of its,
// with the small unbilled ones gathered.
pub spec fn FarmAccount.is_settled_at(self, terms: Terms) -> Bool {
  opaque
  @whole.right.units == @parcels.sum(each => each.right.units)
    and @whole.usage.patches.units == @parcels.sum(each => each.usage.patches.units)
    and @whole.usage.slivers.units == @parcels.sum(each => each.usage.slivers.units)
    and @whole.is_found_rightly()
    and are_gathered_shares_of(
      @whole.finding.unbilled_acres(),
      @excesses(),
      terms,
      @unbilled_shares(),
    )
    and gathering.is_count_without_room(@without_room, @unbilled_shares(), terms)
    and are_shares_of(@whole.finding.dry_acres(), @shortfalls(), @dry_shares())
    and (every each in @parcels { each.is_priced_at(terms.rate) })
    and @whole.charge.units == @parcels.sum(each => each.charge.units)
}

spec fn FarmAccount.excesses(self) -> [Acres] {
  @parcels.map(each => max(each.usage.patches - each.right, 0))
}

spec fn FarmAccount.shortfalls(self) -> [Acres] {
  @parcels.map(each => max(each.right - each.usage.patches - each.usage.slivers, 0))
}

spec fn FarmAccount.dry_shares(self) -> [Acres] { @parcels.map(each => each.finding.dry_acres()) }

spec fn FarmAccount.unbilled_shares(self) -> [Acres] {
  @parcels.map(each => each.finding.unbilled_acres())
}

spec fn are_gathered_shares_of(
  amount: Acres,
  excesses: [Acres],
  terms: Terms,
  after: [Acres],
) -> Bool {
  opaque
  any shares: List<Acres> {
    are_shares_of(amount, excesses, shares) and gathering.gathers_to(shares, excesses, terms, after)
  }
}

// Whether they add up, and each is within its weight and within a thousandth of its proportion.
// Which of them are rounded up depends only on the amount and the weights.
pub spec fn are_shares_of(amount: Acres, weights: [Acres], shares: [Acres]) -> Bool {
  total = weights.sum(weight => weight.units)
  shares.size == weights.size
    and shares.sum(share => share.units) == amount.units
    and every at, share in shares {
      0 <= share <= weights[at]
        and if amount == 0 {
          share == 0
        } else {
          -total < share.units * total - amount.units * weights[at].units < total
        }
    }
    and (amount == 0 or any same: List<Int> {
      same == weights.map(weight => weight.units)
        and amount.split_by_weights(same) is some(split)
        and split == shares
    })
}

// Whether `now` has the same rights as `was`, and adds to its ground only what's outside `rest`.
pub spec fn adds_only_outside(rest: Region, was: [Member], now: [Member]) -> Bool {
  was.size == now.size and every at, member in was {
    member.right == now[at].right and is_in_both(now[at].ground, rest, member.ground)
  }
}

pub spec fn FarmAccount.is_charged_as(self, other: FarmAccount) -> Bool {
  @parcels.map(each => each.charge) == other.parcels.map(each => each.charge)
}

// Whether only the unbilled shares and their charges differ from `plain`, and those by gathering.
pub spec fn FarmAccount.is_gathered_from(self, plain: FarmAccount, terms: Terms) -> Bool {
  @whole.finding == plain.whole.finding
    and @whole.right == plain.whole.right
    and @whole.usage == plain.whole.usage
    and @whole.margin == plain.whole.margin
    and @dry_shares() == plain.dry_shares()
    and gathering.gathers_to(plain.unbilled_shares(), plain.excesses(), terms, @unbilled_shares())
    and have_same_ground(plain, self)
    and every at, account in plain.parcels {
      if account.finding.unbilled_acres() == 0 { @parcels[at].charge == 0 }
    }
}

pub spec fn are_same(was: [Member], now: [Member]) -> Bool {
  was.size == now.size and every at, member in was {
    member.right == now[at].right and member.ground.is_same_as(now[at].ground)
  }
}

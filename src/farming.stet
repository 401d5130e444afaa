// Judges a farm's parcels together, and shares what's found among them.
import ./billing { Account, Finding, Terms, Usage }
import ./region { Region }
import ./slivers { Sifted }
import ./units { Acres, Rate }

// One of a farm's parcels.
pub data Member { ground: Region, right: Acres }

// A parcel's right, and the areas of its own cells among the farm's patches and slivers.
data Tally { right: Acres, wide: Acres, thin: Acres }

// Only the `whole` has a margin. A parcel's finding is its share, and is balanced if that's 0.
pub data FarmAccount { whole: Account, parcels: List<Account> }
pub data FarmAssessment { sifted: Sifted, account: FarmAccount }

// The members are in the roll's order, which settles ties.
pub fn assess(members: [Member], terms: Terms) -> FarmAssessment {
  (gauge, grid) = (terms.gauge, terms.grid)
  sifted = gauge.sift(Region.union(members.map(member => member.ground)))
  tallies = members.map(member => Tally {
    right: member.right,
    wide: grid.acres(member.ground.intersection(sifted.wide).cell_count()),
    thin: grid.acres(member.ground.intersection(sifted.thin).cell_count()),
  })

  (right, wide) = (tallies.sum(tally => tally.right), tallies.sum(tally => tally.wide))
  margin = billing.measure_margin(sifted.wide, wide, right, gauge, grid)
  usage = Usage { wide, thin: tallies.sum(tally => tally.thin), margin }
  FarmAssessment { sifted, account: settle(right, usage, tallies, terms.rate) }
}

fn settle(right: Acres, usage: Usage, tallies: [Tally], rate: Rate) -> FarmAccount {
  finding = billing.judge(right, usage)
  unbilled = share_out(finding.unbilled_acres(), tallies.map(tally => tally.excess()))
  dry = share_out(finding.dry_acres(), tallies.map(tally => tally.shortfall()))
  parcels = List.filled_by(tallies.size, at => tallies[at].account(unbilled[at], dry[at], rate))
  charge = parcels.sum(account => account.charge)
  FarmAccount { whole: Account { right, usage, finding, charge }, parcels }
}

// These two are in thousandths of an acre.
fn Tally.excess(self) -> Int { max((@wide - @right).units, 0) }
fn Tally.shortfall(self) -> Int { max((@right - @wide - @thin).units, 0) }

// Each share is rounded down. What's left goes to the largest remainders, and to the first in a
// tie.
fn share_out(amount: Acres, weights: [Int]) -> List<Acres> {
  if amount == 0 { return List.filled(weights.size, amount) }
  amount.split_by_weights(weights) else panic("a farm's difference comes from its parcels' own")
}

fn Tally.account(self, unbilled: Acres, dry: Acres, rate: Rate) -> Account {
  finding: Finding = if unbilled > 0 {
    :unbilled(unbilled)
  } else if dry > 0 {
    :dry(dry)
  } else {
    :balanced
  }

  usage = Usage { wide: @wide, thin: @thin, margin: 0 }
  Account { right: @right, usage, finding, charge: billing.price(unbilled, rate) }
}

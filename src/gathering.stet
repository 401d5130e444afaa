// Moves a farm's small unbilled shares to the parcel that has its largest.
import ./billing { Terms }
import ./units { Acres }

// The shares, and the parcels' own excesses, are in the roll's order.
pub fn gather(shares: [Acres], excesses: [Acres], terms: Terms) -> List<Acres> {
  proved require are_within(shares, excesses)
  claim follows_rule(shares, excesses, terms, result)
  claim does_no_harm(shares, excesses, result)
  claim if terms.gather == 0 { result == shares }

  var gathered = copy shares
  largest = shares.find_max_by(share => share) else return gathered
  prove is_first_largest(largest, shares)

  // The smallest go first, so that as many as possible fit.
  order = List.filled_by(shares.size, at => at).sorted_by(at => shares[at])
  prove every at in 0..shares.size { order.has(at) }
  for done, at in order {
    invariant does_no_harm(shares, excesses, gathered) and gathered[largest] >= shares[largest]
    invariant every i, share in shares {
      i == largest or gathered[i] == share or (gathered[i] == 0 and costs_under_limit(share, terms))
    }

    invariant every i in order[..done] {
      if i != largest and costs_under_limit(shares[i], terms) {
        gathered[i] == 0 or gathered[largest].units + shares[i].units > excesses[largest].units
      }
    }

    if at == largest or not is_small(shares[at], terms) { continue }

    // No parcel may be charged for more acres than it waters beyond its own right.
    if gathered[largest] + gathered[at] <= excesses[largest] {
      gathered[largest] += gathered[at]
      gathered[at] = 0
    }
  }

  gathered
}

// Counts the small shares that gathering had no room for, from the shares that it left.
pub fn count_without_room(after: [Acres], terms: Terms) -> Int {
  claim is_count_without_room(result, after, terms)

  prove every shares: List<Acres>, excesses: List<Acres>, largest: Int {
    if are_within(shares, excesses)
        and gathers_to(shares, excesses, terms, after)
        and is_first_largest(largest, shares) {
      is_first_largest(largest, after)
    }
  }

  receiver = after.find_max_by(share => share)
  var count = 0
  for at, share in after {
    invariant count == range_list(0, at)
      .count(i => i != receiver and after[i] > 0 and costs_under_limit(after[i], terms))

    if at != receiver and share > 0 and is_small(share, terms) { count += 1 }
  }

  count
}

fn is_small(share: Acres, terms: Terms) -> Bool {
  claim if share >= 0 { result == costs_under_limit(share, terms) }

  billing.price(share, terms.rate) < terms.gather
}

// The rest of this file defines the words that the claims use.

// Which small shares stay for lack of room depends only on the shares, the excesses and the terms.
pub spec fn gathers_to(shares: [Acres], excesses: [Acres], terms: Terms, after: [Acres]) -> Bool {
  opaque
  follows_rule(shares, excesses, terms, after)
    and does_no_harm(shares, excesses, after)
    and (terms.gather > 0 or after == shares)
    and any same: List<Acres>, given: List<Acres> {
      same == excesses
        and given == shares
        and are_within(given, same)
        and gather(given, same, terms) == after
    }
}

// Whether each small share has moved whole, unless the largest has no room left for it, and the
// others have stayed.
pub spec fn follows_rule(shares: [Acres], excesses: [Acres], terms: Terms, after: [Acres]) -> Bool {
  after.size == shares.size
    and excesses.size == shares.size
    and (shares.is_empty() or any largest in 0..shares.size {
      is_first_largest(largest, shares) and every at, share in shares {
        if at == largest {
          after[at] >= share
        } else if costs_under_limit(share, terms) {
          after[at] == 0
            or (after[at] == share and after[largest].units + share.units > excesses[largest].units)
        } else {
          after[at] == share
        }
      }
    })
}

// Whether the farm has the same acres, no parcel has more than its own excess, and one that had no
// share still has none.
pub spec fn does_no_harm(shares: [Acres], excesses: [Acres], after: [Acres]) -> Bool {
  after.size == shares.size
    and after.sum(share => share.units) == shares.sum(share => share.units)
    and are_within(after, excesses)
    and every at, share in shares {
      if share == 0 { after[at] == 0 }
    }
}

// Whether it counts the small shares above 0 that didn't move, apart from the largest, whichever
// shares were gathered to give `after`.
pub spec fn is_count_without_room(count: Int, after: [Acres], terms: Terms) -> Bool {
  opaque
  every shares: List<Acres>, excesses: List<Acres>, largest: Int {
    if are_within(shares, excesses)
        and gathers_to(shares, excesses, terms, after)
        and is_first_largest(largest, shares) {
      count == range_list(0, shares.size).count(
        at => at != largest
          and shares[at] > 0
          and costs_under_limit(shares[at], terms)
          and after[at] == shares[at]
      )
    }
  }
}

pub spec fn are_within(shares: [Acres], excesses: [Acres]) -> Bool {
  shares.size == excesses.size and every at, share in shares { 0 <= share <= excesses[at] }
}

spec fn is_first_largest(largest: Int, shares: [Acres]) -> Bool {
  0 <= largest < shares.size and every at, share in shares {
    if at < largest { share < shares[largest] } else { share <= shares[largest] }
  }
}

// Whether its charge, to the nearest cent, is below the limit.
spec fn costs_under_limit(share: Acres, terms: Terms) -> Bool {
  share.units * terms.rate.units + 500 < terms.gather.units * 1000
}

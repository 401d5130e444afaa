// Moves a farm's small unbilled shares to the parcel that has its largest.
import ./billing { Terms }
import ./units { Acres }

// The shares are in the roll's order. Each parcel's excess is in thousandths of an acre.
pub fn gather(shares: [Acres], excesses: [Int], terms: Terms) -> List<Acres> {
  var gathered = copy shares
  largest = shares.find_max_by(share => share) else return gathered

  // The smallest go first, so that as many as possible fit.
  for at in List.filled_by(shares.size, at => at).sorted_by(at => shares[at]) {
    if at == largest or billing.price(shares[at], terms.rate) >= terms.gather { continue }

    // No parcel may be charged for more acres than it waters beyond its own right.
    if (gathered[largest] + gathered[at]).units <= excesses[largest] {
      gathered[largest] += gathered[at]
      gathered[at] = 0
    }
  }

  gathered
}

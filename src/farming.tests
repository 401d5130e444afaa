import ./samples { rectangle }

const terms = Terms(side: 1, error: 10, rate: 42.50)

// Each parcel has a right, patches and slivers. The farm's margin is 0.
fn settled(parcels: [(Acres, Acres, Acres)], given: Terms = terms) -> FarmAccount {
  tallies =
    parcels.map(((right, patches, slivers)) => Tally { right, usage: Usage { patches, slivers } })
  usage = Usage { patches: parcels.sum(each => each.1), slivers: parcels.sum(each => each.2) }
  settle(parcels.sum(each => each.0), usage, 0, tallies, given)
}

fn findings(farm: FarmAccount) -> List<Finding> { farm.parcels.map(account => account.finding) }

test "leftover thousandths go to the largest remainders, and then to the first on the roll" {
  expect findings(settled([(0, 1, 0), (0, 2, 0), (0, 4, 0), (6, 0, 0)]))
    == [:unbilled(0.143), :unbilled(0.286), :unbilled(0.571), :balanced]
  expect findings(settled([(2.998, 0, 0), (0, 1, 0), (0, 1, 0), (0, 1, 0)]))
    == [:balanced, :unbilled(0.001), :unbilled(0.001), :balanced]
}

test "slivers take no share of an excess, and aren't dry" {
  expect findings(settled([(1, 1, 5), (0, 2, 0)])) == [:balanced, :unbilled(2)]
  expect findings(settled([(4, 1, 2), (3, 0, 0), (1, 0, 3)])) == [:dry(0.5), :dry(1.5), :balanced]
}

test "a farm's charge is the sum of its shares' charges, each rounded by itself" {
  farm = settled([(0, 0.002, 0), (0, 0.002, 0)])
  expect farm.parcels.map(account => account.charge) == [0.09, 0.09]
  expect farm.whole.charge == 0.18
}

const gathering_terms = Terms(side: 1, error: 10, rate: 42.50, gather: 10)

test "gathered acres are priced afresh, as one share" {
  farm = settled([(0, 0.004, 0), (0, 0.004, 0), (0.004, 0, 0)], gathering_terms)
  expect findings(farm) == [:unbilled(0.004), :balanced, :balanced]
  expect farm.parcels.map(account => account.charge) == [0.17, 0, 0]
  expect farm.whole.charge == 0.17
}

test "gathering never charges a parcel for acres that it doesn't water or has a right to" {
  expect findings(settled([(4.9, 5, 0), (0, 5, 0)], gathering_terms))
    == [:unbilled(0.1), :unbilled(5)]
  expect findings(settled([(4.9, 5, 0), (3, 5, 0)], gathering_terms))
    == [:unbilled(0.1), :unbilled(2)]
}

test "a farm's account counts the small shares that had no room" {
  expect settled([(4.9, 5, 0), (0, 5, 0), (4.98, 5, 0)], gathering_terms).without_room == 2
  expect settled([(4.9, 5, 0), (0, 5, 0), (4.98, 5, 0)]).without_room == 0
  expect settled([(4.9, 5, 0), (0, 5, 0), (6, 5, 0)], gathering_terms).without_room == 0
}

test "small dry shares aren't gathered" {
  expect findings(settled([(9, 5, 0), (5.02, 5, 0), (0, 2.01, 0)], gathering_terms))
    == [:dry(2), :dry(0.01), :balanced]
}

test "the largest acreages are shared without overflow" {
  farm = settled([(0, 600_000_000_000, 0), (0, 300_000_000_000, 0), (1_000_000, 0, 0)])
  expect findings(farm)
    == [:unbilled(599_999_333_333.333), :unbilled(299_999_666_666.667), :balanced]
}

type Cut = Int where 1 <= it <= 329
type Right = Acres where 0 <= it <= 3

test "a line inside a farm cuts off no sliver and adds no margin" (cut: Cut, right: Right) {
  members = [
    Member { ground: rectangle(0, 0, cut, 330), right },
    Member { ground: rectangle(cut, 0, 330 - cut, 330), right },
  ]
  (farm, uncut) =
    (assess(members, terms), billing.assess(rectangle(0, 0, 330, 330), right * 2, terms))
  expect farm.sifted == uncut.sifted
  expect farm.account.whole.margin == uncut.account.margin
  expect farm.account.parcels.all(account => account.margin is none)
}

test "a farm's margin is chosen by the sum of its parcels' rounded figures" {
  // Each strip is 0.0505 acres, so the three are 0.153 as they're printed, and 0.152 as one.
  members = [0, 22, 44].map(x => Member { ground: rectangle(x, 0, 22, 100), right: 0 })
  paid = Member { ground: Region.empty(), right: 0.152 }
  whole = assess(members + [paid], terms).account.whole
  expect whole.usage == Usage { patches: 0.153, slivers: 0 } and whole.margin == 0.073
  expect whole.finding == :thin_excess(0.001)
}

// These are the cases that README.md gives under "Where the promises stop".
import ./audit { run }
import ./billing { Terms }
import ./districts { district, east_ten, findings, plot, terms, unbilled, west_ten, with_farm }
import ./records { District }
import ./rights { Transfer }
import ./shape { Circle, Point, Shape }
import ./units { Acres, Feet, RecordedAcres }

test "narrow strips are charged as one patch if the grid can't see the gaps between them" {
  strips = [101, 106, 111].map(x => plot(Feet(x), 0, Feet(x + 2), 1320))
  expect unbilled(strips, side: 5) == 0.455
  for strip in strips { expect unbilled([strip], side: 5) == 0 }
  expect unbilled(strips, side: each(1, 2, 2.999)) == 0

  // A fine grid does the same, if the gap is narrower still.
  expect unbilled([plot(0, 0, 9, 1320), plot(9.4, 0, 18, 1320)], side: 1) == 0.545
}

test "a thin fringe that touches a wide field is charged with it" {
  expect unbilled([west_ten, plot(660, 0, 664, 660)], side: 1) == 10.061
  expect unbilled([west_ten, plot(661, 0, 665, 660)], side: 1) == 10
}

test "a crossing is charged if parcel lines cut it off from its slivers, but not in one farm" {
  strips = [plot(0, 300, 660, 309), plot(300, 0, 309, 660)]
  cut = district([(0, plot(295, 295, 314, 314)), (0, west_ten)], strips)
  expect findings(run(cut, terms)) == [:unbilled(0.006), :balanced]
  expect findings(run(with_farm(cut, [0, 1]), terms)) == [:balanced, :balanced]
}

test "two neighbors' fringes can charge a narrow parcel that waters nothing" {
  parcels: [(RecordedAcres, Shape)] = [
    (40, plot(0, 0, 1320, 1320)),
    (0, plot(1320, 0, 1336, 1320)),
    (40, plot(1336, 0, 2656, 1320)),
  ]
  for (over, unpaid) in [(Feet(8), Acres(0.485)), (Feet(7), Acres(0))] {
    fields = [plot(0, 0, 1328, 1320), plot(1336 - over, 0, 2656, 1320)]
    expect run(district(parcels, fields), terms).accounts[1].finding.unbilled_acres() == unpaid
  }
}

test "a transfer of a thousandth of an acre can cancel a whole charge" {
  before =
    district([(0, plot(0, 0, 1320, 1320)), (1, plot(2000, 0, 2660, 660))], [plot(0, 0, 100, 1320)])
  transfer = Transfer { giver: 1, receiver: 0, acres: 0.001, status: :approved }
  rough = Terms(side: 1, error: 50, rate: 100)
  expect findings(run(before, rough))[0] == :unbilled(3.03)
  after = run(District { ..before, transfers: [transfer] }, rough)
  expect findings(after)[0] == :thin_excess(3.029) and after.listing.patches.is_empty()
}

test "a transfer that's entered twice moves twice" {
  transfer = Transfer { giver: 0, receiver: 1, acres: 10, status: :approved }
  plain = district([(20, west_ten), (0, east_ten)], [west_ten, east_ten])
  expect findings(run(District { ..plain, transfers: [transfer] }, terms)) == [:balanced, :balanced]
  expect findings(run(District { ..plain, transfers: [transfer, transfer] }, terms))
    == [:unbilled(10), :dry(10)]
}

test "a coarse grid can charge for more ground than a field's outline holds" {
  field = plot(2, 2, 658, 658)
  expect unbilled([field], side: 1) == 9.879
  expect unbilled([field], side: 5) == 10
}

test "every edge along a gap that's wider than the error adds to the margin" {
  // Sixteen strips water 31.515 acres.
  strips = List.filled_by(16, strip => plot(Feet(strip * 80), 0, Feet(strip * 80 + 65), 1320))
  expect findings(run(district([(21, plot(0, 0, 1320, 1320))], strips), terms))
    == [:thin_excess(10.515)]
}

test "paid fields that are drawn so large that they nearly touch lose the margin between them" {
  // Four strips of 65 by 660 feet, 20 feet apart, are drawn 9 feet too large on each side.
  strips = List.filled_by(4, strip => plot(Feet(strip * 85), 0, Feet(strip * 85 + 83), 678))
  expect findings(run(district([(3.939, plot(0, 0, 1320, 1320))], strips), terms))
    == [:unbilled(1.228)]
}

test "a small square can be called dry if its corners are drawn more than the error away" {
  // A lawn of 198 feet is drawn 49 feet too small on each side, which is 69 at each corner.
  lawn = district([(0.9, west_ten)], [plot(100, 100, 200, 200)])
  expect findings(run(lawn, Terms(side: 1, error: 50, rate: 100))) == [:dry(0.67)]
}

test "a large farm's margin can hide a whole field, which is listed only on unpaid parcels" {
  (section, forty) = (plot(0, 0, 5280, 5280), plot(5280, 0, 6600, 1320))
  field = plot(5600, 0, 5930, 660)
  for (paid, listed) in [(RecordedAcres(0), 1), (RecordedAcres(0.001), 0)] {
    audit =
      run(with_farm(district([(640, section), (paid, forty)], [section, field]), [0, 1]), terms)
    expect audit.farms[0].whole.finding == :thin_excess(5 - paid)
    expect audit.listing.patches.size == listed
  }
}

test "on a fine grid, a lone parcel can be charged for the rounding of its paid acreage" {
  // A lawn of 18 feet is 0.0074 acres, and is drawn 49.9 feet too large on each side.
  fine = Terms(side: 0.1, error: 50, rate: 100)
  for (paid, unpaid) in [(RecordedAcres(0.007), Acres(0.312)), (RecordedAcres(0.008), Acres(0))] {
    lawn = district([(paid, plot(-100, -100, 300, 300))], [plot(-49.9, -49.9, 67.9, 67.9)])
    expect run(lawn, fine).accounts[0].finding.unbilled_acres() == unpaid
  }
}

test "a farm can be charged for the rounding of its parcels' figures" {
  // The field is 0.152 acres, and each of its thirds is printed as 0.051.
  parcels: [(RecordedAcres, Shape)] = [
    (0.152, plot(0, 0, 22, 100)),
    (0, plot(22, 0, 44, 100)),
    (0, plot(44, 0, 66, 100)),
  ]
  farm = with_farm(district(parcels, [plot(0, 0, 66, 100)]), [0, 1, 2])
  expect run(farm, Terms(side: 1, error: 0, rate: 100)).farms[0].whole.finding == :unbilled(0.001)
  expect run(farm, terms).farms[0].whole.finding == :thin_excess(0.001)

  // A paid bed with a radius of 2 feet, where four parcels meet, is drawn 9.99 feet too large.
  four: [(RecordedAcres, Shape)] = [
    (0.001, plot(0, 0, 99, 99)),
    (0, plot(-99, 0, 0, 99)),
    (0, plot(0, -99, 99, 0)),
    (0, plot(-99, -99, 0, 0)),
  ]
  bed = district(four, [:circle(Circle { center: Point { x: 0, y: 0 }, radius: 11.99 })])
  expect run(with_farm(bed, [0, 1, 2, 3]), terms).farms[0].whole.finding == :unbilled(0.011)
}

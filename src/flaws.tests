import ./samples { rectangle }

fn parcel_flaws(parcels: [Region], fields: [Region]) -> Flaws {
  find(parcels, overlay.divide(fields, parcels), piece => piece.parcel)
}

test "each overlap names the parcel that the ground was counted in" {
  parcels = [rectangle(0, 0, 10, 10), rectangle(8, 0, 10, 10), rectangle(9, 0, 10, 10)]
  found = parcel_flaws(parcels, [rectangle(0, 0, 30, 1), rectangle(0, 5, 30, 1)])
  expect found.overlaps.map(each => (each.winner, each.loser, each.spot.cell_count))
    == [(0, 1, 4), (0, 2, 2), (1, 2, 16)]
}

test "parcels that only touch, or overlap on dry ground, aren't listed" {
  parcels = [rectangle(0, 0, 10, 10), rectangle(10, 0, 10, 10), rectangle(0, 9, 20, 10)]
  expect parcel_flaws(parcels, [rectangle(0, 0, 20, 9)]) == Flaws {}
}

expect parcel_flaws([rectangle(0, 0, 1, 1), Region.empty()], []).empty == [1]

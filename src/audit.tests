import math { pi }
import random { Rng }
import ./districts { district, east_ten, findings, plot, terms, unbilled, west_ten, with_farm }
import ./region { Cell, Spot }
import ./rights { Transfer }
import ./samples { Block, set_of }
import ./shape { Circle, Point, Polygon, Shape }
import ./units { Acres, Feet, RecordedAcres }

test "a field that spills a little over a line costs the neighbor nothing" {
  audit = run(district([(10, west_ten), (0, east_ten)], [plot(6, 0, 666, 660)]), terms)
  expect findings(audit) == [:thin_shortfall(0.091), :balanced]
  expect audit.listing.portions[1].slivers
    == Spot { cell_count: 6 * 660, cell: Cell { x: 663, y: 330 } }
  expect audit.listing.patches.is_empty()
}

test "narrow fields side by side make one unbilled patch" {
  audit = run(
    district([(0, west_ten)], [plot(0, 0, 6, 660), plot(6, 0, 12, 660), plot(99, 0, 105, 660)]),
    terms,
  )
  expect findings(audit) == [:unbilled(0.182)]
  expect audit.listing.patches.map(patch => (patch.fields, patch.spot.cell_count))
    == [([0, 1], 12 * 660)]
}

test "narrow strips that are more than half an error apart are free on any grid" {
  strips = [103, 113, 123].map(x => plot(Feet(x), 0, Feet(x + 4), 1320))
  expect unbilled(strips, side: each(1, 2, 3, 4, 5)) == 0
}

test "a paid field that's drawn 9.9 feet too large on each side costs nothing" {
  // The field itself goes from 110.3 to 770.7, which is 10.012 acres.
  audit =
    run(district([(10.012, plot(0, 0, 1320, 1320))], [plot(100.4, 100.4, 780.6, 780.6)]), terms)
  expect findings(audit) == [:thin_excess(0.634)]
}

fn draw_feet(edit rng: Rng, low: Feet, high: Feet) -> Feet {
  low + Feet.units(rng.below((high - low).units + 1))
}

fn whole(number: F64) -> Int { number.round().to_int() else panic("it's small") }

// A circle, or else a square that's turned by an angle, whose edge is `reach` from its center.
fn field_around(center: Point, reach: Feet, degrees: Int?) -> Shape {
  turn = degrees else return :circle(Circle { center, radius: reach })
  to_corner = F64(reach.units) * F64(2).sqrt()
  angles = [45, 135, 225, 315, 45].map(corner => F64(turn + corner).to_radians())
  boundary = angles.map(angle => Point {
    x: center.x + Feet.units(whole(to_corner * angle.cos())),
    y: center.y + Feet.units(whole(to_corner * angle.sin())),
  })

  :polygons([Polygon { boundary }])
}

fn thousandths_of_an_acre(reach: Feet, degrees: Int?) -> F64 {
  (F64(reach.units) / 1000.0).powi(2) * (if degrees is none { pi } else { 4.0 }) / 43.56
}

test "a paid field that's drawn too large by less than the error is never charged" (seed: u64) {
  var rng = random.new(seed)
  for _ in 0..20 {
    // An error of a whole number of cells leaves the least room to spare.
    side = draw_feet(edit rng, 0.1, 5)
    error = side * (2 + rng.below(5)) + max(draw_feet(edit rng, -side, side), 0)
    center = Point { x: draw_feet(edit rng, -9, 9), y: draw_feet(edit rng, -9, 9) }
    reach = draw_feet(edit rng, side, side * 40)
    turns: [Int?] = [none, 0, 45, rng.below(90)]
    degrees = turns[rng.below(4)]

    paid: RecordedAcres = Acres.units(whole(thousandths_of_an_acre(reach, degrees).ceil()))
    drawn = field_around(center, reach + error - 0.002, degrees)
    audit =
      run(district([(paid, plot(-400, -400, 400, 400))], [drawn]), Terms(side, error, rate: 100))
    expect audit.accounts[0].charge == 0
  }
}

test "a paid patch that's drawn too small by less than the error is never called dry" (seed: u64) {
  var rng = random.new(seed)
  for _ in 0..20 {
    side = draw_feet(edit rng, 0.1, 5)
    error = side * (2 + rng.below(24)) + max(draw_feet(edit rng, -side, side), 0)
    center = Point { x: draw_feet(edit rng, -9, 9), y: draw_feet(edit rng, -9, 9) }
    reach = error.div(2, :up) + draw_feet(edit rng, 0, side * [4, 80][rng.below(2)])
    turns: [Int?] = [none, 0, 45, rng.below(90)]
    degrees = turns[rng.below(4)]

    // In a small square, it's the corners that have to be within the error, as README.md says.
    is_small_square = degrees is not none and 4 * reach.units * side.units < error.units.pow(2)
    missed = if is_small_square { Feet.units(error.units * 707 / 1000) } else { error - 0.002 }
    paid: RecordedAcres =
      Acres.units(whole(thousandths_of_an_acre(reach + missed, degrees).floor()))
    drawn = field_around(center, reach, degrees)
    audit =
      run(district([(paid, plot(-800, -800, 800, 800))], [drawn]), Terms(side, error, rate: 100))
    if audit.accounts[0].usage.patches > 0 { expect audit.accounts[0].finding.dry_acres() == 0 }
  }
}

// A rectangle that's turned by an angle about a point, from which its sides are measured.
fn turned(center: Point, degrees: Int, along: (Feet, Feet), across: (Feet, Feet)) -> Shape {
  angle = F64(degrees).to_radians()
  ((back, front), (right, left)) = (along, across)
  corners = [(back, right), (front, right), (front, left), (back, left), (back, right)]
  boundary = corners.map(((u, v)) => Point {
    x: center.x + Feet.units(whole(F64(u.units) * angle.cos() - F64(v.units) * angle.sin())),
    y: center.y + Feet.units(whole(F64(u.units) * angle.sin() + F64(v.units) * angle.cos())),
  })

  :polygons([Polygon { boundary }])
}

test "long narrow strips that meet or cross at a right angle are never charged" (seed: u64) {
  var rng = random.new(seed)
  for _ in 0..20 {
    side = draw_feet(edit rng, 0.1, 5)
    error = side * (2 + rng.below(24)) + max(draw_feet(edit rng, -side, side), 0)
    center = Point { x: draw_feet(edit rng, -9, 9), y: draw_feet(edit rng, -9, 9) }
    degrees = [0, 45, rng.below(90), rng.below(90)][rng.below(4)]

    // The widest strips leave the most room. Each ends at the other's far side, or runs on.
    (first, second) = (draw_narrow(edit rng, error), draw_narrow(edit rng, error))
    far = error * 6
    backs = List.filled_by(2, _ => if rng.below(2) == 0 { -far } else { Feet.units(0) })
    strips = [
      turned(center, degrees, along: (backs[0], far), across: (0, first)),
      turned(center, degrees, along: (0, second), across: (backs[1], far)),
    ]

    // They lie in a parcel with no right, or outside every parcel.
    for parcel in [plot(-2000, -2000, 2000, 2000), plot(3000, 3000, 3010, 3010)] {
      audit = run(district([(0, parcel)], strips), Terms(side, error, rate: 100))
      expect audit.accounts[0].charge == 0 and audit.listing.patches.is_empty()
    }
  }
}

fn draw_narrow(edit rng: Rng, error: Feet) -> Feet {
  widest = error - 0.003
  if rng.below(2) == 0 { widest } else { draw_feet(edit rng, error.div(2, :down), widest) }
}

test "a bend that's forgiven is left out of the margin, and isn't dry" {
  (field, strips) = (plot(0, 0, 330, 330), [plot(500, 0, 509, 600), plot(400, 300, 600, 309)])
  paid: RecordedAcres = each(2.4, 2.6)
  (plain, bent) =
    (district([(paid, west_ten)], [field]), district([(paid, west_ten)], [field] + strips))
  (was, now) = (run(plain, terms).accounts[0], run(bent, terms).accounts[0])
  expect now.usage == billing.Usage { ..was.usage, slivers: 0.163 } and now.margin == was.margin
  expect now.finding == if paid == 2.4 { :thin_excess(0.1) } else { :balanced }
}

test "a transfer settles a dry parcel and an unbilled one" {
  before = district([(10, west_ten), (0, east_ten)], [east_ten])
  transfer = Transfer { giver: 0, receiver: 1, acres: 10, status: :approved }
  expect findings(run(before, terms)) == [:dry(10), :unbilled(10)]
  expect findings(run(District { ..before, transfers: [transfer] }, terms))
    == [:balanced, :balanced]
}

test "ground that's drawn twice is charged once" {
  audit = run(district([(0, west_ten), (0, west_ten)], [west_ten, west_ten]), terms)
  expect audit.accounts.map(account => account.charge) == [1000, 0]
}

test "a gap between parcels is forgiven, even where it runs into a patch outside them" {
  parcels: [(RecordedAcres, Shape)] = [(10, west_ten), (10, plot(663, 0, 1323, 660))]
  audit = run(district(parcels, [plot(0, 0, 1323, 760)]), terms)
  expect findings(audit) == [:balanced, :balanced]
  expect audit.listing.patches.map(patch => (patch.tract, patch.spot.cell_count))
    == [(:outside, 132_300 + 3 * 5)]
  expect audit.listing.portions[2].slivers?.cell_count == 3 * 655
}

test "an unpaid patch is listed even if its area rounds to nothing" {
  audit =
    run(district([(0, west_ten)], [plot(10, 10, 14, 14)]), Terms(side: 1, error: 2, rate: 100))
  expect findings(audit) == [:balanced]
  expect audit.listing.patches.map(patch => (patch.tract, patch.spot.cell_count))
    == [(:lone(0), 16)]
}

test "a farm's right covers its patches, wherever in the farm they lie" {
  swapped = district([(10, west_ten), (0, plot(2000, 0, 2660, 660))], [plot(2000, 0, 2660, 660)])
  expect findings(run(swapped, terms)) == [:dry(10), :unbilled(10)]
  audit = run(with_farm(swapped, [0, 1]), terms)
  expect findings(audit) == [:balanced, :balanced]
  expect audit.farms[0].whole.finding == :balanced
  expect audit.listing.patches.is_empty()
}

test "a farm may owe more than its parcels did alone" {
  both = district([(9.5, west_ten), (9.2, east_ten)], [west_ten, plot(660, 0, 1320, 650)])
  expect findings(run(both, terms)) == [:thin_excess(0.5), :thin_excess(0.648)]
  expect findings(run(with_farm(both, [0, 1]), terms)) == [:unbilled(0.5), :unbilled(0.648)]
}

test "a farm's patches are listed at its first parcel, and each portion of a field in its turn" {
  parcels: [(RecordedAcres, Shape)] = [
    (0, plot(0, 700, 9, 709)),
    (0, plot(1320, 0, 1980, 660)),
    (0, east_ten),
    (0, west_ten),
  ]
  fields = [plot(0, 0, 100, 200), plot(0, 0, 1980, 100)]
  audit = run(with_farm(district(parcels, fields), [3, 2, 0]), terms)
  expect audit.listing.patches.map(patch => (patch.lies_in, patch.fields))
    == [([2, 3], [0, 1]), ([1], [1])]
  expect audit.listing.portions.map(portion => (portion.field, portion.parcel))
    == [(0, 3), (1, 1), (1, 2), (1, 3)]
}

// Where the listed patches lie, if the west parcel is watered whole and pays, and the east doesn't.
fn doubted(paid: RecordedAcres, lawn: Shape, transfers: List<Transfer> = []) -> List<List<Size>> {
  plain = District { ..district([(paid, west_ten), (0, east_ten)], [west_ten, lawn]), transfers }
  audit = run(with_farm(plain, [0, 1]), terms)
  expect audit.farms[0].whole.charge == 0
  audit.listing.patches.map(patch => patch.lies_in)
}

test "a patch is doubtful only in a thin excess, and if none of its parcels has a right" {
  lawn = plot(700, 0, 800, 100)
  expect doubted(10, lawn) == [[1]]
  expect doubted(each(10.23, 10.3, 20), lawn).is_empty()
  expect doubted(10, plot(660, 0, 760, 100)).is_empty()
  expect doubted(10, lawn, [Transfer { giver: 0, receiver: 1, acres: 0.001, status: :approved }])
    .is_empty()
  expect doubted(10, lawn, [Transfer { giver: 0, receiver: 1, acres: 10, status: :approved }])
    == [[0]]
}

expect run(district([], []), terms) == Audit {}

type SmallError = Feet where 0 <= it <= 400

// A cell of 66 feet is a tenth of an acre, so no acreage is rounded.
test "the accounts hold each watered cell once" (
  parcels: List<Block>,
  fields: List<Block>,
  drawn_error: SmallError,
) {
  error: SmallError = if drawn_error < 2 * 66 { 0 } else { drawn_error }
  audit = run(
    district(parcels.map(block => (RecordedAcres(0), in_chains(block))), fields.map(in_chains)),
    Terms(side: 66, error: error, rate: 100),
  )

  var uncounted = set_of(fields)
  expect audit.listing.portions.sum(portion => portion.cell_count) == uncounted.size
  for parcel, account in audit.accounts {
    own = uncounted.intersection(set_of([parcels[parcel]]))
    uncounted = uncounted.difference(own)
    expect (account.usage.patches + account.usage.slivers).units == own.size * 100
    expect account.charge.units == account.usage.patches.units * 10
    expect listed_cells(audit, parcel) == own.size
  }

  expect listed_cells(audit, none) == uncounted.size
}

fn in_chains(block: Block) -> Shape {
  chain: Feet = 66
  Block { x, y, width, height } = block
  plot(chain * x, chain * y, chain * (x + width), chain * (y + height))
}

// Counts a parcel's cells that are listed as unbilled or as forgiven.
fn listed_cells(audit: Audit, parcel: Size?) -> Int {
  tract: Tract = if parcel is some(at) { :lone(at) } else { :outside }
  unbilled = audit.listing.patches.filter(patch => patch.tract == tract).map(patch => patch.spot)
  forgiven = audit.listing.portions
    .filter(portion => portion.parcel == parcel)
    .filter_map(portion => portion.slivers)
  (unbilled + forgiven).sum(spot => spot.cell_count)
}

// A slow, plain version of the whole command, which looks at one cell at a time. It shares no code
// with the program. Lengths are whole feet, acreages are thousandths and money is cents.
import random { Rng }

data Ring { west: Int, south: Int, east: Int, north: Int }

type Outline = plot(boundary: Ring, holes: List<Ring>) | pivot(x: Int, y: Int, radius: Int)

data Transfer { giver: Int, receiver: Int, acres: Int, status: Text }

pub type Model {
  parcels: List<Outline>,
  paid: List<Int>,
  fields: List<Outline>,
  transfers: List<Transfer>,
  side: Int,
  error: Int,
  rate: Int,
  farm_rows: List<(Text, Int)>? = none,
  gather: Int = 0,
}

type Cell = (Int, Int)

// Every outline is within this many feet of the origin, to the east, west, north and south.
const extent = 260

fn between(edit rng: Rng, low: Int, high: Int) -> Int { low + rng.below(high - low + 1) }

fn draw_outline(edit rng: Rng) -> Outline {
  (x, y) = (between(edit rng, -100, 100), between(edit rng, -100, 100))
  (across, up) = (between(edit rng, 1, 140), between(edit rng, 1, 140))
  if rng.below(3) == 0 { return :pivot(x, y, across) }
  boundary = Ring { west: x - across, south: y - up, east: x + across, north: y + up }
  var rooms = List.filled([0, 0, 0, 0, 1, 2][rng.below(6)], boundary)

  // Two holes in the whole plot nearly always overlap, so most are given half of it each.
  if rooms.size == 2 and across > 1 and rng.below(4) > 0 {
    rooms = [Ring { ..boundary, east: x }, Ring { ..boundary, west: x }]
  }

  :plot(boundary, rooms.map(room => draw_hole(edit rng, room)))
}

// Each edge is inside the boundary or on it, or now and then a little beyond it.
fn draw_hole(edit rng: Rng, boundary: Ring) -> Ring {
  Ring { west, south, east, north } = boundary
  insets = [east - west, north - south, east - west, north - south].map(
    span => if rng.below(10) == 0 { -rng.below(12) } else { rng.below(span / 2) }
  )

  Ring {
    west: west + insets[0],
    south: south + insets[1],
    east: east - insets[2],
    north: north - insets[3],
  }
}

pub fn Model.draw(seed: u64) -> Model {
  var rng = random.new(seed)
  count = between(edit rng, 2, 4)
  statuses = ["approved", "approved", "pending", "denied"]
  side = 2 * between(edit rng, 6, 12)
  Model {
    parcels: List.filled_by(count, _ => draw_outline(edit rng)),
    paid: List.filled_by(count, _ => max(between(edit rng, -150, 500), 0)),
    fields: List.filled_by(between(edit rng, 1, 4), _ => draw_outline(edit rng)),
    transfers: List.filled_by(rng.below(4), _ => {
      giver = rng.below(count)
      receiver = (giver + between(edit rng, 1, count - 1)) % count
      Transfer { giver, receiver, acres: rng.below(80), status: statuses[rng.below(4)] }
    }),
    side,
    error: if rng.below(8) == 0 { 0 } else { max(between(edit rng, 20, 60), 2 * side) },
    rate: rng.below(500_000),
  }
}

// The rows are in any order. Some parcels are left out or blank, and one farm has a parcel's name.
pub fn Model.draw_with_farms(seed: u64) -> Model {
  var model = Model.draw(seed), rng = random.new(~seed)
  var parcels = List.filled_by(model.parcels.size, parcel => parcel)
  rng.shuffle(edit parcels)
  if rng.below(4) == 0 { parcels.truncate(parcels.size - 1) }
  names: List<Text> = ["Home", "Home", "Home", "Home", "P0", "P0", ""]
  model.farm_rows = parcels.map(parcel => (names[rng.below(names.size)], parcel))
  if rng.below(2) == 0 { model.redraw_side_by_side(edit rng) }
  if rng.below(2) == 0 { model.pay_on_one(parcels[0], short_by: rng.below(40)) }
  model
}

// Most of these are one farm that pays on one parcel, so that it has shares to gather and some
// room.
pub fn Model.draw_with_gathering(seed: u64) -> Model {
  var model = Model.draw_with_farms(seed), rng = random.new(seed ^ 1)
  model.gather = rng.below(model.rate + 1)
  if rng.below(4) == 0 { return model }
  model.parcels.grow_to(5, :pivot(0, 0, 1))
  model.redraw_side_by_side(edit rng)
  model.farm_rows = List.filled_by(5, parcel => (Text("Home"), 4 - parcel))
  model.paid = List.filled(5, 0)
  model.paid[0] = rng.below(500)

  // A strip gives every other parcel a share, and equal ones where it's all that they water.
  north = between(edit rng, -230, -170)
  model.fields.push(:plot(Ring { west: -144, south: -240, east: 240, north }, []))
  model.transfers.clear()
  model.error = 0
  model
}

// Lays the parcels in a row, with small fields on them and across their lines.
fn Model.redraw_side_by_side(edit self, edit rng: Rng) {
  width = 480 / @parcels.size
  @parcels = List.filled_by(@parcels.size, at => {
    west = at * width - 240
    :plot(Ring { west, south: -240, east: west + width, north: 240 }, [])
  })

  @fields = List.filled_by(4, _ => {
    (x, y) = (between(edit rng, -180, 180), between(edit rng, -180, 180))
    :pivot(x, y, between(edit rng, 20, 75))
  })
}

// Records nearly all that a farm waters on one of its parcels, and nothing on the others.
fn Model.pay_on_one(edit self, payer: Int, short_by: Int) {
  watered = joined(@fields.map(each => @cells_of(each)))
  grounds = divide(watered, @parcels.map(each => @cells_of(each)))
  group = @judged_with(payer)
  patches = joined(@patches(joined(group.map(at => grounds[at]))))
  for parcel in group { @paid[parcel] = 0 }
  @paid[payer] = max(@area(patches.size) - short_by, 0)
  @transfers = @transfers.filter(each => not group.has(each.giver))
}

fn acres(thousandths: Int) -> Text { "{thousandths / 1000}.{(thousandths % 1000).zero_pad(3)}" }

fn signed(thousandths: Int) -> Text {
  ["-", "", "+"][thousandths.sign() + 1] + acres(thousandths.abs())
}

fn dollars(cents: Int) -> Text { "${(cents / 100).with_commas()}.{(cents % 100).zero_pad(2)}" }

fn Ring.corners(self) -> Text {
  "({@west} {@south}, {@east} {@south}, {@east} {@north}, {@west} {@north}, {@west} {@south})"
}

fn Outline.quoted(self) -> Text {
  match self {
    :plot(boundary, holes) => {
      rings = [boundary.corners()] + holes.map(hole => hole.corners())
      "\"POLYGON ({rings.join(", ")})\""
    }
    :pivot(x, y, radius) => "\"CIRCLE ({x} {y}, {radius})\""
  }
}

pub fn Model.files(self) -> List<(Text, Text)> {
  var parcels = "parcel,paid_acres,outline\n", fields = "field,outline\n"
  var transfers = "from,to,acres,status\n"
  for at, outline in @parcels { parcels.add("P{at},{acres(@paid[at])},{outline.quoted()}\n") }
  for at, outline in @fields { fields.add("F{at},{outline.quoted()}\n") }
  for each in @transfers {
    transfers.add("P{each.giver},P{each.receiver},{acres(each.acres)},{each.status}\n")
  }

  var farms = "farm,parcel\n"
  for (farm, parcel) in @farm_rows else [] { farms.add("{farm},P{parcel}\n") }
  [
    ("parcels.csv", parcels),
    ("fields.csv", fields),
    ("transfers.csv", transfers),
    ("farms.csv", farms),
  ]
}

pub fn Model.command(self) -> Text {
  rate = "{@rate / 100}.{(@rate % 100).zero_pad(2)}"
  files = "parcels.csv fields.csv --transfers transfers.csv"
  farms = if @farm_rows is none { "" } else { " --farms farms.csv" }
  gather: Text = if @gather == 0 {
    ""
  } else {
    " --gather {@gather / 100}.{(@gather % 100).zero_pad(2)}"
  }

  "{files}{farms} --error {@error} --cell {@side} --rate {rate}{gather}"
}

// It's blank for a parcel that stands alone.
fn Model.farm_of(self, parcel: Int) -> Text {
  for (farm, listed) in @farm_rows else [] {
    if listed == parcel { return farm }
  }

  ""
}

// The parcel and any others in its farm, in the roll's order.
fn Model.judged_with(self, parcel: Int) -> List<Int> {
  if @farm_of(parcel) == "" { return [parcel] }
  List.filled_by(@parcels.size, at => at).filter(at => @farm_of(at) == @farm_of(parcel))
}

fn Model.right(self, parcel: Int) -> Int {
  var right = @paid[parcel]
  for each in @transfers.filter(transfer => transfer.status == "approved") {
    if each.giver == parcel { right -= each.acres }
    if each.receiver == parcel { right += each.acres }
  }

  right
}

pub fn Model.refusal(self) -> Text? {
  for (file, outlines) in [("parcels.csv", @parcels), ("fields.csv", @fields)] {
    for at, outline in outlines {
      problem = @problem_with(outline) else continue
      return "{file}: line {at + 2}: outline: {problem}"
    }
  }

  for parcel in 0..@parcels.size {
    if @right(parcel) < 0 {
      return "approved transfers overdraw parcel \"P{parcel}\" by {acres(-@right(parcel))} acres"
    }
  }

  none
}

fn Model.center(self, cell: Cell) -> (Int, Int) {
  (cell.0 * @side + @side / 2, cell.1 * @side + @side / 2)
}

fn Ring.holds(self, x: Int, y: Int) -> Bool { @west <= x < @east and @south <= y < @north }

fn Model.problem_with(self, outline: Outline) -> Text? {
  :plot(boundary, holes) = outline else return none
  centers = @all_cells().map(cell => @center(cell))
  if centers.any(((x, y)) => holes.any(hole => hole.holds(x, y)) and not boundary.holds(x, y)) {
    return "a hole lies outside its outline (separate pieces need a MULTIPOLYGON)"
  }

  if centers.any(((x, y)) => holes.count(hole => hole.holds(x, y)) > 1) {
    return "two holes overlap (an island needs a MULTIPOLYGON)"
  }

  none
}

fn Model.cells_of(self, outline: Outline) -> Set<Cell> {
  Set.of(@all_cells().filter(cell => {
    (x, y) = @center(cell)
    match outline {
      :plot(boundary, holes) => boundary.holds(x, y) and not holes.any(hole => hole.holds(x, y))
      :pivot(east, north, radius) => (x - east).pow(2) + (y - north).pow(2) <= radius.pow(2)
    }
  }))
}

fn Model.all_cells(self) -> List<Cell> { cells_around_origin(extent.ceil_div(@side)) }

// The cells around (0, 0), from south to north and then west to east.
fn cells_around_origin(reach: Int) -> List<Cell> {
  var cells = List<Cell>()
  for y in -reach..=reach {
    for x in -reach..=reach { cells.push((x, y)) }
  }

  cells
}

// The corners of each square of cell centers that a circle around (0, 0) enters.
fn Model.disc(self, diameter: Int) -> Set<Cell> {
  var corners = Set.of([(0, 0)])
  for (x, y) in cells_around_origin(diameter / @side + 1) {
    four = [(x, y), (x + 1, y), (x, y + 1), (x + 1, y + 1)]
    if four.any(((u, v)) => (u * u + v * v) * (2 * @side).pow(2) < diameter.pow(2)) {
      corners.extend(four)
    }
  }

  corners
}

fn places(disc: Set<Cell>, ground: Set<Cell>) -> Set<Cell> {
  Set.of(ground.keys().filter(((x, y)) => disc.all(((u, v)) => ground.has((x + u, y + v)))))
}

// A small patch is a sliver too, if it shares an edge with one.
fn Model.patches(self, ground: Set<Cell>) -> List<Set<Cell>> {
  found = @parts_with_room(ground)
  slivers = ground.difference(joined(found))
  found.filter(patch => {
    is_small = patch.size * @side * @side <= 5 * (@error + @side).pow(2)
    not (is_small and patch.any(cell => neighbors(cell).any(next => slivers.has(next))))
  })
}

fn neighbors(cell: Cell) -> List<Cell> {
  (x, y) = cell
  [(x - 1, y), (x + 1, y), (x, y - 1), (x, y + 1)]
}

fn Model.parts_with_room(self, ground: Set<Cell>) -> List<Set<Cell>> {
  (centers, reach) = (places(@disc(@error), ground), @disc(2 * @error))
  near = ground.keys().filter(((x, y)) => reach.any(((u, v)) => centers.has((x + u, y + v))))
  var left = Set.of(near), patches = List<Set<Cell>>()
  for start in near.sorted_by(((x, y)) => (y, x)) {
    var patch = Set<Cell>(), waiting: List<Cell> = [start]
    while waiting.pop() is some((x, y)) {
      if not left.swap_remove((x, y)) { continue }
      patch.add((x, y))
      waiting.extend(neighbors((x, y)))
    }

    if centers.any(center => patch.has(center)) { patches.push(patch) }
  }

  patches
}

// Gives each outline the watered cells that no earlier one has. One more set has those left over.
fn divide(watered: Set<Cell>, outlines: [Set<Cell>]) -> List<Set<Cell>> {
  var left = copy watered, parts = List<Set<Cell>>()
  for outline in outlines {
    parts.push(left.intersection(outline))
    left = left.difference(outline)
  }

  parts + [left]
}

fn joined(sets: [Set<Cell>]) -> Set<Cell> { Set.of(sets.flat_map(cells => cells.keys())) }

fn Model.area(self, cell_count: Int) -> Int {
  (cell_count * @side * @side * 1000 + 43_560 / 2) / 43_560
}

// The watered ground of a parcel, or of none. In a farm, the `patches` are the whole farm's.
data Holding { name: Text, ground: Set<Cell>, patches: List<Set<Cell>>, slivers: Set<Cell> }

// `doubted` is an excess that's too thin to trust, or a shortfall if it's negative.
data Bill {
  right: Int,
  patches: Int,
  slivers: Int,
  margin: Int,
  unbilled: Int,
  dry: Int,
  doubted: Int,
  charge: Int,
  had_no_room: Bool = false,
}

// The cells of the patches that are within the error and a cell of an open one.
fn Model.excess_margin(self, patches: Set<Cell>) -> Int {
  (disc, leeway) = (@disc(@error), @leeway())
  dry_in_reach = covered(leeway, patches).difference(patches)
  open = Set.of(dry_in_reach.keys().filter(cell => is_open(cell, disc, patches)))
  @area(covered(leeway, open).intersection(patches).size)
}

// The cells outside the patches that are within the error and a cell of them.
fn Model.shortfall_margin(self, patches: Set<Cell>) -> Int {
  @area(covered(@leeway(), patches).difference(patches).size)
}

fn Model.leeway(self) -> Set<Cell> {
  @disc(if @error == 0 { 0 } else { 2 * (@error + @side) })
}

// The cells that a disc covers when it's put on each of the centers.
fn covered(disc: Set<Cell>, centers: Set<Cell>) -> Set<Cell> {
  Set.of(centers.keys().flat_map(((x, y)) => disc.map(((u, v)) => (x + u, y + v))))
}

// Tries each cell of the disc on this one, to see if the disc then misses the patches.
fn is_open(cell: Cell, disc: Set<Cell>, patches: Set<Cell>) -> Bool {
  disc.any(((a, b)) => disc.all(((u, v)) => not patches.has((cell.0 - a + u, cell.1 - b + v))))
}

fn Model.patch_acres(self, holding: Holding) -> Int {
  @area(holding.ground.size - holding.slivers.size)
}

fn Model.price(self, unbilled: Int) -> Int { (unbilled * @rate + 500) / 1000 }

// The bill of a lone parcel, or of the whole farm that the parcel is in.
fn Model.bill(self, parcel: Int, holdings: [Holding]) -> Bill {
  (group, cells) = (@judged_with(parcel), joined(holdings[parcel].patches))
  (right, patches) = (group.sum(at => @right(at)), group.sum(at => @patch_acres(holdings[at])))
  slivers = group.sum(at => @area(holdings[at].slivers.size))
  (excess, shortfall) = (max(patches - right, 0), max(right - patches - slivers, 0))
  margin = if right == 0 {
    0
  } else if excess > 0 {
    @excess_margin(cells)
  } else {
    @shortfall_margin(cells)
  }

  unbilled = if excess > margin { excess } else { 0 }
  dry = if shortfall > margin { shortfall } else { 0 }
  doubted = (excess - unbilled) - (shortfall - dry)
  Bill { right, patches, slivers, margin, unbilled, dry, doubted, charge: @price(unbilled) }
}

// A parcel's own part of its farm's bill.
fn Model.part_of(self, farm: Bill, parcel: Int, holdings: [Holding]) -> Bill {
  (group, own) = (@judged_with(parcel), holdings[parcel])
  place = group.count(at => at < parcel)
  excesses = group.map(at => max(@patch_acres(holdings[at]) - @right(at), 0))
  shortfalls = group.map(
    at => max(@right(at) - @patch_acres(holdings[at]) - @area(holdings[at].slivers.size), 0)
  )
  shares = prorate(farm.unbilled, excesses)
  unbilled = @gathered(shares, excesses)[place]
  had_no_room = @small_shares(shares).has(place) and unbilled > 0
  dry = prorate(farm.dry, shortfalls)[place]
  (right, patches, slivers) = (@right(parcel), @patch_acres(own), @area(own.slivers.size))
  Bill {
    right,
    patches,
    slivers,
    margin: 0,
    unbilled,
    dry,
    doubted: 0,
    charge: @price(unbilled),
    had_no_room,
  }
}

fn prorate(amount: Int, weights: [Int]) -> List<Int> {
  if amount == 0 { return weights.map(_ => 0) }
  var shares = weights.map(weight => amount * weight / weights.sum())
  var remainders = weights.map(weight => amount * weight % weights.sum())
  while shares.sum() < amount {
    first = remainders.find_where(each => remainders.all(other => other <= each))
      else panic("one of them is the largest")
    shares[first] += 1
    remainders[first] = -1
  }

  shares
}

fn first_largest(shares: [Int]) -> Int {
  shares.find_where(each => shares.all(other => other <= each))
    else panic("one of them is the largest")
}

// The places of the shares that would move if there were room.
fn Model.small_shares(self, shares: [Int]) -> List<Int> {
  List
    .filled_by(shares.size, at => at)
    .filter(at => at != first_largest(shares) and @price(shares[at]) < @gather)
}

// A small share moves if the largest has room for it, and for all the small ones that go before it.
fn Model.gathered(self, shares: [Int], excesses: [Int]) -> List<Int> {
  (largest, small) = (first_largest(shares), @small_shares(shares))
  places = List.filled_by(shares.size, at => at)
  moved = small.filter(at => {
    so_far = small.filter(other => (shares[other], other) <= (shares[at], at))
    shares[largest] + so_far.sum(other => shares[other]) <= excesses[largest]
  })

  var after = places.map(at => if moved.has(at) { 0 } else { shares[at] })
  after[largest] += moved.sum(at => shares[at])
  after
}

// The ways that a line of the report may read, since it may point to any cell of what it lists.
pub type Line = List<Text>

fn Model.pointing(self, before: Str, cells: Set<Cell>, after: Str = "") -> Line {
  cells.map(
    cell => "{before} {acres(@area(cells.size))} {@center(cell).0} {@center(cell).1}{after}"
  )
}

table Section | title: Str                      | heading: Str {
  charges     | "CHARGES"                       | "Parcel Unbilled Charge"
  patches     | "UNBILLED PATCHES"              | "Parcel Acres East North Billed Fields"
  dry         | "PARCELS PAYING FOR DRY LAND"   | "Parcel Dry"
  doubted     | "DIFFERENCES TOO THIN TO TRUST" | "Parcel Over right Margin"
  slivers     | "SLIVERS FORGIVEN"              | "Field Parcel Acres East North"
  parcels     | "ALL PARCELS"                   | "Parcel Paid Transfers Right Patches Slivers"
  portions    | "FIELDS DIVIDED AMONG PARCELS"  | "Field Parcel Acres"
}

type Rows = List<(Section, Line)>

// The report without its blank lines, and with one space between columns.
pub fn Model.report(self) -> List<Line> {
  (fields, parcels) = (@fields.map(each => @cells_of(each)), @parcels.map(each => @cells_of(each)))
  watered = joined(fields)
  by_field = divide(watered, fields)
  grounds = divide(watered, parcels)
  var rows = Rows(), holdings = List<Holding>(), wholes = List<Bill>(), bills = List<Bill>()
  for parcel, ground in grounds {
    name: Text = if parcel < parcels.size { "P{parcel}" } else { "(no parcel)" }
    patches = @patches(joined(@judged_with(parcel).map(at => grounds[at])))
    holding = Holding { name, ground, patches, slivers: ground.difference(joined(patches)) }
    holdings.push(holding)
    @add_portions(edit rows, holding, by_field)
  }

  for parcel in 0..parcels.size {
    whole = @bill(parcel, holdings)
    bill = if @farm_of(parcel) == "" { whole } else { @part_of(whole, parcel, holdings) }
    wholes.push(whole)
    bills.push(bill)
    @add_bill(edit rows, parcel, bill)
    if @judged_with(parcel)[0] != parcel { continue }
    for patch in holdings[parcel].patches {
      lies_in = @judged_with(parcel).filter(at => grounds[at].has_any(patch))
      billed = @billed(whole, lies_in) else continue
      @add_patch(edit rows, lies_in.map(at => "P{at}").join(", "), patch, by_field, billed)
    }
  }

  for patch in holdings[parcels.size].patches {
    @add_patch(edit rows, "(no parcel)", patch, by_field, "no")
  }

  var lines = @summary(holdings, bills) + @farms(wholes, bills)
  for section in Section.all {
    var own = rows.filter(row => row.0 == section).map(row => row.1)

    // These go field by field, and their lines start with the field's name.
    if section is :slivers | :portions { own.sort_by(line => line[0].cut(' ').0) }
    has_farms = @farm_rows is not none and section is :charges | :dry | :parcels
    heading = section.heading + if has_farms { " Farm" } else { "" }
    lines += exactly([section.title, if own.is_empty() { "None." } else { heading }]) + own
  }

  lines + @flaws("PARCELS", parcels, watered) + @flaws("FIELDS", fields, watered)
}

fn exactly(lines: List<Text>) -> List<Line> { lines.map(line => List.filled(1, line)) }

fn Model.summary(self, holdings: [Holding], bills: [Bill]) -> List<Line> {
  approved = @transfers.count(each => each.status == "approved")
  outside = joined(holdings[holdings.size - 1].patches)
  var lines = exactly([
    "BILLED ACRES AND WATERED GROUND",
    "Mapping error {@error} ft, grid {@side} ft, {dollars(@rate)} an acre.",
    "{approved} of {@transfers.size.with_noun("transfer", "transfers")} approved. Areas are in acres.",
    "Paid for {acres(@paid.sum())}",
    "Watered {acres(@area(holdings.sum(each => each.ground.size)))}",
    "Forgiven as slivers {acres(@area(holdings.sum(each => each.slivers.size)))}",
    "Paid for but dry {acres(bills.sum(bill => bill.dry))}",
    "Unbilled outside parcels {acres(@area(outside.size))}",
    "Unbilled in parcels {acres(bills.sum(bill => bill.unbilled))}",
    "To charge {dollars(bills.sum(bill => bill.charge))}",
  ])
  if @gather > 0 {
    left = bills.count(bill => bill.had_no_room)
    exception: Text = if left == 0 { "" } else { ", except {left} with no room" }
    lines.insert(3, ["Farm charges under {dollars(@gather)} are gathered{exception}."])
  }

  lines
}

fn Model.farms(self, wholes: [Bill], bills: [Bill]) -> List<Line> {
  rows = @farm_rows else return []
  var named: List<Text> = [""], lines = List<Text>()
  for (farm, parcel) in rows {
    if named.has(farm) { continue }
    named.push(farm)
    Bill { right, patches, slivers, margin, unbilled, dry, doubted, .. } = wholes[parcel]
    over = unbilled - dry + doubted
    finding = if over == 0 {
      "balanced"
    } else if doubted != 0 {
      "too thin"
    } else if over > 0 {
      "unbilled"
    } else {
      "dry"
    }

    figures = "{acres(right)} {acres(patches)} {acres(slivers)} {signed(over)}"
    charge = dollars(@judged_with(parcel).sum(at => bills[at].charge))
    lines.push("{farm} {figures} {acres(if over == 0 { 0 } else { margin })} {charge} {finding}")
  }

  heading = "Farm Right Patches Slivers Over right Margin Charge Finding"
  exactly(["FARMS", if lines.is_empty() { "None." } else { heading }]) + exactly(lines)
}

fn Model.add_bill(self, edit rows: Rows, parcel: Int, bill: Bill) {
  (name, paid, right) = ("P{parcel}", @paid[parcel], bill.right)
  farm: Text = if @farm_of(parcel) == "" { "" } else { " {@farm_of(parcel)}" }
  if bill.unbilled > 0 {
    rows.push((:charges, ["{name} {acres(bill.unbilled)} {dollars(bill.charge)}{farm}"]))
  }

  if bill.dry > 0 { rows.push((:dry, ["{name} {acres(bill.dry)}{farm}"])) }
  if bill.doubted != 0 {
    rows.push((:doubted, ["{name} {signed(bill.doubted)} {acres(bill.margin)}"]))
  }

  areas = "{acres(right)} {acres(bill.patches)} {acres(bill.slivers)}"
  rows.push((:parcels, ["{name} {acres(paid)} {signed(right - paid)} {areas}{farm}"]))
}

fn Model.add_portions(self, edit rows: Rows, holding: Holding, by_field: [Set<Cell>]) {
  for field, cells in by_field {
    (portion, slivers) = (cells.intersection(holding.ground), cells.intersection(holding.slivers))
    names = "F{field} {holding.name}"
    if portion.size > 0 {
      rows.push((:portions, ["{names} {acres(@area(portion.size))}"]))
    }

    if slivers.size > 0 { rows.push((:slivers, @pointing(names, slivers))) }
  }
}

// What the Billed column says of a patch, if it's listed.
fn Model.billed(self, whole: Bill, lies_in: [Int]) -> Text? {
  if whole.right == 0 { return "no" }
  if whole.unbilled > 0 { return "partly" }
  if whole.doubted > 0 and lies_in.all(parcel => @right(parcel) == 0) { return "doubtful" }
  none
}

fn Model.add_patch(
  self,
  edit rows: Rows,
  parcels: Str,
  patch: Set<Cell>,
  by_field: [Set<Cell>],
  billed: Str,
) {
  var names = List<Text>()
  for field, cells in by_field {
    if cells.intersection(patch).size > 0 { names.push("F{field}") }
  }

  rows.push((:patches, @pointing(parcels, patch, " {billed} {names.join(", ")}")))
}

fn Model.flaws(self, kind: Str, outlines: [Set<Cell>], watered: Set<Cell>) -> List<Line> {
  (letter, won) = (kind.first_bytes(1), divide(watered, outlines))
  var overlaps =
    exactly(["{kind} THAT OVERLAP ON WATERED GROUND", "Counted in Also in Acres East North"])
  var empty = exactly(["{kind} TOO SMALL TO HOLD A GRID CELL", "Name"])
  for winner, outline in outlines {
    if outline.size == 0 { empty.push(["{letter}{winner}"]) }
    for loser in winner + 1..outlines.size {
      both = won[winner].intersection(outlines[loser])
      if both.size > 0 {
        overlaps.push(@pointing("{letter}{winner} {letter}{loser}", both))
      }
    }
  }

  // These sections are left out if they have only a title and a heading.
  [overlaps, empty].filter(lines => lines.size > 2).flat_map(lines => lines)
}

test "drawn districts fill every section of the report, and some are refused" {
  districts = List.filled_by(40, seed => Model.draw(u64(seed)))
  accepted = districts.filter(district => district.refusal() is none)
  expect districts.size / 2 < accepted.size < districts.size
  refusals = districts.filter_map(district => district.refusal())
  for words in ["parcels.csv", "fields.csv", "outside", "island", "overdraw"] {
    expect refusals.any(message => message.contains(words))
  }

  lines = accepted.flat_map(district => district.report()).map(line => line[0])
  for section in Section.all { expect lines.has(section.heading) }
  for words in [" partly F", " no F", ", F", "THAT OVERLAP", "TOO SMALL"] {
    expect lines.any(line => line.contains(words))
  }
}

test "drawn farms have every finding, and patches in several parcels" {
  districts = List.filled_by(250, seed => Model.draw_with_farms(u64(seed)))
  accepted = districts.filter(district => district.refusal() is none)
  lines = accepted.flat_map(district => district.report()).map(line => line[0])
  for finding in [" unbilled", " dry", " too thin", " balanced"] {
    expect lines.any(line => line.starts_with("Home ") and line.ends_with(finding))
  }

  for words in [" doubtful F", ", P"] { expect lines.count(line => line.contains(words)) >= 5 }
}

// Counts the patches that would be charged or listed if they weren't on a sliver.
fn Model.bend_count(self) -> Int {
  watered = joined(@fields.map(each => @cells_of(each)))
  grounds = divide(watered, @parcels.map(each => @cells_of(each)))
  grounds.sum(ground => @parts_with_room(ground).size - @patches(ground).size)
}

test "drawn districts have small patches on slivers" {
  districts = List.filled_by(100, seed => Model.draw(u64(seed)))
  expect districts.count(each => each.refusal() is none and each.bend_count() > 0) >= 5
}

// The charges of Home's parcels, in cents.
fn Model.home_charges(self) -> List<Int> {
  @report()
    .filter(line => line[0].ends_with(" Home"))
    .filter_map(line => line[0].cut('$').1)
    .map(
      rest => rest.cut(' ').0.replace(",", "").replace(".", "").to_int() else panic("it's money")
    )
}

test "drawn farms gather all of their small charges, some of them and none" {
  var outcomes = List<(Bool, Bool)>()
  for seed in 0..80 {
    district = Model.draw_with_gathering(u64(seed))
    if district.refusal() is not none { continue }
    (before, after) = (Model { ..district, gather: 0 }.home_charges(), district.home_charges())
    outcomes.push((after.size < before.size, after.count(cents => cents < district.gather) > 1))
  }

  for (some_moved, some_stayed) in [(true, false), (true, true), (false, true)] {
    expect outcomes.count(outcome => outcome == (some_moved, some_stayed)) >= 5
  }
}

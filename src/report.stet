// Writes an audit as text for the clerk: totals, then findings, then the figures behind them.
import unicode { Align }
import ./audit { Audit }
import ./billing { Account, Finding, Terms }
import ./flaws { Flaws }
import ./records { District }
import ./region { Spot }
import ./units { Acres, Dollars, Feet }

pub data Report { district: District, audit: Audit, terms: Terms }

pub fn Report.text(self) -> Text {
  var sections: List<Text> = [
    @heading(),
    @totals(),
    @charges(),
    @unbilled_patches(),
    @dry_parcels(),
    @thin_differences(),
    @slivers(),
    @accounts(),
    @portions(),
  ]
  if @district.farms is some(farms) { sections.insert(2, @farms(farms.names)) }
  parcel_names = @district.parcels.map(parcel => parcel.name)
  field_names = @district.fields.map(field => field.name)
  sections.append(@flaw_sections("parcels", @audit.parcel_flaws, parcel_names))
  sections.append(@flaw_sections("fields", @audit.field_flaws, field_names))
  sections.join("\n")
}

fn Report.heading(self) -> Text {
  approved = @district.transfers.count(transfer => transfer.status is :approved)
  heading = """
    BILLED ACRES AND WATERED GROUND
    Mapping error {feet(@terms.gauge.error)} ft, grid {feet(@terms.grid().side)} ft, {dollars(@terms.rate)} an acre.
    {approved} of {@district.transfers.size.with_noun("transfer", "transfers")} approved. Areas are in acres.

    """
  if @terms.gather == 0 { return heading }
  left = @audit.farms.sum(farm => farm.without_room)
  exception: Text = if left == 0 { "" } else { ", except {left.with_commas()} with no room" }
  "{heading}Farm charges under {dollars(@terms.gather)} are gathered{exception}.\n"
}

fn Report.totals(self) -> Text {
  (accounts, portions) = (@audit.accounts, @audit.listing.portions)
  outside = @audit.listing.patches.filter(patch => patch.tract is :outside)
  rows: List<List<Text>> = [
    ["Paid for", acres(@district.parcels.sum(parcel => parcel.paid))],
    ["Watered", @area(portions.sum(portion => portion.cell_count))],
    ["Forgiven as slivers", @area(portions.sum(portion => portion.slivers?.cell_count else 0))],
    ["Paid for but dry", acres(accounts.sum(account => account.finding.dry_acres()))],
    ["Unbilled outside parcels", @area(outside.sum(patch => patch.spot.cell_count))],
    ["Unbilled in parcels", acres(accounts.sum(account => account.finding.unbilled_acres()))],
    ["To charge", dollars(accounts.sum(account => account.charge))],
  ]
  unicode.format_table(rows, [:left, :right])
}

fn Report.farms(self, names: [Text]) -> Text {
  var rows = List<List<Text>>()
  for farm, name in names {
    whole = @audit.farms[farm].whole
    Account { right, usage, finding, charge, .. } = whole
    rows.push([
      name,
      acres(right),
      acres(usage.patches),
      acres(usage.slivers),
      signed_acres(over_right(finding)),
      acres(if finding is :balanced { 0 } else { margin_of(whole) }),
      dollars(charge),
      finding_name(finding),
    ])
  }

  columns: List<Column> = [
    :farm,
    :right,
    :patches,
    :slivers,
    :over_right,
    :margin,
    :charge,
    :finding,
  ]
  section("Farms", columns, rows)
}

fn margin_of(judged: Account) -> Acres {
  judged.margin else panic("a lone parcel or a whole farm has a margin")
}

fn over_right(finding: Finding) -> Acres {
  match finding {
    :unbilled(excess) | :thin_excess(excess) => excess
    :dry(shortfall) | :thin_shortfall(shortfall) => -shortfall
    :balanced => 0
  }
}

table finding_name(finding: Finding) -> Str {
  :unbilled(_)                          => "unbilled"
  :dry(_)                               => "dry"
  :thin_excess(_) or :thin_shortfall(_) => "too thin"
  :balanced                             => "balanced"
}

fn Report.charges(self) -> Text {
  var rows = List<List<Text>>()
  for parcel, account in @audit.accounts {
    if account.finding is :unbilled(excess) {
      rows.push([@parcel_name(parcel), acres(excess), dollars(account.charge)] + @farm_cell(parcel))
    }
  }

  section("Charges", @and_farm([:parcel, :unbilled, :charge]), rows)
}

fn Report.unbilled_patches(self) -> Text {
  var rows = List<List<Text>>()
  for patch in @audit.listing.patches {
    fields = patch.fields.map(field => @district.fields[field].name).join(", ")
    parcels = if patch.lies_in.is_empty() {
      @parcel_name(none)
    } else {
      patch.lies_in.map(parcel => @parcel_name(parcel)).join(", ")
    }

    rows.push([parcels] + @spot_cells(patch.spot) + [Text(patch.billed.name), fields])
  }

  section("Unbilled patches", [:parcel, :acres, :east, :north, :billed, :fields], rows)
}

fn Report.dry_parcels(self) -> Text {
  var rows = List<List<Text>>()
  for parcel, account in @audit.accounts {
    if account.finding is :dry(shortfall) {
      rows.push([@parcel_name(parcel), acres(shortfall)] + @farm_cell(parcel))
    }
  }

  section("Parcels paying for dry land", @and_farm([:parcel, :dry]), rows)
}

fn Report.thin_differences(self) -> Text {
  var rows = List<List<Text>>()
  for parcel, account in @audit.accounts {
    if account.finding is not :thin_excess(_) | :thin_shortfall(_) { continue }
    difference = over_right(account.finding)
    rows.push([@parcel_name(parcel), signed_acres(difference), acres(margin_of(account))])
  }

  section("Differences too thin to trust", [:parcel, :over_right, :margin], rows)
}

fn Report.slivers(self) -> Text {
  var rows = List<List<Text>>()
  for portion in @audit.listing.portions {
    spot = portion.slivers else continue
    rows.push(
      [@district.fields[portion.field].name, @parcel_name(portion.parcel)] + @spot_cells(spot)
    )
  }

  section("Slivers forgiven", [:field, :parcel, :acres, :east, :north], rows)
}

fn Report.accounts(self) -> Text {
  var rows = List<List<Text>>()
  for position, parcel in @district.parcels {
    Account { right, usage, .. } = @audit.accounts[position]
    rows.push(
      [
        parcel.name,
        acres(parcel.paid),
        signed_acres(right - parcel.paid),
        acres(right),
        acres(usage.patches),
        acres(usage.slivers),
      ] + @farm_cell(position)
    )
  }

  section("All parcels", @and_farm([:parcel, :paid, :transfers, :right, :patches, :slivers]), rows)
}

fn Report.portions(self) -> Text {
  var rows = List<List<Text>>()
  for portion in @audit.listing.portions {
    field = @district.fields[portion.field].name
    rows.push([field, @parcel_name(portion.parcel), @area(portion.cell_count)])
  }

  section("Fields divided among parcels", [:field, :parcel, :acres], rows)
}

// A sound map has none of these sections.
fn Report.flaw_sections(self, kind: Str, found: Flaws, names: [Text]) -> List<Text> {
  var sections = List<Text>()
  if not found.overlaps.is_empty() {
    rows =
      found.overlaps.map(each => [names[each.winner], names[each.loser]] + @spot_cells(each.spot))
    columns: List<Column> = [:winner, :loser, :acres, :east, :north]
    sections.push(section("{kind} that overlap on watered ground", columns, rows))
  }

  if not found.empty.is_empty() {
    rows: List<List<Text>> = found.empty.map(position => [names[position]])
    sections.push(section("{kind} too small to hold a grid cell", [:outline], rows))
  }

  sections
}

table Column | title: Str   | align: Align {
  parcel     | "Parcel"     | :left
  farm       | "Farm"       | :left
  finding    | "Finding"    | :left
  field      | "Field"      | :left
  fields     | "Fields"     | :left
  outline    | "Name"       | :left
  winner     | "Counted in" | :left
  loser      | "Also in"    | :left
  billed     | "Billed"     | :left
  acres      | "Acres"      | :right
  east       | "East"       | :right
  north      | "North"      | :right
  paid       | "Paid"       | :right
  transfers  | "Transfers"  | :right
  right      | "Right"      | :right
  patches    | "Patches"    | :right
  slivers    | "Slivers"    | :right
  unbilled   | "Unbilled"   | :right
  dry        | "Dry"        | :right
  over_right | "Over right" | :right
  margin     | "Margin"     | :right
  charge     | "Charge"     | :right
}

fn section(title: Str, columns: [Column], take rows: List<List<Text>>) -> Text {
  if rows.is_empty() { return "{title.upper_ascii()}\nNone.\n" }
  rows.insert(0, columns.map(column => Text(column.title)))
  "{title.upper_ascii()}\n{unicode.format_table(rows, columns.map(column => column.align))}"
}

fn Report.parcel_name(self, parcel: Size?) -> Text {
  if parcel is some(position) { @district.parcels[position].name } else { "(no parcel)" }
}

// A table of parcels ends with their farms, if there's a file of them.
fn Report.and_farm(self, take columns: List<Column>) -> List<Column> {
  if @district.farms is not none { columns.push(:farm) }
  columns
}

// A lone parcel's row ends a cell early.
fn Report.farm_cell(self, parcel: Size) -> List<Text> {
  farms = @district.farms else return []
  farm = @district.farm_of(parcel) else return []
  [farms.names[farm]]
}

fn Report.spot_cells(self, spot: Spot) -> List<Text> {
  grid = @terms.grid()
  [@area(spot.cell_count), feet(grid.center(spot.cell.x)), feet(grid.center(spot.cell.y))]
}

fn Report.area(self, cell_count: Int) -> Text { acres(@terms.grid().acres(cell_count)) }

fn acres(amount: Acres) -> Text { amount.text().with_commas() }

fn signed_acres(amount: Acres) -> Text {
  if amount > 0 { "+{acres(amount)}" } else { acres(amount) }
}

fn dollars(amount: Dollars) -> Text { "${amount.text().with_commas()}" }

fn feet(length: Feet) -> Text { length.text().without_trailing_zeros() }

// Reads the clerk's CSV files. Headings may be in any case or order, among other columns.
import csv
import unicode
import ./grid { Grid }
import ./rights { Status, Transfer }
import ./shape { Shape }
import ./soundness { is_sound }
import ./units { Acres, RecordedAcres }
import ./wkt

pub data Parcel { name: Text, paid: RecordedAcres, outline: Shape }
pub data Field { name: Text, outline: Shape }

// `of_parcel` leads from a position on the roll to one in `names`, unless the parcel stands alone.
pub data Farms { names: List<Text>, of_parcel: Map<Int, Size> }

// `farms` is none if there's no file of them.
pub data District {
  parcels: List<Parcel>,
  fields: List<Field>,
  transfers: List<Transfer>,
  farms: Farms? = none,
}

pub fn District.farm_count(self) -> Size { @farms?.names.size else 0 }

pub fn District.farm_of(self, parcel: Int) -> Size? {
  farms = try @farms
  farms.of_parcel.get(parcel)
}

pub data Mistake { line: Int, message: Text }

pub fn read_parcels(text: Str, grid: Grid) -> List<Parcel> {
  claim if succeeds {
    every parcel in result { is_sound(parcel.outline, grid) }
  }

  var names = Map<Text, Int>()
  read_rows(text, ["parcel", "paid_acres", "outline"], row => Parcel {
    name: read_new_name(row, "parcel", edit names),
    paid: read_acres(row, "paid_acres"),
    outline: read_outline(row, grid),
  })
}

pub fn read_fields(text: Str, grid: Grid) -> List<Field> {
  claim if succeeds {
    every field in result { is_sound(field.outline, grid) }
  }

  var names = Map<Text, Int>()
  read_rows(text, ["field", "outline"], row => Field {
    name: read_new_name(row, "field", edit names),
    outline: read_outline(row, grid),
  })
}

pub fn read_transfers(text: Str, parcels: [Parcel]) -> List<Transfer> {
  positions = positions_by_name(parcels)
  read_rows(text, ["from", "to", "acres", "status"], row => read_transfer(row, positions))
}

fn read_transfer(row: Row, positions: Map<Text, Size>) -> Transfer {
  giver = read_known_parcel(row, "from", positions)
  receiver = read_known_parcel(row, "to", positions)
  if giver == receiver { fail mistake(row, "to", "a parcel can't transfer to itself") }

  acres = read_acres(row, "acres")
  status = Status.from_name(cell(row, "status").lower_ascii())
    else fail mistake(row, "status", "expected approved, pending or denied")
  Transfer { giver, receiver, acres, status }
}

// The farms are in the order that the file first names them.
pub fn read_farms(text: Str, parcels: [Parcel]) -> Farms {
  positions = positions_by_name(parcels)
  var lines = Map<Text, Int>()
  rows = read_rows(text, ["farm", "parcel"], row => {
    _ = read_new_name(row, "parcel", edit lines)
    (cell(row, "farm"), read_known_parcel(row, "parcel", positions))
  })

  var farms = Map<Text, Size>(), of_parcel = Map<Int, Size>()
  for (name, parcel) in rows {
    if not name.is_empty() { of_parcel[parcel] = farms.get_or_insert(name, farms.size) }
  }

  Farms { names: farms.keys(), of_parcel }
}

fn positions_by_name(parcels: [Parcel]) -> Map<Text, Size> {
  var positions = Map<Text, Size>()
  for position, parcel in parcels { positions[parcel.name] = position }
  positions
}

// The cells of the columns that were asked for, by their names.
data Row { line: Int, cells: Map<Text, Text> }

fn read_rows<T: Owned>(text: Str, columns: [Str], read_row: fn(Row) -> T fails Mistake) -> List<T> {
  // csv.named_reader would refuse a repeated heading even among the columns that are ignored.
  var reader = csv.reader(text, ',')
  headings: List<Text> = if advance(edit reader) { reader.row.map(column_name) } else { [] }
  positions = columns.map(column => find_column(headings, column, reader.line))

  var items = List<T>()
  while advance(edit reader) {
    if reader.row.size != headings.size {
      fail malformed(csv.ParseError { line: reader.line, kind: :wrong_cell_count })
    }

    // A spreadsheet saves a blank row as a line of commas.
    if reader.row.all(each => each.is_blank()) { continue }
    cells = Map.of(positions, at => (headings[at], reader.row[at]))
    items.push(read_row(Row { line: reader.line, cells }))
  }

  items
}

fn advance(edit reader: csv.Reader) -> Bool {
  reader.next() catch e { fail malformed(e) }
}

fn find_column(headings: [Text], column: Str, line: Int) -> Size {
  if headings.count(heading => heading == column) > 1 {
    fail Mistake { line, message: "there's more than one column for {column}" }
  }

  headings.find(column) else fail Mistake { line, message: "there's no column named {column}" }
}

// Mapping programs export an outline under the heading WKT.
fn column_name(heading: Str) -> Text {
  name = heading.trim().lower_ascii()
  if name == "wkt" { "outline" } else { name }
}

fn cell(row: Row, column: Str) -> Text {
  unicode.trim(row.cells.get(column) else panic("read_rows checks the headings"))
}

// `lines` has the line of each name that's been read so far.
fn read_new_name(row: Row, column: Str, edit lines: Map<Text, Int>) -> Text {
  name = cell(row, column)
  if name.is_empty() { fail mistake(row, column, "the name is blank") }
  if lines.get(name) is some(line) {
    fail mistake(row, column, "\"{name}\" is already on line {line}")
  }

  lines[name] = row.line
  name
}

fn read_known_parcel(row: Row, column: Str, positions: Map<Text, Size>) -> Size {
  name = cell(row, column)
  positions.get(name) else fail mistake(row, column, "there's no parcel named \"{name}\"")
}

fn read_acres(row: Row, column: Str) -> RecordedAcres {
  parse_acres(cell(row, column))
    else fail mistake(row, column, "expected 0 to 1000000 acres, with up to three decimal places")
}

fn parse_acres(text: Str) -> RecordedAcres? { RecordedAcres.of(try Acres.read(text)) }

fn read_outline(row: Row, grid: Grid) -> Shape {
  claim if succeeds { is_sound(result, grid) }

  outline = wkt.parse(cell(row, "outline")) catch e {
    fail mistake(row, "outline", "at character {e.offset + 1}, {e.message}")
  }

  if soundness.first_fault(outline, grid) is some(fault) {
    fail mistake(row, "outline", fault.message)
  }

  outline
}

fn mistake(row: Row, column: Str, problem: Str) -> Mistake {
  Mistake { line: row.line, message: "{column}: {problem}" }
}

fn malformed(problem: csv.ParseError) -> Mistake {
  hint = if problem.kind is :wrong_cell_count {
    " (a cell with commas needs double quotes)"
  } else {
    ""
  }

  Mistake { line: problem.line, message: "{problem.kind.message()}{hint}" }
}

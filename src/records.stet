// Reads the clerk's three CSV files. Headings may be in any case or order, among other columns.
import csv
import unicode
import ./rights { Status, Transfer }
import ./shape { Shape }
import ./units { Acres, RecordedAcres }
import ./wkt

pub data Parcel { name: Text, paid: RecordedAcres, outline: Shape }
pub data Field { name: Text, outline: Shape }
pub data District { parcels: List<Parcel>, fields: List<Field>, transfers: List<Transfer> }

pub data Mistake { line: Int, message: Text }

pub fn read_parcels(text: Str) -> List<Parcel> {
  var names = Map<Text, Int>()
  read_rows(text, ["parcel", "paid_acres", "outline"], row => Parcel {
    name: read_new_name(row, "parcel", edit names),
    paid: read_acres(row, "paid_acres"),
    outline: read_outline(row),
  })
}

pub fn read_fields(text: Str) -> List<Field> {
  var names = Map<Text, Int>()
  read_rows(text, ["field", "outline"], row => Field {
    name: read_new_name(row, "field", edit names),
    outline: read_outline(row),
  })
}

pub fn read_transfers(text: Str, parcels: [Parcel]) -> List<Transfer> {
  var positions = Map<Text, Size>()
  for position, parcel in parcels { positions[parcel.name] = position }
  read_rows(text, ["from", "to", "acres", "status"], row => read_transfer(row, positions))
}

fn read_transfer(row: csv.Reader, positions: Map<Text, Size>) -> Transfer {
  giver = read_known_parcel(row, "from", positions)
  receiver = read_known_parcel(row, "to", positions)
  if giver == receiver { fail mistake(row, "to", "a parcel can't transfer to itself") }

  acres = read_acres(row, "acres")
  status = Status.from_name(cell(row, "status").lower_ascii())
    else fail mistake(row, "status", "expected approved, pending or denied")
  Transfer { giver, receiver, acres, status }
}

fn read_rows<T: Owned>(
  text: Str,
  columns: [Str],
  read_row: fn(csv.Reader) -> T fails Mistake,
) -> List<T> {
  var reader = read_headings(text) catch e { fail malformed(e) }
  if columns.first_where(column => not reader.names.has(column)) is some(missing) {
    fail Mistake { line: reader.line, message: "there's no column named {missing}" }
  }

  var items = List<T>()
  loop {
    has_row = reader.next() catch e { fail malformed(e) }
    if not has_row { return items }

    // A spreadsheet saves a blank row as a line of commas.
    if not reader.row.all(each => each.is_blank()) { items.push(read_row(reader)) }
  }
}

fn read_headings(text: Str) -> csv.Reader {
  var reader = csv.named_reader(text, ',')
  reader.rename_columns(column_name)
  reader
}

// Mapping programs export an outline under the heading WKT.
fn column_name(heading: Str) -> Text {
  name = heading.trim().lower_ascii()
  if name == "wkt" { "outline" } else { name }
}

fn cell(row: csv.Reader, column: Str) -> Text {
  unicode.trim(row.get(column) else panic("read_rows checks the headings"))
}

// `lines` has the line of each name that's been read so far.
fn read_new_name(row: csv.Reader, column: Str, edit lines: Map<Text, Int>) -> Text {
  name = cell(row, column)
  if name.is_empty() { fail mistake(row, column, "the name is blank") }
  if lines.get(name) is some(line) {
    fail mistake(row, column, "\"{name}\" is already on line {line}")
  }

  lines[name] = row.line
  name
}

fn read_known_parcel(row: csv.Reader, column: Str, positions: Map<Text, Size>) -> Size {
  name = cell(row, column)
  positions.get(name) else fail mistake(row, column, "there's no parcel named \"{name}\"")
}

fn read_acres(row: csv.Reader, column: Str) -> RecordedAcres {
  parse_acres(cell(row, column))
    else fail mistake(row, column, "expected 0 to 1000000 acres, with up to three decimal places")
}

fn parse_acres(text: Str) -> RecordedAcres? { RecordedAcres.of(try Acres.read(text)) }

fn read_outline(row: csv.Reader) -> Shape {
  wkt.parse(cell(row, "outline")) catch e {
    fail mistake(row, "outline", "at character {e.offset + 1}, {e.message}")
  }
}

fn mistake(row: csv.Reader, column: Str, problem: Str) -> Mistake {
  Mistake { line: row.line, message: "{column}: {problem}" }
}

fn malformed(problem: csv.ParseError) -> Mistake {
  hint = if problem.kind is :wrong_cell_count {
    " (a cell with commas needs double quotes)"
  } else {
    ""
  }

  Mistake { line: problem.line, message: "{problem.kind.message()}{hint}" }
}

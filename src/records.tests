import ./shape { Circle, Point }

const foot_grid = Grid { side: 1 }
const circle_cell = `"CIRCLE (1 2, 3)"`

fn parcel(name: Str, paid: RecordedAcres) -> Parcel {
  Parcel { name, paid, outline: :circle(Circle { center: Point { x: 1, y: 2 }, radius: 3 }) }
}

// These read a file that's given by its rows, without the headings.
fn parcels(rows: Str) -> List<Parcel> {
  read_parcels("parcel,paid_acres,outline\n{rows}", foot_grid)
}

fn transfers(rows: Str) -> List<Transfer> {
  read_transfers("from,to,acres,status\n{rows}", [parcel("A", 1), parcel("B", 2)])
}

fn farms(rows: Str) -> Farms {
  read_farms("farm,parcel\n{rows}", ["A", "B", "C", "D", "E"].map(name => parcel(name, 1)))
}

// The line and the message of the mistake that's found, or else "accepted".
fn problem_in<T>(rows: Str, read_file: fn(Str) -> T fails Mistake) -> Text {
  _ = read_file(rows) catch e { return "{e.line}: {e.message}" }
  "accepted"
}

test "a spreadsheet's export is read" {
  text = "\u{feff}WKT,Owner, Parcel ,PAID_ACRES\r\n{circle_cell},Ann, A 1 , 39.50000\r\n,,,\r\n"
  expect read_parcels(text, foot_grid) == [parcel("A 1", 39.5)]
}

test "a file needs its headings, but no rows" {
  expect read_fields("field,outline\n", foot_grid).is_empty()
  expect read_fields("", foot_grid) fails Mistake {
    line: 1,
    message: "there's no column named field",
  }

  expect read_transfers("from,to,acres\n", []) fails Mistake {
    line: 1,
    message: "there's no column named status",
  }
}

test "a bad parcel is reported with its line and column" {
  expect problem_in(" ,1,{circle_cell}", parcels) == "2: parcel: the name is blank"
  expect problem_in("A,1,{circle_cell}\n\nA ,2,{circle_cell}", parcels)
    == `4: parcel: "A" is already on line 2`
  expect problem_in("A,1,CIRCLE (1)", parcels) == "2: outline: at character 10, expected a number"
  expect problem_in("A,1,CIRCLE (1 2, 3)", parcels)
    .ends_with("(a cell with commas needs double quotes)")
  expect problem_in("A,1", parcels).starts_with("2: a row has a different number of cells")
  for acres in ["", "-1", "1.0001", "1000000.001", "forty"] {
    expect problem_in("A,{acres},{circle_cell}", parcels)
      == "2: paid_acres: expected 0 to 1000000 acres, with up to three decimal places"
  }
}

test "a stray hole is reported in its turn, before a later mistake" {
  outline = `"POLYGON ((0 0, 9 0, 9 9, 0 0), (0 0, 9 9, 0 9, 0 0))"`
  expect problem_in("A,1,{circle_cell}\n\nB,1,{outline}\nC,forty,{circle_cell}", parcels)
    .starts_with("4: outline: a hole lies outside its outline")
}

test "a transfer names two known parcels and a status" {
  expect transfers("B,A,1.25,Approved\nA,B,9,denied") == [
    Transfer { giver: 1, receiver: 0, acres: 1.25, status: :approved },
    Transfer { giver: 0, receiver: 1, acres: 9, status: :denied },
  ]
  expect problem_in("A,C,1,approved", transfers) == `2: to: there's no parcel named "C"`
  expect problem_in("A,A,1,approved", transfers) == "2: to: a parcel can't transfer to itself"
  expect problem_in("A,B,1,", transfers) == "2: status: expected approved, pending or denied"
}

test "farms are in the order that they're first named, and a blank one is none" {
  expect farms("Home,D\nA,B\n ,C\n Home , A \n")
    == Farms { names: ["Home", "A"], of_parcel: Map.of_pairs([(0, 0), (1, 1), (3, 0)]) }
  expect farms("Home,A\nhome,B\n").names == ["Home", "home"]
  expect farms("").names.is_empty()
}

test "a farms file names each parcel at most once, and only those on the roll" {
  farm = each("Home", "Away", "")
  expect problem_in("Home,A\n{farm},F", farms) == `3: parcel: there's no parcel named "F"`
  expect problem_in("Home,A\n{farm},A", farms) == `3: parcel: "A" is already on line 2`
  expect problem_in("{farm},A\nHome,A", farms) == `3: parcel: "A" is already on line 2`
  expect problem_in("Home,", farms) == "2: parcel: the name is blank"
}

test "two other columns may share a heading" {
  text = "parcel,Note,paid_acres,outline,note\nA,sold,1,{circle_cell},leased\n"
  expect read_parcels(text, foot_grid) == [parcel("A", 1)]
}

type OtherHeading = owner | note | acres
data OtherColumn { heading: OtherHeading?, is_upper: Bool, place: u8, cell: Text }

// One parcel, with the other columns put among its own.
fn roll_with(others: [OtherColumn]) -> Text {
  var headings: List<Text> = ["parcel", "paid_acres", "outline"]
  var cells: List<Text> = ["A", "1", "CIRCLE (1 2, 3)"]
  for other in others {
    (at, heading) = (Int(other.place) % (cells.size + 1), other.heading?.name else "")
    headings.insert(at, if other.is_upper { heading.upper_ascii() } else { heading })
    cells.insert(at, other.cell)
  }

  var writer = csv.Writer.for_programs(',')
  writer.write_row(headings)
  writer.write_row(cells)
  writer.take_text()
}

test "other columns make no difference to what's read" (others: List<OtherColumn>) {
  expect read_parcels(roll_with(others), foot_grid) == [parcel("A", 1)]
}

test "a column that's needed may not be there twice" {
  again = each("parcel", " Paid_Acres", "OUTLINE", "WKT")
  expect read_parcels("parcel,paid_acres,outline,{again}\n", foot_grid) fails Mistake {
    line: 1,
    ..,
  }
}

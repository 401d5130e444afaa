// These tests run the real main on a simulated machine. The helpers come first, and then the tests
// by subject.
import server/scenarios { CommandResult, run_command, write_file }
import ./model { Model }

const example_parcels: [u8] = embed "../example/parcels.csv"
const example_fields: [u8] = embed "../example/fields.csv"
const example_transfers: [u8] = embed "../example/transfers.csv"
const example_report: Str = embed "../example/report.txt"
const saved_reports = embed "../test/reports/"

const usual = "--error 10 --rate 42.50"
const example = "parcels.csv fields.csv --transfers transfers.csv --error 10 --rate 42.50"

// Runs a scene on a machine that has the example district's files.
fn with_example(scene: fn()) {
  files: [(Str, [u8])] = [
    ("parcels.csv", example_parcels),
    ("fields.csv", example_fields),
    ("transfers.csv", example_transfers),
  ]
  scenarios.run(main, autostart: false, files: files, scene)
}

// Runs the command once, on a new machine that has just these files.
fn run_on(files: List<(Text, Text)>, arguments: Str) -> CommandResult {
  var outcome = CommandResult {}
  scenarios.run(main, autostart: false, () => {
    for (name, text) in files { write_file(name, text) }
    outcome = run_command(arguments)
  })

  outcome
}

// Each file is given by its rows, without the headings.
fn run_district(
  parcels: List<Text>,
  fields: List<Text>,
  farms: Str? = none,
  transfers: Str? = none,
  options: Str = usual,
) -> CommandResult {
  var arguments = "parcels.csv fields.csv"
  var files: List<(Text, Text)> = [
    ("parcels.csv", "parcel,paid_acres,outline\n{parcels.join("\n")}\n"),
    ("fields.csv", "field,outline\n{fields.join("\n")}\n"),
  ]
  if farms is some(rows) {
    files.push(("farms.csv", "farm,parcel\n{rows}"))
    arguments.add(" --farms farms.csv")
  }

  if transfers is some(rows) {
    files.push(("transfers.csv", "from,to,acres,status\n{rows}"))
    arguments.add(" --transfers transfers.csv")
  }

  run_on(files, "{arguments} {options}")
}

fn ring(west: Int, south: Int, east: Int, north: Int) -> Text {
  "({west} {south}, {east} {south}, {east} {north}, {west} {north}, {west} {south})"
}

// These outlines are quoted, as cells of a CSV file.
fn polygon(rings: Str) -> Text { "\"POLYGON ({rings})\"" }
fn multipolygon(polygons: Str) -> Text { "\"MULTIPOLYGON ({polygons})\"" }

fn plot(west: Int, south: Int, east: Int, north: Int) -> Text {
  polygon(ring(west, south, east, north))
}

// Squares of ten and forty acres, by their southwest corners.
fn ten(west: Int, south: Int) -> Text { plot(west, south, west + 660, south + 660) }
fn forty(west: Int, south: Int) -> Text { plot(west, south, west + 1320, south + 1320) }

// Strips that are 65 feet wide, and run from south to north.
fn strips(west: Int, count: Size, gap: Int, length: Int) -> Text {
  edges = List.filled_by(count, strip => west + strip * (65 + gap))
  multipolygon(edges.map(x => "({ring(x, 0, x + 65, length)})").join(", "))
}

// Parcels of ten acres that pay nothing, from west to east.
fn four_unpaid() -> List<Text> {
  ["A,0,{ten(0, 0)}", "B,0,{ten(660, 0)}", "C,0,{ten(1320, 0)}", "D,0,{ten(1980, 0)}"]
}

// The text of a report in test/reports.
fn saved_report(name: Str) -> Text {
  (_, bytes) =
    saved_reports.first_where(file => file.0 == "{name}.txt") else panic("there's no such report")
  bytes.utf8() else panic("a report is text")
}

fn refusal(code: u8, message: Str) -> CommandResult {
  CommandResult { exit_code: code, stderr: "acres: {message}\n" }
}

// Whether the report has this line, however its columns are spaced.
fn reports(arguments: Str, wanted: Str) -> Bool {
  run_command(arguments).stdout.lines().any(line => single_spaced(line) == wanted)
}

// The rows of one section of a report, without its title and headings.
fn rows_of(outcome: CommandResult, title: Str) -> List<Text> {
  section = outcome.stdout.split_text("\n\n").first_where(each => each.starts_with(title))
    else panic("the report has no such section")
  section.lines()[1..].map(single_spaced).split_off(1)
}

fn single_spaced(line: Str) -> Text { line.words().list().join(" ") }

// The example district, and the command line.

test "the example district's report" with scenarios {
  with_example(() => {
    expect run_command(example) == CommandResult { stdout: example_report }
  })
}

test "the error, the rate, the grid and the transfers each change the bill" with scenarios {
  with_example(() => {
    expect reports("parcels.csv fields.csv --error 10 --rate 10", "Birch 21.000 $210.00")
    expect reports("parcels.csv fields.csv --error 10 --rate 10", "Dogwood 8.960 $89.60")
    expect reports("parcels.csv fields.csv --error 4 --rate 10", "Dogwood 9.233 $92.33")
    expect reports("parcels.csv fields.csv --error 0 --rate 10 --cell 330", "Birch 20.000 $200.00")
  })
}

test "with no fields, everything that's paid for is dry" with scenarios {
  with_example(() => {
    write_file("fields.csv", "field,outline\n")
    expect reports(example, "Paid for but dry 184.660")
    expect run_command(example).stdout.contains("CHARGES\nNone.\n")
  })
}

test "a field that's drawn twice, or in degrees, is pointed out" with scenarios {
  with_example(() => {
    pivot = `"CIRCLE (5100 2000, 400)"`
    speck = `"CIRCLE (-119.5 46.2, 0.004)"`
    write_file("fields.csv", "field,outline\nCorn,{pivot}\nCopy,{pivot}\nSpeck,{speck}\n")
    expect reports(example, "Watered 11.539")
    expect reports(example, "Corn Copy 11.539 5100.5 2000.5")
    expect run_command(example).stdout
      .ends_with("FIELDS TOO SMALL TO HOLD A GRID CELL\nName\nSpeck\n")
  })
}

test "a spreadsheet's files are read, with their own headings and line ends" with scenarios {
  var roll = "\u{feff}WKT,Note, Parcel ,PAID_ACRES,note\r\n"
  for at, (name, paid) in [("A 1", 9), ("B", 0), ("C", 0)] {
    roll.add("{ten(660 * at, 0).lower_ascii()},\"sold, 1998\", {name} ,{paid},\r\n")
  }

  hay = "\"Polygon ({ring(0, 0, 1320, 330)})\",hay,Hay"
  pivot = `"Circle (1650 330, 200)",hay,Pivot`
  transfers = "APPROVED,1.5,C,B\r\nDENIED,2,C,A 1\r\nAPPROVED,2.25,B,A 1\r\n"
  files: List<(Text, Text)> = [
    ("parcels.csv", "{roll},,,,\r\n"),
    ("fields.csv", "\u{feff}Outline,Crop,Field\r\n{hay}\r\n{pivot}\r\n"),
    ("transfers.csv", "\u{feff}Status,Acres,To,From\r\n{transfers}"),
  ]
  expect run_on(files, example) == CommandResult { stdout: saved_report("spreadsheet") }
}

test "bad records are refused, with no report" with scenarios {
  with_example(() => {
    write_file("transfers.csv", "from,to,acres,status\nBirch,Cedar,20.5,approved\n")
    expect run_command(example)
      == refusal(1, `approved transfers overdraw parcel "Birch" by 0.500 acres`)

    write_file("fields.csv", "field,outline\nHay,SQUARE\n")
    problem = "outline: at character 1, expected POLYGON, MULTIPOLYGON or CIRCLE"
    expect run_command(example) == refusal(1, "fields.csv: line 2: {problem}")
  })
}

test "a wrong command line is refused" with scenarios {
  with_example(() => {
    expect run_command("lost.csv fields.csv --error 1 --rate 1")
      == refusal(2, "lost.csv: no such file or folder")
    expect run_command("parcels.csv fields.csv --rate 1")
      == refusal(2, "--error is needed (see --help)")
    expect run_command("{example} --cell 0")
      == refusal(2, "--cell must be 0.1 to 1000 (see --help)")
  })
}

test "an option that's given twice is refused, so that neither value is lost" with scenarios {
  with_example(() => {
    write_file("more.csv", "from,to,acres,status\nAlder,Dogwood,1,approved\n")
    expect run_command("{example} --transfers more.csv")
      == refusal(2, "--transfers was given twice (see --help)")
    expect run_command("{example} --error 4") == refusal(2, "--error was given twice (see --help)")
  })
}

test "a grid that's too coarse for the mapping error is refused" with scenarios {
  with_example(() => {
    // Three strips in Dogwood, each 4 feet wide, with 96 feet of dry ground between them.
    rows = [4148, 4248, 4348].map(
      x => "{x},\"POLYGON (({x} 0, {x + 4} 0, {x + 4} 1320, {x} 1320, {x} 0))\"\n"
    )
    write_file("fields.csv", "field,outline\n{rows.join("")}")
    expect reports("{example} --cell 5", "To charge $0.00")
    expect reports("parcels.csv fields.csv --error 0.5 --rate 100", "To charge $36.40")
    for side in ["100", "10", "5.001"] {
      expect run_command("{example} --cell {side}")
        == refusal(2, "a --cell above 1 must be at most half of --error (see --help)")
    }
  })
}

test "a cell just over half of the error is refused, whatever the district" with scenarios {
  hay = "Hay,{plot(0, 0, 66, 66)}"
  expect run_district(["A,0,{ten(0, 0)}"], [hay], options: "{usual} --cell 5.001")
    == refusal(2, "a --cell above 1 must be at most half of --error (see --help)")
}

test "a bad or repeated amount to gather is refused, as a rate is" with scenarios {
  with_example(() => {
    expect run_command("{example} --gather 50000.01")
      == refusal(2, "--gather must be 0 to 50000 (see --help)")
    expect run_command("{example} --gather 0 --gather 0")
      == refusal(2, "--gather was given twice (see --help)")
    for amount in ["-0.01", "1.001", "ten", "$10"] {
      as_rate = run_command("parcels.csv fields.csv --error 10 --rate {amount}")
      expect run_command("{example} --gather {amount}")
        == CommandResult { exit_code: 2, stderr: as_rate.stderr.replace("--rate", "--gather") }
    }
  })
}

// Drawn districts, against the plain model.

fn compare_with(district: Model) {
  outcome = run_on(district.files(), district.command())
  if district.refusal() is some(message) {
    expect outcome == refusal(1, message)
    return
  }

  expect outcome.exit_code == 0
  lines = outcome.stdout.lines().filter(line => not line.is_blank()).map(single_spaced)
  expected = district.report()
  expect lines.size == expected.size
  for at, line in lines { expect expected[at].has(line) }
}

test "a drawn district's whole report agrees with a plain model" (seed: u64) with scenarios {
  compare_with(Model.draw(seed))
}

test "a drawn district's farms are judged as in the plain model" (seed: u64) with scenarios {
  compare_with(Model.draw_with_farms(seed))
}

test "a drawn farm's small charges are gathered as in the plain model" (seed: u64) with scenarios {
  compare_with(Model.draw_with_gathering(seed))
}

// Outlines on the grid.

const tenth_acre_cells = "--error 0 --rate 42.50 --cell 66"

test "a cell center is inside a west or south edge, or a circle's" with scenarios {
  parcels: List<Text> = ["A,0,{plot(33, 33, 363, 363)}", "B,0,{plot(363, 33, 693, 363)}"]
  fields: List<Text> = ["Hay,{plot(297, 33, 429, 165)}", `Pivot,"CIRCLE (165 297, 66)"`]
  expect run_district(parcels, fields, options: tenth_acre_cells)
    == CommandResult { stdout: saved_report("edges") }
}

test "outlines that overlap or hold no cell are listed for both files" with scenarios {
  parcels: List<Text> = [
    "A,2,{plot(0, 0, 726, 660)}",
    "B,2.3,{ten(660, 0)}",
    "Well,0.1,{plot(1320, 0, 1350, 30)}",
  ]
  fields: List<Text> = [
    "Hay,{plot(0, 0, 1320, 132)}",
    "Ditch,{plot(20, 0, 40, 660)}",
    `Speck,"CIRCLE (500 400, 5)"`,
  ]
  expect run_district(parcels, fields, options: tenth_acre_cells)
    == CommandResult { stdout: saved_report("flaws") }
}

// Mistakes in outlines.

const tangled = "outline: a ring crosses itself (check the order of its corners)"
const stray_hole = "outline: a hole lies outside its outline (separate pieces need a MULTIPOLYGON)"
const island = "outline: two holes overlap (an island needs a MULTIPOLYGON)"

test "a ring that crosses itself is refused, in either file" with scenarios {
  swapped = polygon("(0 0, 1320 0, 0 1320, 1320 1320, 0 0)")
  expect run_district(["A,40,{forty(0, 0)}"], ["Hay,{swapped}"])
    == refusal(1, "fields.csv: line 2: {tangled}")

  looped = polygon("(0 0, 500 0, 500 500, 200 500, 200 200, 660 200, 660 660, 0 660, 0 0)")
  expect run_district(["A,0,{looped}"], ["Hay,{plot(0, 0, 660, 330)}"])
    == refusal(1, "parcels.csv: line 2: {tangled}")

  // It may be a hole, or in a later polygon.
  holed = "({ring(0, 0, 660, 660)}, (100 100, 200 100, 100 200, 200 200, 100 100))"
  both = multipolygon("({ring(700, 0, 800, 100)}), {holed}")
  expect run_district(["A,0,{forty(0, 0)}"], ["Bed,{plot(0, 0, 9, 9)}", "Hay,{both}"])
    == refusal(1, "fields.csv: line 3: {tangled}")
}

test "a hole that only seems stray is put down to the ring that crosses itself" with scenarios {
  swapped = polygon("(0 0, 1320 0, 0 1320, 1320 1320, 0 0), {ring(100, 600, 200, 700)}")
  expect run_district(["A,40,{forty(0, 0)}"], ["Hay,{swapped}"])
    == refusal(1, "fields.csv: line 2: {tangled}")
}

test "a hole that lies outside its outline is refused, in either file" with scenarios {
  rings = "{ring(0, 0, 330, 330)}, {ring(660, 0, 1320, 660)}"
  expect run_district(["A,0,{forty(0, 0)}"], ["Hay,{polygon(rings)}"])
    == refusal(1, "fields.csv: line 2: {stray_hole}")

  // Another polygon's ground doesn't excuse it.
  both = multipolygon("({ring(0, 0, 1320, 1320)}), ({rings})")
  expect run_district(["A,0,{forty(0, 0)}"], ["Bed,{plot(0, 0, 9, 9)}", "Hay,{both}"])
    == refusal(1, "fields.csv: line 3: {stray_hole}")

  parcel = polygon("{ring(0, 0, 660, 660)}, {ring(600, 100, 700, 200)}")
  expect run_district(["A,0,{parcel}"], ["Hay,{plot(0, 0, 330, 330)}"])
    == refusal(1, "parcels.csv: line 2: {stray_hole}")
}

test "an island or an overlap among a polygon's holes is refused, in either file" with scenarios {
  nested = [0, 100, 200].map(inset => ring(inset, inset, 1320 - inset, 1320 - inset))
  expect run_district(["A,0,{forty(0, 0)}"], ["Hay,{polygon(nested.join(", "))}"])
    == refusal(1, "fields.csv: line 2: {island}")

  // The first and the last of these share one cell.
  ponds = [ring(10, 10, 101, 101), ring(300, 300, 400, 400), ring(100, 100, 200, 200)]
  parcel = polygon("{ring(0, 0, 660, 660)}, {ponds.join(", ")}")
  expect run_district(
    ["A,0,{plot(700, 0, 709, 9)}", "B,0,{parcel}"],
    ["Hay,{plot(0, 0, 330, 330)}"],
  ) == refusal(1, "parcels.csv: line 3: {island}")
}

test "a stray hole is reported before two that overlap" with scenarios {
  holes = [ring(100, 100, 200, 200), ring(150, 150, 250, 250), ring(600, 300, 700, 400)]
  hay = polygon("{ring(0, 0, 660, 660)}, {holes.join(", ")}")
  expect run_district(["A,0,{ten(0, 0)}"], ["Hay,{hay}"])
    == refusal(1, "fields.csv: line 2: {stray_hole}")
}

test "a hole may touch the boundary, and hold another polygon" with scenarios {
  notched = "({ring(0, 0, 660, 660)}, {ring(0, 0, 330, 330)})"
  hay = multipolygon("{notched}, ({ring(100, 100, 232, 265)})")
  outcome = run_district(["A,0,{forty(0, 0)}"], ["Hay,{hay}"])
  expect rows_of(outcome, "CHARGES") == ["A 8.000 $340.00"]
  expect rows_of(outcome, "UNBILLED PATCHES")
    == ["A 7.500 495.5 330.5 no Hay", "A 0.500 166.5 182.5 no Hay"]
}

test "the holes of different polygons may overlap" with scenarios {
  frames = [0, 132].map(
    at => "({ring(at, at, 660 - at, 660 - at)}, {ring(at + 66, at + 66, 594 - at, 594 - at)})"
  )
  outcome = run_district(["A,0,{forty(0, 0)}"], ["Hay,{multipolygon(frames.join(", "))}"])
  expect rows_of(outcome, "CHARGES") == ["A 5.600 $238.00"]
}

test "rings and holes may touch, and a loop may hold no cell center" with scenarios {
  keyhole = "700 200, 800 200, 800 300, 900 300, 900 200, 700 200"
  ponds = "{ring(1450, 200, 1550, 300)}, {ring(1550, 200, 1650, 300)}"
  moat = "({ring(2100, 100, 2430, 430)}, {ring(2150, 150, 2380, 380)})"
  fields: List<Text> = [
    `Loop,"POLYGON ((100 100, 430 100, 430 430.3, 430.3 430, 100 430, 100 100))"`,
    "Keyhole,\"POLYGON ((700 100, 1030 100, 1030 430, 700 430, {keyhole}, 700 100))\"",
    "Ponds,\"POLYGON ({ring(1400, 100, 1730, 430)}, {ponds})\"",
    "Island,\"MULTIPOLYGON ({moat}, ({ring(2200, 200, 2330, 330)}))\"",
  ]
  expect run_district(four_unpaid(), fields) == CommandResult { stdout: saved_report("touching") }
}

// Slivers and margins.

test "a sliver is forgiven where it bends around a paid square's corner" with scenarios {
  next = `Next,0,"POLYGON ((660 0, 1320 0, 1320 1320, 0 1320, 0 660, 660 660, 660 0))"`
  expect run_district(
    ["Paid,10,{ten(0, 0)}", next],
    ["Hay,{plot(-45, -45, 705, 705)}"],
    options: "--error 50 --rate 42.50",
  ) == CommandResult { stdout: saved_report("bend") }
}

test "a patch is forgiven only if it's on a sliver and has at most 605 square feet" with scenarios {
  // The bed's patch has 605 cells, and the plot's has one more.
  bed = "({ring(1400, 100, 1424, 125)}), ({ring(1424, 112, 1524, 113)})"
  larger = "({ring(2100, 100, 2124, 125)}), ({ring(2124, 112, 2224, 113)})"
  fields: List<Text> = [
    "Ditch,{plot(0, 300, 660, 309)}",
    "Drain,{plot(300, 0, 309, 660)}",
    "Garden,{plot(700, 100, 720, 120)}",
    "Bed,\"MULTIPOLYGON ({bed})\"",
    "Plot,\"MULTIPOLYGON ({larger}, ({ring(2099, 112, 2100, 113)}))\"",
  ]
  expect run_district(four_unpaid(), fields) == CommandResult { stdout: saved_report("crossing") }
}

test "a crossing that's cut off from its strips is charged, unless a farm has both" with scenarios {
  (lot, yard) = (ring(295, 295, 314, 314), ring(1615, 295, 1634, 314))
  parcels: List<Text> = [
    "Lot,0,{polygon(lot)}",
    "Yard,0,{polygon(yard)}",
    "A,0,{polygon("{ring(0, 0, 660, 660)}, {lot}")}",
    "B,0,{polygon("{ring(1320, 0, 1980, 660)}, {yard}")}",
  ]
  ditches = multipolygon("({ring(0, 300, 660, 309)}), ({ring(300, 0, 309, 660)})")
  drains = multipolygon("({ring(1320, 300, 1980, 309)}), ({ring(1620, 0, 1629, 660)})")
  expect run_district(parcels, ["Ditches,{ditches}", "Drains,{drains}"], "Home,Yard\nHome,B\n")
    == CommandResult { stdout: saved_report("cut_off") }
}

test "ground that's drawn in strips pays as it would for one field" with scenarios {
  hay = "Hay,{strips(0, count: 20, gap: 1, length: 1320)}"
  outcome = run_district(["A,28,{forty(0, 0)}"], [hay])
  expect rows_of(outcome, "CHARGES") == ["A 11.394 $484.25"]
  expect rows_of(outcome, "UNBILLED PATCHES")
    == List.filled_by(20, strip => "A 1.970 {32 + 66 * strip}.5 660.5 partly Hay")

  fields = List.filled_by(6, strip => "F{strip},{plot(22 * strip, 0, 22 * strip + 20, 660)}")
  expect rows_of(run_district(["A,0.001,{ten(0, 0)}"], fields), "CHARGES") == ["A 1.817 $77.22"]
}

test "only a gap that's wider than the error adds to the margin for an excess" with scenarios {
  fields: List<Text> = [
    "Close,{strips(0, count: 4, gap: 5, length: 660)}",
    "Apart,{strips(1000, count: 4, gap: 20, length: 660)}",
  ]
  outcome = run_district(["A,3.8,{ten(0, 0)}", "B,3.5,{ten(1000, 0)}"], fields)
  expect rows_of(outcome, "DIFFERENCES") == ["A +0.139 0.454", "B +0.439 1.420"]
}

test "a small paid lawn that's drawn 9 feet too small isn't called dry" with scenarios {
  outcome = run_district(["A,0.23,{plot(0, 0, 200, 200)}"], ["Lawn,{plot(59, 59, 141, 141)}"])
  expect rows_of(outcome, "PARCELS PAYING FOR DRY LAND").is_empty()
  expect rows_of(outcome, "DIFFERENCES") == ["A -0.076 0.092"]
}

test "the margin for a shortfall has the gaps, and ground beyond the parcel" with scenarios {
  fields: List<Text> = [
    "Apart,{strips(0, count: 4, gap: 8, length: 660)}",
    "Close,{strips(1000, count: 4, gap: 1, length: 660)}",
  ]
  outcome = run_district(["A,4.2,{ten(0, 0)}", "B,5,{ten(1000, 0)}"], fields)
  expect rows_of(outcome, "DIFFERENCES") == ["A -0.261 0.850"]
  expect rows_of(outcome, "PARCELS PAYING FOR DRY LAND") == ["B 1.061"]
}

// Farms.

test "a pivot over four forties is paid for by their uneven rights together" with scenarios {
  parcels: List<Text> = [
    "A,40,{forty(0, 0)}",
    "B,40,{forty(1320, 0)}",
    "C,40,{forty(0, 1320)}",
    "D,5.7,{forty(1320, 1320)}",
  ]
  pivot = `Pivot,"CIRCLE (1320 1320, 1324)"`
  expect run_district(
    parcels,
    [pivot],
    "Home,A\nHome,B\nHome,C\nHome,D\n",
    options: "{usual} --cell 5",
  ) == CommandResult { stdout: saved_report("pivot") }
}

test "a farm's unbilled acres are shared, and listed in the roll's order" with scenarios {
  parcels: List<Text> = [
    "A,0,{ten(0, 0)}",
    "L,0,{ten(2640, 0)}",
    "B,0,{ten(660, 0)}",
    "C,2.5,{ten(1320, 0)}",
    "D,4.999,{ten(1980, 0)}",
  ]
  fields: List<Text> = ["Hay,{plot(0, 0, 1980, 330)}", "Garden,{plot(2700, 0, 2920, 198)}"]
  expect run_district(parcels, fields, "Home,D\nHome,C\nHome,B\nHome,A\n")
    == CommandResult { stdout: saved_report("shares") }
}

test "farms are listed in the file's order, with each kind of finding" with scenarios {
  parcels: List<Text> = [
    "A,10,{ten(0, 0)}",
    "B,6,{ten(660, 0)}",
    "C,0,{ten(1320, 0)}",
    "D,0,{ten(0, 1320)}",
    "E,0,{ten(660, 1320)}",
    "F,2.5,{ten(0, 2640)}",
    "G,0,{ten(1980, 2640)}",
    "H,2.6,{ten(3300, 2640)}",
  ]
  fields: List<Text> = [
    "Hay,{plot(330, 0, 1650, 330)}",
    "Corn,{plot(550, 1400, 770, 1598)}",
    "Beans,{plot(2000, 2700, 2330, 3030)}",
    "Mint,{plot(3400, 2700, 3730, 3030)}",
  ]
  farms = "Swap,F\nHome,B\nSquat,E\nHome,A\nH,H\nSquat,D\nHome,C\nSwap,G\n"
  expect run_district(parcels, fields, farms) == CommandResult { stdout: saved_report("findings") }
}

test "the roll can name the farms, and only a farm's own line cuts off a sliver" with scenarios {
  roll = """
    Farm,parcel,paid_acres,outline
    Home,A,5,{ten(0, 0)}
    Home,B,0,{ten(660, 0)}
    Next door,C,0,{ten(-660, 0)}
    ,D,0,{ten(0, 660)}

    """
  survey = "field,outline\nHay,{plot(-8, 0, 668, 668)}\n"
  files: List<(Text, Text)> = [("parcels.csv", roll), ("fields.csv", survey)]
  expect run_on(files, "parcels.csv fields.csv --farms parcels.csv {usual}")
    == CommandResult { stdout: saved_report("slivers") }
}

test "a field on unpaid parcels that's within its farm's margin is doubtful" with scenarios {
  parcels: List<Text> = [
    "A,9,{ten(0, 0)}",
    "B,0,{ten(660, 0)}",
    "C,0,{ten(1320, 0)}",
    "L,4.9,{ten(2640, 0)}",
  ]
  fields: List<Text> = [
    "Hay,{plot(0, 0, 660, 594)}",
    "Lawn,{plot(1270, 100, 1370, 200)}",
    "Corn,{plot(2640, 0, 3300, 330)}",
  ]
  expect run_district(parcels, fields, "Home,A\nHome,B\nHome,C\n")
    == CommandResult { stdout: saved_report("doubtful") }
}

test "farms' and lone parcels' patches are listed in turn, each with how it's billed"
    with scenarios {
  parcels: List<Text> = [
    "A,1,{ten(0, 0)}",
    "L,0,{ten(660, 0)}",
    "B,0,{ten(1320, 0)}",
    "C,0,{ten(1980, 0)}",
    "D,5,{ten(0, 660)}",
    "M,1,{ten(660, 660)}",
    "E,0,{ten(1320, 660)}",
    "F,0,{ten(1980, 660)}",
  ]
  fields: List<Text> = [
    "Hay,{plot(1400, 100, 2100, 298)}",
    "Garden,{plot(700, 100, 766, 166)}",
    "Corn,{plot(0, 660, 660, 990)}",
    "Lawn,{plot(1400, 800, 1466, 866)}",
    "Mint,{plot(800, 800, 1130, 1130)}",
    `Stray,"CIRCLE (2640 1000, 100)"`,
  ]
  expect run_district(parcels, fields, "Squat,F\nCreek,E\nCreek,D\nHome,C\nHome,B\nHome,A\n")
    == CommandResult { stdout: saved_report("listing") }
}

test "an unpaid patch that rounds to nothing is listed, wherever it lies" with scenarios {
  fields: List<Text> = [
    "Bed,{plot(10, 10, 14, 14)}",
    "Border,{plot(1318, 10, 1322, 14)}",
    "Verge,{plot(-20, 10, -16, 14)}",
  ]
  expect run_district(
    four_unpaid()[..3],
    fields,
    "Home,B\nHome,C\n",
    options: "--error 2 --rate 42.50",
  ) == CommandResult { stdout: saved_report("specks") }
}

test "overlaps and transfers still go by parcels, within farms and between them" with scenarios {
  parcels: List<Text> = [
    "A,5,{plot(0, 0, 693, 660)}",
    "B,3,{ten(660, 0)}",
    "C,0,{ten(1320, 0)}",
    "D,4,{ten(2640, 0)}",
  ]
  transfers = "D,C,2,approved\nB,C,1,approved\nB,A,0.25,approved\nD,B,2,pending\n"
  (hay, farms) = ("Hay,{plot(0, 0, 1980, 330)}", "East,B\nEast,C\nWest,A\n")
  expect run_district(parcels, [hay], farms, transfers)
    == CommandResult { stdout: saved_report("transfers") }
}

test "a parcel that's in two farms, unknown or overdrawn is refused" with scenarios {
  parcels: List<Text> = ["A,1,{ten(0, 0)}", "B,9,{ten(660, 0)}"]
  hay = "Hay,{plot(0, 0, 330, 330)}"
  expect run_district(parcels, [hay], "Home,A\nHome,B\nNext door,A\n")
    == refusal(1, `farms.csv: line 4: parcel: "A" is already on line 2`)
  expect run_district(parcels, [hay], "Home,C\n")
    == refusal(1, `farms.csv: line 2: parcel: there's no parcel named "C"`)
  expect run_district(parcels, [hay], "Home,A\nHome,B\n", transfers: "A,B,2,approved\n")
    == refusal(1, `approved transfers overdraw parcel "A" by 1.000 acres`)
}

test "a file with no farms adds only their table and their column" with scenarios {
  with_example(() => {
    write_file("farms.csv", "farm,parcel\n,Birch\n")
    var expected = example_report.replace("CHARGES\n", "FARMS\nNone.\n\nCHARGES\n")
    for heading in [" Charge", " Dry", " Slivers"] {
      expected = expected.replace("{heading}\n", "{heading}  Farm\n")
    }

    expect run_command("{example} --farms farms.csv") == CommandResult { stdout: expected }
  })
}

// Gathering small charges.

// Parcels A to D are one farm, which its file lists backward. Each waters 5 acres of one field.
fn run_farm_of_four(paid: [Str], options: Str) -> CommandResult {
  parcels = List.filled_by(4, at => "{["A", "B", "C", "D"][at]},{paid[at]},{ten(660 * at, 0)}")
  (hay, farms) = ("Hay,{plot(0, 0, 2640, 330)}", "Home,D\nHome,C\nHome,B\nHome,A\n")
  run_district(parcels, [hay], farms, options: "--error 10 {options}")
}

test "a farm's small charges are gathered and priced afresh, unless the amount is 0"
    with scenarios {
  paid = ["4.9", "0", "4.98", "5.5"]
  expect run_farm_of_four(paid, "--rate 42.50 --gather 10")
    == CommandResult { stdout: saved_report("gathered") }

  apart = """
    A          0.090    $3.83  Home
    B          4.512  $191.76  Home
    C          0.018    $0.77  Home
    """
  plain = saved_report("gathered")
    .replace("Farm charges under $10.00 are gathered.\n", "")
    .replace("B          4.620  $196.35  Home", apart)
    .replace("$196.35", "$196.36")
  expect run_farm_of_four(paid, "--rate 42.50 --gather 0") == CommandResult { stdout: plain }
  expect run_farm_of_four(paid, "--rate 42.50") == CommandResult { stdout: plain }
}

test "a charge that equals the amount isn't gathered" with scenarios {
  outcome = run_farm_of_four(["4.5", "4.502", "0", "7.999"], "--rate 40.00 --gather 10")
  expect rows_of(outcome, "CHARGES") == ["A 0.250 $10.00 Home", "C 2.749 $109.96 Home"]
  expect rows_of(outcome, "FARMS") == ["Home 17.001 20.000 0.000 +2.999 1.489 $119.96 unbilled"]
}

test "of two largest shares, the first on the roll gathers" with scenarios {
  outcome = run_farm_of_four(["4.9", "0", "0", "7"], "--rate 42.50 --gather 10")
  expect rows_of(outcome, "CHARGES") == ["B 4.090 $173.83 Home", "C 4.010 $170.43 Home"]
  expect rows_of(outcome, "FARMS") == ["Home 11.900 20.000 0.000 +8.100 1.489 $344.26 unbilled"]
}

test "a small charge stays if it would bill a parcel for more than it waters" with scenarios {
  expect rows_of(run_farm_of_four(["4.9", "0", "4.98", "5"], "--rate 42.50 --gather 10"), "CHARGES")
    == ["A 0.100 $4.25 Home", "B 5.000 $212.50 Home", "C 0.020 $0.85 Home"]
  expect rows_of(
    run_farm_of_four(["4.9", "0", "4.98", "5.05"], "--rate 42.50 --gather 10"),
    "CHARGES",
  ) == ["A 0.099 $4.21 Home", "B 4.971 $211.27 Home"]
}

test "the heading counts the small charges that had no room, in all farms" with scenarios {
  parcels: List<Text> = [
    "A,4.9,{ten(0, 0)}",
    "B,0,{ten(660, 0)}",
    "C,4.95,{ten(1320, 0)}",
    "D,0,{ten(0, 660)}",
    "E,4.9,{ten(660, 660)}",
    "F,4.8,{ten(1320, 660)}",
    "G,5.15,{ten(1980, 660)}",
  ]
  fields: List<Text> = ["Hay,{plot(0, 0, 1980, 330)}", "Corn,{plot(0, 660, 2640, 990)}"]
  farms = "Home,A\nHome,B\nHome,C\nCreek,D\nCreek,E\nCreek,F\nCreek,G\n"
  expect run_district(parcels, fields, farms, options: "{usual} --gather 10")
    == CommandResult { stdout: saved_report("no_room") }
}

test "that count leaves out one largest share, and a charge that equals the amount" with scenarios {
  paid = ["4", "4", "4.75", "5"]
  for (options, line) in [
    ("--rate 40 --gather 10", "$10.00 are gathered."),
    ("--rate 40 --gather 10.01", "$10.01 are gathered, except 1 with no room."),
    ("--rate 40 --gather 50", "$50.00 are gathered, except 2 with no room."),
    ("--rate 0 --gather 1", "$1.00 are gathered, except 2 with no room."),
  ] {
    expect run_farm_of_four(paid, options).stdout.lines()[3] == "Farm charges under {line}"
  }
}

test "each farm gathers by itself, and lone parcels and dry shares stay" with scenarios {
  parcels: List<Text> = [
    "A,3,{ten(0, 0)}",
    "B,0,{ten(660, 0)}",
    "C,8.5,{ten(1320, 0)}",
    "D,1,{ten(0, 660)}",
    "E,4,{ten(660, 660)}",
    "F,7,{ten(1320, 660)}",
    "L,0,{ten(0, 1320)}",
    "G,9,{ten(0, 1980)}",
    "H,5.02,{ten(660, 1980)}",
  ]
  fields: List<Text> = [
    "Hay,{plot(0, 0, 1980, 330)}",
    "Corn,{plot(0, 660, 1980, 990)}",
    "Garden,{plot(100, 1400, 166, 1466)}",
    "Beans,{plot(0, 1980, 1320, 2310)}",
  ]
  farms = "Home,A\nHome,B\nHome,C\nNext door,D\nNext door,E\nNext door,F\nCreek,G\nCreek,H\n"
  expect run_district(parcels, fields, farms, options: "{usual} --gather 2500")
    == CommandResult { stdout: saved_report("gathered_farms") }
}

test "with no farms, gathering adds only a line to the heading" with scenarios {
  parcels: List<Text> = ["A,0,{ten(0, 0)}", "B,0,{ten(660, 0)}"]
  hay = "Hay,{plot(0, 0, 680, 330)}"
  plain = run_district(parcels, [hay])
  expect rows_of(plain, "CHARGES") == ["A 5.000 $212.50", "B 0.152 $6.46"]
  for (amount, shown) in [("12.5", "12.50"), ("0.01", "0.01"), ("50000", "50,000.00")] {
    line = "Farm charges under ${shown} are gathered."
    expect run_district(parcels, [hay], options: "{usual} --gather {amount}")
      == CommandResult { stdout: plain.stdout.replace("in acres.\n", "in acres.\n{line}\n") }
  }
}

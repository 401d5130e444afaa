// Reads an outline in well-known text, as mapping programs export it. That format has no plain
// circle, so `CIRCLE (x y, radius)` is added.
import scan { Scanner }
import ./shape { Circle, Point, Polygon, Ring, Shape }
import ./units { Coordinate, Feet, Radius }

const letters = ascii_set_where(c => c.is_letter())
const number_characters = ascii_set("0123456789+-.eE")

pub fn parse(text: Str) -> Shape {
  var scanner = scan.new(text)
  shape: Shape = match scanner.eat_word(letters).upper_ascii() {
    "POLYGON" => :polygons([read_polygon(edit scanner)])
    "MULTIPOLYGON" => :polygons(read_list(edit scanner, read_polygon))
    "CIRCLE" => :circle(read_circle(edit scanner))
    else => fail scanner.error_at(0, "expected POLYGON, MULTIPOLYGON or CIRCLE")
  }

  scanner.expect_end()
  shape
}

// Reads `(item, item, ...)`, with at least one item.
fn read_list<T>(
  edit scanner: Scanner,
  read_item: fn(edit Scanner) -> T fails scan.ParseError,
) -> List<T> {
  scanner.expect_token("(")
  var items: List<T> = [read_item(edit scanner)]
  while scanner.eat_token(",") { items.push(read_item(edit scanner)) }
  scanner.expect_token(")")
  items
}

fn read_polygon(edit scanner: Scanner) -> Polygon {
  rings = read_list(edit scanner, read_ring)
  Polygon { boundary: rings[0], holes: rings[1..] }
}

fn read_ring(edit scanner: Scanner) -> Ring {
  start = next_offset(edit scanner)
  Ring.of(read_list(edit scanner, read_point)) else fail scanner.error_at(
    start,
    "a ring needs three or more corners, and then its first again",
  )
}

fn read_circle(edit scanner: Scanner) -> Circle {
  scanner.expect_token("(")
  center = read_point(edit scanner)
  scanner.expect_token(",")
  start = next_offset(edit scanner)
  radius = Radius.of(read_feet(edit scanner))
    else fail scanner.error_at(start, "a radius must be above 0 and at most 1,000,000 feet")
  scanner.expect_token(")")
  Circle { center, radius }
}

fn read_point(edit scanner: Scanner) -> Point {
  x = read_coordinate(edit scanner)
  y = read_coordinate(edit scanner)
  Point { x, y }
}

fn read_coordinate(edit scanner: Scanner) -> Coordinate {
  start = next_offset(edit scanner)
  Coordinate.of(read_feet(edit scanner))
    else fail scanner.error_at(start, "a coordinate must be within 100,000,000 feet of 0")
}

// Exports have many more digits than any survey can support, so these are rounded, not refused.
fn read_feet(edit scanner: Scanner) -> Feet {
  start = next_offset(edit scanner)
  number = scanner.eat_word(number_characters).to_float()
    else fail scanner.error_at(start, "expected a number")
  Feet.from_float(number, :half_even) else fail scanner.error_at(start, "the number is too large")
}

// Returns where the next token starts.
fn next_offset(edit scanner: Scanner) -> Size {
  _ = scanner.skip_to_token()
  scanner.offset()
}

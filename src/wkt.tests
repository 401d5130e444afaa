fn ring_text(ring: Ring) -> Text { "({ring.map(point => "{point.x} {point.y}").join(", ")})" }

fn problem(text: Str) -> Text {
  _ = parse(text) catch e { return "{e.column}: {e.message}" }
  "accepted"
}

test "outlines read back as they were written" (a: Point, b: Point, c: Point, radius: Radius) {
  outer: Ring = [a, b, c, a]
  inner: Ring = [c, b, a, c]
  (plain, holed) = (Polygon { boundary: inner }, Polygon { boundary: outer, holes: [inner] })
  holed_text = "({ring_text(outer)}, {ring_text(inner)})"
  expect parse("POLYGON {holed_text}") == :polygons([holed])
  expect parse("MultiPolygon({holed_text},\n({ring_text(inner)}))") == :polygons([holed, plain])
  expect parse(" circle ( {a.x} {a.y} , {radius} ) ") == :circle(Circle { center: a, radius })
}

test "extra digits are rounded" {
  expect parse("CIRCLE (2001320.123456789012 -1.5e3, 9.9999)")
    == :circle(Circle { center: Point { x: 2_001_320.123, y: -1500 }, radius: 10 })
}

test "a mistake is reported where it is" {
  bad_ring = "10: a ring needs three or more corners, and then its first again"
  expect problem("") == "1: expected POLYGON, MULTIPOLYGON or CIRCLE"
  expect problem("POLYGON ((0 0, 9 0, 9 9, 0 9))") == bad_ring
  expect problem("POLYGON ((0 0, 9 0, 0 0))") == bad_ring
  expect problem("POLYGON ((0 0, 9))") == "17: expected a number"
  expect problem("CIRCLE (0 0, 0)") == "14: a radius must be above 0 and at most 1,000,000 feet"
  expect problem("CIRCLE (1e9 0, 5)") == "9: a coordinate must be within 100,000,000 feet of 0"
  expect problem("CIRCLE (1e99 0, 5)") == "9: the number is too large"
  expect parse("CIRCLE (0 0, 5) 7") fails scan.ParseError { column: 17, .. }
  expect parse("CIRCLE (0 0 0, 5)") fails scan.ParseError { column: 13, .. }
}

test "an outline that's cut short is refused" {
  whole = "MULTIPOLYGON (((0 0, 9 0, 9 9, 0 0), (5 1, 8 1, 8 4, 5 1)))"
  expect parse(whole.first_bytes(each(0..whole.size))) fails scan.ParseError { .. }
}

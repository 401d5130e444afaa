import math
import ./records { Mistake, read_fields }
import ./samples { Corner, ring_through, square_ring }
import ./shape { Polygon }
import ./units { Feet }

// This goes around every drawn corner.
const frame = "(-11 -11, 11 -11, 11 11, -11 11, -11 -11)"

fn ring_text(corners: [Corner]) -> Text {
  points = (corners + [corners[0]]).map(each => "{F64(each.x) / 2.0} {F64(each.y) / 2.0}")
  "({points.join(", ")})"
}

// Reads a field that's a polygon of these rings. It has to be refused for the fault, if there is
// one.
fn expect_reading(rings: [Text], side: Int, fault: Fault?) {
  (text, grid) =
    ("field,outline\nHay,\"POLYGON ({rings.join(", ")})\"\n", Grid { side: Feet(side) })
  if fault is some(expected) {
    expect read_fields(text, grid) fails Mistake { line: 2, message: "outline: {expected.message}" }
  } else {
    expect read_fields(text, grid) succeeds
  }
}

// For each cell center, adds up the angles that the edges make there. The center is nudged east,
// and less far north, so that it's on no edge.
fn turns_at_centers(corners: [Corner], side: Int) -> List<Int> {
  var turns = List<Int>()
  for row in -11..11 {
    for column in -11..11 {
      (x, y) = (F64((2 * column + 1) * side) + 0.001, F64((2 * row + 1) * side) + 0.00001)
      var angle = 0.0
      for at, from in corners {
        to = corners[(at + 1) % corners.size]
        (a, b, c, d) = (F64(from.x) - x, F64(from.y) - y, F64(to.x) - x, F64(to.y) - y)
        angle += (a * d - b * c).atan2(a * c + b * d)
      }

      turns.push((angle / math.tau).round().to_int() else panic("it's small"))
    }
  }

  turns
}

test "a ring is refused just if it goes both ways around cell centers, or twice around one" (
  first: [Corner; 4],
  more: List<Corner>,
) {
  for corners in [first[..] + more.first_items(1), first[..] + more] {
    for side in 1..=3 {
      turns = turns_at_centers(corners, side)
      is_tangled = (turns.has(1) and turns.has(-1)) or turns.any(each => each.abs() >= 2)
      fault: Fault? = if is_tangled { :tangled_ring } else { none }
      expect_reading([ring_text(corners)], side, fault)
      expect_reading([frame, ring_text(corners)], side, fault)
    }
  }
}

test "a hole that runs along a slanted boundary isn't stray" (a: Corner, b: Corner, c: Corner) {
  // The hole is half of the triangle, with a corner in the middle of its side.
  (from, to) =
    (Corner { x: b.x / 2 * 2, y: b.y / 2 * 2 }, Corner { x: c.x / 2 * 2, y: c.y / 2 * 2 })
  middle = Corner { x: (from.x + to.x) / 2, y: (from.y + to.y) / 2 }
  halved = Polygon {
    boundary: ring_through([a, from, to]),
    holes: [ring_through([middle, from, a])],
  }

  expect not has_stray_hole(:polygons([halved]), Grid { side: 1 })
}

test "a hole is stray only on a grid that has a cell center in the part outside" {
  poking: Shape = :polygons([Polygon { boundary: square_ring(0, 16), holes: [square_ring(8, 18)] }])
  expect has_stray_hole(poking, Grid { side: 1 })
  expect not has_stray_hole(poking, Grid { side: 4 })
}

test "holes are refused just if two of them share a cell center" (triangles: List<[Corner; 3]>) {
  for holes in [triangles.first_items(2), triangles[..]] {
    for side in 1..=3 {
      turns = holes.map(hole => turns_at_centers(hole, side))
      var is_shared = false
      for cell in 0..22 * 22 {
        if turns.count(hole => hole[cell] != 0) > 1 { is_shared = true }
      }

      fault: Fault? = if is_shared { :overlapping_holes } else { none }
      expect_reading([Text(frame)] + holes.map(hole => ring_text(hole)), side, fault)
    }
  }
}

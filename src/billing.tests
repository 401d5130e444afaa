import ./samples { rectangle }
import ./shape { Circle, Point }
import ./units { Radius }

const foot_grid = Grid { side: 1 }

fn account(right: Acres, ground: Region) -> Account {
  assess(ground, right, Terms(side: foot_grid.side, error: 10, rate: 42.50)).account
}

fn pivot(radius: Radius) -> Region {
  foot_grid.cells_of(:circle(Circle { center: Point { x: 0, y: 0 }, radius }))
}

test "each finding starts exactly where the last one ends" {
  (usage, margin) = (Usage { patches: 30, slivers: 0.5 }, Margin(1))
  expect judge(28.999, usage, margin) == :unbilled(1.001)
  expect judge(29, usage, margin) == :thin_excess(1)
  expect judge(29.999, usage, margin) == :thin_excess(0.001)
  expect judge(30, usage, margin) == :balanced
  expect judge(30.5, usage, margin) == :balanced
  expect judge(30.501, usage, margin) == :thin_shortfall(0.001)
  expect judge(31.5, usage, margin) == :thin_shortfall(1)
  expect judge(31.501, usage, margin) == :dry(1.001)
}

test "a parcel with no right pays for a strip only if it's wider than the error" {
  expect account(0, rectangle(0, 0, 3960, 10)).charge == 0
  expect account(0, rectangle(0, 0, 3960, 11)).charge == 42.50
}

test "a sliver beside a wide field is measured apart, and adds nothing to the charge" {
  (field, sliver) = (rectangle(0, 0, 660, 660), rectangle(661, 0, 9, 4840))
  cases: [(Acres, Acres)] = [(0, 0), (5, 0.656), (9.5, 0.656), (10, 0.676)]
  (right, margin) = each(cases)
  (alone, both) = (account(right, field), account(right, Region.union([field, sliver])))
  expect both == Account { ..alone, usage: Usage { patches: 10, slivers: 1 } }
    and both.margin == margin
}

test "a paid pivot that's drawn too large or small by less than the error is forgiven" {
  right = foot_grid.acres(pivot(400).cell_count())
  expect account(right, pivot(409.9)).finding is :thin_excess(_)
  expect account(right, pivot(390.1)).finding is :thin_shortfall(_)
  expect account(right, pivot(412)).finding is :unbilled(_)
  expect account(right, pivot(388)).finding is :dry(_)
}

type Gap = Int where 1 <= it <= 9
type Breadth = Int where 11 <= it <= 80
type Length = Int where 11 <= it <= 400

test "narrow gaps never hide an excess that's more than a rim around the whole farm" (
  first: Breadth,
  more: List<(Gap, Breadth)>,
  length: Length,
  runs_north: Bool,
) {
  var strips = List<Region>(), span = 0
  for (gap, breadth) in [(Gap(1), first)] + more {
    start = if span == 0 { 0 } else { span + gap }
    strips.push(
      if runs_north {
        rectangle(start, 0, breadth, length)
      } else {
        rectangle(0, start, length, breadth)
      }
    )

    span = start + breadth
  }

  farm = Region.union(strips)
  excess = foot_grid.acres(span * length - max(span - 22, 0) * max(length - 22, 0)) + 0.001
  right = foot_grid.acres(farm.cell_count()) - excess
  if right > 0 { expect account(right, farm).finding == :unbilled(excess) }
}

expect account(0.001, Region.empty()).finding == :dry(0.001)
expect account(0, Region.empty()).finding == :balanced
expect settle(0, Usage { patches: 0.002, slivers: 0 }, margin: 0, rate: 42.50).charge == 0.09

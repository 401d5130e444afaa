// Sets of grid cells. A district has billions of cells, so a set is kept as runs along the grid's
// rows, and its cost grows with its outline and not with its area.
part proofs/region

// x counts columns to the east, and y counts rows to the north.
pub data Cell { x: Int, y: Int }

// The cells of row y from column `start` up to, but not including, column `end`.
pub data Run { y: Int, start: Int, end: Int } where start < end

pub spec fn Run.has(self, x: Int, y: Int) -> Bool { y == @y and @start <= x < @end }

pub spec fn covers(runs: [Run], x: Int, y: Int) -> Bool {
  any run in runs { run.has(x, y) }
}

// Whether this run comes first, with a gap between them if they share a row.
pub fn Run.precedes(self, other: Run) -> Bool {
  @y < other.y or (@y == other.y and @end < other.start)
}

// Whether this run comes first, though they may touch.
fn Run.ends_before(self, other: Run) -> Bool {
  @y < other.y or (@y == other.y and @end <= other.start)
}

fn Run.starts_before(self, other: Run) -> Bool {
  @y < other.y or (@y == other.y and @start < other.start)
}

pub spec fn is_in_order(runs: [Run]) -> Bool {
  every j in 0..runs.size {
    every i in 0..j { runs[i].precedes(runs[j]) }
  }
}

// The first and last columns and rows of a rectangle.
type Bounds { west: Int, east: Int, south: Int, north: Int }

spec fn Bounds.encloses(self, run: Run) -> Bool {
  @west <= run.start and run.end - 1 <= @east and @south <= run.y <= @north
}

fn Bounds.around(runs: [Run]) -> Bounds {
  claim every run in runs { result.encloses(run) }

  (low, high) = (Int.min_value(), Int.max_value())
  var bounds = Bounds { west: high, east: low, south: high, north: low }
  for run in runs { bounds = bounds.stretched_to(run) }
  bounds
}

fn Bounds.misses(self, other: Bounds) -> Bool {
  @east < other.west or other.east < @west or @north < other.south or other.north < @south
}

fn Bounds.stretched_to(self, run: Run) -> Bounds {
  Bounds {
    west: min(@west, run.start),
    east: max(@east, run.end - 1),
    south: min(@south, run.y),
    north: max(@north, run.y),
  }
}

spec fn are_boxed(runs: [Run], boxes: [Bounds]) -> Bool {
  every run in runs {
    any box in boxes { box.encloses(run) }
  }
}

// A run goes in the box of the first one that it touches in the row below, or else in a new one.
fn boxes_around(runs: [Run]) -> List<Bounds> {
  claim are_boxed(runs, result)

  var boxes = List<Bounds>(), box_of = List<Size>(), below = 0
  for at, run in runs {
    invariant box_of.size == at and 0 <= below <= at
    invariant every i, box in box_of { box < boxes.size and boxes[box].encloses(runs[i]) }

    while below < at and (runs[below].y + 1, runs[below].end) < (run.y, run.start) { below += 1 }
    if runs[below].y < run.y and runs[below].start <= run.end {
      box = box_of[below]
      boxes[box] = boxes[box].stretched_to(run)
      box_of.push(box)
    } else {
      box_of.push(boxes.size)
      boxes.push(Bounds.around([run]))
    }
  }

  boxes
}

// `bounds` goes around the whole region. Any `boxes` go around its pieces, and only save time.
pub type Region { pub readonly runs: List<Run>, bounds: Bounds, boxes: List<Bounds> = [] }
  // No cell is in two runs, and a set of cells has only one spelling.
  claim is_in_order(@runs)
  claim every run in @runs { @bounds.encloses(run) }
  claim @boxes.is_empty() or are_boxed(@runs, @boxes)

pub fn Region.of_ordered(take runs: List<Run>) -> Region {
  proved require is_in_order(runs)
  claim result.runs == old runs

  bounds = Bounds.around(runs)
  Region { runs, bounds }
}

// Prepares a region that will be compared with many others. If its pieces are far apart, its bounds
// alone would rule out few of them. This costs too much to do for every region.
pub fn Region.boxed(take self) -> Region {
  claim result.runs == old @runs

  boxes = boxes_around(@runs)
  if boxes.size > 1 { Region { ..self, boxes } } else { self }
}

pub fn Region.empty() -> Region {
  claim result.runs.size == 0

  Region.of_ordered([])
}

// The runs may overlap, and be in any order.
pub fn Region.of(take runs: List<Run>) -> Region {
  claim every x: Int, y: Int { result.has(x, y) == covers(old runs, x, y) }

  runs.sort_with((a, b) => a.starts_before(b))

  var merged = List<Run>()
  for at, run in runs {
    invariant if at < runs.size and merged.last() is some(last) { not runs[at].starts_before(last) }
    invariant every x: Int, y: Int { covers(merged, x, y) == covers(runs[..at], x, y) }

    merge_run(edit merged, run)
  }

  Region.of_ordered(merged)
}

// Adds a run that may touch or overlap the last one.
fn merge_run(edit out: List<Run>, run: Run) {
  proved require is_in_order(out)
  proved require if out.last() is some(last) { not run.starts_before(last) }
  claim is_in_order(out)
  claim out.last() is some(last) and not run.starts_before(last)
  claim every x: Int, y: Int {
    covers(out, x, y) == (covers(old out, x, y) or run.has(x, y))
  }

  if out.last() is some(last) and not last.precedes(run) {
    out.truncate(out.size - 1)
    add_run(edit out, Run { ..last, end: max(last.end, run.end) })
  } else {
    add_run(edit out, run)
  }
}

pub spec fn Region.has(self, x: Int, y: Int) -> Bool { covers(@runs, x, y) }

pub spec fn Region.is_within(self, other: Region) -> Bool {
  every x: Int, y: Int {
    if @has(x, y) { other.has(x, y) }
  }
}

pub spec fn Region.is_same_as(self, other: Region) -> Bool {
  @is_within(other) and other.is_within(self)
}

pub spec fn Region.avoids(self, other: Region) -> Bool {
  every x: Int, y: Int { not (@has(x, y) and other.has(x, y)) }
}

pub spec fn any_has(regions: [Region], x: Int, y: Int) -> Bool {
  any part in regions { part.has(x, y) }
}

pub fn Region.union(regions: [Region]) -> Region {
  claim every x: Int, y: Int { result.has(x, y) == any_has(regions, x, y) }

  Region.of(regions.flat_map(part => part.runs))
}

// Whether any cell is in two of the regions. They aren't compared in pairs, since there may be
// many.
pub fn share_a_cell(regions: [Region]) -> Bool {
  claim result == any x: Int, y: Int { regions.count(part => part.has(x, y)) > 1 }

  var runs = regions.flat_map(part => part.runs)
  prove every x: Int, y: Int {
    runs.count(run => run.has(x, y)) == regions.count(part => part.has(x, y))
  } by {
    runs_count_regions(regions, x, y)
  }

  runs.sort_with((a, b) => a.starts_before(b))

  for at, run in runs {
    invariant every x: Int, y: Int { runs[..at].count(each => each.has(x, y)) <= 1 }
    invariant if at > 0 { all_end_by(runs[..at], runs[at - 1].end, runs[at - 1].y) }

    if at > 0 and not runs[at - 1].ends_before(run) {
      prove runs.count(each => each.has(run.start, run.y)) > 1
      return true
    }
  }

  false
}

pub fn Region.is_empty(self) -> Bool { @runs.is_empty() }

spec fn cells_along(run: Run, end: Int) -> [Cell] {
  require run.start <= end <= run.end
  decreases end - run.start
  claim result.size == end - run.start
  claim every cell: Cell {
    result.count_of(cell) == Int(run.has(cell.x, cell.y) and cell.x < end)
  }

  if end == run.start { [] } else { cells_along(run, end - 1) + [Cell { x: end - 1, y: run.y }] }
}

spec fn cells_under(runs: [Run]) -> [Cell] {
  claim result.size == runs.sum(run => run.end - run.start)
  claim if is_in_order(runs) {
    every cell: Cell { result.count_of(cell) == Int(covers(runs, cell.x, cell.y)) }
  }

  last = runs.last() else return []
  cells_under(runs[..runs.size - 1]) + cells_along(last, last.end)
}

// Lists each of the region's cells once.
pub spec fn Region.cells(self) -> [Cell] {
  claim every cell: Cell { result.count_of(cell) == Int(@has(cell.x, cell.y)) }

  cells_under(@runs)
}

pub spec fn Region.size(self) -> Int { @cells().size }

pub fn Region.cell_count(self) -> Int {
  claim result == @size()

  @runs.sum(run => run.end - run.start)
}

// Returns one of the region's own cells, about halfway up it.
pub fn Region.middle(self) -> Cell {
  require not @is_empty()
  claim @has(result.x, result.y)

  run = @runs[@runs.size / 2]
  Cell { x: run.start + (run.end - run.start) / 2, y: run.y }
}

// A region's size, and one of its cells, by which it can be found.
pub data Spot { cell_count: Int, cell: Cell }

pub fn Region.spot(self) -> Spot? {
  if @is_empty() { none } else { Spot { cell_count: @cell_count(), cell: @middle() } }
}

// A quick test, which may return false for regions that share no cell.
inline fn Region.is_far_from(self, other: Region) -> Bool {
  claim if result {
    every x: Int, y: Int { not (@has(x, y) and other.has(x, y)) }
  }

  @bounds.misses(other.bounds) or @has_boxes_apart_from(other)
}

fn Region.has_boxes_apart_from(self, other: Region) -> Bool {
  claim if result { @avoids(other) }

  // If there are more pairs of boxes than runs, it's quicker to compare the runs.
  pairs = max(@boxes.size, 1) * max(other.boxes.size, 1)
  pairs <= min(@runs.size, other.runs.size)
    and @all_boxes(box => other.all_boxes(each => box.misses(each)))
}

fn Region.all_boxes(self, passes: fn(Bounds) -> Bool) -> Bool {
  if @boxes.is_empty() { passes(@bounds) } else { @boxes.all(passes) }
}

spec fn is_place_of(target: Run, runs: [Run], place: Int) -> Bool {
  0 <= place <= runs.size and every i in 0..runs.size { runs[i].ends_before(target) == (i < place) }
}

// Returns the position of the first run that doesn't end before `target`. The stride doubles, so
// that a small region is compared with a large one without reading all of it.
fn skip_to(runs: [Run], first: Int, target: Run) -> Int {
  proved require is_in_order(runs) and 0 <= first <= runs.size
  proved require every i in 0..first { runs[i].ends_before(target) }
  claim is_place_of(target, runs, result)

  var at = first, stride = 1
  while at < runs.size and runs[at].ends_before(target) {
    if stride < runs.size - at and runs[at + stride].ends_before(target) {
      at += stride
      stride *= 2
    } else {
      at += 1
      stride = 1
    }
  }

  at
}

// Whether the runs all end at column x of row y, or earlier.
spec fn all_end_by(runs: [Run], x: Int, y: Int) -> Bool {
  every run in runs { run.y < y or (run.y == y and run.end <= x) }
}

fn add_run(edit out: List<Run>, run: Run) {
  proved require is_in_order(out) and all_end_by(out, run.start - 1, run.y)
  claim is_in_order(out) and all_end_by(out, run.end, run.y)
  claim out.last() == run
  claim every x: Int, y: Int {
    covers(out, x, y) == (covers(old out, x, y) or run.has(x, y))
  }

  out.push(run)
}

// This takes time for each run of the smaller region.
pub fn Region.intersection(self, other: Region) -> Region {
  claim every x: Int, y: Int { result.has(x, y) == (@has(x, y) and other.has(x, y)) }

  if @is_far_from(other) { return Region.empty() }
  if @runs.size <= other.runs.size { @clipped_to(other) } else { other.clipped_to(self) }
}

fn Region.clipped_to(self, other: Region) -> Region {
  claim every x: Int, y: Int { result.has(x, y) == (@has(x, y) and other.has(x, y)) }

  var common = List<Run>(), first = 0
  for at, run in @runs {
    invariant if at < @runs.size { all_end_by(common, @runs[at].start - 1, @runs[at].y) }

    invariant every x: Int, y: Int {
      covers(common, x, y) == (covers(@runs[..at], x, y) and other.has(x, y))
    }

    first = skip_to(other.runs, first, run)
    add_inside(edit common, run, other.runs, first)
  }

  Region.of_ordered(common)
}

// Adds the parts of `run` that `others` cover. `first` comes from skip_to.
fn add_inside(edit out: List<Run>, run: Run, others: [Run], first: Int) {
  proved require is_in_order(out) and all_end_by(out, run.start - 1, run.y)
  proved require is_in_order(others) and is_place_of(run, others, first)
  claim is_in_order(out) and all_end_by(out, run.end, run.y)
  claim every x: Int, y: Int {
    covers(out, x, y) == (covers(old out, x, y) or (run.has(x, y) and covers(others, x, y)))
  }

  var at = first
  while at < others.size and not run.ends_before(others[at]) {
    other = others[at]
    add_run(edit out, Run {
      y: run.y,
      start: max(run.start, other.start),
      end: min(run.end, other.end),
    })

    at += 1
  }
}

// This takes time for each of self's runs, however little it removes.
pub fn Region.without(take self, other: Region) -> Region {
  claim every x: Int, y: Int {
    result.has(x, y) == ((old self).has(x, y) and not other.has(x, y))
  }

  if @is_far_from(other) { return self }
  var kept = List<Run>(), first = 0
  for at, run in @runs {
    invariant if at < @runs.size { all_end_by(kept, @runs[at].start - 1, @runs[at].y) }

    invariant every x: Int, y: Int {
      covers(kept, x, y) == (covers(@runs[..at], x, y) and not other.has(x, y))
    }

    first = skip_to(other.runs, first, run)
    add_outside(edit kept, run, other.runs, first)
  }

  Region.of_ordered(kept)
}

// Adds the parts of `run` that `others` don't cover. `first` comes from skip_to.
fn add_outside(edit out: List<Run>, run: Run, others: [Run], first: Int) {
  proved require is_in_order(out) and all_end_by(out, run.start - 1, run.y)
  proved require is_in_order(others) and is_place_of(run, others, first)
  claim is_in_order(out) and all_end_by(out, run.end, run.y)
  claim every x: Int, y: Int {
    covers(out, x, y) == (covers(old out, x, y) or (run.has(x, y) and not covers(others, x, y)))
  }

  var at = first, start = run.start
  while at < others.size and not run.ends_before(others[at]) {
    invariant start == if at == first { run.start } else { others[at - 1].end }
    invariant run.start <= start and (at == first or others[at - 1].y == run.y)
    invariant every x: Int, y: Int {
      covers(out, x, y)
        == (covers(old out, x, y) or (run.has(x, y) and x < start and not covers(others, x, y)))
    }

    other = others[at]
    if start < other.start { add_run(edit out, Run { y: run.y, start, end: other.start }) }
    start = other.end
    at += 1
  }

  if start < run.end { add_run(edit out, Run { ..run, start }) }
}

// The lemmas behind the claims about connected parts.
part of connected

proof fn label_makes_a_part(whole: Region, labels: [Size], label: Size, part: Region) {
  require joins_all_that_touch(labels, whole.runs), joins_no_others(labels, whole.runs)
  require every x: Int, y: Int { part.has(x, y) == has_label(whole.runs, labels, label, x, y) }

  claim part.is_within(whole)
  claim is_detached(part, whole)
  claim is_connected(part, whole)
  claim every other: Size, x: Int, y: Int {
    if part.has(x, y) and has_label(whole.runs, labels, other, x, y) { other == label }
  }

  prove every i, run in whole.runs {
    every x: Int, y: Int {
      if run.has(x, y) { part.has(x, y) == (labels[i] == label) }
    }
  }

  prove every other: Region {
    if is_detached(other, whole) { part.is_within(other) or part.avoids(other) }
  } by {
    takes_whole_runs(other, whole)
  }
}

proof fn takes_whole_runs(part: Region, whole: Region) {
  require is_detached(part, whole)

  claim cuts_no_joint(part, whole.runs)
  claim every run in whole.runs {
    every x: Int, y: Int {
      if run.has(x, y) { part.has(x, y) == starts_in(part, run) }
    }
  }

  prove every run in whole.runs {
    every x: Int, y: Int {
      if run.has(x, y) { part.has(x, y) == starts_in(part, run) }
    }
  } by {
    same_along_row(part, whole, run.start, x, y)
  }

  prove every below in whole.runs {
    every above in whole.runs {
      if touches(below, above) { starts_in(part, below) == starts_in(part, above) }
    }
  } by {
    x = max(below.start, above.start)
    prove below.has(x, below.y) and above.has(x, above.y)
  }
}

proof fn same_along_row(part: Region, whole: Region, west: Int, east: Int, y: Int) {
  require is_detached(part, whole), west <= east
  require every x in west..east + 1 { whole.has(x, y) }
  decreases east - west

  claim part.has(west, y) == part.has(east, y)

  if west < east { same_along_row(part, whole, west, east - 1, y) }
}

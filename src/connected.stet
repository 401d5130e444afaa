// Splits a region into its connected parts. Cells that meet only at a corner aren't connected.
part proofs/connected

import graph
import ./region { Region, Run, any_has, covers, is_in_order }

pub spec fn share_an_edge(x: Int, y: Int, u: Int, v: Int) -> Bool {
  (y == v and (x == u + 1 or u == x + 1)) or (x == u and (y == v + 1 or v == y + 1))
}

// Whether no step from one cell of `whole` to the next leads out of `part`.
pub spec fn is_detached(part: Region, whole: Region) -> Bool {
  every x: Int, y: Int, u: Int, v: Int {
    if whole.has(x, y) and whole.has(u, v) and share_an_edge(x, y, u, v) {
      part.has(x, y) == part.has(u, v)
    }
  }
}

// Whether nothing that's detached in `whole` has only some of `part`.
pub spec fn is_connected(part: Region, whole: Region) -> Bool {
  every other: Region {
    if is_detached(other, whole) { part.is_within(other) or part.avoids(other) }
  }
}

// Whether `part` shares an edge with another cell of `whole`.
pub fn is_attached(part: Region, whole: Region) -> Bool {
  proved require part.is_within(whole)
  claim result == not is_detached(part, whole)

  leads_out(part, whole, 1, 0)
    or leads_out(part, whole, -1, 0)
    or leads_out(part, whole, 0, 1)
    or leads_out(part, whole, 0, -1)
}

// Whether this step leads from a cell of `part` to one that's only in `whole`.
fn leads_out(part: Region, whole: Region, east: Int, north: Int) -> Bool {
  claim result == any x: Int, y: Int {
    whole.has(x, y) and not part.has(x, y) and part.has(x - east, y - north)
  }

  moved = Region.of(part.runs.map(run => Run {
    y: run.y + north,
    start: run.start + east,
    end: run.end + east,
  }))

  reached = moved.without(part).intersection(whole)
  prove if reached.runs.first() is some(run) { reached.has(run.start, run.y) }
  not reached.is_empty()
}

// The parts are in the order of their first cells, from south to north and then west to east.
pub fn parts(whole: Region) -> List<Region> {
  claim every part in result {
    every x: Int, y: Int {
      if part.has(x, y) { whole.has(x, y) }
    }
  }

  claim every x: Int, y: Int {
    if whole.has(x, y) { any_has(result, x, y) }
  }

  claim every part in result { is_detached(part, whole) and is_connected(part, whole) }
  claim every j in 0..result.size {
    every i in 0..j { result[i].avoids(result[j]) }
  }

  labels = label_runs(whole.runs)
  var groups = Map<Size, List<Run>>()
  for at, run in whole.runs {
    invariant every i in 0..at { groups.has(labels[i]) }
    invariant every label, group in groups {
      every x: Int, y: Int {
        covers(group, x, y) == has_label(whole.runs[..at], labels, label, x, y)
      }
    }

    groups.get_or_insert(labels[at], []).push(run)
  }

  found = groups.values().map(runs => Region.of(runs))
  prove every at, part in found {
    part.is_within(whole) and is_detached(part, whole) and is_connected(part, whole)
  } by {
    label_makes_a_part(whole, labels, groups.entry_list()[at].key, part)
  }

  prove every j in 0..found.size {
    every i in 0..j { found[i].avoids(found[j]) }
  } by {
    (first, second) = (groups.entry_list()[i].key, groups.entry_list()[j].key)
    prove first != second
    label_makes_a_part(whole, labels, first, found[i])
    label_makes_a_part(whole, labels, second, found[j])
  }

  found
}

spec fn has_label(runs: [Run], labels: [Size], label: Size, x: Int, y: Int) -> Bool {
  any i in 0..runs.size { runs[i].has(x, y) and labels.get(i) == label }
}

spec fn touches(below: Run, above: Run) -> Bool {
  below.y + 1 == above.y and max(below.start, above.start) < min(below.end, above.end)
}

spec fn starts_in(part: Region, run: Run) -> Bool { part.has(run.start, run.y) }

spec fn cuts_no_joint(part: Region, runs: [Run]) -> Bool {
  every i in 0..runs.size {
    every j in 0..runs.size {
      if touches(runs[i], runs[j]) { starts_in(part, runs[i]) == starts_in(part, runs[j]) }
    }
  }
}

spec fn joins_all_that_touch(labels: [Size], runs: [Run]) -> Bool {
  labels.size == runs.size and every i in 0..runs.size {
    every j in 0..runs.size {
      if touches(runs[i], runs[j]) { labels[i] == labels[j] }
    }
  }
}

// Each label is the position of a run that can't be cut off from the labeled one.
spec fn joins_no_others(labels: [Size], runs: [Run]) -> Bool {
  labels.size == runs.size and every part: Region {
    if cuts_no_joint(part, runs) {
      every i in 0..runs.size {
        labels[i] < runs.size and starts_in(part, runs[i]) == starts_in(part, runs[labels[i]])
      }
    }
  }
}

// Gives two runs the same label if a path through the region joins them.
fn label_runs(runs: [Run]) -> List<Size> {
  proved require is_in_order(runs)
  claim joins_all_that_touch(result, runs)
  claim joins_no_others(result, runs)

  var sets = graph.UnionFind.new(), lower = 0, upper = 0
  while upper < runs.size {
    invariant 0 <= lower <= upper <= runs.size
    invariant every i in 0..runs.size {
      every j in 0..runs.size {
        if (i < lower or j < upper) and touches(runs[i], runs[j]) {
          sets.smallest_in_set(i) == sets.smallest_in_set(j)
        }
      }
    }

    invariant every i in 0..runs.size { 0 <= sets.smallest_in_set(i) < runs.size }
    invariant every part: Region {
      if cuts_no_joint(part, runs) {
        every i in 0..runs.size {
          starts_in(part, runs[i]) == starts_in(part, runs[sets.smallest_in_set(i)])
        }
      }
    }

    (below, above) = (runs[lower], runs[upper])
    if below.y + 1 == above.y and below.start < above.end and above.start < below.end {
      _ = sets.union(lower, upper)
    }

    // The run that ends first can touch nothing more in the other's row.
    if (below.y + 1, below.end) < (above.y, above.end) { lower += 1 } else { upper += 1 }
  }

  sets.labels(runs.size)
}

// Splits a region into its connected parts. Cells that meet only at a corner aren't connected.
import graph
import ./region { Region, Run }

// The parts are in the order of their first cells, from south to north and then west to east.
pub fn parts(whole: Region) -> List<Region> {
  claim every part in result {
    every x: Int, y: Int {
      if part.has(x, y) { whole.has(x, y) }
    }
  }

  labels = label_runs(whole.runs)
  var groups = Map<Size, List<Run>>()
  for at, run in whole.runs {
    invariant every _, group in groups {
      every member in group { whole.runs.has(member) }
    }

    groups.get_or_insert(labels[at], []).push(run)
  }

  groups.values().map(runs => Region.of(runs))
}

// Gives two runs the same label if a path through the region joins them.
fn label_runs(runs: [Run]) -> List<Size> {
  var sets = graph.UnionFind.new(), lower = 0, upper = 0
  while upper < runs.size {
    (below, above) = (runs[lower], runs[upper])
    if below.y + 1 == above.y and below.start < above.end and above.start < below.end {
      _ = sets.union(lower, upper)
    }

    // The run that ends first can touch nothing more in the other's row.
    if (below.y + 1, below.end) < (above.y, above.end) { lower += 1 } else { upper += 1 }
  }

  sets.labels(runs.size)
}

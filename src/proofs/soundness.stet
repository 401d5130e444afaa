// The lemmas behind the claims about rings that cross themselves.
part of soundness

spec fn is_in_turn(entries: [Cell], exits: [Cell], at: Int) -> Bool {
  0 <= at < entries.size
    and at < exits.size
    and not comes_before(exits[at], entries[at])
    and (at == 0 or not comes_before(entries[at], exits[at - 1]))
}

// This counts the rows to the south too.
spec fn count_through(cells: [Cell], x: Int, y: Int) -> Int {
  cells.count(cell => cell.y < y or (cell.y == y and cell.x <= x))
}

proof fn count_is_place(cells: [Cell], x: Int, y: Int) {
  require is_row_by_row(cells)
  decreases cells.size

  claim every at, cell in cells {
    (cell.y < y or (cell.y == y and cell.x <= x)) == (at < count_through(cells, x, y))
  }

  if cells.size > 0 { count_is_place(cells[..cells.size - 1], x, y) }
}

proof fn count_splits_at_row(cells: [Cell], x: Int, y: Int) {
  claim count_through(cells, x, y)
    == count_up_to(cells, x, y) + rows_of(cells).count(row => row < y)
}

spec fn rows_of(cells: [Cell]) -> [Int] {
  claim result.size == cells.size
  claim every y: Int { result.count_of(y) == count_in_row(cells, y) }

  cells.map(cell => cell.y)
}

proof fn earlier_rows_cancel(a: [Cell], b: [Cell], x: Int, y: Int) {
  require every row: Int { count_in_row(a, row) == count_in_row(b, row) }

  claim a.size == b.size
  claim count_up_to(a, x, y) - count_up_to(b, x, y)
    == count_through(a, x, y) - count_through(b, x, y)

  prove is_permutation(rows_of(a), rows_of(b))

  count_splits_at_row(a, x, y)
}

proof fn alternating_keeps_count(entries: [Cell], exits: [Cell]) {
  require is_row_by_row(entries), is_row_by_row(exits)
  require every y: Int { count_in_row(entries, y) == count_in_row(exits, y) }

  spec alternates = every at in 0..entries.size { is_in_turn(entries, exits, at) }
  spec keeps_count = every x: Int, y: Int {
    0 <= count_up_to(entries, x, y) - count_up_to(exits, x, y) <= 1
  }

  claim entries.size == exits.size and alternates == keeps_count

  earlier_rows_cancel(entries, exits, 0, 0)
  if alternates {
    prove every x: Int, y: Int {
      0 <= count_up_to(entries, x, y) - count_up_to(exits, x, y) <= 1
    } by {
      earlier_rows_cancel(entries, exits, x, y)
      count_is_place(entries, x, y)
      count_is_place(exits, x, y)
      left = count_through(exits, x, y)
      prove if left > 0 { is_in_turn(entries, exits, left - 1) }
      prove if left + 1 < entries.size { is_in_turn(entries, exits, left + 1) }
    }
  }

  if keeps_count {
    prove every at in 0..entries.size { is_in_turn(entries, exits, at) } by {
      (entry, exit) = (entries[at], exits[at])
      prove not comes_before(exit, entry) by { earlier_rows_cancel(entries, exits, exit.x, exit.y) }

      earlier_rows_cancel(entries, exits, entry.x, entry.y)
      count_is_place(entries, entry.x, entry.y)
      count_is_place(exits, entry.x, entry.y)
    }
  }
}

// The lemma behind the claims about filling a ring.
part of grid

proof fn pair_shares_a_row(cells: [Cell], at: Int) {
  require is_row_by_row(cells), 0 <= at < cells.size
  require count_in_row(cells, cells[at].y) % 2 == 0, count_in_row(cells[..at], cells[at].y) % 2 == 0

  claim at + 1 < cells.size and cells[at + 1].y == cells[at].y
}

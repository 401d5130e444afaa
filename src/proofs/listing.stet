// The lemmas behind the claims about a tract's portions.
part of listing

// Whether `forgiven` is the pieces cut down to the slivers, and the portions count the cells of
// both.
spec fn are_cut_from(
  pieces: [Piece],
  sliver_cells: Region,
  forgiven: [Piece],
  portions: [Portion],
) -> Bool {
  forgiven.size == pieces.size and portions.size == pieces.size and every at, piece in pieces {
    forgiven[at].parcel == piece.parcel
      and portions[at].parcel == piece.parcel
      and portions[at].cell_count == piece.cells.size()
      and (portions[at].slivers?.cell_count else 0) == forgiven[at].cells.size()
      and every x: Int, y: Int {
        forgiven[at].cells.has(x, y) == (piece.cells.has(x, y) and sliver_cells.has(x, y))
      }
  }
}

proof fn portions_add_up(
  pieces: [Piece],
  sliver_cells: Region,
  forgiven: [Piece],
  portions: [Portion],
) {
  require are_cut_from(pieces, sliver_cells, forgiven, portions)

  claim are_portions_of(pieces, sliver_cells, portions)

  prove every holder: Size?, own: Region {
    if is_cover_of(pieces_in(holder, pieces), sliver_cells, own) {
      forgiven_in(holder, portions) == own.size()
    }
  } by {
    holder_adds_up(pieces, sliver_cells, forgiven, portions, holder)
    region.counts_of_parts_add_up(own, pieces_in(holder, forgiven).map(piece => piece.cells))
  }
}

proof fn holder_adds_up(
  pieces: [Piece],
  sliver_cells: Region,
  forgiven: [Piece],
  portions: [Portion],
  holder: Size?,
) {
  require are_cut_from(pieces, sliver_cells, forgiven, portions)
  decreases pieces.size

  spec own = pieces_in(holder, pieces)
  spec cut = pieces_in(holder, forgiven)
  claim cut.size == own.size
  claim watered_in(holder, portions) == own.sum(piece => piece.cells.size())
  claim forgiven_in(holder, portions) == cut.sum(piece => piece.cells.size())
  claim every x: Int, y: Int {
    times_counted(cut, x, y) == if sliver_cells.has(x, y) { times_counted(own, x, y) } else { 0 }
  }

  if pieces.size > 0 {
    last = pieces.size - 1
    holder_adds_up(pieces[..last], sliver_cells, forgiven[..last], portions[..last], holder)
  }
}

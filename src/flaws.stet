// Finds outlines that overlap on watered ground, or that the grid can't see.
import ./overlay { Piece }
import ./region { Region, Spot }

// Watered ground that two outlines hold. It's counted only for the winner.
pub data Overlap { winner: Size, loser: Size, spot: Spot }

// What the clerk may want to redraw on one of the two maps. `empty` outlines hold no cell.
pub data Flaws { overlaps: List<Overlap> = [], empty: List<Size> = [] }

// `holder` says which of these outlines a piece was given to.
pub fn find(outlines: [Region], pieces: [Piece], holder: fn(Piece) -> Size?) -> Flaws {
  var pieces_won = List.filled(outlines.size, List<Size>())
  for position, piece in pieces {
    if holder(piece) is some(winner) { pieces_won[winner].push(position) }
  }

  var found = Flaws {}
  for winner, positions in pieces_won {
    if outlines[winner].is_empty() { found.empty.push(winner) }

    won = Region.union(positions.map(position => pieces[position].cells)).boxed()
    for loser in winner + 1..outlines.size {
      spot = won.intersection(outlines[loser]).spot() else continue
      found.overlaps.push(Overlap { winner, loser, spot })
    }
  }

  found
}

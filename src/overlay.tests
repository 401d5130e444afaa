import ./samples { Block, cells_in, rectangle, region_of, set_of }

test "a field is divided between overlapping parcels and the land beyond" {
  parcels = [rectangle(0, 0, 12, 10), rectangle(10, 0, 10, 10)]
  expect divide([rectangle(5, 0, 20, 10)], parcels) == [
    Piece { field: 0, parcel: 0, cells: rectangle(5, 0, 7, 10) },
    Piece { field: 0, parcel: 1, cells: rectangle(12, 0, 8, 10) },
    Piece { field: 0, parcel: none, cells: rectangle(20, 0, 5, 10) },
  ]
}

test "each watered cell goes to its first field and parcel" (
  fields: List<Block>,
  parcels: List<Block>,
) {
  pieces = divide(fields.map(block => region_of([block])), parcels.map(block => region_of([block])))
  field_cells = fields.map(block => set_of([block]))
  parcel_cells = parcels.map(block => set_of([block]))

  expect pieces.sum(piece => piece.cells.cell_count()) == set_of(fields).size
  for piece in pieces {
    for cell in cells_in(piece.cells) {
      expect piece.field == field_cells.find_where(cells => cells.has(cell))
      expect piece.parcel == parcel_cells.find_where(cells => cells.has(cell))
    }
  }
}

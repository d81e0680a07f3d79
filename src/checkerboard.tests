// Reads one cell, which only tests need to do. The solver and the reports read whole vectors.
pub fn cell_at(board: Board, column: Size, row: Int) -> F64 {
  require column < board.columns, -1 <= row <= board.rows

  claim identical(result, board.at(column, row))

  vectors = if column % 2 == 0 { board.even[..] } else { board.odd[..] }
  vectors[(row + 1) * board.blocks + column / block_columns][column % block_columns / 2]
}

test "each cell and each part of the air keeps its own number" {
  (columns, rows) = (each(1..36), each(1..4))
  var board = Board(columns, rows)
  for row in -1..=rows {
    board.set_row(row, List.filled_by(columns, column => F64(100 * row + column)))
  }

  for row in -1..=rows {
    for column in 0..columns {
      expect cell_at(board, column, row) == F64(100 * row + column)
    }
  }
}

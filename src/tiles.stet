// Shrinks a wall's cells to the few characters that a map has room for.
import ./condensation { Temperatures }
import ./wall { Span }

pub data Tile { temperature: F64, is_at_risk: Bool }

// Returns the cells that one of `count` tiles stands for. If tiles outnumber cells, they repeat.
pub fn cells_under(index: Size, count: Size, cells: Size) -> Span {
  require index < count, cells > 0

  claim result.start < result.end <= cells

  start = index * cells / count
  Span { start, end: max((index + 1) * cells / count, start + 1) }
}

spec fn tile_over(cell: Int, count: Int, cells: Int) -> Int {
  ((cell + 1) * count - 1) / max(cells, 1)
}

// However few tiles there are, each cell is under one of them.
pub proof fn no_cell_is_left_out(cell: Size, count: Size, cells: Size) {
  require cell < cells, count > 0

  spec index = tile_over(cell, count, cells)
  claim 0 <= index < count
  claim cells_under(index, count, cells).start <= cell < cells_under(index, count, cells).end
}

// Sums up some columns of some rows. The temperature is their mean, but one cold cell is enough to
// mark the tile, so that a thin cold bridge can't be averaged away.
pub fn tile(temperatures: Temperatures, rows: [List<F64>], columns: Span) -> Tile {
  require every row in rows { columns.end <= row.size }

  claim result.is_at_risk == any row in rows {
    any column in columns.start..columns.end { row[column] < temperatures.dew_point }
  }

  var sum = 0.0, is_at_risk = false
  for row in rows {
    for column in columns.start..columns.end {
      sum += row[column]
      if temperatures.is_at_risk(row[column]) { is_at_risk = true }
    }
  }

  Tile { temperature: sum / F64(rows.size * (columns.end - columns.start)), is_at_risk }
}

// Returns one line of a map, `count` tiles long, for these rows.
pub fn line(temperatures: Temperatures, rows: [List<F64>], count: Size) -> List<Tile> {
  List.filled_by(count, index => tile(temperatures, rows, cells_under(index, count, rows[0].size)))
}

expect [0, 1, 2].map(index => cells_under(index, 3, 7).end) == [2, 4, 7]
expect [0, 1, 2, 3].map(index => cells_under(index, 4, 2).start) == [0, 0, 1, 1]

test "one cold cell marks a tile whose mean is warm" {
  cells: List<List<F64>> = [[20.0, 20.0, 10.0, 10.0], [20.0, 8.0, 10.0, 10.0]]
  expect line(Temperatures { dew_point: 10.0, surface: [], cells }, cells, 2)
    == [Tile { temperature: 17.0, is_at_risk: true }, Tile { temperature: 10.0, is_at_risk: false }]
}

// Shrinks a wall's cells to the few characters that a map has room for.
import math
import ./wall { Span }

pub data Tile { temperature: F64, is_at_risk: Bool }

// Returns the cells that one of `count` tiles stands for. If tiles outnumber cells, they repeat.
pub fn cells_under(index: Size, count: Size, cells: Size) -> Span {
  require index < count, cells > 0

  claim result.start < result.end <= cells

  start = index * cells / count
  Span { start, end: max((index + 1) * cells / count, start + 1) }
}

spec fn tile_over(cell: Int, count: Int, cells: Int) -> Int {
  ((cell + 1) * count - 1) / max(cells, 1)
}

// However few tiles there are, each cell is under one of them.
pub proof fn no_cell_is_left_out(cell: Size, count: Size, cells: Size) {
  require cell < cells, count > 0

  spec index = tile_over(cell, count, cells)
  claim 0 <= index < count
  claim cells_under(index, count, cells).start <= cell < cells_under(index, count, cells).end
}

// Sums up the cells under a tile. Its temperature is their mean, but one cold cell is enough to
// mark it, so that a thin cold bridge can't be averaged away.
type Tally { sum: F64 = 0.0, cells: Int = 0, is_at_risk: Bool = false }

fn Tally.add(edit self, temperatures: [F64], dew_point: F64) {
  // A tile is at risk exactly when one of the cells that it's been given is.
  claim @is_at_risk == (old @is_at_risk or any cell in temperatures { cell < dew_point })

  @sum += math.sum(temperatures)
  @cells += temperatures.size
  @is_at_risk = @is_at_risk or temperatures.any(cell => cell < dew_point)
}

fn Tally.tile(self) -> Tile {
  Tile { temperature: @sum / F64(@cells), is_at_risk: @is_at_risk }
}

// Returns one line of a map, `count` tiles long, for these rows.
pub fn line(
  rows: Span,
  count: Size,
  dew_point: F64,
  read_row: fn(Size) -> List<F64>,
) -> List<Tile> {
  var tallies = List.filled(count, Tally {})
  for row in rows.start..rows.end {
    temperatures = read_row(row)
    for index, edit tally in tallies {
      columns = cells_under(index, count, temperatures.size)
      tally.add(temperatures[columns.start..columns.end], dew_point)
    }
  }

  tallies.map(tally => tally.tile())
}

expect [0, 1, 2].map(index => cells_under(index, 3, 7).end) == [2, 4, 7]
expect [0, 1, 2, 3].map(index => cells_under(index, 4, 2).start) == [0, 0, 1, 1]

test "one cold cell marks a tile whose mean is warm" {
  cells: List<List<F64>> = [[20.0, 20.0, 10.0, 10.0], [20.0, 8.0, 10.0, 10.0]]
  expect line(Span { start: 0, end: 2 }, 2, 10.0, row => cells[row])
    == [Tile { temperature: 17.0, is_at_risk: true }, Tile { temperature: 10.0, is_at_risk: false }]
}

// Shrinks a wall's cells to the few characters that a map has room for.
import math
import ./temperatures { Temperatures }
import ./wall { Span }

pub data Tile { temperature: F64, is_at_risk: Bool }

// Whether a tile stands for a cell. A cell goes in the tile where it ends. If the tiles are smaller
// than the cells, a tile shows the cell where it begins.
pub spec fn stands_for(index: Int, count: Int, cell: Int, cells: Int) -> Bool {
  if count > cells {
    cell * count <= index * cells < (cell + 1) * count
  } else {
    index * cells < (cell + 1) * count <= (index + 1) * cells
  }
}

// Returns the cells that one of `count` tiles stands for. If tiles outnumber cells, they repeat.
pub fn cells_under(index: Size, count: Size, cells: Size) -> Span {
  require index < count, cells > 0

  claim result.start < result.end <= cells
  claim every cell in 0..cells { result.has(cell) == stands_for(index, count, cell, cells) }

  start = index * cells / count
  Span { start, end: max((index + 1) * cells / count, start + 1) }
}

spec fn tile_over(cell: Int, count: Int, cells: Int) -> Int {
  ((cell + 1) * count - 1) / max(cells, 1)
}

// However few tiles there are, each cell is under one of them.
pub proof fn no_cell_is_left_out(cell: Size, count: Size, cells: Size) {
  require cell < cells, count > 0

  spec index = tile_over(cell, count, cells)
  claim 0 <= index < count
  claim stands_for(index, count, cell, cells)
}

// Sums up the cells under a tile. Its temperature is the mean of their centers, but one cold place
// is enough to mark it, so that a thin cold bridge can't be averaged away.
type Tally { sum: F64 = 0.0, cells: Int = 0, is_at_risk: Bool = false }

fn Tally.add(edit self, centers: [F64], coldest: [F64], dew_point: F64) {
  // A tile is at risk exactly when one of the cells that it's been given is.
  claim @is_at_risk == (old @is_at_risk or any cell in coldest { cell < dew_point })

  @sum += math.sum(centers)
  @cells += centers.size
  @is_at_risk = @is_at_risk or coldest.any(cell => cell < dew_point)
}

fn Tally.tile(self) -> Tile {
  Tile { temperature: @sum / F64(@cells), is_at_risk: @is_at_risk }
}

// Whether any of the room's surface that a tile stands for is below the dew point.
pub spec fn is_wet(temperatures: Temperatures, index: Int, count: Int) -> Bool {
  has_cold_cell(temperatures.surface, index, count, temperatures.dew_point)
}

// Whether any of the cells that a tile stands for in one row has a place that is.
pub spec fn is_cold(temperatures: Temperatures, index: Int, count: Int, row: Int) -> Bool {
  columns = temperatures.warmth.columns
  any column in 0..columns {
    stands_for(index, count, column, columns) and temperatures.is_cold(column, row)
  }
}

// Returns the map's line for the room's surface, `count` tiles long.
pub fn surface(temperatures: Temperatures, count: Size) -> List<Tile> {
  claim result.size == count
  claim every index, tile in result { tile.is_at_risk == is_wet(temperatures, index, count) }

  var tallies = List.filled(count, Tally {})
  add_row(edit tallies, temperatures.surface, temperatures.surface, temperatures.dew_point)
  tallies.map(tally => tally.tile())
}

// Returns the map's line for these rows of the wall.
pub fn line(temperatures: Temperatures, rows: Span, count: Size) -> List<Tile> {
  // A tile is marked exactly when a cell that it stands for has a place below the dew point.
  claim result.size == count
  claim every index, tile in result {
    tile.is_at_risk == any row in rows.start..rows.end { is_cold(temperatures, index, count, row) }
  }

  var tallies = List.filled(count, Tally {})
  for row in rows.start..rows.end {
    invariant every i, tally in tallies {
      tally.is_at_risk == any done in rows.start..row { is_cold(temperatures, i, count, done) }
    }

    coldest = temperatures.coldest_places(row)
    add_row(edit tallies, temperatures.centers(row), coldest, temperatures.dew_point)
  }

  tallies.map(tally => tally.tile())
}

spec fn has_cold_cell(row: [F64], index: Int, count: Int, dew_point: F64) -> Bool {
  any column, cell in row {
    stands_for(index, count, column, row.size) and cell < dew_point
  }
}

fn add_row(edit tallies: [Tally], centers: [F64], coldest: [F64], dew_point: F64) {
  claim every i, tally in tallies {
    tally.is_at_risk
      == ((old tallies)[i].is_at_risk or has_cold_cell(coldest, i, tallies.size, dew_point))
  }

  count = tallies.size
  for index, edit tally in tallies {
    Span { start, end } = cells_under(index, count, coldest.size)
    tally.add(centers[start..end], coldest[start..end], dew_point)
  }
}

expect [0, 1, 2].map(index => cells_under(index, 3, 7).end) == [2, 4, 7]
expect [0, 1, 2, 3].map(index => cells_under(index, 4, 2).start) == [0, 0, 1, 1]

test "one cold cell marks a tile whose mean is warm" {
  var tallies = [Tally {}, Tally {}]
  add_row(edit tallies, [20.0, 20.0, 10.0, 10.0], [19.0, 20.0, 10.0, 10.0], 10.0)
  add_row(edit tallies, [20.0, 8.0, 10.0, 10.0], [20.0, 7.0, 10.0, 10.0], 10.0)
  expect tallies.map(tally => tally.tile())
    == [Tile { temperature: 17.0, is_at_risk: true }, Tile { temperature: 10.0, is_at_risk: false }]
}

// The plain solver that the real one is proved equal to. It goes cell by cell, with no meshes,
// strips or vectors, and only claims use it.
//
// It pads each row with spare cells, as the real one does, and the proofs can't show that it's
// right itself. So the tests have a second plain solver, in plain_solver.tests. Keep the two apart.
import ./mesh { Links }
import ./settling { Round }
import ./wall { Wall }

// The resistance from a cell's center to any of its faces.
pub spec fn half(wall: Wall, column: Int, row: Int) -> F64 {
  if 0 <= column < wall.columns and 0 <= row < wall.rows {
    0.5 / wall.material(column, row).conductivity
  } else {
    0.0
  }
}

// A cell's conductances. Those at a surface lead to the air, and no heat crosses the two cut ends.
pub spec fn links(wall: Wall, column: Int, row: Int) -> Links {
  own = half(wall, column, row)
  meters = F64(wall.cell_size) / 1e6
  inward = if row == 0 { wall.films.indoor / meters } else { half(wall, column, row - 1) }
  outward = if row == wall.rows - 1 {
    wall.films.outdoor / meters
  } else {
    half(wall, column, row + 1)
  }

  Links {
    inward: 1.0 / (own + inward),
    outward: 1.0 / (own + outward),
    left: if column == 0 { 0.0 } else { 1.0 / (own + half(wall, column - 1, row)) },
    right: if column == wall.columns - 1 { 0.0 } else { 1.0 / (own + half(wall, column + 1, row)) },
  }
}

// The share that each neighbor has in a cell's average.
pub spec data Shares { inward: F64, outward: F64, left: F64, right: F64 }

pub spec fn no_shares() -> Shares { Shares { inward: 0.0, outward: 0.0, left: 0.0, right: 0.0 } }

pub spec fn shares_of(given: Links) -> Shares {
  total = (given.inward + given.outward) + (given.left + given.right)
  Shares {
    inward: given.inward / total,
    outward: given.outward / total,
    left: given.left / total,
    right: given.right / total,
  }
}

pub spec fn shares(wall: Wall, column: Int, row: Int) -> Shares {
  opaque
  if column < wall.columns { shares_of(links(wall, column, row)) } else { no_shares() }
}

// The warmths around a cell.
pub spec data Around { inward: F64, outward: F64, left: F64, right: F64 }

// A cell's warmth, once it has moved `factor` times as far as it is from its neighbors' average.
pub spec fn relaxed(own: F64, around: Around, share: Shares, factor: F64) -> F64 {
  var gap = share.left.mul_add(around.left, -own)
  gap = share.right.mul_add(around.right, gap)
  gap = share.inward.mul_add(around.inward, gap)
  gap = share.outward.mul_add(around.outward, gap)
  factor.mul_add(gap, own)
}

// Each row is filled up to a multiple of 16 with spare cells, which have no links.
pub spec fn width(wall: Wall) -> Int { (wall.columns + 15) / 16 * 16 }

// The warmth of each cell.
pub spec data Cells { rows: List<List<F64>> }

pub spec fn Cells.at(self, column: Int, row: Int) -> F64 {
  opaque
  if 0 <= row < @rows.size and 0 <= column < @rows[row].size { @rows[row][column] } else { 0.0 }
}

// Sweeps of a wall that all have the same relaxation factor.
pub spec data Run { wall: Wall, start: Cells, factor: F64 }

// A cell's warmth after some halves of sweeps. The first half moves the red cells, whose column and
// row add up to an even number, and the second moves the black ones.
pub spec fn Run.at(self, halves: Int, column: Int, row: Int) -> F64 {
  opaque
  if not (0 <= column < width(@wall)) or row >= @wall.rows { return 0.0 }
  if row < 0 {
    return if column < @wall.columns { 1.0 } else { 0.0 }
  }

  if halves <= 0 { return @start.at(column, row) }
  before = halves - 1
  own = @at(before, column, row)
  if (column + row + before) % 2 != 0 { return own }
  around = Around {
    inward: @at(before, column, row - 1),
    outward: @at(before, column, row + 1),
    left: @at(before, column - 1, row),
    right: @at(before, column + 1, row),
  }

  relaxed(own, around, shares(@wall, column, row), @factor)
}

pub spec fn Run.after(self, sweeps: Int) -> Cells {
  opaque

  claim every row in 0..@wall.rows {
    every column in 0..width(@wall) {
      identical(result.at(column, row), @at(2 * sweeps, column, row))
    }
  }

  Cells {
    rows: range_list(0, @wall.rows)
      .map(row => range_list(0, width(@wall)).map(column => @at(2 * sweeps, column, row))),
  }
}

// The warmths after some rounds of sweeps, one after the other.
pub spec fn solve(wall: Wall, start: Cells, rounds: [Round]) -> Cells {
  last = rounds.last() else return start
  before = solve(wall, start, rounds[..rounds.size - 1])
  Run { wall, start: before, factor: last.factor }.after(last.sweeps)
}

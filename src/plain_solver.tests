// The plain solver that tests run and compare the real one with. It works from the wall's
// conductivities, and shares none of the real one's links, weights, storage or loops.
//
// The proofs have their own, in plain.stet. This one has no spare cells and shares no code with
// that, so it catches a slip that the real solver and its claims have in common.
import ./grid { Grid }
import ./settling { Balance }
import ./wall { Wall }

// Warmths, as `cells[row][column]`.
pub type Cells = List<List<F64>>

// Inward, outward, left and right, as steps in the column and the row.
pub const directions = [(0, -1), (0, 1), (-1, 0), (1, 0)]

// Returns the conductance from a cell to its neighbor, which may be outside the wall.
pub fn conductance(wall: Wall, column: Int, row: Int, to_column: Int, to_row: Int) -> F64 {
  if to_column < 0 or to_column == wall.columns { return 0.0 }
  meters = F64(wall.cell_size) / 1e6
  beyond = if to_row < 0 {
    wall.films.indoor / meters
  } else if to_row == wall.rows {
    wall.films.outdoor / meters
  } else {
    0.5 / wall.material(to_column, to_row).conductivity
  }

  1.0 / (0.5 / wall.material(column, row).conductivity + beyond)
}

fn warmth_at(cells: Cells, column: Int, row: Int) -> F64 {
  if row < 0 { return 1.0 }
  if row == cells.size or column < 0 or column == cells[row].size { return 0.0 }
  cells[row][column]
}

pub fn first_guess(wall: Wall) -> Cells {
  List.filled_by(
    wall.rows,
    row => List.filled(wall.columns, F64(wall.rows - row) / F64(wall.rows + 1)),
  )
}

pub fn sweep(wall: Wall, edit cells: Cells, factor: F64) {
  for parity in 0..2 {
    for row in 0..wall.rows {
      for column in 0..wall.columns {
        if (column + row) % 2 != parity { continue }
        var links = [0.0; 4]
        for i, (across, down) in directions {
          links[i] = conductance(wall, column, row, column + across, row + down)
        }

        total = (links[0] + links[1]) + (links[2] + links[3])
        var gap = -cells[row][column]
        for i in [2, 3, 0, 1] {
          (across, down) = directions[i]
          gap = (links[i] / total).mul_add(warmth_at(cells, column + across, row + down), gap)
        }

        cells[row][column] = factor.mul_add(gap, cells[row][column])
      }
    }
  }
}

pub fn balance(wall: Wall, cells: Cells) -> Balance {
  var heat_in = 0.0, heat_out = 0.0, stray = 0.0
  for row, warmths in cells {
    for column, warmth in warmths {
      var gain = 0.0
      for (across, down) in directions {
        (to_column, to_row) = (column + across, row + down)
        flow = conductance(wall, column, row, to_column, to_row)
          * (warmth_at(cells, to_column, to_row) - warmth)
        gain += flow
        if to_row < 0 { heat_in += flow }
        if to_row == wall.rows { heat_out -= flow }
      }

      stray += gain.abs()
    }
  }

  Balance { heat_in, heat_out, stray }
}

// Whether every cell has the very same bits. The report reads a grid by `row`, and
// `grid.warmth_at` also sees the copies in the strips' margins.
pub fn matches(actual: Grid, cells: Cells) -> Bool {
  for row, warmths in cells {
    if actual.row(row).map(warmth => warmth.bits()) != warmths.map(warmth => warmth.bits()) {
      return false
    }

    for column, warmth in warmths {
      if grid.warmth_at(actual, column, row).bits() != warmth.bits() { return false }
    }
  }

  true
}

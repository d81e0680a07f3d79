// What a stencil's shared weights mean, cell by cell. Only claims use these.
part of relaxation

spec fn Weights.in_lane(self, lane: Int) -> Shares {
  if not (0 <= lane < lanes) { return plain.no_shares() }
  Shares { inward: @inward[lane], outward: @outward[lane], left: @left[lane], right: @right[lane] }
}

// The shares in one lane of the weights that `indexes[at]` refers to.
spec fn shares_at(weights: [Weights], indexes: [u32], at: Int, lane: Int) -> Shares {
  if 0 <= at < indexes.size and indexes[at] < weights.size {
    weights[indexes[at]].in_lane(lane)
  } else {
    plain.no_shares()
  }
}

// A column's shares, in the pattern that begins at `start`.
spec fn pattern_shares(
  weights: [Weights],
  patterns: [u32],
  start: Int,
  blocks: Int,
  column: Int,
) -> Shares {
  at = start + (if column % 2 == 0 { 0 } else { blocks }) + column / block_columns
  shares_at(weights, patterns, at, column % block_columns / 2)
}

// A cell's shares, on a board that has this many blocks in each row.
pub spec fn Stencil.shares(self, blocks: Int, column: Int, row: Int) -> Shares {
  opaque
  if not (0 <= row < @pattern_by_row.size) { return plain.no_shares() }
  pattern_shares(@weights, @patterns, @pattern_by_row[row], blocks, column)
}

// Whether each cell has the plain solver's shares, on a board that begins at the column `first`.
pub spec fn Stencil.is_for(self, wall: Wall, first: Int, blocks: Int) -> Bool {
  every row in 0..wall.rows {
    every column in 0..blocks * block_columns {
      identical(@shares(blocks, column, row), plain.shares(wall, first + column, row))
    }
  }
}

// The shares that a row's links give a column. Those of an unused lane are 0.
spec fn shares_from(row: [Links], column: Int) -> Shares {
  if 0 <= column < row.size { plain.shares_of(row[column]) } else { plain.no_shares() }
}

spec fn Weights.are_for(self, row: [Links], block: Int, parity: Int) -> Bool {
  every lane in 0..lanes {
    identical(@in_lane(lane), shares_from(row, block * block_columns + 2 * lane + parity))
  }
}

// What the vector loops work out, cell by cell. Only claims use these.
part of relaxation

// Plain sweeps of one board, from how it was at the start.
pub spec data Sweeps { stencil: Stencil, start: Board, factor: F64 }

// A cell's warmth after some halves of sweeps. The red cells go first, and the air never changes.
pub spec fn Sweeps.at(self, halves: Int, column: Int, row: Int) -> F64 {
  opaque
  if not (0 <= column < @start.blocks * block_columns) { return 0.0 }
  if halves <= 0 or not (0 <= row < @start.rows) { return @start.at(column, row) }
  before = halves - 1
  own = @at(before, column, row)
  if (column + row + before) % 2 != 0 { return own }
  around = Around {
    inward: @at(before, column, row - 1),
    outward: @at(before, column, row + 1),
    left: @at(before, column - 1, row),
    right: @at(before, column + 1, row),
  }

  plain.relaxed(own, around, @stencil.shares(@start.blocks, column, row), @factor)
}

// Whether a board is as some halves of sweeps leave it, with its air and its unused lanes.
pub spec fn Sweeps.leave(self, board: Board, halves: Int) -> Bool {
  every row in -1..@start.rows + 1 {
    every column in 0..@start.blocks * block_columns {
      identical(board.at(column, row), @at(halves, column, row))
    }
  }
}

// Whether a vector has what one parity of a block has after some halves of sweeps.
spec fn Sweeps.gives(self, vector: Vector, halves: Int, parity: Int, row: Int, block: Int) -> Bool {
  opaque
  every lane in 0..lanes {
    identical(vector[lane], @at(halves, block * block_columns + 2 * lane + parity, row))
  }
}

// One block of one of the rows that are stored in `vectors`.
spec fn stored(vectors: [Vector], blocks: Int, line: Int, block: Int) -> Vector {
  opaque
  vector_at(vectors, line * blocks + block)
}

spec fn Trip.is_due(self) -> Bool {
  @blocks == @sweeps.start.blocks
    and identical(@factor, @sweeps.factor)
    and @diagonal % 2 == @parity
}

// Whether a vector has the cells that a trip updates, as they are before it, or after it.
spec fn Trip.is_old(self, vector: Vector, row: Int, block: Int) -> Bool {
  @sweeps.gives(vector, @diagonal - row, @parity, row, block)
}

spec fn Trip.is_new(self, vector: Vector, row: Int, block: Int) -> Bool {
  @sweeps.gives(vector, @diagonal - row + 1, @parity, row, block)
}

// Whether a line of `vectors` has the cells of the other parity that a trip reads in a row.
spec fn Trip.is_beside(self, vectors: [Vector], line: Int, row: Int) -> Bool {
  every block in 0..@blocks {
    @sweeps.gives(stored(vectors, @blocks, line, block), @diagonal - row, 1 - @parity, row, block)
  }
}

// Whether these are the weights of a block that the trip updates.
spec fn Trip.are_weights(self, weights: Weights, row: Int, block: Int) -> Bool {
  opaque
  every lane in 0..lanes {
    column = block * block_columns + 2 * lane + @parity
    identical(weights.in_lane(lane), @sweeps.stencil.shares(@blocks, column, row))
  }
}

spec fn Trip.are_indexes(self, weights: [Weights], indexes: [u32], row: Int) -> Bool {
  every block, index in indexes {
    if index < weights.size { @are_weights(weights[index], row, block) }
  }
}

// Whether a vector's neighbors along a row are lined up with it.
spec fn Trip.are_sides(self, near: Neighbors, row: Int, block: Int) -> Bool {
  every lane in 0..lanes {
    column = block * block_columns + 2 * lane + @parity
    identical(near.left[lane], @sweeps.at(@diagonal - row, column - 1, row))
      and identical(near.right[lane], @sweeps.at(@diagonal - row, column + 1, row))
  }
}

// Half a sweep leaves the other color's cells alone.
proof fn Sweeps.other_color_stays(
  self,
  vector: Vector,
  halves: Int,
  parity: Int,
  row: Int,
  block: Int,
) {
  require 0 <= parity <= 1, block >= 0
  require halves < 0 or not (0 <= row < @start.rows) or (parity + row + halves) % 2 != 0

  claim @gives(vector, halves + 1, parity, row, block) == @gives(vector, halves, parity, row, block)
}

spec fn Trip.are_in_hand(self, cells: Vector, outward: Vector, row: Int, block: Int) -> Bool {
  @is_old(cells, row, block) and @is_new(outward, row + 1, block)
}

// Whether the rows are the trip's, with their own weights and the cells beside theirs.
spec fn Rows.are_for(self, trip: Trip) -> Bool {
  trip.is_due()
    and @first + height <= min(trip.sweeps.start.rows, trip.diagonal + 1)
    and (every i in 0..height { trip.are_indexes(@weights, @indexes[i], @first + i) })
    and every line in 1..height + 1 { trip.is_beside(@beside, line, @first + line - 1) }
}

// Whether the trip can update these rows from the block `from` on. It has done the row after them.
spec fn Rows.are_ready(self, own: [Vector], trip: Trip, from: Int) -> Bool {
  @are_for(trip) and every line in 0..height + 2 {
    every block in from..trip.blocks {
      (vector, row) = (stored(own, trip.blocks, line, block), @first + line - 1)
      if line <= height { trip.is_old(vector, row, block) } else { trip.is_new(vector, row, block) }
    }
  }
}

// Whether the blocks `from..to` of these rows have been updated, and nothing else has changed.
spec fn Rows.are_updated(
  self,
  before: [Vector],
  own: [Vector],
  trip: Trip,
  from: Int,
  to: Int,
) -> Bool {
  @are_partly_updated(before, own, trip, from, to, 0, from)
}

// The same, where the work goes from the last line to the first, and has some block of a line next.
spec fn Rows.are_partly_updated(
  self,
  before: [Vector],
  own: [Vector],
  trip: Trip,
  from: Int,
  to: Int,
  next_line: Int,
  next_block: Int,
) -> Bool {
  every line in 0..height + 2 {
    every block in 0..trip.blocks {
      vector = stored(own, trip.blocks, line, block)
      if from <= block < to
          and line <= height
          and (line > next_line or (line == next_line and block < next_block)) {
        trip.is_new(vector, @first + line - 1, block)
      } else {
        identical(vector, stored(before, trip.blocks, line, block))
      }
    }
  }
}

// Whether one side is `beside[at]`, and the other is that moved along by a lane.
spec fn Neighbors.are_shifted_from(
  self,
  beside: [Vector],
  parity: Int,
  at: Int,
  is_end: Bool,
) -> Bool {
  same = vector_at(beside, at)
  if parity == 0 {
    identical(@right, same)
      and identical(@left[0], if is_end { 0.0 } else { vector_at(beside, at - 1)[lanes - 1] })
      and every lane in 1..lanes { identical(@left[lane], same[lane - 1]) }
  } else {
    identical(@left, same)
      and identical(@right[lanes - 1], if is_end { 0.0 } else { vector_at(beside, at + 1)[0] })
      and every lane in 0..lanes - 1 { identical(@right[lane], same[lane + 1]) }
  }
}

// Whether each lane of `moved` comes from the plain solver's arithmetic.
spec fn Neighbors.relax_to(
  self,
  weights: Weights,
  cells: Vector,
  factor: F64,
  moved: Vector,
) -> Bool {
  every lane in 0..lanes {
    around = Around {
      inward: @inward[lane],
      outward: @outward[lane],
      left: @left[lane],
      right: @right[lane],
    }

    identical(moved[lane], plain.relaxed(cells[lane], around, weights.in_lane(lane), factor))
  }
}

proof fn Trip.sides_line_up(
  self,
  near: Neighbors,
  beside: [Vector],
  line: Int,
  row: Int,
  block: Size,
) {
  require @is_due(), block < @blocks, @is_beside(beside, line, row)
  require near.are_shifted_from(
    beside,
    @parity,
    line * @blocks + block,
    is_at_end(block, @blocks, @parity),
  )

  claim @are_sides(near, row, block)
}

proof fn Trip.lanes_are_plain(
  self,
  near: Neighbors,
  weights: Weights,
  cells: Vector,
  moved: Vector,
  row: Int,
  block: Size,
) {
  require @is_due(), block < @blocks, 0 <= row < @sweeps.start.rows, row <= @diagonal
  require @is_old(near.inward, row - 1, block), @are_in_hand(cells, near.outward, row, block)
  require @are_sides(near, row, block), @are_weights(weights, row, block)
  require near.relax_to(weights, cells, @factor, moved)

  claim @is_new(moved, row, block)

  @sweeps.other_color_stays(near.inward, @diagonal - row, @parity, row - 1, block)
}

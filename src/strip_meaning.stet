// What a grid's strips and their margins hold, in the plain solver's terms. Only claims use these.
part of grid

// Whether the grid is of a wall's own cells, between the room and outdoors, and has these warmths.
pub spec fn Grid.holds(self, cells: Cells) -> Bool {
  @is_cell_by_cell and every strip in @strips { strip.holds(cells) }
}

pub spec fn Grid.cells(self) -> Cells {
  opaque

  claim every row in 0..@rows {
    every column in 0..plain.width(@wall) { identical(result.at(column, row), @at(column, row)) }
  }

  Cells {
    rows: range_list(0, @rows)
      .map(row => range_list(0, plain.width(@wall)).map(column => @at(column, row))),
  }
}

spec fn Strip.holds(self, cells: Cells) -> Bool {
  @has_air(1.0) and @holds_part(cells, 0, @board.width())
}

// The same, but the margins may be out of date.
spec fn Strip.owns(self, cells: Cells) -> Bool {
  @has_air(1.0)
    and @holds_part(cells, @own_blocks.start * block_columns, @own_blocks.end * block_columns)
}

spec fn Strip.holds_part(self, cells: Cells, from: Int, to: Int) -> Bool {
  every row in 0..@board.rows {
    every column in from..to {
      identical(@board.at(column, row), cells.at(@columns.start + column, row))
    }
  }
}

spec fn Strip.has_air(self, room: F64) -> Bool {
  every column in 0..@board.width() {
    identical(@board.at(column, -1), if column < @board.columns { room } else { 0.0 })
      and identical(@board.at(column, @board.rows), 0.0)
  }
}

// Whether its edges have the blocks of `cells` that begin at these columns, where it has neighbors.
spec fn Strip.has_edges(self, cells: Cells, left: Int, right: Int) -> Bool {
  (@own_blocks.start == 0 or is_edge(@left_edge, cells, left, @board.rows))
    and (@own_blocks.end == @board.blocks or is_edge(@right_edge, cells, right, @board.rows))
}

spec fn is_edge(edge: [Vector], cells: Cells, first: Int, rows: Int) -> Bool {
  opaque
  every row in 0..rows {
    every offset in 0..block_columns {
      identical(checkerboard.copied_cell(edge, offset, row), cells.at(first + offset, row))
    }
  }
}

// Whether its edges have its own outermost blocks.
spec fn Strip.offers(self, cells: Cells) -> Bool {
  @owns(cells) and @has_edges(cells, @own_start(), @own_end() - block_columns)
}

// Whether they have its neighbors' nearest ones.
spec fn Strip.can_renew(self, cells: Cells) -> Bool {
  @owns(cells) and @has_edges(cells, @own_start() - block_columns, @own_end())
}

spec fn Grid.offers(self, cells: Cells) -> Bool {
  @is_cell_by_cell and every strip in @strips { strip.offers(cells) }
}

spec fn Grid.can_renew(self, cells: Cells) -> Bool {
  @is_cell_by_cell and every strip in @strips { strip.can_renew(cells) }
}

// Whether a strip is as `Grid.sweep` has it after some of its sweeps.
spec fn Strip.has_had(self, run: Run, done: Int) -> Bool {
  if done == 0 { @holds(run.after(0)) } else { @can_renew(run.after(done)) }
}

spec fn Grid.has_had(self, run: Run, done: Int) -> Bool {
  @is_cell_by_cell and every strip in @strips { strip.has_had(run, done) }
}

// Whether the strips before `end` have swapped edges with each other.
spec fn are_swapped(strips: [Strip], before: [Strip], end: Int) -> Bool {
  strips.size == before.size and every i, strip in strips {
    strip.has_shape_of(before[i])
      and identical(strip.board, before[i].board)
      and identical(
        strip.left_edge,
        if 0 < i < end { before[i - 1].right_edge } else { before[i].left_edge },
      )
      and identical(
        strip.right_edge,
        if i + 1 < min(end, before.size) { before[i + 1].left_edge } else { before[i].right_edge },
      )
  }
}

// Whether a strip has a margin wherever the wall goes on, and this stencil is for its cells.
spec fn Strip.is_cut_from(self, wall: Wall, stencil: Stencil) -> Bool {
  end = @columns.start + @board.width()
  @board.rows == wall.rows
    and @columns.start % 2 == 0
    and @columns.end == min(end, wall.columns)
    and end <= plain.width(wall)
    and (@own_blocks.start > 0 or @columns.start == 0)
    and (@own_blocks.end < @board.blocks or end == plain.width(wall))
    and stencil.is_for(wall, @columns.start, @board.blocks)
}

// Whether a column of the board is too far from a margin's far side to have gone wrong yet.
spec fn Strip.is_safe(self, column: Int, halves: Int) -> Bool {
  (@own_blocks.start == 0 or column >= halves)
    and (@own_blocks.end == @board.blocks or column < @board.width() - halves)
}

proof fn Strip.errors_spread_slowly(
  self,
  stencil: Stencil,
  run: Run,
  done: Int,
  halves: Int,
  column: Int,
  row: Int,
) {
  require @is_cut_from(run.wall, stencil), done >= 0, @holds(run.after(done))
  require halves >= 0, @is_safe(column, halves), -1 <= row <= @board.rows
  decreases halves

  spec sweeps = Sweeps { stencil, start: @board, factor: run.factor }
  claim identical(
    sweeps.at(halves, column, row),
    run.at(2 * done + halves, @columns.start + column, row),
  )

  if halves > 0 and 0 <= row < @board.rows and 0 <= column < @board.width() {
    @errors_spread_slowly(stencil, run, done, halves - 1, column, row)
    @errors_spread_slowly(stencil, run, done, halves - 1, column, row - 1)
    @errors_spread_slowly(stencil, run, done, halves - 1, column, row + 1)
    @errors_spread_slowly(stencil, run, done, halves - 1, column - 1, row)
    @errors_spread_slowly(stencil, run, done, halves - 1, column + 1, row)
  }
}

proof fn Strip.own_cells_are_plain(
  self,
  swept: Strip,
  stencil: Stencil,
  run: Run,
  done: Int,
  count: Int,
) {
  require @is_cut_from(run.wall, stencil), done >= 0, @holds(run.after(done))
  require 0 <= count <= sweeps_per_margin, swept.has_shape_of(self)
  require Sweeps { stencil, start: @board, factor: run.factor }.leave(swept.board, 2 * count)

  claim swept.owns(run.after(done + count))

  prove every row in 0..@board.rows {
    every column in @own_blocks.start * block_columns..@own_blocks.end * block_columns {
      identical(
        swept.board.at(column, row),
        run.after(done + count).at(@columns.start + column, row),
      )
    }
  } by {
    @errors_spread_slowly(stencil, run, done, 2 * count, column, row)
  }
}

proof fn Grid.owners_have_cells(self) {
  require @is_cell_by_cell, every strip in @strips { strip.has_air(1.0) }

  claim every strip in @strips { strip.owns(@cells()) }
}

// What the strips hold is what `Grid.row` reads.
pub proof fn Grid.reads_what_it_holds(self, cells: Cells) {
  require @holds(cells)

  claim every row in 0..@rows {
    every column in 0..plain.width(@wall) { identical(@at(column, row), cells.at(column, row)) }
  }
}

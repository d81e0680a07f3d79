// Why sweeps that follow each other through the rows give the answers of separate passes.
part of relaxation

// Where the loops of `Stencil.sweep` have got to. `total` is all the halves of sweeps to be done.
spec data Progress { total: Int, lead: Int, behind: Int = 0, halves: Int = 0, front: Int = 0 }

// The halves of sweeps that a row has had: in earlier turns, earlier in this one, or just now.
spec fn Progress.done(self, row: Int) -> Int {
  earlier_turns = min(@total, @lead - row)
  this_turn = min(@behind + max(0, min(@halves, @front - row)), @lead + rows_per_turn - row)
  max(0, max(earlier_turns, this_turn))
}

spec fn Progress.first_row(self) -> Int { max(@front + 1 - @halves, 0) }

// Whether one parity of a row is as some halves of sweeps leave it.
spec fn Sweeps.give_row(self, vectors: [Vector], halves: Int, parity: Int, row: Int) -> Bool {
  opaque
  every block in 0..@start.blocks {
    @gives(stored(vectors, @start.blocks, row + 1, block), halves, parity, row, block)
  }
}

spec fn Sweeps.give_all(self, vectors: [Vector], progress: Progress, parity: Int) -> Bool {
  every row in -1..@start.rows + 1 {
    @give_row(vectors, if 0 <= row < @start.rows { progress.done(row) } else { 0 }, parity, row)
  }
}

spec fn Sweeps.reach(self, board: Board, progress: Progress) -> Bool {
  @give_all(board.even, progress, 0) and @give_all(board.odd, progress, 1)
}

// Whether this is the trip that comes next, and the cells are as those before it left them.
spec fn Trip.is_next(self, progress: Progress, own: [Vector], beside: [Vector]) -> Bool {
  @is_due()
    and @diagonal == progress.front + progress.behind
    and progress.lead <= @diagonal < progress.lead + rows_per_turn
    and 0 <= progress.behind < progress.behind + progress.halves <= progress.total
    and 0 <= progress.front < @sweeps.start.rows + progress.halves - 1
    and @sweeps.give_all(own, progress, @parity)
    and @sweeps.give_all(beside, progress, 1 - @parity)
}

spec fn Trip.leaves(self, progress: Progress, own: [Vector], beside: [Vector]) -> Bool {
  next = Progress { ..progress, front: progress.front + 1 }
  @sweeps.give_all(own, next, @parity) and @sweeps.give_all(beside, next, 1 - @parity)
}

// Whether the trip can update the rows `first..end`. It has done the row after them.
spec fn Trip.is_ready(self, own: [Vector], beside: [Vector], first: Int, end: Int) -> Bool {
  @is_due()
    and end <= min(@sweeps.start.rows, @diagonal + 1)
    and (every row in first..end { @is_beside(beside, row + 1, row) })
    and (every block in 0..@blocks { @is_new(stored(own, @blocks, end + 1, block), end, block) })
    and every row in first - 1..end {
      every block in 0..@blocks { @is_old(stored(own, @blocks, row + 1, block), row, block) }
    }
}

// Whether it has updated those rows, and no others.
spec fn Trip.has_updated(self, before: [Vector], own: [Vector], first: Int, end: Int) -> Bool {
  every row in -1..@sweeps.start.rows + 1 {
    every block in 0..@blocks {
      vector = stored(own, @blocks, row + 1, block)
      if first <= row < end {
        @is_new(vector, row, block)
      } else {
        identical(vector, stored(before, @blocks, row + 1, block))
      }
    }
  }
}

proof fn Trip.can_begin(self, progress: Progress, own: [Vector], beside: [Vector]) {
  require @is_next(progress, own, beside)

  spec first = progress.first_row()
  spec end = min(progress.front + 1, @sweeps.start.rows)
  claim @is_ready(own, beside, first, end)
}

proof fn Trip.advances(
  self,
  progress: Progress,
  before: [Vector],
  own: [Vector],
  beside: [Vector],
) {
  spec first = progress.first_row()
  spec end = min(progress.front + 1, @sweeps.start.rows)

  require @is_next(progress, before, beside), @has_updated(before, own, first, end)

  claim @leaves(progress, own, beside)

  spec next = Progress { ..progress, front: progress.front + 1 }

  // Each of the trip's rows gets the very half of a sweep that it was due, and no other row gets
  // any.
  prove every row in 0..@sweeps.start.rows {
    if first <= row < end {
      progress.done(row) == @diagonal - row and next.done(row) == @diagonal - row + 1
    } else {
      next.done(row) == progress.done(row)
    }
  }
}

proof fn Sweeps.end(self, board: Board, total: Int) {
  require total >= 0, board.blocks == @start.blocks
  require @reach(board, Progress { total, lead: @start.rows + total })

  claim @leave(board, total)

  prove every row in -1..@start.rows + 1 {
    @give_row(board.even, total, 0, row) and @give_row(board.odd, total, 1, row)
  }
}

proof fn lines_of_range(vectors: [Vector], blocks: Size, first: Size, count: Size) {
  require first * blocks + count * blocks <= vectors.size

  spec range = vectors[first * blocks..][..count * blocks]
  claim every line in 0..count {
    every block in 0..blocks {
      identical(stored(range, blocks, line, block), stored(vectors, blocks, first + line, block))
    }
  }
}

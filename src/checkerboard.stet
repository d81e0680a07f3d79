// A number for each cell of a grid, with the even columns and the odd ones stored apart.
//
// A row's cells of one color are all in even columns or all in odd ones. So they're consecutive in
// memory, and so are their neighbors on each side, and an update works on whole vectors.
//
// There's an extra row at each end, for the air, so that a cell at a surface needs no special case.
import ./wall { Span }

pub const lanes = 8
pub type Vector = [F64; lanes]

// A block is the stretch of a row that fills one vector of even columns and one of odd columns.
pub const block_columns = 2 * lanes

// 0 for the even columns, and 1 for the odd ones.
pub type Parity = Int where 0 <= it <= 1

pub type Color = red | black

// Says which of a row's columns have this color.
pub fn parity_of(row: Size, color: Color) -> Parity {
  // A cell is red if its column and its row add up to an even number.
  claim ((result + row) % 2 == 0) == (color is :red)

  if color is :red { row % 2 } else { (row + 1) % 2 }
}

pub type Board {
  pub readonly columns: Size,
  pub readonly rows: Size,
  pub readonly blocks: Size,  // In each row. The last one may have unused lanes, which hold 0.
  pub even: List<Vector>,
  pub odd: List<Vector>,
}

// Each list has a vector for every block of every row, and of the air.
pub spec fn Board.is_whole(self) -> Bool {
  @blocks == (@columns + block_columns - 1) / block_columns
    and @even.size == (@rows + 2) * @blocks
    and @odd.size == @even.size
}

pub spec fn Board.has_shape_of(self, other: Board) -> Bool {
  @columns == other.columns
    and @rows == other.rows
    and @blocks == other.blocks
    and @even.size == other.even.size
    and @odd.size == other.odd.size
}

pub spec fn vector_at(vectors: [Vector], at: Int) -> Vector {
  if 0 <= at < vectors.size { vectors[at] } else { [0.0; lanes] }
}

// A cell's number. The claims of all the loops that read and write a board are in terms of this.
pub spec fn Board.at(self, column: Int, row: Int) -> F64 {
  if column < 0 { return 0.0 }
  index = (row + 1) * @blocks + column / block_columns
  lane = column % block_columns / 2
  if column % 2 == 0 { vector_at(@even, index)[lane] } else { vector_at(@odd, index)[lane] }
}

// Makes a board of zeros.
pub fn Board.new(columns: Size, rows: Size) -> Board {
  claim result.is_whole(), result.columns == columns, result.rows == rows

  blocks = columns.ceil_div(block_columns)
  size = (rows + 2) * blocks
  zeros = [0.0; lanes]
  Board { columns, rows, blocks, even: List.filled(size, zeros), odd: List.filled(size, zeros) }
}

// Adds the cells in some blocks of a row to a list, in order, with any unused lanes.
pub simd fn Board.read_row(self, row: Size, blocks: Span, edit cells: List<F64>) {
  claim cells.size == old cells.size + blocks.size() * block_columns
  claim every i in 0..old cells.size { identical(cells[i], (old cells)[i]) }
  claim every i in old cells.size..cells.size {
    identical(cells[i], @at(blocks.start * block_columns + i - old cells.size, row))
  }

  for block in blocks.start..blocks.end {
    at = (row + 1) * @blocks + block
    (even, odd) = (@even[at], @odd[at])
    var both = [0.0; block_columns]
    for lane in 0..lanes {
      (both[2 * lane], both[2 * lane + 1]) = (even[lane], odd[lane])
    }

    prove every i in 0..block_columns { identical(both[i], @at(block * block_columns + i, row)) }
    cells.extend(both)
  }
}

// The number of columns, with the unused lanes.
pub spec fn Board.width(self) -> Int { @blocks * block_columns }

// Sets a row's unused lanes to 0.
pub simd fn Board.set_row(edit self, row: Int, cells: [F64]) {
  require cells.size == @columns, -1 <= row <= @rows
  proved require @is_whole()

  claim @has_row(old self, row, cells, @width())

  whole_blocks = @columns / block_columns
  for block in 0..whole_blocks {
    invariant @has_row(old self, row, cells, block * block_columns)

    @set_cells(row, block, cells[block * block_columns..][..block_columns])
  }

  if whole_blocks < @blocks {
    var last = [0.0; block_columns]
    for i, cell in cells[whole_blocks * block_columns..] { last[i] = cell }
    @set_cells(row, whole_blocks, last)
  }
}

// Whether a row has these cells as far as the column `end`, and the rest is as it was.
pub spec fn Board.has_row(self, before: Board, row: Int, cells: [F64], end: Int) -> Bool {
  @has_shape_of(before) and every other in -1..@rows + 1 {
    every column in 0..@width() {
      is_set = other == row and column < end
      identical(
        @at(column, other),
        if is_set { cells.get(column) else 0.0 } else { before.at(column, other) },
      )
    }
  }
}

inline fn Board.set_cells(edit self, row: Int, block: Size, cells: [F64]) {
  require cells.size == block_columns
  proved require block < @blocks

  claim @has_shape_of(old self)
  claim every other in -1..@rows + 1 {
    every column in 0..@width() {
      offset = column - block * block_columns
      is_set = other == row and 0 <= offset < block_columns
      identical(
        @at(column, other),
        if is_set { cells[offset] } else { (old self).at(column, other) },
      )
    }
  }

  var even = [0.0; lanes], odd = [0.0; lanes]
  for lane in 0..lanes {
    (even[lane], odd[lane]) = (cells[2 * lane], cells[2 * lane + 1])
  }

  @set_vectors(row, block, even, odd)
}

inline fn Board.set_vectors(edit self, row: Int, block: Size, even: Vector, odd: Vector) {
  proved require block < @blocks

  claim @has_shape_of(old self)
  claim every other in -1..@rows + 1 {
    every column in 0..@width() {
      offset = column - block * block_columns
      is_set = other == row and 0 <= offset < block_columns
      identical(
        @at(column, other),
        if is_set { cell_of(even, odd, offset) } else { (old self).at(column, other) },
      )
    }
  }

  @even[(row + 1) * @blocks + block] = even
  @odd[(row + 1) * @blocks + block] = odd
}

spec fn cell_of(even: Vector, odd: Vector, offset: Int) -> F64 {
  if not (0 <= offset < block_columns) { return 0.0 }
  if offset % 2 == 0 { even[offset / 2] } else { odd[offset / 2] }
}

// A cell of a block that has been copied out. `offset` counts columns from the block's first.
pub spec fn copied_cell(vectors: [Vector], offset: Int, row: Int) -> F64 {
  cell_of(vector_at(vectors, 2 * row), vector_at(vectors, 2 * row + 1), offset)
}

// Whether `vectors` has a copy of a block's first rows.
pub spec fn Board.is_copied_to(self, vectors: [Vector], block: Int, rows: Int) -> Bool {
  every row in 0..rows {
    every offset in 0..block_columns {
      identical(copied_cell(vectors, offset, row), @at(block * block_columns + offset, row))
    }
  }
}

// Copies out one block of every row, in the form that `set_block` takes.
pub simd fn Board.read_block(self, block: Size, edit vectors: List<Vector>) {
  claim @is_copied_to(vectors, block, @rows)

  vectors.grow_to(2 * @rows, [0.0; lanes])
  for row in 0..@rows {
    vectors[2 * row] = @even[(row + 1) * @blocks + block]
    vectors[2 * row + 1] = @odd[(row + 1) * @blocks + block]
  }
}

// Whether a block's first rows have the cells in `vectors`, and the rest is as it was.
pub spec fn Board.has_block(self, before: Board, block: Int, vectors: [Vector], rows: Int) -> Bool {
  @has_shape_of(before) and every row in -1..@rows + 1 {
    every column in 0..@width() {
      offset = column - block * block_columns
      is_set = 0 <= row < rows and 0 <= offset < block_columns
      identical(
        @at(column, row),
        if is_set { copied_cell(vectors, offset, row) } else { before.at(column, row) },
      )
    }
  }
}

pub simd fn Board.set_block(edit self, block: Size, vectors: [Vector]) {
  require vectors.size == 2 * @rows, block < @blocks

  claim @has_block(old self, block, vectors, @rows)

  for row in 0..@rows {
    @prefetch((row + 9) * @blocks + block, 1)
    @set_vectors(row, block, vectors[2 * row], vectors[2 * row + 1])
  }
}

// Hints that these vectors of each parity will be needed soon.
pub inline fn Board.prefetch(self, start: Int, count: Size) {
  for at in start..min(start + count, @even.size) {
    @even.prefetch(at)
    @odd.prefetch(at)
  }
}

pub simd fn Board.subtract(edit self, other: Board) {
  require other.even.size == @even.size, other.odd.size == @odd.size

  claim @has_shape_of(old self)

  for at, edit vector in @even {
    for lane in 0..lanes { vector[lane] -= other.even[at][lane] }
  }

  for at, edit vector in @odd {
    for lane in 0..lanes { vector[lane] -= other.odd[at][lane] }
  }
}

// A number for each cell of a grid, with the even columns and the odd ones stored apart.
//
// A row's cells of one color are all in even columns or all in odd ones. So they're consecutive in
// memory, and so are their neighbors on each side, and an update works on whole vectors.
//
// There's an extra row at each end, for the air, so that a cell at a surface needs no special case.

pub const lanes = 8
pub type Vector = [F64; lanes]

// A block is the stretch of a row that fills one vector of even columns and one of odd columns.
pub const block_columns = 2 * lanes

// 0 for the even columns, and 1 for the odd ones.
pub type Parity = Int where 0 <= it <= 1

pub type Color = red | black

// Says which of a row's columns have this color.
pub fn parity_of(row: Size, color: Color) -> Parity {
  // A cell is red if its column and its row add up to an even number.
  tested claim ((result + row) % 2 == 0) == (color is :red)

  if color is :red { row % 2 } else { (row + 1) % 2 }
}

// Returns a cell's parity, its vector's place in that parity's list, and its lane.
inline fn slot(blocks: Size, column: Size, row: Int) -> (Parity, Int, Int) {
  (column % 2, (row + 1) * blocks + column / block_columns, column % block_columns / 2)
}

// No two cells share storage, including those of the air.
pub proof fn slots_are_distinct(blocks: u32, a: (u32, i32), b: (u32, i32)) {
  require Int(a.0) < Int(blocks) * block_columns, Int(b.0) < Int(blocks) * block_columns
  require -1 <= a.1, -1 <= b.1, a != b

  claim slot(blocks, a.0, a.1) != slot(blocks, b.0, b.1)
}

pub type Board {
  pub readonly columns: Size,
  pub readonly rows: Size,
  pub readonly blocks: Size,  // In each row. The last one may have unused lanes, which hold 0.
  pub even: List<Vector>,
  pub odd: List<Vector>,
}

// Makes a board of zeros.
pub fn Board.new(columns: Size, rows: Size) -> Board {
  blocks = columns.ceil_div(block_columns)
  size = (rows + 2) * blocks
  zeros = [0.0; lanes]
  Board { columns, rows, blocks, even: List.filled(size, zeros), odd: List.filled(size, zeros) }
}

pub fn Board.get(self, column: Size, row: Int) -> F64 {
  require column < @columns, -1 <= row <= @rows

  (parity, at, lane) = slot(@blocks, column, row)
  if parity == 0 { @even[at][lane] } else { @odd[at][lane] }
}

pub fn Board.row(self, row: Size) -> List<F64> {
  List.filled_by(@columns, column => @get(column, row))
}

pub fn Board.set(edit self, column: Size, row: Int, value: F64) {
  require column < @columns, -1 <= row <= @rows

  (parity, at, lane) = slot(@blocks, column, row)
  if parity == 0 { @even[at][lane] = value } else { @odd[at][lane] = value }
}

pub simd fn Board.subtract(edit self, other: Board) {
  require other.even.size == @even.size, other.odd.size == @odd.size

  for at, edit vector in @even {
    for lane in 0..lanes { vector[lane] -= other.even[at][lane] }
  }

  for at, edit vector in @odd {
    for lane in 0..lanes { vector[lane] -= other.odd[at][lane] }
  }
}

test "each cell and each part of the air keeps its own number" {
  (columns, rows) = (each(1..36), each(1..4))
  var board = Board(columns, rows)
  for row in -1..=rows {
    for column in 0..columns { board.set(column, row, F64(100 * row + column)) }
  }

  for row in -1..=rows {
    for column in 0..columns { expect board.get(column, row) == F64(100 * row + column) }
  }
}

// A number for each cell of a grid, with the red cells and the black ones stored apart.
//
// A cell's four neighbors all have the other color. Since each color's cells are packed together,
// a row's cells of one color are consecutive in memory, and so are their neighbors on each side.
// So an update needs only whole vector loads and stores, with no shuffles or masks.
//
// A border, one cell wide, surrounds the grid, so that a cell at an edge needs no special case.

pub type Color = red | black

pub fn color_of(column: Int, row: Int) -> Color {
  if (column + row).floor_mod(2) == 0 { :red } else { :black }
}

// Returns the first of the row's columns that has this color.
pub fn first_column(row: Size, color: Color) -> Size {
  claim result <= 1 and color_of(result, row) == color

  if color_of(0, row) == color { 0 } else { 1 }
}

// Returns how many slots a row takes in each color's list, including the border.
pub fn stride_for(columns: Size) -> Size { (columns + 1) / 2 + 2 }

// Returns a cell's place in its color's list. The border has -1 as its first column and row.
pub fn slot(stride: Size, column: Int, row: Int) -> Int { (row + 1) * stride + (column + 2) / 2 }

// No two cells share storage, including those of the border.
pub proof fn slots_are_distinct(columns: u32, a: (i32, i32), b: (i32, i32)) {
  require -1 <= a.0 <= Int(columns), -1 <= b.0 <= Int(columns), -1 <= a.1, -1 <= b.1
  require a != b, color_of(a.0, a.1) == color_of(b.0, b.1)

  claim slot(stride_for(columns), a.0, a.1) != slot(stride_for(columns), b.0, b.1)
}

pub type Board {
  pub readonly columns: Size,
  pub readonly rows: Size,
  pub readonly stride: Size,
  pub red: List<F64>,
  pub black: List<F64>,
}

// Makes a board of zeros.
pub fn Board.new(columns: Size, rows: Size) -> Board {
  stride = stride_for(columns)
  size = (rows + 2) * stride
  Board { columns, rows, stride, red: List.filled(size, 0.0), black: List.filled(size, 0.0) }
}

pub fn Board.get(self, column: Int, row: Int) -> F64 {
  require -1 <= column <= @columns, -1 <= row <= @rows

  match color_of(column, row) {
    :red => @red[slot(@stride, column, row)]
    :black => @black[slot(@stride, column, row)]
  }
}

pub fn Board.row(self, row: Size) -> List<F64> {
  List.filled_by(@columns, column => @get(column, row))
}

pub fn Board.set(edit self, column: Int, row: Int, value: F64) {
  require -1 <= column <= @columns, -1 <= row <= @rows

  match color_of(column, row) {
    :red => @red[slot(@stride, column, row)] = value
    :black => @black[slot(@stride, column, row)] = value
  }
}

pub fn Board.subtract(edit self, other: Board) {
  require other.red.size == @red.size, other.black.size == @black.size

  for i in 0..@red.size { @red[i] -= other.red[i] }
  for i in 0..@black.size { @black[i] -= other.black[i] }
}

test "each cell and each part of the border keeps its own number" {
  (columns, rows) = (each(1..6), each(1..4))
  var board = Board(columns, rows)
  for row in -1..=rows {
    for column in -1..=columns { board.set(column, row, F64(100 * row + column)) }
  }

  for row in -1..=rows {
    for column in -1..=columns { expect board.get(column, row) == F64(100 * row + column) }
  }
}

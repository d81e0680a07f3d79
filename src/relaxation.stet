// Red-black over-relaxation, a row at a time, in vector instructions.
//
// What's solved for is each cell's warmth, which is 0 at the outdoor temperature and 1 at the
// indoor one. It depends only on the wall, and is as precise on a mild day as on a cold one.
import ./checkerboard { Board, Color }
import ./wall { Wall }

// For a row's cells of one color, the share that each neighbor has in a cell's average.
type Weights {
  inward: List<F64> = [],
  outward: List<F64> = [],
  left: List<F64> = [],
  right: List<F64> = [],
  total_link: List<F64> = [],  // What the shares are of. A sweep doesn't need it.
}

// The weights of a row's even columns, and then of its odd ones.
type RowWeights = [Weights; 2]

// A wall is made of layers, so most rows have the same weights as the row before. Those share one
// copy, which stays in the cache, and only the warmths have to stream through it.
pub type Stencil { distinct_rows: List<RowWeights>, index_by_row: List<Size> }

pub fn Stencil.new(wall: Wall) -> Stencil {
  var distinct_rows = List<RowWeights>(), index_by_row = List<Size>()
  for row in 0..wall.rows {
    if not repeats_previous_links(wall, row) {
      distinct_rows.push([weights_of(wall, row, 0), weights_of(wall, row, 1)])
    }

    index_by_row.push(distinct_rows.size - 1)
  }

  Stencil { distinct_rows, index_by_row }
}

// A row's links depend on the rows on each side too, and the first and last rows touch the air.
fn repeats_previous_links(wall: Wall, row: Size) -> Bool {
  2 <= row < wall.rows - 1
    and [row - 2, row - 1, row + 1].all(near => wall.row(near) == wall.row(row))
}

fn weights_of(wall: Wall, row: Size, first_column: Size) -> Weights {
  var weights = Weights {}
  for column in first_column..wall.columns by 2 {
    links = wall.links(column, row)
    total = links.total()
    weights.inward.push(links.inward / total)
    weights.outward.push(links.outward / total)
    weights.left.push(links.left / total)
    weights.right.push(links.right / total)
    weights.total_link.push(total)
  }

  weights
}

// Returns warmths that fall evenly through the wall. The border holds the air on each side.
pub fn first_guess(wall: Wall) -> Board {
  var warmth = Board(wall.columns, wall.rows)
  for row in -1..=wall.rows {
    level = F64(wall.rows - row) / F64(wall.rows + 1)
    for column in 0..wall.columns { warmth.set(column, row, level) }
  }

  warmth
}

// Updates every red cell and then every black one, moving each `factor` times as far as it is from
// its neighbors' average.
pub fn Stencil.sweep(self, edit warmth: Board, factor: F64) {
  // A black row only reads the red rows beside it. So the black rows can follow one step behind the
  // red ones while those are still in the cache, and get the same answers as a second pass would.
  for row in 0..=warmth.rows {
    if row < warmth.rows {
      @relax(edit warmth.red, warmth.black, warmth.stride, row, :red, factor)
    }

    if row > 0 {
      @relax(edit warmth.black, warmth.red, warmth.stride, row - 1, :black, factor)
    }
  }
}

fn Stencil.relax(
  self,
  edit own: [F64],
  other: [F64],
  stride: Size,
  row: Size,
  color: Color,
  factor: F64,
) {
  first = checkerboard.first_column(row, color)
  weights = @distinct_rows[@index_by_row[row]][first]
  start = checkerboard.slot(stride, first, row)
  count = weights.inward.size
  neighbors = neighbors_of(other, stride, first, row, count)
  relax_cells(edit own[start..start + count], neighbors, weights, factor)
}

// The values next to a row's cells of one color, lined up with those cells.
type Neighbors { inward: [F64], outward: [F64], left: [F64], right: [F64] }

fn neighbors_of(other: [F64], stride: Size, first: Size, row: Size, count: Size) -> Neighbors {
  Neighbors {
    inward: other[checkerboard.slot(stride, first, row - 1)..][..count],
    outward: other[checkerboard.slot(stride, first, row + 1)..][..count],
    left: other[checkerboard.slot(stride, first - 1, row)..][..count],
    right: other[checkerboard.slot(stride, first + 1, row)..][..count],
  }
}

// The order of this arithmetic is part of the result, and the tests' plain solver has the same.
inline fn Neighbors.average(self, weights: Weights, i: Size) -> F64 {
  through = weights.inward[i] * @inward[i] + weights.outward[i] * @outward[i]
  along = weights.left[i] * @left[i] + weights.right[i] * @right[i]
  through + along
}

simd fn relax_cells(edit cells: [F64], near: Neighbors, weights: Weights, factor: F64) {
  // These let the loop run with no bounds checks.
  require near.inward.size == cells.size, weights.inward.size == cells.size
  require near.outward.size == cells.size, weights.outward.size == cells.size
  require near.left.size == cells.size, weights.left.size == cells.size
  require near.right.size == cells.size, weights.right.size == cells.size

  for i in 0..cells.size { cells[i] += factor * (near.average(weights, i) - cells[i]) }
}

// Returns the heat that cells are still gaining or losing, added up without letting the gains and
// the losses cancel. It's in W/K for each meter of height, and is 0 for the exact solution.
pub fn Stencil.stray_heat(self, warmth: Board) -> F64 {
  var stray = 0.0
  for color in Color.all {
    @visit(warmth, color, (link, value, average) => { stray += link * (average - value).abs() })
  }

  stray
}

// Estimates the best relaxation factor from how the warmths changed over some sweeps.
//
// By Young's formula, it's 2 / (1 + sqrt(1 - m²)), where m is the most of any error that can
// survive plain averaging. The share of `change` that survives is never more than m, and gets close
// to it as the quicker errors die out. So the estimate approaches the best factor from below.
pub fn Stencil.estimate_factor(self, change: Board) -> F64? {
  claim if result is some(factor) { 1.0 <= factor <= 2.0 }

  var before = 0.0, after = 0.0
  @visit(change, :black, (link, value, _) => { before += link * value * value })
  @visit(change, :red, (link, _, average) => { after += link * average * average })
  survival = after / before
  if not (0.0 <= survival < 1.0) { return none }  // Nothing changed, or only by rounding.
  2.0 / (1.0 + (1.0 - survival).sqrt())
}

// Passes on the total link, the value and the neighbors' average of each cell of one color.
inline fn Stencil.visit(self, board: Board, color: Color, visitor: fn(F64, F64, F64)) {
  own = if color is :red { board.red[..] } else { board.black[..] }
  other = if color is :red { board.black[..] } else { board.red[..] }
  for row in 0..board.rows {
    first = checkerboard.first_column(row, color)
    weights = @distinct_rows[@index_by_row[row]][first]
    start = checkerboard.slot(board.stride, first, row)
    near = neighbors_of(other, board.stride, first, row, weights.total_link.size)
    for i, link in weights.total_link { visitor(link, own[start + i], near.average(weights, i)) }
  }
}

// Red-black over-relaxation, a row at a time, in vector instructions.
//
// What's solved for is each cell's warmth, which is 0 at the outdoor temperature and 1 at the
// indoor one. It depends only on the wall, and is as precise on a mild day as on a cold one.
import math
import ./checkerboard { Board, Color, Parity, Vector, block_columns, lanes, parity_of }
import ./mesh { Links, Mesh }
import ./wall { Span }

// For a vector of cells, the share that each neighbor has in a cell's average. Unused lanes have 0.
type Weights {
  inward: Vector = [0.0; lanes],
  outward: Vector = [0.0; lanes],
  left: Vector = [0.0; lanes],
  right: Vector = [0.0; lanes],
  total_link: Vector = [0.0; lanes],  // What the shares are of. A sweep doesn't need it.
}

// For each parity, each block's place in the stencil's `weights`.
type Pattern = [List<Size>; 2]

// Most rows have the same weights as the row before, and most blocks as the block before. Those
// share one copy, which stays in the cache, and only the warmths have to stream through it.
pub type Stencil { weights: List<Weights>, patterns: List<Pattern>, pattern_by_row: List<Size> }

// Makes the stencil for a board that holds some of the mesh's columns, starting at an even one.
pub fn Stencil.new(mesh: Mesh, columns: Span) -> Stencil {
  var weights = List<Weights>(), patterns = List<Pattern>(), pattern_by_row = List<Size>()
  for row in 0..mesh.rows.size() {
    if not mesh.rows.repeats_previous_links(row) {
      links = mesh.links_along(row, columns)
      patterns.push([add_weights(edit weights, links, 0), add_weights(edit weights, links, 1)])
    }

    pattern_by_row.push(patterns.size - 1)
  }

  Stencil { weights, patterns, pattern_by_row }
}

// Adds the weights for a row's columns of one parity, and returns where each block's are.
fn add_weights(edit known: List<Weights>, row: [Links], parity: Parity) -> List<Size> {
  var places = List<Size>()
  for block in row.chunks(block_columns) {
    var weights = Weights {}
    for column in Int(parity)..block.size by 2 {
      (lane, links) = (column / 2, block[column])
      total = links.total()
      weights.inward[lane] = links.inward / total
      weights.outward[lane] = links.outward / total
      weights.left[lane] = links.left / total
      weights.right[lane] = links.right / total
      weights.total_link[lane] = total
    }

    if known.last() != weights { known.push(weights) }
    places.push(known.size - 1)
  }

  places
}

// How many rows are updated in one trip along the wall. Each is half a sweep behind the next.
const stages = 4

// In each sweep, updates every red cell and then every black one, moving each `factor` times as far
// as it is from its neighbors' average.
pub simd fn Stencil.sweep(self, edit warmth: Board, factor: F64, sweeps: Size) {
  // A row only reads the rows beside it. So each half of a sweep can follow one row behind the half
  // before, while those rows are in the cache, and get the same answers as a separate pass would.
  for done in 0..2 * sweeps by stages {
    halves = min(stages, 2 * sweeps - done)
    for front in 0..warmth.rows + halves - 1 {
      if parity_of(front, :red) == 0 {
        @advance(edit warmth.even, warmth.odd, 0, front, halves, factor)
      } else {
        @advance(edit warmth.odd, warmth.even, 1, front, halves, factor)
      }
    }
  }
}

// Updates the red cells of the row `front`, the black cells of the row before it, and so on for
// `halves` rows. Since the colors alternate, all of those cells have the same parity.
inline fn Stencil.advance(
  self,
  edit own: [Vector],
  beside: [Vector],
  parity: Parity,
  front: Size,
  halves: Size,
  factor: F64,
) {
  rows = @pattern_by_row.size
  back = front + 1 - halves
  if halves == stages
      and back >= 0
      and front < rows
      and @pattern_by_row[back] == @pattern_by_row[front] {
    @relax_rows<stages>(edit own, beside, parity, back, factor)
  } else {
    for row in reverse max(back, 0)..min(front + 1, rows) {
      @relax_rows<1>(edit own, beside, parity, row, factor)
    }
  }
}

// Updates one parity of `height` rows that have the same weights, from the last row to the first.
inline fn Stencil.relax_rows<height>(
  self,
  edit own: [Vector],
  beside: [Vector],
  parity: Parity,
  first_row: Size,
  factor: F64,
) {
  places = @patterns[@pattern_by_row[first_row]][parity][..]
  blocks = places.size

  // Each of these begins one row before the first.
  edit own_rows = own[first_row * blocks..][..(height + 2) * blocks]
  beside_rows = beside[first_row * blocks..][..(height + 2) * blocks]

  // A row has to wait for the row after it, so two blocks are needed to keep the processor busy.
  var block: Size = 0
  while block + 2 <= blocks {
    @relax_blocks<height, 2>(edit own_rows, beside_rows, places, parity, block, factor)
    block += 2
  }

  if block < blocks {
    @relax_blocks<height, 1>(edit own_rows, beside_rows, places, parity, block, factor)
  }
}

// The rows share their weights, and each passes its cells to the next in registers.
inline fn Stencil.relax_blocks<height, width>(
  self,
  edit own: [Vector],
  beside: [Vector],
  places: [Size],
  parity: Parity,
  first_block: Size,
  factor: F64,
) {
  require first_block + width <= places.size
  require own.size == (height + 2) * places.size, beside.size == own.size

  blocks = places.size
  var cells = [[0.0; lanes]; width], outward = [[0.0; lanes]; width]
  for i in 0..width {
    cells[i] = own[height * blocks + first_block + i]
    outward[i] = own[(height + 1) * blocks + first_block + i]
  }

  for stage in 0..height {
    for i in 0..width {
      at = (height - stage) * blocks + first_block + i
      near = neighbors_of(own[at - blocks], outward[i], beside, parity, at)
      gap = near.gap(@weights[places[first_block + i]], cells[i])
      for lane in 0..lanes { outward[i][lane] = factor.mul_add(gap[lane], cells[i][lane]) }
      own[at] = outward[i]
      cells[i] = near.inward
    }
  }
}

// The values next to a vector of cells, lined up with those cells.
type Neighbors { inward: Vector, outward: Vector, left: Vector, right: Vector }

// At a row's end this takes a lane from the next row or the one before. That does no harm, since
// either the wall ends there and its weight is 0, or the cell is in a strip's margin.
inline fn neighbors_of(
  inward: Vector,
  outward: Vector,
  beside: [Vector],
  parity: Parity,
  at: Size,
) -> Neighbors {
  require 1 <= at < beside.size - 1

  same = beside[at]
  if parity == 0 {
    left = [beside[at - 1][7], same[0], same[1], same[2], same[3], same[4], same[5], same[6]]
    Neighbors { inward, outward, left, right: same }
  } else {
    right = [same[1], same[2], same[3], same[4], same[5], same[6], same[7], beside[at + 1][0]]
    Neighbors { inward, outward, left: same, right }
  }
}

// Returns how far the neighbors' average is above each cell. The order of this arithmetic is part
// of the result, and the tests' plain solver has the same.
inline fn Neighbors.gap(self, weights: Weights, cells: Vector) -> Vector {
  var gap = [0.0; lanes]
  for lane in 0..lanes {
    var sum = weights.left[lane].mul_add(@left[lane], -cells[lane])
    sum = weights.right[lane].mul_add(@right[lane], sum)
    sum = weights.inward[lane].mul_add(@inward[lane], sum)
    gap[lane] = weights.outward[lane].mul_add(@outward[lane], sum)
  }

  gap
}

// Returns the heat that the cells in some blocks are gaining, plus the heat that they're losing.
pub simd fn Stencil.stray_heat(self, warmth: Board, blocks: Span) -> F64 {
  @total(warmth, blocks, :red, (_, gap) => gap.abs())
    + @total(warmth, blocks, :black, (_, gap) => gap.abs())
}

// The size of an error in the black cells, and of what plain averaging passes on to the red ones.
pub data Squares { before: F64, after: F64 }

pub simd fn Stencil.squares(self, error: Board, blocks: Span) -> Squares {
  Squares {
    before: @total(error, blocks, :black, (value, _) => value * value),
    after: @total(error, blocks, :red, (value, gap) => (value + gap) * (value + gap)),
  }
}

// Adds up a term for each cell of one color, times the cell's total link. The term is worked out
// from the cell's value, and how far its neighbors' average is above that.
inline fn Stencil.total(
  self,
  board: Board,
  blocks: Span,
  color: Color,
  term: fn(F64, F64) -> F64,
) -> F64 {
  var sums = [0.0; lanes]
  for row in 0..board.rows {
    parity = parity_of(row, color)
    (own, beside) = if parity == 0 {
      (board.even[..], board.odd[..])
    } else {
      (board.odd[..], board.even[..])
    }

    places = @patterns[@pattern_by_row[row]][parity][..]
    for block in blocks.start..blocks.end {
      at = (row + 1) * board.blocks + block
      (weights, cells) = (@weights[places[block]], own[at])
      near = neighbors_of(own[at - board.blocks], own[at + board.blocks], beside, parity, at)
      gap = near.gap(weights, cells)
      for lane in 0..lanes {
        sums[lane] += weights.total_link[lane] * term(cells[lane], gap[lane])
      }
    }
  }

  math.sum(sums)
}

// Red-black over-relaxation, a row at a time, in vector instructions.
//
// What's solved for is each cell's warmth, which is 0 at the outdoor temperature and 1 at the
// indoor one. It depends only on the wall, and is as precise on a mild day as on a cold one.
part stencil_meaning, sweep_meaning, sweep_order

import math
import ./checkerboard { Board, Color, Parity, Vector, block_columns, lanes, parity_of, vector_at }
import ./mesh { Links, Mesh }
import ./plain { Around, Shares }
import ./wall { Span, Wall }

// For a vector of cells, the share that each neighbor has in a cell's average. Unused lanes have 0.
type Weights {
  inward: Vector = [0.0; lanes],
  outward: Vector = [0.0; lanes],
  left: Vector = [0.0; lanes],
  right: Vector = [0.0; lanes],
  total_link: Vector = [0.0; lanes],  // What the shares are of. A sweep doesn't need it.
}

// Most rows have the same weights as the row before, and most blocks as the block before. Those
// share one copy, which stays in the cache, and only the warmths have to stream through it.
pub type Stencil {
  weights: List<Weights>,

  // A pattern has the index in `weights` for each block's even columns, and then for its odd ones.
  patterns: List<u32>,
  pattern_by_row: List<Size>,  // Where each row's pattern starts.
}
  // So if two rows share a pattern, those between them do too.
  claim @pattern_by_row.is_sorted()

// Makes the stencil for a board that holds some of the mesh's columns, starting at an even one.
pub fn Stencil.new(mesh: Mesh, columns: Span) -> Stencil {
  // Sharing weights between rows and blocks changes no cell's shares.
  spec blocks = (columns.size() + block_columns - 1) / block_columns
  spec is_plain = mesh.is_cell_by_cell()
    and columns.end == min(columns.start + blocks * block_columns, mesh.wall.columns)
  claim if is_plain { result.is_for(mesh.wall, columns.start, blocks) }

  var weights = List<Weights>(), patterns = List<u32>(), pattern_by_row = List<Size>()
  var start: Size = 0
  for row in 0..mesh.rows.size() {
    invariant pattern_by_row.size == row and if row > 0 { start == pattern_by_row[row - 1] }
    invariant every index in patterns { index < weights.size }
    invariant pattern_by_row.is_sorted() and start <= patterns.size
    invariant if is_plain {
      every first in pattern_by_row { first + 2 * blocks <= patterns.size }
    }

    invariant if is_plain {
      every done, first in pattern_by_row {
        every column in 0..blocks * block_columns {
          identical(
            pattern_shares(weights, patterns, first, blocks, column),
            plain.shares(mesh.wall, columns.start + column, done),
          )
        }
      }
    }

    if not mesh.rows.repeats_previous_links(row) {
      start = patterns.size
      add_pattern(edit weights, edit patterns, mesh.links_along(row, columns))
    } else {
      prove if is_plain {
        row > 0 and every column in 0..blocks * block_columns {
          identical(
            plain.shares(mesh.wall, columns.start + column, row),
            plain.shares(mesh.wall, columns.start + column, row - 1),
          )
        }
      } by {
        prove every column in 0..mesh.wall.columns {
          identical(plain.links(mesh.wall, column, row), plain.links(mesh.wall, column, row - 1))
        } by {
          mesh.rows_repeat(column, row)
        }
      }
    }

    prove if is_plain {
      every column in 0..blocks * block_columns {
        identical(
          pattern_shares(weights, patterns, start, blocks, column),
          plain.shares(mesh.wall, columns.start + column, row),
        )
      }
    }

    pattern_by_row.push(start)
  }

  Stencil { weights, patterns, pattern_by_row }
}

fn add_pattern(edit weights: List<Weights>, edit patterns: List<u32>, row: [Links]) {
  proved require every index in patterns { index < weights.size }

  spec blocks = (row.size + block_columns - 1) / block_columns
  claim patterns.size == old patterns.size + 2 * blocks
  claim every index in patterns { index < weights.size }
  claim every at in 0..old patterns.size {
    every lane in 0..lanes {
      identical(
        shares_at(weights, patterns, at, lane),
        shares_at(old weights, old patterns, at, lane),
      )
    }
  }

  claim every column in 0..blocks * block_columns {
    identical(
      pattern_shares(weights, patterns, old patterns.size, blocks, column),
      shares_from(row, column),
    )
  }

  patterns.append(add_weights(edit weights, row, 0))
  patterns.append(add_weights(edit weights, row, 1))
}

// Adds the weights for a row's columns of one parity, and returns the index of each block's.
fn add_weights(edit known: List<Weights>, row: [Links], parity: Parity) -> List<u32> {
  claim known.size >= old known.size
    and every i in 0..old known.size { identical(known[i], (old known)[i]) }
  claim result.size == (row.size + block_columns - 1) / block_columns
  claim every block, index in result {
    index < known.size and known[index].are_for(row, block, parity)
  }

  var indexes = List<u32>()
  for block in 0..row.size.ceil_div(block_columns) {
    weights = Weights(row, block, parity)
    is_repeat = known.last() is some(last) and last.has_bits_of(weights)
    if not is_repeat { known.push(weights) }
    indexes.push(u32(known.size - 1))
  }

  indexes
}

fn Weights.new(row: [Links], block: Size, parity: Parity) -> Weights {
  claim result.are_for(row, block, parity)

  var weights = Weights {}
  for lane in 0..lanes {
    links = row.get(block * block_columns + 2 * lane + parity) else continue
    total = links.total()
    weights.inward[lane] = links.inward / total
    weights.outward[lane] = links.outward / total
    weights.left[lane] = links.left / total
    weights.right[lane] = links.right / total
    weights.total_link[lane] = total
  }

  weights
}

fn Weights.has_bits_of(self, other: Weights) -> Bool {
  claim if result { identical(self, other) }

  have_same_bits(@inward, other.inward)
    and have_same_bits(@outward, other.outward)
    and have_same_bits(@left, other.left)
    and have_same_bits(@right, other.right)
    and have_same_bits(@total_link, other.total_link)
}

fn have_same_bits(a: Vector, b: Vector) -> Bool {
  claim if result { identical(a, b) }

  every lane in 0..lanes { a[lane].bits() == b[lane].bits() }
}

inline fn Stencil.weight_indexes(self, row: Size, parity: Parity, blocks: Size) -> [u32] {
  @patterns[@pattern_by_row[row] + parity * blocks..][..blocks]
}

// How many rows are updated in one trip along the wall. Each is half a sweep behind the next.
const stages = 4

// All the sweeps go over this many rows before any goes further, while those are in the cache.
const rows_per_turn = 32

// In each sweep, updates every red cell and then every black one, moving each `factor` times as far
// as it is from its neighbors' average.
pub simd fn Stencil.sweep(self, edit warmth: Board, factor: F64, sweeps: Size) {
  require warmth.rows == @pattern_by_row.size

  claim warmth.has_shape_of(old warmth)

  // Each cell gets the very bits that whole sweeps would give it, a cell at a time.
  spec model = Sweeps { stencil: self, start: old warmth, factor }
  claim model.leave(warmth, 2 * sweeps)

  blocks = warmth.blocks

  // A row only reads the rows beside it. So each half of a sweep can follow one row behind the half
  // before, and get the same answers as a separate pass would.
  for lead in 0..warmth.rows + 2 * sweeps by rows_per_turn {
    // Between turns, a row has had `lead - row` halves of sweeps, or all or none of them.
    invariant model.reach(warmth, Progress { total: 2 * sweeps, lead })

    var upcoming = (lead + rows_per_turn + 2) * blocks
    for behind in 0..2 * sweeps by stages {
      // Each row is as the plain solver has it, after the halves that have reached that row so far.
      invariant model.reach(warmth, Progress { total: 2 * sweeps, lead, behind })

      halves = min(stages, 2 * sweeps - behind)
      start = lead - behind
      for front in max(start, 0)..min(start + rows_per_turn, warmth.rows + halves - 1) {
        // The next turn's rows may be in another core's cache, so they're fetched during this one.
        warmth.prefetch(upcoming, blocks / 4 + 1)
        upcoming += blocks / 4 + 1

        trip = Trip {
          blocks,
          parity: 0,
          factor,
          sweeps: proof_only(model),
          diagonal: proof_only(front + behind),
        }

        spec progress = Progress { total: 2 * sweeps, lead, behind, halves, front }
        if parity_of(front, :red) == 0 {
          @step(edit warmth.even, warmth.odd, trip, front, halves, proof_only(progress))
        } else {
          @step(
            edit warmth.odd,
            warmth.even,
            Trip { ..trip, parity: 1 },
            front,
            halves,
            proof_only(progress),
          )
        }
      }
    }
  }

  proof model.end(warmth, 2 * sweeps)
}

// One trip along some rows, which updates their cells of one parity.
type Trip {
  blocks: Size,
  parity: Parity,
  factor: F64,
  sweeps: ProofOnly<Sweeps>,
  diagonal: ProofOnly<Int>,  // Any of its rows, plus the halves of sweeps that the row has had.
}

// Updates the red cells of the row `front`, the black cells of the row before it, and so on for
// `halves` rows. Since the colors alternate, all of those cells have the same parity.
inline fn Stencil.step(
  self,
  edit own: [Vector],
  beside: [Vector],
  trip: Trip,
  front: Size,
  halves: Size,
  progress: ProofOnly<Progress>,
) {
  proved require identical(trip.sweeps.stencil, self),
    trip.sweeps.start.rows == @pattern_by_row.size
  proved require front == progress.front, halves == progress.halves <= stages
  proved require trip.is_next(progress, own, beside)

  claim trip.leaves(progress, own, beside)

  rows = @pattern_by_row.size
  back = front + 1 - halves
  spec end = min(front + 1, rows)
  proof trip.can_begin(progress, own, beside)
  if halves < stages or back < 0 or front >= rows {
    for row in reverse max(back, 0)..min(front + 1, rows) {
      invariant trip.has_updated(old own, own, row, end)

      relax_rows<1>(edit own, beside, trip, row, @weights, [@indexes_for(trip, row)])
    }
  } else if @pattern_by_row[back] == @pattern_by_row[front] {
    indexes = @indexes_for(trip, back)
    relax_rows<stages>(edit own, beside, trip, back, @weights, [indexes, indexes, indexes, indexes])
  } else {
    indexes = [
      @indexes_for(trip, back),
      @indexes_for(trip, back + 1),
      @indexes_for(trip, back + 2),
      @indexes_for(trip, back + 3),
    ]

    relax_rows<stages>(edit own, beside, trip, back, @weights, indexes)
  }

  proof trip.advances(progress, old own, own, beside)
}

inline fn Stencil.indexes_for(self, trip: Trip, row: Size) -> [u32] {
  claim if identical(trip.sweeps.stencil, self) { trip.are_indexes(@weights, result, row) }

  @weight_indexes(row, trip.parity, trip.blocks)
}

// Updates `height` rows, from the last to the first. `indexes` has those of each row's weights.
inline fn relax_rows<height>(
  edit own: [Vector],
  beside: [Vector],
  trip: Trip,
  first_row: Size,
  weights: [Weights],
  indexes: [[u32]; height],
) {
  require first_row * trip.blocks + (height + 2) * trip.blocks <= min(own.size, beside.size)
  proved require trip.is_ready(own, beside, first_row, first_row + height)
  proved require every i in 0..height { trip.are_indexes(weights, indexes[i], first_row + i) }

  claim trip.has_updated(old own, own, first_row, first_row + height)

  // Each of these ranges begins one row before the first.
  (start, size) = (first_row * trip.blocks, (height + 2) * trip.blocks)
  rows = Rows { first: proof_only(first_row), beside: beside[start..][..size], weights, indexes }
  proof lines_of_range(own, trip.blocks, first_row, height + 2)
  proof lines_of_range(beside, trip.blocks, first_row, height + 2)
  rows.relax(edit own[start..][..size], trip)
}

// What a trip reads as it updates some rows. Its cells begin one row before the first.
type Rows<height> {
  first: ProofOnly<Size>,
  beside: [Vector],
  weights: [Weights],
  indexes: [[u32]; height],
}

inline fn Rows.relax(self, edit own: [Vector], trip: Trip) {
  claim if @are_ready(old own, trip, 0) { @are_updated(old own, own, trip, 0, trip.blocks) }

  // A row has to wait for the row after it, so two blocks are needed to keep the processor busy.
  var block: Size = 0
  while block + 2 <= trip.blocks {
    // The blocks before this one are updated, and the rest are still ready to be.
    invariant if @are_ready(old own, trip, 0) {
      @are_updated(old own, own, trip, 0, block) and @are_ready(own, trip, block)
    }

    relax_blocks<height, 2>(edit own, self, trip, block)
    block += 2
  }

  if block < trip.blocks { relax_blocks<height, 1>(edit own, self, trip, block) }
}

// Each row passes its cells to the next in registers.
inline fn relax_blocks<height, width>(
  edit own: [Vector],
  rows: Rows<height>,
  trip: Trip,
  first_block: Size,
) {
  require first_block + width <= trip.blocks
  require own.size == (height + 2) * trip.blocks, rows.beside.size == own.size

  spec is_ready = rows.are_ready(old own, trip, first_block)
  claim if is_ready {
    rows.are_updated(old own, own, trip, first_block, first_block + width)
  }

  blocks = trip.blocks
  var cells = [[0.0; lanes]; width], outward = [[0.0; lanes]; width]
  for i in 0..width {
    invariant if is_ready {
      every k in 0..i {
        trip.are_in_hand(cells[k], outward[k], rows.first + height - 1, first_block + k)
      }
    }

    cells[i] = load(own, blocks, height, first_block + i)
    outward[i] = load(own, blocks, height + 1, first_block + i)
  }

  for stage in 0..height {
    line = height - stage
    for i in 0..width {
      invariant if is_ready {
        rows.are_partly_updated(
          old own,
          own,
          trip,
          first_block,
          first_block + width,
          line,
          first_block + i,
        )
      }

      invariant if is_ready {
        every k in 0..width {
          trip.are_in_hand(
            cells[k],
            outward[k],
            rows.first + line - (if k < i { 2 } else { 1 }),
            first_block + k,
          )
        }
      }

      block = first_block + i
      inward = load(own, blocks, line - 1, block)
      outward[i] = rows.relaxed(trip, line, block, inward, cells[i], outward[i])
      store(edit own, blocks, line, block, outward[i])
      cells[i] = inward
    }
  }
}

inline fn load(vectors: [Vector], blocks: Size, line: Size, block: Size) -> Vector {
  claim identical(result, stored(vectors, blocks, line, block))

  vectors[line * blocks + block]
}

inline fn store(edit vectors: [Vector], blocks: Size, line: Size, block: Size, vector: Vector) {
  proved require block < blocks

  claim every other_line: Size {
    every other in 0..blocks {
      identical(
        stored(vectors, blocks, other_line, other),
        if other_line == line and other == block {
          vector
        } else {
          stored(old vectors, blocks, other_line, other)
        },
      )
    }
  }

  vectors[line * blocks + block] = vector
}

// Returns a block's new cells.
inline fn Rows.relaxed(
  self,
  trip: Trip,
  line: Size,
  block: Size,
  inward: Vector,
  cells: Vector,
  outward: Vector,
) -> Vector {
  proved require 1 <= line <= height, block < trip.blocks

  spec row = @first + line - 1
  spec is_ready = @are_for(trip)
    and trip.is_old(inward, row - 1, block)
    and trip.are_in_hand(cells, outward, row, block)
  claim if is_ready { trip.is_new(result, row, block) }

  is_end = is_at_end(block, trip.blocks, trip.parity)
  near = neighbors_of(inward, outward, @beside, trip.parity, line * trip.blocks + block, is_end)
  weights = @weights[@indexes[line - 1][block]]
  moved = near.relaxed(weights, cells, trip.factor)
  prove if is_ready { trip.is_new(moved, row, block) } by {
    trip.sides_line_up(near, @beside, line, row, block)
    trip.lanes_are_plain(near, weights, cells, moved, row, block)
  }

  moved
}

// The values next to a vector of cells, lined up with those cells.
type Neighbors { inward: Vector, outward: Vector, left: Vector, right: Vector }

// Whether a block's first or last cell of this parity is at the very end of its row.
inline fn is_at_end(block: Size, blocks: Size, parity: Parity) -> Bool {
  if parity == 0 { block == 0 } else { block == blocks - 1 }
}

// Past a row's end there's a 0, and not the lane that the next row or the one before has there.
inline fn neighbors_of(
  inward: Vector,
  outward: Vector,
  beside: [Vector],
  parity: Parity,
  at: Size,
  is_end: Bool,
) -> Neighbors {
  require 1 <= at < beside.size - 1

  claim identical(result.inward, inward), identical(result.outward, outward)
  claim result.are_shifted_from(beside, parity, at, is_end)

  same = beside[at]
  if parity == 0 {
    before = if is_end { [0.0; lanes] } else { beside[at - 1] }
    left = [before[7], same[0], same[1], same[2], same[3], same[4], same[5], same[6]]
    Neighbors { inward, outward, left, right: same }
  } else {
    after = if is_end { [0.0; lanes] } else { beside[at + 1] }
    right = [same[1], same[2], same[3], same[4], same[5], same[6], same[7], after[0]]
    Neighbors { inward, outward, left: same, right }
  }
}

// Returns how far the neighbors' average is above each cell. The order of this arithmetic is part
// of the result. Both plain solvers have the same order, in plain.stet and in plain_solver.tests.
inline fn Neighbors.gap(self, weights: Weights, cells: Vector) -> Vector {
  var gap = [0.0; lanes]
  for lane in 0..lanes {
    var sum = weights.left[lane].mul_add(@left[lane], -cells[lane])
    sum = weights.right[lane].mul_add(@right[lane], sum)
    sum = weights.inward[lane].mul_add(@inward[lane], sum)
    gap[lane] = weights.outward[lane].mul_add(@outward[lane], sum)
  }

  gap
}

inline fn Neighbors.relaxed(self, weights: Weights, cells: Vector, factor: F64) -> Vector {
  claim @relax_to(weights, cells, factor, result)

  gap = @gap(weights, cells)
  var moved = [0.0; lanes]
  for lane in 0..lanes { moved[lane] = factor.mul_add(gap[lane], cells[lane]) }
  moved
}

// Returns the heat that the cells in some blocks are gaining, plus the heat that they're losing.
pub simd fn Stencil.stray_heat(self, warmth: Board, blocks: Span) -> F64 {
  @total(warmth, blocks, :red, (_, gap) => gap.abs())
    + @total(warmth, blocks, :black, (_, gap) => gap.abs())
}

// The size of an error in the black cells, and of what plain averaging passes on to the red ones.
pub data Squares { before: F64, after: F64 }

pub simd fn Stencil.squares(self, error: Board, blocks: Span) -> Squares {
  Squares {
    before: @total(error, blocks, :black, (value, _) => value * value),
    after: @total(error, blocks, :red, (value, gap) => (value + gap) * (value + gap)),
  }
}

// Adds up a term for each cell of one color, times the cell's total link. The term is worked out
// from the cell's value, and how far its neighbors' average is above that.
inline fn Stencil.total(
  self,
  board: Board,
  blocks: Span,
  color: Color,
  term: fn(F64, F64) -> F64,
) -> F64 {
  var sums = [0.0; lanes]
  for row in 0..board.rows {
    parity = parity_of(row, color)
    (own, beside) = if parity == 0 {
      (board.even[..], board.odd[..])
    } else {
      (board.odd[..], board.even[..])
    }

    indexes = @weight_indexes(row, parity, board.blocks)
    for block in blocks.start..blocks.end {
      at = (row + 1) * board.blocks + block
      (weights, cells) = (@weights[indexes[block]], own[at])
      (inward, outward) = (own[at - board.blocks], own[at + board.blocks])
      is_end = is_at_end(block, board.blocks, parity)
      near = neighbors_of(inward, outward, beside, parity, at, is_end)
      gap = near.gap(weights, cells)
      for lane in 0..lanes {
        sums[lane] += weights.total_link[lane] * term(cells[lane], gap[lane])
      }
    }
  }

  math.sum(sums)
}

// The warmth of each cell in a mesh, cut into strips that are swept side by side on all the cores.
//
// Each strip also sweeps a copy of the nearest block of each neighbor, called a margin. The far
// side of a margin has nothing to read, so it goes wrong, and that spreads by a column in each half
// of a sweep. The margins are renewed before it reaches the strip's own cells. So those get exactly
// the answers that they would in one piece, on any number of cores.
part strip_meaning

import parallel
import ./checkerboard { Board, Vector, block_columns }
import ./mesh { Mesh }
import ./plain { Cells, Run }
import ./relaxation { Stencil, Sweeps }
import ./wall { Span, Wall }

const sweeps_per_margin = block_columns / 2

type Strip {
  columns: Span,     // Of the mesh, with the margins.
  own_blocks: Span,  // Of the board, without them.
  board: Board,

  // A strip writes its outermost blocks here, and swaps them for its neighbors'.
  left_edge: List<Vector> = [],
  right_edge: List<Vector> = [],
}
  claim @board.is_whole(), @board.columns == @columns.size()
  claim @own_blocks.start <= 1,
    @own_blocks.start < @own_blocks.end <= @board.blocks <= @own_blocks.end + 1

// The mesh's columns that a strip owns. The last strip's may go past the mesh's end.
spec fn Strip.own_start(self) -> Int { @columns.start + @own_blocks.start * block_columns }
spec fn Strip.own_end(self) -> Int { @columns.start + @own_blocks.end * block_columns }

spec fn Strip.at(self, column: Int, row: Int) -> F64 { @board.at(column - @columns.start, row) }

spec fn Strip.has_shape_of(self, other: Strip) -> Bool {
  @columns == other.columns and @own_blocks == other.own_blocks and @board.has_shape_of(other.board)
}

pub type Grid {
  pub readonly columns: Size,
  pub readonly rows: Size,
  strips: List<Strip>,
  stencils: Frozen<List<Stencil>>,  // One for each strip. A copy of the grid shares them.
  indoor_links: List<F64>,
  outdoor_links: List<F64>,
  pub readonly wall: ProofOnly<Wall>,
  pub readonly is_cell_by_cell: ProofOnly<Bool>,  // Whether the mesh is the wall's own cells.
}
  claim are_side_by_side(@strips, @columns, @rows)
  claim @stencils.size == @strips.size
  claim if @is_cell_by_cell {
    every i, strip in @strips { strip.is_cut_from(@wall, @stencils[i]) }
  }
  claim if @is_cell_by_cell {
    @columns == @wall.columns
      and @rows == @wall.rows
      and @indoor_links.size == @columns
      and @outdoor_links.size == @columns
      and every column in 0..@columns {
        identical(@indoor_links[column], plain.links(@wall, column, 0).inward)
          and identical(@outdoor_links[column], plain.links(@wall, column, @rows - 1).outward)
      }
  }

// Each column is owned by just one strip, and a strip has a margin wherever it has a neighbor.
spec fn are_side_by_side(strips: [Strip], columns: Int, rows: Int) -> Bool {
  strips.size > 0
    and (every i, strip in strips {
      strip.board.rows == rows
        and strip.own_start() < strip.own_end()
        and strip.own_blocks.start == min(i, 1)
        and strip.own_start() == (if i == 0 { 0 } else { strips[i - 1].own_end() })
        and strip.columns.end == min(strip.own_end() + block_columns, columns)
        and strip.own_end() - block_columns < columns
        and (strip.own_end() >= columns) == (i == strips.size - 1)
    })
    and every j in 0..strips.size {
      every i in 0..j { strips[i].own_end() <= strips[j].own_start() }
    }
}

// A cell's warmth, in the strip that owns it.
pub spec fn Grid.at(self, column: Int, row: Int) -> F64 {
  owner = @strips.find_where(strip => column < strip.own_end()) else return 0.0
  @strips[owner].at(column, row)
}

// Whether the two differ only in their warmths.
pub spec fn Grid.has_shape_of(self, other: Grid) -> Bool {
  identical(@wall, other.wall)
    and @is_cell_by_cell == other.is_cell_by_cell
    and @columns == other.columns
    and @rows == other.rows
}

// In blocks. The rows in hand should fit in a core's first cache, and the strip in its second.
const max_strip_width = 40
const max_strip_size = 12_000

// A narrower strip would be mostly margins, and a smaller one isn't worth a thread.
const min_strip_width = 3
const min_strip_size = 200

// A multiple of four shares out evenly. This doesn't ask how many cores there are, so that sums
// over the strips are rounded the same on every machine.
pub fn strip_count(mesh: Mesh) -> Size {
  width = mesh.columns.size().ceil_div(block_columns)
  size = width * mesh.rows.size()
  wanted = max(width.ceil_div(max_strip_width), size.ceil_div(max_strip_size)).round_up(4)
  worthwhile = min(width / min_strip_width, size / min_strip_size)
  max(min(wanted, worthwhile), 1)
}

// Makes a grid of zeros.
pub fn Grid.new(mesh: Mesh, max_strips: Size) -> Grid {
  require max_strips > 0, mesh.columns.size() > 0

  claim identical(result.wall, mesh.wall), result.is_cell_by_cell == mesh.is_cell_by_cell()

  (columns, rows) = (mesh.columns.size(), mesh.rows.size())
  blocks = columns.ceil_div(block_columns)
  count = min(max_strips, max(blocks - 2, 1))
  strips = parallel.filled_by(count, index => {
    Strip(columns, rows, Span {
      start: cut(index, count, blocks),
      end: cut(index + 1, count, blocks),
    })
  })

  prove every j in 0..count + 1 {
    every i in 0..j { cut(i, count, blocks) < cut(j, count, blocks) }
  } by {
    cuts_rise(i, j, count, blocks)
  }

  // Each strip ends at the cut where the next begins.
  prove every i, strip in strips {
    strip.own_start() == cut(i, count, blocks) * block_columns
      and strip.own_end() == cut(i + 1, count, blocks) * block_columns
  }

  // So they own each column once.
  prove are_side_by_side(strips, columns, rows)

  stencils = Frozen.of(parallel.map(strips, strip => Stencil(mesh, strip.columns)))
  indoor_links = List.filled_by(columns, column => mesh.links(column, 0).inward)
  outdoor_links = List.filled_by(columns, column => mesh.links(column, rows - 1).outward)
  Grid {
    columns,
    rows,
    strips,
    stencils,
    indoor_links,
    outdoor_links,
    wall: proof_only(mesh.wall),
    is_cell_by_cell: proof_only(mesh.is_cell_by_cell()),
  }
}

// Returns the block where a strip's own cells begin. The two outer strips have only one margin, so
// they take an extra block.
fn cut(index: Size, count: Size, blocks: Size) -> Size {
  if index == 0 { 0 } else if index == count { blocks } else { 1 + index * (blocks - 2) / count }
}

proof fn cuts_rise(i: Size, j: Size, count: Size, blocks: Size) {
  require i < j <= count <= max(blocks - 2, 1), blocks > 0

  claim cut(i, count, blocks) < cut(j, count, blocks)
}

// Sets the room's warmth, and every cell's. `warmths_of` gives those of some columns of a row.
pub fn Grid.fill(edit self, room: F64, warmths_of: pure fn(Size, Span) -> List<F64>) {
  claim @has_shape_of(old self)
  claim if @is_cell_by_cell and room == 1.0 { @holds(@cells()) }

  @strips.parallel_each((_, edit strip) => strip.fill(room, warmths_of))

  // A margin has to match the cells that it copies, even if `warmths_of` rounded it differently.
  spec filled = self
  spec is_plain = @is_cell_by_cell and room == 1.0
  prove if is_plain { @offers(filled.cells()) } by { @owners_have_cells() }
  @swap_edges()
  @renew_margins()
  prove if is_plain { @holds(@cells()) } by { @reads_what_it_holds(filled.cells()) }
}

fn Strip.fill(edit self, room: F64, warmths_of: pure fn(Size, Span) -> List<F64>) {
  claim @has_shape_of(old self)
  claim if room == 1.0 { @has_air(1.0) }
  claim every cells: Cells {
    if @owns(cells) { @offers(cells) }
  }

  for row in 0..@board.rows { @board.set_row(row, warmths_of(row, @columns)) }
  @board.set_row(-1, List.filled(@columns.size(), room))
  @board.set_row(@board.rows, List.filled(@columns.size(), 0.0))
  @write_edges()
}

// `own` is in the mesh's blocks. This takes the mesh's two sizes and not the mesh, which brings in
// all the claims about its wall. With the mesh, `stet prove --fresh` couldn't prove this function.
fn Strip.new(mesh_columns: Size, rows: Size, own: Span) -> Strip {
  proved require own.start < own.end, (own.end - 1) * block_columns < mesh_columns

  claim result.own_start() == own.start * block_columns, result.own_end() == own.end * block_columns
  claim result.own_blocks.start == min(own.start, 1), result.board.rows == rows
  claim result.columns.end == min(result.own_end() + block_columns, mesh_columns)

  first = max(own.start - 1, 0)
  end = min((own.end + 1) * block_columns, mesh_columns)
  columns = Span { start: first * block_columns, end }
  Strip {
    columns,
    own_blocks: Span { start: own.start - first, end: own.end - first },
    board: Board(columns.size(), rows),
  }
}

pub fn Grid.row(self, row: Size) -> List<F64> {
  claim result.size == @columns
  claim every column, warmth in result { identical(warmth, @at(column, row)) }

  var cells = List<F64>()
  cells.reserve(@columns.round_up(block_columns))
  for i, strip in @strips {
    invariant cells.size == if i == 0 { 0 } else { @strips[i - 1].own_end() }
    invariant every column, warmth in cells { identical(warmth, @at(column, row)) }

    strip.board.read_row(row, strip.own_blocks, edit cells)
  }

  cells.truncate(@columns)
  cells
}

pub fn Grid.sweep(edit self, factor: F64, sweeps: Size) {
  claim @has_shape_of(old self)

  // Every cell gets the very bits that this many of the plain solver's sweeps give it.
  claim every start: Cells {
    if (old self).holds(start) { @holds(Run { wall: @wall, start, factor }.after(sweeps)) }
  }

  spec first = self
  var done: Size = 0
  while done < sweeps {
    invariant done <= sweeps and @has_shape_of(first)
    invariant if done == 0 { identical(self, first) }
    invariant every start: Cells {
      if done > 0 and first.holds(start) {
        @can_renew(Run { wall: @wall, start, factor }.after(done))
      }
    }

    count = min(sweeps_per_margin, sweeps - done)
    prove every start: Cells {
      if first.holds(start) { @has_had(Run { wall: @wall, start, factor }, done) }
    }

    @sweep_strips(factor, done, count)
    prove every start: Cells {
      if first.holds(start) {
        @offers(Run { wall: @wall, start, factor }.after(done + count))
      }
    }

    @swap_edges()
    done += count
  }

  if sweeps > 0 { @renew_margins() }
}

// Sweeps each strip by itself. If `done` isn't 0, the margins are renewed first.
fn Grid.sweep_strips(edit self, factor: F64, done: Size, count: Size) {
  proved require count <= sweeps_per_margin

  claim @has_shape_of(old self)
  claim every start: Cells {
    run = Run { wall: @wall, start, factor }
    if (old self).has_had(run, done) { @offers(run.after(done + count)) }
  }

  @strips.parallel_each((i, edit strip) => strip.sweep(@stencils[i], factor, done, count))
}

fn Strip.sweep(edit self, stencil: Stencil, factor: F64, done: Size, count: Size) {
  proved require count <= sweeps_per_margin

  claim @has_shape_of(old self)
  claim every run: Run {
    if identical(run.factor, factor)
        and @is_cut_from(run.wall, stencil)
        and (old self).has_had(run, done) {
      @offers(run.after(done + count))
    }
  }

  if done > 0 { @renew_margins() }
  spec renewed = self
  stencil.sweep(edit @board, factor, count)
  prove every run: Run {
    if identical(run.factor, factor)
        and renewed.is_cut_from(run.wall, stencil)
        and renewed.holds(run.after(done)) {
      @owns(run.after(done + count))
    }
  } by {
    renewed.own_cells_are_plain(self, stencil, run, done, count)
  }

  @write_edges()
}

fn Strip.write_edges(edit self) {
  claim @has_shape_of(old self), identical(@board, old @board)
  claim every cells: Cells {
    if (old self).owns(cells) { @offers(cells) }
  }

  Span { start, end } = @own_blocks
  if start > 0 { @board.read_block(start, edit @left_edge) }
  if end < @board.blocks { @board.read_block(end - 1, edit @right_edge) }
}

fn Grid.swap_edges(edit self) {
  claim @has_shape_of(old self)
  claim every cells: Cells {
    if (old self).offers(cells) { @can_renew(cells) }
  }

  for i in 1..@strips.size {
    invariant are_swapped(@strips, old @strips, i)

    swap(edit @strips[i - 1].right_edge, edit @strips[i].left_edge)
  }
}

fn Grid.renew_margins(edit self) {
  claim @has_shape_of(old self)
  claim every cells: Cells {
    if (old self).can_renew(cells) { @holds(cells) }
  }

  @strips.parallel_each((_, edit strip) => strip.renew_margins())
}

fn Strip.renew_margins(edit self) {
  claim @has_shape_of(old self)
  claim every cells: Cells {
    if (old self).can_renew(cells) { @holds(cells) }
  }

  Span { start, end } = @own_blocks
  if start > 0 { @board.set_block(start - 1, @left_edge) }
  if end < @board.blocks { @board.set_block(end, @right_edge) }
}

pub fn Grid.subtract(edit self, other: Grid) {
  @strips.parallel_each((i, edit strip) => strip.board.subtract(other.strips[i].board))
}

// The heat that crosses each surface at each column, from the wall's materials and these warmths.
pub spec fn Grid.flows_in(self) -> [F64] {
  range_list(0, @columns)
    .map(column => plain.links(@wall, column, 0).inward * (1.0 - @at(column, 0)))
}

pub spec fn Grid.flows_out(self) -> [F64] {
  last = @rows - 1
  range_list(0, @columns)
    .map(column => plain.links(@wall, column, last).outward * @at(column, last))
}

// Returns the heat that the room gives each column. Like the other flows here, it's in W for each
// meter of the wall's height, and each degree between indoors and outdoors.
pub fn Grid.heat_entering(self) -> List<F64> {
  claim result.size == @columns
  claim if @is_cell_by_cell { identical(result[..], @flows_in()) }

  surface = @row(0)
  List.filled_by(@columns, column => @indoor_links[column] * (1.0 - surface[column]))
}

pub fn Grid.heat_leaving(self) -> List<F64> {
  claim if @is_cell_by_cell { identical(result[..], @flows_out()) }

  surface = @row(@rows - 1)
  List.filled_by(@columns, column => @outdoor_links[column] * surface[column])
}

// Returns the heat that cells are still gaining or losing, added up without letting the gains and
// the losses cancel. It's 0 for the exact solution.
pub fn Grid.stray_heat(self) -> F64 {
  parts = parallel.filled_by(@strips.size, i => {
    @stencils[i].stray_heat(@strips[i].board, @strips[i].own_blocks)
  })

  parts.sum()
}

// Estimates the best relaxation factor, from a grid of how the warmths changed over some sweeps.
//
// By Young's formula, it's 2 / (1 + sqrt(1 - m²)), where m is the most of any error that can
// survive plain averaging. The share of the change that survives is never more than m, and gets
// close to it as the quicker errors die out. So the estimate approaches the best factor from below.
pub fn Grid.estimate_factor(self) -> F64? {
  claim if result is some(factor) { 1.0 <= factor <= 2.0 }

  parts = parallel.filled_by(@strips.size, i => {
    @stencils[i].squares(@strips[i].board, @strips[i].own_blocks)
  })

  survival = parts.sum(part => part.after) / parts.sum(part => part.before)
  if not (0.0 <= survival < 1.0) { return none }  // Nothing changed, or only by rounding.
  2.0 / (1.0 + (1.0 - survival).sqrt())
}

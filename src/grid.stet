// The warmth of each cell in a mesh, cut into strips that are swept side by side on all the cores.
//
// Each strip also sweeps a copy of the nearest block of each neighbor, called a margin. The far
// side of a margin has nothing to read, so it goes wrong, and that spreads by a column in each half
// of a sweep. The margins are renewed before it reaches the strip's own cells. So those get exactly
// the answers that they would in one piece, on any number of cores.
import parallel
import ./checkerboard { Board, Vector, block_columns }
import ./mesh { Mesh }
import ./relaxation { Stencil }
import ./wall { Span }

const sweeps_per_margin = block_columns / 2

type Strip {
  columns: Span,     // Of the mesh, with the margins.
  own_blocks: Span,  // Of the board, without them.
  board: Board,

  // A strip writes its outermost blocks here, and swaps them for its neighbors'.
  left_edge: List<Vector> = [],
  right_edge: List<Vector> = [],
}

pub type Grid {
  pub readonly columns: Size,
  pub readonly rows: Size,
  strips: List<Strip>,
  stencils: Frozen<List<Stencil>>,  // One for each strip. A copy of the grid shares them.
  indoor_links: List<F64>,
  outdoor_links: List<F64>,
}

// In blocks. The rows in hand should fit in a core's first cache, and the strip in its second.
const max_strip_width = 40
const max_strip_size = 12_000

// A narrower strip would be mostly margins, and a smaller one isn't worth a thread.
const min_strip_width = 3
const min_strip_size = 200

// A multiple of four shares out evenly. This doesn't ask how many cores there are, so that sums
// over the strips are rounded the same on every machine.
pub fn strip_count(mesh: Mesh) -> Size {
  width = mesh.columns.size().ceil_div(block_columns)
  size = width * mesh.rows.size()
  wanted = max(width.ceil_div(max_strip_width), size.ceil_div(max_strip_size)).round_up(4)
  worthwhile = min(width / min_strip_width, size / min_strip_size)
  max(min(wanted, worthwhile), 1)
}

// Makes a grid of zeros.
pub fn Grid.new(mesh: Mesh, max_strips: Size) -> Grid {
  (columns, rows) = (mesh.columns.size(), mesh.rows.size())
  blocks = columns.ceil_div(block_columns)
  count = min(max_strips, max(blocks - 2, 1))
  strips = parallel.filled_by(count, index => {
    Strip(mesh, Span { start: cut(index, count, blocks), end: cut(index + 1, count, blocks) })
  })

  stencils = Frozen.of(parallel.map(strips, strip => Stencil(mesh, strip.columns)))
  indoor_links = List.filled_by(columns, column => mesh.links(column, 0).inward)
  outdoor_links = List.filled_by(columns, column => mesh.links(column, rows - 1).outward)
  Grid { columns, rows, strips, stencils, indoor_links, outdoor_links }
}

// Returns the block where a strip's own cells begin. The two outer strips have only one margin, so
// they take an extra block.
fn cut(index: Size, count: Size, blocks: Size) -> Size {
  if index == 0 { 0 } else if index == count { blocks } else { 1 + index * (blocks - 2) / count }
}

// Sets the room's warmth, and every cell's. `warmths_of` gives those of some columns of a row.
pub fn Grid.fill(edit self, room: F64, warmths_of: pure fn(Size, Span) -> List<F64>) {
  @strips.parallel_each((_, edit strip) => {
    strip.board.set_row(-1, List.filled(strip.columns.size(), room))
    for row in 0..strip.board.rows { strip.board.set_row(row, warmths_of(row, strip.columns)) }
  })
}

// `own` is in the mesh's blocks.
fn Strip.new(mesh: Mesh, own: Span) -> Strip {
  first = max(own.start - 1, 0)
  end = min((own.end + 1) * block_columns, mesh.columns.size())
  columns = Span { start: first * block_columns, end }
  Strip {
    columns,
    own_blocks: Span { start: own.start - first, end: own.end - first },
    board: Board(columns.size(), mesh.rows.size()),
  }
}

pub fn Grid.get(self, column: Size, row: Size) -> F64 {
  // A margin has the same values as the cells that it copies.
  strip = @strips.first_where(strip => column < strip.columns.end) else panic("no such column")
  strip.board.get(column - strip.columns.start, row)
}

pub fn Grid.row(self, row: Size) -> List<F64> {
  var cells = List<F64>()
  cells.reserve(@columns.round_up(block_columns))
  for strip in @strips { strip.board.read_row(row, strip.own_blocks, edit cells) }
  cells.truncate(@columns)
  cells
}

pub fn Grid.sweep(edit self, factor: F64, sweeps: Size) {
  for done in 0..sweeps by sweeps_per_margin {
    @strips.parallel_each((i, edit strip) => {
      if done > 0 { strip.renew_margins() }
      @stencils[i].sweep(edit strip.board, factor, min(sweeps_per_margin, sweeps - done))
      strip.write_edges()
    })

    for i in 1..@strips.size {
      swap(edit @strips[i - 1].right_edge, edit @strips[i].left_edge)
    }
  }

  if sweeps > 0 {
    @strips.parallel_each((_, edit strip) => strip.renew_margins())
  }
}

fn Strip.write_edges(edit self) {
  Span { start, end } = @own_blocks
  if start > 0 { @board.read_block(start, edit @left_edge) }
  if end < @board.blocks { @board.read_block(end - 1, edit @right_edge) }
}

fn Strip.renew_margins(edit self) {
  Span { start, end } = @own_blocks
  if start > 0 { @board.set_block(start - 1, @left_edge) }
  if end < @board.blocks { @board.set_block(end, @right_edge) }
}

pub fn Grid.subtract(edit self, other: Grid) {
  @strips.parallel_each((i, edit strip) => strip.board.subtract(other.strips[i].board))
}

// Returns the heat that the room gives each column. Like the other flows here, it's in W for each
// meter of the wall's height, and each degree between indoors and outdoors.
pub fn Grid.heat_entering(self) -> List<F64> {
  surface = @row(0)
  List.filled_by(@columns, column => @indoor_links[column] * (1.0 - surface[column]))
}

pub fn Grid.heat_leaving(self) -> List<F64> {
  surface = @row(@rows - 1)
  List.filled_by(@columns, column => @outdoor_links[column] * surface[column])
}

// Returns the heat that cells are still gaining or losing, added up without letting the gains and
// the losses cancel. It's 0 for the exact solution.
pub fn Grid.stray_heat(self) -> F64 {
  parts = parallel.filled_by(@strips.size, i => {
    @stencils[i].stray_heat(@strips[i].board, @strips[i].own_blocks)
  })

  parts.sum()
}

// Estimates the best relaxation factor, from a grid of how the warmths changed over some sweeps.
//
// By Young's formula, it's 2 / (1 + sqrt(1 - m²)), where m is the most of any error that can
// survive plain averaging. The share of the change that survives is never more than m, and gets
// close to it as the quicker errors die out. So the estimate approaches the best factor from below.
pub fn Grid.estimate_factor(self) -> F64? {
  claim if result is some(factor) { 1.0 <= factor <= 2.0 }

  parts = parallel.filled_by(@strips.size, i => {
    @stencils[i].squares(@strips[i].board, @strips[i].own_blocks)
  })

  survival = parts.sum(part => part.after) / parts.sum(part => part.before)
  if not (0.0 <= survival < 1.0) { return none }  // Nothing changed, or only by rounding.
  2.0 / (1.0 + (1.0 - survival).sqrt())
}

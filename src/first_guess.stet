// Chooses where the sweeps of a wall begin, by settling coarser meshes of it first.
//
// A mesh at twice the scale takes an eighth of the work, and has nearly the same temperatures. It
// also shows which error is slowest to die out, and so what the relaxation factor should be. None
// of this decides the answer, since the sweeps reach that from any start.
import ./field { Field }
import ./grid { Grid }
import ./mesh { Mesh }
import ./settling { Start }
import ./wall { Wall }

// A mesh of this many cells settles in a few milliseconds. A coarser one would save little, and
// would give a worse estimate of the factor.
pub const small_mesh = 8000

// A coarse mesh's temperatures differ from the wall's anyway, so it only needs to settle roughly.
const coarse_tolerance = 1e-3

// `max_sweeps` applies to each coarse mesh. None is made coarser once it's as small as
// `small_enough`.
pub fn for_wall(wall: Wall, max_sweeps: Size, small_enough: Size) -> Start {
  claim result.is_for(wall)

  require_room_for(wall)
  var scale = coarsest_scale(wall, small_enough)
  var start = even_fall(Mesh(wall, scale))
  var coarser: Field? = none, slowest_error: Field? = none
  while scale > 1 {
    (solved, measured) = settle_roughly(Mesh(wall, scale), start, max_sweeps)
    slowest_error = measured else slowest_error
    scale /= 2

    // The last field is the largest, and isn't kept.
    earlier = replace(edit coarser, if scale > 1 { solved } else { none })
    guess = if take earlier is some(field) { solved.extrapolated(field) } else { solved }
    start = refine(Mesh(wall, scale), guess, slowest_error)
  }

  start
}

// A wall that's too large for memory should run out of it now, and not after hours on coarser
// meshes. The memory is never touched, so this costs nothing.
fn require_room_for(wall: Wall) {
  var cells = List<F64>()
  cells.reserve(wall.columns * wall.rows)
}

// A wall that's all thin parts can't be made much coarser.
fn coarsest_scale(wall: Wall, small_enough: Size) -> Size {
  claim result >= 1

  var scale: Size = 1, size = wall.columns * wall.rows
  while size > small_enough {
    smaller = Mesh(wall, 2 * scale).size()
    if 3 * smaller > 2 * size { break }
    (scale, size) = (2 * scale, smaller)
  }

  scale
}

// Starts with warmths that fall evenly through the wall.
fn even_fall(mesh: Mesh) -> Start {
  claim if mesh.is_cell_by_cell() { result.is_for(mesh.wall) }

  rows = mesh.rows.size()
  var warmth = Grid(mesh, grid.strip_count(mesh))
  warmth.fill(1.0, (row, columns) => List.filled(columns.size(), F64(rows - row) / F64(rows + 1)))
  Start { warmth }
}

// Returns the warmths, and the slowest error if it was measured.
fn settle_roughly(mesh: Mesh, take start: Start, max_sweeps: Size) -> (Field, Field?) {
  outcome = settling.settle(mesh, start, coarse_tolerance, max_sweeps)
  (Field(mesh, outcome.warmth), outcome.slowest_error)
}

fn refine(mesh: Mesh, guess: Field, slowest_error: Field?) -> Start {
  claim if mesh.is_cell_by_cell() { result.is_for(mesh.wall) }

  var warmth = Grid(mesh, grid.strip_count(mesh)), factor: F64? = none

  // The error borrows the grid before the warmths go in, so that there's never a second one.
  if slowest_error is some(error) {
    error.spread(mesh, edit warmth, 0.0)
    factor = warmth.estimate_factor()
  }

  guess.spread(mesh, edit warmth, 1.0)
  Start { warmth, factor }
}

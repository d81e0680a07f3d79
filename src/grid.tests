import ./example_walls { Sketch, bridged_wall }
import ./plain_solver
import ./wall { Wall }
import ./wall_file

// Reads one cell from the first strip that has it. That may be a margin's copy, which `Grid.row`
// never shows.
pub fn warmth_at(warmth: Grid, column: Size, row: Size) -> F64 {
  strip =
    warmth.strips.first_where(strip => column < strip.columns.end) else panic("no such column")
  checkerboard.cell_at(strip.board, column - strip.columns.start, row)
}

fn plain_start(wall: Wall, max_strips: Size) -> Grid {
  guess = plain_solver.first_guess(wall)
  var warmth = Grid(Mesh(wall, 1), max_strips)
  warmth.fill(1.0, (row, columns) => guess[row][columns.start..columns.end])
  warmth
}

// Compares the two solvers after each round of sweeps.
fn expect_plain_answers(wall: Wall, max_strips: Size, factor: F64, rounds: [Size]) {
  var warmth = plain_start(wall, max_strips), expected = plain_solver.first_guess(wall)
  for sweeps in rounds {
    warmth.sweep(factor, sweeps)
    for _ in 0..sweeps { plain_solver.sweep(wall, edit expected, factor) }
    expect plain_solver.matches(warmth, expected)
  }
}

test "each sweep matches the plain solver's, bit for bit" (sketch: Sketch, boost: u8) {
  expect_plain_answers(sketch.wall(56, 16), 1, 1.0 + F64(boost) / 256.0, [1, 2, 3])
}

test "they match in a deep wall, which is swept a few rows at a time" (sketch: Sketch, sweeps: u8) {
  expect_plain_answers(sketch.wall(5, 120), 1, 1.9, [sweeps % 10, 1])
}

test "they match at every width around a vector's" {
  columns = each(2..70)
  expect_plain_answers(bridged_wall(columns, columns - 2, "steel"), each(1, 3), 1.9, [1, 4])
}

test "they match in strips, however often the margins are renewed" (
  sketch: Sketch,
  strips: u8,
  sweeps: u8,
) {
  expect_plain_answers(sketch.wall(100, 8), 2 + strips % 5, 1.95, [sweeps % 20, 9])
}

const sample: [u8] = embed "../walls/sample.wall"

test "they match on the full-size sample" {
  set_time_limit(120s)
  expect_plain_answers(wall_file.parse(sample.utf8_lossy()).wall, 4, 1.98, [1, 9])
}

test "strips don't change the sums over a grid" (sketch: Sketch, strips: u8) {
  wall = sketch.wall(100, 6)
  var whole = plain_start(wall, 1), cut = plain_start(wall, 2 + strips % 5)
  whole.sweep(1.9, 9)
  cut.sweep(1.9, 9)
  expect cut.stray_heat().is_near(whole.stray_heat(), 1e-12 * whole.stray_heat())
  expect cut.row(0) == List.filled_by(wall.columns, column => warmth_at(whole, column, 0))

  whole.subtract(plain_start(wall, 1))
  cut.subtract(plain_start(wall, 2 + strips % 5))
  expect (cut.estimate_factor() else 0.0).is_near(whole.estimate_factor() else 0.0, 1e-9)
}

test "the spare cells at the end of a row stay at 0" (sketch: Sketch, strips: u8, sweeps: u8) {
  var warmth = plain_start(sketch.wall(100, 6), 1 + strips % 4)
  warmth.sweep(1.95, sweeps % 20)
  last = warmth.strips[warmth.strips.size - 1].board
  for row in 0..last.rows {
    var cells = List<F64>()
    last.read_row(row, Span { start: 0, end: last.blocks }, edit cells)
    expect cells[last.columns..].all(spare => spare.bits() == 0)
  }
}

test "a fill gives each margin the warmths of the strip that owns those cells" {
  var warmth = Grid(Mesh(bridged_wall(100, 4, "steel"), 1), 3)
  warmth.fill(1.0, (_, columns) => List.filled(columns.size(), F64(columns.start)))
  expect List.filled_by(100, column => warmth_at(warmth, column, 5)) == warmth.row(5)
}

import ./example_walls { Sketch, bridged_wall, layered_wall, material }
import ./wall { Span }
import ./plain_solver { conductance, directions }

const plenty = 50_000

// With the first, a wall is made as coarse as it can be. With the second, these are solved
// directly.
const small_meshes = [1, first_guess.small_mesh]

test "a layered wall has the textbook's U-value" {
  solution = solve(layered_wall(5), plenty, each(small_meshes))
  resistance = 0.13 + 0.01 / 0.25 + 0.09 / 0.037 + 0.04 / 0.77 + 0.04
  expect solution.is_settled
  expect (solution.balance.heat_in / 0.05 * resistance).is_near(1.0, 1e-6)
}

test "a whole solve matches the plain solver's, bit for bit" {
  wall = bridged_wall(each(8, 11), 3, each("softwood", "steel"))
  solution = solve(wall, plenty)
  var expected = plain_solver.first_guess(wall)
  for round in solution.rounds {
    for _ in 0..round.sweeps { plain_solver.sweep(wall, edit expected, round.factor) }
  }

  expect solution.is_settled and solution.rounds.size > 1
  expect plain_solver.matches(solution.warmth, expected)
}

test "so does one that starts from coarser meshes, given the same start" {
  wall = bridged_wall(each(12, 21), 3, each("softwood", "steel"))
  solution = solve(wall, plenty, 1)
  start = first_guess.for_wall(wall, plenty, 1)
  var expected = List.filled_by(wall.rows, row => start.warmth.row(row))
  for round in solution.rounds {
    for _ in 0..round.sweeps { plain_solver.sweep(wall, edit expected, round.factor) }
  }

  expect solution.is_settled and start.factor is not none
  expect plain_solver.matches(solution.warmth, expected)
}

test "so does one that's wide enough to be cut into strips" {
  set_time_limit(120s)
  var wall = bridged_wall(each(455, 912), 223, "steel")
  wall.fill(Span { start: 100, end: 450 }, Span { start: 0, end: 4 }, material("aluminum"))
  expect grid.strip_count(Mesh(wall, 1)) > 1

  // The narrower wall measures its factor as it goes, and the wider starts from a coarser mesh.
  limit = if wall.columns < 500 { 110 } else { 30 }
  solution = solve(wall, limit)
  start = first_guess.for_wall(wall, limit, first_guess.small_mesh)
  var expected = List.filled_by(wall.rows, row => start.warmth.row(row))
  for round in solution.rounds {
    for _ in 0..round.sweeps { plain_solver.sweep(wall, edit expected, round.factor) }
  }

  expect solution.rounds.size > 1 and plain_solver.matches(solution.warmth, expected)
}

test "a wall settles, and then what enters it leaves it" (sketch: Sketch) {
  wall = sketch.wall(10, 8)
  solution = solve(wall, plenty, each(small_meshes))
  expect solution.is_settled

  var entering = 0.0, leaving = 0.0
  last = wall.rows - 1
  for column in 0..wall.columns {
    entering += conductance(wall, column, 0, column, -1)
      * (1.0 - grid.warmth_at(solution.warmth, column, 0))
    leaving += conductance(wall, column, last, column, last + 1)
      * grid.warmth_at(solution.warmth, column, last)
  }

  expect entering > 0.0 and leaving.is_near(entering, 1e-6 * entering)
  expect solution.balance.heat_in == entering and solution.balance.heat_out == leaving
}

test "the balance is that of the returned warmths, even if they haven't settled" (
  sketch: Sketch,
  sweeps: u8,
) {
  wall = sketch.wall(40, 8)
  solution = solve(wall, sweeps % 12, each(small_meshes))
  cells = List.filled_by(wall.rows, row => solution.warmth.row(row))
  expected = plain_solver.balance(wall, cells)
  expect solution.balance.heat_in == expected.heat_in
    and solution.balance.heat_out == expected.heat_out
  expect solution.balance.stray.is_near(expected.stray, 1e-9)
}

// Solves each cell's heat balance by Gaussian elimination, with no relaxation at all.
fn exact_warmths(wall: Wall) -> List<F64> {
  size = wall.columns * wall.rows
  var equations = List.filled(size, List.filled(size + 1, 0.0))
  for cell, edit equation in equations {
    (column, row) = (cell % wall.columns, cell / wall.columns)
    for (across, down) in directions {
      link = conductance(wall, column, row, column + across, row + down)
      equation[cell] += link
      if row + down < 0 {
        equation[size] += link
      } else if row + down < wall.rows and link > 0.0 {
        equation[cell + down * wall.columns + across] -= link
      }
    }
  }

  for pivot in 0..size {
    for other in 0..size {
      ratio = equations[other][pivot] / equations[pivot][pivot]
      if other == pivot or ratio == 0.0 { continue }
      for k in pivot..=size { equations[other][k] -= ratio * equations[pivot][k] }
    }
  }

  List.filled_by(size, cell => equations[cell][size] / equations[cell][cell])
}

test "settled temperatures agree with a direct solution" (sketch: Sketch) {
  wall = sketch.wall(6, 6)
  solution = solve(wall, plenty, each(small_meshes))
  for cell, exact in exact_warmths(wall) {
    expect grid.warmth_at(solution.warmth, cell % wall.columns, cell / wall.columns)
      .is_near(exact, 1e-5)
  }
}

test "a solve that runs out of sweeps isn't settled" {
  limit = each(0, 1, 30, 101)
  solution = solve(bridged_wall(20, 3, "aluminum"), limit, each(small_meshes))
  expect not solution.is_settled and solution.sweeps() == limit
}

test "equal flows aren't enough to count as settled" {
  expect Balance { heat_in: 1.0, heat_out: 1.0, stray: 0.0 }.is_within(tolerance)
  expect not Balance { heat_in: 1.0, heat_out: 1.0, stray: 0.001 }.is_within(tolerance)
  expect not Balance { heat_in: F64.nan(), heat_out: F64.nan(), stray: F64.nan() }.is_within(
    tolerance
  )
}

test "coarser meshes don't change the answer" (sketch: Sketch) {
  wall = sketch.wall(24, 16)
  (direct, guessed) = (solve(wall, plenty), solve(wall, plenty, 1))
  expect direct.is_settled and guessed.is_settled
  expect guessed.balance.heat_in.is_near(direct.balance.heat_in, 2e-6 * direct.balance.heat_in)
  for row in 0..wall.rows {
    for column, warmth in direct.warmth.row(row) {
      expect grid.warmth_at(guessed.warmth, column, row).is_near(warmth, 1e-5)
    }
  }
}

test "a wall settles even if the estimate of its factor is far off" {
  wall = bridged_wall(20, 3, "steel")
  var start = first_guess.for_wall(wall, plenty, 1)
  start.factor = each(1.0, 1.5, 1.99)
  expect settling.settle(Mesh(wall, 1), start, tolerance, 3000).balance.is_within(tolerance)
}

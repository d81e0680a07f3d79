import ./example_walls { Sketch, bridged_wall, layered_wall }
import ./plain_solver { conductance, directions }

const plenty = 50_000

test "a layered wall has the textbook's U-value" {
  solution = solve(layered_wall(5), plenty)
  resistance = 0.13 + 0.01 / 0.25 + 0.09 / 0.037 + 0.04 / 0.77 + 0.04
  expect solution.is_settled
  expect (solution.balance.heat_in / 0.05 * resistance).is_near(1.0, 1e-6)
}

test "a whole solve matches the plain solver's, bit for bit" {
  wall = bridged_wall(each(8, 11), 3, each("softwood", "steel"))
  solution = solve(wall, plenty)
  var expected = plain_solver.first_guess(wall)
  for round in solution.rounds {
    for _ in 0..round.sweeps { plain_solver.sweep(wall, edit expected, round.factor) }
  }

  expect solution.is_settled and solution.rounds.size > 1
  expect plain_solver.matches(solution.warmth, expected)
}

test "a wall settles, and then what enters it leaves it" (sketch: Sketch) {
  wall = sketch.wall(10, 8)
  solution = solve(wall, plenty)
  expect solution.is_settled

  var entering = 0.0, leaving = 0.0
  last = wall.rows - 1
  for column in 0..wall.columns {
    entering += conductance(wall, column, 0, column, -1) * (1.0 - solution.warmth.get(column, 0))
    leaving += conductance(wall, column, last, column, last + 1) * solution.warmth.get(column, last)
  }

  expect entering > 0.0 and leaving.is_near(entering, 1e-6 * entering)
  expect solution.balance.heat_in == entering and solution.balance.heat_out == leaving
}

// Solves each cell's heat balance by Gaussian elimination, with no relaxation at all.
fn exact_warmths(wall: Wall) -> List<F64> {
  size = wall.columns * wall.rows
  var equations = List.filled(size, List.filled(size + 1, 0.0))
  for cell, edit equation in equations {
    (column, row) = (cell % wall.columns, cell / wall.columns)
    for (across, down) in directions {
      link = conductance(wall, column, row, column + across, row + down)
      equation[cell] += link
      if row + down < 0 {
        equation[size] += link
      } else if row + down < wall.rows and link > 0.0 {
        equation[cell + down * wall.columns + across] -= link
      }
    }
  }

  for pivot in 0..size {
    for other in 0..size {
      ratio = equations[other][pivot] / equations[pivot][pivot]
      if other == pivot or ratio == 0.0 { continue }
      for k in pivot..=size { equations[other][k] -= ratio * equations[pivot][k] }
    }
  }

  List.filled_by(size, cell => equations[cell][size] / equations[cell][cell])
}

test "settled temperatures agree with a direct solution" (sketch: Sketch) {
  wall = sketch.wall(6, 6)
  solution = solve(wall, plenty)
  for cell, exact in exact_warmths(wall) {
    expect solution.warmth.get(cell % wall.columns, cell / wall.columns).is_near(exact, 1e-5)
  }
}

test "a solve that runs out of sweeps isn't settled" {
  limit = each(0, 1, 30, 101)
  solution = solve(bridged_wall(20, 3, "aluminum"), limit)
  expect not solution.is_settled and solution.sweeps() == limit
}

test "equal flows aren't enough to count as settled" {
  expect Balance { heat_in: 1.0, heat_out: 1.0, stray: 0.0 }.is_settled()
  expect not Balance { heat_in: 1.0, heat_out: 1.0, stray: 0.001 }.is_settled()
  expect not Balance { heat_in: F64.nan(), heat_out: F64.nan(), stray: F64.nan() }.is_settled()
}

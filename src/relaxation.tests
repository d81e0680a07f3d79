import ./example_walls { Sketch, bridged_wall }
import ./plain_solver
import ./wall_file

// Compares the two solvers after each round of sweeps.
fn expect_plain_answers(wall: Wall, factor: F64, rounds: [Size]) {
  stencil = Stencil(wall)
  var warmth = first_guess(wall), expected = plain_solver.first_guess(wall)
  for sweeps in rounds {
    stencil.sweep(edit warmth, factor, sweeps)
    for _ in 0..sweeps { plain_solver.sweep(wall, edit expected, factor) }
    expect plain_solver.matches(warmth, expected)
  }
}

test "each sweep matches the plain solver's, bit for bit" (sketch: Sketch, boost: u8) {
  expect_plain_answers(sketch.wall(56, 16), 1.0 + F64(boost) / 256.0, [1, 2, 3])
}

test "they match at every width around a vector's" {
  columns = each(2..70)
  expect_plain_answers(bridged_wall(columns, columns - 2, "steel"), 1.9, [1, 4])
}

const sample: [u8] = embed "../walls/sample.wall"

test "they match on the full-size sample" {
  set_time_limit(120s)
  expect_plain_answers(wall_file.parse(sample.utf8_lossy()).wall, 1.98, [1, 2, 7])
}

test "rows inside a layer share their weights" {
  // Each of the wool and the brick has a first row, a last row and a middle.
  expect Stencil(bridged_wall(10, 4, "steel")).pattern_by_row
    == [0, 1, 2, 2, 2, 2, 2, 2, 2, 3, 4, 5, 5, 6]
}

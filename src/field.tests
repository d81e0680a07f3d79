import ./example_walls { bridged_wall }

// Returns where the center of each piece is, in the wall's cells.
fn centers(axis: Axis) -> List<F64> {
  axis.stretches.flat_map(stretch => {
    List.filled_by(
      stretch.pieces.size(),
      i => F64(stretch.cells.start) + (F64(i) + 0.5) * stretch.piece_size(),
    )
  })
}

// A slope that bends where the wall's wool meets its brick.
fn slope(x: F64, y: F64) -> F64 { 0.01 * x + 0.05 * min(y, 10.0) }

fn sloping_field(mesh: Mesh, offset: F64) -> Field {
  (xs, ys) = (centers(mesh.columns), centers(mesh.rows))
  var values = Grid(mesh, 1)
  values.fill(
    0.0,
    (row, columns) => xs[columns.start..columns.end].map(x => slope(x, ys[row]) + offset),
  )
  Field(mesh, values)
}

fn expect_slope(field: Field, mesh: Mesh, offset: F64) {
  var found = Grid(mesh, 2)
  field.spread(mesh, edit found, 0.0)
  for row, y in centers(mesh.rows) {
    for column, x in centers(mesh.columns) {
      expect grid.warmth_at(found, column, row).is_near(slope(x, y) + offset, 1e-6)
    }
  }
}

test "straight slopes carry over exactly, with their bends" {
  wall = bridged_wall(each(3, 37), 1, "steel")
  expect_slope(sloping_field(Mesh(wall, each(1, 2, 8)), 0.0), Mesh(wall, 1), 0.0)
}

test "extrapolation carries on a change" {
  wall = bridged_wall(37, 5, "steel")
  predicted = sloping_field(Mesh(wall, 2), 0.1).extrapolated(sloping_field(Mesh(wall, 4), 0.0))
  expect_slope(predicted, Mesh(wall, 1), 0.145)
}

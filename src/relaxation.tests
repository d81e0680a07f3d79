import ./example_walls { bridged_wall }

test "rows inside a layer share their weights" {
  // Each of the wool and the brick has a first row, a last row and a middle. A pattern here takes
  // two entries, for the two parities of its one block.
  wall = bridged_wall(10, 4, "steel")
  expect Stencil(Mesh(wall, 1), Span { start: 0, end: 10 }).pattern_by_row
    == [0, 1, 2, 2, 2, 2, 2, 2, 2, 3, 4, 5, 5, 6].map(pattern => 2 * pattern)
}

test "nothing at one end of a row reaches the other end of the row beside it" {
  (from, to) = each((0, 31), (31, 0))
  var warmth = Board(32, 14)
  warmth.set_row(5, List.filled_by(32, column => if column == from { F64.infinity() } else { 0.0 }))
  wall = bridged_wall(32, 4, "steel")
  Stencil(Mesh(wall, 1), Span { start: 0, end: 32 }).sweep(edit warmth, 1.5, each(1, 2))
  for row in 0..14 { expect checkerboard.cell_at(warmth, to, row) == 0.0 }
}

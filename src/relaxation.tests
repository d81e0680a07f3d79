import ./example_walls { bridged_wall }

test "rows inside a layer share their weights" {
  // Each of the wool and the brick has a first row, a last row and a middle. A pattern here takes
  // two places, for the two parities of its one block.
  wall = bridged_wall(10, 4, "steel")
  expect Stencil(Mesh(wall, 1), Span { start: 0, end: 10 }).pattern_by_row
    == [0, 1, 2, 2, 2, 2, 2, 2, 2, 3, 4, 5, 5, 6].map(pattern => 2 * pattern)
}

import ./example_walls { Sketch, bridged_wall, layered_wall }

test "links, worked by hand" {
  wall = bridged_wall(4, 2, "softwood")
  mesh = Mesh(wall, 1)

  // Plasterboard has 0.5 / 0.25 = 2 from center to face, and the film has 0.13 / 0.01 = 13.
  corner = mesh.links(0, 0)
  expect corner.inward.is_near(1.0 / 15.0, 1e-15)
  expect corner.left == 0.0 and corner.right == 0.25

  // Where two materials meet, the link is the harmonic mean of their conductivities.
  expect mesh.links(1, 5).right.is_near(2.0 * 0.037 * 0.13 / (0.037 + 0.13), 1e-15)
  expect mesh.links(3, 13).outward.is_near(1.0 / (0.5 / 0.77 + 4.0), 1e-15)
  expect mesh.links(3, 13).right == 0.0
}

// Otherwise heat would appear or vanish between two cells.
test "neighbors agree on the link between them" (sketch: Sketch) {
  wall = sketch.wall(8, 8)
  mesh = Mesh(wall, each(1, 2))
  for row in 0..mesh.rows.size() {
    for column, links in mesh.links_along(row, Span { start: 0, end: mesh.columns.size() }) {
      expect links == mesh.links(column, row)
      if column > 0 { expect links.left == mesh.links(column - 1, row).right }
      if row > 0 { expect links.inward == mesh.links(column, row - 1).outward }
    }
  }
}

test "a coarse mesh keeps every layer and stud" {
  wall = bridged_wall(20, 3, "steel")
  mesh = Mesh(wall, 4)
  expect mesh.columns.stretches.map(stretch => (stretch.cells.size(), stretch.pieces.size()))
    == [(3, 2), (2, 2), (15, 4)]
  expect mesh.rows.stretches.map(stretch => (stretch.cells.size(), stretch.pieces.size()))
    == [(1, 1), (9, 3), (4, 2)]
}

test "plain layers have the same resistance at every scale" {
  wall = layered_wall(6)
  mesh = Mesh(wall, each(1, 2, 4, 8))
  var resistance = 1.0 / mesh.links(0, 0).inward
  for row in 0..mesh.rows.size() { resistance += 1.0 / mesh.links(0, row).outward }
  meters = 0.06 / F64(mesh.columns.size())
  expect (resistance * meters).is_near(
    0.13 + 0.01 / 0.25 + 0.09 / 0.037 + 0.04 / 0.77 + 0.04,
    1e-12,
  )
}

import ./example_walls { Patch, material, span_within }

test "a fill changes its rectangle and nothing else" {
  var wall = Wall(4, 3, 1000, Films {}, material("eps"))
  wall.fill(Span { start: 1, end: 3 }, Span { start: 1, end: 3 }, material("steel"))
  wall.fill(Span { start: 2, end: 4 }, Span { start: 2, end: 3 }, material("eps"))
  expect wall.materials.map(each_one => each_one.name) == ["eps", "steel"]
  expect [0, 1, 2].flat_map(row => copy wall.row(row)) == [0, 0, 0, 0, 0, 1, 1, 0, 0, 1, 0, 0]
}

test "fills match a plain grid's" (patches: List<Patch>) {
  var wall = Wall(7, 9, 1000, Films {}, material("eps"))
  var names = List.filled(9, List<Text>.filled(7, "eps"))
  for patch in patches {
    (columns, rows) = (span_within(patch.columns, 7), span_within(patch.rows, 9))
    wall.fill(columns, rows, material(patch.stuff.name))
    for row in rows.start..rows.end {
      for column in columns.start..columns.end { names[row][column] = patch.stuff.name }
    }
  }

  for row in 0..9 {
    expect List.filled_by(7, column => wall.material(column, row).name) == names[row]
  }
}

test "stretches hold just the true flags, and don't touch each other" (flags: List<Bool>) {
  found = stretches(flags)
  for i, flag in flags { expect flag == found.any(span => span.start <= i < span.end) }
  for i in 1..found.size { expect found[i - 1].end < found[i].start }
  expect found.all(span => span.start < span.end <= flags.size)
}

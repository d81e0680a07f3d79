import ./example_walls { material }
import ./wall { Films, Span }

// Makes a wall from each column's materials, from the room outward, in cells of 10 mm.
fn sound_path(layers: [Str], columns: [[Str; 3]]) -> HeatPath {
  var section = Wall(columns.size, 3, 10_000, Films {}, material(layers[0]))
  for row, name in layers {
    rows = Span { start: row, end: row + 1 }
    section.set_layer(rows, material(name))
    for column, names in columns {
      section.fill(Span { start: column, end: column + 1 }, rows, material(names[row]))
    }
  }

  find(section)
}

const poor: [Str; 3] = ["brick"; 3]
const fair: [Str; 3] = ["osb"; 3]
const good: [Str; 3] = ["eps"; 3]

test "at least half of the width has to match or beat the usual column" {
  expect sound_path(poor, [poor, good]) == :column(1)
  expect sound_path(poor, [poor, good, poor]) == :layers_alone
  expect sound_path(poor, [good, poor, fair]) == :column(2)
  expect sound_path(poor, [poor, good, fair, good]) == :column(1)
}

test "the layers count, even if they're wholly covered" {
  expect sound_path(good, [fair, poor]) == :layers_alone
}

test "a tie goes to the layers, and then to the leftmost column, however its sums round" {
  names: [Str; 5] = ["mineral_wool", "eps", "xps", "polyiso", "plywood"]
  (a, b, c) = (names[each(0..5)], names[each(0..5)], names[each(0..5)])
  expect sound_path([a, b, c], [[c, b, a], [b, c, a]]) == :layers_alone
  expect sound_path(poor, [poor, [a, b, c], [c, b, a], [b, c, a]]) == :column(1)
}

import ./example_walls { Sketch, bridged_wall, january, material }
import ./plain_places
import ./scene { Scene }
import ./solver
import ./wall { Films }

const humid_january = Climate { ..january, humidity: 60.0 }

// The temperatures that a map's marks stand for: the room's surface, and each cell's coldest place.
data Drawn { surface: List<F64>, cells: List<List<F64>> }

fn drawn(wall: Wall, look: Look, max_sweeps: Size = 50_000) -> (Text, Drawn) {
  scene = Scene { wall, climate: humid_january }
  solution = solver.solve(wall, max_sweeps)
  temperatures = Temperatures(scene, solution)
  cells = List.filled_by(wall.rows, row => {
    List.filled_by(
      wall.columns,
      column => plain_places.coldest(wall, humid_january, solution, column, row),
    )
  })

  text = draw(temperatures, look)
  (text, Drawn { surface: temperatures.surface, cells })
}

// Says whether a tile stands for a cell, from where each of them lies in the wall.
fn stands_for(tile: Int, tile_count: Int, cell: Int, cells: Int) -> Bool {
  if tile_count > cells {
    return cell * tile_count <= tile * cells < (cell + 1) * tile_count
  }

  tile * cells < (cell + 1) * tile_count <= (tile + 1) * cells
}

test "the printed map marks the places below the dew point, and no others" (
  sketch: Sketch,
  extra_width: u8,
  sweeps: u8,
) {
  wall = sketch.wall(30, 30)
  width = 10 + Int(extra_width) % 12
  (text, temperatures) = drawn(wall, Look { width, palette: :plain }, sweeps % 8)
  printed = text.lines()[bar_lines..].map(line => "{line}")
  lines = min(wall.rows, 20)
  for x in 0..width {
    columns =
      List.filled_by(wall.columns, i => i).filter(i => stands_for(x, width, i, wall.columns))
    is_wet = columns.any(column => temperatures.surface[column] < humid_january.dew_point())
    expect printed[0].bytes[margin + x].is_letter() == is_wet
    for y in 0..lines {
      rows = List.filled_by(wall.rows, i => i).filter(i => stands_for(y, lines, i, wall.rows))
      is_cold = rows.any(row => {
        columns.any(column => temperatures.cells[row][column] < humid_january.dew_point())
      })

      expect printed[1 + y].bytes[margin + x].is_letter() == is_cold
    }
  }
}

test "a long label doesn't push its line out of place" {
  // The first has a line at a depth of 100.25 mm. The second passes over 100,000,000 W/m².
  (rows, cell_size, name) = each((423, 250, "eps"), (20, 4, "aluminum"))
  wall = Wall(2, rows, cell_size, Films { indoor: 0.0, outdoor: 0.0 }, material(name))
  printed = drawn(wall, Look { width: 10, palette: :plain }, 0).0.lines().map(line => "{line}")
  for line in printed[..bar_lines + 1 + max_lines] {
    letters = line.char_list()
    expect letters[margin - 1] == ' ' and letters[margin..margin + 10].all(letter => letter != ' ')
  }
}

expect [0, 6_250, 100_750, 1_000_500, 99_999_999].map(depth => depth_label(depth))
  == ["0 mm", "6.25 mm", "100.7 mm", "1000 mm", "99999 mm"]

// A color's code runs from an escape to the next m.
fn without_colors(line: Str) -> Text {
  parts = line.split('\u{1b}').list()
  "{parts[0]}{parts[1..].map(part => part.cut('m').1 else "").join("")}"
}

test "in color, the same places have stars" {
  wall = bridged_wall(20, 9, "steel")
  plain = drawn(wall, Look { width: 20, palette: :plain }).0.lines().map(line => "{line}")
  colored = drawn(wall, Look { width: 20, palette: each(:ansi16, :ansi256, :true_color) }).0
  for i in bar_lines..=bar_lines + wall.rows {
    line = colored.lines()[i]
    expect line.contains("\u{1b}[")
    expect without_colors(line).bytes[margin..margin + 20].map(byte => byte == '*')
      == plain[i].bytes[margin..margin + 20].map(byte => byte.is_letter())
  }
}

expect [1, 2, 3, 6, 11, 500, 501].map(least => round_number_from(least))
  == [1, 2, 5, 10, 20, 500, 1000]

expect [-30.0, -10.0, -7.1, -6.9, 19.9, 20.0].map(t => shade_of(humid_january, t))
  == [0, 0, 0, 1, 9, 9]

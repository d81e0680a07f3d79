// A slow model of a design's sound wall. It counts resistances in whole numbers, so its ties are
// exact.
import ./example_designs { Design, Filling, rows }
import ./wall { Span }

// What a column is made of, from the room outward.
fn cells_in(design: Design, column: Int) -> [Filling; rows] {
  var cells = design.layers
  for patch in design.patches {
    (along, depth) = (patch.along(design.columns), patch.depth())
    if along.start <= column < along.end { cells[depth.start..depth.end].fill(patch.filling) }
  }

  cells
}

fn resistance(cells: [Filling]) -> Int { cells.sum(cell => cell.resistivity) }

fn sound_wall(design: Design) -> [Filling; rows] {
  columns = List.filled_by(design.columns, column => cells_in(design, column))
  var sound = design.layers
  for cells in columns {
    as_good = columns.count(other => resistance(other) >= resistance(cells))
    if 2 * as_good >= columns.size and resistance(cells) > resistance(sound) { sound = cells }
  }

  sound
}

// In W/(m²·K), with the default films.
pub fn sound_u_value(design: Design) -> F64 {
  1.0 / (0.13 + 0.01 * F64(resistance(sound_wall(design))) / 60.0 + 0.04)
}

// Names what conducts better than the sound wall in some columns, as it's met from the room
// outward.
pub fn suspects(design: Design, columns: Span) -> List<Text> {
  var names = List<Text>()
  for row, sound in sound_wall(design) {
    for column in columns.start..columns.end {
      filling = cells_in(design, column)[row]
      if filling.resistivity < sound.resistivity { names.push_unique(filling.name) }
    }
  }

  names
}

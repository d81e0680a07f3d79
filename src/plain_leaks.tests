// Generated wall files, and a slow model of their sound wall. It counts resistances in whole
// numbers, so its ties are exact.
import ./example_files { opening }
import ./example_walls { span_within }
import ./wall { Span }

// Different mixes of these often tie, and two of them differ only in name.
table Filling | resistivity: Int {  // In sixtieths of a m·K/W.
  foam        | 3000
  wool        | 2000
  batt        | 2000
  cork        | 1000
  wood        | 500
  metal       | 1
}

const rows = 4

data Insert { filling: Filling, columns: (u8, u8), rows: (u8, u8) }

// A test takes one of these to get a generated file. Each layer is one cell of 10 mm deep.
pub data Design { outdoor: Outdoor, columns: Columns, layers: [Filling; rows], inserts: Inserts }

type Outdoor = Int where 18 <= it <= 22  // It's 20 indoors.
type Columns = Int where 1 <= it <= 9
type Inserts = List<Insert> where it.size <= 8

pub fn Design.text(self) -> Text {
  var text = "{opening(width: F64(@columns * 10), outdoor: F64(@outdoor))}\n"
  for filling in Filling.all {
    text.add("material {filling.name} {60.0 / F64(filling.resistivity)}\n")
  }

  for layer in @layers { text.add("layer {layer.name} 10\n") }
  for insert in @inserts {
    (along, depth) = (span_within(insert.columns, @columns), span_within(insert.rows, rows))
    text.add("patch {insert.filling.name} along {along.start * 10} to {along.end * 10}")
    text.add(" depth {depth.start * 10} to {depth.end * 10}\n")
  }

  text
}

// What a column is made of, from the room outward.
fn Design.column(self, column: Int) -> [Filling; rows] {
  var cells = @layers
  for insert in @inserts {
    (along, depth) = (span_within(insert.columns, @columns), span_within(insert.rows, rows))
    if along.start <= column < along.end { cells[depth.start..depth.end].fill(insert.filling) }
  }

  cells
}

fn resistance(cells: [Filling]) -> Int { cells.sum(cell => cell.resistivity) }

fn Design.sound_wall(self) -> [Filling; rows] {
  columns = List.filled_by(@columns, column => @column(column))
  var sound = @layers
  for cells in columns {
    as_good = columns.count(other => resistance(other) >= resistance(cells))
    if 2 * as_good >= columns.size and resistance(cells) > resistance(sound) { sound = cells }
  }

  sound
}

// In W/(m²·K), with the default films.
pub fn Design.sound_u_value(self) -> F64 {
  1.0 / (0.13 + 0.01 * F64(resistance(@sound_wall())) / 60.0 + 0.04)
}

// Names what conducts better than the sound wall in some columns, as it's met from the room
// outward.
pub fn Design.suspects(self, columns: Span) -> List<Text> {
  var names = List<Text>()
  for row, sound in @sound_wall() {
    for column in columns.start..columns.end {
      filling = @column(column)[row]
      if filling.resistivity < sound.resistivity { names.push_unique(filling.name) }
    }
  }

  names
}

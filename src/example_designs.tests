// Generated wall files whose columns often tie in resistance, for testing the list of leaks.
import ./example_files { opening, patch_line }
import ./example_walls { span_within }
import ./wall { Span }

pub const rows = 4

// Different mixes of these often tie, and two of them differ only in name.
pub table Filling | resistivity: Int {  // In sixtieths of a m·K/W.
  foam            | 3000
  wool            | 2000
  batt            | 2000
  cork            | 1000
  wood            | 500
  metal           | 1
}

pub data Patch { filling: Filling, columns: (u8, u8), rows: (u8, u8) }

pub fn Patch.along(self, wall_columns: Size) -> Span { span_within(@columns, wall_columns) }

pub fn Patch.depth(self) -> Span { span_within(@rows, rows) }

// A test takes one of these to get a generated file. Each layer is one cell of 10 mm deep.
pub data Design { outdoor: Outdoor, columns: Columns, layers: [Filling; rows], patches: Patches }

type Outdoor = Int where 18 <= it <= 22  // It's 20 indoors.
type Columns = Int where 1 <= it <= 9
type Patches = List<Patch> where it.size <= 8

pub fn Design.text(self) -> Text {
  var text = "{opening(width: F64(@columns * 10), outdoor: F64(@outdoor))}\n"
  for filling in Filling.all {
    text.add("material {filling.name} {60.0 / F64(filling.resistivity)}\n")
  }

  for layer in @layers { text.add("layer {layer.name} 10\n") }
  for patch in @patches {
    text.add("{patch_line(patch.filling.name, patch.along(@columns), patch.depth())}\n")
  }

  text
}

// The physics of one cell, with no meshes, strips or vectors. The solver's claims are in these
// terms.
import ./mesh { Links }
import ./wall { Wall }

// The resistance from a cell's center to any of its faces.
pub spec fn half(wall: Wall, column: Int, row: Int) -> F64 {
  if 0 <= column < wall.columns and 0 <= row < wall.rows {
    0.5 / wall.material(column, row).conductivity
  } else {
    0.0
  }
}

// A cell's conductances. Those at a surface lead to the air, and no heat crosses the two cut ends.
pub spec fn links(wall: Wall, column: Int, row: Int) -> Links {
  own = half(wall, column, row)
  meters = F64(wall.cell_size) / 1e6
  inward = if row == 0 { wall.films.indoor / meters } else { half(wall, column, row - 1) }
  outward = if row == wall.rows - 1 {
    wall.films.outdoor / meters
  } else {
    half(wall, column, row + 1)
  }

  Links {
    inward: 1.0 / (own + inward),
    outward: 1.0 / (own + outward),
    left: if column == 0 { 0.0 } else { 1.0 / (own + half(wall, column - 1, row)) },
    right: if column == wall.columns - 1 { 0.0 } else { 1.0 / (own + half(wall, column + 1, row)) },
  }
}

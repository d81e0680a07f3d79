// Walls, and a climate, that several modules' tests use.
import ./climate { Climate }
import ./materials { Material }
import ./wall { Films, Span, Wall }

pub const january = Climate { indoor: 20.0, outdoor: -10.0, humidity: 50.0 }

pub fn material(name: Str) -> Material {
  materials.built_in(name) else panic("{name} isn't built in")
}

// These span the whole range of the built-in conductivities.
pub type Stuff = polyiso | softwood | brick | aluminum

pub data Patch { stuff: Stuff, columns: (u8, u8), rows: (u8, u8) }

// A test takes one of these to get a generated wall.
pub data Sketch {
  columns: u8,
  rows: u8,
  is_fine: Bool,
  has_films: Bool,
  base: Stuff,
  patches: List<Patch>,
}

pub fn span_within(ends: (u8, u8), size: Size) -> Span {
  (a, b) = (Int(ends.0) % size, Int(ends.1) % size)
  Span { start: min(a, b), end: max(a, b) + 1 }
}

pub fn Sketch.wall(self, max_columns: Size, max_rows: Size) -> Wall {
  columns = Int(@columns) % max_columns + 1
  rows = Int(@rows) % max_rows + 1
  films = if @has_films { Films {} } else { Films { indoor: 0.0, outdoor: 0.0 } }
  var built = Wall(columns, rows, if @is_fine { 2000 } else { 20_000 }, films, material(@base.name))
  for patch in @patches {
    stuff = material(patch.stuff.name)
    built.fill(span_within(patch.columns, columns), span_within(patch.rows, rows), stuff)
  }

  built
}

// Plasterboard, wool and brick in cells of 10 mm, 140 mm deep.
pub fn layered_wall(columns: Size) -> Wall {
  var built = Wall(columns, 14, 10_000, Films {}, material("mineral_wool"))
  built.set_layer(Span { start: 0, end: 1 }, material("plasterboard"))
  built.set_layer(Span { start: 10, end: 14 }, material("brick"))
  built
}

// The layered wall, with something else in place of the wool in two of its columns.
pub fn bridged_wall(columns: Size, at: Size, name: Str) -> Wall {
  var built = layered_wall(columns)
  built.fill(Span { start: at, end: at + 2 }, Span { start: 1, end: 10 }, material(name))
  built
}

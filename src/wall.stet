// A wall's cross-section as a grid of square cells.
//
// Row 0 faces the room and the last row faces outdoors. Columns run along the wall. No heat
// crosses the two cut ends, as if the wall went on in mirror image.
import ./lengths { CellSize }
import ./materials { Material }

// The resistance of the air that clings to a surface, in m²·K/W.
pub type Film = F64 where 0.0 <= it <= 10.0

// The defaults are ISO 6946's, for a wall.
pub data Films { indoor: Film = 0.13, outdoor: Film = 0.04 }

pub type Wall {
  pub readonly columns: Size,
  pub readonly rows: Size,
  pub readonly cell_size: CellSize,
  pub readonly films: Films,
  pub readonly materials: List<Material>,
  pub readonly bands: List<Band>,  // From the room outward. Each row is in just one.
} where columns > 0 and rows > 0

// A wall is made of layers, so most rows are the same as the row before, and they share one copy.
pub data Band {
  rows: Span,
  cells: List<Size>,  // Each column's place in the wall's `materials`.
}

// The cells from `start` up to, but not including, `end`.
pub data Span { start: Size, end: Size } where start <= end

pub fn Span.size(self) -> Size { @end - @start }

// Returns each unbroken run of true flags, in order.
pub fn stretches(flags: [Bool]) -> List<Span> {
  var found = List<Span>(), start: Size = 0
  for i, flag in flags {
    if not flag {
      start = i + 1
    } else if i + 1 == flags.size or not flags[i + 1] {
      found.push(Span { start, end: i + 1 })
    }
  }

  found
}

// Makes a wall that's all of one material.
pub fn Wall.new(
  columns: Size,
  rows: Size,
  cell_size: CellSize,
  films: Films,
  material: Material,
) -> Wall {
  band = Band { rows: Span { start: 0, end: rows }, cells: List.filled(columns, Size(0)) }
  Wall { columns, rows, cell_size, films, materials: [material], bands: [band] }
}

// Replaces whatever is in a rectangle.
pub fn Wall.fill(edit self, columns: Span, rows: Span, material: Material) {
  require columns.end <= @columns, rows.end <= @rows

  @materials.push_unique(material)
  index = @materials.find(material) else panic("the material was just added")
  first = @start_band_at(rows.start)
  end = @start_band_at(rows.end)
  for edit band in @bands[first..end] { band.cells[columns.start..columns.end].fill(index) }
}

// Splits a band if the row is inside it, and returns how many bands come before the row.
fn Wall.start_band_at(edit self, row: Size) -> Size {
  at = @band_of(row)
  if at == @bands.size or @bands[at].rows.start == row { return at }

  Span { start, end } = @bands[at].rows
  outer = Band { rows: Span { start: row, end }, cells: @bands[at].cells }
  @bands[at].rows = Span { start, end: row }
  @bands.insert(at + 1, outer)
  at + 1
}

fn Wall.band_of(self, row: Size) -> Size { @bands.partition_point(band => band.rows.end <= row) }

// Returns the place in `materials` of each cell in a row.
pub fn Wall.row(self, row: Size) -> [Size] { @bands[@band_of(row)].cells }

pub fn Wall.material(self, column: Size, row: Size) -> read Material {
  @materials[@row(row)[column]]
}

pub fn Wall.cell_meters(self) -> F64 { F64(@cell_size) / 1e6 }

// Cuts the wall's width wherever the material changes in any row.
pub fn Wall.column_spans(self) -> List<Span> {
  var spans = List<Span>(), start: Size = 0
  for end in 1..=@columns {
    if end == @columns or @bands.any(band => band.cells[end] != band.cells[start]) {
      spans.push(Span { start, end })
      start = end
    }
  }

  spans
}

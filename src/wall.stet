// A wall's cross-section as a grid of square cells.
//
// Row 0 faces the room and the last row faces outdoors. Columns run along the wall. No heat
// crosses the two cut ends, as if the wall went on in mirror image.
import ./lengths { CellSize }
import ./materials { Material }

// The resistance of the air that clings to a surface, in m²·K/W.
pub type Film = F64 where 0.0 <= it <= 10.0

// The defaults are ISO 6946's, for a wall.
pub data Films { indoor: Film = 0.13, outdoor: Film = 0.04 }

pub type Wall {
  pub readonly columns: Size,
  pub readonly rows: Size,
  pub readonly cell_size: CellSize,
  pub readonly films: Films,
  pub readonly materials: List<Material>,
  pub readonly bands: List<Band>,  // From the room outward. Each row is in just one.
} where columns > 0 and rows > 0
  claim are_stacked(@bands, @rows)
  claim every band in @bands {
    band.cells.size == @columns and every index in band.cells { index < @materials.size }
  }

  claim every band in @bands { band.layer_material_index < @materials.size }

// The bands hold all the rows, in order, with no gaps or overlaps.
spec fn are_stacked(bands: [Band], rows: Int) -> Bool {
  bands.size > 0
    and bands[0].rows.start == 0
    and bands[bands.size - 1].rows.end == rows
    and (every band in bands { band.rows.start < band.rows.end <= rows })
    and (every i in 1..bands.size { bands[i - 1].rows.end == bands[i].rows.start })
    and every j in 0..bands.size {
      every i in 0..j { bands[i].rows.end <= bands[j].rows.start }
    }
}

// An index into a wall's `materials`.
pub type MaterialIndex = Size

// A wall is made of layers, so most rows are the same as the row before, and they share one copy.
pub data Band {
  rows: Span,
  cells: List<MaterialIndex>,           // One for each column.
  layer_material_index: MaterialIndex,  // What they'd all be without any studs or patches.
}

// The cells from `start` up to, but not including, `end`.
pub data Span { start: Size, end: Size } where start <= end

pub fn Span.size(self) -> Size { @end - @start }

pub spec fn Span.has(self, cell: Int) -> Bool { @start <= cell < @end }

// The spans follow each other from 0 to `size`, with no gaps, and none is empty.
pub spec fn are_in_line(spans: [Span], size: Int) -> Bool {
  size == (if spans.size == 0 { 0 } else { spans[spans.size - 1].end }) and every i, span in spans {
    span.start < span.end <= size and span.start == if i == 0 { 0 } else { spans[i - 1].end }
  }
}

// Returns each unbroken run of true flags, in order.
pub fn stretches(flags: [Bool]) -> List<Span> {
  claim every span in result { span.start < span.end <= flags.size }
  claim every i, flag in flags {
    flag == any span in result { span.has(i) }
  }

  claim every i in 1..result.size { result[i - 1].end < result[i].start }

  var found = List<Span>(), start: Size = 0
  for i, flag in flags {
    invariant start <= i and every done in start..i { flags[done] }
    invariant every span in found {
      span.end < start or (span.end == i and not (flags.get(i) else false))
    }

    invariant every done in 0..i {
      is_in_open_run = start <= done and i < flags.size and flags[i]
      if flags[done] and not is_in_open_run {
        any span in found { span.has(done) }
      }
    }

    if not flag {
      start = i + 1
    } else if i + 1 == flags.size or not flags[i + 1] {
      found.push(Span { start, end: i + 1 })
    }
  }

  found
}

// Makes a wall that's all of one material.
pub fn Wall.new(
  columns: Size,
  rows: Size,
  cell_size: CellSize,
  films: Films,
  material: Material,
) -> Wall {
  require columns > 0, rows > 0

  claim result.columns == columns, result.rows == rows, result.cell_size == cell_size
  claim identical(result.films, films)
  claim every row in 0..rows {
    every column in 0..columns { result.material(column, row) == material }
  }

  claim every row in 0..rows { result.layer(row) == material }

  cells = List.filled(columns, Size(0))
  band = Band { rows: Span { start: 0, end: rows }, cells, layer_material_index: 0 }
  Wall { columns, rows, cell_size, films, materials: [material], bands: [band] }
}

// Whether the two differ only in what they're made of.
pub spec fn Wall.has_shape_of(self, other: Wall) -> Bool {
  @columns == other.columns
    and @rows == other.rows
    and @cell_size == other.cell_size
    and identical(@films, other.films)
}

// Makes some rows a layer, across the whole width.
pub fn Wall.set_layer(edit self, rows: Span, material: Material) {
  require rows.end <= @rows

  claim @has_shape_of(old self)
  claim every row in 0..@rows {
    every column in 0..@columns {
      @material(column, row)
        == if rows.has(row) { material } else { (old self).material(column, row) }
    }
  }

  claim every row in 0..@rows {
    @layer(row) == if rows.has(row) { material } else { (old self).layer(row) }
  }

  @fill(Span { start: 0, end: @columns }, rows, material)

  // The fill chose the material's index, and put it in every cell of these bands. Reading it back
  // from one of them saves looking for it again.
  first = @start_band_at(rows.start)
  end = @start_band_at(rows.end)
  for edit band in @bands[first..end] { band.layer_material_index = band.cells[0] }
}

// Replaces whatever is in a rectangle, as a stud or a patch does.
pub fn Wall.fill(edit self, columns: Span, rows: Span, material: Material) {
  require columns.end <= @columns, rows.end <= @rows

  claim @has_shape_of(old self)
  claim every row in 0..@rows {
    every column in 0..@columns {
      is_inside = columns.has(column) and rows.has(row)
      @material(column, row) == if is_inside { material } else { (old self).material(column, row) }
    }
  }

  claim every row in 0..@rows { @layer(row) == (old self).layer(row) }

  @materials.push_unique(material)
  index = @materials.find(material) else panic("the material was just added")
  first = @start_band_at(rows.start)
  end = @start_band_at(rows.end)
  for edit band in @bands[first..end] { band.cells[columns.start..columns.end].fill(index) }
}

// Splits a band if the row is inside it, and returns how many bands come before the row.
fn Wall.start_band_at(edit self, row: Size) -> Size {
  require row <= @rows

  claim identical(self, Wall { ..old self, bands: @bands })
  claim every other in 0..@rows { @row(other) == (old self).row(other) }
  claim every other in 0..@rows { @layer(other) == (old self).layer(other) }
  claim result <= @bands.size
  claim every i, band in @bands {
    if i < result { band.rows.end <= row } else { row <= band.rows.start }
  }

  claim every i, band in old @bands {
    if band.rows.end <= row { @bands[i].rows == band.rows }
  }

  claim every i, band in old @bands {
    if band.rows.start <= row { @bands[i].rows.start == band.rows.start }
  }

  at = @band_of(row)
  if at == @bands.size or @bands[at].rows.start == row { return at }

  Span { start, end } = @bands[at].rows
  outer = Band { ..@bands[at], rows: Span { start: row, end } }
  @bands[at].rows = Span { start, end: row }
  @bands.insert(at + 1, outer)
  at + 1
}

// Returns the number of bands if the row is past the last one.
pub fn Wall.band_of(self, row: Size) -> Size {
  claim if row < @rows {
    result < @bands.size and @bands[result].rows.has(row)
  } else {
    result == @bands.size
  }

  claim every i, band in @bands {
    if band.rows.has(row) { i == result }
  }

  @bands.partition_point(band => band.rows.end <= row)
}

// Says what each cell in a row is made of.
pub fn Wall.row(self, row: Size) -> [MaterialIndex] {
  require row < @rows

  claim never panics
  claim terminates

  @bands[@band_of(row)].cells
}

pub fn Wall.material(self, column: Size, row: Size) -> read Material {
  require column < @columns, row < @rows

  claim never panics
  claim terminates

  @materials[@row(row)[column]]
}

// What a row would be made of without any studs or patches.
pub spec fn Wall.layer(self, row: Size) -> Material? {
  band = try @bands.get(@band_of(row))
  @materials.get(band.layer_material_index)
}

// Returns the indexes of the materials that aren't wholly covered by others, in the order
// that they're met, going from the room outward.
pub fn Wall.indexes_in_use(self) -> List<MaterialIndex> {
  claim every index in result { index < @materials.size }
  claim every row in 0..@rows {
    every index in @row(row) { result.has(index) }
  }

  var found = List<MaterialIndex>()
  for i, band in @bands {
    for column, index in band.cells {
      invariant every known in found { known < @materials.size }
      invariant every done in @bands[..i] {
        every known in done.cells { found.has(known) }
      }

      invariant every known in band.cells[..column] { found.has(known) }

      if column == 0 or index != band.cells[column - 1] { found.push_unique(index) }
    }
  }

  found
}

pub fn Wall.cell_meters(self) -> F64 { F64(@cell_size) / 1e6 }

pub fn Wall.width_meters(self) -> F64 { F64(@columns) * @cell_meters() }

// No row changes its material within these columns.
pub spec fn Wall.is_uniform(self, columns: Span) -> Bool {
  columns.end <= @columns and every band in @bands {
    every column in columns.start..columns.end { band.cells[column] == band.cells[columns.start] }
  }
}

// Cuts the wall's width wherever the material changes in any row.
pub fn Wall.column_spans(self) -> List<Span> {
  claim are_in_line(result, @columns)
  claim every span in result { @is_uniform(span) }

  var spans = List<Span>(), start: Size = 0
  for end in 1..@columns + 1 {
    invariant start < end and are_in_line(spans, start)
    invariant every band in @bands {
      every column in start..min(end, @columns) { band.cells[column] == band.cells[start] }
    }

    if end == @columns or @bands.any(band => band.cells[end] != band.cells[start]) {
      spans.push(Span { start, end })
      start = end
    }
  }

  spans
}
